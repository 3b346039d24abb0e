// Plans a day's work on an embroidery machine that holds six threads.
import athand

data Design { name: Text, colors: List<Text> }

const needles = 6

const designs: List<Design> = [
  Design { name: "Club badge", colors: ["navy", "white", "gold", "red"] },
  Design { name: "Rose", colors: ["red", "pink", "green", "olive"] },
  Design { name: "Name tag", colors: ["black"] },
  Design { name: "Parrot", colors: ["green", "red", "yellow", "sky", "black"] },
  Design { name: "Sailboat", colors: ["sky", "white", "navy", "white", "yellow"] },
  Design { name: "Crest", colors: ["gold", "navy", "olive", "black"] },
  Design { name: "Tulips", colors: ["pink", "yellow", "green"] },
]

fn main() {
  threaded: List<Text?> = ["black", "white", none, "brown"]
  plan = athand.plan(designs, design => design.colors, needles, threaded)

  // The package counts places from 0, and the machine's needles are marked from 1.
  var layout = copy plan.start
  for job, step in plan.steps {
    Console.print(designs[job].name)
    for change in step.changes {
      removal = change.remove.map(color => "remove {color}, ") else ""
      Console.print("  needle {change.place + 1}: {removal}load {change.load}")
    }

    step.apply_to(edit layout)
    Console.print("  threads: {layout.map(color => color else "-").join(" ")}")
    Console.print("  sew with: {step.places.map(place => "{place + 1}").join(" ")}")
  }

  Console.print("")
  for extra, loads in athand.loads_by_extra_places(designs, d => d.colors, needles, threaded) {
    Console.print("{needles + extra} needles: {loads} loads")
  }
}
