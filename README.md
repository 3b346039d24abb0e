# athand
Plans loads and removals for a limited set of places when all the upcoming needs are known: threads on an embroidery machine, tools in a magazine, or pages in a cache. It always gives up what's needed furthest ahead, which makes the fewest loads for your order of jobs.

Add it to a Stet project with `stet add PATH/TO/THIS/FOLDER workshop/athand`.

```stet
import workshop/athand

data Design { name: Text, colors: List<Text> }

fn main() {
  designs = [
    Design { name: "flag", colors: ["red", "white"] },
    Design { name: "leaf", colors: ["green"] },
    Design { name: "heart", colors: ["red"] },
    Design { name: "daisy", colors: ["white", "green"] },
  ]

  // There are two places. Place 0 is empty, and white is already in place 1.
  loaded: List<Text?> = [none, "white"]
  plan = athand.plan(designs, design => design.colors, 2, loaded)
  for job, step in plan.steps {
    for change in step.changes {
      before = change.remove else "nothing"
      Console.print("before {designs[job].name}: place {change.place}, {before} -> {change.load}")
    }
  }

  Console.print("{athand.loads_by_extra_places(designs, design => design.colors, 2, loaded)}")
}
```
```text
before flag: place 0, nothing -> red
before leaf: place 1, white -> green
before daisy: place 0, red -> white
[3, 2]
```
The last line says that this takes three loads, that one more place would make it two, and that no more would help. demo/main.stet is a longer example.

## The calls
Jobs can be of any type, and things of any type that can be a Map's key and owns its data (Text, and not Str). Jobs and places are numbered from 0. A *layout* is a list of what's in each place, with `none` for an empty one. Places past the end of the list are empty too. Declare one with its type, as the example does, or make one from a plain list with `things.map(thing => some(thing))`.

| Call | What it gives |
|-|-|
| `plan(jobs, needs, capacity, loaded)` | A Plan, with a Step for each job. `loaded` is a layout, and can be left out. |
| `step.changes` | What to do before the job. Each has a `place`, what to `remove` from it (or none) and what to `load`. |
| `step.places` | Where each of the job's needs is, in the order that `needs` gave them. |
| `plan.load_count()` | The number of loads in the plan. |
| `plan.layout_during(job)` | What's in every place while that job runs. It replays the plan, so to visit every job, copy `plan.start` and call `step.apply_to(edit layout)` for each step. |
| `plan.final_layout()` | What's left at the end, which can be the next plan's `loaded`. |
| `loads_by_extra_places(jobs, needs, capacity, loaded)` | The fewest loads with 0, 1, 2 and more extra places, up to the last that helps. |

`plan` and `loads_by_extra_places` fail with a `Refusal`, which prints as a sentence:
- `:too_big(job, needed, capacity)` has the position of the first job that needs more different things than fit.
- `:no_such_place(place, capacity)` means that `loaded` has a thing beyond the capacity.

Each thing takes one place and fits any place, and every load costs the same. The jobs are never reordered. A million needs take about half a second to plan, and up to a second and a half for the extra places.

## What's proved
- Everything that a job needs is there when it runs, in the place that its step gives.
- A plan uses no place beyond the capacity, and each change removes exactly what's in its place.
- No other way to run the jobs in that order makes fewer loads, even one that loads early or moves things between places for nothing. In particular, no other list of steps that an operator could follow has fewer changes.
- Both calls refuse exactly when a job doesn't fit or something is loaded beyond the capacity. They name the first such place, or if there's none, the first such job and how many things it needs.
- Work that fits always gets a plan: `plan` ends and doesn't panic, given enough memory and a `needs` that returns.
- `load_count` and the layouts agree with the plan's changes.

The proofs are checked for things that are Text, Int or a record of both, with any needs. rules.stet defines the words that the claims use, and lemmas/fewest.stet says why the plan is the best.

## What's only tested
- The numbers from `loads_by_extra_places`, which uses a quicker method of its own. They're compared with a search of every possible plan on small inputs, with a plan for each capacity on larger ones, and with plans for three capacities on a million needs.
- Which of several equally good plans you get, that `needs` is called once for each job and in order, and the wording of the refusals.
