// Chooses orders for days of the sizes that have time limits, in several shapes. It fails if one
// takes too long, breaks a condition or saves nothing.
import athand { Before, Rush }
import random

data Fault { what: Text }

data Shape {
  name: Text,
  things: Size,
  capacity: Size,
  befores: List<Before> = [],
  rushes: List<Rush> = [],
  favorites: List<Text> = [],
}

fn shapes(count: Size) -> List<Shape> {
  // Each pair of jobs has to swap, and no job may run much later than it's listed.
  befores = List.filled_by(count / 2, pair => Before { first: 2 * pair + 1, then: 2 * pair })
  rushes = List.filled_by(count, job => Rush { job, within: job + count / 4 })
  [
    Shape { name: "few things", things: 40, capacity: 6 },
    Shape { name: "many things and places", things: count, capacity: count / 3 },
    Shape { name: "conditions on every job", things: 40, capacity: 12, befores, rushes },
    Shape { name: "many things, with befores", things: count, capacity: count / 3, befores },
    Shape { name: "favorites", things: 40, capacity: 8, favorites: ["thing 0", "thing 1"] },
  ]
}

fn measure(count: Size, shape: Shape, limit: Duration) {
  var rng = random.new(1)
  jobs = List.filled_by(count, _ => List.filled_by(6, _ => "thing {rng.below(shape.things)}"))
  start = Clock.monotonic()
  chosen = athand.schedule(
    jobs,
    job => job,
    shape.capacity,
    [],
    shape.befores,
    shape.rushes,
    shape.favorites,
  )
  taken = Clock.monotonic() - start
  loads = chosen.plan.load_count()
  Console.print(
    "{count} jobs, {shape.name}: {chosen.listed_loads} loads to {loads} in {taken.ms()} ms"
  )

  if chosen.order.sorted() != List.filled_by(count, job => Size(job)) {
    fail Fault { what: "not every job ran once" }
  }

  var turn = List.filled(count, 0)
  for at, job in chosen.order { turn[job] = at }
  if shape.befores.any(before => turn[before.first] > turn[before.then])
      or shape.rushes.any(rush => turn[rush.job] >= rush.within) {
    fail Fault { what: "a condition was broken" }
  }

  if loads >= chosen.listed_loads { fail Fault { what: "nothing was saved" } }
  if taken > limit { fail Fault { what: "it took more than {limit}" } }
}

fn main() {
  for shape in shapes(60) { measure(60, shape, 2s) }
  for shape in shapes(1_000) { measure(1_000, shape, 10s) }
  for shape in shapes(100_000) { measure(100_000, shape, 1m) }
}
