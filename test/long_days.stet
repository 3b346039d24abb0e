// Chooses orders for days of the sizes that have time limits, in several shapes. It fails if one
// takes too long, breaks a condition or saves nothing.
import athand { Before, Rush }
import random
import ../tests/days { Day }

data Fault { what: Text }

fn draw_jobs(count: Size, thing_count: Size) -> List<List<Text>> {
  var rng = random.new(1)
  List.filled_by(count, _ => List.filled_by(6, _ => "thing {rng.below(thing_count)}"))
}

fn measure_every_shape(count: Size, limit: Duration) {
  few = Day { jobs: draw_jobs(count, 40), capacity: 6 }
  many = Day { jobs: draw_jobs(count, count), capacity: count / 3 }

  // Each pair of jobs has to swap, and no job may run much later than it's listed.
  befores = List.filled_by(count / 2, pair => Before { first: 2 * pair + 1, then: 2 * pair })
  rushes = List.filled_by(count, job => Rush { job, within: job + count / 4 })

  measure("few things", few, limit)
  measure("many things and places", many, limit)
  measure("conditions on every job", Day { ..few, capacity: 12, befores, rushes }, limit)
  measure("many things, with befores", Day { ..many, befores }, limit)
  measure("favorites", Day { ..few, capacity: 8, favorites: ["thing 0", "thing 1"] }, limit)
}

fn measure(shape: Str, day: Day<Text>, limit: Duration) {
  start = Clock.monotonic()
  chosen = day.schedule()
  taken = Clock.monotonic() - start
  loads = chosen.plan.load_count()
  Console.print(
    "{day.jobs.size} jobs, {shape}: {chosen.listed_loads} loads to {loads} in {taken.ms()} ms"
  )

  if chosen.order.sorted() != day.listed() { fail Fault { what: "not every job ran once" } }
  if not day.is_kept_by(chosen.order) { fail Fault { what: "a condition was broken" } }
  if loads >= chosen.listed_loads { fail Fault { what: "nothing was saved" } }
  if taken > limit { fail Fault { what: "it took more than {limit}" } }
}

fn main() {
  measure_every_shape(60, 2s)
  measure_every_shape(1_000, 10s)
  measure_every_shape(100_000, 1m)
}
