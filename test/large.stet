// Plans a million needs, with few places and with many, and times it. It fails if the plan and the
// table of extra places disagree, which they work out in different ways, or if naming favorites
// changes the loads.
import athand
import random

data Disagreement { places: Int }

fn measure(job_count: Size, needs_each: Size, thing_count: Size, capacity: Size) {
  var rng = random.new(1)
  jobs = List.filled_by(job_count, _ => {
    List.filled_by(needs_each, _ => "thing {rng.below(thing_count)}")
  })

  start = Clock.monotonic()
  loads = athand.plan(jobs, job => job, capacity).load_count()
  planned = Clock.monotonic()
  falling = athand.loads_by_extra_places(jobs, job => job, capacity)
  Console.print("{job_count} jobs of {needs_each}, {thing_count} things, {capacity} places:")
  Console.print("  {loads} loads in {(planned - start).ms()} ms")
  Console.print("  {falling.size - 1} extra places in {(Clock.monotonic() - planned).ms()} ms")

  favorites = List.filled_by(thing_count / 2, thing => "thing {thing}")
  again = Clock.monotonic()
  favoring = athand.plan(jobs, job => job, capacity, favorites: favorites).load_count()
  Console.print("  {favorites.size} favorites in {(Clock.monotonic() - again).ms()} ms")

  if favoring != loads { fail Disagreement { places: capacity } }
  if falling[0] != loads { fail Disagreement { places: capacity } }
  for extra in [falling.size / 2, falling.size - 1] {
    if athand.plan(jobs, job => job, capacity + extra).load_count() != falling[extra] {
      fail Disagreement { places: capacity + extra }
    }
  }
}

fn main() {
  measure(250_000, 4, 40, 6)
  measure(1_000_000, 1, 100_000, 1_000)
  measure(100, 10_000, 100_000, 10_000)
}
