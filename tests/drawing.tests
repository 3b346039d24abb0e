// Draws random days for the other tests.
import athand { Before, Rush }
import random
import ./days

pub type Day = days.Day<Int>

// On an even day every thing is as likely, and on a skewed one the lower things come up more often.
// A crowded day is even, starts with every place filled, and has no job that needs none or all.
pub type Mix = even | skewed | crowded

// Returns work that fits, with no conditions and no favorites.
pub fn draw_day(
  edit rng: random.Rng,
  mix: Mix,
  capacity: Size,
  job_count: Size,
  thing_count: Size,
) -> Day {
  is_crowded = mix == :crowded
  jobs = List.filled_by(job_count, _ => {
    need_count = if is_crowded { 1 + rng.below(capacity - 1) } else { rng.below(capacity + 1) }
    List.filled_by(need_count, _ => {
      Int(rng.below(if mix == :skewed { 1 + rng.below(thing_count) } else { thing_count }))
    })
  })

  loaded = List.filled_by(if is_crowded { capacity } else { rng.below(capacity + 1) }, _ => {
    if not is_crowded and rng.below(4) == 0 { none } else { some(Int(rng.below(thing_count))) }
  })

  Day { jobs, capacity, loaded }
}

// Adds befores that `hidden` keeps, for just under half of the draws.
pub fn add_befores(edit day: Day, edit rng: random.Rng, hidden: [Size], draws: Size) {
  for _ in 0..draws {
    (first, then) = (rng.below(hidden.size), rng.below(hidden.size))
    if first < then {
      day.befores.push(Before { first: hidden[first], then: hidden[then] })
    }
  }
}

// Loose conditions are often kept by the list as it stands. Tight ones are more in number, and
// their rushes have at most two turns to spare.
pub type Tightness = loose | tight

// Adds conditions that some hidden order keeps.
pub fn add_conditions(edit day: Day, edit rng: random.Rng, tightness: Tightness) {
  count = day.jobs.size
  is_tight = tightness == :tight
  var hidden = day.listed()
  if is_tight or rng.below(3) > 0 { rng.shuffle(edit hidden) }

  draws = rng.below(if is_tight { 2 * count } else { count + 1 })
  add_befores(edit day, edit rng, hidden, draws)

  for _ in 0..if is_tight { draws / 2 } else { rng.below(1 + rng.below(count + 1)) } {
    turn = rng.below(count)
    to_spare = rng.below(if is_tight { 3 } else { 1 + rng.below(count) })
    day.rushes.push(Rush { job: hidden[turn], within: turn + 1 + to_spare })
  }
}
