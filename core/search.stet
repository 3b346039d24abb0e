// Ways to look for a better order: two for the whole of a short day, and one for a stretch of any.

import random
import ./conditions { Conditions }
import ./numbered { Numbered }
import ./stretch { Stretch, could_be_order }

// README.md promises that with up to 8 jobs no order is better, and that with up to 60 no move of a
// single job is. Both searches put the whole day in one stretch, so neither limit can be more than
// `stretch.most_batches`.
pub const most_to_try_all = 8
pub const most_to_settle = 60

const most_orders = 40_320  // 8 jobs have this many.

// Returns the order with the fewest loads. Among equals it has the lowest first job, then the
// lowest second job, and so on.
pub fn best_of_all(jobs: Numbered, conditions: Conditions) -> List<Size>? {
  proved require conditions.earlier.size == jobs.needs.size and jobs.needs.size <= most_to_try_all

  // As listed, each job's position in the stretch is its own number.
  var order = List.filled_by(jobs.needs.size, job => Size(job))
  var day = Stretch.whole_day(jobs, conditions, order)
  var best: List<Size>? = none, fewest = Int.max_value()
  for _ in 0..most_orders {
    if day.loads(order) is some(loads) and loads < fewest { (best, fewest) = (order, loads) }
    if not advance(edit order) { break }
  }

  best
}

// Steps to the next order in a dictionary of them all, or returns false if this is the last.
fn advance(edit order: [Size]) -> Bool {
  claim every at in order { (old order).has(at) }

  for at in reverse 1..order.size {
    for higher in reverse at..order.size {
      if order[higher] < order[at - 1] { continue }
      order.swap(at - 1, higher)
      order[at..].reverse()
      return true
    }
  }

  false
}

// Moves one job at a time for as long as that saves a load. It only gives up if `start` breaks a
// condition.
pub fn settle(jobs: Numbered, conditions: Conditions, start: [Size]) -> List<Size>? {
  proved require conditions.earlier.size == jobs.needs.size and jobs.needs.size <= most_to_settle
  proved require could_be_order(start, jobs.needs.size)
  claim if result is some(order) { could_be_order(order, jobs.needs.size) }

  var day = Stretch.whole_day(jobs, conditions, start)
  var order = day.as_given(), fewest = try day.loads(order), trial = copy order
  loop {
    before_pass = fewest
    for from in 0..order.size {
      for to in 0..order.size {
        trial.copy_from(order)
        trial.insert(to, trial.remove(from))
        if day.loads(trial) is some(loads) and loads < fewest {
          order.copy_from(trial)
          fewest = loads
        }
      }
    }

    if fewest == before_pass { return order.map(at => start[at]) }
  }
}

// Makes random changes to positions `from..to` of the order, and returns the best that it saw. It
// keeps each change that costs nothing, and at first one in 50 of those that cost a load, since
// most better orders lie beyond a worse one. The seed is fixed, so the answer is too. `effort`
// limits how many jobs and needs it looks at.
pub fn anneal(edit stretch: Stretch, from: Size, to: Size, effort: Size) -> List<Size>? {
  proved require from <= to <= stretch.size()
  claim if result is some(order) { could_be_order(order, old stretch.size()) }

  tries = min(50 * (to - from) * (to - from), effort / stretch.effort_of_a_try())
  var order = stretch.as_given(), loads = try stretch.loads(order), trial = copy order
  var best = copy order, fewest = loads, rng = random.new(1)
  for tries_left in reverse 0..tries {
    trial.copy_from(order)
    shake(edit trial[from..to], edit rng)
    trial_loads = stretch.loads(trial) else continue
    allowance = Int(rng.below(tries * 50) < tries_left)
    if trial_loads > loads + allowance { continue }
    order.copy_from(trial)
    loads = trial_loads
    if loads < fewest {
      best.copy_from(order)
      fewest = loads
    }
  }

  best
}

// Reverses part of an order, or swaps that part's ends, or moves some jobs from one end of it to
// the other.
fn shake(edit order: [Size], edit rng: random.Rng) {
  claim every at in order { (old order).has(at) }

  if order.size < 2 { return }
  (one, other) = (rng.below(order.size), rng.below(order.size - 1))
  edit part = if one <= other { order[one..other + 2] } else { order[other..one + 1] }
  few = 1 + rng.below(1 + rng.below(part.size - 1))
  match rng.below(6) {
    0 => part.rotate_left(1)
    1 => part.rotate_right(1)
    2 => part.rotate_left(few)
    3 => part.rotate_right(few)
    4 => part.swap(0, part.size - 1)
    else => part.reverse()
  }
}
