// Improves an order of any length, by annealing one stretch of it after another.

import ./conditions { Conditions }
import ./numbered { Numbered }
import ./search
import ./stretch { Stretch, is_batch, could_be_order, most_batches }

// This many batches at each end of a stretch stay put, and stand for the rest of the day.
const margin = 10

// Stretches overlap, so that a batch can move on from one to the next.
const stride = 20

// These take about a third of a second, and two seconds.
const effort_on_a_stretch = 60_000_000
const usual_effort = 400_000_000

// Each stretch is judged alone, so the day as a whole may now and then get worse. It only gives up
// if `start` breaks a condition.
pub fn order(
  jobs: Numbered,
  conditions: Conditions,
  start: [Size],
  effort: Size = usual_effort,
) -> List<Size>? {
  proved require conditions.earlier.size == jobs.needs.size
    and could_be_order(start, jobs.needs.size)

  var batches = in_batches(jobs, start), done = List<Size>()
  stretch_count = 1 + max(batches.size - most_batches, 0).ceil_div(stride)
  effort_each = min(effort_on_a_stretch, effort / stretch_count)
  for number in 0..stretch_count {
    invariant every batch in batches { is_batch(batch, jobs.needs.size) }

    from = number * stride
    to = min(from + most_batches, batches.size)
    given = copy batches[from..to]
    var part = Stretch.new(jobs, conditions, given, done.size)
    lead = if from == 0 { 0 } else { margin }
    tail = if to == batches.size { 0 } else { margin }
    better = try search.anneal(edit part, lead, given.size - tail, effort_each)
    for at, batch in better { batches[from + at] = given[batch] }
    final_to = if to == batches.size { to } else { from + stride }
    for batch in batches[from..final_to] { done.extend(batch) }
  }

  done
}

// Splits an order wherever the needs change.
fn in_batches(jobs: Numbered, start: [Size]) -> List<List<Size>> {
  proved require could_be_order(start, jobs.needs.size)
  claim every batch in result { is_batch(batch, jobs.needs.size) }

  var batches = List<List<Size>>()
  for job in start {
    if edit batches.last() is some(batch) and jobs.needs[batch[0]] == jobs.needs[job] {
      batch.push(job)
    } else {
      batches.push([job])
    }
  }

  batches
}
