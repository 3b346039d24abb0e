// A short part of the day, in a form that lets a search try a great many orders of it. It's made of
// batches, which are jobs with the same needs that stay together. An order here is a list of
// positions in the stretch.

import ../lemmas/ranges { are_below }
import ./conditions { Conditions }
import ./numbered { Numbered }

// A set of a stretch's batches, or of its times, has to fit in the bits of a u64.
pub const most_batches = 60

// A time is 0 for never, 1 for the start, and 2 or more for a batch.
type Time = u8 where it < 64

// `earlier` has a bit for each batch that has to run before this one. `latest` is how many of the
// stretch's jobs may.
type Limits { job_count: Size, earlier: u64, latest: Int }

// `last_used` is only scratch space.
pub type Stretch {
  batches: Numbered,
  limits: List<Limits>,
  at_start: List<Time>,
  last_used: List<Time>,
}
  claim @limits.size == @batches.needs.size and @limits.size <= most_batches
  claim @at_start.size == @batches.is_loaded.size and @last_used.size == @at_start.size

// The first batch starts at `first_turn` of the day. Unless that's 0, nothing is taken to be
// loaded.
pub fn Stretch.new(
  jobs: Numbered,
  conditions: Conditions,
  batches: [List<Size>],
  first_turn: Size,
) -> Stretch {
  proved require batches.size <= most_batches and conditions.earlier.size == jobs.needs.size
  proved require every batch in batches { is_batch(batch, jobs.needs.size) }
  claim result.size() == batches.size

  var batch_of = Map<Size, Size>()
  for at, batch in batches {
    invariant every _, other in batch_of { other < batches.size }

    for job in batch { batch_of[job] = at }
  }

  var limits = List<Limits>()
  for at, batch in batches {
    var earlier: u64 = 0, latest = Int.max_value()
    for ahead, job in batch {
      latest = min(latest, conditions.deadline[job] - 1 - ahead - first_turn)
      for first in conditions.earlier[job] {
        if batch_of.get(first) is some(other) and other != at { earlier |= 1 << other }
      }
    }

    limits.push(Limits { job_count: batch.size, earlier, latest })
  }

  needs = batches.map(batch => jobs.needs[batch[0]])
  numbered = Numbered.new(needs, jobs.capacity, thing => first_turn == 0 and jobs.is_loaded[thing])
  at_start = numbered.is_loaded.map(is_loaded => Time(Int(is_loaded)))
  Stretch { batches: numbered, limits, at_start, last_used: at_start }
}

// The whole day in this order, with each job as a batch of its own.
pub fn Stretch.whole_day(jobs: Numbered, conditions: Conditions, order: [Size]) -> Stretch {
  proved require order.size <= most_batches and conditions.earlier.size == jobs.needs.size
  proved require could_be_order(order, jobs.needs.size)
  claim result.size() == order.size

  Stretch.new(jobs, conditions, order.map(job => [job]), first_turn: 0)
}

// Returns the order that the batches were given in.
pub fn Stretch.as_given(self) -> List<Size> { List.filled_by(@limits.size, at => Size(at)) }

// About how many batches and needs one call of `loads` looks at.
pub fn Stretch.effort_of_a_try(self) -> Int {
  1 + @limits.size + @batches.needs.sum(things => things.size)
}

// Returns the fewest loads for an order, or none if it breaks a condition.
pub fn Stretch.loads(edit self, order: [Size]) -> Int? {
  proved require could_be_order(order, @size())
  claim @size() == old @size() and if result is some(loads) { 0 <= loads < Int.max_value() }

  if @allows(order) { @count_loads(order) } else { none }
}

fn Stretch.allows(self, order: [Size]) -> Bool {
  proved require could_be_order(order, @size())

  var has_run: u64 = 0, turn = 0
  for batch in order {
    limits = @limits[batch]
    if turn > limits.latest or (limits.earlier & ~has_run) != 0 { return false }
    has_run |= 1 << batch
    turn += limits.job_count
  }

  true
}

// This gives the planner's count without choosing what to remove. A thing can have stayed since it
// was last used if some place has been idle for all that time. Each need takes the most recently
// used of those places, which leaves the longer waits for other things. If there's none, it's a
// load, and takes the most recently used place of all.
fn Stretch.count_loads(edit self, order: [Size]) -> Int {
  proved require could_be_order(order, @size())
  claim @size() == old @size() and 0 <= result < Int.max_value()

  // `idle[t]` counts the places that were last used at time t. Bit t - 1 is set if there are any.
  var idle = [0; 65], idle_times: u64 = 1, loads = 0
  idle[1] = @batches.capacity
  @last_used.copy_from(@at_start)
  for at, batch in order {
    now = Time(at + 2)
    things = @batches.needs[batch]
    for thing in things {
      long_enough = idle_times & ((u64(1) << @last_used[thing]) - 1)
      loads += Int(long_enough == 0)
      time = (if long_enough == 0 { idle_times } else { long_enough }).bit_width()
      if time == 0 or idle[time] <= 0 { no_place_is_idle() }
      idle[time] -= 1
      idle_times ^= u64(idle[time] == 0) << (time - 1)
      @last_used[thing] = now
    }

    idle[now] = things.size
    idle_times |= u64(things.size > 0) << (now - 1)
  }

  loads
}

pub fn no_place_is_idle() -> never { panic("a job that fits has a place for each need") }

// The rest is only for the proofs.

pub spec fn Stretch.size(self) -> Int { @limits.size }

pub spec fn could_be_order(order: [Size], size: Int) -> Bool {
  order.size == size and are_below(order, size)
}

pub spec fn is_batch(batch: [Size], job_count: Int) -> Bool {
  batch.size > 0 and are_below(batch, job_count)
}
