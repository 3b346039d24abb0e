// A few jobs that run one after another, in a form that lets a search try a great many orders of
// them. An order here is a list of positions in the stretch.

import ./conditions { Conditions }
import ./numbered { Numbered }

// A set of a stretch's jobs, or of its times, has to fit in the bits of a u64.
pub const longest = 60

// A time is 0 for never, 1 for the start, and 2 or more for a job.
type Time = u8 where it < 64

// `earlier` has a bit for each job that has to run before this one.
type Limits { earlier: u64, deadline: Size }

// `last_used` is only scratch space.
pub type Stretch {
  jobs: Numbered,
  limits: List<Limits>,
  at_start: List<Time>,
  last_used: List<Time>,
}

pub fn Stretch.new(take jobs: Numbered, conditions: Conditions) -> Stretch {
  require jobs.needs.size <= longest

  limits = List.filled_by(jobs.needs.size, job => {
    var earlier: u64 = 0
    for first in conditions.earlier[job] { earlier |= 1 << first }
    Limits { earlier, deadline: conditions.deadline[job] }
  })

  at_start = jobs.is_loaded.map(is_loaded => Time(Int(is_loaded)))
  Stretch { jobs, limits, at_start, last_used: at_start }
}

pub fn Stretch.size(self) -> Size { @limits.size }

// About how many jobs and needs one call of `loads` looks at.
pub fn Stretch.effort_of_a_try(self) -> Int { 1 + @size() + @jobs.needs.sum(things => things.size) }

// Returns the fewest loads for an order, or none if it breaks a condition.
pub fn Stretch.loads(edit self, order: [Size]) -> Int? {
  if @allows(order) { @count_loads(order) } else { none }
}

fn Stretch.allows(self, order: [Size]) -> Bool {
  var has_run: u64 = 0
  for turn, job in order {
    if turn >= @limits[job].deadline or (@limits[job].earlier & ~has_run) != 0 { return false }
    has_run |= 1 << job
  }

  true
}

// This gives the planner's count without choosing what to remove. A thing can have stayed since it
// was last used if some place has been idle for all that time. Each need takes the most recently
// used of those places, which leaves the longer waits for other things. If there's none, it's a
// load, and takes the most recently used place of all.
fn Stretch.count_loads(edit self, order: [Size]) -> Int {
  // `idle[t]` counts the places that were last used at time t. Bit t - 1 is set if there are any.
  var idle = [0; 65], idle_times: u64 = 1, loads = 0
  idle[1] = @jobs.capacity
  @last_used.copy_from(@at_start)
  for turn, job in order {
    now = Time(turn + 2)
    things = @jobs.needs[job]
    for thing in things {
      long_enough = idle_times & ((u64(1) << @last_used[thing]) - 1)
      loads += Int(long_enough == 0)
      time = (if long_enough == 0 { idle_times } else { long_enough }).bit_width()
      idle[time] -= 1
      idle_times ^= u64(idle[time] == 0) << (time - 1)
      @last_used[thing] = now
    }

    idle[now] = things.size
    idle_times |= u64(things.size > 0) << (now - 1)
  }

  loads
}
