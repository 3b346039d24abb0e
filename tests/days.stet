// A day's work, as the tests and the scripts describe it. This isn't a .tests file, since a script
// couldn't import one.
import athand { Before, Plan, Rush, Schedule }

// A job is just the list of its needs.
pub data Day<Thing: Key + Copy + Owned> {
  jobs: List<List<Thing>> = [],
  capacity: Size,
  loaded: List<Thing?> = [],
  befores: List<Before> = [],
  rushes: List<Rush> = [],
  favorites: List<Thing> = [],
}

pub fn Day.schedule(self) -> Schedule<Thing> {
  athand.schedule(@jobs, job => job, @capacity, @loaded, @befores, @rushes, @favorites)
}

// Plans the jobs in this order, whatever the conditions.
pub fn Day.plan(self, order: [Size]) -> Plan<Thing> {
  athand.plan(order.map(job => @jobs[job]), job => job, @capacity, @loaded, @favorites)
}

pub fn Day.listed(self) -> List<Size> { List.filled_by(@jobs.size, job => Size(job)) }

// Whether an order keeps every before and every rush. It has to have each job once.
pub fn Day.is_kept_by(self, order: [Size]) -> Bool {
  var turn = List.filled(order.size, 0)
  for at, job in order { turn[job] = at }
  @befores.all(before => turn[before.first] < turn[before.then])
    and @rushes.all(rush => turn[rush.job] < rush.within)
}
