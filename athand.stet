// Plans loads and removals for a limited set of places, such as an embroidery machine's needles,
// when the needs of all the upcoming jobs are known. It always gives up what's needed furthest
// ahead, which makes the fewest loads.
//
// Jobs and places are numbered from 0. A layout is a list of what's in each place, with none for a
// place that's empty. Any places past the end of the list are empty too.

pub module

import ./core/machine

// Take `remove` out of the place, unless that's none, and then put `load` in.
pub data Change<Thing> { place: Size, remove: Thing?, load: Thing }

// The changes to make before one job. `places` then says where each of the job's needs is, in the
// order that they were given.
pub data Step<Thing> { changes: List<Change<Thing>>, places: List<Size> }

// There's a step for each job, in order.
pub data Plan<Thing> { steps: List<Step<Thing>> }

// `too_big` has the position of the first job that needs more than fits, and how many different
// things it needs. `no_such_place` means that something is said to be loaded beyond the capacity.
pub type Refusal =
  | too_big(job: Size, needed: Size, capacity: Size)
  | no_such_place(place: Size, capacity: Size)

Refusal is Shown {
  fn text(self) -> Text {
    match self {
      :too_big(job, needed, capacity) => {
        "job {job} needs {needed.with_noun("place", "places")}, but the capacity is {capacity}"
      }
      :no_such_place(place, capacity) => {
        "something is loaded in place {place}, but the capacity is {capacity}"
      }
    }
  }
}

// Returns a plan with the fewest loads for the jobs in this order. `loaded` is the layout before
// the first job. `needs` is called once for each job, in order.
pub fn plan<Job, Thing: Key + Copy + Owned>(
  jobs: [Job],
  needs: fn(Job) -> List<Thing>,
  capacity: Size,
  loaded: [Thing?] = [],
) -> Plan<Thing> fails Refusal {
  lists = jobs.map(needs)
  check_fit(lists, capacity, loaded)
  Plan { steps: machine.run(lists, capacity, loaded) }
}

pub fn Plan.load_count(self) -> Int { @steps.sum(step => step.changes.size) }

fn check_fit<Thing: Key + Copy + Owned>(needs: [List<Thing>], capacity: Size, loaded: [Thing?]) {
  for place in capacity..loaded.size {
    if loaded[place] is not none { fail Refusal.no_such_place(place, capacity) }
  }

  for job, things in needs {
    if things.size <= capacity { continue }
    needed = Set.of(things).size
    if needed > capacity { fail Refusal.too_big(job, needed, capacity) }
  }
}
