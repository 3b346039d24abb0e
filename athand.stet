// Plans loads and removals for a limited set of places, such as an embroidery machine's needles,
// when the needs of all the upcoming jobs are known. It gives up what's needed furthest ahead,
// which makes the fewest loads, or else spares a favorite by a plan that makes no more. It can also
// show what extra places would save, and choose an order for the jobs that takes few loads.
//
// Jobs and places are numbered from 0. A layout is a list of what's in each place, with none for a
// place that's empty. Any places past the end of the list are empty too.
//
// The words that the claims use are defined in rules/. They're written from the spec, are never
// compiled, and call none of the planner's code.

pub module

import ./core/conditions { Conditions }
import ./core/counts
import ./core/machine
import ./core/ordering
import ./core/savings
import ./core/stretch
import ./core/work { Work }
import ./lemmas/replaying
import ./lemmas/rivals
import ./rules/families { lines_up_families }
import ./rules/fitting { all_fits, is_the_reason }
import ./rules/loads { is_fewest, is_table_of_loads }
import ./rules/needs { all_things }
import ./rules/orders { as_listed, can_be_kept, is_the_conflict, keeps_conditions }
import ./rules/plans {
  can_be_made, changes_in, is_layout_after, is_workable, loads_in, serves_each_job,
}
import ./rules/sparing { leaves_the_most, spares_favorites }

// Take `remove` out of the place, unless that's none, and then put `load` in.
pub data Change<Thing> { place: Size, remove: Thing?, load: Thing }

// The changes to make before one job. `places` then says where each of the job's needs is, in the
// order that they were given.
pub data Step<Thing> { changes: List<Change<Thing>>, places: List<Size> }

// `start` is the layout before the first job, and there's a step for each job, in order.
pub data Plan<Thing> { start: List<Thing?>, steps: List<Step<Thing>> }

// `too_big` has the position of the first job that needs more than fits, and how many different
// things it needs. `no_such_place` means that something is said to be loaded beyond the capacity.
pub type Refusal =
  | too_big(job: Size, needed: Size, capacity: Size)
  | no_such_place(place: Size, capacity: Size)

Refusal is Shown {
  fn text(self) -> Text {
    match self {
      :too_big(job, needed, capacity) => {
        "job {job} needs {needed.with_noun("place", "places")}, but the capacity is {capacity}"
      }
      :no_such_place(place, capacity) => {
        "something is loaded in place {place}, but the capacity is {capacity}"
      }
    }
  }
}

// Job `first` has to run at some time before job `then`.
pub data Before { first: Int, then: Int }

// The job has to be among the first `within` to run.
pub data Rush { job: Int, within: Int }

// `order` has the jobs' positions in the caller's list, in running order, and `plan` has its steps
// in that order too. `listed_loads` is what the list takes as it stands, whatever the conditions.
pub data Schedule<Thing> { order: List<Size>, plan: Plan<Thing>, listed_loads: Int }

// Why no order keeps the conditions. In a `circle`, each job has to run before the next, and the
// last before the first, which is the lowest. `too_many_due` has the smallest number of turns
// within which too many jobs are due, and all of those jobs, lowest first.
pub type Conflict =
  | no_such_job(job: Int)
  | circle(jobs: List<Size>)
  | too_many_due(within: Size, jobs: List<Size>)

Conflict is Shown {
  fn text(self) -> Text {
    match self {
      :no_such_job(job) => "a condition names job {job}, but there's no such job"
      :circle(jobs) => {
        round = (jobs + jobs.first_items(1)).map(job => "job {job}")
        "the befores go round in a circle: {round.join(" before ")}"
      }
      :too_many_due(within, jobs) => {
        due = jobs.map(job => "job {job}")
        "too many jobs are due within the first {within}: {due.join(", ")}"
      }
    }
  }
}

// Returns a plan with the fewest loads for the jobs in this order. `loaded` is the layout before
// the first job. `needs` is called once for each job, in order.
//
// Other things are given up ahead of `favorites`. If doing that throughout would cost a load, or
// leave fewer favorites on at the end, then they only win among things that are needed equally far
// ahead, or never again.
pub fn plan<Job, Thing: Key + Copy + Owned>(
  jobs: [Job],
  needs: fn(Job) -> List<Thing>,
  capacity: Size,
  loaded: [Thing?] = [],
  favorites: [Thing] = [],
) -> Plan<Thing> fails Refusal {
  spec wanted = jobs.map(needs)

  claim succeeds == all_fits(wanted, capacity, loaded)
  claim if fails refusal { is_the_reason(refusal, wanted, capacity, loaded) }
  claim if succeeds { serves_each_job(result.start, result.steps, wanted) }
  claim if succeeds {
    can_be_made(result.start, changes_in(result.steps), capacity)
  }

  claim if succeeds {
    is_fewest(loads_in(result.steps), wanted, capacity, result.start)
  }

  // The same, without the word "rival": no steps that an operator could follow have fewer changes.
  claim if succeeds {
    every other: List<Step<Thing>> {
      if is_workable(result.start, other, wanted, capacity) {
        loads_in(result.steps) <= loads_in(other)
      }
    }
  }

  // With no favorites, this says that it always gives up what's needed furthest ahead.
  claim if succeeds {
    spares_favorites(result.start, result.steps, wanted, capacity, Set.of(favorites))
  }

  claim if succeeds {
    leaves_the_most(result.start, result.steps, wanted, capacity, Set.of(favorites))
  }

  claim if succeeds { result.start == loaded[..min(loaded.size, capacity)] }
  claim never panics
  claim terminates

  checked = Work.new(jobs.map(needs), capacity, loaded)
  proof rivals.include_every_plan(checked.start, checked.needs, capacity)
  Plan { start: checked.start, steps: machine.run(checked, favorites) }
}

// Shows how the loads would fall with more places, which would start empty. Item 0 is the number of
// loads in `plan`'s answer, item 1 is the number with one extra place, and so on. The list ends
// where no more places would help. It refuses what `plan` does. Favorites never change the loads,
// so it takes none.
pub fn loads_by_extra_places<Job, Thing: Key + Copy + Owned>(
  jobs: [Job],
  needs: fn(Job) -> List<Thing>,
  capacity: Size,
  loaded: [Thing?] = [],
) -> List<Int> fails Refusal {
  spec wanted = jobs.map(needs)

  claim succeeds == all_fits(wanted, capacity, loaded)
  claim if fails refusal { is_the_reason(refusal, wanted, capacity, loaded) }
  claim if succeeds {
    is_table_of_loads(result, wanted, capacity, loaded[..min(loaded.size, capacity)])
  }

  // Its one recursion halves the number of things each time, so it's never more than 33 calls deep.
  claim never panics except ["deep recursion"]
  claim terminates

  savings.loads_by_extra_places(Work.new(jobs.map(needs), capacity, loaded))
}

// Chooses an order for the jobs that keeps the conditions and takes few loads, and plans it.
// Conditions name jobs by their positions in `jobs`. `needs` is called once for each job, in the
// order that they're listed. With up to 8 jobs no order is better, and with up to 60 no move of a
// single job is. `favorites` are as for `plan`, and play no part in choosing the order.
//
// Jobs are a family if they share a thing, directly or through other jobs. With no rushes, families
// that each fit and can run one after another take at most a load for each different thing.
pub fn schedule<Job, Thing: Key + Copy + Owned>(
  jobs: [Job],
  needs: fn(Job) -> List<Thing>,
  capacity: Size,
  loaded: [Thing?] = [],
  befores: [Before] = [],
  rushes: [Rush] = [],
  favorites: [Thing] = [],
) -> Schedule<Thing> fails Refusal | Conflict {
  spec wanted = jobs.map(needs)

  claim succeeds == (all_fits(wanted, capacity, loaded) and can_be_kept(jobs.size, befores, rushes))
  claim if fails Refusal(refusal) { is_the_reason(refusal, wanted, capacity, loaded) }
  claim if fails Conflict(conflict) {
    all_fits(wanted, capacity, loaded) and is_the_conflict(conflict, jobs.size, befores, rushes)
  }

  claim if succeeds { keeps_conditions(result.order, jobs.size, befores, rushes) }

  // A list that keeps its conditions is only reordered to save a load. proved.stet shows that
  // `plan` and `listed_loads` are what planning the two orders gives.
  claim if succeeds and keeps_conditions(as_listed(jobs.size), jobs.size, befores, rushes) {
    loads_in(result.plan.steps) <= result.listed_loads
      and (loads_in(result.plan.steps) < result.listed_loads
        or result.order == as_listed(jobs.size))
  }

  // The rule for families. `numbers` has, for each job, its family's place in line.
  claim if succeeds and rushes.is_empty() {
    every numbers: List<Size> {
      if lines_up_families(numbers, wanted, capacity, befores) {
        loads_in(result.plan.steps) <= all_things(wanted).size()
      }
    }
  }

  // The exceptions are totals that would take 2^63 needs or befores to overflow, and a check that a
  // job which fits has a place for each need.
  claim never panics except [prelude.Slice.sum, counts.add_to, stretch.no_place_is_idle]
  claim terminates

  checked = Work.new(jobs.map(needs), capacity, loaded)
  choice = ordering.choose(checked, Conditions.new(jobs.size, befores, rushes))
  choice.into_schedule(checked, favorites)
}

pub fn Plan.load_count<Thing: Key>(self) -> Int {
  claim result == loads_in(@steps)

  @steps.sum(step => step.changes.size)
}

// Returns what's in each place while a job runs. This replays the plan up to that job, so to visit
// every job of a long plan, keep one layout and call each step's `apply_to` on it.
pub fn Plan.layout_during<Thing: Key + Copy + Owned>(self, job: Size) -> List<Thing?> {
  require job < @steps.size
  claim is_layout_after(result, @start, changes_in(@steps[..job + 1]))
  claim never panics

  replay(@start, @steps[..job + 1])
}

// Returns what's left in each place after the last job, which can be the next plan's `loaded`.
pub fn Plan.final_layout<Thing: Key + Copy + Owned>(self) -> List<Thing?> {
  claim is_layout_after(result, @start, changes_in(@steps))
  claim never panics

  replay(@start, @steps)
}

// Makes this step's changes to a layout, and lengthens it if they use a place past its end.
pub fn Step.apply_to<Thing: Key + Copy + Owned>(self, edit layout: List<Thing?>) {
  claim is_layout_after(layout, old layout, @changes)
  claim never panics

  for change in @changes {
    layout.grow_to(change.place + 1, none)
    layout[change.place] = change.load
  }
}

fn replay<Thing: Key + Copy + Owned>(start: [Thing?], steps: [Step<Thing>]) -> List<Thing?> {
  claim is_layout_after(result, start, changes_in(steps))

  var layout = copy start
  for at, step in steps {
    invariant is_layout_after(layout, start, changes_in(steps[..at]))

    proof replaying.carries_on(layout, start, changes_in(steps[..at]), step.changes)
    step.apply_to(edit layout)
  }

  layout
}
