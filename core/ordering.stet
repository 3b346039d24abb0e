// Chooses the order of the jobs. The searches only propose orders. One is taken if it keeps the
// conditions, and the planner itself finds that it saves a load.

import ../athand { Plan, Schedule }
import ./conditions { Conditions }
import ./draft
import ./machine
import ./numbered { Numbered }
import ./search
import ./stretch { Stretch }
import ./work { Work }

// Effort is counted in jobs and needs looked at, and never in time, so that the same input always
// gets the same answer. These take about half a second, and two seconds.
const effort_on_a_stretch = 60_000_000
const effort_on_a_draft = 600_000_000

pub fn choose<Thing: Key + Copy + Owned>(
  work: Work<Thing>,
  conditions: Conditions,
) -> Schedule<Thing> {
  job_count = work.needs.size
  as_listed = plan_of(work)
  listed_loads = as_listed.load_count()
  var best = Schedule {
    order: List.filled_by(job_count, job => Size(job)),
    plan: as_listed,
    listed_loads,
  }

  if not conditions.allow(best.order) {
    best.order = conditions.some_order
    best.plan = plan_of(work.reordered(best.order))
  }

  held = Set.of(work.start.filter_map(thing => thing))
  jobs = Numbered.new(work.needs, work.capacity, thing => held.has(thing))
  if job_count > search.most_to_try_all
      and draft.order(jobs, conditions, effort_on_a_draft) is some(order) {
    consider(edit best, order, work, conditions)
  }

  if job_count <= stretch.longest {
    var whole = Stretch.new(jobs, conditions)
    if job_count > search.most_to_try_all
        and search.anneal(edit whole, best.order, effort_on_a_stretch) is some(order) {
      consider(edit best, order, work, conditions)
    }

    found = if job_count <= search.most_to_try_all {
      search.best_of_all(edit whole)
    } else {
      search.settle(edit whole, best.order)
    }

    if found is some(order) { consider(edit best, order, work, conditions) }
  }

  best
}

// Takes an order in place of the best so far, if it keeps the conditions and saves a load. A tie
// goes to the lowest first job, then the lowest second job, and so on, so the caller's own order
// wins every tie.
fn consider<Thing: Key + Copy + Owned>(
  edit best: Schedule<Thing>,
  take order: List<Size>,
  work: Work<Thing>,
  conditions: Conditions,
) {
  if order == best.order or not conditions.allow(order) { return }
  plan = plan_of(work.reordered(order))
  if (plan.load_count(), order[..]) < (best.plan.load_count(), best.order[..]) {
    best.order = order
    best.plan = plan
  }
}

fn plan_of<Thing: Key + Copy + Owned>(work: Work<Thing>) -> Plan<Thing> {
  Plan { start: work.start, steps: machine.run(work) }
}
