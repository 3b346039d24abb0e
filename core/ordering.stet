// Chooses the order of the jobs. The searches only propose orders. One is taken if it keeps the
// conditions, and the planner itself finds that it saves a load.
//
// Their effort is counted in needs looked at, and never in time, so that the same input always gets
// the same answer.

import ../athand { Plan, Schedule }
import ./conditions { Conditions }
import ./draft
import ./machine
import ./numbered { Numbered }
import ./polish
import ./search
import ./stretch { Stretch }
import ./work { Work }

pub fn choose<Thing: Key + Copy + Owned>(
  work: Work<Thing>,
  conditions: Conditions,
) -> Schedule<Thing> {
  job_count = work.needs.size
  as_listed = plan_of(work)
  listed_loads = as_listed.load_count()
  var best = Schedule {
    order: List.filled_by(job_count, job => Size(job)),
    plan: as_listed,
    listed_loads,
  }

  if not conditions.allow(best.order) {
    best.order = conditions.some_order
    best.plan = plan_of(work.reordered(best.order))
  }

  held = Set.of(work.start.filter_map(thing => thing))
  jobs = Numbered.new(work.needs, work.capacity, thing => held.has(thing))
  if job_count <= search.most_to_try_all {
    var whole = Stretch.new(jobs, conditions, List.filled_by(job_count, job => [Size(job)]), 0)
    consider(edit best, search.best_of_all(edit whole), work, conditions)
    return best
  }

  consider(edit best, draft.order(jobs, conditions), work, conditions)
  consider(edit best, polish.order(jobs, conditions, best.order), work, conditions)

  // This comes last, so that no single move improves the order that's returned.
  if job_count <= stretch.longest {
    var whole = Stretch.new(jobs, conditions, best.order.map(job => [job]), 0)
    settled = search.settle(edit whole).map(order => order.map(at => best.order[at]))
    consider(edit best, settled, work, conditions)
  }

  best
}

// Takes an order in place of the best so far, if it keeps the conditions and saves a load. A tie
// goes to the lowest first job, then the lowest second job, and so on, so the caller's own order
// wins every tie.
fn consider<Thing: Key + Copy + Owned>(
  edit best: Schedule<Thing>,
  take proposal: List<Size>?,
  work: Work<Thing>,
  conditions: Conditions,
) {
  order = take proposal else return
  if order == best.order or not conditions.allow(order) { return }
  plan = plan_of(work.reordered(order))
  if (plan.load_count(), order[..]) < (best.plan.load_count(), best.order[..]) {
    best.order = order
    best.plan = plan
  }
}

fn plan_of<Thing: Key + Copy + Owned>(work: Work<Thing>) -> Plan<Thing> {
  Plan { start: work.start, steps: machine.run(work) }
}
