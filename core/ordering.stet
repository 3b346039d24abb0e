// Chooses the order of the jobs.

import ../athand { Plan, Schedule }
import ./conditions { Conditions }
import ./machine
import ./work { Work }

pub fn choose<Thing: Key + Copy + Owned>(
  work: Work<Thing>,
  conditions: Conditions,
) -> Schedule<Thing> {
  listed = List.filled_by(work.needs.size, job => Size(job))
  as_listed = plan_of(work)
  listed_loads = as_listed.load_count()
  if conditions.allow(listed) {
    return Schedule { order: listed, plan: as_listed, listed_loads }
  }

  order = conditions.some_order
  Schedule { order, plan: plan_of(work.reordered(order)), listed_loads }
}

fn plan_of<Thing: Key + Copy + Owned>(work: Work<Thing>) -> Plan<Thing> {
  Plan { start: work.start, steps: machine.run(work) }
}
