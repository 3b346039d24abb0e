// Chooses the order of the jobs. The searches only propose orders. One is taken if it keeps the
// conditions, and the planner itself finds that it's no worse.
//
// Their effort is counted in needs looked at, and never in time, so that the same input always gets
// the same answer.

import ../athand { Plan, Schedule, Step }
import ../lemmas/kinship { is_neat }
import ../lemmas/rivals
import ../lemmas/tables { is_allowed }
import ../rules/loads { is_fewest }
import ../rules/needs { all_things }
import ../rules/plans { is_workable, loads_in }
import ../rules/orders
import ./conditions { Conditions }
import ./draft
import ./families
import ./machine
import ./numbered { Numbered }
import ./polish
import ./search
import ./stages
import ./work { Work }

pub fn choose<Thing: Key + Copy + Owned>(
  work: Work<Thing>,
  conditions: Conditions,
) -> Schedule<Thing> {
  proved require conditions.earlier.size == work.needs.size
  claim is_sound(result, work, conditions)
  claim result.listed_loads == loads_in(machine.run(work, []))
  claim every numbers: List<Size> {
    if is_neat(numbers, work, conditions) {
      loads_in(result.plan.steps) <= all_things(work.needs).size()
    }
  }

  job_count = work.needs.size
  as_listed = plan_of(work)
  listed_loads = as_listed.load_count()
  var best = Schedule {
    order: List.filled_by(job_count, job => Size(job)),
    plan: as_listed,
    listed_loads,
  }

  if not conditions.allow(best.order) {
    best.order = conditions.some_order
    best.plan = plan_of(work.reordered(best.order))
  }

  consider_families(edit best, work, conditions)

  held = Set.of(work.start.filter_map(thing => thing))
  jobs = Numbered.new(work.needs, work.capacity, thing => held.has(thing))
  if job_count <= search.most_to_try_all {
    consider(edit best, search.best_of_all(jobs, conditions), work, conditions)
    return best
  }

  consider(edit best, draft.order(jobs, conditions, stages.just_one(job_count)), work, conditions)
  if conditions.earlier.any(firsts => not firsts.is_empty()) {
    by_depth = draft.order(jobs, conditions, stages.by_depth(conditions))
    consider(edit best, by_depth, work, conditions)
    by_group = draft.order(jobs, conditions, stages.by_group(jobs, conditions))
    consider(edit best, by_group, work, conditions)
  }

  consider(edit best, polish.order(jobs, conditions, best.order), work, conditions)

  // This comes last, so that no single move improves the order that's returned.
  if job_count <= search.most_to_settle {
    consider(edit best, search.settle(jobs, conditions, best.order), work, conditions)
  }

  best
}

// Plans a chosen order again, with favorites.
pub fn replan<Thing: Key + Copy + Owned>(
  edit chosen: Schedule<Thing>,
  work: Work<Thing>,
  favorites: [Thing],
) {
  proved require every job in chosen.order { job < work.needs.size }
  proved require is_best(chosen.plan.steps, work.reordered(chosen.order))
  claim loads_in(chosen.plan.steps) == loads_in(old chosen.plan.steps)

  reordered = work.reordered(chosen.order)
  steps = machine.run(reordered, favorites)

  // Both plans make the fewest loads, so they make the same number.
  proof rivals.include_plan(work.start, chosen.plan.steps, reordered.needs, work.capacity)
  proof rivals.include_plan(work.start, steps, reordered.needs, work.capacity)
  chosen.plan.steps = steps
}

// Considers running each family in one go. Later orders are only taken if they're no worse.
fn consider_families<Thing: Key + Copy + Owned>(
  edit best: Schedule<Thing>,
  work: Work<Thing>,
  conditions: Conditions,
) {
  proved require conditions.earlier.size == work.needs.size and is_sound(best, work, conditions)
  claim is_sound(best, work, conditions) and best.listed_loads == old best.listed_loads
  claim every numbers: List<Size> {
    if is_neat(numbers, work, conditions) {
      loads_in(best.plan.steps) <= all_things(work.needs).size()
    }
  }

  proposal = families.order(work.needs, conditions)
  spec proposed = proposal
  consider(edit best, proposal, work, conditions)
  prove every numbers: List<Size> {
    if is_neat(numbers, work, conditions) {
      loads_in(best.plan.steps) <= all_things(work.needs).size()
    }
  } by {
    if proposed is some(order) {
      prove is_allowed(order, conditions.earlier, conditions.deadline)
      kinship.load_nothing_twice(work, order, numbers)
    }
  }
}

// Takes an order in place of the best so far, if it keeps the conditions and takes no more loads.
// The caller's own order only gives way to one that saves a load.
fn consider<Thing: Key + Copy + Owned>(
  edit best: Schedule<Thing>,
  take proposal: List<Size>?,
  work: Work<Thing>,
  conditions: Conditions,
) {
  proved require conditions.earlier.size == work.needs.size and is_sound(best, work, conditions)
  claim is_sound(best, work, conditions) and best.listed_loads == old best.listed_loads
  claim loads_in(best.plan.steps) <= loads_in(old best.plan.steps)
  claim if old proposal is some(order)
      and is_allowed(order, conditions.earlier, conditions.deadline) {
    is_fewest(loads_in(best.plan.steps), work.reordered(order).needs, work.capacity, work.start)
  }

  order = take proposal else return
  if order == best.order or not conditions.allow(order) { return }
  plan = plan_of(work.reordered(order))
  prove is_fewest(loads_in(plan.steps), work.reordered(order).needs, work.capacity, work.start)
  saved = best.plan.load_count() - plan.load_count()
  is_callers_own = best.order.is_sorted()
  if saved > 0 or (saved == 0 and not is_callers_own) {
    best.order = order
    best.plan = plan
  }
}

fn plan_of<Thing: Key + Copy + Owned>(work: Work<Thing>) -> Plan<Thing> {
  Plan { start: work.start, steps: machine.run(work, []) }
}

// Whether a schedule keeps the conditions, has its order's plan, and only differs from a list that
// keeps them too if that saves a load.
spec fn is_sound<Thing: Key + Copy + Owned>(
  best: Schedule<Thing>,
  work: Work<Thing>,
  conditions: Conditions,
) -> Bool {
  listed = orders.as_listed(work.needs.size)
  is_allowed(best.order, conditions.earlier, conditions.deadline)
    and best.plan.start == work.start
    and best.plan.steps == machine.run(work.reordered(best.order), [])
    and is_best(best.plan.steps, work.reordered(best.order))
    and if is_allowed(listed, conditions.earlier, conditions.deadline) {
      loads_in(best.plan.steps) < best.listed_loads
        or (best.order == listed and loads_in(best.plan.steps) == best.listed_loads)
    }
}

spec fn is_best<Thing: Key>(steps: [Step<Thing>], work: Work<Thing>) -> Bool {
  is_workable(work.start, steps, work.needs, work.capacity)
    and is_fewest(loads_in(steps), work.needs, work.capacity, work.start)
}
