// Chooses the order of the jobs. The searches only propose orders. One is taken if it keeps the
// conditions, and the planner itself finds that it's no worse.
//
// Their effort is counted in needs looked at, and never in time, so that the same input always gets
// the same answer.

import ../athand { Plan, Schedule, Step }
import ../lemmas/kinship { keeps_the_rule_for_families }
import ../lemmas/ranges { are_below }
import ../lemmas/rivals
import ../lemmas/tables { is_allowed }
import ../rules/loads { is_fewest }
import ../rules/orders { as_listed }
import ../rules/plans { is_workable, loads_in }
import ./conditions { Conditions }
import ./draft
import ./families
import ./machine
import ./numbered { Numbered }
import ./polish
import ./search
import ./stages
import ./work { Work }

// The best order so far. Favorites play no part in choosing, so `plain_plan` is made without any.
pub type Choice<Thing> {
  pub readonly order: List<Size>,
  pub readonly plain_plan: Plan<Thing>,
  pub readonly listed_loads: Int,
}

pub fn choose<Thing: Key + Copy + Owned>(
  work: Work<Thing>,
  conditions: Conditions,
) -> Choice<Thing> {
  proved require conditions.earlier.size == work.needs.size
  claim result.is_sound(work, conditions)
  claim result.listed_loads == loads_in(machine.run(work, []))
  claim keeps_the_rule_for_families(loads_in(result.plain_plan.steps), work, conditions)

  // Every list gets the families' order first. No worse order replaces it, so its rule still holds.
  var best = Choice.new(work, conditions)
  best.consider_families(work, conditions)

  held = Set.of(work.start.filter_map(thing => thing))
  jobs = Numbered.new(work.needs, work.capacity, thing => held.has(thing))

  // A short list has few enough orders to try them all, and then nothing is left to improve.
  if work.needs.size <= search.most_to_try_all {
    best.consider(search.best_of_all(jobs, conditions), work, conditions)
    return best
  }

  // Drafts start from nothing. The polish only makes local changes, so it comes after them.
  best.consider_drafts(jobs, work, conditions)
  best.consider(polish.order(jobs, conditions, best.order), work, conditions)

  // This comes last, so that no single move improves the order that's returned.
  if work.needs.size <= search.most_to_settle {
    best.consider(search.settle(jobs, conditions, best.order), work, conditions)
  }

  best
}

// Gives the order its plan for these favorites. If there are none, that's the one that it has.
pub fn Choice.into_schedule<Thing: Key + Copy + Owned>(
  take self,
  work: Work<Thing>,
  favorites: [Thing],
) -> Schedule<Thing> {
  proved require are_below(@order, work.needs.size) and @has_its_plan(work)
  claim result.order == old @order and result.listed_loads == old @listed_loads
  claim result.plan.start == work.start
  claim result.plan.steps == machine.run(work.reordered(old @order), favorites)
  claim loads_in(result.plan.steps) == loads_in(old @plain_plan.steps)

  // Both plans make the fewest loads, so they make the same number.
  spec needs = work.reordered(@order).needs
  proof rivals.include_plan(work.start, @plain_plan.steps, needs, work.capacity)
  plan = if favorites.is_empty() { @plain_plan } else { plan_of(work.reordered(@order), favorites) }
  proof rivals.include_plan(work.start, plan.steps, needs, work.capacity)
  Schedule { order: @order, plan, listed_loads: @listed_loads }
}

// Starts from the caller's own order, or if that breaks a condition, from one that doesn't.
fn Choice.new<Thing: Key + Copy + Owned>(
  work: Work<Thing>,
  conditions: Conditions,
) -> Choice<Thing> {
  proved require conditions.earlier.size == work.needs.size
  claim result.is_sound(work, conditions)
  claim result.listed_loads == loads_in(machine.run(work, []))

  listed = List.filled_by(work.needs.size, job => Size(job))
  listed_plan = plan_of(work, [])
  listed_loads = listed_plan.load_count()
  if conditions.allow(listed) {
    return Choice { order: listed, plain_plan: listed_plan, listed_loads }
  }

  order = conditions.some_order
  Choice { order, plain_plan: plan_of(work.reordered(order), []), listed_loads }
}

// Considers running each family in one go.
fn Choice.consider_families<Thing: Key + Copy + Owned>(
  edit self,
  work: Work<Thing>,
  conditions: Conditions,
) {
  proved require conditions.earlier.size == work.needs.size and @is_sound(work, conditions)
  claim @is_sound(work, conditions) and @listed_loads == old @listed_loads
  claim keeps_the_rule_for_families(loads_in(@plain_plan.steps), work, conditions)

  proposal = families.order(work.needs, conditions)
  proof if proposal is some(order) { kinship.make_a_good_order(work, conditions, order) }
  @consider(proposal, work, conditions)
}

// Considers a draft of all the jobs at once. Befores can lead that one astray, so if there are any,
// it also considers a draft for each way to split the jobs into stages.
fn Choice.consider_drafts<Thing: Key + Copy + Owned>(
  edit self,
  jobs: Numbered,
  work: Work<Thing>,
  conditions: Conditions,
) {
  proved require conditions.earlier.size == work.needs.size and @is_sound(work, conditions)
  proved require jobs.needs.size == work.needs.size
  claim @is_sound(work, conditions) and @listed_loads == old @listed_loads
  claim loads_in(@plain_plan.steps) <= loads_in(old @plain_plan.steps)

  @consider(draft.order(jobs, conditions, stages.just_one(jobs.needs.size)), work, conditions)
  if conditions.earlier.all(firsts => firsts.is_empty()) { return }
  @consider(draft.order(jobs, conditions, stages.by_depth(conditions)), work, conditions)
  @consider(draft.order(jobs, conditions, stages.by_group(jobs, conditions)), work, conditions)
}

// Takes an order in place of the best so far, if it keeps the conditions and takes no more loads.
// The caller's own order only gives way to one that saves a load.
fn Choice.consider<Thing: Key + Copy + Owned>(
  edit self,
  take proposal: List<Size>?,
  work: Work<Thing>,
  conditions: Conditions,
) {
  proved require conditions.earlier.size == work.needs.size and @is_sound(work, conditions)
  claim @is_sound(work, conditions) and @listed_loads == old @listed_loads
  claim loads_in(@plain_plan.steps) <= loads_in(old @plain_plan.steps)
  claim if old proposal is some(order)
      and is_allowed(order, conditions.earlier, conditions.deadline) {
    is_fewest(loads_in(@plain_plan.steps), work.reordered(order).needs, work.capacity, work.start)
  }

  order = take proposal else return
  if order == @order or not conditions.allow(order) { return }
  plan = plan_of(work.reordered(order), [])
  prove is_fewest(loads_in(plan.steps), work.reordered(order).needs, work.capacity, work.start)
  saved = @plain_plan.load_count() - plan.load_count()
  if saved > 0 or (saved == 0 and not is_as_listed(@order)) {
    @order = order
    @plain_plan = plan
  }
}

// An order has each position in the caller's list once, so only the list's own is sorted.
fn is_as_listed(order: [Size]) -> Bool { order.is_sorted() }

fn plan_of<Thing: Key + Copy + Owned>(work: Work<Thing>, favorites: [Thing]) -> Plan<Thing> {
  Plan { start: work.start, steps: machine.run(work, favorites) }
}

// The rest is only for the proofs.

// Whether a choice keeps the conditions, has its order's plan, and only differs from a list that
// keeps them too if that saves a load.
pub spec fn Choice.is_sound<Thing: Key + Copy + Owned>(
  self,
  work: Work<Thing>,
  conditions: Conditions,
) -> Bool {
  listed = as_listed(work.needs.size)
  is_allowed(@order, conditions.earlier, conditions.deadline)
    and @has_its_plan(work)
    and if is_allowed(listed, conditions.earlier, conditions.deadline) {
      loads_in(@plain_plan.steps) < @listed_loads
        or (@order == listed and loads_in(@plain_plan.steps) == @listed_loads)
    }
}

pub spec fn Choice.has_its_plan<Thing: Key + Copy + Owned>(self, work: Work<Thing>) -> Bool {
  @plain_plan.start == work.start
    and @plain_plan.steps == machine.run(work.reordered(@order), [])
    and is_best(@plain_plan.steps, work.reordered(@order))
}

spec fn is_best<Thing: Key>(steps: [Step<Thing>], work: Work<Thing>) -> Bool {
  is_workable(work.start, steps, work.needs, work.capacity)
    and is_fewest(loads_in(steps), work.needs, work.capacity, work.start)
}
