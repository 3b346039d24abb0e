// Runs each family of jobs in one go. Jobs are a family if they share a thing, directly or through
// other jobs. If a family's things all fit together, none of them is then loaded twice.

import ../lemmas/kinship { agrees_with_befores, keeps_together, links_families }
import ../lemmas/ranges { are_all_below }
import ../lemmas/tables
import ../rules/families { are_family, names_families }
import ./conditions { Conditions }
import ./groups { Groups }
import ./walk { Walk, keeps_befores }

// Returns an order that keeps the befores, or none if they don't let the families run one after
// another. It takes no notice of rushes.
pub fn order<Thing: Key + Copy + Owned>(
  needs: [List<Thing>],
  conditions: Conditions,
) -> List<Size>? {
  proved require conditions.earlier.size == needs.size
  claim every numbers: List<Size> {
    if names_families(numbers, needs) and agrees_with_befores(numbers, conditions.earlier) {
      result is some(jobs)
        and jobs.size == needs.size
        and keeps_befores(jobs, conditions.earlier)
        and keeps_together(jobs, numbers)
    }
  }

  family_of = find(needs)
  earlier = earlier_families(family_of, conditions.earlier)
  proof kinship.leave_no_circle(needs, conditions.earlier, family_of, earlier)
  turn_of = try take_turns(earlier)
  turns = family_of.map(family => turn_of[family])
  prove agrees_with_befores(turns, conditions.earlier)
  in_turn(conditions, turns)
}

// Names each job's family by one of its jobs.
fn find<Thing: Key + Copy + Owned>(needs: [List<Thing>]) -> List<Size> {
  claim names_families(result, needs)
  claim every job, family in result { family < needs.size and are_family(needs, job, family) }

  var families = Groups.new(needs.size), first_to_need = Map<Thing, Size>()
  for job, things in needs {
    invariant are_related(families.group_of, first_to_need, needs)
    invariant every done in 0..job {
      is_joined(done, needs[done], families.group_of, first_to_need)
    }

    for at, thing in things {
      invariant are_related(families.group_of, first_to_need, needs)
      invariant every done in 0..job {
        is_joined(done, needs[done], families.group_of, first_to_need)
      }

      invariant is_joined(job, things[..at], families.group_of, first_to_need)

      first = first_to_need.get_or_insert(thing, job)
      prove are_family(needs, job, first)
      families.merge(job, first)
    }
  }

  families.group_of
}

// Lists, for each family, the others that a before puts ahead of it.
fn earlier_families(family_of: [Size], earlier: [List<Size>]) -> List<List<Size>> {
  proved require family_of.size == earlier.size and are_all_below(earlier, earlier.size)
  proved require every family in family_of { family < family_of.size }
  claim result.size == earlier.size and are_all_below(result, result.size)
  claim links_families(result, family_of, earlier)

  var families = List.filled(family_of.size, List<Size>())
  for job, firsts in earlier {
    for first in firsts {
      if family_of[first] != family_of[job] { families[family_of[job]].push(family_of[first]) }
    }
  }

  families
}

// Gives each family a turn after those that are ahead of it, unless they go round in a circle.
fn take_turns(earlier: [List<Size>]) -> List<Size>? {
  proved require are_all_below(earlier, earlier.size)
  claim match result {
    some(turn_of) => turn_of.size == earlier.size
      and turn_of.all_distinct(turn => turn)
      and agrees_with_befores(turn_of, earlier)
    none => any circle: List<Size> { walk.goes_round(circle, earlier) }
  }

  var families = Walk.new(earlier.size)
  for family in 0..earlier.size {
    invariant families.is_valid(earlier, [])
      and every done in 0..family { families.order.has(done) }

    families.place(earlier, family) catch _ { return none }
  }

  var turn_of = List.filled(earlier.size, Size(0))
  for turn, family in families.order {
    // The walk has each family once, so no turn is overwritten.
    invariant turn_of.size == earlier.size
      and every done in 0..turn { turn_of[families.order[done]] == done }

    turn_of[family] = turn
  }

  turn_of
}

// Sorts the jobs by their turns, and keeps the befores among those with the same turn.
fn in_turn(conditions: Conditions, turn_of: [Size]) -> List<Size> {
  proved require turn_of.size == conditions.earlier.size
  claim result.size == turn_of.size and every job in result { job < turn_of.size }
  claim result.sorted((one, other) => turn_of[one] < turn_of[other])
  claim if agrees_with_befores(turn_of, conditions.earlier) {
    keeps_befores(result, conditions.earlier)
  }

  jobs = conditions.some_order
  var turns = List.filled_by(jobs.size, at => (turn_of[jobs[at]], Size(at)))
  turns.sort()

  // The sort keeps each job once, and `some_order` breaks its ties.
  prove every at, job in jobs { turns.has((turn_of[job], at)) }
  prove every turn in turns { turn.1 < jobs.size and turn.0 == turn_of[jobs[turn.1]] }
  prove turns.all_distinct(turn => turn)
  turns.map(((_, at)) => jobs[at])
}

// The rest is only for the proofs.

// Whether each group is named by a job of the same family, and each thing's job needs it.
spec fn are_related<Thing: Key>(
  group_of: [Size],
  first_to_need: Map<Thing, Size>,
  needs: [List<Thing>],
) -> Bool {
  group_of.size == needs.size
    and (every job, group in group_of { are_family(needs, job, group) })
    and every thing, job in first_to_need { job < needs.size and needs[job].has(thing) }
}

// Whether a job is in one group with the first job to need each of these things.
spec fn is_joined<Thing: Key>(
  job: Size,
  things: [Thing],
  group_of: [Size],
  first_to_need: Map<Thing, Size>,
) -> Bool {
  job < group_of.size and every thing in things {
    first_to_need.get(thing) is some(first)
      and first < group_of.size
      and group_of[first] == group_of[job]
  }
}
