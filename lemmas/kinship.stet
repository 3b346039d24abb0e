// Why families that can run one after another are found to, and why that loads nothing twice.

import ../core/conditions { Conditions }
import ../core/walk { goes_round, is_ahead, keeps_befores }
import ../core/work { Work }
import ../rules/families { are_family, each_fits, names_families, things_of }
import ../rules/loads { Rival, is_enough, is_rival, rival_loads }
import ../rules/needs { all_things }
import ./counting { count_within }
import ./ranges { are_all_below, are_below }
import ./tables { is_allowed }

// Whether no job has a lower number than one that has to run before it.
pub spec fn agrees_with_befores(numbers: [Size], earlier: [List<Size>]) -> Bool {
  numbers.size == earlier.size and every job, firsts in earlier {
    every first in firsts { first < numbers.size and numbers[first] <= numbers[job] }
  }
}

// Whether there's no rush, and the families each fit and can run from the lowest number up.
spec fn is_neat<Thing: Key>(numbers: [Size], work: Work<Thing>, conditions: Conditions) -> Bool {
  names_families(numbers, work.needs)
    and each_fits(numbers, work.needs, work.capacity)
    and agrees_with_befores(numbers, conditions.earlier)
    and every within in conditions.deadline { within == work.needs.size }
}

// Whether, if the families are neat, this is at most a load for each different thing.
pub spec fn keeps_the_rule_for_families<Thing: Key>(
  loads: Int,
  work: Work<Thing>,
  conditions: Conditions,
) -> Bool {
  every numbers: List<Size> {
    if is_neat(numbers, work, conditions) { loads <= all_things(work.needs).size() }
  }
}

// Whether an order runs the jobs that have each number in one go.
pub spec fn keeps_together(order: [Size], numbers: [Size]) -> Bool {
  (every job in order { job < numbers.size }) and every turn in 1..order.size {
    every sooner in 0..turn {
      numbers[order[sooner]] != numbers[order[turn]]
        or numbers[order[turn - 1]] == numbers[order[turn]]
    }
  }
}

// Whether `families` has just the befores that `earlier` has between different families.
pub spec fn links_families(
  families: [List<Size>],
  family_of: [Size],
  earlier: [List<Size>],
) -> Bool {
  family_of.size == earlier.size
    and are_all_below(earlier, earlier.size)
    and (every job, firsts in earlier {
      every first in firsts {
        family_of[first] == family_of[job] or is_ahead(families, family_of[first], family_of[job])
      }
    })
    and every then, ahead in families {
      every family in ahead {
        family != then and any job, firsts in earlier {
          family_of[job] == then and any first in firsts { family_of[first] == family }
        }
      }
    }
}

// If the families can be lined up, their numbers would have to rise all the way round a circle.
pub proof fn leave_no_circle<Thing: Key>(
  needs: [List<Thing>],
  earlier: [List<Size>],
  family_of: [Size],
  families: [List<Size>],
) {
  require names_families(family_of, needs), links_families(families, family_of, earlier)
  require families.size == needs.size, needs.size <= Size.max_items()
  require every job, family in family_of { are_family(needs, job, family) }
  claim every numbers: List<Size> {
    if names_families(numbers, needs) and agrees_with_befores(numbers, earlier) {
      every circle: List<Size> { not goes_round(circle, families) }
    }
  } by {
    // Each link is between different families, so it leads to a higher number.
    prove rises(numbers, families)
    prove every circle: List<Size> { not goes_round(circle, families) } by {
      if goes_round(circle, families) { rises_along(circle, circle.size - 1, numbers, families) }
    }
  }
}

spec fn rises(numbers: [Size], earlier: [List<Size>]) -> Bool {
  numbers.size == earlier.size and every job, firsts in earlier {
    every first in firsts { first < numbers.size and numbers[first] < numbers[job] }
  }
}

proof fn rises_along(circle: [Size], at: Size, numbers: [Size], earlier: [List<Size>]) {
  require goes_round(circle, earlier), rises(numbers, earlier), at < circle.size
  claim circle[0] < numbers.size
    and circle[at] < numbers.size
    and numbers[circle[0]] <= numbers[circle[at]]

  if at > 0 { rises_along(circle, at - 1, numbers, earlier) }
}

// An order that runs neat families one after another is allowed, and needs no more loads than there
// are different things.
pub proof fn make_a_good_order<Thing: Key + Copy + Owned>(
  work: Work<Thing>,
  conditions: Conditions,
  order: [Size],
) {
  require conditions.earlier.size == work.needs.size
  require every numbers: List<Size> {
    if is_neat(numbers, work, conditions) {
      order.size == work.needs.size
        and keeps_befores(order, conditions.earlier)
        and keeps_together(order, numbers)
    }
  }

  claim every numbers: List<Size> {
    if is_neat(numbers, work, conditions) {
      is_allowed(order, conditions.earlier, conditions.deadline) and can_load_each_once(work, order)
    }
  } by {
    load_nothing_twice(work, order, numbers)
  }
}

// Whether a load for each different thing is enough to run the jobs in this order.
pub spec fn can_load_each_once<Thing: Key + Copy + Owned>(
  work: Work<Thing>,
  order: [Size],
) -> Bool {
  are_below(order, work.needs.size)
    and is_enough(
      all_things(work.needs).size(),
      order.map(job => work.needs[job]),
      work.capacity,
      work.start,
    )
}

// One way to run such an order is to hold all of a family's things while it runs.
proof fn load_nothing_twice<Thing: Key + Copy + Owned>(
  work: Work<Thing>,
  order: [Size],
  numbers: [Size],
) {
  require names_families(numbers, work.needs), each_fits(numbers, work.needs, work.capacity)
  require keeps_together(order, numbers)
  claim can_load_each_once(work, order)

  rival = Rival { held: order.map(job => things_of(numbers, work.needs, numbers[job]).keys()) }
  things = all_things(work.needs).keys()
  prove is_rival(rival.held, order.map(job => work.needs[job]), work.capacity)

  // No other family needs those things, and this one doesn't run again.
  prove never_reloads(rival.held)
  loads_each_once(work.start, rival.held, things)
}

// Whether whatever a rival holds was held just before, or else never.
spec fn never_reloads<Thing: Key>(rival: [List<Thing>]) -> Bool {
  every turn, held in rival {
    held.all_distinct(x => x) and every sooner in 0..turn {
      every x in held { rival[turn - 1].has(x) or not rival[sooner].has(x) }
    }
  }
}

proof fn loads_each_once<Thing: Key>(start: [Thing?], rival: [List<Thing>], things: [Thing]) {
  require never_reloads(rival),
    every held in rival {
      every x in held { things.has(x) }
    }

  claim rival_loads(start, rival) <= things.count(x => was_held(rival, x))

  if rival.last() is some(last) {
    earlier = rival[..rival.size - 1]
    loads_each_once(start, earlier, things)
    if earlier.last() is some(before) {
      count_within(
        last,
        x => not before.has(x),
        things,
        x => last.has(x) and not was_held(earlier, x),
      )
    } else {
      count_within(
        last,
        x => not start.has(x),
        things,
        x => last.has(x) and not was_held(earlier, x),
      )
    }

    prove things.count(x => was_held(earlier, x))
        + things.count(x => last.has(x) and not was_held(earlier, x))
      <= things.count(x => was_held(rival, x))
  }
}

spec fn was_held<Thing: Key>(rival: [List<Thing>], thing: Thing) -> Bool {
  any held in rival { held.has(thing) }
}
