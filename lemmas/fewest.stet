// Why giving up what's needed furthest ahead makes the fewest loads.
//
// Take any rival, and any horizon. Call a thing that's held "useful" if a job needs it between now
// and that horizon. The rival may hold more useful things than we do, but only by having made at
// least that many more loads. That's true at the start, and stays true when we swap, when a job
// ends, and when the rival loads. With a horizon of 0, it says that the rival has made as many
// loads.

import ../rules { is_fewest, is_rival, next_need, rival_loads }
import ./counting { count_within }
import ./swaps { can_go, is_best_swap }

// Whether we keep up with every rival that's ready for `job`, having made `loads` to hold `held`.
pub spec fn is_unbeaten<Thing: Key + Copy>(
  needs: [List<Thing>],
  capacity: Int,
  start: [Thing?],
  job: Size,
  held: Map<Thing, Size>,
  loads: Int,
) -> Bool {
  if job >= needs.size { return is_fewest(loads, needs, capacity, start) }
  every rival: List<List<Thing>> {
    if is_rival(rival, needs, capacity) {
      keeps_up(needs, job, held.keys(), rival[job], rival_loads(start, rival[..job + 1]) - loads)
    }
  }
}

// `lead` is how many more loads the rival has made.
spec fn keeps_up<Thing: Key>(
  needs: [List<Thing>],
  job: Size,
  ours: [Thing],
  theirs: [Thing],
  lead: Int,
) -> Bool {
  every horizon in 0..=needs.size {
    useful(needs, job, horizon, theirs) <= useful(needs, job, horizon, ours) + lead
  }
}

spec fn useful<Thing: Key>(needs: [List<Thing>], job: Size, horizon: Int, held: [Thing]) -> Int {
  all_things(needs).keys().count(x => held.has(x) and next_need(needs, job, x) < horizon)
}

spec fn all_things<Thing: Key>(needs: [List<Thing>]) -> SpecSet<Thing> {
  claim every things in needs {
    every x in things { result.has(x) }
  }

  last = needs.last() else return SpecSet<Thing>()
  all_things(needs[..needs.size - 1]).union(SpecSet.of(last))
}

pub proof fn at_start<Thing: Key + Copy>(
  needs: [List<Thing>],
  capacity: Int,
  start: [Thing?],
  held: Map<Thing, Size>,
) {
  require every thing: Thing { held.has(thing) == start.has(thing) }
  claim is_unbeaten(needs, capacity, start, 0, held, 0)

  if needs.size > 0 {
    prove every rival: List<List<Thing>> {
      if is_rival(rival, needs, capacity) {
        keeps_up(needs, 0, held.keys(), rival[0], rival_loads(start, rival[..1]))
      }
    } by {
      count_same(rival[0], x => not held.keys().has(x), x => not start.has(x))
      rival_moves(needs, 0, held.keys(), held.keys(), rival[0], 0)
    }
  }
}

pub proof fn after_swap<Thing: Key + Copy>(
  needs: [List<Thing>],
  capacity: Int,
  start: [Thing?],
  job: Size,
  before: Map<Thing, Size>,
  loads: Int,
  after: Map<Thing, Size>,
  load: Thing,
  removed: Thing?,
) {
  require is_unbeaten(needs, capacity, start, job, before, loads)
  require is_best_swap(needs, job, capacity, before, after, load, removed)
  claim is_unbeaten(needs, capacity, start, job, after, loads + 1)

  prove every rival: List<List<Thing>> {
    if is_rival(rival, needs, capacity) {
      keeps_up(
        needs,
        job,
        after.keys(),
        rival[job],
        rival_loads(start, rival[..job + 1]) - loads - 1,
      )
    }
  } by {
    we_swap(
      needs,
      job,
      capacity,
      before,
      after,
      load,
      removed,
      rival[job],
      rival_loads(start, rival[..job + 1]) - loads,
    )
  }
}

pub proof fn after_job<Thing: Key + Copy>(
  needs: [List<Thing>],
  capacity: Int,
  start: [Thing?],
  job: Size,
  held: Map<Thing, Size>,
  loads: Int,
) {
  require job < needs.size, every thing in needs[job] { held.has(thing) }
  require is_unbeaten(needs, capacity, start, job, held, loads)
  claim is_unbeaten(needs, capacity, start, job + 1, held, loads)

  if job + 1 < needs.size {
    prove every rival: List<List<Thing>> {
      if is_rival(rival, needs, capacity) {
        keeps_up(
          needs,
          job + 1,
          held.keys(),
          rival[job + 1],
          rival_loads(start, rival[..job + 2]) - loads,
        )
      }
    } by {
      lead = rival_loads(start, rival[..job + 1]) - loads
      job_ends(needs, job, held.keys(), rival[job], lead)
      rival_moves(needs, job + 1, held.keys(), rival[job], rival[job + 1], lead)
    }
  } else {
    prove every rival: List<List<Thing>> {
      if is_rival(rival, needs, capacity) { loads <= rival_loads(start, rival) }
    } by {
      prove useful(needs, job, 0, held.keys()) == 0 and useful(needs, job, 0, rival[job]) == 0
      prove rival[..job + 1] == rival
    }
  }
}

// Each useful thing that the rival gains costs it a load.
proof fn rival_moves<Thing: Key>(
  needs: [List<Thing>],
  job: Size,
  ours: [Thing],
  before: [Thing],
  after: [Thing],
  lead: Int,
) {
  require keeps_up(needs, job, ours, before, lead)
  claim keeps_up(needs, job, ours, after, lead + after.count(x => not before.has(x)))

  count_within(
    all_things(needs).keys(),
    x => after.has(x) and not before.has(x),
    after,
    x => not before.has(x),
  )
  prove every horizon in 0..=needs.size {
    useful(needs, job, horizon, after)
      <= useful(needs, job, horizon, before)
        + all_things(needs).keys().count(x => after.has(x) and not before.has(x))
  }
}

// Both sides hold all of the job's needs, so the same things stop being useful to both.
proof fn job_ends<Thing: Key>(
  needs: [List<Thing>],
  job: Size,
  ours: [Thing],
  theirs: [Thing],
  lead: Int,
) {
  require job + 1 < needs.size, every x in needs[job] { ours.has(x) and theirs.has(x) }
  require keeps_up(needs, job, ours, theirs, lead)
  claim keeps_up(needs, job + 1, ours, theirs, lead)

  prove every horizon in 0..=needs.size {
    useful(needs, job + 1, horizon, theirs) + useful(needs, job, horizon, ours)
      == useful(needs, job, horizon, theirs) + useful(needs, job + 1, horizon, ours)
  }
}

proof fn we_swap<Thing: Key + Copy>(
  needs: [List<Thing>],
  job: Size,
  capacity: Int,
  before: Map<Thing, Size>,
  after: Map<Thing, Size>,
  load: Thing,
  removed: Thing?,
  theirs: [Thing],
  lead: Int,
) {
  require is_best_swap(needs, job, capacity, before, after, load, removed)
  require theirs.size <= capacity, every x in needs[job] { theirs.has(x) }
  require keeps_up(needs, job, before.keys(), theirs, lead)
  claim keeps_up(needs, job, after.keys(), theirs, lead - 1)

  // The rival already holds the thing that we load, so it has a lead to give up.
  one_more_is_useful(needs, job, job + 1, before.keys(), theirs, load, none)
  prove lead >= 1

  prove every horizon in 0..=needs.size {
    useful(needs, job, horizon, theirs) <= useful(needs, job, horizon, after.keys()) + lead - 1
  } by {
    if horizon <= job {
      prove useful(needs, job, horizon, theirs) == 0
    } else if removed is some(lost)
        and before.has(lost)
        and not after.has(lost)
        and next_need(needs, job, lost) < horizon {
      // We gave up something useful, so all our places were full of useful things, and still are.
      prove can_go(needs, job, capacity, before, lost)
      prove every x, _ in before { next_need(needs, job, x) < horizon }
      prove every x in before.keys() { next_need(needs, job, x) < horizon }
      prove before.keys().all_distinct(x => x)
      all_are_useful(needs, job, horizon, before.keys())
      at_most_all_are_useful(needs, job, horizon, theirs)
      one_more_is_useful(needs, job, horizon, before.keys(), after.keys(), load, lost)
    } else {
      one_more_is_useful(needs, job, horizon, before.keys(), after.keys(), load, none)
    }
  }
}

// `more` has one of the job's needs that `held` lacks, and all of its useful things but `lost`.
proof fn one_more_is_useful<Thing: Key>(
  needs: [List<Thing>],
  job: Size,
  horizon: Int,
  held: [Thing],
  more: [Thing],
  gained: Thing,
  lost: Thing?,
) {
  require job < needs.size,
    job < horizon,
    needs[job].has(gained),
    more.has(gained),
    not held.has(gained)
  require every x in held {
    more.has(x) or lost == x or next_need(needs, job, x) >= horizon
  }

  claim useful(needs, job, horizon, more) >= useful(needs, job, horizon, held) + Int(lost is none)

  things = all_things(needs).keys()
  count_range(things, x => x == gained)
  prove things.count(x => x == gained) >= 1
  count_within(things, x => lost == x, [lost else gained], x => lost == x)
  prove things.count(x => lost == x) <= Int(lost is not none)
  prove useful(needs, job, horizon, held) + things.count(x => x == gained)
    <= useful(needs, job, horizon, more) + things.count(x => lost == x)
}

proof fn all_are_useful<Thing: Key>(needs: [List<Thing>], job: Size, horizon: Int, held: [Thing]) {
  require held.all_distinct(x => x), horizon <= needs.size
  require every x in held { next_need(needs, job, x) < horizon }
  claim useful(needs, job, horizon, held) >= held.size

  things = all_things(needs).keys()
  prove every x in held {
    needs[next_need(needs, job, x)].has(x) and all_things(needs).has(x)
  }

  count_within(held, _ => true, things, x => held.has(x) and next_need(needs, job, x) < horizon)
}

proof fn at_most_all_are_useful<Thing: Key>(
  needs: [List<Thing>],
  job: Size,
  horizon: Int,
  held: [Thing],
) {
  claim useful(needs, job, horizon, held) <= held.size

  things = all_things(needs).keys()
  count_within(things, x => held.has(x) and next_need(needs, job, x) < horizon, held, _ => true)
}
