// Why giving up what's needed furthest ahead makes the fewest loads.
//
// Take any rival, and any horizon. Call a thing that's held "useful" if a job needs it between now
// and that horizon. The rival may hold more useful things than we do, but only by having made at
// least that many more loads. That's true at the start, and stays true when we swap, when a job
// ends, and when the rival loads. With a horizon of 0, it says that we've made no more loads.
//
// A horizon past the last job takes in the evening, when the favorites are wanted. So if favorites
// win ties, a rival can only leave more of them on by making more loads.

import ../athand { Change }
import ../core/work { Work }
import ../rules/loads { Rival, is_fewest, is_rival, rival_loads }
import ../rules/needs { all_things }
import ./counting { count_within, keys_are_listed }
import ./rivals { pays_to_leave_more }
import ./swaps { can_go, is_best_swap, next_want }

// Whether we keep up with every rival that's ready for `job`, having made `loads` to hold `held`.
pub spec fn is_unbeaten<Thing: Key + Copy>(
  work: Work<Thing>,
  favorites: Set<Thing>,
  job: Size,
  held: Map<Thing, Size>,
  loads: Int,
) -> Bool {
  if job >= work.needs.size {
    left = favorites.keys().count(x => held.has(x))
    return is_fewest(loads, work.needs, work.capacity, work.start)
      and pays_to_leave_more(loads, left, work.needs, work.capacity, work.start, favorites)
  }

  every rival: Rival<Thing> {
    if is_rival(rival.held, work.needs, work.capacity) {
      keeps_up(
        work,
        favorites,
        job,
        held.keys(),
        rival.held[job],
        spent(work, rival.held, job) - loads,
      )
    }
  }
}

// The loads that a rival has made by the time that it's ready for `job`.
spec fn spent<Thing: Key>(work: Work<Thing>, rival: [List<Thing>], job: Size) -> Int {
  require job < rival.size

  rival_loads(work.start, rival[..job + 1])
}

// `lead` is how many more loads the rival has made.
spec fn keeps_up<Thing: Key + Copy>(
  work: Work<Thing>,
  favorites: Set<Thing>,
  job: Size,
  ours: [Thing],
  theirs: [Thing],
  lead: Int,
) -> Bool {
  every horizon in 0..=work.needs.size + 1 {
    useful(work, favorites, job, horizon, theirs)
      <= useful(work, favorites, job, horizon, ours) + lead
  }
}

spec fn useful<Thing: Key + Copy>(
  work: Work<Thing>,
  favorites: Set<Thing>,
  job: Size,
  horizon: Int,
  held: [Thing],
) -> Int {
  wanted_things(work, favorites)
    .count(x => held.has(x) and next_want(work, favorites, job, x) < horizon)
}

spec fn wanted_things<Thing: Key + Copy>(work: Work<Thing>, favorites: Set<Thing>) -> List<Thing> {
  all_things(work.needs).union(SpecSet.of(favorites.keys())).keys()
}

pub proof fn at_start<Thing: Key + Copy>(
  work: Work<Thing>,
  favorites: Set<Thing>,
  held: Map<Thing, Size>,
) {
  require every thing: Thing { held.has(thing) == work.start.has(thing) }
  claim is_unbeaten(work, favorites, 0, held, 0)

  keys_are_listed(held)
  if work.needs.size > 0 {
    prove every rival: Rival<Thing> {
      if is_rival(rival.held, work.needs, work.capacity) {
        keeps_up(work, favorites, 0, held.keys(), rival.held[0], spent(work, rival.held, 0))
      }
    } by {
      rival_moves(work, favorites, 0, held.keys(), held.keys(), rival.held[0], 0)
    }
  }
}

pub proof fn after_swap<Thing: Key + Copy>(
  work: Work<Thing>,
  favorites: Set<Thing>,
  job: Size,
  before: Map<Thing, Size>,
  loads: Int,
  after: Map<Thing, Size>,
  change: Change<Thing>,
) {
  require is_unbeaten(work, favorites, job, before, loads),
    is_best_swap(work, favorites, job, before, after, change)
  claim is_unbeaten(work, favorites, job, after, loads + 1)

  prove every rival: Rival<Thing> {
    if is_rival(rival.held, work.needs, work.capacity) {
      keeps_up(
        work,
        favorites,
        job,
        after.keys(),
        rival.held[job],
        spent(work, rival.held, job) - loads - 1,
      )
    }
  } by {
    we_swap(
      work,
      favorites,
      job,
      before,
      after,
      change,
      rival.held[job],
      spent(work, rival.held, job) - loads,
    )
  }
}

pub proof fn after_job<Thing: Key + Copy>(
  work: Work<Thing>,
  favorites: Set<Thing>,
  job: Size,
  held: Map<Thing, Size>,
  loads: Int,
) {
  require job < work.needs.size, every thing in work.needs[job] { held.has(thing) }
  require is_unbeaten(work, favorites, job, held, loads)
  claim is_unbeaten(work, favorites, job + 1, held, loads)

  if job + 1 < work.needs.size {
    prove every rival: Rival<Thing> {
      if is_rival(rival.held, work.needs, work.capacity) {
        keeps_up(
          work,
          favorites,
          job + 1,
          held.keys(),
          rival.held[job + 1],
          spent(work, rival.held, job + 1) - loads,
        )
      }
    } by {
      lead = spent(work, rival.held, job) - loads
      job_ends(work, favorites, job, held.keys(), rival.held[job], lead)
      rival_moves(work, favorites, job + 1, held.keys(), rival.held[job], rival.held[job + 1], lead)
    }
  } else {
    // After the last job, a horizon of 0 compares the loads alone.
    prove every rival: Rival<Thing> {
      if is_rival(rival.held, work.needs, work.capacity) {
        loads <= rival_loads(work.start, rival.held)
      }
    }

    prove every rival: Rival<Thing> {
      if is_rival(rival.held, work.needs, work.capacity) {
        favorites.keys().count(x => rival.held[job].has(x))
          <= favorites.keys().count(x => held.has(x)) + rival_loads(work.start, rival.held) - loads
      }
    } by {
      job_ends(
        work,
        favorites,
        job,
        held.keys(),
        rival.held[job],
        spent(work, rival.held, job) - loads,
      )
      only_favorites_are_useful(work, favorites, held.keys())
      only_favorites_are_useful(work, favorites, rival.held[job])
      count_same(favorites.keys(), x => held.has(x), x => held.keys().has(x))
    }
  }
}

proof fn only_favorites_are_useful<Thing: Key + Copy>(
  work: Work<Thing>,
  favorites: Set<Thing>,
  held: [Thing],
) {
  spec evening = work.needs.size

  claim useful(work, favorites, evening, evening + 1, held)
    == favorites.keys().count(x => held.has(x))

  things = wanted_things(work, favorites)
  count_within(
    things,
    x => held.has(x) and next_want(work, favorites, evening, x) < evening + 1,
    favorites.keys(),
    x => held.has(x),
  )
  count_within(
    favorites.keys(),
    x => held.has(x),
    things,
    x => held.has(x) and next_want(work, favorites, evening, x) < evening + 1,
  )
}

// Each useful thing that the rival gains costs it a load.
proof fn rival_moves<Thing: Key + Copy>(
  work: Work<Thing>,
  favorites: Set<Thing>,
  job: Size,
  ours: [Thing],
  before: [Thing],
  after: [Thing],
  lead: Int,
) {
  require keeps_up(work, favorites, job, ours, before, lead)
  claim keeps_up(work, favorites, job, ours, after, lead + after.count(x => not before.has(x)))

  things = wanted_things(work, favorites)
  count_within(things, x => after.has(x) and not before.has(x), after, x => not before.has(x))
}

// Both sides hold all of the job's needs, so the same things stop being useful to both.
proof fn job_ends<Thing: Key + Copy>(
  work: Work<Thing>,
  favorites: Set<Thing>,
  job: Size,
  ours: [Thing],
  theirs: [Thing],
  lead: Int,
) {
  require job < work.needs.size, every x in work.needs[job] { ours.has(x) and theirs.has(x) }
  require keeps_up(work, favorites, job, ours, theirs, lead)
  claim keeps_up(work, favorites, job + 1, ours, theirs, lead)

  prove every horizon in 0..=work.needs.size + 1 {
    useful(work, favorites, job + 1, horizon, theirs) + useful(work, favorites, job, horizon, ours)
      == useful(work, favorites, job, horizon, theirs)
        + useful(work, favorites, job + 1, horizon, ours)
  }
}

proof fn we_swap<Thing: Key + Copy>(
  work: Work<Thing>,
  favorites: Set<Thing>,
  job: Size,
  before: Map<Thing, Size>,
  after: Map<Thing, Size>,
  change: Change<Thing>,
  theirs: [Thing],
  lead: Int,
) {
  require is_best_swap(work, favorites, job, before, after, change)
  require theirs.size <= work.capacity, every x in work.needs[job] { theirs.has(x) }
  require keeps_up(work, favorites, job, before.keys(), theirs, lead)
  claim keeps_up(work, favorites, job, after.keys(), theirs, lead - 1)

  // The rival already holds the thing that we load, so it must have made more loads than we have.
  one_more_is_useful(work, favorites, job, job + 1, before.keys(), theirs, change.load, none)
  prove lead >= 1

  prove every horizon in 0..=work.needs.size + 1 {
    useful(work, favorites, job, horizon, theirs)
      <= useful(work, favorites, job, horizon, after.keys()) + lead - 1
  } by {
    if horizon <= job {
      // Nothing is useful, so the rival's lead is all that counts.
      prove useful(work, favorites, job, horizon, theirs) == 0
    } else if change.remove is some(lost)
        and before.has(lost)
        and not after.has(lost)
        and next_want(work, favorites, job, lost) < horizon {
      // We gave up something useful, so all our places were full of useful things, and still are.
      prove can_go(work, favorites, job, before, lost)
      prove every x, _ in before { next_want(work, favorites, job, x) < horizon }
      prove every x in before.keys() { next_want(work, favorites, job, x) < horizon }
      prove before.keys().all_distinct(x => x)
      all_are_useful(work, favorites, job, horizon, before.keys())
      at_most_all_are_useful(work, favorites, job, horizon, theirs)
      one_more_is_useful(
        work,
        favorites,
        job,
        horizon,
        before.keys(),
        after.keys(),
        change.load,
        lost,
      )
    } else {
      one_more_is_useful(
        work,
        favorites,
        job,
        horizon,
        before.keys(),
        after.keys(),
        change.load,
        none,
      )
    }
  }
}

// `more` has one of the job's needs that `held` lacks, and all of its useful things but `lost`.
proof fn one_more_is_useful<Thing: Key + Copy>(
  work: Work<Thing>,
  favorites: Set<Thing>,
  job: Size,
  horizon: Int,
  held: [Thing],
  more: [Thing],
  gained: Thing,
  lost: Thing?,
) {
  require job < work.needs.size, job < horizon
  require work.needs[job].has(gained), more.has(gained), not held.has(gained)
  require every x in held {
    more.has(x) or lost == x or next_want(work, favorites, job, x) >= horizon
  }

  claim useful(work, favorites, job, horizon, more)
    >= useful(work, favorites, job, horizon, held) + Int(lost is none)

  things = wanted_things(work, favorites)
  prove things.count(x => x == gained) >= 1
  prove useful(work, favorites, job, horizon, held) + things.count(x => x == gained)
    <= useful(work, favorites, job, horizon, more) + things.count(x => lost == x)
}

proof fn all_are_useful<Thing: Key + Copy>(
  work: Work<Thing>,
  favorites: Set<Thing>,
  job: Size,
  horizon: Int,
  held: [Thing],
) {
  require held.all_distinct(x => x), horizon <= work.needs.size + 1
  require every x in held { next_want(work, favorites, job, x) < horizon }
  claim useful(work, favorites, job, horizon, held) >= held.size

  things = wanted_things(work, favorites)
  count_within(
    held,
    _ => true,
    things,
    x => held.has(x) and next_want(work, favorites, job, x) < horizon,
  )
}

proof fn at_most_all_are_useful<Thing: Key + Copy>(
  work: Work<Thing>,
  favorites: Set<Thing>,
  job: Size,
  horizon: Int,
  held: [Thing],
) {
  claim useful(work, favorites, job, horizon, held) <= held.size

  things = wanted_things(work, favorites)
  count_within(
    things,
    x => held.has(x) and next_want(work, favorites, job, x) < horizon,
    held,
    _ => true,
  )
}
