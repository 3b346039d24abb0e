// Why the fewest loads are the first loads, and one for each gap that a settled contest drops. Any
// rival amounts to a choice of gaps to keep, and any choice that there's room for makes a rival.

import ../core/savings { Gap }
import ../core/work { Work }
import ../rules/loads { Rival, is_enough, is_fewest, is_rival, rival_loads }
import ./counting { subset_is_no_larger }
import ./picking { marks_of, picked }
import ./settled { Outcome, drops, open_at }
import ./waits {
  Use, are_gaps_of, are_uses, each_takes_a_place, firsts_in, held_during, idle_since, is_taken_by,
  picks_alike, uses_before, waits_in,
}

// Whether the first loads and the gaps that are dropped make the fewest loads, with any capacity.
pub spec fn counts_loads<Thing: Key>(
  work: Work<Thing>,
  first_loads: Int,
  gaps: [Gap],
  taken: [Int],
) -> Bool {
  every capacity: Size {
    every count: Size {
      if drops(gaps, taken, capacity, count) {
        is_fewest(first_loads + count, work.needs, capacity, work.start)
          and is_enough(first_loads + count, work.needs, capacity, work.start)
      }
    }
  }
}

spec fn firsts_of<Thing: Key>(work: Work<Thing>) -> [Use<Thing>] {
  firsts_in(work, uses_before(work, work.needs.size))
}

spec fn waits_of<Thing: Key>(work: Work<Thing>) -> [Use<Thing>] {
  claim are_uses(work, result)

  waits_in(work, uses_before(work, work.needs.size))
}

pub proof fn gaps_count_loads<Thing: Key>(
  work: Work<Thing>,
  gaps: [Gap],
  sorted: [Gap],
  taken: [Int],
) {
  require are_gaps_of(work, waits_of(work), gaps),
    is_taken_by(work, taken),
    is_permutation(sorted, gaps)
  claim counts_loads(work, firsts_of(work).size, sorted, taken)

  prove every capacity: Size {
    every outcome: Outcome {
      if outcome.settles(sorted, taken, capacity) {
        is_fewest(firsts_of(work).size + outcome.dropped.size, work.needs, capacity, work.start)
          and is_enough(
            firsts_of(work).size + outcome.dropped.size,
            work.needs,
            capacity,
            work.start,
          )
      }
    }
  } by {
    makes_a_rival(work, gaps, taken, capacity, outcome)
    prove every rival: Rival<Thing> {
      if is_rival(rival.held, work.needs, capacity) {
        firsts_of(work).size + outcome.dropped.size <= rival_loads(work.start, rival.held)
      }
    } by {
      beats_a_rival(work, gaps, taken, capacity, outcome, rival.held)
    }
  }
}

spec fn is_load<Thing: Key>(
  start: [Thing?],
  rival: [List<Thing>],
  job: Size,
  thing: Thing,
) -> Bool {
  job < rival.size
    and rival[job].has(thing)
    and not (if job == 0 { start.has(thing) } else { rival[job - 1].has(thing) })
}

// Each of the loads that a rival makes for the jobs before `end`.
spec fn loads_before<Thing: Key>(start: [Thing?], rival: [List<Thing>], end: Size) -> [Use<Thing>] {
  require end <= rival.size
  claim result.size == rival_loads(start, rival[..end])
  claim every load in result {
    load.job < end and is_load(start, rival, load.job, load.thing)
  }

  claim every job in 0..end {
    every thing in rival[job] {
      not is_load(start, rival, job, thing) or result.has(Use { job, thing })
    }
  }

  claim if every held in rival { held.all_distinct(x => x) } { result.all_distinct(load => load) }

  if end == 0 { return [] }
  job: Size = end - 1
  loaded = if job == 0 {
    rival[job].filter(thing => not start.has(thing))
  } else {
    rival[job].filter(thing => not rival[job - 1].has(thing))
  }

  loads_before(start, rival, job) + loaded.map(thing => Use { job, thing })
}

// The rival holds each job's needs and the things whose gaps are kept, and nothing else.
proof fn makes_a_rival<Thing: Key>(
  work: Work<Thing>,
  gaps: [Gap],
  taken: [Int],
  capacity: Size,
  outcome: Outcome,
) {
  require are_gaps_of(work, waits_of(work), gaps), is_taken_by(work, taken)
  require outcome.settles(gaps, taken, capacity)
  claim is_enough(firsts_of(work).size + outcome.dropped.size, work.needs, capacity, work.start)

  marks = marks_of(gaps, outcome.kept)
  kept = picked(waits_of(work), marks, true)
  dropped = picked(waits_of(work), marks, false)
  picking.marks_share_out(gaps, outcome.kept, outcome.dropped)
  shares_out(work, gaps, marks)

  rival = Rival { held: range_list(0, work.needs.size).map(job => held_during(work, kept, job)) }
  prove every job, held in rival.held { held.size <= capacity and held.all_distinct(x => x) } by {
    each_takes_a_place(work, kept, picked(gaps, marks, true), job)
    prove open_at(picked(gaps, marks, true), job) == open_at(outcome.kept, job)
  }

  loads = loads_before(work.start, rival.held, work.needs.size)
  prove every load in loads { (firsts_of(work) + dropped).has(load) } by {
    load_is_counted(work, kept, dropped, rival.held, load)
  }

  subset_is_no_larger(loads, firsts_of(work) + dropped)
}

proof fn shares_out<Thing: Key>(work: Work<Thing>, gaps: [Gap], marks: [Bool]) {
  spec kept = picked(waits_of(work), marks, true)
  spec dropped = picked(waits_of(work), marks, false)

  require are_gaps_of(work, waits_of(work), gaps), marks.size == gaps.size

  claim are_uses(work, kept) and are_gaps_of(work, kept, picked(gaps, marks, true))
  claim are_uses(work, dropped) and dropped.size == picked(gaps, marks, false).size
  claim every wait in waits_of(work) { kept.has(wait) or dropped.has(wait) }

  picking.loses_nothing(waits_of(work), marks)
  permutation_distinct(kept + dropped, waits_of(work), use => use)
  picks_alike(work, waits_of(work), gaps, marks, true)
}

proof fn load_is_counted<Thing: Key>(
  work: Work<Thing>,
  kept: [Use<Thing>],
  dropped: [Use<Thing>],
  rival: [List<Thing>],
  load: Use<Thing>,
) {
  require rival.size == work.needs.size,
    every job, held in rival { held == held_during(work, kept, job) }
  require every wait in kept { idle_since(work, wait.job, wait.thing) >= 0 }
  require every wait in waits_of(work) { kept.has(wait) or dropped.has(wait) }
  require is_load(work.start, rival, load.job, load.thing)
  claim firsts_of(work).has(load) or dropped.has(load)

  // A kept gap's thing is there from the job before the gap until the job after it.
  prove every wait in kept {
    if wait.thing == load.thing {
      not (idle_since(work, wait.job, wait.thing) <= load.job <= wait.job)
    }
  }

  prove uses_before(work, work.needs.size).has(load)
  prove idle_since(work, load.job, load.thing) < load.job
}

// The job for which a rival loaded a thing that it holds during this one, or -1 if it never had to.
spec fn loaded_for<Thing: Key>(
  start: [Thing?],
  rival: [List<Thing>],
  job: Size,
  thing: Thing,
) -> Int {
  require job < rival.size
  claim -1 <= result <= job
  claim every time in max(result, 0)..job { rival[time].has(thing) }
  claim if rival[job].has(thing) {
    if result == -1 { start.has(thing) } else { is_load(start, rival, result, thing) }
  }

  if job == 0 {
    return if start.has(thing) { -1 } else { 0 }
  }

  if rival[job - 1].has(thing) { loaded_for(start, rival, job - 1, thing) } else { job }
}

spec fn is_reloaded<Thing: Key>(work: Work<Thing>, rival: [List<Thing>], use: Use<Thing>) -> Bool {
  use.job < rival.size
    and loaded_for(work.start, rival, use.job, use.thing)
      >= max(idle_since(work, use.job, use.thing), 0)
}

// A rival keeps a gap unless it loads that thing again, and it can't keep more than the best does.
proof fn beats_a_rival<Thing: Key>(
  work: Work<Thing>,
  gaps: [Gap],
  taken: [Int],
  capacity: Size,
  best: Outcome,
  rival: [List<Thing>],
) {
  require are_gaps_of(work, waits_of(work), gaps), is_taken_by(work, taken)
  require best.settles(gaps, taken, capacity), is_rival(rival, work.needs, capacity)
  claim firsts_of(work).size + best.dropped.size <= rival_loads(work.start, rival)

  marks = waits_of(work).map(wait => not is_reloaded(work, rival, wait))
  kept = picked(waits_of(work), marks, true)
  dropped = picked(waits_of(work), marks, false)
  theirs = Outcome { kept: picked(gaps, marks, true), dropped: picked(gaps, marks, false) }
  shares_out(work, gaps, marks)
  picking.loses_nothing(gaps, marks)

  prove every wait in kept {
    not is_reloaded(work, rival, wait) and idle_since(work, wait.job, wait.thing) >= 0
  }

  prove every job, places in taken { places + open_at(theirs.kept, job) <= capacity } by {
    each_takes_a_place(work, kept, theirs.kept, job)
    subset_is_no_larger(held_during(work, kept, job), rival[job])
  }

  settled.keeps_the_most(gaps, taken, capacity, best, theirs, taken.size)
  prove every gap in gaps { gap.to <= taken.size }
  prove theirs.kept.count(gap => gap.to <= taken.size) == theirs.kept.size
  prove best.dropped.size <= dropped.size

  prove are_uses(work, firsts_of(work))
  prove every use in firsts_of(work) {
    idle_since(work, use.job, use.thing) < 0 and is_reloaded(work, rival, use)
  }

  prove every use in dropped {
    idle_since(work, use.job, use.thing) >= 0 and is_reloaded(work, rival, use)
  }

  each_costs_a_load(work, rival, capacity, firsts_of(work) + dropped)
}

// Each of these loads comes after its thing's last need, so no two of the uses share one.
proof fn each_costs_a_load<Thing: Key>(
  work: Work<Thing>,
  rival: [List<Thing>],
  capacity: Size,
  uses: [Use<Thing>],
) {
  require is_rival(rival, work.needs, capacity), are_uses(work, uses)
  require every use in uses { is_reloaded(work, rival, use) }
  claim uses.size <= rival_loads(work.start, rival)

  loads = uses.map(use => Use {
    job: max(loaded_for(work.start, rival, use.job, use.thing), 0),
    thing: use.thing,
  })

  subset_is_no_larger(loads, loads_before(work.start, rival, work.needs.size))
}
