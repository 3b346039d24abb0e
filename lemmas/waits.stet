// The gaps in some work, each with the thing that waits through it.

import ../core/savings { Gap }
import ../core/work { Work }
import ./counting { subset_is_no_larger }
import ./picking { picked }
import ./settled { gaps_fit, open_at }

pub spec data Use<Thing: Key> { job: Size, thing: Thing }

// The time just after a thing's last need before this job. If it has had none, that's 0 if it was
// loaded at the start, and -1 if not.
pub spec fn idle_since<Thing: Key>(work: Work<Thing>, job: Size, thing: Thing) -> Int {
  claim -1 <= result <= job
  claim every time, things in work.needs { not (result <= time < job and things.has(thing)) }
  claim if result > 0 {
    result <= work.needs.size and work.needs[result - 1].has(thing)
  } else {
    (result == 0) == work.start.has(thing)
  }

  if job == 0 {
    return if work.start.has(thing) { 0 } else { -1 }
  }

  if job <= work.needs.size and work.needs[job - 1].has(thing) { return job }
  idle_since(work, job - 1, thing)
}

pub spec fn different<Thing: Key>(things: [Thing]) -> [Thing] {
  claim result.all_distinct(x => x) and result.size <= things.size
  claim (every x in things { result.has(x) }) and every x in result { things.has(x) }

  last = things.last() else return []
  earlier = things[..things.size - 1]
  if earlier.has(last) { different(earlier) } else { different(earlier) + [last] }
}

pub spec fn uses_by<Thing: Key>(job: Size, things: [Thing]) -> [Use<Thing>] {
  claim result.all_distinct(use => use)
  claim every use in result { use.job == job and things.has(use.thing) }
  claim every thing in things { result.has(Use { job, thing }) }

  thing = things.last() else return []
  earlier = things[..things.size - 1]
  if earlier.has(thing) {
    uses_by(job, earlier)
  } else {
    uses_by(job, earlier) + [Use { job, thing }]
  }
}

pub spec fn uses_before<Thing: Key>(work: Work<Thing>, end: Size) -> [Use<Thing>] {
  require end <= work.needs.size
  claim result.all_distinct(use => use)
  claim every use in result { use.job < end and work.needs[use.job].has(use.thing) }
  claim every job in 0..end {
    every thing in work.needs[job] { result.has(Use { job, thing }) }
  }

  if end == 0 {
    []
  } else {
    uses_before(work, end - 1) + uses_by(end - 1, work.needs[end - 1])
  }
}

// The uses that cost a load however many places there are.
pub spec fn firsts_in<Thing: Key>(work: Work<Thing>, uses: [Use<Thing>]) -> [Use<Thing>] {
  uses.filter(use => idle_since(work, use.job, use.thing) < 0)
}

// The uses that come at the end of a gap.
pub spec fn waits_in<Thing: Key>(work: Work<Thing>, uses: [Use<Thing>]) -> [Use<Thing>] {
  uses.filter(use => 0 <= idle_since(work, use.job, use.thing) < use.job)
}

pub spec fn are_gaps_of<Thing: Key>(work: Work<Thing>, waits: [Use<Thing>], gaps: [Gap]) -> Bool {
  gaps.size == waits.size and every i, wait in waits {
    gaps[i].from == idle_since(work, wait.job, wait.thing) and gaps[i].to == wait.job
  }
}

pub spec fn is_taken_by<Thing: Key>(work: Work<Thing>, taken: [Int]) -> Bool {
  taken.size == work.needs.size
    and every job, things in work.needs { taken[job] == different(things).size }
}

pub spec fn is_waiting<Thing: Key>(work: Work<Thing>, wait: Use<Thing>, time: Int) -> Bool {
  idle_since(work, wait.job, wait.thing) <= time < wait.job
}

// Whether these are some of the work's uses, with none twice.
pub spec fn are_uses<Thing: Key>(work: Work<Thing>, uses: [Use<Thing>]) -> Bool {
  uses.all_distinct(use => use) and every use in uses {
    use.job < work.needs.size and work.needs[use.job].has(use.thing)
  }
}

// What has to be held during a job, if these things keep their places while they wait.
pub spec fn held_during<Thing: Key>(
  work: Work<Thing>,
  kept: [Use<Thing>],
  job: Size,
) -> List<Thing> {
  require job < work.needs.size
  claim every thing in work.needs[job] { result.has(thing) }
  claim every wait in kept { not is_waiting(work, wait, job) or result.has(wait.thing) }
  claim every thing in result {
    work.needs[job].has(thing)
      or any wait in kept { wait.thing == thing and is_waiting(work, wait, job) }
  }

  last = kept.last() else return different(work.needs[job])
  earlier = held_during(work, kept[..kept.size - 1], job)
  if is_waiting(work, last, job) { earlier + [last.thing] } else { earlier }
}

// Two gaps of one thing never overlap each other or its needs, so each takes a place of its own.
pub proof fn each_takes_a_place<Thing: Key>(
  work: Work<Thing>,
  kept: [Use<Thing>],
  gaps: [Gap],
  job: Size,
) {
  require job < work.needs.size, are_uses(work, kept), are_gaps_of(work, kept, gaps)
  claim held_during(work, kept, job).all_distinct(x => x)
  claim held_during(work, kept, job).size == different(work.needs[job]).size + open_at(gaps, job)

  if kept.size > 0 {
    each_takes_a_place(work, kept[..kept.size - 1], gaps[..gaps.size - 1], job)
  }
}

pub proof fn picks_alike<Thing: Key>(
  work: Work<Thing>,
  waits: [Use<Thing>],
  gaps: [Gap],
  marks: [Bool],
  wanted: Bool,
) {
  require are_gaps_of(work, waits, gaps)
  claim are_gaps_of(work, picked(waits, marks, wanted), picked(gaps, marks, wanted))

  if marks.size > 0 {
    picks_alike(work, waits, gaps, marks[..marks.size - 1], wanted)
  }
}

// With a place for every thing, there's room for every gap.
pub proof fn all_have_room<Thing: Key>(
  work: Work<Thing>,
  gaps: [Gap],
  taken: [Int],
  things: [Thing],
) {
  spec waits = waits_in(work, uses_before(work, work.needs.size))

  require are_gaps_of(work, waits, gaps), is_taken_by(work, taken)
  require every needs in work.needs {
    every x in needs { things.has(x) }
  }

  claim gaps_fit(gaps, taken, things.size)

  prove every job, places in taken { places + open_at(gaps, job) <= things.size } by {
    each_takes_a_place(work, waits, gaps, job)
    subset_is_no_larger(held_during(work, waits, job), things)
  }
}

pub proof fn needs_have_room<Thing: Key>(work: Work<Thing>, taken: [Int]) {
  require is_taken_by(work, taken)
  claim every job, places in taken { places <= work.capacity } by {
    subset_is_no_larger(different(work.needs[job]), SpecSet.of(work.needs[job]).keys())
  }
}
