// What it means to give up what's needed furthest ahead, and why that never harms the current job.

import ../athand { Change }
import ../core/work { Work }
import ../rules/needs { next_need }
import ./counting { subset_is_no_larger }

// Whether a change, from holding `before` to holding `after`, loads one of a job's missing needs,
// and loses at most one thing, which can go.
pub spec fn is_best_swap<Thing: Key>(
  work: Work<Thing>,
  favorites: Set<Thing>,
  job: Size,
  before: Map<Thing, Size>,
  after: Map<Thing, Size>,
  change: Change<Thing>,
) -> Bool {
  job < work.needs.size
    and work.needs[job].has(change.load)
    and not before.has(change.load)
    and after.has(change.load)
    and every thing, _ in before {
      after.has(thing) or (change.remove == thing and can_go(work, favorites, job, before, thing))
    }
}

// When a thing is next wanted. A favorite that no job needs again is wanted in the evening, which
// comes just after the last job. The time after that stands for "never".
pub spec fn next_want<Thing: Key>(
  work: Work<Thing>,
  favorites: Set<Thing>,
  job: Size,
  thing: Thing,
) -> Int {
  due = next_need(work.needs, job, thing)
  if due < work.needs.size or favorites.has(thing) { due } else { due + 1 }
}

// A thing can go if it's never wanted again, or if there's no room and nothing is wanted later.
pub spec fn can_go<Thing: Key>(
  work: Work<Thing>,
  favorites: Set<Thing>,
  job: Size,
  held: Map<Thing, Size>,
  thing: Thing,
) -> Bool {
  due = next_want(work, favorites, job, thing)
  if due > work.needs.size { return true }
  held.size >= work.capacity
    and every other, _ in held { next_want(work, favorites, job, other) <= due }
}

// If one of the job's own needs were the furthest ahead, they'd fill every place with one missing.
pub proof fn keeps_the_jobs_needs<Thing: Key + Copy>(
  work: Work<Thing>,
  favorites: Set<Thing>,
  job: Size,
  held: Map<Thing, Size>,
  missing: Thing,
) {
  require job < work.needs.size, work.needs[job].has(missing), not held.has(missing)
  claim every thing in work.needs[job] { not can_go(work, favorites, job, held, thing) }

  if every other, _ in held { next_need(work.needs, job, other) <= job } {
    subset_is_no_larger(held.keys() + [missing], SpecSet.of(work.needs[job]).keys())
  }
}
