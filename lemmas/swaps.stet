// What it means to give up what's needed furthest ahead, and why that never harms the current job.

import ../rules { fits, next_need }
import ./counting { subset_is_no_larger }

// Whether going from holding `before` to holding `after` loads one of a job's missing needs, and
// loses nothing but `removed`. If that's needed again, there was no room for it, and nothing else
// was needed later.
pub spec fn is_best_swap<Thing: Key>(
  needs: [List<Thing>],
  job: Size,
  capacity: Int,
  before: Map<Thing, Size>,
  after: Map<Thing, Size>,
  load: Thing,
  removed: Thing?,
) -> Bool {
  job < needs.size
    and needs[job].has(load)
    and not before.has(load)
    and after.has(load)
    and every thing, _ in before {
      after.has(thing) or (removed == thing and can_go(needs, job, capacity, before, thing))
    }
}

pub spec fn can_go<Thing: Key>(
  needs: [List<Thing>],
  job: Size,
  capacity: Int,
  held: Map<Thing, Size>,
  thing: Thing,
) -> Bool {
  due = next_need(needs, job, thing)
  due == needs.size
    or (held.size >= capacity and every other, _ in held { next_need(needs, job, other) <= due })
}

// If one of the job's own needs were the furthest ahead, they'd fill every place with one missing.
pub proof fn keeps_the_jobs_needs<Thing: Key + Copy>(
  needs: [List<Thing>],
  job: Size,
  capacity: Int,
  held: Map<Thing, Size>,
  missing: Thing,
) {
  require job < needs.size, fits(needs[job], capacity)
  require needs[job].has(missing), not held.has(missing)
  claim every thing in needs[job] { not can_go(needs, job, capacity, held, thing) }

  if every other, _ in held { next_need(needs, job, other) <= job } {
    distinct_push(held.keys(), missing, x => x)
    subset_is_no_larger(held.keys() + [missing], SpecSet.of(needs[job]).keys())
  }
}
