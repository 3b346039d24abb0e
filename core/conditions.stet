// The conditions on the order of the jobs, once some order is known to keep them.

import ../athand { Before, Conflict }
import ./walk { Walk }

// `earlier` lists, for each job, those that a before puts ahead of it. `some_order` keeps them all.
pub type Conditions { pub readonly earlier: List<List<Size>>, pub readonly some_order: List<Size> }

pub fn Conditions.new(job_count: Size, befores: [Before]) -> Conditions fails Conflict {
  var earlier = List.filled(job_count, List<Size>())
  for before in befores {
    first = known_job(before.first, job_count)
    earlier[known_job(before.then, job_count)].push(first)
  }

  var walk = Walk.new(job_count)
  for job in 0..job_count { walk.place(earlier, job) }
  Conditions { earlier, some_order: walk.order }
}

fn known_job(job: Int, job_count: Size) -> Size fails Conflict {
  if 0 <= job < job_count { job } else { fail Conflict.no_such_job(job) }
}

// Whether an order runs every job once, and keeps every condition.
pub fn Conditions.allow(self, order: [Size]) -> Bool {
  if order.size != @earlier.size { return false }
  var has_run = List.filled(order.size, false)
  for job in order {
    if job >= order.size or has_run[job] { return false }
    if not @earlier[job].all(first => has_run[first]) { return false }
    has_run[job] = true
  }

  true
}
