// The conditions on the order of the jobs, once some order is known to keep them.

import ../athand { Before, Conflict, Rush }
import ./walk { Walk }

// For each job, `earlier` lists those that a before puts ahead of it, and `deadline` has its
// shortest rush, or else the number of jobs. `some_order` keeps every condition.
pub type Conditions {
  pub readonly earlier: List<List<Size>>,
  pub readonly deadline: List<Size>,
  pub readonly some_order: List<Size>,
}

pub fn Conditions.new(job_count: Size, befores: [Before], rushes: [Rush]) -> Conditions
    fails Conflict {
  var earlier = List.filled(job_count, List<Size>()), deadline = List.filled(job_count, job_count)
  for before in befores {
    first = known_job(before.first, job_count)
    earlier[known_job(before.then, job_count)].push(first)
  }

  for rush in rushes {
    job = known_job(rush.job, job_count)
    deadline[job] = rush.within.clamp(0, deadline[job])
  }

  // This walk only looks for a circle, which is reported ahead of any rush that can't be met.
  var walk = Walk.new(job_count)
  for job in 0..job_count { walk.place(earlier, job) }

  some_order = most_urgent_first(earlier, deadline)
  Conditions { earlier, deadline, some_order }
}

fn known_job(job: Int, job_count: Size) -> Size fails Conflict {
  if 0 <= job < job_count { job } else { fail Conflict.no_such_job(job) }
}

// Once the jobs with a deadline of `within` or less are placed, the order has just those that are
// due by then. If they don't fit, they don't in any order.
fn most_urgent_first(earlier: [List<Size>], deadline: [Size]) -> List<Size> fails Conflict {
  var walk = Walk.new(deadline.size)
  for within, jobs in by_deadline(deadline) {
    for job in jobs { walk.place(earlier, job) }
    if walk.order.size > within { fail Conflict.too_many_due(within, walk.order.sorted()) }
  }

  walk.order
}

// Lists the jobs that have each deadline, from 0 to the number of jobs.
pub fn by_deadline(deadline: [Size]) -> List<List<Size>> {
  var jobs = List.filled(deadline.size + 1, List<Size>())
  for job, within in deadline { jobs[within].push(job) }
  jobs
}

// Whether an order runs every job once, and keeps every condition.
pub fn Conditions.allow(self, order: [Size]) -> Bool {
  if order.size != @earlier.size { return false }
  var has_run = List.filled(order.size, false)
  for turn, job in order {
    if job >= order.size or has_run[job] or turn >= @deadline[job] { return false }
    if not @earlier[job].all(first => has_run[first]) { return false }
    has_run[job] = true
  }

  true
}
