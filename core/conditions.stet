// The conditions on the order of the jobs, once some order is known to keep them.

import ../athand { Before, Conflict, Rush }
import ../lemmas/conflicts
import ../lemmas/ranges { are_all_below }
import ../lemmas/tables { is_allowed, lists_befores, lists_rushes }
import ../rules/orders {
  are_all_known, can_be_kept, covers_rushes, has_enough_turns, is_due, is_first_unknown,
  is_the_conflict, keeps_conditions,
}
import ./walk { Walk, keeps_befores }

// For each job, `earlier` lists those that a before puts ahead of it, and `deadline` has its
// shortest rush, or else the number of jobs. `some_order` keeps every condition.
pub type Conditions {
  pub readonly earlier: List<List<Size>>,
  pub readonly deadline: List<Size>,
  pub readonly some_order: List<Size>,
}
  claim @deadline.size == @earlier.size and are_all_below(@earlier, @earlier.size)
  claim every within in @deadline { within <= @deadline.size }
  claim is_allowed(@some_order, @earlier, @deadline)

pub fn Conditions.new(job_count: Size, befores: [Before], rushes: [Rush]) -> Conditions
    fails Conflict {
  claim if fails conflict { is_the_conflict(conflict, job_count, befores, rushes) }
  claim succeeds == can_be_kept(job_count, befores, rushes)
  claim if succeeds { result.earlier.size == job_count }
  claim if succeeds {
    lists_befores(result.earlier, befores) and lists_rushes(result.deadline, rushes)
  }

  claim if succeeds {
    every order: List<Size> {
      is_allowed(order, result.earlier, result.deadline)
        == keeps_conditions(order, job_count, befores, rushes)
    }
  }

  claim never panics
  claim terminates

  proof conflicts.leave_no_order(job_count, befores, rushes)
  earlier = list_earlier(job_count, befores)
  deadline = list_deadlines(job_count, rushes)
  proof tables.judge_orders_alike(earlier, deadline, befores, rushes)
  proof tables.judge_covers_alike(earlier, deadline, befores, rushes)

  // This walk only looks for a circle, which is reported ahead of any rush that can't be met.
  var unrushed = Walk.new(job_count)
  for job in 0..job_count { unrushed.place(earlier, job) }

  proof tables.show_befores_can_be_kept(unrushed.order, earlier, befores)
  some_order = most_urgent_first(earlier, deadline)
  Conditions { earlier, deadline, some_order }
}

fn list_earlier(job_count: Size, befores: [Before]) -> List<List<Size>> fails Conflict {
  claim if succeeds { result.size == job_count and lists_befores(result, befores) }
  claim if fails conflict {
    conflict is :no_such_job(job) and is_first_unknown(job, job_count, befores, [])
  }

  var earlier = List.filled(job_count, List<Size>())
  for before in befores {
    first = known_job(before.first, job_count)
    earlier[known_job(before.then, job_count)].push(first)
  }

  earlier
}

fn list_deadlines(job_count: Size, rushes: [Rush]) -> List<Size> fails Conflict {
  claim if succeeds { result.size == job_count and lists_rushes(result, rushes) }
  claim if fails conflict {
    conflict is :no_such_job(job) and is_first_unknown(job, job_count, [], rushes)
  }

  var deadline = List.filled(job_count, job_count)
  for rush in rushes {
    job = known_job(rush.job, job_count)
    deadline[job] = rush.within.clamp(0, deadline[job])
  }

  deadline
}

fn known_job(job: Int, job_count: Size) -> Size fails Conflict {
  if 0 <= job < job_count { job } else { fail Conflict.no_such_job(job) }
}

// Once the jobs with a deadline of `within` or less are placed, the order has just those that are
// due by then. If they don't fit, they don't in any order.
fn most_urgent_first(earlier: [List<Size>], deadline: [Size]) -> List<Size> fails Conflict {
  proved require deadline.size == earlier.size and are_all_below(earlier, earlier.size)
  proved require every within in deadline { within <= deadline.size }
  claim if succeeds { is_allowed(result, earlier, deadline) }
  claim if fails conflict {
    match conflict {
      :no_such_job(_) => false
      :circle(jobs) => walk.goes_round(jobs, earlier)
      :too_many_due(within, jobs) => tables.overflows_first(within, jobs, earlier, deadline)
    }
  }

  var urgent = Walk.new(deadline.size)
  for within, jobs in by_deadline(deadline) {
    // The order so far fits in its turns, meets its deadlines, and has only jobs that are due.
    invariant urgent.is_valid(earlier, []) and urgent.order.size <= within
    invariant every turn, job in urgent.order {
      turn < deadline[job] and tables.is_due(job, within, earlier, deadline)
    }

    invariant every job, due in deadline { due >= within or urgent.order.has(job) }
    invariant every fewer in 0..within { tables.has_enough_turns(fewer, earlier, deadline) }

    spec placed = urgent.order
    for at, job in jobs {
      invariant urgent.is_valid(earlier, []) and placed.is_prefix_of(urgent.order)
      invariant every each in urgent.order { tables.is_due(each, within, earlier, deadline) }
      invariant every done in jobs[..at] { urgent.order.has(done) }

      urgent.place(earlier, job)
    }

    prove tables.covers(urgent.order, within, earlier, deadline)
    proof pigeonhole_in_range(urgent.order, job => job, 0, deadline.size)
    if urgent.order.size > within { fail Conflict.too_many_due(within, urgent.order.sorted()) }
  }

  proof tables.count_every_job(urgent.order, deadline.size)
  urgent.order
}

// Lists the jobs that have each deadline, from 0 to the number of jobs.
pub fn by_deadline(deadline: [Size]) -> List<List<Size>> {
  proved require every within in deadline { within <= deadline.size }
  claim result.size == deadline.size + 1
  claim every job, within in deadline { result[within].has(job) }
  claim every within, jobs in result {
    every job in jobs { job < deadline.size and deadline[job] == within }
  }

  var jobs = List.filled(deadline.size + 1, List<Size>())
  for job, within in deadline { jobs[within].push(job) }
  jobs
}

// Whether an order runs every job once, and keeps every condition.
pub fn Conditions.allow(self, order: [Size]) -> Bool {
  claim result == is_allowed(order, @earlier, @deadline)

  if order.size != @earlier.size { return false }
  var has_run = List.filled(order.size, false)
  for turn, job in order {
    invariant keeps_befores(order[..turn], @earlier) and has_run.size == order.size
    invariant every each, has in has_run { has == order[..turn].has(each) }
    invariant every at in 0..turn { at < @deadline[order[at]] }

    if job >= order.size or has_run[job] or turn >= @deadline[job] { return false }
    if not @earlier[job].all(first => has_run[first]) { return false }
    has_run[job] = true
  }

  true
}
