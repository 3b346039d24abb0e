// Why each conflict means that no order keeps the conditions.

import ../athand { Before, Conflict, Rush }
import ../rules/orders {
  can_be_kept, covers_rushes, is_among_first, is_circle, is_first_overload, is_first_unknown,
  is_the_conflict, keeps_conditions, runs_before,
}

pub proof fn leave_no_order(job_count: Size, befores: [Before], rushes: [Rush]) {
  claim every conflict: Conflict {
    if is_the_conflict(conflict, job_count, befores, rushes) {
      not can_be_kept(job_count, befores, rushes)
    }
  } by {
    prove every order: List<Size> { not keeps_conditions(order, job_count, befores, rushes) } by {
      rule_out(conflict, order, job_count, befores, rushes)
    }
  }
}

proof fn rule_out(
  conflict: Conflict,
  order: [Size],
  job_count: Size,
  befores: [Before],
  rushes: [Rush],
) {
  require is_the_conflict(conflict, job_count, befores, rushes)
  claim not keeps_conditions(order, job_count, befores, rushes)

  if keeps_conditions(order, job_count, befores, rushes) {
    match conflict {
      :no_such_job(_) => names_known_jobs(order, befores, rushes)
      :circle(jobs) => circle_never_starts(jobs, order, order.size, befores)
      :too_many_due(within, jobs) => due_jobs_fit(within, jobs, order, befores, rushes)
    }
  }
}

proof fn names_known_jobs(order: [Size], befores: [Before], rushes: [Rush]) {
  require keeps_conditions(order, order.size, befores, rushes)
  claim every job: Int { not is_first_unknown(job, order.size, befores, rushes) }
}

// Each job of a circle waits for another, so none of them is among the first few, for any few.
proof fn circle_never_starts(jobs: [Size], order: [Size], turns: Size, befores: [Before]) {
  require is_circle(jobs, befores), order.all_distinct(job => job)
  require every before in befores { runs_before(order, before.first, before.then) }
  claim every job in jobs { not is_among_first(order, turns, job) }

  if turns > 0 { circle_never_starts(jobs, order, turns - 1, befores) }
}

// The start of an order that keeps the conditions covers the rushes, so it has every job that's
// due.
proof fn due_jobs_fit(
  within: Size,
  jobs: [Size],
  order: [Size],
  befores: [Before],
  rushes: [Rush],
) {
  require keeps_conditions(order, order.size, befores, rushes)
  claim not is_first_overload(within, jobs, befores, rushes)

  if is_first_overload(within, jobs, befores, rushes) {
    start = order[..min(within, order.size)]
    prove jobs.all_distinct(job => job)
    pigeonhole(jobs, job => job, start)
  }
}
