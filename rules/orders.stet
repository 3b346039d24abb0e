// What it means for an order to keep the conditions, and which conflict is right when none does. An
// order is a list of positions in the caller's list of jobs.

import ../athand { Before, Conflict, Rush }

pub spec fn as_listed(job_count: Size) -> List<Size> {
  claim result.size == job_count and every turn, job in result { job == turn }

  if job_count == 0 { [] } else { as_listed(job_count - 1) + [job_count - 1] }
}

pub spec fn runs_each_once(order: [Size], job_count: Int) -> Bool {
  order.size == job_count
    and order.all_distinct(job => job)
    and (every job in order { job < job_count })
    and every job in 0..job_count { is_among_first(order, job_count, job) }
}

pub spec fn is_among_first(order: [Size], turns: Int, job: Int) -> Bool {
  any turn in 0..min(turns, order.size) { order[turn] == job }
}

pub spec fn runs_before(order: [Size], first: Int, then: Int) -> Bool {
  any turn in 0..order.size { order[turn] == then and is_among_first(order, turn, first) }
}

pub spec fn keeps_conditions(
  order: [Size],
  job_count: Int,
  befores: [Before],
  rushes: [Rush],
) -> Bool {
  runs_each_once(order, job_count)
    and (every before in befores { runs_before(order, before.first, before.then) })
    and every rush in rushes { is_among_first(order, rush.within, rush.job) }
}

pub spec fn can_be_kept(job_count: Int, befores: [Before], rushes: [Rush]) -> Bool {
  any order: List<Size> { keeps_conditions(order, job_count, befores, rushes) }
}

pub spec fn are_all_known(job_count: Int, befores: [Before], rushes: [Rush]) -> Bool {
  (every before in befores {
    0 <= before.first < job_count and 0 <= before.then < job_count
  }) and every rush in rushes { 0 <= rush.job < job_count }
}

// Whether this is the first number that isn't a job, looking through the befores and then the
// rushes.
pub spec fn is_first_unknown(job: Int, job_count: Int, befores: [Before], rushes: [Rush]) -> Bool {
  in_a_before = any at, before in befores {
    are_all_known(job_count, befores[..at], [])
      and job == if 0 <= before.first < job_count { before.then } else { before.first }
  }

  in_a_rush = any at, rush in rushes {
    are_all_known(job_count, befores, rushes[..at]) and job == rush.job
  }

  not (0 <= job < job_count) and (in_a_before or in_a_rush)
}

pub spec fn has_before(befores: [Before], first: Int, then: Int) -> Bool {
  any before in befores { before.first == first and before.then == then }
}

// Whether these are the jobs of a circle, each once, from the lowest on.
pub spec fn is_circle(jobs: [Size], befores: [Before]) -> Bool {
  jobs.size > 0
    and jobs.all_distinct(job => job)
    and (every job in jobs { jobs[0] <= job })
    and (every at in 1..jobs.size { has_before(befores, jobs[at - 1], jobs[at]) })
    and has_before(befores, jobs[jobs.size - 1], jobs[0])
}

// Whether some jobs include each one with a rush of `within` or less, and each that has to run
// before one of them.
pub spec fn covers_rushes(jobs: [Size], within: Int, befores: [Before], rushes: [Rush]) -> Bool {
  (every rush in rushes {
    rush.within > within or is_among_first(jobs, jobs.size, rush.job)
  })
    and every before in befores {
      if is_among_first(jobs, jobs.size, before.then) {
        is_among_first(jobs, jobs.size, before.first)
      }
    }
}

// A job is due if there's no way to cover the rushes without it.
pub spec fn is_due(job: Int, within: Int, befores: [Before], rushes: [Rush]) -> Bool {
  every jobs: List<Size> {
    if covers_rushes(jobs, within, befores, rushes) { is_among_first(jobs, jobs.size, job) }
  }
}

// Whether these are all the jobs that are due, lowest first, and no smaller number of turns has too
// many due.
pub spec fn is_first_overload(
  within: Int,
  jobs: [Size],
  befores: [Before],
  rushes: [Rush],
) -> Bool {
  jobs.size > within
    and (every at in 1..jobs.size { jobs[at - 1] < jobs[at] })
    and (every job in jobs { is_due(job, within, befores, rushes) })
    and covers_rushes(jobs, within, befores, rushes)
    and every fewer in 0..within { has_enough_turns(fewer, befores, rushes) }
}

// Whether no more than `within` jobs are due within that many turns.
pub spec fn has_enough_turns(within: Int, befores: [Before], rushes: [Rush]) -> Bool {
  any jobs: List<Size> {
    jobs.size <= within and covers_rushes(jobs, within, befores, rushes)
  }
}

// Whether a conflict is the first that applies, and has the right details.
pub spec fn is_the_conflict(
  conflict: Conflict,
  job_count: Int,
  befores: [Before],
  rushes: [Rush],
) -> Bool {
  match conflict {
    :no_such_job(job) => is_first_unknown(job, job_count, befores, rushes)
    :circle(jobs) => are_all_known(job_count, befores, rushes) and is_circle(jobs, befores)
    :too_many_due(within, jobs) => {
      are_all_known(job_count, befores, rushes)
        and can_be_kept(job_count, befores, [])
        and is_first_overload(within, jobs, befores, rushes)
    }
  }
}
