// The code keeps the conditions as two tables, `earlier` and `deadline`. This says what the rules'
// words mean for those, and shows that the two agree.

import ../athand { Before, Rush }
import ../core/walk { is_ahead, is_closed, keeps_befores }
import ../rules/orders {
  are_all_known, can_be_kept, covers_rushes, has_before, is_among_first, keeps_conditions,
  runs_before, runs_each_once,
}
import ./ranges { are_all_below }

pub spec fn lists_befores(earlier: [List<Size>], befores: [Before]) -> Bool {
  are_all_known(earlier.size, befores, [])
    and are_all_below(earlier, earlier.size)
    and (every before in befores { earlier[before.then].has(Size(before.first)) })
    and every then, jobs in earlier {
      every first in jobs { has_before(befores, first, then) }
    }
}

pub spec fn lists_rushes(deadline: [Size], rushes: [Rush]) -> Bool {
  are_all_known(deadline.size, [], rushes)
    and (every rush in rushes { deadline[rush.job] <= max(rush.within, 0) })
    and every job, within in deadline {
      within == deadline.size
        or (within < deadline.size
          and any rush in rushes { rush.job == job and rush.within <= within })
    }
}

pub spec fn is_allowed(order: [Size], earlier: [List<Size>], deadline: [Size]) -> Bool {
  order.size == earlier.size
    and deadline.size == earlier.size
    and keeps_befores(order, earlier)
    and every turn, job in order { turn < deadline[job] }
}

pub spec fn covers(jobs: [Size], within: Int, earlier: [List<Size>], deadline: [Size]) -> Bool {
  is_closed(jobs, earlier) and every job, due in deadline { due > within or jobs.has(job) }
}

pub spec fn is_due(job: Size, within: Int, earlier: [List<Size>], deadline: [Size]) -> Bool {
  every jobs: List<Size> {
    if covers(jobs, within, earlier, deadline) { jobs.has(job) }
  }
}

pub spec fn has_enough_turns(within: Int, earlier: [List<Size>], deadline: [Size]) -> Bool {
  any jobs: List<Size> {
    jobs.size <= within and covers(jobs, within, earlier, deadline)
  }
}

pub spec fn overflows_first(
  within: Int,
  jobs: [Size],
  earlier: [List<Size>],
  deadline: [Size],
) -> Bool {
  within < jobs.size <= deadline.size
    and (every at in 1..jobs.size { jobs[at - 1] < jobs[at] })
    and (every job in jobs { is_due(job, within, earlier, deadline) })
    and covers(jobs, within, earlier, deadline)
    and every fewer in 0..within { has_enough_turns(fewer, earlier, deadline) }
}

pub proof fn count_every_job(order: [Size], job_count: Size) {
  require order.all_distinct(job => job), every job in order { job < job_count }
  require every job in 0..job_count { order.has(job) }
  claim order.size == job_count

  pigeonhole_in_range(order, job => job, 0, job_count)
  pigeonhole(range_list(0, job_count), job => job, order.map(job => Int(job)))
}

pub proof fn show_befores_can_be_kept(order: [Size], earlier: [List<Size>], befores: [Before]) {
  require lists_befores(earlier, befores), keeps_befores(order, earlier)
  require every job in 0..earlier.size { order.has(job) }
  claim can_be_kept(earlier.size, befores, [])

  count_every_job(order, earlier.size)
  pigeonhole_in_range(order, job => job, 0, earlier.size)
}

pub proof fn judge_orders_alike(
  earlier: [List<Size>],
  deadline: [Size],
  befores: [Before],
  rushes: [Rush],
) {
  require deadline.size == earlier.size,
    lists_befores(earlier, befores),
    lists_rushes(deadline, rushes)
  claim every order: List<Size> {
    is_allowed(order, earlier, deadline) == keeps_conditions(order, earlier.size, befores, rushes)
  } by {
    if is_allowed(order, earlier, deadline) {
      pigeonhole_in_range(order, job => job, 0, earlier.size)
    }
  }
}

pub proof fn judge_covers_alike(
  earlier: [List<Size>],
  deadline: [Size],
  befores: [Before],
  rushes: [Rush],
) {
  require deadline.size == earlier.size,
    lists_befores(earlier, befores),
    lists_rushes(deadline, rushes)
  claim every within in 0..deadline.size {
    every jobs: List<Size> {
      covers(jobs, within, earlier, deadline) == covers_rushes(jobs, within, befores, rushes)
    }
  }
}
