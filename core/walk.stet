// Puts jobs in order by following the befores depth first, so that each job comes after all those
// that have to run before it. It keeps its own stack, since a chain of befores can be very long.

import ../athand { Conflict }
import ../lemmas/ranges { are_all_below }

type Mark = unseen | on_path | placed

// `order` has the jobs that are placed so far.
pub type Walk { pub readonly order: List<Size>, marks: List<Mark> }

// A job on the path, and how many of its earlier jobs are known to be placed.
type Visit { job: Size, done: Size }

pub fn Walk.new(job_count: Size) -> Walk {
  Walk { order: [], marks: List.filled(job_count, Mark.unseen) }
}

// Adds a job to the order unless it's there already, after whatever has to run before it.
// `earlier` lists, for each job, those that a before puts ahead of it.
pub fn Walk.place(edit self, earlier: [List<Size>], job: Size) fails Conflict {
  proved require @is_valid(earlier, []) and job < earlier.size
  claim if succeeds {
    @is_valid(earlier, []) and @order.has(job) and (old @order).is_prefix_of(@order)
  }

  claim if succeeds {
    every each in @order { (old @order).has(each) or leads_to(earlier, each, job) }
  }

  claim if fails conflict { conflict is :circle(jobs) and goes_round(jobs, earlier) }
  claim never panics
  claim terminates

  if @marks[job] == :placed { return }
  @marks[job] = :on_path
  var path: List<Visit> = [Visit { job, done: 0 }]
  while not path.is_empty() {
    invariant @is_valid(earlier, path) and (old @order).is_prefix_of(@order)
    invariant if path.is_empty() { @order.has(job) } else { path[0].job == job }

    // It only places jobs that lead to this one, which is why a rush brings forward no others.
    invariant every each in @order { (old @order).has(each) or leads_to(earlier, each, job) }
    invariant every each in path { leads_to(earlier, each.job, job) }

    decreases (
      @marks.count(mark => mark == :unseen),
      path.size,
      path.last().map(last => earlier[last.job].size - last.done) else 0,
    )

    top = path.size - 1
    visit = path[top]
    if visit.done == earlier[visit.job].size {
      @marks[visit.job] = :placed
      @order.push(visit.job)
      path.pop()
      continue
    }

    next = earlier[visit.job][visit.done]
    match @marks[next] {
      :placed => path[top].done += 1
      :on_path => {
        again = path.find_where(each => each.job == next) else panic("the job is on the path")
        fail Conflict.circle(as_circle(path[again..].map(each => each.job), earlier))
      }
      :unseen => {
        @marks[next] = :on_path
        path.push(Visit { job: next, done: 0 })
      }
    }
  }
}

// A path runs against the befores, so this turns it round, and starts it at its lowest job.
fn as_circle(path: [Size], earlier: [List<Size>]) -> List<Size> {
  proved require path.size > 0 and path.all_distinct(job => job)
  proved require every at in 1..path.size { is_ahead(earlier, path[at], path[at - 1]) }
  proved require is_ahead(earlier, path[0], path[path.size - 1])
  claim goes_round(result, earlier)

  lowest = path.find_min_by(job => job) else panic("a circle has a job")
  List.filled_by(
    path.size,
    at => path[if at <= lowest { lowest - at } else { path.size + lowest - at }],
  )
}

// The rest is only for the proofs.

pub spec fn is_ahead(earlier: [List<Size>], first: Size, then: Size) -> Bool {
  then < earlier.size and earlier[then].has(first)
}

// Whether these are different jobs, and each comes after those that have to run before it.
pub spec fn keeps_befores(order: [Size], earlier: [List<Size>]) -> Bool {
  order.all_distinct(job => job) and every turn, job in order {
    job < earlier.size and every first in earlier[job] { order[..turn].has(first) }
  }
}

pub spec fn goes_round(jobs: [Size], earlier: [List<Size>]) -> Bool {
  jobs.size > 0
    and jobs.all_distinct(job => job)
    and (every job in jobs { jobs[0] <= job })
    and (every at in 1..jobs.size { is_ahead(earlier, jobs[at - 1], jobs[at]) })
    and is_ahead(earlier, jobs[jobs.size - 1], jobs[0])
}

// Whether some jobs include all that have to run before any of them.
pub spec fn is_closed(jobs: [Size], earlier: [List<Size>]) -> Bool {
  every job in jobs {
    job >= earlier.size or every first in earlier[job] { jobs.has(first) }
  }
}

// Whether one job is the other, or has to run before it, directly or through others.
pub spec fn leads_to(earlier: [List<Size>], first: Size, then: Size) -> Bool {
  every jobs: List<Size> {
    if is_closed(jobs, earlier) and jobs.has(then) { jobs.has(first) }
  }
}

pub spec fn Walk.is_valid(self, earlier: [List<Size>], path: [Visit]) -> Bool {
  @marks.size == earlier.size
    and are_all_below(earlier, earlier.size)
    and keeps_befores(@order, earlier)
    and (every job in @order { @marks[job] == :placed })
    and (every job, mark in @marks { mark != :placed or @order.has(job) })
    and (every job, mark in @marks {
      mark != :on_path or any visit in path { visit.job == job }
    })
    and path.all_distinct(visit => visit.job)
    and (every at in 1..path.size { is_ahead(earlier, path[at].job, path[at - 1].job) })
    and every visit in path {
      visit.job < earlier.size
        and @marks[visit.job] == :on_path
        and visit.done <= earlier[visit.job].size
        and every at in 0..visit.done { @marks[earlier[visit.job][at]] == :placed }
    }
}
