// Puts jobs in order by following the befores depth first, so that each job comes after all those
// that have to run before it. It keeps its own stack, since a chain of befores can be very long.

import ../athand { Conflict }

type Mark = unseen | on_path | placed

// `order` has the jobs that are placed so far.
pub type Walk { pub readonly order: List<Size>, marks: List<Mark> }

// A job on the path, and how many of its earlier jobs are known to be placed.
type Visit { job: Size, done: Size }

pub fn Walk.new(job_count: Size) -> Walk {
  Walk { order: [], marks: List.filled(job_count, Mark.unseen) }
}

// Adds a job to the order unless it's there already, after whatever has to run before it.
// `earlier` lists, for each job, those that a before puts ahead of it.
pub fn Walk.place(edit self, earlier: [List<Size>], job: Size) fails Conflict {
  if @marks[job] == :placed { return }
  @marks[job] = :on_path
  var path: List<Visit> = [Visit { job, done: 0 }]
  while not path.is_empty() {
    top = path.size - 1
    visit = path[top]
    if visit.done == earlier[visit.job].size {
      @marks[visit.job] = :placed
      @order.push(visit.job)
      path.pop()
      continue
    }

    next = earlier[visit.job][visit.done]
    match @marks[next] {
      :placed => path[top].done += 1
      :on_path => fail Conflict.circle(circle_from(next, path.map(each => each.job)))
      :unseen => {
        @marks[next] = :on_path
        path.push(Visit { job: next, done: 0 })
      }
    }
  }
}

// The path runs against the befores, and has come back to `job`.
fn circle_from(job: Size, path: [Size]) -> List<Size> {
  var circle = path[path.find(job) else panic("the job is on the path")..].reversed()
  lowest = circle.find_min_by(each => each) else panic("a circle has a job")
  circle.rotate_left(lowest)
  circle
}
