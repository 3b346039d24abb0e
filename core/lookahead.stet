// Works out when each thing is next needed. A time is a job's position, and the number of jobs
// stands for "never again".

import ../rules/needs { next_need }

// `first` has the first job that needs each thing. `next[job][i]` is the first job after `job` that
// needs `needs[job][i]`.
pub data Lookahead<Thing: Key> { first: Map<Thing, Size>, next: List<List<Size>> }

pub fn Lookahead.new<Thing: Key + Copy + Owned>(needs: [List<Thing>]) -> Lookahead<Thing> {
  claim every thing: Thing {
    (result.first.get(thing) else needs.size) == next_need(needs, 0, thing)
  }

  claim result.next.size == needs.size
  claim every job in 0..needs.size { are_next_needs(needs, job, result.next[job]) }

  var first = Map<Thing, Size>(), next = List.filled(needs.size, List<Size>())
  for job, things in reverse needs {
    invariant every thing: Thing {
      (first.get(thing) else needs.size) == next_need(needs, job, thing)
    }

    invariant every done in job..needs.size { are_next_needs(needs, done, next[done]) }

    next[job] = things.map(thing => first.get(thing) else needs.size)
    for at, thing in things {
      invariant every other: Thing {
        (first.get(other) else needs.size)
          == if things[..at].has(other) { job } else { next_need(needs, job + 1, other) }
      }

      first[thing] = job
    }
  }

  Lookahead { first, next }
}

pub spec fn are_next_needs<Thing: Key>(needs: [List<Thing>], job: Int, next: [Size]) -> Bool {
  0 <= job < needs.size
    and next.size == needs[job].size
    and every i, thing in needs[job] { next[i] == next_need(needs, job + 1, thing) }
}
