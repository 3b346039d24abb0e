// Works out when each thing is next needed. A time is a job's position, and the number of jobs
// stands for "never again".

// `first` has the first job that needs each thing. `next[job][i]` is the first job after `job` that
// needs `needs[job][i]`.
pub data Lookahead<Thing: Key> { first: Map<Thing, Size>, next: List<List<Size>> }

pub fn Lookahead.new<Thing: Key + Copy + Owned>(needs: [List<Thing>]) -> Lookahead<Thing> {
  var first = Map<Thing, Size>(), next = List.filled(needs.size, List<Size>())
  for job, things in reverse needs {
    next[job] = things.map(thing => first.get(thing) else needs.size)
    for thing in things { first[thing] = job }
  }

  Lookahead { first, next }
}
