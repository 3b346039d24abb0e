// What the jobs need, and when.

// The first job from `from` on that needs a thing, or the number of jobs if none does.
pub spec fn next_need<Thing: Key>(needs: [List<Thing>], from: Int, thing: Thing) -> Int {
  require from >= 0
  decreases needs.size - from
  claim min(from, needs.size) <= result <= needs.size
  claim result == needs.size or needs[result].has(thing)

  if from >= needs.size { return needs.size }
  if needs[from].has(thing) { from } else { next_need(needs, from + 1, thing) }
}

// The different things that the jobs need.
pub spec fn all_things<Thing: Key>(needs: [List<Thing>]) -> SpecSet<Thing> {
  claim every things in needs {
    every x in things { result.has(x) }
  }

  last = needs.last() else return SpecSet<Thing>()
  all_things(needs[..needs.size - 1]).union(SpecSet.of(last))
}
