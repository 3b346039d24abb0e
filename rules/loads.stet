// What it means to make the fewest loads, with the places that there are or with extra ones.
// lemmas/rivals.stet shows that the rivals here include every plan that could be followed.

// A rival is any other way to run the jobs, given as the things that it holds during each one. It
// may load early, remove what it likes, and move things between places for nothing. Unlike a list
// that code could hold, it can be of any size.
pub spec data Rival<Thing: Key> { held: List<List<Thing>> }

pub spec fn is_rival<Thing: Key>(
  rival: [List<Thing>],
  needs: [List<Thing>],
  capacity: Int,
) -> Bool {
  rival.size == needs.size and every job, held in rival {
    held.size <= capacity and every thing in needs[job] { held.has(thing) }
  }
}

// A rival makes a load for each thing that it holds during a job and didn't hold just before.
pub spec fn rival_loads<Thing: Key>(start: [Thing?], rival: [List<Thing>]) -> Int {
  last = rival.last() else return 0
  earlier = rival[..rival.size - 1]
  match earlier.last() {
    some(before) => rival_loads(start, earlier) + last.count(thing => not before.has(thing))
    none => last.count(thing => not start.has(thing))
  }
}

// Whether no way to run the jobs makes fewer loads than this.
pub spec fn is_fewest<Thing: Key>(
  loads: Int,
  needs: [List<Thing>],
  capacity: Int,
  start: [Thing?],
) -> Bool {
  every rival: Rival<Thing> {
    if is_rival(rival.held, needs, capacity) { loads <= rival_loads(start, rival.held) }
  }
}

// Whether some way to run the jobs makes no more loads than this.
pub spec fn is_enough<Thing: Key>(
  loads: Int,
  needs: [List<Thing>],
  capacity: Int,
  start: [Thing?],
) -> Bool {
  any rival: Rival<Thing> {
    is_rival(rival.held, needs, capacity) and rival_loads(start, rival.held) <= loads
  }
}

pub spec fn is_least<Thing: Key>(
  loads: Int,
  needs: [List<Thing>],
  capacity: Int,
  start: [Thing?],
) -> Bool {
  is_fewest(loads, needs, capacity, start) and is_enough(loads, needs, capacity, start)
}

// Whether a list has the least loads for 0, 1, 2 and more extra places. Each item has to be lower
// than the one before, and the last has to hold for any more places too.
pub spec fn is_table_of_loads<Thing: Key>(
  loads: [Int],
  needs: [List<Thing>],
  capacity: Int,
  start: [Thing?],
) -> Bool {
  last = loads.size - 1
  last >= 0
    and (every extra in 0..last { loads[extra] > loads[extra + 1] })
    and every places: Size {
      places < capacity or is_least(loads[min(places - capacity, last)], needs, places, start)
    }
}
