// Counts the fewest loads for every capacity at once, which is far quicker than a plan for each.
//
// Between two needs of a thing there's a gap. The thing either keeps its place all through the gap,
// or costs a load at the end of it. A gap that's kept with some capacity is kept with every larger
// one too, so each gap has a least capacity that keeps it. A binary search finds those for all the
// gaps together, in time proportional to gaps * log(gaps) * log(things).

import ./work { Work }

// The thing isn't needed at the times `from..to`, and is needed at `to`.
type Gap { from: Size, to: Size } where from < to

// The gaps that are still undecided, in order of `from`. `taken` says how many places are spoken
// for at each time, by the jobs' own needs and by gaps that are known to be kept.
type Contest { gaps: List<Gap>, taken: List<Int> }

// Returns the fewest loads with 0, 1, 2 and more extra places, up to the last that saves a load.
pub fn loads_by_extra_places<Thing: Key + Copy + Owned>(work: Work<Thing>) -> List<Int> {
  var idle_from = Map<Thing, Size>()
  for held in work.start {
    if held is some(thing) { idle_from[thing] = 0 }
  }

  var gaps = List<Gap>(), taken = List.filled(work.needs.size, 0), first_loads = 0
  for job, things in work.needs {
    for thing in things {
      match idle_from.get(thing) {
        none => first_loads += 1
        some(from) if from > job => continue  // This job has already listed it.
        some(from) => if from < job { gaps.push(Gap { from, to: job }) }
      }

      taken[job] += 1
      idle_from[thing] = job + 1
    }
  }

  gaps.sort_by_int(gap => gap.from)
  (_, dropped) = Contest { gaps, taken }.split(work.capacity)
  var loads: List<Int> = [first_loads + dropped.gaps.size]

  // With a place for every thing, every gap is kept.
  for saved in savings(dropped, work.capacity, idle_from.size) {
    so_far = loads[loads.size - 1]
    if so_far > first_loads { loads.push(so_far - saved) }
  }

  loads
}

// Given gaps that are kept with `high` places and not with `low`, returns how many more of them are
// kept with each place after the first `low`.
fn savings(contest: Contest, low: Size, high: Size) -> List<Int> {
  decreases high - low

  if contest.gaps.is_empty() { return List.filled(max(high - low, 0), 0) }
  if high <= low + 1 { return [contest.gaps.size] }
  middle = low + (high - low) / 2
  (kept, dropped) = contest.split(middle)
  savings(kept, low, middle) + savings(dropped, middle, high)
}

// Decides the gaps for one capacity. Returns the contest among those that were kept, for smaller
// capacities, and the contest among those that were dropped, for larger ones.
fn Contest.split(self, capacity: Size) -> (Contest, Contest) {
  is_kept = @choose(capacity)
  var kept = List<Gap>(), dropped = List<Gap>(), change = List.filled(@taken.size + 1, 0)
  for i, gap in @gaps {
    if is_kept[i] {
      kept.push(gap)
      change[gap.from] += 1
      change[gap.to] -= 1
    } else {
      dropped.push(gap)
    }
  }

  var taken_with_kept = List<Int>(), open = 0
  for time, places in @taken {
    open += change[time]
    taken_with_kept.push(places + open)
  }

  (Contest.shortened(kept, @taken), Contest.shortened(dropped, taken_with_kept))
}

// Returns whether each gap is kept, if the one that ends last is dropped whenever places run out.
// Ties have to go the same way for every capacity, so a gap's position settles them.
fn Contest.choose(self, capacity: Size) -> List<Bool> {
  var is_kept = List<Bool>(), ending = List.filled(@taken.size + 1, 0), open = 0
  var by_end = Heap<(Size, Size)>()
  for time, places in @taken {
    open -= ending[time]
    for i in is_kept.size..@gaps.size {
      if @gaps[i].from > time { break }
      by_end.push((@gaps[i].to, i), (a, b) => a > b)
      is_kept.push(true)
      ending[@gaps[i].to] += 1
      open += 1
    }

    // Gaps that have ended stay in the heap, but they rank below every open one.
    for _ in capacity..places + open {
      (to, i) = by_end.pop((a, b) => a > b) else panic("what's already taken fits")
      is_kept[i] = false
      ending[to] -= 1
      open -= 1
    }
  }

  is_kept
}

// Merges each run of times in which no gap starts or ends, since only the busiest of them matters.
// That keeps the work on a contest in proportion to its gaps.
fn Contest.shortened(take gaps: List<Gap>, taken: [Int]) -> Contest {
  var is_boundary = List.filled(taken.size + 1, false)
  for gap in gaps {
    is_boundary[gap.from] = true
    is_boundary[gap.to] = true
  }

  var merged = List<Int>(), new_time = List<Size>()
  for time, places in taken {
    new_time.push(merged.size)
    if is_boundary[time] {
      merged.push(places)
    } else if edit merged.last() is some(busiest) {
      busiest = max(busiest, places)
    }
  }

  new_time.push(merged.size)
  for edit gap in gaps { gap = Gap { from: new_time[gap.from], to: new_time[gap.to] } }
  Contest { gaps, taken: merged }
}
