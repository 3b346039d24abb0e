// Counts the fewest loads for every capacity at once, which is far quicker than a plan for each.
//
// Between two needs of a thing there's a gap. The thing either keeps its place all through the gap,
// or costs a load at the end of it. A gap that's kept with some capacity is kept with every larger
// one too, so each gap has a least capacity that keeps it. A binary search finds those for all the
// gaps together, in time proportional to gaps * log(gaps) * log(things).
//
// The proof is in lemmas/. settled.stet says when a contest among gaps is rightly decided, and that
// it then keeps the most. nesting.stet and shortening.stet show that the search may split a contest
// and merge its times. waits.stet and costs.stet tie the gaps to the jobs, and to the fewest loads.
// `stet doc core/savings.stet --code` prints this file without its proofs.

import ../lemmas/costs { counts_loads }
import ../lemmas/counting
import ../lemmas/nesting { is_taken_with }
import ../lemmas/picking { picked }
import ../lemmas/settled { Outcome, gaps_fit, is_blocked, is_settled, open_at }
import ../lemmas/shortening { is_alike, is_merging }
import ../lemmas/waits {
  are_gaps_of, different, firsts_in, idle_since, uses_before, uses_by, waits_in,
}
import ../rules/loads { is_least, is_table_of_loads }
import ./work { Work }

// The thing isn't needed at the times `from..to`, and is needed at `to`.
pub data Gap { from: Size, to: Size } where from < to

// The gaps that are still undecided, in order of `from`. `taken` says how many places are spoken
// for at each time, by the jobs' own needs and by gaps that are known to be kept.
type Contest { gaps: List<Gap>, taken: List<Int> }
  claim are_sorted_by_start(@gaps) and every gap in @gaps { gap.to <= @taken.size }
  claim every places in @taken { places >= 0 }

// All the gaps in some work. `first_loads` counts the things that are needed and aren't loaded at
// the start. With `thing_count` places, there's one for every thing, so every gap is kept.
type Survey { contest: Contest, first_loads: Size, thing_count: Size }

// Returns the fewest loads with 0, 1, 2 and more extra places, up to the last that saves a load.
pub fn loads_by_extra_places<Thing: Key + Copy + Owned>(work: Work<Thing>) -> List<Int> {
  claim is_table_of_loads(result, work.needs, work.capacity, work.start)
  claim never panics except ["deep recursion"]
  claim terminates

  Survey { contest, first_loads, thing_count } = Survey.of(work)
  (_, dropped) = contest.split(work.capacity)
  var loads: List<Int> = [first_loads + dropped.gaps.size]
  saved_by_place = savings(dropped, work.capacity, max(thing_count, work.capacity))
  for extra, saved in saved_by_place {
    invariant loads.size == extra + 1 or loads[loads.size - 1] == first_loads
    invariant every i in 0..loads.size - 1 { loads[i] > first_loads }
    invariant every i in 0..=extra {
      loads[min(i, loads.size - 1)] == first_loads + saved_by_place[i..].sum()
    }

    prove saved_by_place[extra..].sum() == saved + saved_by_place[extra + 1..].sum()
    so_far = loads[loads.size - 1]
    if so_far > first_loads { loads.push(so_far - saved) }
  }

  prove every extra in 0..loads.size - 1 { loads[extra] > loads[extra + 1] } by {
    settled.each_place_helps(
      dropped.gaps,
      dropped.taken,
      work.capacity + extra,
      saved_by_place[extra..].sum(),
      saved_by_place[extra + 1..].sum(),
    )
  }

  prove every places: Size {
    if places >= work.capacity {
      is_least(loads[min(places - work.capacity, loads.size - 1)], work.needs, places, work.start)
    }
  }

  loads
}

fn Survey.of<Thing: Key + Copy + Owned>(work: Work<Thing>) -> Survey {
  claim every places in result.contest.taken { places <= work.capacity }
  claim result.contest.keeps_all(result.thing_count)
  claim counts_loads(work, result.first_loads, result.contest.gaps, result.contest.taken)
  claim never panics
  claim terminates

  var idle_from = Map<Thing, Size>()
  for place, held in work.start {
    invariant every thing: Thing {
      (idle_from.get(thing) else -1) == if work.start[..place].has(thing) { 0 } else { -1 }
    }

    if held is some(thing) { idle_from[thing] = 0 }
  }

  var gaps = List<Gap>(), taken = List.filled(work.needs.size, 0), first_loads = 0
  for job, things in work.needs {
    invariant every thing: Thing {
      (idle_from.get(thing) else -1) == idle_since(work, job, thing)
    }

    invariant are_gaps_of(work, waits_in(work, uses_before(work, job)), gaps)
    invariant first_loads == firsts_in(work, uses_before(work, job)).size <= idle_from.size
    invariant every time, places in taken {
      places == if time < job { different(work.needs[time]).size } else { 0 }
    }

    for at, thing in things {
      spec uses = uses_before(work, job) + uses_by(job, things[..at])

      invariant every other: Thing {
        (idle_from.get(other) else -1)
          == if things[..at].has(other) { job + 1 } else { idle_since(work, job, other) }
      }

      invariant are_gaps_of(work, waits_in(work, uses), gaps)
      invariant first_loads == firsts_in(work, uses).size <= idle_from.size
      invariant taken[job] == different(things[..at]).size

      match idle_from.get(thing) {
        none => first_loads += 1
        some(from) if from > job => continue  // This job has already listed it.
        some(from) => if from < job { gaps.push(Gap { from, to: job }) }
      }

      taken[job] += 1
      idle_from[thing] = job + 1
    }
  }

  proof waits.needs_have_room(work, taken)
  proof counting.keys_are_listed(idle_from)
  proof waits.all_have_room(work, gaps, taken, idle_from.keys())
  spec unsorted = gaps
  gaps.sort_by_int(gap => gap.from)
  proof costs.gaps_count_loads(work, unsorted, gaps, taken)
  Survey { contest: Contest { gaps, taken }, first_loads, thing_count: idle_from.size }
}

// Given gaps that are kept with `high` places and not with `low`, returns how many more of them are
// kept with each place after the first `low`.
fn savings(contest: Contest, low: Size, high: Size) -> List<Int> {
  proved require low <= high and contest.keeps_none(low) and contest.keeps_all(high)
  claim result.size == high - low and result.sum() == contest.gaps.size
  claim every saved in result { saved >= 0 }

  // With any number of places, the gaps that are dropped are those that later places would save.
  claim every places: Size {
    places < low or contest.drops(places, result[min(places - low, result.size)..].sum())
  }

  claim never panics except ["deep recursion"]
  claim terminates
  decreases high - low

  proof settled.at_the_ends(contest.gaps, contest.taken, low, high)
  if contest.gaps.is_empty() { return List.filled(high - low, 0) }
  if high <= low + 1 { return [contest.gaps.size] }
  middle = low + (high - low) / 2
  (kept, dropped) = contest.split(middle)
  lower = savings(kept, low, middle)
  higher = savings(dropped, middle, high)
  prove every places: Size {
    if places >= low {
      contest.drops(places, (lower + higher)[min(places - low, high - low)..].sum())
    }
  } by {
    if places < middle {
      prove kept.drops(places, lower[places - low..].sum())
    } else {
      prove (lower + higher)[min(places - low, high - low)..]
        == higher[min(places - middle, higher.size)..]
    }
  }

  lower + higher
}

// Decides the gaps for one capacity. Returns the contest among those that were kept, for smaller
// capacities, and the contest among those that were dropped, for larger ones.
fn Contest.split(self, capacity: Size) -> (Contest, Contest) {
  proved require every places in @taken { places <= capacity }
  claim result.0.gaps.size + result.1.gaps.size == @gaps.size
  claim result.0.keeps_all(capacity) and result.1.keeps_none(capacity)
  claim every fewer in 0..=capacity { @leaves_to_kept(result.0, result.1.gaps.size, fewer) }
  claim every more: Size { more < capacity or @leaves_to_dropped(result.1, more) }
  claim never panics
  claim terminates

  is_kept = @choose(capacity)
  var kept = List<Gap>(), dropped = List<Gap>(), change = List.filled(@taken.size + 1, 0)
  for i, gap in @gaps {
    invariant kept == picked(@gaps, is_kept[..i], true)
    invariant dropped == picked(@gaps, is_kept[..i], false)
    invariant are_sorted_by_start(kept) and are_sorted_by_start(dropped)
    invariant every time, net in change {
      net == kept.count(gap => gap.from == time) - kept.count(gap => gap.to == time)
    }

    if is_kept[i] {
      kept.push(gap)
      change[gap.from] += 1
      change[gap.to] -= 1
    } else {
      dropped.push(gap)
    }
  }

  var taken_with_kept = List<Int>(), open = 0
  for time, places in @taken {
    invariant open == open_at(kept, time - 1)
    invariant is_taken_with(kept, @taken[..time], taken_with_kept)

    open += change[time]
    taken_with_kept.push(places + open)
  }

  spec outcome = Outcome { kept, dropped }
  proof picking.loses_nothing(@gaps, is_kept)
  prove outcome.settles(@gaps, @taken, capacity)
  among_kept = Contest.shortened(kept, @taken)
  among_dropped = Contest.shortened(dropped, taken_with_kept)
  prove every fewer in 0..=capacity {
    @leaves_to_kept(among_kept, outcome.dropped.size, fewer)
  } by {
    nesting.with_fewer_places(@gaps, @taken, capacity, outcome, fewer)
  }

  proof nesting.with_more_places(@gaps, @taken, capacity, outcome, taken_with_kept, capacity)
  prove every more: Size {
    if more >= capacity { @leaves_to_dropped(among_dropped, more) }
  } by {
    nesting.with_more_places(@gaps, @taken, capacity, outcome, taken_with_kept, more)
  }

  (among_kept, among_dropped)
}

// Returns whether each gap is kept, if the one that ends last is dropped whenever places run out.
fn Contest.choose(self, capacity: Size) -> List<Bool> {
  proved require every places in @taken { places <= capacity }
  claim result.size == @gaps.size
  claim is_settled(picked(@gaps, result, true), picked(@gaps, result, false), @taken, capacity)
  claim never panics
  claim terminates

  var sweep = Sweep { ending: List.filled(@taken.size + 1, 0) }
  for time, places in @taken {
    invariant sweep.is_tracking(self, time) and sweep.is_right_before(self, capacity, time)
    invariant every i, gap in @gaps { (i < sweep.is_kept.size) == (gap.from < time) }

    sweep.open -= sweep.ending[time]
    for i in sweep.is_kept.size..@gaps.size {
      invariant sweep.is_kept.size == i
      invariant sweep.is_tracking(self, time + 1) and sweep.is_right_before(self, capacity, time)
      invariant every j, gap in @gaps {
        if j < i { gap.from <= time } else { gap.from >= time }
      }

      if @gaps[i].from > time { break }
      sweep.keep_next(self, capacity, time)
    }

    while places + sweep.open > capacity {
      invariant sweep.is_tracking(self, time + 1) and sweep.is_right_before(self, capacity, time)
      invariant every i, gap in @gaps { (i < sweep.is_kept.size) == (gap.from <= time) }
      decreases sweep.open

      sweep.drop_last(self, capacity, time)
    }

    proof count_same(sweep.kept(self), gap => gap.to >= time + 1, gap => gap.from <= time < gap.to)
  }

  sweep.is_kept
}

// What's been decided about the gaps that have started. Of those that are kept, `ending` counts the
// ones that end at each time, and `open` the ones that haven't ended. Gaps that have ended stay in
// the heap, but they rank below every open one.
type Sweep {
  is_kept: List<Bool> = [],
  ending: List<Int>,
  open: Int = 0,
  by_end: Heap<(Size, Size)> = Heap(),
}

fn ends_later(a: (Size, Size), b: (Size, Size)) -> Bool { a > b }

fn Sweep.keep_next(edit self, contest: Contest, capacity: Size, time: Size) {
  proved require @is_kept.size < contest.gaps.size and contest.gaps[@is_kept.size].from == time
  proved require @is_tracking(contest, time + 1) and @is_right_before(contest, capacity, time)
  claim @is_kept == old @is_kept + [true]
  claim @is_tracking(contest, time + 1) and @is_right_before(contest, capacity, time)
  claim never panics

  to = contest.gaps[@is_kept.size].to
  @by_end.push((to, @is_kept.size), ends_later)
  @is_kept.push(true)
  @ending[to] += 1
  @open += 1
}

fn Sweep.drop_last(edit self, contest: Contest, capacity: Size, time: Size) {
  proved require time < contest.taken.size
    and contest.taken[time] <= capacity < contest.taken[time] + @open
  proved require @is_tracking(contest, time + 1) and @is_right_before(contest, capacity, time)
  proved require every i in 0..@is_kept.size { contest.gaps[i].from <= time }
  claim @is_kept.size == old @is_kept.size and @open == old @open - 1
  claim @is_tracking(contest, time + 1) and @is_right_before(contest, capacity, time)
  claim never panics

  spec before = @kept(contest)
  (to, i) = @by_end.pop(ends_later) else panic("what's already taken fits")
  prove every gap in before { gap.to <= to }
  prove to > time
  proof picking.unmarking_removes(contest.gaps, @is_kept, i)
  @is_kept[i] = false
  @ending[to] -= 1
  @open -= 1
  proof settled.dropping_the_last(
    before,
    @kept(contest),
    contest.gaps[i],
    contest.taken,
    capacity,
    time,
  )
}

// Merges each run of times in which no gap starts or ends, since only the busiest of them matters.
// That keeps the work on a contest in proportion to its gaps.
fn Contest.shortened(take gaps: List<Gap>, taken: [Int]) -> Contest {
  proved require are_sorted_by_start(gaps) and every gap in gaps { gap.to <= taken.size }
  proved require every places in taken { places >= 0 }
  claim result.gaps.size == old gaps.size
  claim every busiest in result.taken { taken.has(busiest) }
  claim every capacity: Size {
    if every places in taken { places <= capacity } {
      is_alike(old gaps, taken, result.gaps, result.taken, capacity)
    }
  }

  claim never panics
  claim terminates

  var is_boundary = List.filled(taken.size + 1, false)
  for at, gap in gaps {
    invariant every done in gaps[..at] { is_boundary[done.from] and is_boundary[done.to] }

    is_boundary[gap.from] = true
    is_boundary[gap.to] = true
  }

  var merged = List<Int>(), new_time = List<Size>()
  for time, places in taken {
    spec so_far = new_time + [merged.size]

    invariant is_merging(taken[..time], so_far, merged)
    invariant every earlier in 0..time {
      not is_boundary[earlier] or so_far[earlier] < so_far[earlier + 1]
    }

    new_time.push(merged.size)
    if is_boundary[time] {
      merged.push(places)
    } else if edit merged.last() is some(busiest) {
      busiest = max(busiest, places)
    }
  }

  new_time.push(merged.size)
  for edit gap in gaps { gap = Gap { from: new_time[gap.from], to: new_time[gap.to] } }
  prove every capacity: Size {
    if every places in taken { places <= capacity } {
      is_alike(old gaps, taken, gaps, merged, capacity)
    }
  } by {
    shortening.keeps_it_alike(old gaps, taken, new_time, gaps, merged, capacity)
  }

  Contest { gaps, taken: merged }
}

// The rest is only for the proofs.

spec fn are_sorted_by_start(gaps: [Gap]) -> Bool {
  every j in 0..gaps.size {
    every i in 0..j { gaps[i].from <= gaps[j].from }
  }
}

spec fn Contest.drops(self, capacity: Int, count: Int) -> Bool {
  settled.drops(@gaps, @taken, capacity, count)
}

spec fn Contest.keeps_all(self, capacity: Int) -> Bool { gaps_fit(@gaps, @taken, capacity) }

spec fn Contest.keeps_none(self, capacity: Int) -> Bool { is_settled([], @gaps, @taken, capacity) }

// Whether the contest among the kept gaps settles this one, with a smaller capacity.
spec fn Contest.leaves_to_kept(self, kept: Contest, dropped: Int, fewer: Size) -> Bool {
  if every places in @taken { places <= fewer } {
    (not @keeps_none(fewer) or kept.keeps_none(fewer)) and every count: Size {
      not kept.drops(fewer, count) or @drops(fewer, count + dropped)
    }
  }
}

// Whether the contest among the dropped gaps settles this one, with a larger capacity.
spec fn Contest.leaves_to_dropped(self, dropped: Contest, more: Size) -> Bool {
  (not @keeps_all(more) or dropped.keeps_all(more))
    and every count: Size { not dropped.drops(more, count) or @drops(more, count) }
}

spec fn Sweep.kept(self, contest: Contest) -> [Gap] { picked(contest.gaps, @is_kept, true) }

// Whether the counts and the heap agree with `is_kept`, if a gap is open until it's `soonest`.
spec fn Sweep.is_tracking(self, contest: Contest, soonest: Int) -> Bool {
  entries = @by_end.items()
  @is_kept.size <= contest.gaps.size
    and @ending.size == contest.taken.size + 1
    and @open == @kept(contest).count(gap => gap.to >= soonest)
    and (every time, count in @ending { count == @kept(contest).count(gap => gap.to == time) })
    and is_heap(entries, ends_later)
    and entries.all_distinct(entry => entry.1)
    and (every (to, i) in entries {
      i < @is_kept.size and @is_kept[i] and to == contest.gaps[i].to < @ending.size
    })
    and every i, is_kept in @is_kept { not is_kept or entries.has((contest.gaps[i].to, i)) }
}

// Whether there's room at every time before this one, and each gap that was dropped is blocked.
spec fn Sweep.is_right_before(self, contest: Contest, capacity: Int, now: Int) -> Bool {
  @is_kept.size <= contest.gaps.size
    and (every time, places in contest.taken {
      time >= now or places + open_at(@kept(contest), time) <= capacity
    })
    and every i, is_kept in @is_kept {
      is_kept or is_blocked(contest.gaps[i], @kept(contest), contest.taken, capacity)
    }
}
