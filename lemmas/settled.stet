// What it means for a contest among gaps to be decided rightly.

import ../core/savings { Gap }

pub spec fn open_at(gaps: [Gap], time: Int) -> Int { gaps.count(gap => gap.from <= time < gap.to) }

// The same, of the gaps that end by the horizon.
pub spec fn open_until(gaps: [Gap], time: Int, horizon: Int) -> Int {
  gaps.count(gap => gap.from <= time < gap.to <= horizon)
}

// Whether, at every time, the gaps that are open fit in the places that aren't taken.
pub spec fn gaps_fit(kept: [Gap], taken: [Int], capacity: Int) -> Bool {
  every time, places in taken { places + open_at(kept, time) <= capacity }
}

// Whether the gaps that end by the horizon are enough to fill every place at this time.
pub spec fn is_full(kept: [Gap], taken: [Int], capacity: Int, time: Int, horizon: Int) -> Bool {
  0 <= time < taken.size and taken[time] + open_until(kept, time, horizon) >= capacity
}

// Whether keeping this gap would mean dropping one that ends no later.
pub spec fn is_blocked(gap: Gap, kept: [Gap], taken: [Int], capacity: Int) -> Bool {
  any time in gap.from..gap.to { is_full(kept, taken, capacity, time, gap.to) }
}

pub spec fn is_settled(kept: [Gap], dropped: [Gap], taken: [Int], capacity: Int) -> Bool {
  gaps_fit(kept, taken, capacity)
    and every gap in dropped { is_blocked(gap, kept, taken, capacity) }
}

pub spec data Outcome { kept: List<Gap>, dropped: List<Gap> }

pub spec fn Outcome.settles(self, gaps: [Gap], taken: [Int], capacity: Int) -> Bool {
  is_permutation(@kept + @dropped, gaps) and is_settled(@kept, @dropped, taken, capacity)
}

// Whether the contest can be settled by dropping this many gaps.
pub spec fn drops(gaps: [Gap], taken: [Int], capacity: Int, count: Int) -> Bool {
  any outcome: Outcome {
    outcome.settles(gaps, taken, capacity) and outcome.dropped.size == count
  }
}

// The last time before the horizon that's full of gaps that end by then, or else -1.
pub spec fn last_full(kept: [Gap], taken: [Int], capacity: Int, horizon: Size) -> Int {
  claim -1 <= result < horizon
  claim result == -1 or is_full(kept, taken, capacity, result, horizon)
  claim every time in result + 1..horizon { not is_full(kept, taken, capacity, time, horizon) }

  range_list(0, horizon).find_last_where(time => is_full(kept, taken, capacity, time, horizon))
    else -1
}

// Every blocked gap that ends by the horizon has started by the last full time.
pub proof fn blocked_gaps_start_early(
  dropped: [Gap],
  kept: [Gap],
  taken: [Int],
  capacity: Int,
  horizon: Size,
) {
  require every gap in dropped { is_blocked(gap, kept, taken, capacity) }
  claim every gap in dropped {
    if gap.to <= horizon { gap.from <= last_full(kept, taken, capacity, horizon) }
  }
}

// So those that are open at a later time were all open then too.
pub proof fn blocked_gaps_meet(
  dropped: [Gap],
  kept: [Gap],
  taken: [Int],
  capacity: Int,
  time: Int,
  horizon: Size,
) {
  spec full = last_full(kept, taken, capacity, horizon)

  require every gap in dropped { is_blocked(gap, kept, taken, capacity) }
  require full < time

  claim open_until(dropped, time, horizon) <= open_until(dropped, full, horizon)

  blocked_gaps_start_early(dropped, kept, taken, capacity, horizon)
}

pub proof fn order_is_ignored(
  kept: [Gap],
  dropped: [Gap],
  other_kept: [Gap],
  other_dropped: [Gap],
  taken: [Int],
  capacity: Int,
) {
  require is_permutation(other_kept, kept), is_permutation(other_dropped, dropped)
  require is_settled(kept, dropped, taken, capacity)
  claim is_settled(other_kept, other_dropped, taken, capacity)
}

// A contest that keeps nothing with `low` places and has room for everything with `high`.
pub proof fn at_the_ends(gaps: [Gap], taken: [Int], low: Size, high: Size) {
  require is_settled([], gaps, taken, low), gaps_fit(gaps, taken, high)
  claim gaps.is_empty() or low < high
  claim drops(gaps, taken, low, gaps.size)
  claim every places: Size {
    if places >= high or (places >= low and gaps.is_empty()) { drops(gaps, taken, places, 0) }
  } by {
    prove Outcome { kept: gaps, dropped: [] }.settles(gaps, taken, places)
  }
}

// If there's no room now for the gap that ends last, dropping it leaves it blocked, along with
// every gap that has started and was blocked before.
pub proof fn dropping_the_last(
  before: [Gap],
  after: [Gap],
  last: Gap,
  taken: [Int],
  capacity: Size,
  now: Size,
) {
  require is_permutation(after + [last], before), every gap in before { gap.to <= last.to }
  require last.from <= now < last.to, now < taken.size, taken[now] + open_at(before, now) > capacity
  claim is_blocked(last, after, taken, capacity)
  claim every gap: Gap {
    if gap.from <= now and is_blocked(gap, before, taken, capacity) {
      is_blocked(gap, after, taken, capacity)
    }
  } by {
    if gap.to >= last.to { prove is_full(after, taken, capacity, now, gap.to) }
  }
}

// No other choice of gaps that there's room for keeps more of those that end by the horizon. Those
// that end by the last full time are a smaller case of the same. No more could be open at that
// time, and none that starts after it was dropped.
pub proof fn keeps_the_most(
  gaps: [Gap],
  taken: [Int],
  capacity: Int,
  best: Outcome,
  other: Outcome,
  horizon: Size,
) {
  require best.settles(gaps, taken, capacity)
  require is_permutation(other.kept + other.dropped, gaps), gaps_fit(other.kept, taken, capacity)
  claim other.kept.count(gap => gap.to <= horizon) <= best.kept.count(gap => gap.to <= horizon)
  decreases horizon

  full = last_full(best.kept, taken, capacity, horizon)
  blocked_gaps_start_early(best.dropped, best.kept, taken, capacity, horizon)
  prove starting_after(best.dropped, full, horizon) == 0
  prove starting_after(other.kept, full, horizon) <= starting_after(gaps, full, horizon)
  prove starting_after(best.kept, full, horizon) == starting_after(gaps, full, horizon)

  // Each side's gaps end by the full time, are open then, or start after it.
  three_kinds(best.kept, full, horizon)
  three_kinds(other.kept, full, horizon)
  if full >= 0 {
    keeps_the_most(gaps, taken, capacity, best, other, full)
    prove open_until(other.kept, full, horizon) <= open_at(other.kept, full)
  }
}

// While any gap is dropped, one more place saves a load, since it makes room for any one of them.
pub proof fn each_place_helps(gaps: [Gap], taken: [Int], capacity: Size, count: Int, next: Int) {
  require drops(gaps, taken, capacity, count), drops(gaps, taken, capacity + 1, next), count > 0
  claim next < count

  prove every before: Outcome {
    every after: Outcome {
      if before.settles(gaps, taken, capacity) and after.settles(gaps, taken, capacity + 1) {
        before.dropped.is_empty() or after.dropped.size < before.dropped.size
      }
    }
  } by {
    if not before.dropped.is_empty() { keeps_one_more(gaps, taken, capacity, before, after) }
  }
}

proof fn keeps_one_more(
  gaps: [Gap],
  taken: [Int],
  capacity: Size,
  before: Outcome,
  after: Outcome,
) {
  require before.settles(gaps, taken, capacity), after.settles(gaps, taken, capacity + 1)
  require not before.dropped.is_empty()
  claim after.dropped.size < before.dropped.size

  horizon: Size = 1 << 56  // This is the largest Size, so every gap ends by then.
  other = Outcome { kept: before.kept + before.dropped[..1], dropped: before.dropped[1..] }
  keeps_the_most(gaps, taken, capacity + 1, after, other, horizon)
  prove other.kept.count(gap => gap.to <= horizon) == other.kept.size
}

spec fn starting_after(gaps: [Gap], time: Int, horizon: Int) -> Int {
  gaps.count(gap => time < gap.from and gap.to <= horizon)
}

proof fn three_kinds(gaps: [Gap], time: Int, horizon: Int) {
  require time < horizon
  claim gaps.count(gap => gap.to <= horizon)
    == gaps.count(gap => gap.to <= time)
      + open_until(gaps, time, horizon)
      + starting_after(gaps, time, horizon)
}
