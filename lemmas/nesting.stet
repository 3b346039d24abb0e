// Why a contest can be split. Once it's settled for one capacity, a smaller capacity only has to
// choose among the gaps that were kept, and a larger one among those that were dropped.

import ../core/savings { Gap }
import ./settled {
  Outcome, drops, gaps_fit, is_blocked, is_full, is_settled, last_full, open_at, open_until,
}

// Whether `more_taken` is what's taken once these gaps are kept too.
pub spec fn is_taken_with(kept: [Gap], taken: [Int], more_taken: [Int]) -> Bool {
  more_taken.size == taken.size
    and every time, places in taken { more_taken[time] == places + open_at(kept, time) }
}

pub proof fn with_fewer_places(
  gaps: [Gap],
  taken: [Int],
  capacity: Size,
  first: Outcome,
  fewer: Size,
) {
  require first.settles(gaps, taken, capacity), fewer <= capacity
  claim every count: Size {
    if drops(first.kept, taken, fewer, count) {
      drops(gaps, taken, fewer, count + first.dropped.size)
    }
  }

  claim if is_settled([], gaps, taken, fewer) { is_settled([], first.kept, taken, fewer) }

  prove every second: Outcome {
    if second.settles(first.kept, taken, fewer) {
      drops(gaps, taken, fewer, second.dropped.size + first.dropped.size)
    }
  } by {
    prove every gap in first.dropped { is_blocked(gap, second.kept, taken, fewer) } by {
      stays_dropped(gap, first.kept, taken, capacity, second, fewer)
    }

    both = Outcome { kept: second.kept, dropped: second.dropped + first.dropped }
    prove both.settles(gaps, taken, fewer)
  }
}

pub proof fn with_more_places(
  gaps: [Gap],
  taken: [Int],
  capacity: Size,
  first: Outcome,
  more_taken: [Int],
  more: Size,
) {
  require first.settles(gaps, taken, capacity), is_taken_with(first.kept, taken, more_taken)
  require more >= capacity
  claim every count: Size {
    if drops(first.dropped, more_taken, more, count) { drops(gaps, taken, more, count) }
  }

  claim if gaps_fit(gaps, taken, more) { gaps_fit(first.dropped, more_taken, more) }
  claim is_settled([], first.dropped, more_taken, capacity)

  prove every second: Outcome {
    if second.settles(first.dropped, more_taken, more) {
      drops(gaps, taken, more, second.dropped.size)
    }
  } by {
    prove every gap in second.dropped {
      is_blocked(gap, first.kept + second.kept, taken, more)
    } by {
      time = last_full(second.kept, more_taken, more, gap.to)
      is_blocked_by_both(gap, first.kept, second.kept, taken, capacity, more_taken, more, time)
    }

    both = Outcome { kept: first.kept + second.kept, dropped: second.dropped }
    prove both.settles(gaps, taken, more)
  }
}

// Suppose that the gap weren't blocked with fewer places. The others that blocked it and are now
// dropped would all be open at one full time before it starts. There can only be as many of those
// as there are places that went, so the rest still block it.
proof fn stays_dropped(
  gap: Gap,
  kept: [Gap],
  taken: [Int],
  capacity: Size,
  second: Outcome,
  fewer: Size,
) {
  require gaps_fit(kept, taken, capacity), is_blocked(gap, kept, taken, capacity)
  require second.settles(kept, taken, fewer), fewer <= capacity
  claim is_blocked(gap, second.kept, taken, fewer)

  time = last_full(kept, taken, capacity, gap.to)
  full = last_full(second.kept, taken, fewer, gap.to)
  if full < gap.from {
    settled.blocked_gaps_meet(second.dropped, second.kept, taken, fewer, time, gap.to)
    prove open_until(second.dropped, full, gap.to) <= capacity - fewer by {
      if full >= 0 {
        prove open_at(kept, full) == open_at(second.kept, full) + open_at(second.dropped, full)
        prove open_until(second.kept, full, gap.to) <= open_at(second.kept, full)
        prove open_until(second.dropped, full, gap.to) <= open_at(second.dropped, full)
      }
    }

    prove open_until(kept, time, gap.to)
      == open_until(second.kept, time, gap.to) + open_until(second.dropped, time, gap.to)
  }
}

// The gap is blocked at `time` by `added` and what's taken. That includes all of `kept`, some of
// which may end too late to count. If so, the last time that was full before will do instead.
proof fn is_blocked_by_both(
  gap: Gap,
  kept: [Gap],
  added: [Gap],
  taken: [Int],
  capacity: Size,
  more_taken: [Int],
  more: Size,
  time: Int,
) {
  require is_settled(kept, added, taken, capacity), is_blocked(gap, kept, taken, capacity)
  require is_taken_with(kept, taken, more_taken)
  require gap.from <= time < gap.to, is_full(added, more_taken, more, time, gap.to)
  claim is_blocked(gap, kept + added, taken, more)

  full = last_full(kept, taken, capacity, gap.to)
  if full < time {
    settled.blocked_gaps_meet(added, kept, taken, capacity, time, gap.to)

    // The added gaps that fill `time` are all open at the earlier time too.
    prove is_full(kept + added, taken, more, full, gap.to)
  } else {
    // A kept gap that ended too late would be open at `full`, where there's no room for it.
    prove is_full(kept + added, taken, more, time, gap.to)
  }
}
