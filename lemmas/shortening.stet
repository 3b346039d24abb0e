// Why merging the times in which no gap starts or ends doesn't change how a contest is settled.

import ../core/savings { Gap }
import ./picking { marks_of, picked }
import ./settled { Outcome, drops, gaps_fit, is_blocked, is_settled, open_until }

// Each time goes into slot `new_time[time + 1] - 1` of `merged`, or is left out if that's -1. A
// slot has the busiest of the times that went into it.
pub spec fn is_merging(taken: [Int], new_time: [Size], merged: [Int]) -> Bool {
  new_time.size == taken.size + 1
    and (every j, later in new_time {
      later <= merged.size and every i in 0..j { new_time[i] <= later }
    })
    and (every time, places in taken {
      new_time[time + 1] == 0 or places <= merged[new_time[time + 1] - 1]
    })
    and every slot, busiest in merged {
      any time, places in taken { new_time[time + 1] == slot + 1 and places == busiest }
    }
}

// Whether a merged time starts here, or this is the end.
pub spec fn is_cut(new_time: [Size], time: Size) -> Bool {
  time + 1 == new_time.size or (time + 1 < new_time.size and new_time[time] < new_time[time + 1])
}

spec fn is_moved(long: Gap, new_time: [Size], short: Gap) -> Bool {
  is_cut(new_time, long.from)
    and is_cut(new_time, long.to)
    and short.from == new_time[long.from]
    and short.to == new_time[long.to]
}

pub spec fn are_moved(long: [Gap], new_time: [Size], short: [Gap]) -> Bool {
  long.size == short.size and every i, gap in long { is_moved(gap, new_time, short[i]) }
}

// Whether the short contest can stand in for the long one, with any capacity that fits what's
// taken.
pub spec fn is_alike(
  long: [Gap],
  taken: [Int],
  short: [Gap],
  merged: [Int],
  capacity: Int,
) -> Bool {
  (every places in merged { places <= capacity })
    and gaps_fit(long, taken, capacity) == gaps_fit(short, merged, capacity)
    and is_settled([], long, taken, capacity) == is_settled([], short, merged, capacity)
    and every count: Size {
      if drops(short, merged, capacity, count) { drops(long, taken, capacity, count) }
    }
}

pub proof fn keeps_it_alike(
  long: [Gap],
  taken: [Int],
  new_time: [Size],
  short: [Gap],
  merged: [Int],
  capacity: Size,
) {
  require is_merging(taken, new_time, merged), are_moved(long, new_time, short)
  require every places in taken { places <= capacity }
  claim is_alike(long, taken, short, merged, capacity)

  settles_alike(long, [], taken, new_time, short, [], merged, capacity)
  settles_alike([], long, taken, new_time, [], short, merged, capacity)
  prove every outcome: Outcome {
    if outcome.settles(short, merged, capacity) {
      drops(long, taken, capacity, outcome.dropped.size)
    }
  } by {
    marks = marks_of(short, outcome.kept)
    picking.marks_share_out(short, outcome.kept, outcome.dropped)
    kept = picked(short, marks, true)
    dropped = picked(short, marks, false)
    settled.order_is_ignored(outcome.kept, outcome.dropped, kept, dropped, merged, capacity)

    found = Outcome { kept: picked(long, marks, true), dropped: picked(long, marks, false) }
    picks_alike(long, new_time, short, marks, true)
    settles_alike(found.kept, found.dropped, taken, new_time, kept, dropped, merged, capacity)
    picking.loses_nothing(long, marks)
    prove found.settles(long, taken, capacity)
  }
}

proof fn picks_alike(long: [Gap], new_time: [Size], short: [Gap], marks: [Bool], wanted: Bool) {
  require are_moved(long, new_time, short)
  claim are_moved(picked(long, marks, wanted), new_time, picked(short, marks, wanted))

  if marks.size > 0 {
    picks_alike(long, new_time, short, marks[..marks.size - 1], wanted)
  }
}

proof fn settles_alike(
  kept: [Gap],
  dropped: [Gap],
  taken: [Int],
  new_time: [Size],
  short_kept: [Gap],
  short_dropped: [Gap],
  merged: [Int],
  capacity: Size,
) {
  require is_merging(taken, new_time, merged), every places in taken { places <= capacity }
  require are_moved(kept, new_time, short_kept), are_moved(dropped, new_time, short_dropped)
  claim is_settled(kept, dropped, taken, capacity)
    == is_settled(short_kept, short_dropped, merged, capacity)

  prove every i, gap in dropped {
    is_blocked(gap, kept, taken, capacity)
      == is_blocked(short_dropped[i], short_kept, merged, capacity)
  } by {
    blocks_alike(gap, kept, taken, new_time, short_dropped[i], short_kept, merged, capacity)
  }
}

proof fn blocks_alike(
  gap: Gap,
  kept: [Gap],
  taken: [Int],
  new_time: [Size],
  short: Gap,
  short_kept: [Gap],
  merged: [Int],
  capacity: Size,
) {
  require is_merging(taken, new_time, merged)
  require is_moved(gap, new_time, short), are_moved(kept, new_time, short_kept)
  claim is_blocked(gap, kept, taken, capacity) == is_blocked(short, short_kept, merged, capacity)

  prove every time in 0..taken.size {
    open_until(kept, time, gap.to) == open_until(short_kept, new_time[time + 1] - 1, short.to)
  }
}
