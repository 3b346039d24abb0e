// The input, once it's known to fit.

import ../athand { Refusal }
import ../lemmas/counting
import ../rules/fitting { all_fits, fits, is_the_reason }

// `needs` has a list for each job, and `start` is the layout before the first.
pub type Work<Thing: Key> {
  pub readonly needs: List<List<Thing>>,
  pub readonly capacity: Size,
  pub readonly start: List<Thing?>,
}
  claim @start.size <= @capacity and every things in @needs { fits(things, @capacity) }

pub fn Work.new<Thing: Key + Copy + Owned>(
  take needs: List<List<Thing>>,
  capacity: Size,
  loaded: [Thing?],
) -> Work<Thing> fails Refusal {
  claim succeeds == all_fits(old needs, capacity, loaded)
  claim if succeeds {
    result.needs == old needs
      and result.capacity == capacity
      and result.start == loaded[..min(loaded.size, capacity)]
  }

  claim if fails refusal { is_the_reason(refusal, old needs, capacity, loaded) }

  for place in capacity..loaded.size {
    if loaded[place] is not none { fail Refusal.no_such_place(place, capacity) }
  }

  for job, things in needs {
    if things.size <= capacity { continue }
    different = Set.of(things)
    proof counting.set_size(things, different)
    if different.size > capacity { fail Refusal.too_big(job, different.size, capacity) }
  }

  Work { needs, capacity, start: loaded.first_items(capacity) }
}

// The same work, with the jobs listed in another order.
pub fn Work.reordered<Thing: Key + Copy + Owned>(self, order: [Size]) -> Work<Thing> {
  proved require every job in order { job < @needs.size }

  Work { needs: order.map(job => @needs[job]), capacity: @capacity, start: @start }
}
