// What it means for work to fit, and which refusal is right when it doesn't.

import ../athand { Refusal }

// Whether a job's needs fit, if a thing that it lists twice takes one place.
pub spec fn fits<Thing: Key>(things: [Thing], capacity: Int) -> Bool {
  SpecSet.of(things).size() <= capacity
}

// Whether every place beyond the capacity is empty.
pub spec fn is_empty_beyond<Thing: Key>(layout: [Thing?], capacity: Int) -> Bool {
  every place, held in layout { place < capacity or held is none }
}

pub spec fn all_fits<Thing: Key>(needs: [List<Thing>], capacity: Int, loaded: [Thing?]) -> Bool {
  is_empty_beyond(loaded, capacity) and every things in needs { fits(things, capacity) }
}

// Whether this is the first job that doesn't fit, and needs that many different things.
pub spec fn is_first_too_big<Thing: Key>(
  needs: [List<Thing>],
  job: Int,
  needed: Int,
  capacity: Int,
) -> Bool {
  0 <= job < needs.size
    and needed == SpecSet.of(needs[job]).size()
    and needed > capacity
    and every earlier in 0..job { fits(needs[earlier], capacity) }
}

// Whether a refusal gives the first thing that's loaded beyond the capacity, or if there's none,
// the first job that doesn't fit.
pub spec fn is_the_reason<Thing: Key>(
  refusal: Refusal,
  needs: [List<Thing>],
  capacity: Int,
  loaded: [Thing?],
) -> Bool {
  match refusal {
    :no_such_place(place, limit) => {
      limit == capacity
        and capacity <= place < loaded.size
        and loaded[place] is not none
        and is_empty_beyond(loaded[..place], capacity)
    }
    :too_big(job, needed, limit) => {
      limit == capacity
        and is_empty_beyond(loaded, capacity)
        and is_first_too_big(needs, job, needed, capacity)
    }
  }
}
