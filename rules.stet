// The words that the package's claims use. They're written from the spec, are never compiled, and
// call none of the planner's code.

// Whether a job's needs fit, if a thing that it lists twice takes one place.
pub spec fn fits<Thing: Key>(things: [Thing], capacity: Int) -> Bool {
  SpecSet.of(things).size() <= capacity
}

// Whether every place beyond the capacity is empty.
pub spec fn is_within<Thing: Key>(layout: [Thing?], capacity: Int) -> Bool {
  every place, held in layout { place < capacity or held is none }
}

pub spec fn all_fits<Thing: Key>(needs: [List<Thing>], capacity: Int, loaded: [Thing?]) -> Bool {
  is_within(loaded, capacity) and every things in needs { fits(things, capacity) }
}

// Whether this is the first job that doesn't fit, and needs that many different things.
pub spec fn is_first_too_big<Thing: Key>(
  needs: [List<Thing>],
  job: Int,
  needed: Int,
  capacity: Int,
) -> Bool {
  0 <= job < needs.size
    and needed == SpecSet.of(needs[job]).size()
    and needed > capacity
    and every earlier in 0..job { fits(needs[earlier], capacity) }
}
