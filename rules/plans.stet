// What a plan's changes do to the places, and what it takes for an operator to follow one.

import ../athand { Change, Step }
import ./fitting { is_empty_beyond }

pub spec fn held_in<Thing: Key>(layout: [Thing?], place: Int) -> Thing? {
  if 0 <= place < layout.size { layout[place] } else { none }
}

// What's in a place once some changes have been made, in order.
pub spec fn held_after<Thing: Key>(
  start: [Thing?],
  changes: [Change<Thing>],
  place: Int,
) -> Thing? {
  last = changes.last() else return held_in(start, place)
  if last.place == place {
    last.load
  } else {
    held_after(start, changes[..changes.size - 1], place)
  }
}

pub spec fn is_layout_after<Thing: Key>(
  layout: [Thing?],
  start: [Thing?],
  changes: [Change<Thing>],
) -> Bool {
  every place: Size { held_in(layout, place) == held_after(start, changes, place) }
}

pub spec fn is_on<Thing: Key>(
  start: [Thing?],
  changes: [Change<Thing>],
  capacity: Int,
  thing: Thing,
) -> Bool {
  any place in 0..capacity { held_after(start, changes, place) == thing }
}

pub spec fn changes_in<Thing: Key>(steps: [Step<Thing>]) -> [Change<Thing>] {
  steps.flat_map(step => step.changes)
}

pub spec fn loads_in<Thing: Key>(steps: [Step<Thing>]) -> Int { changes_in(steps).size }

// Whether each change is to a place that exists, and removes exactly what's there at the time.
pub spec fn can_be_made<Thing: Key>(
  start: [Thing?],
  changes: [Change<Thing>],
  capacity: Int,
) -> Bool {
  last = changes.last() else return true
  earlier = changes[..changes.size - 1]
  last.place < capacity
    and last.remove == held_after(start, earlier, last.place)
    and can_be_made(start, earlier, capacity)
}

// Whether each of a job's needs is in the place that's given for it, once the changes are made.
pub spec fn is_ready<Thing: Key>(
  start: [Thing?],
  changes: [Change<Thing>],
  things: [Thing],
  places: [Size],
) -> Bool {
  places.size == things.size
    and every i, thing in things { held_after(start, changes, places[i]) == thing }
}

// Whether there's a step for each job, after which that job is ready.
pub spec fn serves_each_job<Thing: Key>(
  start: [Thing?],
  steps: [Step<Thing>],
  needs: [List<Thing>],
) -> Bool {
  steps.size == needs.size and every job, step in steps {
    is_ready(start, changes_in(steps[..job + 1]), needs[job], step.places)
  }
}

// Whether an operator could follow these steps, and have every job's needs in place.
pub spec fn is_workable<Thing: Key>(
  start: [Thing?],
  steps: [Step<Thing>],
  needs: [List<Thing>],
  capacity: Int,
) -> Bool {
  is_empty_beyond(start, capacity)
    and can_be_made(start, changes_in(steps), capacity)
    and serves_each_job(start, steps, needs)
}
