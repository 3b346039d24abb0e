// Facts about making a plan's changes in order.

import ../athand { Change }
import ../rules/plans { can_be_made, held_after, held_in, is_layout_after }
import ../rules/sparing { are_sparing, is_sparing }

// Making more changes to a layout is the same as making them all from the start.
pub proof fn carries_on<Thing: Key>(
  layout: [Thing?],
  start: [Thing?],
  done: [Change<Thing>],
  more: [Change<Thing>],
) {
  require is_layout_after(layout, start, done)
  claim every place: Size {
    held_after(layout, more, place) == held_after(start, done + more, place)
  }

  if more.size > 0 { carries_on(layout, start, done, more[..more.size - 1]) }
}

// Changes that can be made leave the places beyond the capacity alone, even partway through.
pub proof fn stays_within<Thing: Key>(
  start: [Thing?],
  done: [Change<Thing>],
  more: [Change<Thing>],
  capacity: Size,
) {
  require can_be_made(start, done + more, capacity)
  claim every place: Size {
    place < capacity or held_after(start, done, place) == held_in(start, place)
  }

  decreases done.size + more.size

  if more.size > 0 {
    stays_within(start, done, more[..more.size - 1], capacity)
  } else if done.size > 0 {
    stays_within(start, done[..done.size - 1], [], capacity)
  }
}

// Whether a change is sparing depends on the layout, and not on the changes that led to it.
pub proof fn stays_sparing<Thing: Key>(
  layout: [Thing?],
  start: [Thing?],
  earlier: [Change<Thing>],
  changes: [Change<Thing>],
  change: Change<Thing>,
  needs: [List<Thing>],
  job: Size,
  capacity: Size,
  favorites: Set<Thing>,
  ties_only: Bool,
) {
  require is_layout_after(layout, start, earlier + changes)
  require is_sparing(layout, [], change, needs, job, capacity, favorites, ties_only)
  require are_sparing(start, earlier, changes, needs, job, capacity, favorites, ties_only)
  claim are_sparing(start, earlier, changes + [change], needs, job, capacity, favorites, ties_only)

  prove every place in 0..capacity {
    held_after(start, earlier + changes, place) == held_after(layout, [], place)
  }
}
