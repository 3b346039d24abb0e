// What a plan may give up, and how it has to spare the favorites.

import ../athand { Change, Step }
import ./needs { next_need }
import ./plans { changes_in, held_after, is_on, is_workable, loads_in }

// Whether one thing may be given up while another stays. What's needed furthest ahead goes first,
// except that a favorite outlasts the other things that this job doesn't need. With `ties_only`, it
// just outlasts those that are needed equally far ahead.
pub spec fn may_go_first<Thing: Key>(
  removed: Thing,
  kept: Thing,
  needs: [List<Thing>],
  job: Size,
  favorites: Set<Thing>,
  ties_only: Bool,
) -> Bool {
  removed_due = next_need(needs, job, removed)
  kept_due = next_need(needs, job, kept)
  if favorites.has(removed) == favorites.has(kept) { return kept_due <= removed_due }
  if favorites.has(kept) { return not ties_only or kept_due <= removed_due }
  if ties_only { kept_due < removed_due } else { kept_due == job }
}

// Whether a change loads one of this job's needs that's missing, and only gives up what may go
// first. `earlier` has the changes that come before it. Nothing is removed while a place is empty.
// Removing a thing that another place holds too doesn't count as giving it up. While there's such a
// spare, no favorite is given up, and nor is anything that's needed again.
pub spec fn is_sparing<Thing: Key>(
  start: [Thing?],
  earlier: [Change<Thing>],
  change: Change<Thing>,
  needs: [List<Thing>],
  job: Size,
  capacity: Int,
  favorites: Set<Thing>,
  ties_only: Bool,
) -> Bool {
  if job >= needs.size or not needs[job].has(change.load) { return false }
  if any place in 0..capacity { held_after(start, earlier, place) == change.load } { return false }
  removed = change.remove else return true
  has_copy = any place in 0..capacity {
    place != change.place and held_after(start, earlier, place) == removed
  }

  is_unwanted = next_need(needs, job, removed) == needs.size and not favorites.has(removed)
  has_no_spares = every place in 0..capacity {
    every lower in 0..place {
      held_after(start, earlier, lower) != held_after(start, earlier, place)
    }
  }

  (has_copy or is_unwanted or (has_no_spares and not needs[job].has(removed)))
    and every place in 0..capacity {
      held_after(start, earlier, place) is some(kept)
        and (has_copy or may_go_first(removed, kept, needs, job, favorites, ties_only))
    }
}

// The same, of all the changes before one job.
pub spec fn are_sparing<Thing: Key>(
  start: [Thing?],
  earlier: [Change<Thing>],
  changes: [Change<Thing>],
  needs: [List<Thing>],
  job: Size,
  capacity: Int,
  favorites: Set<Thing>,
  ties_only: Bool,
) -> Bool {
  last = changes.last() else return true
  others = changes[..changes.size - 1]
  is_sparing(start, earlier + others, last, needs, job, capacity, favorites, ties_only)
    and are_sparing(start, earlier, others, needs, job, capacity, favorites, ties_only)
}

// The same, of a whole plan. With no favorites, it always gives up what's needed furthest ahead.
pub spec fn is_sparing_all_day<Thing: Key>(
  start: [Thing?],
  steps: [Step<Thing>],
  needs: [List<Thing>],
  capacity: Int,
  favorites: Set<Thing>,
  ties_only: Bool,
) -> Bool {
  last = steps.last() else return true
  earlier = steps[..steps.size - 1]
  are_sparing(
    start,
    changes_in(earlier),
    last.changes,
    needs,
    earlier.size,
    capacity,
    favorites,
    ties_only,
  ) and is_sparing_all_day(start, earlier, needs, capacity, favorites, ties_only)
}

// How many favorites are on once these steps are done. One that's in two places counts once.
pub spec fn favorites_left<Thing: Key + Copy>(
  start: [Thing?],
  steps: [Step<Thing>],
  capacity: Int,
  favorites: Set<Thing>,
) -> Int {
  favorites.keys().count(thing => is_on(start, changes_in(steps), capacity, thing))
}

// Whether a plan gives up other things ahead of favorites. If a plan that does so takes more loads,
// or leaves fewer favorites on, it's enough to do that in ties.
pub spec fn spares_favorites<Thing: Key + Copy>(
  start: [Thing?],
  steps: [Step<Thing>],
  needs: [List<Thing>],
  capacity: Int,
  favorites: Set<Thing>,
) -> Bool {
  left = favorites_left(start, steps, capacity, favorites)
  would_be_worse = any other: List<Step<Thing>> {
    is_workable(start, other, needs, capacity)
      and is_sparing_all_day(start, other, needs, capacity, favorites, ties_only: false)
      and (loads_in(other) > loads_in(steps)
        or favorites_left(start, other, capacity, favorites) < left)
  }

  is_sparing_all_day(start, steps, needs, capacity, favorites, ties_only: false)
    or (would_be_worse
      and is_sparing_all_day(start, steps, needs, capacity, favorites, ties_only: true))
}

// Whether leaving more favorites on than these steps do would take more loads.
pub spec fn leaves_the_most<Thing: Key + Copy>(
  start: [Thing?],
  steps: [Step<Thing>],
  needs: [List<Thing>],
  capacity: Int,
  favorites: Set<Thing>,
) -> Bool {
  every other: List<Step<Thing>> {
    if is_workable(start, other, needs, capacity) and loads_in(other) <= loads_in(steps) {
      favorites_left(start, other, capacity, favorites)
        <= favorites_left(start, steps, capacity, favorites)
    }
  }
}
