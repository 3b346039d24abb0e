// Why beating every rival means beating every plan. Any steps that an operator could follow make a
// rival, which is charged no more loads than the steps have changes. So `is_rival` doesn't admit
// too few, and `rival_loads` doesn't count too many.

import ../athand { Change, Step }
import ../rules/fitting { is_empty_beyond }
import ../rules/loads { Rival, is_enough, is_rival, rival_loads }
import ../rules/plans { changes_in, held_after, is_on, is_workable, loads_in }
import ../rules/sparing { favorites_left, leaves_the_most }
import ./counting { count_within }
import ./replaying { stays_within }

pub proof fn include_every_plan<Thing: Key>(start: [Thing?], needs: [List<Thing>], capacity: Size) {
  claim every steps: List<Step<Thing>> {
    if is_workable(start, steps, needs, capacity) {
      is_enough(loads_in(steps), needs, capacity, start)
    }
  } by {
    include_plan(start, steps, needs, capacity)
  }
}

pub proof fn include_plan<Thing: Key>(
  start: [Thing?],
  steps: [Step<Thing>],
  needs: [List<Thing>],
  capacity: Size,
) {
  require is_workable(start, steps, needs, capacity)
  claim is_enough(loads_in(steps), needs, capacity, start)

  is_a_rival(start, steps, needs, capacity)
  is_charged_no_more(start, steps, capacity)
}

// Whether a rival has to make a load more than `loads` for each favorite that it leaves on beyond
// `left`.
pub spec fn pays_to_leave_more<Thing: Key + Copy>(
  loads: Int,
  left: Int,
  needs: [List<Thing>],
  capacity: Int,
  start: [Thing?],
  favorites: Set<Thing>,
) -> Bool {
  every rival: Rival<Thing> {
    if is_rival(rival.held, needs, capacity) and rival.held.last() is some(last) {
      favorites.keys().count(x => last.has(x)) <= left + rival_loads(start, rival.held) - loads
    }
  }
}

pub proof fn leave_no_more<Thing: Key + Copy>(
  start: [Thing?],
  steps: [Step<Thing>],
  needs: [List<Thing>],
  capacity: Size,
  favorites: Set<Thing>,
) {
  require steps.size == needs.size
  require pays_to_leave_more(
    loads_in(steps),
    favorites_left(start, steps, capacity, favorites),
    needs,
    capacity,
    start,
    favorites,
  )
  claim leaves_the_most(start, steps, needs, capacity, favorites)

  prove every other: List<Step<Thing>> {
    if is_workable(start, other, needs, capacity) and loads_in(other) <= loads_in(steps) {
      favorites_left(start, other, capacity, favorites)
        <= favorites_left(start, steps, capacity, favorites)
    }
  } by {
    is_a_rival(start, other, needs, capacity)
    is_charged_no_more(start, other, capacity)
  }
}

// Only the things that a layout starts with matter, and not how many empty places it lists.
pub proof fn ignore_empty_places<Thing: Key>(start: [Thing?], longer: [Thing?]) {
  require start.is_prefix_of(longer), is_empty_beyond(longer, start.size)
  claim every rival: Rival<Thing> {
    rival_loads(start, rival.held) == rival_loads(longer, rival.held)
  }
}

spec fn as_rival<Thing: Key>(
  start: [Thing?],
  steps: [Step<Thing>],
  capacity: Size,
) -> List<List<Thing>> {
  claim result.size == steps.size
  claim every job, held in result {
    held == things_held(start, changes_in(steps[..job + 1]), capacity)
  }

  if steps.is_empty() { return [] }
  as_rival(start, steps[..steps.size - 1], capacity)
    + [things_held(start, changes_in(steps), capacity)]
}

// The different things that are in the first few places, once some changes have been made.
spec fn things_held<Thing: Key>(
  start: [Thing?],
  changes: [Change<Thing>],
  places: Size,
) -> List<Thing> {
  claim result.size <= places and result.all_distinct(x => x)
  claim every place in 0..places {
    if held_after(start, changes, place) is some(thing) { result.has(thing) }
  }

  claim every thing in result {
    any place in 0..places { held_after(start, changes, place) == thing }
  }

  if places == 0 { return [] }
  lower = things_held(start, changes, places - 1)
  thing = held_after(start, changes, places - 1) else return lower
  if lower.has(thing) { lower } else { lower + [thing] }
}

proof fn is_a_rival<Thing: Key>(
  start: [Thing?],
  steps: [Step<Thing>],
  needs: [List<Thing>],
  capacity: Size,
) {
  require is_workable(start, steps, needs, capacity)
  claim is_rival(as_rival(start, steps, capacity), needs, capacity)

  prove every job in 0..steps.size {
    every thing in needs[job] { as_rival(start, steps, capacity)[job].has(thing) }
  } by {
    stays_within(start, changes_in(steps[..job + 1]), changes_in(steps[job + 1..]), capacity)
  }
}

proof fn is_charged_no_more<Thing: Key>(start: [Thing?], steps: [Step<Thing>], capacity: Size) {
  claim rival_loads(start, as_rival(start, steps, capacity)) <= loads_in(steps)

  if steps.last() is some(last) {
    earlier = steps[..steps.size - 1]
    is_charged_no_more(start, earlier, capacity)

    before = things_held(start, changes_in(earlier), capacity)
    after = things_held(start, changes_in(steps), capacity)
    loaded = last.changes.map(change => change.load)
    prove every place in 0..capacity {
      held_after(start, changes_in(steps), place) == held_after(start, changes_in(earlier), place)
        or any thing in loaded { held_after(start, changes_in(steps), place) == thing }
    } by {
      was_there_or_loaded(start, changes_in(earlier), last.changes, place)
    }

    if earlier.is_empty() {
      count_within(after, x => not start.has(x), loaded, _ => true)
    } else {
      count_within(after, x => not before.has(x), loaded, _ => true)
    }
  }
}

proof fn was_there_or_loaded<Thing: Key>(
  start: [Thing?],
  done: [Change<Thing>],
  more: [Change<Thing>],
  place: Int,
) {
  claim held_after(start, done + more, place) == held_after(start, done, place)
    or any change in more { held_after(start, done + more, place) == change.load }

  if more.size > 0 {
    was_there_or_loaded(start, done, more[..more.size - 1], place)
  }
}
