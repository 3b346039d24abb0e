// Makes a plan by running the jobs on a model of the places. It loads a thing only when a job needs
// it, and makes room by removing whatever is needed furthest ahead, or something else if that
// spares a favorite.

import ../athand { Change, Step }
import ../lemmas/counting
import ../lemmas/fewest { is_unbeaten }
import ../lemmas/replaying
import ../lemmas/rivals
import ../lemmas/swaps { can_go, is_best_swap, next_want }
import ../rules/loads { is_fewest }
import ../rules/needs { next_need }
import ../rules/plans {
  can_be_made, changes_in, held_after, held_in, is_layout_after, is_on, loads_in, serves_each_job,
}
import ../rules/sparing {
  are_sparing, favorites_left, is_sparing, is_sparing_all_day, leaves_the_most, spares_favorites,
}
import ./lookahead { Lookahead, are_next_needs }
import ./ranking { Ranking }
import ./work { Work }

// The layout only grows as places are filled, so a huge capacity costs nothing.
type Machine<Thing: Key> {
  capacity: Size,
  layout: List<Thing?>,
  place_of: Map<Thing, Size>,
  ranking: Ranking,
  full_below: Size = 0,  // The places below this one are all filled.
}
  claim @full_below <= @layout.size <= @capacity and @ranking.due.size == @layout.size
  claim every place in 0..@full_below { @layout[place] is not none }
  claim every thing, place in @place_of { held_in(@layout, place) == thing }

// One way through the day, and how many different favorites it leaves on.
type Run<Thing: Key> { steps: List<Step<Thing>>, favorites_left: Int }

// Returns a step for each job. Other things are given up ahead of favorites, unless that would cost
// a load or leave fewer favorites on. Then favorites only win ties, which never does either.
pub fn run<Thing: Key + Copy + Owned>(work: Work<Thing>, favorites: [Thing]) -> List<Step<Thing>> {
  claim serves_each_job(work.start, result, work.needs)
  claim can_be_made(work.start, changes_in(result), work.capacity)
  claim is_fewest(loads_in(result), work.needs, work.capacity, work.start)
  claim spares_favorites(work.start, result, work.needs, work.capacity, Set.of(favorites))
  claim leaves_the_most(work.start, result, work.needs, work.capacity, Set.of(favorites))
  claim never panics
  claim terminates

  named = Set.of(favorites)
  favoring = run_once(work, named, ties_only: false)
  if named.is_empty() { return favoring.steps }
  cheapest = run_once(work, named, ties_only: true)
  is_as_good = count_loads(favoring.steps) <= count_loads(cheapest.steps)
    and favoring.favorites_left >= cheapest.favorites_left

  if is_as_good { favoring.steps } else { cheapest.steps }
}

// Unlike `load_count`, this can't overflow, so planning is still proved not to panic.
fn count_loads<Thing: Key>(steps: [Step<Thing>]) -> i128 {
  claim result == loads_in(steps)

  steps.sum(step => i128(step.changes.size))
}

fn run_once<Thing: Key + Copy + Owned>(
  work: Work<Thing>,
  favorites: Set<Thing>,
  ties_only: Bool,
) -> Run<Thing> {
  spec furthest_goes_first = ties_only or favorites.is_empty()

  claim serves_each_job(work.start, result.steps, work.needs)
  claim can_be_made(work.start, changes_in(result.steps), work.capacity)
  claim if furthest_goes_first {
    is_fewest(loads_in(result.steps), work.needs, work.capacity, work.start)
  }

  claim if furthest_goes_first {
    leaves_the_most(work.start, result.steps, work.needs, work.capacity, favorites)
  }

  claim is_sparing_all_day(
    work.start, result.steps, work.needs, work.capacity, favorites, ties_only,
  )
  claim result.favorites_left == favorites_left(work.start, result.steps, work.capacity, favorites)
  claim never panics
  claim terminates

  ahead = Lookahead.new(work.needs)
  var machine = Machine.new(work, favorites, ahead.first), steps = List<Step<Thing>>()
  proof fewest.at_start(work, favorites, machine.place_of)
  for job, things in work.needs {
    // The machine shows where the steps so far lead, and those keep each of the claims above.
    invariant machine.is_at(work, favorites, job)
      and machine.is_reached_by(work.start, changes_in(steps))
    invariant serves_each_job(work.start, steps, work.needs[..job])
    invariant if furthest_goes_first {
      is_unbeaten(work, favorites, job, machine.place_of, loads_in(steps))
    }

    // Whether or not that makes the fewest loads, each step gave up what was first to go.
    invariant is_sparing_all_day(work.start, steps, work.needs, work.capacity, favorites, ties_only)

    var changes = List<Change<Thing>>(), places = List<Size>()
    places.reserve(things.size)
    for at, thing in things {
      spec loads = loads_in(steps) + changes.size

      // The same holds partway through a job, and the needs that it has loaded stay loaded.
      invariant machine.is_at(work, favorites, job)
      invariant machine.is_reached_by(work.start, changes_in(steps) + changes)
      invariant places.size == at
      invariant every i in 0..at { machine.place_of.get(things[i]) == places[i] }
      invariant if furthest_goes_first {
        is_unbeaten(work, favorites, job, machine.place_of, loads)
      }

      // Each of this job's changes so far gave up what was first to go.
      invariant are_sparing(
        work.start,
        changes_in(steps),
        changes,
        work.needs,
        job,
        work.capacity,
        favorites,
        ties_only,
      )

      if machine.place_of.get(thing) is some(place) {
        places.push(place)
        continue
      }

      spec before = machine.place_of
      spec layout = machine.layout
      change = machine.load(work, favorites, ties_only, job, thing)
      proof if furthest_goes_first {
        fewest.after_swap(work, favorites, job, before, loads, machine.place_of, change)
      }

      proof replaying.stays_sparing(
        layout,
        work.start,
        changes_in(steps),
        changes,
        change,
        work.needs,
        job,
        work.capacity,
        favorites,
        ties_only,
      )
      places.push(change.place)
      changes.push(change)
    }

    proof if furthest_goes_first {
      fewest.after_job(work, favorites, job, machine.place_of, loads_in(steps) + changes.size)
    }

    machine.finish(work, favorites, job, places, ahead.next[job])
    steps.push(Step { changes, places })
  }

  proof count_same(
    favorites.keys(),
    thing => machine.place_of.has(thing),
    thing => is_on(work.start, changes_in(steps), work.capacity, thing),
  )
  proof if furthest_goes_first {
    rivals.leave_no_more(work.start, steps, work.needs, work.capacity, favorites)
  }

  Run { steps, favorites_left: favorites.keys().count(thing => machine.place_of.has(thing)) }
}

// If several places start with the same thing, jobs use the first. The rest are never needed, and
// aren't favorites.
fn Machine.new<Thing: Key + Copy + Owned>(
  work: Work<Thing>,
  favorites: Set<Thing>,
  first_need: Map<Thing, Size>,
) -> Machine<Thing> {
  proved require every thing: Thing {
    (first_need.get(thing) else work.needs.size) == next_need(work.needs, 0, thing)
  }

  claim result.layout == work.start and result.is_at(work, favorites, 0)
  claim every thing: Thing { result.place_of.has(thing) == work.start.has(thing) }

  never_again = Size(work.needs.size)
  var place_of = Map<Thing, Size>(), due = List.filled(work.start.size, never_again)
  var is_favorite = List.filled(work.start.size, false)
  for place, held in work.start {
    invariant is_ranked(work.start, place_of, due, work.needs, 0)

    if held is some(thing) and not place_of.has(thing) {
      place_of[thing] = place
      due[place] = first_need.get(thing) else never_again
      is_favorite[place] = favorites.has(thing)
    }
  }

  ranking = Ranking.new(due, is_favorite)
  Machine { capacity: work.capacity, layout: work.start, place_of, ranking }
}

// Loads one of a job's needs that's missing.
fn Machine.load<Thing: Key + Copy + Owned>(
  edit self,
  work: Work<Thing>,
  favorites: Set<Thing>,
  ties_only: Bool,
  job: Size,
  thing: Thing,
) -> Change<Thing> {
  proved require job < work.needs.size and @is_at(work, favorites, job)
  proved require work.needs[job].has(thing) and not @place_of.has(thing)
  claim @is_at(work, favorites, job)
  claim if ties_only or favorites.is_empty() {
    is_best_swap(work, favorites, job, old @place_of, @place_of, result)
  }

  claim result.place < @capacity and result.remove == held_in(old @layout, result.place)
  claim is_sparing(old @layout, [], result, work.needs, job, work.capacity, favorites, ties_only)
  claim result.load == thing and @place_of.get(thing) == result.place
  claim every other: Size {
    other == result.place or held_in(@layout, other) == held_in(old @layout, other)
  }

  claim every other in work.needs[job] {
    if (old @place_of).get(other) is some(place) { @place_of.get(other) == place }
  }

  proof swaps.keeps_the_jobs_needs(work, favorites, job, @place_of, thing)

  // The job fits and needs something, so there's at least one place.
  proof counting.subset_is_no_larger([thing], SpecSet.of(work.needs[job]).keys())
  place = @choose_place(job, ties_only)
  proof if held_in(@layout, place) is some(held) and @place_of.get(held) == place {
    if ties_only or favorites.is_empty() or work.needs[job].has(held) {
      furthest_can_go(self, work, favorites, job, held)
    }
  }

  proof if held_in(@layout, place) is some(held) {
    choice_is_sparing(self, work, favorites, ties_only, job, Change {
      place,
      remove: held,
      load: thing,
    })
  }

  is_favorite = favorites.has(thing)
  if place == @layout.size {
    @layout.push(none)
    @ranking.push(job, is_favorite)
  } else {
    @ranking.set(place, job, is_favorite)
  }

  remove = replace(edit @layout[place], some(thing))
  if remove is some(removed) and @place_of.swap_remove(removed) is some(first) and first != place {
    @place_of[removed] = first  // It was only a spare. Those are rare, so this saves a lookup.
  }

  @place_of[thing] = place
  Change { place, remove, load: thing }
}

// Returns the lowest empty place, or else the one whose thing is needed furthest ahead among the
// favorites or among the others. That's never one of the current job's needs, since those are due
// sooner than anything else.
fn Machine.choose_place(edit self, job: Size, ties_only: Bool) -> Size {
  proved require @capacity > 0
  claim @capacity == old @capacity and @ranking.due == old @ranking.due
  claim @ranking.is_favorite == old @ranking.is_favorite
  claim identical(@layout, old @layout) and identical(@place_of, old @place_of)
  claim result < @capacity and result <= @layout.size
  claim held_in(@layout, result) is none or @is_first_to_go(result, job, ties_only)

  while @full_below < @layout.size and @layout[@full_below] is not none { @full_below += 1 }
  if @full_below < @capacity { return @full_below }
  other = @ranking.furthest(is_favorite: false)
  favorite = @ranking.furthest(is_favorite: true) else return other else panic("there's a place")
  place = other else return favorite
  due = @ranking.due[place]
  spares_the_favorite = if ties_only { due >= @ranking.due[favorite] } else { due > job }
  if spares_the_favorite { place } else { favorite }
}

// Ranks the places of a job's needs by when they're needed next.
fn Machine.finish(
  edit self,
  work: Work<Thing>,
  favorites: Set<Thing>,
  job: Size,
  places: [Size],
  next: [Size],
) {
  proved require are_next_needs(work.needs, job, next) and @is_at(work, favorites, job)
  proved require places.size == next.size
  proved require every i, thing in work.needs[job] { @place_of.get(thing) == places[i] }
  claim @is_at(work, favorites, job + 1)
  claim identical(@layout, old @layout) and identical(@place_of, old @place_of)

  for at, place in places {
    invariant @ranking.due.size == @layout.size and @ranking.is_favorite == old @ranking.is_favorite
    invariant every i in 0..at { @ranking.due[places[i]] == next[i] }
    invariant every other, due in @ranking.due {
      places.has(other) or due == (old @ranking.due)[other]
    }

    @ranking.set(place, next[at], @ranking.is_favorite[place])
  }
}

// The rest is only for the proofs.

// Whether the layout is what these changes lead to, and they can all be made.
spec fn Machine.is_reached_by(self, start: [Thing?], changes: [Change<Thing>]) -> Bool {
  can_be_made(start, changes, @capacity) and is_layout_after(@layout, start, changes)
}

spec fn Machine.is_at(self, work: Work<Thing>, favorites: Set<Thing>, job: Size) -> Bool {
  @capacity == work.capacity
    and is_ranked(@layout, @place_of, @ranking.due, work.needs, job)
    and is_marked(@layout, @place_of, @ranking.is_favorite, favorites)
    and every held in @layout {
      // A spare only outlasts the first copy if its thing is never needed again, and is no
      // favorite.
      if held is some(thing) {
        @place_of.has(thing)
          or (next_need(work.needs, job, thing) == work.needs.size and not favorites.has(thing))
      }
    }
}

// Whether each filled place is due when its thing is next needed, or never if that's a spare.
spec fn is_ranked<Thing: Key>(
  layout: [Thing?],
  place_of: Map<Thing, Size>,
  due: [Size],
  needs: [List<Thing>],
  job: Size,
) -> Bool {
  due.size == layout.size and every place, held in layout {
    if held is some(thing) {
      due[place]
        == if place_of.get(thing) == place { next_need(needs, job, thing) } else { needs.size }
    }
  }
}

// Whether the filled places that are marked are those with the first copy of a favorite.
spec fn is_marked<Thing: Key>(
  layout: [Thing?],
  place_of: Map<Thing, Size>,
  is_favorite: [Bool],
  favorites: Set<Thing>,
) -> Bool {
  is_favorite.size == layout.size and every place, held in layout {
    if held is some(thing) {
      is_favorite[place] == (favorites.has(thing) and place_of.get(thing) == place)
    }
  }
}

spec fn Machine.is_first_to_go(self, place: Size, job: Size, ties_only: Bool) -> Bool {
  if place >= @capacity or @full_below < @capacity { return false }
  chosen = @ranking.due[place]
  every other, due in @ranking.due {
    if @ranking.is_favorite[other] == @ranking.is_favorite[place] {
      due <= chosen
    } else if @ranking.is_favorite[other] {
      if ties_only { due <= chosen } else { job < chosen }
    } else {
      if ties_only { due < chosen } else { due <= job }
    }
  }
}

spec fn Machine.is_full_and_furthest(self, place: Size) -> Bool {
  place < @capacity
    and @full_below == @capacity
    and every due in @ranking.due { due <= @ranking.due[place] }
}

// If even the furthest thing is wanted again, there are no spares, so each place has a different
// one.
proof fn furthest_can_go<Thing: Key + Copy>(
  machine: Machine<Thing>,
  work: Work<Thing>,
  favorites: Set<Thing>,
  job: Size,
  thing: Thing,
) {
  require machine.is_at(work, favorites, job)
  require machine.place_of.get(thing) is some(place) and machine.is_full_and_furthest(place)
  require not favorites.has(thing) or every place, due in machine.ranking.due {
    machine.ranking.is_favorite[place] or due < work.needs.size
  }

  claim can_go(work, favorites, job, machine.place_of, thing)

  if next_want(work, favorites, job, thing) <= work.needs.size {
    pigeonhole(machine.layout, held => held else thing, machine.place_of.keys())
  }
}

// A spare is never due, but then its thing either has another place or is never needed again.
proof fn choice_is_sparing<Thing: Key + Copy>(
  machine: Machine<Thing>,
  work: Work<Thing>,
  favorites: Set<Thing>,
  ties_only: Bool,
  job: Size,
  change: Change<Thing>,
) {
  require machine.is_at(work, favorites, job), machine.is_first_to_go(change.place, job, ties_only)
  require job < work.needs.size,
    work.needs[job].has(change.load),
    not machine.place_of.has(change.load)
  require every thing in work.needs[job] { machine.place_of.get(thing) != change.place }
  require change.remove == held_in(machine.layout, change.place)
  claim is_sparing(machine.layout, [], change, work.needs, job, work.capacity, favorites, ties_only)

  if change.remove is some(removed) and machine.place_of.get(removed) is some(first) {
    prove held_after(machine.layout, [], first) == removed
  }
}
