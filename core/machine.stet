// Makes a plan by running the jobs on a model of the places. It loads a thing only when a job needs
// it, and makes room by removing whatever is needed furthest ahead.

import ../athand { Change, Step }
import ../lemmas/counting
import ../lemmas/fewest { is_unbeaten }
import ../lemmas/swaps { can_go, is_best_swap }
import ../rules {
  can_be_made, changes_in, fits, held_after, held_in, is_fewest, loads_in, next_need,
  serves_each_job,
}
import ./lookahead { Lookahead, are_next_needs }
import ./ranking { Ranking }

// The layout only grows as places are filled, so a huge capacity costs nothing.
type Machine<Thing: Key> {
  capacity: Size,
  layout: List<Thing?>,
  place_of: Map<Thing, Size>,
  ranking: Ranking,
  full_below: Size = 0,  // The places below this one are all filled.
}
  claim @full_below <= @layout.size <= @capacity and @ranking.due.size == @layout.size
  claim every place in 0..@full_below { @layout[place] is not none }
  claim every thing, place in @place_of { held_in(@layout, place) == thing }

// Returns a step for each job.
pub fn run<Thing: Key + Copy + Owned>(
  needs: [List<Thing>],
  capacity: Size,
  start: [Thing?],
) -> List<Step<Thing>> {
  proved require start.size <= capacity and every things in needs { fits(things, capacity) }
  claim serves_each_job(start, result, needs)
  claim can_be_made(start, changes_in(result), capacity)
  claim is_fewest(loads_in(result), needs, capacity, start)

  ahead = Lookahead.new(needs)
  var machine = Machine.new(capacity, start, needs, ahead.first)
  var steps = List<Step<Thing>>()
  proof fewest.at_start(needs, capacity, start, machine.place_of)
  for job, things in needs {
    invariant machine.capacity == capacity and machine.is_ranked_for(needs, job)
    invariant machine.follows(start, changes_in(steps))
    invariant serves_each_job(start, steps, needs[..job])
    invariant is_unbeaten(needs, capacity, start, job, machine.place_of, loads_in(steps))

    var changes = List<Change<Thing>>()
    for at, thing in things {
      invariant machine.capacity == capacity and machine.is_ranked_for(needs, job)
      invariant machine.follows(start, changes_in(steps) + changes)
      invariant every i in 0..at { machine.place_of.has(things[i]) }
      invariant is_unbeaten(
        needs,
        capacity,
        start,
        job,
        machine.place_of,
        loads_in(steps) + changes.size,
      )

      if machine.place_of.has(thing) { continue }
      spec before = machine.place_of
      change = machine.load(needs, job, thing)
      proof fewest.after_swap(
        needs,
        capacity,
        start,
        job,
        before,
        loads_in(steps) + changes.size,
        machine.place_of,
        thing,
        change.remove,
      )
      changes.push(change)
    }

    proof fewest.after_job(
      needs,
      capacity,
      start,
      job,
      machine.place_of,
      loads_in(steps) + changes.size,
    )
    places = machine.finish(needs, job, ahead.next[job])
    steps.push(Step { changes, places })
  }

  steps
}

// If several places start with the same thing, jobs use the first, and the rest are never needed.
fn Machine.new<Thing: Key + Copy + Owned>(
  capacity: Size,
  start: [Thing?],
  needs: [List<Thing>],
  first_need: Map<Thing, Size>,
) -> Machine<Thing> {
  proved require start.size <= capacity
  proved require every thing: Thing {
    (first_need.get(thing) else needs.size) == next_need(needs, 0, thing)
  }

  claim result.capacity == capacity and result.layout == start and result.is_ranked_for(needs, 0)
  claim every thing: Thing { result.place_of.has(thing) == start.has(thing) }

  var place_of = Map<Thing, Size>(), due = List.filled(start.size, Size(needs.size))
  for place, held in start {
    invariant due.size == start.size
    invariant every thing: Thing { place_of.has(thing) == start[..place].has(thing) }
    invariant every thing, home in place_of { home < place and start[home] == thing }
    invariant is_ranked(start, place_of, due, needs, 0)

    if held is some(thing) and not place_of.has(thing) {
      place_of[thing] = place
      due[place] = first_need.get(thing) else needs.size
    }
  }

  Machine { capacity, layout: copy start, place_of, ranking: Ranking.new(due) }
}

// Loads one of a job's needs that's missing.
fn Machine.load<Thing: Key + Copy + Owned>(
  edit self,
  needs: [List<Thing>],
  job: Size,
  thing: Thing,
) -> Change<Thing> {
  proved require job < needs.size and fits(needs[job], @capacity) and @is_ranked_for(needs, job)
  proved require needs[job].has(thing) and not @place_of.has(thing)
  claim @capacity == old @capacity and @is_ranked_for(needs, job)
  claim result.place < @capacity and result.remove == held_in(old @layout, result.place)
  claim every place: Size {
    held_in(@layout, place)
      == if place == result.place { some(result.load) } else { held_in(old @layout, place) }
  }

  claim is_best_swap(needs, job, @capacity, old @place_of, @place_of, thing, result.remove)
  claim every other in needs[job] {
    if (old @place_of).has(other) { @place_of.has(other) }
  }

  proof swaps.keeps_the_jobs_needs(needs, job, @capacity, @place_of, thing)
  proof counting.subset_is_no_larger([thing], SpecSet.of(needs[job]).keys())
  place = @choose_place()
  proof if @layout.size > place and @layout[place] is some(held) and @place_of.get(held) == place {
    furthest_can_go(self, needs, job, held)
  }

  if place == @layout.size {
    @layout.push(none)
    @ranking.push(job)
  } else {
    @ranking.set(place, job)
  }

  remove = replace(edit @layout[place], some(thing))
  if remove is some(removed) and @place_of.get(removed) == place {
    _ = @place_of.swap_remove(removed)
  }

  @place_of[thing] = place
  Change { place, remove, load: thing }
}

// Returns the lowest empty place, or else the one whose thing is needed furthest ahead. That's
// never one of the current job's needs, since those are due sooner than anything else.
fn Machine.choose_place(edit self) -> Size {
  proved require @capacity > 0
  claim @capacity == old @capacity and @ranking.due == old @ranking.due
  claim identical(@layout, old @layout) and identical(@place_of, old @place_of)
  claim result < @capacity and result <= @layout.size
  claim held_in(@layout, result) is none or @is_full_and_furthest(result)

  while @full_below < @layout.size and @layout[@full_below] is not none { @full_below += 1 }
  if @full_below < @capacity { @full_below } else { @ranking.furthest() }
}

// Returns where each of a job's needs is, and ranks those places by when they're needed next.
fn Machine.finish(edit self, needs: [List<Thing>], job: Size, next: [Size]) -> List<Size> {
  proved require are_next_needs(needs, job, next) and @is_ranked_for(needs, job)
  proved require every thing in needs[job] { @place_of.has(thing) }
  claim @capacity == old @capacity and @is_ranked_for(needs, job + 1)
  claim identical(@layout, old @layout) and identical(@place_of, old @place_of)
  claim result.size == needs[job].size
  claim every i, thing in needs[job] { held_in(@layout, result[i]) == thing }

  places = needs[job].map(thing => @place_of[thing])
  for at, place in places {
    invariant @ranking.due.size == @layout.size
    invariant every i in 0..at { @ranking.due[places[i]] == next[i] }
    invariant every other, due in @ranking.due {
      places.has(other) or due == (old @ranking.due)[other]
    }

    @ranking.set(place, next[at])
  }

  places
}

// The rest is only for the proofs.

// Whether the layout is what these changes lead to, and they can all be made.
spec fn Machine.follows(self, start: [Thing?], changes: [Change<Thing>]) -> Bool {
  can_be_made(start, changes, @capacity)
    and every place: Size { held_in(@layout, place) == held_after(start, changes, place) }
}

spec fn Machine.is_ranked_for(self, needs: [List<Thing>], job: Size) -> Bool {
  is_ranked(@layout, @place_of, @ranking.due, needs, job)
}

// Whether each filled place is due when its thing is next needed, or never if that's a spare.
spec fn is_ranked<Thing: Key>(
  layout: [Thing?],
  place_of: Map<Thing, Size>,
  due: [Size],
  needs: [List<Thing>],
  job: Size,
) -> Bool {
  due.size == layout.size and every place, held in layout {
    if held is some(thing) {
      due[place]
        == if place_of.get(thing) == place { next_need(needs, job, thing) } else { needs.size }
    }
  }
}

spec fn Machine.is_full_and_furthest(self, place: Size) -> Bool {
  place < @capacity
    and @full_below == @capacity
    and every due in @ranking.due { due <= @ranking.due[place] }
}

// If even the furthest thing is needed again, there are no spares, so each place has a different
// one.
proof fn furthest_can_go<Thing: Key + Copy>(
  machine: Machine<Thing>,
  needs: [List<Thing>],
  job: Size,
  thing: Thing,
) {
  require machine.is_ranked_for(needs, job)
  require machine.place_of.get(thing) is some(place) and machine.is_full_and_furthest(place)
  claim can_go(needs, job, machine.capacity, machine.place_of, thing)

  if next_need(needs, job, thing) < needs.size {
    prove every place, held in machine.layout {
      held is some(x) and machine.place_of.get(x) == place
    }

    pigeonhole(machine.layout, held => held else thing, machine.place_of.keys())
  }
}
