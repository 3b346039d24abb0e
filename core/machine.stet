// Makes a plan by running the jobs on a model of the places. It loads a thing only when a job needs
// it, and makes room by removing whatever is needed furthest ahead, or something else if that
// spares a favorite.

import ../athand { Change, Step }
import ../lemmas/counting
import ../lemmas/fewest { is_unbeaten }
import ../lemmas/replaying
import ../lemmas/rivals
import ../lemmas/swaps { can_go, is_best_swap, next_want }
import ../rules/loads { is_fewest }
import ../rules/needs { next_need }
import ../rules/plans {
  can_be_made, changes_in, held_after, held_in, is_layout_after, is_on, loads_in, serves_each_job,
}
import ../rules/sparing {
  are_sparing, favorites_left, is_sparing, is_sparing_all_day, leaves_the_most, spares_favorites,
}
import ./lookahead { Lookahead, are_next_needs }
import ./ranking { Ranking }
import ./work { Work }

// The layout only grows as places are filled, so a huge capacity costs nothing.
type Machine<Thing: Key> {
  capacity: Size,
  layout: List<Thing?>,
  place_of: Map<Thing, Size>,
  ranking: Ranking,
  full_below: Size = 0,  // The places below this one are all filled.
}
  claim @full_below <= @layout.size <= @capacity and @ranking.due.size == @layout.size
  claim every place in 0..@full_below { @layout[place] is not none }
  claim every thing, place in @place_of { held_in(@layout, place) == thing }

// How one run through the day treats the favorites. They outlast every other thing that the job
// doesn't need, or with `ties_only`, just the things that are needed at least as far ahead.
type Policy<Thing: Key> { favorites: Set<Thing>, ties_only: Bool }

// One way through the day, and how many different favorites it leaves on.
type Run<Thing: Key> { steps: List<Step<Thing>>, favorites_left: Int }

// Returns a step for each job. Other things are given up ahead of favorites, unless that would cost
// a load or leave fewer favorites on. Then favorites only win ties, which never does either.
pub fn run<Thing: Key + Copy + Owned>(work: Work<Thing>, favorites: [Thing]) -> List<Step<Thing>> {
  claim serves_each_job(work.start, result, work.needs)
  claim can_be_made(work.start, changes_in(result), work.capacity)
  claim is_fewest(loads_in(result), work.needs, work.capacity, work.start)
  claim spares_favorites(work.start, result, work.needs, work.capacity, Set.of(favorites))
  claim leaves_the_most(work.start, result, work.needs, work.capacity, Set.of(favorites))
  claim never panics
  claim terminates

  policy = Policy { favorites: Set.of(favorites), ties_only: false }
  favorites_first = run_once(work, policy)
  if policy.favorites.is_empty() { return favorites_first.steps }
  ties_only = run_once(work, Policy { ..policy, ties_only: true })
  is_as_good = count_loads(favorites_first.steps) <= count_loads(ties_only.steps)
    and favorites_first.favorites_left >= ties_only.favorites_left

  if is_as_good { favorites_first.steps } else { ties_only.steps }
}

// Unlike `load_count`, this can't overflow, so planning is still proved not to panic.
fn count_loads<Thing: Key>(steps: [Step<Thing>]) -> i128 {
  claim result == loads_in(steps)

  steps.sum(step => i128(step.changes.size))
}

fn run_once<Thing: Key + Copy + Owned>(work: Work<Thing>, policy: Policy<Thing>) -> Run<Thing> {
  claim serves_each_job(work.start, result.steps, work.needs)
  claim can_be_made(work.start, changes_in(result.steps), work.capacity)
  claim if policy.puts_furthest_first() {
    is_fewest(loads_in(result.steps), work.needs, work.capacity, work.start)
  }

  claim if policy.puts_furthest_first() {
    leaves_the_most(work.start, result.steps, work.needs, work.capacity, policy.favorites)
  }

  claim policy.is_kept_by(work, result.steps)
  claim result.favorites_left
    == favorites_left(work.start, result.steps, work.capacity, policy.favorites)
  claim never panics
  claim terminates

  ahead = Lookahead.new(work.needs)
  var machine = Machine.new(work, policy, ahead.first), steps = List<Step<Thing>>()
  proof fewest.at_start(work, policy.favorites, machine.place_of)
  for job in 0..work.needs.size {
    // The machine shows where the steps so far lead, and those keep each of the claims above.
    invariant steps.size == job and machine.is_on_course(work, policy, steps, [])
    invariant serves_each_job(work.start, steps, work.needs[..job])
    invariant policy.is_kept_by(work, steps)

    step = machine.prepare_next_job(work, policy, steps)
    proof if policy.puts_furthest_first() {
      loads = loads_in(steps) + step.changes.size
      fewest.after_job(work, policy.favorites, job, machine.place_of, loads)
    }

    machine.finish(work, policy, job, step.places, ahead.next[job])
    steps.push(step)
  }

  proof day_ends_well(machine, work, policy, steps)
  Run { steps, favorites_left: policy.favorites.keys().count(thing => machine.place_of.has(thing)) }
}

// If several places start with the same thing, jobs use the first. The rest are never needed, and
// aren't favorites.
fn Machine.new<Thing: Key + Copy + Owned>(
  work: Work<Thing>,
  policy: Policy<Thing>,
  first_need: Map<Thing, Size>,
) -> Machine<Thing> {
  proved require every thing: Thing {
    (first_need.get(thing) else work.needs.size) == next_need(work.needs, 0, thing)
  }

  claim result.layout == work.start and result.is_at(work, policy, 0)
  claim every thing: Thing { result.place_of.has(thing) == work.start.has(thing) }

  never_again = Size(work.needs.size)
  var place_of = Map<Thing, Size>(), due = List.filled(work.start.size, never_again)
  var is_favorite = List.filled(work.start.size, false)
  for place, held in work.start {
    invariant is_ranked(work.start, place_of, due, work.needs, 0)

    if held is some(thing) and not place_of.has(thing) {
      place_of[thing] = place
      due[place] = first_need.get(thing) else never_again
      is_favorite[place] = policy.favorites.has(thing)
    }
  }

  ranking = Ranking.new(due, is_favorite)
  Machine { capacity: work.capacity, layout: work.start, place_of, ranking }
}

// Loads whatever is missing for the job that comes after these steps, and returns that job's step.
// It's inline because a call for each job makes a plan of many small jobs a few percent slower.
inline fn Machine.prepare_next_job<Thing: Key + Copy + Owned>(
  edit self,
  work: Work<Thing>,
  policy: Policy<Thing>,
  steps: [Step<Thing>],
) -> Step<Thing> {
  proved require steps.size < work.needs.size and @is_on_course(work, policy, steps, [])
  claim @is_on_course(work, policy, steps, result.changes)
  claim @holds(work.needs[steps.size], result.places)

  job = steps.size
  things = work.needs[job]
  var changes = List<Change<Thing>>(), places = List<Size>()
  places.reserve(things.size)
  for at, thing in things {
    // Each load keeps the machine on course, and the job's earlier needs stay where they are.
    invariant @is_on_course(work, policy, steps, changes) and @holds(things[..at], places)

    if @place_of.get(thing) is some(place) {
      places.push(place)
      continue
    }

    spec before = self
    change = @load(work, policy, job, thing)
    proof load_stays_on_course(before, self, work, policy, steps, changes, change)
    places.push(change.place)
    changes.push(change)
  }

  Step { changes, places }
}

// Loads one of a job's needs that's missing.
fn Machine.load<Thing: Key + Copy + Owned>(
  edit self,
  work: Work<Thing>,
  policy: Policy<Thing>,
  job: Size,
  thing: Thing,
) -> Change<Thing> {
  proved require job < work.needs.size and @is_at(work, policy, job)
  proved require work.needs[job].has(thing) and not @place_of.has(thing)
  claim @is_at(work, policy, job)
  claim @is_after_good_change(old self, work, policy, job, result)
  claim result.load == thing and @place_of.get(thing) == result.place
  claim every other in work.needs[job] {
    if (old @place_of).get(other) is some(place) { @place_of.get(other) == place }
  }

  proof swaps.keeps_the_jobs_needs(work, policy.favorites, job, @place_of, thing)

  // The job fits and needs something, so there's at least one place.
  proof counting.subset_is_no_larger([thing], SpecSet.of(work.needs[job]).keys())
  place = @choose_place(policy, job)
  proof if held_in(@layout, place) is some(held) and @place_of.get(held) == place {
    if policy.puts_furthest_first() or work.needs[job].has(held) {
      furthest_can_go(self, work, policy, job, held)
    }
  }

  proof if held_in(@layout, place) is some(held) {
    choice_is_sparing(self, work, policy, job, Change { place, remove: held, load: thing })
  }

  is_favorite = policy.favorites.has(thing)
  if place == @layout.size {
    @layout.push(none)
    @ranking.push(job, is_favorite)
  } else {
    @ranking.set(place, job, is_favorite)
  }

  remove = replace(edit @layout[place], some(thing))
  if remove is some(removed) and @place_of.swap_remove(removed) is some(first) and first != place {
    @place_of[removed] = first  // It was only a spare. Those are rare, so this saves a lookup.
  }

  // Nothing else is now recorded in this place, and the other places haven't changed.
  prove every other, at in @place_of { at != place and held_in(@layout, at) == other }
  @place_of[thing] = place
  Change { place, remove, load: thing }
}

// Returns the lowest empty place if there is one. Otherwise it takes the favorite that's needed
// furthest ahead, and the other thing that is, and the policy says which of the two goes. That's
// never one of the current job's needs, since those are due sooner than anything else.
fn Machine.choose_place(edit self, policy: Policy<Thing>, job: Size) -> Size {
  proved require @capacity > 0
  claim @capacity == old @capacity and @ranking.due == old @ranking.due
  claim @ranking.is_favorite == old @ranking.is_favorite
  claim identical(@layout, old @layout) and identical(@place_of, old @place_of)
  claim result < @capacity and result <= @layout.size
  claim held_in(@layout, result) is none or @is_first_to_go(result, policy, job)

  while @full_below < @layout.size and @layout[@full_below] is not none { @full_below += 1 }
  if @full_below < @capacity { return @full_below }

  match (@ranking.furthest(is_favorite: false), @ranking.furthest(is_favorite: true)) {
    (some(other), some(favorite)) => {
      favorite_goes = policy.gives_up_favorite(@ranking.due[favorite], @ranking.due[other], job)
      if favorite_goes { favorite } else { other }
    }
    (some(place), none) | (none, some(place)) => place
    (none, none) => panic("there's a place")
  }
}

// Whether a favorite goes in place of another thing, given the next job that needs each. When
// favorites come first, it only does if the current job needs the other thing. When they only win
// ties, it does whenever it's needed further ahead.
fn Policy.gives_up_favorite(self, favorite_due: Size, other_due: Size, job: Size) -> Bool {
  if @ties_only { favorite_due > other_due } else { other_due <= job }
}

// Ranks the places of a job's needs by when they're needed next.
fn Machine.finish(
  edit self,
  work: Work<Thing>,
  policy: Policy<Thing>,
  job: Size,
  places: [Size],
  next: [Size],
) {
  proved require are_next_needs(work.needs, job, next) and @is_at(work, policy, job)
  proved require @holds(work.needs[job], places)
  claim @is_at(work, policy, job + 1)
  claim identical(@layout, old @layout) and identical(@place_of, old @place_of)

  for at, place in places {
    invariant @ranking.due.size == @layout.size and @ranking.is_favorite == old @ranking.is_favorite
    invariant every i in 0..at { @ranking.due[places[i]] == next[i] }
    invariant every other, due in @ranking.due {
      places.has(other) or due == (old @ranking.due)[other]
    }

    @ranking.set(place, next[at], @ranking.is_favorite[place])
  }
}

// The rest is only for the proofs.

// Whether what's needed furthest ahead always goes first, which is what makes the fewest loads.
spec fn Policy.puts_furthest_first(self) -> Bool { @ties_only or @favorites.is_empty() }

// Whether each of these steps gave up what the policy says goes first.
spec fn Policy.is_kept_by(self, work: Work<Thing>, steps: [Step<Thing>]) -> Bool {
  is_sparing_all_day(work.start, steps, work.needs, work.capacity, @favorites, @ties_only)
}

// Whether the machine shows where these steps lead, followed by some of the next job's changes.
// Those changes have to keep the policy, and if that puts the furthest first, no rival is ahead.
spec fn Machine.is_on_course<Thing: Key + Copy>(
  self,
  work: Work<Thing>,
  policy: Policy<Thing>,
  steps: [Step<Thing>],
  changes: [Change<Thing>],
) -> Bool {
  job = steps.size
  done = changes_in(steps)
  Policy { favorites, ties_only } = policy
  job <= work.needs.size
    and @is_at(work, policy, job)
    and @is_reached_by(work.start, done + changes)
    and are_sparing(work.start, done, changes, work.needs, job, work.capacity, favorites, ties_only)
    and if policy.puts_furthest_first() {
      is_unbeaten(work, favorites, job, @place_of, loads_in(steps) + changes.size)
    }
}

// Whether just this change has been made since `before`, and it gave up what was first to go.
spec fn Machine.is_after_good_change(
  self,
  before: Machine<Thing>,
  work: Work<Thing>,
  policy: Policy<Thing>,
  job: Size,
  change: Change<Thing>,
) -> Bool {
  Policy { favorites, ties_only } = policy
  change.place < @capacity
    and change.remove == held_in(before.layout, change.place)
    and held_in(@layout, change.place) == change.load
    and (every other: Size {
      other == change.place or held_in(@layout, other) == held_in(before.layout, other)
    })
    and is_sparing(before.layout, [], change, work.needs, job, work.capacity, favorites, ties_only)
    and if policy.puts_furthest_first() {
      is_best_swap(work, favorites, job, before.place_of, @place_of, change)
    }
}

spec fn Machine.holds(self, things: [Thing], places: [Size]) -> Bool {
  places.size == things.size and every i, thing in things { @place_of.get(thing) == places[i] }
}

// Whether the layout is what these changes lead to, and they can all be made.
spec fn Machine.is_reached_by(self, start: [Thing?], changes: [Change<Thing>]) -> Bool {
  can_be_made(start, changes, @capacity) and is_layout_after(@layout, start, changes)
}

spec fn Machine.is_at(self, work: Work<Thing>, policy: Policy<Thing>, job: Size) -> Bool {
  @capacity == work.capacity
    and is_ranked(@layout, @place_of, @ranking.due, work.needs, job)
    and is_marked(@layout, @place_of, @ranking.is_favorite, policy.favorites)
    and every held in @layout {
      // A spare only outlasts the first copy if its thing is never needed again, and is no
      // favorite.
      if held is some(thing) {
        @place_of.has(thing)
          or (next_need(work.needs, job, thing) == work.needs.size
            and not policy.favorites.has(thing))
      }
    }
}

// Whether each filled place is due when its thing is next needed, or never if that's a spare.
spec fn is_ranked<Thing: Key>(
  layout: [Thing?],
  place_of: Map<Thing, Size>,
  due: [Size],
  needs: [List<Thing>],
  job: Size,
) -> Bool {
  due.size == layout.size and every place, held in layout {
    if held is some(thing) {
      due[place]
        == if place_of.get(thing) == place { next_need(needs, job, thing) } else { needs.size }
    }
  }
}

// Whether the filled places that are marked are those with the first copy of a favorite.
spec fn is_marked<Thing: Key>(
  layout: [Thing?],
  place_of: Map<Thing, Size>,
  is_favorite: [Bool],
  favorites: Set<Thing>,
) -> Bool {
  is_favorite.size == layout.size and every place, held in layout {
    if held is some(thing) {
      is_favorite[place] == (favorites.has(thing) and place_of.get(thing) == place)
    }
  }
}

spec fn Machine.is_first_to_go(self, place: Size, policy: Policy<Thing>, job: Size) -> Bool {
  if place >= @capacity or @full_below < @capacity { return false }
  chosen = @ranking.due[place]
  every other, due in @ranking.due {
    if @ranking.is_favorite[other] == @ranking.is_favorite[place] {
      due <= chosen
    } else if @ranking.is_favorite[other] {
      if policy.ties_only { due <= chosen } else { job < chosen }
    } else {
      if policy.ties_only { due < chosen } else { due <= job }
    }
  }
}

spec fn Machine.is_full_and_furthest(self, place: Size) -> Bool {
  place < @capacity
    and @full_below == @capacity
    and every due in @ranking.due { due <= @ranking.due[place] }
}

// If even the furthest thing is wanted again, there are no spares, so each place has a different
// one.
proof fn furthest_can_go<Thing: Key + Copy>(
  machine: Machine<Thing>,
  work: Work<Thing>,
  policy: Policy<Thing>,
  job: Size,
  thing: Thing,
) {
  require machine.is_at(work, policy, job)
  require machine.place_of.get(thing) is some(place) and machine.is_full_and_furthest(place)
  require not policy.favorites.has(thing) or every place, due in machine.ranking.due {
    machine.ranking.is_favorite[place] or due < work.needs.size
  }

  claim can_go(work, policy.favorites, job, machine.place_of, thing)

  if next_want(work, policy.favorites, job, thing) <= work.needs.size {
    pigeonhole(machine.layout, held => held else thing, machine.place_of.keys())
  }
}

// A spare is never due, but then its thing either has another place or is never needed again.
proof fn choice_is_sparing<Thing: Key + Copy>(
  machine: Machine<Thing>,
  work: Work<Thing>,
  policy: Policy<Thing>,
  job: Size,
  change: Change<Thing>,
) {
  require machine.is_at(work, policy, job), machine.is_first_to_go(change.place, policy, job)
  require job < work.needs.size,
    work.needs[job].has(change.load),
    not machine.place_of.has(change.load)
  require every thing in work.needs[job] { machine.place_of.get(thing) != change.place }
  require change.remove == held_in(machine.layout, change.place)
  claim is_sparing(
    machine.layout,
    [],
    change,
    work.needs,
    job,
    work.capacity,
    policy.favorites,
    policy.ties_only,
  )

  if change.remove is some(removed) and machine.place_of.get(removed) is some(first) {
    prove held_after(machine.layout, [], first) == removed
  }
}

proof fn load_stays_on_course<Thing: Key + Copy>(
  before: Machine<Thing>,
  after: Machine<Thing>,
  work: Work<Thing>,
  policy: Policy<Thing>,
  steps: [Step<Thing>],
  changes: [Change<Thing>],
  change: Change<Thing>,
) {
  require before.is_on_course(work, policy, steps, changes), after.is_at(work, policy, steps.size)
  require after.is_after_good_change(before, work, policy, steps.size, change)
  claim after.is_on_course(work, policy, steps, changes + [change])

  Policy { favorites, ties_only } = policy
  job = steps.size
  if policy.puts_furthest_first() {
    loads = loads_in(steps) + changes.size
    fewest.after_swap(work, favorites, job, before.place_of, loads, after.place_of, change)
  }

  replaying.stays_sparing(
    before.layout,
    work.start,
    changes_in(steps),
    changes,
    change,
    work.needs,
    job,
    work.capacity,
    favorites,
    ties_only,
  )
}

// After the last job, the machine shows which favorites are on, and no rival does better.
proof fn day_ends_well<Thing: Key + Copy>(
  machine: Machine<Thing>,
  work: Work<Thing>,
  policy: Policy<Thing>,
  steps: [Step<Thing>],
) {
  require steps.size == work.needs.size, machine.is_on_course(work, policy, steps, [])
  claim policy.favorites.keys().count(thing => machine.place_of.has(thing))
    == favorites_left(work.start, steps, work.capacity, policy.favorites)
  claim if policy.puts_furthest_first() {
    leaves_the_most(work.start, steps, work.needs, work.capacity, policy.favorites)
  }

  count_same(
    policy.favorites.keys(),
    thing => machine.place_of.has(thing),
    thing => is_on(work.start, changes_in(steps), work.capacity, thing),
  )
  if policy.puts_furthest_first() {
    rivals.leave_no_more(work.start, steps, work.needs, work.capacity, policy.favorites)
  }
}
