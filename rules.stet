// The words that the package's claims use. They're written from the spec, are never compiled, and
// call none of the planner's code.

import ./athand { Before, Change, Conflict, Refusal, Rush, Step }

// Whether a job's needs fit, if a thing that it lists twice takes one place.
pub spec fn fits<Thing: Key>(things: [Thing], capacity: Int) -> Bool {
  SpecSet.of(things).size() <= capacity
}

// Whether every place beyond the capacity is empty.
pub spec fn is_empty_beyond<Thing: Key>(layout: [Thing?], capacity: Int) -> Bool {
  every place, held in layout { place < capacity or held is none }
}

pub spec fn all_fits<Thing: Key>(needs: [List<Thing>], capacity: Int, loaded: [Thing?]) -> Bool {
  is_empty_beyond(loaded, capacity) and every things in needs { fits(things, capacity) }
}

// Whether this is the first job that doesn't fit, and needs that many different things.
pub spec fn is_first_too_big<Thing: Key>(
  needs: [List<Thing>],
  job: Int,
  needed: Int,
  capacity: Int,
) -> Bool {
  0 <= job < needs.size
    and needed == SpecSet.of(needs[job]).size()
    and needed > capacity
    and every earlier in 0..job { fits(needs[earlier], capacity) }
}

// Whether a refusal gives the first thing that's loaded beyond the capacity, or if there's none,
// the first job that doesn't fit.
pub spec fn is_the_reason<Thing: Key>(
  refusal: Refusal,
  needs: [List<Thing>],
  capacity: Int,
  loaded: [Thing?],
) -> Bool {
  match refusal {
    :no_such_place(place, limit) => {
      limit == capacity
        and capacity <= place < loaded.size
        and loaded[place] is not none
        and is_empty_beyond(loaded[..place], capacity)
    }
    :too_big(job, needed, limit) => {
      limit == capacity
        and is_empty_beyond(loaded, capacity)
        and is_first_too_big(needs, job, needed, capacity)
    }
  }
}

// The first job from `from` on that needs a thing, or the number of jobs if none does.
pub spec fn next_need<Thing: Key>(needs: [List<Thing>], from: Int, thing: Thing) -> Int {
  require from >= 0
  decreases needs.size - from
  claim min(from, needs.size) <= result <= needs.size
  claim result == needs.size or needs[result].has(thing)

  if from >= needs.size { return needs.size }
  if needs[from].has(thing) { from } else { next_need(needs, from + 1, thing) }
}

pub spec fn held_in<Thing: Key>(layout: [Thing?], place: Int) -> Thing? {
  if 0 <= place < layout.size { layout[place] } else { none }
}

// What's in a place once some changes have been made, in order.
pub spec fn held_after<Thing: Key>(
  start: [Thing?],
  changes: [Change<Thing>],
  place: Int,
) -> Thing? {
  last = changes.last() else return held_in(start, place)
  if last.place == place {
    last.load
  } else {
    held_after(start, changes[..changes.size - 1], place)
  }
}

pub spec fn is_layout_after<Thing: Key>(
  layout: [Thing?],
  start: [Thing?],
  changes: [Change<Thing>],
) -> Bool {
  every place: Size { held_in(layout, place) == held_after(start, changes, place) }
}

pub spec fn changes_in<Thing: Key>(steps: [Step<Thing>]) -> [Change<Thing>] {
  steps.flat_map(step => step.changes)
}

// Whether each change is to a place that exists, and removes exactly what's there at the time.
pub spec fn can_be_made<Thing: Key>(
  start: [Thing?],
  changes: [Change<Thing>],
  capacity: Int,
) -> Bool {
  last = changes.last() else return true
  earlier = changes[..changes.size - 1]
  last.place < capacity
    and last.remove == held_after(start, earlier, last.place)
    and can_be_made(start, earlier, capacity)
}

// Whether each of a job's needs is in the place that's given for it, once the changes are made.
pub spec fn is_ready<Thing: Key>(
  start: [Thing?],
  changes: [Change<Thing>],
  things: [Thing],
  places: [Size],
) -> Bool {
  places.size == things.size
    and every i, thing in things { held_after(start, changes, places[i]) == thing }
}

// Whether there's a step for each job, after which that job is ready.
pub spec fn serves_each_job<Thing: Key>(
  start: [Thing?],
  steps: [Step<Thing>],
  needs: [List<Thing>],
) -> Bool {
  steps.size == needs.size and every job, step in steps {
    is_ready(start, changes_in(steps[..job + 1]), needs[job], step.places)
  }
}

// Whether one thing may be given up while another stays. What's needed furthest ahead goes first,
// except that a favorite outlasts the other things that this job doesn't need. With `ties_only`, it
// just outlasts those that are needed equally far ahead.
pub spec fn may_go_first<Thing: Key>(
  removed: Thing,
  kept: Thing,
  needs: [List<Thing>],
  job: Size,
  favorites: Set<Thing>,
  ties_only: Bool,
) -> Bool {
  removed_due = next_need(needs, job, removed)
  kept_due = next_need(needs, job, kept)
  if favorites.has(removed) == favorites.has(kept) { return kept_due <= removed_due }
  if favorites.has(kept) { return not ties_only or kept_due <= removed_due }
  if ties_only { kept_due < removed_due } else { kept_due == job }
}

// Whether a change loads one of this job's needs that's missing, and only gives up what may go
// first. `earlier` has the changes that come before it. Nothing is removed while a place is empty.
// Removing a thing that another place holds too doesn't count as giving it up. While there's such a
// spare, no favorite is given up, and nor is anything that's needed again.
pub spec fn is_sparing<Thing: Key>(
  start: [Thing?],
  earlier: [Change<Thing>],
  change: Change<Thing>,
  needs: [List<Thing>],
  job: Size,
  capacity: Int,
  favorites: Set<Thing>,
  ties_only: Bool,
) -> Bool {
  if job >= needs.size or not needs[job].has(change.load) { return false }
  if any place in 0..capacity { held_after(start, earlier, place) == change.load } { return false }
  removed = change.remove else return true
  has_copy = any place in 0..capacity {
    place != change.place and held_after(start, earlier, place) == removed
  }

  is_unwanted = next_need(needs, job, removed) == needs.size and not favorites.has(removed)
  has_no_spares = every place in 0..capacity {
    every lower in 0..place {
      held_after(start, earlier, lower) != held_after(start, earlier, place)
    }
  }

  (has_copy or is_unwanted or (has_no_spares and not needs[job].has(removed)))
    and every place in 0..capacity {
      held_after(start, earlier, place) is some(kept)
        and (has_copy or may_go_first(removed, kept, needs, job, favorites, ties_only))
    }
}

// The same, of all the changes before one job.
pub spec fn are_sparing<Thing: Key>(
  start: [Thing?],
  earlier: [Change<Thing>],
  changes: [Change<Thing>],
  needs: [List<Thing>],
  job: Size,
  capacity: Int,
  favorites: Set<Thing>,
  ties_only: Bool,
) -> Bool {
  last = changes.last() else return true
  others = changes[..changes.size - 1]
  is_sparing(start, earlier + others, last, needs, job, capacity, favorites, ties_only)
    and are_sparing(start, earlier, others, needs, job, capacity, favorites, ties_only)
}

// The same, of a whole plan. With no favorites, it always gives up what's needed furthest ahead.
pub spec fn is_sparing_all_day<Thing: Key>(
  start: [Thing?],
  steps: [Step<Thing>],
  needs: [List<Thing>],
  capacity: Int,
  favorites: Set<Thing>,
  ties_only: Bool,
) -> Bool {
  last = steps.last() else return true
  earlier = steps[..steps.size - 1]
  are_sparing(
    start,
    changes_in(earlier),
    last.changes,
    needs,
    earlier.size,
    capacity,
    favorites,
    ties_only,
  ) and is_sparing_all_day(start, earlier, needs, capacity, favorites, ties_only)
}

// Whether a plan gives up other things ahead of favorites. If a plan that does so takes more loads,
// or leaves fewer favorites on, it's enough to do that in ties.
pub spec fn spares_favorites<Thing: Key + Copy>(
  start: [Thing?],
  steps: [Step<Thing>],
  needs: [List<Thing>],
  capacity: Int,
  favorites: Set<Thing>,
) -> Bool {
  left = favorites_left(start, steps, capacity, favorites)
  would_be_worse = any other: List<Step<Thing>> {
    is_workable(start, other, needs, capacity)
      and is_sparing_all_day(start, other, needs, capacity, favorites, ties_only: false)
      and (loads_in(other) > loads_in(steps)
        or favorites_left(start, other, capacity, favorites) < left)
  }

  is_sparing_all_day(start, steps, needs, capacity, favorites, ties_only: false)
    or (would_be_worse
      and is_sparing_all_day(start, steps, needs, capacity, favorites, ties_only: true))
}

// How many favorites are on once these steps are done. One that's in two places counts once.
pub spec fn favorites_left<Thing: Key + Copy>(
  start: [Thing?],
  steps: [Step<Thing>],
  capacity: Int,
  favorites: Set<Thing>,
) -> Int {
  favorites.keys().count(thing => is_on(start, changes_in(steps), capacity, thing))
}

pub spec fn is_on<Thing: Key>(
  start: [Thing?],
  changes: [Change<Thing>],
  capacity: Int,
  thing: Thing,
) -> Bool {
  any place in 0..capacity { held_after(start, changes, place) == thing }
}

// Whether leaving more favorites on than these steps do would take more loads.
pub spec fn leaves_the_most<Thing: Key + Copy>(
  start: [Thing?],
  steps: [Step<Thing>],
  needs: [List<Thing>],
  capacity: Int,
  favorites: Set<Thing>,
) -> Bool {
  every other: List<Step<Thing>> {
    if is_workable(start, other, needs, capacity) and loads_in(other) <= loads_in(steps) {
      favorites_left(start, other, capacity, favorites)
        <= favorites_left(start, steps, capacity, favorites)
    }
  }
}

pub spec fn loads_in<Thing: Key>(steps: [Step<Thing>]) -> Int { changes_in(steps).size }

// A rival is any other way to run the jobs, given as the things that it holds during each one. It
// may load early, remove what it likes, and move things between places for nothing. Unlike a list
// that code could hold, it can be of any size.
pub spec data Rival<Thing: Key> { held: List<List<Thing>> }

pub spec fn is_rival<Thing: Key>(
  rival: [List<Thing>],
  needs: [List<Thing>],
  capacity: Int,
) -> Bool {
  rival.size == needs.size and every job, held in rival {
    held.size <= capacity and every thing in needs[job] { held.has(thing) }
  }
}

// A rival makes a load for each thing that it holds during a job and didn't hold just before.
pub spec fn rival_loads<Thing: Key>(start: [Thing?], rival: [List<Thing>]) -> Int {
  last = rival.last() else return 0
  earlier = rival[..rival.size - 1]
  match earlier.last() {
    some(before) => rival_loads(start, earlier) + last.count(thing => not before.has(thing))
    none => last.count(thing => not start.has(thing))
  }
}

// Whether no way to run the jobs makes fewer loads than this.
pub spec fn is_fewest<Thing: Key>(
  loads: Int,
  needs: [List<Thing>],
  capacity: Int,
  start: [Thing?],
) -> Bool {
  every rival: Rival<Thing> {
    if is_rival(rival.held, needs, capacity) { loads <= rival_loads(start, rival.held) }
  }
}

// Whether some way to run the jobs makes no more loads than this.
pub spec fn is_enough<Thing: Key>(
  loads: Int,
  needs: [List<Thing>],
  capacity: Int,
  start: [Thing?],
) -> Bool {
  any rival: Rival<Thing> {
    is_rival(rival.held, needs, capacity) and rival_loads(start, rival.held) <= loads
  }
}

pub spec fn is_least<Thing: Key>(
  loads: Int,
  needs: [List<Thing>],
  capacity: Int,
  start: [Thing?],
) -> Bool {
  is_fewest(loads, needs, capacity, start) and is_enough(loads, needs, capacity, start)
}

// Whether a list has the least loads for 0, 1, 2 and more extra places. Each item has to be lower
// than the one before, and the last has to hold for any more places too.
pub spec fn is_table_of_loads<Thing: Key>(
  loads: [Int],
  needs: [List<Thing>],
  capacity: Int,
  start: [Thing?],
) -> Bool {
  last = loads.size - 1
  last >= 0
    and (every extra in 0..last { loads[extra] > loads[extra + 1] })
    and every places: Size {
      places < capacity or is_least(loads[min(places - capacity, last)], needs, places, start)
    }
}

// Whether an operator could follow these steps, and have every job's needs in place.
pub spec fn is_workable<Thing: Key>(
  start: [Thing?],
  steps: [Step<Thing>],
  needs: [List<Thing>],
  capacity: Int,
) -> Bool {
  is_empty_beyond(start, capacity)
    and can_be_made(start, changes_in(steps), capacity)
    and serves_each_job(start, steps, needs)
}

// The rest is about choosing an order, which is a list of positions in the caller's list of jobs.

pub spec fn as_listed(job_count: Size) -> List<Size> {
  claim result.size == job_count and every turn, job in result { job == turn }

  if job_count == 0 { [] } else { as_listed(job_count - 1) + [job_count - 1] }
}

pub spec fn runs_each_once(order: [Size], job_count: Int) -> Bool {
  order.size == job_count
    and order.all_distinct(job => job)
    and (every job in order { job < job_count })
    and every job in 0..job_count { is_among_first(order, job_count, job) }
}

pub spec fn is_among_first(order: [Size], turns: Int, job: Int) -> Bool {
  any turn in 0..min(turns, order.size) { order[turn] == job }
}

pub spec fn runs_before(order: [Size], first: Int, then: Int) -> Bool {
  any turn in 0..order.size { order[turn] == then and is_among_first(order, turn, first) }
}

pub spec fn keeps_conditions(
  order: [Size],
  job_count: Int,
  befores: [Before],
  rushes: [Rush],
) -> Bool {
  runs_each_once(order, job_count)
    and (every before in befores { runs_before(order, before.first, before.then) })
    and every rush in rushes { is_among_first(order, rush.within, rush.job) }
}

pub spec fn can_be_kept(job_count: Int, befores: [Before], rushes: [Rush]) -> Bool {
  any order: List<Size> { keeps_conditions(order, job_count, befores, rushes) }
}

pub spec fn are_all_known(job_count: Int, befores: [Before], rushes: [Rush]) -> Bool {
  (every before in befores {
    0 <= before.first < job_count and 0 <= before.then < job_count
  }) and every rush in rushes { 0 <= rush.job < job_count }
}

// Whether this is the first number that isn't a job, looking through the befores and then the
// rushes.
pub spec fn is_first_unknown(job: Int, job_count: Int, befores: [Before], rushes: [Rush]) -> Bool {
  in_a_before = any at, before in befores {
    are_all_known(job_count, befores[..at], [])
      and job == if 0 <= before.first < job_count { before.then } else { before.first }
  }

  in_a_rush = any at, rush in rushes {
    are_all_known(job_count, befores, rushes[..at]) and job == rush.job
  }

  not (0 <= job < job_count) and (in_a_before or in_a_rush)
}

pub spec fn has_before(befores: [Before], first: Int, then: Int) -> Bool {
  any before in befores { before.first == first and before.then == then }
}

// Whether these are the jobs of a circle, each once, from the lowest on.
pub spec fn is_circle(jobs: [Size], befores: [Before]) -> Bool {
  jobs.size > 0
    and jobs.all_distinct(job => job)
    and (every job in jobs { jobs[0] <= job })
    and (every at in 1..jobs.size { has_before(befores, jobs[at - 1], jobs[at]) })
    and has_before(befores, jobs[jobs.size - 1], jobs[0])
}

// Whether some jobs include each one with a rush of `within` or less, and each that has to run
// before one of them.
pub spec fn covers_rushes(jobs: [Size], within: Int, befores: [Before], rushes: [Rush]) -> Bool {
  (every rush in rushes {
    rush.within > within or is_among_first(jobs, jobs.size, rush.job)
  })
    and every before in befores {
      if is_among_first(jobs, jobs.size, before.then) {
        is_among_first(jobs, jobs.size, before.first)
      }
    }
}

// A job is due if there's no way to cover the rushes without it.
pub spec fn is_due(job: Int, within: Int, befores: [Before], rushes: [Rush]) -> Bool {
  every jobs: List<Size> {
    if covers_rushes(jobs, within, befores, rushes) { is_among_first(jobs, jobs.size, job) }
  }
}

// Whether these are all the jobs that are due, lowest first, and no smaller number of turns has too
// many due.
pub spec fn is_first_overload(
  within: Int,
  jobs: [Size],
  befores: [Before],
  rushes: [Rush],
) -> Bool {
  jobs.size > within
    and (every at in 1..jobs.size { jobs[at - 1] < jobs[at] })
    and (every job in jobs { is_due(job, within, befores, rushes) })
    and covers_rushes(jobs, within, befores, rushes)
    and every fewer in 0..within { has_enough_turns(fewer, befores, rushes) }
}

// Whether no more than `within` jobs are due within that many turns.
pub spec fn has_enough_turns(within: Int, befores: [Before], rushes: [Rush]) -> Bool {
  any jobs: List<Size> {
    jobs.size <= within and covers_rushes(jobs, within, befores, rushes)
  }
}

// Whether a conflict is the first that applies, and has the right details.
pub spec fn is_the_conflict(
  conflict: Conflict,
  job_count: Int,
  befores: [Before],
  rushes: [Rush],
) -> Bool {
  match conflict {
    :no_such_job(job) => is_first_unknown(job, job_count, befores, rushes)
    :circle(jobs) => are_all_known(job_count, befores, rushes) and is_circle(jobs, befores)
    :too_many_due(within, jobs) => {
      are_all_known(job_count, befores, rushes)
        and can_be_kept(job_count, befores, [])
        and is_first_overload(within, jobs, befores, rushes)
    }
  }
}

// Whether each job has a number, and jobs that share a thing have the same one.
pub spec fn splits_no_family<Thing: Key>(numbers: [Size], needs: [List<Thing>]) -> Bool {
  numbers.size == needs.size and every one, things in needs {
    every other, others in needs {
      every thing in things { not others.has(thing) or numbers[one] == numbers[other] }
    }
  }
}

// Whether two jobs are the same, or share a thing, directly or through other jobs.
pub spec fn are_family<Thing: Key>(needs: [List<Thing>], one: Int, other: Int) -> Bool {
  0 <= one < needs.size and 0 <= other < needs.size and every numbers: List<Size> {
    if splits_no_family(numbers, needs) { numbers[one] == numbers[other] }
  }
}

// Whether each family has a number of its own.
pub spec fn names_families<Thing: Key>(numbers: [Size], needs: [List<Thing>]) -> Bool {
  splits_no_family(numbers, needs) and every one, number in numbers {
    every other in 0..needs.size { numbers[other] != number or are_family(needs, one, other) }
  }
}

// The things that the jobs with this number need.
pub spec fn things_of<Thing: Key>(
  numbers: [Size],
  needs: [List<Thing>],
  number: Size,
) -> SpecSet<Thing> {
  require numbers.size == needs.size
  claim every x: Thing {
    result.has(x) == any job, things in needs { numbers[job] == number and things.has(x) }
  }

  last = needs.last() else return SpecSet<Thing>()
  others = things_of(numbers[..needs.size - 1], needs[..needs.size - 1], number)
  if numbers[needs.size - 1] == number { others.union(SpecSet.of(last)) } else { others }
}

pub spec fn each_fits<Thing: Key>(numbers: [Size], needs: [List<Thing>], capacity: Int) -> Bool {
  numbers.size == needs.size
    and every number in numbers { things_of(numbers, needs, number).size() <= capacity }
}

// Whether each family's things all fit together, and the befores let the families run one after
// another, from the lowest number up.
pub spec fn lines_up_families<Thing: Key>(
  numbers: [Size],
  needs: [List<Thing>],
  capacity: Int,
  befores: [Before],
) -> Bool {
  names_families(numbers, needs)
    and each_fits(numbers, needs, capacity)
    and are_all_known(needs.size, befores, [])
    and every before in befores { numbers[before.first] <= numbers[before.then] }
}

// The different things that the jobs need.
pub spec fn all_things<Thing: Key>(needs: [List<Thing>]) -> SpecSet<Thing> {
  claim every things in needs {
    every x in things { result.has(x) }
  }

  last = needs.last() else return SpecSet<Thing>()
  all_things(needs[..needs.size - 1]).union(SpecSet.of(last))
}
