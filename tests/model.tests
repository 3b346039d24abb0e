// Checks plans against the spec's words, and against a search of every possible plan. Nothing here
// shares code with the planner.
import athand { Plan, Refusal }
import random
import ./drawing { Day, draw_day }

type Thing = Int where 0 <= it < 6  // With so few, jobs often share them.
type Capacity = Size where it <= 7

fn itself(job: List<Int>) -> List<Int> { job }

// The search keeps a set of things as the bits of a number.
fn bits(things: [Int]) -> Int { Set.of(things).keys().sum(thing => 1 << thing) }
fn size_of(set: Int) -> Int { u64(set).count_ones() }

// Tries every set of things that could be held during each job. Each job has to fit.
fn fewest_by_search(jobs: [List<Int>], capacity: Size, loaded: [Int?]) -> Int {
  var best: List<(Int, Int)> = [(bits(loaded.filter_map(held => held)), 0)]
  for job in jobs {
    needed = bits(job)
    var next = List<(Int, Int)>()
    for held in 0..64 {
      if size_of(held) > capacity or (held & needed) != needed { continue }
      costs = best.map(((before, loads)) => loads + size_of(held & ~before))
      next.push((held, costs.min() else panic("the last job fitted")))
    }

    best = next
  }

  best.map(((_, loads)) => loads).min() else panic("the last job fitted")
}

fn next_need(jobs: [List<Int>], from: Size, thing: Int) -> Int {
  jobs[from..].find_where(job => job.has(thing)) else jobs.size
}

// With `ties_only`, a favorite only outlasts things that are needed just as far ahead.
data Wishes { favorites: List<Int>, ties_only: Bool }

// The lowest empty place, or else the lowest of those that are first to go. Any copy of a thing
// after its first is a spare, which is never needed and isn't a favorite.
fn place_to_fill(places: [Int?], jobs: [List<Int>], job: Size, wishes: Wishes) -> Int? {
  if places.find(none) is some(empty) { return empty }
  things = places.filter_map(held => held)
  ranks = List.filled_by(things.size, place => {
    is_spare = things[..place].has(things[place])
    due = if is_spare { jobs.size } else { next_need(jobs, job, things[place]) }
    is_idle = is_spare or not jobs[job].has(things[place])
    is_ordinary = is_spare or not wishes.favorites.has(things[place])
    if wishes.ties_only {
      (is_idle, due, Int(is_ordinary))
    } else {
      (is_idle, Int(is_ordinary), due)
    }
  })

  ranks.find(try ranks.max())
}

// Returns the loads that a day of these wishes makes, and the layout that it leaves.
fn run_day(jobs: [List<Int>], capacity: Size, loaded: [Int?], wishes: Wishes) -> (Int, List<Int?>) {
  var places = List.filled_by(capacity, place => loaded.get(place) else none), loads = 0
  for job, things in jobs {
    for thing in things {
      if places.has(thing) { continue }
      place = place_to_fill(places, jobs, job, wishes) else panic("the job fits")
      places[place] = thing
      loads += 1
    }
  }

  (loads, places)
}

fn favorites_on(layout: [Int?], favorites: [Int]) -> Int {
  Set.of(favorites).count(thing => layout.has(thing))
}

// Favorites come first, unless a day of that makes more than the fewest loads, or leaves fewer of
// them on than a day of only winning ties.
fn wishes_to_keep(jobs: [List<Int>], capacity: Size, loaded: [Int?], favorites: [Int]) -> Wishes {
  (loads, left) = run_day(jobs, capacity, loaded, Wishes { favorites, ties_only: false })
  (_, left_by_ties) = run_day(jobs, capacity, loaded, Wishes { favorites, ties_only: true })
  costs_a_load = loads > fewest_by_search(jobs, capacity, loaded)
  loses_a_favorite = favorites_on(left, favorites) < favorites_on(left_by_ties, favorites)
  Wishes { favorites, ties_only: costs_a_load or loses_a_favorite }
}

// Follows a plan as an operator would, and returns how many loads that took.
fn carry_out(
  plan: Plan<Int>,
  jobs: [List<Int>],
  capacity: Size,
  loaded: [Int?],
  wishes: Wishes,
) -> Int {
  var places = List.filled_by(capacity, place => loaded.get(place) else none), loads = 0
  expect plan.steps.size == jobs.size
  for job, step in plan.steps {
    for change in step.changes {
      expect change.place < capacity and places[change.place] == change.remove
      expect jobs[job].has(change.load) and not places.has(change.load)
      expect change.place == place_to_fill(places, jobs, job, wishes)
      if change.remove is some(removed) {
        expect not places.has(none)
        is_spare = places.count(held => held == removed) > 1
        due = next_need(jobs, job, removed)
        is_favorite = wishes.favorites.has(removed)
        rivals = places
          .filter_map(held => held)
          .filter(x => wishes.ties_only or wishes.favorites.has(x) == is_favorite)

        expect is_spare or rivals.all(x => next_need(jobs, job, x) <= due)
      }

      places[change.place] = change.load
      loads += 1
    }

    expect step.places.map(place => places[place]) == jobs[job].map(thing => some(thing))
    expect step.places.all(place => not places[..place].has(places[place]))

    var shown = plan.layout_during(job)
    shown.grow_to(capacity, none)
    expect shown == places
  }

  loads
}

fn check_plan(jobs: [List<Int>], capacity: Size, loaded: [Int?], favorites: [Int]) {
  plan = athand.plan(jobs, itself, capacity, loaded, favorites)
  wishes = wishes_to_keep(jobs, capacity, loaded, favorites)
  expect carry_out(plan, jobs, capacity, loaded, wishes) == plan.load_count()
  expect plan.load_count() == fewest_by_search(jobs, capacity, loaded)
  expect plan == athand.plan(jobs, itself, capacity, loaded, favorites.reversed() + favorites)
}

fn check(jobs: [List<Int>], capacity: Size, loaded: [Int?], favorites: [Int]) {
  check_plan(jobs, capacity, loaded, [])
  check_plan(jobs, capacity, loaded, favorites)

  falling = athand.loads_by_extra_places(jobs, itself, capacity, loaded)
  for extra, loads in falling {
    expect loads == fewest_by_search(jobs, capacity + extra, loaded)
  }

  for extra in 1..falling.size { expect falling[extra] < falling[extra - 1] }
  expect falling.last() == fewest_by_search(jobs, 6, loaded)
}

fn check_refused(
  jobs: [List<Int>],
  capacity: Size,
  loaded: [Int?],
  favorites: [Int],
  expected: Refusal,
) {
  expect athand.plan(jobs, itself, capacity, loaded, favorites) fails expected
  expect athand.plan(jobs, itself, capacity, loaded) fails expected
  expect athand.loads_by_extra_places(jobs, itself, capacity, loaded) fails expected
}

test "any input gets the best plan, or the right refusal" (
  given_jobs: List<List<Thing>>,
  capacity: Capacity,
  given_loaded: List<Thing?>,
  given_favorites: List<Thing>,
) {
  favorites = given_favorites.map(thing => Int(thing))
  jobs = given_jobs.map(job => job.map(thing => Int(thing)))
  loaded = given_loaded.map(held => held.map(thing => Int(thing)))
  for place, held in loaded {
    if held is not none and place >= capacity {
      check_refused(jobs, capacity, loaded, favorites, Refusal.no_such_place(place, capacity))
      return
    }
  }

  for job, things in jobs {
    needed = size_of(bits(things))
    if needed > capacity {
      check_refused(jobs, capacity, loaded, favorites, Refusal.too_big(job, needed, capacity))
      return
    }
  }

  check(jobs, capacity, loaded, favorites)
}

// Generated inputs are often refused, so this makes long days that fit and are short of places.
test "a busy day gets the best plan" {
  var rng = random.new(1), picker = random.new(3)
  for _ in 0..300 {
    (capacity, job_count) = (1 + rng.below(5), rng.below(30))
    Day { jobs, loaded, .. } = draw_day(edit rng, :even, capacity, job_count, thing_count: 6)
    favorites = List.filled_by(picker.below(5), _ => Int(picker.below(7)))
    check(jobs, capacity, loaded, favorites)
  }
}

// On a long day, putting favorites first nearly always costs a load. On these it often doesn't.
test "a short day puts its favorites first, unless that costs a load or a favorite" {
  var rng = random.new(4), clashes = 0
  for _ in 0..1_000 {
    (capacity, job_count) = (2 + rng.below(3), 3 + rng.below(6))
    Day { jobs, loaded, .. } = draw_day(edit rng, :crowded, capacity, job_count, thing_count: 6)
    favorites = List.filled_by(1 + rng.below(3), _ => Int(rng.below(6)))
    check_plan(jobs, capacity, loaded, favorites)
    clashes += Int(wishes_to_keep(jobs, capacity, loaded, favorites).ties_only)
  }

  expect 100 < clashes < 900
}

// Putting favorites first seldom loses one, so this takes a great many days.
test "naming favorites never leaves fewer of them on" {
  var rng = random.new(5)
  for _ in 0..30_000 {
    (capacity, job_count) = (3 + rng.below(2), 3 + rng.below(4))
    Day { jobs, loaded, .. } = draw_day(edit rng, :crowded, capacity, job_count, thing_count: 6)
    favorites = List.filled_by(2 + rng.below(3), _ => Int(rng.below(6)))
    plain = athand.plan(jobs, itself, capacity, loaded)
    favoring = athand.plan(jobs, itself, capacity, loaded, favorites)
    expect favorites_on(favoring.final_layout(), favorites)
      >= favorites_on(plain.final_layout(), favorites)

    wishes = wishes_to_keep(jobs, capacity, loaded, favorites)
    expect carry_out(favoring, jobs, capacity, loaded, wishes) == plain.load_count()
  }
}

// These are too large to search, and take the binary search for savings several levels deep.
test "with many things, each extra place saves what a plan with that place does" {
  var rng = random.new(2)
  for _ in 0..40 {
    (capacity, thing_count, job_count) = (1 + rng.below(6), 10 + rng.below(50), rng.below(200))
    Day { jobs, loaded, .. } = draw_day(edit rng, :skewed, capacity, job_count, thing_count)
    var planned = List.filled_by(thing_count + 1, extra => {
      athand.plan(jobs, itself, capacity + extra, loaded).load_count()
    })

    planned.dedup()
    expect athand.loads_by_extra_places(jobs, itself, capacity, loaded) == planned
  }
}
