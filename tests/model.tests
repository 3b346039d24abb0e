// Checks plans against the spec's words, and against a search of every possible plan. Nothing here
// shares code with the planner.
import athand { Plan, Refusal }
import random

type Thing = Int where 0 <= it < 6  // With so few, jobs often share them.
type Capacity = Size where it <= 7

fn itself(job: List<Int>) -> List<Int> { job }

// The search keeps a set of things as the bits of a number.
fn bits(things: [Int]) -> Int { Set.of(things).keys().sum(thing => 1 << thing) }
fn size_of(set: Int) -> Int { u64(set).count_ones() }

// Tries every set of things that could be held during each job. Each job has to fit.
fn fewest_by_search(jobs: [List<Int>], capacity: Size, loaded: [Int?]) -> Int {
  var best: List<(Int, Int)> = [(bits(loaded.filter_map(held => held)), 0)]
  for job in jobs {
    needed = bits(job)
    var next = List<(Int, Int)>()
    for held in 0..64 {
      if size_of(held) > capacity or (held & needed) != needed { continue }
      costs = best.map(((before, loads)) => loads + size_of(held & ~before))
      next.push((held, costs.min() else panic("the last job fitted")))
    }

    best = next
  }

  best.map(((_, loads)) => loads).min() else panic("the last job fitted")
}

fn next_need(jobs: [List<Int>], from: Size, thing: Int) -> Int {
  jobs[from..].find_where(job => job.has(thing)) else jobs.size
}

// The lowest empty place, or else the lowest of those whose things are needed furthest ahead. Any
// copy of a thing after its first is a spare, and is never needed.
fn place_to_fill(places: [Int?], jobs: [List<Int>], job: Size) -> Int? {
  if places.find(none) is some(empty) { return empty }
  things = places.filter_map(held => held)
  due = List.filled_by(things.size, place => {
    if things[..place].has(things[place]) { jobs.size } else { next_need(jobs, job, things[place]) }
  })

  due.find(try due.max())
}

// Follows a plan as an operator would, and returns how many loads that took.
fn carry_out(plan: Plan<Int>, jobs: [List<Int>], capacity: Size, loaded: [Int?]) -> Int {
  var places = List.filled_by(capacity, place => loaded.get(place) else none), loads = 0
  expect plan.steps.size == jobs.size
  for job, step in plan.steps {
    for change in step.changes {
      expect change.place < capacity and places[change.place] == change.remove
      expect jobs[job].has(change.load) and not places.has(change.load)
      expect change.place == place_to_fill(places, jobs, job)
      if change.remove is some(removed) {
        expect not places.has(none)
        is_spare = places.count(held => held == removed) > 1
        due = next_need(jobs, job, removed)
        expect is_spare or places.filter_map(held => held).all(x => next_need(jobs, job, x) <= due)
      }

      places[change.place] = change.load
      loads += 1
    }

    expect step.places.map(place => places[place]) == jobs[job].map(thing => some(thing))
    expect step.places.all(place => not places[..place].has(places[place]))

    var shown = plan.layout_during(job)
    shown.grow_to(capacity, none)
    expect shown == places
  }

  loads
}

fn check(jobs: [List<Int>], capacity: Size, loaded: [Int?]) {
  plan = athand.plan(jobs, itself, capacity, loaded)
  expect carry_out(plan, jobs, capacity, loaded) == plan.load_count()
  expect plan.load_count() == fewest_by_search(jobs, capacity, loaded)

  falling = athand.loads_by_extra_places(jobs, itself, capacity, loaded)
  for extra, loads in falling {
    expect loads == fewest_by_search(jobs, capacity + extra, loaded)
  }

  for extra in 1..falling.size { expect falling[extra] < falling[extra - 1] }
  expect falling.last() == fewest_by_search(jobs, 6, loaded)
}

fn check_refused(jobs: [List<Int>], capacity: Size, loaded: [Int?], expected: Refusal) {
  expect athand.plan(jobs, itself, capacity, loaded) fails expected
  expect athand.loads_by_extra_places(jobs, itself, capacity, loaded) fails expected
}

test "any input gets the best plan, or the right refusal" (
  given_jobs: List<List<Thing>>,
  capacity: Capacity,
  given_loaded: List<Thing?>,
) {
  jobs = given_jobs.map(job => job.map(thing => Int(thing)))
  loaded = given_loaded.map(held => held.map(thing => Int(thing)))
  for place, held in loaded {
    if held is not none and place >= capacity {
      check_refused(jobs, capacity, loaded, Refusal.no_such_place(place, capacity))
      return
    }
  }

  for job, things in jobs {
    needed = size_of(bits(things))
    if needed > capacity {
      check_refused(jobs, capacity, loaded, Refusal.too_big(job, needed, capacity))
      return
    }
  }

  check(jobs, capacity, loaded)
}

// Generated inputs are often refused, so this makes long days that fit and are short of places.
test "a busy day gets the best plan" {
  var rng = random.new(1)
  for _ in 0..300 {
    capacity = 1 + rng.below(5)
    jobs = List.filled_by(rng.below(30), _ => {
      List.filled_by(rng.below(capacity + 1), _ => Int(rng.below(6)))
    })

    loaded = List.filled_by(rng.below(capacity + 1), _ => {
      if rng.below(4) == 0 { none } else { some(Int(rng.below(6))) }
    })

    check(jobs, capacity, loaded)
  }
}

// These are too large to search, and take the binary search for savings several levels deep.
test "with many things, each extra place saves what a plan with that place does" {
  var rng = random.new(2)
  for _ in 0..40 {
    capacity = 1 + rng.below(6)
    thing_count = 10 + rng.below(50)
    jobs = List.filled_by(rng.below(200), _ => {
      List.filled_by(rng.below(capacity + 1), _ => Int(rng.below(1 + rng.below(thing_count))))
    })

    loaded = List.filled_by(rng.below(capacity + 1), _ => some(Int(rng.below(thing_count))))
    var planned = List.filled_by(thing_count + 1, extra => {
      athand.plan(jobs, itself, capacity + extra, loaded).load_count()
    })

    planned.dedup()
    expect athand.loads_by_extra_places(jobs, itself, capacity, loaded) == planned
  }
}
