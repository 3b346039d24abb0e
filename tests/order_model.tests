// Checks chosen orders against README.md's rules for them. It finds loads by `plan`, which
// model.tests checks, and shares nothing with the code that chooses.
import athand { Before, Conflict, Rush }
import random
import ./drawing { Day, add_conditions, draw_day }
import ./order_checks { check_no_move_saves, check_schedule }

// Every order of some jobs, with the lowest first job first, and so on.
fn all_orders(jobs: [Size]) -> List<List<Size>> {
  if jobs.is_empty() { return [[]] }
  jobs.flat_map(first => all_orders(jobs.filter(job => job != first)).map(rest => [first] + rest))
}

fn due_within(day: Day, turns: Int) -> List<Size> {
  var due = Set.of(day.rushes.filter(rush => rush.within <= turns).map(rush => rush.job))
  for _ in day.jobs {
    for before in day.befores {
      if due.has(before.then) { due.add(before.first) }
    }
  }

  day.listed().filter(job => due.has(job))
}

// Tries every order.
fn check_fully(day: Day) {
  named =
    day.befores.flat_map(before => [before.first, before.then]) + day.rushes.map(rush => rush.job)
  if named.first_where(job => job < 0 or job >= day.jobs.size) is some(job) {
    expect day.schedule() fails Conflict.no_such_job(job)
    return
  }

  orders = all_orders(day.listed())
  allowed = orders.filter(order => day.is_kept_by(order))
  if allowed.min_by(order => day.plan(order).load_count()) is some(best) {
    expect check_schedule(day) == best
    return
  }

  unrushed = Day { ..day, rushes: [] }
  if orders.any(order => unrushed.is_kept_by(order)) {
    turns = day.listed().first_where(turns => due_within(day, turns).size > turns)
      else panic("too many are due")
    due = due_within(day, turns)
    expect day.schedule() fails Conflict.too_many_due(turns, due)
    return
  }

  circle = circle_in(day)
  expect circle.first() == some(circle.min() else panic("a circle has a job"))
  expect Set.of(circle).size == circle.size
  for at, first in circle {
    expect day.befores.has(Before { first, then: circle[(at + 1) % circle.size] })
  }
}

fn circle_in(day: Day) -> List<Size> {
  _ = day.schedule() catch Conflict(:circle(jobs)) { return jobs }
  panic("it wasn't refused")
}

fn random_day(edit rng: random.Rng, job_count: Size) -> Day {
  (capacity, thing_count) = (rng.below(8), 2 + rng.below(job_count + 2))
  draw_day(edit rng, :skewed, capacity, job_count, thing_count)
}

type Thing = Int where 0 <= it < 5
type Job = List<Thing> where it.size <= 3
type Jobs = List<Job> where it.size <= 5
type Number = Int where -1 <= it <= 5

test "any few jobs and conditions get the best order, or the right conflict" (
  jobs: Jobs,
  loaded: Job,
  befores: List<(Number, Number)>,
  rushes: List<(Number, Number)>,
) {
  day = Day {
    jobs: jobs.map(job => job.map(thing => Int(thing))),
    capacity: 3,
    loaded: loaded.map(thing => some(Int(thing))),
    befores: befores.map(((first, then)) => Before { first, then }),
    rushes: rushes.map(((job, within)) => Rush { job, within }),
  }

  check_fully(day)
}

// Generated conditions mostly name a job that isn't there. These never do.
test "conditions that may clash get the best order, or the right conflict" {
  var rng = random.new(1)
  for _ in 0..600 {
    count = 1 + rng.below(6)
    var day = random_day(edit rng, count)
    day.befores = List.filled_by(rng.below(count), _ => Before {
      first: rng.below(count),
      then: rng.below(count),
    })

    day.rushes = List.filled_by(rng.below(count), _ => Rush {
      job: rng.below(count),
      within: rng.below(count + 2),
    })

    check_fully(day)
  }
}

test "with 7 or 8 jobs, no order takes fewer loads" {
  var rng = random.new(2)
  for round in 0..16 {
    var day = random_day(edit rng, 7 + round % 2)
    if round >= 4 { add_conditions(edit day, edit rng, :loose) }
    check_fully(day)
  }
}

test "with up to 60 jobs, moving one never saves a load" {
  var rng = random.new(3)
  for count in [9, 9, 10, 12, 15, 20, 30, 45, 59, 60] {
    var day = random_day(edit rng, count)
    check_no_move_saves(day, check_schedule(day))
    add_conditions(edit day, edit rng, :loose)
    check_no_move_saves(day, check_schedule(day))
  }
}

test "a long list keeps its conditions, and never gets more loads" {
  var rng = random.new(4)
  for count in [61, 62, 100, 250] {
    var day = random_day(edit rng, count)
    _ = check_schedule(day)
    add_conditions(edit day, edit rng, :loose)
    _ = check_schedule(day)
  }
}

test "favorites change a chosen order's plan as they would any plan, and nothing else" {
  var rng = random.new(7), changed = 0
  for count in List.filled_by(200, round => round % 8) + [9, 12, 61] {
    var day = random_day(edit rng, count)
    add_conditions(edit day, edit rng, :loose)

    // Favorites only matter on a full machine, so this fills it with things that aren't needed.
    while day.loaded.size < day.capacity { day.loaded.push(-1 - day.loaded.size) }
    plain = day.schedule()
    day.favorites = List.filled_by(1 + rng.below(6), _ => rng.below(10) - 5)
    favoring = day.schedule()
    expect favoring == athand.Schedule { ..plain, plan: day.plan(plain.order) }
    expect favoring.plan.load_count() == plain.plan.load_count()
    changed += Int(favoring != plain)
  }

  expect changed >= 10
}

// The random search usually leaves no move to make. These jobs need so much that it's cut short.
test "with 60 jobs of many needs, moving one still never saves a load" {
  set_time_limit(120s)
  var rng = random.new(6)
  jobs = List.filled_by(60, _ => List.filled_by(120, _ => Int(rng.below(400))))
  day = Day { jobs, capacity: 130 }
  check_no_move_saves(day, check_schedule(day))
}
