// Checks how few loads long lists get, on days whose best order is known.
import athand { Before, Rush }
import random
import ./drawing { Day, add_befores }
import ./order_checks { check_schedule }

test "a long list that hides a perfect order comes close to it" {
  // Each job needs one thing more than the last, so 505 loads would do.
  var jobs = List.filled_by(500, job => List.filled_by(6, at => job + at)), rng = random.new(5)
  rng.shuffle(edit jobs)
  day = Day { jobs, capacity: 6 }
  expect day.plan(check_schedule(day)).load_count() <= 510
}

// Job i needs `width` numbers in a row. The rows start `step` apart, and are listed out of order.
fn rows(count: Size, width: Size, step: Size, stride: Size) -> List<List<Int>> {
  List.filled_by(count, job => List.filled_by(width, at => step * (stride * job % count) + at))
}

test "jobs of hundreds or thousands of needs come within a fifth of the best" {
  (jobs, listed_loads, most) =
    each((rows(1_000, 400, 5, 377), 400_000, 6_474), (rows(61, 10_000, 1_000, 7), 448_000, 84_000))

  chosen = athand.schedule(jobs, job => job, jobs[0].size)
  expect chosen.listed_loads == listed_loads
  expect chosen.plan.load_count() <= most
}

// Running the rows in order loads each thing once, whatever their widths and the gaps between them.
test "overlapping rows come within a fifth of the best, however wide they are" {
  set_time_limit(120s)
  width = each(100, 300, 1_000, 3_000)
  var rng = random.new(width)
  for _ in 0..3 {
    var jobs = List<List<Int>>(), start = 0
    longest_step = 1 + width / (5 + rng.below(50))
    for _ in 0..61 + rng.below(200_000 / width) {
      start += 1 + rng.below(longest_step)
      jobs.push(List.filled_by(width - rng.below(longest_step), at => start + at))
    }

    rng.shuffle(edit jobs)
    best = Set.of(jobs.flat_map(job => job)).size
    chosen = athand.schedule(jobs, job => job, width + rng.below(longest_step))
    expect chosen.plan.load_count() <= best + best / 5
  }
}

// The loads in the chosen order, and the loads as listed.
fn outcome(day: Day) -> (Int, Int) {
  chosen = day.schedule()
  (chosen.plan.load_count(), chosen.listed_loads)
}

// Adds a job for each color, with each before the next.
fn add_patch(edit day: Day, colors: [Int]) {
  for at, color in colors {
    if at > 0 {
      day.befores.push(Before { first: day.jobs.size - 1, then: day.jobs.size })
    }

    day.jobs.push([color])
  }
}

const white = -1

// Every backing color is made with every lettering color.
fn patches(letterings: Size, backings: Size) -> Day {
  var day = Day { capacity: 6 }
  for lettering in 0..letterings {
    for backing in 0..backings { add_patch(edit day, [backing, 1_000 + lettering]) }
  }

  day
}

fn bordered_patches() -> Day {
  var day = Day { capacity: 6 }
  for number in 0..1_000 {
    add_patch(edit day, [number % 10, 10 + number / 10 % 10, 20 + number / 100])
  }

  day
}

test "patches load each color once" {
  expect outcome(patches(10, 50)) == (60, 470)
  expect outcome(patches(5, 10)) == (15, 35)
  expect outcome(patches(100, 100)) == (200, 9_699)
}

test "patches with borders load each color once" { expect outcome(bordered_patches()) == (30, 774) }

test "patches that all need white come within a tenth of the best, even with a rush" {
  var day = patches(10, 50)
  for edit job in day.jobs { job.push(white) }
  if each(false, true) { day.rushes.push(Rush { job: 999, within: 2 }) }
  (loads, listed_loads) = outcome(day)
  expect loads <= 67 and listed_loads == 481
}

// The same day, listed in another order.
fn shuffled(day: Day, edit rng: random.Rng) -> Day {
  var position = List.filled_by(day.jobs.size, job => job), jobs = copy day.jobs
  rng.shuffle(edit position)
  for job, things in day.jobs { jobs[position[job]] = things }
  Day {
    ..day,
    jobs,
    befores: day.befores.map(b => Before { first: position[b.first], then: position[b.then] }),
    rushes: day.rushes.map(rush => Rush { ..rush, job: position[rush.job] }),
  }
}

// Returns families that each fit, listed one after another, with befores that the list keeps. Each
// job shares a thing with the one before it in its family, and a job with no needs is a family too.
fn families(edit rng: random.Rng, count: Size, most_jobs: Size, capacity: Size) -> Day {
  var day = Day { capacity }
  for family in 0..count {
    if rng.below(10) == 0 { day.jobs.push([]) }
    colors = 1 + rng.below(capacity)
    var shared = family * capacity
    for _ in 0..1 + rng.below(most_jobs) {
      job = [shared] + List.filled_by(rng.below(4), _ => family * capacity + rng.below(colors))
      shared = job[rng.below(job.size)]
      day.jobs.push(job)
    }
  }

  draws = rng.below(2 * day.jobs.size)
  add_befores(edit day, edit rng, day.listed(), draws)
  day
}

test "families that each fit and can run one after another load nothing twice" {
  set_time_limit(120s)
  (count, most_jobs, capacity, days) = each(
    (4, 3, 3, 100),
    (8, 8, 4, 20),
    (40, 6, 1, 5),
    (10, 200, 6, 3),
    (3_000, 10, 6, 1),
    (6, 3_000, 700, 1),
  )

  var rng = random.new(count)
  for _ in 0..days {
    var day = shuffled(families(edit rng, count, most_jobs, capacity), edit rng)
    day.loaded = List.filled_by(rng.below(capacity + 1), _ => some(rng.below(count * capacity)))
    expect outcome(day).0 <= Set.of(day.jobs.flat_map(job => job)).size
  }
}

// These families can't run one after another, but the backings can all run before the letterings.
test "patches whose backings and letterings have the same colors load each at most twice" {
  var day = Day { capacity: 6 }, rng = random.new(1)
  for lettering in 0..30 {
    for backing in 0..30 { add_patch(edit day, [backing, lettering]) }
  }

  expect outcome(shuffled(day, edit rng)).0 <= 60
}

// The jobs that have to run before a job, directly or through others, and then the job itself. The
// list has to keep its befores.
fn leading_to(day: Day, job: Int) -> List<Int> {
  var leading = Set.of([job])
  for before in day.befores.sorted_by(before => -before.then) {
    if leading.has(before.then) { leading.add(before.first) }
  }

  leading.keys().sorted()
}

// The order to match is that of the families, with a rush and what leads to it moved to the front.
test "a color that many families share, or a rush, leaves them within a tenth of their order" {
  set_time_limit(120s)
  (white_in_ten, is_rushed) = each((10, false), (5, false), (0, true), (10, true))
  var rng = random.new(white_in_ten + Int(is_rushed))
  for _ in 0..3 {
    var day = Day { ..families(edit rng, 12, 120, 5), capacity: 6 }
    for edit job in day.jobs {
      if rng.below(10) < white_in_ten { job.push(white) }
    }

    var known = List<Int>()
    if is_rushed {
      job = rng.below(day.jobs.size)
      known = leading_to(day, job)
      day.rushes.push(Rush { job, within: known.size })
    }

    known.append(List.filled_by(day.jobs.size, job => job).filter(job => not known.has(job)))
    loads = athand.plan(known, job => day.jobs[job], 6).load_count()
    expect outcome(shuffled(day, edit rng)).0 <= loads + loads / 10
  }
}

test "patches of one, two or three jobs that all need white load each color once" {
  var day = Day { capacity: 6 }, rng = random.new(1)
  for _ in 0..1_000 {
    var colors = List.filled_by(3, part => 10 * part + rng.below(10))
    for _ in 0..rng.below(3) { colors.remove(rng.below(colors.size)) }
    add_patch(edit day, colors)
  }

  for edit job in day.jobs { job.push(white) }
  expect outcome(day).0 == 31
}
