// Examples of choosing an order. A job is a word, and it needs each of its letters. A "-" is a job
// that needs nothing.
import athand { Before, Change, Conflict, Refusal, Rush, Schedule }

fn schedule(
  jobs: Str,
  capacity: Size,
  loaded: Str = "",
  befores: [(Int, Int)] = [],
  rushes: [(Int, Int)] = [],
  favorites: Str = "",
) -> Schedule<Char> {
  athand.schedule(
    jobs.words().list(),
    job => job.char_list().filter(letter => letter != '-'),
    capacity,
    loaded.char_list().map(thing => some(thing)),
    befores.map(((first, then)) => Before { first, then }),
    rushes.map(((job, within)) => Rush { job, within }),
    favorites.char_list(),
  )
}

// The order, its loads, and the loads as listed.
fn outcome(chosen: Schedule<Char>) -> (List<Size>, Int, Int) {
  (chosen.order, chosen.plan.load_count(), chosen.listed_loads)
}

test "equal jobs are brought together, and the lowest jobs go first among equal orders" {
  expect outcome(schedule("ab cd ab cd", 2)) == ([0, 2, 1, 3], 4, 8)
}

test "a job that needs nothing can run between two that need the same" {
  expect outcome(schedule("a - b a", 1)) == ([0, 1, 3, 2], 2, 3)
}

test "families that can't run one after another still get the best order" {
  expect outcome(schedule("a b a b", 1, befores: [(0, 1), (3, 2)])) == ([0, 1, 3, 2], 3, 4)
}

test "the order starts with what's loaded, and its steps are in running order" {
  chosen = schedule("ab cd ab cd", 2, "cd")
  expect outcome(chosen) == ([1, 3, 0, 2], 2, 8)
  expect chosen.plan.steps.map(step => step.changes) == [
    [],
    [],
    [Change { place: 0, remove: 'c', load: 'a' }, Change { place: 1, remove: 'd', load: 'b' }],
    [],
  ]
}

test "only orders that keep the befores count" {
  expect outcome(schedule("ab cd ab cd", 2, befores: [(0, 1), (1, 2)])) == ([0, 1, 3, 2], 6, 8)
}

test "conditions can cost loads that the list as it stands wouldn't take" {
  expect outcome(schedule("a a b b", 1, "a", [(0, 3)], [(3, 2)])) == ([0, 3, 2, 1], 2, 1)
}

test "a rush that saves nothing still gets the lowest order that keeps it" {
  expect outcome(schedule("a b c d", 1, "", [(0, 3), (1, 3)], [(2, 2), (3, 4)]))
    == ([0, 2, 1, 3], 4, 4)
}

test "the best order of 8 jobs can be the very last one" {
  expect outcome(schedule("ab bc cd de ef fg gh hi", 2, "hi")) == ([7, 6, 5, 4, 3, 2, 1, 0], 7, 9)
}

test "three jobs, many times over, are sorted into three runs" {
  (times, listed_loads) = each((10, 60), (333, 1_998))
  chosen = schedule("ab cd ef ".repeat(times), 2)
  expect (chosen.plan.load_count(), chosen.listed_loads) == (6, listed_loads)
}

test "in a long list, a whole run moves to follow a rush, or to use what's loaded" {
  jobs = "ab cd ef ".repeat(333)
  expect schedule(jobs, 2, rushes: [(1, 1)]).plan.load_count() == 6
  expect schedule(jobs, 2, befores: [(2, 3), (3, 4)]).plan.load_count() == 6
  expect schedule(jobs, 2, "ef").plan.load_count() == 4
}

test "a real day's 32 loads come down to 21 or fewer, and the same way every time" {
  jobs = "acilm abej bce aek bei cdf abdfp ad blr ap abeis ab ag acdhj bct ajr aet ac bi af bce "
    + "abek adeh acemr bcho"

  chosen = schedule(jobs, 6)
  expect chosen.plan.load_count() <= 21 and chosen.listed_loads == 32
  expect schedule(jobs, 6) == chosen
}

test "a list that can't be bettered comes back unchanged" {
  expect schedule("a ".repeat(15) + "c b " + "d ".repeat(13), 1).order
    == List.filled_by(30, job => Size(job))
}

test "befores can leave only one order" {
  expect outcome(schedule("ab cd ab cd", 2, befores: [(0, 1), (1, 2), (2, 3)]))
    == ([0, 1, 2, 3], 8, 8)

  expect outcome(schedule("a b a", 1, befores: [(2, 0), (0, 1), (2, 0)])) == ([2, 0, 1], 2, 3)
}

test "the plan for a chosen order keeps favorites" {
  chosen = schedule("a b", 2, "kx", [(1, 0)], favorites: "k")
  expect outcome(chosen) == ([1, 0], 2, 2)
  expect chosen.plan.steps.map(step => step.changes) == [
    [Change { place: 1, remove: 'x', load: 'b' }],
    [Change { place: 1, remove: 'b', load: 'a' }],
  ]

  expect chosen.plan.final_layout() == [some('k'), some('a')]
}

test "in a chosen order too, favorites only win ties if putting them first would lose one" {
  chosen = schedule("k dx w c", 3, "xkw", [(3, 2), (2, 1), (1, 0)], favorites: "kw")
  expect outcome(chosen) == ([3, 2, 1, 0], 3, 2)
  expect chosen.plan.steps.flat_map(step => step.changes) == [
    Change { place: 1, remove: 'k', load: 'c' },
    Change { place: 1, remove: 'c', load: 'd' },
    Change { place: 0, remove: 'x', load: 'k' },
  ]

  expect chosen.plan.final_layout() == [some('k'), some('d'), some('w')]
}

test "an order isn't changed to leave a favorite on" {
  chosen = schedule("k a", 1, favorites: "k")
  expect chosen.order == [0, 1] and chosen.plan.final_layout() == [some('a')]
}

test "favorites don't change a refusal or a conflict" {
  expect schedule("a bcd", 2, favorites: "a") fails Refusal.too_big(job: 1, needed: 3, capacity: 2)
  expect schedule("a b", 2, befores: [(1, 1)], favorites: "abc") fails Conflict.circle([1])
}

test "no jobs give an empty order" { expect outcome(schedule("", 2)) == ([], 0, 0) }

test "a long list of equal jobs stays as it is, unless the befores turn it round" {
  jobs = "a ".repeat(1_000)
  expect outcome(schedule(jobs, 1)) == (List.filled_by(1_000, job => Size(job)), 1, 1)

  befores = List.filled_by(999, job => (job + 1, Int(job)))
  expect outcome(schedule(jobs, 1, befores: befores))
    == (List.filled_by(1_000, job => Size(999 - job)), 1, 1)
}

test "a circle is given from its lowest job on, in the order that the befores ask for" {
  expect schedule("a b c", 1, befores: [(0, 1), (2, 1), (1, 2)]) fails Conflict.circle([1, 2])
  expect schedule("a b c", 1, befores: [(1, 1)]) fails Conflict.circle([1])
  expect schedule("a b c d", 1, befores: [(2, 0), (3, 2), (2, 1), (1, 3)]) fails Conflict.circle([
    1, 3, 2,
  ])
}

test "a chain or a circle of befores can be longer than the stack is deep" {
  jobs = "a ".repeat(100_000)
  chain = List.filled_by(99_999, job => (job + 1, Int(job)))
  backward = List.filled_by(100_000, job => Size(99_999 - job))
  expect schedule(jobs, 1, befores: chain).order == backward

  circle = backward.last_items(1) + backward[..99_999]
  expect schedule(jobs, 1, befores: chain + [(0, 99_999)]) fails Conflict.circle(circle)
}

test "the first job that isn't in the list is named, even if there's a circle" {
  expect schedule("a b c", 1, befores: [(1, 1), (0, 3)]) fails Conflict.no_such_job(3)
  expect schedule("a b c", 1, befores: [(9, -1), (4, 0)]) fails Conflict.no_such_job(9)
  expect schedule("a b c", 1, befores: [(0, -1)]) fails Conflict.no_such_job(-1)
}

test "rushes are looked through after the befores, even those that ask nothing" {
  expect schedule("a b", 1, "", [(0, 5)], [(4, 1)]) fails Conflict.no_such_job(5)
  expect schedule("a b", 1, "", [(0, 0)], [(0, 0), (4, 9), (3, 1)]) fails Conflict.no_such_job(4)
}

test "a circle comes before a rush that can't be met" {
  expect schedule("a b", 1, "", [(1, 1)], [(0, 0)]) fails Conflict.circle([1])
}

test "a rush brings forward the jobs that have to run before it" {
  expect schedule("a b c d", 1, "", [(3, 2), (2, 1)], [(1, 3)]).order == [3, 2, 1, 0]
}

test "a rush as long as the list asks nothing, and the shortest of a job's rushes counts" {
  expect schedule("a b", 1, rushes: [(1, 2), (0, Int.max_value())]).order == [0, 1]
  expect schedule("a b", 1, rushes: [(1, 2), (1, 1), (1, 5)]).order == [1, 0]
}

test "rushes that can't be met give the first point at which too many jobs are due" {
  expect schedule("a b c d", 1, "", [(0, 3), (1, 3)], [(2, 2), (3, 3)]) fails Conflict.too_many_due(
    3,
    [0, 1, 2, 3],
  )

  expect schedule("a b c d", 1, "", [(3, 1)], [(0, 2), (2, 2), (1, 1)]) fails Conflict.too_many_due(
    1,
    [1, 3],
  )

  expect schedule("a b c", 1, "", [(2, 1)], [(1, 0)]) fails Conflict.too_many_due(0, [1, 2])
  expect schedule("a b", 1, rushes: [(1, Int.min_value())]) fails Conflict.too_many_due(0, [1])
}

test "a plan's refusals come before any conflict" {
  expect schedule("a b cd", 1, befores: [(2, 0), (0, 7)]) fails Refusal.too_big(
    job: 2,
    needed: 2,
    capacity: 1,
  )

  expect schedule("a b cd", 1, "ab", [(0, 7)]) fails Refusal.no_such_place(place: 1, capacity: 1)
}

fn sentence(jobs: Str, befores: [(Int, Int)], rushes: [(Int, Int)] = []) -> Text {
  _ = schedule(jobs, 1, "", befores, rushes) catch refusal { return "{refusal}" }
  "accepted"
}

test "each refusal prints as a sentence" {
  expect sentence("ab", []) == "job 0 needs 2 places, but the capacity is 1"
  expect sentence("a", [(0, 3)]) == "a condition names job 3, but there's no such job"
  expect sentence("a", [(0, 0)]) == "the befores go round in a circle: job 0 before job 0"
  expect sentence("a b", [(1, 0), (0, 1)])
    == "the befores go round in a circle: job 0 before job 1 before job 0"

  expect sentence("a b", [(1, 0)], [(0, 1)])
    == "too many jobs are due within the first 1: job 0, job 1"

  expect sentence("a b", [], [(1, -3)]) == "too many jobs are due within the first 0: job 1"
}
