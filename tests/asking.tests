// Checks that each call asks each job for its needs once, in the order that they're listed.
import athand { Before, Conflict, Refusal }

fn ask(edit asked: List<Int>, job: Int) -> List<Int> {
  asked.push(job)
  [job]
}

test "a plan asks each job for its needs once, in order" {
  var asked = List<Int>()
  _ = athand.plan([3, 1, 2], job => ask(edit asked, job), 1)
  expect asked == [3, 1, 2]
}

test "a plan with favorites still asks each job for its needs once" {
  var asked = List<Int>()
  _ = athand.plan([3, 1, 2], job => ask(edit asked, job), 2, favorites: [3])
  expect asked == [3, 1, 2]
}

test "the loads for extra places ask each job for its needs once, in order" {
  var asked = List<Int>()
  expect athand.loads_by_extra_places([3, 1, 2, 3], job => ask(edit asked, job), 1) == [4, 3]
  expect asked == [3, 1, 2, 3]
}

test "a job isn't asked again to explain a refusal" {
  too_big = Refusal.too_big(job: 0, needed: 1, capacity: 0)
  var asked = List<Int>()
  expect athand.plan([3, 1], job => ask(edit asked, job), 0) fails too_big
  expect athand.loads_by_extra_places([5, 4], job => ask(edit asked, job), 0) fails too_big
  expect asked == [3, 1, 5, 4]
}

test "each job is asked for its needs once, as listed, even if the order changes or is refused" {
  var asked = List<Int>()
  backward = [Before { first: 2, then: 1 }, Before { first: 1, then: 0 }]
  expect athand.schedule([7, 5, 6], job => ask(edit asked, job), 1, befores: backward).order
    == [2, 1, 0]

  expect athand.schedule(
    [9, 8],
    job => ask(edit asked, job),
    1,
    befores: backward,
  ) fails Conflict.no_such_job(2)

  expect asked == [7, 5, 6, 9, 8]
}
