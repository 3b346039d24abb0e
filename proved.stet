// This file is only here for its proofs. A generic function is proved for the types that it's
// given, so this gives it Text, Int and a record, with any needs at all.
import ./athand { Plan, Refusal }
import ./lemmas/replaying
import ./rules { changes_in, held_in, is_within }

pub data Thread { maker: Text, shade: Int }

// What an operator sees during any job has all that the job needs, and no place that isn't there.
pub fn seen_during(jobs: [List<Text>], capacity: Size, loaded: [Text?], job: Size) -> List<Text?>
    fails Refusal {
  require job < jobs.size
  claim if succeeds {
    is_within(result, capacity) and every thing in jobs[job] { result.has(thing) }
  }

  plan = athand.plan(jobs, things => things, capacity, loaded)
  spec done = changes_in(plan.steps[..job + 1])
  spec more = changes_in(plan.steps[job + 1..])
  prove plan.steps == plan.steps[..job + 1] + plan.steps[job + 1..]
  proof replaying.stays_within(plan.start, done, more, capacity)
  plan.layout_during(job)
}

pub fn with_texts(jobs: [List<Text>], capacity: Size, loaded: [Text?]) fails Refusal {
  use_every_call(jobs, capacity, loaded)
}

pub fn with_ints(jobs: [List<Int>], capacity: Size, loaded: [Int?]) fails Refusal {
  use_every_call(jobs, capacity, loaded)
}

pub fn with_records(jobs: [List<Thread>], capacity: Size, loaded: [Thread?]) fails Refusal {
  use_every_call(jobs, capacity, loaded)
}

fn use_every_call<Thing: Key + Copy + Owned>(
  jobs: [List<Thing>],
  capacity: Size,
  loaded: [Thing?],
) {
  plan = athand.plan(jobs, things => things, capacity, loaded)
  _ = plan.load_count()
  _ = plan.final_layout()
  for job in 0..plan.steps.size { _ = plan.layout_during(job) }
  _ = athand.loads_by_extra_places(jobs, things => things, capacity, loaded)
}
