// This file is only here for its proofs. A generic function is proved for the types that it's
// given, so this gives it Text, Int and a record, with any needs at all.
import ./athand { Refusal }
import ./lemmas/replaying
import ./lemmas/rivals
import ./rules { all_fits, changes_in, is_within }

pub data Thread { maker: Text, shade: Int }

// What an operator sees during any job has all that the job needs, and no place that isn't there.
fn seen_during<Thing: Key + Copy + Owned>(
  jobs: [List<Thing>],
  capacity: Size,
  loaded: [Thing?],
  job: Size,
) -> List<Thing?> {
  require job < jobs.size
  claim if succeeds {
    is_within(result, capacity) and every thing in jobs[job] { result.has(thing) }
  }

  plan = athand.plan(jobs, things => things, capacity, loaded)
  spec done = changes_in(plan.steps[..job + 1])
  spec more = changes_in(plan.steps[job + 1..])
  proof replaying.stays_within(plan.start, done, more, capacity)
  plan.layout_during(job)
}

// Whether the loads that are shown for some extra places are those of the plan with those places.
// With no extra places that's the list's first number, and past its end it's the last.
fn shows_what_youd_get<Thing: Key + Copy + Owned>(
  jobs: [List<Thing>],
  capacity: Size,
  loaded: [Thing?],
  places: Size,
) -> Bool {
  require places >= capacity
  claim succeeds == all_fits(jobs, capacity, loaded)
  claim if succeeds { result }

  shown = athand.loads_by_extra_places(jobs, things => things, capacity, loaded)
  plan = athand.plan(jobs, things => things, places, loaded)
  spec start = loaded[..min(loaded.size, capacity)]
  spec wanted = jobs.map(things => things)
  proof rivals.include_plan(plan.start, plan.steps, wanted, places)
  proof rivals.ignore_empty_places(start, plan.start)
  shown[min(places - capacity, shown.size - 1)] == plan.load_count()
}

pub fn with_texts(jobs: [List<Text>], capacity: Size, loaded: [Text?]) fails Refusal {
  use_every_call(jobs, capacity, loaded)
}

pub fn with_ints(jobs: [List<Int>], capacity: Size, loaded: [Int?]) fails Refusal {
  use_every_call(jobs, capacity, loaded)
}

pub fn with_records(jobs: [List<Thread>], capacity: Size, loaded: [Thread?]) fails Refusal {
  use_every_call(jobs, capacity, loaded)
}

fn use_every_call<Thing: Key + Copy + Owned>(
  jobs: [List<Thing>],
  capacity: Size,
  loaded: [Thing?],
) {
  plan = athand.plan(jobs, things => things, capacity, loaded)
  _ = plan.load_count()
  _ = plan.final_layout()
  for job in 0..plan.steps.size { _ = seen_during(jobs, capacity, loaded, job) }
  _ = shows_what_youd_get(jobs, capacity, loaded, capacity)
}
