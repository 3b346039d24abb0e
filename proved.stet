// This file is only here for its proofs. A generic function is proved for the types that it's
// given, so this gives it Text, Int, a record and both kinds of byte, with any needs at all.
import ./athand { Before, Conflict, Plan, Refusal, Rush }
import ./core/machine
import ./core/work { Work }
import ./lemmas/replaying
import ./lemmas/rivals
import ./rules/fitting { all_fits, is_empty_beyond }
import ./rules/orders { can_be_kept }
import ./rules/plans { can_be_made, changes_in, is_on }
import ./rules/sparing { favorites_left }

pub data Thread { maker: Text, shade: Int }

// What an operator sees during any job has all that the job needs, and no place that isn't there.
fn seen_during<Thing: Key + Copy + Owned>(
  jobs: [List<Thing>],
  capacity: Size,
  loaded: [Thing?],
  favorites: [Thing],
  job: Size,
) -> List<Thing?> {
  require job < jobs.size
  claim if succeeds {
    is_empty_beyond(result, capacity) and every thing in jobs[job] { result.has(thing) }
  }

  plan = athand.plan(jobs, things => things, capacity, loaded, favorites)
  spec done = changes_in(plan.steps[..job + 1])
  spec more = changes_in(plan.steps[job + 1..])
  proof replaying.stays_within(plan.start, done, more, capacity)
  plan.layout_during(job)
}

// Whether the loads that are shown for some extra places are those of the plan with those places.
// With no extra places that's the list's first number, and past its end it's the last.
fn shows_what_youd_get<Thing: Key + Copy + Owned>(
  jobs: [List<Thing>],
  capacity: Size,
  loaded: [Thing?],
  favorites: [Thing],
  places: Size,
) -> Bool {
  require places >= capacity
  claim succeeds == all_fits(jobs, capacity, loaded)
  claim if succeeds { result }

  shown = athand.loads_by_extra_places(jobs, things => things, capacity, loaded)
  plan = athand.plan(jobs, things => things, places, loaded, favorites)
  spec start = loaded[..min(loaded.size, capacity)]
  spec wanted = jobs.map(things => things)
  proof rivals.include_plan(plan.start, plan.steps, wanted, places)
  proof rivals.ignore_empty_places(start, plan.start)
  shown[min(places - capacity, shown.size - 1)] == plan.load_count()
}

// Whether a schedule's plan is the one that you'd get by listing the jobs in its order yourself,
// and its listed loads are those of the plan for the list as it stands.
fn schedules_what_youd_get<Thing: Key + Copy + Owned>(
  jobs: [List<Thing>],
  capacity: Size,
  loaded: [Thing?],
  favorites: [Thing],
  befores: [Before],
  rushes: [Rush],
) -> Bool {
  claim succeeds == (all_fits(jobs, capacity, loaded) and can_be_kept(jobs.size, befores, rushes))
  claim if succeeds { result }

  chosen = athand.schedule(jobs, things => things, capacity, loaded, befores, rushes, favorites)
  relisted = chosen.order.map(job => jobs[job])
  prove all_fits(jobs, capacity, loaded) and can_be_kept(jobs.size, befores, rushes)
  prove all_fits(relisted.map(things => things), capacity, loaded)
  replanned = athand.plan(relisted, things => things, capacity, loaded, favorites)
  spec wanted = jobs.map(things => things)
  prove relisted.map(things => things) == chosen.order.map(job => wanted[job])
  spec reordered = Work.new(wanted, capacity, loaded).reordered(chosen.order)
  spec again = Work.new(relisted.map(things => things), capacity, loaded)
  prove identical(reordered, again)
  prove chosen.plan.start == replanned.start
  prove replanned.steps == machine.run(again, favorites)
  prove chosen.plan.steps == machine.run(reordered, favorites)
  prove chosen.plan == replanned
  listed = athand.plan(jobs, things => things, capacity, loaded)
  chosen.plan == replanned and chosen.listed_loads == listed.load_count()
}

// Whether a plan with favorites makes just as many loads as one without.
fn favorites_cost_nothing<Thing: Key + Copy + Owned>(
  jobs: [List<Thing>],
  capacity: Size,
  loaded: [Thing?],
  favorites: [Thing],
) -> Bool {
  claim succeeds == all_fits(jobs, capacity, loaded)
  claim if succeeds { result }

  plain = athand.plan(jobs, things => things, capacity, loaded)
  favoring = athand.plan(jobs, things => things, capacity, loaded, favorites)
  favoring.load_count() == plain.load_count()
}

// Whether naming favorites leaves at least as many of them on as naming none.
fn naming_favorites_loses_none<Thing: Key + Copy + Owned>(
  jobs: [List<Thing>],
  capacity: Size,
  loaded: [Thing?],
  favorites: [Thing],
) -> Bool {
  claim succeeds == all_fits(jobs, capacity, loaded)
  claim if succeeds { result }

  plain = athand.plan(jobs, things => things, capacity, loaded)
  favoring = athand.plan(jobs, things => things, capacity, loaded, favorites)
  count_on(favoring, capacity, favorites) >= count_on(plain, capacity, favorites)
}

// How many different favorites a plan's final layout has.
fn count_on<Thing: Key + Copy + Owned>(
  plan: Plan<Thing>,
  capacity: Size,
  favorites: [Thing],
) -> Int {
  proved require plan.start.size <= capacity
    and can_be_made(plan.start, changes_in(plan.steps), capacity)
  claim result == favorites_left(plan.start, plan.steps, capacity, Set.of(favorites))

  layout = plan.final_layout()
  different = Set.of(favorites).keys()
  proof replaying.stays_within(plan.start, changes_in(plan.steps), [], capacity)
  proof count_same(
    different,
    thing => layout.has(thing),
    thing => is_on(plan.start, changes_in(plan.steps), capacity, thing),
  )
  different.count(thing => layout.has(thing))
}

// Whether the order that's chosen with favorites is the one that's chosen without.
fn favorites_leave_the_order<Thing: Key + Copy + Owned>(
  jobs: [List<Thing>],
  capacity: Size,
  loaded: [Thing?],
  favorites: [Thing],
  befores: [Before],
  rushes: [Rush],
) -> Bool {
  claim if succeeds { result }

  plain = athand.schedule(jobs, things => things, capacity, loaded, befores, rushes)
  favoring = athand.schedule(jobs, things => things, capacity, loaded, befores, rushes, favorites)
  favoring.order == plain.order
}

pub fn with_texts(
  jobs: [List<Text>],
  capacity: Size,
  loaded: [Text?],
  favorites: [Text],
  befores: [Before],
  rushes: [Rush],
) fails Refusal | Conflict {
  use_every_call(jobs, capacity, loaded, favorites, befores, rushes)
}

pub fn with_ints(
  jobs: [List<Int>],
  capacity: Size,
  loaded: [Int?],
  favorites: [Int],
  befores: [Before],
  rushes: [Rush],
) fails Refusal | Conflict {
  use_every_call(jobs, capacity, loaded, favorites, befores, rushes)
}

pub fn with_records(
  jobs: [List<Thread>],
  capacity: Size,
  loaded: [Thread?],
  favorites: [Thread],
  befores: [Before],
  rushes: [Rush],
) fails Refusal | Conflict {
  use_every_call(jobs, capacity, loaded, favorites, befores, rushes)
}

// A proof that holds for wider numbers may not be found for bytes.
pub fn with_bytes(
  jobs: [List<u8>],
  capacity: Size,
  loaded: [u8?],
  favorites: [u8],
  befores: [Before],
  rushes: [Rush],
) fails Refusal | Conflict {
  use_every_call(jobs, capacity, loaded, favorites, befores, rushes)
}

pub fn with_signed_bytes(
  jobs: [List<i8>],
  capacity: Size,
  loaded: [i8?],
  favorites: [i8],
  befores: [Before],
  rushes: [Rush],
) fails Refusal | Conflict {
  use_every_call(jobs, capacity, loaded, favorites, befores, rushes)
}

fn use_every_call<Thing: Key + Copy + Owned>(
  jobs: [List<Thing>],
  capacity: Size,
  loaded: [Thing?],
  favorites: [Thing],
  befores: [Before],
  rushes: [Rush],
) {
  plan = athand.plan(jobs, things => things, capacity, loaded, favorites)
  _ = plan.load_count()
  _ = plan.final_layout()
  for job in 0..plan.steps.size { _ = seen_during(jobs, capacity, loaded, favorites, job) }
  _ = shows_what_youd_get(jobs, capacity, loaded, favorites, capacity)
  _ = schedules_what_youd_get(jobs, capacity, loaded, favorites, befores, rushes)
  _ = favorites_cost_nothing(jobs, capacity, loaded, favorites)
  _ = naming_favorites_loses_none(jobs, capacity, loaded, favorites)
  _ = favorites_leave_the_order(jobs, capacity, loaded, favorites, befores, rushes)
}
