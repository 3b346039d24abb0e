// Drafts an order for a list of any length, by always taking the job that adds the fewest loads. It
// works from the last turn to the first. That way a job that's ready stays ready, and no choice can
// cause a rush to be missed.

import ../lemmas/ranges { are_all_below, are_below }
import ./conditions { Conditions, by_deadline }
import ./counts { add_to }
import ./numbered { Numbered }

// This many places are always quick enough to keep track of.
const fewest_places = 256

// Wide jobs get more places, with room for this many of the widest.
const jobs_with_room = 4

// This takes about two seconds, and only a long list uses it all.
const usual_effort = 600_000_000

// Besides its befores, a job waits for two things: for the draft to work back to its deadline, and
// for its stage to begin. `order` ends each of those waits once.
const waits_for_deadline_and_stage = 2

// Jobs with the same needs are of one kind, which is named by the first of them.
type Draft {
  kind_of: List<Size>,
  // For each job, its waits that haven't ended. It waits for each job that has to run after it.
  waits: List<Int>,
  ready: List<List<Size>>,  // For each kind, its jobs that wait for nothing.
  uses_left: List<Int>,     // For each thing, the jobs that need it and aren't placed.
  held: List<Size>,         // The most recently used comes first.
  is_held: List<Bool>,
  // For each kind, the last turn for which its cost was worked out.
  costed_for: List<Int>,

  // These may also list kinds that are no longer ready.
  ready_kinds: List<Size>,
  ready_kinds_with: List<List<Size>>,
}

// `stages` has each job once. A stage is only begun when no job of a later one is ready, so the
// jobs run stage by stage as far as the conditions allow. `effort` is about how many needs it may
// look at in choosing. It only gives up if no order keeps the conditions.
pub fn order(
  jobs: Numbered,
  conditions: Conditions,
  take stages: List<List<Size>>,
  effort: Size = usual_effort,
) -> List<Size>? {
  proved require conditions.earlier.size == jobs.needs.size
    and are_all_below(stages, jobs.needs.size)

  job_count = jobs.needs.size
  due = by_deadline(conditions.deadline)
  effort_each = effort / max(job_count, 1)
  places = places_to_track(jobs, effort_each)
  var draft = Draft.new(jobs, conditions), backward = List<Size>()
  for turn in reverse 0..job_count {
    invariant draft.is_for(jobs)
      and are_below(backward, job_count)
      and are_all_below(stages, job_count)

    for job in due[turn + 1] { draft.end_a_wait(jobs, job) }
    while draft.newest_ready(jobs) is none {
      for job in try stages.pop() { draft.end_a_wait(jobs, job) }
    }

    kind = try draft.choose(jobs, backward.last(), turn, effort_each)
    job = try draft.ready[kind].pop()
    backward.push(job)
    draft.hold(jobs, job, places)
    for first in conditions.earlier[job] { draft.end_a_wait(jobs, first) }
  }

  backward.reversed()
}

// Each turn looks at everything that's held, so a large machine is treated as a smaller one.
fn places_to_track(jobs: Numbered, effort_each: Size) -> Size {
  // A wide job would push out all that the jobs just before it needed, and hide which are like it.
  widest = jobs.needs.map(things => things.size).max() else 0
  wanted = jobs_with_room * widest

  // Looking at them all mustn't take more than a turn's effort.
  affordable = min(wanted, effort_each)
  places = max(affordable, fewest_places)
  min(places, jobs.capacity)
}

fn Draft.new(jobs: Numbered, conditions: Conditions) -> Draft {
  proved require conditions.earlier.size == jobs.needs.size
  claim result.is_for(jobs)

  job_count = jobs.needs.size
  thing_count = jobs.is_loaded.size
  var first_with = Map<List<Size>, Size>(), kind_of = List<Size>()
  var waits = List.filled(job_count, waits_for_deadline_and_stage)
  var uses_left = List.filled(thing_count, 0)
  for job, things in jobs.needs {
    kind_of.push(first_with.get_or_insert(things, job))
    for first in conditions.earlier[job] { add_to(edit waits[first], 1) }
    for thing in things { add_to(edit uses_left[thing], 1) }
  }

  Draft {
    kind_of,
    waits,
    ready: List.filled(job_count, List<Size>()),
    uses_left,
    held: [],
    is_held: List.filled(thing_count, false),
    costed_for: List.filled(job_count, job_count),
    ready_kinds: [],
    ready_kinds_with: List.filled(thing_count, List<Size>()),
  }
}

fn Draft.end_a_wait(edit self, jobs: Numbered, job: Size) {
  proved require @is_for(jobs) and job < jobs.needs.size
  claim @is_for(jobs)

  add_to(edit @waits[job], -1)
  if @waits[job] > 0 { return }
  kind = @kind_of[job]
  if @ready[kind].is_empty() {
    @ready_kinds.push(kind)
    for thing in jobs.needs[kind] { @ready_kinds_with[thing].push(kind) }
  }

  @ready[kind].push(job)
}

// Returns the kind that became ready last, of those that still are.
fn Draft.newest_ready(edit self, jobs: Numbered) -> Size? {
  proved require @is_for(jobs)
  claim @is_for(jobs) and if result is some(kind) { kind < jobs.needs.size }

  while @ready[try @ready_kinds.last()].is_empty() { @ready_kinds.pop() }
  @ready_kinds.last()
}

// Returns a kind that's ready: the last job's if it can, or else the best that it finds.
fn Draft.choose(edit self, jobs: Numbered, last_job: Size?, turn: Size, effort: Size) -> Size? {
  proved require @is_for(jobs) and if last_job is some(job) { job < jobs.needs.size }
  claim @is_for(jobs) and if result is some(kind) { kind < jobs.needs.size }

  job = last_job else return @ready_kinds.min_by(kind => sharing(jobs.needs[kind], @uses_left))
  if not @ready[@kind_of[job]].is_empty() { return @kind_of[job] }
  var best = try @newest_ready(jobs), best_cost = cost(jobs.needs[best], @is_held)
  var effort_left: Int = effort
  for looked_at, thing in @held {
    edit kinds = @ready_kinds_with[thing]

    // The things that are still to come share the effort equally, or one that many jobs need would
    // use it all up. Whatever this one leaves of its share goes to the rest.
    share = effort_left / (@held.size - looked_at)
    stop_at = effort_left - share
    var at = kinds.size
    while at > 0 and effort_left >= stop_at {
      at -= 1
      kind = kinds[at]
      if @ready[kind].is_empty() {
        kinds.swap_remove(at)
        continue
      }

      // Wide jobs come up under many of the things that are held.
      effort_left -= 1
      if replace(edit @costed_for[kind], turn) == turn { continue }
      kind_cost = cost(jobs.needs[kind], @is_held)
      if kind_cost.0 == 0 { return kind }
      if kind_cost < best_cost { (best, best_cost) = (kind, kind_cost) }
      effort_left -= jobs.needs[kind].size
    }
  }

  best
}

// How many jobs need one of these things, on average. The draft starts where that's lowest, since
// from the middle of a run of similar jobs it would have to come back for the other half.
fn sharing(things: [Size], uses_left: [Int]) -> Int {
  proved require are_below(things, uses_left.size)

  things.sum(thing => uses_left[thing]) / max(things.size, 1)
}

// Among jobs that add as many loads, the larger goes first, since the smaller is likelier to fit in
// for nothing later.
fn cost(things: [Size], is_held: [Bool]) -> (Int, Int) {
  proved require are_below(things, is_held.size)

  (things.count(thing => not is_held[thing]), -things.size)
}

// Loads a job's needs. It drops what's never needed again, and then what was used longest ago.
fn Draft.hold(edit self, jobs: Numbered, job: Size, places: Size) {
  proved require @is_for(jobs) and job < jobs.needs.size
  claim @is_for(jobs)

  things = jobs.needs[job]
  for thing in things {
    add_to(edit @uses_left[thing], -1)
    @is_held[thing] = false
  }

  // The jobs that need a rare thing are the likeliest to resemble this one, so `choose` should see
  // those before its effort runs out.
  var rarest_first = things.map(thing => (@uses_left[thing], thing))
  rarest_first.sort_by_int(((uses, _)) => uses)

  var held = rarest_first.map(((_, thing)) => thing) + @held.filter(thing => @is_held[thing])
  for thing in @held { @is_held[thing] = false }
  held.retain(thing => @uses_left[thing] > 0)
  held.truncate(places)
  for thing in held { @is_held[thing] = true }
  @held = held
}

// The rest is only for the proofs.

// Whether each list has an item for every job or every thing, and names only those.
spec fn Draft.is_for(self, jobs: Numbered) -> Bool {
  job_count = jobs.needs.size
  thing_count = jobs.is_loaded.size
  @kind_of.size == job_count
    and @waits.size == job_count
    and @ready.size == job_count
    and @costed_for.size == job_count
    and @uses_left.size == thing_count
    and @is_held.size == thing_count
    and @ready_kinds_with.size == thing_count
    and are_below(@kind_of, job_count)
    and are_below(@ready_kinds, job_count)
    and are_below(@held, thing_count)
    and are_all_below(@ready, job_count)
    and are_all_below(@ready_kinds_with, job_count)
}
