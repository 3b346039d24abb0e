// Makes a plan by running the jobs on a model of the places. It loads a thing only when a job needs
// it, and makes room by removing whatever is needed furthest ahead.

import ../athand { Change, Step }
import ./lookahead { Lookahead }
import ./ranking { Ranking }

// The layout only grows as places are filled, so a huge capacity costs nothing.
type Machine<Thing: Key> {
  capacity: Size,
  layout: List<Thing?>,
  place_of: Map<Thing, Size>,
  ranking: Ranking,
  full_below: Size = 0,  // The places below this one are all filled.
}

// Returns a step for each job. Every job has to fit, and so does `loaded`.
pub fn run<Thing: Key + Copy + Owned>(
  needs: [List<Thing>],
  capacity: Size,
  loaded: [Thing?],
) -> List<Step<Thing>> {
  ahead = Lookahead.new(needs)
  var machine = Machine.new(capacity, loaded, ahead.first, needs.size)
  var steps = List<Step<Thing>>()
  for job, things in needs {
    changes = machine.load_missing(things, job)
    places = things.map(thing => machine.place_of[thing])
    for i, place in places { machine.ranking.set(place, ahead.next[job][i]) }
    steps.push(Step { changes, places })
  }

  steps
}

// If several places start with the same thing, jobs use the first, and the rest are never needed.
fn Machine.new<Thing: Key + Copy + Owned>(
  capacity: Size,
  loaded: [Thing?],
  first_need: Map<Thing, Size>,
  job_count: Size,
) -> Machine<Thing> {
  var place_of = Map<Thing, Size>(), due = List.filled(loaded.size, job_count)
  for place, held in loaded {
    if held is some(thing) and not place_of.has(thing) {
      place_of[thing] = place
      due[place] = first_need.get(thing) else job_count
    }
  }

  Machine { capacity, layout: copy loaded, place_of, ranking: Ranking.new(due) }
}

fn Machine.load_missing<Thing: Key + Copy + Owned>(
  edit self,
  things: [Thing],
  job: Size,
) -> List<Change<Thing>> {
  var changes = List<Change<Thing>>()
  for thing in things {
    if not @place_of.has(thing) { changes.push(@load(thing, job)) }
  }

  changes
}

// The job's own needs are due now, which is sooner than anything else, so they're never removed.
fn Machine.load<Thing: Key + Copy + Owned>(edit self, thing: Thing, job: Size) -> Change<Thing> {
  while @full_below < @layout.size and @layout[@full_below] is not none { @full_below += 1 }
  place = if @full_below < @capacity { @full_below } else { @ranking.furthest() }
  if place == @layout.size {
    @layout.push(none)
    @ranking.push(job)
  } else {
    @ranking.set(place, job)
  }

  remove = replace(edit @layout[place], some(thing))
  if remove is some(removed) and @place_of.get(removed) == place {
    _ = @place_of.swap_remove(removed)
  }

  @place_of[thing] = place
  Change { place, remove, load: thing }
}
