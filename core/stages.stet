// Ways to split the jobs into stages, first to last, for a draft to follow. Left to itself, a draft
// loads a thing for whichever of its jobs are ready, and has to load it again for those that a
// before held up. Within a stage, few jobs hold up others.

import ../lemmas/ranges { are_all_below }
import ./conditions { Conditions }
import ./counts { add_to }
import ./groups { Groups }
import ./numbered { Numbered }

pub fn just_one(job_count: Size) -> List<List<Size>> {
  claim are_all_below(result, job_count)

  [List.filled_by(job_count, job => Size(job))]
}

// A job's stage is the length of the longest chain of befores that leads to it. This suits patches,
// whatever colors they share.
pub fn by_depth(conditions: Conditions) -> List<List<Size>> {
  claim are_all_below(result, conditions.earlier.size)

  var stages = List<List<Size>>(), depth = List.filled(conditions.earlier.size, Size(0))
  for job in conditions.some_order {
    invariant every each in depth { each <= stages.size }

    depth[job] = conditions.earlier[job].map(first => depth[first] + 1).max() else 0
    stages.grow_to(depth[job] + 1, [])
    stages[depth[job]].push(job)
  }

  stages
}

// Each stage is a group of jobs that would be a family if it weren't for the things that many
// others share. This suits families with chains of any length, or with a rush.
pub fn by_group(jobs: Numbered, conditions: Conditions) -> List<List<Size>> {
  proved require conditions.earlier.size == jobs.needs.size
  claim are_all_below(result, jobs.needs.size)

  line_up(groups_that_fit(jobs), conditions.earlier)
}

// Merges the jobs that need each thing, from the rarest thing up, so long as the things that hold a
// group together all fit.
fn groups_that_fit(jobs: Numbered) -> Groups {
  claim result.group_of.size == jobs.needs.size

  var jobs_with = List.filled(jobs.is_loaded.size, List<Size>())
  for job, things in jobs.needs {
    for thing in things { jobs_with[thing].push(job) }
  }

  prove are_all_below(jobs_with, jobs.needs.size)
  jobs_with.sort_by_int(sharers => sharers.size)
  prove are_all_below(jobs_with, jobs.needs.size)

  var groups = Groups.new(jobs.needs.size), things_in = List.filled(jobs.needs.size, 0)
  for sharers in jobs_with {
    invariant groups.group_of.size == jobs.needs.size

    var merging = Set.of(sharers.map(job => groups.group_of[job])).keys()
    if merging.sum(group => things_in[group]) >= jobs.capacity {
      merging.retain(group => things_in[group] == 0)  // The jobs that are still alone always fit.
    }

    first = merging.first() else continue
    var things = merging.sum(group => things_in[group])
    add_to(edit things, 1)
    for group in merging {
      invariant groups.group_of.size == jobs.needs.size

      groups.merge(first, group)
    }

    things_in[groups.group_of[first]] = things
  }

  groups
}

// A group that's yet to be lined up, and how many befores keep it from going last, for each of its
// jobs. Each change adds a new entry, which comes out ahead of the old ones.
type Entry { group: Size, waits_per_job: F64 }

fn waits_less(a: Entry, b: Entry) -> Bool {
  (a.waits_per_job, a.group) < (b.waits_per_job, b.group)
}

// Works from the last stage to the first, and always takes the group that's held up least. So it
// keeps every before if the groups can run one after another, and most of them if not.
fn line_up(groups: Groups, earlier: [List<Size>]) -> List<List<Size>> {
  proved require earlier.size == groups.group_of.size and are_all_below(earlier, earlier.size)
  claim are_all_below(result, earlier.size)

  var waits = List.filled(earlier.size, 0)
  for job, firsts in earlier {
    for first in firsts {
      group = groups.group_of[first]
      if group != groups.group_of[job] { add_to(edit waits[group], 1) }
    }
  }

  var entries = Heap<Entry>()
  for group, members in groups.members {
    if not members.is_empty() {
      entries.push(Entry.new(groups, group, waits[group]), waits_less)
    }
  }

  var backward = List<List<Size>>(), is_taken = List.filled(earlier.size, false)
  while entries.pop(waits_less) is some(entry) {
    invariant are_all_below(backward, earlier.size)
      and every each in entries.items() { each.group < earlier.size }
    decreases (is_taken.count(taken => not taken), entries.size)

    if replace(edit is_taken[entry.group], true) { continue }
    backward.push(groups.members[entry.group])
    for first in groups.members[entry.group].flat_map(job => earlier[job]) {
      invariant every each in entries.items() { each.group < earlier.size }

      group = groups.group_of[first]
      if is_taken[group] { continue }
      add_to(edit waits[group], -1)
      entries.push(Entry.new(groups, group, waits[group]), waits_less)
    }
  }

  backward.reversed()
}

fn Entry.new(groups: Groups, group: Size, waits: Int) -> Entry {
  proved require group < groups.members.size

  Entry { group, waits_per_job: F64(waits) / F64(groups.members[group].size) }
}
