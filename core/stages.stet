// Ways to split the jobs into stages, first to last, for a draft to follow. Left to itself, a draft
// loads a thing for whichever of its jobs are ready, and has to load it again for those that a
// before held up. Within a stage, few jobs hold up others.

import ./conditions { Conditions }

pub fn just_one(job_count: Size) -> List<List<Size>> {
  claim are_of(result, job_count)

  [List.filled_by(job_count, job => Size(job))]
}

// A job's stage is the length of the longest chain of befores that leads to it. This suits patches,
// whatever colors they share.
pub fn by_depth(conditions: Conditions) -> List<List<Size>> {
  claim are_of(result, conditions.earlier.size)

  var stages = List<List<Size>>(), depth = List.filled(conditions.earlier.size, Size(0))
  for job in conditions.some_order {
    invariant every each in depth { each <= stages.size }

    depth[job] = conditions.earlier[job].map(first => depth[first] + 1).max() else 0
    stages.grow_to(depth[job] + 1, [])
    stages[depth[job]].push(job)
  }

  stages
}

// The rest is only for the proofs.

pub spec fn are_of(stages: [List<Size>], job_count: Int) -> Bool {
  every jobs in stages {
    every job in jobs { job < job_count }
  }
}
