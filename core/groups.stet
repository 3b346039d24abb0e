// Jobs in groups that can be merged. A group is named by one of its jobs.

pub type Groups { pub readonly group_of: List<Size>, pub readonly members: List<List<Size>> }
  claim @members.size == @group_of.size
  claim every job, group in @group_of { group < @members.size and @members[group].has(job) }
  claim every group, jobs in @members {
    every job in jobs { job < @group_of.size and @group_of[job] == group }
  }

// Each job starts in a group of its own.
pub fn Groups.new(job_count: Size) -> Groups {
  claim result.group_of.size == job_count and every job, group in result.group_of { group == job }

  Groups {
    group_of: List.filled_by(job_count, job => Size(job)),
    members: List.filled_by(job_count, job => [Size(job)].list()),
  }
}

// Merges the groups of two jobs. The smaller is renamed, so no job is renamed more than log n
// times.
pub fn Groups.merge(edit self, one: Size, other: Size) {
  spec before = old @group_of

  proved require one < @group_of.size and other < @group_of.size
  claim @group_of.size == before.size
  claim @group_of[one] == before[one] or @group_of[one] == before[other]
  claim every job, group in before {
    @group_of[job]
      == if group == before[one] or group == before[other] { @group_of[one] } else { group }
  }

  var kept = @group_of[one], renamed = @group_of[other]
  if kept == renamed { return }
  if @members[kept].size < @members[renamed].size { swap(edit kept, edit renamed) }
  moved = replace(edit @members[renamed], [])
  for at, job in moved {
    invariant @group_of.size == before.size and every each, group in before {
      @group_of[each] == if moved[..at].has(each) { kept } else { group }
    }

    @group_of[job] = kept
  }

  @members[kept].extend(moved)
}
