part of ranking

// The groups have just the ranks of the jobs that aren't set aside.
pub spec fn Ranking.agrees_with(self, jobs: Map<JobId, Job>) -> Bool {
  opaque

  @has_only_ranks_of(jobs, @unsorted)
    and every id, job in jobs { @unsorted.has(id) or @has_ranks_of(id, job) }
}

spec fn Ranking.has_ranks_of(self, id: JobId, job: Job) -> Bool {
  every group: Group {
    if rank_in(group, id, job, @buffering) is some(rank) {
      @groups.members[Int(group)].sorted.has(rank)
    }
  }
}

spec fn Ranking.has_only_ranks_of(self, jobs: Map<JobId, Job>, aside: Set<JobId>) -> Bool {
  every group: Group {
    every entry in @groups.members[Int(group)].sorted.entries() {
      id = entry.key.job
      jobs.get(id) is some(job)
        and rank_in(group, id, job, @buffering) == entry.key
        and not aside.has(id)
    }
  }
}

// Returns none if the job isn't waiting, or isn't in the group.
spec fn rank_in(group: Group, id: JobId, job: Job, buffering: Buffering) -> Rank? {
  place = try job.place
  if groups_of(job, buffering).has(group) { group.rank_of(id, job, place, buffering) } else { none }
}

// A job that's set aside may change in any way.
pub proof fn change_keeps_agreement(
  ranking: Ranking,
  before: Map<JobId, Job>,
  after: Map<JobId, Job>,
  id: JobId,
) {
  require ranking.agrees_with(before), ranking.unsorted.has(id)
  require every other: JobId { other == id or after.get(other) == before.get(other) }
  claim ranking.agrees_with(after)
}
