// The terms that the ranking's claims use.

part of ranking

// The groups have just the ranks of the jobs that aren't set aside.
pub spec fn Ranking.agrees_with(self, jobs: Map<JobId, Job>) -> Bool {
  opaque

  @has_only_ranks_of(jobs, @unsorted)
    and every id, job in jobs { @unsorted.has(id) or @has_ranks_of(id, job) }
}

spec fn Ranking.has_ranks_of(self, id: JobId, job: Job) -> Bool {
  every group: Group {
    if rank_in(group, id, job, @buffering) is some(rank) { @groups.has(group, rank) }
  }
}

spec fn Ranking.has_only_ranks_of(self, jobs: Map<JobId, Job>, aside: Set<JobId>) -> Bool {
  every group: Group {
    every rank: Rank {
      if @groups.has(group, rank) {
        jobs.get(rank.job) is some(job)
          and rank_in(group, rank.job, job, @buffering) == rank
          and not aside.has(rank.job)
      }
    }
  }
}

spec fn Groups.has(self, group: Group, rank: Rank) -> Bool { @members[Int(group)].sorted.has(rank) }

// Returns none if the job isn't waiting, or isn't in the group.
spec fn rank_in(group: Group, id: JobId, job: Job, buffering: Buffering) -> Rank? {
  place = try job.place
  if groups_of(job, buffering).has(group) { group.rank_of(id, job, place, buffering) } else { none }
}
