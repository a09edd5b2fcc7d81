part of ranking

// The lines have just the ranks of the jobs that aren't set aside.
pub spec fn Ranking.agrees_with(self, jobs: Map<JobId, Job>) -> Bool {
  opaque

  @has_only_ranks_of(jobs, @unsorted)
    and every id, job in jobs { @unsorted.has(id) or @has_ranks_of(id, job) }
}

spec fn Ranking.has_ranks_of(self, id: JobId, job: Job) -> Bool {
  @urgent.has(rank_of(job, id, :urgent, @buffering))
    and @not_urgent.has(rank_of(job, id, :not_urgent, @buffering))
    and @lingering.has(rank_of(job, id, :lingering, @buffering))
    and @paused_success.has(rank_of(job, id, :paused_success, @buffering))
    and @other_paused.has(rank_of(job, id, :other_paused, @buffering))
}

spec fn Ranking.has_only_ranks_of(self, jobs: Map<JobId, Job>, aside: Set<JobId>) -> Bool {
  @urgent.has_only(:urgent, jobs, aside, @buffering)
    and @not_urgent.has_only(:not_urgent, jobs, aside, @buffering)
    and @lingering.has_only(:lingering, jobs, aside, @buffering)
    and @paused_success.has_only(:paused_success, jobs, aside, @buffering)
    and @other_paused.has_only(:other_paused, jobs, aside, @buffering)
}

spec fn Line.has(self, rank: Rank?) -> Bool {
  if rank is some(key) { @sorted.has(key) }
}

spec fn Line.has_only(
  self,
  group: Group,
  jobs: Map<JobId, Job>,
  aside: Set<JobId>,
  buffering: Buffering,
) -> Bool {
  every entry in @sorted.entries() {
    id = entry.key.job
    jobs.get(id) is some(job)
      and rank_of(job, id, group, buffering) == entry.key
      and not aside.has(id)
  }
}

// A job that's set aside may change in any way.
pub proof fn change_keeps_agreement(
  ranking: Ranking,
  before: Map<JobId, Job>,
  after: Map<JobId, Job>,
  id: JobId,
) {
  require ranking.agrees_with(before), ranking.unsorted.has(id)
  require every other: JobId { other == id or after.get(other) == before.get(other) }
  claim ranking.agrees_with(after)
}
