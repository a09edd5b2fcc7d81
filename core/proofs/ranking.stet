part of ranking

// The job's rank has been added to or removed from each group that's `done`, and no other has.
spec fn Groups.has_applied(
  self,
  before: Groups,
  change: Change,
  done: [Group?],
  id: JobId,
  job: Job,
  buffering: Buffering,
) -> Bool {
  every group: Group {
    every rank: Rank {
      is_changed = done.has(group) and rank_in(group, id, job, buffering) == rank
      @has(group, rank) == if is_changed { change is :add } else { before.has(group, rank) }
    }
  }
}

// A job that's set aside may change in any way.
pub proof fn change_keeps_agreement(
  ranking: Ranking,
  before: Map<JobId, Job>,
  after: Map<JobId, Job>,
  id: JobId,
) {
  require ranking.agrees_with(before), ranking.unsorted.has(id)
  require every other: JobId { other == id or after.get(other) == before.get(other) }
  claim ranking.agrees_with(after)
}
