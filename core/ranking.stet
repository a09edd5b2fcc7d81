// Keeps the waiting jobs in order, so that no pick has to look at them all.

import sorted { SortedMap }
import ./job { Buffering, Job, JobId }

part proofs/ranking

// What a waiting job is judged by. The fields are compared in order, and the highest rank goes
// first. An earlier ticket has more seniority.
pub data Rank { has_failed: Bool, buffered: Size, seniority: Int, job: JobId }

pub Rank is Ordered

pub fn higher(first: Rank?, second: Rank?) -> Rank? {
  if first is some(a) and second is some(b) { max(a, b) } else { first else second }
}

// The kinds of waiting job that the next one is picked from. The first two have every waiting job,
// failures first and then the fullest. The rest go only by how long a job has waited.
type Group = urgent | not_urgent | lingering | paused_success | other_paused

// Returns none if the job isn't waiting, or isn't in the group.
inline fn rank_of(job: Job, id: JobId, group: Group, buffering: Buffering) -> Rank? {
  by_wait = Rank { has_failed: false, buffered: 0, seniority: -(try job.ticket), job: id }
  by_size = Rank { ..by_wait, has_failed: job.has_failed(), buffered: job.buffer.size }
  match group {
    :urgent if job.is_urgent() => by_size
    :not_urgent if not job.is_urgent() => by_size
    :lingering if job.is_lingering() => by_wait
    :paused_success if job.is_paused(buffering) and job.exit == :code(0) => by_wait
    :other_paused if job.is_paused(buffering) and job.exit != :code(0) => by_wait
    else => none
  }
}

// The jobs of one group, in order.
pub type Line { sorted: SortedMap<Rank, ()> = SortedMap.new() }
  claim @sorted.is_valid()

inline fn Line.add(edit self, rank: Rank?) {
  if rank is some(key) { _ = @sorted.put(key, ()) }
}

inline fn Line.remove(edit self, rank: Rank?) {
  if rank is some(key) { _ = @sorted.remove(key) }
}

pub fn Line.head(self) -> Rank? { @sorted.last()?.key }

// A job that changes is set aside until the next pick, since moving it at every push would slow
// those down.
pub type Ranking {
  pub readonly buffering: Buffering,
  pub readonly urgent: Line = Line {},
  pub readonly not_urgent: Line = Line {},
  pub readonly lingering: Line = Line {},
  pub readonly paused_success: Line = Line {},
  pub readonly other_paused: Line = Line {},
  pub readonly unsorted: Set<JobId> = Set(),
}

pub fn Ranking.new(buffering: Buffering) -> Ranking { Ranking { buffering } }

// Call this before a job changes.
pub fn Ranking.set_aside(edit self, id: JobId, job: Job) {
  if not @unsorted.add(id) or job.ticket is none { return }
  @urgent.remove(rank_of(job, id, :urgent, @buffering))
  @not_urgent.remove(rank_of(job, id, :not_urgent, @buffering))
  @lingering.remove(rank_of(job, id, :lingering, @buffering))
  @paused_success.remove(rank_of(job, id, :paused_success, @buffering))
  @other_paused.remove(rank_of(job, id, :other_paused, @buffering))
}

// Sorts the jobs that were set aside.
pub fn Ranking.refresh(edit self, jobs: Map<JobId, Job>) {
  proved require @agrees_with(jobs)
  claim @agrees_with(jobs) and @unsorted.is_empty() and @buffering == old @buffering

  if @unsorted.is_empty() { return }
  for id in @unsorted {
    invariant every each, job in jobs { _rest.has(each) or @has_ranks_of(each, job) }
    invariant @has_only_ranks_of(jobs, Set())

    job = jobs.get(id) else continue
    @urgent.add(rank_of(job, id, :urgent, @buffering))
    @not_urgent.add(rank_of(job, id, :not_urgent, @buffering))
    @lingering.add(rank_of(job, id, :lingering, @buffering))
    @paused_success.add(rank_of(job, id, :paused_success, @buffering))
    @other_paused.add(rank_of(job, id, :other_paused, @buffering))
  }

  @unsorted.clear()
}

pub fn Ranking.head(self) -> Rank? { higher(@urgent.head(), @not_urgent.head()) }
