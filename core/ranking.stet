// Keeps the waiting jobs in order, so that no pick has to look at them all.

import sorted { SortedMap }
import ./job { Buffering, Job, JobId }

part terms/ranking, proofs/ranking

// The kinds of waiting job that the next one is picked from. Every waiting job is in one of the
// first two. A group without priorities goes only by how long its jobs have waited.
pub table Group  | has_priorities: Bool {
  urgent         | true
  not_urgent     | true
  lingering      | false
  paused_success | false
  other_paused   | false
}

// Returns the groups that a waiting job is in.
inline fn groups_of(job: Job, buffering: Buffering) -> [Group?; 3] {
  paused: Group = if job.exit == :code(0) { :paused_success } else { :other_paused }
  [
    if job.is_urgent() { :urgent } else { :not_urgent },
    if job.is_lingering() { :lingering } else { none },
    if job.is_paused(buffering) { paused } else { none },
  ]
}

// What a waiting job is judged by. The fields are compared in order, and the lowest rank goes
// first.
pub data Rank { priority: Int, place: Size, job: JobId }

pub Rank is Ordered

// Only a failure's priority is below 0, so those go first. Among the failures or the rest, a
// fuller buffer has a lower one.
inline fn priority_of(job: Job, buffering: Buffering) -> Int {
  if job.has_failed() { -1 - job.buffer.size } else { job.room(buffering) }
}

inline fn Group.rank_of(self, id: JobId, job: Job, place: Size, buffering: Buffering) -> Rank {
  Rank { priority: if @has_priorities { priority_of(job, buffering) } else { 0 }, place, job: id }
}

pub fn first_of(one: Rank?, other: Rank?) -> Rank? {
  if one is some(a) and other is some(b) { min(a, b) } else { one else other }
}

// The ranks of one group's jobs.
type Members { sorted: SortedMap<Rank, ()> = SortedMap.new() }
  claim @sorted.is_valid()

// In the order of `Group.all`.
type Groups { members: [Members; Group.all.size] = [Members {}; Group.all.size] }

type Change = add | remove

// Adds a job's ranks to the groups that it's in, or removes them.
inline fn Groups.apply(edit self, change: Change, id: JobId, job: Job, buffering: Buffering) {
  claim @has_applied(old self, change, groups_of(job, buffering), id, job, buffering)

  place = job.place else return
  groups = groups_of(job, buffering)
  for at, each in groups {
    invariant @has_applied(old self, change, groups[..at], id, job, buffering)

    group = each else continue
    rank = group.rank_of(id, job, place, buffering)
    edit members = @members[Int(group)]
    match change {
      :add => _ = members.sorted.put(rank, ())
      :remove => _ = members.sorted.remove(rank)
    }
  }
}

// A job that changes is set aside until the next pick, since moving it at every push would slow
// those down.
pub type Ranking {
  pub readonly buffering: Buffering,
  groups: Groups = Groups {},
  pub readonly unsorted: Set<JobId> = Set(),
}

pub fn Ranking.new(buffering: Buffering) -> Ranking { Ranking { buffering } }

// Call this before a job changes.
pub fn Ranking.set_aside(edit self, id: JobId, job: Job) {
  if @unsorted.add(id) { @groups.apply(:remove, id, job, @buffering) }
}

// Sorts the jobs that were set aside.
pub fn Ranking.refresh(edit self, jobs: Map<JobId, Job>) {
  proved require @agrees_with(jobs)
  claim @agrees_with(jobs) and @unsorted.is_empty() and @buffering == old @buffering

  if @unsorted.is_empty() { return }
  for id in @unsorted {
    invariant every each, job in jobs { _rest.has(each) or @has_ranks_of(each, job) }
    invariant @has_only_ranks_of(jobs, Set())

    if jobs.get(id) is some(job) { @groups.apply(:add, id, job, @buffering) }
  }

  @unsorted.clear()
}

pub fn Ranking.first_in(self, group: Group) -> Rank? {
  claim if result is some(first) { @groups.has(group, first) }
  claim every rank: Rank {
    if @groups.has(group, rank) { result is some(first) and first <= rank }
  }

  @groups.members[Int(group)].sorted.first()?.key
}

// Returns the first of all the waiting jobs.
pub fn Ranking.first(self) -> Rank? { first_of(@first_in(:urgent), @first_in(:not_urgent)) }

pub fn Ranking.first_failure(self) -> Rank? {
  rank = try @first()
  if rank.priority < 0 { rank } else { none }
}
