part of sequencer

// Text and exits have only moved from the queue to the screen.
spec fn moves_text(old_jobs: Queue, old_display: Screen, jobs: Queue, display: Screen) -> Bool {
  every job: JobId {
    display.taken(job) + jobs.unshown(job) == old_display.taken(job) + old_jobs.unshown(job)
      and (jobs.exit_of(job) else ending_of(display.pieces, job))
        == (old_jobs.exit_of(job) else ending_of(old_display.pieces, job))
  }
}

// Jobs have left, but the others are as they were, and none of them has been given the floor.
spec fn is_left_of(jobs: Queue, before: Queue) -> Bool {
  (jobs.live is none or jobs.live == before.live) and every job: JobId {
    if jobs.jobs.has(job) { jobs.jobs.get(job) == before.jobs.get(job) }
  }
}

proof fn turn_keeps_failures_first(
  before: [Piece],
  after: [Piece],
  start: Int,
  jobs: Queue,
  job: JobId,
) {
  require has_failures_first(before, start, jobs)
  require before.is_prefix_of(after), only_shows(after, before.size, job)
  require job == jobs.live or is_failure(jobs.exit_of(job)) or every failed: JobId {
    if jobs.is_waiting(failed) and is_failure(jobs.exit_of(failed)) {
      ending_of(before, failed) is not none
    }
  }

  claim has_failures_first(after, start, jobs)
}
