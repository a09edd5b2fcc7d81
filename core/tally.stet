// Running totals over all jobs, so that pacing doesn't have to look at them.

import ./job { Buffering, Job }

pub data Tally {
  // A tool without pacing has no use for these, and doesn't pay for them.
  is_kept: Bool,
  waiting: Int = 0,
  urgent: Int = 0,
  paused: Int = 0,
  buffered: i128 = 0,
}

// Call this before a job changes, and `add` afterward. A job that isn't waiting counts for nothing.
pub fn Tally.remove(edit self, job: Job, buffering: Buffering) {
  if not @is_kept or job.place is none { return }
  @waiting -= 1
  if job.is_urgent() { @urgent -= 1 }
  if job.is_paused(buffering) { @paused -= 1 }
  @buffered -= job.buffer.size
}

pub fn Tally.add(edit self, job: Job, buffering: Buffering) {
  if not @is_kept or job.place is none { return }
  @waiting += 1
  if job.is_urgent() { @urgent += 1 }
  if job.is_paused(buffering) { @paused += 1 }
  @buffered += job.buffer.size
}
