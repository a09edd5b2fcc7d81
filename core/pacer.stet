// Times the live job's turn, and says when it should end early. Times are in milliseconds.

import ./queue { JobId, Queue }

// When a sequencer ends a turn by itself. A turn is wanted while a new failure is waiting, a job is
// paused, or the backlog is exceeded.
pub data Pacing {
  // How many milliseconds the live job may stay quiet after a line, while another job is waiting.
  patience: u64,
  // How many milliseconds a wanted turn may go on, if its job is mid-line or has failed.
  grace: u64,
  // How many bytes all the buffers may hold before the turn is wanted. It isn't a hard limit.
  backlog: u64,
}

// Without pacing, no turn is ever wanted or due.
pub type Pacer {
  pub readonly pacing: Pacing?,
  // The latest time told.
  pub readonly now: u64 = 0,
  // The job whose turn is being timed.
  pub readonly live: JobId? = none,
  // When the turn began or its job last pushed bytes, whichever is later.
  pub readonly quiet_since: u64 = 0,
  // The turn has been wanted without a break since then.
  pub readonly wanted_since: u64? = none,
}

pub fn Pacer.new(pacing: Pacing?) -> Pacer { Pacer { pacing } }

pub fn Pacer.tell_time(edit self, time: u64) { @now = max(@now, time) }

// Notes that a job has pushed some bytes.
pub fn Pacer.hear(edit self, job: JobId) {
  if @live == job { @quiet_since = @now }
}

// Call this whenever the queue has settled after a change.
pub fn Pacer.observe(edit self, jobs: Queue) {
  pacing = @pacing else return
  if @live != jobs.live {
    @live = jobs.live
    @quiet_since = @now
    @wanted_since = none
  }

  tally = jobs.tally
  is_wanted = tally.urgent > 0 or tally.paused > 0 or tally.buffered > pacing.backlog
  @wanted_since = if is_wanted { @wanted_since else @now } else { none }
}

// Returns true if the turn should end as soon as its job's line does. A failed job's explanation
// may still be in its pipe, so it gets the whole grace.
pub fn Pacer.awaits_line_end(self, jobs: Queue) -> Bool {
  @wanted_since is not none and @live is some(job) and not jobs.has_failed(job)
}

// Returns the earliest time from now on at which the turn is due, if nothing else changes.
pub fn Pacer.deadline(self, jobs: Queue, is_mid_line: Bool) -> u64? {
  pacing = try @pacing
  if @awaits_line_end(jobs) and not is_mid_line { return @now }

  // A wait that would end after the largest time never ends.
  grace_end = if @wanted_since is some(since) { since.checked_add(pacing.grace) } else { none }
  is_idle = jobs.tally.waiting > 0 and not is_mid_line
  patience_end = if is_idle { @quiet_since.checked_add(pacing.patience) } else { none }
  max(@now, try earlier(grace_end, patience_end))
}

fn earlier(first: u64?, second: u64?) -> u64? {
  if first is some(a) and second is some(b) { min(a, b) } else { first else second }
}
