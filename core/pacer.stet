// Times the live job's turn, and says when it should end early. Times are in milliseconds.

import ./job { JobId }
import ./queue { Queue, is_failure, tally_is_right }

// When a sequencer ends a turn by itself. A turn is wanted while a new failure is waiting, a job is
// paused, the backlog is exceeded, or the live job has failed and has had no notice.
pub data Pacing {
  // How many milliseconds the live job may stay quiet after a line, while another job is waiting.
  patience: u64,
  // How many milliseconds a wanted turn may go on, if its job is mid-line or has failed.
  grace: u64,
  // How many bytes all the buffers may hold before the turn is wanted. It isn't a hard limit.
  backlog: u64,
}

// Without pacing, no turn is ever wanted or due.
pub type Pacer {
  pub readonly pacing: Pacing?,
  // The latest time told.
  pub readonly now: u64 = 0,
  // The job whose turn is being timed.
  pub readonly live: JobId? = none,
  // When the turn began or its job last pushed bytes, whichever is later.
  pub readonly quiet_since: u64 = 0,
  // The turn has been wanted without a break since then.
  pub readonly wanted_since: u64? = none,
}
  claim @quiet_since <= @now and if @wanted_since is some(since) { since <= @now }

pub spec fn Pacer.is_wanted(self, jobs: Queue) -> Bool {
  @pacing is some(pacing)
    and ((any id: JobId { jobs.is_urgent(id) })
      or (any id: JobId { jobs.is_paused(id) })
      or jobs.buffered() > pacing.backlog
      or jobs.notice is not none)
}

pub spec fn Pacer.is_out_of_grace(self, time: Int) -> Bool {
  @pacing is some(pacing) and @wanted_since is some(since) and time - since >= pacing.grace
}

pub spec fn Pacer.is_due(self, jobs: Queue, is_mid_line: Bool, time: Int) -> Bool {
  pacing = @pacing else return false
  live = jobs.live else return false
  (@is_wanted(jobs) and not is_failure(jobs.exit_of(live)) and not is_mid_line)
    or @is_out_of_grace(time)
    or ((any id: JobId { jobs.is_waiting(id) })
      and not is_mid_line
      and time - @quiet_since >= pacing.patience)
}

// The pacer has seen the queue as it is now.
pub spec fn Pacer.has_observed(self, jobs: Queue) -> Bool {
  jobs.tally.is_kept == (@pacing is not none)
    and @live == (if @pacing is none { none } else { jobs.live })
    and (@wanted_since is not none) == @is_wanted(jobs)
}

// The grace runs from when the turn became wanted, and the patience from when its job last spoke.
// Each turn counts afresh.
pub spec fn Pacer.keeps_timers(self, before: Pacer, is_new_turn: Bool, has_spoken: Bool) -> Bool {
  if @pacing is none { return true }
  @quiet_since == (if is_new_turn or has_spoken { @now } else { before.quiet_since })
    and if @wanted_since is some(since) {
      since == if is_new_turn { @now } else { before.wanted_since else @now }
    }
}

pub fn Pacer.new(pacing: Pacing?) -> Pacer { Pacer { pacing } }

pub fn Pacer.tell_time(edit self, time: u64) { @now = max(@now, time) }

// Notes that a job has pushed some bytes.
pub fn Pacer.hear(edit self, job: JobId) {
  if @live == job { @quiet_since = @now }
}

// Call this whenever the queue has settled after a change.
pub fn Pacer.observe(edit self, jobs: Queue) {
  proved require jobs.tally.is_kept == (@pacing is not none)
  proved require if @pacing is none { @live is none and @wanted_since is none }
  claim @has_observed(jobs) and @keeps_timers(old self, @live != old @live, false)

  pacing = @pacing else return
  proof tally_is_right(jobs)
  if @live != jobs.live {
    @live = jobs.live
    @quiet_since = @now
    @wanted_since = none
  }

  tally = jobs.tally
  is_wanted = tally.urgent > 0
    or tally.paused > 0
    or tally.buffered > pacing.backlog
    or jobs.notice is not none
  @wanted_since = if is_wanted { @wanted_since else @now } else { none }
}

// Returns true if the turn should end as soon as its job's line does. A failed job's explanation
// may still be in its pipe, so it gets the whole grace.
pub fn Pacer.awaits_line_end(self, jobs: Queue) -> Bool {
  @wanted_since is not none and @live is some(job) and not jobs.has_failed(job)
}

// Returns the earliest time from now on at which the turn is due, if nothing else changes.
pub fn Pacer.deadline(self, jobs: Queue, is_mid_line: Bool) -> u64? {
  proved require @has_observed(jobs) and jobs.live is not none
  claim if result is some(time) { time >= @now and @is_due(jobs, is_mid_line, time) }
  claim every time: u64 {
    if time >= @now and @is_due(jobs, is_mid_line, time) { result is some(first) and first <= time }
  }

  pacing = try @pacing
  proof tally_is_right(jobs)
  if @awaits_line_end(jobs) and not is_mid_line { return @now }

  // A wait that would end after the largest time never ends.
  grace_end = if @wanted_since is some(since) { since.checked_add(pacing.grace) } else { none }
  is_idle = jobs.tally.waiting > 0 and not is_mid_line
  patience_end = if is_idle { @quiet_since.checked_add(pacing.patience) } else { none }
  max(@now, try earlier(grace_end, patience_end))
}

fn earlier(first: u64?, second: u64?) -> u64? {
  if first is some(a) and second is some(b) { min(a, b) } else { first else second }
}
