// The terms for the order of turns. Each is about the pieces that one call added to the stream,
// which begin at `start`, and about the `jobs` as that call found them.

part of sequencer

// How a call moved the floor on.
spec type Switch =
  // A job only left the floor by ending.
  | usual
  | pass
  // Pacing passed the floor, in a call that first filled this job's buffer or reported its exit.
  | pass_after_filling(JobId)
  | pass_after_exit(JobId, Exit)
  | call(JobId)

// **Failures first.** Nothing is shown of a job that hasn't failed until each failure that was
// waiting has had its status line. A turn that was under way may go on, unless a job is called
// forward. The one exception is for a running job that the switch `favors`.
spec fn has_failures_first(pieces: [Piece], start: Int, jobs: Queue, switch: Switch) -> Bool {
  opaque

  every failed: JobId {
    every at, piece in pieces {
      if switch.has_waiting_failure(jobs, failed)
          and at >= start
          and piece.content is not :leave(_, _, _)
          and (piece.job != jobs.live or switch is :call(_))
          and not is_failure(switch.exit_of(jobs, piece.job)) {
        ending_of(pieces[..at], failed) is not none
          or (jobs.is_lingering(failed)
            and switch.exit_of(jobs, piece.job) is none
            and switch.favors(jobs, piece.job))
      }
    }
  }
}

// If the job is still running, it may go ahead of a lingering failure.
spec fn Switch.favors(self, jobs: Queue, job: JobId) -> Bool {
  match self {
    :usual => false
    :pass | :pass_after_exit(_, _) => jobs.is_paused(job)
    :pass_after_filling(filled) => jobs.is_paused(job) or job == filled
    :call(called) => job == called
  }
}

// An exit that was reported just before the switch counts too.
spec fn Switch.exit_of(self, jobs: Queue, job: JobId) -> Exit? {
  if self is :pass_after_exit(exited, exit) and job == exited { exit } else { jobs.exit_of(job) }
}

// The job had failed by the time of the switch, and was waiting or had only just been reported.
spec fn Switch.has_waiting_failure(self, jobs: Queue, job: JobId) -> Bool {
  is_failure(@exit_of(jobs, job))
    and (jobs.is_waiting(job) or (jobs.exit_of(job) is none and job != jobs.live))
}

// The call had failures first. If it passed the floor, it did so as `pass` says.
spec fn Sequencer.has_put_failures_first(self, before: Sequencer, pass: Switch) -> Bool {
  switch = if Sequencer.pass_floor never called { Switch.usual } else { pass }
  has_failures_first(@screen.pieces, before.screen.pieces.size, before.queue, switch)
}

// If a notice was owed, nothing is shown ahead of it.
spec fn gives_notice_first(pieces: [Piece], start: Int, jobs: Queue) -> Bool {
  if jobs.notice is some(notice) { opens_with(pieces, start, notice) }
}

// Until the job that was called has had its status line, only it and the failures that go before it
// have turns.
spec fn lets_nobody_cut_in(pieces: [Piece], start: Int, jobs: Queue, called: JobId) -> Bool {
  opaque

  every at, piece in pieces {
    at < start
      or piece.content is :leave(_, _, _) | :notice(_, _)
      or piece.job == called
      or jobs.goes_before(piece.job, called)
      or ending_of(pieces[..at], called) is not none
  }
}
