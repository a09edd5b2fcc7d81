// The terms that the claims in sequencer.stet use.

part of sequencer

spec fn Sequencer.exit_of(self, job: JobId) -> Exit? {
  @queue.exit_of(job) else ending_of(@screen.pieces, job)
}

spec fn Sequencer.is_mid_line(self) -> Bool {
  @queue.live is some(job) and is_in_line(@screen.pieces, job)
}

spec fn Sequencer.is_due(self, time: Int) -> Bool { @pacer.is_due(@queue, @is_mid_line(), time) }

// Pacing only ends a turn that's due, and that didn't begin in this call.
spec fn Sequencer.may_pass(self, before: Sequencer) -> Bool {
  @is_due(@pacer.now)
    and @queue.live == before.queue.live
    and Sequencer.pass_floor never called
    // **No line is cut before its grace is over.**
    and if @is_mid_line() { @pacer.is_out_of_grace(@pacer.now) }
}

// A turn that's still due must have begun in this call.
spec fn Sequencer.leaves_no_turn_due(self, before: Sequencer) -> Bool {
  not @is_due(@pacer.now) or @queue.live != before.queue.live or Sequencer.pass_floor called
}

spec fn Sequencer.has_exits_of(self, before: Sequencer) -> Bool {
  every job: JobId { @exit_of(job) == before.exit_of(job) }
}

spec fn Sequencer.has_pushed(self, job: JobId, bytes: [u8], before: Sequencer) -> Bool {
  every each: JobId {
    pushed_by(@pushes, each)
      == pushed_by(before.pushes, each) + if each == job { bytes } else { [] }
  }
}

// The update's text is just what the call added to the transcript, and it has failures first.
spec fn Sequencer.shows(self, update: Update, before: Sequencer, filled: JobId?) -> Bool {
  adds(before.screen.pieces, @screen.pieces, update.text)
    and if Sequencer.pass_floor never called {
      has_failures_first(@screen.pieces, before.screen.pieces.size, before.queue)
    } else {
      @has_failures_first_on_paced_pass(before, filled)
    }
}

// **Failures first.** From `start` on, nothing is shown of a job that hasn't failed, unless it was
// already live, until each failed job that was waiting has been shown to its end.
spec fn has_failures_first(pieces: [Piece], start: Int, jobs: Queue) -> Bool {
  opaque

  every failed: JobId {
    every at, piece in pieces {
      if jobs.is_waiting(failed)
          and is_failure(jobs.exit_of(failed))
          and at >= start
          and piece.content is not :leave(_, _, _)
          and piece.job != jobs.live
          and not is_failure(jobs.exit_of(piece.job)) {
        ending_of(pieces[..at], failed) is not none
      }
    }
  }
}

// The same holds of a pass, with one exception: a paused job that's still running may go ahead of a
// lingering failure.
spec fn has_failures_first_on_pass(pieces: [Piece], start: Int, jobs: Queue) -> Bool {
  every failed: JobId {
    every at, piece in pieces {
      if jobs.is_waiting(failed)
          and is_failure(jobs.exit_of(failed))
          and at >= start
          and piece.content is not :leave(_, _, _)
          and piece.job != jobs.live
          and not is_failure(jobs.exit_of(piece.job)) {
        ending_of(pieces[..at], failed) is not none
          or (jobs.is_lingering(failed)
            and jobs.is_paused(piece.job)
            and jobs.exit_of(piece.job) is none)
      }
    }
  }
}

// It holds when a job is called forward too, except that if that job is still running, it may go
// ahead of a lingering failure.
spec fn has_failures_first_on_call(
  pieces: [Piece],
  start: Int,
  jobs: Queue,
  called: JobId,
) -> Bool {
  opaque

  every failed: JobId {
    every at, piece in pieces {
      if jobs.is_waiting(failed)
          and is_failure(jobs.exit_of(failed))
          and at >= start
          and piece.content is not :leave(_, _, _)
          and not is_failure(jobs.exit_of(piece.job)) {
        ending_of(pieces[..at], failed) is not none
          or (jobs.is_lingering(failed) and piece.job == called and jobs.exit_of(called) is none)
      }
    }
  }
}

// If a notice was owed, nothing is shown ahead of it.
spec fn gives_notice_first(pieces: [Piece], start: Int, jobs: Queue) -> Bool {
  if jobs.notice is some(notice) { opens_with(pieces, start, notice) }
}

// Until the job that was called has had its status line, only it and the failures that go before it
// have turns.
spec fn is_called_in_order(pieces: [Piece], start: Int, jobs: Queue, called: JobId) -> Bool {
  opaque

  every at, piece in pieces {
    at < start
      or piece.content is :leave(_, _, _) | :notice(_, _)
      or piece.job == called
      or jobs.goes_before(piece.job, called)
      or ending_of(pieces[..at], called) is not none
  }
}

// It holds of a pass by pacing too. The call itself may have reported the failure, or have paused
// the job whose buffer it `filled`.
spec fn Sequencer.has_failures_first_on_paced_pass(
  self,
  before: Sequencer,
  filled: JobId?,
) -> Bool {
  opaque

  (pieces, jobs) = (@screen.pieces, before.queue)
  every failed: JobId {
    every at, piece in pieces {
      if (jobs.is_waiting(failed) or (before.exit_of(failed) is none and failed != jobs.live))
          and is_failure(@exit_of(failed))
          and at >= before.screen.pieces.size
          and piece.content is not :leave(_, _, _)
          and piece.job != jobs.live
          and not is_failure(@exit_of(piece.job)) {
        ending_of(pieces[..at], failed) is not none
          or (jobs.is_lingering(failed)
            and (jobs.is_paused(piece.job) or piece.job == filled)
            and @exit_of(piece.job) is none)
      }
    }
  }
}

spec data Push { job: JobId, bytes: List<u8> }

spec fn pushed_by(pushes: [Push], job: JobId) -> [u8] {
  pushes.flat_map(push => if push.job == job { push.bytes } else { [] })
}

// The update names just the pipes that have become paused, and the open ones that no longer are.
spec fn tells_pauses(update: Update, before: Queue, after: Queue) -> Bool {
  every job: JobId {
    (update.stop_reading == job) == (after.is_paused(job) and not before.is_paused(job))
      and (update.resume_reading == job)
        == (before.is_paused(job) and after.is_open(job) and not after.is_paused(job))
  }
}

// A job that has been added is in both the queue and the screen, until it has had its status line.
// Until then, they agree on its notice too.
spec fn have_same_jobs(jobs: Queue, display: Screen) -> Bool {
  every job: JobId {
    display.has(job) == jobs.jobs.has(job)
      and (ending_of(display.pieces, job) is not none)
        == (jobs.has_added(job) and not jobs.jobs.has(job))
      and (ending_of(display.pieces, job) is not none
        or notice_of(display.pieces, job) == jobs.notice_of(job))
  }
}
