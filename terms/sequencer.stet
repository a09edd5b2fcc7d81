// The terms that the claims in sequencer.stet use.

part of sequencer

spec fn Sequencer.exit_of(self, job: JobId) -> Exit? {
  @queue.exit_of(job) else ending_of(@screen.pieces, job)
}

spec fn Sequencer.is_mid_line(self) -> Bool {
  @queue.live is some(job) and is_in_line(@screen.pieces, job)
}

spec fn Sequencer.is_due(self, time: Int) -> Bool { @pacer.is_due(@queue, @is_mid_line(), time) }

// Pacing only ends a turn that's due, and that didn't begin in this call.
spec fn Sequencer.may_pass(self, before: Sequencer) -> Bool {
  @is_due(@pacer.now)
    and @queue.live == before.queue.live
    and Sequencer.pass_floor never called
    // **No line is cut before its grace is over.**
    and if @is_mid_line() { @pacer.is_out_of_grace(@pacer.now) }
}

// A turn that's still due must have begun in this call.
spec fn Sequencer.leaves_no_turn_due(self, before: Sequencer) -> Bool {
  not @is_due(@pacer.now) or @queue.live != before.queue.live or Sequencer.pass_floor called
}

spec fn Sequencer.has_exits_of(self, before: Sequencer) -> Bool {
  every job: JobId { @exit_of(job) == before.exit_of(job) }
}

spec fn Sequencer.has_pushed(self, job: JobId, bytes: [u8], before: Sequencer) -> Bool {
  every each: JobId {
    pushed_by(@pushes, each)
      == pushed_by(before.pushes, each) + if each == job { bytes } else { [] }
  }
}

// The update's text is just what the call added to the stream.
spec fn Sequencer.has_written(self, update: Update, before: Sequencer) -> Bool {
  adds(before.screen.pieces, @screen.pieces, update.text)
}

spec data Push { job: JobId, bytes: List<u8> }

spec fn pushed_by(pushes: [Push], job: JobId) -> [u8] {
  pushes.flat_map(push => if push.job == job { push.bytes } else { [] })
}

// The update names just the pipes that have become paused, and the open ones that no longer are.
spec fn tells_pauses(update: Update, before: Queue, after: Queue) -> Bool {
  every job: JobId {
    (update.stop_reading == job) == (after.is_paused(job) and not before.is_paused(job))
      and (update.resume_reading == job)
        == (before.is_paused(job) and after.is_open(job) and not after.is_paused(job))
  }
}

// A job that has been added is in both the queue and the screen, until it has had its status line.
// Until then, they agree on its notice too.
spec fn have_same_jobs(jobs: Queue, display: Screen) -> Bool {
  every job: JobId {
    display.has(job) == jobs.jobs.has(job)
      and (ending_of(display.pieces, job) is not none)
        == (jobs.has_added(job) and not jobs.jobs.has(job))
      and (ending_of(display.pieces, job) is not none
        or notice_of(display.pieces, job) == jobs.notice_of(job))
  }
}
