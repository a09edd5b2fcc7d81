// Moves turns and notices from the queue to the screen.

part of sequencer

// Call this before a turn ends early, or a failure would be hidden for as long as its pipe is open.
fn show_notice(edit jobs: Queue, edit display: Screen) -> Update {
  proved require have_same_jobs(jobs, display) and display.can_continue()
  claim have_same_jobs(jobs, display) and display.can_continue()
  claim jobs.has_only_taken_notice(old jobs)
  claim result.stop_reading is none and result.resume_reading is none
  claim adds(old display.pieces, display.pieces, result.text)
  claim moves_text(old jobs, old display, jobs, display)
  claim gives_notice_first(display.pieces, old display.pieces.size, old jobs)
  claim only_shows_notice(display.pieces, old display.pieces.size, old jobs)

  var update = Update {}
  if jobs.take_notice() is some(notice) { display.show_notice(notice, edit update.text) }
  update
}

// Shows all that's due. If a job is `called` forward, the live job's turn ends, and the failures
// that go before that job are shown and then it is. The first job that hasn't ended keeps the
// floor, so there's at most one pipe to resume.
fn show_turns(edit jobs: Queue, edit display: Screen, called: JobId? = none) -> Update {
  proved require have_same_jobs(jobs, display) and display.can_continue()
  proved require if called is some(job) {
    jobs.is_waiting(job) and jobs.is_settled() and jobs.notice is none
  }

  spec before = old jobs
  spec start = old display.pieces.size
  spec switch = if called is some(job) { Switch.call(job) } else { Switch.usual }

  claim have_same_jobs(jobs, display) and display.can_continue()
  claim adds(old display.pieces, display.pieces, result.text)
  claim moves_text(before, old display, jobs, display)
  claim every job: JobId {
    notice_of(display.pieces, job) == notice_of(old display.pieces, job)
  }

  claim has_failures_first(display.pieces, start, before, switch)
  claim only_shows_served(display.pieces, start, before, jobs)
  claim jobs.is_settled() and jobs.has_only_given_turns(before) and jobs.tracks_lingering(before)
  claim every job: JobId { jobs.is_open(job) == before.is_open(job) }
  claim tells_pauses(result, before, jobs) and result.stop_reading is none
  claim if result.resume_reading is some(job) { jobs.live == job }
  claim if before.live is some(job) and before.is_paused(job) { result.resume_reading == job }

  claim if called is none {
    jobs.follows_in_order(before)
      and (if before.keeps_floor() { jobs.live == before.live and has_same_backlog(before, jobs) })
      and (if before.is_settled() { display.pieces == old display.pieces })
  }

  claim if before.live is some(job) and jobs.live == job {
    only_shows(display.pieces, start, job) and jobs.differs_only_in(before, job)
  }

  claim if called is some(job) {
    lets_nobody_cut_in(display.pieces, start, before, job) and jobs.has_answered_call(before, job)
  }

  var update = Update {}, pending = called
  loop {
    invariant have_same_jobs(jobs, display) and display.can_continue()
    invariant adds(old display.pieces, display.pieces, update.text)
    invariant moves_text(before, old display, jobs, display)
    invariant every job: JobId {
      notice_of(display.pieces, job) == notice_of(old display.pieces, job)
    }

    invariant update.resume_reading is none and update.stop_reading is none
    invariant has_only_lost_jobs(jobs, before)
    invariant jobs.live is none or display.pieces == old display.pieces
    invariant has_failures_first(display.pieces, start, before, switch)
    invariant only_shows_served(display.pieces, start, before, jobs)
    invariant if called is none { jobs.follows_in_order(before) }
    invariant if called is none and (before.keeps_floor() or before.is_settled()) {
      identical(jobs, before) and display.pieces == old display.pieces
    }

    invariant pending is none or (pending == called and jobs.notice is none)
    invariant if called is some(job) {
      lets_nobody_cut_in(display.pieces, start, before, job)
        and jobs.jobs.has(job) == (pending is not none)
        and (pending is not none or jobs.live is none)
    }

    decreases jobs.jobs.size

    next = if pending is some(job) { jobs.pick_on_call(job) } else { jobs.pick() else break }
    if next == pending { pending = none }
    turn = jobs.take_turn(next)
    spec earlier = display.pieces
    display.show(turn, edit update.text)
    proof {
      turn_keeps_failures_first(earlier, display.pieces, start, before, switch, next)
      if called is some(job) {
        turn_keeps_order(earlier, display.pieces, start, before, job, next)
      }
    }

    if turn.was_paused { update.resume_reading = next }
    if turn.ending is none { break }
  }

  update
}
