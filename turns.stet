// Moves turns and notices from the queue to the screen.

part of sequencer

// Call this before a turn ends early, or a failure would be hidden for as long as its pipe is open.
fn show_notice(edit jobs: Queue, edit display: Screen) -> Update {
  proved require have_same_jobs(jobs, display) and display.can_continue()
  claim have_same_jobs(jobs, display) and display.can_continue()
  claim jobs.has_only_taken_notice(old jobs)
  claim result.stop_reading is none and result.resume_reading is none
  claim adds(old display.pieces, display.pieces, result.text)
  claim moves_text(old jobs, old display, jobs, display)
  claim gives_notice_first(display.pieces, old display.pieces.size, old jobs)
  claim only_shows_notice(display.pieces, old display.pieces.size, old jobs)

  var update = Update {}
  if jobs.take_notice() is some(notice) { display.show_notice(notice, edit update.text) }
  update
}

// Shows all that's due. Only the last turn can be of a job whose pipe is open, since that job keeps
// the floor, so there's at most one pipe to resume.
fn show_turns(edit jobs: Queue, edit display: Screen) -> Update {
  proved require have_same_jobs(jobs, display) and display.can_continue()
  claim have_same_jobs(jobs, display) and display.can_continue()
  claim has_failures_first(display.pieces, old display.pieces.size, old jobs, :usual)
  claim jobs.is_settled() and tells_pauses(result, old jobs, jobs) and result.stop_reading is none
  claim every job: JobId { jobs.is_open(job) == (old jobs).is_open(job) }
  claim if (old jobs).keeps_floor() {
    jobs.live == old jobs.live and has_same_backlog(old jobs, jobs)
  }

  claim jobs.follows_in_order(old jobs) and jobs.tracks_lingering(old jobs)
  claim jobs.has_only_given_turns(old jobs)
  claim only_shows_served(display.pieces, old display.pieces.size, old jobs, jobs)
  claim if result.resume_reading is some(job) { jobs.live == job }
  claim if old jobs.live is some(job) and (old jobs).is_paused(job) { result.resume_reading == job }
  claim adds(old display.pieces, display.pieces, result.text)
  claim moves_text(old jobs, old display, jobs, display)
  claim if (old jobs).is_settled() { display.pieces == old display.pieces }
  claim every job: JobId {
    notice_of(display.pieces, job) == notice_of(old display.pieces, job)
  }

  var update = Update {}
  while jobs.pick() is some(next) {
    invariant jobs.follows_in_order(old jobs) and jobs.has_only_given_turns(old jobs)

    // A failure that keeps the floor is lingering by the end of its turn.
    invariant if jobs.is_settled() { jobs.tracks_lingering(old jobs) }
    invariant only_shows_served(display.pieces, old display.pieces.size, old jobs, jobs)

    // If the live job hasn't ended, no other job gets a turn.
    invariant if (old jobs).keeps_floor() {
      jobs.keeps_floor() and jobs.live == old jobs.live and has_same_backlog(old jobs, jobs)
    }

    invariant moves_text(old jobs, old display, jobs, display)
    invariant have_same_jobs(jobs, display) and display.can_continue()

    // The lemma below carries this past each turn.
    invariant has_failures_first(display.pieces, old display.pieces.size, old jobs, :usual)
    invariant jobs.is_settled() or has_only_lost_jobs(jobs, old jobs)

    decreases jobs.jobs.size + (if jobs.is_settled() { 0 } else { 1 })

    turn = jobs.take_turn(next)
    spec earlier = display.pieces
    display.show(turn, edit update.text)
    proof turn_keeps_failures_first(
      earlier,
      display.pieces,
      old display.pieces.size,
      old jobs,
      turn.job,
    )
    if turn.was_paused { update.resume_reading = turn.job }
    if turn.ending is none { break }
  }

  update
}

// Ends the live job's turn. Then gives one to each failure that goes before the job that was
// called, and to that job, until one of them keeps the floor.
fn show_called(edit jobs: Queue, edit display: Screen, called: JobId) -> Update {
  proved require have_same_jobs(jobs, display) and display.can_continue()
  proved require jobs.is_waiting(called)
  spec before = old jobs
  spec start = old display.pieces.size

  claim have_same_jobs(jobs, display) and display.can_continue()
  claim tells_pauses(result, before, jobs) and result.stop_reading is none
  claim if result.resume_reading is some(job) { jobs.live == job }
  claim adds(old display.pieces, display.pieces, result.text)
  claim moves_text(before, old display, jobs, display)
  claim gives_notice_first(display.pieces, start, before)
  claim shows_called_last(display.pieces, start, before, called)
  claim every job: JobId {
    job == called or before.goes_before(job, called) or jobs.jobs.get(job) == before.jobs.get(job)
  }

  claim jobs.has_only_given_turns(before)
  claim if jobs.live is some(job) {
    (job == called or before.goes_before(job, called))
      and jobs.is_settled()
      and jobs.is_lingering(job) == is_failure(jobs.exit_of(job))
  } else {
    every job: JobId {
      if job == called or before.goes_before(job, called) { not jobs.jobs.has(job) }
    }
  }

  claim every job: JobId { jobs.is_open(job) == before.is_open(job) }

  var update = show_notice(edit jobs, edit display)
  proof notice_keeps_order(display.pieces, start, before, called)
  loop {
    invariant have_same_jobs(jobs, display) and display.can_continue()
    invariant adds(old display.pieces, display.pieces, update.text)
    invariant moves_text(before, old display, jobs, display)
    invariant gives_notice_first(display.pieces, start, before)
    invariant shows_called_last(display.pieces, start, before, called)
    invariant update.resume_reading is none and update.stop_reading is none
    invariant jobs.notice is none and jobs.is_waiting(called)
    invariant every job: JobId {
      jobs.jobs.get(job) == before.jobs.get(job)
        or (before.goes_before(job, called) and not jobs.jobs.has(job) and not before.is_open(job))
    }

    decreases jobs.jobs.size

    turn = jobs.take_turn(jobs.pick_on_call(called))
    spec earlier = display.pieces
    display.show(turn, edit update.text)
    proof turn_keeps_order(earlier, display.pieces, start, before, called, turn.job)
    if turn.was_paused { update.resume_reading = turn.job }
    if turn.job == called or turn.ending is none { return update }
  }
}
