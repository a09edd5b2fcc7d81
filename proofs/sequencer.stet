// Lemmas, and the terms that only they and the private functions use.

part of sequencer

// Text and exits have only moved from the queue to the screen.
spec fn moves_text(old_jobs: Queue, old_display: Screen, jobs: Queue, display: Screen) -> Bool {
  every job: JobId {
    display.taken(job) + jobs.unshown(job) == old_display.taken(job) + old_jobs.unshown(job)
      and (jobs.exit_of(job) else ending_of(display.pieces, job))
        == (old_jobs.exit_of(job) else ending_of(old_display.pieces, job))
  }
}

// The buffers hold as much as before, apart from the live job's.
spec fn has_same_backlog(before: Queue, after: Queue) -> Bool {
  before.live is some(job)
    and after.buffered() - after.unshown(job).size == before.buffered() - before.unshown(job).size
}

// Some jobs that had ended have left. The others are as they were, and none of them has been given
// the floor.
spec fn has_only_lost_jobs(jobs: Queue, before: Queue) -> Bool {
  (jobs.live is none or jobs.live == before.live) and every job: JobId {
    jobs.jobs.get(job) == before.jobs.get(job)
      or (not jobs.jobs.has(job) and before.is_waiting(job) and not before.is_open(job))
  }
}

proof fn turn_keeps_failures_first(
  before: [Piece],
  after: [Piece],
  start: Int,
  jobs: Queue,
  switch: Switch,
  job: JobId,
) {
  require switch is :usual | :call(_), has_failures_first(before, start, jobs, switch)
  require before.is_prefix_of(after), only_shows(after, before.size, job)
  require (job == jobs.live and switch is :usual)
    or is_failure(jobs.exit_of(job))
    or every failed: JobId {
      if jobs.is_waiting(failed) and is_failure(jobs.exit_of(failed)) {
        ending_of(before, failed) is not none
          or (jobs.is_lingering(failed) and jobs.exit_of(job) is none and switch.favors(jobs, job))
      }
    }

  claim has_failures_first(after, start, jobs, switch)
}

// The pieces from `start` on are of jobs that are no longer waiting, apart from any that ends a
// turn.
spec fn only_shows_served(pieces: [Piece], start: Int, before: Queue, after: Queue) -> Bool {
  every at, piece in pieces {
    at < start
      or piece.content is :leave(_, _, _)
      or (before.is_waiting(piece.job) and not after.is_waiting(piece.job))
  }
}

// A call has kept its rules so far, and has yet to pass the floor.
spec fn Sequencer.has_done_usual_work(
  self,
  update: Update,
  before: Sequencer,
  pass: Switch,
) -> Bool {
  @has_written(update, before)
    and tells_pauses(update, before.queue, @queue)
    and @queue.follows_in_order(before.queue)
    and @queue.tracks_lingering(before.queue)
    and has_failures_first(@screen.pieces, before.screen.pieces.size, before.queue, :usual)
    and if @queue.live is not none and @queue.live == before.queue.live {
      @is_still_in_turn(before, pass) and update.resume_reading is none
    }
}

// A call has only shown the job that was live `before` it. All that
// has changed for the waiting jobs is what `pass` says.
spec fn Sequencer.is_still_in_turn(self, before: Sequencer, pass: Switch) -> Bool {
  pass is not :usual | :call(_)
    and before.queue.live is some(live)
    and @queue.live == live
    and only_shows(@screen.pieces, before.screen.pieces.size, live)
    and every job: JobId {
      pass.exit_of(before.queue, job) == @queue.exit_of(job)
        and (if @queue.is_paused(job) { pass.favors(before.queue, job) })
        and if job != live and pass.has_waiting_failure(before.queue, job) {
          @queue.is_waiting(job) and if @queue.is_lingering(job) { before.queue.is_lingering(job) }
        }
    }
}

// If a pass that follows a call's `usual` work has failures first, so does the whole call.
proof fn pass_keeps_failures_first(
  before: Sequencer,
  usual: Sequencer,
  after: [Piece],
  pass: Switch,
) {
  require usual.is_still_in_turn(before, pass), usual.screen.pieces.is_prefix_of(after)
  require has_failures_first(after, usual.screen.pieces.size, usual.queue, :pass)
  claim has_failures_first(after, before.screen.pieces.size, before.queue, pass)
}

// The rest of a push that was split belongs to the job that was live.
proof fn rest_keeps_failures_first(passed: [Piece], after: [Piece], start: Int, jobs: Queue) {
  require has_failures_first(passed, start, jobs, :pass), passed.is_prefix_of(after)
  require jobs.live is some(live) and only_shows(after, passed.size, live)
  claim has_failures_first(after, start, jobs, :pass)
}

// The pieces from `start` on only end a turn, or give a failure's notice.
spec fn only_shows_notice(pieces: [Piece], start: Int, jobs: Queue) -> Bool {
  every at, piece in pieces { at < start or ends_turn(piece, jobs) }
}

spec fn ends_turn(piece: Piece, jobs: Queue) -> Bool {
  piece.content is :leave(_, _, _)
    or (piece.content is :notice(_, _) and is_failure(jobs.exit_of(piece.job)))
}

proof fn turn_keeps_order(
  before: [Piece],
  after: [Piece],
  start: Int,
  jobs: Queue,
  called: JobId,
  job: JobId,
) {
  require lets_nobody_cut_in(before, start, jobs, called)
  require before.is_prefix_of(after), only_shows(after, before.size, job)
  require job == called or jobs.goes_before(job, called) or ending_of(before, called) is not none
  claim lets_nobody_cut_in(after, start, jobs, called)
}

// Only the waiting jobs and a notice that's owed can make a turn wanted.
proof fn live_turn_keeps_want(pacer: Pacer, before: Queue, after: Queue, live: JobId) {
  require before.live == live and after.live == live and before.is_settled() and after.is_settled()
  require after.differs_only_in(before, live) and after.buffering == before.buffering
  require has_same_backlog(before, after), after.notice_of(live) == before.notice_of(live)
  require after.exit_of(live) == before.exit_of(live),
    after.is_lingering(live) == before.is_lingering(live)
  require after.is_open(live) == before.is_open(live)
  claim pacer.is_wanted(after) == pacer.is_wanted(before)
}
