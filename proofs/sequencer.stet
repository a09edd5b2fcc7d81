// Lemmas, and the terms that only they and the private functions use.

part of sequencer

// Text and exits have only moved from the queue to the screen.
spec fn moves_text(old_jobs: Queue, old_display: Screen, jobs: Queue, display: Screen) -> Bool {
  every job: JobId {
    display.taken(job) + jobs.unshown(job) == old_display.taken(job) + old_jobs.unshown(job)
      and (jobs.exit_of(job) else ending_of(display.pieces, job))
        == (old_jobs.exit_of(job) else ending_of(old_display.pieces, job))
  }
}

// The buffers hold as much as before, apart from the live job's.
spec fn has_same_backlog(before: Queue, after: Queue) -> Bool {
  before.live is some(job)
    and after.buffered() - after.unshown(job).size == before.buffered() - before.unshown(job).size
}

// Jobs have left, but the others are as they were, and none of them has been given the floor.
spec fn has_only_lost_jobs(jobs: Queue, before: Queue) -> Bool {
  (jobs.live is none or jobs.live == before.live) and every job: JobId {
    if jobs.jobs.has(job) { jobs.jobs.get(job) == before.jobs.get(job) }
  }
}

proof fn turn_keeps_failures_first(
  before: [Piece],
  after: [Piece],
  start: Int,
  jobs: Queue,
  job: JobId,
) {
  require has_failures_first(before, start, jobs, :usual)
  require before.is_prefix_of(after), only_shows(after, before.size, job)
  require job == jobs.live or is_failure(jobs.exit_of(job)) or every failed: JobId {
    if jobs.is_waiting(failed) and is_failure(jobs.exit_of(failed)) {
      ending_of(before, failed) is not none
    }
  }

  claim has_failures_first(after, start, jobs, :usual)
}

// The pieces from `start` on are of jobs that have left the line, apart from any that ends a turn.
spec fn only_shows_served(pieces: [Piece], start: Int, before: Queue, after: Queue) -> Bool {
  every at, piece in pieces {
    at < start
      or piece.content is :leave(_, _, _)
      or (before.is_waiting(piece.job) and not after.is_waiting(piece.job))
  }
}

// A paced call does its usual work, passes the floor, and may then take the rest of a push.
proof fn pass_keeps_failures_first(
  before: Sequencer,
  usual: Sequencer,
  passed: Sequencer,
  after: Sequencer,
  pass: Switch,
) {
  require before.screen.pieces.is_prefix_of(usual.screen.pieces)
  require usual.screen.pieces.is_prefix_of(passed.screen.pieces)
  require passed.screen.pieces.is_prefix_of(after.screen.pieces)
  require usual.queue.live == before.queue.live and after.has_exits_of(usual)
  require before.queue.live is some(live)
    and only_shows(usual.screen.pieces, before.screen.pieces.size, live)
    and only_shows(after.screen.pieces, passed.screen.pieces.size, live)
  require has_failures_first(passed.screen.pieces, usual.screen.pieces.size, usual.queue, :pass)
  require every job: JobId {
    if usual.queue.is_paused(job) { pass.favors(before.queue, job) }
  }

  require every job: JobId {
    if job != before.queue.live
        and is_failure(usual.exit_of(job))
        and (before.queue.is_waiting(job) or before.exit_of(job) is none) {
      usual.queue.is_waiting(job)
        and if usual.queue.is_lingering(job) { before.queue.is_lingering(job) }
    }
  }

  claim has_failures_first(after.screen.pieces, before.screen.pieces.size, before.queue, pass)
}

// The pieces from `start` on only end a turn, or give a failure's notice.
spec fn only_shows_notice(pieces: [Piece], start: Int, jobs: Queue) -> Bool {
  every at, piece in pieces { at < start or ends_turn(piece, jobs) }
}

spec fn ends_turn(piece: Piece, jobs: Queue) -> Bool {
  piece.content is :leave(_, _, _)
    or (piece.content is :notice(_, _) and is_failure(jobs.exit_of(piece.job)))
}

// The turns from `start` on are of the job that was called, or the failures that go before it. Its
// own follows all of their status lines.
spec fn shows_called_last(pieces: [Piece], start: Int, jobs: Queue, called: JobId) -> Bool {
  opaque

  every at, piece in pieces {
    if at >= start and not ends_turn(piece, jobs) and not jobs.goes_before(piece.job, called) {
      piece.job == called and every job: JobId {
        if jobs.goes_before(job, called) { ending_of(pieces[..at], job) is not none }
      }
    }
  }
}

proof fn notice_keeps_order(pieces: [Piece], start: Int, jobs: Queue, called: JobId) {
  require only_shows_notice(pieces, start, jobs)
  claim shows_called_last(pieces, start, jobs, called)
}

proof fn turn_keeps_order(
  before: [Piece],
  after: [Piece],
  start: Int,
  jobs: Queue,
  called: JobId,
  job: JobId,
) {
  require shows_called_last(before, start, jobs, called)
  require before.is_prefix_of(after), only_shows(after, before.size, job)
  require jobs.goes_before(job, called)
    or (job == called and every each: JobId {
      if jobs.goes_before(each, called) { ending_of(before, each) is not none }
    })

  claim shows_called_last(after, start, jobs, called)
}

// A call forward has `shown` its turns, and only goes on if the job that was called has ended.
proof fn call_keeps_order(shown: [Piece], after: [Piece], start: Int, jobs: Queue, called: JobId) {
  require shows_called_last(shown, start, jobs, called)
  require shown.is_prefix_of(after), shown == after or ending_of(shown, called) is not none
  claim lets_nobody_cut_in(after, start, jobs, called)
}

// The jobs that are `left` after those turns are shown in the usual order.
proof fn call_keeps_failures_first(
  shown: [Piece],
  after: [Piece],
  start: Int,
  jobs: Queue,
  left: Queue,
  called: JobId,
) {
  require shows_called_last(shown, start, jobs, called)
  require shown.is_prefix_of(after), has_failures_first(after, shown.size, left, :usual)
  require shown == after
    or (left.live is none and every job: JobId {
      if job == called or jobs.goes_before(job, called) {
        ending_of(shown, job) is not none and not left.jobs.has(job)
      }
    })

  require every job: JobId {
    job == called or jobs.goes_before(job, called) or left.jobs.get(job) == jobs.jobs.get(job)
  }

  claim has_failures_first(after, start, jobs, :call(called))
}
