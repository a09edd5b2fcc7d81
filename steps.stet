// The steps that the public calls are made of.

part of sequencer

// Adds what came later in the same call. A pause that begins and ends within it isn't named.
fn Update.add(edit self, take later: Update) {
  if @text.is_empty() { @text = take later.text } else { @text.extend(later.text) }
  if later.resume_reading is some(job) {
    if @stop_reading == job { @stop_reading = none } else { @resume_reading = job }
  }

  @stop_reading = later.stop_reading else @stop_reading
}

// Passes the floor if the turn is due. Call this after the usual work of a call that began with
// `live` on the floor. A turn never ends early in the call that began it, so an update still has at
// most one pipe to resume. The proof needs the state `before` that call, and its kind of `pass`.
inline fn Sequencer.pass_if_due(
  edit self,
  live: JobId?,
  edit update: Update,
  before: ProofOnly<Sequencer>,
  pass: ProofOnly<Switch>,
) {
  proved require live == before.queue.live and @has_done_usual_work(update, before, pass)
  claim @has_written(update, before) and tells_pauses(update, before.queue, @queue)
  claim @has_put_failures_first(before, pass) and @leaves_no_turn_due(before)
  claim @queue.tracks_lingering(before.queue) and @has_exits_of(old self)
  claim every job: JobId { @queue.is_open(job) == (old @queue).is_open(job) }
  claim (Sequencer.pass_floor called) == old (@queue.live == live and @is_due(@pacer.now))
  claim if Sequencer.pass_floor called {
    @queue.live != live and @pacer.keeps_timers(before.pacer, true, false)
  } else {
    identical(self, old self) and update == old update and @queue.follows_in_order(before.queue)
  }

  if @queue.live != live or @deadline() != @pacer.now { return }
  update.add(@pass_floor())
  proof pass_keeps_failures_first(before, old self, @screen.pieces, pass)
}

// Reads seldom stop at a line's end, so a wanted turn ends at the last one in a push. Returns where
// that is. A push that has to be refused is never split.
fn Sequencer.split_point(self, job: JobId, bytes: [u8]) -> Size? {
  if @pacer.live != job or not @pacer.awaits_line_end(@queue) { return none }
  if bytes.size > @queue.buffering.capacity { return none }
  (try bytes.find_last('\n')) + 1
}

// Shows the live job's last whole lines, passes the floor, and takes the rest as if pushed next.
fn Sequencer.pass_between(edit self, job: JobId, lines: [u8], rest: [u8]) -> Update {
  proved require @queue.live == job and @pacer.is_wanted(@queue) and not @queue.has_failed(job)
  proved require lines.last() == '\n' and lines.size + rest.size <= @queue.buffering.capacity
  claim succeeds == old @queue.is_open(job)
  claim if succeeds { tells_pauses(result, old @queue, @queue) } else { identical(self, old self) }
  claim if succeeds { Sequencer.pass_floor called }
  claim if succeeds {
    @has_written(result, old self) and @has_put_failures_first(old self, :pass)
  }

  claim if succeeds { @has_pushed(job, lines + rest, old self) }
  claim if succeeds { @pacer.keeps_timers(old @pacer, true, false) }

  var update = @take_bytes(job, lines)
  spec usual = self
  prove @queue.live == job and @queue.unshown(job).is_empty()
  prove not @is_mid_line() by { prove not @screen.is_mid_line(job) }
  update.add(@pass_floor())
  spec passed = @screen.pieces
  prove adds(old @screen.pieces, @screen.pieces, update.text)
  proof pass_keeps_failures_first(old self, usual, passed, :pass)
  update.add(@take_bytes(job, rest))
  proof rest_keeps_failures_first(passed, @screen.pieces, old @screen.pieces.size, old @queue)
  update
}

// Does a push's usual work.
fn Sequencer.take_bytes(edit self, job: JobId, bytes: [u8]) -> Update {
  claim succeeds
    == old (@queue.is_open(job)
      and @queue.unshown(job).size + bytes.size <= @queue.buffering.capacity)
  claim if succeeds { tells_pauses(result, old @queue, @queue) } else { identical(self, old self) }
  claim if succeeds { result.resume_reading is none }
  claim if succeeds {
    @has_written(result, old self) and @has_put_failures_first(old self, :usual)
  }

  claim if succeeds { @has_pushed(job, bytes, old self) }
  claim only_shows(@screen.pieces, old @screen.pieces.size, job) and @has_exits_of(old self)
  claim @queue.differs_only_in(old @queue, job) and @queue.is_open(job) == old @queue.is_open(job)
  claim @queue.live == old @queue.live or (old @queue.live is none and @queue.live == job)
  claim if @queue.live != job { @screen.pieces == old @screen.pieces }
  claim if old @queue.live == job { @pacer.wanted_since == old @pacer.wanted_since }
  claim if succeeds and @queue.live != job {
    @queue.unshown(job) == (old @queue).unshown(job) + bytes
      and if (old @queue).is_waiting(job) { @queue.is_waiting(job) }
  }

  claim if succeeds {
    has_spoken = @queue.live == job and not bytes.is_empty()
    @pacer.keeps_timers(old @pacer, @queue.live != old @queue.live, has_spoken)
  }

  must_wait = @queue.live is some(live) and live != job
  was_paused = must_wait and @queue.is_paused(job)
  @queue.push(job, bytes)
  @pushes = proof_only(@pushes + [Push { job, bytes }])

  // This never takes the floor from another job, so it has no pipe to resume.
  text = if must_wait { [] } else { show_turns(edit @queue, edit @screen).text }

  // The live job's bytes go straight out, so they can't start or stop its grace.
  proof if old @queue.live == job { live_turn_keeps_want(@pacer, old @queue, @queue, job) }
  if not bytes.is_empty() { @pacer.hear(job) }
  @pacer.observe(@queue)
  is_filled = must_wait and not was_paused and @queue.is_paused(job)
  Update { text, stop_reading: if is_filled { job } else { none } }
}
