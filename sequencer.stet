// Turns the simultaneous output of many jobs into one readable stream. One job has the floor and is
// shown live, while the others wait in bounded buffers. The tool that calls this keeps the
// processes, the pipes and the clock.

pub module

// A panic would lose every job's buffered text, so a release has to prove each index and sum.
must only panic explicitly

import ./core/job
import ./core/pacer { Pacer }
import ./core/queue { Queue, is_failure }
import ./core/screen { Screen }
import ./core/spelling { is_shown_as }
import ./core/transcript {
  Piece, adds, ending_of, is_in_line, notice_of, only_shows, opens_with, terminal_after, text_of,
}
import ./core/tty { Tty }

part proofs/sequencer

pub type JobId = job.JobId
pub type Exit = job.Exit
pub type Refusal = job.Refusal
pub type Buffering = job.Buffering
pub type Pacing = pacer.Pacing

// What the tool has to do after a call.
pub data Update {
  // Write these bytes to the terminal or the log, after those of every earlier update.
  text: List<u8> = [],
  // Stop reading this job's pipe, until a later update resumes it.
  stop_reading: JobId? = none,
  // Start reading this job's pipe again.
  resume_reading: JobId? = none,
}

// Adds what came later in the same call. A pause that begins and ends within it isn't named.
fn Update.add(edit self, take later: Update) {
  if @text.is_empty() { @text = take later.text } else { @text.extend(later.text) }
  if later.resume_reading is some(job) {
    if @stop_reading == job { @stop_reading = none } else { @resume_reading = job }
  }

  @stop_reading = later.stop_reading else @stop_reading
}

// The jobs that write to one terminal or log.
pub unique type Sequencer {
  queue: Queue,
  screen: Screen,
  pacer: Pacer,
  pushes: ProofOnly<List<Push>> = proof_only([]),
}
  // **Exactly once.** The screen has taken the start of what a job pushed, and the queue has the
  // rest.
  claim every job: JobId {
    pushed_by(@pushes, job) == @screen.taken(job) + @queue.unshown(job)
  }
  claim have_same_jobs(@queue, @screen) and @screen.can_continue()
  // An exit that was reported is the one that the job's status line gives.
  claim every method {
    every job: JobId {
      if (old self).exit_of(job) is some(exit) { @exit_of(job) == exit }
    }
  }
  claim every method except [push, pass_between, take_bytes] { @pushes == old @pushes }
  // **Then the fullest.** Only a pass or a call forward can cut a turn short, or pass over a fuller
  // buffer.
  claim every method except [pass_floor, call_forward] {
    if Sequencer.pass_floor never called { @queue.follows_in_order(old @queue) }
  }
  claim every method { @queue.tracks_lingering(old @queue) }
  // **No hidden failure.** The stream has told of each one, unless it's live or is still to go
  // first.
  claim every job: JobId {
    if is_failure(@exit_of(job)) and @queue.live != job and not @queue.is_urgent(job) {
      (ending_of(@screen.pieces, job) else notice_of(@screen.pieces, job)) == @exit_of(job)
    }
  }
  // A notice is owed just while the live job has failed and hasn't had one.
  claim (@queue.notice is not none)
    == (@queue.live is some(job)
      and is_failure(@exit_of(job))
      and notice_of(@screen.pieces, job) is none)
  claim if @queue.live is some(job) { @queue.is_lingering(job) == is_failure(@queue.exit_of(job)) }
  // **No stall.** Between calls, no job waits for a free floor, and the live job has no backlog.
  claim @queue.is_settled()
  claim every method { @queue.buffering == old @queue.buffering }
  // **Pacing.** No other call passes the floor unless the turn is due.
  claim every method except [pass_floor] {
    before Sequencer.pass_floor(state) { state.may_pass(old self) }
  }
  claim @pacer.has_observed(@queue)
  claim every method { @pacer.pacing == old @pacer.pacing }
  claim every method except [tell_time] { @pacer.now == old @pacer.now }
  claim every method except [push, pass_between, take_bytes] {
    @pacer.keeps_timers(old @pacer, @queue.live != old @queue.live, false)
  }

// Makes a sequencer in which only `pass_floor` and `call_forward` end a turn early.
export fn Sequencer.new(buffering: Buffering) -> Sequencer {
  claim result.queue.buffering == buffering and result.pacer.pacing is none
  claim result.pushes.is_empty() and result.screen.pieces.is_empty()

  Sequencer { queue: Queue.new(buffering), screen: Screen.new(), pacer: Pacer.new(none) }
}

// Makes a sequencer that also ends turns by itself. Tell it the time before each event, and at each
// deadline.
export fn Sequencer.with_pacing(buffering: Buffering, pacing: Pacing) -> Sequencer {
  claim result.queue.buffering == buffering and result.pacer.pacing == pacing
  claim result.pacer.now == 0
  claim result.pushes.is_empty() and result.screen.pieces.is_empty()

  Sequencer {
    queue: Queue.new(buffering, keeps_tally: true),
    screen: Screen.new(),
    pacer: Pacer.new(pacing),
  }
}

// Adds a job, whose labels will show `name`. A job can be added at any time.
export fn Sequencer.add_job(edit self, name: Str) -> JobId {
  claim not (old @queue).has_added(result) and @queue.is_open(result) and not @is_paused(result)
  claim @screen.pieces == old @screen.pieces

  id = @queue.add_job()
  @screen.add_job(id, name)
  id
}

// Takes the next bytes of a job's output, which may be cut anywhere. There's always room for
// `read_size` of them, unless the job is paused.
export fn Sequencer.push(edit self, job: JobId, bytes: [u8]) -> Update fails Refusal {
  // **Flow control.** A tool that pauses when it's told to is never refused.
  claim if old (@queue.is_open(job)
      and not @is_paused(job)
      and bytes.size <= @queue.buffering.read_size) {
    succeeds
  }

  claim if succeeds { tells_pauses(result, old @queue, @queue) } else { identical(self, old self) }
  spec room = old (@queue.buffering.capacity - @queue.unshown(job).size)
  spec filled = if room - bytes.size < old @queue.buffering.read_size { some(job) } else { none }
  claim if succeeds { @shows(result, old self, filled) }
  claim if succeeds { @has_pushed(job, bytes, old self) }
  claim if succeeds { @leaves_no_turn_due(old self) }
  claim if succeeds {
    is_new_turn = @queue.live != old @queue.live or Sequencer.pass_floor called
    @pacer.keeps_timers(old @pacer, is_new_turn, @queue.live == job and not bytes.is_empty())
  }

  // A wanted turn doesn't outlast a line feed, unless its job has failed.
  claim if succeeds
      and bytes.has('\n')
      and old (@queue.live == job and @pacer.is_wanted(@queue) and not @queue.has_failed(job)) {
    Sequencer.pass_floor called
  }

  if @split_point(job, bytes) is some(at) { return @pass_between(job, bytes[..at], bytes[at..]) }
  live = @queue.live
  var update = @take_bytes(job, bytes)
  if @must_pass(live) {
    spec usual = self
    update.add(@pass_floor())
    proof pass_keeps_failures_first(old self, usual, self, self, filled)
  }

  update
}

// Reads seldom stop at a line's end, so a wanted turn ends at the last one in a push. Returns where
// that is. A push that has to be refused is never split.
fn Sequencer.split_point(self, job: JobId, bytes: [u8]) -> Size? {
  if @pacer.live != job or not @pacer.awaits_line_end(@queue) { return none }
  if bytes.size > @queue.buffering.capacity { return none }
  (try bytes.find_last('\n')) + 1
}

// Shows the live job's last whole lines, passes the floor, and takes the rest as if pushed next.
fn Sequencer.pass_between(edit self, job: JobId, lines: [u8], rest: [u8]) -> Update {
  proved require @queue.live == job and @pacer.is_wanted(@queue) and not @queue.has_failed(job)
  proved require lines.last() == '\n' and lines.size + rest.size <= @queue.buffering.capacity
  claim succeeds == old @queue.is_open(job)
  claim if succeeds { tells_pauses(result, old @queue, @queue) } else { identical(self, old self) }
  claim if succeeds {
    Sequencer.pass_floor called and @shows(result, old self, none)
  }

  claim if succeeds { @has_pushed(job, lines + rest, old self) }
  claim if succeeds { @pacer.keeps_timers(old @pacer, true, false) }

  var update = @take_bytes(job, lines)
  spec usual = self
  prove @queue.live == job and @queue.unshown(job).is_empty()
  prove not @is_mid_line() by { prove not @screen.is_mid_line(job) }
  update.add(@pass_floor())
  spec passed = self
  prove adds(old @screen.pieces, @screen.pieces, update.text)
  update.add(@take_bytes(job, rest))
  proof pass_keeps_failures_first(old self, usual, passed, self, none)
  update
}

// Does a push's usual work.
fn Sequencer.take_bytes(edit self, job: JobId, bytes: [u8]) -> Update {
  claim succeeds
    == old (@queue.is_open(job)
      and @queue.unshown(job).size + bytes.size <= @queue.buffering.capacity)
  claim if succeeds { tells_pauses(result, old @queue, @queue) } else { identical(self, old self) }
  claim if succeeds {
    @shows(result, old self, none) and result.resume_reading is none
  }

  claim if succeeds { @has_pushed(job, bytes, old self) }
  claim only_shows(@screen.pieces, old @screen.pieces.size, job) and @has_exits_of(old self)
  claim @queue.differs_only_in(old @queue, job) and @queue.is_open(job) == old @queue.is_open(job)
  claim @queue.live == old @queue.live or (old @queue.live is none and @queue.live == job)
  claim if @queue.live != job { @screen.pieces == old @screen.pieces }
  claim if old @queue.live == job { @pacer.wanted_since == old @pacer.wanted_since }
  claim if succeeds and @queue.live != job {
    @queue.unshown(job) == (old @queue).unshown(job) + bytes
      and if (old @queue).is_waiting(job) { @queue.is_waiting(job) }
  }

  claim if succeeds {
    has_spoken = @queue.live == job and not bytes.is_empty()
    @pacer.keeps_timers(old @pacer, @queue.live != old @queue.live, has_spoken)
  }

  was_paused = @queue.live != job and @queue.is_paused(job)
  @queue.push(job, bytes)
  @pushes = proof_only(@pushes + [Push { job, bytes }])

  // This never takes the floor from another job, so it has no pipe to resume.
  text = show_turns(edit @queue, edit @screen).text
  prove if old @queue.live == job {
    @queue.buffered() == old @queue.buffered() and every each: JobId {
      @queue.is_urgent(each) == (old @queue).is_urgent(each)
        and @queue.is_paused(each) == (old @queue).is_paused(each)
    }
  }

  prove if old @queue.live == job { @queue.notice_of(job) == (old @queue).notice_of(job) }
  prove if old @queue.live == job { @queue.live == job and @queue.notice == old @queue.notice }
  prove if old @queue.live == job { @pacer.is_wanted(@queue) == @pacer.is_wanted(old @queue) }

  if not bytes.is_empty() { @pacer.hear(job) }
  @pacer.observe(@queue)
  is_filled = @queue.live != job and not was_paused and @queue.is_paused(job)
  Update { text, stop_reading: if is_filled { job } else { none } }
}

// Says that a job's pipe has reached its end. The job ends once it has exited too.
export fn Sequencer.close_output(edit self, job: JobId) -> Update fails Refusal {
  claim succeeds == old @queue.is_open(job) and not @queue.is_open(job)
  claim if succeeds { tells_pauses(result, old @queue, @queue) } else { identical(self, old self) }
  claim if succeeds { @shows(result, old self, none) }
  claim if succeeds { @leaves_no_turn_due(old self) }

  live = @queue.live
  @queue.close_output(job)
  var update = show_turns(edit @queue, edit @screen)
  @pacer.observe(@queue)
  if @must_pass(live) {
    spec usual = self
    update.add(@pass_floor())
    prove adds(old @screen.pieces, @screen.pieces, update.text)  // It's slow to prove later.
    proof pass_keeps_failures_first(old self, usual, self, self, none)
  }

  update
}

// Says how a job's process ended. Call this as soon as it's known, even if the pipe is paused or
// has more to read, so that a failure is shown early. The job ends once its output is closed too.
export fn Sequencer.report_exit(edit self, job: JobId, exit: Exit) -> Update fails Refusal {
  claim succeeds == old (@queue.has_added(job) and @exit_of(job) is none)
  claim if succeeds { tells_pauses(result, old @queue, @queue) } else { identical(self, old self) }
  claim if succeeds { @shows(result, old self, none) }
  claim if succeeds { @exit_of(job) == exit }
  claim if succeeds { @leaves_no_turn_due(old self) }

  live = @queue.live
  @queue.report_exit(job, exit)
  var update = show_turns(edit @queue, edit @screen)
  @pacer.observe(@queue)
  if @must_pass(live) {
    spec usual = self
    update.add(@pass_floor())
    prove adds(old @screen.pieces, @screen.pieces, update.text)  // It's slow to prove later.
    proof pass_keeps_failures_first(old self, usual, self, self, none)
  }

  update
}

// Tells the time, in milliseconds from 0. An earlier time counts as the latest so far, and that's
// when every other call happens.
export fn Sequencer.tell_time(edit self, time: u64) -> Update {
  claim @pacer.now == max(old @pacer.now, time)
  claim tells_pauses(result, old @queue, @queue) and @shows(result, old self, none)
  claim (@queue.live != old @queue.live) == (old self).is_due(@pacer.now)
  claim if @queue.live == old @queue.live { result == Update {} }

  @pacer.tell_time(time)
  if not @must_pass(@queue.live) { return Update {} }
  spec usual = self
  update = @pass_floor()
  proof pass_keeps_failures_first(old self, usual, self, self, none)
  update
}

// Returns the earliest time, not before now, at which `tell_time` would end the turn if no other
// call came first. Any call that returns an update may change it.
export fn Sequencer.deadline(self) -> u64? {
  claim if result is some(time) { time >= @pacer.now and @is_due(time) }
  claim every time: u64 {
    if time >= @pacer.now and @is_due(time) { result is some(first) and first <= time }
  }

  live = try @pacer.live
  @pacer.deadline(@queue, @screen.is_mid_line(live))
}

// Ask this after the usual work of a call that began with `live` on the floor. A turn never ends
// early in the call that began it, so an update still has at most one pipe to resume.
fn Sequencer.must_pass(self, live: JobId?) -> Bool {
  claim result == (@queue.live == live and @is_due(@pacer.now))

  @queue.live == live and @deadline() == @pacer.now
}

// Ends the live job's turn early, as when it has gone quiet or may be waiting for a paused job.
// Calling this again and again resumes every paused job, so long as no more jobs are added or
// called forward. Only two or more failed jobs that keep writing can hold up one that has exited
// with code 0. If no job is waiting, the next one that has something to show goes next.
export fn Sequencer.pass_floor(edit self) -> Update {
  claim tells_pauses(result, old @queue, @queue) and result.stop_reading is none
  claim @queue.live is none or @queue.live != old @queue.live
  claim @queue.has_only_given_turns(old @queue) and @has_exits_of(old self)
  claim every job: JobId { @queue.is_open(job) == (old @queue).is_open(job) }
  claim adds(old @screen.pieces, @screen.pieces, result.text)
  claim has_failures_first_on_pass(@screen.pieces, old @screen.pieces.size, old @queue)
  claim gives_notice_first(@screen.pieces, old @screen.pieces.size, old @queue)

  // **No endless pause.** Each pass gives the floor to an eligible job or one that's ahead of it in
  // line, or else it shows an urgent failure, which then lingers or is gone.
  claim every eligible: JobId {
    if (old @queue).is_eligible(eligible) {
      (@queue.live is some(job)
          and (old @queue).is_eligible(job)
          and (old @queue).has_waited_as_long(job, eligible))
        or any failed: JobId {
          (old @queue).is_urgent(failed)
            and (@queue.is_lingering(failed) or not @queue.jobs.has(failed))
        }
    }
  }

  // Urgent failures go first, and then the eligible job that has waited longest.
  claim every eligible: JobId {
    if (old @queue).is_eligible(eligible) {
      any next: JobId {
        (old @queue).is_next_on_pass(next) and (@queue.live == next or not @queue.jobs.has(next))
      }
    }
  }

  var update = show_notice(edit @queue, edit @screen)
  @queue.pass_floor()
  spec chosen = @queue.live
  prove if chosen is some(next) { (old @queue).is_next_on_pass(next) }
  update.add(show_turns(edit @queue, edit @screen))
  @pacer.observe(@queue)
  prove if chosen is some(next) and (old @queue).is_urgent(next) {
    @queue.is_lingering(next) or not @queue.jobs.has(next)
  }

  prove if chosen is some(next) and (old @queue).is_paused(next) { update.resume_reading == next }
  update
}

// Ends the live job's turn now and shows a waiting job, as when the user has asked to see it. Only
// failures still go first, and if one of those keeps the floor, the request is forgotten. Nothing
// changes if the job is live or isn't waiting.
export fn Sequencer.call_forward(edit self, job: JobId) -> Update fails Refusal {
  spec before = old @queue

  claim succeeds == (before.has_added(job) and ending_of(old @screen.pieces, job) is none)
  claim if not before.is_waiting(job) {
    identical(self, old self) and (fails or result == Update {})
  }

  claim if succeeds {
    tells_pauses(result, before, @queue) and result.stop_reading is none
  }

  claim if succeeds { adds(old @screen.pieces, @screen.pieces, result.text) }
  claim @queue.has_only_given_turns(before)

  // The live job's turn ends. The job that was called is shown, unless a failure keeps the floor.
  claim if before.is_waiting(job) {
    @queue.live != before.live
      and (@queue.live == job
        or not @queue.jobs.has(job)
        or (@queue.live is some(failed) and before.goes_before(failed, job)))
  }

  claim is_called_in_order(@screen.pieces, old @screen.pieces.size, before, job)
  claim has_failures_first_on_call(@screen.pieces, old @screen.pieces.size, before, job)
  claim if before.is_waiting(job) {
    gives_notice_first(@screen.pieces, old @screen.pieces.size, before)
  }

  if not @queue.can_call(job) { return Update {} }

  var update = show_called(edit @queue, edit @screen, job)
  spec (left, shown) = (@queue, @screen.pieces)
  update.add(show_turns(edit @queue, edit @screen))
  @pacer.observe(@queue)
  proof call_keeps_order(shown, @screen.pieces, old @screen.pieces.size, before, job)
  proof call_keeps_failures_first(shown, @screen.pieces, old @screen.pieces.size, before, left, job)
  update
}

// Returns the job that has the floor.
export fn Sequencer.live_job(self) -> JobId? {
  claim if result is some(job) { not @is_paused(job) }

  @queue.live
}

// Returns true if the tool shouldn't be reading this job's pipe for now.
export fn Sequencer.is_paused(self, job: JobId) -> Bool { @queue.is_paused(job) }

// Returns true if every job has ended and been shown.
export fn Sequencer.is_done(self) -> Bool {
  claim result == every job: JobId {
    if @queue.has_added(job) { ending_of(@screen.pieces, job) is not none }
  }

  // **Exactly once.** By then, the updates have had all that each job pushed, in its order.
  claim if result {
    every job: JobId {
      is_shown_as(pushed_by(@pushes, job), text_of(@screen.pieces, job))
    }
  }

  claim if result { terminal_after(@screen.pieces) == Tty {} }

  @queue.jobs.is_empty()
}

spec fn Sequencer.exit_of(self, job: JobId) -> Exit? {
  @queue.exit_of(job) else ending_of(@screen.pieces, job)
}

spec fn Sequencer.is_mid_line(self) -> Bool {
  @queue.live is some(job) and is_in_line(@screen.pieces, job)
}

spec fn Sequencer.is_due(self, time: Int) -> Bool { @pacer.is_due(@queue, @is_mid_line(), time) }

// Pacing only ends a turn that's due, and that didn't begin in this call.
spec fn Sequencer.may_pass(self, before: Sequencer) -> Bool {
  @is_due(@pacer.now)
    and @queue.live == before.queue.live
    and Sequencer.pass_floor never called
    // **No line is cut before its grace is over.**
    and if @is_mid_line() { @pacer.is_out_of_grace(@pacer.now) }
}

// A turn that's still due must have begun in this call.
spec fn Sequencer.leaves_no_turn_due(self, before: Sequencer) -> Bool {
  not @is_due(@pacer.now) or @queue.live != before.queue.live or Sequencer.pass_floor called
}

spec fn Sequencer.has_exits_of(self, before: Sequencer) -> Bool {
  every job: JobId { @exit_of(job) == before.exit_of(job) }
}

spec fn Sequencer.has_pushed(self, job: JobId, bytes: [u8], before: Sequencer) -> Bool {
  every each: JobId {
    pushed_by(@pushes, each)
      == pushed_by(before.pushes, each) + if each == job { bytes } else { [] }
  }
}

// The update's text is just what the call added to the transcript, and it has failures first.
spec fn Sequencer.shows(self, update: Update, before: Sequencer, filled: JobId?) -> Bool {
  adds(before.screen.pieces, @screen.pieces, update.text)
    and if Sequencer.pass_floor never called {
      has_failures_first(@screen.pieces, before.screen.pieces.size, before.queue)
    } else {
      @has_failures_first_on_paced_pass(before, filled)
    }
}

// **Failures first.** From `start` on, nothing is shown of a job that hasn't failed, unless it was
// already live, until each failed job that was waiting has been shown to its end.
spec fn has_failures_first(pieces: [Piece], start: Int, jobs: Queue) -> Bool {
  opaque

  every failed: JobId {
    every at, piece in pieces {
      if jobs.is_waiting(failed)
          and is_failure(jobs.exit_of(failed))
          and at >= start
          and piece.content is not :leave(_, _, _)
          and piece.job != jobs.live
          and not is_failure(jobs.exit_of(piece.job)) {
        ending_of(pieces[..at], failed) is not none
      }
    }
  }
}

// The same holds of a pass, with one exception: a paused job that's still running may go ahead of a
// lingering failure.
spec fn has_failures_first_on_pass(pieces: [Piece], start: Int, jobs: Queue) -> Bool {
  every failed: JobId {
    every at, piece in pieces {
      if jobs.is_waiting(failed)
          and is_failure(jobs.exit_of(failed))
          and at >= start
          and piece.content is not :leave(_, _, _)
          and piece.job != jobs.live
          and not is_failure(jobs.exit_of(piece.job)) {
        ending_of(pieces[..at], failed) is not none
          or (jobs.is_lingering(failed)
            and jobs.is_paused(piece.job)
            and jobs.exit_of(piece.job) is none)
      }
    }
  }
}

// It holds when a job is called forward too, except that if that job is still running, it may go
// ahead of a lingering failure.
spec fn has_failures_first_on_call(
  pieces: [Piece],
  start: Int,
  jobs: Queue,
  called: JobId,
) -> Bool {
  opaque

  every failed: JobId {
    every at, piece in pieces {
      if jobs.is_waiting(failed)
          and is_failure(jobs.exit_of(failed))
          and at >= start
          and piece.content is not :leave(_, _, _)
          and not is_failure(jobs.exit_of(piece.job)) {
        ending_of(pieces[..at], failed) is not none
          or (jobs.is_lingering(failed) and piece.job == called and jobs.exit_of(called) is none)
      }
    }
  }
}

// If a notice was owed, nothing is shown ahead of it.
spec fn gives_notice_first(pieces: [Piece], start: Int, jobs: Queue) -> Bool {
  if jobs.notice is some(notice) { opens_with(pieces, start, notice) }
}

// Until the job that was called has had its status line, only it and the failures that go before it
// have turns.
spec fn is_called_in_order(pieces: [Piece], start: Int, jobs: Queue, called: JobId) -> Bool {
  opaque

  every at, piece in pieces {
    at < start
      or piece.content is :leave(_, _, _) | :notice(_, _)
      or piece.job == called
      or jobs.goes_before(piece.job, called)
      or ending_of(pieces[..at], called) is not none
  }
}

// It holds of a pass by pacing too. The call itself may have reported the failure, or have paused
// the job whose buffer it `filled`.
spec fn Sequencer.has_failures_first_on_paced_pass(
  self,
  before: Sequencer,
  filled: JobId?,
) -> Bool {
  opaque

  (pieces, jobs) = (@screen.pieces, before.queue)
  every failed: JobId {
    every at, piece in pieces {
      if (jobs.is_waiting(failed) or (before.exit_of(failed) is none and failed != jobs.live))
          and is_failure(@exit_of(failed))
          and at >= before.screen.pieces.size
          and piece.content is not :leave(_, _, _)
          and piece.job != jobs.live
          and not is_failure(@exit_of(piece.job)) {
        ending_of(pieces[..at], failed) is not none
          or (jobs.is_lingering(failed)
            and (jobs.is_paused(piece.job) or piece.job == filled)
            and @exit_of(piece.job) is none)
      }
    }
  }
}

spec data Push { job: JobId, bytes: List<u8> }

spec fn pushed_by(pushes: [Push], job: JobId) -> [u8] {
  pushes.flat_map(push => if push.job == job { push.bytes } else { [] })
}

// The update names just the pipes that have become paused, and the open ones that no longer are.
spec fn tells_pauses(update: Update, before: Queue, after: Queue) -> Bool {
  every job: JobId {
    (update.stop_reading == job) == (after.is_paused(job) and not before.is_paused(job))
      and (update.resume_reading == job)
        == (before.is_paused(job) and after.is_open(job) and not after.is_paused(job))
  }
}

// A job that has been added is in both the queue and the screen, until it has had its status line.
// Until then, they agree on its notice too.
spec fn have_same_jobs(jobs: Queue, display: Screen) -> Bool {
  every job: JobId {
    display.has(job) == jobs.jobs.has(job)
      and (ending_of(display.pieces, job) is not none)
        == (jobs.has_added(job) and not jobs.jobs.has(job))
      and (ending_of(display.pieces, job) is not none
        or notice_of(display.pieces, job) == jobs.notice_of(job))
  }
}

// Call this before a turn ends early, or a failure would be hidden for as long as its pipe is open.
fn show_notice(edit jobs: Queue, edit display: Screen) -> Update {
  proved require have_same_jobs(jobs, display) and display.can_continue()
  claim have_same_jobs(jobs, display) and display.can_continue()
  claim jobs.has_only_taken_notice(old jobs)
  claim result.stop_reading is none and result.resume_reading is none
  claim adds(old display.pieces, display.pieces, result.text)
  claim moves_text(old jobs, old display, jobs, display)
  claim gives_notice_first(display.pieces, old display.pieces.size, old jobs)
  claim only_shows_notice(display.pieces, old display.pieces.size, old jobs)

  var update = Update {}
  if jobs.take_notice() is some(notice) { display.show_notice(notice, edit update.text) }
  update
}

// Shows all that's due. Only the last turn can be of a job whose pipe is open, since that job keeps
// the floor, so there's at most one pipe to resume.
fn show_turns(edit jobs: Queue, edit display: Screen) -> Update {
  proved require have_same_jobs(jobs, display) and display.can_continue()
  claim have_same_jobs(jobs, display) and display.can_continue()
  claim has_failures_first(display.pieces, old display.pieces.size, old jobs)
  claim jobs.is_settled() and tells_pauses(result, old jobs, jobs) and result.stop_reading is none
  claim every job: JobId { jobs.is_open(job) == (old jobs).is_open(job) }
  claim if (old jobs).keeps_floor() {
    jobs.live == old jobs.live and has_same_backlog(old jobs, jobs)
  }

  claim jobs.follows_in_order(old jobs) and jobs.tracks_lingering(old jobs)
  claim jobs.has_only_given_turns(old jobs)
  claim only_shows_served(display.pieces, old display.pieces.size, old jobs, jobs)
  claim if result.resume_reading is some(job) { jobs.live == job }
  claim if old jobs.live is some(job) and (old jobs).is_paused(job) { result.resume_reading == job }
  claim adds(old display.pieces, display.pieces, result.text)
  claim moves_text(old jobs, old display, jobs, display)
  claim if (old jobs).is_settled() { display.pieces == old display.pieces }
  claim every job: JobId {
    notice_of(display.pieces, job) == notice_of(old display.pieces, job)
  }

  var update = Update {}
  while jobs.pick() is some(next) {
    invariant jobs.follows_in_order(old jobs) and jobs.has_only_given_turns(old jobs)

    // A failure that keeps the floor is lingering by the end of its turn.
    invariant if jobs.is_settled() { jobs.tracks_lingering(old jobs) }
    invariant only_shows_served(display.pieces, old display.pieces.size, old jobs, jobs)

    // If the live job hasn't ended, no other job gets a turn.
    invariant if (old jobs).keeps_floor() {
      jobs.keeps_floor() and jobs.live == old jobs.live and has_same_backlog(old jobs, jobs)
    }

    invariant moves_text(old jobs, old display, jobs, display)
    invariant have_same_jobs(jobs, display) and display.can_continue()

    // The lemma below carries this past each turn.
    invariant has_failures_first(display.pieces, old display.pieces.size, old jobs)
    invariant jobs.is_settled() or is_left_of(jobs, old jobs)

    decreases jobs.jobs.size + (if jobs.is_settled() { 0 } else { 1 })

    turn = jobs.take_turn(next)
    spec earlier = display.pieces
    display.show(turn, edit update.text)
    proof turn_keeps_failures_first(
      earlier,
      display.pieces,
      old display.pieces.size,
      old jobs,
      turn.job,
    )
    if turn.was_paused { update.resume_reading = turn.job }
    if turn.ending is none { break }
  }

  update
}

// Ends the live job's turn. Then gives one to each failure that goes before the job that was
// called, and to that job, until one of them keeps the floor.
fn show_called(edit jobs: Queue, edit display: Screen, called: JobId) -> Update {
  proved require have_same_jobs(jobs, display) and display.can_continue()
  proved require jobs.is_waiting(called)
  spec before = old jobs
  spec start = old display.pieces.size

  claim have_same_jobs(jobs, display) and display.can_continue()
  claim tells_pauses(result, before, jobs) and result.stop_reading is none
  claim if result.resume_reading is some(job) { jobs.live == job }
  claim adds(old display.pieces, display.pieces, result.text)
  claim moves_text(before, old display, jobs, display)
  claim gives_notice_first(display.pieces, start, before)
  claim shows_in_order(display.pieces, start, before, called)
  claim every job: JobId {
    job == called or before.goes_before(job, called) or jobs.jobs.get(job) == before.jobs.get(job)
  }

  claim jobs.has_only_given_turns(before)
  claim if jobs.live is some(job) {
    (job == called or before.goes_before(job, called))
      and jobs.is_settled()
      and jobs.is_lingering(job) == is_failure(jobs.exit_of(job))
  } else {
    every job: JobId {
      if job == called or before.goes_before(job, called) { not jobs.jobs.has(job) }
    }
  }

  claim every job: JobId { jobs.is_open(job) == before.is_open(job) }

  var update = show_notice(edit jobs, edit display)
  proof notice_keeps_order(display.pieces, start, before, called)
  loop {
    invariant have_same_jobs(jobs, display) and display.can_continue()
    invariant adds(old display.pieces, display.pieces, update.text)
    invariant moves_text(before, old display, jobs, display)
    invariant gives_notice_first(display.pieces, start, before)
    invariant shows_in_order(display.pieces, start, before, called)
    invariant update.resume_reading is none and update.stop_reading is none
    invariant jobs.notice is none and jobs.is_waiting(called)
    invariant every job: JobId {
      jobs.jobs.get(job) == before.jobs.get(job)
        or (before.goes_before(job, called) and not jobs.jobs.has(job) and not before.is_open(job))
    }

    decreases jobs.jobs.size

    turn = jobs.take_turn(jobs.pick_on_call(called))
    spec earlier = display.pieces
    display.show(turn, edit update.text)
    proof turn_keeps_order(earlier, display.pieces, start, before, called, turn.job)
    if turn.was_paused { update.resume_reading = turn.job }
    if turn.job == called or turn.ending is none { return update }
  }
}
