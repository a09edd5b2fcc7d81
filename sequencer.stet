// Turns the simultaneous output of many jobs into one readable stream. One job has the floor and is
// shown live, while the others wait in bounded buffers. The tool that calls this keeps the
// processes, the pipes and the clock.

pub module

// A panic would lose every job's buffered text, so a release has to prove each index and sum.
must only panic explicitly

import ./core/job
import ./core/pacer { Pacer }
import ./core/queue { Queue, is_failure }
import ./core/screen { Screen }
import ./core/spelling { is_shown_as }
import ./core/transcript {
  Piece, adds, ending_of, is_in_line, notice_of, only_shows, opens_with, terminal_after, text_of,
}
import ./core/tty { Tty }

part steps, turns, terms/order, terms/sequencer, proofs/sequencer

pub type JobId = job.JobId
pub type Exit = job.Exit
pub type Refusal = job.Refusal
pub type Buffering = job.Buffering
pub type Pacing = pacer.Pacing

// What the tool has to do after a call.
pub data Update {
  // Write these bytes to the terminal or the log, after those of every earlier update.
  text: List<u8> = [],
  // Stop reading this job's pipe, until a later update resumes it.
  stop_reading: JobId? = none,
  // Start reading this job's pipe again.
  resume_reading: JobId? = none,
}

// The jobs that write to one terminal or log.
pub unique type Sequencer {
  queue: Queue,
  screen: Screen,
  pacer: Pacer,
  pushes: ProofOnly<List<Push>> = proof_only([]),
}
  // **Exactly once.** The screen has taken the start of what a job pushed, and the queue has the
  // rest.
  claim every job: JobId {
    pushed_by(@pushes, job) == @screen.taken(job) + @queue.unshown(job)
  }
  claim have_same_jobs(@queue, @screen) and @screen.can_continue()
  // An exit that was reported is the one that the job's status line gives.
  claim every method {
    every job: JobId {
      if (old self).exit_of(job) is some(exit) { @exit_of(job) == exit }
    }
  }
  claim every method except [push, pass_between, take_bytes] { @pushes == old @pushes }
  // **Then the fullest.** Only a pass or a call forward can cut a turn short, or pass over a fuller
  // buffer.
  claim every method except [pass_floor, call_forward] {
    if Sequencer.pass_floor never called { @queue.follows_in_order(old @queue) }
  }
  claim every method { @queue.tracks_lingering(old @queue) }
  // **No hidden failure.** The stream has told of each one, unless it's live or is still to go
  // first.
  claim every job: JobId {
    if is_failure(@exit_of(job)) and @queue.live != job and not @queue.is_urgent(job) {
      (ending_of(@screen.pieces, job) else notice_of(@screen.pieces, job)) == @exit_of(job)
    }
  }
  // A notice is owed just while the live job has failed and hasn't had one.
  claim (@queue.notice is not none)
    == (@queue.live is some(job)
      and is_failure(@exit_of(job))
      and notice_of(@screen.pieces, job) is none)
  claim if @queue.live is some(job) { @queue.is_lingering(job) == is_failure(@queue.exit_of(job)) }
  // **No stall.** Between calls, no job waits for a free floor, and the live job has no backlog.
  claim @queue.is_settled()
  claim every method { @queue.buffering == old @queue.buffering }
  // **Pacing.** No other call passes the floor unless the turn is due.
  claim every method except [pass_floor] {
    before Sequencer.pass_floor(state) { state.may_pass(old self) }
  }
  claim @pacer.has_observed(@queue)
  claim every method { @pacer.pacing == old @pacer.pacing }
  claim every method except [tell_time] { @pacer.now == old @pacer.now }
  claim every method except [push, pass_between, take_bytes] {
    @pacer.keeps_timers(old @pacer, @queue.live != old @queue.live, false)
  }

// Makes a sequencer in which only `pass_floor` and `call_forward` end a turn early.
export fn Sequencer.new(buffering: Buffering) -> Sequencer {
  claim result.queue.buffering == buffering and result.pacer.pacing is none
  claim result.pushes.is_empty() and result.screen.pieces.is_empty()

  Sequencer { queue: Queue.new(buffering), screen: Screen.new(), pacer: Pacer.new(none) }
}

// Makes a sequencer that also ends turns by itself. Tell it the time before each event, and at each
// deadline.
export fn Sequencer.with_pacing(buffering: Buffering, pacing: Pacing) -> Sequencer {
  claim result.queue.buffering == buffering and result.pacer.pacing == pacing
  claim result.pacer.now == 0
  claim result.pushes.is_empty() and result.screen.pieces.is_empty()

  Sequencer {
    queue: Queue.new(buffering, keeps_tally: true),
    screen: Screen.new(),
    pacer: Pacer.new(pacing),
  }
}

// Adds a job, whose labels will show `name`. A job can be added at any time.
export fn Sequencer.add_job(edit self, name: Str) -> JobId {
  claim not (old @queue).has_added(result) and @queue.is_open(result) and not @is_paused(result)
  claim @screen.pieces == old @screen.pieces

  id = @queue.add_job()
  @screen.add_job(id, name)
  id
}

// Takes the next bytes of a job's output, which may be cut anywhere. There's always room for
// `read_size` of them, unless the job is paused.
export fn Sequencer.push(edit self, job: JobId, bytes: [u8]) -> Update fails Refusal {
  // **Flow control.** A tool that pauses when it's told to is never refused.
  claim if old (@queue.is_open(job)
      and not @is_paused(job)
      and bytes.size <= @queue.buffering.read_size) {
    succeeds
  }

  claim if succeeds { tells_pauses(result, old @queue, @queue) } else { identical(self, old self) }
  spec room = old (@queue.buffering.capacity - @queue.unshown(job).size)
  spec is_filling = room - bytes.size < old @queue.buffering.read_size
  spec pass = if is_filling { Switch.pass_after_filling(job) } else { Switch.pass }
  claim if succeeds {
    @has_written(result, old self) and @has_put_failures_first(old self, pass)
  }

  claim if succeeds { @has_pushed(job, bytes, old self) }
  claim if succeeds { @leaves_no_turn_due(old self) }
  claim if succeeds {
    is_new_turn = @queue.live != old @queue.live or Sequencer.pass_floor called
    @pacer.keeps_timers(old @pacer, is_new_turn, @queue.live == job and not bytes.is_empty())
  }

  // A wanted turn doesn't outlast a line feed, unless its job has failed.
  claim if succeeds
      and bytes.has('\n')
      and old (@queue.live == job and @pacer.is_wanted(@queue) and not @queue.has_failed(job)) {
    Sequencer.pass_floor called
  }

  if @split_point(job, bytes) is some(at) { return @pass_between(job, bytes[..at], bytes[at..]) }
  live = @queue.live
  var update = @take_bytes(job, bytes)
  @pass_if_due(live, edit update, proof_only(old self), proof_only(pass))
  update
}

// Says that a job's pipe has reached its end. The job ends once it has exited too.
export fn Sequencer.close_output(edit self, job: JobId) -> Update fails Refusal {
  claim succeeds == old @queue.is_open(job) and not @queue.is_open(job)
  claim if succeeds { tells_pauses(result, old @queue, @queue) } else { identical(self, old self) }
  claim if succeeds {
    @has_written(result, old self) and @has_put_failures_first(old self, :pass)
  }

  claim if succeeds { @leaves_no_turn_due(old self) }

  live = @queue.live
  @queue.close_output(job)
  var update = show_turns(edit @queue, edit @screen)
  @pacer.observe(@queue)
  @pass_if_due(live, edit update, proof_only(old self), proof_only(:pass))
  update
}

// Says how a job's process ended. Call this as soon as it's known, even if the pipe is paused or
// has more to read, so that a failure is shown early. The job ends once its output is closed too.
export fn Sequencer.report_exit(edit self, job: JobId, exit: Exit) -> Update fails Refusal {
  claim succeeds == old (@queue.has_added(job) and @exit_of(job) is none)
  claim if succeeds { tells_pauses(result, old @queue, @queue) } else { identical(self, old self) }
  spec pass = Switch.pass_after_exit(job, exit)
  claim if succeeds {
    @has_written(result, old self) and @has_put_failures_first(old self, pass)
  }

  claim if succeeds { @exit_of(job) == exit }
  claim if succeeds { @leaves_no_turn_due(old self) }

  live = @queue.live
  @queue.report_exit(job, exit)
  var update = show_turns(edit @queue, edit @screen)
  @pacer.observe(@queue)
  @pass_if_due(live, edit update, proof_only(old self), proof_only(pass))
  update
}

// Tells the time, in milliseconds from 0. An earlier time counts as the latest so far, and that's
// when every other call happens.
export fn Sequencer.tell_time(edit self, time: u64) -> Update {
  claim @pacer.now == max(old @pacer.now, time)
  claim tells_pauses(result, old @queue, @queue)
  claim @has_written(result, old self) and @has_put_failures_first(old self, :pass)
  claim (@queue.live != old @queue.live) == (old self).is_due(@pacer.now)
  claim if @queue.live == old @queue.live { result == Update {} }

  @pacer.tell_time(time)
  var update = Update {}
  @pass_if_due(@queue.live, edit update, proof_only(old self), proof_only(:pass))
  update
}

// Returns the earliest time, not before now, at which `tell_time` would end the turn if no other
// call came first. Any call that returns an update may change it.
export fn Sequencer.deadline(self) -> u64? {
  claim if result is some(time) { time >= @pacer.now and @is_due(time) }
  claim every time: u64 {
    if time >= @pacer.now and @is_due(time) { result is some(first) and first <= time }
  }

  live = try @pacer.live
  @pacer.deadline(@queue, @screen.is_mid_line(live))
}

// Ends the live job's turn early, as when it has gone quiet or may be waiting for a paused job.
// Calling this again and again resumes every paused job, so long as no more jobs are added or
// called forward. Only two or more failed jobs that keep writing can hold up one that has exited
// with code 0. If no job is waiting, the next one that has something to show goes next.
export fn Sequencer.pass_floor(edit self) -> Update {
  claim tells_pauses(result, old @queue, @queue) and result.stop_reading is none
  claim @queue.live is none or @queue.live != old @queue.live
  claim @queue.has_only_given_turns(old @queue) and @has_exits_of(old self)
  claim every job: JobId { @queue.is_open(job) == (old @queue).is_open(job) }
  claim @has_written(result, old self)
  claim has_failures_first(@screen.pieces, old @screen.pieces.size, old @queue, :pass)
  claim gives_notice_first(@screen.pieces, old @screen.pieces.size, old @queue)

  // **No endless pause.** Each pass gives the floor to an eligible job or one that has waited
  // longer, or else it shows an urgent failure, which then lingers or is gone.
  claim every eligible: JobId {
    if (old @queue).is_eligible(eligible) {
      (@queue.live is some(job)
          and (old @queue).is_eligible(job)
          and (old @queue).has_waited_as_long(job, eligible))
        or any failed: JobId {
          (old @queue).is_urgent(failed)
            and (@queue.is_lingering(failed) or not @queue.jobs.has(failed))
        }
    }
  }

  // Urgent failures go first, and then the eligible job that has waited longest.
  claim every eligible: JobId {
    if (old @queue).is_eligible(eligible) {
      any next: JobId {
        (old @queue).is_next_on_pass(next) and (@queue.live == next or not @queue.jobs.has(next))
      }
    }
  }

  var update = show_notice(edit @queue, edit @screen)
  @queue.pass_floor()
  spec chosen = @queue.live
  prove if chosen is some(next) { (old @queue).is_next_on_pass(next) }
  update.add(show_turns(edit @queue, edit @screen))
  @pacer.observe(@queue)
  prove if chosen is some(next) and (old @queue).is_urgent(next) {
    @queue.is_lingering(next) or not @queue.jobs.has(next)
  }

  prove if chosen is some(next) and (old @queue).is_paused(next) { update.resume_reading == next }
  update
}

// Ends the live job's turn now and shows a waiting job, as when the user has asked to see it. Only
// failures still go first, and if one of those keeps the floor, the request is forgotten. Nothing
// changes if the job is live or isn't waiting.
export fn Sequencer.call_forward(edit self, job: JobId) -> Update fails Refusal {
  spec before = old @queue

  claim succeeds == (before.has_added(job) and ending_of(old @screen.pieces, job) is none)
  claim if not before.is_waiting(job) {
    identical(self, old self) and (fails or result == Update {})
  }

  claim if succeeds {
    tells_pauses(result, before, @queue) and result.stop_reading is none
  }

  claim if succeeds { @has_written(result, old self) }
  claim @queue.has_only_given_turns(before)
  claim if before.is_waiting(job) { @queue.has_answered_call(before, job) }
  claim lets_nobody_cut_in(@screen.pieces, old @screen.pieces.size, before, job)
  claim has_failures_first(@screen.pieces, old @screen.pieces.size, before, :call(job))
  claim if before.is_waiting(job) {
    gives_notice_first(@screen.pieces, old @screen.pieces.size, before)
  }

  if not @queue.can_call(job) { return Update {} }

  var update = show_notice(edit @queue, edit @screen)
  update.add(show_turns(edit @queue, edit @screen, job))
  @pacer.observe(@queue)
  update
}

// Returns the job that has the floor.
export fn Sequencer.live_job(self) -> JobId? {
  claim if result is some(job) { not @is_paused(job) }

  @queue.live
}

// Returns true if the tool shouldn't be reading this job's pipe for now.
export fn Sequencer.is_paused(self, job: JobId) -> Bool { @queue.is_paused(job) }

// Returns true if every job has ended and been shown.
export fn Sequencer.is_done(self) -> Bool {
  claim result == every job: JobId {
    if @queue.has_added(job) { ending_of(@screen.pieces, job) is not none }
  }

  // **Exactly once.** By then, the updates have had all that each job pushed, in its order.
  claim if result {
    every job: JobId {
      is_shown_as(pushed_by(@pushes, job), text_of(@screen.pieces, job))
    }
  }

  claim if result { terminal_after(@screen.pieces) == Tty {} }

  @queue.jobs.is_empty()
}
