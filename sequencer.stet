// Turns the simultaneous output of many jobs into one readable stream. One job has the floor and is
// shown live, while the others wait in bounded buffers. The tool that calls this keeps the
// processes, the pipes and the clock.

pub module

// A panic would lose every job's buffered text, so a release has to prove each index and sum.
must only panic explicitly

import ./core/pacer { Pacer }
import ./core/queue { Queue, is_failure }
import ./core/screen { Screen }
import ./core/spelling { is_shown_as }
import ./core/transcript { Piece, adds, ending_of, only_shows, terminal_after, text_of }
import ./core/tty { Tty }

part proofs/sequencer

pub type JobId = queue.JobId
pub type Exit = queue.Exit
pub type Refusal = queue.Refusal
pub type Buffering = queue.Buffering
pub type Pacing = pacer.Pacing

// What the tool has to do after a call.
pub data Update {
  // Write these bytes to the terminal or the log, after those of every earlier update.
  text: List<u8> = [],
  // Stop reading this job's pipe, until a later update resumes it.
  stop_reading: JobId? = none,
  // Start reading this job's pipe again.
  resume_reading: JobId? = none,
}

// The jobs that write to one terminal or log.
pub unique type Sequencer {
  queue: Queue,
  screen: Screen,
  pacer: Pacer,
  pushes: ProofOnly<List<Push>> = proof_only([]),
}
  // **Exactly once.** The screen has taken the start of what a job pushed, and the queue has the
  // rest.
  claim every job: JobId {
    pushed_by(@pushes, job) == @screen.taken(job) + @queue.unshown(job)
  }
  claim have_same_jobs(@queue, @screen) and @screen.can_continue()
  // An exit that was reported is the one that the job's status line gives.
  claim every method {
    every job: JobId {
      if (old self).exit_of(job) is some(exit) { @exit_of(job) == exit }
    }
  }
  claim every method except [push] { @pushes == old @pushes }
  // **Then the fullest.** Only `pass_floor` can cut a turn short, or pass over a fuller buffer.
  claim every method except [pass_floor] { @queue.follows_in_order(old @queue) }
  claim every method { @queue.tracks_lingering(old @queue) }
  // **No stall.** Between calls, no job waits for a free floor, and the live job has no backlog.
  claim @queue.is_settled()
  claim every method { @queue.buffering == old @queue.buffering }

// Makes a sequencer in which only `pass_floor` ends a turn early.
export fn Sequencer.new(buffering: Buffering) -> Sequencer {
  claim result.queue.buffering == buffering
  claim result.pushes.is_empty() and result.screen.pieces.is_empty()

  Sequencer { queue: Queue.new(buffering), screen: Screen.new(), pacer: Pacer.new(none) }
}

// Makes a sequencer that also ends turns by itself. Tell it the time before each event, and at each
// deadline.
export fn Sequencer.with_pacing(buffering: Buffering, pacing: Pacing) -> Sequencer {
  claim result.queue.buffering == buffering
  claim result.pushes.is_empty() and result.screen.pieces.is_empty()

  Sequencer {
    queue: Queue.new(buffering, keeps_tally: true),
    screen: Screen.new(),
    pacer: Pacer.new(pacing),
  }
}

// Adds a job, whose labels will show `name`. A job can be added at any time.
export fn Sequencer.add_job(edit self, name: Str) -> JobId {
  claim not (old @queue).has_added(result) and @queue.is_open(result) and not @is_paused(result)
  claim @screen.pieces == old @screen.pieces

  id = @queue.add_job()
  @screen.add_job(id, name)
  id
}

// Takes the next bytes of a job's output, which may be cut anywhere. There's always room for
// `read_size` of them, unless the job is paused.
export fn Sequencer.push(edit self, job: JobId, bytes: [u8]) -> Update fails Refusal {
  // **Flow control.** A tool that pauses when it's told to is never refused.
  claim if old (@queue.is_open(job)
      and not @is_paused(job)
      and bytes.size <= @queue.buffering.read_size) {
    succeeds
  }

  claim if succeeds { tells_pauses(result, old @queue, @queue) } else { identical(self, old self) }
  claim if succeeds { @shows(result, old self) }
  claim if succeeds { @pushes == old @pushes + [Push { job, bytes }] }

  (live, was_paused) = (@queue.live, @queue.is_paused(job))
  split = @split_point(job, bytes)
  var update = Update { text: @take_bytes(job, bytes[..split]) }
  @pass_if_due(live, edit update)
  if split < bytes.size { update.text.extend(@take_bytes(job, bytes[split..])) }

  // The tool isn't told of a pause that began and ended within this call.
  if not was_paused {
    if update.resume_reading == job { update.resume_reading = none }
    if @queue.is_paused(job) { update.stop_reading = job }
  }

  update
}

// Returns how many of the bytes to take before the floor may pass. Reads seldom stop at a line's
// end, so a wanted turn ends at the last one that they have. A push that's refused is never split.
fn Sequencer.split_point(self, job: JobId, bytes: [u8]) -> Size {
  if @pacer.live == job
      and @pacer.awaits_line_end(@queue)
      and bytes.size <= @queue.buffering.capacity
      and bytes.find_last('\n') is some(at) {
    return at + 1
  }

  bytes.size
}

// Does a push's usual work. That never takes the floor from another job, so it resumes no pipe.
fn Sequencer.take_bytes(edit self, job: JobId, bytes: [u8]) -> List<u8> {
  @queue.push(job, bytes)
  @pushes = proof_only(@pushes + [Push { job, bytes }])
  text = show_turns(edit @queue, edit @screen).text
  if not bytes.is_empty() { @pacer.hear(job) }
  @pacer.observe(@queue)
  text
}

// Says that a job's pipe has reached its end. The job ends once it has exited too.
export fn Sequencer.close_output(edit self, job: JobId) -> Update fails Refusal {
  claim succeeds == old @queue.is_open(job) and not @queue.is_open(job)
  claim if succeeds { tells_pauses(result, old @queue, @queue) } else { identical(self, old self) }
  claim if succeeds { @shows(result, old self) }

  live = @queue.live
  @queue.close_output(job)
  var update = show_turns(edit @queue, edit @screen)
  @pacer.observe(@queue)
  @pass_if_due(live, edit update)
  update
}

// Says how a job's process ended. Call this as soon as it's known, even if the pipe is paused or
// has more to read, so that a failure is shown early. The job ends once its output is closed too.
export fn Sequencer.report_exit(edit self, job: JobId, exit: Exit) -> Update fails Refusal {
  claim succeeds == old (@queue.has_added(job) and @exit_of(job) is none)
  claim if succeeds { tells_pauses(result, old @queue, @queue) } else { identical(self, old self) }
  claim if succeeds { @shows(result, old self) }
  claim if succeeds { @exit_of(job) == exit }

  live = @queue.live
  @queue.report_exit(job, exit)
  var update = show_turns(edit @queue, edit @screen)
  @pacer.observe(@queue)
  @pass_if_due(live, edit update)
  update
}

// Tells the time, in milliseconds from 0. An earlier time counts as the latest so far, and that's
// when every other call happens.
export fn Sequencer.tell_time(edit self, time: u64) -> Update {
  @pacer.tell_time(time)
  var update = Update {}
  @pass_if_due(@queue.live, edit update)
  update
}

// Returns the earliest time, not before now, at which `tell_time` would end the turn if no other
// call came first. Any call that returns an update may change it.
export fn Sequencer.deadline(self) -> u64? {
  live = try @pacer.live
  @pacer.deadline(@queue, @screen.is_mid_line(live))
}

// Ends a call that began with `live` on the floor, and whose usual work gave `update`. A turn never
// ends early in the call that began it, so there's still at most one pipe to resume.
fn Sequencer.pass_if_due(edit self, live: JobId?, edit update: Update) {
  if @queue.live != live or @deadline() != @pacer.now { return }
  passed = @pass_floor()
  update.text.extend(passed.text)
  update.resume_reading = passed.resume_reading
}

// Ends the live job's turn early, as when it has gone quiet or may be waiting for a paused job.
// Calling this again and again resumes every paused job that hasn't exited with code 0, so long as
// no more jobs are added. If no job is waiting, the next one that has something to show goes next.
export fn Sequencer.pass_floor(edit self) -> Update {
  claim tells_pauses(result, old @queue, @queue)
  claim adds(old @screen.pieces, @screen.pieces, result.text)
  claim has_failures_first_on_pass(@screen.pieces, old @screen.pieces.size, old @queue)

  // **No endless pause.** Each pass resumes an eligible job or one that's ahead of it in line, or
  // else it shows an urgent failure, which then lingers or is gone.
  claim every paused: JobId {
    if (old @queue).is_eligible(paused) {
      (result.resume_reading is some(job) and (old @queue).has_waited_as_long(job, paused))
        or any failed: JobId {
          (old @queue).is_urgent(failed)
            and (@queue.is_lingering(failed) or not @queue.jobs.has(failed))
        }
    }
  }

  // Urgent failures go first, and then the eligible job that has waited longest.
  claim every paused: JobId {
    if (old @queue).is_eligible(paused) {
      any next: JobId {
        (old @queue).is_next_on_pass(next) and (@queue.live == next or not @queue.jobs.has(next))
      }
    }
  }

  @queue.pass_floor()
  spec chosen = @queue.live
  prove if chosen is some(next) { (old @queue).is_next_on_pass(next) }
  update = show_turns(edit @queue, edit @screen)
  @pacer.observe(@queue)
  prove if chosen is some(next) and (old @queue).is_urgent(next) {
    @queue.is_lingering(next) or not @queue.jobs.has(next)
  }

  prove if chosen is some(next) and (old @queue).is_paused(next) { update.resume_reading == next }
  update
}

// Returns the job that has the floor.
export fn Sequencer.live_job(self) -> JobId? {
  claim if result is some(job) { not @is_paused(job) }

  @queue.live
}

// Returns true if the tool shouldn't be reading this job's pipe for now.
export fn Sequencer.is_paused(self, job: JobId) -> Bool { @queue.is_paused(job) }

// Returns true if every job has ended and been shown.
export fn Sequencer.is_done(self) -> Bool {
  claim result == every job: JobId {
    if @queue.has_added(job) { ending_of(@screen.pieces, job) is not none }
  }

  // **Exactly once.** By then, the updates have had all that each job pushed, in its order.
  claim if result {
    every job: JobId {
      is_shown_as(pushed_by(@pushes, job), text_of(@screen.pieces, job))
    }
  }

  claim if result { terminal_after(@screen.pieces) == Tty {} }

  @queue.jobs.is_empty()
}

spec fn Sequencer.exit_of(self, job: JobId) -> Exit? {
  @queue.exit_of(job) else ending_of(@screen.pieces, job)
}

// The update's text is just what the call added to the transcript, and it has failures first.
spec fn Sequencer.shows(self, update: Update, before: Sequencer) -> Bool {
  adds(before.screen.pieces, @screen.pieces, update.text)
    and has_failures_first(@screen.pieces, before.screen.pieces.size, before.queue)
}

// **Failures first.** From `start` on, nothing is shown of a job that hasn't failed, unless it was
// already live, until each failed job that was waiting has been shown to its end.
spec fn has_failures_first(pieces: [Piece], start: Int, jobs: Queue) -> Bool {
  opaque

  every failed: JobId {
    every at, piece in pieces {
      if jobs.is_waiting(failed)
          and is_failure(jobs.exit_of(failed))
          and at >= start
          and piece.content is not :leave(_, _, _)
          and piece.job != jobs.live
          and not is_failure(jobs.exit_of(piece.job)) {
        ending_of(pieces[..at], failed) is not none
      }
    }
  }
}

// The same holds of a pass, with one exception: a paused job that's still running may go ahead of a
// lingering failure.
spec fn has_failures_first_on_pass(pieces: [Piece], start: Int, jobs: Queue) -> Bool {
  every failed: JobId {
    every at, piece in pieces {
      if jobs.is_waiting(failed)
          and is_failure(jobs.exit_of(failed))
          and at >= start
          and piece.content is not :leave(_, _, _)
          and piece.job != jobs.live
          and not is_failure(jobs.exit_of(piece.job)) {
        ending_of(pieces[..at], failed) is not none
          or (jobs.is_lingering(failed)
            and jobs.is_paused(piece.job)
            and jobs.exit_of(piece.job) is none)
      }
    }
  }
}

spec data Push { job: JobId, bytes: List<u8> }

spec fn pushed_by(pushes: [Push], job: JobId) -> [u8] {
  pushes.flat_map(push => if push.job == job { push.bytes } else { [] })
}

// The update names just the pipes that have become paused, and the open ones that no longer are.
spec fn tells_pauses(update: Update, before: Queue, after: Queue) -> Bool {
  every job: JobId {
    (update.stop_reading == job) == (after.is_paused(job) and not before.is_paused(job))
      and (update.resume_reading == job)
        == (before.is_paused(job) and after.is_open(job) and not after.is_paused(job))
  }
}

// A job that has been added is in both the queue and the screen, until it has had its status line.
spec fn have_same_jobs(jobs: Queue, display: Screen) -> Bool {
  every job: JobId {
    display.has(job) == jobs.jobs.has(job)
      and (ending_of(display.pieces, job) is not none)
        == (jobs.has_added(job) and not jobs.jobs.has(job))
  }
}

// Shows all that's due. Only the last turn can be of a job whose pipe is open, since that job keeps
// the floor, so there's at most one pipe to resume.
fn show_turns(edit jobs: Queue, edit display: Screen) -> Update {
  proved require have_same_jobs(jobs, display) and display.can_continue()
  claim have_same_jobs(jobs, display) and display.can_continue()
  claim has_failures_first(display.pieces, old display.pieces.size, old jobs)
  claim jobs.is_settled() and tells_pauses(result, old jobs, jobs) and result.stop_reading is none
  claim every job: JobId { jobs.is_open(job) == (old jobs).is_open(job) }
  claim if (old jobs).keeps_floor() { jobs.live == old jobs.live }
  claim jobs.follows_in_order(old jobs) and jobs.tracks_lingering(old jobs)
  claim if result.resume_reading is some(job) { jobs.live == job }
  claim if old jobs.live is some(job) and (old jobs).is_paused(job) { result.resume_reading == job }
  claim adds(old display.pieces, display.pieces, result.text)
  claim moves_text(old jobs, old display, jobs, display)
  claim if (old jobs).is_settled() { display.pieces == old display.pieces }

  var update = Update {}
  while jobs.next_turn() is some(turn) {
    invariant jobs.follows_in_order(old jobs)
    invariant if jobs.is_settled() { jobs.tracks_lingering(old jobs) }
    invariant moves_text(old jobs, old display, jobs, display)
    invariant have_same_jobs(jobs, display) and display.can_continue()

    // The lemma below carries this past each turn.
    invariant has_failures_first(display.pieces, old display.pieces.size, old jobs)
    invariant jobs.is_settled() or is_left_of(jobs, old jobs)

    decreases jobs.jobs.size + (if jobs.is_settled() { 0 } else { 1 })

    spec earlier = display.pieces
    display.show(turn, edit update.text)
    proof turn_keeps_failures_first(
      earlier,
      display.pieces,
      old display.pieces.size,
      old jobs,
      turn.job,
    )
    if turn.was_paused { update.resume_reading = turn.job }
  }

  update
}
