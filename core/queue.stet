// Decides whose output is shown next. It treats that output as plain bytes, and leaves how it looks
// to the screen.

import ./job { Buffering, Event, Exit, Job, JobId, Notice, Refusal }
import ./ranking { Ranking, change_keeps_agreement, first_of }
import ./tally { Tally }

part terms/queue, proofs/queue

// Output that's to be shown now. If it has an ending, it's the job's last.
pub data Turn { job: JobId, text: List<u8>, ending: Exit?, was_paused: Bool = false }

pub type Queue {
  pub readonly buffering: Buffering,
  pub readonly jobs: Map<JobId, Job> = Map(),
  // The job that has the floor.
  pub readonly live: JobId? = none,
  // It's owed if the live job's turn ends early. Only a job's first turn as a failure has one.
  pub readonly notice: Notice? = none,
  pub readonly tally: Tally,
  ranking: Ranking,
  next_id: Size = 0,
  next_place: Size = 0,
}
  // **Bounded.**
  claim every _, job in @jobs { job.buffer.size <= @buffering.capacity }
  // **Nothing is forgotten.** A job that has text or has ended is waiting.
  claim every _, job in @jobs {
    if not job.buffer.is_empty() or (not job.is_open and job.exit is not none) {
      job.place is not none
    }
  }
  // A failed job goes on waiting until it has had the floor.
  claim every _, job in @jobs {
    if job.has_failed() { job.place is not none or job.is_lingering() }
  }
  claim every _, job in @jobs {
    if job.has_had_floor_since_exit { job.exit is not none }
  }
  claim @ranking.agrees_with(@jobs) and @ranking.buffering == @buffering
  claim if @tally.is_kept {
    @tally.waiting == @jobs.values().count(job => job.place is not none)
      and @tally.urgent == @jobs.values().count(job => job.is_urgent())
      and @tally.paused == @jobs.values().count(job => job.is_paused(@buffering))
      and @tally.buffered == @jobs.values().sum(job => job.buffer.size)
  }
  claim every method {
    @buffering == old @buffering and @tally.is_kept == old @tally.is_kept
  }
  claim every id, _ in @jobs { @has_added(id) }
  claim if @live is some(id) { @jobs.has(id) }
  claim if @notice is some(notice) {
    @live == notice.job
      and @jobs.get(notice.job) is some(job)
      and job.exit == notice.exit
      and job.has_failed()
      and job.has_had_floor_since_exit
  }
  claim every method except [take_notice] {
    every id, _ in @jobs { @notice_of(id) == (old self).notice_of(id) }
  }
  // **No hidden failure.** A job that hasn't failed only gets the floor once every failure has had
  // its notice, or is gone.
  claim every method {
    every id, job in old @jobs {
      if old @live != id and (@live == id or not @jobs.has(id)) and not job.has_failed() {
        (old self).has_given_notices()
      }
    }
  }
  // **No cutting in.** A job keeps its place until it's shown, and a newcomer goes to the back.
  claim every id, _ in @jobs {
    if @place_of(id) is some(place) { place < @next_place }
  }
  claim every method {
    @next_place >= old @next_place and every id: JobId {
      if @place_of(id) is some(place) { place == ((old self).place_of(id) else old @next_place) }
    }
  }

pub fn Queue.new(buffering: Buffering, keeps_tally: Bool = false) -> Queue {
  claim result.buffering == buffering and result.jobs.is_empty()

  Queue { buffering, tally: Tally { is_kept: keeps_tally }, ranking: Ranking.new(buffering) }
}

pub fn Queue.add_job(edit self) -> JobId {
  claim not (old @jobs).has(result) and @is_open(result) and @unshown(result).is_empty()
  claim @differs_only_in(old self, result)

  id = JobId(@next_id)
  @next_id += 1
  @jobs[id] = Job {}
  id
}

pub fn Queue.push(edit self, id: JobId, bytes: [u8]) {
  // **Exactly once.** The bytes go after the job's own earlier ones, and nowhere else.
  claim if succeeds {
    @unshown(id) == (old self).unshown(id) + bytes
  } else {
    identical(self, old self)
  }

  claim succeeds == old (@is_open(id) and @unshown(id).size + bytes.size <= @buffering.capacity)
  claim @exit_of(id) == old @exit_of(id) and @is_open(id) == old @is_open(id)
  claim if old @is_waiting(id) { @is_waiting(id) }
  claim @is_lingering(id) == old @is_lingering(id)
  claim @differs_only_in(old self, id)
  claim if succeeds { @buffered() == old @buffered() + bytes.size }

  @record(id, :pushed(bytes))
}

pub fn Queue.close_output(edit self, id: JobId) {
  claim succeeds == old @is_open(id)
  claim if succeeds { @jobs.has(id) and not @is_open(id) } else { identical(self, old self) }
  claim @unshown(id) == old @unshown(id) and @exit_of(id) == old @exit_of(id)
  claim if old @is_waiting(id) { @is_waiting(id) }
  claim if @is_lingering(id) { old @is_lingering(id) }
  claim @differs_only_in(old self, id)

  @record(id, :closed)
}

pub fn Queue.report_exit(edit self, id: JobId, exit: Exit) {
  claim succeeds == old (@jobs.has(id) and @exit_of(id) is none)
  claim if succeeds { @exit_of(id) == exit } else { identical(self, old self) }
  claim @unshown(id) == old @unshown(id) and @is_open(id) == old @is_open(id)
  claim if old @is_waiting(id) or (succeeds and is_failure(exit)) { @is_waiting(id) }
  claim @is_lingering(id) == old @is_lingering(id)
  claim @differs_only_in(old self, id)

  @record(id, :exited(exit))
}

// Changes a job, and keeps its place, the ranking and the tally in step with it.
inline fn Queue.record(edit self, id: JobId, event: Event) {
  edit job = @jobs.get(id) else fail Refusal.unknown_job
  if job.refusal(event, @buffering) is some(refusal) { fail refusal }
  if event is :pushed([]) { return }

  @ranking.set_aside(id, job)
  @tally.remove(job, @buffering)
  job.apply(event)
  if job.place is none and job.has_something_to_show() {
    job.place = @next_place
    @next_place += 1
  }

  @tally.add(job, @buffering)
  proof change_keeps_agreement(@ranking, old @jobs, @jobs, id)
}

// Returns true if the job's pipe is open, and one more read of it might not fit.
pub fn Queue.is_paused(self, id: JobId) -> Bool {
  claim result == (@is_open(id) and @unshown(id).size + @buffering.read_size > @buffering.capacity)

  job = @jobs.get(id) else return false
  job.is_paused(@buffering)
}

pub fn Queue.has_failed(self, id: JobId) -> Bool {
  claim result == is_failure(@exit_of(id))

  @jobs.get(id) is some(job) and job.has_failed()
}

// Call this before taking the floor from the live job.
pub fn Queue.take_notice(edit self) -> Notice? { @notice.take() }

// Takes the floor from the live job, which waits again when it has more to show. If any job is
// eligible, urgent failures go first, and then the eligible job that has waited longest. If the
// fullest or a lingering failure did, jobs that talk as they wait for a paused one could trade the
// floor forever.
pub fn Queue.pass_floor(edit self) {
  proved require @notice is none
  claim identical(@jobs, old @jobs)
  claim (@live is not none) == any id, _ in @jobs { @is_eligible(id) }
  claim if @live is some(id) { @is_next_on_pass(id) }

  @ranking.refresh(@jobs)
  proof ranking_is_right(self)
  success = @ranking.first_in(:paused_success)
  other = @ranking.first_in(:other_paused)

  // A paused success has to wait for any failure, which is then eligible in its stead.
  for_success = if success is none { none } else { @ranking.first_in(:lingering) else success }
  @live = if first_of(for_success, other) is some(first) {
    (@ranking.first_in(:urgent) else first).job
  } else {
    none
  }
}

// Returns true if calling the job forward would do anything.
pub fn Queue.can_call(self, id: JobId) -> Bool {
  claim succeeds == @jobs.has(id) and if succeeds { result == @is_waiting(id) }

  job = @jobs.get(id) else fail Refusal.unknown_job
  job.place is not none
}

// Picks the job to show now, or returns none if everything has to wait.
pub fn Queue.pick(edit self) -> JobId? {
  claim identical(self, Queue { ..old self, ranking: @ranking })
  claim (result is none) == @is_settled()

  // A job keeps the floor until it ends.
  claim if result is some(id) { @is_waiting(id) and (@live is none or @live == id) }

  // A successful job never jumps ahead of a failed one that's waiting.
  claim if @live is none and result is some(id) and @exit_of(id) == :code(0) {
    every other: JobId { not (@is_waiting(other) and is_failure(@exit_of(other))) }
  }

  // **Failures first,** then the fullest buffer, and then the longest wait.
  claim if @live is none and result is some(id) {
    every other: JobId { @may_precede(id, other) }
  }

  if @live is some(id) {
    job = @jobs.get(id) else panic("the live job is in the queue")
    return if job.place is none { none } else { id }
  }

  @ranking.refresh(@jobs)
  @ranking.first()?.job
}

// Picks the job to show when one is called forward: the fullest failure that it can't go ahead of,
// or else itself.
pub fn Queue.pick_on_call(edit self, called: JobId) -> JobId {
  proved require @is_waiting(called)
  claim identical(self, Queue { ..old self, ranking: @ranking })
  claim @goes_before(result, called)
    or (result == called and every id: JobId { not @goes_before(id, called) })

  job = @jobs.get(called) else panic("only a waiting job is called forward")
  if job.has_failed() { return called }

  @ranking.refresh(@jobs)
  first = if job.exit is none { @ranking.first_in(:urgent) } else { @ranking.first_failure() }
  first?.job else called
}

// Gives the floor to a job that was picked, and takes its text.
pub fn Queue.take_turn(edit self, id: JobId) -> Turn {
  proved require @is_waiting(id)
  proved require @live == id
    or (@notice is none and (is_failure(@exit_of(id)) or @has_given_notices()))
  spec before = old self

  // **Exactly once.** A turn has all that its job had buffered, and a job only leaves with its
  // last.
  claim result.job == id and result.text == before.unshown(id) and @unshown(id).is_empty()
  claim result.ending == if before.is_open(id) { none } else { before.exit_of(id) }
  claim result.was_paused == before.is_paused(id)
  claim if result.ending is none {
    @live == id
      and @jobs.size == before.jobs.size
      and @jobs.get(id) == Job {
        is_open: before.is_open(id),
        exit: before.exit_of(id),
        has_had_floor_since_exit: before.exit_of(id) is not none,
      }
  } else {
    @live is none and not @jobs.has(id) and @jobs.size == before.jobs.size - 1
  }

  claim @differs_only_in(before, id) and @buffered() == before.buffered() - result.text.size
  claim @next_id == before.next_id and @next_place == before.next_place

  edit job = @jobs.get(id) else panic("the floor only goes to a job that's in the queue")
  was_paused = job.is_paused(@buffering)
  @ranking.set_aside(id, job)

  // The lemma below needs this, which is hard to prove once the job has changed.
  prove @ranking.agrees_with(before.jobs) and @ranking.unsorted.has(id)
  @tally.remove(job, @buffering)
  job.place = none
  if job.first_notice(id) is some(notice) { @notice = notice }
  job.has_had_floor_since_exit = job.exit is not none
  turn = Turn { job: id, text: replace(edit job.buffer, []), ending: job.ending(), was_paused }
  if turn.ending is none {
    @live = id
  } else {
    @jobs.swap_remove(id)
    @live = none
    @notice = none
  }

  proof change_keeps_agreement(@ranking, before.jobs, @jobs, id)
  turn
}
