// Decides whose output is shown next. It treats that output as plain bytes, and leaves how it looks
// to the screen.

import sorted { SortedMap }

part proofs/queue

// Names a job. A sequencer never gives out the same id twice.
pub type JobId = distinct Int

// How a job's process ended. Anything but code 0 is a failure.
pub type Exit = code(i32) | signal(i32)

// Why a call was refused. A call that's refused changes nothing.
pub type Refusal =
  // The job was never added, or has ended and been shown.
  | unknown_job
  | already_closed
  | already_exited
  // The bytes don't fit in the job's buffer, which has room for this many.
  | no_room(Size)

pub Refusal is Shown {
  fn text(self) -> Text {
    match self {
      :unknown_job => "the job was never added, or has ended"
      :already_closed => "the job's output was already closed"
      :already_exited => "the job's exit status was already reported"
      :no_room(room) => "the job's buffer only has room for {room.with_noun("byte", "bytes")}"
    }
  }
}

// How much a job may buffer, in bytes.
pub data Buffering {
  // The most that one job's buffer holds.
  capacity: Size,
  // The most that the tool pushes at once. A pipe is paused when that much would no longer fit.
  read_size: Size,
} where 1 <= read_size <= capacity, "read_size must be from 1 to capacity"

// Output that's to be shown now. If it has an ending, it's the job's last.
pub data Turn { job: JobId, text: List<u8>, ending: Exit?, was_paused: Bool = false }

// Says that a job has failed, though its output is still open.
pub data Notice { job: JobId, exit: Exit }

pub data Job {
  buffer: List<u8> = [],
  is_open: Bool = true,
  exit: Exit? = none,
  // A job has a ticket while it has something to show. An earlier ticket has waited longer.
  ticket: Size? = none,
  has_had_floor_since_exit: Bool = false,
}

fn Job.has_failed(self) -> Bool { @exit is some(exit) and exit != :code(0) }

// A failed job lingers once it has had the floor, for as long as something holds its pipe open.
fn Job.is_lingering(self) -> Bool { @has_failed() and @is_open and @has_had_floor_since_exit }

fn Job.is_urgent(self) -> Bool {
  @ticket is not none and @has_failed() and not @is_lingering()
}

// A process can exit while its pipe still holds text, so a job ends only when both are done.
fn Job.ending(self) -> Exit? {
  if @is_open { none } else { @exit }
}

// Returns none unless the job has failed, and is yet to have the floor as a failure.
fn Job.first_notice(self, id: JobId) -> Notice? {
  if @has_had_floor_since_exit or not @has_failed() { return none }
  Notice { job: id, exit: try @exit }
}

fn Job.is_paused(self, buffering: Buffering) -> Bool {
  @is_open and buffering.capacity - @buffer.size < buffering.read_size
}

// Puts the job in line, unless it already has a place.
fn Job.wait(edit self, edit next_ticket: Size) {
  if @ticket is not none { return }
  @ticket = next_ticket
  next_ticket += 1
}

// What a waiting job is judged by. The fields are compared in order, and the highest rank goes
// first. An earlier ticket has more seniority.
type Rank { has_failed: Bool, buffered: Size, seniority: Int, job: JobId }

Rank is Ordered

fn higher(first: Rank?, second: Rank?) -> Rank? {
  if first is some(a) and second is some(b) { max(a, b) } else { first else second }
}

// The kinds of waiting job that the next one is picked from. The first two have every waiting job,
// failures first and then the fullest. The rest go only by how long a job has waited.
type Group = urgent | not_urgent | lingering | paused_success | other_paused

// Returns none if the job isn't waiting, or isn't in the group.
inline fn Job.rank(self, id: JobId, group: Group, buffering: Buffering) -> Rank? {
  by_wait = Rank { has_failed: false, buffered: 0, seniority: -(try @ticket), job: id }
  by_size = Rank { ..by_wait, has_failed: @has_failed(), buffered: @buffer.size }
  match group {
    :urgent if @is_urgent() => by_size
    :not_urgent if not @is_urgent() => by_size
    :lingering if @is_lingering() => by_wait
    :paused_success if @is_paused(buffering) and @exit == :code(0) => by_wait
    :other_paused if @is_paused(buffering) and @exit != :code(0) => by_wait
    else => none
  }
}

// The jobs of one group, in order.
type Line { sorted: SortedMap<Rank, ()> = SortedMap.new() }
  claim @sorted.is_valid()

inline fn Line.add(edit self, rank: Rank?) {
  if rank is some(key) { _ = @sorted.put(key, ()) }
}

inline fn Line.remove(edit self, rank: Rank?) {
  if rank is some(key) { _ = @sorted.remove(key) }
}

fn Line.head(self) -> Rank? { @sorted.last()?.key }

// Keeps the waiting jobs in order, so that no pick has to look at them all. A job that changes is
// set aside until the next pick, since moving it at every push would slow those down.
type Ranking {
  buffering: Buffering,
  urgent: Line = Line {},
  not_urgent: Line = Line {},
  lingering: Line = Line {},
  paused_success: Line = Line {},
  other_paused: Line = Line {},
  unsorted: Set<JobId> = Set(),
}

// Call this before a job changes.
fn Ranking.set_aside(edit self, id: JobId, job: Job) {
  if not @unsorted.add(id) or job.ticket is none { return }
  @urgent.remove(job.rank(id, :urgent, @buffering))
  @not_urgent.remove(job.rank(id, :not_urgent, @buffering))
  @lingering.remove(job.rank(id, :lingering, @buffering))
  @paused_success.remove(job.rank(id, :paused_success, @buffering))
  @other_paused.remove(job.rank(id, :other_paused, @buffering))
}

// Sorts the jobs that were set aside.
fn Ranking.refresh(edit self, jobs: Map<JobId, Job>) {
  proved require @agrees_with(jobs)
  claim @agrees_with(jobs) and @unsorted.is_empty() and @buffering == old @buffering

  if @unsorted.is_empty() { return }
  for id in @unsorted {
    invariant every each, job in jobs { _rest.has(each) or @has_ranks_of(each, job) }
    invariant @has_only_ranks_of(jobs, Set())

    job = jobs.get(id) else continue
    @urgent.add(job.rank(id, :urgent, @buffering))
    @not_urgent.add(job.rank(id, :not_urgent, @buffering))
    @lingering.add(job.rank(id, :lingering, @buffering))
    @paused_success.add(job.rank(id, :paused_success, @buffering))
    @other_paused.add(job.rank(id, :other_paused, @buffering))
  }

  @unsorted.clear()
}

fn Ranking.head(self) -> Rank? { higher(@urgent.head(), @not_urgent.head()) }

// Running totals over all jobs, so that pacing doesn't have to look at them.
pub data Tally {
  // A tool without pacing has no use for these, and doesn't pay for them.
  is_kept: Bool,
  waiting: Int = 0,
  urgent: Int = 0,
  paused: Int = 0,
  buffered: i128 = 0,
}

// Call this before a job changes, and `add` afterward. A job that isn't waiting counts for nothing.
fn Tally.remove(edit self, job: Job, buffering: Buffering) {
  if not @is_kept or job.ticket is none { return }
  @waiting -= 1
  if job.is_urgent() { @urgent -= 1 }
  if job.is_paused(buffering) { @paused -= 1 }
  @buffered -= job.buffer.size
}

fn Tally.add(edit self, job: Job, buffering: Buffering) {
  if not @is_kept or job.ticket is none { return }
  @waiting += 1
  if job.is_urgent() { @urgent += 1 }
  if job.is_paused(buffering) { @paused += 1 }
  @buffered += job.buffer.size
}

pub type Queue {
  pub readonly buffering: Buffering,
  pub readonly jobs: Map<JobId, Job> = Map(),
  // The job that has the floor.
  pub readonly live: JobId? = none,
  // It's owed if the live job's turn ends early. Only a job's first turn as a failure has one.
  pub readonly notice: Notice? = none,
  pub readonly tally: Tally,
  ranking: Ranking,
  next_id: Size = 0,
  next_ticket: Size = 0,
}
  // **Bounded.**
  claim every _, job in @jobs { job.buffer.size <= @buffering.capacity }
  // **Nothing is forgotten.** A job that has text or has ended is in line.
  claim every _, job in @jobs {
    if not job.buffer.is_empty() or (not job.is_open and job.exit is not none) {
      job.ticket is not none
    }
  }
  // A failed job stays in line until it has had the floor.
  claim every _, job in @jobs {
    if job.has_failed() { job.ticket is not none or job.is_lingering() }
  }
  claim every _, job in @jobs {
    if job.has_had_floor_since_exit { job.exit is not none }
  }
  claim @ranking.agrees_with(@jobs) and @ranking.buffering == @buffering
  claim if @tally.is_kept {
    @tally.waiting == @jobs.values().count(job => job.ticket is not none)
      and @tally.urgent == @jobs.values().count(job => job.is_urgent())
      and @tally.paused == @jobs.values().count(job => job.is_paused(@buffering))
      and @tally.buffered == @jobs.values().sum(job => job.buffer.size)
  }
  claim every method {
    @buffering == old @buffering and @tally.is_kept == old @tally.is_kept
  }
  claim every id, _ in @jobs { @has_added(id) }
  claim if @live is some(id) { @jobs.has(id) }
  claim if @notice is some(notice) {
    @live == notice.job
      and @jobs.get(notice.job) is some(job)
      and job.exit == notice.exit
      and job.has_failed()
      and job.has_had_floor_since_exit
  }
  claim every method except [take_notice] {
    every id, _ in @jobs { @notice_of(id) == (old self).notice_of(id) }
  }
  // **No hidden failure.** A job that hasn't failed only gets the floor once every failure has had
  // its notice, or is gone.
  claim every method {
    every id, job in old @jobs {
      if old @live != id and (@live == id or not @jobs.has(id)) and not job.has_failed() {
        (old self).has_given_notices()
      }
    }
  }
  // **No cutting in.** A job keeps its place until it's shown, and a newcomer goes to the back.
  claim every id, _ in @jobs {
    if @place_of(id) is some(place) { place < @next_ticket }
  }
  claim every method {
    @next_ticket >= old @next_ticket and every id: JobId {
      if @place_of(id) is some(place) { place == ((old self).place_of(id) else old @next_ticket) }
    }
  }

// The text that a job has pushed and that no turn has taken yet.
pub spec fn Queue.unshown(self, id: JobId) -> [u8] {
  if @jobs.get(id) is some(job) { job.buffer } else { [] }
}

// How many bytes all the buffers hold.
pub spec fn Queue.buffered(self) -> Int { @jobs.values().sum(job => job.buffer.size) }

pub proof fn tally_is_right(queue: Queue) {
  require queue.tally.is_kept
  claim (queue.tally.waiting > 0) == any id: JobId { queue.is_waiting(id) }
  claim (queue.tally.urgent > 0) == any id: JobId { queue.is_urgent(id) }
  claim (queue.tally.paused > 0) == any id: JobId { queue.is_paused(id) }
  claim queue.tally.buffered == queue.buffered()

  prove every id, job in queue.jobs { job.is_paused(queue.buffering) == queue.is_paused(id) }
}

pub spec fn Queue.is_open(self, id: JobId) -> Bool { @jobs.get(id) is some(job) and job.is_open }

pub spec fn Queue.has_added(self, id: JobId) -> Bool { 0 <= Int(id) < @next_id }

pub spec fn Queue.exit_of(self, id: JobId) -> Exit? { @jobs.get(id)?.exit }

pub spec fn Queue.is_waiting(self, id: JobId) -> Bool {
  @jobs.get(id) is some(job) and job.ticket is not none
}

// The job's place in line. A lower one has waited longer.
spec fn Queue.place_of(self, id: JobId) -> Int? { @jobs.get(id)?.ticket }

pub spec fn Queue.has_waited_as_long(self, id: JobId, other: JobId) -> Bool {
  @place_of(id) is some(place) and @place_of(other) is some(other_place) and place <= other_place
}

spec fn Queue.has_waiting_failure(self) -> Bool {
  any id, _ in @jobs { @is_waiting(id) and is_failure(@exit_of(id)) }
}

spec fn Queue.has_paused_success(self) -> Bool {
  any id, _ in @jobs { @is_paused(id) and @exit_of(id) == :code(0) }
}

// The exit that the job's notice gave, once that has been taken.
pub spec fn Queue.notice_of(self, id: JobId) -> Exit? {
  job = try @jobs.get(id)
  if job.has_failed() and job.has_had_floor_since_exit and @notice?.job != id {
    job.exit
  } else {
    none
  }
}

spec fn Queue.has_given_notices(self) -> Bool {
  every id, job in @jobs {
    if job.has_failed() { @notice_of(id) is not none }
  }
}

pub spec fn Queue.is_lingering(self, id: JobId) -> Bool {
  @jobs.get(id) is some(job) and job.is_lingering()
}

// A failed job lingers from when it has the floor until its output is closed.
pub spec fn Queue.tracks_lingering(self, before: Queue) -> Bool {
  every id: JobId {
    has_had_floor = @live == id or before.live == id or before.is_lingering(id)
    @is_lingering(id) == (is_failure(@exit_of(id)) and @is_open(id) and has_had_floor)
  }
}

// The job is a waiting failure that isn't lingering.
pub spec fn Queue.is_urgent(self, id: JobId) -> Bool {
  @is_waiting(id) and is_failure(@exit_of(id)) and not @is_lingering(id)
}

// The job is paused, and isn't a success that has to wait for a failure. Or else it's a failure
// that such a success is waiting for.
pub spec fn Queue.is_eligible(self, id: JobId) -> Bool {
  (@is_paused(id) and not (@exit_of(id) == :code(0) and @has_waiting_failure()))
    or (@is_waiting(id) and is_failure(@exit_of(id)) and @has_paused_success())
}

// The job that a pass has to pick, if any job is eligible.
pub spec fn Queue.is_next_on_pass(self, next: JobId) -> Bool {
  if any id, _ in @jobs { @is_urgent(id) } {
    @is_urgent(next) and every id: JobId {
      if @is_urgent(id) { @may_precede(next, id) }
    }
  } else {
    @is_eligible(next) and every id: JobId {
      if @is_eligible(id) { @has_waited_as_long(next, id) }
    }
  }
}

// The job is a waiting failure that's still shown first when another is called forward.
pub spec fn Queue.goes_before(self, id: JobId, called: JobId) -> Bool {
  match @exit_of(called) {
    none => @is_urgent(id)
    some(:code(0)) => @is_waiting(id) and is_failure(@exit_of(id))
    else => false
  }
}

pub spec fn is_failure(exit: Exit?) -> Bool { exit is not none | some(:code(0)) }

spec fn Queue.may_precede(self, first: JobId, other: JobId) -> Bool {
  if not @is_waiting(other) { return true }
  if is_failure(@exit_of(first)) != is_failure(@exit_of(other)) {
    return is_failure(@exit_of(first))
  }

  if @unshown(first).size != @unshown(other).size {
    return @unshown(first).size > @unshown(other).size
  }

  @has_waited_as_long(first, other)
}

// The job that was live keeps the floor until it ends. Only then may another leave the line, and it
// has to rank no lower than those that stay in it.
pub spec fn Queue.follows_in_order(self, before: Queue) -> Bool {
  is_same_turn = before.live is some(id) and @jobs.has(id)
  if is_same_turn and @live != before.live { return false }
  every shown: JobId {
    if before.live != shown and before.is_waiting(shown) and not @is_waiting(shown) {
      not is_same_turn and every other: JobId {
        if @is_waiting(other) { before.may_precede(shown, other) }
      }
    }
  }
}

// Jobs have had turns, and nothing else has changed. Only one that was waiting can have become
// live.
pub spec fn Queue.has_only_given_turns(self, before: Queue) -> Bool {
  (if @live is some(id) { before.live == id or before.is_waiting(id) }) and every id: JobId {
    if (@jobs.has(id) and @live != id) or not before.is_waiting(id) {
      @jobs.get(id) == before.jobs.get(id)
    }
  }
}

// The live job has nothing left to show, or else the floor is free and no job has.
pub spec fn Queue.is_settled(self) -> Bool {
  if @live is some(id) {
    not @is_waiting(id)
  } else {
    every _, job in @jobs { job.ticket is none }
  }
}

// There's a live job, and it hasn't ended.
pub spec fn Queue.keeps_floor(self) -> Bool {
  @live is some(id) and (@is_open(id) or not @is_waiting(id))
}

pub spec fn Queue.differs_only_in(self, before: Queue, id: JobId) -> Bool {
  every other: JobId {
    other == id or identical(@jobs.get(other), before.jobs.get(other))
  }
}

pub spec fn Queue.has_only_taken_notice(self, before: Queue) -> Bool {
  identical(self, Queue { ..before, notice: none })
}

pub fn Queue.new(buffering: Buffering, keeps_tally: Bool = false) -> Queue {
  claim result.buffering == buffering and result.jobs.is_empty()

  Queue { buffering, tally: Tally { is_kept: keeps_tally }, ranking: Ranking { buffering } }
}

pub fn Queue.add_job(edit self) -> JobId {
  claim not (old @jobs).has(result) and @is_open(result) and @unshown(result).is_empty()
  claim @differs_only_in(old self, result)

  id = JobId(@next_id)
  @next_id += 1
  @jobs[id] = Job {}
  id
}

pub fn Queue.push(edit self, id: JobId, bytes: [u8]) {
  // **Exactly once.** The bytes go after the job's own earlier ones, and nowhere else.
  claim if succeeds {
    @unshown(id) == (old self).unshown(id) + bytes
  } else {
    identical(self, old self)
  }

  claim succeeds == old (@is_open(id) and @unshown(id).size + bytes.size <= @buffering.capacity)
  claim @exit_of(id) == old @exit_of(id) and @is_open(id) == old @is_open(id)
  claim if old @is_waiting(id) { @is_waiting(id) }
  claim @differs_only_in(old self, id)
  claim if succeeds { @buffered() == old @buffered() + bytes.size }

  edit job = @jobs.get(id) else fail Refusal.unknown_job
  if not job.is_open { fail Refusal.already_closed }
  room = @buffering.capacity - job.buffer.size
  if bytes.size > room { fail Refusal.no_room(room) }
  if bytes.is_empty() { return }

  @ranking.set_aside(id, job)
  @tally.remove(job, @buffering)
  job.buffer.extend(bytes)
  job.wait(edit @next_ticket)
  @tally.add(job, @buffering)
  proof change_keeps_agreement(@ranking, old @jobs, @jobs, id)
}

// Returns true if the job's pipe is open, and one more read of it might not fit.
pub fn Queue.is_paused(self, id: JobId) -> Bool {
  claim result == (@is_open(id) and @unshown(id).size + @buffering.read_size > @buffering.capacity)

  job = @jobs.get(id) else return false
  job.is_paused(@buffering)
}

pub fn Queue.has_failed(self, id: JobId) -> Bool {
  claim result == is_failure(@exit_of(id))

  @jobs.get(id) is some(job) and job.has_failed()
}

pub fn Queue.close_output(edit self, id: JobId) {
  claim succeeds == old @is_open(id)
  claim if succeeds { @jobs.has(id) and not @is_open(id) } else { identical(self, old self) }
  claim @unshown(id) == old @unshown(id) and @exit_of(id) == old @exit_of(id)
  claim if old @is_waiting(id) { @is_waiting(id) }
  claim @differs_only_in(old self, id)

  edit job = @jobs.get(id) else fail Refusal.unknown_job
  if not job.is_open { fail Refusal.already_closed }

  @ranking.set_aside(id, job)
  @tally.remove(job, @buffering)
  job.is_open = false
  if job.exit is not none { job.wait(edit @next_ticket) }
  @tally.add(job, @buffering)
  proof change_keeps_agreement(@ranking, old @jobs, @jobs, id)
}

pub fn Queue.report_exit(edit self, id: JobId, exit: Exit) {
  claim succeeds == old (@jobs.has(id) and @exit_of(id) is none)
  claim if succeeds { @exit_of(id) == exit } else { identical(self, old self) }
  claim @unshown(id) == old @unshown(id) and @is_open(id) == old @is_open(id)
  claim if old @is_waiting(id) or (succeeds and is_failure(exit)) { @is_waiting(id) }
  claim @is_lingering(id) == old @is_lingering(id)
  claim @differs_only_in(old self, id)

  edit job = @jobs.get(id) else fail Refusal.unknown_job
  if job.exit is not none { fail Refusal.already_exited }

  @ranking.set_aside(id, job)
  @tally.remove(job, @buffering)
  job.exit = exit

  // A failure gets in line at once, though its explanation may still be in the pipe.
  if job.has_failed() or not job.is_open { job.wait(edit @next_ticket) }
  @tally.add(job, @buffering)
  proof change_keeps_agreement(@ranking, old @jobs, @jobs, id)
}

// Call this before taking the floor from the live job.
pub fn Queue.take_notice(edit self) -> Notice? { @notice.take() }

// Takes the floor from the live job, which gets in line again when it has more to show. If any
// job is eligible, urgent failures go first, and then the eligible job that has waited longest. If
// the fullest or a lingering failure did, jobs that talk as they wait for a paused one could trade
// the floor forever.
pub fn Queue.pass_floor(edit self) {
  proved require @notice is none
  claim identical(@jobs, old @jobs)
  claim (@live is not none) == any id, _ in @jobs { @is_eligible(id) }
  claim if @live is some(id) { @is_next_on_pass(id) }

  @ranking.refresh(@jobs)
  success = @ranking.paused_success.head()
  other = @ranking.other_paused.head()

  // A paused success has to wait for any failure, which is then eligible in its stead.
  for_success = if success is none { none } else { @ranking.lingering.head() else success }
  @live = if higher(for_success, other) is some(first) {
    (@ranking.urgent.head() else first).job
  } else {
    none
  }
}

// Returns the job to give the floor to when one is called forward: the fullest failure that it
// can't go ahead of, or else itself.
pub fn Queue.next_on_call(edit self, called: JobId) -> JobId {
  proved require @is_waiting(called)
  claim identical(self, Queue { ..old self, ranking: @ranking })
  claim @goes_before(result, called)
    or (result == called and every id: JobId { not @goes_before(id, called) })

  job = @jobs.get(called) else panic("only a waiting job is called forward")
  if job.has_failed() { return called }

  @ranking.refresh(@jobs)
  first = if job.exit is none { @ranking.urgent.head() } else { @ranking.head() }
  if first is some(rank) and rank.has_failed { rank.job } else { called }
}

// Returns true if calling the job forward would do anything.
pub fn Queue.can_call(self, id: JobId) -> Bool {
  claim succeeds == @jobs.has(id) and if succeeds { result == @is_waiting(id) }

  job = @jobs.get(id) else fail Refusal.unknown_job
  job.ticket is not none
}

// Takes the floor from the live job, and starts a waiting job's turn.
pub fn Queue.give_turn(edit self, id: JobId) -> Turn {
  proved require @is_waiting(id) and @notice is none
  proved require every other: JobId { not @goes_before(other, id) } or is_failure(@exit_of(id))
  spec before = old self

  claim result.job == id and result.text == before.unshown(id) and @unshown(id).is_empty()
  claim result.ending == if before.is_open(id) { none } else { before.exit_of(id) }
  claim result.was_paused == before.is_paused(id) and @differs_only_in(before, id)
  claim if result.ending is none {
    @live == id
      and not @is_waiting(id)
      and @is_open(id) == before.is_open(id)
      and @exit_of(id) == before.exit_of(id)
      and @is_lingering(id) == is_failure(@exit_of(id))
  } else {
    @live is none and not @jobs.has(id)
  }

  claim every each: JobId { @has_added(each) == before.has_added(each) }

  @take_turn(id) else panic("only a waiting job is given a turn")
}

// Takes what's to be shown next, or returns none if everything has to wait.
pub fn Queue.next_turn(edit self) -> Turn? {
  spec before = old self

  claim (result is none) == before.is_settled()
  claim if result is none { identical(self, Queue { ..before, ranking: @ranking }) }

  // **Exactly once.** A turn has all that its job had buffered, and a job only leaves with its
  // last.
  claim if result is some(turn) {
    turn.text == before.unshown(turn.job)
      and @unshown(turn.job).is_empty()
      and turn.ending == (if before.is_open(turn.job) { none } else { before.exit_of(turn.job) })
      and @jobs.has(turn.job) == (turn.ending is none)
      and @differs_only_in(before, turn.job)
  }

  claim if result is some(turn) { @buffered() == before.buffered() - turn.text.size }
  claim @next_id == before.next_id and @next_ticket == before.next_ticket
  claim if result is some(turn) {
    turn.was_paused == before.is_paused(turn.job)
      and if turn.ending is none {
        @jobs.size == before.jobs.size
          and @is_open(turn.job) == before.is_open(turn.job)
          and @exit_of(turn.job) == before.exit_of(turn.job)
          and @is_lingering(turn.job) == is_failure(@exit_of(turn.job))
      } else {
        @jobs.size == before.jobs.size - 1
      }
  }

  // A job keeps the floor until it ends.
  claim if result is some(turn) {
    before.is_waiting(turn.job)
      and not @is_waiting(turn.job)
      and (before.live is none or before.live == turn.job)
      and @live == (if turn.ending is none { turn.job } else { none })
  }

  // A successful job never jumps ahead of a failed one that's waiting.
  claim if before.live is none and result is some(turn) and turn.ending == :code(0) {
    every other: JobId {
      not (before.is_waiting(other) and is_failure(before.exit_of(other)))
    }
  }

  // **Failures first,** then the fullest buffer, and then the longest wait.
  claim if before.live is none and result is some(turn) {
    every other: JobId { before.may_precede(turn.job, other) }
  }

  @take_turn(try (@live else @successor()))
}

// Gives the floor to a job and takes its text, unless it has nothing to show.
inline fn Queue.take_turn(edit self, id: JobId) -> Turn? {
  proved require @jobs.has(id)
  proved require @live == id
    or (@notice is none and (is_failure(@exit_of(id)) or @has_given_notices()))
  spec before = old self

  claim (result is not none) == before.is_waiting(id)
  claim if result is some(turn) {
    turn == Turn {
      job: id,
      text: before.jobs[id].buffer,
      ending: before.jobs[id].ending(),
      was_paused: before.is_paused(id),
    }
      and @differs_only_in(before, id)
      and @buffered() == before.buffered() - turn.text.size
      and if turn.ending is none {
        @live == id
          and @jobs.size == before.jobs.size
          and @jobs.get(id) == Job {
            is_open: before.is_open(id),
            exit: before.exit_of(id),
            has_had_floor_since_exit: before.exit_of(id) is not none,
          }
      } else {
        @live is none and not @jobs.has(id) and @jobs.size == before.jobs.size - 1
      }
  } else {
    identical(self, before)
  }

  edit job = @jobs.get(id) else panic("the floor only goes to a job that's in the queue")
  if job.ticket is none { return none }

  was_paused = job.is_paused(@buffering)
  @ranking.set_aside(id, job)
  prove @ranking.agrees_with(before.jobs) and @ranking.unsorted.has(id)
  @tally.remove(job, @buffering)
  job.ticket = none
  if job.first_notice(id) is some(notice) { @notice = notice }
  job.has_had_floor_since_exit = job.exit is not none
  turn = Turn { job: id, text: replace(edit job.buffer, []), ending: job.ending(), was_paused }
  if turn.ending is none {
    @live = id
  } else {
    @jobs.swap_remove(id)
    @live = none
    @notice = none
  }

  proof change_keeps_agreement(@ranking, before.jobs, @jobs, id)
  turn
}

fn Queue.successor(edit self) -> JobId? {
  claim if result is some(chosen) {
    @is_waiting(chosen) and every id, _ in @jobs { @may_precede(chosen, id) }
  } else {
    every _, job in @jobs { job.ticket is none }
  }

  @ranking.refresh(@jobs)
  @ranking.head()?.job
}
