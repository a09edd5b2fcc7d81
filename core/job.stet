// What the queue knows of one job.

// Names a job. A sequencer never gives out the same id twice.
pub type JobId = distinct Int

// How a job's process ended. Anything but code 0 is a failure.
pub type Exit = code(i32) | signal(i32)

// Why a call was refused. A call that's refused changes nothing.
pub type Refusal =
  // The job was never added, or has ended and been shown.
  | unknown_job
  | already_closed
  | already_exited
  // The bytes don't fit in the job's buffer, which has room for this many.
  | no_room(Size)

pub Refusal is Shown {
  fn text(self) -> Text {
    match self {
      :unknown_job => "the job was never added, or has ended"
      :already_closed => "the job's output was already closed"
      :already_exited => "the job's exit status was already reported"
      :no_room(room) => "the job's buffer only has room for {room.with_noun("byte", "bytes")}"
    }
  }
}

// How much a job may buffer, in bytes.
pub data Buffering {
  // The most that one job's buffer holds.
  capacity: Size,
  // The most that the tool pushes at once. A pipe is paused when that much would no longer fit.
  read_size: Size,
} where 1 <= read_size <= capacity, "read_size must be from 1 to capacity"

// What the tool can report of a job.
pub type Event = pushed([u8]) | closed | exited(Exit)

// Says that a job has failed, though its output is still open.
pub data Notice { job: JobId, exit: Exit }

pub data Job {
  buffer: List<u8> = [],
  is_open: Bool = true,
  exit: Exit? = none,
  // A job is waiting just while it has a place. One with a lower place has waited longer.
  place: Size? = none,
  has_had_floor_since_exit: Bool = false,
}

pub fn Job.has_failed(self) -> Bool { @exit is some(exit) and exit != :code(0) }

// A failed job lingers once it has had the floor, for as long as something holds its pipe open.
pub fn Job.is_lingering(self) -> Bool { @has_failed() and @is_open and @has_had_floor_since_exit }

// A waiting failure is urgent unless it's lingering.
pub fn Job.is_urgent(self) -> Bool { @place is not none and @has_failed() and not @is_lingering() }

// A process can exit while its pipe still holds text, so a job ends only when both are done.
pub fn Job.ending(self) -> Exit? {
  if @is_open { none } else { @exit }
}

// Returns none unless the job has failed, and is yet to have the floor as a failure.
pub fn Job.first_notice(self, id: JobId) -> Notice? {
  if @has_had_floor_since_exit or not @has_failed() { return none }
  Notice { job: id, exit: try @exit }
}

pub fn Job.room(self, buffering: Buffering) -> Int { buffering.capacity - @buffer.size }

pub fn Job.is_paused(self, buffering: Buffering) -> Bool {
  @is_open and @room(buffering) < buffering.read_size
}

// A failure has something to show at once, though its explanation may still be in the pipe.
pub fn Job.has_something_to_show(self) -> Bool {
  not @buffer.is_empty()
    or @ending() is not none
    or (@has_failed() and not @has_had_floor_since_exit)
}

pub inline fn Job.refusal(self, event: Event, buffering: Buffering) -> Refusal? {
  proved require @buffer.size <= buffering.capacity

  match event {
    :pushed(_) | :closed if not @is_open => :already_closed
    :pushed(bytes) if bytes.size > @room(buffering) => :no_room(@room(buffering))
    :exited(_) if @exit is not none => :already_exited
    else => none
  }
}

pub inline fn Job.apply(edit self, event: Event) {
  match event {
    :pushed(bytes) => @buffer.extend(bytes)
    :closed => @is_open = false
    :exited(exit) => @exit = exit
  }
}
