// A plain model of the sequencer, which follows README.md and shares no code with the library.

import sequencer { Buffering, Exit, JobId, Pacing }
import ./output { Piece, unfinished }
import ./terminal { Terminal, print }

pub data Process {
  id: JobId,
  pieces: List<Piece>,
  exit: Exit,
  bytes_read: Int = 0,
  bytes_shown: Int = 0,
  text_shown: Text = "",
  is_closed: Bool = false,
  has_exited: Bool = false,
  // As the updates have told it.
  is_paused: Bool = false,
  last_push: Int = 0,
  // It has had the floor at or since the report of its exit.
  had_floor_after_exit: Bool = false,
  has_had_notice: Bool = false,
}

pub fn Process.buffered(self) -> Int { @bytes_read - @bytes_shown }
fn Process.has_failed(self) -> Bool { @has_exited and @exit != :code(0) }
fn Process.has_succeeded(self) -> Bool { @has_exited and @exit == :code(0) }
fn Process.is_lingering(self) -> Bool { @has_failed() and not @is_closed and @had_floor_after_exit }
pub fn Process.has_ended(self) -> Bool { @has_exited and @is_closed }

fn Process.outcome(self) -> Text {
  match @exit {
    :code(0) => "ok"
    :code(code) => "failed with exit code {code}"
    :signal(signal) => "killed by signal {signal}"
  }
}

pub fn Process.is_full(self, buffering: Buffering) -> Bool {
  not @is_closed and @buffered() + buffering.read_size > buffering.capacity
}

// Returns the whole pieces that have been read, as they should reach the terminal.
fn Process.text_read(self) -> Text {
  var text = "", size = 0
  for piece in @pieces {
    size += piece.written.size
    if size > @bytes_read or (unfinished.has(piece) and not @has_ended()) { break }
    text.add(piece.shown)
  }

  text
}

// A job is known here by its position in `processes`, which is also its name.
pub data Build {
  buffering: Buffering,
  pacing: Pacing?,
  processes: List<Process> = [],
  live: Int? = none,
  called: Int? = none,  // It was called forward in this call, and hasn't had the floor yet.
  now: Int = 0,
  turn_start: Int = 0,
  is_turn_new: Bool = false,  // It began in this call.
  wanted_since: Int? = none,
  // The longest wait is first.
  waiting: List<Int> = [],
  // The job of each label that has begun a turn, and the one that's still in force.
  labeled: List<Int> = [],
  on_screen: Int? = none,
  // Each label and each turn gets a new terminal, so they can't affect each other.
  panes: List<Terminal> = [],
}

fn Build.label(edit self, text: Str) { @panes.push(print("{text}\n")) }

fn Build.show(edit self, job: Int) {
  process = copy @processes[job]
  text = process.text_read()
  if @on_screen != job and (process.buffered() > 0 or text != process.text_shown) {
    @label(if @labeled.has(job) { "==> {job} (continued)" } else { "==> {job}" })
    @panes.push(Terminal.new(print(process.text_shown).pen))
    @labeled.push(job)
    @on_screen = job
  }

  if text != process.text_shown {
    @panes[@panes.size - 1].write(text[process.text_shown.size..])
  }

  @processes[job].text_shown = text
  @processes[job].bytes_shown = process.bytes_read
  if not process.has_ended() { return }

  @on_screen = none
  @label("<== {job}: {process.outcome()}")
}

fn Build.owes_notice(self) -> Bool {
  @live is some(job) and @processes[job].has_failed() and not @processes[job].has_had_notice
}

fn Build.end_turn_early(edit self) {
  if @live is some(job) and @owes_notice() {
    @label("<-- {job}: {@processes[job].outcome()}, output still open")
    @processes[job].has_had_notice = true
    @on_screen = none
  }

  @live = none
}

fn Build.begin_turn(edit self) {
  @turn_start = @now
  @is_turn_new = true
  @wanted_since = none
}

// The fullest of these gets the floor when it's free.
fn Build.candidates(self) -> List<Int> {
  failed = @waiting.filter(job => @processes[job].has_failed())
  called = @called else return if failed.is_empty() { @waiting } else { failed }
  process = @processes[called]
  ahead = failed.filter(job => process.has_exited or not @processes[job].is_lingering())
  if process.has_failed() or ahead.is_empty() { [called] } else { ahead }
}

fn Build.hand_out_floor(edit self) {
  loop {
    job = @live else (@candidates().min_by(each => -@processes[each].buffered()) else return)
    if @called == job { @called = none }
    if @live is none { @begin_turn() }
    @waiting.retain(each => each != job)
    if @processes[job].has_exited { @processes[job].had_floor_after_exit = true }
    @show(job)
    if not @processes[job].has_ended() {
      @live = job
      @wanted_since = if @is_wanted() { @wanted_since else @now } else { none }
      return
    }

    @live = none
  }
}

pub fn Build.pass_floor(edit self) {
  @end_turn_early()
  failed = @waiting.filter(job => @processes[job].has_failed())
  has_paused_success =
    @processes.any(process => process.is_full(@buffering) and process.has_succeeded())
  eligible = @waiting.filter(job => {
    process = @processes[job]
    (process.is_full(@buffering) and not (process.has_succeeded() and failed.size > 0))
      or (has_paused_success and process.has_failed())
  })

  urgent = failed.filter(job => not @processes[job].is_lingering())
  @live = if eligible.is_empty() {
    none
  } else if urgent.is_empty() {
    eligible[0]
  } else {
    urgent.min_by(job => -@processes[job].buffered())
  }

  @begin_turn()
  @hand_out_floor()
}

pub fn Build.call_forward(edit self, job: Int) {
  if not @waiting.has(job) { return }
  @end_turn_early()
  @called = job
  @hand_out_floor()
  @called = none
}

fn Build.is_mid_line(self) -> Bool {
  @on_screen == @live and @panes.last() is some(pane) and pane.is_mid_line()
}

fn Build.is_wanted(self) -> Bool {
  pacing = @pacing else return false
  @waiting.any(job => @processes[job].has_failed() and not @processes[job].is_lingering())
    or @processes.any(process => process.is_full(@buffering))
    or @processes.sum(process => process.buffered()) > Int(pacing.backlog)
    or @owes_notice()
}

fn Build.is_due(self, time: Int) -> Bool {
  pacing = @pacing else return false
  process = @processes[@live else return false]
  (@is_wanted() and not process.has_failed() and not @is_mid_line())
    or (@wanted_since is some(since) and time - since >= Int(pacing.grace))
    or (not @waiting.is_empty()
      and not @is_mid_line()
      and time - max(process.last_push, @turn_start) >= Int(pacing.patience))
}

// No patience or grace here is any longer.
pub const longest_wait = 40

pub fn Build.deadline(self) -> u64? {
  for time in @now..=@now + longest_wait {
    if @is_due(time) { return u64(time) }
  }

  none
}

fn Build.finish_call(edit self) {
  @hand_out_floor()
  if not @is_turn_new and @is_due(@now) { @pass_floor() }
}

fn Build.read(edit self, job: Int, size: Int) {
  if size == 0 { return }
  @processes[job].bytes_read += size
  @processes[job].last_push = @now
  @waiting.push_unique(job)
  @hand_out_floor()
}

pub fn Build.push(edit self, job: Int, chunk: [u8]) {
  if @live == job
      and not @processes[job].has_failed()
      and @is_wanted()
      and chunk.cut_last('\n') is (_, some(rest)) {
    @read(job, chunk.size - rest.size)
    @pass_floor()
    @read(job, rest.size)
  } else {
    @read(job, chunk.size)
  }

  @finish_call()
}

pub fn Build.close_output(edit self, job: Int) {
  @processes[job].is_closed = true
  if @processes[job].has_ended() { @waiting.push_unique(job) }
  @finish_call()
}

pub fn Build.report_exit(edit self, job: Int) {
  edit process = @processes[job]
  process.has_exited = true
  if process.has_failed() or process.has_ended() { @waiting.push_unique(job) }
  @finish_call()
}

pub fn Build.tell_time(edit self, time: Int) {
  @now = max(@now, time)
  @finish_call()
}
