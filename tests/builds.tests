// Runs random builds, in which jobs' reads, exits and switches interleave. Each call is compared
// with a plain model, and so is what a terminal makes of the whole stream.

import random
import sequencer { Buffering, Exit, JobId, Pacing, Sequencer, Update }
import ./terminal { Cell, Terminal, known_settings, print }

// A character or a sequence as a job writes it, and as it should reach the terminal.
data Piece { written: Text, shown: Text }

fn unchanged(text: Str) -> Piece { Piece { written: text, shown: text } }

const unsafe_controls = [
  Piece { written: "\u{1b}[A", shown: "^[[A" },
  Piece { written: "\u{1b}(0", shown: "^[(0" },
  Piece { written: "\u{e}", shown: "^N" },
  Piece { written: "\u{80}", shown: "<U+0080>" },
  Piece { written: "\u{9f}", shown: "<U+009F>" },
]

// One of these may be a job's last piece.
const unfinished = [
  Piece { written: "\u{1b}", shown: "^[" },
  Piece { written: "\u{1b}(", shown: "^[(" },
  Piece { written: "\u{1b}[3", shown: "^[[3" },
]

const characters: List<Text> = ["a", "b", "m", "\n", "\n", "\r", "\t", "\u{8}", "é", "£", "🦀"]
const styles = "0m m 1m 2;4m 22m 24;39m 31m ;32m 44m 49m 38;5;0m 48;2;1;0;4;1m 38;5;22m K 1K 2K"

fn random_setting(edit rng: random.Rng) -> Text { known_settings[rng.below(known_settings.size)] }

fn random_piece(edit rng: random.Rng) -> Piece {
  match rng.below(20) {
    0 | 1 => unsafe_controls[rng.below(unsafe_controls.size)]
    2 => unchanged("\u{1b}(B")
    3 | 4 => unchanged("\u{1b}[{random_setting(edit rng)}m")
    5 => unchanged("\u{1b}[{random_setting(edit rng)};{random_setting(edit rng)}m")
    6..=9 => unchanged("\u{1b}[{rng.choice(styles.words().list()) else panic("there are styles")}")
    else => unchanged(characters[rng.below(characters.size)])
  }
}

fn random_output(edit rng: random.Rng) -> List<Piece> {
  var pieces = List.filled_by(rng.below(40), _ => random_piece(edit rng))

  // A progress bar backs over itself, and may be wider than the terminal.
  if rng.below(4) == 0 {
    for text in ["#", "\u{8}"] { pieces.grow_by(rng.below(20), unchanged(text)) }
    for _ in 0..rng.below(4) { pieces.push(random_piece(edit rng)) }
  }

  if rng.below(5) == 0 { pieces.push(unfinished[rng.below(unfinished.size)]) }
  pieces
}

type Process {
  id: JobId,
  pieces: List<Piece>,
  exit: Exit,
  bytes_read: Int = 0,
  bytes_shown: Int = 0,
  text_shown: Text = "",
  is_closed: Bool = false,
  has_exited: Bool = false,
  // As the updates have told it.
  is_paused: Bool = false,
  last_push: Int = 0,
  // It has had the floor at or since the report of its exit.
  had_floor_after_exit: Bool = false,
  has_had_notice: Bool = false,
}

fn Process.buffered(self) -> Int { @bytes_read - @bytes_shown }
fn Process.has_failed(self) -> Bool { @has_exited and @exit != :code(0) }
fn Process.has_succeeded(self) -> Bool { @has_exited and @exit == :code(0) }
fn Process.is_lingering(self) -> Bool { @has_failed() and not @is_closed and @had_floor_after_exit }
fn Process.has_ended(self) -> Bool { @has_exited and @is_closed }

fn Process.outcome(self) -> Text {
  match @exit {
    :code(0) => "ok"
    :code(code) => "failed with exit code {code}"
    :signal(signal) => "killed by signal {signal}"
  }
}

fn Process.is_full(self, buffering: Buffering) -> Bool {
  not @is_closed and @buffered() + buffering.read_size > buffering.capacity
}

// Returns the whole pieces that have been read, as they should reach the terminal.
fn Process.text_read(self) -> Text {
  var text = "", size = 0
  for piece in @pieces {
    size += piece.written.size
    if size > @bytes_read or (unfinished.has(piece) and not @has_ended()) { break }
    text.add(piece.shown)
  }

  text
}

// A job is known here by its position in `processes`, which is also its name.
type Build {
  buffering: Buffering,
  pacing: Pacing?,
  processes: List<Process> = [],
  live: Int? = none,
  called: Int? = none,  // It was called forward in this call, and hasn't had the floor yet.
  now: Int = 0,
  turn_start: Int = 0,
  is_turn_new: Bool = false,  // It began in this call.
  wanted_since: Int? = none,
  // The longest wait is first.
  waiting: List<Int> = [],
  // The job of each label that has begun a turn, and the one that's still in force.
  labeled: List<Int> = [],
  on_screen: Int? = none,
  // Each label and each turn gets a new terminal, so they can't affect each other.
  panes: List<Terminal> = [],
  // This one gets the sequencer's stream.
  screen: Terminal = Terminal.new(),
}

fn Build.label(edit self, text: Str) { @panes.push(print("{text}\n")) }

fn Build.show(edit self, job: Int) {
  process = copy @processes[job]
  text = process.text_read()
  if @on_screen != job and (process.buffered() > 0 or text != process.text_shown) {
    @label(if @labeled.has(job) { "==> {job} (continued)" } else { "==> {job}" })
    @panes.push(Terminal.new(print(process.text_shown).pen))
    @labeled.push(job)
    @on_screen = job
  }

  if text != process.text_shown {
    @panes[@panes.size - 1].write(text[process.text_shown.size..])
  }

  @processes[job].text_shown = text
  @processes[job].bytes_shown = process.bytes_read
  if not process.has_ended() { return }

  @on_screen = none
  @label("<== {job}: {process.outcome()}")
}

fn Build.owes_notice(self) -> Bool {
  @live is some(job) and @processes[job].has_failed() and not @processes[job].has_had_notice
}

fn Build.end_turn_early(edit self) {
  if @live is some(job) and @owes_notice() {
    @label("<-- {job}: {@processes[job].outcome()}, output still open")
    @processes[job].has_had_notice = true
    @on_screen = none
  }

  @live = none
}

fn Build.begin_turn(edit self) {
  @turn_start = @now
  @is_turn_new = true
  @wanted_since = none
}

// The fullest of these gets the floor when it's free.
fn Build.candidates(self) -> List<Int> {
  failed = @waiting.filter(job => @processes[job].has_failed())
  called = @called else return if failed.is_empty() { @waiting } else { failed }
  process = @processes[called]
  ahead = failed.filter(job => process.has_exited or not @processes[job].is_lingering())
  if process.has_failed() or ahead.is_empty() { [called] } else { ahead }
}

fn Build.hand_out_floor(edit self) {
  loop {
    job = @live else (@candidates().min_by(each => -@processes[each].buffered()) else return)
    if @called == job { @called = none }
    if @live is none { @begin_turn() }
    @waiting.retain(each => each != job)
    if @processes[job].has_exited { @processes[job].had_floor_after_exit = true }
    @show(job)
    if not @processes[job].has_ended() {
      @live = job
      @wanted_since = if @is_wanted() { @wanted_since else @now } else { none }
      return
    }

    @live = none
  }
}

fn Build.pass_floor(edit self) {
  @end_turn_early()
  failed = @waiting.filter(job => @processes[job].has_failed())
  has_paused_success =
    @processes.any(process => process.is_full(@buffering) and process.has_succeeded())
  eligible = @waiting.filter(job => {
    process = @processes[job]
    (process.is_full(@buffering) and not (process.has_succeeded() and failed.size > 0))
      or (has_paused_success and process.has_failed())
  })

  urgent = failed.filter(job => not @processes[job].is_lingering())
  @live = if eligible.is_empty() {
    none
  } else if urgent.is_empty() {
    eligible[0]
  } else {
    urgent.min_by(job => -@processes[job].buffered())
  }

  @begin_turn()
  @hand_out_floor()
}

fn Build.call_forward(edit self, job: Int) {
  if not @waiting.has(job) { return }
  @end_turn_early()
  @called = job
  @hand_out_floor()
  @called = none
}

fn Build.is_mid_line(self) -> Bool {
  @on_screen == @live and @panes.last() is some(pane) and is_unfinished(pane)
}

fn is_unfinished(pane: Terminal) -> Bool { pane.printed.last() is some(cell) and cell.char != '\n' }

fn Build.is_wanted(self) -> Bool {
  pacing = @pacing else return false
  @waiting.any(job => @processes[job].has_failed() and not @processes[job].is_lingering())
    or @processes.any(process => process.is_full(@buffering))
    or @processes.sum(process => process.buffered()) > Int(pacing.backlog)
    or @owes_notice()
}

fn Build.is_due(self, time: Int) -> Bool {
  pacing = @pacing else return false
  process = @processes[@live else return false]
  (@is_wanted() and not process.has_failed() and not @is_mid_line())
    or (@wanted_since is some(since) and time - since >= Int(pacing.grace))
    or (not @waiting.is_empty()
      and not @is_mid_line()
      and time - max(process.last_push, @turn_start) >= Int(pacing.patience))
}

// No patience or grace here is any longer.
const longest_wait = 40

fn Build.deadline(self) -> u64? {
  for time in @now..=@now + longest_wait {
    if @is_due(time) { return u64(time) }
  }

  none
}

fn Build.finish_call(edit self) {
  @hand_out_floor()
  if not @is_turn_new and @is_due(@now) { @pass_floor() }
}

fn Build.read(edit self, job: Int, size: Int) {
  if size == 0 { return }
  @processes[job].bytes_read += size
  @processes[job].last_push = @now
  @waiting.push_unique(job)
  @hand_out_floor()
}

fn Build.push(edit self, job: Int, chunk: [u8]) {
  if @live == job
      and not @processes[job].has_failed()
      and @is_wanted()
      and chunk.cut_last('\n') is (_, some(rest)) {
    @read(job, chunk.size - rest.size)
    @pass_floor()
    @read(job, rest.size)
  } else {
    @read(job, chunk.size)
  }

  @finish_call()
}

// Makes one of the calls that the job could cause now, if there's any.
fn Build.advance(edit self, edit jobs: Sequencer, job: Int, edit rng: random.Rng) -> Update {
  edit process = @processes[job]
  output = process.pieces.map(piece => piece.written).join("")
  unread = output.bytes[process.bytes_read..]
  if not process.has_exited and unread.size < 40 and rng.below(4) == 0 {
    process.has_exited = true
    if process.has_failed() or process.has_ended() { @waiting.push_unique(job) }
    @finish_call()
    return jobs.report_exit(@processes[job].id, @processes[job].exit)
  }

  if process.is_closed or process.is_paused { return Update {} }
  if unread.is_empty() {
    process.is_closed = true
    if process.has_ended() { @waiting.push_unique(job) }
    @finish_call()
    return jobs.close_output(@processes[job].id)
  }

  chunk = copy unread.first_items(1 + rng.below(@buffering.read_size))
  @push(job, chunk)
  jobs.push(@processes[job].id, chunk)
}

// Does what an update says, and checks the sequencer against the model.
fn Build.obey(edit self, update: Update, jobs: Sequencer) {
  @screen.write(update.text)
  @is_turn_new = false

  // The live job is shown at once, and not just by the end of the build.
  if @panes.last() is some(pane) { expect @screen.rows.last_items(pane.rows.size) == pane.rows }
  expect jobs.live_job() == @live.map(job => @processes[job].id)
  expect jobs.deadline() == @deadline()
  expect update.stop_reading is none or update.stop_reading != update.resume_reading
  for edit process in @processes {
    if update.stop_reading == process.id or update.resume_reading == process.id {
      expect process.is_paused == (update.resume_reading == process.id)
      process.is_paused = not process.is_paused
    }

    expect process.buffered() <= @buffering.capacity
    expect process.is_paused == process.is_full(@buffering)
    expect process.is_paused == jobs.is_paused(process.id)
  }
}

// The screen has to be the panes, one below another. Each ends at its cursor's row.
fn Build.check_screen(self) {
  var rows = List<List<Cell>>(), printed = List<Cell>()
  for pane in @panes {
    rows.extend(pane.rows[..=pane.row])
    printed.extend(pane.printed)
    if is_unfinished(pane) { printed.extend(print("\n").printed) } else { _ = rows.pop() }
  }

  expect @screen.printed == printed
  expect @screen.rows == rows + Terminal.new().rows
}

fn run_build(pacing: Pacing?, edit rng: random.Rng, calls_in_100: Int = 0) {
  capacity = 1 + rng.below(30)
  buffering = Buffering { capacity, read_size: 1 + rng.below(capacity) }
  job_count = 1 + rng.below(12)
  passes_in_100 = [0, 3, 30][rng.below(3)]

  var jobs = if pacing is some(rules) {
    Sequencer.with_pacing(buffering, rules)
  } else {
    Sequencer.new(buffering)
  }

  var build = Build { buffering, pacing }
  while build.processes.count(process => process.has_ended()) < job_count {
    job = rng.below(job_count)
    if job >= build.processes.size {
      pieces = random_output(edit rng)
      exit = [Exit.code(0), Exit.code(0), Exit.code(1), Exit.signal(9)][rng.below(4)]
      build.processes.push(Process { id: jobs.add_job("{build.processes.size}"), pieces, exit })
    } else if rng.below(100) < passes_in_100 {
      build.pass_floor()
      build.obey(jobs.pass_floor(), jobs)
    } else if calls_in_100 > 0 and rng.below(100) < calls_in_100 {
      id = build.processes[job].id
      if build.processes[job].has_ended() and not build.waiting.has(job) {
        expect jobs.call_forward(id) fails :unknown_job
        build.obey(Update {}, jobs)
      } else {
        build.call_forward(job)
        build.obey(jobs.call_forward(id), jobs)
      }
    } else if rng.below(5) == 0 {
      // The tool may be early, on time or late, and its clock may go back.
      near = if rng.below(3) == 0 and build.deadline() is some(due) { Int(due) } else { build.now }
      time = max(0, near + rng.below(6) - 2)
      build.now = max(build.now, time)
      build.finish_call()
      build.obey(jobs.tell_time(u64(time)), jobs)
    } else {
      update = build.advance(edit jobs, job, edit rng)
      build.obey(update, jobs)
    }
  }

  expect jobs.is_done()
  build.check_screen()
}

test "every job looks as it would alone, on lines of its own, and is shown in its turn" (
  seed: u32,
) {
  var rng = random.new(seed)
  run_build(none, edit rng)
}

// It's often 0, or small.
fn random_limit(most: Int, edit rng: random.Rng) -> u64 {
  u64(rng.below(1 + [0, most / 8, most][rng.below(3)]))
}

fn random_pacing(edit rng: random.Rng) -> Pacing {
  patience = random_limit(longest_wait, edit rng)
  grace = random_limit(longest_wait, edit rng)
  backlog = random_limit(200, edit rng)
  Pacing { patience, grace, backlog }
}

test "with pacing, every job looks as it would alone, and each turn ends just when it's due" (
  seed: u32,
) {
  var rng = random.new(seed)
  run_build(random_pacing(edit rng), edit rng)
}

test "with calls forward, every job looks as it would alone, and is shown in its turn" (seed: u32) {
  var rng = random.new(seed)
  pacing = if rng.below(2) == 0 { some(random_pacing(edit rng)) } else { none }
  calls_in_100 = [3, 10, 40][rng.below(3)]
  run_build(pacing, edit rng, calls_in_100)
}
