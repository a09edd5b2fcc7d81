// Runs random builds, in which jobs' reads, exits and switches interleave. Each call is compared
// with the plain model, and so is what a terminal makes of the whole stream.

import random
import sequencer { Exit, Pacing, Sequencer, Update }
import ./helpers { new_sequencer, random_buffering }
import ./model { Build, Process, longest_wait }
import ./output { random_output }
import ./terminal { Cell, Terminal, print }

// Makes one of the calls that the job could cause now, if there's any.
fn advance(edit build: Build, edit jobs: Sequencer, job: Int, edit rng: random.Rng) -> Update {
  process = copy build.processes[job]
  output = process.pieces.map(piece => piece.written).join("")
  unread = output.bytes[process.bytes_read..]
  if not process.has_exited and unread.size < 40 and rng.below(4) == 0 {
    build.report_exit(job)
    return jobs.report_exit(process.id, process.exit)
  }

  if process.is_closed or process.is_paused { return Update {} }
  if unread.is_empty() {
    build.close_output(job)
    return jobs.close_output(process.id)
  }

  chunk = unread.first_items(1 + rng.below(build.buffering.read_size))
  build.push(job, chunk)
  jobs.push(process.id, chunk)
}

// Does what an update says, and checks the sequencer against the model.
fn obey(edit build: Build, edit screen: Terminal, update: Update, jobs: Sequencer) {
  screen.write(update.text)
  build.is_turn_new = false

  // The live job is shown at once, and not just by the end of the build.
  if build.panes.last() is some(pane) { expect screen.rows.last_items(pane.rows.size) == pane.rows }
  expect jobs.live_job() == build.live.map(job => build.processes[job].id)
  expect jobs.deadline() == build.deadline()
  expect update.stop_reading is none or update.stop_reading != update.resume_reading
  for edit process in build.processes {
    if update.stop_reading == process.id or update.resume_reading == process.id {
      expect process.is_paused == (update.resume_reading == process.id)
      process.is_paused = not process.is_paused
    }

    expect process.buffered() <= build.buffering.capacity
    expect process.is_paused == process.is_full(build.buffering)
    expect process.is_paused == jobs.is_paused(process.id)
  }
}

// The screen has to be the panes, one below another. Each ends at its cursor's row.
fn check_screen(screen: Terminal, panes: [Terminal]) {
  var rows = List<List<Cell>>(), printed = List<Cell>()
  for pane in panes {
    rows.extend(pane.rows[..=pane.row])
    printed.extend(pane.printed)
    if pane.is_mid_line() { printed.extend(print("\n").printed) } else { _ = rows.pop() }
  }

  expect screen.printed == printed
  expect screen.rows == rows + Terminal.new().rows
}

fn run_build(pacing: Pacing?, edit rng: random.Rng, calls_in_100: Int = 0) {
  buffering = random_buffering(edit rng)
  job_count = 1 + rng.below(12)
  passes_in_100 = [0, 3, 30][rng.below(3)]

  var jobs = new_sequencer(pacing, buffering), screen = Terminal.new()
  var build = Build { buffering, pacing }
  while build.processes.count(process => process.has_ended()) < job_count {
    job = rng.below(job_count)
    if job >= build.processes.size {
      pieces = random_output(edit rng)
      exit = [Exit.code(0), Exit.code(0), Exit.code(1), Exit.signal(9)][rng.below(4)]
      build.processes.push(Process { id: jobs.add_job("{build.processes.size}"), pieces, exit })
    } else if rng.below(100) < passes_in_100 {
      build.pass_floor()
      obey(edit build, edit screen, jobs.pass_floor(), jobs)
    } else if calls_in_100 > 0 and rng.below(100) < calls_in_100 {
      id = build.processes[job].id
      if build.processes[job].has_ended() and not build.waiting.has(job) {
        expect jobs.call_forward(id) fails :unknown_job
        obey(edit build, edit screen, Update {}, jobs)
      } else {
        build.call_forward(job)
        obey(edit build, edit screen, jobs.call_forward(id), jobs)
      }
    } else if rng.below(5) == 0 {
      // The tool may be early, on time or late, and its clock may go back.
      near = if rng.below(3) == 0 and build.deadline() is some(due) { Int(due) } else { build.now }
      time = max(0, near + rng.below(6) - 2)
      build.tell_time(time)
      obey(edit build, edit screen, jobs.tell_time(u64(time)), jobs)
    } else {
      update = advance(edit build, edit jobs, job, edit rng)
      obey(edit build, edit screen, update, jobs)
    }
  }

  expect jobs.is_done()
  check_screen(screen, build.panes)
}

test "every job looks as it would alone, on lines of its own, and is shown in its turn" (
  seed: u32,
) {
  var rng = random.new(seed)
  run_build(none, edit rng)
}

// It's often 0, or small.
fn random_limit(most: Int, edit rng: random.Rng) -> u64 {
  u64(rng.below(1 + [0, most / 8, most][rng.below(3)]))
}

fn random_pacing(edit rng: random.Rng) -> Pacing {
  patience = random_limit(longest_wait, edit rng)
  grace = random_limit(longest_wait, edit rng)
  backlog = random_limit(200, edit rng)
  Pacing { patience, grace, backlog }
}

test "with pacing, every job looks as it would alone, and each turn ends just when it's due" (
  seed: u32,
) {
  var rng = random.new(seed)
  run_build(random_pacing(edit rng), edit rng)
}

test "with calls forward, every job looks as it would alone, and is shown in its turn" (seed: u32) {
  var rng = random.new(seed)
  pacing = if rng.below(2) == 0 { some(random_pacing(edit rng)) } else { none }
  calls_in_100 = [3, 10, 40][rng.below(3)]
  run_build(pacing, edit rng, calls_in_100)
}
