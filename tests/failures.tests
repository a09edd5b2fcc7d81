// Shows failures whose output stays open, as when a job leaves a daemon behind.

import random
import sequencer { Buffering, Exit, JobId, Pacing, Sequencer, Update }

const small = Buffering { capacity: 12, read_size: 6 }
const pacing = Pacing { patience: 100, grace: 30, backlog: 100 }
const nothing = Update {}
const notice = "<-- f: failed with exit code 1, output still open\n"

// Returns a sequencer with jobs a, b, p, f and g.
fn start(is_paced: Bool = false) -> (Sequencer, [JobId; 5]) {
  var jobs = if is_paced { Sequencer.with_pacing(small, pacing) } else { Sequencer.new(small) }
  (a, b, p) = (jobs.add_job("a"), jobs.add_job("b"), jobs.add_job("p"))
  (f, g) = (jobs.add_job("f"), jobs.add_job("g"))
  (jobs, [a, b, p, f, g])
}

fn showing(text: Str, resume_reading: JobId? = none) -> Update {
  Update { text: copy text.bytes, resume_reading }
}

test "a failure has one notice, outside its line and its color" {
  var (jobs, [a, _, _, f, _]) = start()
  expect jobs.push(f, "\u{1b}[31m") == showing("==> f\n\u{1b}[31m")
  expect jobs.push(f, "no") == showing("no")
  expect jobs.report_exit(f, :signal(9)) == nothing and jobs.push(a, "a\n") == nothing
  expect jobs.pass_floor()
    == showing("\u{1b}[0m\n\u{1b}[K<-- f: killed by signal 9, output still open\n==> a\na\n")
  expect jobs.push(f, "pe\n") == nothing
  expect jobs.pass_floor() == showing("==> f (continued)\n\u{1b}[31mpe\n")
  expect jobs.pass_floor() == nothing
  expect jobs.close_output(f) == showing("\u{1b}[0m\u{1b}[K<== f: killed by signal 9\n")
}

test "with pacing, a failure on its own has its notice after the grace, unless it ends first" {
  var (jobs, [_, _, _, f, g]) = start(is_paced: true)
  expect jobs.push(f, "no\n") == showing("==> f\nno\n")
  expect jobs.tell_time(500) == nothing
  expect jobs.report_exit(f, :code(1)) == nothing and jobs.deadline() == 530
  expect jobs.tell_time(530) == showing(notice)
  expect jobs.live_job() is none and jobs.deadline() is none
  expect jobs.report_exit(g, :code(2)) == nothing and jobs.deadline() == 560
  expect jobs.tell_time(559) == nothing
  expect jobs.push(g, "why\n") == showing("==> g\nwhy\n")
  expect jobs.close_output(g) == showing("<== g: failed with exit code 2\n")
  expect jobs.close_output(f) == showing("<== f: failed with exit code 1\n")
}

test "a success that's called forward follows a failure's notice" {
  var (jobs, [a, b, _, f, _]) = start()
  expect jobs.push(a, "a\n") == showing("==> a\na\n")
  expect jobs.push(b, "b\n") == nothing and jobs.close_output(b) == nothing
  expect jobs.report_exit(b, :code(0)) == nothing and jobs.report_exit(f, :code(1)) == nothing
  expect jobs.call_forward(b) == nothing and jobs.live_job() == f
  expect jobs.call_forward(b) == showing("{notice}==> b\nb\n<== b: ok\n")
  expect jobs.push(f, "why\n") == showing("==> f\nwhy\n")
}

// Returns the jobs once f has failed and had its notice, and a has the floor.
fn after_notice() -> (Sequencer, [JobId; 5]) {
  var (jobs, [a, b, p, f, g]) = start()
  expect jobs.report_exit(f, :code(1)) == nothing and jobs.pass_floor() == showing(notice)
  expect jobs.push(a, "a\n") == showing("==> a\na\n")
  (jobs, [a, b, p, f, g])
}

fn fill(edit jobs: Sequencer, job: JobId, line: Str) {
  expect jobs.push(job, line) == nothing and jobs.push(job, line) == Update { stop_reading: job }
}

test "a failure that holds up a paused success gets its turn, and then the success does" {
  var (jobs, [a, b, p, f, _]) = after_notice()
  expect jobs.push(f, "why\n") == nothing
  fill(edit jobs, p, "ppp\n")
  expect jobs.report_exit(p, :code(0)) == nothing
  fill(edit jobs, b, "www\n")
  expect jobs.pass_floor() == showing("==> f\nwhy\n")
  fill(edit jobs, a, "www\n")
  expect jobs.pass_floor() == showing("==> p\nppp\nppp\n", p)
}

test "that failure keeps its place in line" {
  var (jobs, [_, b, p, f, _]) = after_notice()
  fill(edit jobs, b, "www\n")
  expect jobs.push(f, "why\n") == nothing
  fill(edit jobs, p, "ppp\n")
  expect jobs.report_exit(p, :code(0)) == nothing
  expect jobs.pass_floor() == showing("==> b\nwww\nwww\n", b)
  expect jobs.pass_floor() == showing("==> f\nwhy\n")
  expect jobs.pass_floor() == showing("==> p\nppp\nppp\n", p)
}

test "with no paused success, a paused job goes ahead of that failure" {
  var (jobs, [_, b, _, f, _]) = after_notice()
  expect jobs.push(f, "why\n") == nothing
  fill(edit jobs, b, "www\n")
  expect jobs.pass_floor() == showing("==> b\nwww\nwww\n", b)
}

// What a user learns from the stream. A job's name is its position, and it only writes dots.
type Reader {
  failed: Set<Int> = Set(),  // As the tool has reported.
  known: Set<Int> = Set(),   // The stream has said how these exited.
}

// Until every failure is known, no job that hasn't failed is shown, unless it was already `live`.
fn Reader.read(edit self, update: Update, live: Int?) {
  for line in update.text.split('\n') {
    [mark, name, ..] = line.words().list() else continue
    job = name.cut(':').0.to_int() else panic("a label, a notice or a status line names its job")
    expect @failed.has(job) or job == live or @known.has_all(@failed)
    if mark == "<--" { expect @failed.has(job) and not @known.has(job) }
    if mark != "==>" { @known.add(job) }
  }
}

test "the user learns of each failure before other jobs go on, and with pacing, in any case" (
  seed: u32,
) {
  var rng = random.new(seed)
  var (jobs, ids) = (Sequencer.new(small), List<JobId>())
  is_paced = rng.below(2) == 0
  if is_paced { jobs = Sequencer.with_pacing(small, pacing) }
  for n in 0..1 + rng.below(8) { ids.push(jobs.add_job("{n}")) }

  var reader = Reader {}, time = 0
  for _ in 0..rng.below(200) {
    (at, live) = (rng.below(ids.size), ids.find_where(id => jobs.live_job() == id))
    exit = [Exit.code(0), Exit.code(1), Exit.signal(9)][rng.below(3)]
    time += rng.below(10)

    // Few jobs close their output. A call that comes out of order is refused, and does nothing.
    update = match rng.below(20) {
      0 => jobs.close_output(ids[at])
      1..=3 => {
        reported = jobs.report_exit(ids[at], exit)
        if exit != :code(0) { reader.failed.add(at) }
        reported
      }
      4 | 5 => jobs.pass_floor()
      6 | 7 => jobs.call_forward(ids[at])
      8..=11 => jobs.tell_time(u64(time))
      else => jobs.push(ids[at], [".", "..\n", "..\n..."][rng.below(3)])
    } catch _ {
      nothing
    }

    reader.read(update, live)
    if ids.find_where(id => jobs.live_job() == id) is some(next) and next != live {
      expect reader.failed.has(next) or reader.known.has_all(reader.failed)
    }
  }

  // The jobs fall silent, and the tool only wakes at each deadline.
  while jobs.deadline() is some(deadline) { reader.read(jobs.tell_time(deadline), none) }
  expect not is_paced or reader.known.has_all(reader.failed)
}
