// Shows failures whose output stays open, as when a job leaves a daemon behind.

import random
import sequencer { Buffering, Exit, JobId, Sequencer, Update }
import ./helpers { add_jobs, fill, new_sequencer, nothing, notice, showing, start, usual_pacing }

test "a failure has one notice, outside its line and its color" {
  var (jobs, [a, f]) = start(["a", "f"])
  expect jobs.push(f, "\u{1b}[31m") == showing("==> f\n\u{1b}[31m")
  expect jobs.push(f, "no") == showing("no")
  expect jobs.report_exit(f, :signal(9)) == nothing and jobs.push(a, "a\n") == nothing
  expect jobs.pass_floor()
    == showing("\u{1b}[0m\n\u{1b}[K<-- f: killed by signal 9, output still open\n==> a\na\n")
  expect jobs.push(f, "pe\n") == nothing
  expect jobs.pass_floor() == showing("==> f (continued)\n\u{1b}[31mpe\n")
  expect jobs.pass_floor() == nothing
  expect jobs.close_output(f) == showing("\u{1b}[0m\u{1b}[K<== f: killed by signal 9\n")
}

test "a notice doesn't split a character" {
  var (jobs, [a, _, _]) = start(["a", "b", "c"])
  line = "café\n".bytes
  expect jobs.push(a, line[..4]) == showing("==> a\ncaf")
  expect jobs.report_exit(a, :code(1)) == nothing
  expect jobs.pass_floor() == showing("\n{notice("a")}")
  expect jobs.push(a, line[4..]) == showing("==> a (continued)\né\n")
  expect jobs.close_output(a) == showing("<== a: failed with exit code 1\n")
}

test "with pacing, a failure on its own has its notice after the grace, unless it ends first" {
  var (jobs, [f, g]) = start(["f", "g"], usual_pacing)
  expect jobs.push(f, "no\n") == showing("==> f\nno\n")
  expect jobs.tell_time(500) == nothing
  expect jobs.report_exit(f, :code(1)) == nothing and jobs.deadline() == 530
  expect jobs.tell_time(530) == showing(notice("f"))
  expect jobs.live_job() is none and jobs.deadline() is none
  expect jobs.report_exit(g, :code(2)) == nothing and jobs.deadline() == 560
  expect jobs.tell_time(559) == nothing
  expect jobs.push(g, "why\n") == showing("==> g\nwhy\n")
  expect jobs.close_output(g) == showing("<== g: failed with exit code 2\n")
  expect jobs.close_output(f) == showing("<== f: failed with exit code 1\n")
}

test "a success that's called forward follows a failure's notice" {
  var (jobs, [a, b, f]) = start(["a", "b", "f"])
  expect jobs.push(a, "a\n") == showing("==> a\na\n")
  expect jobs.push(b, "b\n") == nothing and jobs.close_output(b) == nothing
  expect jobs.report_exit(b, :code(0)) == nothing and jobs.report_exit(f, :code(1)) == nothing
  expect jobs.call_forward(b) == nothing and jobs.live_job() == f
  expect jobs.call_forward(b) == showing("{notice("f")}==> b\nb\n<== b: ok\n")
  expect jobs.push(f, "why\n") == showing("==> f\nwhy\n")
}

// Returns jobs a, b, h and c. Both a and b have failed and had the floor since, and b still has it.
// Then h has pushed `h_text`, and a has pushed `a_text`. No output is closed.
fn after_two_failures(h_text: Str = "hold\n", a_text: Str = "a2\n") -> (Sequencer, [JobId; 4]) {
  buffering = Buffering { capacity: 8, read_size: 4 }
  var (jobs, [a, b, h, c]) = start(["a", "b", "h", "c"], buffering: buffering)
  for (job, text) in [(a, "a1\n"), (b, "b1\n")] {
    _ = jobs.push(job, text)
    _ = jobs.report_exit(job, :code(1))
  }

  expect jobs.pass_floor() == showing("{notice("a")}==> b\nb1\n")
  _ = jobs.push(h, h_text)
  _ = jobs.push(a, a_text)
  (jobs, [a, b, h, c])
}

test "a pass takes a paused job ahead of a lingering failure" {
  var (jobs, [_, _, h, _]) = after_two_failures()
  expect jobs.is_paused(h)
  expect jobs.pass_floor() == showing("{notice("b")}==> h\nhold\n", h)
  expect jobs.push(h, "more\n") == showing("more\n") and jobs.close_output(h) == nothing
  expect jobs.report_exit(h, :code(0)) == showing("<== h: ok\n==> a (continued)\na2\n")
}

test "a pass takes a new failure first, even if it has nothing to show" {
  var (jobs, [_, _, h, c]) = after_two_failures()
  _ = jobs.report_exit(c, :code(2))
  expect jobs.pass_floor() == showing(notice("b")) and jobs.live_job() == c
  expect jobs.pass_floor() == showing("{notice("c", 2)}==> h\nhold\n", h)
}

test "a failed job stops lingering when its output is closed" {
  var (jobs, [a, _, h, _]) = after_two_failures()
  _ = jobs.close_output(a)
  expect jobs.pass_floor() == showing(
    "{notice("b")}==> a (continued)\na2\n<== a: failed with exit code 1\n==> h\nhold\n",
    h,
  )
}

test "on a pass, a paused job that has succeeded waits even for a lingering failure" {
  var (jobs, [_, _, h, _]) = after_two_failures()
  _ = jobs.report_exit(h, :code(0))
  expect jobs.pass_floor() == showing("{notice("b")}==> a (continued)\na2\n")
  expect jobs.is_paused(h)
}

test "a lingering failure that's paused takes its turn among the paused jobs" {
  var (jobs, [a, _, h, _]) = after_two_failures()
  expect jobs.push(a, "a3\n").stop_reading == a
  expect jobs.pass_floor() == showing("{notice("b")}==> h\nhold\n", h)
  expect jobs.is_paused(a)
}

test "on a pass, a lingering failure goes ahead of a running job that isn't paused" {
  var (jobs, _) = after_two_failures("h1\n", "a\n")
  expect jobs.pass_floor() == showing("{notice("b")}==> a (continued)\na\n")
}

// Returns jobs a, b, p and f, once f has failed and had its notice, and a has the floor.
fn after_notice() -> (Sequencer, [JobId; 4]) {
  var (jobs, [a, b, p, f]) = start(["a", "b", "p", "f"])
  expect jobs.report_exit(f, :code(1)) == nothing and jobs.pass_floor() == showing(notice("f"))
  expect jobs.push(a, "a\n") == showing("==> a\na\n")
  (jobs, [a, b, p, f])
}

test "a failure that holds up a paused success gets its turn, and then the success does" {
  var (jobs, [a, b, p, f]) = after_notice()
  expect jobs.push(f, "why\n") == nothing
  fill(edit jobs, p, "ppp\n")
  expect jobs.report_exit(p, :code(0)) == nothing
  fill(edit jobs, b, "www\n")
  expect jobs.pass_floor() == showing("==> f\nwhy\n")
  fill(edit jobs, a, "www\n")
  expect jobs.pass_floor() == showing("==> p\nppp\nppp\n", p)
}

test "a failure that holds up a paused success still follows a paused job that has waited longer" {
  var (jobs, [_, b, p, f]) = after_notice()
  fill(edit jobs, b, "www\n")
  expect jobs.push(f, "why\n") == nothing
  fill(edit jobs, p, "ppp\n")
  expect jobs.report_exit(p, :code(0)) == nothing
  expect jobs.pass_floor() == showing("==> b\nwww\nwww\n", b)
  expect jobs.pass_floor() == showing("==> f\nwhy\n")
  expect jobs.pass_floor() == showing("==> p\nppp\nppp\n", p)
}

test "with no paused success, a paused job goes ahead of a lingering failure that waited longer" {
  var (jobs, [_, b, _, f]) = after_notice()
  expect jobs.push(f, "why\n") == nothing
  fill(edit jobs, b, "www\n")
  expect jobs.pass_floor() == showing("==> b\nwww\nwww\n", b)
}

// What a user learns from the stream. A job's name is its position, and it only writes dots.
type Reader {
  failed: Set<Int> = Set(),  // As the tool has reported.
  known: Set<Int> = Set(),   // The stream has said how these exited.
}

// Until every failure is known, no job that hasn't failed is shown, unless it was already `live`.
fn Reader.read(edit self, update: Update, live: Int?) {
  for line in update.text.split('\n') {
    [mark, name, ..] = line.words().list() else continue
    job = name.cut(':').0.to_int() else panic("a label, a notice or a status line names its job")
    expect @failed.has(job) or job == live or @known.has_all(@failed)
    if mark == "<--" { expect @failed.has(job) and not @known.has(job) }
    if mark != "==>" { @known.add(job) }
  }
}

test "the user learns of each failure before other jobs go on, and pacing hides none for good" (
  seed: u32,
) {
  var rng = random.new(seed)
  is_paced = rng.below(2) == 0
  var jobs = new_sequencer(if is_paced { usual_pacing } else { none })
  ids = add_jobs(edit jobs, 1 + rng.below(8))

  var reader = Reader {}, time = 0
  for _ in 0..rng.below(200) {
    (at, live) = (rng.below(ids.size), ids.find_where(id => jobs.live_job() == id))
    exit = [Exit.code(0), Exit.code(1), Exit.signal(9)][rng.below(3)]
    time += rng.below(10)

    // Few jobs close their output. A call that comes out of order is refused, and does nothing.
    update = match rng.below(20) {
      0 => jobs.close_output(ids[at])
      1..=3 => {
        reported = jobs.report_exit(ids[at], exit)
        if exit != :code(0) { reader.failed.add(at) }
        reported
      }
      4 | 5 => jobs.pass_floor()
      6 | 7 => jobs.call_forward(ids[at])
      8..=11 => jobs.tell_time(u64(time))
      else => jobs.push(ids[at], [".", "..\n", "..\n..."][rng.below(3)])
    } catch _ {
      nothing
    }

    reader.read(update, live)
    if ids.find_where(id => jobs.live_job() == id) is some(next) and next != live {
      expect reader.failed.has(next) or reader.known.has_all(reader.failed)
    }
  }

  // The jobs fall silent, and the tool only wakes at each deadline.
  while jobs.deadline() is some(deadline) { reader.read(jobs.tell_time(deadline), none) }
  expect not is_paced or reader.known.has_all(reader.failed)
}
