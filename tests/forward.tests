// Lets the tool call a job forward.

import sequencer { Exit, JobId, Sequencer, Update }
import ./helpers { fill, nothing, notice, showing, start, usual_pacing }

// Runs a job to its end, while another has the floor.
fn run_hidden(edit jobs: Sequencer, job: JobId, text: Str, exit: Exit) {
  expect jobs.push(job, text) == nothing and jobs.close_output(job) == nothing
  expect jobs.report_exit(job, exit) == nothing
}

test "a job that's called goes ahead of a fuller buffer" {
  var (jobs, [a, b, c]) = start(["a", "b", "c"])
  expect jobs.push(a, "one\n") == showing("==> a\none\n")
  expect jobs.push(b, "bbbb\n") == nothing and jobs.push(c, "c\n") == nothing
  expect jobs.call_forward(c) == showing("==> c\nc\n")
  expect jobs.push(c, "d\n") == showing("d\n")
  expect jobs.push(a, "two\n") == nothing and jobs.close_output(c) == nothing
  expect jobs.report_exit(c, :code(0)) == showing("<== c: ok\n==> b\nbbbb\n")
}

test "a job that loses the floor to a call forward comes back in its own color" {
  var (jobs, [a, b]) = start(["a", "b"])
  expect jobs.push(a, "\u{1b}[31m") == showing("==> a\n\u{1b}[31m")
  expect jobs.push(a, "on") == showing("on")
  expect jobs.push(b, "b\n") == nothing
  expect jobs.call_forward(b) == showing("\u{1b}[0m\n\u{1b}[K==> b\nb\n")
  expect jobs.push(a, "e\n") == nothing
  expect jobs.call_forward(a) == showing("==> a (continued)\n\u{1b}[31me\n")
}

test "a paused job that's called is resumed, ahead of one that has been paused longer" {
  var (jobs, [a, b, c]) = start(["a", "b", "c"])
  expect jobs.push(a, "one\n") == showing("==> a\none\n")
  fill(edit jobs, b, "bbb\n")
  expect jobs.push(c, "ccc\n") == nothing and jobs.push(c, "cc\n") == Update { stop_reading: c }
  expect jobs.call_forward(c) == showing("==> c\nccc\ncc\n", c)
  expect jobs.is_paused(b)
}

test "an ended job that's called is followed by the usual successor, and is then unknown" {
  var (jobs, [a, b, c, d]) = start(["a", "b", "c", "d"])
  expect jobs.push(a, "one\n") == showing("==> a\none\n")
  expect jobs.push(d, "dd\n") == nothing
  fill(edit jobs, b, "bbb\n")
  run_hidden(edit jobs, c, "c\n", :code(0))
  expect jobs.call_forward(c) == showing("==> c\nc\n<== c: ok\n==> b\nbbb\nbbb\n", b)
  expect jobs.call_forward(each(c, JobId(4), JobId(-1))) fails :unknown_job
  expect jobs.live_job() == b
}

test "calling a job that's live or isn't waiting does nothing, and isn't remembered" {
  var (jobs, [a, b, c]) = start(["a", "b", "c"])
  expect jobs.push(a, "on") == showing("==> a\non")
  expect jobs.push(b, "b\n") == nothing
  expect jobs.call_forward(a) == nothing and jobs.call_forward(c) == nothing
  expect jobs.push(c, "c\n") == nothing and jobs.live_job() == a
  expect jobs.push(a, "e\n") == showing("e\n")
}

test "the patience starts afresh in a turn that's called forward" {
  var (jobs, [a, b, c]) = start(["a", "b", "c"], usual_pacing)
  expect jobs.push(a, "one\n") == showing("==> a\none\n")
  expect jobs.push(b, "bbbb\n") == nothing and jobs.push(c, "c\n") == nothing
  expect jobs.tell_time(60) == nothing
  expect jobs.call_forward(a) == nothing and jobs.deadline() == 100
  expect jobs.call_forward(c) == showing("==> c\nc\n") and jobs.deadline() == 160
  expect jobs.tell_time(160) == showing("==> b\nbbbb\n")
}

test "a wanted turn doesn't end in the call that began it, or in another call for its job" {
  var (jobs, [a, b, c]) = start(["a", "b", "c"], usual_pacing)
  expect jobs.push(a, "one") == showing("==> a\none")
  fill(edit jobs, b, "bbb\n")
  expect jobs.push(c, "c\n") == nothing
  expect jobs.tell_time(10) == nothing and jobs.deadline() == 30
  expect jobs.call_forward(c) == showing("\n==> c\nc\n") and jobs.deadline() == 10
  expect jobs.call_forward(c) == nothing and jobs.live_job() == c
  expect jobs.tell_time(10) == showing("==> b\nbbb\nbbb\n", b)
}

test "the grace starts afresh in a turn that's called forward" {
  var (jobs, [a, b, c]) = start(["a", "b", "c"], usual_pacing)
  _ = jobs.push(a, "one")
  expect jobs.push(b, "1234567") == Update { stop_reading: b } and jobs.push(c, "c") == nothing
  expect jobs.tell_time(10) == nothing and jobs.deadline() == 30
  expect jobs.call_forward(c) == showing("\n==> c\nc") and jobs.deadline() == 40
}

test "waiting failures go first, and then the job that was called, ahead of a fuller one" {
  var (jobs, [a, b, c, d]) = start(["a", "b", "c", "d"])
  e = jobs.add_job("e")
  _ = jobs.push(a, "one")
  run_hidden(edit jobs, b, "b\n", :code(1))
  run_hidden(edit jobs, e, "ee\n", :signal(9))
  expect jobs.push(d, "dddd\n") == nothing and jobs.push(c, "c\n") == nothing
  if each(false, true) { expect jobs.report_exit(c, :code(0)) == nothing }
  expect jobs.call_forward(c) == showing(
    "\n==> e\nee\n<== e: killed by signal 9\n==> b\nb\n<== b: failed with exit code 1\n==> c\nc\n"
  )
}

test "a call forward is forgotten if a failure that's still open keeps the floor" {
  var (jobs, [a, b, c, d]) = start(["a", "b", "c", "d"])
  _ = jobs.push(a, "one\n")
  expect jobs.push(b, "1234567") == Update { stop_reading: b }
  expect jobs.report_exit(b, :code(1)) == nothing
  expect jobs.push(c, "c\n") == nothing and jobs.push(d, "dddd\n") == nothing
  expect jobs.call_forward(c) == showing("==> b\n1234567", b)
  expect jobs.close_output(b) == showing("\n<== b: failed with exit code 1\n==> d\ndddd\n")
}

test "a failure with nothing to show goes ahead of a job that's called, but only once" {
  var (jobs, [a, b, c]) = start(["a", "b", "c"])
  _ = jobs.push(a, "one\n")
  expect jobs.report_exit(b, :code(1)) == nothing and jobs.push(c, "c\n") == nothing
  expect jobs.call_forward(c) == nothing and jobs.live_job() == b
  expect jobs.call_forward(c) == showing("{notice("b")}==> c\nc\n")
}

test "a waiting failure doesn't get the floor if the job that's called isn't waiting" {
  var (jobs, [a, b, c]) = start(["a", "b", "c"])
  _ = jobs.push(a, "one\n")
  run_hidden(edit jobs, b, "bad\n", :code(1))
  expect jobs.call_forward(each(a, c)) == nothing and jobs.live_job() == a
}

// Returns jobs a, b, c and d. a is a lingering failure, b is live, and a and c are waiting.
fn with_lingering_failure() -> (Sequencer, [JobId; 4]) {
  var (jobs, [a, b, c, d]) = start(["a", "b", "c", "d"])
  _ = jobs.push(a, "one\n")
  _ = jobs.report_exit(a, :code(1))
  _ = jobs.push(b, "b\n")
  expect jobs.call_forward(b) == showing("{notice("a")}==> b\nb\n")
  expect jobs.push(a, "two\n") == nothing and jobs.push(c, "c\n") == nothing
  (jobs, [a, b, c, d])
}

test "a running job that's called goes ahead of a lingering failure, though not of a new one" {
  var (jobs, [_, _, c, d]) = with_lingering_failure()
  run_hidden(edit jobs, d, "d\n", :code(2))
  expect jobs.call_forward(c) == showing("==> d\nd\n<== d: failed with exit code 2\n==> c\nc\n")
}

test "a success that's called waits even for a lingering failure" {
  var (jobs, [_, _, c, _]) = with_lingering_failure()
  _ = jobs.report_exit(c, :code(0))
  expect jobs.call_forward(c) == showing("==> a (continued)\ntwo\n")
}

test "a failed job that's called goes ahead of any other failure" {
  var (jobs, [a, _, _, d]) = with_lingering_failure()
  run_hidden(edit jobs, d, "ddddd\n", :code(2))
  expect jobs.call_forward(a) == showing("==> a (continued)\ntwo\n")
}
