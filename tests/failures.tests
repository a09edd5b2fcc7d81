// Shows failures whose output stays open, as when a job leaves a daemon behind.

import sequencer { Buffering, JobId, Pacing, Sequencer, Update }

const small = Buffering { capacity: 12, read_size: 6 }
const pacing = Pacing { patience: 100, grace: 30, backlog: 100 }
const nothing = Update {}
const notice = "<-- f: failed with exit code 1, output still open\n"

// Returns a sequencer with jobs a, b, p, f and g.
fn start(is_paced: Bool = false) -> (Sequencer, [JobId; 5]) {
  var jobs = if is_paced { Sequencer.with_pacing(small, pacing) } else { Sequencer.new(small) }
  (a, b, p) = (jobs.add_job("a"), jobs.add_job("b"), jobs.add_job("p"))
  (f, g) = (jobs.add_job("f"), jobs.add_job("g"))
  (jobs, [a, b, p, f, g])
}

fn showing(text: Str, resume_reading: JobId? = none) -> Update {
  Update { text: copy text.bytes, resume_reading }
}

test "a failure has one notice, outside its line and its color" {
  var (jobs, [a, _, _, f, _]) = start()
  expect jobs.push(f, "\u{1b}[31m") == showing("==> f\n\u{1b}[31m")
  expect jobs.push(f, "no") == showing("no")
  expect jobs.report_exit(f, :signal(9)) == nothing and jobs.push(a, "a\n") == nothing
  expect jobs.pass_floor()
    == showing("\u{1b}[0m\n\u{1b}[K<-- f: killed by signal 9, output still open\n==> a\na\n")
  expect jobs.push(f, "pe\n") == nothing
  expect jobs.pass_floor() == showing("==> f (continued)\n\u{1b}[31mpe\n")
  expect jobs.pass_floor() == nothing
  expect jobs.close_output(f) == showing("\u{1b}[0m\u{1b}[K<== f: killed by signal 9\n")
}

test "with pacing, a failure on its own has its notice after the grace, unless it ends first" {
  var (jobs, [_, _, _, f, g]) = start(is_paced: true)
  expect jobs.push(f, "no\n") == showing("==> f\nno\n")
  expect jobs.tell_time(500) == nothing
  expect jobs.report_exit(f, :code(1)) == nothing and jobs.deadline() == 530
  expect jobs.tell_time(530) == showing(notice)
  expect jobs.live_job() is none and jobs.deadline() is none
  expect jobs.report_exit(g, :code(2)) == nothing and jobs.deadline() == 560
  expect jobs.tell_time(559) == nothing
  expect jobs.push(g, "why\n") == showing("==> g\nwhy\n")
  expect jobs.close_output(g) == showing("<== g: failed with exit code 2\n")
  expect jobs.close_output(f) == showing("<== f: failed with exit code 1\n")
}

test "a success that's called forward follows a failure's notice" {
  var (jobs, [a, b, _, f, _]) = start()
  expect jobs.push(a, "a\n") == showing("==> a\na\n")
  expect jobs.push(b, "b\n") == nothing and jobs.close_output(b) == nothing
  expect jobs.report_exit(b, :code(0)) == nothing and jobs.report_exit(f, :code(1)) == nothing
  expect jobs.call_forward(b) == nothing and jobs.live_job() == f
  expect jobs.call_forward(b) == showing("{notice}==> b\nb\n<== b: ok\n")
  expect jobs.push(f, "why\n") == showing("==> f\nwhy\n")
}
