import ./tests/helpers { fill, nothing, showing, start }

const roomy = Buffering { capacity: 1000, read_size: 100 }

fn Update.shown(self) -> Text { @text.utf8_lossy() }

fn Sequencer.end(edit self, job: JobId, exit: Exit = :code(0)) -> Text {
  @close_output(job).shown() + @report_exit(job, exit).shown()
}

test "one job is live, and the others follow it with failures first" {
  var jobs = Sequencer.new(roomy)
  (app, docs, lint) = (jobs.add_job("app"), jobs.add_job("docs"), jobs.add_job("lint"))
  expect jobs.push(app, "compil").shown() == "==> app\ncompil"
  expect jobs.push(docs, "wrote 12 pages\n") == Update {}
  expect jobs.push(lint, "bad\n") == Update {}
  expect jobs.push(app, "ing\n").shown() == "ing\n"
  expect jobs.end(docs) + jobs.end(lint, :code(2)) == ""
  expect jobs.live_job() == app and not jobs.is_done()

  expect jobs.end(app) == """
    <== app: ok
    ==> lint
    bad
    <== lint: failed with exit code 2
    ==> docs
    wrote 12 pages
    <== docs: ok

    """

  expect jobs.live_job() is none and jobs.is_done()
}

test "a silent job has only a status line" {
  var jobs = Sequencer.new(roomy)
  expect jobs.end(jobs.add_job("link"), :signal(9)) == "<== link: killed by signal 9\n"
}

test "a silent failure looks the same if it exits before its pipe closes" {
  var jobs = Sequencer.new(roomy)
  link = jobs.add_job("link")
  expect jobs.report_exit(link, :signal(9)) == Update {}
  expect jobs.close_output(link).shown() == "<== link: killed by signal 9\n"
}

test "an unfinished line is ended before another job's label" {
  var jobs = Sequencer.new(roomy)
  (a, b) = (jobs.add_job("a"), jobs.add_job("b"))
  _ = jobs.push(a, "50%\r")
  _ = jobs.push(b, "no newline")
  expect jobs.pass_floor().shown() == "\n==> b\nno newline"
  _ = jobs.push(a, "100%\n")
  expect jobs.end(b) == "\n<== b: ok\n==> a (continued)\n100%\n"
}

test "passing the floor to nobody doesn't break a line" {
  var jobs = Sequencer.new(roomy)
  a = jobs.add_job("a")
  _ = jobs.push(a, "testing... ")
  expect jobs.pass_floor() == Update {}
  expect jobs.push(a, "ok\n").shown() == "ok\n"
}

test "a name is shown whole, even if it's empty or a long command line" {
  name = each("", " Lint 🦀 ", "cc -O2 -I Src/Include ".repeat(500)[..])
  var jobs = Sequencer.new(roomy)
  job = jobs.add_job(name)
  expect jobs.push(job, "hi\n").shown() + jobs.end(job) == "==> {name}\nhi\n<== {name}: ok\n"
}

test "a name can't break its line or set a color" {
  var jobs = Sequencer.new(roomy)
  expect jobs.end(jobs.add_job("é\n\u{1b}[31m")) == "<== é\u{fffd}\u{fffd}[31m: ok\n"
}

test "the tool is told once to stop reading a pipe, and once to resume" {
  var jobs = Sequencer.new(Buffering { capacity: 8, read_size: 4 })
  (a, b) = (jobs.add_job("a"), jobs.add_job("b"))
  expect jobs.push(a, "1234567\n") == Update { text: copy "==> a\n1234567\n".bytes }
  expect jobs.push(b, "1234") == Update {}
  expect jobs.push(b, "5") == Update { stop_reading: b }
  expect jobs.push(b, "6") == Update {}
  expect jobs.push(b, "789") fails :no_room(2)
  expect jobs.is_paused(b)

  expect jobs.pass_floor() == Update { text: copy "==> b\n123456".bytes, resume_reading: b }
  expect not jobs.is_paused(b)
}

test "a switch never splits a character, and what's held is shown at the end" {
  var jobs = Sequencer.new(roomy)
  (a, b) = (jobs.add_job("a"), jobs.add_job("b"))
  expect jobs.push(a, "caf\u{e9}".bytes[..4]).shown() == "==> a\ncaf"
  _ = jobs.push(b, "\u{1b}[3")
  expect jobs.pass_floor().shown() == "\n==> b\n"
  _ = jobs.push(a, "\u{e9}".bytes[1..])
  expect jobs.pass_floor().shown() == "==> a (continued)\né"
  expect jobs.end(b) + jobs.end(a) == "\n<== a: ok\n==> b (continued)\n^[[3\n<== b: ok\n"
}

test "a color is reset when its job leaves the floor, and set again when it returns" {
  var jobs = Sequencer.new(roomy)
  (a, b) = (jobs.add_job("a"), jobs.add_job("b"))
  _ = jobs.push(a, "\u{1b}[1;31mred")
  _ = jobs.push(b, "plain\n")
  expect jobs.pass_floor().shown() == "\u{1b}[0m\n\u{1b}[K==> b\nplain\n"

  _ = jobs.push(a, "still red\n")
  expect jobs.end(b) == "<== b: ok\n==> a (continued)\n\u{1b}[1m\u{1b}[31mstill red\n"
  expect jobs.end(a) == "\u{1b}[0m\u{1b}[K<== a: ok\n"
}

test "two jobs that keep talking can't keep a paused one from the floor" {
  var jobs = Sequencer.new(Buffering { capacity: 32, read_size: 32 })
  (a, b, holder) = (jobs.add_job("a"), jobs.add_job("b"), jobs.add_job("holder"))
  _ = jobs.push(a, "waiting for the lock\n")
  expect jobs.push(holder, "locked\n").stop_reading == holder

  for _ in 0..10 {
    for waiter in [a, b] {
      if not jobs.is_paused(waiter) { _ = jobs.push(waiter, "waiting for the lock\n") }
    }

    if jobs.pass_floor().resume_reading == holder { break }
  }

  expect not jobs.is_paused(holder)
}

test "a pipe that's closed while it's paused is never resumed" {
  var (jobs, [a, b, _]) = start(["a", "b", "c"])
  expect jobs.push(a, "a\n") == showing("==> a\na\n")
  fill(edit jobs, b, "bbb\n")
  expect jobs.close_output(b) == nothing and not jobs.is_paused(b)
  expect jobs.pass_floor() == showing("==> b\nbbb\nbbb\n")
  expect jobs.report_exit(b, :code(0)) == showing("<== b: ok\n")
}

test "two jobs with one name have labels of their own" {
  var (jobs, [_, _, _, first, second]) = start(["a", "b", "c", "cc", "cc"])
  expect jobs.push(first, "1\n") == showing("==> cc\n1\n")
  expect jobs.push(second, "2\n") == nothing and jobs.pass_floor() == showing("==> cc\n2\n")
  expect jobs.push(first, "3\n") == nothing
  expect jobs.pass_floor() == showing("==> cc (continued)\n3\n")
}

test "odd exits are failures, and a job can be added after the rest are done" {
  var (jobs, [a, b, c]) = start(["a", "b", "c"])
  expect jobs.push(a, "a\n") == showing("==> a\na\n")
  expect jobs.push(b, "b\n") == nothing and jobs.close_output(b) == nothing
  expect jobs.report_exit(b, :code(0)) == nothing
  expect jobs.close_output(c) == nothing and jobs.report_exit(c, :signal(0)) == nothing
  expect jobs.close_output(a) == nothing
  expect jobs.report_exit(a, :code(-1))
    == showing("<== a: failed with exit code -1\n<== c: killed by signal 0\n==> b\nb\n<== b: ok\n")
  expect jobs.is_done()

  _ = jobs.add_job("d")
  expect not jobs.is_done()
}
