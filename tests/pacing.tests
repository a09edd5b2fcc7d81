// Lets the sequencer end turns by itself.

import sequencer { JobId, Pacing, Update }
import ./helpers { fill, nothing, notice, showing, start, usual_pacing }

const pacing = Pacing { ..usual_pacing, backlog: 12 }
const latest = u64.max_value()

test "with pacing, a failure comes out at once" {
  var (jobs, [a, b]) = start(["a", "b"], pacing)
  expect jobs.push(a, "one\n") == showing("==> a\none\n") and jobs.deadline() is none
  expect jobs.push(b, "bad\n") == nothing and jobs.deadline() == 100
  expect jobs.close_output(b) == nothing
  expect jobs.report_exit(b, :code(1)) == showing("==> b\nbad\n<== b: failed with exit code 1\n")
  expect jobs.live_job() is none and jobs.deadline() is none
  expect jobs.push(a, "two\n") == showing("==> a (continued)\ntwo\n")
}

test "a push in a wanted turn is split at its last line feed" {
  var (jobs, [a, b]) = start(["a", "b"], pacing)
  expect jobs.push(a, "one") == showing("==> a\none")
  expect jobs.tell_time(10) == nothing
  expect jobs.push(b, "1234") == nothing and jobs.push(b, "567") == Update { stop_reading: b }
  expect jobs.deadline() == 40
  expect jobs.push(a, "\n2\nth") == showing("\n2\n==> b\n1234567", b) and jobs.deadline() is none
  expect jobs.push(b, "\n") == showing("\n") and jobs.deadline() == 110
  expect jobs.tell_time(110) == showing("==> a (continued)\nth")
}

test "a job that's mid-line loses the floor when the grace runs out, and a failure may finish" {
  var (jobs, [a, b, c]) = start(["a", "b", "c"], pacing)
  expect jobs.push(a, "one") == showing("==> a\none")
  expect jobs.tell_time(10) == nothing
  expect jobs.push(b, "bad\n") == nothing and jobs.report_exit(b, :code(1)) == nothing
  expect jobs.deadline() == 40
  expect jobs.tell_time(39) == nothing
  expect jobs.push(a, ".") == showing(".")
  expect jobs.tell_time(40) == showing("\n==> b\nbad\n") and jobs.deadline() == 70
  expect jobs.report_exit(c, :code(2)) == nothing and jobs.deadline() == 70
  expect jobs.push(b, "why\n") == showing("why\n") and jobs.live_job() == b
  expect jobs.close_output(b) == showing("<== b: failed with exit code 1\n")
  expect jobs.live_job() == c
}

test "a quiet job gives way, but not mid-line" {
  var (jobs, [a, b]) = start(["a", "b"], pacing)
  expect jobs.push(a, "one\n") == showing("==> a\none\n")
  expect jobs.push(b, "b1") == nothing
  expect jobs.tell_time(60) == nothing
  expect jobs.push(a, "two\n") == showing("two\n") and jobs.deadline() == 160
  expect jobs.tell_time(159) == nothing
  expect jobs.tell_time(160) == showing("==> b\nb1")
  expect jobs.push(a, "3\n") == nothing and jobs.deadline() is none
  expect jobs.tell_time(1000) == nothing
  expect jobs.push(b, "\n") == showing("\n") and jobs.deadline() == 1100
}

test "a byte more than the backlog prompts a pass" {
  var (jobs, [a, b, c, d]) = start(["a", "b", "c", "d"], pacing)
  expect jobs.push(a, "one\n") == showing("==> a\none\n")
  for (job, text) in [(b, "bbbbb\n"), (c, "ccccc\n")] {
    expect jobs.push(job, text) == nothing and jobs.close_output(job) == nothing
    expect jobs.report_exit(job, :code(0)) == nothing
  }

  expect jobs.deadline() == 100
  expect jobs.push(d, "d") == showing("==> b\nbbbbb\n<== b: ok\n==> c\nccccc\n<== c: ok\n==> d\nd")
}

test "bytes that are held back don't count toward the backlog" {
  var (jobs, [a, b, c]) = start(["a", "b", "c"], Pacing { ..pacing, backlog: 3 })
  expect jobs.push(a, "a\u{1b}[3") == showing("==> a\na")
  expect jobs.push(b, "b\n") == nothing and jobs.pass_floor() == showing("\n==> b\nb\n")
  expect jobs.push(c, "cc\n") == nothing and jobs.deadline() == 100
  expect jobs.push(c, "c") == showing("==> c\ncc\nc")
}

test "a call ends at most one turn early" {
  var (jobs, [a, b, c]) = start(["a", "b", "c"], pacing)
  expect jobs.push(a, "one") == showing("==> a\none")
  fill(edit jobs, b, "bbb\n")
  expect jobs.push(c, "ccc\n") == nothing and jobs.push(c, "cccc\n") == Update { stop_reading: c }
  expect jobs.push(a, "\n") == showing("\n==> b\nbbb\nbbb\n", b) and jobs.deadline() == 0
  expect jobs.tell_time(0) == showing("==> c\nccc\ncccc\n", c) and jobs.deadline() is none
}

test "a turn that's no longer wanted has no deadline, and time never goes back" {
  var (jobs, [a, b]) = start(["a", "b"], pacing)
  expect jobs.push(a, "one") == showing("==> a\none")
  expect jobs.tell_time(10) == nothing
  fill(edit jobs, b, "bbb\n")
  expect jobs.deadline() == 40
  expect jobs.tell_time(20) == nothing
  expect jobs.close_output(b) == nothing and jobs.deadline() is none
  expect jobs.tell_time(50) == nothing and jobs.tell_time(5) == nothing
  expect jobs.report_exit(b, :code(1)) == nothing and jobs.deadline() == 80
}

test "a pause that begins and ends in one call isn't named" {
  var (jobs, [a, b]) = start(["a", "b"], pacing)
  _ = jobs.push(a, "one\n")
  expect jobs.push(b, "1234") == nothing
  expect jobs.push(b, "567") == showing("==> b\n1234567")
}

test "the rest of a split push may pause its job" {
  var (jobs, [a, b]) = start(["a", "b"], pacing)
  _ = jobs.push(a, "one")
  _ = jobs.push(b, "1234567")
  expect jobs.push(a, "\nabcdefg") == Update { ..showing("\n==> b\n1234567", b), stop_reading: a }
  expect jobs.deadline() == 30
}

test "the rest of a split push begins a new turn if the floor is free again" {
  var (jobs, [a, b]) = start(["a", "b"], pacing)
  _ = jobs.push(a, "one")
  _ = jobs.close_output(b)
  _ = jobs.report_exit(b, :code(1))
  expect jobs.push(a, "\ntwo")
    == showing("\n<== b: failed with exit code 1\n==> a (continued)\ntwo")
  expect jobs.live_job() == a and jobs.deadline() is none
}

test "a push that doesn't fit is refused whole, even if its parts would" {
  var (jobs, [a, b]) = start(["a", "b"], pacing)
  _ = jobs.push(a, "one")
  _ = jobs.push(b, "1234567")
  expect jobs.push(a, "123456\n123456") fails :no_room(12)
  expect jobs.push(a, "12345\n123456") == showing("12345\n==> b\n1234567", b)
}

test "a failed job's push isn't split" {
  var (jobs, [a, b]) = start(["a", "b"], pacing)
  _ = jobs.push(a, "one")
  _ = jobs.report_exit(a, :code(1))
  _ = jobs.push(b, "1234567")
  expect jobs.push(a, "\ntwo") == showing("\ntwo") and jobs.deadline() == 30
}

test "colors, erases and held bytes don't begin a line, but they renew the patience" {
  var (jobs, [a, b]) = start(["a", "b"], pacing)
  _ = jobs.push(a, "one\n")
  _ = jobs.push(b, "two\n")
  _ = jobs.tell_time(10)
  _ = jobs.push(a, each("\u{1b}[31m", "\u{1b}[K", "\u{1b}[3"))
  _ = jobs.tell_time(20)
  expect jobs.push(a, "") == nothing and jobs.deadline() == 110
}

test "a job isn't mid-line in another job's unfinished line" {
  var (jobs, [a, b]) = start(["a", "b"], Pacing { ..pacing, patience: 10 })
  _ = jobs.push(a, "one")
  _ = jobs.report_exit(b, :code(1))
  expect jobs.tell_time(30) == nothing and jobs.live_job() == b
  expect jobs.push(a, "two") == nothing and jobs.deadline() == 40
  expect jobs.tell_time(40) == showing("\n{notice("b")}==> a (continued)\ntwo")
}

test "a refused call doesn't end a turn that's due" {
  var (jobs, [a, b, c]) = start(["a", "b", "c"], pacing)
  _ = jobs.push(a, "one")
  for job in [b, c] { expect jobs.push(job, "123456\n").stop_reading == job }
  expect jobs.pass_floor().resume_reading == b and jobs.deadline() == 0
  expect jobs.push(c, "123456") fails :no_room(5)
  expect jobs.close_output(JobId(9)) fails :unknown_job
  expect jobs.live_job() == b and jobs.deadline() == 0
}

test "with pacing of 0, a job only keeps the floor while no other is waiting" {
  var (jobs, [a, b]) = start(["a", "b"], Pacing { patience: 0, grace: 0, backlog: 0 })
  expect jobs.push(a, "one") == showing("==> a\none") and jobs.deadline() is none
  expect jobs.push(b, "two") == showing("\n==> b\ntwo") and jobs.deadline() is none
}

test "a wait may end at the largest time, and one that would end after it never does" {
  first_time: u64 = each(0, 1)
  var (jobs, [a, b]) =
    start(["a", "b"], Pacing { patience: latest, grace: latest, backlog: latest })
  _ = jobs.tell_time(first_time)
  is_wanted = each(false, true)
  _ = jobs.push(a, if is_wanted { "one" } else { "one\n" })
  _ = jobs.push(b, if is_wanted { "1234567" } else { "1" })
  expect jobs.deadline() == if first_time == 0 { latest } else { none }
  expect jobs.tell_time(latest - 1) == nothing
  _ = jobs.tell_time(latest)
  expect jobs.live_job() == if first_time == 0 { b } else { a }
}

test "without pacing, there's no deadline and the time shows nothing" {
  var (jobs, [a, b]) = start(["a", "b"])
  _ = jobs.push(a, "one\n")
  expect jobs.push(b, "1234567") == Update { stop_reading: b }
  expect jobs.report_exit(b, :code(1)) == nothing and jobs.deadline() is none
  expect jobs.tell_time(latest) == nothing and jobs.push(a, "two\nth") == showing("two\nth")
}
