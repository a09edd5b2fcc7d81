// Checks what becomes of a job's lines when the floor is taken from it.

import random
import sequencer { Buffering, Exit, Pacing, Sequencer }
import ./helpers { add_jobs, nothing, random_buffering, showing, start }
import ./terminal { visible }

test "a job that backspaces over a wrap doesn't share its rows with the next" {
  var jobs = Sequencer.new(Buffering { capacity: 100, read_size: 10 })
  (a, b) = (jobs.add_job("a"), jobs.add_job("b"))
  var stream = jobs.push(a, "a".repeat(20) + "\u{8}".repeat(20)).text
  _ = jobs.push(b, "b\n")
  stream.extend(jobs.pass_floor().text)
  expect visible(stream.utf8_lossy()) == "==> a|aaaaaaaa|==> b|b|"
}

test "only the turn that had a backspace erases below" {
  var (jobs, [a, b, _]) = start(["a", "b", "c"])
  expect jobs.push(a, "12\u{8}") == showing("==> a\n12\u{8}")
  expect jobs.push(b, "b\n") == nothing and jobs.pass_floor() == showing("\n\u{1b}[J==> b\nb\n")
  expect jobs.push(a, "3\n") == nothing and jobs.pass_floor() == showing("==> a (continued)\n3\n")
  expect jobs.close_output(a) == nothing and jobs.report_exit(a, :code(0)) == showing("<== a: ok\n")
}

test "pacing cuts no line in two until a grace has gone by" (seed: u32) {
  var rng = random.new(seed)
  buffering = random_buffering(edit rng)
  pacing = Pacing { patience: u64(rng.below(3)), grace: 300, backlog: u64(rng.below(40)) }
  var jobs = Sequencer.with_pacing(buffering, pacing)
  ids = add_jobs(edit jobs, 2 + rng.below(11))
  outputs = ids.map(_ => "[{".".repeat(rng.below(9))}]\n".repeat(1000))

  var stream = List<u8>(), bytes_read = List.filled(ids.size, 0)
  for time in 0..pacing.grace {
    stream.extend(jobs.tell_time(time).text)
    at = rng.below(ids.size)
    if rng.below(30) == 0 {
      exit = Exit.code(i32(rng.below(2)))
      stream.extend(jobs.report_exit(ids[at], exit).text catch :already_exited { [] })
    } else if not jobs.is_paused(ids[at]) {
      chunk = outputs[at].bytes[bytes_read[at]..].first_items(1 + rng.below(buffering.read_size))
      bytes_read[at] += chunk.size
      stream.extend(jobs.push(ids[at], chunk).text)
    }
  }

  for line in stream.cut_last('\n').0.split('\n') {
    is_notice = line.starts_with("<-- ") and line.ends_with(", output still open")
    expect line.starts_with("==> ") or is_notice or line is ['[', .., ']']
  }
}
