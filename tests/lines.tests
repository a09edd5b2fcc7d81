// Takes the floor from a job whose cursor isn't where its text ends.

import sequencer { Buffering, Sequencer }
import ./terminal { visible }

test "a job that backspaces over a wrap doesn't share its rows with the next" {
  var jobs = Sequencer.new(Buffering { capacity: 100, read_size: 10 })
  (a, b) = (jobs.add_job("a"), jobs.add_job("b"))
  var stream = jobs.push(a, "a".repeat(20) + "\u{8}".repeat(20)).text
  _ = jobs.push(b, "b\n")
  stream.extend(jobs.pass_floor().text)
  expect visible(stream.utf8_lossy()) == "==> a|aaaaaaaa|==> b|b|"
}
