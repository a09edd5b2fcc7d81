const small = Buffering { capacity: 16, read_size: 4 }

fn Queue.next_turn(edit self) -> Turn? { @take_turn(try @pick()) }

// Returns a queue in which the first of `count` jobs has the floor.
fn busy_queue(count: Size) -> (Queue, List<JobId>) {
  var queue = Queue.new(small, keeps_tally: true), ids = List<JobId>()
  for _ in 0..count { ids.push(queue.add_job()) }
  queue.push(ids[0], "live")
  _ = queue.next_turn()
  (queue, ids)
}

fn Queue.end(edit self, id: JobId, exit: Exit) {
  @close_output(id)
  @report_exit(id, exit)
}

// Takes every turn that's due, and returns whose they were.
fn Queue.speakers(edit self) -> List<JobId> {
  var ids = List<JobId>()
  while @next_turn() is some(turn) { ids.push(turn.job) }
  ids
}

test "the first job to speak keeps the floor until it ends" {
  var queue = Queue.new(small)
  (a, b) = (queue.add_job(), queue.add_job())
  queue.push(b, "one")
  expect queue.next_turn() == Turn { job: b, text: copy "one".bytes, ending: none }

  queue.push(a, "two ")
  queue.push(a, "three")
  queue.end(a, :code(1))
  expect queue.next_turn() is none

  queue.end(b, :code(0))
  expect queue.next_turn() == Turn { job: b, text: [], ending: :code(0) }
  expect queue.next_turn() == Turn { job: a, text: copy "two three".bytes, ending: :code(1) }
  expect queue.next_turn() is none and queue.jobs.is_empty()
}

test "failures go first, then the fullest buffers, then the longest wait" {
  var (queue, ids) = busy_queue(6)
  for (at, text, exit) in [
    (2, "tie", Exit.code(0)),
    (1, "tie", Exit.code(0)),
    (3, "the fullest", Exit.code(0)),
    (4, "", Exit.signal(9)),
    (5, "x", Exit.code(-1)),
  ] {
    queue.push(ids[at], text)
    queue.end(ids[at], exit)
  }

  queue.end(ids[0], :code(0))
  expect queue.speakers() == [0, 5, 4, 3, 2, 1].map(at => ids[at])
}

test "a failed job whose pipe is unread still goes before a successful one" {
  var (queue, ids) = busy_queue(3)
  queue.push(ids[1], "all is well")
  queue.end(ids[1], :code(0))
  queue.report_exit(ids[2], :code(1))
  queue.end(ids[0], :code(0))
  expect queue.speakers() == [ids[0], ids[2]]

  queue.push(ids[2], "why")
  queue.close_output(ids[2])
  expect queue.speakers() == [ids[2], ids[1]]
}

test "a job with nothing to show doesn't take the floor" {
  var queue = Queue.new(small)
  (a, b) = (queue.add_job(), queue.add_job())
  queue.push(a, "")
  queue.close_output(a)
  queue.report_exit(b, :code(0))
  expect queue.next_turn() is none and queue.live is none
}

test "a job that's passed over waits like any other" {
  var (queue, ids) = busy_queue(2)
  queue.push(ids[1], "next")
  queue.pass_floor()
  expect queue.speakers() == [ids[1]]

  queue.push(ids[0], "more")
  expect queue.speakers() == []
  queue.end(ids[1], :code(0))
  expect queue.speakers() == [ids[1], ids[0]]
}

test "calls out of order are refused" {
  var (queue, ids) = busy_queue(2)
  queue.end(ids[1], :code(0))
  expect queue.push(ids[1], "late") fails :already_closed
  expect queue.close_output(ids[1]) fails :already_closed
  expect queue.report_exit(ids[1], :code(1)) fails :already_exited

  queue.pass_floor()
  expect queue.speakers() == [ids[1]]
  for id in [ids[1], JobId(-1), JobId(2)] {
    expect queue.push(id, "late") fails :unknown_job
    expect queue.close_output(id) fails :unknown_job
    expect queue.report_exit(id, :code(0)) fails :unknown_job
  }
}

test "a pipe is paused from when a read might not fit until its job has the floor" {
  var (queue, ids) = busy_queue(2)
  queue.push(ids[1], "x".repeat(12))
  expect not queue.is_paused(ids[1])
  queue.push(ids[1], "x")
  expect queue.is_paused(ids[1])

  queue.end(ids[0], :code(0))
  expect queue.speakers() == ids
  expect not queue.is_paused(ids[1])
}

test "a push that doesn't fit is refused whole" {
  var (queue, ids) = busy_queue(2)
  queue.push(ids[1], "x".repeat(13))
  expect queue.push(ids[1], "four") fails :no_room(3)
  queue.push(ids[1], "end")
  expect queue.jobs[ids[1]].buffer == "xxxxxxxxxxxxxend".bytes
}

test "the tally follows the jobs as they begin and stop waiting" {
  var (queue, ids) = busy_queue(3)
  expect queue.tally == Tally { is_kept: true }
  queue.push(ids[1], "x".repeat(13))
  queue.push(ids[2], "why")
  queue.report_exit(ids[2], :code(1))
  expect queue.tally == Tally { is_kept: true, waiting: 2, urgent: 1, paused: 1, buffered: 16 }

  queue.pass_floor()
  expect queue.speakers() == [ids[2]]
  expect queue.take_notice() == Notice { job: ids[2], exit: :code(1) }
  queue.pass_floor()
  queue.push(ids[2], "more")
  expect queue.tally == Tally { is_kept: true, waiting: 2, urgent: 0, paused: 1, buffered: 17 }

  queue.close_output(ids[2])
  queue.end(ids[1], :code(0))
  expect queue.tally == Tally { is_kept: true, waiting: 2, urgent: 1, paused: 0, buffered: 17 }
  expect queue.speakers() == [ids[1], ids[2]] and queue.tally == Tally { is_kept: true }
}
