// Runs builds in which some jobs never stop talking, as when they wait for a paused job's lock.

import random
import sequencer { Buffering, Exit, Pacing, Sequencer }

test "a pause lasts for fewer passes of the floor than there are jobs" (seed: u32) {
  var rng = random.new(seed)
  capacity = 1 + rng.below(30)
  read_size = 1 + rng.below(capacity)
  var jobs = Sequencer.new(Buffering { capacity, read_size })
  ids = List.filled_by(2 + rng.below(11), n => jobs.add_job("{n}"))
  line_sizes = ids.map(_ => 1 + rng.below(read_size))

  var passes_waited = List.filled(ids.size, 0)
  for _ in 0..4 * ids.size {
    for _ in 0..rng.below(100) {
      at = rng.below(ids.size)
      if not jobs.is_paused(ids[at]) { _ = jobs.push(ids[at], ".".repeat(line_sizes[at])) }
    }

    _ = jobs.pass_floor()
    for at, id in ids {
      passes_waited[at] = if jobs.is_paused(id) { passes_waited[at] + 1 } else { 0 }
    }

    expect passes_waited.all(passes => passes < ids.size)
  }
}

// Another job can take three passes: one for its wait, one for its failure and one for its end.
test "however jobs fail and go on writing, only a job that has succeeded can stay paused" (
  seed: u32,
) {
  var rng = random.new(seed)
  capacity = 1 + rng.below(30)
  read_size = 1 + rng.below(capacity)
  var jobs = Sequencer.new(Buffering { capacity, read_size })
  ids = List.filled_by(2 + rng.below(11), n => jobs.add_job("{n}"))
  line_sizes = ids.map(_ => 1 + rng.below(read_size))

  // Some jobs never exit, and most never close their output.
  exits = ids.map(_ => [none, some(Exit.code(0)), Exit.code(1), Exit.signal(9)][rng.below(4)])
  exit_times = ids.map(_ => rng.below(2 * ids.size))
  close_times = ids.map(_ => rng.below(24 * ids.size))

  var passes_waited = List.filled(ids.size, 0)
  for time in 0..8 * ids.size {
    for at, id in ids {
      if time == exit_times[at] and exits[at] is some(exit) { _ = jobs.report_exit(id, exit) }
      if time == close_times[at] { _ = jobs.close_output(id) }
      if time < close_times[at] and not jobs.is_paused(id) and rng.below(20) > 0 {
        _ = jobs.push(id, ".".repeat(line_sizes[at]))
      }
    }

    _ = jobs.pass_floor()
    for at, id in ids {
      has_succeeded = time >= exit_times[at] and exits[at] == :code(0)
      passes_waited[at] = if jobs.is_paused(id) and not has_succeeded {
        passes_waited[at] + 1
      } else {
        0
      }
    }

    expect passes_waited.all(passes => passes <= 3 * (ids.size - 1))
  }
}

// Each job that's ahead of a success may be followed by the failure going through the whole line.
test "once at most one failed job keeps writing, even a job that has succeeded is resumed" (
  seed: u32,
) {
  var rng = random.new(seed)
  capacity = 1 + rng.below(30)
  read_size = 1 + rng.below(capacity)
  var jobs = Sequencer.new(Buffering { capacity, read_size })
  ids = List.filled_by(2 + rng.below(7), n => jobs.add_job("{n}"))
  exits = ids.map(_ => [none, some(Exit.code(0)), Exit.code(1), Exit.signal(9)][rng.below(4)])
  exit_times = ids.map(_ => rng.below(2 * ids.size))

  // Each job writes a little or fills its buffer. Only the first goes on for good if it has failed.
  is_chatty = ids.map(_ => rng.below(2) == 0)
  (quiet_time, most_passes) = (4 * ids.size, ids.size * ids.size)
  var passes_waited = List.filled(ids.size, 0)
  for time in 0..quiet_time + 2 * most_passes {
    for at, id in ids {
      if time == exit_times[at] and exits[at] is some(exit) { _ = jobs.report_exit(id, exit) }
      if time >= quiet_time and at > 0 and exits[at] is not none | some(:code(0)) { continue }
      for _ in 0..if is_chatty[at] { capacity } else { rng.below(2) } {
        if not jobs.is_paused(id) {
          _ = jobs.push(id, ".".repeat(if is_chatty[at] { read_size } else { 1 }))
        }
      }
    }

    _ = jobs.pass_floor()
    for at, id in ids {
      passes_waited[at] = if jobs.is_paused(id) and time >= quiet_time {
        passes_waited[at] + 1
      } else {
        0
      }
    }

    expect passes_waited.all(passes => passes < most_passes)
  }
}

// The tool never passes the floor, and only tells the time at each deadline and each tick.
test "with pacing, a pause lasts for no more than a grace for each pass that it may need" (
  seed: u32,
) {
  var rng = random.new(seed)
  capacity = 1 + rng.below(30)
  read_size = 1 + rng.below(capacity)
  grace = rng.below(4)
  endless = u64.max_value()
  pacing = Pacing {
    patience: [0, 2, endless][rng.below(3)],
    grace: u64(grace),
    backlog: [0, 20, endless][rng.below(3)],
  }

  var jobs = Sequencer.with_pacing(Buffering { capacity, read_size }, pacing)
  ids = List.filled_by(2 + rng.below(11), n => jobs.add_job("{n}"))
  outputs = ids.map(_ => [".", "\n", ".\n.."][rng.below(3)].repeat(read_size))
  exits = ids.map(_ => [none, some(Exit.code(0)), Exit.code(1), Exit.signal(9)][rng.below(4)])
  exit_times = ids.map(_ => rng.below(6 * ids.size))
  close_times = ids.map(_ => rng.below(72 * ids.size))

  var paused_at = List.filled(ids.size, 0)
  for time in 0..24 * ids.size {
    _ = jobs.tell_time(u64(time))
    for at, id in ids {
      if time == exit_times[at] and exits[at] is some(exit) { _ = jobs.report_exit(id, exit) }
      if time == close_times[at] { _ = jobs.close_output(id) }
      if time < close_times[at] and not jobs.is_paused(id) {
        _ = jobs.push(id, outputs[at][..1 + rng.below(read_size)])
        paused_at[at] = time
      }
    }

    // Each of these shows a waiting job, and nothing new gets in line.
    for _ in ids {
      if jobs.deadline() == u64(time) { _ = jobs.tell_time(u64(time)) }
    }

    expect jobs.deadline() != u64(time)
    for at, id in ids {
      if not jobs.is_paused(id) { continue }
      expect jobs.deadline() is some(deadline) and deadline <= u64(time + grace)
      has_succeeded = time >= exit_times[at] and exits[at] == :code(0)
      expect has_succeeded or time - paused_at[at] < (3 * (ids.size - 1) + 1) * grace
    }
  }
}
