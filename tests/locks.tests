// Runs builds in which some jobs never stop talking, as when they wait for a paused job's lock.

import random
import sequencer { Buffering, Exit, Sequencer }

test "a pause lasts for fewer passes of the floor than there are jobs" (seed: u32) {
  var rng = random.new(seed)
  capacity = 1 + rng.below(30)
  read_size = 1 + rng.below(capacity)
  var jobs = Sequencer.new(Buffering { capacity, read_size })
  ids = List.filled_by(2 + rng.below(11), n => jobs.add_job("{n}"))
  line_sizes = ids.map(_ => 1 + rng.below(read_size))

  var passes_waited = List.filled(ids.size, 0)
  for _ in 0..4 * ids.size {
    for _ in 0..rng.below(100) {
      at = rng.below(ids.size)
      if not jobs.is_paused(ids[at]) { _ = jobs.push(ids[at], ".".repeat(line_sizes[at])) }
    }

    _ = jobs.pass_floor()
    for at, id in ids {
      passes_waited[at] = if jobs.is_paused(id) { passes_waited[at] + 1 } else { 0 }
    }

    expect passes_waited.all(passes => passes < ids.size)
  }
}

// Another job can take three passes: one for its wait, one for its failure and one for its end.
test "however jobs fail and go on writing, only a job that has succeeded can stay paused" (
  seed: u32,
) {
  var rng = random.new(seed)
  capacity = 1 + rng.below(30)
  read_size = 1 + rng.below(capacity)
  var jobs = Sequencer.new(Buffering { capacity, read_size })
  ids = List.filled_by(2 + rng.below(11), n => jobs.add_job("{n}"))
  line_sizes = ids.map(_ => 1 + rng.below(read_size))

  // Some jobs never exit, and most never close their output.
  exits = ids.map(_ => [none, some(Exit.code(0)), Exit.code(1), Exit.signal(9)][rng.below(4)])
  exit_times = ids.map(_ => rng.below(2 * ids.size))
  close_times = ids.map(_ => rng.below(24 * ids.size))

  var passes_waited = List.filled(ids.size, 0)
  for time in 0..8 * ids.size {
    for at, id in ids {
      if time == exit_times[at] and exits[at] is some(exit) { _ = jobs.report_exit(id, exit) }
      if time == close_times[at] { _ = jobs.close_output(id) }
      if time < close_times[at] and not jobs.is_paused(id) and rng.below(20) > 0 {
        _ = jobs.push(id, ".".repeat(line_sizes[at]))
      }
    }

    _ = jobs.pass_floor()
    for at, id in ids {
      has_succeeded = time >= exit_times[at] and exits[at] == :code(0)
      passes_waited[at] = if jobs.is_paused(id) and not has_succeeded {
        passes_waited[at] + 1
      } else {
        0
      }
    }

    expect passes_waited.all(passes => passes <= 3 * (ids.size - 1))
  }
}
