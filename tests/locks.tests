// Runs builds in which some jobs never stop talking, as when they wait for a paused job's lock.

import random
import sequencer { Buffering, Sequencer }

test "a pause lasts for fewer passes of the floor than there are jobs" (seed: u32) {
  var rng = random.new(seed)
  capacity = 1 + rng.below(30)
  read_size = 1 + rng.below(capacity)
  var jobs = Sequencer.new(Buffering { capacity, read_size })
  ids = List.filled_by(2 + rng.below(11), n => jobs.add_job("{n}"))
  line_sizes = ids.map(_ => 1 + rng.below(read_size))

  var passes_waited = List.filled(ids.size, 0)
  for _ in 0..4 * ids.size {
    for _ in 0..rng.below(100) {
      at = rng.below(ids.size)
      if not jobs.is_paused(ids[at]) { _ = jobs.push(ids[at], ".".repeat(line_sizes[at])) }
    }

    _ = jobs.pass_floor()
    for at, id in ids {
      passes_waited[at] = if jobs.is_paused(id) { passes_waited[at] + 1 } else { 0 }
    }

    expect passes_waited.all(passes => passes < ids.size)
  }
}
