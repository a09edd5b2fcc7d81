// Runs builds in which some jobs never stop talking, as when they wait for a paused job's lock.

import random
import sequencer { Buffering, Exit, JobId, Pacing, Sequencer }
import ./helpers { add_jobs, new_sequencer, random_buffering }

// A job, and the times at which it's going to exit and to close its output.
type Plan { id: JobId, exit: Exit?, exit_time: Int?, close_time: Int? }

fn Plan.has_succeeded(self, time: Int) -> Bool {
  @exit == :code(0) and @exit_time is some(exit_time) and time >= exit_time
}

fn Plan.is_closed(self, time: Int) -> Bool {
  @close_time is some(close_time) and time >= close_time
}

// Reports the job's exit or closes its output, if it's time to.
fn Plan.carry_out(self, edit jobs: Sequencer, time: Int) {
  if time == @exit_time and @exit is some(exit) { _ = jobs.report_exit(@id, exit) }
  if time == @close_time { _ = jobs.close_output(@id) }
}

// The jobs exit and close within that many ticks for each job in the build, or else never. Some
// never exit in any case.
fn random_build(
  edit rng: random.Rng,
  exit_ticks: Int? = none,
  close_ticks: Int? = none,
  most_jobs: Int = 12,
  pacing: Pacing? = none,
) -> (Sequencer, Buffering, List<Plan>) {
  buffering = random_buffering(edit rng)
  var jobs = new_sequencer(pacing, buffering)
  ids = add_jobs(edit jobs, 2 + rng.below(most_jobs - 1))
  plans = ids.map(id => Plan {
    id,
    exit: [none, some(Exit.code(0)), Exit.code(1), Exit.signal(9)][rng.below(4)],
    exit_time: exit_ticks.map(ticks => rng.below(ticks * ids.size)),
    close_time: close_ticks.map(ticks => rng.below(ticks * ids.size)),
  })

  (jobs, buffering, plans)
}

// Counts one more pass for each job that's held up, and starts again from 0 for the others.
fn count_pass(edit passes_waited: List<Int>, plans: [Plan], is_held_up: fn(Plan) -> Bool) {
  for at, plan in plans {
    passes_waited[at] = if is_held_up(plan) { passes_waited[at] + 1 } else { 0 }
  }
}

test "a pause lasts for fewer passes of the floor than there are jobs" (seed: u32) {
  var rng = random.new(seed)
  var (jobs, buffering, plans) = random_build(edit rng)
  lines = plans.map(_ => ".".repeat(1 + rng.below(buffering.read_size)))

  var passes_waited = List.filled(plans.size, 0)
  for _ in 0..4 * plans.size {
    for _ in 0..rng.below(100) {
      at = rng.below(plans.size)
      if not jobs.is_paused(plans[at].id) { _ = jobs.push(plans[at].id, lines[at]) }
    }

    _ = jobs.pass_floor()
    count_pass(edit passes_waited, plans, plan => jobs.is_paused(plan.id))
    expect passes_waited.all(passes => passes < plans.size)
  }
}

// Another job can take three passes: one for its wait, one for its failure and one for its end.
test "however jobs fail and go on writing, only a job that has succeeded can stay paused" (
  seed: u32,
) {
  var rng = random.new(seed)

  // The test ends before most jobs have closed their output.
  var (jobs, buffering, plans) = random_build(edit rng, exit_ticks: 2, close_ticks: 24)
  lines = plans.map(_ => ".".repeat(1 + rng.below(buffering.read_size)))

  var passes_waited = List.filled(plans.size, 0)
  for time in 0..8 * plans.size {
    for at, plan in plans {
      plan.carry_out(edit jobs, time)
      if not plan.is_closed(time) and not jobs.is_paused(plan.id) and rng.below(20) > 0 {
        _ = jobs.push(plan.id, lines[at])
      }
    }

    _ = jobs.pass_floor()
    count_pass(edit passes_waited, plans, plan => {
      jobs.is_paused(plan.id) and not plan.has_succeeded(time)
    })

    expect passes_waited.all(passes => passes <= 3 * (plans.size - 1))
  }
}

// Each job that's ahead of a success may be followed by the failure waiting behind all the rest.
test "once at most one failed job keeps writing, even a job that has succeeded is resumed" (
  seed: u32,
) {
  var rng = random.new(seed)
  var (jobs, buffering, plans) = random_build(edit rng, exit_ticks: 2, most_jobs: 8)

  // Each job writes a little or fills its buffer. Only the first goes on for good if it has failed.
  is_chatty = plans.map(_ => rng.below(2) == 0)
  (quiet_time, most_passes) = (4 * plans.size, plans.size * plans.size)
  var passes_waited = List.filled(plans.size, 0)
  for time in 0..quiet_time + 2 * most_passes {
    for at, plan in plans {
      plan.carry_out(edit jobs, time)
      if time >= quiet_time and at > 0 and plan.exit is not none | some(:code(0)) { continue }
      for _ in 0..if is_chatty[at] { buffering.capacity } else { rng.below(2) } {
        if not jobs.is_paused(plan.id) {
          _ = jobs.push(plan.id, ".".repeat(if is_chatty[at] { buffering.read_size } else { 1 }))
        }
      }
    }

    _ = jobs.pass_floor()
    count_pass(edit passes_waited, plans, plan => jobs.is_paused(plan.id) and time >= quiet_time)
    expect passes_waited.all(passes => passes < most_passes)
  }
}

// The tool never passes the floor, and only tells the time at each deadline and each tick.
test "with pacing, a pause lasts for no more than a grace for each pass that it may need" (
  seed: u32,
) {
  var rng = random.new(seed)
  grace = rng.below(4)
  endless = u64.max_value()
  pacing = Pacing {
    patience: [0, 2, endless][rng.below(3)],
    grace: u64(grace),
    backlog: [0, 20, endless][rng.below(3)],
  }

  var (jobs, buffering, plans) =
    random_build(edit rng, exit_ticks: 6, close_ticks: 72, pacing: pacing)
  outputs = plans.map(_ => [".", "\n", ".\n.."][rng.below(3)].repeat(buffering.read_size))

  var paused_at = List.filled(plans.size, 0)
  for time in 0..24 * plans.size {
    _ = jobs.tell_time(u64(time))
    for at, plan in plans {
      plan.carry_out(edit jobs, time)
      if not plan.is_closed(time) and not jobs.is_paused(plan.id) {
        _ = jobs.push(plan.id, outputs[at][..1 + rng.below(buffering.read_size)])
        paused_at[at] = time
      }
    }

    // Each of these shows a waiting job, and no other begins to wait.
    for _ in plans {
      if jobs.deadline() == u64(time) { _ = jobs.tell_time(u64(time)) }
    }

    expect jobs.deadline() != u64(time)
    for at, plan in plans {
      if not jobs.is_paused(plan.id) { continue }
      expect jobs.deadline() is some(deadline) and deadline <= u64(time + grace)
      expect plan.has_succeeded(time) or time - paused_at[at] < (3 * (plans.size - 1) + 1) * grace
    }
  }
}
