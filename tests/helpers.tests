// The set-ups and expected updates that the tests of the library's calls share.

import random
import sequencer { Buffering, JobId, Pacing, Sequencer, Update }

// Seven bytes pause a job.
pub const small = Buffering { capacity: 12, read_size: 6 }
pub const usual_pacing = Pacing { patience: 100, grace: 30, backlog: 100 }
pub const nothing = Update {}

pub fn showing(text: Str, resume_reading: JobId? = none) -> Update {
  Update { text: copy text.bytes, resume_reading }
}

pub fn notice(name: Str, code: Int = 1) -> Text {
  "<-- {name}: failed with exit code {code}, output still open\n"
}

pub fn new_sequencer(pacing: Pacing? = none, buffering: Buffering = small) -> Sequencer {
  rules = pacing else return Sequencer.new(buffering)
  Sequencer.with_pacing(buffering, rules)
}

// Returns a new sequencer, with a job for each name.
pub fn start<n>(
  names: [Str; n],
  pacing: Pacing? = none,
  buffering: Buffering = small,
) -> (Sequencer, [JobId; n]) {
  var jobs = new_sequencer(pacing, buffering), ids = [JobId(0); n]
  for at, name in names { ids[at] = jobs.add_job(name) }
  (jobs, ids)
}

// Adds jobs that are named by their positions.
pub fn add_jobs(edit jobs: Sequencer, count: Size) -> List<JobId> {
  List.filled_by(count, n => jobs.add_job("{n}"))
}

pub fn random_buffering(edit rng: random.Rng) -> Buffering {
  capacity = 1 + rng.below(30)
  Buffering { capacity, read_size: 1 + rng.below(capacity) }
}

// Pauses a waiting job, by pushing a line twice.
pub fn fill(edit jobs: Sequencer, job: JobId, line: Str) {
  expect jobs.push(job, line) == nothing and jobs.push(job, line) == Update { stop_reading: job }
}
