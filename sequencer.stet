// Turns the simultaneous output of many jobs into one readable stream.

pub module

must only panic explicitly

import ./core/queue

pub type JobId = queue.JobId
pub type Exit = queue.Exit
pub type Refusal = queue.Refusal
pub type Buffering = queue.Buffering
