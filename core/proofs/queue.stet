part of queue

pub proof fn tally_is_right(queue: Queue) {
  require queue.tally.is_kept
  claim (queue.tally.waiting > 0) == any id: JobId { queue.is_waiting(id) }
  claim (queue.tally.urgent > 0) == any id: JobId { queue.is_urgent(id) }
  claim (queue.tally.paused > 0) == any id: JobId { queue.is_paused(id) }
  claim queue.tally.buffered == queue.buffered()

  prove every id, job in queue.jobs { job.is_paused(queue.buffering) == queue.is_paused(id) }
}
