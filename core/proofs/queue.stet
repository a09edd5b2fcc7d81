part of queue

pub proof fn tally_is_right(queue: Queue) {
  require queue.tally.is_kept
  claim (queue.tally.waiting > 0) == any id: JobId { queue.is_waiting(id) }
  claim (queue.tally.urgent > 0) == any id: JobId { queue.is_urgent(id) }
  claim (queue.tally.paused > 0) == any id: JobId { queue.is_paused(id) }
  claim queue.tally.buffered == queue.buffered()

  prove every id, job in queue.jobs { job.is_paused(queue.buffering) == queue.is_paused(id) }
}

// What the first job of each group is, in the terms of the queue's claims.
proof fn ranking_is_right(queue: Queue) {
  require queue.ranking.unsorted.is_empty()

  spec urgent = queue.ranking.first_in(:urgent)?.job
  spec lingering = queue.ranking.first_in(:lingering)?.job
  spec success = queue.ranking.first_in(:paused_success)?.job
  spec other = queue.ranking.first_in(:other_paused)?.job

  claim if urgent is some(first) { queue.is_urgent(first) }
  claim if lingering is some(first) { queue.is_waiting(first) and queue.is_lingering(first) }
  claim if success is some(first) { queue.is_paused(first) and queue.exit_of(first) == :code(0) }
  claim if other is some(first) { queue.is_paused(first) and queue.exit_of(first) != :code(0) }
  claim every id: JobId {
    if queue.is_urgent(id) { urgent is some(first) and queue.may_precede(first, id) }
  }

  claim every id: JobId {
    if queue.is_waiting(id) and queue.is_lingering(id) {
      lingering is some(first) and queue.has_waited_as_long(first, id)
    }
  }

  claim every id: JobId {
    paused = if queue.exit_of(id) == :code(0) { success } else { other }
    if queue.is_paused(id) {
      paused is some(first) and queue.has_waited_as_long(first, id)
    }
  }
}
