// The terms that the queue's claims use.

part of queue

// The text that a job has pushed and that no turn has taken yet.
pub spec fn Queue.unshown(self, id: JobId) -> [u8] {
  if @jobs.get(id) is some(job) { job.buffer } else { [] }
}

// How many bytes all the buffers hold.
pub spec fn Queue.buffered(self) -> Int { @jobs.values().sum(job => job.buffer.size) }

pub spec fn Queue.is_open(self, id: JobId) -> Bool { @jobs.get(id) is some(job) and job.is_open }

pub spec fn Queue.has_added(self, id: JobId) -> Bool { 0 <= Int(id) < @next_id }

pub spec fn Queue.exit_of(self, id: JobId) -> Exit? { @jobs.get(id)?.exit }

pub spec fn Queue.is_waiting(self, id: JobId) -> Bool {
  @jobs.get(id) is some(job) and job.place is not none
}

spec fn Queue.place_of(self, id: JobId) -> Int? { @jobs.get(id)?.place }

pub spec fn Queue.has_waited_as_long(self, id: JobId, other: JobId) -> Bool {
  @place_of(id) is some(place) and @place_of(other) is some(other_place) and place <= other_place
}

spec fn Queue.has_waiting_failure(self) -> Bool {
  any id, _ in @jobs { @is_waiting(id) and is_failure(@exit_of(id)) }
}

spec fn Queue.has_paused_success(self) -> Bool {
  any id, _ in @jobs { @is_paused(id) and @exit_of(id) == :code(0) }
}

// The exit that the job's notice gave, once that has been taken.
pub spec fn Queue.notice_of(self, id: JobId) -> Exit? {
  job = try @jobs.get(id)
  if job.has_failed() and job.has_had_floor_since_exit and @notice?.job != id {
    job.exit
  } else {
    none
  }
}

spec fn Queue.has_given_notices(self) -> Bool {
  every id, job in @jobs {
    if job.has_failed() { @notice_of(id) is not none }
  }
}

pub spec fn Queue.is_lingering(self, id: JobId) -> Bool {
  @jobs.get(id) is some(job) and job.is_lingering()
}

// A failed job lingers from when it has the floor until its output is closed.
pub spec fn Queue.tracks_lingering(self, before: Queue) -> Bool {
  every id: JobId {
    has_had_floor = @live == id or before.live == id or before.is_lingering(id)
    @is_lingering(id) == (is_failure(@exit_of(id)) and @is_open(id) and has_had_floor)
  }
}

// The job is a waiting failure that isn't lingering.
pub spec fn Queue.is_urgent(self, id: JobId) -> Bool {
  @is_waiting(id) and is_failure(@exit_of(id)) and not @is_lingering(id)
}

// The job is paused, and isn't a success that has to wait for a failure. Or else it's a failure
// that such a success is waiting for.
pub spec fn Queue.is_eligible(self, id: JobId) -> Bool {
  (@is_paused(id) and not (@exit_of(id) == :code(0) and @has_waiting_failure()))
    or (@is_waiting(id) and is_failure(@exit_of(id)) and @has_paused_success())
}

// The job that a pass has to pick, if any job is eligible.
pub spec fn Queue.is_next_on_pass(self, next: JobId) -> Bool {
  if any id, _ in @jobs { @is_urgent(id) } {
    @is_urgent(next) and every id: JobId {
      if @is_urgent(id) { @may_precede(next, id) }
    }
  } else {
    @is_eligible(next) and every id: JobId {
      if @is_eligible(id) { @has_waited_as_long(next, id) }
    }
  }
}

// The job is a waiting failure that's still shown first when another is called forward.
pub spec fn Queue.goes_before(self, id: JobId, called: JobId) -> Bool {
  match @exit_of(called) {
    none => @is_urgent(id)
    some(:code(0)) => @is_waiting(id) and is_failure(@exit_of(id))
    else => false
  }
}

// The live job's turn has ended. The job that was called has had the floor, unless a failure that
// goes before it has kept that.
pub spec fn Queue.has_answered_call(self, before: Queue, called: JobId) -> Bool {
  @live != before.live
    and (@live == called
      or not @jobs.has(called)
      or (@live is some(failed) and before.goes_before(failed, called)))
}

pub spec fn is_failure(exit: Exit?) -> Bool { exit is not none | some(:code(0)) }

spec fn Queue.may_precede(self, first: JobId, other: JobId) -> Bool {
  if not @is_waiting(other) { return true }
  if is_failure(@exit_of(first)) != is_failure(@exit_of(other)) {
    return is_failure(@exit_of(first))
  }

  if @unshown(first).size != @unshown(other).size {
    return @unshown(first).size > @unshown(other).size
  }

  @has_waited_as_long(first, other)
}

// The job that was live keeps the floor until it ends. Only then may a waiting job be shown, and
// it has to come ahead of those that go on waiting.
pub spec fn Queue.follows_in_order(self, before: Queue) -> Bool {
  is_same_turn = before.live is some(id) and @jobs.has(id)
  if is_same_turn and @live != before.live { return false }
  every shown: JobId {
    if before.live != shown and before.is_waiting(shown) and not @is_waiting(shown) {
      not is_same_turn and every other: JobId {
        if @is_waiting(other) { before.may_precede(shown, other) }
      }
    }
  }
}

// Jobs have had turns, and nothing else has changed. Only one that was waiting can have become
// live.
pub spec fn Queue.has_only_given_turns(self, before: Queue) -> Bool {
  (if @live is some(id) { before.live == id or before.is_waiting(id) }) and every id: JobId {
    if (@jobs.has(id) and @live != id) or not before.is_waiting(id) {
      @jobs.get(id) == before.jobs.get(id)
    }
  }
}

// The live job has nothing left to show, or else the floor is free and no job has.
pub spec fn Queue.is_settled(self) -> Bool {
  if @live is some(id) {
    not @is_waiting(id)
  } else {
    every _, job in @jobs { job.place is none }
  }
}

// There's a live job, and it hasn't ended.
pub spec fn Queue.keeps_floor(self) -> Bool {
  @live is some(id) and (@is_open(id) or not @is_waiting(id))
}

pub spec fn Queue.differs_only_in(self, before: Queue, id: JobId) -> Bool {
  every other: JobId {
    other == id or identical(@jobs.get(other), before.jobs.get(other))
  }
}

pub spec fn Queue.has_only_taken_notice(self, before: Queue) -> Bool {
  identical(self, Queue { ..before, notice: none })
}
