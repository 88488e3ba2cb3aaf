// The rules in NOTES.md, as the claims on Kernel state them. Most compare the kernel before and
// after one call.
part of kernel

// Rule 1: a seat is ready when its session owns nothing.

// A closing session is only ever waiting for a running process, or else, with its objects cleared,
// for a pin.
spec fn Kernel.is_settled(self, tag: Tag) -> Bool {
  if @is_closing(tag) and @has_none(tag, :running) {
    @has_none(tag, :objects) and not @has_none(tag, :stuck)
  } else {
    true
  }
}

// No pin comes or goes, and nothing that's pinned is freed.
spec fn keeps_pins(before: Kernel, after: Kernel) -> Bool {
  every id: Id {
    (after.exists(id) and after.is_pinned(id)) == (before.exists(id) and before.is_pinned(id))
  }
}

// Rule 2: only progress earns time, and nobody is cut off.

// Only a process whose visitor has logged out has a countdown. That gives it at least the grace,
// and beyond that, at most one extension from now.
spec fn Kernel.has_fair_countdown(self, id: Id) -> Bool {
  if not @is_running(id) { return true }
  countdown = @countdown(id) else return true
  @registry.tag_of(id) is some(tag)
    and @logout_time(tag) is some(logout)
    and countdown.final_deadline - logout == @policy.deadline
    and countdown.deadline - logout >= @policy.grace
    and countdown.deadline <= max(logout + @policy.grace, @now + @policy.extension)
}

// No countdown that has started changes, and no save that's under way gets any further.
spec fn keeps_countdowns(before: Kernel, after: Kernel) -> Bool {
  every id: Id {
    if before.is_running(id) {
      (before.countdown(id) is none or after.countdown(id) == before.countdown(id))
        and (before.unsaved_bytes(id) == 0 or after.unsaved_bytes(id) == before.unsaved_bytes(id))
    }
  }
}

spec fn keeps_traps(before: Kernel, after: Kernel) -> Bool {
  every id: Id {
    if before.is_running(id) { after.traps(id) == before.traps(id) }
  }
}

spec fn begins_no_save(before: Kernel, after: Kernel) -> Bool {
  every id: Id {
    if before.is_running(id) { after.unsaved_bytes(id) <= before.unsaved_bytes(id) }
  }
}

// A process is due once its deadline has come, and an object once its session has been logged out
// and has no process running.
spec fn was_due(id: Id, before: Kernel, after: Kernel) -> Bool {
  tag = before.registry.tag_of(id) else return false
  if after.logout_time(tag) is none { return false }
  if before.is_running(id) {
    after.deadline(id) is some(deadline) and deadline <= after.now
  } else {
    after.has_none(tag, :running)
  }
}

// A process only stops because its deadline has come, or because it was asked to and had nothing
// left to save.
spec fn cuts_nobody_off(before: Kernel, after: Kernel) -> Bool {
  every id: Id {
    if before.is_running(id) and not after.is_running(id) {
      before.registry.tag_of(id) is some(tag)
        and not after.is_open(tag)
        and (was_due(id, before, after) or after.is_willing(id))
    }
  }
}

// An object stays in its session for as long as a process there might need it.
spec fn clears_nothing_early(before: Kernel, after: Kernel) -> Bool {
  every id: Id {
    if before.registry.queue_of(id) == :objects {
      is_unmoved(id, before.registry, after.registry) or was_due(id, before, after)
    }
  }
}

// Rule 3: nothing runs past the final deadline.

// No process is running once the final deadline after its visitor's logout has come.
pub spec fn Kernel.runs_nothing_late(self) -> Bool {
  every id: Id {
    if @is_running(id) and @registry.tag_of(id) is some(tag) and @logout_time(tag) is some(logout) {
      @now - logout < @policy.deadline
    }
  }
}

pub spec fn Kernel.has_nobody_leaving(self) -> Bool {
  every id: Id { not @is_leaving(id) }
}

// The policy never changes, the clock never goes back, a session keeps its seat and its visitor,
// and a logout is never undone or redated.
spec fn keeps_the_past(before: Kernel, after: Kernel) -> Bool {
  after.policy == before.policy and after.now >= before.now and every tag: Tag {
    (before.seat_of(tag) is none or after.seat_of(tag) == before.seat_of(tag))
      and (before.visitor_of(tag) is none or after.visitor_of(tag) == before.visitor_of(tag))
      and (before.logout_time(tag) is none or after.logout_time(tag) == before.logout_time(tag))
  }
}

// Whatever was condemned while it was pinned is never used again, and only goes once it's unpinned.
spec fn revives_nothing(before: Kernel, after: Kernel) -> Bool {
  every id: Id {
    if before.registry.queue_of(id) == :stuck {
      after.registry.queue_of(id) == if after.is_pinned(id) { :stuck } else { none }
    }
  }
}

// Rules 4 and 5: nothing leaves its session but an approved print job.

// Whatever exists both before and after is in the same session, unless it's an approved print job
// that went to the system.
spec fn keeps_tags(before: Kernel, after: Kernel) -> Bool {
  every id: Id {
    if before.registry.tag_of(id) is some(was) and after.registry.tag_of(id) is some(tag) {
      tag == was or (tag == system_tag and before.is_approved(id))
    }
  }
}

// Nothing is new, unless it's a waiting visitor's process.
spec fn creates_nothing(before: Kernel, after: Kernel) -> Bool {
  every id: Id {
    if after.exists(id) { before.is_taken(id) }
  }
}

spec fn keeps_kinds(before: Kernel, after: Kernel) -> Bool {
  every id: Id {
    if before.exists(id) and after.exists(id) { after.kind_of(id) == before.kind_of(id) }
  }
}

spec fn approves_nothing(before: Kernel, after: Kernel) -> Bool {
  every id: Id {
    if after.has_approved_job(id) { before.has_approved_job(id) }
  }
}

spec fn keeps_approved_jobs(before: Kernel, after: Kernel) -> Bool {
  every id: Id {
    if before.has_approved_job(id) { after.has_approved_job(id) }
  }
}

// An approved job whose visitor has logged out is either the system's, or still waiting in its own
// session, whose seat isn't ready.
spec fn delivers_approved_jobs(before: Kernel, after: Kernel) -> Bool {
  every id: Id {
    if before.has_approved_job(id)
        and before.registry.tag_of(id) is some(tag)
        and not after.is_open(tag) {
      after.has_approved_job(id)
        and (after.registry.tag_of(id) == system_tag
          or (after.registry.tag_of(id) == tag and after.is_closing(tag)))
    }
  }
}

// Rule 6: other sessions are spared.

// The session's stage and tally, and everything that belonged to it, are just as they were.
spec fn is_spared(tag: Tag, before: Kernel, after: Kernel) -> Bool {
  after.sessions.get(u32(tag)) == before.sessions.get(u32(tag)) and every id: Id {
    if before.registry.tag_of(id) == tag {
      is_unmoved(id, before.registry, after.registry)
        and after.entries.get(id) == before.entries.get(id)
    }
  }
}

spec fn spares_others(own: Tag, before: Kernel, after: Kernel) -> Bool {
  every tag: Tag { tag == own or is_spared(tag, before, after) }
}

// For a whole call, which may also begin a session by handing the seat over.
spec fn stays_in_session(own: Tag?, before: Kernel, after: Kernel) -> Bool {
  every tag: Tag {
    own == tag or not before.has_begun(tag) or is_spared(tag, before, after)
  }
}

// For a call about one process or object.
spec fn stays_in_session_of(id: Id, before: Kernel, after: Kernel) -> Bool {
  stays_in_session(before.registry.tag_of(id), before, after)
}

// A timer only touches a session whose booking's end, or whose process's deadline, has now come.
spec fn spares_all_but_overdue(before: Kernel, after: Kernel) -> Bool {
  every tag: Tag {
    before.has_overdue(tag, after.now)
      or before.end_of(tag) == after.now.micros()
      or not before.has_begun(tag)
      or is_spared(tag, before, after)
  }
}

// Rule 7: the report is complete and true.

// Each outcome, with the bytes that it lost, and each seat that became ready, is reported once. No
// other is.
spec fn reports_all(before: Kernel, after: Kernel) -> Bool {
  announces_readiness(before, after) and every outcome: Outcome {
    times_reported(outcome, before, after) == Int(outcome_of(outcome.id, before, after) == outcome)
  }
}

// The same, where one process has chosen to exit. That's only reported after its logout.
spec fn reports_exit(id: Id, before: Kernel, after: Kernel) -> Bool {
  announces_readiness(before, after) and every outcome: Outcome {
    is_true = if outcome.id == id {
      outcome.fate == :exited
        and before.is_leaving(id)
        and before.registry.tag_of(id) == outcome.tag
        and before.unsaved_bytes(id) == outcome.lost_bytes
    } else {
      outcome_of(outcome.id, before, after) == outcome
    }

    times_reported(outcome, before, after) == Int(is_true)
  }
}

// The details that an event shows are the kernel's own, as they are now.
spec fn Kernel.bears_out(self, tag: Tag, change: Change) -> Bool {
  match change {
    :queued(visitor, _) => @lines.has(visitor)
    :logged_in(visitor, _) => @registry.holds(tag, :running, visitor)
    :booked(booking) => @bookings.get(tag) == booking
    :warned(left) => @bookings.get(tag)?.end == @now.micros() + left.micros()
    :time_up => @bookings.get(tag)?.end == @now.micros()
    :logged_out => @logout_time(tag) == @now
    :extended(id, until, is_saving) =>
      @deadline(id) == until and is_saving == (@unsaved_bytes(id) > 0)
    :exited(id, unsaved_bytes) => unsaved_bytes == @unsaved_bytes(id)
    :lingered(item) => @matches(item)
    :ready(after, tally) =>
      @is_after_logout(tag, @now, by: after) and @sessions.get(u32(tag))?.tally == tally
    :released(_) | :transferred(_) | :sent(_) => true
  }
}

spec fn Kernel.matches(self, item: Item) -> Bool {
  item.is_pinned == @is_pinned(item.id) and match item.details {
    :process(_, unsaved_bytes) => @is_running(item.id) and unsaved_bytes == @unsaved_bytes(item.id)
    :object(kind) => @kind_of(item.id) == kind
    :approved_job => @has_approved_job(item.id)
  }
}

spec fn announces_readiness(before: Kernel, after: Kernel) -> Bool {
  every tag: Tag {
    after.times_announced(tag) - before.times_announced(tag)
      == Int(after.is_ready(tag)) - Int(before.is_ready(tag))
  }
}

spec fn Kernel.has_true_tally(self, tag: Tag) -> Bool {
  tally = @sessions.get(u32(tag))?.tally else Tally {}
  tally.exited == @total(tag, :exited)
    and tally.forced == @total(tag, :forced)
    and tally.destroyed == @total(tag, :destroyed)
    and tally.transferred == @total(tag, :transferred)
}

// Rule 8: a seat goes to whoever has waited longest, as soon as it's ready.

// Nobody is waiting for a seat that's free.
pub spec fn Kernel.keeps_nobody_waiting(self) -> Bool {
  every id: Id {
    every seat: Text { not (@lines.waits_for(id, seat) and @is_free_seat(seat)) }
  }
}

// Nobody joins a line, and whoever was waiting either keeps their place in each or has been seated.
spec fn serves_in_turn(before: Kernel, after: Kernel) -> Bool {
  every id: Id {
    identical(after.lines.waiter(id), before.lines.waiter(id)) or was_served(id, before, after)
  }
}

// The visitor has left every line for a seat that they asked for, and nobody who wanted it had
// waited longer.
spec fn was_served(id: Id, before: Kernel, after: Kernel) -> Bool {
  waiter = before.lines.waiter(id) else return false
  tag = after.registry.tag_of(id) else return false
  seat = after.seat_of(tag) else return false
  waiter.seats.has(seat)
    and not before.has_begun(tag)
    and after.has_just_sat_down(id, seat, waiter.length)
    and every other: Id {
      other == id or not before.lines.waits_for(other, seat) or before.lines.came_before(id, other)
    }
}

// Rule 9: a booked visitor gets exactly their time.

// The visitor's process is running in the seat's open session, which has all of this time ahead.
spec fn Kernel.has_just_sat_down(self, id: Id, seat: Str, length: Length) -> Bool {
  @tag_at(seat) is some(tag)
    and @visitor_of(tag) == id
    and @registry.tag_of(id) == tag
    and @is_plain_process(id)
    and @end_of(tag) == @now.micros() + length.micros()
}

spec fn keeps_bookings(before: Kernel, after: Kernel) -> Bool {
  every tag: Tag {
    if before.is_open(tag) and after.is_open(tag) { after.end_of(tag) == before.end_of(tag) }
  }
}

// A session is only logged out at the very end of its booking.
spec fn only_ends_on_time(before: Kernel, after: Kernel) -> Bool {
  every tag: Tag {
    if before.is_open(tag) and not after.is_open(tag) {
      after.logout_time(tag) == after.now and before.end_of(tag) == after.now.micros()
    }
  }
}

// No session is open once the end of its booking has come, if the clock reaches that far.
pub spec fn Kernel.lets_nobody_overstay(self) -> Bool {
  every tag: Tag {
    if @end_of(tag) is some(end) { end > @now.micros() or end > longest_span.micros() }
  }
}

// Rule 10: a command that names a visitor reaches nobody else.

// Each session that began with another name is just as it was, and so is its booking.
spec fn spares_other_visitors(named: Id, before: Kernel, after: Kernel) -> Bool {
  every tag: Tag {
    if before.visitor_of(tag) is some(visitor) and visitor != named {
      is_spared(tag, before, after) and after.end_of(tag) == before.end_of(tag)
    }
  }
}
