// Why the rules hold: what's true of the queues and the timers, and what each stage of a logout or
// a handover may change. Only the proofs depend on this.
part of kernel

// Every logout and every booking is being enforced, and no free seat has a line. This holds even
// between two timers that tie.
pub spec fn Kernel.is_watchful(self) -> Bool { @is_enforcing() and @keeps_nobody_waiting() }

spec fn Kernel.is_enforcing(self) -> Bool {
  @is_open(system_tag) and @is_enforcing_logouts() and @has_end_timers()
}

// No logout has stalled. Each leaving process will be forced on time, and each session with none
// left is as near to ready as its pins allow.
spec fn Kernel.is_enforcing_logouts(self) -> Bool {
  @has_deadlines_in_order() and @has_timers() and @all_settled()
}

// And all that's due by now has been done.
pub spec fn Kernel.is_on_schedule(self) -> Bool {
  @is_watchful() and every timer in @timers.items() { timer.at > @now }
}

// Each leaving process has a deadline and a reason to stay, and none is queued behind one whose
// deadline is later.
spec fn Kernel.has_deadlines_in_order(self) -> Bool {
  (every id: Id {
    if @is_leaving(id) { @deadline(id) is not none and not @is_willing(id) }
  })
    and every id: Id {
      every other: Id {
        if @is_leaving(id) and @registry.is_ahead(id, other) {
          (@deadline(id) else 0s) <= (@deadline(other) else 0s)
        }
      }
    }
}

spec fn Kernel.has_timers(self) -> Bool {
  every id: Id {
    if @is_leaving(id) { @has_timer(id) }
  }
}

// A timer will ring for the process's session by its deadline.
spec fn Kernel.has_timer(self, id: Id) -> Bool {
  deadline = @deadline(id) else return false
  any timer in @timers.items() {
    timer.purpose == :deadline and @registry.tag_of(id) == timer.tag and timer.at <= deadline
  }
}

spec fn Kernel.has_end_timers(self) -> Bool {
  every tag: Tag { @has_end_timer(tag) }
}

// A timer will ring at the very end of the session's booking, if the clock reaches that far.
spec fn Kernel.has_end_timer(self, tag: Tag) -> Bool {
  end = @end_of(tag) else return true
  end > longest_span.micros() or any timer in @timers.items() {
    timer.purpose == :end and timer.tag == tag and timer.at.micros() == end
  }
}

spec fn Kernel.none_due_before(self, tag: Tag, time: Duration) -> Bool {
  every id: Id {
    if @registry.holds(tag, :running, id) { @deadline(id) is some(deadline) and deadline >= time }
  }
}

spec fn Kernel.all_settled(self) -> Bool {
  every tag: Tag { @is_settled(tag) }
}

spec fn keeps_others_settled(own: Tag, before: Kernel, after: Kernel) -> Bool {
  every tag: Tag {
    if tag != own and before.is_settled(tag) { after.is_settled(tag) }
  }
}

// Processes and objects are in the queues that are meant for them.
spec fn Kernel.is_filed(self, id: Id) -> Bool {
  queue = @registry.queue_of(id) else return true
  entry = @entries.get(id) else return false
  match queue {
    :running => entry.body is :process(_)
    :objects => entry.body is not :process(_)
    :stuck => entry.is_pinned and entry.body is not :approved_job
  }
}

// The process has been given its grace, and is still running unless it was willing to exit.
spec fn Kernel.was_asked(self, id: Id) -> Bool {
  @has_only_grace(id) and @is_running(id) != @is_willing(id)
}

// What asking a session's processes to exit may do.
spec fn only_asked(own: Tag, before: Kernel, after: Kernel) -> Bool {
  keeps_the_past(before, after)
    and keeps_countdowns(before, after)
    and keeps_traps(before, after)
    and begins_no_save(before, after)
    and after.now == before.now
    and every id: Id {
      if before.registry.holds(own, :running, id) {
        after.is_pinned(id) == before.is_pinned(id)
          and (is_unmoved(id, before.registry, after.registry) or not after.exists(id))
      } else {
        is_unmoved(id, before.registry, after.registry)
          and after.entries.get(id) == before.entries.get(id)
      }
    }
}

// A visitor's entry has gone where a logout sends it: to the system if it's an approved job, and
// otherwise away, or to wait for its pin.
spec fn was_cleared(id: Id, before: Kernel, after: Kernel) -> Bool {
  tag = before.registry.tag_of(id) else return false
  entry = before.entries.get(id) else return false
  if tag == system_tag or before.registry.queue_of(id) == :stuck { return false }
  if entry.body is :approved_job { return after.registry.holds(system_tag, :objects, id) }
  if entry.is_pinned { after.registry.holds(tag, :stuck, id) } else { not after.exists(id) }
}

// One entry of a closing session has been cleared, and nothing else has changed but the report.
spec fn clears_one(own: Tag, id: Id, before: Kernel, after: Kernel) -> Bool {
  was_cleared(id, before, after)
    and changed_only(id, before.registry, after.registry)
    and identical(after.entries, before.entries)
    and after.policy == before.policy
    and after.now == before.now
    and after.timers == before.timers
    and after.is_closing(own)
    and after.seat_of(own) == before.seat_of(own)
    and after.visitor_of(own) == before.visitor_of(own)
    and after.logout_time(own) == before.logout_time(own)
    and every tag: Tag {
      tag == own or after.sessions.get(u32(tag)) == before.sessions.get(u32(tag))
    }
}

spec fn logs_nobody_out(before: Kernel, after: Kernel) -> Bool {
  every tag: Tag {
    if before.is_open(tag) { after.is_open(tag) }
  }
}

// What the later stages of a logout may do. This holds across a series of steps if it holds across
// each.
spec fn only_cleared(before: Kernel, after: Kernel) -> Bool {
  identical(after.entries, before.entries)
    and keeps_the_past(before, after)
    and logs_nobody_out(before, after)
    and every id: Id {
      is_unmoved(id, before.registry, after.registry)
        or (was_cleared(id, before, after) and was_due(id, before, after))
    }
}

// What a logout may do at once, whether it's asked for or the time is up.
spec fn only_closed(before: Kernel, after: Kernel) -> Bool {
  after.entries.size == before.entries.size
    and after.sessions.size == before.sessions.size
    and keeps_the_past(before, after)
    and keeps_pins(before, after)
    and keeps_countdowns(before, after)
    and cuts_nobody_off(before, after)
    and clears_nothing_early(before, after)
    and keeps_traps(before, after)
    and begins_no_save(before, after)
    and revives_nothing(before, after)
    and keeps_tags(before, after)
    and keeps_kinds(before, after)
    and approves_nothing(before, after)
    and keeps_approved_jobs(before, after)
    and delivers_approved_jobs(before, after)
    and every id: Id { before.exists(id) or not after.exists(id) }
}

// A session has begun at the seat with one process, and nothing that was there has changed.
spec fn begins_one(seat: Str, visitor: Id, before: Kernel, after: Kernel) -> Bool {
  own = after.tag_at(seat) else return false
  u32(own) == before.sessions.size
    and after.sessions.size == before.sessions.size + 1
    and after.is_open(own)
    and after.seat_of(own) == seat
    and after.visitor_of(own) == visitor
    and after.registry.tag_of(visitor) == own
    and after.is_plain_process(visitor)
    and (every other: Text { other == seat or after.tag_at(other) == before.tag_at(other) })
    and (every tag: Tag {
      tag == own
        or (after.sessions.get(u32(tag)) == before.sessions.get(u32(tag))
          and after.end_of(tag) == before.end_of(tag))
    })
    and every id: Id { id == visitor or is_untouched(id, before, after) }
}

spec fn is_untouched(id: Id, before: Kernel, after: Kernel) -> Bool {
  is_unmoved(id, before.registry, after.registry)
    and (id >= before.entries.size or after.entries.get(id) == before.entries.get(id))
}

// What handing a seat over may do to the sessions and their entries.
spec fn only_seated(before: Kernel, after: Kernel) -> Bool {
  after.now == before.now
    and after.policy == before.policy
    and (every tag: Tag {
      if before.has_begun(tag) {
        after.sessions.get(u32(tag)) == before.sessions.get(u32(tag))
          and after.end_of(tag) == before.end_of(tag)
      } else {
        not after.has_begun(tag) or after.is_open(tag)
      }
    })
    and every id: Id {
      if before.lines.has(id) and after.exists(id) {
        after.is_plain_process(id)
          and after.registry.tag_of(id) is some(tag)
          and not before.has_begun(tag)
      } else {
        is_untouched(id, before, after)
      }
    }
}

// The report has gained no outcome and no ready seat.
spec fn reports_no_ending(before: Kernel, after: Kernel) -> Bool {
  (every outcome: Outcome { times_reported(outcome, before, after) == 0 })
    and every tag: Tag { after.times_announced(tag) == before.times_announced(tag) }
}

// The timers that were set are still set, and any others are for later.
spec fn only_added_timers(before: Kernel, after: Kernel) -> Bool {
  (every timer in before.timers.items() { after.timers.items().has(timer) })
    and every timer in after.timers.items() {
      timer.at > after.now or before.timers.items().has(timer)
    }
}

// Nobody is waiting for a free seat, unless it's this session's.
spec fn Kernel.is_only_free_seat(self, tag: Tag) -> Bool {
  every id: Id {
    every seat: Text {
      if @lines.waits_for(id, seat) and @is_free_seat(seat) { @seat_of(tag) == seat }
    }
  }
}

// What `write`, `exit` or `unpin` does before it settles the session. One entry has changed, and
// unless it has gone, it keeps its place, its deadline and a reason to stay.
spec fn touches_one(own: Tag, id: Id, before: Kernel, after: Kernel) -> Bool {
  is_as_due = is_unmoved(id, before.registry, after.registry)
    and after.deadline(id) == before.deadline(id)
    and not (after.is_running(id) and after.is_willing(id))
  before.registry.tag_of(id) == own
    and (is_as_due or not after.exists(id))
    and changed_only(id, before.registry, after.registry)
    and changed_only_entry(id, before, after)
    and keeps_the_past(before, after)
    and after.now == before.now
    and after.timers == before.timers
    and every tag: Tag {
      after.sessions.get(u32(tag))?.stage == before.sessions.get(u32(tag))?.stage
        and (tag == own or after.sessions.get(u32(tag)) == before.sessions.get(u32(tag)))
    }
}
