// Why the rules hold: what's true of the queues and the timers, and what each stage of a logout may
// change. Only the proofs depend on this.
part of kernel

// Every logout that's under way is being enforced. This holds even between two timers that tie.
pub spec fn Kernel.is_watchful(self) -> Bool { @is_in_line() and @has_timers() and @all_settled() }

// And all that's due by now has been done.
pub spec fn Kernel.is_on_schedule(self) -> Bool {
  @is_watchful() and every timer in @timers.items() { timer.at > @now }
}

// Each leaving process has a deadline and a reason to stay, and none is queued behind one whose
// deadline is later.
spec fn Kernel.is_in_line(self) -> Bool {
  (every id: Id {
    if @is_leaving(id) { @deadline(id) is not none and not @is_willing(id) }
  })
    and every id: Id {
      every other: Id {
        if @is_leaving(id) and @registry.is_ahead(id, other) {
          (@deadline(id) else 0s) <= (@deadline(other) else 0s)
        }
      }
    }
}

spec fn Kernel.has_timers(self) -> Bool {
  every id: Id {
    if @is_leaving(id) { @has_timer(id) }
  }
}

// A timer will ring for the process's session by its deadline.
spec fn Kernel.has_timer(self, id: Id) -> Bool {
  deadline = @deadline(id) else return false
  any timer in @timers.items() { @registry.tag_of(id) == timer.tag and timer.at <= deadline }
}

spec fn Kernel.none_due_before(self, tag: Tag, time: Duration) -> Bool {
  every id: Id {
    if @registry.holds(tag, :running, id) { @deadline(id) is some(deadline) and deadline >= time }
  }
}

spec fn Kernel.all_settled(self) -> Bool {
  every tag: Tag { @is_settled(tag) }
}

spec fn keeps_others_settled(own: Tag, before: Kernel, after: Kernel) -> Bool {
  every tag: Tag {
    if tag != own and before.is_settled(tag) { after.is_settled(tag) }
  }
}

// Processes and objects are in the queues that are meant for them.
spec fn Kernel.is_filed(self, id: Id) -> Bool {
  queue = @registry.queue_of(id) else return true
  entry = @entries.get(id) else return false
  match queue {
    :running => entry.body is :process(_)
    :objects => entry.body is not :process(_)
    :stuck => entry.is_pinned and entry.body is not :approved_job
  }
}

// The process has been given its grace, and is still running unless it was willing to exit.
spec fn Kernel.was_asked(self, id: Id) -> Bool {
  @has_only_grace(id) and @is_running(id) != @is_willing(id)
}

// What asking a session's processes to exit may do.
spec fn only_asked(own: Tag, before: Kernel, after: Kernel) -> Bool {
  keeps_the_past(before, after)
    and keeps_countdowns(before, after)
    and keeps_traps(before, after)
    and begins_no_save(before, after)
    and after.now == before.now
    and every id: Id {
      if before.registry.holds(own, :running, id) {
        after.is_pinned(id) == before.is_pinned(id)
          and (is_unmoved(id, before.registry, after.registry) or not after.exists(id))
      } else {
        is_unmoved(id, before.registry, after.registry)
          and after.entries.get(id) == before.entries.get(id)
      }
    }
}

// A visitor's entry has gone where a logout sends it: to the system if it's an approved job, and
// otherwise away, or to wait for its pin.
spec fn was_cleared(id: Id, before: Kernel, after: Kernel) -> Bool {
  tag = before.registry.tag_of(id) else return false
  entry = before.entries.get(id) else return false
  if tag == system_tag or before.registry.queue_of(id) == :stuck { return false }
  if entry.body is :approved_job { return after.registry.holds(system_tag, :objects, id) }
  if entry.is_pinned { after.registry.holds(tag, :stuck, id) } else { not after.exists(id) }
}

// One entry of a closing session has been cleared, and nothing else has changed but the report.
spec fn clears_one(own: Tag, id: Id, before: Kernel, after: Kernel) -> Bool {
  was_cleared(id, before, after)
    and changed_only(id, before.registry, after.registry)
    and identical(after.entries, before.entries)
    and after.policy == before.policy
    and after.now == before.now
    and after.timers == before.timers
    and after.is_closing(own)
    and after.seat_of(own) == before.seat_of(own)
    and after.logout_time(own) == before.logout_time(own)
    and every tag: Tag {
      tag == own or after.sessions.get(u32(tag)) == before.sessions.get(u32(tag))
    }
}

// What the later stages of a logout may do. This holds across a series of steps if it holds across
// each.
spec fn only_cleared(before: Kernel, after: Kernel) -> Bool {
  identical(after.entries, before.entries)
    and keeps_the_past(before, after)
    and logs_nobody_out(before, after)
    and every id: Id {
      is_unmoved(id, before.registry, after.registry)
        or (was_cleared(id, before, after) and was_due(id, before, after))
    }
}
