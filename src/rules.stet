// The terms that the kernel's claims are written in. None of this is built into the program.
part of kernel

spec fn Kernel.is_ready(self, tag: Tag) -> Bool {
  @sessions.get(u32(tag)) is some(session) and session.stage == :ready
}

spec fn Kernel.is_open(self, tag: Tag) -> Bool { @sessions.get(u32(tag))?.stage == :open }

spec fn Kernel.is_closing(self, tag: Tag) -> Bool { @sessions.get(u32(tag))?.stage == :closing }

spec fn Kernel.seat_of(self, tag: Tag) -> Text? { @sessions.get(u32(tag))?.seat }

// Returns none until the session has been logged out.
spec fn Kernel.logout_time(self, tag: Tag) -> Duration? {
  session = try @sessions.get(u32(tag))
  if session.stage == :open { none } else { session.logout_time }
}

spec fn Kernel.is_approved(self, id: Id) -> Bool {
  @entries.get(id) is some(entry) and entry.body is :approved_job
}

spec fn Kernel.inherited(self, id: Id, from: Id) -> Bool {
  @registry.tag_of(from) is some(tag) and @registry.tag_of(id) == tag
}

// Whatever exists both before and after is in the same session, unless it's an approved print job
// that went to the system.
spec fn keeps_tags(before: Kernel, after: Kernel) -> Bool {
  every id: Id {
    if before.registry.tag_of(id) is some(was) and after.registry.tag_of(id) is some(tag) {
      tag == was or (tag == system_tag and before.is_approved(id))
    }
  }
}

// The session's stage and tally, and everything that belonged to it, are just as they were.
spec fn is_spared(tag: Tag, before: Kernel, after: Kernel) -> Bool {
  after.sessions.get(u32(tag)) == before.sessions.get(u32(tag)) and every id: Id {
    if before.registry.tag_of(id) == tag {
      is_unmoved(id, before.registry, after.registry)
        and after.entries.get(id) == before.entries.get(id)
    }
  }
}

spec fn spares_others(own: Tag, before: Kernel, after: Kernel) -> Bool {
  every tag: Tag { tag == own or is_spared(tag, before, after) }
}

// For a call about one process or object.
spec fn stays_in_session_of(id: Id, before: Kernel, after: Kernel) -> Bool {
  every tag: Tag {
    before.registry.tag_of(id) == tag or is_spared(tag, before, after)
  }
}

spec fn Kernel.exists(self, id: Id) -> Bool { @registry.tag_of(id) is not none }

// Returns none for a process, and for an id that isn't in use.
spec fn Kernel.kind_of(self, id: Id) -> Kind? {
  if not @exists(id) { return none }
  match (try @entries.get(id)).body {
    :process(_) => none
    :object(kind) => kind
    :approved_job => :job
  }
}

// The job is approved, and hasn't been destroyed or condemned.
spec fn Kernel.has_approved_job(self, id: Id) -> Bool {
  @registry.queue_of(id) == :objects and @is_approved(id)
}

// Processes and objects are in the queues that are meant for them.
spec fn Kernel.is_filed(self, id: Id) -> Bool {
  queue = @registry.queue_of(id) else return true
  entry = @entries.get(id) else return false
  match queue {
    :running => entry.body is :process(_)
    :objects => entry.body is not :process(_)
    :stuck => entry.is_pinned and entry.body is not :approved_job
  }
}

spec fn keeps_kinds(before: Kernel, after: Kernel) -> Bool {
  every id: Id {
    if before.exists(id) and after.exists(id) { after.kind_of(id) == before.kind_of(id) }
  }
}

spec fn creates_nothing(before: Kernel, after: Kernel) -> Bool {
  every id: Id {
    if after.exists(id) { before.exists(id) }
  }
}

spec fn approves_nothing(before: Kernel, after: Kernel) -> Bool {
  every id: Id {
    if after.has_approved_job(id) { before.has_approved_job(id) }
  }
}

spec fn keeps_approved_jobs(before: Kernel, after: Kernel) -> Bool {
  every id: Id {
    if before.has_approved_job(id) { after.has_approved_job(id) }
  }
}

// A visitor's entry has gone where a logout sends it: to the system if it's an approved job, and
// otherwise away, or to wait for its pin.
spec fn was_cleared(id: Id, before: Kernel, after: Kernel) -> Bool {
  tag = before.registry.tag_of(id) else return false
  entry = before.entries.get(id) else return false
  if tag == system_tag or before.registry.queue_of(id) == :stuck { return false }
  if entry.body is :approved_job { return after.registry.holds(system_tag, :objects, id) }
  if entry.is_pinned { after.registry.holds(tag, :stuck, id) } else { not after.exists(id) }
}

// A process is due once its deadline has come, and an object once its session has been logged out
// and has no process running.
spec fn was_due(id: Id, before: Kernel, after: Kernel) -> Bool {
  tag = before.registry.tag_of(id) else return false
  if after.logout_time(tag) is none { return false }
  if before.is_running(id) {
    after.deadline(id) is some(deadline) and deadline <= after.now
  } else {
    after.has_none(tag, :running)
  }
}

// What the later stages of a logout may do. This holds across a series of steps if it holds across
// each.
spec fn only_cleared(before: Kernel, after: Kernel) -> Bool {
  identical(after.entries, before.entries)
    and keeps_the_past(before, after)
    and logs_nobody_out(before, after)
    and every id: Id {
      is_unmoved(id, before.registry, after.registry)
        or (was_cleared(id, before, after) and was_due(id, before, after))
    }
}

// What asking a session's processes to exit may do.
spec fn only_asked(own: Tag, before: Kernel, after: Kernel) -> Bool {
  keeps_the_past(before, after)
    and keeps_countdowns(before, after)
    and after.now == before.now
    and every id: Id {
      if before.registry.holds(own, :running, id) {
        after.is_pinned(id) == before.is_pinned(id)
          and (is_unmoved(id, before.registry, after.registry) or not after.exists(id))
      } else {
        is_unmoved(id, before.registry, after.registry)
          and after.entries.get(id) == before.entries.get(id)
      }
    }
}

spec fn Kernel.is_running(self, id: Id) -> Bool { @registry.queue_of(id) == :running }

spec fn Kernel.is_pinned(self, id: Id) -> Bool { @entries.get(id)?.is_pinned == true }

// Only a running process that isn't pinned can make a call.
spec fn Kernel.can_act(self, id: Id) -> Bool { @is_running(id) and not @is_pinned(id) }

// A process's state stays as it was when it ended, until its id is used again.
spec fn Kernel.state(self, id: Id) -> Process? {
  if @entries.get(id) is some(entry) and entry.body is :process(process) { process } else { none }
}

spec fn Kernel.unsaved_bytes(self, id: Id) -> Int { @state(id)?.unsaved_bytes else 0 }

spec fn Kernel.countdown(self, id: Id) -> Countdown? { (try @state(id)).countdown }

spec fn Kernel.deadline(self, id: Id) -> Duration? { @countdown(id)?.deadline }

// Only a process whose visitor has logged out has a countdown. That gives it at least the grace,
// and beyond that, at most one extension from now.
spec fn Kernel.has_fair_countdown(self, id: Id) -> Bool {
  if not @is_running(id) { return true }
  countdown = @countdown(id) else return true
  @registry.tag_of(id) is some(tag)
    and @logout_time(tag) is some(logout)
    and countdown.final_deadline - logout == @policy.deadline
    and countdown.deadline - logout >= @policy.grace
    and countdown.deadline <= max(logout + @policy.grace, @now + @policy.extension)
}

// The policy never changes, the clock never goes back, a session stays at its seat, and a logout is
// never undone or redated.
spec fn keeps_the_past(before: Kernel, after: Kernel) -> Bool {
  after.policy == before.policy and after.now >= before.now and every tag: Tag {
    (before.seat_of(tag) is none or after.seat_of(tag) == before.seat_of(tag))
      and (before.logout_time(tag) is none or after.logout_time(tag) == before.logout_time(tag))
  }
}

// No countdown that has started changes, and no save that's under way gets any further.
spec fn keeps_countdowns(before: Kernel, after: Kernel) -> Bool {
  every id: Id {
    if before.is_running(id) {
      (before.countdown(id) is none or after.countdown(id) == before.countdown(id))
        and (before.unsaved_bytes(id) == 0 or after.unsaved_bytes(id) == before.unsaved_bytes(id))
    }
  }
}

// One entry of a closing session has been cleared, and nothing else has changed but the report.
spec fn clears_one(own: Tag, id: Id, before: Kernel, after: Kernel) -> Bool {
  was_cleared(id, before, after)
    and changed_only(id, before.registry, after.registry)
    and identical(after.entries, before.entries)
    and after.policy == before.policy
    and after.now == before.now
    and after.timers == before.timers
    and after.is_closing(own)
    and after.seat_of(own) == before.seat_of(own)
    and after.logout_time(own) == before.logout_time(own)
    and every tag: Tag {
      tag == own or after.sessions.get(u32(tag)) == before.sessions.get(u32(tag))
    }
}

// The process is still running, though its visitor has logged out.
spec fn Kernel.is_leaving(self, id: Id) -> Bool {
  @is_running(id) and @registry.tag_of(id) is some(tag) and not @is_open(tag)
}

// It has been asked to exit, and isn't saving, pinned or trapping the request.
spec fn Kernel.is_willing(self, id: Id) -> Bool {
  @state(id) is some(process) and process.is_willing_to_exit() and not @is_pinned(id)
}

spec fn Kernel.has_only_grace(self, id: Id) -> Bool {
  @deadline(id) is some(deadline) and deadline - @now == @policy.grace
}

// The process has been given its grace, and is still running unless it was willing to exit.
spec fn Kernel.was_asked(self, id: Id) -> Bool {
  @has_only_grace(id) and @is_running(id) != @is_willing(id)
}

// Every logout that's under way is being enforced.
pub spec fn Kernel.is_on_schedule(self) -> Bool {
  @is_in_line()
    and @has_timers()
    and @all_settled()
    and every timer in @timers.items() { timer.at > @now }
}

// Each leaving process has a deadline and a reason to stay, and none is queued behind one whose
// deadline is later.
spec fn Kernel.is_in_line(self) -> Bool {
  (every id: Id {
    if @is_leaving(id) { @deadline(id) is not none and not @is_willing(id) }
  })
    and every id: Id {
      every other: Id {
        if @is_leaving(id) and @registry.is_ahead(id, other) {
          (@deadline(id) else 0s) <= (@deadline(other) else 0s)
        }
      }
    }
}

spec fn Kernel.has_timers(self) -> Bool {
  every id: Id {
    if @is_leaving(id) { @has_timer(id) }
  }
}

// A timer will ring for the process's session by its deadline.
spec fn Kernel.has_timer(self, id: Id) -> Bool {
  deadline = @deadline(id) else return false
  any timer in @timers.items() { @registry.tag_of(id) == timer.tag and timer.at <= deadline }
}

spec fn Kernel.none_due_before(self, tag: Tag, time: Duration) -> Bool {
  every id: Id {
    if @registry.holds(tag, :running, id) { @deadline(id) is some(deadline) and deadline >= time }
  }
}

spec fn Kernel.has_none(self, tag: Tag, queue: Queue) -> Bool {
  every id: Id { not @registry.holds(tag, queue, id) }
}

// No process is running once the final deadline after its visitor's logout has come.
pub spec fn Kernel.runs_nothing_late(self) -> Bool {
  every id: Id {
    if @is_running(id) and @registry.tag_of(id) is some(tag) and @logout_time(tag) is some(logout) {
      @now - logout < @policy.deadline
    }
  }
}

// A process only stops because its deadline has come, or because it was asked to and had nothing
// left to save.
spec fn cuts_nobody_off(before: Kernel, after: Kernel) -> Bool {
  every id: Id {
    if before.is_running(id) and not after.is_running(id) {
      before.registry.tag_of(id) is some(tag)
        and not after.is_open(tag)
        and (was_due(id, before, after) or (after.is_willing(id) and after.unsaved_bytes(id) == 0))
    }
  }
}

// An object stays in its session for as long as a process there might need it.
spec fn clears_nothing_early(before: Kernel, after: Kernel) -> Bool {
  every id: Id {
    if before.registry.queue_of(id) == :objects {
      is_unmoved(id, before.registry, after.registry) or was_due(id, before, after)
    }
  }
}

// Whatever was condemned while it was pinned is never used again, and only goes once it's unpinned.
spec fn revives_nothing(before: Kernel, after: Kernel) -> Bool {
  every id: Id {
    if before.registry.queue_of(id) == :stuck {
      after.registry.queue_of(id) == if after.is_pinned(id) { :stuck } else { none }
    }
  }
}

// A closing session is only ever waiting for a running process, or else, with its objects cleared,
// for a pin.
spec fn Kernel.is_settled(self, tag: Tag) -> Bool {
  if @is_closing(tag) and @has_none(tag, :running) {
    @has_none(tag, :objects) and not @has_none(tag, :stuck)
  } else {
    true
  }
}

spec fn Kernel.all_settled(self) -> Bool {
  every tag: Tag { @is_settled(tag) }
}

spec fn Kernel.has_overdue(self, tag: Tag, time: Duration) -> Bool {
  any id: Id {
    @registry.holds(tag, :running, id) and @deadline(id) is some(deadline) and deadline <= time
  }
}

// A wait only touches a session that had a process whose deadline has now come.
spec fn spares_all_but_overdue(before: Kernel, after: Kernel) -> Bool {
  every tag: Tag {
    before.has_overdue(tag, after.now) or is_spared(tag, before, after)
  }
}

// What became of a process or an object after its session's logout.
spec type Fate = exited | forced | destroyed | transferred | released
spec data Outcome { tag: Tag, id: Id, fate: Fate }

spec fn outcome_in(event: Event) -> Outcome? {
  tag = event.tag
  match event.change {
    :exited(id) => Outcome { tag, id, fate: :exited }
    :lingered(item) => Outcome {
      tag,
      id: item.id,
      fate: if item.details is :process(_, _) { :forced } else { :destroyed },
    }
    :transferred(id) => Outcome { tag, id, fate: :transferred }
    :released(id) => Outcome { tag, id, fate: :released }
    else => none
  }
}

// How many of a session's entries have ever been reported to meet this fate.
spec fn Kernel.total(self, tag: Tag, fate: Fate) -> Int {
  total_in(@cleared_events, tag, fate) + total_in(@events, tag, fate)
}

spec fn total_in(events: [Event], tag: Tag, fate: Fate) -> Int {
  events.count(event => event.tag == tag and outcome_in(event)?.fate == fate)
}

spec fn Kernel.has_true_tally(self, tag: Tag) -> Bool {
  tally = @sessions.get(u32(tag))?.tally else Tally {}
  tally.exited == @total(tag, :exited)
    and tally.forced == @total(tag, :forced)
    and tally.destroyed == @total(tag, :destroyed)
    and tally.transferred == @total(tag, :transferred)
}

// What really became of an entry, going by the kernel's state and not by its report.
spec fn outcome_of(id: Id, before: Kernel, after: Kernel) -> Outcome? {
  tag = try before.registry.tag_of(id)
  queue = try before.registry.queue_of(id)
  if after.registry.holds(tag, queue, id) { return none }
  fate: Fate = match queue {
    :running => if after.is_willing(id) { :exited } else { :forced }
    :objects => if after.registry.tag_of(id) == system_tag { :transferred } else { :destroyed }
    :stuck => :released
  }

  Outcome { tag, id, fate }
}

spec fn times_reported(outcome: Outcome, before: Kernel, after: Kernel) -> Int {
  after.events.count(event => outcome_in(event) == outcome)
    - before.events.count(event => outcome_in(event) == outcome)
}

spec fn Kernel.times_announced(self, tag: Tag) -> Int {
  @events.count(event => event.tag == tag and event.change is :ready(_, _))
}

spec fn announces_readiness(before: Kernel, after: Kernel) -> Bool {
  every tag: Tag {
    after.times_announced(tag) - before.times_announced(tag)
      == Int(after.is_ready(tag)) - Int(before.is_ready(tag))
  }
}

// Each outcome, and each seat that became ready, is reported once. No other is.
spec fn reports_all(before: Kernel, after: Kernel) -> Bool {
  announces_readiness(before, after) and every outcome: Outcome {
    times_reported(outcome, before, after) == Int(outcome_of(outcome.id, before, after) == outcome)
  }
}

spec fn logs_nobody_out(before: Kernel, after: Kernel) -> Bool {
  every tag: Tag {
    if before.is_open(tag) { after.is_open(tag) }
  }
}

// No pin comes or goes, and nothing that's pinned is freed.
spec fn keeps_pins(before: Kernel, after: Kernel) -> Bool {
  every id: Id {
    (after.exists(id) and after.is_pinned(id)) == (before.exists(id) and before.is_pinned(id))
  }
}

spec fn changed_only_entry(id: Id, before: Kernel, after: Kernel) -> Bool {
  every other: Id {
    other == id or after.entries.get(other) == before.entries.get(other)
  }
}

spec fn keeps_others_settled(own: Tag, before: Kernel, after: Kernel) -> Bool {
  every tag: Tag {
    if tag != own and before.is_settled(tag) { after.is_settled(tag) }
  }
}
