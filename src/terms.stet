// The words that the kernel's claims use for its state. None of this is built into the program.
part of kernel

// Sessions

spec fn Kernel.has_begun(self, tag: Tag) -> Bool { u32(tag) < @sessions.size }

spec fn Kernel.is_open(self, tag: Tag) -> Bool { @sessions.get(u32(tag))?.stage == :open }

spec fn Kernel.is_closing(self, tag: Tag) -> Bool { @sessions.get(u32(tag))?.stage == :closing }

spec fn Kernel.is_ready(self, tag: Tag) -> Bool {
  @sessions.get(u32(tag)) is some(session) and session.stage == :ready
}

// The seat has never been used, or its latest session is over.
spec fn Kernel.is_free_seat(self, seat: Str) -> Bool {
  if @tag_at(seat) is some(latest) { @is_ready(latest) } else { true }
}

// Returns the end of an open session's booking, in microseconds.
spec fn Kernel.end_of(self, tag: Tag) -> i128? { @bookings.get(tag)?.end }

spec fn Kernel.seat_of(self, tag: Tag) -> Text? { @sessions.get(u32(tag))?.seat }

spec fn Kernel.visitor_of(self, tag: Tag) -> Id? { @sessions.get(u32(tag))?.visitor }

// A command names the visitor that the session began with, or nobody.
spec fn Kernel.is_meant(self, tag: Tag, visitor: Id?) -> Bool {
  visitor is none or @visitor_of(tag) == visitor
}

// Returns none until the session has been logged out.
spec fn Kernel.logout_time(self, tag: Tag) -> Duration? {
  session = try @sessions.get(u32(tag))
  if session.stage == :open { none } else { session.logout_time }
}

spec fn Kernel.is_after_logout(self, tag: Tag, time: Duration, by: Duration) -> Bool {
  @logout_time(tag) is some(logout) and time - logout == by
}

spec fn Kernel.has_none(self, tag: Tag, queue: Queue) -> Bool {
  every id: Id { not @registry.holds(tag, queue, id) }
}

spec fn Kernel.has_overdue(self, tag: Tag, time: Duration) -> Bool {
  any id: Id {
    @registry.holds(tag, :running, id) and @deadline(id) is some(deadline) and deadline <= time
  }
}

// Processes and objects

spec fn Kernel.exists(self, id: Id) -> Bool { @registry.tag_of(id) is not none }

spec fn Kernel.is_taken(self, id: Id) -> Bool { @exists(id) or @lines.has(id) }

spec fn Kernel.is_pinned(self, id: Id) -> Bool { @entries.get(id)?.is_pinned == true }

spec fn Kernel.inherited(self, id: Id, from: Id) -> Bool {
  @registry.tag_of(from) is some(tag) and @registry.tag_of(id) == tag
}

// Returns none for a process, and for an id that isn't in use.
spec fn Kernel.kind_of(self, id: Id) -> Kind? {
  if not @exists(id) { return none }
  match (try @entries.get(id)).body {
    :process(_) => none
    :object(kind) => kind
    :approved_job => :job
  }
}

spec fn Kernel.is_approved(self, id: Id) -> Bool {
  @entries.get(id) is some(entry) and entry.body is :approved_job
}

// The job is approved, and hasn't been destroyed or condemned.
spec fn Kernel.has_approved_job(self, id: Id) -> Bool {
  @registry.queue_of(id) == :objects and @is_approved(id)
}

spec fn Kernel.is_running(self, id: Id) -> Bool { @registry.queue_of(id) == :running }

// Only a running process that isn't pinned can make a call.
spec fn Kernel.can_act(self, id: Id) -> Bool { @is_running(id) and not @is_pinned(id) }

// The process is still running, though its visitor has logged out.
spec fn Kernel.is_leaving(self, id: Id) -> Bool {
  @is_running(id) and @registry.tag_of(id) is some(tag) and not @is_open(tag)
}

// A process's state stays as it was when it ended, until its id is used again.
spec fn Kernel.state(self, id: Id) -> Process? {
  if @entries.get(id) is some(entry) and entry.body is :process(process) { process } else { none }
}

spec fn Kernel.unsaved_bytes(self, id: Id) -> Int { @state(id)?.unsaved_bytes else 0 }

spec fn Kernel.traps(self, id: Id) -> Bool { @state(id)?.traps_exit_request == true }

// The process is running, and would exit at once if it were asked to.
spec fn Kernel.is_plain_process(self, id: Id) -> Bool {
  @can_act(id) and not @traps(id) and @unsaved_bytes(id) == 0
}

spec fn Kernel.countdown(self, id: Id) -> Countdown? { (try @state(id)).countdown }

spec fn Kernel.deadline(self, id: Id) -> Duration? { @countdown(id)?.deadline }

spec fn Kernel.has_only_grace(self, id: Id) -> Bool {
  @deadline(id) is some(deadline) and deadline - @now == @policy.grace
}

// It has been asked to exit, and isn't saving, pinned or trapping the request.
spec fn Kernel.is_willing(self, id: Id) -> Bool {
  @state(id) is some(process)
    and process.countdown is not none
    and not process.traps_exit_request
    and process.unsaved_bytes == 0
    and not @is_pinned(id)
}

spec fn changed_only_entry(id: Id, before: Kernel, after: Kernel) -> Bool {
  every other: Id {
    other == id or after.entries.get(other) == before.entries.get(other)
  }
}

spec fn spares_other_entries(id: Id, before: Kernel, after: Kernel) -> Bool {
  every other: Id {
    other == id or not before.exists(other) or after.entries.get(other) == before.entries.get(other)
  }
}

// The report

// What became of a process or an object, and how much of a save that cost. A job is only sent
// before its session's logout, and the other fates come after it.
spec type Fate = sent | exited | forced | destroyed | transferred | released
spec data Outcome { tag: Tag, id: Id, fate: Fate, lost_bytes: Int = 0 }

spec fn outcome_in(event: Event) -> Outcome? {
  tag = event.tag
  match event.change {
    :sent(id) => Outcome { tag, id, fate: :sent }
    :exited(id, lost_bytes) => Outcome { tag, id, fate: :exited, lost_bytes }
    :lingered(item) => match item.details {
      :process(_, lost_bytes) => Outcome { tag, id: item.id, fate: :forced, lost_bytes }
      else => Outcome { tag, id: item.id, fate: :destroyed }
    }
    :transferred(id) => Outcome { tag, id, fate: :transferred }
    :released(id) => Outcome { tag, id, fate: :released }
    else => none
  }
}

// What really became of an entry, going by the kernel's state and not by its report.
spec fn outcome_of(id: Id, before: Kernel, after: Kernel) -> Outcome? {
  tag = try before.registry.tag_of(id)
  queue = try before.registry.queue_of(id)
  if after.registry.holds(tag, queue, id) { return none }
  fate: Fate = match queue {
    :running => if after.is_willing(id) { :exited } else { :forced }
    :objects if after.registry.tag_of(id) != system_tag => :destroyed
    :objects => if after.is_open(tag) { :sent } else { :transferred }
    :stuck => :released
  }

  Outcome { tag, id, fate, lost_bytes: if queue == :running { after.unsaved_bytes(id) } else { 0 } }
}

spec fn times_reported(outcome: Outcome, before: Kernel, after: Kernel) -> Int {
  after.events.count(event => outcome_in(event) == outcome)
    - before.events.count(event => outcome_in(event) == outcome)
}

spec fn Kernel.times_announced(self, tag: Tag) -> Int {
  @events.count(event => event.tag == tag and event.change is :ready(_, _))
}

// How many of a session's entries have ever been reported to meet this fate.
spec fn Kernel.total(self, tag: Tag, fate: Fate) -> Int {
  total_in(@cleared_events, tag, fate) + total_in(@events, tag, fate)
}

spec fn total_in(events: [Event], tag: Tag, fate: Fate) -> Int {
  events.count(event => event.tag == tag and outcome_in(event)?.fate == fate)
}
