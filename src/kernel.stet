// A simulated kernel, whose processes and objects each carry the tag of a session.
//
// It uses no ports. Each call either takes effect or fails with a Refusal, and what's worth
// reporting is left in `events`.
part desk, logout, rules, schedule, terms, timers

import ./booking { Booking, Length }
import ./countdown { Countdown }
import ./events { Change, Details, Event, Item, Kind, Lineage, Refusal, Tally }
import ./lines { Lines, Waiter, changed_only_waiter }
import ./policy { Policy }
import ./process { Process }
import ./registry { Id, Queue, Registry, Tag, changed_only, is_unmoved }
import ./span { Span, longest_span }

// The system is a session too. It's there from the start with one process, and never ends.
pub const system_seat = "system"
pub const system_tag = Tag(0)
pub const init: Id = 0

// `born` counts up from entry to entry, which tells an id's uses apart.
type Entry { born: Int, body: Body, is_pinned: Bool = false }
type Body = process(Process) | object(Kind) | approved_job

pub type Stage = open | closing | ready

pub type Session {
  pub readonly seat: Text,
  visitor: Id,  // The name that it began with, whatever has become of that process.
  pub readonly stage: Stage = :open,
  logout_time: Duration = 0s,
  tally: Tally = Tally {},
}

pub type Kernel {
  policy: Policy,
  pub readonly now: Duration = 0s,
  pub readonly events: List<Event> = [],
  registry: Registry = Registry.new(),
  entries: List<Entry> = [],            // By id. An entry is stale unless the registry has its id.
  sessions: List<Session> = [],         // By tag.
  seats: Map<Text, Tag> = Map(),        // The latest session at each seat.
  bookings: Map<Tag, Booking> = Map(),  // For the open sessions that were booked.
  pub readonly lines: Lines = Lines.new(),
  timers: Heap<Timer> = Heap(),
  births: Int = 0,
  cleared_events: ProofOnly<List<Event>> = proof_only([]),
}
  claim @sessions.size == @registry.tag_count()
  claim if @sessions.first() is some(system) { system.stage == :open }
  claim @now >= 0s

  // A seat is only declared ready if its session owns nothing, and the session never owns anything
  // again.
  claim every event in @events {
    if event.change is :ready(_, _) { @is_ready(event.tag) }
  }
  claim every id: Id {
    if @registry.tag_of(id) is some(tag) { not @is_ready(tag) }
  }

  // Only the latest session at a seat can be anything but ready, and a pin holds until it's let go.
  claim every seat, tag in @seats { @seat_of(tag) == seat }
  claim every tag: Tag {
    if @seat_of(tag) is some(seat) and not @is_ready(tag) { @seats.get(seat) == tag }
  }
  claim every pub method except [pin, unpin] { keeps_pins(old self, self) }

  // Countdowns run from their session's logout, by the kernel's policy. Only a write changes one,
  // and nothing is taken from a visitor before its time, not even a booked seat.
  claim every id: Id { @has_fair_countdown(id) }
  claim every pub method except [write] { keeps_countdowns(old self, self) }
  claim every pub method except [logout] { only_ends_on_time(old self, self) }
  claim every pub method except [exit] { cuts_nobody_off(old self, self) }
  claim every pub method except [remove, print] { clears_nothing_early(old self, self) }

  // A process only has a reason to stay that it chose, and a trap is never taken from it.
  claim every pub method except [trap] { keeps_traps(old self, self) }
  claim every pub method except [save] { begins_no_save(old self, self) }

  // Deadlines are enforced. The schedule is broken partway through a call, so each call restores
  // it, and Runner claims that it holds between calls and that nothing runs late.
  claim every id: Id { @is_filed(id) }
  claim every timer in @timers.items() {
    timer.at >= @now and (timer.purpose != :deadline or @logout_time(timer.tag) is not none)
  }
  claim is_heap(@timers.items(), rings_first)
  claim every pub method {
    if (old self).is_watchful() { @is_watchful() }
  }
  claim every pub method except [ring_next_timer] {
    if (old self).is_on_schedule() { @is_on_schedule() }
  }
  claim every pub method { keeps_the_past(old self, self) }
  claim every pub method { revives_nothing(old self, self) }

  // Only an approved print job ever leaves its session, and so outlives it. Nothing else can turn
  // into one, and only `remove` can end one. From the logout on, not even that can.
  claim every pub method { keeps_tags(old self, self) and keeps_kinds(old self, self) }
  claim every pub method except [login, book, spawn, create] { creates_nothing(old self, self) }
  claim every pub method except [approve] { approves_nothing(old self, self) }
  claim every pub method except [remove] { keeps_approved_jobs(old self, self) }
  claim every pub method { delivers_approved_jobs(old self, self) }

  // Nothing goes without an event, unless its own session ends it with `exit` or `remove`. A
  // session's tally counts just those events, apart from the jobs that it sent before its logout,
  // and is what its seat announces.
  claim every pub method except [exit, remove, clear_events] { reports_all(old self, self) }
  claim every tag: Tag { @has_true_tally(tag) }
  claim every event in @events {
    if event.change is :ready(_, tally) { @sessions.get(u32(event.tag))?.tally == tally }
  }

  // The report's times for a logout and for its seat's being ready agree with the kernel's.
  claim every event in @events {
    if event.change is :logged_out { @logout_time(event.tag) == event.at }
  }
  claim every event in @events {
    if event.change is :ready(after, _) { @is_after_logout(event.tag, event.at, by: after) }
  }

  // A waiting visitor's name is kept for them, and so is their place, until they're seated in their
  // turn or leave. Each session that begins by itself takes exactly one visitor out of the lines.
  claim every id: Id { not (@lines.has(id) and @exists(id)) }
  claim @lines.all_came_by(@now)
  claim every pub method except [book, leave] { serves_in_turn(old self, self) }
  claim every pub method except [login, book, leave] {
    @sessions.size - old @sessions.size == old @lines.size() - @lines.size()
  }

  // Only a visitor's open session has a booking, and only a renewal changes it.
  claim every tag, _ in @bookings { @is_open(tag) and tag != system_tag }
  claim every pub method except [renew] { keeps_bookings(old self, self) }

  // A call that's refused changes nothing.
  claim every pub method { succeeds or identical(self, old self) }

pub fn Kernel.new(policy: Policy) -> Kernel {
  claim result.policy == policy and result.now == 0s
  claim result.is_on_schedule()

  var kernel = Kernel { policy }
  tag = kernel.open_session(system_seat, init)
  kernel.admit(init, tag, :process(Process.new(none)))
  kernel
}

// Starts a session at a seat, with one process, which is a child of init.
pub fn Kernel.login(edit self, seat: Str, visitor: Id) {
  // Nobody gets a seat while anything of the last visitor's exists.
  claim if succeeds and (old self).tag_at(seat) is some(previous) {
    every id: Id { @registry.tag_of(id) != previous }
  }

  // Nor is anything left of an earlier visitor's. The new session's process is all that's there.
  claim if succeeds {
    every id: Id {
      (@registry.tag_of(id) is some(tag) and @seat_of(tag) == seat) == (id == visitor)
    }
  }

  spec is_free = if (old self).tag_at(seat) is some(previous) {
    (old self).is_ready(previous)
  } else {
    true
  }

  claim succeeds == (is_free and not (old self).is_taken(visitor))
  claim if succeeds { @is_plain_process(visitor) }
  claim if succeeds { @tag_at(seat) is some(tag) and @visitor_of(tag) == visitor }
  claim identical(@bookings, old @bookings)

  if @tag_at(seat) is some(previous) {
    match @session(previous).stage {
      :open => fail Refusal.seat_in_use
      :closing => fail Refusal.seat_not_ready
      :ready => {}
    }
  }

  @check_unused(visitor)
  _ = @begin_session(seat, visitor, waited: none)
}

// A closing session can't start processes, so none can get away from its countdown by forking.
pub fn Kernel.spawn(edit self, parent: Id, child: Id) {
  claim succeeds
    == ((old self).can_act(parent)
      and not (old self).is_leaving(parent)
      and not (old self).is_taken(child))
  claim if succeeds { @inherited(child, from: parent) and @is_plain_process(child) }
  claim changed_only(child, old @registry, @registry)

  tag = @caller_tag(parent)
  if @session(tag).stage != :open { fail Refusal.spawn_after_logout(parent) }
  @check_unused(child)
  @admit(child, tag, :process(Process.new(parent)))
}

pub fn Kernel.detach(edit self, id: Id) {
  claim succeeds == (old self).can_act(id)
  claim identical(@registry, old @registry)

  _ = @caller_tag(id)
  @process(id).set_parent(none)
}

// Gives a process a new parent, in any session. As with a subreaper, that has to be an older
// process, which rules out cycles without a walk up the tree.
pub fn Kernel.reparent(edit self, id: Id, parent: Id) {
  claim if succeeds { (old self).can_act(id) }
  claim identical(@registry, old @registry)

  _ = @caller_tag(id)
  if not @is_running_process(parent) { fail Refusal.no_process(parent) }
  if not @is_older(parent, id) { fail Refusal.not_older(parent) }
  @process(id).set_parent(parent)
}

// Makes a process stay when it's asked to exit, until it exits by itself or is forced.
pub fn Kernel.trap(edit self, id: Id) {
  claim succeeds == (old self).can_act(id)
  claim if succeeds { @traps(id) }
  claim changed_only_entry(id, old self, self)

  _ = @caller_tag(id)
  @process(id).trap()
}

// Begins a save. Until that's written, the process puts off any request to exit.
pub fn Kernel.save(edit self, id: Id, bytes: Size) {
  claim succeeds == ((old self).can_act(id) and (old self).unsaved_bytes(id) == 0)
  claim if succeeds { @unsaved_bytes(id) == bytes }
  claim changed_only_entry(id, old self, self)

  _ = @caller_tag(id)
  @process(id).begin_save(bytes)
}

pub fn Kernel.write(edit self, id: Id, bytes: Size) {
  proved require @is_on_schedule()
  spec unsaved = (old self).unsaved_bytes(id)
  claim succeeds == ((old self).can_act(id) and unsaved > 0 and bytes <= unsaved)
  claim if succeeds { @unsaved_bytes(id) == unsaved - bytes }

  // Progress earns one extension from now, up to the final deadline, and only for the writer.
  claim if succeeds and (old self).countdown(id) is some(was) {
    earned = min(@now + @policy.extension, was.final_deadline)
    @deadline(id) == if bytes > 0 { max(was.deadline, earned) } else { was.deadline }
  }

  claim spares_other_entries(id, old self, self) and stays_in_session_of(id, old self, self)

  tag = @caller_tag(id)
  (now, extension) = (Span(@now), @policy.extension)
  new_deadline = @process(id).write(bytes, now, extension)
  spec written = @countdown(id)
  if @obeys_exit_request(id) {
    prove @is_closing(tag) and @is_willing(id)
    @end_process(id)
    prove outcome_of(id, old self, self) == Outcome { tag, id, fate: :exited }
    prove every other: Id { other == id or outcome_of(other, old self, self) is none }
    prove announces_readiness(old self, self)
    prove @has_deadlines_in_order()
    prove @has_timers()
    prove every other: Tag { other == tag or @is_settled(other) }
    prove reports_all(old self, self)
    @settle(tag)
    prove spares_others(tag, old self, self)
    prove cuts_nobody_off(old self, self)
    prove reports_all(old self, self)
    spec ready = self
    @hand_over(tag)
    prove @entries.get(id) == ready.entries.get(id)
    prove @countdown(id) == written and @now == old @now and @policy == old @policy
    proof handover_keeps_the_rules(old self, ready, self)
  } else if new_deadline is some(until) {
    // Every extension is the same length, so the newest ends last, and the queue stays in order.
    prove @deadline(id) == until and @is_leaving(id)
    prove every other: Id {
      if @registry.holds(tag, :running, other) { @deadline(other) is some(at) and at <= until }
    }

    @registry.requeue(id, :running)
    prove @has_deadlines_in_order()
    @report(tag, :extended(id, until, is_saving: @process(id).unsaved_bytes > 0))
    prove @has_deadlines_in_order()
    prove @has_timers()
    prove @all_settled()
  }
}

// Ends a process. Its children and its objects stay behind.
pub fn Kernel.exit(edit self, id: Id) {
  proved require @is_on_schedule()
  claim succeeds == ((old self).can_act(id) and id != init)
  claim if succeeds { not @exists(id) and reports_exit(id, old self, self) }
  claim every other: Id {
    other == id or (old @lines).has(other) or @is_running(other) == (old self).is_running(other)
  }

  claim stays_in_session_of(id, old self, self)

  tag = @caller_tag(id)
  if id == init { fail Refusal.permanent }
  @end_process(id)
  prove @has_deadlines_in_order()
  prove @has_timers()
  prove every other: Id { other == id or outcome_of(other, old self, self) is none }
  prove reports_exit(id, old self, self)
  @settle(tag)
  prove spares_others(tag, old self, self)
  prove reports_exit(id, old self, self)
  spec ready = self
  @hand_over(tag)
  proof handover_keeps_the_rules(old self, ready, self)
}

pub fn Kernel.create(edit self, creator: Id, kind: Kind, id: Id) {
  claim succeeds == ((old self).can_act(creator) and not (old self).is_taken(id))
  claim if succeeds { @inherited(id, from: creator) and @kind_of(id) == kind }
  claim changed_only(id, old @registry, @registry)

  tag = @caller_tag(creator)
  @check_unused(id)
  @admit(id, tag, :object(kind))
}

// Destroys an object, which any process of the same session may do. But once the visitor has logged
// out, an approved print job has to stay for the system.
pub fn Kernel.remove(edit self, caller: Id, id: Id) {
  claim changed_only(id, old @registry, @registry) and identical(@entries, old @entries)
  claim @events == old @events
  spec is_removable = (old @registry).queue_of(id) == :objects
    and not (old self).is_pinned(id)
    and not ((old self).is_approved(id) and (old self).is_leaving(caller))
  claim succeeds
    == ((old self).can_act(caller) and (old self).inherited(id, from: caller) and is_removable)
  claim if succeeds { not @exists(id) }

  tag = @caller_tag(caller)
  @check_object(id)
  if @registry.tag_of(id) != tag { fail Refusal.other_session(id) }
  @check_unpinned(id)
  if @entries[id].body is :approved_job and @session(tag).stage != :open {
    fail Refusal.cancel_after_logout(id)
  }

  _ = @registry.remove(id)
}

// Approves a print job, as the staff do once it's paid for. It then outlives its session.
pub fn Kernel.approve(edit self, id: Id) {
  claim succeeds == ((old @registry).queue_of(id) == :objects and (old self).kind_of(id) == :job)
  claim if succeeds { @has_approved_job(id) }
  claim every other: Id {
    other == id or @has_approved_job(other) == (old self).has_approved_job(other)
  }

  @check_object(id)
  edit body = @entries[id].body
  if body is not (:object(:job) | :approved_job) { fail Refusal.not_a_job(id) }
  body = :approved_job
}

// Sends a print job to the system at once, which any process of its session may do until the
// logout. It has to be approved, since nothing else may outlive a session.
pub fn Kernel.print(edit self, caller: Id, id: Id) {
  spec is_sendable = (old self).has_approved_job(id)
    and (old @registry).tag_of(id) != system_tag
    and not (old self).is_leaving(caller)
  claim succeeds
    == ((old self).can_act(caller) and (old self).inherited(id, from: caller) and is_sendable)
  claim if succeeds {
    @registry.holds(system_tag, :objects, id) and @registry.is_last(id)
  }

  // Nothing changes but the job's owner, and the report.
  claim changed_only(id, old @registry, @registry)
  claim identical(self, Kernel { ..old self, registry: @registry, events: @events })

  tag = @caller_tag(caller)
  @check_object(id)
  if @registry.tag_of(id) != tag { fail Refusal.other_session(id) }
  body = @entries[id].body
  if body is not (:object(:job) | :approved_job) { fail Refusal.not_a_job(id) }
  if tag == system_tag { fail Refusal.already_with_system(id) }
  if @session(tag).stage != :open { fail Refusal.print_after_logout(caller) }
  if body is not :approved_job { fail Refusal.not_approved(id) }

  _ = @registry.remove(id)
  @registry.add(id, system_tag, :objects)
  @report(tag, :sent(id))
  prove every other: Id { other == id or is_unmoved(other, old @registry, @registry) }
  prove every other: Tag { not @is_closing(other) or is_spared(other, old self, self) }
  prove every other: Tag { not (old self).is_settled(other) or @is_settled(other) }
}

// A device takes hold of a process or an object, as in an uninterruptible read or a DMA transfer.
// Until it lets go, the entry can't be freed, and a process can't run.
pub fn Kernel.pin(edit self, id: Id) {
  claim succeeds == ((old self).exists(id) and not (old self).is_pinned(id))
  claim if succeeds { @is_pinned(id) }
  claim identical(@registry, old @registry) and changed_only_entry(id, old self, self)

  if @registry.tag_of(id) is none { fail Refusal.no_entry(id) }
  @check_unpinned(id)
  @entries[id].is_pinned = true
}

pub fn Kernel.unpin(edit self, id: Id) {
  proved require @is_on_schedule()
  claim succeeds == ((old self).exists(id) and (old self).is_pinned(id))
  claim if succeeds { not @is_pinned(id) }
  claim every other: Id {
    if (old self).exists(other) and @is_pinned(other) { @exists(other) }
  }

  claim spares_other_entries(id, old self, self)
  claim stays_in_session_of(id, old self, self)

  tag = @registry.tag_of(id) else fail Refusal.no_entry(id)
  if not @entries[id].is_pinned { fail Refusal.not_pinned(id) }
  @entries[id].is_pinned = false
  if @registry.is_in(id, :stuck) {
    _ = @registry.remove(id)
    @report(tag, :released(id))
  } else if @is_running_process(id) and @obeys_exit_request(id) {
    @end_process(id)
  }

  prove @has_deadlines_in_order()
  prove @has_timers()
  prove reports_all(old self, self)
  @settle(tag)
  prove spares_others(tag, old self, self)
  prove reports_all(old self, self)
  spec ready = self
  @hand_over(tag)
  proof handover_keeps_the_rules(old self, ready, self)
}

pub fn Kernel.clear_events(edit self) {
  claim @events.is_empty() and @cleared_events == old @cleared_events + old @events
  claim identical(@registry, old @registry) and @sessions == old @sessions

  @cleared_events = proof_only(@cleared_events + @events)
  @events.clear()
}

pub fn Kernel.session(self, tag: Tag) -> read Session { @sessions[u32(tag)] }

// Returns the latest session at a seat, or none if nobody has logged in there.
pub fn Kernel.tag_at(self, seat: Str) -> Tag? { try @seats.get(seat) }

// Lists the latest session at each visitor's seat, in the order that the seats were first used.
pub fn Kernel.visitor_tags(self) -> List<Tag> { @seats.values().filter(tag => tag != system_tag) }

// Lists all that a session owns.
pub fn Kernel.inventory(self, tag: Tag) -> List<Item> {
  var items = List<Item>()
  for queue in Queue.all {
    var cursor = @registry.first(tag, queue)
    while cursor is some(id) {
      items.push(@describe(id))
      cursor = @registry.next(id)
    }
  }

  items
}

fn Kernel.describe(self, id: Id) -> Item {
  entry = @entries[id]
  details: Details = match entry.body {
    :process(process) => :process(@lineage(id, process.parent), process.unsaved_bytes)
    :object(kind) => :object(kind)
    :approved_job => :approved_job
  }

  Item { id, details, is_pinned: entry.is_pinned }
}

// An exit doesn't visit the children, who may be in other sessions. Instead, a child can tell that
// its parent has gone, since anything that took over the parent's id is younger than the child.
fn Kernel.lineage(self, id: Id, recorded_parent: Id?) -> Lineage {
  if id == init { return :root }
  parent = recorded_parent else return :detached
  if @is_running_process(parent) and @is_older(parent, id) { :child_of(parent) } else { :orphaned }
}

fn Kernel.is_running_process(self, id: Id) -> Bool { @registry.is_in(id, :running) }

fn Kernel.is_older(self, id: Id, other: Id) -> Bool { @entries[id].born < @entries[other].born }

fn Kernel.process(self, id: Id) -> edit Process {
  if edit @entries[id].body is :process(process) { return process }
  panic("only processes are in a running queue")
}

// Returns the session of a process that's making a call, or fails if it can't make one.
fn Kernel.caller_tag(self, id: Id) -> Tag {
  if not @is_running_process(id) { fail Refusal.no_process(id) }
  @check_unpinned(id)
  @registry.tag_of(id) else panic("every entry in a queue has a tag")
}

fn Kernel.check_object(self, id: Id) {
  if @registry.is_in(id, :stuck) and @entries[id].body is :object(_) { fail Refusal.condemned(id) }
  if not @registry.is_in(id, :objects) { fail Refusal.no_object(id) }
}

fn Kernel.check_unused(self, id: Id) {
  if @registry.tag_of(id) is not none or @lines.has(id) { fail Refusal.name_in_use(id) }
}

// A command that names no visitor is meant for whoever is at the seat.
fn Kernel.check_visitor(self, tag: Tag, visitor: Id?) {
  if visitor is some(id) and id != @session(tag).visitor { fail Refusal.not_the_visitor(id) }
}

fn Kernel.check_unpinned(self, id: Id) {
  if @entries[id].is_pinned { fail Refusal.pinned(id) }
}

fn Kernel.begin_session(edit self, seat: Str, visitor: Id, waited: Duration?) -> Tag {
  proved require @is_free_seat(seat) and not @is_taken(visitor)
  claim begins_one(seat, visitor, old self, self) and @tag_at(seat) == result
  claim reports_no_ending(old self, self)

  tag = @open_session(seat, visitor)
  @admit(visitor, tag, :process(Process.new(init)))
  @report(tag, :logged_in(visitor, waited))
  tag
}

fn Kernel.open_session(edit self, seat: Str, visitor: Id) -> Tag {
  proved require if @tag_at(seat) is some(previous) { @is_ready(previous) }

  tag = @registry.new_tag()
  @sessions.push(Session { seat, visitor })
  @seats[seat] = tag
  tag
}

fn Kernel.admit(edit self, id: Id, tag: Tag, body: Body) {
  proved require not @is_ready(tag) and not @lines.has(id)
  proved require if body is :process(process) { process.countdown is none }

  entry = Entry { born: @births, body }
  @births += 1
  @entries.grow_to(Int(id) + 1, entry)
  @entries[id] = entry
  @registry.add(id, tag, if body is :process(_) { :running } else { :objects })
}

fn Kernel.report(edit self, tag: Tag, change: Change) {
  proved require @is_ready(tag) == (change is :ready(_, _))
  proved require @bears_out(tag, change)

  // A process is forced at the very instant of its deadline.
  proved require if change is :lingered(item) and item.details is :process(_, _) {
    @deadline(item.id) == @now
  }

  @sessions[u32(tag)].tally.count(change)
  @events.push(Event { at: @now, tag, change })
}
