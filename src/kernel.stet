// A simulated kernel, whose processes and objects each carry the tag of a session.
//
// It uses no ports. Each call either takes effect or fails with a Refusal, and what's worth
// reporting is left in `events`.
//
// This file has the state, the claims that every call keeps, and the helpers that the calls share.
// The calls are in the first line of parts, and the second has what only the proofs use.
part desk, listings, login, logout, object_calls, pins, process_calls, timers
part lemmas, rules, schedule, terms

import ./booking { Booking, Length }
import ./countdown { Countdown }
import ./events { Change, Details, Event, Item, Kind, Lineage, Refusal, Tally }
import ./lines { Lines, Waiter, changed_only_waiter }
import ./policy { Policy }
import ./process { Process }
import ./registry { Id, Queue, Registry, Tag, changed_only, is_unmoved }
import ./span { Span, longest_span }

// The system is a session too. It's there from the start with one process, and never ends.
pub const system_seat = "system"
pub const system_tag = Tag(0)
pub const init: Id = 0

// `born` counts up from entry to entry, which tells an id's uses apart.
type Entry { born: Int, body: Body, is_pinned: Bool = false }
type Body = process(Process) | object(Kind) | approved_job

pub type Stage = open | closing | ready

pub type Session {
  pub readonly seat: Text,
  visitor: Id,  // The name that it began with, whatever has become of that process.
  pub readonly stage: Stage = :open,
  logout_time: Duration = 0s,
  tally: Tally = Tally {},
}

pub type Kernel {
  policy: Policy,
  pub readonly now: Duration = 0s,
  pub readonly events: List<Event> = [],
  registry: Registry = Registry.new(),
  entries: List<Entry> = [],            // By id. An entry is stale unless the registry has its id.
  sessions: List<Session> = [],         // By tag.
  seats: Map<Text, Tag> = Map(),        // The latest session at each seat.
  bookings: Map<Tag, Booking> = Map(),  // For the open sessions that were booked.
  pub readonly lines: Lines = Lines.new(),
  timers: Heap<Timer> = Heap(),
  births: Int = 0,
  cleared_events: ProofOnly<List<Event>> = proof_only([]),
}
  claim @sessions.size == @registry.tag_count()
  claim if @sessions.first() is some(system) { system.stage == :open }
  claim @now >= 0s

  // A seat is only declared ready if its session owns nothing, and the session never owns anything
  // again.
  claim every event in @events {
    if event.change is :ready(_, _) { @is_ready(event.tag) }
  }
  claim every id: Id {
    if @registry.tag_of(id) is some(tag) { not @is_ready(tag) }
  }

  // Only the latest session at a seat can be anything but ready, and a pin holds until it's let go.
  claim every seat, tag in @seats { @seat_of(tag) == seat }
  claim every tag: Tag {
    if @seat_of(tag) is some(seat) and not @is_ready(tag) { @seats.get(seat) == tag }
  }
  claim every pub method except [pin, unpin] { keeps_pins(old self, self) }

  // Countdowns run from their session's logout, by the kernel's policy. Only a write changes one,
  // and nothing is taken from a visitor before its time, not even a booked seat.
  claim every id: Id { @has_fair_countdown(id) }
  claim every pub method except [write] { keeps_countdowns(old self, self) }
  claim every pub method except [logout] { only_ends_on_time(old self, self) }
  claim every pub method except [exit] { cuts_nobody_off(old self, self) }
  claim every pub method except [remove, print] { clears_nothing_early(old self, self) }

  // A process only has a reason to stay that it chose, and a trap is never taken from it.
  claim every pub method except [trap] { keeps_traps(old self, self) }
  claim every pub method except [save] { begins_no_save(old self, self) }

  // Deadlines are enforced. The schedule is broken partway through a call, so each call restores
  // it, and Runner claims that it holds between calls and that nothing runs late.
  claim every id: Id { @is_filed(id) }
  claim every timer in @timers.items() {
    timer.at >= @now and (timer.purpose != :deadline or @logout_time(timer.tag) is not none)
  }
  claim is_heap(@timers.items(), rings_first)
  claim every pub method {
    if (old self).is_watchful() { @is_watchful() }
  }
  claim every pub method except [ring_next_timer] {
    if (old self).is_on_schedule() { @is_on_schedule() }
  }
  claim every pub method { keeps_the_past(old self, self) }
  claim every pub method { revives_nothing(old self, self) }

  // Only an approved print job ever leaves its session, and so outlives it. Nothing else can turn
  // into one, and only `remove` can end one. From the logout on, not even that can.
  claim every pub method { keeps_tags(old self, self) and keeps_kinds(old self, self) }
  claim every pub method except [login, book, spawn, create] { creates_nothing(old self, self) }
  claim every pub method except [approve] { approves_nothing(old self, self) }
  claim every pub method except [remove] { keeps_approved_jobs(old self, self) }
  claim every pub method { delivers_approved_jobs(old self, self) }

  // Nothing goes without an event, unless its own session ends it with `exit` or `remove`. A
  // session's tally counts just those events, apart from the jobs that it sent before its logout,
  // and is what its seat announces.
  claim every pub method except [exit, remove, clear_events] { reports_all(old self, self) }
  claim every tag: Tag { @has_true_tally(tag) }
  claim every event in @events {
    if event.change is :ready(_, tally) { @sessions.get(u32(event.tag))?.tally == tally }
  }

  // The report's times for a logout and for its seat's being ready agree with the kernel's.
  claim every event in @events {
    if event.change is :logged_out { @logout_time(event.tag) == event.at }
  }
  claim every event in @events {
    if event.change is :ready(after, _) { @is_after_logout(event.tag, event.at, by: after) }
  }

  // A waiting visitor's name is kept for them, and so is their place, until they're seated in their
  // turn or leave. Each session that begins by itself takes exactly one visitor out of the lines.
  claim every id: Id { not (@lines.has(id) and @exists(id)) }
  claim @lines.all_came_by(@now)
  claim every pub method except [book, leave] { serves_in_turn(old self, self) }
  claim every pub method except [login, book, leave] {
    @sessions.size - old @sessions.size == old @lines.size() - @lines.size()
  }

  // Only a visitor's open session has a booking, and only a renewal changes it.
  claim every tag, _ in @bookings { @is_open(tag) and tag != system_tag }
  claim every pub method except [renew] { keeps_bookings(old self, self) }

  // A call that's refused changes nothing.
  claim every pub method { succeeds or identical(self, old self) }

pub fn Kernel.new(policy: Policy) -> Kernel {
  claim result.policy == policy and result.now == 0s
  claim result.is_on_schedule()

  var kernel = Kernel { policy }
  tag = kernel.open_session(system_seat, init)
  kernel.admit(init, tag, :process(Process.new(none)))
  kernel
}

pub fn Kernel.clear_events(edit self) {
  claim @events.is_empty() and @cleared_events == old @cleared_events + old @events
  claim identical(@registry, old @registry) and @sessions == old @sessions

  @cleared_events = proof_only(@cleared_events + @events)
  @events.clear()
}

pub fn Kernel.session(self, tag: Tag) -> read Session { @sessions[u32(tag)] }

// Returns the latest session at a seat, or none if nobody has logged in there.
pub fn Kernel.tag_at(self, seat: Str) -> Tag? { try @seats.get(seat) }

fn Kernel.is_running_process(self, id: Id) -> Bool { @registry.is_in(id, :running) }

fn Kernel.is_older(self, id: Id, other: Id) -> Bool { @entries[id].born < @entries[other].born }

fn Kernel.process(self, id: Id) -> edit Process {
  if edit @entries[id].body is :process(process) { return process }
  panic("only processes are in a running queue")
}

// Returns the session of a process that's making a call, or fails if it can't make one.
fn Kernel.caller_tag(self, id: Id) -> Tag {
  if not @is_running_process(id) { fail Refusal.no_process(id) }
  @check_unpinned(id)
  @registry.tag_of(id) else panic("every entry in a queue has a tag")
}

fn Kernel.check_unused(self, id: Id) {
  if @registry.tag_of(id) is not none or @lines.has(id) { fail Refusal.name_in_use(id) }
}

// A command that names no visitor is meant for whoever is at the seat.
fn Kernel.check_visitor(self, tag: Tag, visitor: Id?) {
  if visitor is some(id) and id != @session(tag).visitor { fail Refusal.not_the_visitor(id) }
}

fn Kernel.check_unpinned(self, id: Id) {
  if @entries[id].is_pinned { fail Refusal.pinned(id) }
}

fn Kernel.admit(edit self, id: Id, tag: Tag, body: Body) {
  proved require not @is_ready(tag) and not @lines.has(id)
  proved require if body is :process(process) { process.countdown is none }

  entry = Entry { born: @births, body }
  @births += 1
  @entries.grow_to(Int(id) + 1, entry)
  @entries[id] = entry
  @registry.add(id, tag, if body is :process(_) { :running } else { :objects })
}

fn Kernel.report(edit self, tag: Tag, change: Change) {
  proved require @is_ready(tag) == (change is :ready(_, _))
  proved require @bears_out(tag, change)

  // A process is forced at the very instant of its deadline.
  proved require if change is :lingered(item) and item.details is :process(_, _) {
    @deadline(item.id) == @now
  }

  @sessions[u32(tag)].tally.count(change)
  @events.push(Event { at: @now, tag, change })
}
