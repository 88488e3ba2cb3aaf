// The stages that end a session: request exits, wait, force the rest, clear the objects, and
// declare the seat ready.
//
// A closing session's running queue is kept in order of deadline, so the session needs only one
// timer, and that only has to look at the front of the queue.
part of kernel

// Asks each of a session's processes to exit, and starts their countdowns.
pub fn Kernel.logout(edit self, seat: Str, visitor: Id?) {
  proved require @is_on_schedule()
  claim succeeds
    == ((old self).tag_at(seat) is some(own)
      and own != system_tag
      and (old self).is_open(own)
      and (old self).is_meant(own, visitor))
  claim if succeeds and (old self).tag_at(seat) is some(own) {
    @logout_time(own) == old @now and every id: Id {
      if (old @registry).holds(own, :running, id) { @has_only_grace(id) }
    }
  }

  claim @now == old @now
  claim if (old self).tag_at(seat) is some(own) { stays_in_session(own, old self, self) }
  claim if visitor is some(named) { spares_other_visitors(named, old self, self) }

  tag = @tag_at(seat) else fail Refusal.not_logged_in
  if tag == system_tag { fail Refusal.permanent }
  if @session(tag).stage != :open { fail Refusal.not_logged_in }
  @check_visitor(tag, visitor)
  @close_session(tag)
  @hand_over(tag)
}

fn Kernel.close_session(edit self, tag: Tag) {
  proved require @is_open(tag) and tag != system_tag
  proved require @is_enforcing_logouts()
  claim @is_enforcing_logouts()
  claim @logout_time(tag) == @now and @now == old @now
  claim every id: Id {
    if (old @registry).holds(tag, :running, id) { @has_only_grace(id) }
  }

  claim @end_of(tag) is none
    and every other: Tag { other == tag or @end_of(other) == (old self).end_of(other) }
  claim only_added_timers(old self, self)
  claim only_closed(old self, self) and spares_others(tag, old self, self)
  claim reports_all(old self, self)

  @bookings.swap_remove(tag)
  edit session = @sessions[u32(tag)]
  session.stage = :closing
  session.logout_time = @now
  @report(tag, :logged_out)

  // Each stage only claims its own part, so the prover needs these steps to join them up.
  prove reports_all(old self, self)
  @request_exits(tag)
  prove reports_all(old self, self)
  prove keeps_others_settled(tag, old self, self)
  @enforce_deadlines(tag, @now)  // With no grace, the time is already up.
  prove @has_timers()
}

fn Kernel.request_exits(edit self, tag: Tag) {
  proved require @is_closing(tag) and @logout_time(tag) == @now
  claim only_asked(tag, old self, self) and spares_others(tag, old self, self)
  claim reports_all(old self, self)
  claim @timers == old @timers
  claim every id: Id {
    if (old @registry).holds(tag, :running, id) { @was_asked(id) }
  }

  countdown = Countdown.start(Span(@now), @policy)
  var cursor = @registry.first(tag, :running)
  while cursor is some(id) {
    invariant only_asked(tag, old self, self) and spares_others(tag, old self, self)
    invariant reports_all(old self, self)
    invariant if cursor is some(next) { @registry.holds(tag, :running, next) }
    invariant every other: Id {
      if (old @registry).holds(tag, :running, other) {
        @was_asked(other)
          or (cursor is some(next) and (next == other or @registry.is_ahead(next, other)))
      }
    }

    cursor = @registry.next(id)
    @process(id).ask_to_exit(countdown)
    if @obeys_exit_request(id) { @end_process(id) }
  }
}

// Forces the session's processes that are due at this time, and sets its timer for the next one.
fn Kernel.enforce_deadlines(edit self, tag: Tag, time: Duration) {
  proved require @logout_time(tag) is not none and time >= @now
  proved require every timer in @timers.items() { timer.at >= time }
  proved require @has_deadlines_in_order() and @none_due_before(tag, time)
  claim @now <= time and @is_settled(tag)
  claim keeps_others_settled(tag, old self, self)
  claim if (old self).is_settled(tag) and not (old self).has_overdue(tag, @now) {
    is_spared(tag, old self, self)
  }

  claim @has_deadlines_in_order()
  claim every timer in @timers.items() { timer.at > time or (old @timers).items().has(timer) }
  claim every timer in (old @timers).items() { @timers.items().has(timer) }
  claim every id: Id {
    if @registry.holds(tag, :running, id) { @has_timer(id) }
  }

  claim only_cleared(old self, self) and spares_others(tag, old self, self)
  claim reports_all(old self, self)

  while @registry.first(tag, :running) is some(id) {
    invariant @now <= time and @timers == old @timers
    invariant identical(self, old self) or (old self).has_overdue(tag, @now)
    invariant @has_deadlines_in_order() and @none_due_before(tag, time)
    invariant only_cleared(old self, self)
    invariant reports_all(old self, self)
    invariant spares_others(tag, old self, self)
    invariant keeps_others_settled(tag, old self, self)

    deadline = @deadline_of(id)
    if deadline > time {
      @timers.push(Timer { at: deadline, tag, purpose: :deadline }, rings_first)

      // The rest of the queue is due no sooner, so this timer serves it too.
      prove @timers.items().has(Timer { at: deadline, tag, purpose: :deadline })
      prove @none_due_before(tag, deadline)
      return
    }

    @now = time
    @force(tag, id)
  }

  @settle(tag)
}

fn Kernel.deadline_of(self, id: Id) -> Duration {
  @process(id).countdown?.deadline else panic("a closing session's processes all have countdowns")
}

fn Kernel.obeys_exit_request(self, id: Id) -> Bool {
  @process(id).is_willing_to_exit() and not @entries[id].is_pinned
}

// Ends a process that exits by itself.
fn Kernel.end_process(edit self, id: Id) {
  tag = @registry.remove(id)
  if @session(tag).stage == :closing { @report(tag, :exited(id, @process(id).unsaved_bytes)) }
}

fn Kernel.force(edit self, tag: Tag, id: Id) {
  proved require @deadline(id) == @now and not @is_willing(id)
  proved require @registry.holds(tag, :running, id) and @is_closing(tag)
  claim clears_one(tag, id, old self, self)
  claim reports_all(old self, self)

  @condemn(tag, id)
}

fn Kernel.clear_object(edit self, tag: Tag, id: Id) {
  proved require @registry.holds(tag, :objects, id) and @is_closing(tag)
  claim clears_one(tag, id, old self, self)
  claim reports_all(old self, self)

  if @entries[id].body is :approved_job {
    @give_to_system(id)
    @report(tag, :transferred(id))
  } else {
    @condemn(tag, id)
  }
}

// A pinned entry can never be used again, but its session owns it until the device lets go.
fn Kernel.condemn(edit self, tag: Tag, id: Id) {
  proved require @registry.holds(tag, :running, id) or @registry.holds(tag, :objects, id)
  proved require not @is_approved(id) and @is_closing(tag)
  proved require @state(id) is none or @deadline(id) == @now

  @report(tag, :lingered(@describe(id)))
  if @entries[id].is_pinned { @registry.requeue(id, :stuck) } else { _ = @registry.remove(id) }
}

// Takes a closing session as far toward ready as it can go now. Its objects are kept while any of
// its processes is running, since a save may need them.
fn Kernel.settle(edit self, tag: Tag) {
  claim @is_settled(tag) and keeps_others_settled(tag, old self, self)
  claim if (old self).is_settled(tag) { identical(self, old self) }
  claim if (old self).has_deadlines_in_order() { @has_deadlines_in_order() }
  claim if (old self).has_timers() { @has_timers() }
  claim every id: Id { @is_running(id) == (old self).is_running(id) }
  claim @now == old @now and @timers == old @timers
  claim only_cleared(old self, self) and spares_others(tag, old self, self)
  claim reports_all(old self, self)

  if @session(tag).stage != :closing or @registry.first(tag, :running) is not none { return }
  while @registry.first(tag, :objects) is some(id) {
    invariant only_cleared(old self, self)
    invariant reports_all(old self, self)
    invariant spares_others(tag, old self, self)
    invariant every other: Id { @is_running(other) == (old self).is_running(other) }

    @clear_object(tag, id)
  }

  if not @registry.owns_nothing(tag) { return }

  edit session = @sessions[u32(tag)]
  session.stage = :ready
  @report(tag, :ready(after: @now - session.logout_time, tally: session.tally))
}
