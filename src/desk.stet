// What the desk used to do by hand: book the seats, keep their lines, and watch the clock.
part of kernel

// Begins a session of this length at the first of the seats that's free. If none is, the visitor
// joins each one's line.
pub fn Kernel.book(edit self, visitor: Id, length: Length, seats: [Str]) {
  proved require @is_on_schedule()
  require not seats.is_empty()
  claim succeeds == (not seats.has(system_seat) and not (old self).is_taken(visitor))

  // The visitor gets the first of the seats that's free.
  claim every at in 0..seats.size {
    is_first_free = (old self).is_free_seat(seats[at])
      and every earlier in 0..at { not (old self).is_free_seat(seats[earlier]) }
    if succeeds and is_first_free { @has_just_sat_down(visitor, seats[at], length) }
  }

  // If none is, they wait for just those seats, behind all who were already waiting.
  claim if succeeds and every seat in seats { not (old self).is_free_seat(seat) } {
    @lines.waiter(visitor) is some(waiter)
      and waiter.length == length
      and waiter.since == @now
      and (every seat: Text { waiter.seats.has(seat) == seats.has(seat) })
      and every other: Id {
        not (old @lines).has(other) or @lines.came_before(other, visitor)
      }
  }

  claim changed_only_waiter(visitor, old @lines, @lines) and @now == old @now
  claim @sessions.size - old @sessions.size == Int(succeeds and not @lines.has(visitor))
  claim every id: Id { id == visitor or @exists(id) == (old self).exists(id) }

  if seats.has(system_seat) { fail Refusal.permanent }
  @check_unused(visitor)
  if seats.first_where(named => @is_free(named)) is some(free) {
    @seat_visitor(free, visitor, length, waited: none)
    return
  }

  wanted = Set.of(seats.map(named => copy named))
  @lines.join(visitor, length, @now, wanted)
  for seat in wanted {
    invariant @sessions == old @sessions and reports_no_ending(old self, self)

    tag = @tag_at(seat) else panic("a seat that isn't free has a session")
    @report(tag, :queued(visitor, number: @lines.count(seat)))
  }
}

// Adds time to the end of a seat's booking, unless that would keep someone waiting.
pub fn Kernel.renew(edit self, seat: Str, length: Length, visitor: Id?) {
  proved require @is_on_schedule()
  spec is_wanted = any id: Id { (old @lines).waits_for(id, seat) }
  claim succeeds
    == ((old self).tag_at(seat) is some(own)
      and (old self).end_of(own) is not none
      and (old self).is_meant(own, visitor)
      and not is_wanted)
  claim every own: Tag {
    if succeeds and (old self).tag_at(seat) == own and (old self).end_of(own) is some(end) {
      @end_of(own) == end + length.micros()
    } else {
      @end_of(own) == (old self).end_of(own)
    }
  }

  claim if visitor is some(named) { spares_other_visitors(named, old self, self) }

  tag = @tag_at(seat) else fail Refusal.not_booked
  booking = @bookings.get(tag) else fail Refusal.not_booked
  @check_visitor(tag, visitor)
  if @lines.first(seat) is not none { fail Refusal.seat_wanted }
  @set_booking(tag, booking.renewed(length))
}

pub fn Kernel.leave(edit self, visitor: Id) {
  claim succeeds == (old @lines).has(visitor) and not @lines.has(visitor)
  claim changed_only_waiter(visitor, old @lines, @lines)
  claim identical(self, Kernel { ..old self, lines: @lines })

  if not @lines.has(visitor) { fail Refusal.not_waiting(visitor) }
  _ = @lines.remove(visitor)
}

fn Kernel.is_free(self, seat: Str) -> Bool {
  previous = @tag_at(seat) else return true
  @session(previous).stage == :ready
}

// Gives a session's seat to the first in its line, if it's free. Every call that can make a seat
// ready ends with this, so a free seat never has a line. That the call's rules still hold afterward
// is `handover_keeps_the_rules`.
fn Kernel.hand_over(edit self, tag: Tag) {
  proved require @is_enforcing() and @is_only_free_seat(tag)
  claim @is_enforcing() and @keeps_nobody_waiting()
  claim only_seated(old self, self) and serves_in_turn(old self, self)
  claim reports_no_ending(old self, self) and only_added_timers(old self, self)
  claim @sessions.size - old @sessions.size == old @lines.size() - @lines.size()

  visitor = @lines.first(@session(tag).seat) else return

  // That this session is ready isn't enough, since its timers can ring during a later one.
  if not @is_free(@session(tag).seat) { return }
  Waiter { length, since, .. } = @lines.remove(visitor)
  @seat_visitor(@session(tag).seat, visitor, length, waited: @now - since)
}

fn Kernel.seat_visitor(edit self, seat: Str, visitor: Id, length: Length, waited: Duration?) {
  proved require @is_free_seat(seat) and not @is_taken(visitor) and @is_enforcing()
  claim begins_one(seat, visitor, old self, self) and @has_just_sat_down(visitor, seat, length)
  claim reports_no_ending(old self, self) and only_added_timers(old self, self)
  claim @is_enforcing()

  tag = @begin_session(seat, visitor, waited)
  @set_booking(tag, Booking.start(@now, length))

  // The booking doesn't undo what began the session, which the prover is slow to see by itself.
  prove begins_one(seat, visitor, old self, self)
  prove @is_enforcing_logouts()
}

fn Kernel.set_booking(edit self, tag: Tag, booking: Booking) {
  proved require @is_open(tag) and tag != system_tag
  proved require booking.end > min(@now, longest_span).micros()
  claim @end_of(tag) == booking.end and @has_end_timer(tag)
  claim every other: Tag { other == tag or @end_of(other) == (old self).end_of(other) }
  claim @sessions == old @sessions
  claim reports_no_ending(old self, self) and only_added_timers(old self, self)

  @bookings[tag] = booking
  @report(tag, :booked(booking))
  if booking.when_left(0s) is some(at) {
    @timers.push(Timer { at, tag, purpose: :end }, rings_first)
  }

  if @policy.warning == 0s { return }
  at = booking.when_left(@policy.warning) else return
  if at > @now {
    @timers.push(Timer { at, tag, purpose: :warning }, rings_first)
  } else {
    @report(tag, :warned(booking.left_at(@now)))
  }
}

fn Kernel.warn(edit self, tag: Tag, time: Duration) {
  proved require time >= @now and every timer in @timers.items() { timer.at >= time }
  claim @now <= time and @sessions == old @sessions and reports_no_ending(old self, self)

  if @bookings.get(tag)?.when_left(@policy.warning) != time { return }
  @now = time
  @report(tag, :warned(@policy.warning))
}

fn Kernel.end_booking(edit self, tag: Tag, time: Duration) {
  proved require time >= @now and every timer in @timers.items() { timer.at >= time }
  proved require @is_enforcing_logouts()
  claim @is_enforcing_logouts()
  claim if (old self).end_of(tag) == time.micros() and time <= longest_span {
    @now == time and @logout_time(tag) == time
  } else {
    identical(self, old self)
  }

  claim every other: Tag { other == tag or @end_of(other) == (old self).end_of(other) }
  claim only_closed(old self, self) and spares_others(tag, old self, self)
  claim reports_all(old self, self) and only_added_timers(old self, self)

  if @bookings.get(tag)?.when_left(0s) != time { return }
  @now = time
  @report(tag, :time_up)
  @close_session(tag)
}
