// What the desk used to do by hand: book the seats, keep their lines, and watch the clock.
part of kernel

// Begins a session of this length at the first of the seats that's free. If none is, the visitor
// joins each one's line.
pub fn Kernel.book(edit self, visitor: Id, length: Length, seats: [Str]) {
  require not seats.is_empty()

  if seats.has(system_seat) { fail Refusal.permanent }
  @check_unused(visitor)
  if seats.first_where(named => @is_free(named)) is some(free) {
    @seat_visitor(free, visitor, length, waited: none)
    return
  }

  wanted = Set.of(seats.map(named => copy named))
  @lines.join(visitor, length, @now, wanted)
  for seat in wanted {
    tag = @tag_at(seat) else panic("a seat that isn't free has a session")
    @report(tag, :queued(visitor, number: @lines.count(seat)))
  }
}

// Adds time to the end of a seat's booking, unless that would keep someone waiting.
pub fn Kernel.renew(edit self, seat: Str, length: Length) {
  tag = @tag_at(seat) else fail Refusal.not_booked
  booking = @bookings.get(tag) else fail Refusal.not_booked
  if @lines.first(seat) is not none { fail Refusal.seat_wanted }
  @set_booking(tag, booking.renewed(length))
}

pub fn Kernel.leave(edit self, visitor: Id) {
  if not @lines.has(visitor) { fail Refusal.not_waiting(visitor) }
  _ = @lines.remove(visitor)
}

fn Kernel.is_free(self, seat: Str) -> Bool {
  previous = @tag_at(seat) else return true
  @session(previous).stage == :ready
}

// Gives a session's seat to the first in its line, if it's free. Every call that can make a seat
// ready ends with this, so a free seat never has a line.
fn Kernel.hand_over(edit self, tag: Tag) {
  visitor = @lines.first(@session(tag).seat) else return

  // That this session is ready isn't enough, since its timers can ring during a later one.
  if not @is_free(@session(tag).seat) { return }
  Waiter { length, since, .. } = @lines.remove(visitor)
  @seat_visitor(@session(tag).seat, visitor, length, waited: @now - since)
}

fn Kernel.seat_visitor(edit self, seat: Str, visitor: Id, length: Length, waited: Duration?) {
  tag = @begin_session(seat, visitor, waited)
  @set_booking(tag, Booking.start(@now, length))
}

fn Kernel.set_booking(edit self, tag: Tag, booking: Booking) {
  @bookings[tag] = booking
  @report(tag, :booked(booking))
  if booking.when_left(0s) is some(at) {
    @timers.push(Timer { at, tag, purpose: :end }, rings_first)
  }

  if @policy.warning == 0s { return }
  at = booking.when_left(@policy.warning) else return
  if at > @now {
    @timers.push(Timer { at, tag, purpose: :warning }, rings_first)
  } else {
    @report(tag, :warned(booking.left_at(@now)))
  }
}

fn Kernel.warn(edit self, tag: Tag, time: Duration) {
  if @bookings.get(tag)?.when_left(@policy.warning) != time { return }
  @now = time
  @report(tag, :warned(@policy.warning))
}

fn Kernel.end_booking(edit self, tag: Tag, time: Duration) {
  if @bookings.get(tag)?.when_left(0s) != time { return }
  @now = time
  @report(tag, :time_up)
  @close_session(tag)
}
