// What the desk used to do by hand: book a seat, and watch the clock.
part of kernel

// Begins a session of this length at the first of the seats that's free.
pub fn Kernel.book(edit self, visitor: Id, length: Length, seats: [Str]) {
  if seats.has(system_seat) { fail Refusal.permanent }
  @check_unused(visitor)
  seat = seats.first_where(named => @is_free(named)) else fail Refusal.seat_in_use
  tag = @begin_session(seat, visitor)
  @set_booking(tag, Booking.start(@now, length))
}

fn Kernel.is_free(self, seat: Str) -> Bool {
  previous = @tag_at(seat) else return true
  @session(previous).stage == :ready
}

fn Kernel.set_booking(edit self, tag: Tag, booking: Booking) {
  @bookings[tag] = booking
  @report(tag, :booked(booking))
  if booking.when_left(0s) is some(at) {
    @timers.push(Timer { at, tag, purpose: :end }, rings_first)
  }

  if @policy.warning == 0s { return }
  at = booking.when_left(@policy.warning) else return
  if at > @now {
    @timers.push(Timer { at, tag, purpose: :warning }, rings_first)
  } else {
    @report(tag, :warned(booking.left_at(@now)))
  }
}

fn Kernel.warn(edit self, tag: Tag, time: Duration) {
  if @bookings.get(tag)?.when_left(@policy.warning) != time { return }
  @now = time
  @report(tag, :warned(@policy.warning))
}

fn Kernel.end_booking(edit self, tag: Tag, time: Duration) {
  if @bookings.get(tag)?.when_left(0s) != time { return }
  @now = time
  @report(tag, :time_up)
  @close_session(tag)
}
