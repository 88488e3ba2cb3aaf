// How long a booked visitor may stay.
import ./span { longest_span }

// The time that one `book` or `renew` can ask for.
pub type Length = Duration where 1s <= it <= 24h

// The end is a reading of the clock in microseconds. Enough renewals take it past the range of a
// Duration, which would silently stop growing.
pub type Booking { pub readonly end: i128 }

pub fn Booking.start(now: Duration, length: Length) -> Booking {
  claim result.end == now.micros() + length.micros()

  Booking { end: i128(now.micros()) + length.micros() }
}

pub fn Booking.renewed(self, length: Length) -> Booking {
  claim result.end == @end + length.micros()

  Booking { end: @end + length.micros() }
}

pub fn Booking.left_at(self, now: Duration) -> Duration { Int(@end - now.micros()) * 1us }

// Returns the time at which this much is left, or none if that's past the clock's 10,000 years.
pub fn Booking.when_left(self, left: Duration) -> Duration? {
  micros = @end - left.micros()
  if micros > longest_span.micros() { none } else { Int(micros) * 1us }
}
