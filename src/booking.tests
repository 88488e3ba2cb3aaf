test "renewals add up exactly, even past the range of a Duration or an Int" {
  for end in [i128(1 << 60), i128(Int.max_value())] {
    booking = Booking { end }.renewed(24h)
    expect booking.end - end == 86_400_000_000
    expect booking.when_left(longest_span) is none
  }
}
