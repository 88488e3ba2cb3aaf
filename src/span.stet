// How far the script's clock reaches, which is also the longest time that an option can give.

// This is 10,000 years. Durations stop growing at about 36,000, so the clock plus two Spans is
// exact.
pub const longest_span = 87_600_000h

// A length of time, or a reading of the script's clock.
pub type Span = Duration where 0s <= it <= longest_span, "must be from 0s to 10,000 years"
