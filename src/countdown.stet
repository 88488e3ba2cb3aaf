// How long a process may stay once its visitor has logged out.
import cli

// This is 10,000 years. Durations stop growing at about 36,000, so the clock plus two Spans is
// exact.
pub const longest_span = 87_600_000h

// A length of time, or a reading of the script's clock.
pub type Span = Duration where 0s <= it <= longest_span, "must be from 0s to 10,000 years"

// The grace and the deadline are counted from the logout.
pub data Policy {
  grace: Span = 2s,      // the time that every process gets to exit
  extension: Span = 1s,  // the time that a saving process gets after each write
  deadline: Span = 10s,  // the time by which every process has been forced
  warning: Span = 5m,    // the time left when a booked visitor is warned, or 0s for no warning
} where grace <= deadline, "--grace is longer than --deadline"

Policy is cli.Cli

pub type Countdown { pub readonly deadline: Duration, pub readonly final_deadline: Duration }
  claim @deadline <= @final_deadline

pub fn Countdown.start(logout: Span, policy: Policy) -> Countdown {
  claim result.deadline - logout == policy.grace
  claim result.final_deadline - logout == policy.deadline

  Countdown { deadline: logout + policy.grace, final_deadline: logout + policy.deadline }
}

// Makes sure of one extension from now. Extensions don't add up, so a burst of writes can't bank
// time for a process to idle in later.
pub fn Countdown.extend(edit self, now: Span, extension: Span) {
  claim @final_deadline == old @final_deadline
  claim @deadline == min(max(old @deadline, now + extension), @final_deadline)

  @deadline = (now + extension).clamp(@deadline, @final_deadline)
}
