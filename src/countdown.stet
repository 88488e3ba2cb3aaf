// How long a process may stay once its visitor has logged out.
import ./policy { Policy }
import ./span { Span }

pub type Countdown { pub readonly deadline: Duration, pub readonly final_deadline: Duration }
  claim @deadline <= @final_deadline

pub fn Countdown.start(logout: Span, policy: Policy) -> Countdown {
  claim result.deadline - logout == policy.grace
  claim result.final_deadline - logout == policy.deadline

  Countdown { deadline: logout + policy.grace, final_deadline: logout + policy.deadline }
}

// Makes sure of one extension from now. Extensions don't add up, so a burst of writes can't bank
// time for a process to idle in later.
pub fn Countdown.extend(edit self, now: Span, extension: Span) {
  claim @final_deadline == old @final_deadline
  claim @deadline == min(max(old @deadline, now + extension), @final_deadline)

  @deadline = (now + extension).clamp(@deadline, @final_deadline)
}
