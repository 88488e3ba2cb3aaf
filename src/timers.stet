// The clock, and what's due on it.
//
// A wait is a series of calls: one for each timer on the way, and then one that moves the clock. So
// each call deals with one session, and finishes with it before the next is looked at.
part of kernel

type Timer { at: Duration, tag: Tag }

fn rings_first(a: Timer, b: Timer) -> Bool { (a.at, u32(a.tag)) < (b.at, u32(b.tag)) }

pub fn Kernel.next_timer(self) -> Duration? {
  claim every timer in @timers.items() { result is some(at) and at <= timer.at }

  @timers.peek()?.at
}

// A timer may ring early, if the process that it was set for has gone or got more time. Then it's
// just set again, and the clock stays as it was.
pub fn Kernel.ring_next_timer(edit self) {
  proved require @is_watchful()
  claim (old self).next_timer() is some(at) and @now <= at
  claim spares_all_but_overdue(old self, self)

  Timer { at, tag } = @timers.pop(rings_first) else panic("only a timer that's set can ring")
  @enforce_deadlines(tag, at)
}

pub fn Kernel.move_clock(edit self, time: Span) {
  proved require @is_watchful() and every timer in @timers.items() { timer.at > time }
  require time >= @now
  claim identical(self, Kernel { ..old self, now: time }) and @is_on_schedule()

  @now = time
}
