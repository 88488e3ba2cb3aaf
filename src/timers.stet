// The clock, and what's due on it.
//
// A wait is a series of calls: one for each timer on the way, and then one that moves the clock. So
// each call deals with one session, and finishes with it before the next is looked at.
part of kernel

// A closing session has at most one timer for a deadline.
type Timer { at: Duration, tag: Tag, purpose: Purpose }
type Purpose = deadline | warning | end

fn rings_first(a: Timer, b: Timer) -> Bool { (a.at, u32(a.tag)) < (b.at, u32(b.tag)) }

pub fn Kernel.next_timer(self) -> Duration? {
  claim every timer in @timers.items() { result is some(at) and at <= timer.at }

  @timers.peek()?.at
}

// Timers are never canceled. One for a deadline may ring early, if its process has gone or got more
// time, and then it's just set again. One for a booking does nothing unless that still ends when it
// did. In both cases the clock stays as it was.
pub fn Kernel.ring_next_timer(edit self) {
  proved require @is_watchful()
  claim (old self).next_timer() is some(at) and @now <= at
  claim spares_all_but_overdue(old self, self)

  tag = @ring_first_timer()
  @hand_over(tag)
}

// Does what the first timer is for, and returns its session. The claims say what all three kinds of
// timer have in common, so that the handover is proved once and not for each of them.
fn Kernel.ring_first_timer(edit self) -> Tag {
  proved require @is_watchful()
  claim (old self).next_timer() is some(at) and @now <= at
  claim @is_enforcing() and @is_only_free_seat(result)
  claim only_closed(old self, self) and spares_all_but_overdue(old self, self)
  claim only_ends_on_time(old self, self) and keeps_bookings(old self, self)
  claim reports_all(old self, self)

  Timer { at, tag, purpose } = @timers.pop(rings_first) else panic("no timer is set")
  match purpose {
    :deadline => @enforce_deadlines(tag, at)
    :warning => @warn(tag, at)
    :end => @end_booking(tag, at)
  }

  // Only the timer that rang has gone, so each booking that's left still has the one for its end.
  prove @has_end_timers() by {
    prove every timer in (old @timers).items() {
      timer == Timer { at, tag, purpose } or @timers.items().has(timer)
    }

    prove every other: Tag {
      @end_of(other) is none or @end_of(other) == (old self).end_of(other)
    }
  }

  // The prover needs these first, to find the other claims in good time.
  prove spares_others(tag, old self, self)
  prove reports_all(old self, self)
  prove only_closed(old self, self)
  tag
}

pub fn Kernel.move_clock(edit self, time: Span) {
  proved require @is_watchful() and every timer in @timers.items() { timer.at > time }
  require time >= @now
  claim identical(self, Kernel { ..old self, now: time }) and @is_on_schedule()

  @now = time
}
