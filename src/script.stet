// Runs a script on a kernel, a line at a time.
import ./events { Refusal }
import ./kernel { Kernel }
import ./names { Names }
import ./policy { Policy }
import ./report
import ./span { Span }
import ./syntax { Mistake }

pub type Runner { kernel: Kernel, names: Names, pub readonly line_number: Int = 0 }
  // After every line of every script, no process is running past its final deadline.
  claim @kernel.is_on_schedule()
  claim @kernel.runs_nothing_late()

  // Nor is anyone waiting for a free seat, or still at one after the end of their booking.
  claim @kernel.keeps_nobody_waiting() and @kernel.lets_nobody_overstay()

pub fn Runner.new(policy: Policy) -> Runner {
  Runner { kernel: Kernel.new(policy), names: Names.new() }
}

// Runs the script's next line, and adds whatever it has to report to `out`.
pub fn Runner.run_line(edit self, line: [u8], edit out: Text) fails Mistake {
  @line_number += 1
  @run_command(syntax.words_of(line), edit out) catch Refusal(refusal) {
    report.add_refusal(edit out, @kernel.now, @line_number, refusal, @names)
  }

  @report_events(edit out)
}

// Lets the logouts and the bookings run their course, and serves the lines, once the script has
// ended.
pub fn Runner.finish(edit self, edit out: Text) {
  claim @kernel.has_nobody_leaving()

  while @kernel.next_timer() is not none { @kernel.ring_next_timer() }
  @report_events(edit out)
  for tag in @kernel.visitor_tags() { report.add_ending(edit out, tag, @kernel, @names) }
}

// Whether a seat's visitor has logged out, and it isn't ready yet.
pub fn Runner.has_unready_seat(self) -> Bool {
  @kernel.visitor_tags().any(tag => @kernel.session(tag).stage == :closing)
}

fn Runner.run_command(edit self, words: [Str], edit out: Text) {
  match words {
    [] => {}
    ["login", seat, visitor] => @kernel.login(seat, @names.id(visitor))
    ["logout", seat] => @kernel.logout(seat, none)
    ["logout", seat, visitor] => @kernel.logout(seat, @names.id(visitor))
    ["book", visitor, length, first_seat, ..] => @kernel.book(
      @names.id(visitor),
      syntax.parse_booked_length(length, next_word: first_seat),
      syntax.parse_seats(words[3..]),
    )
    ["renew", seat, length] => @kernel.renew(seat, syntax.parse_length(length), none)
    ["renew", seat, length, visitor] =>
      @kernel.renew(seat, syntax.parse_length(length), @names.id(visitor))
    ["leave", visitor] => @kernel.leave(@names.id(visitor))
    ["wait", length] => @wait_until(time_after(@kernel.now, syntax.parse_wait(length)))
    ["spawn", parent, child] => @kernel.spawn(@names.id(parent), @names.id(child))
    ["detach", process] => @kernel.detach(@names.id(process))
    ["reparent", process, parent] => @kernel.reparent(@names.id(process), @names.id(parent))
    ["trap", process] => @kernel.trap(@names.id(process))
    ["save", process, bytes] => @kernel.save(@names.id(process), syntax.parse_size(bytes))
    ["write", process, bytes] => @kernel.write(@names.id(process), syntax.parse_size(bytes))
    ["exit", process] => @kernel.exit(@names.id(process))
    ["create", process, kind, object] =>
      @kernel.create(@names.id(process), syntax.parse_kind(kind), @names.id(object))
    ["remove", process, object] => @kernel.remove(@names.id(process), @names.id(object))
    ["approve", job] => @kernel.approve(@names.id(job))
    ["print", process, job] => @kernel.print(@names.id(process), @names.id(job))
    ["pin", name] => @kernel.pin(@names.id(name))
    ["unpin", name] => @kernel.unpin(@names.id(name))
    ["show", seat] => report.add_inventory(edit out, seat, @kernel, @names)
    else => fail Mistake.bad_command
  }
}

fn Runner.wait_until(edit self, end: Span) {
  claim @kernel.now == end

  while @kernel.next_timer() is some(at) and at <= end { @kernel.ring_next_timer() }
  @kernel.move_clock(end)
}

fn Runner.report_events(edit self, edit out: Text) {
  for event in @kernel.events { report.add_event(edit out, event, @kernel, @names) }
  @kernel.clear_events()
}

fn time_after(now: Duration, length: Duration) -> Span {
  Span.of(now + length) else fail Mistake.clock_overflow
}
