// Runs a script on a kernel, a line at a time.
import cli
import time
import ./booking { Length }
import ./events { Kind, Refusal }
import ./kernel { Kernel }
import ./names { Names }
import ./policy { Policy }
import ./report
import ./span { Span }

// A line that makes no sense, which ends the run. A Refusal is only reported.
pub table Mistake | message: Str {
  not_text        | "the line isn't printable UTF-8"
  bad_ending      | "a line has to end with LF or CR LF"
  bad_command     | "unknown command, or the wrong number of words after it"
  bad_kind        | "expected shm, sem, msgq, key, tmp or job"
  bad_time        | "expected a length of time, such as 250ms, 1.5s or 10m"
  bad_length      | "expected a length of time, from 1s to 24h"
  split_time      | "write the time without a space, such as 1h30m"
  comma_in_seat   | "separate the seats with spaces, not commas"
  bad_size        | "expected a number of bytes, from 0 to 2^56"
  clock_overflow  | "the clock can't pass 10,000 years"
}

// An editor may show what follows one of these as a new line, so a comment mustn't swallow it.
const other_line_endings: List<Text> = ["\r", "\u{b}", "\u{c}", "\u{85}", "\u{2028}", "\u{2029}"]

pub type Runner { kernel: Kernel, names: Names, pub readonly line_number: Int = 0 }
  // After every line of every script, no process is running past its final deadline.
  claim @kernel.is_on_schedule()
  claim @kernel.runs_nothing_late()

  // Nor is anyone waiting for a free seat, or still at one after the end of their booking.
  claim @kernel.keeps_nobody_waiting() and @kernel.lets_nobody_overstay()

pub fn Runner.new(policy: Policy) -> Runner {
  Runner { kernel: Kernel.new(policy), names: Names.new() }
}

// Runs the script's next line, and adds whatever it has to report to `out`.
pub fn Runner.run_line(edit self, line: [u8], edit out: Text) fails Mistake {
  @line_number += 1
  @run_command(words_of(line), edit out) catch Refusal(refusal) {
    report.add_refusal(edit out, @kernel.now, @line_number, refusal, @names)
  }

  @report_events(edit out)
}

// Lets the logouts and the bookings run their course, and serves the lines, once the script has
// ended.
pub fn Runner.finish(edit self, edit out: Text) {
  claim @kernel.has_nobody_leaving()

  while @kernel.next_timer() is not none { @kernel.ring_next_timer() }
  @report_events(edit out)
  for tag in @kernel.visitor_tags() { report.add_ending(edit out, tag, @kernel, @names) }
}

// Whether a seat's visitor has logged out, and it isn't ready yet.
pub fn Runner.has_unready_seat(self) -> Bool {
  @kernel.visitor_tags().any(tag => @kernel.session(tag).stage == :closing)
}

fn Runner.run_command(edit self, words: [Str], edit out: Text) {
  match words {
    [] => {}
    ["login", seat, visitor] => @kernel.login(seat, @names.id(visitor))
    ["logout", seat] => @kernel.logout(seat, none)
    ["logout", seat, visitor] => @kernel.logout(seat, @names.id(visitor))
    ["book", visitor, length, _, ..] =>
      @kernel.book(@names.id(visitor), parse_length(length), parse_seats(words[3..], after: length))
    ["renew", seat, length] => @kernel.renew(seat, parse_length(length), none)
    ["renew", seat, length, visitor] =>
      @kernel.renew(seat, parse_length(length), @names.id(visitor))
    ["leave", visitor] => @kernel.leave(@names.id(visitor))
    ["wait", length] => @wait_until(time_after(@kernel.now, length))
    ["spawn", parent, child] => @kernel.spawn(@names.id(parent), @names.id(child))
    ["detach", process] => @kernel.detach(@names.id(process))
    ["reparent", process, parent] => @kernel.reparent(@names.id(process), @names.id(parent))
    ["trap", process] => @kernel.trap(@names.id(process))
    ["save", process, bytes] => @kernel.save(@names.id(process), parse_size(bytes))
    ["write", process, bytes] => @kernel.write(@names.id(process), parse_size(bytes))
    ["exit", process] => @kernel.exit(@names.id(process))
    ["create", process, kind, object] =>
      @kernel.create(@names.id(process), parse_kind(kind), @names.id(object))
    ["remove", process, object] => @kernel.remove(@names.id(process), @names.id(object))
    ["approve", job] => @kernel.approve(@names.id(job))
    ["print", process, job] => @kernel.print(@names.id(process), @names.id(job))
    ["pin", name] => @kernel.pin(@names.id(name))
    ["unpin", name] => @kernel.unpin(@names.id(name))
    ["show", seat] => report.add_inventory(edit out, seat, @kernel, @names)
    else => fail Mistake.bad_command
  }
}

fn Runner.wait_until(edit self, end: Span) {
  claim @kernel.now == end

  while @kernel.next_timer() is some(at) and at <= end { @kernel.ring_next_timer() }
  @kernel.move_clock(end)
}

fn Runner.report_events(edit self, edit out: Text) {
  for event in @kernel.events { report.add_event(edit out, event, @kernel, @names) }
  @kernel.clear_events()
}

fn words_of(line: [u8]) -> List<Str> {
  (command, after_hash) = cut_comment(line)
  if after_hash is some(comment) and other_line_endings.any(ending => comment.contains(ending)) {
    fail Mistake.bad_ending
  }

  // Names are printed in the report, so one that could control a terminal is a mistake.
  text = command.utf8() else fail Mistake.not_text
  for character in text.chars {
    if character != '\t' and character.is_unsafe_to_print() { fail Mistake.not_text }
  }

  text.words().list()
}

// A `#` only starts a comment where a word could start. Anywhere else it's part of its word.
fn cut_comment(line: [u8]) -> ([u8], [u8]?) {
  for at, byte in line {
    if byte == '#' and (at == 0 or line[at - 1] is ' ' | '\t') {
      return (line[..at], line[at + 1..])
    }
  }

  (line, none)
}

fn parse_kind(word: Str) -> Kind { Kind.from_name(word) else fail Mistake.bad_kind }

fn parse_size(word: Str) -> Size {
  number = word.parse_digits(10) else fail Mistake.bad_size
  Size.of(number) else fail Mistake.bad_size
}

fn parse_length(word: Str) -> Length {
  length = time.parse_duration(word) else fail Mistake.bad_length
  Length.of(length) else fail Mistake.bad_length
}

// Any word names a seat, unless it looks like the rest of the booking's time, or like a list.
fn parse_seats(words: [Str], after: Str) -> [Str] {
  if is_option_time("{after} {words[0]}") { fail Mistake.split_time }
  if words.any(word => word.has(',')) { fail Mistake.comma_in_seat }
  words
}

data TimeOption { time: Duration }

TimeOption is cli.Cli

// An option reads what `parse_duration` does, apart from a time that's finer than a microsecond. So
// it has the last word, but it's too slow to ask about every booking.
fn is_option_time(text: Str) -> Bool {
  if time.parse_duration(text) is none { return false }
  _ = cli.parse<TimeOption>("clearseat", ["--time", text]) catch _ { return false }
  true
}

fn time_after(now: Duration, word: Str) -> Span {
  length = time.parse_duration(word) else fail Mistake.bad_time
  if length < 0s { fail Mistake.bad_time }
  Span.of(now + length) else fail Mistake.clock_overflow
}
