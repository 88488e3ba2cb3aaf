// Reads a line of a script: its words, and the kinds, sizes, times and seats that they stand for.
import cli
import time
import ./booking { Length }
import ./events { Kind }

// A line that makes no sense, which ends the run. A Refusal is only reported.
pub table Mistake | message: Str {
  not_text        | "the line isn't printable UTF-8"
  bad_ending      | "a line has to end with LF or CR LF"
  bad_command     | "unknown command, or the wrong number of words after it"
  bad_kind        | "expected shm, sem, msgq, key, tmp or job"
  bad_time        | "expected a length of time, such as 250ms, 1.5s or 10m"
  bad_length      | "expected a length of time, from 1s to 24h"
  split_time      | "write the time without a space, such as 1h30m"
  comma_in_seat   | "separate the seats with spaces, not commas"
  bad_size        | "expected a number of bytes, from 0 to 2^56"
  clock_overflow  | "the clock can't pass 10,000 years"
}

// An editor may show what follows one of these as a new line, so a comment mustn't swallow it.
const other_line_endings: List<Text> = ["\r", "\u{b}", "\u{c}", "\u{85}", "\u{2028}", "\u{2029}"]

// Returns the words of a line, without its comment.
pub fn words_of(line: [u8]) -> List<Str> {
  (command, after_hash) = cut_comment(line)
  if after_hash is some(comment) and other_line_endings.any(ending => comment.contains(ending)) {
    fail Mistake.bad_ending
  }

  // Names are printed in the report, so one that could control a terminal is a mistake.
  text = command.utf8() else fail Mistake.not_text
  for character in text.chars {
    if character != '\t' and character.is_unsafe_to_print() { fail Mistake.not_text }
  }

  text.words().list()
}

// A `#` only starts a comment where a word could start. Anywhere else it's part of its word.
fn cut_comment(line: [u8]) -> ([u8], [u8]?) {
  for at, byte in line {
    if byte == '#' and (at == 0 or line[at - 1] is ' ' | '\t') {
      return (line[..at], line[at + 1..])
    }
  }

  (line, none)
}

pub fn parse_kind(word: Str) -> Kind { Kind.from_name(word) else fail Mistake.bad_kind }

pub fn parse_size(word: Str) -> Size {
  number = word.parse_digits(10) else fail Mistake.bad_size
  Size.of(number) else fail Mistake.bad_size
}

pub fn parse_wait(word: Str) -> Duration {
  length = time.parse_duration(word) else fail Mistake.bad_time
  if length < 0s { fail Mistake.bad_time }
  length
}

pub fn parse_length(word: Str) -> Length {
  length = time.parse_duration(word) else fail Mistake.bad_length
  Length.of(length) else fail Mistake.bad_length
}

// A booking's seats follow its time, so in `1h 30m east` the `30m` would pass for a seat.
pub fn parse_booked_length(word: Str, next_word: Str) -> Length {
  length = parse_length(word)
  if is_one_time("{word} {next_word}") { fail Mistake.split_time }
  length
}

// Any word names a seat, unless it looks like a list of them.
pub fn parse_seats(words: [Str]) -> [Str] {
  if words.any(word => word.has(',')) { fail Mistake.comma_in_seat }
  words
}

// Words count as one time if an option such as `--warning` would read them as one. That's almost
// what `parse_duration` reads, but an option refuses a time that's finer than a microsecond, which
// `parse_duration` rounds. Asking the command-line parser about every booking would make a script
// of them three times as slow, so `parse_duration` rules out the ordinary seats first.
fn is_one_time(text: Str) -> Bool {
  time.parse_duration(text) is not none and option_would_read(text)
}

// The command-line parser only reads whole command lines, so we make one up that has a single
// option. A copy of its rules could drift away from what the real options accept.
fn option_would_read(text: Str) -> Bool {
  _ = cli.parse<TimeOption>("clearseat", ["--time", text]) catch _ { return false }
  true
}

data TimeOption { time: Duration }

TimeOption is cli.Cli
