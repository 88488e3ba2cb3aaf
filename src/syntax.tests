// How a script's lines are read, and that a name is read whole (rule 11 in NOTES.md).
import random
import ./policy { Policy }
import ./tests/reports { run }

test "a line that makes no sense is a mistake" {
  expect run(each("fly", "login east", "exit a b")) fails Mistake.bad_command
  expect run(each("print init", "print init a b")) fails Mistake.bad_command
  expect run(each("logout east ann bob", "renew east 1m ann bob")) fails Mistake.bad_command
  expect run("create init socket s") fails Mistake.bad_kind
  expect run("login east \u{1b}[2J") fails Mistake.not_text
  expect run(each("wait 5", "wait -1s", "wait soon")) fails Mistake.bad_time
  expect run("wait 10000y\nwait 1us") fails Mistake.clock_overflow
  expect run(
    "save init {each("-1", "1k", "72057594037927937", "9".repeat(30))}"
  ) fails Mistake.bad_size
  expect words_of([0xff]) fails Mistake.not_text
}

test "names are told apart exactly, and printed as they were written" {
  (one, other) = each(
    ("east", "East"),
    ("caf\u{e9}", "cafe\u{301}"),
    ("{"x".repeat(300)}1", "{"x".repeat(300)}2"),
  )
  expect run("login {one} {one}\n\t login\t{other}  {other}\t\nlogout {one}").lines()[..4] == [
    "[    0.000000] {one}: session 1 began with {one}",
    "[    0.000000] {other}: session 2 began with {other}",
    "[    0.000000] {one}: logged out, so every process is asked to exit",
    "[    0.000000] {one}: {one} exited",
  ]
}

// All of printable ASCII but the space, and some characters that look like a gap or like nothing.
fn name_characters() -> List<Char> {
  List.filled_by(94, at => Char(u8('!' + at))) + "\u{a0}\u{301}\u{200b}\u{3000}\u{feff}".char_list()
}

fn random_text(edit rng: random.Rng, characters: [Char]) -> Text {
  List.filled_by(1 + rng.below(4), _ => "{characters[rng.below(characters.size)]}").join("")
}

test "a line reads back as the words that were written, without its comment" (seed: u64) {
  var rng = random.new(seed)
  (letters, blanks) = (name_characters(), [' ', '\t'])
  for _ in 0..200 {
    words = List
      .filled_by(rng.below(5), _ => random_text(edit rng, letters))
      .filter(word => not word.starts_with("#"))
    var line = if rng.below(2) == 0 { random_text(edit rng, blanks) } else { "" }
    for word in words { line.add(word + random_text(edit rng, blanks)) }
    comment = "#{random_text(edit rng, letters)} {random_text(edit rng, letters)}"
    for whole in [line.trim_end(), line, line + comment] {
      expect words_of(whole).join("\n") == words.join("\n")
    }
  }
}

test "names that differ by any one character are different seats, visitors and jobs" {
  character = each(name_characters())
  name = each("pc{character}", "pc{character}2", "p{character}c")
  script = "login pc pc\nlogin {name} {name}\nlogout pc {name}"
  expect run(script).lines()[1..3] == [
    "[    0.000000] {name}: session 2 began with {name}",
    "[    0.000000] line 3: refused: {name} isn't the visitor at that seat",
  ]

  expect run("create init job pc\napprove {name}").ends_with("there's no object named {name}")
}

test "a # inside a word is part of it" {
  script = """
    # Two seats.
    book ann 1m pc#1 #pc#3
    book bob 1m pc#2\t# The other one.
    create ann job essay
    create ann job essay#2
    approve essay#2
    print ann essay#2
    logout pc#1
    """
  expect run(script, Policy { warning: 0s }) == """
    [    0.000000] pc#1: session 1 began with ann
    [    0.000000] pc#1: booked until 60.000000
    [    0.000000] pc#2: session 2 began with bob
    [    0.000000] pc#2: booked until 60.000000
    [    0.000000] pc#1: print job essay#2 was sent to the system
    [    0.000000] pc#1: logged out, so every process is asked to exit
    [    0.000000] pc#1: ann exited
    [    0.000000] pc#1: lingered: print job essay, destroyed
    [    0.000000] pc#1: ready 0s after logout: 1 exited, 0 forced, 1 destroyed, 0 transferred
    [   60.000000] pc#2: time is up
    [   60.000000] pc#2: logged out, so every process is asked to exit
    [   60.000000] pc#2: bob exited
    [   60.000000] pc#2: ready 0s after logout: 1 exited, 0 forced, 0 destroyed, 0 transferred
    """
}

test "a comment needn't be printable, or UTF-8" {
  expect words_of(concat(["show east # caf", [0xe9, 0x85], "\u{200f}\t#"])) == ["show", "east"]
}

test "a wait is rounded down to the microsecond" {
  expect run("wait 1999ns\nwait 999ns\nshow east") == "[    0.000001] east: owns nothing"
}

test "in each part of a time, digits finer than a nanosecond are dropped first" {
  expect run("wait 56.999999us0.6ns\nshow east") == "[    0.000056] east: owns nothing"
  expect run("wait 56.999999us1ns\nshow east") == "[    0.000057] east: owns nothing"
}

test "only a booking's seats are checked for commas, and only its first for being a time" {
  expect run("book a,b 1h east 30m # west, north").contains("east: session 1 began with a,b")
  expect run("login east, ann\nlogout east,").contains("east,: ready")
  expect run("book 30m 1h east\nrenew east 1h 30m").contains("booked until 7200.000000")
  expect run("book ann 1h east\nrenew east 1h 30m").contains("30m isn't the visitor at that seat")
}
