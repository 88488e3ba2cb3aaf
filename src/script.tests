import random
import ./events { Item }
import ./registry { Tag }
import ./tests/random_days { Day, short_limits }
import ./tests/reports { ReportLine, read_report, run }

test "a line that makes no sense is a mistake" {
  expect run(each("fly", "login east", "exit a b")) fails Mistake.bad_command
  expect run(each("print init", "print init a b")) fails Mistake.bad_command
  expect run(each("logout east ann bob", "renew east 1m ann bob")) fails Mistake.bad_command
  expect run("create init socket s") fails Mistake.bad_kind
  expect run("login east \u{1b}[2J") fails Mistake.not_text
  expect run(each("wait 5", "wait -1s", "wait soon")) fails Mistake.bad_time
  expect run("wait 10000y\nwait 1us") fails Mistake.clock_overflow
  expect run(
    "save init {each("-1", "1k", "72057594037927937", "9".repeat(30))}"
  ) fails Mistake.bad_size
  expect words_of([0xff]) fails Mistake.not_text
}

test "names are told apart exactly, and printed as they were written" {
  (one, other) = each(
    ("east", "East"),
    ("caf\u{e9}", "cafe\u{301}"),
    ("{"x".repeat(300)}1", "{"x".repeat(300)}2"),
  )
  expect run("login {one} {one}\n\t login\t{other}  {other}\t\nlogout {one}").lines()[..4] == [
    "[    0.000000] {one}: session 1 began with {one}",
    "[    0.000000] {other}: session 2 began with {other}",
    "[    0.000000] {one}: logged out, so every process is asked to exit",
    "[    0.000000] {one}: {one} exited",
  ]
}

// All of printable ASCII but the space, and some characters that look like a gap or like nothing.
fn name_characters() -> List<Char> {
  List.filled_by(94, at => Char(u8('!' + at))) + "\u{a0}\u{301}\u{200b}\u{3000}\u{feff}".char_list()
}

fn random_text(edit rng: random.Rng, characters: [Char]) -> Text {
  List.filled_by(1 + rng.below(4), _ => "{characters[rng.below(characters.size)]}").join("")
}

test "a line reads back as the words that were written, without its comment" (seed: u64) {
  var rng = random.new(seed)
  (letters, blanks) = (name_characters(), [' ', '\t'])
  for _ in 0..200 {
    words = List
      .filled_by(rng.below(5), _ => random_text(edit rng, letters))
      .filter(word => not word.starts_with("#"))
    var line = if rng.below(2) == 0 { random_text(edit rng, blanks) } else { "" }
    for word in words { line.add(word + random_text(edit rng, blanks)) }
    comment = "#{random_text(edit rng, letters)} {random_text(edit rng, letters)}"
    for whole in [line.trim_end(), line, line + comment] {
      expect words_of(whole).join("\n") == words.join("\n")
    }
  }
}

test "names that differ by any one character are different seats, visitors and jobs" {
  character = each(name_characters())
  name = each("pc{character}", "pc{character}2", "p{character}c")
  script = "login pc pc\nlogin {name} {name}\nlogout pc {name}"
  expect run(script).lines()[1..3] == [
    "[    0.000000] {name}: session 2 began with {name}",
    "[    0.000000] line 3: refused: {name} isn't the visitor at that seat",
  ]

  expect run("create init job pc\napprove {name}").ends_with("there's no object named {name}")
}

test "a # inside a word is part of it" {
  script = """
    # Two seats.
    book ann 1m pc#1 #pc#3
    book bob 1m pc#2\t# The other one.
    create ann job essay
    create ann job essay#2
    approve essay#2
    print ann essay#2
    logout pc#1
    """
  expect run(script, Policy { warning: 0s }) == """
    [    0.000000] pc#1: session 1 began with ann
    [    0.000000] pc#1: booked until 60.000000
    [    0.000000] pc#2: session 2 began with bob
    [    0.000000] pc#2: booked until 60.000000
    [    0.000000] pc#1: print job essay#2 was sent to the system
    [    0.000000] pc#1: logged out, so every process is asked to exit
    [    0.000000] pc#1: ann exited
    [    0.000000] pc#1: lingered: print job essay, destroyed
    [    0.000000] pc#1: ready 0s after logout: 1 exited, 0 forced, 1 destroyed, 0 transferred
    [   60.000000] pc#2: time is up
    [   60.000000] pc#2: logged out, so every process is asked to exit
    [   60.000000] pc#2: bob exited
    [   60.000000] pc#2: ready 0s after logout: 1 exited, 0 forced, 0 destroyed, 0 transferred
    """
}

test "a comment needn't be printable, or UTF-8" {
  expect words_of(concat(["show east # caf", [0xe9, 0x85], "\u{200f}\t#"])) == ["show", "east"]
}

test "a wait is rounded down to the microsecond" {
  expect run("wait 1999ns\nwait 999ns\nshow east") == "[    0.000001] east: owns nothing"
}

test "in each part of a time, digits finer than a nanosecond are dropped first" {
  expect run("wait 56.999999us0.6ns\nshow east") == "[    0.000056] east: owns nothing"
  expect run("wait 56.999999us1ns\nshow east") == "[    0.000057] east: owns nothing"
}

test "a booking takes the first free seat, and ends as a logout does" {
  script = """
    login east staff
    book ann 1m east west north
    trap ann
    wait 59999999us
    spawn ann editor
    wait 1us
    spawn ann late
    """
  expect run(script) == """
    [    0.000000] east: session 1 began with staff
    [    0.000000] west: session 2 began with ann
    [    0.000000] west: booked until 60.000000
    [    0.000000] west: warning: 60s left
    [   60.000000] west: time is up
    [   60.000000] west: logged out, so every process is asked to exit
    [   60.000000] west: editor exited
    [   60.000000] line 7: refused: ann can't start a process after logout
    [   62.000000] west: lingered: process ann (child of init), forced to exit
    [   62.000000] west: ready 2s after logout: 1 exited, 1 forced, 0 destroyed, 0 transferred
    [   62.000000] east: still in use
    """
}

test "a logout ends a booking, whose timers then neither end the next session nor move the clock" {
  expect run("book ann 1h east\nwait 1m\nlogout east\nlogin east staff") == """
    [    0.000000] east: session 1 began with ann
    [    0.000000] east: booked until 3600.000000
    [   60.000000] east: logged out, so every process is asked to exit
    [   60.000000] east: ann exited
    [   60.000000] east: ready 0s after logout: 1 exited, 0 forced, 0 destroyed, 0 transferred
    [   60.000000] east: session 2 began with staff
    [   60.000000] east: still in use
    """
}

test "a booking is for 1s to 24h, at one seat or more" {
  expect run("book ann 1s east").contains("booked until 1.000000")
  expect run("book ann 24h east").contains("booked until 86400.000000")
  expect run("book ann 1h") fails Mistake.bad_command

  // A mistake comes before a refusal.
  length = each("999999us", "24h1us", "0s", "-1m", "5", "soon", "99999y")
  expect run("book init {length} system") fails Mistake.bad_length
  expect run("renew system {length}") fails Mistake.bad_length
  expect run("renew system {length} init") fails Mistake.bad_length
}

test "only a booking's seats are checked for commas, and only its first for being a time" {
  expect run("book a,b 1h east 30m # west, north").contains("east: session 1 began with a,b")
  expect run("login east, ann\nlogout east,").contains("east,: ready")
  expect run("book 30m 1h east\nrenew east 1h 30m").contains("booked until 7200.000000")
  expect run("book ann 1h east\nrenew east 1h 30m").contains("30m isn't the visitor at that seat")
}

fn warnings(script: Str, warning: Span = 5m) -> List<Text> {
  lines = run(script, Policy { warning }).lines().map(line => copy line)
  lines.filter(line => line.contains("warning"))
}

test "the warning comes before the end, or at once if no more than that is left" {
  expect warnings("book ann 1h east") == ["[ 3300.000000] east: warning: 300s left"]
  expect warnings("book ann 5m1us east") == ["[    0.000001] east: warning: 300s left"]
  expect warnings("book ann 5m east") == ["[    0.000000] east: warning: 300s left"]
  expect warnings("book ann 1.5s east", 87_600_000h) == ["[    0.000000] east: warning: 1.5s left"]
  expect warnings("book ann 1s east", 0s) == []
}

test "a warning comes before a logout at the same instant, and never after one" {
  expect warnings("book ann 1h east\nwait 55m\nlogout east").size == 1
  expect warnings("book ann 1h east\nwait 54m\nlogout east") == []
}

test "a warning or an end that's past the clock's 10,000 years never comes" {
  late = "wait 87599999h\nbook ann"
  expect run("{late} 1h east").contains("[315360000000.000000] east: time is up")
  expect run("{late} 1h5m east").lines()[1..] == [
    "[315359996400.000000] east: booked until 315360000300.000000",
    "[315360000000.000000] east: warning: 300s left",
    "[315360000000.000000] east: still in use",
  ]

  expect run("{late} 1h1us east", Policy { warning: 0s }).lines()[1..] == [
    "[315359996400.000000] east: booked until 315360000000.000001",
    "[315359996400.000000] east: still in use",
  ]

  expect warnings("{late} 1h5m1us east") == []
}

test "a waiting visitor gets the seat as soon as it's ready, and their time starts then" {
  script = """
    book ann 30m east
    spawn ann editor
    save editor 3000
    create editor job essay
    approve essay
    wait 10m
    book bob 1h east
    wait 20m
    login east pushy
    wait 1.5s
    write editor 1000
    wait 800ms
    write editor 2000
    """
  expect run(script) == """
    [    0.000000] east: session 1 began with ann
    [    0.000000] east: booked until 1800.000000
    [  600.000000] east: bob is number 1 in line
    [ 1500.000000] east: warning: 300s left
    [ 1800.000000] east: time is up
    [ 1800.000000] east: logged out, so every process is asked to exit
    [ 1800.000000] east: ann exited
    [ 1800.000000] line 9: refused: the seat isn't ready
    [ 1801.500000] east: editor is saving, and has until 1802.500000
    [ 1802.300000] east: editor exited
    [ 1802.300000] east: approved print job essay went to the system
    [ 1802.300000] east: ready 2.3s after logout: 2 exited, 0 forced, 0 destroyed, 1 transferred
    [ 1802.300000] east: session 2 began with bob, after waiting 1202.3s
    [ 1802.300000] east: booked until 5402.300000
    [ 5102.300000] east: warning: 300s left
    [ 5402.300000] east: time is up
    [ 5402.300000] east: logged out, so every process is asked to exit
    [ 5402.300000] east: bob exited
    [ 5402.300000] east: ready 0s after logout: 1 exited, 0 forced, 0 destroyed, 0 transferred
    """
}

test "a visitor waits in several lines, and leaves them all for the first seat that's ready" {
  script = """
    book ann 20m west east
    book bob 10m west east
    book cy 10m west
    book di 30m east west east
    book ed 5m west east
    show west
    """
  expect run(script, Policy { warning: 0s }) == """
    [    0.000000] west: session 1 began with ann
    [    0.000000] west: booked until 1200.000000
    [    0.000000] east: session 2 began with bob
    [    0.000000] east: booked until 600.000000
    [    0.000000] west: cy is number 1 in line
    [    0.000000] east: di is number 1 in line
    [    0.000000] west: di is number 2 in line
    [    0.000000] west: ed is number 3 in line
    [    0.000000] east: ed is number 2 in line
    [    0.000000] west: owns process ann (child of init)
    [    0.000000] west: cy is number 1 in line
    [    0.000000] west: di is number 2 in line
    [    0.000000] west: ed is number 3 in line
    [  600.000000] east: time is up
    [  600.000000] east: logged out, so every process is asked to exit
    [  600.000000] east: bob exited
    [  600.000000] east: ready 0s after logout: 1 exited, 0 forced, 0 destroyed, 0 transferred
    [  600.000000] east: session 3 began with di, after waiting 600s
    [  600.000000] east: booked until 2400.000000
    [ 1200.000000] west: time is up
    [ 1200.000000] west: logged out, so every process is asked to exit
    [ 1200.000000] west: ann exited
    [ 1200.000000] west: ready 0s after logout: 1 exited, 0 forced, 0 destroyed, 0 transferred
    [ 1200.000000] west: session 4 began with cy, after waiting 1200s
    [ 1200.000000] west: booked until 1800.000000
    [ 1800.000000] west: time is up
    [ 1800.000000] west: logged out, so every process is asked to exit
    [ 1800.000000] west: cy exited
    [ 1800.000000] west: ready 0s after logout: 1 exited, 0 forced, 0 destroyed, 0 transferred
    [ 1800.000000] west: session 5 began with ed, after waiting 1800s
    [ 1800.000000] west: booked until 2100.000000
    [ 2100.000000] west: time is up
    [ 2100.000000] west: logged out, so every process is asked to exit
    [ 2100.000000] west: ed exited
    [ 2100.000000] west: ready 0s after logout: 1 exited, 0 forced, 0 destroyed, 0 transferred
    [ 2400.000000] east: time is up
    [ 2400.000000] east: logged out, so every process is asked to exit
    [ 2400.000000] east: di exited
    [ 2400.000000] east: ready 0s after logout: 1 exited, 0 forced, 0 destroyed, 0 transferred
    """
}

test "sessions that are due at one instant are each finished, and handed over, in turn" {
  script = """
    book ann 1m west
    book bob 58s east
    trap bob
    book cy 20s east west
    book di 20s east west
    wait 1m
    trap ann
    """
  expect run(script, Policy { warning: 10s }) == """
    [    0.000000] west: session 1 began with ann
    [    0.000000] west: booked until 60.000000
    [    0.000000] east: session 2 began with bob
    [    0.000000] east: booked until 58.000000
    [    0.000000] east: cy is number 1 in line
    [    0.000000] west: cy is number 1 in line
    [    0.000000] east: di is number 2 in line
    [    0.000000] west: di is number 2 in line
    [   48.000000] east: warning: 10s left
    [   50.000000] west: warning: 10s left
    [   58.000000] east: time is up
    [   58.000000] east: logged out, so every process is asked to exit
    [   60.000000] west: time is up
    [   60.000000] west: logged out, so every process is asked to exit
    [   60.000000] west: ann exited
    [   60.000000] west: ready 0s after logout: 1 exited, 0 forced, 0 destroyed, 0 transferred
    [   60.000000] west: session 3 began with cy, after waiting 60s
    [   60.000000] west: booked until 80.000000
    [   60.000000] east: lingered: process bob (child of init), forced to exit
    [   60.000000] east: ready 2s after logout: 0 exited, 1 forced, 0 destroyed, 0 transferred
    [   60.000000] east: session 4 began with di, after waiting 60s
    [   60.000000] east: booked until 80.000000
    [   60.000000] line 7: refused: no process named ann is running
    [   70.000000] west: warning: 10s left
    [   70.000000] east: warning: 10s left
    [   80.000000] west: time is up
    [   80.000000] west: logged out, so every process is asked to exit
    [   80.000000] west: cy exited
    [   80.000000] west: ready 0s after logout: 1 exited, 0 forced, 0 destroyed, 0 transferred
    [   80.000000] east: time is up
    [   80.000000] east: logged out, so every process is asked to exit
    [   80.000000] east: di exited
    [   80.000000] east: ready 0s after logout: 1 exited, 0 forced, 0 destroyed, 0 transferred
    """
}

test "whatever makes a seat ready also hands it over" {
  (hold, release) = each(
    ("", ""),
    ("trap ann", "exit ann"),
    ("save ann 1", "write ann 1"),
    ("pin ann", "unpin ann"),
    ("trap ann", "wait 2s"),
  )
  script = "login east ann\nbook bob 1h east\n{hold}\nlogout east\n{release}\nlogin east pushy"
  lines = read_report(run(script)).map(line => line.without_time())
  ready = lines.find_where(line => line.starts_with("east: ready")) else panic("it's never ready")
  expect lines[ready + 1].starts_with("east: session 2 began with bob, after waiting ")
  expect lines[ready + 3] == "line 6: refused: the seat is in use"
}

test "an earlier session's timers don't give away a seat that's in use" {
  script = "book ann 1h east\ntrap ann\nlogout east\nexit ann\nlogin east staff\nbook bob 1h east"
  expect run(script).lines().last_items(3) == [
    "[    0.000000] east: bob is number 1 in line",
    "[    0.000000] east: still in use",
    "[    0.000000] east: bob is number 1 in line",
  ]
}

test "a seat that's ready past the clock's 10,000 years is still handed over, for good" {
  script = "wait 10000y\nlogin east ann\ntrap ann\nlogout east\nbook bob"
  expect run("{script} 1m east").lines().last_items(4) == [
    "[315360000002.000000] east: session 2 began with bob, after waiting 2s",
    "[315360000002.000000] east: booked until 315360000062.000000",
    "[315360000002.000000] east: warning: 60s left",
    "[315360000002.000000] east: still in use",
  ]

  expect warnings("{script} 5m east") == []
}

test "a renewal moves the end and its warning, unless someone is waiting" {
  script = """
    book ann 10m east
    wait 9.5m
    renew east 10s
    renew east 5m
    book bob 30s east
    renew east 5m
    leave bob
    leave bob
    book cy 45s east
    wait 30s
    logout east
    """
  expect run(script, Policy { warning: 1m }) == """
    [    0.000000] east: session 1 began with ann
    [    0.000000] east: booked until 600.000000
    [  540.000000] east: warning: 60s left
    [  570.000000] east: booked until 610.000000
    [  570.000000] east: warning: 40s left
    [  570.000000] east: booked until 910.000000
    [  570.000000] east: bob is number 1 in line
    [  570.000000] line 6: refused: someone is waiting for that seat
    [  570.000000] line 8: refused: nobody named bob is waiting
    [  570.000000] east: cy is number 1 in line
    [  600.000000] east: logged out, so every process is asked to exit
    [  600.000000] east: ann exited
    [  600.000000] east: ready 0s after logout: 1 exited, 0 forced, 0 destroyed, 0 transferred
    [  600.000000] east: session 2 began with cy, after waiting 30s
    [  600.000000] east: booked until 645.000000
    [  600.000000] east: warning: 45s left
    [  645.000000] east: time is up
    [  645.000000] east: logged out, so every process is asked to exit
    [  645.000000] east: cy exited
    [  645.000000] east: ready 0s after logout: 1 exited, 0 forced, 0 destroyed, 0 transferred
    """
}

test "a pinned seat keeps its line waiting, and lists it at the end" {
  script = """
    book ann 1m east
    book bob 1m west
    create ann shm frame
    pin frame
    book cy 2m east west
    book di 1m east
    wait 1m
    renew east 1m
    wait 30s
    unpin frame
    create di shm tape
    pin tape
    book ed 1m east
    """
  expect run(script, Policy { warning: 0s }) == """
    [    0.000000] east: session 1 began with ann
    [    0.000000] east: booked until 60.000000
    [    0.000000] west: session 2 began with bob
    [    0.000000] west: booked until 60.000000
    [    0.000000] east: cy is number 1 in line
    [    0.000000] west: cy is number 1 in line
    [    0.000000] east: di is number 2 in line
    [   60.000000] east: time is up
    [   60.000000] east: logged out, so every process is asked to exit
    [   60.000000] east: ann exited
    [   60.000000] east: lingered: pinned shared memory frame, destroyed once it's unpinned
    [   60.000000] west: time is up
    [   60.000000] west: logged out, so every process is asked to exit
    [   60.000000] west: bob exited
    [   60.000000] west: ready 0s after logout: 1 exited, 0 forced, 0 destroyed, 0 transferred
    [   60.000000] west: session 3 began with cy, after waiting 60s
    [   60.000000] west: booked until 180.000000
    [   60.000000] line 8: refused: no booked session is open there
    [   90.000000] east: frame was unpinned, and is gone
    [   90.000000] east: ready 30s after logout: 1 exited, 0 forced, 1 destroyed, 0 transferred
    [   90.000000] east: session 4 began with di, after waiting 90s
    [   90.000000] east: booked until 150.000000
    [   90.000000] east: ed is number 1 in line
    [  150.000000] east: time is up
    [  150.000000] east: logged out, so every process is asked to exit
    [  150.000000] east: di exited
    [  150.000000] east: lingered: pinned shared memory tape, destroyed once it's unpinned
    [  180.000000] west: time is up
    [  180.000000] west: logged out, so every process is asked to exit
    [  180.000000] west: cy exited
    [  180.000000] west: ready 0s after logout: 1 exited, 0 forced, 0 destroyed, 0 transferred
    [  180.000000] east: never became ready, because of pinned shared memory tape
    [  180.000000] east: ed is number 1 in line
    """
}

test "a waiting visitor's name is taken but unknown, until they leave" {
  script = """
    login east staff
    book bob 1h east
    book bob 1h west
    book staff 1h west
    book staff 1h west system
    login west bob
    spawn staff bob
    trap bob
    renew east 1m
    renew west 1m
    renew system 1m
    leave staff
    book cy 1h east
    leave bob
    spawn staff bob
    show east
    """
  expect run(script) == """
    [    0.000000] east: session 1 began with staff
    [    0.000000] east: bob is number 1 in line
    [    0.000000] line 3: refused: the name bob is in use
    [    0.000000] line 4: refused: the name staff is in use
    [    0.000000] line 5: refused: the system never ends
    [    0.000000] line 6: refused: the name bob is in use
    [    0.000000] line 7: refused: the name bob is in use
    [    0.000000] line 8: refused: no process named bob is running
    [    0.000000] line 9: refused: no booked session is open there
    [    0.000000] line 10: refused: no booked session is open there
    [    0.000000] line 11: refused: no booked session is open there
    [    0.000000] line 12: refused: nobody named staff is waiting
    [    0.000000] east: cy is number 2 in line
    [    0.000000] east: owns process staff (child of init)
    [    0.000000] east: owns process bob (child of staff)
    [    0.000000] east: cy is number 1 in line
    [    0.000000] east: still in use
    [    0.000000] east: cy is number 1 in line
    """
}

test "a renewal exactly at the end is too late" {
  expect run("book ann 1m east\nwait 59999999us\nrenew east 1s").contains("until 61.000000")
  expect run("book ann 1m east\nwait 1m\nrenew east 1s")
    .ends_with("no booked session is open there")
}

test "a warning that's due at the old end is given once, and the old warning isn't" {
  expect warnings("book ann 1h east\nrenew east 5m") == ["[ 3600.000000] east: warning: 300s left"]
}

test "a late logout or renewal that names its visitor leaves the next one alone" {
  script = """
    book ann 1h east
    book bob 1h east
    wait 1h
    logout east ann
    renew east 30m ann
    renew east 10m bob
    wait 1m
    logout east bob
    """
  expect run(script, Policy { warning: 0s }) == """
    [    0.000000] east: session 1 began with ann
    [    0.000000] east: booked until 3600.000000
    [    0.000000] east: bob is number 1 in line
    [ 3600.000000] east: time is up
    [ 3600.000000] east: logged out, so every process is asked to exit
    [ 3600.000000] east: ann exited
    [ 3600.000000] east: ready 0s after logout: 1 exited, 0 forced, 0 destroyed, 0 transferred
    [ 3600.000000] east: session 2 began with bob, after waiting 3600s
    [ 3600.000000] east: booked until 7200.000000
    [ 3600.000000] line 4: refused: ann isn't the visitor at that seat
    [ 3600.000000] line 5: refused: ann isn't the visitor at that seat
    [ 3600.000000] east: booked until 7800.000000
    [ 3660.000000] east: logged out, so every process is asked to exit
    [ 3660.000000] east: bob exited
    [ 3660.000000] east: ready 0s after logout: 1 exited, 0 forced, 0 destroyed, 0 transferred
    """
}

test "the visitor is the name that the session began with, whoever has that name now" {
  script = """
    login east ann
    spawn ann editor
    exit ann
    login west bob
    spawn bob ann
    logout west ann
    logout east editor
    logout east ann
    logout east ann
    logout west
    """
  expect run(script) == """
    [    0.000000] east: session 1 began with ann
    [    0.000000] west: session 2 began with bob
    [    0.000000] line 6: refused: ann isn't the visitor at that seat
    [    0.000000] line 7: refused: editor isn't the visitor at that seat
    [    0.000000] east: logged out, so every process is asked to exit
    [    0.000000] east: editor exited
    [    0.000000] east: ready 0s after logout: 1 exited, 0 forced, 0 destroyed, 0 transferred
    [    0.000000] line 9: refused: nobody is logged in there
    [    0.000000] west: logged out, so every process is asked to exit
    [    0.000000] west: bob exited
    [    0.000000] west: ann exited
    [    0.000000] west: ready 0s after logout: 2 exited, 0 forced, 0 destroyed, 0 transferred
    """
}

test "naming the wrong visitor is refused after the other reasons, apart from a line" {
  script = """
    book ann 1m east
    book bob 1m east
    login west cy
    renew east 1m bob
    renew east 1m ann
    renew west 1m ann
    logout system ann
    logout north ann
    logout east bob
    logout east ann
    logout east ann
    """
  expect run(script, Policy { warning: 0s }) == """
    [    0.000000] east: session 1 began with ann
    [    0.000000] east: booked until 60.000000
    [    0.000000] east: bob is number 1 in line
    [    0.000000] west: session 2 began with cy
    [    0.000000] line 4: refused: bob isn't the visitor at that seat
    [    0.000000] line 5: refused: someone is waiting for that seat
    [    0.000000] line 6: refused: no booked session is open there
    [    0.000000] line 7: refused: the system never ends
    [    0.000000] line 8: refused: nobody is logged in there
    [    0.000000] line 9: refused: bob isn't the visitor at that seat
    [    0.000000] east: logged out, so every process is asked to exit
    [    0.000000] east: ann exited
    [    0.000000] east: ready 0s after logout: 1 exited, 0 forced, 0 destroyed, 0 transferred
    [    0.000000] east: session 3 began with bob, after waiting 0s
    [    0.000000] east: booked until 60.000000
    [    0.000000] line 11: refused: ann isn't the visitor at that seat
    [   60.000000] east: time is up
    [   60.000000] east: logged out, so every process is asked to exit
    [   60.000000] east: bob exited
    [   60.000000] east: ready 0s after logout: 1 exited, 0 forced, 0 destroyed, 0 transferred
    [   60.000000] west: still in use
    """
}

// What a visitor is owed, going only by the commands that were accepted.
data Ticket { name: Text, length: Duration, seats: List<Text> }
type Ledger { waiting: List<Ticket> = [], ends: Map<Text, Duration> = Map() }

// Checks one command's lines of the report against what the visitors are owed.
fn Ledger.audit(edit self, command: Str, report: Str) {
  words = command.words().list()
  length = time.parse_duration(words.get(2) else "") else 0s
  if not report.contains("refused") {
    match words {
      ["book", name, ..] =>
        @waiting.push(Ticket { name, length, seats: words[3..].map(seat => copy seat) })
      ["leave", name] => @waiting.retain(ticket => ticket.name != name)
      ["renew", seat, _, ..] => @ends[seat] += length
      ["logout", seat, ..] => _ = @ends.swap_remove(seat)
      else => {}
    }
  }

  lines = read_report(report)
  for at, line in lines {
    ReportLine { time: now, subject: seat, .. } = line
    first = copy @waiting.first_where(ticket => ticket.seats.has(seat))
    match line.words() {
      ["ready", ..] => if first is not none {
        next = lines[at + 1]
        expect next.time == now and next.subject == seat and next.new_visitor() is not none
      }
      ["session", ..] => if first is some(ticket) {
        expect line.new_visitor() == ticket.name and not @ends.has(seat)
        expect command.starts_with("book")
          or lines[at - 1].without_time().starts_with("{seat}: ready ")
        @waiting.retain(other => other.name != ticket.name)
        @ends[seat] = now + ticket.length
      } else {
        expect line.new_visitor() is some(name) and words == ["login", seat, name]
      }
      ["time", "is", "up"] => expect @ends.swap_remove(seat) == now
      ["logged", "out,", ..] => expect not @ends.has(seat)
      else => {}
    }
  }
}

// This reads the printed lines, and only uses the model to pick commands.
test "nobody is passed over, seated twice, forgotten or given the wrong time" (seed: u64) {
  var day = Day(seed, :booked, short_limits), ledger = Ledger {}
  while day.next_command() is some(command) {
    ledger.audit(command, day.run(command))
    expect ledger.ends.all((_, end) => end > day.runner.kernel.now)
  }

  ending = day.finish()
  ledger.audit("", ending)
  expect ledger.ends.is_empty()
  for ticket in ledger.waiting {
    for seat in ticket.seats { expect ending.contains("{seat}: {ticket.name} is number") }
  }
}

// A twin runs the same day with no visitor named. It gets the plain command if the report shows
// that the named visitor was the last to sit down there, and otherwise an empty line. This only
// uses the model to pick commands.
test "a logout or a renewal acts on the visitor that it names, and on nobody else" (seed: u64) {
  var day = Day(seed, :booked, short_limits), twin = Runner.new(short_limits)
  var seated = Map<Text, Text>()
  while day.next_command() is some(command) {
    plain: Text = match command.words().list() {
      ["logout", seat, name] | ["renew", seat, _, name] => if seated.get(seat) == name {
        command.trim_suffix(name)
      } else {
        ""
      }
      else => command
    }

    report = day.run(command)
    var expected = ""
    twin.run_line(plain, edit expected)
    if plain.is_empty() {
      expect report.lines() is [only] and only.contains("refused")
    } else {
      expect report == expected
    }

    for line in read_report(report) {
      if line.new_visitor() is some(name) { seated[line.subject] = name }
    }
  }

  var expected_ending = ""
  twin.finish(edit expected_ending)
  expect day.finish() == expected_ending
}

// The audits in src/tests look inside a Runner with these.
pub fn kernel_of(runner: Runner) -> read Kernel { runner.kernel }

pub fn everything_in(runner: Runner) -> List<Item> {
  (runner.kernel.visitor_tags() + [Tag(0)]).flat_map(tag => runner.kernel.inventory(tag))
}

// Returns what `show` would list under this name, at any seat.
pub fn shown(runner: Runner, name: Str) -> Item? {
  try everything_in(runner).first_where(item => runner.names.text(item.id) == name)
}

// Returns what `show` would list for the three seats and the system.
pub fn show_all(runner: Runner) -> List<ReportLine> {
  var out = ""
  for seat in ["east", "west", "north", "system"] {
    report.add_inventory(edit out, seat, runner.kernel, runner.names)
  }

  read_report(out)
}

test "no bytes make it panic, wherever they are in a command" (bytes: List<u8>) {
  var runner = Runner.new(Policy {}), report = ""
  for start in ["", "wait ", "login ", "login east ", "save init ", "write init ", "logout "] {
    runner.run_line(concat([start, bytes]), edit report) catch _ {}
  }

  runner.finish(edit report)
}
