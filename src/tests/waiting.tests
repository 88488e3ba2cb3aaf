// The lines for the seats, and who gets a seat when it's ready (rule 8 in NOTES.md).
import time
import ../policy { Policy }
import ../script { kernel_of }
import ./random_days { Day, short_limits }
import ./reports { ReportLine, read_report, run, warnings }

test "a waiting visitor gets the seat as soon as it's ready, and their time starts then" {
  script = """
    book ann 30m east
    spawn ann editor
    save editor 3000
    create editor job essay
    approve essay
    wait 10m
    book bob 1h east
    wait 20m
    login east pushy
    wait 1.5s
    write editor 1000
    wait 800ms
    write editor 2000
    """
  expect run(script) == """
    [    0.000000] east: session 1 began with ann
    [    0.000000] east: booked until 1800.000000
    [  600.000000] east: bob is number 1 in line
    [ 1500.000000] east: warning: 300s left
    [ 1800.000000] east: time is up
    [ 1800.000000] east: logged out, so every process is asked to exit
    [ 1800.000000] east: ann exited
    [ 1800.000000] line 9: refused: the seat isn't ready
    [ 1801.500000] east: editor is saving, and has until 1802.500000
    [ 1802.300000] east: editor exited
    [ 1802.300000] east: approved print job essay went to the system
    [ 1802.300000] east: ready 2.3s after logout: 2 exited, 0 forced, 0 destroyed, 1 transferred
    [ 1802.300000] east: session 2 began with bob, after waiting 1202.3s
    [ 1802.300000] east: booked until 5402.300000
    [ 5102.300000] east: warning: 300s left
    [ 5402.300000] east: time is up
    [ 5402.300000] east: logged out, so every process is asked to exit
    [ 5402.300000] east: bob exited
    [ 5402.300000] east: ready 0s after logout: 1 exited, 0 forced, 0 destroyed, 0 transferred
    """
}

test "a visitor waits in several lines, and leaves them all for the first seat that's ready" {
  script = """
    book ann 20m west east
    book bob 10m west east
    book cy 10m west
    book di 30m east west east
    book ed 5m west east
    show west
    """
  expect run(script, Policy { warning: 0s }) == """
    [    0.000000] west: session 1 began with ann
    [    0.000000] west: booked until 1200.000000
    [    0.000000] east: session 2 began with bob
    [    0.000000] east: booked until 600.000000
    [    0.000000] west: cy is number 1 in line
    [    0.000000] east: di is number 1 in line
    [    0.000000] west: di is number 2 in line
    [    0.000000] west: ed is number 3 in line
    [    0.000000] east: ed is number 2 in line
    [    0.000000] west: owns process ann (child of init)
    [    0.000000] west: cy is number 1 in line
    [    0.000000] west: di is number 2 in line
    [    0.000000] west: ed is number 3 in line
    [  600.000000] east: time is up
    [  600.000000] east: logged out, so every process is asked to exit
    [  600.000000] east: bob exited
    [  600.000000] east: ready 0s after logout: 1 exited, 0 forced, 0 destroyed, 0 transferred
    [  600.000000] east: session 3 began with di, after waiting 600s
    [  600.000000] east: booked until 2400.000000
    [ 1200.000000] west: time is up
    [ 1200.000000] west: logged out, so every process is asked to exit
    [ 1200.000000] west: ann exited
    [ 1200.000000] west: ready 0s after logout: 1 exited, 0 forced, 0 destroyed, 0 transferred
    [ 1200.000000] west: session 4 began with cy, after waiting 1200s
    [ 1200.000000] west: booked until 1800.000000
    [ 1800.000000] west: time is up
    [ 1800.000000] west: logged out, so every process is asked to exit
    [ 1800.000000] west: cy exited
    [ 1800.000000] west: ready 0s after logout: 1 exited, 0 forced, 0 destroyed, 0 transferred
    [ 1800.000000] west: session 5 began with ed, after waiting 1800s
    [ 1800.000000] west: booked until 2100.000000
    [ 2100.000000] west: time is up
    [ 2100.000000] west: logged out, so every process is asked to exit
    [ 2100.000000] west: ed exited
    [ 2100.000000] west: ready 0s after logout: 1 exited, 0 forced, 0 destroyed, 0 transferred
    [ 2400.000000] east: time is up
    [ 2400.000000] east: logged out, so every process is asked to exit
    [ 2400.000000] east: di exited
    [ 2400.000000] east: ready 0s after logout: 1 exited, 0 forced, 0 destroyed, 0 transferred
    """
}

test "sessions that are due at one instant are each finished, and handed over, in turn" {
  script = """
    book ann 1m west
    book bob 58s east
    trap bob
    book cy 20s east west
    book di 20s east west
    wait 1m
    trap ann
    """
  expect run(script, Policy { warning: 10s }) == """
    [    0.000000] west: session 1 began with ann
    [    0.000000] west: booked until 60.000000
    [    0.000000] east: session 2 began with bob
    [    0.000000] east: booked until 58.000000
    [    0.000000] east: cy is number 1 in line
    [    0.000000] west: cy is number 1 in line
    [    0.000000] east: di is number 2 in line
    [    0.000000] west: di is number 2 in line
    [   48.000000] east: warning: 10s left
    [   50.000000] west: warning: 10s left
    [   58.000000] east: time is up
    [   58.000000] east: logged out, so every process is asked to exit
    [   60.000000] west: time is up
    [   60.000000] west: logged out, so every process is asked to exit
    [   60.000000] west: ann exited
    [   60.000000] west: ready 0s after logout: 1 exited, 0 forced, 0 destroyed, 0 transferred
    [   60.000000] west: session 3 began with cy, after waiting 60s
    [   60.000000] west: booked until 80.000000
    [   60.000000] east: lingered: process bob (child of init), forced to exit
    [   60.000000] east: ready 2s after logout: 0 exited, 1 forced, 0 destroyed, 0 transferred
    [   60.000000] east: session 4 began with di, after waiting 60s
    [   60.000000] east: booked until 80.000000
    [   60.000000] line 7: refused: no process named ann is running
    [   70.000000] west: warning: 10s left
    [   70.000000] east: warning: 10s left
    [   80.000000] west: time is up
    [   80.000000] west: logged out, so every process is asked to exit
    [   80.000000] west: cy exited
    [   80.000000] west: ready 0s after logout: 1 exited, 0 forced, 0 destroyed, 0 transferred
    [   80.000000] east: time is up
    [   80.000000] east: logged out, so every process is asked to exit
    [   80.000000] east: di exited
    [   80.000000] east: ready 0s after logout: 1 exited, 0 forced, 0 destroyed, 0 transferred
    """
}

test "whatever makes a seat ready also hands it over" {
  (hold, release) = each(
    ("", ""),
    ("trap ann", "exit ann"),
    ("save ann 1", "write ann 1"),
    ("pin ann", "unpin ann"),
    ("trap ann", "wait 2s"),
  )
  script = "login east ann\nbook bob 1h east\n{hold}\nlogout east\n{release}\nlogin east pushy"
  lines = read_report(run(script)).map(line => line.without_time())
  ready = lines.find_where(line => line.starts_with("east: ready")) else panic("it's never ready")
  expect lines[ready + 1].starts_with("east: session 2 began with bob, after waiting ")
  expect lines[ready + 3] == "line 6: refused: the seat is in use"
}

test "an earlier session's timers don't give away a seat that's in use" {
  script = "book ann 1h east\ntrap ann\nlogout east\nexit ann\nlogin east staff\nbook bob 1h east"
  expect run(script).lines().last_items(3) == [
    "[    0.000000] east: bob is number 1 in line",
    "[    0.000000] east: still in use",
    "[    0.000000] east: bob is number 1 in line",
  ]
}

test "a seat that's ready past the clock's 10,000 years is still handed over, for good" {
  script = "wait 10000y\nlogin east ann\ntrap ann\nlogout east\nbook bob"
  expect run("{script} 1m east").lines().last_items(4) == [
    "[315360000002.000000] east: session 2 began with bob, after waiting 2s",
    "[315360000002.000000] east: booked until 315360000062.000000",
    "[315360000002.000000] east: warning: 60s left",
    "[315360000002.000000] east: still in use",
  ]

  expect warnings("{script} 5m east") == []
}

test "a pinned seat keeps its line waiting, and lists it at the end" {
  script = """
    book ann 1m east
    book bob 1m west
    create ann shm frame
    pin frame
    book cy 2m east west
    book di 1m east
    wait 1m
    renew east 1m
    wait 30s
    unpin frame
    create di shm tape
    pin tape
    book ed 1m east
    """
  expect run(script, Policy { warning: 0s }) == """
    [    0.000000] east: session 1 began with ann
    [    0.000000] east: booked until 60.000000
    [    0.000000] west: session 2 began with bob
    [    0.000000] west: booked until 60.000000
    [    0.000000] east: cy is number 1 in line
    [    0.000000] west: cy is number 1 in line
    [    0.000000] east: di is number 2 in line
    [   60.000000] east: time is up
    [   60.000000] east: logged out, so every process is asked to exit
    [   60.000000] east: ann exited
    [   60.000000] east: lingered: pinned shared memory frame, destroyed once it's unpinned
    [   60.000000] west: time is up
    [   60.000000] west: logged out, so every process is asked to exit
    [   60.000000] west: bob exited
    [   60.000000] west: ready 0s after logout: 1 exited, 0 forced, 0 destroyed, 0 transferred
    [   60.000000] west: session 3 began with cy, after waiting 60s
    [   60.000000] west: booked until 180.000000
    [   60.000000] line 8: refused: no booked session is open there
    [   90.000000] east: frame was unpinned, and is gone
    [   90.000000] east: ready 30s after logout: 1 exited, 0 forced, 1 destroyed, 0 transferred
    [   90.000000] east: session 4 began with di, after waiting 90s
    [   90.000000] east: booked until 150.000000
    [   90.000000] east: ed is number 1 in line
    [  150.000000] east: time is up
    [  150.000000] east: logged out, so every process is asked to exit
    [  150.000000] east: di exited
    [  150.000000] east: lingered: pinned shared memory tape, destroyed once it's unpinned
    [  180.000000] west: time is up
    [  180.000000] west: logged out, so every process is asked to exit
    [  180.000000] west: cy exited
    [  180.000000] west: ready 0s after logout: 1 exited, 0 forced, 0 destroyed, 0 transferred
    [  180.000000] east: never became ready, because of pinned shared memory tape
    [  180.000000] east: ed is number 1 in line
    """
}

test "a waiting visitor's name is taken but unknown, until they leave" {
  script = """
    login east staff
    book bob 1h east
    book bob 1h west
    book staff 1h west
    book staff 1h west system
    login west bob
    spawn staff bob
    trap bob
    renew east 1m
    renew west 1m
    renew system 1m
    leave staff
    book cy 1h east
    leave bob
    spawn staff bob
    show east
    """
  expect run(script) == """
    [    0.000000] east: session 1 began with staff
    [    0.000000] east: bob is number 1 in line
    [    0.000000] line 3: refused: the name bob is in use
    [    0.000000] line 4: refused: the name staff is in use
    [    0.000000] line 5: refused: the system never ends
    [    0.000000] line 6: refused: the name bob is in use
    [    0.000000] line 7: refused: the name bob is in use
    [    0.000000] line 8: refused: no process named bob is running
    [    0.000000] line 9: refused: no booked session is open there
    [    0.000000] line 10: refused: no booked session is open there
    [    0.000000] line 11: refused: no booked session is open there
    [    0.000000] line 12: refused: nobody named staff is waiting
    [    0.000000] east: cy is number 2 in line
    [    0.000000] east: owns process staff (child of init)
    [    0.000000] east: owns process bob (child of staff)
    [    0.000000] east: cy is number 1 in line
    [    0.000000] east: still in use
    [    0.000000] east: cy is number 1 in line
    """
}

// What a visitor is owed, going only by the commands that were accepted.
data Ticket { name: Text, length: Duration, seats: List<Text> }
type Ledger { waiting: List<Ticket> = [], ends: Map<Text, Duration> = Map() }

// Checks one command's lines of the report against what the visitors are owed.
fn Ledger.audit(edit self, command: Str, report: Str) {
  words = command.words().list()
  length = time.parse_duration(words.get(2) else "") else 0s
  if not report.contains("refused") {
    match words {
      ["book", name, ..] =>
        @waiting.push(Ticket { name, length, seats: words[3..].map(seat => copy seat) })
      ["leave", name] => @waiting.retain(ticket => ticket.name != name)
      ["renew", seat, _, ..] => @ends[seat] += length
      ["logout", seat, ..] => _ = @ends.swap_remove(seat)
      else => {}
    }
  }

  lines = read_report(report)
  for at, line in lines {
    ReportLine { time: now, subject: seat, .. } = line
    first = copy @waiting.first_where(ticket => ticket.seats.has(seat))
    match line.words() {
      ["ready", ..] => if first is not none {
        next = lines[at + 1]
        expect next.time == now and next.subject == seat and next.new_visitor() is not none
      }
      ["session", ..] => if first is some(ticket) {
        expect line.new_visitor() == ticket.name and not @ends.has(seat)
        expect command.starts_with("book")
          or lines[at - 1].without_time().starts_with("{seat}: ready ")
        @waiting.retain(other => other.name != ticket.name)
        @ends[seat] = now + ticket.length
      } else {
        expect line.new_visitor() is some(name) and words == ["login", seat, name]
      }
      ["time", "is", "up"] => expect @ends.swap_remove(seat) == now
      ["logged", "out,", ..] => expect not @ends.has(seat)
      else => {}
    }
  }
}

// This reads the printed lines, and only uses the model to pick commands.
test "nobody is passed over, seated twice, forgotten or given the wrong time" (seed: u64) {
  var day = Day(seed, :booked, short_limits), ledger = Ledger {}
  while day.next_command() is some(command) {
    ledger.audit(command, day.run(command))
    expect ledger.ends.all((_, end) => end > kernel_of(day.runner).now)
  }

  ending = day.finish()
  ledger.audit("", ending)
  expect ledger.ends.is_empty()
  for ticket in ledger.waiting {
    for seat in ticket.seats { expect ending.contains("{seat}: {ticket.name} is number") }
  }
}
