// A `logout` or a `renew` that names its visitor (rule 10 in NOTES.md).
import ../policy { Policy }
import ../script { Runner }
import ./random_days { Day, short_limits }
import ./reports { read_report, run }

test "a late logout or renewal that names its visitor leaves the next one alone" {
  script = """
    book ann 1h east
    book bob 1h east
    wait 1h
    logout east ann
    renew east 30m ann
    renew east 10m bob
    wait 1m
    logout east bob
    """
  expect run(script, Policy { warning: 0s }) == """
    [    0.000000] east: session 1 began with ann
    [    0.000000] east: booked until 3600.000000
    [    0.000000] east: bob is number 1 in line
    [ 3600.000000] east: time is up
    [ 3600.000000] east: logged out, so every process is asked to exit
    [ 3600.000000] east: ann exited
    [ 3600.000000] east: ready 0s after logout: 1 exited, 0 forced, 0 destroyed, 0 transferred
    [ 3600.000000] east: session 2 began with bob, after waiting 3600s
    [ 3600.000000] east: booked until 7200.000000
    [ 3600.000000] line 4: refused: ann isn't the visitor at that seat
    [ 3600.000000] line 5: refused: ann isn't the visitor at that seat
    [ 3600.000000] east: booked until 7800.000000
    [ 3660.000000] east: logged out, so every process is asked to exit
    [ 3660.000000] east: bob exited
    [ 3660.000000] east: ready 0s after logout: 1 exited, 0 forced, 0 destroyed, 0 transferred
    """
}

test "the visitor is the name that the session began with, whoever has that name now" {
  script = """
    login east ann
    spawn ann editor
    exit ann
    login west bob
    spawn bob ann
    logout west ann
    logout east editor
    logout east ann
    logout east ann
    logout west
    """
  expect run(script) == """
    [    0.000000] east: session 1 began with ann
    [    0.000000] west: session 2 began with bob
    [    0.000000] line 6: refused: ann isn't the visitor at that seat
    [    0.000000] line 7: refused: editor isn't the visitor at that seat
    [    0.000000] east: logged out, so every process is asked to exit
    [    0.000000] east: editor exited
    [    0.000000] east: ready 0s after logout: 1 exited, 0 forced, 0 destroyed, 0 transferred
    [    0.000000] line 9: refused: nobody is logged in there
    [    0.000000] west: logged out, so every process is asked to exit
    [    0.000000] west: bob exited
    [    0.000000] west: ann exited
    [    0.000000] west: ready 0s after logout: 2 exited, 0 forced, 0 destroyed, 0 transferred
    """
}

test "naming the wrong visitor is refused after the other reasons, apart from a line" {
  script = """
    book ann 1m east
    book bob 1m east
    login west cy
    renew east 1m bob
    renew east 1m ann
    renew west 1m ann
    logout system ann
    logout north ann
    logout east bob
    logout east ann
    logout east ann
    """
  expect run(script, Policy { warning: 0s }) == """
    [    0.000000] east: session 1 began with ann
    [    0.000000] east: booked until 60.000000
    [    0.000000] east: bob is number 1 in line
    [    0.000000] west: session 2 began with cy
    [    0.000000] line 4: refused: bob isn't the visitor at that seat
    [    0.000000] line 5: refused: someone is waiting for that seat
    [    0.000000] line 6: refused: no booked session is open there
    [    0.000000] line 7: refused: the system never ends
    [    0.000000] line 8: refused: nobody is logged in there
    [    0.000000] line 9: refused: bob isn't the visitor at that seat
    [    0.000000] east: logged out, so every process is asked to exit
    [    0.000000] east: ann exited
    [    0.000000] east: ready 0s after logout: 1 exited, 0 forced, 0 destroyed, 0 transferred
    [    0.000000] east: session 3 began with bob, after waiting 0s
    [    0.000000] east: booked until 60.000000
    [    0.000000] line 11: refused: ann isn't the visitor at that seat
    [   60.000000] east: time is up
    [   60.000000] east: logged out, so every process is asked to exit
    [   60.000000] east: bob exited
    [   60.000000] east: ready 0s after logout: 1 exited, 0 forced, 0 destroyed, 0 transferred
    [   60.000000] west: still in use
    """
}

// A twin runs the same day with no visitor named. It gets the plain command if the report shows
// that the named visitor was the last to sit down there, and otherwise an empty line. This only
// uses the model to pick commands.
test "a logout or a renewal acts on the visitor that it names, and on nobody else" (seed: u64) {
  var day = Day(seed, :booked, short_limits), twin = Runner.new(short_limits)
  var seated = Map<Text, Text>()
  while day.next_command() is some(command) {
    plain: Text = match command.words().list() {
      ["logout", seat, name] | ["renew", seat, _, name] => if seated.get(seat) == name {
        command.trim_suffix(name)
      } else {
        ""
      }
      else => command
    }

    report = day.run(command)
    var expected = ""
    twin.run_line(plain, edit expected)
    if plain.is_empty() {
      expect report.lines() is [only] and only.contains("refused")
    } else {
      expect report == expected
    }

    for line in read_report(report) {
      if line.new_visitor() is some(name) { seated[line.subject] = name }
    }
  }

  var expected_ending = ""
  twin.finish(edit expected_ending)
  expect day.finish() == expected_ending
}
