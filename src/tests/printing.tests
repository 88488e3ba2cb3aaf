// Sending a job with `print`, without logging out (rule 5 in NOTES.md).
import ../script { show_all }
import ./random_days { Day, short_limits }
import ./reports { ReportLine, read_report, run }

test "a job that's printed reaches the system at once, and the booking carries on" {
  script = """
    book ann 1h east
    create ann job essay
    approve essay
    wait 1m
    print ann essay
    show east
    show system
    """
  expect run(script) == """
    [    0.000000] east: session 1 began with ann
    [    0.000000] east: booked until 3600.000000
    [   60.000000] east: print job essay was sent to the system
    [   60.000000] east: owns process ann (child of init)
    [   60.000000] system: owns process init (no parent)
    [   60.000000] system: owns approved print job essay
    [ 3300.000000] east: warning: 300s left
    [ 3600.000000] east: time is up
    [ 3600.000000] east: logged out, so every process is asked to exit
    [ 3600.000000] east: ann exited
    [ 3600.000000] east: ready 0s after logout: 1 exited, 0 forced, 0 destroyed, 0 transferred
    """
}

test "any process of the session can print, and the logout only counts the jobs that are left" {
  script = """
    login east ann
    spawn ann editor
    create editor job essay
    create editor job map
    create editor job form
    create editor shm history
    approve essay
    approve map
    approve form
    exit editor
    print ann form
    print ann essay
    logout east
    show system
    """
  expect run(script) == """
    [    0.000000] east: session 1 began with ann
    [    0.000000] east: print job form was sent to the system
    [    0.000000] east: print job essay was sent to the system
    [    0.000000] east: logged out, so every process is asked to exit
    [    0.000000] east: ann exited
    [    0.000000] east: approved print job map went to the system
    [    0.000000] east: lingered: shared memory history, destroyed
    [    0.000000] east: ready 0s after logout: 1 exited, 0 forced, 1 destroyed, 1 transferred
    [    0.000000] system: owns process init (no parent)
    [    0.000000] system: owns approved print job form
    [    0.000000] system: owns approved print job essay
    [    0.000000] system: owns approved print job map
    """
}

test "a job that was sent keeps its name, and only the system can remove it" {
  script = """
    login east ann
    create ann job essay
    approve essay
    print ann essay
    print ann essay
    remove ann essay
    create ann tmp essay
    print init essay
    remove init essay
    create ann tmp essay
    show east
    """
  expect run(script) == """
    [    0.000000] east: session 1 began with ann
    [    0.000000] east: print job essay was sent to the system
    [    0.000000] line 5: refused: essay belongs to another session
    [    0.000000] line 6: refused: essay belongs to another session
    [    0.000000] line 7: refused: the name essay is in use
    [    0.000000] line 8: refused: essay already belongs to the system
    [    0.000000] east: owns process ann (child of init)
    [    0.000000] east: owns temporary file essay
    [    0.000000] east: still in use
    """
}

test "print is refused as remove is, and for an object that isn't a job" {
  script = """
    login east ann
    login west bob
    create ann job essay
    approve essay
    create ann shm history
    print cy essay
    print ann nothing
    print ann bob
    print bob essay
    print bob history
    print ann history
    pin ann
    print ann essay
    show system
    """
  expect run(script) == """
    [    0.000000] east: session 1 began with ann
    [    0.000000] west: session 2 began with bob
    [    0.000000] line 6: refused: no process named cy is running
    [    0.000000] line 7: refused: there's no object named nothing
    [    0.000000] line 8: refused: there's no object named bob
    [    0.000000] line 9: refused: essay belongs to another session
    [    0.000000] line 10: refused: history belongs to another session
    [    0.000000] line 11: refused: history isn't a print job
    [    0.000000] line 13: refused: ann is pinned
    [    0.000000] system: owns process init (no parent)
    [    0.000000] east: still in use
    [    0.000000] west: still in use
    """
}

test "a pinned job is sent with its pin, which then holds up nobody in line" {
  script = """
    book ann 10m east
    book bob 10m east
    create ann job essay
    approve essay
    pin essay
    print ann essay
    logout east
    show system
    """
  expect run(script) == """
    [    0.000000] east: session 1 began with ann
    [    0.000000] east: booked until 600.000000
    [    0.000000] east: bob is number 1 in line
    [    0.000000] east: print job essay was sent to the system
    [    0.000000] east: logged out, so every process is asked to exit
    [    0.000000] east: ann exited
    [    0.000000] east: ready 0s after logout: 1 exited, 0 forced, 0 destroyed, 0 transferred
    [    0.000000] east: session 2 began with bob, after waiting 0s
    [    0.000000] east: booked until 600.000000
    [    0.000000] system: owns process init (no parent)
    [    0.000000] system: owns pinned approved print job essay
    [  300.000000] east: warning: 300s left
    [  600.000000] east: time is up
    [  600.000000] east: logged out, so every process is asked to exit
    [  600.000000] east: bob exited
    [  600.000000] east: ready 0s after logout: 1 exited, 0 forced, 0 destroyed, 0 transferred
    """
}

test "a print exactly at the booking's end is too late, and the logout deals with the job" {
  script = """
    book ann 10m east
    trap ann
    create ann job essay
    create ann job map
    approve essay
    approve map
    wait 599.999999s
    print ann essay
    wait 1us
    print ann map
    """
  expect run(script) == """
    [    0.000000] east: session 1 began with ann
    [    0.000000] east: booked until 600.000000
    [  300.000000] east: warning: 300s left
    [  599.999999] east: print job essay was sent to the system
    [  600.000000] east: time is up
    [  600.000000] east: logged out, so every process is asked to exit
    [  600.000000] line 10: refused: ann can't print after logout
    [  602.000000] east: lingered: process ann (child of init), forced to exit
    [  602.000000] east: approved print job map went to the system
    [  602.000000] east: ready 2s after logout: 0 exited, 1 forced, 0 destroyed, 1 transferred
    """
}

test "a job can't be printed until it's approved, so an unapproved one never outlives its visitor" {
  script = """
    login east ann
    create ann job essay
    create ann job draft
    print ann essay
    print ann draft
    approve essay
    print ann essay
    logout east
    show system
    """
  expect run(script) == """
    [    0.000000] east: session 1 began with ann
    [    0.000000] line 4: refused: essay isn't approved
    [    0.000000] line 5: refused: draft isn't approved
    [    0.000000] east: print job essay was sent to the system
    [    0.000000] east: logged out, so every process is asked to exit
    [    0.000000] east: ann exited
    [    0.000000] east: lingered: print job draft, destroyed
    [    0.000000] east: ready 0s after logout: 1 exited, 0 forced, 1 destroyed, 0 transferred
    [    0.000000] system: owns process init (no parent)
    [    0.000000] system: owns approved print job essay
    """
}

test "a print is refused for the first reason that applies, and a missing approval comes last" {
  setup = """
    login east ann
    spawn ann reader
    trap ann
    pin reader
    create ann job draft
    create ann shm history
    create init job memo
    create init key secret
    login west bob
    create bob job stuck
    pin stuck
    logout west
    logout east
    """
  (command, reason) = each(
    ("print bob nothing", "no process named bob is running"),
    ("print draft draft", "no process named draft is running"),
    ("print reader nothing", "reader is pinned"),
    ("print ann ann", "there's no object named ann"),
    ("print ann stuck", "stuck is already being destroyed"),
    ("print ann secret", "secret belongs to another session"),
    ("print init draft", "draft belongs to another session"),
    ("print init secret", "secret isn't a print job"),
    ("print ann history", "history isn't a print job"),
    ("print init memo", "memo already belongs to the system"),
    ("print ann draft", "ann can't print after logout"),
  )
  expect run("{setup}\n{command}").contains("line 14: refused: {reason}\n")
}

// This reads the printed lines, and only uses the model to pick commands.
test "a job that's sent reaches the system once, and nothing else changes" (seed: u64) {
  var day = Day(seed, :booked, short_limits), sent = Set<Text>()
  while day.next_command() is some(command) {
    var expected = show_all(day.runner)
    out = day.run(command)
    listed = show_all(day.runner)
    match command.words().list() {
      ["print", _, job] => {
        if not out.contains("refused") {
          expect not sent.has(job)
          sent.add(job)
          at = expected.find_where(line => line.message.ends_with("approved print job {job}"))
            else panic("only an approved job can be sent")
          listing = expected.remove(at)
          message = "print job {job} was sent to the system"
          expect read_report(out) == [ReportLine { ..listing, message }] and out.ends_with("\n")
          expected.push(ReportLine { ..listing, subject: "system" })
        }

        expect listed == expected
      }
      ["remove", "init", job] => if out.is_empty() { _ = sent.swap_remove(job) }
      else => {}
    }

    for job in sent {
      expect not out.contains("print job {job} went") and not out.contains("print job {job},")
      listings = listed.filter(line => line.message.ends_with("print job {job}"))
      expect listings.size == 1 and listings[0].subject == "system"
    }
  }
}
