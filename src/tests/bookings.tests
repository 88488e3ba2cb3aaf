// A booking's time, its warning and its renewals (rule 9 in NOTES.md).
import ../policy { Policy }
import ../syntax { Mistake }
import ./reports { run, warnings }

test "a booking takes the first free seat, and ends as a logout does" {
  script = """
    login east staff
    book ann 1m east west north
    trap ann
    wait 59999999us
    spawn ann editor
    wait 1us
    spawn ann late
    """
  expect run(script) == """
    [    0.000000] east: session 1 began with staff
    [    0.000000] west: session 2 began with ann
    [    0.000000] west: booked until 60.000000
    [    0.000000] west: warning: 60s left
    [   60.000000] west: time is up
    [   60.000000] west: logged out, so every process is asked to exit
    [   60.000000] west: editor exited
    [   60.000000] line 7: refused: ann can't start a process after logout
    [   62.000000] west: lingered: process ann (child of init), forced to exit
    [   62.000000] west: ready 2s after logout: 1 exited, 1 forced, 0 destroyed, 0 transferred
    [   62.000000] east: still in use
    """
}

test "a logout ends a booking, whose timers then neither end the next session nor move the clock" {
  expect run("book ann 1h east\nwait 1m\nlogout east\nlogin east staff") == """
    [    0.000000] east: session 1 began with ann
    [    0.000000] east: booked until 3600.000000
    [   60.000000] east: logged out, so every process is asked to exit
    [   60.000000] east: ann exited
    [   60.000000] east: ready 0s after logout: 1 exited, 0 forced, 0 destroyed, 0 transferred
    [   60.000000] east: session 2 began with staff
    [   60.000000] east: still in use
    """
}

test "a booking is for 1s to 24h, at one seat or more" {
  expect run("book ann 1s east").contains("booked until 1.000000")
  expect run("book ann 24h east").contains("booked until 86400.000000")
  expect run("book ann 1h") fails Mistake.bad_command

  // A mistake comes before a refusal.
  length = each("999999us", "24h1us", "0s", "-1m", "5", "soon", "99999y")
  expect run("book init {length} system") fails Mistake.bad_length
  expect run("renew system {length}") fails Mistake.bad_length
  expect run("renew system {length} init") fails Mistake.bad_length
}

test "the warning comes before the end, or at once if no more than that is left" {
  expect warnings("book ann 1h east") == ["[ 3300.000000] east: warning: 300s left"]
  expect warnings("book ann 5m1us east") == ["[    0.000001] east: warning: 300s left"]
  expect warnings("book ann 5m east") == ["[    0.000000] east: warning: 300s left"]
  expect warnings("book ann 1.5s east", 87_600_000h) == ["[    0.000000] east: warning: 1.5s left"]
  expect warnings("book ann 1s east", 0s) == []
}

test "a warning comes before a logout at the same instant, and never after one" {
  expect warnings("book ann 1h east\nwait 55m\nlogout east").size == 1
  expect warnings("book ann 1h east\nwait 54m\nlogout east") == []
}

test "a warning or an end that's past the clock's 10,000 years never comes" {
  late = "wait 87599999h\nbook ann"
  expect run("{late} 1h east").contains("[315360000000.000000] east: time is up")
  expect run("{late} 1h5m east").lines()[1..] == [
    "[315359996400.000000] east: booked until 315360000300.000000",
    "[315360000000.000000] east: warning: 300s left",
    "[315360000000.000000] east: still in use",
  ]

  expect run("{late} 1h1us east", Policy { warning: 0s }).lines()[1..] == [
    "[315359996400.000000] east: booked until 315360000000.000001",
    "[315359996400.000000] east: still in use",
  ]

  expect warnings("{late} 1h5m1us east") == []
}

test "a renewal moves the end and its warning, unless someone is waiting" {
  script = """
    book ann 10m east
    wait 9.5m
    renew east 10s
    renew east 5m
    book bob 30s east
    renew east 5m
    leave bob
    leave bob
    book cy 45s east
    wait 30s
    logout east
    """
  expect run(script, Policy { warning: 1m }) == """
    [    0.000000] east: session 1 began with ann
    [    0.000000] east: booked until 600.000000
    [  540.000000] east: warning: 60s left
    [  570.000000] east: booked until 610.000000
    [  570.000000] east: warning: 40s left
    [  570.000000] east: booked until 910.000000
    [  570.000000] east: bob is number 1 in line
    [  570.000000] line 6: refused: someone is waiting for that seat
    [  570.000000] line 8: refused: nobody named bob is waiting
    [  570.000000] east: cy is number 1 in line
    [  600.000000] east: logged out, so every process is asked to exit
    [  600.000000] east: ann exited
    [  600.000000] east: ready 0s after logout: 1 exited, 0 forced, 0 destroyed, 0 transferred
    [  600.000000] east: session 2 began with cy, after waiting 30s
    [  600.000000] east: booked until 645.000000
    [  600.000000] east: warning: 45s left
    [  645.000000] east: time is up
    [  645.000000] east: logged out, so every process is asked to exit
    [  645.000000] east: cy exited
    [  645.000000] east: ready 0s after logout: 1 exited, 0 forced, 0 destroyed, 0 transferred
    """
}

test "a renewal exactly at the end is too late" {
  expect run("book ann 1m east\nwait 59999999us\nrenew east 1s").contains("until 61.000000")
  expect run("book ann 1m east\nwait 1m\nrenew east 1s")
    .ends_with("no booked session is open there")
}

test "a warning that's due at the old end is given once, and the old warning isn't" {
  expect warnings("book ann 1h east\nrenew east 5m") == ["[ 3600.000000] east: warning: 300s left"]
}
