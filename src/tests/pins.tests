// How a pin holds up a seat (rules 1 and 3 in NOTES.md).
import ./reports { run }

test "whatever is pinned keeps the seat closed past the deadline, and is never used again" {
  script = """
    login east shell
    spawn shell reader
    spawn shell scanner
    create shell shm frame
    create shell job essay
    approve essay
    pin reader
    pin scanner
    pin frame
    pin essay
    remove shell frame
    logout east
    wait 1s
    exit reader
    unpin reader
    wait 1m
    unpin scanner
    exit scanner
    login east shell
    wait 1m
    unpin frame
    """
  expect run(script) == """
    [    0.000000] east: session 1 began with shell
    [    0.000000] line 11: refused: frame is pinned
    [    0.000000] east: logged out, so every process is asked to exit
    [    0.000000] east: shell exited
    [    1.000000] line 14: refused: reader is pinned
    [    1.000000] east: reader exited
    [    2.000000] east: lingered: pinned process scanner (orphaned), forced to exit once it's unpinned
    [    2.000000] east: lingered: pinned shared memory frame, destroyed once it's unpinned
    [    2.000000] east: approved print job essay went to the system
    [   61.000000] east: scanner was unpinned, and is gone
    [   61.000000] line 18: refused: no process named scanner is running
    [   61.000000] line 19: refused: the seat isn't ready
    [  121.000000] east: frame was unpinned, and is gone
    [  121.000000] east: ready 121s after logout: 2 exited, 1 forced, 1 destroyed, 1 transferred
    """
}

test "an object that's only waiting for its pin isn't said to be missing" {
  script = """
    login east shell
    create shell job essay
    pin essay
    logout east
    {each("approve essay", "remove init essay")}
    """
  expect run(script).lines().last_items(2) == [
    "[    0.000000] line 5: refused: essay is already being destroyed",
    "[    0.000000] east: never became ready, because of pinned print job essay",
  ]
}

test "the report ends with what's holding a seat" {
  report = run("login east shell\ncreate shell key login\npin login\nlogout east")
  expect report.ends_with("[    0.000000] east: never became ready, because of pinned key login")
}

test "pins don't nest" {
  expect run("pin init\npin init").ends_with("init is pinned")
  expect run("unpin init").ends_with("init isn't pinned")
  expect run(each("pin ghost", "unpin ghost")).ends_with("nothing is named ghost")
}
