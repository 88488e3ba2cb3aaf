// The stages of a logout, and when its seat is ready (rules 1 and 3 in NOTES.md).
import ../policy { Policy }
import ../registry { Tag }
import ../script { everything_in, kernel_of }
import ./random_days { Day }
import ./reports { run }

test "a logout asks, waits, forces and clears, and only then lets the next visitor in" {
  script = """
    login east shell
    spawn shell slow
    spawn shell updater
    trap slow
    trap updater
    detach updater
    create shell shm cache
    wait 1m
    logout east
    wait 500ms
    exit slow
    spawn updater heir
    create updater sem lock
    wait 1499999us
    login east next
    wait 1us
    exit updater
    login east shell
    """
  expect run(script) == """
    [    0.000000] east: session 1 began with shell
    [   60.000000] east: logged out, so every process is asked to exit
    [   60.000000] east: shell exited
    [   60.500000] east: slow exited
    [   60.500000] line 12: refused: updater can't start a process after logout
    [   61.999999] line 15: refused: the seat isn't ready
    [   62.000000] east: lingered: process updater (detached), forced to exit
    [   62.000000] east: lingered: shared memory cache, destroyed
    [   62.000000] east: lingered: semaphore lock, destroyed
    [   62.000000] east: ready 2s after logout: 2 exited, 1 forced, 2 destroyed, 0 transferred
    [   62.000000] line 17: refused: no process named updater is running
    [   62.000000] east: session 2 began with shell
    [   62.000000] east: still in use
    """
}

test "a seat is ready as soon as its last process exits, and the old timer harms nobody" {
  script = """
    login east shell
    trap shell
    logout east
    wait 1s
    exit shell
    login east shell
    trap shell
    logout east
    """
  expect run(script).lines().filter(line => line.contains("ready")) == [
    "[    1.000000] east: ready 1s after logout: 1 exited, 0 forced, 0 destroyed, 0 transferred",
    "[    3.000000] east: ready 2s after logout: 0 exited, 1 forced, 0 destroyed, 0 transferred",
  ]
}

test "with no grace, a process is forced at the logout" {
  script = "login east shell\ntrap shell\nlogout east\nexit shell"
  expect run(script, Policy { grace: 0s }).ends_with("no process named shell is running")
}

test "a logout at the end of time still gets its whole grace" {
  script = "login east shell\ntrap shell\nwait 10000y\nlogout east"
  expect run(script).contains("[315360000002.000000] east: ready 2s after logout")
}

test "only a visitor's open session can be logged out" {
  expect run("logout system").ends_with("the system never ends")
  expect run("logout east").ends_with("nobody is logged in there")
  expect run("login east shell\nlogout east\nlogout east").ends_with("nobody is logged in there")
}

test "nothing but a pin outlasts the time allowed, and no approved job is lost" (seed: u64) {
  var day = Day(seed, :plain, Policy { grace: 2s, extension: 2s, deadline: 5s })
  var logouts = Map<Tag, Duration>()
  while day.next_command() is some(command) {
    jobs = everything_in(day.runner).filter(item => item.details is :approved_job)
    left_behind = logouts.keys().flat_map(tag => kernel_of(day.runner).inventory(tag))
    _ = day.run(command)

    kernel = kernel_of(day.runner)
    left = everything_in(day.runner).map(item => item.id)
    expect command.starts_with("remove") or jobs.all(job => left.has(job.id))

    // Once its visitor has gone, not even a remove can end one.
    expect left_behind.all(item => item.details is not :approved_job or left.has(item.id))

    for tag in kernel.visitor_tags() {
      if kernel.session(tag).stage == :open { continue }
      waited = kernel.now - logouts.get_or_insert(tag, kernel.now)
      items = kernel.inventory(tag)
      if waited >= 5s { expect items.all(item => item.is_pinned) }
      if items.is_empty() { expect kernel.session(tag).stage == :ready }
    }
  }
}
