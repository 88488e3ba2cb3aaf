// Runs a whole script, and returns the lines of its report.
fn run(script: Str) -> Text {
  var runner = Runner.new(), out = ""
  for line in script.lines() { runner.run_line(line, edit out) }
  out.trim_suffix("\n")
}

test "a session owns all that descends from its login, however it got away" {
  script = """
    login east shell
    spawn shell browser  # A comment can follow a command.
    spawn browser helper
    spawn browser updater
    spawn shell agent

    detach updater
    reparent agent init
    create updater shm cache
    exit browser
    show east
    show west
    """
  expect run(script) == """
    [    0.000000] east: session 1 began with shell
    [    0.000000] east: owns process shell (child of init)
    [    0.000000] east: owns process helper (orphaned)
    [    0.000000] east: owns process updater (detached)
    [    0.000000] east: owns process agent (child of init)
    [    0.000000] east: owns shared memory cache
    [    0.000000] west: owns nothing
    """
}

test "a refusal is reported, and the script goes on" {
  script = """
    login east shell
    login east other
    spawn ghost child
    spawn shell shell
    create init key secret
    remove shell secret
    remove shell nothing
    reparent init shell
    exit init
    """
  expect run(script) == """
    [    0.000000] east: session 1 began with shell
    [    0.000000] line 2: refused: the seat is in use
    [    0.000000] line 3: refused: no process named ghost is running
    [    0.000000] line 4: refused: the name shell is in use
    [    0.000000] line 6: refused: secret belongs to another session
    [    0.000000] line 7: refused: there's no object named nothing
    [    0.000000] line 8: refused: shell can only adopt a younger process
    [    0.000000] line 9: refused: the system never ends
    """
}

test "a line that makes no sense is a mistake" {
  expect run(each("fly", "login east", "exit a b")) fails Mistake.bad_command
  expect run("create init socket s") fails Mistake.bad_kind
  expect run("login east \u{1b}[2J") fails Mistake.not_text
  expect words_of([0xff]) fails Mistake.not_text
}
