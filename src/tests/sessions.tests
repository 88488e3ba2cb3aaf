// What a session owns, and that the report tells the truth about it (rules 4 and 7 in NOTES.md).
import ../policy { Policy }
import ../script { Runner, shown }
import ./random_days { Day }
import ./reports { ReportLine, read_report, run }

test "a session owns all that descends from its login, however it got away" {
  script = """
    login east shell
    spawn shell browser  # A comment can follow a command.
    spawn browser helper
    spawn browser updater
    spawn shell agent

    detach updater
    reparent agent init
    create updater shm cache
    exit browser
    show east
    show west
    """
  expect run(script) == """
    [    0.000000] east: session 1 began with shell
    [    0.000000] east: owns process shell (child of init)
    [    0.000000] east: owns process helper (orphaned)
    [    0.000000] east: owns process updater (detached)
    [    0.000000] east: owns process agent (child of init)
    [    0.000000] east: owns shared memory cache
    [    0.000000] west: owns nothing
    [    0.000000] east: still in use
    """
}

test "a refusal is reported, and the script goes on" {
  script = """
    login east shell
    login east other
    spawn ghost child
    spawn shell shell
    create init key secret
    remove shell secret
    remove shell nothing
    reparent init shell
    exit init
    """
  expect run(script) == """
    [    0.000000] east: session 1 began with shell
    [    0.000000] line 2: refused: the seat is in use
    [    0.000000] line 3: refused: no process named ghost is running
    [    0.000000] line 4: refused: the name shell is in use
    [    0.000000] line 6: refused: secret belongs to another session
    [    0.000000] line 7: refused: there's no object named nothing
    [    0.000000] line 8: refused: shell can only adopt a younger process
    [    0.000000] line 9: refused: the system never ends
    [    0.000000] east: still in use
    """
}

// Returns none unless the name is a process that `show` would list.
fn unsaved_bytes(runner: Runner, name: Str) -> Int? {
  match (try shown(runner, name)).details {
    :process(_, unsaved_bytes) => unsaved_bytes
    else => none
  }
}

fn has_object(runner: Runner, name: Str) -> Bool {
  shown(runner, name) is some(item) and item.details is not :process(_, _)
}

// Whether a line that has just been reported agrees with what `show` would list.
fn bears_out(runner: Runner, line: ReportLine) -> Bool {
  match line.words() {
    [name, "is", "saving,", ..] => unsaved_bytes(runner, name) is some(left) and left > 0
    [name, "finished", "its", "save,", ..] => unsaved_bytes(runner, name) == 0
    ["refused:", "there's", "no", "object", "named", name] => not has_object(runner, name)
    ["refused:", "nothing", "is", "named", name] => shown(runner, name) is none
    ["refused:", "the", "name", name, "is", "in", "use"] => shown(runner, name) is not none
    ["refused:", name, "is", "pinned"] => shown(runner, name)?.is_pinned == true
    ["refused:", name, "isn't", "pinned"] => shown(runner, name)?.is_pinned == false
    ["refused:", name, "is", "already", "being", "destroyed"] =>
      has_object(runner, name) and shown(runner, name)?.is_pinned == true
    ["refused:", name, "is", "approved,", ..] => shown(runner, name)?.details == :approved_job
    ["refused:", name, "isn't", "approved"] => shown(runner, name)?.details == :object(:job)
    ["refused:", name, "isn't", "a", "print", "job"] =>
      shown(runner, name)?.details is some(:object(kind)) and kind != :job

    // A process that was forced while it was pinned is still listed.
    ["refused:", "no", "process", "named", name, "is", "running"] =>
      unsaved_bytes(runner, name) is none or shown(runner, name)?.is_pinned == true
    else => true
  }
}

test "the report never contradicts what the sessions own" (seed: u64) {
  var day = Day(seed, :plain, Policy { grace: 2s, extension: 3s, deadline: 9s })
  while day.next_command() is some(command) {
    report = day.run(command)
    for line in read_report(report) { expect bears_out(day.runner, line) }
  }
}
