// Who gets extra time for a save, and how a lost one is reported (rules 2, 3 and 7 in NOTES.md).
import ../policy { Policy }
import ../registry { Tag }
import ../script { kernel_of }
import ./random_days { Day }
import ./reports { run }

test "a save that moves gets time, and one that stalls or only pretends doesn't" {
  script = """
    login east writer
    spawn writer stalled
    spawn writer faker
    save writer 300
    save stalled 300
    save faker 300
    create writer tmp draft
    logout east
    wait 1.5s
    write writer 100
    write stalled 100
    write stalled 100
    write faker 0
    wait 900ms
    write writer 100
    wait 900ms
    write writer 100
    """
  expect run(script) == """
    [    0.000000] east: session 1 began with writer
    [    0.000000] east: logged out, so every process is asked to exit
    [    1.500000] east: writer is saving, and has until 2.500000
    [    1.500000] east: stalled is saving, and has until 2.500000
    [    2.000000] east: lingered: process faker (child of writer, 300 bytes unsaved), forced to exit
    [    2.400000] east: writer is saving, and has until 3.400000
    [    2.500000] east: lingered: process stalled (child of writer, 100 bytes unsaved), forced to exit
    [    3.300000] east: writer exited
    [    3.300000] east: lingered: temporary file draft, destroyed
    [    3.300000] east: ready 3.3s after logout: 1 exited, 2 forced, 1 destroyed, 0 transferred
    """
}

test "neither an endless save nor a string of new ones gets past the final deadline" {
  trickle = each(
    "save hog 1000\n" + "wait 500ms\nwrite hog 1\n".repeat(40),
    "save hog 1\nwait 500ms\nwrite hog 1\n".repeat(40),
  )
  report = run("login east hog\ntrap hog\nlogout east\n{trickle}")
  expect report.contains("[   10.000000] east: ready 10s after logout: 0 exited, 1 forced")
}

test "a process that stays on after finishing its save isn't said to be saving" {
  script = """
    login east editor
    trap editor
    save editor 5
    logout east
    wait 1.5s
    write editor 4
    wait 500ms
    write editor 1
    """
  expect run(script).lines().filter(line => line.contains("has until")) == [
    "[    1.500000] east: editor is saving, and has until 2.500000",
    "[    2.000000] east: editor finished its save, and has until 3.000000",
  ]
}

test "an exit that abandons a save says what was left of it" {
  script = """
    login east editor
    save editor 3000
    logout east
    wait 500ms
    write editor 1000
    exit editor
    """
  expect run(script) == """
    [    0.000000] east: session 1 began with editor
    [    0.000000] east: logged out, so every process is asked to exit
    [    0.500000] east: editor exited with 2,000 bytes unsaved
    [    0.500000] east: ready 500ms after logout: 1 exited, 0 forced, 0 destroyed, 0 transferred
    """
}

test "only a save that's left unfinished after the logout is reported as lost" {
  script = """
    login east shell
    spawn shell early
    spawn shell done
    spawn shell nearly
    spawn shell stalled
    save early 50
    save done 10
    save nearly 10
    save stalled 7
    exit early
    logout east
    wait 1s
    write done 10
    write nearly 9
    exit nearly
    """
  expect run(script) == """
    [    0.000000] east: session 1 began with shell
    [    0.000000] east: logged out, so every process is asked to exit
    [    0.000000] east: shell exited
    [    1.000000] east: done exited
    [    1.000000] east: nearly exited with 1 byte unsaved
    [    2.000000] east: lingered: process stalled (orphaned, 7 bytes unsaved), forced to exit
    [    2.000000] east: ready 2s after logout: 3 exited, 1 forced, 0 destroyed, 0 transferred
    """
}

test "a write that comes exactly at the deadline is too late" {
  report = run("login east writer\nsave writer 2\nlogout east\nwait 2s\nwrite writer 1")
  expect report.ends_with("line 5: refused: no process named writer is running")
}

test "a process isn't forced with a microsecond left, whatever makes its timer ring" {
  script = """
    login east idle
    spawn idle first
    spawn idle second
    trap idle
    save first 9
    save second 9
    logout east
    wait 1000001us
    write first 1
    wait 1us
    write second 1
    wait 1m
    """
  expect run(script).lines().filter(line => line.contains("forced to exit")) == [
    "[    2.000000] east: lingered: process idle (child of init), forced to exit",
    "[    2.000001] east: lingered: process first (orphaned, 8 bytes unsaved), forced to exit",
    "[    2.000002] east: lingered: process second (orphaned, 8 bytes unsaved), forced to exit",
  ]
}

test "a save whose every write comes at the last microsecond still finishes" {
  writes = "wait 999999us\nwrite slow 1\n".repeat(8)
  report = run(
    "login east slow\nsave slow 10\nlogout east\nwait 1999999us\nwrite slow 1\n{writes}"
      + "wait 8us\nwrite slow 1"
  )
  expect report.ends_with(
    "ready 9.999999s after logout: 1 exited, 0 forced, 0 destroyed, 0 transferred"
  )
}

test "a write has to be part of a save" {
  expect run("write init 1").ends_with("no save is under way")
  expect run("save init 5\nwrite init 6").ends_with("that's more than is left to save")
  expect run("save init 5\nsave init 5").ends_with("a save is already under way")
}

test "the largest save is counted to the byte" {
  expect run("save init {1 << 56}\nwrite init {(1 << 56) - 1}\nshow system")
    == "[    0.000000] system: owns process init (no parent, 1 byte unsaved)"
  expect run("login east editor\nsave editor {1 << 56}\nlogout east\nexit editor").lines()[2]
    == "[    0.000000] east: editor exited with 72,057,594,037,927,936 bytes unsaved"
}

// However a save is cut short, the staff can tell. This looks at the printed lines, which the
// proofs don't reach, and only uses the model to pick commands and to tell which savers stopped.
test "a save that's cut short after a logout is reported with its size" (seed: u64) {
  var day = Day(seed, :plain, Policy { grace: 2s, extension: 2s, deadline: 5s })
  while day.next_command() is some(command) {
    savers = day.model.things.filter(thing => thing.is_running() and thing.unsaved > 0)
    report = day.run(command)
    for saver in savers {
      if kernel_of(day.runner).session(Tag(u32(saver.session))).stage == :open { continue }
      if day.model.things.any(thing => thing.name == saver.name and thing.is_running()) { continue }
      if command == "write {saver.name} {saver.unsaved}" { continue }
      mentions = report.lines().filter(line => line.contains(" {saver.name} "))
      expect mentions.any(line => line.contains(" {saver.unsaved} byte"))
    }
  }
}
