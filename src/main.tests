// These tests run the real main on a simulated machine.
import server/scenarios { CommandResult, run_command }

const login = "login east shell\n"
const began = "[    0.000000] east: session 1 began with shell\n"
const in_use = "[    0.000000] east: still in use\n"

fn with_tool(scene: fn()) {
  scenarios.run(main, autostart: false, files: [("day", login)], scene)
}

fn first_line_mistake(message: Str) -> CommandResult {
  CommandResult { exit_code: 2, stderr: "clearseat: line 1: {message}\n" }
}

test "the script comes from a file or from standard input" with scenarios {
  with_tool(() => {
    expect run_command("day") == CommandResult { stdout: began + in_use }
    expect run_command("", input: login) == CommandResult { stdout: began + in_use }
    expect run_command("-", input: "login east shell\r\n")
      == CommandResult { stdout: began + in_use }
    expect run_command("", input: "") == CommandResult {}
  })
}

test "a mistake ends the run with 2, and names its line" with scenarios {
  with_tool(() => {
    expect run_command("", input: "{login}\ncreate shell sock s\nshow east\n") == CommandResult {
      exit_code: 2,
      stdout: began,
      stderr: "clearseat: line 3: expected shm, sem, msgq, key, tmp or job\n",
    }

    expect run_command("", input: "{login}create shell socket s\nlogout east\n") == CommandResult {
      exit_code: 2,
      stdout: began,
      stderr: "clearseat: line 2: expected shm, sem, msgq, key, tmp or job\n",
    }
  })
}

test "a # straight after a time doesn't start a comment" with scenarios {
  with_tool(() => {
    expect run_command("", input: "{login}wait 1s#x\nlogout east\n") == CommandResult {
      exit_code: 2,
      stdout: began,
      stderr: "clearseat: line 2: expected a length of time, such as 250ms, 1.5s or 10m\n",
    }
  })
}

test "a script whose lines end with a lone CR isn't taken for one long comment" with scenarios {
  with_tool(() => {
    script = "# A stuck seat.\rlogin east shell\rpin shell\rlogout east\r"
    expect run_command("", input: script) == CommandResult {
      exit_code: 2,
      stderr: "clearseat: line 1: a line has to end with LF or CR LF\n",
    }

    expect run_command("", input: "{login}# A stuck seat.\rpin shell\rlogout east\n")
      == CommandResult {
        exit_code: 2,
        stdout: began,
        stderr: "clearseat: line 2: a line has to end with LF or CR LF\n",
      }
  })
}

test "however its lines end, a script is either run whole or refused" with scenarios {
  ending = each("\n", "\r\n", "\r", "\u{b}", "\u{c}", "\u{85}", "\u{2028}", "\u{2029}")
  first = each("", "#", "# A comment.", "wait 0s", "wait 0s # A comment.")
  with_tool(() => {
    outcome = run_command("", input: "{first}{ending}login east shell{ending}")
    if ending.ends_with("\n") {
      expect outcome == CommandResult { stdout: began + in_use }
    } else {
      expect outcome is CommandResult { exit_code: 2, stdout: "", .. }
    }
  })
}

test "a missing script ends the run with 2" with scenarios {
  with_tool(() => {
    expect run_command("x")
      == CommandResult { exit_code: 2, stderr: "clearseat: \"x\": no such file or folder\n" }
  })
}

test "the options set the policy, which has to make sense" with scenarios {
  with_tool(() => {
    stubborn = "{login}trap shell\nlogout east\n"
    expect run_command("--grace 750ms", input: stubborn).stdout.contains("ready 750ms after logout")
    for options in [
      "--grace 11s", "--grace=-1s", "--grace 1500ns", "--deadline 1s", "--deadline 20000y",
    ] {
      expect run_command(options, input: stubborn) is CommandResult { exit_code: 2, stdout: "", .. }
    }
  })
}

test "a grace that's longer than the final deadline is refused by name" with scenarios {
  with_tool(() => {
    outcome = run_command("--grace 11s", input: login)
    expect outcome is CommandResult { exit_code: 2, stdout: "", .. }
    expect outcome.stderr.contains("--grace is longer than --deadline")
  })
}

test "the extension and the final deadline come from their options too" with scenarios {
  with_tool(() => {
    saver = "{login}save shell 9\nlogout east\nwait 1.5s\nwrite shell 1\n"
    expect run_command("--extension 2500ms", input: saver).stdout.contains("ready 4s after logout")
    expect run_command("--deadline 2250ms", input: saver).stdout
      .contains("ready 2.25s after logout")
  })
}

test "the warning comes from its option" with scenarios {
  with_tool(() => {
    booked = "book ann 1h east\n"
    expect run_command("", input: booked).stdout.contains("[ 3300.000000] east: warning: 300s left")
    expect run_command("--warning 1m", input: booked).stdout.contains("east: warning: 60s left")
    expect not run_command("--warning 0s", input: booked).stdout.contains("warning")
    expect run_command("--warning=-1s", input: booked)
      is CommandResult { exit_code: 2, stdout: "", .. }
  })
}

test "a booking that's too short ends the run, and nobody's time runs its course" with scenarios {
  with_tool(() => {
    script = "book ann 24h east\nbook bob 1s east\nbook cy 999ms east\nwait 1s\n"
    expect run_command("", input: script) == CommandResult {
      exit_code: 2,
      stdout: """
        [    0.000000] east: session 1 began with ann
        [    0.000000] east: booked until 86400.000000
        [    0.000000] east: bob is number 1 in line

        """,
      stderr: "clearseat: line 3: expected a length of time, from 1s to 24h\n",
    }
  })
}

test "a space in a booking's time ends the run, though 30 and 2d can be seats" with scenarios {
  with_tool(() => {
    script = "book bob 1h 30\nbook cy 1h 2d\nbook ann 1h 30m {each("east", "east,west")}\n"
    expect run_command("--warning 0s", input: script) == CommandResult {
      exit_code: 2,
      stdout: """
        [    0.000000] 30: session 1 began with bob
        [    0.000000] 30: booked until 3600.000000
        [    0.000000] 2d: session 2 began with cy
        [    0.000000] 2d: booked until 3600.000000

        """,
      stderr: "clearseat: line 3: write the time without a space, such as 1h30m\n",
    }
  })
}

test "a comma in a booking's seats ends the run" with scenarios {
  with_tool(() => {
    script = "login east ann\nbook bob 1h30m west east, north\n"
    expect run_command("", input: script) == CommandResult {
      exit_code: 2,
      stdout: "[    0.000000] east: session 1 began with ann\n",
      stderr: "clearseat: line 2: separate the seats with spaces, not commas\n",
    }
  })
}

// The real option says what counts as one time, even if it goes on to find that too long.
test "a word after a booking's time is a seat unless an option reads the two as one"
    with scenarios {
  length = each("1d", "1hour", "1h30m", "1.0000005s", "+1h", "PT1H")
  number = each("0", "30", ".5", "-1", "500", "9999999999")
  word = number + each("", "d", "h", "m", "minutes", "m10s", "M", "us", "ns", "m,")
  with_tool(() => {
    option = run_command("--warning='{length} {word}'")
    outcome = run_command("", input: "book ann {length} {word} east")
    if option.exit_code == 0 or option.stderr.contains("10,000 years") {
      expect outcome == first_line_mistake("write the time without a space, such as 1h30m")
    } else if word.has(',') {
      expect outcome == first_line_mistake("separate the seats with spaces, not commas")
    } else {
      expect outcome.exit_code == 0 and outcome.stdout.contains("] {word}: session 1 began")
    }
  })
}

test "a comma anywhere among the seats is a mistake, before any refusal" with scenarios {
  seats = "system east west"
  at = each(0..=seats.size)
  with_tool(() => {
    expect run_command("", input: "book init 1h {seats[..at]},{seats[at..]}")
      == first_line_mistake("separate the seats with spaces, not commas")
  })
}

test "a bad time is reported before a space in it or a comma" with scenarios {
  rest = each("25h 30m east", "0s 500ms east", "1 h east", "1h, east", "soon east,west")
  with_tool(() => {
    expect run_command("", input: "book ann {rest}")
      == first_line_mistake("expected a length of time, from 1s to 24h")
  })
}

test "a seat that never becomes ready ends the run with 1" with scenarios {
  with_tool(() => {
    stuck = "{login}pin shell\nlogout east\n"
    expect run_command("", input: stuck).exit_code == 1
    expect run_command("", input: "{stuck}wait 1h\nunpin shell").exit_code == 0

    // The same goes for a booking that ends after the script, but someone left in line isn't
    // enough.
    expect run_command("", input: "book ann 1m east\npin ann\nbook bob 1m east").exit_code == 1
    expect run_command("", input: "{login}book bob 1m east").exit_code == 0
  })
}

type Ending = in_use | ready | ready_after_the_script | stuck

fn visit(seat: Str, ending: Ending) -> Text {
  "login {seat} {seat}-shell\n" + match ending {
    :in_use => ""
    :ready => "logout {seat}\n"
    :ready_after_the_script => "trap {seat}-shell\nlogout {seat}\n"
    :stuck => "pin {seat}-shell\nlogout {seat}\n"
  }
}

test "one stuck seat ends the run with 1, whatever became of the others" with scenarios {
  (east, north, west) = (each(Ending.all), each(Ending.all), each(Ending.all))
  with_tool(() => {
    script = visit("east", east) + visit("north", north) + visit("west", west)
    expect run_command("", input: script).exit_code
      == if [east, north, west].has(:stuck) { 1 } else { 0 }
  })
}

test "a process is cleared with its own session, whoever has adopted it" with scenarios {
  script = """
    login west bob
    login east ann
    spawn ann agent
    spawn ann updater
    spawn updater helper
    reparent agent bob
    detach updater
    reparent bob agent
    create agent key token
    trap agent
    exit updater
    show east
    logout east
    wait 2s
    show west

    """
  stdout = """
    [    0.000000] west: session 1 began with bob
    [    0.000000] east: session 2 began with ann
    [    0.000000] line 8: refused: agent can only adopt a younger process
    [    0.000000] east: owns process ann (child of init)
    [    0.000000] east: owns process agent (child of bob)
    [    0.000000] east: owns process helper (orphaned)
    [    0.000000] east: owns key token
    [    0.000000] east: logged out, so every process is asked to exit
    [    0.000000] east: ann exited
    [    0.000000] east: helper exited
    [    2.000000] east: lingered: process agent (child of bob), forced to exit
    [    2.000000] east: lingered: key token, destroyed
    [    2.000000] east: ready 2s after logout: 2 exited, 1 forced, 1 destroyed, 0 transferred
    [    2.000000] west: owns process bob (child of init)
    [    2.000000] west: still in use

    """
  with_tool(() => {
    expect run_command("", input: script) == CommandResult { stdout }
  })
}

test "a save that keeps moving is forced at --deadline, and one that pretends at its grace"
    with scenarios {
  script = """
    login east hog
    spawn hog faker
    save hog 100
    save faker 100
    logout east
    wait 1.5s
    write hog 1
    write faker 0
    wait 900ms
    write hog 1
    wait 500ms
    write hog 1
    wait 100ms
    write hog 1

    """
  stdout = """
    [    0.000000] east: session 1 began with hog
    [    0.000000] east: logged out, so every process is asked to exit
    [    1.500000] east: hog is saving, and has until 2.500000
    [    2.000000] east: lingered: process faker (child of hog, 100 bytes unsaved), forced to exit
    [    2.400000] east: hog is saving, and has until 3.000000
    [    3.000000] east: lingered: process hog (child of init, 97 bytes unsaved), forced to exit
    [    3.000000] east: ready 3s after logout: 0 exited, 2 forced, 0 destroyed, 0 transferred
    [    3.000000] line 14: refused: no process named hog is running

    """
  with_tool(() => {
    expect run_command("--deadline 3s", input: script) == CommandResult { stdout }
  })
}

test "a pinned process is never used again, and a pinned job keeps the seat closed" with scenarios {
  script = """
    login east reader
    save reader 5
    create reader job draft
    pin reader
    pin draft
    logout east
    wait 1m
    approve draft
    login east next
    unpin reader
    exit reader

    """
  stdout = """
    [    0.000000] east: session 1 began with reader
    [    0.000000] east: logged out, so every process is asked to exit
    [    2.000000] east: lingered: pinned process reader (child of init, 5 bytes unsaved), forced to exit once it's unpinned
    [    2.000000] east: lingered: pinned print job draft, destroyed once it's unpinned
    [   60.000000] line 8: refused: draft is already being destroyed
    [   60.000000] line 9: refused: the seat isn't ready
    [   60.000000] east: reader was unpinned, and is gone
    [   60.000000] line 11: refused: no process named reader is running
    [   60.000000] east: never became ready, because of pinned print job draft

    """
  with_tool(() => {
    expect run_command("", input: script) == CommandResult { exit_code: 1, stdout }
  })
}

test "with --grace 0s a seat is cleared at the logout, in a script whose lines end with CR LF"
    with scenarios {
  script = """
    login east shell
    trap shell
    create shell sem lock
    create shell msgq inbox
    create shell tmp scratch
    approve scratch
    logout east
    login east shell

    """
  stdout = """
    [    0.000000] east: session 1 began with shell
    [    0.000000] line 6: refused: scratch isn't a print job
    [    0.000000] east: logged out, so every process is asked to exit
    [    0.000000] east: lingered: process shell (child of init), forced to exit
    [    0.000000] east: lingered: semaphore lock, destroyed
    [    0.000000] east: lingered: message queue inbox, destroyed
    [    0.000000] east: lingered: temporary file scratch, destroyed
    [    0.000000] east: ready 0s after logout: 0 exited, 1 forced, 3 destroyed, 0 transferred
    [    0.000000] east: session 2 began with shell
    [    0.000000] east: still in use

    """
  with_tool(() => {
    expect run_command("--grace 0s", input: script.replace("\n", "\r\n"))
      == CommandResult { stdout }
  })
}

test "a run goes on past its refusals, and a save's last write earns time" with scenarios {
  script = """
    login east editor
    trap editor
    write editor 1
    save editor 5
    save editor 5
    write editor 6
    unpin editor
    pin ghost
    exit init
    logout east
    spawn editor heir
    wait 1.5s
    write editor 5
    show west

    """
  stdout = """
    [    0.000000] east: session 1 began with editor
    [    0.000000] line 3: refused: no save is under way
    [    0.000000] line 5: refused: a save is already under way
    [    0.000000] line 6: refused: that's more than is left to save
    [    0.000000] line 7: refused: editor isn't pinned
    [    0.000000] line 8: refused: nothing is named ghost
    [    0.000000] line 9: refused: the system never ends
    [    0.000000] east: logged out, so every process is asked to exit
    [    0.000000] line 11: refused: editor can't start a process after logout
    [    1.500000] east: editor finished its save, and has until 2.500000
    [    1.500000] west: owns nothing
    [    2.500000] east: lingered: process editor (child of init), forced to exit
    [    2.500000] east: ready 2.5s after logout: 0 exited, 1 forced, 0 destroyed, 0 transferred

    """
  with_tool(() => {
    expect run_command("", input: script) == CommandResult { stdout }
  })
}
