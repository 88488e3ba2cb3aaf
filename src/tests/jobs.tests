// What a logout does with print jobs (rule 5 in NOTES.md). printing.tests has `print`.
import ../events { Kind }
import ../policy { Policy }
import ./reports { run }

test "approved print jobs go to the system, out of the next visitor's reach" {
  script = """
    login east shell
    trap shell
    create shell job essay
    create shell job draft
    create shell job ticket
    create shell shm cache
    approve essay
    approve cache
    logout east
    wait 1s
    approve ticket
    exit shell
    approve draft
    login east shell
    remove shell essay
    remove init ticket
    show system
    logout east
    """
  expect run(script) == """
    [    0.000000] east: session 1 began with shell
    [    0.000000] line 8: refused: cache isn't a print job
    [    0.000000] east: logged out, so every process is asked to exit
    [    1.000000] east: shell exited
    [    1.000000] east: approved print job essay went to the system
    [    1.000000] east: lingered: print job draft, destroyed
    [    1.000000] east: approved print job ticket went to the system
    [    1.000000] east: lingered: shared memory cache, destroyed
    [    1.000000] east: ready 1s after logout: 1 exited, 0 forced, 2 destroyed, 2 transferred
    [    1.000000] line 13: refused: there's no object named draft
    [    1.000000] east: session 2 began with shell
    [    1.000000] line 15: refused: essay belongs to another session
    [    1.000000] system: owns process init (no parent)
    [    1.000000] system: owns approved print job essay
    [    1.000000] east: logged out, so every process is asked to exit
    [    1.000000] east: shell exited
    [    1.000000] east: ready 0s after logout: 1 exited, 0 forced, 0 destroyed, 0 transferred
    """
}

test "no other kind of object can be approved, so each is destroyed, reported and counted" {
  kind = each(Kind.all.filter(other => other != :job))
  script = """
    login east shell
    create shell {kind.name} secret
    approve secret
    logout east
    show system
    """
  expect run(script) == """
    [    0.000000] east: session 1 began with shell
    [    0.000000] line 3: refused: secret isn't a print job
    [    0.000000] east: logged out, so every process is asked to exit
    [    0.000000] east: shell exited
    [    0.000000] east: lingered: {kind.title} secret, destroyed
    [    0.000000] east: ready 0s after logout: 1 exited, 0 forced, 1 destroyed, 0 transferred
    [    0.000000] system: owns process init (no parent)
    """
}

test "an approval doesn't pass to a new job with the same name" {
  script = """
    login east shell
    create shell job essay
    approve essay
    remove shell essay
    create shell job essay
    logout east
    """
  expect run(script).ends_with("1 destroyed, 0 transferred")
}

test "a lingering process can't cancel an approved job" {
  script = """
    login east shell
    spawn shell updater
    trap updater
    create shell job essay
    approve essay
    logout east
    wait 1s
    remove updater essay
    wait 1s
    show system
    """
  expect run(script) == """
    [    0.000000] east: session 1 began with shell
    [    0.000000] east: logged out, so every process is asked to exit
    [    0.000000] east: shell exited
    [    1.000000] line 8: refused: essay is approved, and can't be cancelled after logout
    [    2.000000] east: lingered: process updater (orphaned), forced to exit
    [    2.000000] east: approved print job essay went to the system
    [    2.000000] east: ready 2s after logout: 1 exited, 1 forced, 0 destroyed, 1 transferred
    [    2.000000] system: owns process init (no parent)
    [    2.000000] system: owns approved print job essay
    """
}

test "a job is safe once it's both approved and logged out, and nothing else is" {
  script = """
    login east shell
    trap shell
    create shell job oops
    create shell job draft
    create shell job late
    create shell shm cache
    approve oops
    remove shell oops
    logout east
    remove shell draft
    remove shell cache
    approve late
    remove shell late
    show east
    exit shell
    """
  expect run(script) == """
    [    0.000000] east: session 1 began with shell
    [    0.000000] east: logged out, so every process is asked to exit
    [    0.000000] line 13: refused: late is approved, and can't be cancelled after logout
    [    0.000000] east: owns process shell (child of init)
    [    0.000000] east: owns approved print job late
    [    0.000000] east: shell exited
    [    0.000000] east: approved print job late went to the system
    [    0.000000] east: ready 0s after logout: 1 exited, 0 forced, 0 destroyed, 1 transferred
    """
}

test "any other reason to refuse a remove comes first, and the system can remove a job it got" {
  script = """
    login east shell
    login west other
    trap shell
    create shell job essay
    approve essay
    logout east
    pin essay
    remove shell essay
    unpin essay
    remove other essay
    remove init essay
    remove shell essay
    wait 2s
    remove init essay
    show system
    """
  expect run(script) == """
    [    0.000000] east: session 1 began with shell
    [    0.000000] west: session 2 began with other
    [    0.000000] east: logged out, so every process is asked to exit
    [    0.000000] line 8: refused: essay is pinned
    [    0.000000] line 10: refused: essay belongs to another session
    [    0.000000] line 11: refused: essay belongs to another session
    [    0.000000] line 12: refused: essay is approved, and can't be cancelled after logout
    [    2.000000] east: lingered: process shell (child of init), forced to exit
    [    2.000000] east: approved print job essay went to the system
    [    2.000000] east: ready 2s after logout: 0 exited, 1 forced, 0 destroyed, 1 transferred
    [    2.000000] system: owns process init (no parent)
    [    2.000000] west: still in use
    """
}

test "a job and a save that both begin after the logout aren't lost silently either" {
  script = """
    login east editor
    trap editor
    logout east
    wait 500ms
    create editor job notes
    approve notes
    save editor 1234567
    write editor 567
    remove editor notes
    wait 1500ms
    exit editor
    """
  expect run(script, Policy { grace: 1s, extension: 2s }) == """
    [    0.000000] east: session 1 began with editor
    [    0.000000] east: logged out, so every process is asked to exit
    [    0.500000] east: editor is saving, and has until 2.500000
    [    0.500000] line 9: refused: notes is approved, and can't be cancelled after logout
    [    2.000000] east: editor exited with 1,234,000 bytes unsaved
    [    2.000000] east: approved print job notes went to the system
    [    2.000000] east: ready 2s after logout: 1 exited, 0 forced, 0 destroyed, 1 transferred
    """
}
