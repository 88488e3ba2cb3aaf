# clearseat

A library's computers pass from visitor to visitor, and a leftover process or piece of shared memory
can expose the last person's work. clearseat is a session manager that clears a seat in stages, and
only lets the next visitor in once nothing of the last one's is left. It also times booked sessions,
keeps a waiting line for each seat, and lets a visitor print without logging out.

You give it a script of what the visitors do, and it reports what lingered and when each seat became
ready. The script runs on a simulated kernel, which has a clock of its own and touches none of your
computer's processes.

## A first run
This script is examples/library.txt, which you can copy to start your own:

    # A visitor leaves an essay half saved, an updater that has detached itself, and two print jobs.
    login east shell
    spawn shell editor
    spawn shell updater
    trap updater
    detach updater
    create updater shm history
    create editor job essay
    create editor job draft
    approve essay
    save editor 3000

    wait 30m
    logout east
    wait 1.5s
    write editor 1000
    login east next-shell    # This is too soon.
    wait 800ms
    write editor 2000
    login east next-shell
    show system

Build the program and run the script, from the top of the project:

    stet build -o tmp/clearseat
    tmp/clearseat examples/library.txt

The program prints this report. Each line begins with the seconds since the script began.

    [    0.000000] east: session 1 began with shell
    [ 1800.000000] east: logged out, so every process is asked to exit
    [ 1800.000000] east: shell exited
    [ 1801.500000] east: editor is saving, and has until 1802.500000
    [ 1801.500000] line 17: refused: the seat isn't ready
    [ 1802.000000] east: lingered: process updater (detached), forced to exit
    [ 1802.300000] east: editor exited
    [ 1802.300000] east: lingered: shared memory history, destroyed
    [ 1802.300000] east: approved print job essay went to the system
    [ 1802.300000] east: lingered: print job draft, destroyed
    [ 1802.300000] east: ready 2.3s after logout: 2 exited, 1 forced, 2 destroyed, 1 transferred
    [ 1802.300000] east: session 2 began with next-shell
    [ 1802.300000] system: owns process init (no parent)
    [ 1802.300000] system: owns approved print job essay
    [ 1802.300000] east: still in use

The editor got extra time to finish its save, the updater was forced to exit, and the approved essay
went to the system. The refusal is for the script's line 17, the login that came too soon.

## Options and exit codes
The command is `clearseat [OPTIONS] [SCRIPT]`. With no script, it reads standard input.

| Option | Default | What it sets |
|-|-|-|
| `--grace TIME` | 2s | Every process has this long to exit after a logout. |
| `--extension TIME` | 1s | A process that's saving has this long after each write. |
| `--deadline TIME` | 10s | Every process has been forced by this long after the logout. It can't be less than `--grace`. |
| `--warning TIME` | 5m | A booked visitor is warned when this much is left. With `0s` there's no warning. |

Each can be from 0s to 10,000 years, and one that's finer than a microsecond is refused.

The program exits with 0 if every seat that was logged out became ready, and with 1 if one never
did. It exits with 2 for a wrong option, a mistake in the script, or a failed read or write. If the
pipe that it's writing to is closed, as by `| head`, it ends quietly with 141.

## Scripts
A script has one command on each line. A `#` starts a comment at the start of a line, or after a
space or a tab. Anywhere else it's part of its word, so `pc#1` is a name and `wait 1s#x` is a
mistake. Time only passes in a `wait`. If the kernel refuses a command, the report says why, and the
script goes on. A line that makes no sense is a *mistake*, which ends the run there, after the
report of the lines before it.

When the script ends, logouts and bookings run their course, and the lines go on being served.
Sessions begun by `login` are left open. The report then lists each seat that's still in use or
never became ready, with its line.

| Command | What happens |
|-|-|
| `login SEAT PROCESS` | A session begins, with one process. |
| `logout SEAT [VISITOR]` | The stages below begin. |
| `book PROCESS TIME SEAT...` | A session of that length begins at the first free seat, or the visitor waits for them all. |
| `renew SEAT TIME [VISITOR]` | The seat's booking gets 1s to 24h more, unless someone is waiting for it. |
| `leave PROCESS` | A waiting visitor leaves every line. |
| `wait TIME` | Time passes, such as `250ms`, `1.5s` or `30m`. |
| `spawn PROCESS CHILD` | A process starts another. |
| `detach PROCESS` | It leaves its parent, as a daemon does. |
| `reparent PROCESS PARENT` | An older process, in any session, adopts it. |
| `trap PROCESS` | It will stay when it's asked to exit. |
| `save PROCESS BYTES` | It begins a save of that size. |
| `write PROCESS BYTES` | It writes part of that save. |
| `exit PROCESS` | It exits, and leaves its children and objects behind. After the logout, the report says how much of its save was unwritten, if any. |
| `create PROCESS KIND OBJECT` | It creates a `shm`, `sem`, `msgq`, `key`, `tmp` or print `job`. |
| `remove PROCESS OBJECT` | It destroys an object of its own session's, unless that's an approved job and the visitor has logged out. |
| `approve JOB` | The staff approve a print job. |
| `print PROCESS JOB` | The process sends an approved job of its own session's to the system at once, unless the visitor has logged out. |
| `pin NAME`, `unpin NAME` | A device holds a process or an object, and lets go. Meanwhile it can't run or be freed. |
| `show SEAT` | The report lists what the seat's session owns, and then its line. |

The system is the seat `system`, and starts with the process `init`.

A time in a script is rounded down to the microsecond. In each part of it, digits finer than a
nanosecond are dropped first, so `wait 56.999999us0.6ns` waits 56us, and not 57us.

**Without VISITOR, `logout` and `renew` act on whoever is at the seat.** If Ann's time has just
ended and Bob has sat down, `logout east` throws Bob out, and `renew east 30m` gives him her
minutes. So name the visitor, as in `logout east ann`. If the seat's open session began with another
name, that changes nothing, and is refused with `ann isn't the visitor at that seat`. VISITOR is the
name in the session's `login` or `book` line, even if that process has exited or its name has been
reused.

## A logout
Every process and object carries the tag of the session that it descends from. At logout:

1. **Each process is asked to exit.** It does so at once, unless it's saving, is pinned or traps the
   request. The session can't start any more processes.
2. **Saves get limited time.** Every process has `--grace` from the logout. Writing at least a byte
   of a save gives that process until `--extension` after the write, if that's later, but never past
   `--deadline` from the logout.
3. **The rest are forced,** each when its own time is up.
4. **The objects are cleared,** once no process is running. Approved print jobs go to the system,
   even if they're pinned, and the other objects are destroyed. From the logout on, the session
   can't cancel an approved job.
5. **The seat is ready** when the session owns nothing. Something that a device has pinned delays
   that until it's unpinned, even past the final deadline, and for ever if need be.

## Booked time
`book` asks for 1s to 24h at any one of the seats that it names. It takes the first that's free, or
else the visitor joins the back of each one's line. A seat goes to the first in its line at the
instant that it's ready. They leave their other lines, and their time starts then.

Two slips in a booking are mistakes, which end the run. After a bad TIME, they're reported in this
order:
- A space in the time, as in `book ann 1h 30m east`. That's when an option such as `--warning` would
  read TIME and the next word as one time, so `30` and `2d` can still be seats after `1h`.
- A comma in any of the seats, as in `book ann 1h east, west`.

Any other word names a seat. There's no list of seats to check it against, so **a misspelled seat is
a new one:** `book ann 1h eats` starts Ann's hour at `eats`.

A warning comes `--warning` before the end, or at once if no more than that is left. When the time
is up, the session is logged out. A session begun by `login` has no limit.

examples/busy-day.txt has five visitors who share two seats, and examples/busy-day.out is its
report.

## Printing without logging out
With `print`, any process of an open session sends one of that session's print jobs to the system,
once the staff have approved it:

    book ann 1h east
    create ann job essay
    approve essay
    wait 1m
    print ann essay

The report then has:

    [   60.000000] east: print job essay was sent to the system

A pinned job goes too, and stays pinned. From then on it's like any other job of the system's: it
keeps its name, and stays until one of the system's processes removes it. The session carries on,
and its ready line doesn't count the job. Once the visitor has logged out, or their time is up,
`print` is refused, and the logout deals with the job.

## What's proved
The proofs are about the simulated kernel, and hold for any options and any series of commands. The
kernel records *events*, which the program then prints as lines of the report. The numbers below are
those of the rules in NOTES.md, and a logout includes the one at the end of a booking.

1. **A clean seat.** A seat is only declared ready, or given to a new visitor, once its last session
   owns nothing. After a logout, only a running process or a pin can delay that.
2. **Fair time.** A logout gives each process exactly the grace, and only writing part of its own
   save earns it more. No process is forced before its time is up, and a logout clears no object
   while a process of its session is running.
3. **The final deadline.** No process is still running once its final deadline has come. One that's
   pinned is still forced on time, and never runs again.
4. **Tags.** A new process or object belongs to its creator's session. Nothing ever changes session,
   apart from an approved print job that goes to the system.
5. **Print jobs.** Only an approved print job outlives its session. `print` moves that one job to
   the system, and changes nothing else. A job that's approved at the logout, or after it, is the
   system's by the time that the seat is ready. It then stays until a system process removes it.
6. **Other sessions.** Clearing a session leaves every other session's processes and objects as they
   were, though the system may gain print jobs and a waiting visitor may get the seat.
7. **The report.** Each job that's sent, each process that ends after its logout, and each object
   that a logout destroys or transfers gets exactly one event for that. A process's event gives the
   bytes that were left of its save, and a seat's ready event has the true time and counts.
8. **The lines.** `book` gives the first free seat of those named, or else the last place in each of
   their lines. A seat goes to whoever joined its line first, at the instant that it's ready. Nobody
   is seated twice, or taken out of a line unless they're seated or leave.
9. **Booked time.** A booking ends after exactly the time asked for and its renewals, counted from
   when the visitor sits down, unless a `logout` comes first or the end is past the clock's 10,000
   years. A session begun by `login` only ends by `logout`.
10. **The visitor who was meant.** A `logout` or `renew` that names a visitor never ends or changes
    the session of a visitor with another name.
11. **Names.** Two different words never stand for the same visitor, process or object.

It's also proved that a refused command changes nothing, and just when each of the kernel's commands
is accepted, apart from `reparent`.

The proofs don't rule out a panic or a command that never ends. An index, a sum or an assumption
that isn't proved safe is checked as the program runs, and would stop it with a panic. The proofs
also trust four one-line functions: which session owns something (`tag_of`), which is the latest at
a seat (`tag_at`), whether a visitor is waiting (the lines' `has`), and which of two timers is first
(`rings_first`).

## What's only tested
- The script and the options are read rightly, and each name is read whole.
- Every event is printed and worded rightly, and the exit codes are right.
- Each login, booking, warning, end, logout and extension is reported when it happens, and events
  come in the right order, even when sessions tie.
- A refusal gives the right reason, `show` lists the right things, and a waiting visitor's number
  and time in line are right.
- Each process has the right parent, and the right changes of parent are accepted.
- Bookings run their course when the script ends.
- Every command ends without a panic, and cleanup and `print` take no time over unrelated entries.

Besides scripts written by hand, the tests run random days at three seats. They compare the whole
report with a plain model's, and audit it for harm to a visitor. test/scale.sh runs the built
program on very large scripts.

## Finding your way in the code
To check a change, run `stet prove --thorough` and then `stet test --thorough --scripts`.

| In src/ | What's there |
|-|-|
| main, policy, script, syntax, report | They read the options and the script, run each line, and word the report. |
| kernel | It has the kernel's state, and the claims that every call keeps. |
| login, process_calls, object_calls, pins, listings | They have the kernel's calls, by subject. |
| logout, process, countdown | They have the stages of a logout, and decide who gets extra time. |
| desk, booking, lines | They have the bookings, the lines and the handovers. |
| timers, span | They have the clock. Deadlines, warnings and ends share one set of timers. |
| registry | It threads each session's entries onto its own linked lists, so cleanup takes time in proportion to that session alone. |
| rules, terms | They spell out the rules in NOTES.md for the claims. |
| schedule, lemmas | They have what the proofs need to know about the queues and the timers. |
| tests/ | It has a file of tests for each subject, with that subject's audit, and the random days. |
| model.tests | It has the plain model, which shares no code with the program. |

A script of 1.9 million lines, with 100,000 logouts beside a million unrelated entries, takes about
0.4 s and 165 MB. Serving a line of 200,000 visitors takes 0.5 s and 250 MB, and 200,000 booked
seats with a line at each take 2 s and 500 MB. Creating, approving and sending 200,000 jobs takes
0.2 s and 30 MB. Memory grows with the number of sessions, of renewals and of different names, and
with the report of a single wait.
