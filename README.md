# clearseat

A session manager for shared library computers, on a simulated kernel. It runs a script of visitors'
sessions, ends each one in stages, and reports what lingered and when the seat became ready. It also
times booked sessions, keeps a waiting line for each seat, and lets a visitor print without logging
out. The kernel has a clock of its own, and touches none of your computer's processes.

    stet build -o tmp/clearseat
    tmp/clearseat examples/library.txt

That script, which you can copy to start your own, prints:

    [    0.000000] east: session 1 began with shell
    [ 1800.000000] east: logged out, so every process is asked to exit
    [ 1800.000000] east: shell exited
    [ 1801.500000] east: editor is saving, and has until 1802.500000
    [ 1801.500000] line 17: refused: the seat isn't ready
    [ 1802.000000] east: lingered: process updater (detached), forced to exit
    [ 1802.300000] east: editor exited
    [ 1802.300000] east: lingered: shared memory history, destroyed
    [ 1802.300000] east: approved print job essay went to the system
    [ 1802.300000] east: lingered: print job draft, destroyed
    [ 1802.300000] east: ready 2.3s after logout: 2 exited, 1 forced, 2 destroyed, 1 transferred
    [ 1802.300000] east: session 2 began with next-shell
    [ 1802.300000] system: owns process init (no parent)
    [ 1802.300000] system: owns approved print job essay
    [ 1802.300000] east: still in use

With no file, it reads standard input. It exits with 0 if every seat that was logged out became
ready, 1 if one never did, and 2 for a wrong option, a line that makes no sense, or a failed read or
write. If the pipe that it's writing to is closed, as by `| head`, it ends quietly with 141.

## A logout
Every process and object carries the tag of the session that it descends from. At logout:

1. **Each process is asked to exit.** It does so at once, unless it's saving, is pinned or traps the
   request. The session can't start any more processes.
2. **Saves get limited time.** Every process has `--grace` (2s) from the logout. Writing at least a
   byte of a save gives that process until `--extension` (1s) after the write, but never past
   `--deadline` (10s) from the logout.
3. **The rest are forced,** each when its own time is up.
4. **The objects are cleared,** once no process is running. Approved print jobs go to the system,
   even if they're pinned, and the other objects are destroyed. From the logout on, the session
   can't cancel an approved job.
5. **The seat is ready** when the session owns nothing. Something that a device has pinned delays
   that until it's unpinned, even past the final deadline, and for ever if need be.

## Booked time
`book` asks for 1s to 24h at any one of the seats that it names. It takes the first that's free, or
else the visitor joins the back of each one's line. A seat goes to the first in its line at the
instant that it's ready. They leave their other lines, and their time starts then.

Two slips in a booking are mistakes, which end the run. After a bad TIME, they're reported in this
order:
- A space in the time, as in `book ann 1h 30m east`. That's when an option such as `--warning` would
  read TIME and the next word as one time, so `30` and `2d` can still be seats after `1h`.
- A comma in any of the seats, as in `book ann 1h east, west`.

Any other word names a seat. There's no list of seats to check it against, so **a misspelled seat is
a new one:** `book ann 1h eats` starts Ann's hour at `eats`.

A warning comes `--warning` (5m) before the end, or at once if no more than that is left. With
`--warning 0s` there's none. When the time is up, the session is logged out. A session begun by
`login` has no limit.

Here is a busy day, examples/busy-day.txt:

    # Two seats, and more visitors than that.
    book ann 30m east west
    book bob 20m east west
    save ann 3000

    wait 16m
    renew west 20m           # Nobody is waiting yet.
    book cy 1h east west
    book di 15m east
    book ed 15m west
    renew east 10m

    wait 14m                 # Ann's time is up, in the middle of a save.
    leave ed
    show east
    wait 800ms
    write ann 3000

It prints:

    [    0.000000] east: session 1 began with ann
    [    0.000000] east: booked until 1800.000000
    [    0.000000] west: session 2 began with bob
    [    0.000000] west: booked until 1200.000000
    [  900.000000] west: warning: 300s left
    [  960.000000] west: booked until 2400.000000
    [  960.000000] east: cy is number 1 in line
    [  960.000000] west: cy is number 1 in line
    [  960.000000] east: di is number 2 in line
    [  960.000000] west: ed is number 2 in line
    [  960.000000] line 11: refused: someone is waiting for that seat
    [ 1500.000000] east: warning: 300s left
    [ 1800.000000] east: time is up
    [ 1800.000000] east: logged out, so every process is asked to exit
    [ 1800.000000] east: owns process ann (child of init, 3,000 bytes unsaved)
    [ 1800.000000] east: cy is number 1 in line
    [ 1800.000000] east: di is number 2 in line
    [ 1800.800000] east: ann exited
    [ 1800.800000] east: ready 800ms after logout: 1 exited, 0 forced, 0 destroyed, 0 transferred
    [ 1800.800000] east: session 3 began with cy, after waiting 840.8s
    [ 1800.800000] east: booked until 5400.800000
    [ 2100.000000] west: warning: 300s left
    [ 2400.000000] west: time is up
    [ 2400.000000] west: logged out, so every process is asked to exit
    [ 2400.000000] west: bob exited
    [ 2400.000000] west: ready 0s after logout: 1 exited, 0 forced, 0 destroyed, 0 transferred
    [ 5100.800000] east: warning: 300s left
    [ 5400.800000] east: time is up
    [ 5400.800000] east: logged out, so every process is asked to exit
    [ 5400.800000] east: cy exited
    [ 5400.800000] east: ready 0s after logout: 1 exited, 0 forced, 0 destroyed, 0 transferred
    [ 5400.800000] east: session 4 began with di, after waiting 4440.8s
    [ 5400.800000] east: booked until 6300.800000
    [ 6000.800000] east: warning: 300s left
    [ 6300.800000] east: time is up
    [ 6300.800000] east: logged out, so every process is asked to exit
    [ 6300.800000] east: di exited
    [ 6300.800000] east: ready 0s after logout: 1 exited, 0 forced, 0 destroyed, 0 transferred

## Printing without logging out
With `print`, any process of an open session sends one of that session's print jobs to the system,
once the staff have approved it:

    book ann 1h east
    create ann job essay
    approve essay
    wait 1m
    print ann essay

The report then has:

    [   60.000000] east: print job essay was sent to the system

A pinned job goes too, and stays pinned. From then on it's like any other job of the system's: it
keeps its name, and stays until one of the system's processes removes it. The session carries on,
and its ready line doesn't count the job. Once the visitor has logged out, or their time is up,
`print` is refused, and the logout deals with the job.

## Scripts
A script has one command on each line. A `#` starts a comment at the start of a line, or after a
space or a tab. Anywhere else it's part of its word, so `pc#1` is a name and `wait 1s#x` is a
mistake. Time only passes in a `wait`. If the kernel refuses a command, the report says why, and the
script goes on. A line that makes no sense is a *mistake*, which ends the run there, after the
report of the lines before it.

When the script ends, logouts and bookings run their course, and the lines go on being served.
Sessions begun by `login` are left open. The report then lists each seat that's still in use or
never became ready, with its line.

| Command | What happens |
|-|-|
| `login SEAT PROCESS` | A session begins, with one process. |
| `logout SEAT [VISITOR]` | The stages above begin. |
| `book PROCESS TIME SEAT...` | A session of that length begins at the first free seat, or the visitor waits for them all. |
| `renew SEAT TIME [VISITOR]` | The seat's booking gets 1s to 24h more, unless someone is waiting for it. |
| `leave PROCESS` | A waiting visitor leaves every line. |
| `wait TIME` | Time passes, such as `250ms`, `1.5s` or `30m`. |
| `spawn PROCESS CHILD` | A process starts another. |
| `detach PROCESS` | It leaves its parent, as a daemon does. |
| `reparent PROCESS PARENT` | An older process, in any session, adopts it. |
| `trap PROCESS` | It will stay when it's asked to exit. |
| `save PROCESS BYTES` | It begins a save of that size. |
| `write PROCESS BYTES` | It writes part of that save. |
| `exit PROCESS` | It exits, and leaves its children and objects behind. After the logout, the report says how much of its save was unwritten, if any. |
| `create PROCESS KIND OBJECT` | It creates a `shm`, `sem`, `msgq`, `key`, `tmp` or print `job`. |
| `remove PROCESS OBJECT` | It destroys an object of its own session's, unless that's an approved job and the visitor has logged out. |
| `approve JOB` | The staff approve a print job. |
| `print PROCESS JOB` | The process sends an approved job of its own session's to the system at once, unless the visitor has logged out. |
| `pin NAME`, `unpin NAME` | A device holds a process or an object, and lets go. Meanwhile it can't run or be freed. |
| `show SEAT` | The report lists what the seat's session owns, and then its line. |

The system is the seat `system`, and starts with the process `init`.

A time in a script is rounded down to the microsecond. In each part of it, digits finer than a
nanosecond are dropped first, so `wait 56.999999us0.6ns` waits 56us, and not 57us. An option
that's finer than a microsecond is refused.

**Without VISITOR, `logout` and `renew` act on whoever is at the seat.** If Ann's time has just
ended and Bob has sat down, `logout east` throws Bob out, and `renew east 30m` gives him her
minutes. So name the visitor, as in `logout east ann`. If the seat's open session began with another
name, that changes nothing, and is refused with `ann isn't the visitor at that seat`. VISITOR is the
name in the session's `login` or `book` line, even if that process has exited or its name has been
reused.

## How it works
src/registry.stet threads each session's entries onto its own doubly linked lists, so cleanup takes
time in proportion to that session alone. src/logout.stet has the stages. It keeps a session's
processes in order of deadline, with one timer for each closing session. src/kernel.stet has the
other calls, and src/process.stet and src/countdown.stet decide who gets extra time. src/desk.stet
has the bookings and the handovers, and src/lines.stet keeps the lines. Deadlines, warnings and ends
share the timers in src/timers.stet, and a wait rings them one call at a time.

The claims are on `Kernel` and its calls. src/rules.stet spells out each rule in the words of
src/terms.stet, and src/schedule.stet has what the proofs need to know about the queues and timers.

A script of 1.9 million lines, with 100,000 logouts beside a million unrelated entries, takes about
0.4 s and 165 MB. Serving a line of 200,000 visitors takes 0.5 s and 250 MB, and 200,000 booked seats
with a line at each take 2 s and 500 MB. Creating, approving and sending 200,000 jobs takes 0.2 s and
30 MB. Memory grows with the number of sessions, of renewals and of different names, and with the
report of a single wait.

## What's proved
The proofs are about the simulated kernel, and hold for any options and any series of commands. The
kernel records *events*, which the program then prints as lines of the report. Reading the script
and printing those lines are only tested. The numbers below are those of the rules in NOTES.md, and
a logout includes the one at the end of a booking.

1. **A clean seat.** A seat is only declared ready once its session owns no process or object, and
   that session never owns one again. A new visitor's process is all that's at their seat. Nothing
   that's pinned is freed. After a logout, only a running process or a pin can keep the seat from
   being ready, and a ready seat accepts any login whose name is free.
2. **Fair time.** A logout gives each process exactly the grace. The only way to get more is to
   write at least a byte of its own save. It then has until one extension after the write, if that's
   later, but never past the final deadline. Before the logout, a process only stops if it calls
   `exit`. After it, it also stops when its time is up, or when it isn't saving, pinned or trapping
   the request. A process only saves or traps if it asked to, and a trap is never undone. A logout
   clears no object while one of the session's processes is running.
3. **The final deadline.** No process is still running once its final deadline has come. One that
   has to be forced is forced at the very instant that its time is up. If it's pinned then, it never
   runs again.
4. **Tags.** A new process or object belongs to its creator's session. Detaching and changing
   parents don't alter that. Nothing ever changes session, apart from an approved print job that
   goes to the system.
5. **Print jobs.** Only a print job can be approved, only `approve` does that, and no object changes
   its kind. A job that's approved at the logout, or after it, is the system's by the time that the
   seat is ready. Nothing else outlives a session, apart from approved jobs that were sent earlier.
   A process can remove any object of its own session's, unless the process or the object is pinned,
   or it's an approved job and the visitor has logged out. Nothing but `remove` ends an approved
   job.
   `print` is accepted if the process is running and isn't pinned, its visitor
   hasn't logged out, and the job is an approved one of that visitor's, and not otherwise. The job
   goes to the end of the system's objects, and stays there until a system process removes it. So
   it can't be sent again, and no logout touches it. It gets exactly one event, which names the
   session that it came from, and the ready line doesn't count it. No job is falsely said to have
   been sent.
   The job keeps its approval and any pin. Every other object and
   process, every session, booking and line, and the clock stay as they were.
6. **Other sessions.** Clearing a session leaves every other session's processes, objects and counts
   as they were, and neither logs it out nor makes it ready. The system may gain print jobs, and a
   waiting visitor may get the seat. The lists that a logout follows hold all of its own session's
   processes and objects, and nobody else's.
7. **The report.** Whatever exits after a logout, is forced, destroyed or transferred, or goes at
   last when it's unpinned, gets exactly one event for that, which names it and its session. Only
   `remove`, and an `exit` before the logout, end something with no event. A seat that becomes ready
   gets exactly one event too, whose counts match what was reported. None of these events is ever
   false, and these details are right:
   - when a logout happened, when the seat became ready, and how long that took
   - the new deadline of a process that gets extra time, and whether it's still saving
   - the kind of whatever lingered, whether it was pinned, and its unsaved bytes

   When a process exits or is forced after its visitor's logout, its event gives
   exactly the bytes that were left of its save. Only its own writes make that number smaller.
8. **The lines.** `book` gives the first free seat of those named, or else the last place in each of
   their lines and in no other. A seat is handed over at the instant that it's ready, and never
   sooner, to whoever joined its line first. They get one session, and leave every line. Only that
   and their own `leave` take a visitor out of a line, and until then their name is kept for them.
9. **Booked time.** A booking lasts exactly the time asked for, from when the visitor sits down.
    Only `renew` moves its end, by exactly the time given. That's accepted if a booked session is
    open at the seat, any visitor that it names is that session's, and nobody is waiting for the
    seat, and not otherwise. The visitor is logged out at the very end, unless a `logout` comes
    first or the end is past the clock's 10,000 years. A session begun by `login` only ends by
    `logout`. Any event for a booking, a warning or the time's being up agrees with the booking's
    true end.
10. **The visitor who was meant.** A session's visitor is the name in its `login` or `book`, and
    never changes. A `logout` or `renew` that names a visitor is accepted if it would be without the
    name and the seat's session is that visitor's, and not otherwise. It leaves every session that
    began with another name as it was, with its processes, objects and booking. As at any logout,
    the system may gain print jobs, and a waiting visitor may get the seat.
11. **Names.** Two different words never stand for the same visitor, process or object. That each
    word is read whole from its line is only tested.

A command that's refused changes nothing.

The proofs don't rule out a panic or a command that never ends. They also trust three one-line
lookups: which session owns something (`tag_of`), which is the latest at a seat (`tag_at`), and
whether a visitor is waiting (the lines' `has`).

## What's only tested
- That each line of a script is read rightly, including where its comment starts and the mistakes in
  a booking, that the options reach the kernel, that every event is printed and worded rightly, and
  the exit codes.
- The order of the events and of sessions that tie, the times of events other than those above, that
  each login, booking, end, logout and extension gets an event, the reason for a refusal, and what
  `show` lists.
- Whether and when a warning comes, the numbers in a line, how long a visitor is said to have
  waited, and that bookings run their course when the script ends.
- Who is whose parent, and which changes of parent are accepted.
- That every command ends without a panic, and that cleanup and `print` take no time over unrelated
  entries.

The tests compare whole reports with a plain model's on random days at three seats. Those have every
kind of object, and waits that hit a deadline or miss it by a microsecond. Other random days check
what the report says of saves, and its refusals, against what the sessions own, and that every save
that's cut short after a logout is printed with its size. Days with bookings are compared with the
model too, and their reports are audited for anyone who's passed over, seated twice, forgotten or
given the wrong time. Both kinds of day send jobs, and another audit compares what `show` lists
before and after each `print`. Both name visitors too, and a twin that skips each command meant for
someone else has to give the same report. Names are tried with every printable ASCII character, and
the word after a booking's time is checked against what `--warning` reads. test/scale.sh runs the
built program on the large scripts.

## What's checked at run time
Indexes and arithmetic that aren't proved safe are checked as the program runs. So are a few of the
kernel's own assumptions, such as that a process is only asked to exit once. If one of those checks
failed, the program would stop with a panic.
