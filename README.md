# clearseat

A session manager for shared library computers, on a simulated kernel. It runs a script of visitors'
sessions, ends each one in stages, and reports what lingered and when the seat became ready. It also
times booked sessions, keeps a waiting line for each seat, and lets a visitor print without logging
out.

    stet build -o tmp/clearseat
    tmp/clearseat examples/library.txt

That script, which you can copy to start your own, prints:

    [    0.000000] east: session 1 began with shell
    [ 1800.000000] east: logged out, so every process is asked to exit
    [ 1800.000000] east: shell exited
    [ 1801.500000] east: editor is saving, and has until 1802.500000
    [ 1801.500000] line 17: refused: the seat isn't ready
    [ 1802.000000] east: lingered: process updater (detached), forced to exit
    [ 1802.300000] east: editor exited
    [ 1802.300000] east: lingered: shared memory history, destroyed
    [ 1802.300000] east: approved print job essay went to the system
    [ 1802.300000] east: lingered: print job draft, destroyed
    [ 1802.300000] east: ready 2.3s after logout: 2 exited, 1 forced, 2 destroyed, 1 transferred
    [ 1802.300000] east: session 2 began with next-shell
    [ 1802.300000] system: owns process init (no parent)
    [ 1802.300000] system: owns approved print job essay
    [ 1802.300000] east: still in use

With no file, it reads standard input. It exits with 0 if every seat that was logged out became
ready, 1 if one never did, and 2 for a wrong option, a line that makes no sense, or a failed read or
write. If the pipe that it's writing to is closed, as by `| head`, it ends quietly with 141.

## A logout
Every process and object carries the tag of the session that it descends from. At logout:

1. **Each process is asked to exit.** It does so at once, unless it's saving, is pinned or traps the
   request. The session can't start any more processes.
2. **Saves get limited time.** Every process has `--grace` (2s) from the logout. Writing at least a
   byte of a save gives that process until `--extension` (1s) after the write, but never past
   `--deadline` (10s) from the logout.
3. **The rest are forced,** each when its own time is up.
4. **The objects are cleared,** once no process is running. Approved print jobs go to the system,
   and the others are destroyed. Until then, the session can't cancel an approved job.
5. **The seat is ready** when the session owns nothing. Something that a device has pinned delays
   that until it's unpinned.

## Booked time
`book` asks for 1s to 24h at any one of the seats that it names. It takes the first that's free, or
else the visitor joins the back of each one's line. A seat goes to the first in its line at the
instant that it's ready. They leave their other lines, and their time starts then.

A warning comes `--warning` (5m) before the end, or at once if no more than that is left. With
`--warning 0s` there's none. When the time is up, the session is logged out. A session begun by
`login` has no limit. When the script ends, bookings run their course and the lines are still served.

Here is a busy day, examples/busy-day.txt:

    # Two seats, and more visitors than that.
    book ann 30m east west
    book bob 20m east west
    save ann 3000

    wait 16m
    renew west 20m           # Nobody is waiting yet.
    book cy 1h east west
    book di 15m east
    book ed 15m west
    renew east 10m

    wait 14m                 # Ann's time is up, in the middle of a save.
    leave ed
    show east
    wait 800ms
    write ann 3000

It prints:

    [    0.000000] east: session 1 began with ann
    [    0.000000] east: booked until 1800.000000
    [    0.000000] west: session 2 began with bob
    [    0.000000] west: booked until 1200.000000
    [  900.000000] west: warning: 300s left
    [  960.000000] west: booked until 2400.000000
    [  960.000000] east: cy is number 1 in line
    [  960.000000] west: cy is number 1 in line
    [  960.000000] east: di is number 2 in line
    [  960.000000] west: ed is number 2 in line
    [  960.000000] line 11: refused: someone is waiting for that seat
    [ 1500.000000] east: warning: 300s left
    [ 1800.000000] east: time is up
    [ 1800.000000] east: logged out, so every process is asked to exit
    [ 1800.000000] east: owns process ann (child of init, 3,000 bytes unsaved)
    [ 1800.000000] east: cy is number 1 in line
    [ 1800.000000] east: di is number 2 in line
    [ 1800.800000] east: ann exited
    [ 1800.800000] east: ready 800ms after logout: 1 exited, 0 forced, 0 destroyed, 0 transferred
    [ 1800.800000] east: session 3 began with cy, after waiting 840.8s
    [ 1800.800000] east: booked until 5400.800000
    [ 2100.000000] west: warning: 300s left
    [ 2400.000000] west: time is up
    [ 2400.000000] west: logged out, so every process is asked to exit
    [ 2400.000000] west: bob exited
    [ 2400.000000] west: ready 0s after logout: 1 exited, 0 forced, 0 destroyed, 0 transferred
    [ 5100.800000] east: warning: 300s left
    [ 5400.800000] east: time is up
    [ 5400.800000] east: logged out, so every process is asked to exit
    [ 5400.800000] east: cy exited
    [ 5400.800000] east: ready 0s after logout: 1 exited, 0 forced, 0 destroyed, 0 transferred
    [ 5400.800000] east: session 4 began with di, after waiting 4440.8s
    [ 5400.800000] east: booked until 6300.800000
    [ 6000.800000] east: warning: 300s left
    [ 6300.800000] east: time is up
    [ 6300.800000] east: logged out, so every process is asked to exit
    [ 6300.800000] east: di exited
    [ 6300.800000] east: ready 0s after logout: 1 exited, 0 forced, 0 destroyed, 0 transferred

## Printing without logging out
With `print`, any process of an open session sends one of that session's print jobs to the system,
once the staff have approved it:

    book ann 1h east
    create ann job essay
    approve essay
    wait 1m
    print ann essay

The report then has:

    [   60.000000] east: print job essay was sent to the system

A pinned job goes too, and stays pinned. From then on it's like any other job of the system's: it
keeps its name, and the visitor can't remove it. The session carries on, and its ready line doesn't
count the job. Once the visitor has logged out, or their time is up, `print` is refused, and the
logout deals with the job.

## Scripts
A script has one command on each line, and `#` starts a comment. Time only passes in a `wait`. If
the kernel refuses a command, the report says why, and the script goes on.

| Command | What happens |
|-|-|
| `login SEAT PROCESS` | A session begins, with one process. |
| `logout SEAT` | The stages above begin. |
| `book PROCESS TIME SEAT...` | A session of that length begins at the first free seat, or the visitor waits for them all. |
| `renew SEAT TIME` | The seat's booking gets 1s to 24h more, unless someone is waiting for it. |
| `leave PROCESS` | A waiting visitor leaves every line. |
| `wait TIME` | Time passes, such as `250ms`, `1.5s` or `30m`. |
| `spawn PROCESS CHILD` | A process starts another. |
| `detach PROCESS` | It leaves its parent, as a daemon does. |
| `reparent PROCESS PARENT` | An older process, in any session, adopts it. |
| `trap PROCESS` | It will stay when it's asked to exit. |
| `save PROCESS BYTES` | It begins a save of that size. |
| `write PROCESS BYTES` | It writes part of that save. |
| `exit PROCESS` | It exits, and leaves its children and objects behind. After the logout, the report says how much of its save was unwritten, if any. |
| `create PROCESS KIND OBJECT` | It creates a `shm`, `sem`, `msgq`, `key`, `tmp` or print `job`. |
| `remove PROCESS OBJECT` | It destroys an object of its own session's, unless that's an approved job and the visitor has logged out. |
| `approve JOB` | The staff approve a print job. |
| `print PROCESS JOB` | The process sends an approved job of its own session's to the system at once, unless the visitor has logged out. |
| `pin NAME`, `unpin NAME` | A device holds a process or an object, and lets go. Meanwhile it can't run or be freed. |
| `show SEAT` | The report lists what the seat's session owns, and then its line. |

The system is the seat `system`, and starts with the process `init`.

## How it works
src/registry.stet threads each session's entries onto its own doubly linked lists, so cleanup takes
time in proportion to that session alone. src/logout.stet has the stages. It keeps a session's
processes in order of deadline, with one timer for each closing session. src/kernel.stet has the
other calls, and src/process.stet and src/countdown.stet decide who gets extra time. src/desk.stet
has the bookings and the handovers, and src/lines.stet keeps the lines. Deadlines, warnings and ends
share the timers in src/timers.stet, and a wait rings them one call at a time.

The claims are on `Kernel` and its calls. src/rules.stet spells out each rule in the words of
src/terms.stet, and src/schedule.stet has what the proofs need to know about the queues and timers.

A script of 1.9 million lines, with 100,000 logouts beside a million unrelated entries, takes about
0.4 s and 165 MB. Serving a line of 200,000 visitors takes 0.5 s and 250 MB, and 200,000 booked seats
with a line at each take 2 s and 500 MB. Creating, approving and sending 200,000 jobs takes 0.2 s and
30 MB. Memory grows with the number of sessions, of renewals and of different names, and with the
report of a single wait.

## What's proved
These hold for every policy and every series of calls to the kernel. The numbers are those of the
rules in NOTES.md.

1. **A clean seat.** A seat is only declared ready if its session owns no process or object, and
   that session never owns one again. After a login, the new process is all that's at the seat.
   Nothing that's pinned is freed. A seat is also ready as soon as it can be: after any call, a
   closing session is only waiting for a running process or a pin. A ready seat accepts any login
   whose name is free.
2. **Fair time.** A logout gives each process exactly the grace. Only a write of at least a byte of
   its own save moves a process's deadline, to one extension from then if that's later, and at most
   to the final deadline. Unless it calls `exit`, a process only stops after its visitor's logout,
   and then because its deadline has come, or because it isn't saving, pinned or trapping the
   request. A new process neither traps nor saves until it calls `trap` or `save`, and a trap is
   never undone. A logout clears no object while a process of that session is running.
3. **The final deadline.** After every line of a script, no process is running whose final deadline
   has come. A process is forced at the very instant of its deadline, and if it's pinned, it can
   never make a call again. For that, a closing session's processes stay in order of deadline, and
   it always has a timer that rings in time.
4. **Tags.** A new process or object gets its creator's tag. Detaching and changing parents leave
   every tag as it was. Nothing ever moves to another session, apart from an approved print job to
   the system.
5. **Print jobs.** Only `approve` approves anything, it only accepts a print job, and no object
   changes its kind. An approved job stays until a process of the session that owns it removes it,
   and from its visitor's logout on, that session can't. So a job that's approved at the logout or
   after it is the system's by the time that its seat is ready, and with 1 and 4, nothing else is
   left but approved jobs that were sent earlier. In every other case, a process can remove its
   session's objects, if neither is pinned.
6. **Other sessions.** A logout, a write, an exit or an unpin leaves every other session's stage,
   tally, processes and objects as they were, though the system may gain print jobs, and a waiting
   visitor's session may begin. Each step of a wait does the same for every session in which no
   deadline or end comes. A session's lists only lead to its own entries, and skip none.
7. **The report.** Whatever exits after a logout, or is forced, destroyed, transferred or released,
   gets exactly one event, which names it, its session and what happened. So does a seat that
   becomes ready, and its tally counts just those events. There are no false events of these kinds.
   Only `remove`, and an `exit` before the logout, end something with no event. A logout's event has
   the time of that logout. A ready seat's has the clock's time, and how long that is since the
   logout. An extension's has the process's deadline, and whether it's still saving. Whatever
   lingers is given with its true kind, pin and unsaved bytes.
8. **Lost saves.** When a process exits or is forced after its visitor's logout, its event has
   exactly the bytes that were left of its save. Only its own writes make that number smaller.
9. **The lines.** `book` gives the first free seat of those named, or else a place behind everyone
   else in just those seats' lines. No call ends with someone waiting for a free seat, so a seat is
   handed over in the very call that makes it ready, and with 1, never sooner. It goes to a visitor
   who asked for it, and who came before everyone else in its line. They leave every line, and get
   one session. Only that and their own `leave` take a visitor out of a line, and until then nothing
   else can have their name.
10. **Booked time.** A booking ends at exactly the time asked for after the visitor sits down. Only
    `renew` moves that, by exactly its time, and it's accepted just when a booked session is open at
    the seat and nobody is waiting for it. Apart from `logout`, a session is only logged out at the
    very end of its booking, so never if it began by `login`. After every line of a script, no
    session is open whose end has come, unless that's past the clock's 10,000 years. The events for
    a booking, a warning and the time's being up agree with the booking's true end.
11. **Sent jobs.** `print` is accepted just when the process is running and isn't pinned, its
    visitor hasn't logged out, and the job is an approved one of that visitor's session. The job is
    then last among the system's objects, and stays the system's until a process there removes it.
    So it can't be sent again, and no logout touches it. It gets exactly one event, which names the
    session that it came from, and no tally counts that. No job is falsely said to have been sent.
12. **Sending changes nothing else.** The job keeps its approval and any pin. Every other object and
    process, every session, booking, line and timer, and the clock stay as they were.

A call that the kernel refuses changes nothing.

The proofs stop at the kernel's calls and events, and are about calls that return. They take the
registry's `tag_of`, the kernel's `tag_at` and the lines' `has`, which are one line each, to mean
what they say.

## What's only tested
- That each line of a script makes the right call, that the options reach the kernel, that every
  event is printed and worded rightly, and the exit codes.
- The order of the events and of sessions that tie, the times of events other than those above, that
  each login, booking, end, logout and extension gets an event, the reason for a refusal, and what
  `show` lists.
- When a warning comes, the numbers in a line, how long a visitor is said to have waited, and that
  bookings run their course when the script ends.
- Who is whose parent, and which changes of parent are accepted.
- That every call ends without a panic, and that cleanup and `print` take no time over unrelated
  entries.

The tests compare whole reports with a plain model's on random days at three seats. Those have every
kind of object, and waits that hit a deadline or miss it by a microsecond. Other random days check
what the report says of saves, and its refusals, against what the sessions own, and that every save
that's cut short after a logout is printed with its size. Days with bookings are compared with the
model too, and their reports are audited for anyone who's passed over, seated twice, forgotten or
given the wrong time. Both kinds of day send jobs, and another audit compares what `show` lists
before and after each `print`. test/scale.sh runs the built program on the large scripts.

## What's checked at run time
Indexes and arithmetic that aren't proved safe are checked as the program runs. So are a few of the
kernel's own assumptions, such as that a process is only asked to exit once. If one of those checks
failed, the program would stop with a panic.
