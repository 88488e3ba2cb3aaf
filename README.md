# clearseat

A session manager for shared library computers, on a simulated kernel. It runs a script of visitors'
sessions, ends each one in stages, and reports what lingered and when the seat became ready.

    stet build -o tmp/clearseat
    tmp/clearseat examples/library.txt

That script, which you can copy to start your own, prints:

    [    0.000000] east: session 1 began with shell
    [ 1800.000000] east: logged out, so every process is asked to exit
    [ 1800.000000] east: shell exited
    [ 1801.500000] east: editor is saving, and has until 1802.500000
    [ 1801.500000] line 17: refused: the seat isn't ready
    [ 1802.000000] east: lingered: process updater (detached), forced to exit
    [ 1802.300000] east: editor exited
    [ 1802.300000] east: lingered: shared memory history, destroyed
    [ 1802.300000] east: approved print job essay went to the system
    [ 1802.300000] east: lingered: print job draft, destroyed
    [ 1802.300000] east: ready 2.3s after logout: 2 exited, 1 forced, 2 destroyed, 1 transferred
    [ 1802.300000] east: session 2 began with next-shell
    [ 1802.300000] system: owns process init (no parent)
    [ 1802.300000] system: owns approved print job essay
    [ 1802.300000] east: still in use

With no file, it reads standard input. It exits with 0 if every seat that was logged out became
ready, 1 if one never did, and 2 for a wrong option, a line that makes no sense, or a failed read or
write.

## A logout
Every process and object carries the tag of the session that it descends from. At logout:

1. **Each process is asked to exit.** It does so at once, unless it's saving, is pinned or traps the
   request. The session can't start any more processes.
2. **Saves get limited time.** Every process has `--grace` (2s) from the logout. Writing at least a
   byte of a save gives that process until `--extension` (1s) after the write, but never past
   `--deadline` (10s) from the logout.
3. **The rest are forced,** each when its own time is up.
4. **The objects are cleared,** once no process is running. Approved print jobs go to the system,
   and the others are destroyed.
5. **The seat is ready** when the session owns nothing. Something that a device has pinned delays
   that until it's unpinned.

## Scripts
A script has one command on each line, and `#` starts a comment. Time only passes in a `wait`. If
the kernel refuses a command, the report says why, and the script goes on.

| Command | What happens |
|-|-|
| `login SEAT PROCESS` | A session begins, with one process. |
| `logout SEAT` | The stages above begin. |
| `wait TIME` | Time passes, such as `250ms`, `1.5s` or `30m`. |
| `spawn PROCESS CHILD` | A process starts another. |
| `detach PROCESS` | It leaves its parent, as a daemon does. |
| `reparent PROCESS PARENT` | An older process, in any session, adopts it. |
| `trap PROCESS` | It will stay when it's asked to exit. |
| `save PROCESS BYTES` | It begins a save of that size. |
| `write PROCESS BYTES` | It writes part of that save. |
| `exit PROCESS` | It exits, and leaves its children and objects behind. |
| `create PROCESS KIND OBJECT` | It creates a `shm`, `sem`, `msgq`, `key`, `tmp` or print `job`. |
| `remove PROCESS OBJECT` | It destroys an object of its own session's. |
| `approve JOB` | The staff approve a print job. |
| `pin NAME`, `unpin NAME` | A device holds a process or an object, and lets go. Meanwhile it can't run or be freed. |
| `show SEAT` | The report lists what the seat's session owns. |

The system is the seat `system`, and starts with the process `init`.

## How it works
src/registry.stet threads each session's entries onto its own doubly linked lists, so cleanup takes
time in proportion to that session alone. src/logout.stet has the stages. It keeps a session's
processes in order of deadline, with one timer for each closing session. src/kernel.stet has the
other calls, and src/process.stet and src/countdown.stet decide who gets extra time.

A script of 1.9 million lines, with 100,000 logouts beside a million unrelated entries, takes about
0.4 s and 165 MB. Memory grows with the number of logins and of different names.

## What's proved
- The kernel only declares a seat ready if its session owns no process or object, and that session
  never owns one again. A login only succeeds if nothing has the tag of the seat's last session.
- A new process or object gets its creator's tag. Detaching and changing parents leave every tag as
  it was. Nothing ever moves to another session, apart from an approved print job to the system.
- A session's lists only lead to its own entries. The `logout` command leaves the processes and
  objects of other sessions, and of the system, as they were.
- A countdown starts with exactly the grace and the final deadline of the policy. A process's
  deadline is never past its final one, and only moves when it writes part of a save. Such a write
  gives it at least one extension from then, or up to the final deadline.

## What's only tested
- That each countdown is given the right time and policy, that processes are forced exactly when
  their deadlines come, and that the later stages spare other sessions.
- That a seat does become ready as soon as it can, and that approved print jobs are never lost.
- Reading scripts, and wording the report.

The tests compare whole reports with a plain model's on random days at three seats, and
test/scale.sh runs the built program on the large scripts. Indexes and arithmetic that aren't proved
safe are checked at run time.
