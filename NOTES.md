# Notes

## Open questions
None.

## Rules that must always hold
1. Nobody gets a seat while the last visitor still has a process or an object there.
2. Only a process that is making progress on a save gets extra time, and it isn't cut off while it
   keeps that up before the final deadline.
3. Nothing of a visitor's runs past the final deadline.
4. A process can't leave its session by detaching or changing parents, and all that it starts or
   creates belongs to that session too.
5. A print job that's approved at its visitor's logout, or at any time after it, goes to the system
   before the seat is declared ready, whatever the visitor's processes do. Nothing else survives.
6. Clearing one session never looks at, or harms, what belongs to another or to the system.
7. All that a logout ends, forces, destroys or transfers is reported once, and counted.
8. Whenever a process ends after its visitor's logout with part of a save unwritten, the report says
   how many bytes were lost.

## Other rules
- The kernel is a simulation with a clock of its own, and touches none of the host's processes.
- A pin keeps the seat closed, even past the final deadline, and for ever if need be. A pinned
  process is still forced on time, and never runs again. Its unsaved bytes are reported then, and
  not again when it's unpinned.
- Any write of at least a byte is progress, including a save's last write and a save begun after the
  logout. The final deadline is the only limit on that.
- A deadline comes before a command at the same instant, so a write exactly on it is too late.
  Sessions whose deadlines tie are handled in the order that they logged in.
- Writes before the logout earn nothing. A process that doesn't trap the request exits as soon as
  its save is complete and it isn't pinned.
- A process makes one save at a time, and can't write more than is left of it. A save of 0 bytes is
  complete at once.
- A closing session can still begin saves and create objects, and its print jobs can be approved
  until its objects are cleared.
- A session can cancel an approved print job before its logout, but not from then on. That refusal
  is only given when there's no other, such as that the job is pinned. Unapproved jobs and other
  objects can still be removed, and a `remove` that's accepted prints nothing.
- A process that calls `exit` after the logout is reported with what was left of its save, if
  anything was, and still counts as exited. An exit before the logout prints nothing.
- A print job goes to the system even while it's pinned, and stays until a system process removes it.
- Names are like pids. Processes and objects share one set of them across all seats, they aren't
  secret, and a name is free again once its holder has gone. An unknown name is a refusal, and not a
  mistake, since its holder may have been forced. Any word names a seat.
- An object that was cleared while it was pinned can't be approved or removed.
- Pins don't nest. The system can't be logged out, and `init` can't exit.
- When the script ends, logouts that are under way run their course. Open sessions are left open.
- A wait is rounded down to the microsecond, and an option that's finer than that is refused. A wait
  can't take the clock past 10,000 years, and a save is at most 2^56 bytes.
- A line ends with LF or CR LF. Any other line ending is a mistake, even in a comment.
- A mistake in a line ends the run there, after the report of the lines before it.
