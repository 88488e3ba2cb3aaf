# Notes

## Open questions
- **Should it manage real processes?** The spec says "scripted sessions", so the kernel here is a
  simulation with a clock of its own, and it touches none of the host's processes.
- **What if something can't be cleared by the final deadline?** A process or an object that a device
  has pinned can't be freed. We keep the seat closed, for ever if need be, since opening it would
  expose the visitor's work. A pinned process is still forced on time, and never runs again.
- **How long are the stages?** The spec gives no times. We chose 2s of grace, 1s after each write,
  and a final deadline of 10s, and each has an option.
- **What counts as progress on a save?** Any write of at least a byte does, even the last one, and
  even in a save that began after the logout. That lets an editor save several files in a row. But a
  process that traps the request also gets one extension with nothing left to save, and can stay
  until the final deadline by making up saves. We could count only a save that was under way at the
  logout, and not its last write, which would cut that editor off.
- **May a process cancel an approved print job after the logout?** It can today, since jobs only go
  to the system once no process is running. So a lingering process can remove a job that's paid for,
  and the report doesn't mention it. We could refuse that, or transfer jobs at the logout itself.
- **Are names secret?** We treat them like pids, with one set for all seats. So a visitor who tries
  the name of an earlier visitor's print job is told that it's in use, and can't use it until the
  system removes that job. Each session could have names of its own instead.

## Rules that must always hold
1. Nobody gets a seat while the last visitor still has a process or an object there.
2. Only a process that is making progress on a save gets extra time, and it isn't cut off while it
   keeps that up before the final deadline.
3. Nothing of a visitor's runs past the final deadline.
4. A process can't leave its session by detaching or changing parents, and all that it starts or
   creates belongs to that session too.
5. An approved print job survives the logout unless its session removes it, and nothing else does.
6. Clearing one session never looks at, or harms, what belongs to another or to the system.
7. All that a logout ends, forces, destroys or transfers is reported once, and counted.

## Other rules
- A deadline comes before a command at the same instant, so a write exactly on it is too late.
  Sessions whose deadlines tie are handled in the order that they logged in.
- Writes before the logout earn nothing. A process that doesn't trap the request exits as soon as
  its save is complete and it isn't pinned.
- A process makes one save at a time, and can't write more than is left of it. A save of 0 bytes is
  complete at once.
- A closing session can still begin saves and create objects, and its print jobs can be approved
  until its objects are cleared. It can remove, and so cancel, a job that's approved.
- A print job goes to the system even while it's pinned, and stays until a system process removes it.
- Processes and objects share one set of names across all seats, and a name is free again once its
  holder has gone. An unknown name is a refusal, and not a mistake, since its holder may have been
  forced. Any word names a seat.
- An object that was cleared while it was pinned can't be approved or removed.
- Pins don't nest. The system can't be logged out, and `init` can't exit.
- When the script ends, logouts that are under way run their course. Open sessions are left open.
- A wait is rounded down to the microsecond, and an option that's finer than that is refused. A wait
  can't take the clock past 10,000 years, and a save is at most 2^56 bytes.
- A line ends with LF or CR LF. Any other line ending is a mistake, even in a comment.
- A mistake in a line ends the run there, after the report of the lines before it.
