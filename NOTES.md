# Notes

## Rules that must always hold
1. Nobody gets a seat while the last visitor still has a process or an object there.
2. Only a process that is making progress on a save gets extra time, and it isn't cut off while it
   keeps that up before the final deadline.
3. Nothing of a visitor's runs past the final deadline.
4. A process can't leave its session by detaching or changing parents, and all that it starts or
   creates belongs to that session too.
5. Only an approved print job outlives its session, and it reaches the system exactly once. If it's
   sent with `print`, no other object, process, booking or place in line changes, and its visitor's
   logout neither touches nor counts it. If it's approved and unsent at the logout, or is approved
   after it, it goes before the seat is declared ready, whatever the visitor's processes do.
6. Clearing one session never looks at, or harms, what belongs to another or to the system.
7. All that a logout ends, forces, destroys or transfers is reported once, and counted. If a process
   ends after the logout with part of a save unwritten, the report says how many bytes were lost.
8. A seat goes to whoever has waited longest for it, at the instant that it's ready and never
   sooner. Nobody is seated twice, or dropped from a line without being seated or leaving.
9. Unless they log out first, a booked visitor gets exactly their time and its renewals, counted
   from when they sit down.
10. A `logout` or `renew` that names a visitor never ends or changes a session that began with
    another name.
11. A name is always read whole, so two different names are never taken for one.

## Other rules
These are the ones that neither SPEC.md nor README.md gives.

### Logouts and saves
- A process makes one save at a time, of at most 2^56 bytes, and can't write more than is left of
  it. A save of 0 bytes is complete at once.
- Writes before the logout earn no time. A save's last write does, and so does a save that's begun
  after the logout.
- A process that has put off the request to exit, without trapping it, exits as soon as its save is
  complete and it isn't pinned.
- After the logout, a session can still begin saves and create objects, and its print jobs can be
  approved until its objects are cleared.
- A process that abandons its save with `exit` still counts as exited. An accepted `remove` prints
  nothing, and nor does an `exit` before the logout.
- Only a print job can be approved. Neither an approval nor a trap can be taken back, and a job that
  goes to the system is listed after the objects that are already there.
- The system can't be logged out, and `init` can't exit.

### Pins
- Pins don't nest.
- A pinned process's unsaved bytes are reported when it's forced, and not again when it's unpinned.
- An object that was cleared while it was pinned can't be approved or removed.

### Bookings
- A booking lasts until its end or a `logout`, even if all of its processes have exited. Renewals
  can add up to any length.
- A warning that comes at once follows the `booked until` line, and gives what's really left. After
  a renewal, the warning is due again, for the new end only.

### Names
- Names are like pids. Processes and objects share one set of them across all seats, they aren't
  secret, and a name is free again once its holder has gone. An unknown name is a refusal, and not a
  mistake, since its holder may have been forced.
- A waiting visitor's name is taken, for `login`, `spawn`, `create` and `book`. To the other
  commands that act on a process or an object, it's unknown. `leave` is refused for any other name.

### Which refusal is given
- `book` is refused if it names `system`, and failing that, if the name is taken.
- `renew` is refused if no booked session is open at the seat, failing that, if it names the wrong
  visitor, and failing that, if the seat has a line.
- `logout` is only refused for naming the wrong visitor, and `remove` for cancelling an approved job
  after the logout, if there's no other reason.
- `print` is refused for the first of these that applies: the process isn't running or is pinned,
  the object doesn't exist or is being destroyed, it's another session's, it isn't a print job, it's
  already the system's, the visitor has logged out, or the job isn't approved.

### The clock
- A warning, an end or a deadline comes before a command at the same instant, so a write or a
  renewal exactly on it is too late. Sessions with something due at one instant are handled in the
  order that they began, each completely, including its seat's handover, before the next.
- A wait can't take the clock past 10,000 years, and a warning or an end that's due past them never
  comes.
- At the end of a script, a logout can finish past the 10,000 years, and its seat is still handed
  over. The warning for a booking that begins there counts as due `--warning` before its end. So it
  follows the `booked until` line if that time is within the 10,000 years, and otherwise never
  comes.

### Reading a script
- A line ends with LF or CR LF. Any other line ending is a mistake, even in a comment.
- A time is rounded before its range is checked.
- Only `book` checks a seat's name. It takes TIME and the next word for one time even if that's too
  long for an option, but not if it's finer than a microsecond, which no option reads. So `500ns`
  can be a seat after `1h`.
