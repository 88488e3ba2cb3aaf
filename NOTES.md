# Notes

## Open questions
- **Should it manage real processes?** The spec says "scripted sessions", so the kernel here is a
  simulation with a clock of its own, and it touches none of the host's processes.
- **What if something can't be cleared by the final deadline?** A process or an object that a device
  has pinned can't be freed. We keep the seat closed, for ever if need be, since opening it would
  expose the visitor's work. A pinned process is still forced on time, and never runs again.
- **How long are the stages?** The spec gives no times. We chose 2s of grace, 1s after each write,
  and a final deadline of 10s, and each has an option.

## Rules that must always hold
1. Nobody gets a seat while the last visitor still has a process or an object there.
2. Only a process that is making progress on a save gets extra time, and it isn't cut off while it
   keeps that up before the final deadline.
3. Nothing of a visitor's runs past the final deadline.
4. A process can't leave its session by detaching or changing parents, and all that it starts or
   creates belongs to that session too.
5. An approved print job survives the logout, and nothing else does.
6. Clearing one session never looks at, or harms, what belongs to another or to the system.
