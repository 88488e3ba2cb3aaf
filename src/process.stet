// What the kernel knows about one process. Its session isn't here but in the registry, so nothing
// that's done to a Process can change it.
import ./countdown { Countdown }
import ./events { Refusal }
import ./registry { Id }
import ./span { Span }

pub type Process {
  pub readonly parent: Id?,  // This is none once the process has detached.
  pub readonly traps_exit_request: Bool = false,
  pub readonly countdown: Countdown? = none,  // This is none until it's asked to exit.
  pub readonly unsaved_bytes: Size = 0,       // What's left of the save that it's making.
}
  claim every method { only_progress_earns_time(old self, self) }

// Once a countdown has started, nothing stops it or moves its final deadline, and its deadline only
// moves in a step that also leaves less to save.
spec fn only_progress_earns_time(before: Process, after: Process) -> Bool {
  was = before.countdown else return true
  after.countdown is some(now)
    and now.final_deadline == was.final_deadline
    and (now.deadline == was.deadline or after.unsaved_bytes < before.unsaved_bytes)
}

pub fn Process.new(parent: Id?) -> Process { Process { parent } }

pub fn Process.set_parent(edit self, parent: Id?) { @parent = parent }

pub fn Process.trap(edit self) { @traps_exit_request = true }

pub fn Process.ask_to_exit(edit self, countdown: Countdown) {
  require @countdown is none

  @countdown = countdown
}

pub fn Process.begin_save(edit self, bytes: Size) {
  if @unsaved_bytes > 0 { fail Refusal.already_saving }
  @unsaved_bytes = bytes
}

// Writes part of the save. Returns the new deadline, if that earned the process more time.
pub fn Process.write(edit self, bytes: Size, now: Span, extension: Span) -> Duration? {
  claim succeeds == (old @unsaved_bytes > 0 and bytes <= old @unsaved_bytes)
  claim if succeeds { @unsaved_bytes == old @unsaved_bytes - bytes } else { self == old self }
  claim if succeeds and bytes > 0 and @countdown is some(countdown) {
    countdown.deadline >= min(now + extension, countdown.final_deadline)
  }

  if @unsaved_bytes == 0 { fail Refusal.not_saving }
  if bytes > @unsaved_bytes { fail Refusal.beyond_save }
  if bytes == 0 { return none }
  @unsaved_bytes -= bytes

  edit countdown = try @countdown
  earlier = countdown.deadline
  countdown.extend(now, extension)
  if countdown.deadline > earlier { countdown.deadline } else { none }
}

// Whether it has been asked to exit, and has no reason to stay.
pub fn Process.is_willing_to_exit(self) -> Bool {
  @countdown is not none and not @traps_exit_request and @unsaved_bytes == 0
}
