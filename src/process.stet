// What the kernel knows about one process. Its session isn't here but in the registry, so nothing
// that's done to a Process can change it.
import ./countdown { Countdown }
import ./registry { Id }

pub type Process {
  pub parent: Id?,  // This is none once the process has detached.
  pub traps_exit_request: Bool = false,
  pub readonly countdown: Countdown? = none,  // This is none until it's asked to exit.
}

pub fn Process.new(parent: Id?) -> Process { Process { parent } }

pub fn Process.ask_to_exit(edit self, countdown: Countdown) {
  require @countdown is none

  @countdown = countdown
}

// Whether it has been asked to exit, and has no reason to stay.
pub fn Process.is_willing_to_exit(self) -> Bool {
  @countdown is not none and not @traps_exit_request
}
