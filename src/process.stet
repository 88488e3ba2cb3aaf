// What the kernel knows about one process. Its session isn't here but in the registry, so nothing
// that's done to a Process can change it.
import ./registry { Id }

pub type Process {
  pub parent: Id?,  // This is none once the process has detached.
}

pub fn Process.new(parent: Id?) -> Process { Process { parent } }
