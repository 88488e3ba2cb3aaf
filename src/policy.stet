// The times that the command's options set. The comments on the fields are the text of `--help`.
import cli
import ./span { Span }

// The grace and the deadline are counted from the logout.
pub data Policy {
  grace: Span = 2s,      // the time that every process gets to exit
  extension: Span = 1s,  // the time that a saving process gets after each write
  deadline: Span = 10s,  // the time by which every process has been forced
  warning: Span = 5m,    // the time left when a booked visitor is warned, or 0s for no warning
} where grace <= deadline, "--grace is longer than --deadline"

Policy is cli.Cli
