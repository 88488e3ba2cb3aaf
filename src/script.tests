import ./events { Item }
import ./registry { Tag }
import ./tests/reports { ReportLine, read_report }

test "no bytes make it panic, wherever they are in a command" (bytes: List<u8>) {
  var runner = Runner.new(Policy {}), report = ""
  for start in ["", "wait ", "login ", "login east ", "save init ", "write init ", "logout "] {
    runner.run_line(concat([start, bytes]), edit report) catch _ {}
  }

  runner.finish(edit report)
}

// The audits in src/tests look inside a Runner with the rest of this file.

pub fn kernel_of(runner: Runner) -> read Kernel { runner.kernel }

pub fn everything_in(runner: Runner) -> List<Item> {
  (runner.kernel.visitor_tags() + [Tag(0)]).flat_map(tag => runner.kernel.inventory(tag))
}

// Returns what `show` would list under this name, at any seat.
pub fn shown(runner: Runner, name: Str) -> Item? {
  try everything_in(runner).first_where(item => runner.names.text(item.id) == name)
}

// Returns what `show` would list for the three seats and the system.
pub fn show_all(runner: Runner) -> List<ReportLine> {
  var out = ""
  for seat in ["east", "west", "north", "system"] {
    report.add_inventory(edit out, seat, runner.kernel, runner.names)
  }

  read_report(out)
}
