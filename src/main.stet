// clearseat [OPTIONS] [SCRIPT]
//
// Runs a script of visitors' sessions on a simulated kernel, and prints what happened. It exits
// with 1 if a seat never became ready after its logout, and with 2 if the script can't be run.
import cli
import io
import system
import ./policy { Policy }
import ./script { Runner }
import ./syntax { Mistake }

// Runs scripted sessions, and reports what lingered and when each seat became ready.
data Options {
  script: cli.FileOrDash?,  // the script, or standard input if there's none
  policy: Policy,
}

Options is cli.Cli { script as "SCRIPT" }

fn run(edit runner: Runner, input: Path?) {
  var report = ""
  io.with_stdout(print => {
    io.reader_or_stdin(input).each_line(line => {
      runner.run_line(line, edit report)
      print(report)
      report.clear()
    })

    runner.finish(edit report)
    print(report)
  })
}

fn main() -> u8 {
  options = cli.read<Options>("clearseat") catch e { return cli.report(e) }
  var runner = Runner.new(options.policy)
  run(edit runner, options.script?.path()) catch e {
    message = match e {
      Mistake(mistake) => "line {runner.line_number}: {mistake.message}"
      io.Error(reason) => "{reason}"
    }

    return io.report(2, "clearseat: {system.unquoted_line(message)}")
  }

  if runner.has_unready_seat() { 1 } else { 0 }
}
