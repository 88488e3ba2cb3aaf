// How the tests get a script's report, and take it apart.
import time
import ../policy { Policy }
import ../script { Runner }
import ../span { Span }

// Runs a whole script, and returns the lines of its report.
pub fn run(script: Str, policy: Policy = Policy {}) -> Text {
  var runner = Runner.new(policy), out = ""
  for line in script.lines() { runner.run_line(line, edit out) }
  runner.finish(edit out)
  out.trim_suffix("\n")
}

// Runs a whole script, and returns just the lines of its report that warn a visitor.
pub fn warnings(script: Str, warning: Span = 5m) -> List<Text> {
  lines = run(script, Policy { warning }).lines().map(line => copy line)
  lines.filter(line => line.contains("warning"))
}

// One line of a report, which is printed as `[TIME] SUBJECT: MESSAGE`. The subject is a seat, or
// the script's line for a refusal.
pub data ReportLine { time: Duration, subject: Text, message: Text }

pub fn read_report(report: Str) -> List<ReportLine> {
  report.lines().map(line => read_line(line) else panic("every line has a time and a subject"))
}

fn read_line(line: Str) -> ReportLine? {
  (seconds, rest) = (try line.strip_prefix("[")).cut_text("] ")
  (subject, message) = (try rest).cut_text(": ")
  ReportLine { time: try time.parse_duration("{seconds.trim()}s"), subject, message: try message }
}

pub fn ReportLine.words(self) -> List<Str> { @message.words().list() }

pub fn ReportLine.without_time(self) -> Text { "{@subject}: {@message}" }

// Returns the visitor's name, if the line says that a session began.
pub fn ReportLine.new_visitor(self) -> Text? {
  ["session", _, "began", "with", name, ..] = @words() else return none
  name.trim_suffix(",")
}

expect read_report("[   60.500000] line 2: refused: the seat is in use\n")
  == [ReportLine { time: 60.5s, subject: "line 2", message: "refused: the seat is in use" }]
