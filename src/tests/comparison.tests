// The program's whole report is compared with the plain model's, on random days.
import ../events { Kind }
import ./random_days { Day, DayKind }

// Runs a random day, and returns its report.
fn compare_with_model(seed: u64, kind: DayKind) -> Text {
  var day = Day.with_random_limits(seed, kind), report = ""
  while day.next_command() is some(command) {
    report.add(day.run(command))
    expect report == day.model.report
  }

  report.add(day.finish())
  expect report == day.model.report
  report
}

test "the whole report matches the plain model's" (seed: u64) {
  _ = compare_with_model(seed, :plain)
}

test "the whole report of a booked day matches the plain model's" (seed: u64) {
  _ = compare_with_model(seed, :booked)
}

// Lists the phrases that none of 30 days has in its report.
fn never_reported(kind: DayKind, phrases: List<Text>) -> List<Text> {
  reports = List.filled_by(30, seed => compare_with_model(u64(seed), kind)).join("")
  phrases.filter(phrase => not reports.contains(phrase))
}

const rare_on_plain_days: List<Text> = [
  "is saving, and has until",
  "finished its save, and has until",
  "unsaved), forced",
  "exited with 1 byte unsaved",
  " bytes unsaved\n",
  "(detached), forced",
  "exit once it's unpinned",
  "destroyed once it's unpinned",
  "is gone",
  "went to the system",
  "isn't ready",
  "never became ready",
  "after logout\n",
  "another session",
  "can't be cancelled",
  "isn't a print job",
  "already being destroyed",
  "was sent to the system",
  "already belongs to the system",
  "can't print after logout",
  "isn't approved",
  "isn't the visitor",
]

const rare_on_booked_days: List<Text> = [
  "time is up",
  "warning: ",
  "is number 4 in line",
  "after waiting 0s",
  "is saving, and has until",
  "forced to exit",
  "is gone",
  "never became ready",
  "no booked session",
  "someone is waiting",
  "nobody named",
  "isn't the visitor",
  "was sent to the system",
  "can't print after logout",
]

test "the random days reach the rare cases" {
  each_kind_lingers = Kind.all.map(kind => "lingered: {kind.title} ")
  expect never_reported(:plain, rare_on_plain_days + each_kind_lingers) == []
}

test "the booked days reach the rare cases" {
  expect never_reported(:booked, rare_on_booked_days) == []
}
