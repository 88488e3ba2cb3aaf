// Random days at three seats, whose logouts overlap, for the comparison with the model and for the
// audits.
//
// The model restates the rules and words its report as the program does, so the two could share a
// mistake. An audit therefore looks for harm in what the program prints or owns, and doesn't ask
// the model for the right answer.
import random
import ../events { Kind }
import ../model { Limits, Model, Thing }
import ../policy { Policy }
import ../script { Runner }

const commands_in_a_day = 300

// A day's limits and most of its waits are a few of one unit, so that deadlines often tie.
const units = [1us, 7us, 1ms, 333_333us, 1s]

// These are short enough for many bookings to begin and end in one day.
pub const short_limits = Policy { grace: 1s, extension: 1s, deadline: 2s, warning: 1s }

// Only a booked day has the desk's commands.
pub type DayKind = plain | booked

// The program and the model run the same commands, which are picked to suit the model's state.
pub type Day {
  pub readonly runner: Runner,
  pub readonly model: Model,
  kind: DayKind,
  unit: Duration,
  rng: random.Rng,
}

// Begins a day whose limits are whole seconds.
pub fn Day.new(seed: u64, kind: DayKind, policy: Policy) -> Day {
  Day.begin(random.new(seed), kind, policy, unit: 1s)
}

pub fn Day.with_random_limits(seed: u64, kind: DayKind) -> Day {
  var rng = random.new(seed)
  unit = units[rng.below(units.size)]
  (grace, extension) = (rng.below(4) * unit, rng.below(5) * unit)
  deadline = grace + rng.below(7) * unit
  warning = if kind == :booked { rng.below(4) * unit + rng.below(2) * 1s } else { 5m }
  Day.begin(rng, kind, Policy { grace, extension, deadline, warning }, unit)
}

fn Day.begin(take rng: random.Rng, kind: DayKind, policy: Policy, unit: Duration) -> Day {
  Policy { grace, extension, deadline, warning } = policy
  model = Model.new(Limits { grace, extension, deadline, warning })
  Day { runner: Runner.new(policy), model, kind, unit, rng }
}

// Picks the command to run next, or returns none once the day has run them all.
pub fn Day.next_command(edit self) -> Text? {
  if @runner.line_number == commands_in_a_day { return none }
  match @kind {
    :plain => random_line(edit @rng, @model, @unit)
    :booked => random_booked_line(edit @rng, @model, @unit)
  }
}

// Returns what the program printed for the command.
pub fn Day.run(edit self, command: Str) -> Text {
  var report = ""
  @model.run_line(command)
  @runner.run_line(command, edit report)
  report
}

// Returns what the program printed once the script had ended.
pub fn Day.finish(edit self) -> Text {
  var report = ""
  @model.finish()
  @runner.finish(edit report)
  report
}

// Usually picks a thing that suits the command, and sometimes any name at all.
fn pick(edit rng: random.Rng, model: Model, suits: fn(Thing) -> Bool) -> Text {
  if rng.below(10) > 0 and rng.choice(model.things.filter(suits)) is some(thing) {
    return thing.name
  }

  "n{rng.below(40)}"
}

// Some waits aim at the next deadline, and hit it or miss it by a microsecond.
fn random_wait(edit rng: random.Rng, model: Model, unit: Duration) -> Duration {
  to_deadline = (model.next_deadline() else model.now + unit) - model.now
  match rng.below(8) {
    0..=1 => rng.below(6) * unit
    2..=3 => to_deadline + (rng.below(3) - 1) * 1us
    else => unit
  }
}

// Picks a job that suits the command, and usually a process of the same session to act on it.
fn pick_process_and_job(edit rng: random.Rng, model: Model, suits: fn(Thing) -> Bool) -> Text {
  job = pick(edit rng, model, suits)
  session = model.things.first_where(thing => thing.name == job)?.session
  "{pick(edit rng, model, thing => thing.is_running() and thing.session == session)} {job}"
}

fn is_job(thing: Thing) -> Bool { thing.kind.ends_with("print job") }

fn is_visitors_approved_job(thing: Thing) -> Bool {
  thing.kind == "approved print job" and thing.session != 0
}

// Usually picks the seat's latest visitor or the one before, and sometimes any process.
fn random_visitor(edit rng: random.Rng, model: Model, seat: Str) -> Text {
  if rng.below(4) > 0 and rng.choice(model.visitors(seat).last_items(2)) is some(name) {
    return name
  }

  pick(edit rng, model, thing => thing.is_running())
}

fn random_line(edit rng: random.Rng, model: Model, unit: Duration) -> Text {
  seat = ["east", "west", "north", "east", "west", "system"][rng.below(6)]
  fresh = "n{rng.below(40)}"
  process = pick(edit rng, model, thing => thing.is_running() and thing.session != 0)
  any_process = pick(edit rng, model, thing => thing.is_running())
  object = pick(edit rng, model, thing => thing.kind != "process")
  kind = if rng.below(3) == 0 { "job" } else { Kind.all[rng.below(Kind.all.size)].name }
  match rng.below(47) {
    0..=2 => "login {seat} {fresh}"
    3..=4 => "logout {seat}"
    5..=9 => "spawn {process} {fresh}"
    10 => "detach {any_process}"
    11 => "reparent {process} {any_process}"
    12..=13 => "trap {process}"
    14 => "exit {any_process}"
    15..=17 => "create {process} {kind} {fresh}"
    18 => "remove {any_process} {object}"
    19 => "approve {object}"
    20..=23 => "save {process} {rng.below(9)}"
    24..=31 => "write {pick(edit rng, model, thing => thing.unsaved > 0)} {rng.below(3)}"
    32 => "pin {if rng.below(2) == 0 { process } else { object }}"
    33..=34 => "unpin {pick(edit rng, model, thing => thing.is_pinned)}"
    35 => "show {seat}"
    36 => "approve {pick(edit rng, model, thing => thing.kind == "print job")}"
    37 => "remove {pick_process_and_job(edit rng, model, is_visitors_approved_job)}"
    38 => "exit {pick(edit rng, model, thing => thing.unsaved > 0)}"
    39..=40 => "print {pick_process_and_job(edit rng, model, is_job)}"
    41 => "print {any_process} {object}"
    42 => "logout {seat} {random_visitor(edit rng, model, seat)}"
    else => "wait {random_wait(edit rng, model, unit).micros()}us"
  }
}

// On a booked day, some of the lines are the desk's.
fn random_booked_line(edit rng: random.Rng, model: Model, unit: Duration) -> Text {
  seats = List.filled_by(1 + rng.below(3), _ => ["east", "west", "north"][rng.below(3)])
  length = "{(1s.round_up(unit) + rng.below(4) * unit).micros()}us"
  fresh = "n{rng.below(40)}"
  waiting = rng.choice(model.requests.map(request => copy request.name)) else fresh
  match rng.below(64) {
    0..=7 => "book {fresh} {length} {seats.join(" ")}"
    8..=12 => "renew {seats[0]} {length}"
    13..=15 => "leave {waiting}"
    16 =>
      "{["leave {fresh}", "book {waiting} {length} east system", "trap {waiting}"][rng.below(3)]}"
    17..=21 => "wait {random_wait(edit rng, model, unit).micros()}us"
    22..=25 => "renew {seats[0]} {length} {random_visitor(edit rng, model, seats[0])}"
    else => random_line(edit rng, model, unit)
  }
}
