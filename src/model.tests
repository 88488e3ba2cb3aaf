// A slow, plain version of the program, to compare reports with. It shares no code with the
// real one. It keeps everything in one list, scans that for each question, and has no timers.

pub data Thing {
  name: Text,
  session: Int,
  kind: Text,
  born: Int,
  lineage: Text = "",
  traps: Bool = false,
  unsaved: Int = 0,
  last_progress: Duration? = none,
  is_pinned: Bool = false,
  is_condemned: Bool = false,
}

data Visit {
  seat: Text,
  visitor: Text,
  end: Duration? = none,
  is_warned: Bool = false,
  logout: Duration? = none,
  is_ready: Bool = false,
  exited: Int = 0,
  forced: Int = 0,
  destroyed: Int = 0,
  transferred: Int = 0,
}

pub data Request { name: Text, length: Duration, seats: List<Text>, since: Duration }
pub data Limits { grace: Duration, extension: Duration, deadline: Duration, warning: Duration = 5m }
data Refused { reason: Text }

pub type Model {
  policy: Limits,
  pub readonly things: List<Thing>,
  visits: List<Visit>,
  pub readonly requests: List<Request> = [],
  births: Int = 0,
  pub readonly now: Duration = 0s,
  line_number: Int = 0,
  pub readonly report: Text = "",
}

pub fn Model.new(policy: Limits) -> Model {
  init = Thing { name: "init", session: 0, kind: "process", born: 0, lineage: "no parent" }
  Model { policy, things: [init], visits: [Visit { seat: "system", visitor: "init" }] }
}

pub fn Model.run_line(edit self, line: Str) {
  @line_number += 1
  @run_command(line.words().list()) catch Refused { reason } {
    @say("line {@line_number}", "refused: {reason}")
  }

  @apply_rules()
}

pub fn Model.finish(edit self) {
  while @next_deadline() is some(time) { @move_clock(time) }
  for seat in Set.of(@visits[1..].map(visit => copy visit.seat)) {
    session = @session_at(seat) else continue
    if @visits[session].logout is none {
      @say(seat, "still in use")
    } else {
      for thing in @owned(session) { @say(seat, "never became ready, because of {thing.text()}") }
    }

    @list_line(seat)
  }
}

fn Model.run_command(edit self, words: [Str]) {
  match words {
    ["wait", time] => {
      end = @now + micros(time)
      while @now < end { @move_clock(min(@next_deadline() else end, end)) }
    }
    ["login", seat, name] => {
      if @session_at(seat) is some(last) {
        if @visits[last].logout is none { refuse("the seat is in use") }
        if not @owned(last).is_empty() { refuse("the seat isn't ready") }
      }

      @begin(seat, name, "")
    }
    ["book", name, time, ..] => @book(name, micros(time), words[3..])
    ["renew", seat, time, ..] => {
      session = @visits.find_where(visit => visit.seat == seat and visit.booked_end() is not none)
        else fail Refused { reason: "no booked session is open there" }
      @check_visitor(session, words[3..])
      if not @line(seat).is_empty() { refuse("someone is waiting for that seat") }
      @book_until(session, (@visits[session].end else 0s) + micros(time))
    }
    ["leave", name] => {
      if not @is_waiting(name) { refuse("nobody named {name} is waiting") }
      @requests.retain(request => request.name != name)
    }
    ["logout", seat, ..] => {
      if seat == "system" { refuse("the system never ends") }
      session = @visits.find_where(visit => visit.seat == seat and visit.logout is none)
        else fail Refused { reason: "nobody is logged in there" }
      @check_visitor(session, words[2..])
      @log_out(session)
    }
    ["show", seat] => {
      owned = if @session_at(seat) is some(session) { @owned(session) } else { [] }
      if owned.is_empty() { @say(seat, "owns nothing") }
      for thing in owned { @say(seat, "owns {thing.text()}") }
      @list_line(seat)
    }
    ["approve", name] => {
      edit job = @things[@object(name)]
      if not job.kind.ends_with("print job") { refuse("{name} isn't a print job") }
      job.kind = "approved print job"
    }
    [verb, name] if verb is "pin" | "unpin" => {
      edit thing = @things.first_where(each => each.name == name)
        else fail Refused { reason: "nothing is named {name}" }
      if verb == "pin" and thing.is_pinned { refuse("{name} is pinned") }
      if verb == "unpin" and not thing.is_pinned { refuse("{name} isn't pinned") }
      thing.is_pinned = verb == "pin"
    }
    else => @run_call(words)
  }
}

fn Model.begin(edit self, seat: Str, name: Str, remark: Str) {
  @add(name, @visits.size, "process", "child of init")
  @say(seat, "session {@visits.size} began with {name}{remark}")
  @visits.push(Visit { seat, visitor: name })
}

fn Model.check_visitor(self, session: Int, last_words: [Str]) {
  if last_words is [name] and name != @visits[session].visitor {
    refuse("{name} isn't the visitor at that seat")
  }
}

// Lists all who have sat at a seat, from first to last.
pub fn Model.visitors(self, seat: Str) -> List<Text> {
  @visits.filter(visit => visit.seat == seat).map(visit => copy visit.visitor)
}

fn Model.log_out(edit self, session: Int) {
  @visits[session].logout = @now
  @say(@visits[session].seat, "logged out, so every process is asked to exit")
}

fn Model.book(edit self, name: Str, length: Duration, seats: [Str]) {
  if seats.has("system") { refuse("the system never ends") }
  @check_name(name)
  for seat in seats {
    if @visits.all(visit => visit.seat != seat or visit.is_ready) {
      @begin(seat, name, "")
      @book_until(@visits.size - 1, @now + length)
      return
    }
  }

  var request = Request { name, length, seats: [], since: @now }
  for seat in seats {
    if request.seats.has(seat) { continue }
    request.seats.push(seat)
    @say(seat, "{name} is number {@line(seat).size + 1} in line")
  }

  @requests.push(request)
}

fn Model.book_until(edit self, session: Int, end: Duration) {
  @visits[session].end = end
  @visits[session].is_warned = @policy.warning == 0s
  @say(@visits[session].seat, "booked until {stamp(end)}")
  @watch_clock(session)
}

fn Model.watch_clock(edit self, session: Int) {
  visit = copy @visits[session]
  end = visit.booked_end() else return
  if not visit.is_warned and end - @now <= @policy.warning {
    @visits[session].is_warned = true
    @say(visit.seat, "warning: {end - @now} left")
  }

  if end == @now {
    @say(visit.seat, "time is up")
    @log_out(session)
  }
}

fn Model.serve_line(edit self, seat: Str) {
  first = copy @line(seat).first() else return
  @requests.retain(request => request.name != first.name)
  @begin(seat, first.name, ", after waiting {@now - first.since}") catch _ {
    panic("a waiting visitor's name is kept for them")
  }

  @book_until(@visits.size - 1, @now + first.length)
}

fn Model.line(self, seat: Str) -> List<Request> {
  @requests.filter(request => request.seats.has(seat))
}

fn Model.list_line(edit self, seat: Str) {
  for at, request in @line(seat) { @say(seat, "{request.name} is number {at + 1} in line") }
}

fn Model.is_waiting(self, name: Str) -> Bool { @requests.any(request => request.name == name) }

// Runs a command whose second word is the process that acts.
fn Model.run_call(edit self, words: [Str]) {
  at = @process(words[1])
  caller = copy @things[at]
  if caller.is_pinned { refuse("{caller.name} is pinned") }
  match words {
    ["spawn", _, child] => {
      if @deadline(caller) is not none {
        refuse("{caller.name} can't start a process after logout")
      }

      @add(child, caller.session, "process", "child of {caller.name}")
    }
    ["create", _, kind, name] => @add(name, caller.session, title(kind), "")
    ["remove", _, name] => {
      object = @things[@object(name)]
      if object.session != caller.session { refuse("{name} belongs to another session") }
      if object.is_pinned { refuse("{name} is pinned") }
      if object.kind == "approved print job" and @visits[object.session].logout is not none {
        refuse("{name} is approved, and can't be cancelled after logout")
      }

      @drop(name)
    }
    ["print", _, name] => {
      job = copy @things[@object(name)]
      if job.session != caller.session { refuse("{name} belongs to another session") }
      if not job.kind.ends_with("print job") { refuse("{name} isn't a print job") }
      if caller.session == 0 { refuse("{name} already belongs to the system") }
      if @deadline(caller) is not none { refuse("{caller.name} can't print after logout") }
      if job.kind != "approved print job" { refuse("{name} isn't approved") }
      @say(@visits[caller.session].seat, "print job {name} was sent to the system")
      @move_to_back(Thing { ..job, session: 0 })
    }
    ["detach", name] => if name != "init" { @things[at].lineage = "detached" }
    ["reparent", _, parent] => {
      if @things[@process(parent)].born >= caller.born {
        refuse("{parent} can only adopt a younger process")
      }

      @things[at].lineage = "child of {parent}"
    }
    ["trap", _] => @things[at].traps = true
    ["exit", "init"] => refuse("the system never ends")
    ["exit", _] => @exit(caller)
    ["save", _, bytes] => {
      if caller.unsaved > 0 { refuse("a save is already under way") }
      @things[at].unsaved = number(bytes)
    }
    ["write", _, bytes] => {
      if caller.unsaved == 0 { refuse("no save is under way") }
      if number(bytes) > caller.unsaved { refuse("that's more than is left to save") }
      @things[at].unsaved -= number(bytes)
      if number(bytes) > 0 and @deadline(caller) is not none { @things[at].last_progress = @now }
      writer = copy @things[at]
      if @deadline(writer) is some(until) and until != @deadline(caller) and writer.stays() {
        progress = if writer.unsaved == 0 { "finished its save" } else { "is saving" }
        @say(@visits[writer.session].seat, "{writer.name} {progress}, and has until {stamp(until)}")
        @move_to_back(writer)
      }
    }
    else => panic("the model has no such command")
  }
}

fn Model.deadline(self, thing: Thing) -> Duration? {
  logout = try @visits[thing.session].logout
  earned = if thing.last_progress is some(time) { time + @policy.extension } else { 0s }
  min(max(logout + @policy.grace, earned), logout + @policy.deadline)
}

// Returns the time of the next deadline, warning or end.
pub fn Model.next_deadline(self) -> Duration? {
  deadlines = @things.filter(thing => thing.is_running()).filter_map(thing => @deadline(thing))
  alarms = @visits.filter_map(visit => {
    visit.booked_end().map(end => if visit.is_warned { end } else { end - @policy.warning })
  })

  (deadlines + alarms).min()
}

fn Model.move_clock(edit self, time: Duration) {
  @now = time
  @apply_rules()
}

fn Model.apply_rules(edit self) {
  for session in 0..@visits.size {
    @watch_clock(session)
    if @visits[session].logout is some(logout) and not @visits[session].is_ready {
      @close(session, logout)
    }
  }
}

fn Model.close(edit self, session: Int, logout: Duration) {
  seat = copy @visits[session].seat
  for thing in @owned(session) {
    if thing.is_running() and not thing.stays() { @exit(thing) }
    if thing.is_condemned and not thing.is_pinned {
      @say(seat, "{thing.name} was unpinned, and is gone")
      @drop(thing.name)
    }
  }

  while @owned(session).first_where(each => each.is_running() and @deadline(each) == @now)
      is some(late) {
    @visits[session].forced += 1
    @condemn(late, "forced to exit")
  }

  if @owned(session).any(thing => thing.is_running()) { return }
  for thing in @owned(session).filter(each => not each.is_condemned) {
    if thing.kind == "approved print job" {
      @visits[session].transferred += 1
      @say(seat, "approved print job {thing.name} went to the system")
      @move_to_back(Thing { ..thing, session: 0 })
    } else {
      @visits[session].destroyed += 1
      @condemn(thing, "destroyed")
    }
  }

  if @owned(session).is_empty() {
    @visits[session].is_ready = true
    Visit { exited, forced, destroyed, transferred, .. } = @visits[session]
    tally = "{exited} exited, {forced} forced, {destroyed} destroyed, {transferred} transferred"
    @say(seat, "ready {@now - logout} after logout: {tally}")
    @serve_line(seat)
  }
}

fn Model.exit(edit self, thing: Thing) {
  if @deadline(thing) is not none {
    @visits[thing.session].exited += 1
    loss = if thing.unsaved == 0 { "" } else { " with {thing.loss()}" }
    @say(@visits[thing.session].seat, "{thing.name} exited{loss}")
  }

  @drop(thing.name)
}

fn Model.condemn(edit self, thing: Thing, fate: Str) {
  delay = if thing.is_pinned { " once it's unpinned" } else { "" }
  @say(@visits[thing.session].seat, "lingered: {thing.text()}, {fate}{delay}")
  @drop(thing.name)
  if thing.is_pinned { @things.push(Thing { ..thing, is_condemned: true }) }
}

fn Model.add(edit self, name: Str, session: Int, kind: Str, lineage: Str) {
  @check_name(name)
  @births += 1
  @things.push(Thing { name, session, kind, born: @births, lineage })
}

fn Model.check_name(self, name: Str) {
  if @things.any(thing => thing.name == name) or @is_waiting(name) {
    refuse("the name {name} is in use")
  }
}

fn Model.drop(edit self, name: Str) {
  @things.retain(thing => thing.name != name)
  for edit thing in @things {
    if thing.lineage == "child of {name}" { thing.lineage = "orphaned" }
  }
}

fn Model.move_to_back(edit self, moved: Thing) {
  @things.retain(thing => thing.name != moved.name)
  @things.push(moved)
}

fn Model.owned(self, session: Int) -> List<Thing> {
  owned = @things.filter(thing => thing.session == session)
  owned.sorted_by(thing => (thing.is_condemned, not thing.is_running()))
}

fn Model.session_at(self, seat: Str) -> Int? {
  @visits.find_last_where(visit => visit.seat == seat)
}

fn Model.process(self, name: Str) -> Int {
  @things.find_where(thing => thing.name == name and thing.is_running())
    else fail Refused { reason: "no process named {name} is running" }
}

fn Model.object(self, name: Str) -> Int {
  at = @things.find_where(thing => thing.name == name and thing.kind != "process")
    else fail Refused { reason: "there's no object named {name}" }
  if @things[at].is_condemned { refuse("{name} is already being destroyed") }
  at
}

fn Model.say(edit self, subject: Str, message: Str) {
  @report.add("[{stamp(@now).pad_start(12)}] {subject}: {message}\n")
}

fn Visit.booked_end(self) -> Duration? {
  if @logout is none { @end } else { none }
}

pub fn Thing.is_running(self) -> Bool { @kind == "process" and not @is_condemned }

fn Thing.stays(self) -> Bool { @traps or @unsaved > 0 or @is_pinned }

fn Thing.text(self) -> Text {
  title = "{if @is_pinned { "pinned " } else { "" }}{@kind} {@name}"
  if @kind != "process" { return title }
  if @unsaved == 0 { "{title} ({@lineage})" } else { "{title} ({@lineage}, {@loss()})" }
}

fn Thing.loss(self) -> Text {
  if @unsaved == 1 { "1 byte unsaved" } else { "{@unsaved.with_commas()} bytes unsaved" }
}

table title(kind: Str) -> Str {
  "shm"  => "shared memory"
  "sem"  => "semaphore"
  "msgq" => "message queue"
  "key"  => "key"
  "tmp"  => "temporary file"
  "job"  => "print job"
  else   => "no such kind"
}

fn stamp(time: Duration) -> Text {
  digits = time.micros().zero_pad(7)
  "{digits[..digits.size - 6]}.{digits[digits.size - 6..]}"
}

fn refuse(reason: Str) { fail Refused { reason } }

fn micros(word: Str) -> Duration { number(word.trim_suffix("us")) * 1us }

fn number(word: Str) -> Int {
  word.to_int() else panic("the tests only write whole numbers")
}
