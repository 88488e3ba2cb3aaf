// Words the kernel's events and refusals as lines of the report.
import ./events { Event, Item, Refusal, Tally }
import ./kernel { Kernel }
import ./names { Names }
import ./registry { Id, Tag }

pub fn add_event(edit out: Text, event: Event, kernel: Kernel, names: Names) {
  begin_line(edit out, event.at, kernel.session(event.tag).seat)
  match event.change {
    :queued(visitor, number) => add_place(edit out, visitor, number, names)
    :logged_in(visitor, waited) => {
      out.add("session {u32(event.tag)} began with {names.text(visitor)}")
      if waited is some(length) { out.add(", after waiting {length}") }
    }
    :booked(booking) => out.add("booked until {wide_timestamp(booking.end)}")
    :warned(left) => out.add("warning: {left} left")
    :time_up => out.add("time is up")
    :sent(id) => out.add("print job {names.text(id)} was sent to the system")
    :logged_out => out.add("logged out, so every process is asked to exit")
    :extended(id, until, is_saving) => {
      progress = if is_saving { "is saving" } else { "finished its save" }
      out.add("{names.text(id)} {progress}, and has until {timestamp(until)}")
    }
    :exited(id, unsaved_bytes) => {
      out.add("{names.text(id)} exited")
      if unsaved_bytes > 0 { out.add(" with {unsaved(unsaved_bytes)}") }
    }
    :lingered(item) => {
      out.add("lingered: ")
      add_item(edit out, item, names)
      out.add(if item.details is :process(_, _) { ", forced to exit" } else { ", destroyed" })
      if item.is_pinned { out.add(" once it's unpinned") }
    }
    :released(id) => out.add("{names.text(id)} was unpinned, and is gone")
    :transferred(id) => out.add("approved print job {names.text(id)} went to the system")
    :ready(after, tally) => add_ready(edit out, after, tally)
  }

  out.push('\n')
}

pub fn add_refusal(edit out: Text, at: Duration, line_number: Int, refusal: Refusal, names: Names) {
  begin_line(edit out, at, "line {line_number}")
  reason = match refusal {
    :no_process(id) => "no process named {names.text(id)} is running"
    :no_object(id) => "there's no object named {names.text(id)}"
    :condemned(id) => "{names.text(id)} is already being destroyed"
    :not_a_job(id) => "{names.text(id)} isn't a print job"
    :no_entry(id) => "nothing is named {names.text(id)}"
    :pinned(id) => "{names.text(id)} is pinned"
    :not_pinned(id) => "{names.text(id)} isn't pinned"
    :name_in_use(id) => "the name {names.text(id)} is in use"
    :other_session(id) => "{names.text(id)} belongs to another session"
    :spawn_after_logout(id) => "{names.text(id)} can't start a process after logout"
    :cancel_after_logout(id) => "{names.text(id)} is approved, and can't be cancelled after logout"
    :print_after_logout(id) => "{names.text(id)} can't print after logout"
    :already_with_system(id) => "{names.text(id)} already belongs to the system"
    :not_approved(id) => "{names.text(id)} isn't approved"
    :not_older(id) => "{names.text(id)} can only adopt a younger process"
    :permanent => "the system never ends"
    :seat_in_use => "the seat is in use"
    :seat_not_ready => "the seat isn't ready"
    :not_logged_in => "nobody is logged in there"
    :not_the_visitor(id) => "{names.text(id)} isn't the visitor at that seat"
    :already_saving => "a save is already under way"
    :not_saving => "no save is under way"
    :beyond_save => "that's more than is left to save"
    :not_booked => "no booked session is open there"
    :seat_wanted => "someone is waiting for that seat"
    :not_waiting(id) => "nobody named {names.text(id)} is waiting"
  }

  out.add("refused: {reason}\n")
}

// Adds a line for each thing that a seat's latest session owns, and for each visitor who's waiting.
pub fn add_inventory(edit out: Text, seat: Str, kernel: Kernel, names: Names) {
  items = if kernel.tag_at(seat) is some(tag) { kernel.inventory(tag) } else { [] }
  if items.is_empty() {
    begin_line(edit out, kernel.now, seat)
    out.add("owns nothing\n")
  }

  for item in items {
    begin_line(edit out, kernel.now, seat)
    out.add("owns ")
    add_item(edit out, item, names)
    out.push('\n')
  }

  add_waiting_line(edit out, seat, kernel, names)
}

// Says why a seat isn't ready at the end of the script, and who's waiting. Adds nothing if it is.
pub fn add_ending(edit out: Text, tag: Tag, kernel: Kernel, names: Names) {
  session = kernel.session(tag)
  match session.stage {
    :ready => {}
    :open => {
      begin_line(edit out, kernel.now, session.seat)
      out.add("still in use\n")
    }
    :closing => for item in kernel.inventory(tag) {
      begin_line(edit out, kernel.now, session.seat)
      out.add("never became ready, because of ")
      add_item(edit out, item, names)
      out.push('\n')
    }
  }

  add_waiting_line(edit out, session.seat, kernel, names)
}

fn add_waiting_line(edit out: Text, seat: Str, kernel: Kernel, names: Names) {
  for index, visitor in kernel.lines.list(seat) {
    begin_line(edit out, kernel.now, seat)
    add_place(edit out, visitor, index + 1, names)
    out.push('\n')
  }
}

fn add_place(edit out: Text, visitor: Id, number: Int, names: Names) {
  out.add("{names.text(visitor)} is number {number} in line")
}

fn add_ready(edit out: Text, after: Duration, tally: Tally) {
  out.add("ready {after} after logout: {tally.exited} exited, {tally.forced} forced, ")
  out.add("{tally.destroyed} destroyed, {tally.transferred} transferred")
}

fn add_item(edit out: Text, item: Item, names: Names) {
  name = names.text(item.id)
  if item.is_pinned { out.add("pinned ") }
  match item.details {
    :object(kind) => out.add("{kind.title} {name}")
    :approved_job => out.add("approved print job {name}")
    :process(lineage, unsaved_bytes) => {
      out.add("process {name} (")
      match lineage {
        :root => out.add("no parent")
        :child_of(parent) => out.add("child of {names.text(parent)}")
        :orphaned => out.add("orphaned")
        :detached => out.add("detached")
      }

      if unsaved_bytes > 0 { out.add(", {unsaved(unsaved_bytes)}") }
      out.push(')')
    }
  }
}

fn unsaved(bytes: Size) -> Text { "{bytes.with_noun("byte", "bytes")} unsaved" }

// As in a kernel's log, a line begins with the seconds since the start.
fn begin_line(edit out: Text, at: Duration, subject: Str) {
  out.add("[{timestamp(at).pad_start(12)}] {subject}: ")
}

fn timestamp(at: Duration) -> Text { "{at.seconds()}.{(at.micros() % 1_000_000).zero_pad(6)}" }

// The same for a booking's end. Every line has a timestamp, and an i128 would slow them all down.
fn wide_timestamp(micros: i128) -> Text {
  "{micros / 1_000_000}.{Int(micros % 1_000_000).zero_pad(6)}"
}
