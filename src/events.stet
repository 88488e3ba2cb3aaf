// What the kernel tells the outside world.
import ./booking { Booking }
import ./registry { Id, Tag }

// The kinds of kernel object. Each outlives the process that created it.
pub table Kind | title: Str {
  shm          | "shared memory"
  sem          | "semaphore"
  msgq         | "message queue"
  key          | "key"
  tmp          | "temporary file"
  job          | "print job"
}

pub type Lineage = root | child_of(Id) | orphaned | detached

// A process or an object, as it was at one moment.
pub data Item { id: Id, details: Details, is_pinned: Bool }
pub type Details = process(lineage: Lineage, unsaved_bytes: Size) | object(Kind) | approved_job

pub data Event { at: Duration, tag: Tag, change: Change }

pub type Change =
  | queued(visitor: Id, number: Int)  // The tag is that of the session that has the seat.
  | logged_in(visitor: Id, waited: Duration?)
  | booked(Booking)
  | warned(left: Duration)
  | time_up
  | sent(Id)  // A print job went to the system from a session that's still open.
  | logged_out
  | extended(id: Id, until: Duration, is_saving: Bool)  // A save's last write earns time too.
  | exited(id: Id, unsaved_bytes: Size)
  | lingered(Item)  // A process was forced, or an object was destroyed, unless it's pinned.
  | released(Id)    // Something that lingered has lost its pin, and is gone.
  | transferred(Id)
  | ready(after: Duration, tally: Tally)

// What became of a session's processes and objects after its logout.
pub data Tally { exited: Int = 0, forced: Int = 0, destroyed: Int = 0, transferred: Int = 0 }

pub fn Tally.count(edit self, change: Change) {
  match change {
    :exited(_, _) => @exited += 1
    :lingered(item) => if item.details is :process(_, _) { @forced += 1 } else { @destroyed += 1 }
    :transferred(_) => @transferred += 1
    :logged_in(_, _) | :logged_out | :extended(_, _, _) | :released(_) | :ready(_, _) => {}
    :queued(_, _) | :booked(_) | :warned(_) | :time_up | :sent(_) => {}
  }
}

// Why the kernel refused a call. A refused call changes nothing.
pub type Refusal =
  | no_process(Id)
  | no_object(Id)
  | condemned(Id)
  | not_a_job(Id)
  | no_entry(Id)
  | pinned(Id)
  | not_pinned(Id)
  | name_in_use(Id)
  | other_session(Id)
  | spawn_after_logout(Id)
  | cancel_after_logout(Id)
  | print_after_logout(Id)
  | already_with_system(Id)
  | not_approved(Id)
  | not_older(Id)
  | permanent
  | seat_in_use
  | seat_not_ready
  | not_logged_in
  | not_the_visitor(Id)
  | already_saving
  | not_saving
  | beyond_save
  | not_booked
  | seat_wanted
  | not_waiting(Id)
