// Who is waiting for which seats.
//
// Each visitor draws a turn, as at a counter, and a seat's line is kept in order of turn. So
// joining or leaving a line, even from its middle, never walks along it.
import sorted { SortedMap }
import ./booking { Length }
import ./registry { Id }

pub data Waiter { length: Length, since: Duration, seats: Set<Text>, turn: Int }

pub type Lines { waiters: Map<Id, Waiter>, by_seat: Map<Text, SortedMap<Int, Id>>, turns: Int }

pub fn Lines.new() -> Lines { Lines { waiters: Map(), by_seat: Map(), turns: 0 } }

pub fn Lines.has(self, visitor: Id) -> Bool { @waiters.has(visitor) }

pub fn Lines.first(self, seat: Str) -> Id? { (try @by_seat.get(seat)).first()?.value }

pub fn Lines.count(self, seat: Str) -> Int { @by_seat.get(seat)?.size else 0 }

// Lists a seat's line, first to last.
pub fn Lines.list(self, seat: Str) -> List<Id> {
  line = @by_seat.get(seat) else return []
  line.values()
}

// Puts a visitor at the back of each seat's line.
pub fn Lines.join(edit self, visitor: Id, length: Length, now: Duration, seats: Set<Text>) {
  require not @has(visitor)

  turn = @turns
  @turns += 1
  @waiters[visitor] = Waiter { length, since: now, seats, turn }
  for seat in seats {
    _ = @by_seat.get_or_insert(seat, SortedMap.new()).put(turn, visitor)
  }
}

// Takes a visitor out of every line, and returns what they were waiting for.
pub fn Lines.remove(edit self, visitor: Id) -> Waiter {
  waiter = @waiters.swap_remove(visitor) else panic("only a visitor who's waiting can be removed")
  for seat in waiter.seats { _ = @by_seat[seat].remove(waiter.turn) }
  waiter
}
