// Who is waiting for which seats.
//
// Each visitor draws a turn, as at a counter, and a seat's line is kept in order of turn. So
// joining or leaving a line, even from its middle, never walks along it.
import sorted { SortedMap }
import ./booking { Length }
import ./registry { Id }

pub data Waiter { length: Length, since: Duration, seats: Set<Text>, turn: Int }

type Line = SortedMap<Int, Id>

pub type Lines { waiters: Map<Id, Waiter>, by_seat: Map<Text, Line>, turns: Int }
  // A seat's line holds just those who are waiting for it, each at their own turn.
  claim every _, line in @by_seat { line.is_valid() }
  claim every seat: Text {
    every turn: Int {
      if at_turn(@by_seat, seat, turn) is some(visitor) {
        @waiters.get(visitor) is some(waiter) and waiter.turn == turn and waiter.seats.has(seat)
      }
    }
  }
  claim every visitor, waiter in @waiters {
    every seat: Text {
      if waiter.seats.has(seat) { at_turn(@by_seat, seat, waiter.turn) == visitor }
    }
  }

  // Whoever has an earlier turn has waited at least as long.
  claim every _, waiter in @waiters { waiter.turn < @turns }
  claim every _, waiter in @waiters {
    every _, other in @waiters { other.turn < waiter.turn or waiter.since <= other.since }
  }

pub fn Lines.new() -> Lines {
  claim every visitor: Id { result.waiter(visitor) is none }

  Lines { waiters: Map(), by_seat: Map(), turns: 0 }
}

pub fn Lines.has(self, visitor: Id) -> Bool { @waiters.has(visitor) }

pub fn Lines.first(self, seat: Str) -> Id? {
  claim if result is some(first) { @waits_for(first, seat) }
  claim every other: Id {
    if @waits_for(other, seat) {
      result is some(first) and (first == other or @came_before(first, other))
    }
  }

  front = try (try @by_seat.get(seat)).first()
  prove at_turn(@by_seat, seat, front.key) == front.value
  front.value
}

pub fn Lines.count(self, seat: Str) -> Int { @by_seat.get(seat)?.size else 0 }

// Lists a seat's line, first to last.
pub fn Lines.list(self, seat: Str) -> List<Id> {
  line = @by_seat.get(seat) else return []
  line.values()
}

// Puts a visitor at the back of each seat's line.
pub fn Lines.join(edit self, visitor: Id, length: Length, now: Duration, seats: Set<Text>) {
  require not @has(visitor)
  proved require @all_came_by(now)
  claim @waiter(visitor) is some(waiter)
    and waiter.length == length
    and waiter.since == now
    and identical(waiter.seats, seats)
  claim every other: Id {
    if (old self).has(other) { @came_before(other, visitor) }
  }

  claim changed_only_waiter(visitor, old self, self)

  turn = @turns
  @turns += 1
  @waiters[visitor] = Waiter { length, since: now, seats, turn }
  for seat in seats {
    invariant every _, line in @by_seat { line.is_valid() }
    invariant every any_seat: Text {
      every any_turn: Int {
        is_new = any_turn == turn and seats.has(any_seat) and not _rest.has(any_seat)
        at_turn(@by_seat, any_seat, any_turn)
          == if is_new { visitor } else { at_turn(old @by_seat, any_seat, any_turn) }
      }
    }

    _ = @by_seat.get_or_insert(seat, SortedMap.new()).put(turn, visitor)
  }
}

// Takes a visitor out of every line, and returns what they were waiting for.
pub fn Lines.remove(edit self, visitor: Id) -> Waiter {
  claim (old self).waiter(visitor) is some(waiter) and identical(result, waiter)
  claim not @has(visitor) and @size() == old @size() - 1
  claim changed_only_waiter(visitor, old self, self)

  waiter = @waiters.swap_remove(visitor) else panic("only a visitor who's waiting can be removed")
  for seat in waiter.seats {
    invariant every _, line in @by_seat { line.is_valid() }
    invariant every any_seat: Text {
      every any_turn: Int {
        is_gone = any_turn == waiter.turn and waiter.seats.has(any_seat) and not _rest.has(any_seat)
        at_turn(@by_seat, any_seat, any_turn)
          == if is_gone { none } else { at_turn(old @by_seat, any_seat, any_turn) }
      }
    }

    _ = @by_seat[seat].remove(waiter.turn)
  }

  waiter
}

pub spec fn Lines.size(self) -> Int { @waiters.size }

pub spec fn Lines.waiter(self, visitor: Id) -> Waiter? { try @waiters.get(visitor) }

pub spec fn Lines.waits_for(self, visitor: Id, seat: Str) -> Bool {
  @waiter(visitor) is some(waiter) and waiter.seats.has(seat)
}

// The visitor joined before the other did, and so has waited at least as long.
pub spec fn Lines.came_before(self, visitor: Id, other: Id) -> Bool {
  @waiter(visitor) is some(earlier)
    and @waiter(other) is some(later)
    and earlier.turn < later.turn
    and earlier.since <= later.since
}

pub spec fn Lines.all_came_by(self, time: Duration) -> Bool {
  every visitor: Id {
    if @waiter(visitor) is some(waiter) { waiter.since <= time }
  }
}

pub spec fn changed_only_waiter(visitor: Id, before: Lines, after: Lines) -> Bool {
  every other: Id {
    other == visitor or identical(after.waiter(other), before.waiter(other))
  }
}

spec fn at_turn(by_seat: Map<Text, Line>, seat: Str, turn: Int) -> Id? {
  try (try by_seat.get(seat)).get(turn)
}
