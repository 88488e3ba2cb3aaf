type Visitor = u32 where it < 6
type Seat = east | west | north
type Step = join(Visitor, List<Seat>) | remove(Visitor)

test "the lines match one list of everyone, in the order that they came" (steps: List<Step>) {
  var lines = Lines.new(), everyone = List<(Id, List<Seat>)>()
  for step in steps {
    match step {
      :join(visitor, seats) => if not lines.has(visitor) {
        lines.join(visitor, 1m, 0s, Set.of(seats.map(seat => copy seat.name)))
        everyone.push((visitor, seats))
      }
      :remove(visitor) => if lines.has(visitor) {
        _ = lines.remove(visitor)
        everyone.retain(((id, _)) => id != visitor)
      }
    }

    for visitor in 0..6 {
      expect lines.has(Id(visitor)) == everyone.any(((id, _)) => id == visitor)
    }

    for seat in Seat.all {
      line = everyone.filter(((_, seats)) => seats.has(seat)).map(((id, _)) => id)
      expect lines.list(seat.name) == line
      expect lines.first(seat.name) == line.first() and lines.count(seat.name) == line.size
    }
  }
}

test "a visitor's request comes back as they made it" {
  var lines = Lines.new()
  lines.join(1, 30m, 5s, Set.of([copy "east"]))
  lines.join(2, 1h, 7s, Set.of([copy "east"]))
  expect lines.remove(2) is Waiter { length: 1h, since: 7s, .. }
  expect lines.remove(1) is Waiter { length: 30m, since: 5s, .. }
}
