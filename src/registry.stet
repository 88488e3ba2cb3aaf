// Records which session owns each process and object.
//
// A session's entries are threaded onto its own doubly linked lists. So adding, moving or removing
// one takes constant time, and a walk over a session never meets another session's entries.

const no_entry: u32 = 0xffff_ffff

// Identifies a process or an object. Like a pid, it's a small number, and can be used again.
pub type Id = u32 where it < no_entry

// Identifies a session. A tag is never used again.
pub type Tag = distinct u32

// The lists that each session has. A stuck entry has been condemned, but can't be freed yet.
pub type Queue = running | objects | stuck

// The links and the queue mean nothing unless there's a tag.
type Node { previous: u32, next: u32, tag: Tag?, queue: Queue }
type Ends { first: u32, last: u32 }
type Owner { queues: [Ends; 3], size: Size }

const vacant = Node { previous: no_entry, next: no_entry, tag: none, queue: :running }

// Each entry gets the next number whenever it joins a queue. Only proofs see these.
spec data Turn { number: Int }
spec data Turns { by_id: SpecMap<Id, Turn>, issued: Int }

pub type Registry { nodes: List<Node>, owners: List<Owner>, turns: ProofOnly<Turns> }
  claim every node in @nodes {
    if node.tag is some(tag) { u32(tag) < @owners.size }
  }

  // A session's count is exactly the number of entries that carry its tag.
  claim every number, owner in @owners {
    owner.size == @nodes.count(node => node.tag is some(tag) and u32(tag) == number)
  }

  // No link leads out of its own queue.
  claim every id in 0..@nodes.size { is_linked(@nodes, @owners, id) }
  claim every number in 0..@owners.size {
    every queue: Queue {
      has_sound_ends(@nodes, @owners[number].queues[Int(queue)], number, queue)
    }
  }

  // The links visit all of a queue's entries, in the order that they joined it.
  claim every id: Id { turn_in(@turns, id) <= @turns.issued }
  claim every id: Id {
    every other: Id { is_in_order(@nodes, @turns, id, other) }
  }
  claim every id: Id { follows_front(@nodes, @owners, @turns, id) }

// Code can't compare the turns.
pub Registry is Equal {
  fn equals(self, other: Registry) -> Bool { @nodes == other.nodes and @owners == other.owners }
}

pub fn Registry.new() -> Registry {
  Registry { nodes: [], owners: [], turns: proof_only(Turns { by_id: SpecMap(), issued: 0 }) }
}

// Returns a new tag, which owns nothing.
pub fn Registry.new_tag(edit self) -> Tag {
  claim u32(result) == old @tag_count() and @tag_count() == old @tag_count() + 1
  claim every id: Id { is_unmoved(id, old self, self) and @tag_of(id) != result }

  tag = Tag(u32(@owners.size))
  @owners.push(Owner { queues: [Ends { first: no_entry, last: no_entry }; 3], size: 0 })
  tag
}

// Returns none if the id isn't in use.
pub fn Registry.tag_of(self, id: Id) -> Tag? { (try @nodes.get(id)).tag }

pub fn Registry.is_in(self, id: Id, queue: Queue) -> Bool {
  @nodes.get(id) is some(node) and node.tag is not none and node.queue == queue
}

pub fn Registry.owns_nothing(self, tag: Tag) -> Bool {
  claim result == every id: Id { @tag_of(id) != tag }

  @owners[u32(tag)].size == 0
}

pub fn Registry.first(self, tag: Tag, queue: Queue) -> Id? {
  claim if result is some(id) { @tag_of(id) == tag and @is_in(id, queue) }
  claim every other: Id {
    if @holds(tag, queue, other) { result is some(id) and (id == other or @is_ahead(id, other)) }
  }

  Id.of(@owners[u32(tag)].queues[Int(queue)].first)
}

// Returns the entry that follows this one in its queue.
pub fn Registry.next(self, id: Id) -> Id? {
  require @tag_of(id) is not none
  claim if result is some(next) { @tag_of(next) == @tag_of(id) and @is_ahead(id, next) }
  claim every other: Id {
    if @is_ahead(id, other) {
      result is some(next) and (next == other or @is_ahead(next, other))
    }
  }

  Id.of(@nodes[id].next)
}

// Adds an entry at the back of a queue.
pub fn Registry.add(edit self, id: Id, tag: Tag, queue: Queue) {
  require @tag_of(id) is none
  claim @tag_of(id) == tag and @is_in(id, queue) and @is_last(id)
  claim changed_only(id, old self, self)

  @nodes.grow_to(Int(id) + 1, vacant)
  edit owner = @owners[u32(tag)]
  edit ends = owner.queues[Int(queue)]
  @nodes[id] = Node { previous: ends.last, next: no_entry, tag, queue }
  if ends.last == no_entry { ends.first = id } else { @nodes[ends.last].next = id }
  ends.last = id
  owner.size += 1
  spec number = @turns.issued + 1
  @turns = proof_only(Turns { by_id: @turns.by_id.with_entry(id, Turn { number }), issued: number })
}

// Removes an entry, and returns the tag that it had.
pub fn Registry.remove(edit self, id: Id) -> Tag {
  claim (old self).tag_of(id) == result and @tag_of(id) is none
  claim changed_only(id, old self, self)

  Node { previous, next, tag, queue } = @nodes[id]
  owner_tag = tag else panic("only an entry that's in use can be removed")
  edit owner = @owners[u32(owner_tag)]
  edit ends = owner.queues[Int(queue)]
  if previous == no_entry { ends.first = next } else { @nodes[previous].next = next }
  if next == no_entry { ends.last = previous } else { @nodes[next].previous = previous }
  @nodes[id] = vacant
  owner.size -= 1
  owner_tag
}

// Moves an entry to the back of one of its own session's queues.
pub fn Registry.requeue(edit self, id: Id, queue: Queue) {
  claim @tag_of(id) == (old self).tag_of(id) and @is_in(id, queue) and @is_last(id)
  claim changed_only(id, old self, self)

  tag = @remove(id)
  @add(id, tag, queue)
}

pub spec fn Registry.tag_count(self) -> Int { @owners.size }

pub spec fn Registry.queue_of(self, id: Id) -> Queue? {
  if @nodes.get(id) is some(node) and node.tag is not none { node.queue } else { none }
}

pub spec fn Registry.holds(self, tag: Tag, queue: Queue, id: Id) -> Bool {
  @tag_of(id) == tag and @queue_of(id) == queue
}

pub spec fn Registry.turn(self, id: Id) -> Int { turn_in(@turns, id) }

// The two are in the same queue of the same session, and the first joined it earlier.
pub spec fn Registry.is_ahead(self, id: Id, other: Id) -> Bool {
  are_together(@nodes, id, other) and @turn(id) < @turn(other)
}

pub spec fn Registry.is_last(self, id: Id) -> Bool {
  every other: Id { other == id or @turn(other) < @turn(id) }
}

// The entry has the tag, the queue and the place in it that it had.
pub spec fn is_unmoved(id: Id, before: Registry, after: Registry) -> Bool {
  after.tag_of(id) == before.tag_of(id)
    and after.queue_of(id) == before.queue_of(id)
    and after.turn(id) == before.turn(id)
}

pub spec fn changed_only(id: Id, before: Registry, after: Registry) -> Bool {
  after.tag_count() == before.tag_count()
    and every other: Id { other == id or is_unmoved(other, before, after) }
}

spec fn is_member(nodes: [Node], id: Int, number: Int, queue: Queue) -> Bool {
  0 <= id < nodes.size
    and nodes[id].tag is some(tag)
    and u32(tag) == number
    and nodes[id].queue == queue
}

// Each of an entry's neighbors is in the same queue and links back. Where it has none, it's an end.
spec fn is_linked(nodes: [Node], owners: [Owner], id: Int) -> Bool {
  Node { previous, next, tag, queue } = nodes.get(id) else return true
  owner_tag = tag else return true
  number = u32(owner_tag)
  owner = owners.get(number) else return false
  ends = owner.queues[Int(queue)]
  links_back = if previous == no_entry {
    ends.first == id
  } else {
    is_member(nodes, previous, number, queue) and nodes[previous].next == id
  }

  links_on = if next == no_entry {
    ends.last == id
  } else {
    is_member(nodes, next, number, queue) and nodes[next].previous == id
  }

  id < no_entry and links_back and links_on
}

spec fn has_sound_ends(nodes: [Node], ends: Ends, number: Int, queue: Queue) -> Bool {
  if ends.first == no_entry or ends.last == no_entry { return ends.first == ends.last }
  is_member(nodes, ends.first, number, queue)
    and nodes[ends.first].previous == no_entry
    and is_member(nodes, ends.last, number, queue)
    and nodes[ends.last].next == no_entry
}

spec fn turn_in(turns: Turns, id: Id) -> Int { turns.by_id.get(id)?.number else 0 }

spec fn are_together(nodes: [Node], id: Id, other: Id) -> Bool {
  nodes.get(id) is some(node)
    and node.tag is some(tag)
    and is_member(nodes, other, u32(tag), node.queue)
}

// Of two entries in a queue, one joined it first, and its link doesn't skip the other.
spec fn is_in_order(nodes: [Node], turns: Turns, id: Id, other: Id) -> Bool {
  if id == other or not are_together(nodes, id, other) { return true }
  if turn_in(turns, other) < turn_in(turns, id) { return nodes[id].next != other }
  Id.of(nodes[id].next) is some(next)
    and turn_in(turns, id) < turn_in(turns, next) <= turn_in(turns, other)
}

// The entry didn't join its queue before the one at the front did.
spec fn follows_front(nodes: [Node], owners: [Owner], turns: Turns, id: Id) -> Bool {
  Node { tag, queue, .. } = nodes.get(id) else return true
  owner_tag = tag else return true
  owner = owners.get(u32(owner_tag)) else return false
  Id.of(owner.queues[Int(queue)].first) is some(first)
    and turn_in(turns, first) <= turn_in(turns, id)
}
