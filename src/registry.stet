// Records which session owns each process and object.
//
// A session's entries are threaded onto its own doubly linked lists. So adding, moving or removing
// one takes constant time, and a walk over a session never meets another session's entries.

const no_entry: u32 = 0xffff_ffff

// Identifies a process or an object. Like a pid, it's a small number, and can be used again.
pub type Id = u32 where it < no_entry

// Identifies a session. A tag is never used again.
pub type Tag = distinct u32

// The lists that each session has. A stuck entry has been condemned, but can't be freed yet.
pub type Queue = running | objects | stuck

// The links and the queue mean nothing unless there's a tag.
type Node { previous: u32, next: u32, tag: Tag?, queue: Queue }
type Ends { first: u32, last: u32 }
type Owner { queues: [Ends; 3], size: Size }

const vacant = Node { previous: no_entry, next: no_entry, tag: none, queue: :running }

pub type Registry { nodes: List<Node>, owners: List<Owner> }

pub fn Registry.new() -> Registry { Registry { nodes: [], owners: [] } }

// Returns a new tag, which owns nothing.
pub fn Registry.new_tag(edit self) -> Tag {
  tag = Tag(u32(@owners.size))
  @owners.push(Owner { queues: [Ends { first: no_entry, last: no_entry }; 3], size: 0 })
  tag
}

// Returns none if the id isn't in use.
pub fn Registry.tag_of(self, id: Id) -> Tag? { (try @nodes.get(id)).tag }

pub fn Registry.is_in(self, id: Id, queue: Queue) -> Bool {
  @nodes.get(id) is some(node) and node.tag is not none and node.queue == queue
}

pub fn Registry.owns_nothing(self, tag: Tag) -> Bool { @owners[u32(tag)].size == 0 }

pub fn Registry.first(self, tag: Tag, queue: Queue) -> Id? {
  Id.of(@owners[u32(tag)].queues[Int(queue)].first)
}

// Returns the entry that follows this one in its queue.
pub fn Registry.next(self, id: Id) -> Id? {
  require @tag_of(id) is not none

  Id.of(@nodes[id].next)
}

// Adds an entry at the back of a queue.
pub fn Registry.add(edit self, id: Id, tag: Tag, queue: Queue) {
  require @tag_of(id) is none

  @nodes.grow_to(Int(id) + 1, vacant)
  edit owner = @owners[u32(tag)]
  edit ends = owner.queues[Int(queue)]
  @nodes[id] = Node { previous: ends.last, next: no_entry, tag, queue }
  if ends.last == no_entry { ends.first = id } else { @nodes[ends.last].next = id }
  ends.last = id
  owner.size += 1
}

// Removes an entry, and returns the tag that it had.
pub fn Registry.remove(edit self, id: Id) -> Tag {
  Node { previous, next, tag, queue } = @nodes[id]
  owner_tag = tag else panic("only an entry that's in use can be removed")
  edit owner = @owners[u32(owner_tag)]
  edit ends = owner.queues[Int(queue)]
  if previous == no_entry { ends.first = next } else { @nodes[previous].next = next }
  if next == no_entry { ends.last = previous } else { @nodes[next].previous = previous }
  @nodes[id] = vacant
  owner.size -= 1
  owner_tag
}

// Moves an entry to the back of one of its own session's queues.
pub fn Registry.requeue(edit self, id: Id, queue: Queue) {
  tag = @remove(id)
  @add(id, tag, queue)
}
