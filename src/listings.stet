// What the report can ask about the seats, and about what their sessions own.
part of kernel

// Lists the latest session at each visitor's seat, in the order that the seats were first used.
pub fn Kernel.visitor_tags(self) -> List<Tag> { @seats.values().filter(tag => tag != system_tag) }

// Lists all that a session owns.
pub fn Kernel.inventory(self, tag: Tag) -> List<Item> {
  var items = List<Item>()
  for queue in Queue.all {
    var cursor = @registry.first(tag, queue)
    while cursor is some(id) {
      items.push(@describe(id))
      cursor = @registry.next(id)
    }
  }

  items
}

fn Kernel.describe(self, id: Id) -> Item {
  entry = @entries[id]
  details: Details = match entry.body {
    :process(process) => :process(@lineage(id, process.parent), process.unsaved_bytes)
    :object(kind) => :object(kind)
    :approved_job => :approved_job
  }

  Item { id, details, is_pinned: entry.is_pinned }
}

// An exit doesn't visit the children, who may be in other sessions. Instead, a child can tell that
// its parent has gone, since anything that took over the parent's id is younger than the child.
fn Kernel.lineage(self, id: Id, recorded_parent: Id?) -> Lineage {
  if id == init { return :root }
  parent = recorded_parent else return :detached
  if @is_running_process(parent) and @is_older(parent, id) { :child_of(parent) } else { :orphaned }
}
