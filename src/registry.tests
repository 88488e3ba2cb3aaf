// There are only a few ids and tags, so that steps often meet.
type FewIds = u8 where it < 6
type FewTags = u8 where it < 2
type Step = add(FewIds, FewTags, Queue) | remove(FewIds) | requeue(FewIds, Queue)
type Row { id: Id, tag: Tag, queue: Queue }

fn Registry.walk(self, tag: Tag, queue: Queue) -> List<Id> {
  var ids = List<Id>(), cursor = @first(tag, queue)
  while cursor is some(id) {
    ids.push(id)
    cursor = @next(id)
  }

  ids
}

test "it behaves like one plain list that's searched each time" (steps: List<Step>) {
  var registry = Registry.new(), rows = List<Row>()
  tags = [registry.new_tag(), registry.new_tag()]
  for step in steps {
    match step {
      :add(id, tag, queue) => if not rows.any(row => row.id == id) {
        registry.add(id, tags[tag], queue)
        rows.push(Row { id, tag: tags[tag], queue })
      }
      :remove(id) => if rows.find_where(row => row.id == id) is some(at) {
        expect registry.remove(id) == rows.remove(at).tag
      }
      :requeue(id, queue) => if rows.find_where(row => row.id == id) is some(at) {
        registry.requeue(id, queue)
        moved = rows.remove(at)
        rows.push(Row { ..moved, queue })
      }
    }

    for tag in tags {
      owned = rows.filter(row => row.tag == tag)
      expect registry.owns_nothing(tag) == owned.is_empty()
      for queue in Queue.all {
        expect registry.walk(tag, queue)
          == owned.filter(row => row.queue == queue).map(row => row.id)
      }
    }

    for id in 0..7 {
      expect registry.tag_of(Id(id)) == rows.first_where(row => row.id == id)?.tag
      for queue in Queue.all {
        expect registry.is_in(Id(id), queue) == rows.any(row => row.id == id and row.queue == queue)
      }
    }
  }
}

test "removing the middle of a queue joins its neighbors, and leaves other sessions alone" {
  var registry = Registry.new()
  (ann, bob) = (registry.new_tag(), registry.new_tag())
  for id in 0..6 {
    registry.add(Id(id), if id % 2 == 0 { ann } else { bob }, :objects)
  }

  expect registry.remove(2) == ann
  expect registry.walk(ann, :objects) == [0, 4] and registry.walk(bob, :objects) == [1, 3, 5]
}
