const shell: Id = 1
const child: Id = 2
const other_shell: Id = 3
const segment: Id = 4
const ann = Tag(1)
const bob = Tag(2)

fn two_visitors() -> Kernel {
  var kernel = Kernel.new(Policy {})
  kernel.login("east", shell)
  kernel.login("west", other_shell)
  kernel.spawn(shell, child)
  kernel
}

fn Kernel.ids(self, tag: Tag) -> List<Id> { @inventory(tag).map(item => item.id) }

test "a detached process keeps its tag, and passes it on" {
  var kernel = two_visitors()
  kernel.detach(child)
  kernel.create(child, :shm, segment)
  kernel.spawn(child, 9)
  expect kernel.ids(ann) == [shell, child, 9, segment]
  expect kernel.describe(child).details == :process(:detached, 0)
}

test "a process keeps its tag under a parent from another session" (to_system: Bool) {
  var kernel = two_visitors()
  parent = if to_system { init } else { other_shell }
  kernel.reparent(child, parent)
  expect kernel.describe(child).details == :process(:child_of(parent), 0)
  expect kernel.ids(ann) == [shell, child]
  expect kernel.ids(bob) == [other_shell] and kernel.ids(system_tag) == [init]
}

test "a process can't become its own ancestor" {
  var kernel = two_visitors()
  expect kernel.reparent(shell, child) fails :not_older(_)
  expect kernel.reparent(shell, shell) fails :not_older(_)
}

test "an orphan stays one when its parent's id is used again" {
  var kernel = two_visitors()
  kernel.exit(shell)
  kernel.spawn(other_shell, shell)
  expect kernel.describe(child).details == :process(:orphaned, 0)
}

test "an object outlives its creator, and only its own session can remove it" {
  var kernel = two_visitors()
  kernel.create(child, :shm, segment)
  kernel.exit(child)
  expect kernel.remove(other_shell, segment) fails :other_session(_)
  expect kernel.ids(ann) == [shell, segment]
  kernel.remove(shell, segment)
  expect kernel.ids(ann) == [shell]
}

test "a refused call changes nothing" {
  var kernel = two_visitors()
  before = copy kernel
  expect kernel.login("east", 9) fails :seat_in_use
  expect kernel.login(system_seat, 9) fails :seat_in_use
  expect kernel.login("north", child) fails :name_in_use(_)
  expect kernel.spawn(9, 10) fails :no_process(_)
  expect kernel.remove(shell, child) fails :no_object(_)
  expect kernel.exit(init) fails :permanent

  // A Heap can't be compared, so the kernel is compared a field at a time.
  expect kernel.registry == before.registry and kernel.entries == before.entries
  expect kernel.sessions == before.sessions and kernel.seats == before.seats
  expect kernel.events == before.events and kernel.births == before.births
  expect kernel.now == before.now and kernel.timers.unordered() == before.timers.unordered()
}
