// Turns a script's names into the kernel's ids, and back.
import ./kernel
import ./registry { Id }

pub type Names { texts: Set<Text> }

pub fn Names.new() -> Names {
  var names = Names { texts: Set() }
  if names.id("init") != kernel.init { panic("init has the first id") }
  names
}

// A name gets its id when it's first mentioned, and keeps it.
pub fn Names.id(edit self, name: Str) -> Id {
  // An id stands for one whole name, for good, so two different names never share one.
  claim @stands_for(result, name)
  claim every other: Id {
    every text: Text {
      if (old self).stands_for(other, text) { @stands_for(other, text) }
    }
  }

  if @texts.position(name) is some(known) { return Id(known) }
  @texts.add(name)
  Id(@texts.size - 1)
}

pub fn Names.text(self, id: Id) -> Str { @texts.key_at(id) }

spec fn Names.stands_for(self, id: Id, name: Str) -> Bool {
  id < @texts.size and @texts.key_at(id) == name
}
