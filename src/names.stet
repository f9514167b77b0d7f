// Numbers names from 0, in the order that they're first seen.

pub type Names { names: Set<Text> = Set() }

pub fn Names.new() -> Names { Names {} }

pub fn Names.count(self) -> Size { @names.size }

pub fn Names.name(self, id: Size) -> Str {
  proved require id < @count()
  claim @stands_for(id, result)

  @names.key_at(id)
}

// The name's number, or for a new name, the number that `add` would give it.
pub fn Names.peek(self, name: Str) -> Size { @names.position(name) else @names.size }

pub fn Names.add(edit self, name: Str) -> Size {
  claim result == (old self).peek(name) and result == @peek(name) and result < @count()
  claim @extends(old self)
  claim every other: Text { @has(other) == (other == name or (old self).has(other)) }
  claim every other: Text {
    if (old self).has(other) { @peek(other) == (old self).peek(other) }
  }

  id = @peek(name)
  if id == @names.size { @names.add(name) }
  id
}

pub spec fn Names.has(self, name: Str) -> Bool { @names.has(name) }

// Whether each earlier name has kept its number.
pub spec fn Names.extends(self, earlier: Names) -> Bool {
  earlier.names.size <= @names.size
    and every id in 0..earlier.names.size { @names.key_at(id) == earlier.names.key_at(id) }
}

pub spec fn Names.stands_for(self, id: Int, name: Str) -> Bool { @has(name) and @peek(name) == id }

// Two names never share a number, unless both are new.
pub proof fn numbers_are_distinct(names: Names, known: Str, other: Str) {
  claim if names.has(known) and names.peek(known) == names.peek(other) { known == other }
}
