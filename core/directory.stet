// Values by name, in order of name.
//
// A Map would remember the order of its insertions, which a controller could see but `==` ignores.
// Two equal Directories can't be told apart, so a state that repeats really has the same future.

pub type Directory<V: Owned> { pub readonly entries: List<Entry<V>> }
  claim every j in 0..@entries.size {
    every i in 0..j { @entries[i].name < @entries[j].name }
  }

pub data Entry<V: Owned> { name: Text, value: V }

pub fn Directory.new() -> Directory<V> { Directory { entries: [] } }

// Returns where the name is, or where it would be inserted.
fn Directory.position(self, name: Str) -> Size {
  claim result <= @entries.size
  claim every i, entry in @entries { (entry.name < name) == (i < result) }

  @entries.partition_point(entry => entry.name < name)
}

fn Directory.find(self, name: Str) -> Size? {
  claim if result is some(at) { at < @entries.size and @entries[at].name == name }
  claim every i, entry in @entries { (entry.name == name) == (result == i) }

  at = @position(name)
  if at < @entries.size and @entries[at].name == name { at } else { none }
}

pub fn Directory.get(self, name: Str) -> edit V? { @entries[try @find(name)].value }

pub fn Directory.put(edit self, name: Str, take value: V) {
  claim identical(@get(name), some(old value))
  claim every other: Text {
    other == name or identical(@get(other), (old self).get(other))
  }

  if @find(name) is some(at) {
    @entries[at].value = value
  } else {
    @entries.insert(@position(name), Entry { name, value })
  }
}

pub fn Directory.remove(edit self, name: Str) {
  claim @get(name) is none
  claim every other: Text {
    other == name or identical(@get(other), (old self).get(other))
  }

  if @find(name) is some(at) { _ = @entries.remove(at) }
}

pub fn Directory.any(self, test: fn(V) -> Bool) -> Bool {
  claim result == any name: Text { @get(name) is some(value) and test(value) }

  prove every entry in @entries {
    @get(entry.name) is some(value) and identical(value, entry.value)
  }

  @entries.any(entry => test(entry.value))
}

pub fn Directory.with_prefix(self, prefix: Str) -> [Entry<V>] {
  rest = @entries[@position(prefix)..]
  rest[..rest.partition_point(entry => entry.name.starts_with(prefix))]
}

pub proof fn equal_by_contents<V: Owned + Equal>(a: Directory<V>, b: Directory<V>) {
  require every name: Text { a.get(name) == b.get(name) }
  claim a == b

  prove every entry in a.entries { b.entries.has(entry) } by {
    prove a.get(entry.name) == entry.value
  }

  prove every entry in b.entries { a.entries.has(entry) } by {
    prove b.get(entry.name) == entry.value
  }
}
