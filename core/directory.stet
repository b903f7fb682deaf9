// Values by name, in order of name.
//
// A Map would remember the order of its insertions, which a controller could see but `==` ignores.
// Two equal Directories can't be told apart, so a state that repeats really has the same future.

pub type Directory<V: Owned> { pub readonly entries: List<Entry<V>> }

pub data Entry<V: Owned> { name: Text, value: V }

pub fn Directory.new() -> Directory<V> { Directory { entries: [] } }

// Returns where the name is, or where it would be inserted.
fn Directory.position(self, name: Str) -> Size {
  @entries.partition_point(entry => entry.name < name)
}

fn Directory.find(self, name: Str) -> Size? {
  at = @position(name)
  if at < @entries.size and @entries[at].name == name { at } else { none }
}

pub fn Directory.get(self, name: Str) -> edit V? { @entries[try @find(name)].value }

pub fn Directory.put(edit self, name: Str, take value: V) {
  if @find(name) is some(at) {
    @entries[at].value = value
  } else {
    @entries.insert(@position(name), Entry { name, value })
  }
}

pub fn Directory.remove(edit self, name: Str) {
  if @find(name) is some(at) { _ = @entries.remove(at) }
}

pub fn Directory.with_prefix(self, prefix: Str) -> [Entry<V>] {
  rest = @entries[@position(prefix)..]
  rest[..rest.partition_point(entry => entry.name.starts_with(prefix))]
}
