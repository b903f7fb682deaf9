// The records that controllers read and write.

import json
import ./directory { Directory }

pub type Value = text(Text) | int(Int) | flag(Bool) | list(List<Value>)

Value is Shown {
  fn text(self) -> Text {
    match self {
      :text(text) => json.quote(text)
      :int(number) => "{number}"
      :flag(flag) => "{flag}"
      :list(items) => "[{items.map(item => "{item}").join(", ")}]"
    }
  }
}

internal fn Value.size(self) -> Int {
  claim result == size_of(self)

  match self {
    :text(text) => 1 + text.size
    :int(_) | :flag(_) => 1
    :list(items) => 1 + items.sum(item => item.size())
  }
}

// Values by name. These are the contents of an object, or of a controller's memory.
pub type Fields { values: Directory<Value> = Directory() }

Fields is Equal

// If a name is given twice, its last value is kept.
pub fn Fields.new(pairs: [(Text, Value)] = []) -> Fields {
  var fields = Fields {}
  for (name, value) in pairs { fields.set(name, value) }
  fields
}

pub fn Fields.get(self, name: Str) -> Value? { try @values.get(name) }

// These three return none if the field is missing, or holds another kind of value.
pub fn Fields.text(self, name: Str) -> Text? {
  if @get(name) is some(:text(text)) { text } else { none }
}

pub fn Fields.int(self, name: Str) -> Int? {
  if @get(name) is some(:int(number)) { number } else { none }
}

pub fn Fields.flag(self, name: Str) -> Bool? {
  if @get(name) is some(:flag(flag)) { flag } else { none }
}

internal fn Fields.count(self) -> Size { @values.entries.size }

internal fn Fields.has_value_over(self, limit: Int) -> Bool {
  claim result == holds_more_than(self, limit)

  @values.any(value => value.size() > limit)
}

// Returns the names in order.
pub fn Fields.names(self) -> List<Text> {
  claim every name: Text { result.has(name) == (@get(name) is not none) }

  @values.entries.map(entry => entry.name)
}

pub fn Fields.set(edit self, name: Str, take value: Value) { @values.put(name, value) }

pub fn Fields.unset(edit self, name: Str) { @values.remove(name) }

pub data Object { id: Text, fields: Fields }

pub fn Object.new(id: Str, fields: [(Text, Value)] = []) -> Object {
  Object { id, fields: Fields.new(fields) }
}

// A collection of objects. A run keeps the world of every round, so copies share their fields.
pub type World { contents: Directory<Frozen<Fields>> = Directory() }

World is Equal

// If an id is given twice, its last object is kept.
pub fn World.new(objects: [Object] = []) -> World {
  claim every id: Text {
    result.get(id) == objects.last_where(object => object.id == id)?.fields
  }

  var world = World {}
  for object in objects { world.put(object.id, object.fields) }
  world
}

pub fn World.get(self, id: Str) -> read Fields? { (try @contents.get(id)).value }

pub fn World.has(self, id: Str) -> Bool { @get(id) is not none }

// Returns none if either the object or its field is missing.
pub fn World.field(self, id: Str, name: Str) -> Value? { (try @get(id)).get(name) }

// These two list the objects whose ids begin with the prefix, in order of id.
pub fn World.ids(self, prefix: Str = "") -> List<Text> {
  claim every id: Text { result.has(id) == (@has(id) and id.starts_with(prefix)) }

  @contents.with_prefix(prefix).map(entry => entry.name)
}

pub fn World.objects(self, prefix: Str = "") -> List<Object> {
  @contents.with_prefix(prefix).map(entry => Object { id: entry.name, fields: entry.value.value })
}

pub fn World.put(edit self, id: Str, take fields: Fields) {
  claim @get(id) == old fields
  claim @differs_only_in(id, old self)

  @contents.put(id, Frozen.of(fields))
}

pub fn World.remove(edit self, id: Str) {
  claim @get(id) is none
  claim @differs_only_in(id, old self)

  @contents.remove(id)
}

// Sets a field, or removes it if the value is none. It does nothing if the object is missing.
pub fn World.assign(edit self, id: Str, name: Str, value: Value?) {
  claim @has(id) == (old self).has(id)
  claim if @has(id) { @field(id, name) == value }
  claim every other: Text {
    other == name or @field(id, other) == (old self).field(id, other)
  }

  claim @differs_only_in(id, old self)

  edit shared = @contents.get(id) else return
  shared.edit_value(fields => {
    if value is some(new) { fields.set(name, new) } else { fields.unset(name) }
  })
}

pub spec fn size_of(value: Value) -> Int {
  match value {
    :text(text) => 1 + text.size
    :int(_) | :flag(_) => 1
    :list(items) => 1 + items.sum(item => size_of(item))
  }
}

pub spec fn holds_more_than(fields: Fields, limit: Int) -> Bool {
  any name: Text { fields.get(name) is some(value) and size_of(value) > limit }
}

pub spec fn World.differs_only_in(self, id: Str, before: World) -> Bool {
  every other: Text { other == id or @get(other) == before.get(other) }
}

pub proof fn equal_by_fields(a: Fields, b: Fields) {
  require every name: Text { a.get(name) == b.get(name) }
  claim a == b

  directory.equal_by_contents(a.values, b.values)
}
