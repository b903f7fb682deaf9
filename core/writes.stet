// What a controller can ask for, and what that does to the world.

import ./world { Fields, Object, Value, World }

// `create` leaves an existing object alone, and `put` replaces all of its fields. The other three
// do nothing if the object is missing.
pub type Write =
  | create(Object)
  | put(Object)
  | set(id: Text, field: Text, value: Value)
  | unset(id: Text, field: Text)
  | delete(id: Text)

// A field of an object or, with no field, the object itself.
pub data Place { id: Text, field: Text? = none }

Place is Shown {
  fn text(self) -> Text {
    if @field is some(field) { "{@id}.{field}" } else { @id }
  }
}

// What is at a place. An object is `present`, and a field `holds` a value.
pub type Content = missing | present | holds(Value)

Content is Shown {
  fn text(self) -> Text {
    match self {
      :missing => "missing"
      :present => "present"
      :holds(value) => "{value}"
    }
  }
}

pub data Change { place: Place, before: Content, after: Content }

// Returns the place that the write names, whether or not it changes it.
pub fn Write.place(self) -> Place {
  match self {
    :create(object) | :put(object) => Place { id: object.id }
    :set(id, field, _) | :unset(id, field) => Place { id, field }
    :delete(id) => Place { id }
  }
}

// Applies a write, and returns its changes. An object that comes or goes takes its fields with it,
// so those are listed too.
pub fn apply(edit world: World, write: Write) -> List<Change> {
  match write {
    :create(object) => if world.has(object.id) { [] } else { put(edit world, object) }
    :put(object) => put(edit world, object)
    :set(id, field, value) => assign(edit world, id, field, value)
    :unset(id, field) => assign(edit world, id, field, none)
    :delete(id) => delete(edit world, id)
  }
}

fn put(edit world: World, object: Object) -> List<Change> {
  Object { id, fields } = object
  changes = if world.get(id) is some(before) {
    if before == fields { return [] }
    field_changes(id, before, fields)
  } else {
    [Change { place: Place { id }, before: :missing, after: :present }]
      + field_changes(id, Fields(), fields)
  }

  world.put(id, fields)
  changes
}

fn delete(edit world: World, id: Str) -> List<Change> {
  before = world.get(id) else return []
  changes = [Change { place: Place { id }, before: :present, after: :missing }]
    + field_changes(id, before, Fields())

  world.remove(id)
  changes
}

fn assign(edit world: World, id: Str, field: Str, value: Value?) -> List<Change> {
  fields = world.get(id) else return []
  change = field_change(id, field, fields.get(field), value) else return []
  world.assign(id, field, value)
  [change]
}

pub fn field_changes(id: Str, before: Fields, after: Fields) -> List<Change> {
  var names = before.names() + after.names()
  names.sort()
  names.dedup()
  names.filter_map(name => field_change(id, name, before.get(name), after.get(name)))
}

fn field_change(id: Str, field: Str, before: Value?, after: Value?) -> Change? {
  if before == after { return none }
  Change { place: Place { id, field }, before: content(before), after: content(after) }
}

fn content(value: Value?) -> Content {
  if value is some(held) { :holds(held) } else { :missing }
}
