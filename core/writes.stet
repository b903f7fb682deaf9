// What a controller can ask for, and what that does to the world.

import ./world { Fields, Object, Value, World, equal_by_fields }

// `create` leaves an existing object alone, and `put` replaces all of its fields. The other three
// do nothing if the object is missing.
pub type Write =
  | create(Object)
  | put(Object)
  | set(id: Text, field: Text, value: Value)
  | unset(id: Text, field: Text)
  | delete(id: Text)

// A field of an object or, with no field, the object itself.
pub data Place { id: Text, field: Text? = none }

Place is Shown {
  fn text(self) -> Text {
    if @field is some(field) { "{@id}.{field}" } else { @id }
  }
}

// What is at a place. An object is `present`, and a field `holds` a value.
pub type Content = missing | present | holds(Value)

Content is Shown {
  fn text(self) -> Text {
    match self {
      :missing => "missing"
      :present => "present"
      :holds(value) => "{value}"
    }
  }
}

pub data Change { place: Place, before: Content, after: Content }

// Returns the place that the write names, whether or not it changes it.
pub fn Write.place(self) -> Place {
  match self {
    :create(object) | :put(object) => Place { id: object.id }
    :set(id, field, _) | :unset(id, field) => Place { id, field }
    :delete(id) => Place { id }
  }
}

// Applies a write, and returns its changes. An object that comes or goes takes its fields with it,
// so those are listed too.
pub fn apply(edit world: World, write: Write) -> List<Change> {
  claim result.is_empty() == (world == old world)
  claim lists_changes(result, old world, world)
  claim result.is_empty() == is_idle(write, old world)
  claim world.differs_only_in(write.place().id, old world)
  claim is_carried_out(write, old world, world)

  match write {
    :create(object) => if world.has(object.id) { [] } else { put(edit world, object) }
    :put(object) => put(edit world, object)
    :set(id, field, value) => assign(edit world, id, field, value)
    :unset(id, field) => assign(edit world, id, field, none)
    :delete(id) => delete(edit world, id)
  }
}

fn put(edit world: World, object: Object) -> List<Change> {
  claim result.is_empty() == (world == old world)
  claim lists_changes(result, old world, world)

  Object { id, fields } = object
  changes = if world.get(id) is some(before) {
    if before == fields { return [] }
    field_changes(id, before, fields)
  } else {
    [Change { place: Place { id }, before: :missing, after: :present }]
      + field_changes(id, Fields(), fields)
  }

  world.put(id, fields)
  changes
}

fn delete(edit world: World, id: Str) -> List<Change> {
  claim result.is_empty() == (world == old world)
  claim lists_changes(result, old world, world)

  before = world.get(id) else return []
  changes = [Change { place: Place { id }, before: :present, after: :missing }]
    + field_changes(id, before, Fields())

  world.remove(id)
  changes
}

fn assign(edit world: World, id: Str, field: Str, value: Value?) -> List<Change> {
  claim result.is_empty() == (world == old world)
  claim lists_changes(result, old world, world)

  fields = world.get(id) else return []
  change = field_change(id, field, fields.get(field), value) else return []
  world.assign(id, field, value)
  [change]
}

pub fn field_changes(id: Str, before: Fields, after: Fields) -> List<Change> {
  claim every change in result {
    change.place.id == id
      and change.place.field is some(name)
      and before.get(name) != after.get(name)
      and shows(change.before, before.get(name))
      and shows(change.after, after.get(name))
  }

  claim every name: Text {
    if before.get(name) != after.get(name) {
      result.any(change => change.place == Place { id, field: name })
    }
  }

  claim if result.is_empty() { before == after }

  var names = before.names() + after.names()
  names.sort()
  names.dedup()
  prove every name: Text {
    if before.get(name) != after.get(name) { names.has(name) }
  }

  var changes = List<Change>()
  for at, name in names {
    invariant every change in changes {
      change.place.id == id
        and change.place.field is some(field)
        and before.get(field) != after.get(field)
        and shows(change.before, before.get(field))
        and shows(change.after, after.get(field))
    }

    invariant every done in names[..at] {
      if before.get(done) != after.get(done) {
        changes.any(change => change.place == Place { id, field: done })
      }
    }

    if field_change(id, name, before.get(name), after.get(name)) is some(change) {
      changes.push(change)
    }
  }

  prove if changes.is_empty() { before == after } by { equal_by_fields(before, after) }

  changes
}

fn field_change(id: Str, field: Str, before: Value?, after: Value?) -> Change? {
  if before == after { return none }
  Change { place: Place { id, field }, before: content(before), after: content(after) }
}

fn content(value: Value?) -> Content {
  if value is some(held) { :holds(held) } else { :missing }
}

pub spec fn differs_at(place: Place, before: World, after: World) -> Bool {
  if place.field is some(name) {
    before.field(place.id, name) != after.field(place.id, name)
  } else {
    before.has(place.id) != after.has(place.id)
  }
}

pub spec fn shows(found: Content, value: Value?) -> Bool {
  if value is some(held) { found == :holds(held) } else { found == :missing }
}

pub spec fn is_at(place: Place, world: World, found: Content) -> Bool {
  if place.field is some(name) { return shows(found, world.field(place.id, name)) }
  if world.has(place.id) { found == :present } else { found == :missing }
}

// The changes name each place where the worlds differ, and no other, with what each has there.
pub spec fn lists_changes(changes: [Change], before: World, after: World) -> Bool {
  (every change in changes {
    differs_at(change.place, before, after)
      and is_at(change.place, before, change.before)
      and is_at(change.place, after, change.after)
  })
    and every place: Place {
      if differs_at(place, before, after) { changes.any(change => change.place == place) }
    }
}

// The write has done what it asks for, and nothing else.
pub spec fn is_carried_out(write: Write, before: World, after: World) -> Bool {
  after.differs_only_in(write.place().id, before) and match write {
    :create(object) => after.get(object.id) == (before.get(object.id) else object.fields)
    :put(object) => after.get(object.id) == object.fields
    :set(id, field, value) => is_assigned(id, field, value, before, after)
    :unset(id, field) => is_assigned(id, field, none, before, after)
    :delete(id) => not after.has(id)
  }
}

pub spec fn is_assigned(id: Text, field: Text, value: Value?, before: World, after: World) -> Bool {
  after.has(id) == before.has(id) and every name: Text {
    after.field(id, name)
      == if name == field and before.has(id) { value } else { before.field(id, name) }
  }
}

// The world already is as the write would leave it.
pub spec fn is_idle(write: Write, world: World) -> Bool {
  match write {
    :create(object) => world.has(object.id)
    :put(object) => world.get(object.id) == object.fields
    :set(id, field, value) => not world.has(id) or world.field(id, field) == value
    :unset(id, field) => world.field(id, field) is none
    :delete(id) => not world.has(id)
  }
}
