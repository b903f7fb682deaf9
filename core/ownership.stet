// What a controller may write.

import ./world { Fields, Value, World }
import ./writes { Change, Place, Write }

pub type Ids = exactly(Text) | starting_with(Text)

// `only` gives no right to create or delete an object. `all_but` does.
pub type Scope = only(List<Text>) | all_but(List<Text>)

pub data Label { field: Text, value: Value }

// Gives a controller some objects, or some of their fields. It owns what any of its rules gives.
pub data Rule { ids: Ids, labels: List<Label> = [], scope: Scope = :all_but([]) }

pub fn Rule.object(id: Str) -> Rule { Rule { ids: :exactly(id) } }

pub fn Rule.prefix(prefix: Str) -> Rule { Rule { ids: :starting_with(prefix) } }

// Narrows the rule to the objects whose field has this value.
pub fn Rule.labeled(self, field: Str, value: Value) -> Rule {
  Rule { ..self, labels: @labels + [Label { field, value }] }
}

// These two choose the rule's fields, in place of any earlier choice.
pub fn Rule.only(self, fields: [Text]) -> Rule { Rule { ..self, scope: :only(fields) } }

pub fn Rule.all_but(self, fields: [Text]) -> Rule { Rule { ..self, scope: :all_but(fields) } }

// An object that doesn't exist has no labels to say that it is someone else's, so its id decides.
pub fn Rule.selects(self, id: Str, fields: read Fields?) -> Bool {
  has_id = match @ids {
    :exactly(wanted) => id == wanted
    :starting_with(prefix) => id.starts_with(prefix)
  }

  existing = fields else return has_id
  has_id and @labels.all(label => existing.get(label.field) == label.value)
}

// With no field, this asks about creating and deleting the object.
pub fn Scope.includes(self, field: Text?) -> Bool {
  match self {
    :only(names) => field is some(name) and names.has(name)
    :all_but(names) => not (field is some(name) and names.has(name))
  }
}

// Applies a write, whoever owns what it touches. Returns its changes, and then the places that it
// touched without owning them.
pub fn apply_as(rules: [Rule], edit world: World, write: Write) -> (List<Change>, List<Place>) {
  // Labels are read before the write, or a controller could take an object by relabeling it.
  scopes = scopes_for(rules, world, write)
  changes = writes.apply(edit world, write)
  (changes, trespasses(scopes, write, changes))
}

// Returns the scope of each rule that selects the write's object. A new object is judged by the
// labels that it is given.
fn scopes_for(rules: [Rule], world: World, write: Write) -> List<Scope> {
  id = write.place().id
  selecting = if not world.has(id) and write is :create(object) | :put(object) {
    rules.filter(rule => rule.selects(id, object.fields))
  } else {
    rules.filter(rule => rule.selects(id, world.get(id)))
  }

  selecting.map(rule => rule.scope)
}

fn trespasses(scopes: [Scope], write: Write, changes: [Change]) -> List<Place> {
  if scopes.is_empty() { return [write.place()] }
  touched(write, changes).filter(place => not scopes.any(scope => scope.includes(place.field)))
}

fn touched(write: Write, changes: [Change]) -> List<Place> {
  match write {
    // Reading an object and putting it back is a fair way to change one's own fields.
    :put(_) => changes.map(change => change.place)
    :create(_) if not changes.is_empty() => changes.map(change => change.place)
    :create(_) | :set(_, _, _) | :unset(_, _) | :delete(_) => [write.place()]
  }
}
