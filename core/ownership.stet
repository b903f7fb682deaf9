// What a controller may write.

import ./rulebook { Grant, Rulebook }
import ./world { Fields, Value, World }
import ./writes { Change, Place, Write }

pub type Ids = exactly(Text) | starting_with(Text)

// `only` gives no right to create or delete an object. `all_but` does.
pub type Scope = only(List<Text>) | all_but(List<Text>)

pub data Label { field: Text, value: Value }

// Gives a controller some objects, or some of their fields. It owns what any of its rules gives.
pub data Rule { ids: Ids, labels: List<Label> = [], scope: Scope = :all_but([]) }

pub fn Rule.object(id: Str) -> Rule { Rule { ids: :exactly(id) } }

pub fn Rule.prefix(prefix: Str) -> Rule { Rule { ids: :starting_with(prefix) } }

// Narrows the rule to the objects whose field has this value.
pub fn Rule.labeled(self, field: Str, value: Value) -> Rule {
  claim result.scope == @scope
  claim every id: Text, fields: Fields {
    is_selected(result, id, fields)
      == (is_selected(self, id, fields) and fields.get(field) == value)
  }

  Rule { ..self, labels: @labels + [Label { field, value }] }
}

// Narrows the rule to those of its fields that are listed.
pub fn Rule.only(self, fields: [Text]) -> Rule {
  claim is_narrowed(result, self, :only(fields))

  Rule { ..self, scope: :only(fields.filter(field => @scope.includes(field))) }
}

// Narrows the rule to those of its fields that aren't listed.
pub fn Rule.all_but(self, fields: [Text]) -> Rule {
  claim is_narrowed(result, self, :all_but(fields))

  scope: Scope = match @scope {
    :only(names) => :only(names.filter(name => not fields.has(name)))
    :all_but(names) => :all_but(names + fields)
  }

  Rule { ..self, scope }
}

// Lists the one id, whether or not the world has it, or else the world's that have the prefix.
internal fn Ids.candidates(self, world: World) -> List<Text> {
  claim every id: Text {
    if world.has(id) and is_selected(Rule { ids: self }, id, none) { result.has(id) }
  }

  match self {
    :exactly(id) => [id]
    :starting_with(prefix) => world.ids(prefix)
  }
}

// An object that doesn't exist has no labels to say that it is someone else's, so its id decides.
pub fn Rule.selects(self, id: Str, fields: read Fields?) -> Bool {
  has_id = match @ids {
    :exactly(wanted) => id == wanted
    :starting_with(prefix) => id.starts_with(prefix)
  }

  existing = fields else return has_id
  has_id and @labels.all(label => existing.get(label.field) == label.value)
}

// With no field, this asks about creating and deleting the object.
pub fn Scope.includes(self, field: Text?) -> Bool {
  match self {
    :only(names) => field is some(name) and names.has(name)
    :all_but(names) => not (field is some(name) and names.has(name))
  }
}

// Applies a write, whoever owns what it touches. Returns its changes, and then the places that it
// touched without owning them.
pub fn apply_as(book: Rulebook, edit world: World, write: Write) -> (List<Change>, List<Place>) {
  spec rules = book.rules
  spec id = write.place().id
  spec judged = judged_by(old world, write)

  claim result.0.is_empty() == (world == old world)
  claim result.0.is_empty() == writes.is_idle(write, old world)
  claim writes.lists_changes(result.0, old world, world)
  claim writes.is_carried_out(write, old world, world)
  claim lists_trespasses(result.1, rules, write, old world, world)

  // Nobody is accused over what they own.
  claim every place in result.1 { place.id == id and not owns(rules, place, judged) }

  // A write that is aimed at someone else's is a trespass, even if it changes nothing.
  claim if not rules.any(rule => is_selected(rule, id, judged)) { not result.1.is_empty() }
  claim if write is not :put(_) and not owns(rules, write.place(), judged) {
    not result.1.is_empty()
  }

  // Nothing that is someone else's changes in silence, unless its object is rightly deleted.
  claim if result.1.is_empty() and write is not :delete(_) {
    every place: Place {
      if writes.differs_at(place, old world, world) {
        place.id == id and owns(rules, place, judged)
      }
    }
  }

  // Labels are read before the write, or a controller could take an object by relabeling it.
  grants = grants_for(book, world, write)
  changes = writes.apply(edit world, write)
  prove if write is :create(_) and not changes.is_empty() {
    writes.differs_at(write.place(), old world, world)
  }

  prove if write is :set(_, _, _) | :unset(_, _) {
    every change in changes { change.place == write.place() }
  }

  prove if write is not :put(_) { touched(write, changes).has(write.place()) }
  prove if write is not :delete(_) {
    every change in changes {
      change.place.id == id and touched(write, changes).has(change.place)
    }
  }

  (changes, trespasses(grants, write, changes))
}

// Returns what is given by the rules that select the write's object. A new object is judged by the
// labels that it is given.
fn grants_for(book: Rulebook, world: World, write: Write) -> List<Frozen<Grant>> {
  claim rulebook.stand_for(result, book.rules, write.place().id, judged_by(world, write))

  id = write.place().id
  if not world.has(id) and write is :create(object) | :put(object) {
    book.grants_for(id, object.fields)
  } else {
    book.grants_for(id, world.get(id))
  }
}

fn trespasses(grants: [Frozen<Grant>], write: Write, changes: [Change]) -> List<Place> {
  claim every place in result {
    (place == write.place() or changes.any(change => change.place == place))
      and not grants.any(grant => grant.includes(place.field))
  }

  claim every place: Place {
    result.has(place)
      == if grants.is_empty() {
        place == write.place()
      } else {
        touched(write, changes).has(place) and not grants.any(grant => grant.includes(place.field))
      }
  }

  claim if result.is_empty() { not grants.is_empty() }
  claim if result.is_empty() {
    every place in touched(write, changes) { grants.any(grant => grant.includes(place.field)) }
  }

  if grants.is_empty() { return [write.place()] }
  touched(write, changes).filter(place => not grants.any(grant => grant.includes(place.field)))
}

fn touched(write: Write, changes: [Change]) -> List<Place> {
  match write {
    // Reading an object and putting it back is a fair way to change one's own fields.
    :put(_) => changes.map(change => change.place)
    :create(_) if not changes.is_empty() => changes.map(change => change.place)
    :create(_) | :set(_, _, _) | :unset(_, _) | :delete(_) => [write.place()]
  }
}

// The claims' own account of ownership, which shares no code with the rest of this file.

// The fields whose labels count: those of the object as it is, or else as it would be created.
pub spec fn judged_by(world: World, write: Write) -> Fields? {
  if world.get(write.place().id) is some(existing) { return existing }
  if write is :create(object) | :put(object) { object.fields } else { none }
}

pub spec fn is_selected(rule: Rule, id: Str, fields: Fields?) -> Bool {
  (rule.ids == :exactly(id) or (rule.ids is :starting_with(prefix) and id.starts_with(prefix)))
    and every label in rule.labels {
      if fields is some(existing) { existing.get(label.field) == label.value }
    }
}

pub spec fn is_in_scope(scope: Scope, field: Text?) -> Bool {
  match (scope, field) {
    (:only(_), none) => false
    (:all_but(_), none) => true
    (:only(names), some(name)) => names.has(name)
    (:all_but(names), some(name)) => not names.has(name)
  }
}

// The rule is for the same objects as the wider one, and gives what both that and the limit do.
spec fn is_narrowed(rule: Rule, wider: Rule, limit: Scope) -> Bool {
  rule.ids == wider.ids and rule.labels == wider.labels and every field: Text? {
    is_in_scope(rule.scope, field)
      == (is_in_scope(wider.scope, field) and is_in_scope(limit, field))
  }
}

pub spec fn owns(rules: [Rule], place: Place, fields: Fields?) -> Bool {
  any rule in rules {
    is_selected(rule, place.id, fields) and is_in_scope(rule.scope, place.field)
  }
}

// Whether a write that led from one world to the other has to own this place.
pub spec fn needs(write: Write, place: Place, before: World, after: World) -> Bool {
  match write {
    :put(_) => writes.differs_at(place, before, after)
    :create(_) => place == write.place() or writes.differs_at(place, before, after)
    :set(_, _, _) | :unset(_, _) | :delete(_) => place == write.place()
  }
}

// These are all the places that the write needs and doesn't own. If no rule selects its object,
// the place that it names stands for them.
pub spec fn lists_trespasses(
  places: [Place],
  rules: [Rule],
  write: Write,
  before: World,
  after: World,
) -> Bool {
  judged = judged_by(before, write)
  if not rules.any(rule => is_selected(rule, write.place().id, judged)) {
    return places == [write.place()]
  }

  every place: Place {
    places.has(place) == (needs(write, place, before, after) and not owns(rules, place, judged))
  }
}
