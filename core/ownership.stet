// Judges each write by what its controller owns.

import ./rulebook { Grant, Rulebook }
import ./rules { Rule, is_in_scope, is_selected }
import ./world { Fields, World }
import ./writes { Change, Place, Write }

// Applies a write, whoever owns what it touches. Returns its changes, and then the places that it
// touched without owning them.
pub fn apply_as(book: Rulebook, edit world: World, write: Write) -> (List<Change>, List<Place>) {
  spec rules = book.rules
  spec id = write.place().id
  spec judged = judged_by(old world, write)

  claim result.0.is_empty() == (world == old world)
  claim result.0.is_empty() == writes.is_idle(write, old world)
  claim writes.lists_changes(result.0, old world, world)
  claim writes.is_carried_out(write, old world, world)
  claim lists_trespasses(result.1, rules, write, old world, world)

  // Nobody is accused over what they own.
  claim every place in result.1 { place.id == id and not owns(rules, place, judged) }

  // A write that is aimed at someone else's is a trespass, even if it changes nothing.
  claim if not rules.any(rule => is_selected(rule, id, judged)) { not result.1.is_empty() }
  claim if write is not :put(_) and not owns(rules, write.place(), judged) {
    not result.1.is_empty()
  }

  // Nothing that is someone else's changes in silence, unless its object is rightly deleted.
  claim if result.1.is_empty() and write is not :delete(_) {
    every place: Place {
      if writes.differs_at(place, old world, world) {
        place.id == id and owns(rules, place, judged)
      }
    }
  }

  // Labels are read before the write, or a controller could take an object by relabeling it.
  grants = book.grants_for(write.place().id, fields_to_judge(world, write))
  changes = writes.apply(edit world, write)
  prove if write is :create(_) and not changes.is_empty() {
    writes.differs_at(write.place(), old world, world)
  }

  prove if write is :set(_, _, _) | :unset(_, _) {
    every change in changes { change.place == write.place() }
  }

  prove if write is not :put(_) { touched(write, changes).has(write.place()) }
  prove if write is not :delete(_) {
    every change in changes {
      change.place.id == id and touched(write, changes).has(change.place)
    }
  }

  (changes, trespasses(grants, write, changes))
}

// Returns the fields that a write's labels are read from. A new object has those that it is given.
fn fields_to_judge(world: World, write: Write) -> read Fields? {
  claim result == judged_by(world, write)

  id = write.place().id
  if not world.has(id) and write is :create(object) | :put(object) { return object.fields }
  world.get(id)
}

fn trespasses(grants: [Frozen<Grant>], write: Write, changes: [Change]) -> List<Place> {
  claim every place: Place {
    result.has(place)
      == if grants.is_empty() {
        place == write.place()
      } else {
        touched(write, changes).has(place) and not grants.any(grant => grant.includes(place.field))
      }
  }

  if grants.is_empty() { return [write.place()] }
  touched(write, changes).filter(place => not grants.any(grant => grant.includes(place.field)))
}

fn touched(write: Write, changes: [Change]) -> List<Place> {
  match write {
    // Reading an object and putting it back is a fair way to change one's own fields.
    :put(_) => changes.map(change => change.place)
    :create(_) if not changes.is_empty() => changes.map(change => change.place)
    :create(_) | :set(_, _, _) | :unset(_, _) | :delete(_) => [write.place()]
  }
}

// The claims' own account of ownership, which shares no code with the rest of this file.

// The fields whose labels count: those of the object as it is, or else as it would be created.
pub spec fn judged_by(world: World, write: Write) -> Fields? {
  if world.get(write.place().id) is some(existing) { return existing }
  if write is :create(object) | :put(object) { object.fields } else { none }
}

pub spec fn owns(rules: [Rule], place: Place, fields: Fields?) -> Bool {
  any rule in rules {
    is_selected(rule, place.id, fields) and is_in_scope(rule.scope, place.field)
  }
}

// Whether a write that led from one world to the other has to own this place.
pub spec fn needs(write: Write, place: Place, before: World, after: World) -> Bool {
  match write {
    :put(_) => writes.differs_at(place, before, after)
    :create(_) => place == write.place() or writes.differs_at(place, before, after)
    :set(_, _, _) | :unset(_, _) | :delete(_) => place == write.place()
  }
}

// These are all the places that the write needs and doesn't own. If no rule selects its object,
// the place that it names stands for them.
pub spec fn lists_trespasses(
  places: [Place],
  rules: [Rule],
  write: Write,
  before: World,
  after: World,
) -> Bool {
  judged = judged_by(before, write)
  if not rules.any(rule => is_selected(rule, write.place().id, judged)) {
    return places == [write.place()]
  }

  every place: Place {
    places.has(place) == (needs(write, place, before, after) and not owns(rules, place, judged))
  }
}
