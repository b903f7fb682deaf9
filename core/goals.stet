// What a world should be like once it has settled.

import ./world { Object, World }
import ./writes { Content, Place }

pub type Goal =
  // The object is there with these fields, and may have others.
  | has(Object)
  | lacks(id: Text)
  | passes(name: Text, check: fn(World) -> Bool)

pub type Shortfall = wrong(place: Place, found: Content, wanted: Content) | failed(name: Text)

Shortfall is Shown {
  fn text(self) -> Text {
    match self {
      :wrong(place, found, wanted) => "{place} is {found}, and should be {wanted}"
      :failed(name) => name
    }
  }
}

// Returns an empty list if the goal is met.
pub fn Goal.shortfalls(self, world: World) -> List<Shortfall> {
  claim result.is_empty() == @is_met_in(world)

  match self {
    :has(Object { id, fields }) => {
      actual = world.get(id) else return [:wrong(Place { id }, :missing, :present)]
      writes.field_changes(id, actual, fields)
        .filter(change => change.after is not :missing)
        .map(change => Shortfall.wrong(change.place, change.before, change.after))
    }
    :lacks(id) => if world.has(id) { [:wrong(Place { id }, :present, :missing)] } else { [] }
    :passes(name, check) => if check(world) { [] } else { [:failed(name)] }
  }
}

pub spec fn Goal.is_met_in(self, world: World) -> Bool {
  match self {
    :has(object) => world.has(object.id) and every name: Text {
      if object.fields.get(name) is some(value) { world.field(object.id, name) == value }
    }
    :lacks(id) => not world.has(id)
    :passes(_, check) => check(world)
  }
}
