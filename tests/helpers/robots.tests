// Makes up small systems. Their controllers are data, so that a model can run them too.

import converge { Controller, Fields, Goal, Object, Rule, System, Value, World, Write }
import random { Rng }
import ../../core/trial { Trial }

pub const ids: List<Text> = ["a", "ab", "b"]
pub const field_names: List<Text> = ["x", "y"]
pub const robot_names: List<Text> = ["p", "q", "r"]

// An id and a field. The field "" is the object itself, and holds 0 while it exists.
pub type Cell = (Text, Text)
pub type Table = Map<Cell, Int>

pub type Verb = create | put | set | unset | delete

// When the cell holds this and the controller's clock is at 0, it writes.
pub data Reflex { watched: Cell, holds: Int?, verb: Verb, id: Text, field: Text, number: Int }

// The models' own account of a Rule, which shares no code with the package's.
pub data Permit {
  id: Text,
  is_prefix: Bool,
  labels: List<(Text, Int)>,
  is_only: Bool,
  fields: List<Text>,
}

// An object that isn't in the table is judged by its id alone.
pub fn Permit.selects(self, table: Table, id: Text) -> Bool {
  (@id == id or (@is_prefix and id.starts_with(@id)))
    and (not table.has((id, ""))
      or @labels.all(((field, number)) => table.get((id, field)) == number))
}

pub fn Permit.covers(self, field: Text) -> Bool { @fields.has(field) == @is_only }

pub fn Permit.has_label(self, field: Text) -> Bool { @labels.any(((label, _)) => label == field) }

// Its clock counts its turns, and starts again at `cycle`.
pub data Robot {
  name: Text,
  reflexes: List<Reflex>,
  permits: List<Permit>,
  cycle: Int,
  interval: Int = 1,
}

// The object should have this x or, with none, shouldn't be there.
pub data Wish { id: Text, x: Int? }

pub data Design {
  robots: List<Robot>,
  start: List<Object>,
  wishes: List<Wish>,
  max_rounds: Int,
  max_value_size: Int = 100_000,
}

// From 3 up, a number stands for a text whose size is that number.
pub fn value_of(number: Int) -> Value {
  if number < 3 { :int(number) } else { :text("x".repeat(number - 1)) }
}

// A random alteration may empty a text, which mustn't then be read as the number 1.
fn number_in(fields: Fields, name: Str) -> Int? {
  fields.int(name) else max((try fields.text(name)).size + 1, 3)
}

pub fn random_design(
  edit rng: Rng,
  has_intervals: Bool = false,
  has_large_values: Bool = false,
) -> Design {
  var design = Design {
    robots: robot_names.map(name => random_robot(name, edit rng)),
    start: ids.filter(_ => rng.chance(0.7)).map(id => {
      Object(id, field_names.filter(_ => rng.chance(0.7)).map(field => (field, :int(rng.below(2)))))
    }),
    wishes: List.filled_by(rng.below(3), _ => Wish {
      id: pick(ids, edit rng),
      x: pick([none, some(0), some(1)], edit rng),
    }),
    max_rounds: pick([1, 5, 12, 12, 12, 12], edit rng),
  }

  if has_intervals {
    for edit robot in design.robots { robot.interval = pick([1, 1, 2, 3, 4, 5], edit rng) }
    design.max_rounds *= rng.between(1, 3)
  }

  if has_large_values {
    design.max_value_size = rng.between(1, 4)
    for edit robot in design.robots {
      for edit reflex in robot.reflexes {
        if rng.chance(0.4) { reflex.number = rng.between(3, 5) }
      }
    }

    for edit object in design.start {
      if rng.chance(0.3) { object.fields.set("y", value_of(5)) }
    }
  }

  design
}

pub fn pick<T: Copy>(items: [T], edit rng: Rng) -> T { items[rng.below(items.size)] }

fn random_robot(name: Str, edit rng: Rng) -> Robot {
  reflexes = List.filled_by(rng.below(4), _ => Reflex {
    watched: (pick(ids, edit rng), pick(field_names + [""], edit rng)),
    holds: pick([none, some(0), some(1)], edit rng),
    verb: pick(Verb.all, edit rng),
    id: pick(ids, edit rng),
    field: pick(field_names, edit rng),
    number: rng.below(2),
  })

  permits = List.filled_by(rng.below(4), _ => random_permit(edit rng))
  Robot { name, reflexes, permits, cycle: pick([1, 1, 1, 1, 2, 3, 5], edit rng) }
}

pub fn random_permit(edit rng: Rng) -> Permit {
  Permit {
    id: pick(ids + [""], edit rng),
    is_prefix: rng.chance(0.7),
    labels: field_names.filter(_ => rng.chance(0.4)).map(field => (field, rng.below(2))),
    is_only: rng.chance(0.3),
    fields: field_names.filter(_ => rng.chance(0.4)),
  }
}

// The same robots and tables, in the package's terms.

pub fn Design.system(self) -> System {
  controllers = @robots.map(robot => robot.controller())
  System(@start, controllers, @wishes.map(wish => wish.goal()), @max_rounds, @max_value_size)
}

pub fn Design.trial(self) -> Trial {
  Trial(@system().controllers, World(@start), @max_rounds, @max_value_size)
}

fn Wish.goal(self) -> Goal {
  number = @x else return :lacks(@id)
  :has(Object(@id, [("x", :int(number))]))
}

fn Robot.controller(self) -> Controller {
  Controller.with_memory(@name, @permits.map(permit => permit.rule()), react(_, _, self))
    .with_interval(@interval)
}

pub fn Permit.rule(self) -> Rule {
  var rule = if @is_prefix { Rule.prefix(@id) } else { Rule.object(@id) }
  for (field, number) in @labels { rule = rule.labeled(field, :int(number)) }
  if @is_only { rule.only(@fields) } else { rule.all_but(@fields) }
}

fn react(view: World, edit memory: Fields, robot: Robot) -> List<Write> {
  clock = number_in(memory, "clock") else 0
  next = (clock + 1) % robot.cycle
  if next == 0 { memory.unset("clock") } else { memory.set("clock", value_of(next)) }
  table = table_of(view)
  robot.reflexes
    .filter(reflex => clock == 0 and table.get(reflex.watched) == reflex.holds)
    .map(reflex => reflex.write())
}

pub fn Reflex.write(self) -> Write {
  match @verb {
    :create => :create(Object(@id, [(@field, value_of(@number))]))
    :put => :put(Object(@id, [(@field, value_of(@number))]))
    :set => :set(@id, @field, value_of(@number))
    :unset => :unset(@id, @field)
    :delete => :delete(@id)
  }
}

pub fn table_of(world: World) -> Table {
  var table = Map<Cell, Int>()
  for Object { id, fields } in world.objects() {
    table[(id, "")] = 0
    for name in fields.names() {
      table[(id, name)] = number_in(fields, name) else panic("not a number")
    }
  }

  table
}
