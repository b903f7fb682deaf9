// Small controllers for the tests. Most work on the numbers in one object, "box".

import ../../core/rounds { Controller }
import ../../core/rules { Rule }
import ../../core/world { Fields, Object, World }
import ../../core/writes { Write }

pub fn box(numbers: [(Text, Int)] = []) -> Object {
  Object("box", numbers.map(((field, number)) => (field, :int(number))))
}

pub fn number(world: World, field: Str) -> Int? { (try world.get("box")).int(field) }

// Sets a field whenever it is wrong.
pub fn keeper(name: Str, field: Str, wanted: Int) -> Controller {
  Controller(name, [Rule.object("box").only([field])], keep(_, field, wanted))
}

pub fn keep(view: World, field: Str, wanted: Int) -> List<Write> {
  if number(view, field) == wanted { [] } else { [:set("box", field, :int(wanted))] }
}

// Keeps one field equal to another, plus an offset.
pub fn follower(name: Str, field: Str, leader: Str, offset: Int = 0) -> Controller {
  Controller(name, [Rule.object("box").only([field])], follow(_, field, leader, offset))
}

fn follow(view: World, field: Str, leader: Str, offset: Int) -> List<Write> {
  keep(view, field, (number(view, leader) else return []) + offset)
}

// Makes the same writes on every turn.
pub fn repeater(name: Str, owns: [Rule], wanted: [Write]) -> Controller {
  Controller(name, owns, repeat(_, wanted))
}

fn repeat(_view: World, wanted: [Write]) -> List<Write> { wanted }

// Like a keeper, but lets a field stay wrong for some turns first.
pub fn waiter(name: Str, field: Str, wanted: Int, turns: Int) -> Controller {
  Controller.with_memory(name, [Rule.object("box").only([field])], wait(_, _, field, wanted, turns))
}

fn wait(view: World, edit memory: Fields, field: Str, wanted: Int, turns: Int) -> List<Write> {
  waited = memory.int("waited") else 0
  if number(view, field) != wanted and waited < turns {
    memory.set("waited", :int(waited + 1))
    return []
  }

  memory.unset("waited")
  keep(view, field, wanted)
}

// Never writes, but counts its turns, starting again from 0 at the modulus.
pub fn ticker(name: Str, modulus: Int) -> Controller {
  Controller.with_memory(name, [], tick(_, _, modulus))
}

fn tick(_view: World, edit memory: Fields, modulus: Int) -> List<Write> {
  memory.set("turns", :int(((memory.int("turns") else 0) + 1) % modulus))
  []
}
