// A sound controller with many objects, and a scaler that repairs nothing.

import converge { Controller, Object, Rule, World, Write }

pub fn scaler(owns: [Rule]) -> Controller { Controller("scaler", owns, do_nothing) }

fn do_nothing(_view: World) -> List<Write> { [] }

pub fn configs(count: Size) -> List<Object> {
  List.filled_by(count, n => Object("cfg/{n}", [("size", :int(n)), ("up", :flag(true))]))
}

pub fn keeps(objects: [Object], owns: [Rule] = [Rule.prefix("cfg/")]) -> Controller {
  Controller("configs", owns, restore(_, objects))
}

pub fn restore(view: World, wanted: [Object]) -> List<Write> {
  wanted.filter(object => view.get(object.id) != object.fields).map(object => Write.put(object))
}
