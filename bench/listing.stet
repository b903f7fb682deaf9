// A search takes about as long whether ownership is one short rule or a long list.

import converge { Controller, Object, Rule, System, World, Write }

const count = 5000

fn configs() -> List<Object> {
  List.filled_by(count, n => Object("cfg/{n}", [("size", :int(n)), ("up", :flag(true))]))
}

fn restore(view: World, wanted: [Object]) -> List<Write> {
  wanted.filter(object => view.get(object.id) != object.fields).map(object => Write.put(object))
}

fn time_search(objects: [Object], owns: [Rule]) -> Duration {
  start = Clock.monotonic()
  survey = System(objects, [Controller("configs", owns, restore(_, objects))]).explore()
  if survey.runs != 201 or survey.repaired_runs != 201 { panic("{survey}") }
  if not "{survey}".ends_with("No problems found.") { panic("{survey}") }
  Clock.monotonic() - start
}

fn main() -> u8 {
  objects = configs()
  brief = time_search(objects, [Rule.prefix("cfg/")])
  listed = time_search(objects, objects.map(object => Rule.object(object.id)))
  Console.print("a rule for each object: {listed.ms()} ms, against {brief.ms()} ms")

  // The two are compared, so that a slow machine doesn't fail.
  if listed > brief * 5 { 1 } else { 0 }
}
