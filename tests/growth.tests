// Values that grow until they pass max_value_size.

import converge { Controller, Object, Rule, System, World, Write }

// Adds one list to the other, and forgets to leave out what is there already.
fn merge(view: World, from: Str, to: Str) -> List<Write> {
  some(:list(theirs)) = view.field(from, "members") else return []
  some(:list(ours)) = view.field(to, "members") else return []
  if ours == theirs { [] } else { [:set(to, "members", :list(ours + theirs))] }
}

fn teams() -> List<Object> {
  [
    Object("a", [("members", :list([:text("ann")]))]),
    Object("b", [("members", :list([:text("bo")]))]),
  ]
}

fn mergers() -> List<Controller> {
  [
    Controller("push", [Rule.object("b")], merge(_, "a", "b")),
    Controller("pull", [Rule.object("a")], merge(_, "b", "a")),
  ]
}

test "a value that doubles ends its run, undecided" {
  // With the default max_rounds, a failure here would take all of the machine's memory.
  report = System(teams(), mergers(), max_rounds: 12).run()
  expect report.problems() == [:undecided]
  expect "{report}".first_bytes(1000) == """
    Script: no disturbances
    Undecided: max_value_size was passed in round 11.
    Still changing:
      b.members, by push
      a.members, by pull
    """
}
