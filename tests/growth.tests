// Values that grow until they pass max_value_size.

import converge { Controller, Fields, Object, Rule, Step, System, Value, World, Write }
import random

// Adds one list to the other, and forgets to leave out what is there already.
fn merge(view: World, from: Str, to: Str) -> List<Write> {
  some(:list(theirs)) = view.field(from, "members") else return []
  some(:list(ours)) = view.field(to, "members") else return []
  if ours == theirs { [] } else { [:set(to, "members", :list(ours + theirs))] }
}

fn teams() -> List<Object> {
  [
    Object("a", [("members", :list([:text("ann")]))]),
    Object("b", [("members", :list([:text("bo")]))]),
  ]
}

fn mergers() -> List<Controller> {
  [
    Controller("push", [Rule.object("b")], merge(_, "a", "b")),
    Controller("pull", [Rule.object("a")], merge(_, "b", "a")),
  ]
}

test "a value that doubles ends its run, undecided" {
  // With the default max_rounds, a failure here would take all of the machine's memory.
  report = System(teams(), mergers(), max_rounds: 12).run()
  expect report.problems() == [:undecided]
  expect "{report}".first_bytes(1000) == """
    Script: no disturbances
    Undecided: max_value_size was passed in round 11.
    Still changing:
      b.members, by push
      a.members, by pull
    """
}

// The ways in which a controller can keep a value.
type Store = set | put | create | memory

// From its turn in round 1, it doubles a value until that is well past the default limit.
fn double(view: World, edit memory: Fields, store: Store) -> List<Write> {
  held = if store is :memory { memory.get("x") } else { view.field("box", "x") }
  text = if held is some(:list([:text(old_text)])) {
    old_text.repeat(2)
  } else {
    "x".repeat(10_000)
  }

  if text.size > 1_000_000 { return [] }
  value = Value.list([:text(text)])
  match store {
    :set => [:set("box", "x", value)]
    :put => [:put(Object("box", [("x", value)]))]
    :create => [:delete("box"), :create(Object("box", [("x", value)]))]
    :memory => {
      memory.set("x", value)
      []
    }
  }
}

test "no round follows one that passes the limit, wherever the value is and whatever the script" (
  seed: Int,
  store: Store,
) {
  var rng = random.new(seed)
  interval = rng.between(1, 3)
  doubler = Controller.with_memory("d", [Rule.object("box")], double(_, _, store))
  bystander = Controller("b", [], merge(_, "a", "b")).with_interval(rng.between(1, 30))
  steps: List<Step> = [
    :play(rng.below(20)),
    :settle,
    :outdate("b", rng.below(20)),
    :crash("b", 0),
    :move_first("b"),
  ]

  script = rng.sample(steps, rng.below(6))
  report = System([Object("box")], [doubler.with_interval(interval), bystander]).run(script)

  // Its fifth turn makes 160,000 bytes.
  expect report.log.size == 4 * interval + 1 and report.problems() == [:undecided]
}
