// Values that grow until they pass max_value_size.

import converge { Controller, Fields, Object, Report, Rule, Step, System, Value, World, Write }
import random
import ./helpers/configs { restore }
import ./helpers/replicas { web }
import ./helpers/samples { box, repeater, ticker }

// Adds one list to the other, and forgets to leave out what is there already.
fn merge(view: World, from: Str, to: Str) -> List<Write> {
  some(:list(theirs)) = view.field(from, "members") else return []
  some(:list(ours)) = view.field(to, "members") else return []
  if ours == theirs { [] } else { [:set(to, "members", :list(ours + theirs))] }
}

fn teams() -> List<Object> {
  [
    Object("a", [("members", :list([:text("ann")]))]),
    Object("b", [("members", :list([:text("bo")]))]),
  ]
}

fn mergers() -> List<Controller> {
  [
    Controller("push", [Rule.object("b")], merge(_, "a", "b")),
    Controller("pull", [Rule.object("a")], merge(_, "b", "a")),
  ]
}

test "a value that doubles ends its run, undecided" {
  // The small ones come first, since a failure with the default takes all of the machine's memory.
  report = System(teams(), mergers(), max_rounds: each(11, 12, 100)).run()
  expect report.problems() == [:undecided]
  expect "{report}".first_bytes(1000) == """
    Script: no disturbances
    Undecided: max_value_size was passed in round 11.
    Still changing:
      b.members, by push
      a.members, by pull
    """
}

test "a value may be as large as the limit" {
  (limit, rounds) = each((1, 1), (11, 1), (12, 2))
  report = System(teams(), mergers(), max_value_size: limit).run()
  expect report.passed_max_value_size and report.log.size == rounds
}

test "max_rounds may come first" {
  report = System(teams(), mergers(), max_rounds: 10).run()
  expect not report.passed_max_value_size
  expect "{report}".lines()[1]
    == "Undecided: max_rounds was reached in round 10, and the state hadn't repeated."
}

test "a search ends, and finds the undecided run" {
  set_time_limit(120s)
  expect System(teams(), mergers()).explore().findings is [finding]
    and finding.problem == :undecided
    and finding.report.script == []
}

fn hoard(_view: World, edit memory: Fields) -> List<Write> {
  memory.set("text", :text(memory.text("text")?.repeat(2) else "x"))
  []
}

fn hoarder() -> Controller {
  Controller.with_memory("hoarder", [Rule.object("web")], hoard)
}

test "a memory that doubles ends its run, and the remaining steps are dropped" {
  last = each(Step.remove("web"), Step.remove("wbe"))
  report = System([web()], [hoarder()]).run([:play(each(60, Size.max_items())), last])
  expect report.outcome == :undecided([], ["hoarder"]) and report.world.has("web")
  expect "{report}".lines()[1..] == [
    "Undecided: max_value_size was passed in round 18.",
    "Still changing:",
    "  hoarder's memory",
  ]
}

test "a random crash doesn't look past the limit for a slow controller's turn" {
  slow = ticker("slow", 1).with_interval(Int.max_value())
  system = System([web()], [hoarder(), slow], max_value_size: 100)
  expect system.explore().problems() == [:undecided]
}

// It is 1 for the outer list, 4 for the text's three bytes, 2 for the inner list, and 1 for the
// flag.
fn sized_eight() -> Value { :list([:text("aé"), :list([:int(1000)]), :flag(true)]) }

fn run_with(wanted: [Write], limit: Int, script: [Step] = [], start: Object = box()) -> Report {
  System([start], [repeater("r", [Rule.object("box")], wanted)], max_value_size: limit).run(script)
}

test "a value that is undone in the same turn passes the limit, though the state repeats" {
  wanted: List<Write> = [:set("box", "a", sized_eight()), :unset("box", "a")]
  expect run_with(wanted, limit: 8).problems() == [:endless_rewrite("r")]
  expect run_with(wanted, limit: 7).problems() == [:undecided]
}

test "only a write that changes a field is judged" {
  large = Object("box", [("a", sized_eight())])
  wanted: List<Write> = [:put(Object("box", [("a", sized_eight()), ("b", :int(1))]))]
  expect run_with(wanted, limit: 7, start: large).outcome == :settled(1, [])
  expect run_with(wanted, limit: 7, script: [:alter("box", "a", sized_eight())]).outcome
    == :settled(1, [])
  expect run_with(wanted, limit: 7, script: [:crash("r", 0)]).log.size == 2
  expect run_with([:delete("box")], limit: 7, start: large).outcome == :settled(1, [])
}

// It starts with a name whose size is one over the limit.
fn long_named() -> System {
  start: List<Object> = [Object("web", [("name", :text("abcde"))])]
  System(start, [Controller("keeper", [Rule.object("web")], restore(_, start))], max_value_size: 5)
}

test "a large starting value only passes the limit when it is put back" {
  expect long_named().run().outcome == :settled(0, [])
  expect "{long_named().run([:erase("web", "name")])}".lines()[1..] == [
    "Undecided: max_value_size was passed in round 1.",
    "Still changing:",
    "  web.name, by keeper",
  ]
}

test "a sweep keeps a dropped step, doesn't refuse it, and has no write to crash after" {
  script: List<Step> = [:erase("web", "name"), :play(1), :remove("wbe")]
  survey = long_named().sweep(script)
  expect survey.runs == 1 and "{survey}".lines().has("No write to crash after.")
  expect survey.findings is [finding]
    and finding.problem == :undecided
    and finding.report.script == script
}

fn take_note(_view: World, edit memory: Fields) -> List<Write> {
  memory.set("note", :text("abcde"))
  []
}

test "a memory that a crash empties isn't judged" {
  (script, round): (List<Step>, Int) = each(([], 1), ([:crash("noter", 0)], 2))
  system = System([], [Controller.with_memory("noter", [], take_note)], max_value_size: 5)
  expect "{system.run(script)}".lines()[1..4] == [
    "Undecided: max_value_size was passed in round {round}.",
    "Still changing:",
    "  noter's memory",
  ]
}

// The ways in which a controller can keep a value.
type Store = set | put | create | memory

// From its turn in round 1, it doubles a value until that is well past the default limit.
fn double(view: World, edit memory: Fields, store: Store) -> List<Write> {
  held = if store is :memory { memory.get("x") } else { view.field("box", "x") }
  text = if held is some(:list([:text(old_text)])) {
    old_text.repeat(2)
  } else {
    "x".repeat(10_000)
  }

  if text.size > 1_000_000 { return [] }
  value = Value.list([:text(text)])
  match store {
    :set => [:set("box", "x", value)]
    :put => [:put(Object("box", [("x", value)]))]
    :create => [:delete("box"), :create(Object("box", [("x", value)]))]
    :memory => {
      memory.set("x", value)
      []
    }
  }
}

test "no round follows one that passes the limit, wherever the value is and whatever the script" (
  seed: Int,
  store: Store,
) {
  var rng = random.new(seed)
  interval = rng.between(1, 3)
  doubler = Controller.with_memory("d", [Rule.object("box")], double(_, _, store))
  bystander = Controller("b", [], merge(_, "a", "b")).with_interval(rng.between(1, 30))
  steps: List<Step> = [
    :play(rng.below(20)),
    :settle,
    :outdate("b", rng.below(20)),
    :crash("b", 0),
    :move_first("b"),
  ]

  script = rng.sample(steps, rng.below(6))
  report = System([Object("box")], [doubler.with_interval(interval), bystander]).run(script)

  // Its fifth turn makes 160,000 bytes.
  expect report.log.size == 4 * interval + 1 and report.problems() == [:undecided]
}
