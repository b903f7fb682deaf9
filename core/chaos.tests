import ../tests/helpers/samples { box, keeper, repeater }
import ./rounds { Controller }
import ./world { Object }
import ./writes { Write }

fn trial_of(controllers: [Controller], start: [Object]) -> Trial {
  Trial(controllers, World(start), max_rounds: 9, max_value_size: 100_000)
}

fn fresh_trial() -> Trial {
  pods = ["web", "db"].map(app => Object("pod/{app}", [("app", :text(app)), ("up", :flag(true))]))
  owns = [Rule.object("box").only(["a"]), Rule.prefix("pod/").labeled("app", :text("web"))]
  trial_of([repeater("r", owns, [])], pods.list() + [box([("a", 0), ("b", 0)])])
}

// Lists what 200 scripts do, without the values and the pauses.
fn aims(chaos: Chaos) -> List<Text> {
  var rng = random.new(1), found = Set<Text>()
  for _ in 0..200 {
    var trial = fresh_trial()
    for step in chaos.disturb(edit trial, edit rng) {
      match step {
        :play(_) | :settle => {}
        :alter(id, field, _) | :erase(id, field) => found.add("{id}.{field}")
        :remove(_) | :outdate(_, _) | :move_first(_) | :crash(_, _) => found.add("{step}")
      }
    }
  }

  found.keys().sorted()
}

test "by default it damages all that is owned, apart from labels, and nothing else" {
  expect aims(Chaos { max_outdated_rounds: 2 }) == [
    "box.a",
    "crash r after 0 writes",
    "move r first",
    "outdate r's view for 1 round",
    "outdate r's view for 2 rounds",
    "pod/web.up",
    "remove pod/web",
  ]
}

test "targets replace what is owned" {
  expect aims(Chaos { max_outdated_rounds: 1, targets: [Rule.object("box")] }) == [
    "box.a",
    "box.b",
    "crash r after 0 writes",
    "move r first",
    "outdate r's view for 1 round",
    "remove box",
  ]
}

test "no label of any rule that selects an object is altered" {
  web = Rule.prefix("pod/").labeled("app", :text("web"))
  targets: List<Rule> = each(
    [web.labeled("up", :flag(true))],
    [web, Rule.object("pod/web").labeled("up", :flag(true))],
    [Rule.object("pod/web"), web.labeled("up", :flag(true)).only([])],
  )

  expect aims(Chaos { targets }).filter(aim => aim.contains("pod/")) == ["remove pod/web"]
}

test "a label of a rule that doesn't select the object is a field like any other" {
  targets: List<Rule> = [
    Rule.object("pod/db").only(["app"]),
    Rule.prefix("").labeled("app", :int(0)),
  ]
  expect aims(Chaos { targets }).filter(aim => aim.contains("pod/")) == ["pod/db.app"]
}

test "scripts have every kind of step, and reach their limit" {
  scripts = List.filled_by(200, seed => {
    var rng = random.new(seed), trial = fresh_trial()
    Chaos {}.disturb(edit trial, edit rng)
  })

  steps = scripts.flatten()
  expect steps.any(step => step is :alter(_, _, _)) and steps.any(step => step is :erase(_, _))
  expect steps.any(step => step is :play(_)) and steps.any(step => step is :outdate(_, 3))
  expect scripts.any(script => script is [:settle, ..])
  expect scripts.any(script => script is [:remove(_), ..])
  expect scripts.any(script => script is [_, _, :settle, ..])
  expect scripts.map(script => script.count(step => step is not :play(_) | :settle)).max() == 6
}

test "a script keeps to its limit, and does the same again" (seed: Int) {
  var rng = random.new(seed), first = fresh_trial(), second = fresh_trial()
  steps = Chaos { max_disturbances: 3 }.disturb(edit first, edit rng)
  expect steps.count(step => step is not :play(_) | :settle) <= 3
  for step in steps { second.perform(step) }
  expect first == second
}

fn crashes_drawn(controllers: [Controller], chaos: Chaos) -> Set<Step> {
  var rng = random.new(1), found = Set<Step>()
  for _ in 0..3000 {
    var trial = trial_of(controllers, [box([("a", 0)])])
    found.extend(chaos.disturb(edit trial, edit rng).filter(step => step is :crash(_, _)))
  }

  found
}

// It only writes once an earlier turn has set box.a.
fn react_at_length(view: World) -> List<Write> {
  if samples.number(view, "a") != 1 or view.has("0") { return [] }
  List.filled_by(30, index => :create(Object("{index}")))
}

test "a turn can be cut after any of its writes, whatever the targets are" {
  controllers = [keeper("k", "a", 1), Controller("long", [], react_at_length)]
  expect crashes_drawn(controllers, Chaos { targets: [] }) == Set.of(
    List.filled_by(2, writes => Step.crash("k", writes))
      + List.filled_by(31, writes => Step.crash("long", writes))
  )
}

test "so can a slow controller's next turn, however far off it is" {
  // It comes first, so it has nothing to write in round 1, and no script plays up to its next turn.
  controllers = [Controller("long", [], react_at_length).with_interval(80), keeper("k", "a", 1)]
  expect crashes_drawn(controllers, Chaos { targets: [], max_disturbances: 1 }) == Set.of(
    List.filled_by(2, writes => Step.crash("k", writes))
      + List.filled_by(31, writes => Step.crash("long", writes))
  )
}

test "without crashes, none is drawn or followed" {
  chaos = Chaos { crashes: false }
  expect crashes_drawn([keeper("k", "a", 1)], chaos).is_empty()

  var trial = fresh_trial()
  expect chaos.follow(edit trial, [:crash("r", 0)]) is none
}

test "an altered value is a different one" (value: Value, seed: Int) {
  var rng = random.new(seed)
  expect altered(value, edit rng) != value
}

test "the largest and smallest numbers can be altered" {
  var rng = random.new(each(0..8))
  value = Value.int(each(Int.min_value(), Int.max_value()))
  expect altered(value, edit rng) != value
}
