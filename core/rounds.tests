import ../tests/helpers/samples { box, follower, keeper, number, repeater, waiter }

fn start() -> State { State { world: World([box([("a", 0), ("b", 0)])]) } }

test "a controller sees the writes of those before it, and not of those after" {
  expect number(
    play([keeper("k", "a", 5), follower("f", "b", "a")], start(), Map()).after.world,
    "b",
  ) == 5
  expect number(
    play([follower("f", "b", "a"), keeper("k", "a", 5)], start(), Map()).after.world,
    "b",
  ) == 0
}

test "a controller with an outdated view writes to the current world" {
  outdated = Map<Text, World>.of_pairs([("f", World([box([("a", 3)])]))])
  round = play([keeper("k", "a", 5), follower("f", "b", "a")], start(), outdated)
  expect round.after.world == World([box([("a", 5), ("b", 3)])])
  expect round.events.map(event => event.saw_outdated_view) == [false, true]
}

test "memory lasts from one round to the next, and leaves no trace once it is emptied" {
  controllers = [waiter("w", "a", 5, turns: 1)]
  first = play(controllers, start(), Map())
  expect first.events == [] and first.after != start()
  expect play(controllers, first.after, Map()).after
    == State { world: World([box([("a", 5), ("b", 0)])]) }
}

test "a trespass that is undone in the same turn is recorded twice" {
  vandal = repeater("v", [], [:set("box", "a", :int(1)), :set("box", "a", :int(0))])
  round = play([vandal], start(), Map())
  expect round.after == start()
  expect round.events.flat_map(event => event.trespasses).map(place => "{place}")
    == ["box.a", "box.a"]
}

test "a write's event has every place that it trespassed on" {
  vandal = repeater("v", [Rule.object("box").only(["c"])], [:put(box([("a", 1), ("c", 1)]))])
  expect play([vandal], start(), Map()).events is [event]
    and event.trespasses.map(place => "{place}") == ["box.a", "box.b"]
}

test "a frozen view is only outdated if it differs from the world when its turn comes" {
  frozen = Map<Text, World>.of_pairs([("k", start().world)])
  late = [keeper("j", "b", 5), keeper("k", "a", 5)]
  expect play(late.reversed(), start(), frozen).events.map(event => event.saw_outdated_view)
    == [false, false]
  expect play(late, start(), frozen).events.map(event => event.saw_outdated_view) == [false, true]
}
