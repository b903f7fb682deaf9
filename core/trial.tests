import ../tests/helpers/samples { box, follower, keeper, number }

fn after(controllers: [Controller], steps: [Step]) -> Trial {
  var trial =
    Trial(controllers, World([box([("a", 0), ("b", 0)])]), max_rounds: 50, max_value_size: 100_000)
  for step in steps { trial.perform(step) }
  trial
}

test "disturbances change the world, and aren't logged as writes" {
  expect after([], [:remove("box")]).state.world == World()
  trial = after([], [:alter("box", "c", :int(7)), :erase("box", "a"), :play(2)])
  expect trial.state.world == World([box([("b", 0), ("c", 7)])]) and trial.log == [[], []]
}

test "a step that misses is refused" {
  expect after([], [:remove("bax")]) fails :no_such_object("bax")
  expect after([], [:alter("bax", "a", :int(1))]) fails :no_such_object("bax")
  expect after([], [:erase("box", "c")]) fails :no_such_field("box", "c")
  expect after([], [each(:outdate("k", 1), :move_first("k"))]) fails :no_such_controller("k")
}

test "a controller that is quiet because its view is outdated hasn't settled" {
  var trial = after([keeper("k", "a", 0)], [:outdate("k", 3), :alter("box", "a", :int(9))])
  expect trial.settle() == :settled(1)
  expect trial.log.map(events => events.size) == [0, 0, 0, 1, 0] and trial.disturbed_rounds == 3
}

test "writes that repeat because a view is outdated aren't a fight" {
  var trial = after([keeper("k", "a", 5)], [:outdate("k", 3)])
  expect trial.settle() == :settled(1)
  expect trial.log.map(events => events.size) == [1, 1, 1, 0]
}

test "outdating a view again doesn't refresh it or cut it short" {
  count = each(0..=3)
  steps: List<Step> = [
    :outdate("f", 3),
    :alter("box", "a", :int(9)),
    :outdate("f", count),
    :play(3),
  ]
  var trial = after([follower("f", "b", "a")], steps)
  expect number(trial.state.world, "b") == 0
  trial.perform(:play(1))
  expect number(trial.state.world, "b") == 9
}

test "moving a controller first keeps the order of the rest" {
  trial = after(
    [keeper("x", "a", 1), keeper("y", "a", 2), keeper("z", "a", 3)],
    [:move_first("z"), :play(1)],
  )
  expect trial.log[0].map(event => event.controller) == ["z", "x", "y"]
}
