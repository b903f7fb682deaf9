import ../tests/helpers/samples { box, follower, keeper, number, repeater, ticker, waiter }
import ./rules { Rule }
import ./world { World }

fn settled(controllers: [Controller], max_rounds: RoundLimit = 50) -> Settling {
  settle(
    controllers,
    State { world: World([box([("a", 0), ("b", 0)])]) },
    max_rounds,
    max_value_size: 1,
  )
}

expect settled([]).verdict == :settled(1)

test "it takes a round with no changes to settle" {
  controllers = [follower("f", "b", "a"), keeper("k", "a", 5)]
  expect settled(controllers).log.map(has_changes) == [true, true, false]
  expect settled(controllers, max_rounds: 3).verdict == :settled(1)
  expect settled(controllers, max_rounds: 2).verdict == :undecided([])
}

test "a round that ends where it began isn't settled if it changed something on the way" {
  expect settled([keeper("one", "a", 1), keeper("zero", "a", 0)]).verdict == :endless(1)
}

test "a write that changes nothing doesn't stop a run from settling" {
  idler = repeater("r", [Rule.object("box")], [:set("box", "a", :int(0))])
  expect settled([idler]).verdict == :settled(1)
}

test "a controller that is biding its time hasn't settled" {
  ending = settled([waiter("w", "a", 5, turns: 9)])
  expect ending.verdict == :settled(1) and number(ending.last.world, "a") == 5
  expect settled([waiter("w", "a", 5, turns: 3), keeper("k", "a", 0)]).verdict == :endless(4)
}

test "a world that repeats isn't a fight while a memory doesn't" {
  fighters = [keeper("one", "a", 1), keeper("zero", "a", 0), ticker("t", 1000)]
  expect settled(fighters).verdict == :undecided(["t"])
}

test "a memory that goes round in a still world is settled" {
  expect settled([ticker("t", 7)]).verdict == :settled(7)
}

test "numbers that climb for ever are undecided" {
  ending = settled([follower("f", "a", "b", 1), follower("g", "b", "a", 1)])
  expect ending.verdict == :undecided([]) and ending.log.size == 50
}
