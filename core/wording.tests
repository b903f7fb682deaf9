import ../tests/helpers/samples { box, follower, keeper, repeater, ticker, waiter }
import ./rules { Rule }
import ./script { ScriptError }
import ./setup { SetupError, System }
import ./survey { Search }

test "a settled run shows its script, its idle writes and its unmet goals" {
  system = System([box([("a", 0), ("b", 0)])], [keeper("k", "a", 0)], [:has(box([("b", 0)]))])
  report = system.run([:erase("box", "a"), :outdate("k", 2), :play(1), :alter("box", "b", :int(1))])
  expect "{report}" == """
    Script: erase box.a; outdate k's view for 2 rounds; play 1 round; alter box.b to 1
    Settled, after 0 rounds of repair.
    Goals not met:
      box.b is 1, and should be 0
    Writes that changed nothing:
      k wrote box.a once (1 on an outdated view)
    """
}

test "a fight shows who changes what" {
  vandal = repeater("v", [Rule.object("box").only(["b"])], [:set("box", "a", :int(9))])
  report = System([box([("a", 0)])], [vandal, waiter("w", "a", 0, turns: 1)]).run()
  expect "{report}" == """
    Script: no disturbances
    Never settles: rounds 1 to 2 repeat for ever.
      box.a, by v and w: 0 -> 9 (v) -> 0 (w)
    Writes outside ownership:
      v wrote box.a 2 times, starting in round 1
    Writes that changed nothing:
      v wrote box.a once, and never stops
    """
}

test "an undecided run names the limit, and what was still changing" {
  controllers = [follower("f", "a", "a", 1), ticker("t", 99)]
  expect "{System([box([("a", 0)])], controllers, max_rounds: 16).run()}" == """
    Script: no disturbances
    Undecided: max_rounds was reached in round 16, and the state hadn't repeated.
    Still changing:
      box.a, by f: 8 -> 9 (f) -> 10 (f) -> 11 (f) -> 12 (f) -> 13 (f) -> 14 (f), and 2 more
      t's memory
    """
}

expect "{Problem.fight(["a", "b", "c"])}" == "a, b and c undo each other's work for ever"
expect "{Problem.endless_rewrite("a")}" == "a undoes its own work for ever"
expect "{Problem.undecided}" == "the run neither settles nor repeats"
expect "{Step.settle}" == "settle"

test "a refusal names what is wrong" {
  expect "{ScriptError.no_such_object("a")}" == `there is no object "a" to disturb`
  expect "{ScriptError.no_such_field("a", "b")}" == `"a" has no field "b" to erase`
  expect "{ScriptError.no_such_controller("k")}" == `there is no controller "k"`
  expect "{SetupError.duplicate_object("a")}" == `two objects have the id "a"`
  expect "{SetupError.duplicate_controller("k")}" == `two controllers are named "k"`
}

test "a survey shows its counts, its slowest repair and each finding" {
  system = System([box([("a", 0)])], [keeper("k", "a", 1), repeater("v", [], [:delete("gone")])])
  expect "{system.explore(Search { runs: 0 })}" == """
    Runs: 1. Repaired: 1. Writes that changed nothing: 2.
    Found:
      v writes outside its ownership
      v never stops making writes that change nothing
    Slowest repair: 1 round, after: no disturbances
    Problem: v writes outside its ownership.
      Script: no disturbances
      Settled, after 1 round of repair.
      Writes outside ownership:
        v wrote gone 2 times, starting in round 1
      Writes that changed nothing:
        v wrote gone 2 times, and never stops
    Problem: v never stops making writes that change nothing.
      Script: no disturbances
      Settled, after 1 round of repair.
      Writes outside ownership:
        v wrote gone 2 times, starting in round 1
      Writes that changed nothing:
        v wrote gone 2 times, and never stops
    """
}

test "a trespass shows each of its places" {
  vandal = repeater("v", [Rule.object("box").only([])], [:put(box([("a", 1), ("b", 1)]))])
  expect "{System([box()], [vandal]).run()}".lines().filter(line => line.contains("starting in"))
    == ["  v wrote box.a once, starting in round 1", "  v wrote box.b once, starting in round 1"]
}

test "a long report doesn't push a later problem out of what a failed test shows" {
  sweeper = repeater("s", [], List.filled_by(50, index => :delete("stale/{index}")))
  vandal = repeater("vandal", [], [:delete("box")])
  survey = System([box()], [sweeper, vandal]).explore(Search { runs: 0 })

  // `stet test` shows about this much of the text that `check` panics with.
  expect "{survey}".first_bytes(2000).contains("vandal writes outside its ownership")
}
