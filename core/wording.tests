import ./ownership { Rule }
import ./samples { box, follower, keeper, repeater, ticker, waiter }
import ./setup { System }

test "a settled run shows its script, its idle writes and its unmet goals" {
  system = System([box([("a", 0), ("b", 0)])], [keeper("k", "a", 0)], [:has(box([("b", 0)]))])
  report = system.run([:erase("box", "a"), :outdate("k", 2), :play(1), :alter("box", "b", :int(1))])
  expect "{report}" == """
    Script: erase box.a; outdate k's view for 2 rounds; play 1 round; alter box.b to 1
    Settled, after 0 rounds of repair.
    Goals not met:
      box.b is 1, and should be 0
    Writes that changed nothing:
      k wrote box.a once (1 on an outdated view)
    """
}

test "a fight shows who changes what" {
  vandal = repeater("v", [Rule.object("box").only(["b"])], [:set("box", "a", :int(9))])
  report = System([box([("a", 0)])], [vandal, waiter("w", "a", 0, turns: 1)]).run()
  expect "{report}" == """
    Script: no disturbances
    Never settles: rounds 1 to 2 repeat for ever.
      box.a, by v and w: 0 -> 9 (v) -> 0 (w)
    Writes outside ownership:
      v wrote box.a 2 times, starting in round 1
    Writes that changed nothing:
      v wrote box.a once, and never stops
    """
}

test "an undecided run names the limit, and what was still changing" {
  controllers = [follower("f", "a", "a", 1), ticker("t", 99)]
  expect "{System([box([("a", 0)])], controllers, max_rounds: 16).run()}" == """
    Script: no disturbances
    Undecided: max_rounds was reached in round 16, and the state hadn't repeated.
    Still changing:
      box.a, by f: 8 -> 9 (f) -> 10 (f) -> 11 (f) -> 12 (f) -> 13 (f) -> 14 (f), and 2 more
      t's memory
    """
}

expect "{Problem.fight(["a", "b", "c"])}" == "a, b and c undo each other's work for ever"
