import ../tests/helpers/samples { box, follower, keeper, number, repeater, ticker, waiter }
import ./rules { Rule }

fn run(controllers: [Controller], script: [Step] = [], goals: [Goal] = []) -> Report {
  System([box([("a", 0), ("b", 0), ("c", 0)])], controllers, goals).run(script)
}

// A change to `a` takes a round to reach each link.
fn chain() -> List<Controller> {
  [follower("c", "c", "b"), follower("b", "b", "a"), keeper("a", "a", 5)]
}

test "names have to be distinct" {
  expect System([box(), box()], []) fails :duplicate_object("box")
  expect System([], [keeper("k", "a", 1), keeper("k", "b", 1)]) fails :duplicate_controller("k")
}

test "repair is counted from the last disturbance to the last change" {
  damage = Step.alter("box", "b", :int(1))
  expect run([]).outcome == :settled(0, [])
  expect run(chain()).outcome == :settled(3, [])
  expect run(chain(), [each(:play(1), :play(9), :settle)]).outcome == :settled(3, [])
  expect run(chain(), [:settle, damage]).outcome == :settled(2, [])
  expect run(chain(), [:settle, damage, :play(9)]).outcome == :settled(2, [])
  expect run(chain(), [:settle, :outdate("b", 4), damage]).outcome == :settled(2, [])
  expect run(chain(), [:settle, :outdate("b", 4)]).outcome == :settled(0, [])
}

fn is_even(world: World) -> Bool { number(world, "a") is some(a) and a % 2 == 0 }

test "a world that settles broken falls short of its goals" {
  goals: List<Goal> = [:has(box([("a", 0), ("b", 0)])), :lacks("junk"), :passes("even", is_even)]
  expect run([], [], goals).problems() == []

  altered = run([], [:alter("box", "a", :int(1)), :erase("box", "b")], goals)
  expect altered.problems() == [:unmet_goal]
  expect altered.outcome is :settled(0, unmet)
    and unmet.map(shortfall => "{shortfall}")
      == ["box.a is 1, and should be 0", "box.b is missing, and should be 0", "even"]

  expect run([], [:remove("box")], goals[..1]).problems() == [:unmet_goal]
  expect run([], [], [:lacks("box")]).problems() == [:unmet_goal]
}

test "separate fights are named apart, without the repairs that came before" {
  controllers = [
    keeper("p", "a", 1),
    keeper("q", "a", 2),
    keeper("r", "b", 1),
    waiter("s", "b", 2, turns: 2),
    keeper("bystander", "c", 1),
  ]

  report = run(controllers)
  expect report.problems() == [:fight(["p", "q"]), :fight(["r", "s"])]
  expect report.outcome is :endless(3, churn)
    and churn.map(found => "{found.place}") == ["box.a", "box.b"]
}

test "a fight names everyone in it once, in order of name, however many they are" {
  everyone: List<Text> = ["e", "c", "a", "d", "b"]
  names = everyone.first_items(each(2..=5))
  fighters = List.filled_by(names.size, at => keeper(names[at], "a", at))
  echo = repeater("echo", [Rule.object("box")], [:set("box", "a", :int(names.size - 1))])
  expect run(fighters + [echo, keeper("bystander", "b", 1)]).problems()
    == [:fight(names.sorted()), :endless_idle_write("echo")]
}

test "a controller can rewrite its own work for ever" {
  flipper = repeater("f", [Rule.object("box")], [:unset("box", "a"), :set("box", "a", :int(0))])
  expect run([flipper]).problems() == [:endless_rewrite("f")]
}

test "an idle write is a problem only if it never stops" {
  idler = repeater("i", [Rule.object("box")], [:set("box", "a", :int(0))])
  expect run([idler]).problems() == [:endless_idle_write("i")]

  report = run([keeper("k", "a", 5)], [:outdate("k", 3)])
  expect report.problems() == []
  expect report.idle_writes is [idle] and idle.count == 2 and idle.from_outdated_views == 2
}

test "a trespass is a problem even if the run settles with the damage undone" {
  meddler = Controller("m", [], samples.keep(_, "a", 0))
  report = run([meddler], [:alter("box", "a", :int(1)), :settle])
  expect report.problems() == [:trespass("m")] and number(report.world, "a") == 0
}

test "an undecided run says what was still changing" {
  climbers = [follower("f", "a", "b", 1), follower("g", "b", "a", 1), waiter("w", "c", 1, turns: 3)]
  report = run(climbers + [ticker("t", 2)])
  expect report.problems() == [:undecided] and report.log.size == 100
  expect report.outcome is :undecided(churn, ["t"])
    and churn.map(found => "{found.place}") == ["box.a", "box.b"]
}

test "only the last settling is judged" {
  rivals = [follower("f", "a", "b"), keeper("k", "a", 1)]
  expect run(rivals, [:settle]).problems() == [:fight(["f", "k"])]
  expect run(rivals, [:settle, :alter("box", "b", :int(1))]).problems() == []
}
