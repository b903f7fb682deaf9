import ../tests/helpers/samples { box, keeper, repeater }
import ./rounds { Controller, State }
import ./rules { Rule }
import ./world { World }

fn log_of(controllers: [Controller], count: Size) -> List<List<Event>> {
  var state = State { world: World([box([("a", 0), ("b", 0)])]) }, log = List<List<Event>>()
  for _ in 0..count {
    round = rounds.play(controllers, state, Map())
    state = round.after
    log.push(round.events)
  }

  log
}

fn owner(name: Str, wanted: [Write]) -> Controller { repeater(name, [Rule.prefix("")], wanted) }

// Describes the churn of the second round.
fn churned(controllers: [Controller]) -> List<Text> {
  churn(log_of(controllers, 2)[1..]).map(found => "{found.place}: {found.controllers().join(" ")}")
}

test "a trespass is reported each time, though another controller undoes it" {
  write = Write.set("box", "a", :int(9))
  found = trespasses(log_of([repeater("v", [], [write]), keeper("k", "a", 0)], 2))
  places: List<Place> = [Place { id: "box", field: "a" }]
  expect found == [1, 2].map(round => Trespass { round, controller: "v", write, places })
}

test "idle writes are counted for each controller and place" {
  log = log_of([owner("x", [:set("box", "a", :int(1))]), owner("y", [:delete("gone")])], 3)
  expect idle_writes(log, period: 1).map(idle => (idle.controller, "{idle.place}", idle.count))
    == [("y", "gone", 3), ("x", "box.a", 2)]
}

test "an idle write is only endless if it is in the rounds that repeat" {
  log = log_of([owner("y", [:delete("gone")])], 1) + log_of([], 1)
  expect [0, 1, 2].map(period => idle_writes(log, period)[0].is_endless) == [false, false, true]
}

test "churn names those who change a field, and not those who only write it" {
  controllers = [
    keeper("two", "a", 2),
    owner("echo", [:set("box", "a", :int(2))]),
    keeper("one", "a", 1),
    keeper("calm", "b", 1),
  ]
  expect churned(controllers) == ["box.a: one two"]
}

test "a field that only comes and goes with its object isn't named" {
  expect churned([owner("x", [:create(box([("a", 1)]))]), owner("y", [:delete("box")])])
    == ["box: x y"]
}

test "a field that an object is recreated over is named" {
  recreator = owner("x", [:delete("box"), :create(box([("a", 1), ("b", 1)]))])
  expect churned([recreator, keeper("k", "a", 2)]) == ["box: x", "box.a: k x"]

  rival = owner("y", [:delete("box"), :create(each(box([("a", 2), ("b", 1)]), box([("b", 1)])))])
  expect churned([recreator, rival]) == ["box: x y", "box.a: x y"]
}
