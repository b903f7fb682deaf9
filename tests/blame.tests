// Who is blamed in a run that never settles.

import converge { Controller, Fields, Object, Rule, System, World, Write }
import ./helpers/replicas { keep_replicas, show_replicas, web }
import ./helpers/samples { repeater }

// Acts on its first turn, its third, and so on.
fn sync_replicas(view: World, edit memory: Fields) -> List<Write> {
  is_odd = not (memory.flag("was_odd") else false)
  memory.set("was_odd", :flag(is_odd))
  if is_odd { keep_replicas(view, 2) } else { [] }
}

fn just(id: Str, field: Str) -> List<Rule> { [Rule.object(id).only([field])] }

fn scaler() -> Controller {
  Controller("scaler", just("web", "replicas"), keep_replicas(_, 3))
}

fn sync() -> Controller {
  Controller.with_memory("sync", just("web", "replicas"), sync_replicas)
}

fn mirror() -> Controller {
  Controller("mirror", just("dash", "shown"), show_replicas(_, "dash"))
}

fn service(controllers: [Controller]) -> System {
  start: List<Object> = [
    web(),
    Object("dash", [("shown", :int(3))]),
    Object("lamp", [("on", :flag(false))]),
  ]

  System(start, controllers)
}

test "a controller that only copies a fought-over field isn't blamed" {
  service([scaler(), mirror()]).check()
  expect service([scaler(), sync(), mirror()]).explore().problems() == [:fight(["scaler", "sync"])]
}

test "a follower's place is still shown, after the fight" {
  report = service([scaler(), sync(), mirror()]).run()
  expect "{report}" == """
    Script: no disturbances
    Never settles: rounds 2 to 3 repeat for ever.
      web.replicas, by scaler and sync: 2 -> 3 (scaler) -> 2 (sync)
    Also changing, perhaps because of the fight:
      dash.shown, by mirror: 2 -> 3 (mirror) -> 2 (mirror)
    """
  expect report.outcome is :endless(2, churn)
    and churn.map(found => ("{found.place}", found.moves.size))
      == [("web.replicas", 2), ("dash.shown", 2)]
}

test "a follower still answers for its trespasses" {
  expect service([scaler(), sync(), Controller("mirror", [], show_replicas(_, "dash"))])
      .run()
      .problems()
    == [:fight(["scaler", "sync"]), :trespass("mirror")]
}

fn mark_ready(view: World) -> List<Write> {
  if view.field("pod", "ready") is none { [:set("pod", "ready", :flag(true))] } else { [] }
}

test "a follower is in the fight if it shares a changing place" {
  deploy = repeater("deploy", [Rule.object("pod")], [:delete("pod"), :create(Object("pod"))])
  status = Controller("status", just("pod", "ready"), mark_ready)
  report = System([Object("pod")], [deploy, status]).run()
  expect report.problems() == [:fight(["deploy", "status"])]
  expect "{report}".lines()[2..].map(line => "{line.cut(':').0}") == [
    "  pod.ready, by deploy and status",
    "Also changing, perhaps because of the fight",
    "  pod, by deploy",
  ]
}

fn is_on(view: World, id: Str) -> Bool { view.field(id, "on") == :flag(true) }

fn flip(view: World, id: Str) -> List<Write> { [:set(id, "on", :flag(not is_on(view, id)))] }

test "a real endless rewrite is a problem only once there is no fight" {
  blinker = Controller("blinker", just("lamp", "on"), flip(_, "lamp"))
  beside_a_fight = service([scaler(), sync(), blinker]).run()
  expect beside_a_fight.problems() == [:fight(["scaler", "sync"])]
  expect "{beside_a_fight}".lines().last_items(2) == [
    "Also changing, perhaps because of the fight:",
    "  lamp.on, by blinker: true -> false (blinker) -> true (blinker)",
  ]

  alone = service([scaler(), blinker]).run()
  expect alone.problems() == [:endless_rewrite("blinker")]
  expect "{alone}" == """
    Script: no disturbances
    Never settles: rounds 1 to 2 repeat for ever.
      lamp.on, by blinker: false -> true (blinker) -> false (blinker)
    """
}

fn chase(view: World) -> List<Write> {
  if is_on(view, "a") == is_on(view, "b") { [] } else { flip(view, "a") }
}

fn flee(view: World) -> List<Write> {
  if is_on(view, "a") == is_on(view, "b") { flip(view, "b") } else { [] }
}

test "controllers that drive each other round through separate fields are each named" {
  start = ["a", "b"].map(id => Object(id, [("on", :flag(false))]))
  chaser = Controller("chaser", just("a", "on"), chase)
  fleer = Controller("fleer", just("b", "on"), flee)
  expect System(start, [chaser, fleer]).run().problems()
    == [:endless_rewrite("chaser"), :endless_rewrite("fleer")]
}
