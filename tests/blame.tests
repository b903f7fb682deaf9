// Who is blamed in a run that never settles.

import converge { Controller, Fields, Object, Report, Rule, System, World, Write }

fn keep_replicas(view: World, wanted: Int) -> List<Write> {
  if view.field("web", "replicas") == :int(wanted) { return [] }
  [:set("web", "replicas", :int(wanted))]
}

// Acts on its first turn, its third, and so on.
fn sync_replicas(view: World, edit memory: Fields) -> List<Write> {
  if memory.flag("is_even") is not none {
    memory.unset("is_even")
    return []
  }

  memory.set("is_even", :flag(true))
  keep_replicas(view, 2)
}

fn show_replicas(view: World) -> List<Write> {
  replicas = view.field("web", "replicas") else return []
  if view.field("dash", "shown") == replicas { [] } else { [:set("dash", "shown", replicas)] }
}

fn just(id: Str, field: Str) -> List<Rule> { [Rule.object(id).only([field])] }

fn scaler() -> Controller {
  Controller("scaler", just("web", "replicas"), keep_replicas(_, 3))
}

fn sync() -> Controller {
  Controller.with_memory("sync", just("web", "replicas"), sync_replicas)
}

fn mirror() -> Controller { Controller("mirror", just("dash", "shown"), show_replicas) }

fn service(controllers: [Controller]) -> System {
  start: List<Object> = [
    Object("web", [("replicas", :int(3))]),
    Object("dash", [("shown", :int(3))]),
  ]

  System(start, controllers)
}

test "a controller that only copies a fought-over field isn't blamed" {
  service([scaler(), mirror()]).check()
  expect service([scaler(), sync(), mirror()]).explore().problems() == [:fight(["scaler", "sync"])]
}
