// Three controllers run a small web service. The first version of each has a bug, and the second
// has it mended.
import converge { Controller, Fields, Goal, Object, Rule, System, World, Write }

// Copies the service from a repository. It puts back the replica count, which isn't its business.
fn greedy_sync(view: World) -> List<Write> { set_if_wrong(view, "replicas", 2) + sync(view) }

fn sync(view: World) -> List<Write> { set_if_wrong(view, "version", 7) }

// Asks for three replicas, even if it has them already.
fn noisy_autoscale(_view: World) -> List<Write> { [:set("service", "replicas", :int(3))] }

fn autoscale(view: World) -> List<Write> { set_if_wrong(view, "replicas", 3) }

fn set_if_wrong(view: World, field: Str, wanted: Int) -> List<Write> {
  if view.field("service", field) == :int(wanted) { return [] }
  [:set("service", field, :int(wanted))]
}

// Gives each pod a new name. If its view is outdated, it makes the missing pods twice.
fn hasty_replicate(view: World, edit memory: Fields) -> List<Write> {
  wanted = view.get("service")?.int("replicas") else return []
  var writes = List<Write>()
  for _ in view.ids("pod/").size..wanted {
    serial = memory.int("serial") else 0
    memory.set("serial", :int(serial + 1))
    writes.push(:create(Object("pod/{serial}")))
  }

  writes
}

// Names pods by their position, and deletes any that are left over.
fn replicate(view: World) -> List<Write> {
  count = view.get("service")?.int("replicas") else return []
  wanted = List.filled_by(max(count, 0), index => "pod/{index}")
  wanted.filter(id => not view.has(id)).map(id => Write.create(Object(id)))
    + view.ids("pod/").filter(id => not wanted.has(id)).map(id => Write.delete(id))
}

fn has_three_pods(world: World) -> Bool { world.ids("pod/").size == 3 }

fn survey(title: Str, controllers: [Controller]) {
  service = Object("service", [("replicas", :int(3)), ("version", :int(7))])
  goals: List<Goal> = [:has(service), :passes("there should be three pods", has_three_pods)]
  Console.print("== {title}\n{System([service], controllers, goals).explore()}\n")
}

fn main() {
  version = [Rule.object("service").only(["version"])]
  replicas = [Rule.object("service").only(["replicas"])]
  pods = [Rule.prefix("pod/")]

  syncer = Controller("sync", version, sync)
  scaler = Controller("autoscaler", replicas, autoscale)
  replicator = Controller("replicator", pods, replicate)

  survey("A greedy sync", [Controller("sync", version, greedy_sync), scaler, replicator])
  survey("A noisy autoscaler", [
    syncer,
    Controller("autoscaler", replicas, noisy_autoscale),
    replicator,
  ])
  survey("A hasty replicator", [
    syncer,
    scaler,
    Controller.with_memory("replicator", pods, hasty_replicate),
  ])
  survey("All mended", [syncer, scaler, replicator])
}
