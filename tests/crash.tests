// Controllers that crash partway through a turn.

import converge {
  Chaos, Controller, Crash, Fields, Object, Rule, Search, Step, System, World, Write,
}
import ./helpers/disks { leaky, leaky_disks, one_disk }
import ./helpers/replicas { keep_replicas, web }
import ./helpers/samples { box, keeper, repeater, waiter }

test "a crash between two writes leaks a disk" {
  report = leaky().run([:crash("disks", 1)])
  expect report.world.ids("disk/") == ["disk/0", "disk/1"]
  expect report.outcome == :settled(1, [:failed("one disk")])
  expect report.log.map(events => events.size) == [1, 2, 0]
  lost = Write.set("web", "disk", :text("disk/0"))
  expect report.crashes == [Crash { round: 1, controller: "disks", made: 1, lost: [lost] }]
  expect "{report}" == """
    Script: crash disks after 1 write
    Settled, after 1 round of repair.
    Goals not met:
      one disk
    Crashes:
      disks crashed in round 1, after 1 of 2 writes
    """
}

test "a crash isn't a problem by itself" {
  report = leaky().run([:crash("disks", 5)])
  expect report.problems() == [] and "{report}".ends_with("after 2 of 2 writes")
}

test "crashes are listed as they happened, before any writes outside ownership" {
  controllers = [keeper("k", "a", 1), repeater("v", [], [:delete("x"), :delete("y")])]
  script: List<Step> = [:crash("v", 1), :crash("k", 0), :play(2), :crash("v", 0)]
  expect "{System([box()], controllers).run(script)}".lines()[2..7] == [
    "Crashes:",
    "  k crashed in round 1, after 0 of 1 write",
    "  v crashed in round 1, after 1 of 2 writes",
    "  v crashed in round 3, after 0 of 2 writes",
    "Writes outside ownership:",
  ]
}

test "a crash before the first write or after the last leaks nothing" {
  expect leaky().run([:crash("disks", 0)]).outcome == :settled(1, [])
  expect leaky().run([:crash("disks", each(2, 5))]).outcome == :settled(0, [])
}

test "two crashes for one turn make one, with the smaller number" {
  (first, second) = each((1, 2), (2, 1), (1, 1))
  twice = leaky().run([:crash("disks", first), :crash("disks", second)])
  once = leaky().run([:crash("disks", 1)])
  expect twice.log == once.log and twice.crashes == once.crashes
}

test "a crash of an unknown controller is refused" {
  expect leaky().run([:crash("disk", 1)]) fails :no_such_controller("disk")
}

test "a lost write is no trespass, and the round of a crash doesn't count toward max_rounds" {
  system = System([Object("web")], [leaky_disks([Rule.prefix("disk/")])], one_disk(), max_rounds: 2)
  report = system.run([:crash("disks", 1)])
  expect report.outcome is :settled(1, _)
  expect report.trespasses is [trespass]
    and trespass.round == 2
    and trespass.places.map(place => "{place}") == ["web.disk"]
}

test "writes that change nothing or trespass count toward the number" {
  wanted: List<Write> = [:set("box", "a", :int(0)), :set("box", "b", :int(1)), :delete("box")]
  system = System([box([("a", 0)])], [repeater("r", [Rule.object("box").only(["a"])], wanted)])
  expect system.run([:crash("r", 2)]).log[0].map(event => event.write) == wanted[..2]
}

// Deletes the lock once a job that it has seen is gone.
fn clean(view: World, edit memory: Fields) -> List<Write> {
  if view.has("job") {
    memory.set("saw_job", :flag(true))
    return []
  }

  if memory.flag("saw_job") is none { return [] }
  memory.unset("saw_job")
  [:delete("lock")]
}

test "a crash empties the memory, with what that turn put there" {
  cleaner = Controller.with_memory("cleaner", [Rule.object("lock")], clean)
  system = System([Object("job"), Object("lock")], [cleaner], [:lacks("lock")])
  expect system.run([:play(1), :remove("job")]).outcome == :settled(1, [])

  report = system.run([:crash("cleaner", 0), :play(1), :remove("job")])
  expect report.outcome is :settled(0, [_]) and report.world.has("lock")
  expect "{report}".contains("cleaner crashed in round 1, after 0 of 0 writes")
}

test "the others keep their turns and their memories" {
  controllers = [waiter("v", "a", 1, turns: 2), waiter("w", "b", 1, turns: 2), keeper("k", "c", 1)]
  report = System([box()], controllers).run([:play(1), :erase("box", "c"), :crash("v", 0)])
  expect report.log.map(events => events.map(event => event.controller))
    == [["k"], ["k"], ["w"], [], ["v"], []]
}

fn migrate(_view: World, edit memory: Fields) -> List<Write> {
  if memory != Fields() { return [] }
  memory.set("is_done", :flag(true))
  [:set("web", "replicas", :int(2))]
}

fn scaling(has_migrator: Bool) -> System {
  owns = [Rule.object("web").only(["replicas"])]
  var controllers: List<Controller> = [Controller("scaler", owns, keep_replicas(_, 3))]
  if has_migrator {
    controllers.push(Controller.with_memory("migrator", owns, migrate))
  }

  System([web(2)], controllers)
}

test "a state that a crash brings back is no endless fight" {
  report = scaling(has_migrator: true).run([:crash("migrator", 1)])
  expect report.outcome == :settled(2, []) and report.log.size == 4
  expect "{report}".ends_with("migrator crashed in round 1, after 1 of 1 write")
}

test "a settle step plays the crash first" {
  report = scaling(has_migrator: true).run([:crash("migrator", 1), :play(0), :settle])
  expect report.outcome == :settled(2, []) and report.log.size == 5
}

test "an outdated view runs its course through a crash" {
  report = scaling(has_migrator: false).run([:outdate("scaler", 2), :crash("scaler", 1)])
  expect report.outcome == :settled(0, [])
  expect report.idle_writes is [idle] and idle.count == 1 and idle.from_outdated_views == 1
  expect report.log[1] is [event] and event.changes == [] and event.saw_outdated_view
}

test "a search finds the leak with no targets, but not without crashes" {
  search = Search { seed: each(0..20), chaos: Chaos { targets: [] } }
  expect leaky().explore(search).findings is [finding]
    and finding.problem == :unmet_goal
    and finding.report.script == [:crash("disks", 1)]

  leaky().check(Search { ..search, chaos: Chaos { targets: [], crashes: false } })
}

// Makes its parts in one turn, and takes part 2 as the sign that they are all there.
fn assemble(view: World, parts: Size) -> List<Write> {
  if view.has("part/2") { return [] }
  List.filled_by(parts, index => Write.create(Object("part/{index}")))
}

test "a crash is shrunk to the first write that shows the problem" {
  assembler = Controller("assembler", [Rule.prefix("part/")], assemble(_, 40))
  system = System([], [assembler], [:has(Object("part/39"))])
  expect system.explore(Search { seed: each(0..5), chaos: Chaos { targets: [] } }).findings
      is [finding]
    and finding.report.script == [:crash("assembler", 3)]
}

expect "{Step.crash("disks", 1)}" == "crash disks after 1 write"
expect "{Step.crash("disks", 0)}" == "crash disks after 0 writes"
