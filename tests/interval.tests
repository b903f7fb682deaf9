// Controllers that only have a turn every few rounds.

import converge {
  Chaos, Controller, Fields, Object, Report, Rule, Search, Step, System, World, Write,
}
import ./helpers/disks { leaky_disks, one_disk }
import ./helpers/replicas { keep_replicas, show_replicas, web }
import ./helpers/samples { box, keeper, repeater, ticker, waiter }

fn sync() -> Controller {
  Controller("sync", [Rule.object("web")], keep_replicas(_, 3)).with_interval(3)
}

fn service(controllers: [Controller], replicas: Int = 3, max_rounds: Int = 100) -> System {
  System([web(replicas)], controllers, [:has(web(3))], max_rounds)
}

fn damage() -> Step { :alter("web", "replicas", :int(5)) }

// Lists the round of each of a controller's writes.
fn rounds_of(name: Str, report: Report) -> List<Int> {
  var rounds = List<Int>()
  for index, events in report.log {
    rounds += events.filter(event => event.controller == name).map(_ => index + 1)
  }

  rounds
}

test "the first turn is in round 1" {
  report = service([sync()], replicas: 2).run()
  expect rounds_of("sync", report) == [1] and report.outcome == :settled(1, [])
}

test "damage waits for the next turn, and the wait is part of the repair" {
  report = service([sync()]).run([:play(1), damage(), :play(3)])
  expect rounds_of("sync", report) == [4] and report.outcome == :settled(3, [])
}

test "the later of two intervals stands" {
  report = service([sync().with_interval(1)]).run([:play(1), damage(), :play(3)])
  expect rounds_of("sync", report) == [2] and report.outcome == :settled(1, [])
}

fn count_to_three(_view: World, edit memory: Fields) -> List<Write> {
  count = (memory.int("count") else 0) + 1
  if count > 3 { return [] }
  memory.set("count", :int(count))
  [:set("web", "turns", :int(count))]
}

test "a memory is left alone between turns, and moving first doesn't shift them" {
  counter = Controller.with_memory("counter", [Rule.object("web")], count_to_three)
  (script, repair): (List<Step>, Int) =
    each(([:play(6)], 5), ([:play(1), :move_first("counter"), :play(5)], 4))
  report = service([sync(), counter.with_interval(2)]).run(script)
  expect report.log.flatten().map(event => event.write)
    == List.filled_by(3, index => Write.set("web", "turns", :int(index + 1)))
  expect rounds_of("counter", report) == [1, 3, 5] and report.outcome == :settled(repair, [])
}

test "a slow controller has its usual place in the order of turns" {
  mirror = Controller("mirror", [Rule.object("web")], show_replicas(_, "web"))
  script: List<Step> = [:play(1), damage(), :play(3)]
  after = service([sync(), mirror]).run(script)
  expect rounds_of("mirror", after) == [1, 2, 4] and after.outcome == :settled(3, [])

  before = service([mirror, sync()]).run(script)
  expect rounds_of("mirror", before) == [1, 2, 5] and before.outcome == :settled(4, [])
}

test "an outdated view lasts for rounds, and not for turns" {
  (outdated, written, repair) = each((2, 4, 1), (3, 7, 3))
  report = service([sync()]).run([:play(1), :outdate("sync", outdated), damage(), :play(6)])
  expect rounds_of("sync", report) == [written] and report.outcome == :settled(repair, [])
}

test "a run isn't settled while a controller has yet to see the damage" {
  played = each(1..=6)
  report = service([sync()]).run([:play(played), damage()])
  expect report.outcome == :settled(played.round_up(3) + 1 - played, [])
}

test "max_rounds counts the rounds in which nobody has a turn" {
  slow = sync().with_interval(each(50, Int.max_value()))
  report = service([slow], max_rounds: 20).run([:play(1), damage()])
  expect report.outcome == :undecided([], []) and report.log.size == 21
}

test "a slow controller can be in an endless fight" {
  fighters = [keeper("fast", "a", 1), keeper("slow", "a", 2).with_interval(4)]
  report = System([box()], fighters).run()
  expect report.outcome is :endless(4, _) and report.problems() == [:fight(["fast", "slow"])]
}

fn flip_while_on(view: World) -> List<Write> {
  if samples.number(view, "on") != 1 { return [] }
  [:set("box", "a", :int(1)), :set("box", "a", :int(0))]
}

test "rewrites that a slow controller will end aren't endless" {
  flipper = Controller("flipper", [Rule.object("box")], flip_while_on)
  system = System([box([("a", 0), ("on", 0)])], [flipper, keeper("off", "on", 0).with_interval(9)])
  expect system.run([:play(1), :alter("box", "on", :int(1))]).outcome == :settled(9, [])
}

test "a slow controller that is biding its time hasn't settled" {
  system = System([box()], [waiter("w", "a", 1, turns: 2).with_interval(5)])
  expect system.run().outcome == :settled(11, [])
}

test "a slow controller's idle writes never stop, whenever the settling begins" {
  idler = repeater("idler", [Rule.object("box")], [:set("box", "a", :int(0))]).with_interval(4)
  report = System([box([("a", 0)])], [idler]).run([:play(each(0..=4))])
  expect report.problems() == [:endless_idle_write("idler")]
}

test "a crash waits for the next turn, and the controller is back for the one after" {
  script: List<Step> = [:play(1), damage(), :crash("sync", 0), :play(each(0, 2, 6))]
  report = service([sync()]).run(script)
  expect "{report}".contains("sync crashed in round 4, after 0 of 1 write")
  expect rounds_of("sync", report) == [7] and report.outcome == :settled(3, [])
}

test "two crashes that wait for one turn make one, with the smaller number" {
  (first, second) = each((0, 1), (1, 0))
  script: List<Step> = [:play(1), damage(), :crash("sync", first), :play(1), :crash("sync", second)]
  expect service([sync()]).run(script).crashes is [crash] and crash.round == 4 and crash.made == 0
}

test "the rounds in which a crash waits don't count toward max_rounds" {
  report = service([sync()], max_rounds: 3).run([:play(1), :crash("sync", 0)])
  expect report.outcome == :settled(0, []) and report.log.size == 7
}

fn raise_to_ten(view: World) -> List<Write> {
  replicas = view.get("web")?.int("replicas") else return []
  if replicas < 10 { [:set("web", "replicas", :int(replicas + 1))] } else { [] }
}

test "nor are they rounds of repair, even for another controller" {
  up = Controller("up", [Rule.object("web")], raise_to_ten)
  system = System([web(10)], [up, repeater("slow", [], []).with_interval(20)])
  drop = Step.alter("web", "replicas", :int(0))
  expect system.run([:play(1), drop]).outcome == :settled(10, [])

  report = system.run([:play(1), :crash("slow", 0), drop])
  expect report.outcome == :settled(0, [])
  expect report.crashes.map(crash => (crash.controller, crash.round)) == [("slow", 21)]
}

test "crashes are listed as their turns come" {
  system = System([box()], [keeper("slow", "a", 1).with_interval(5), keeper("fast", "b", 1)])
  report = system.run([:play(1), :crash("slow", 0), :crash("fast", 0)])
  expect report.crashes.map(crash => (crash.controller, crash.round)) == [("fast", 2), ("slow", 6)]
}

test "a sweep crashes a slow controller after its write" {
  script: List<Step> = [:play(3), damage()]
  survey = service([sync()]).sweep(script)
  expect survey.runs == 2 and survey.repaired_runs == 2 and survey.slowest_repair?.rounds == 1
  service([sync()]).check_sweep(script)
}

test "a sweep waits for the round of a slow controller's write" {
  system = System([Object("web")], [leaky_disks().with_interval(4)], one_disk())
  script: List<Step> = [:play(1), :remove("disk/0"), :erase("web", "disk")]
  expect system.sweep(script).findings is [finding]
    and finding.report.script == script + [:play(3), :crash("disks", 1)]
}

test "a search passes a sound slow controller, and finds its longest wait" {
  // It can mend the field, but can't bring back the object.
  search = Search { chaos: Chaos { targets: [Rule.object("web").only(["replicas"])] } }
  service([sync()]).check(search)
  expect service([sync()]).explore(search).slowest_repair?.rounds == 3
}

test "a search finds a slow controller's leak" {
  system = System([Object("web")], [leaky_disks().with_interval(4)], one_disk())
  expect system.explore(Search { seed: each(0..5), chaos: Chaos { targets: [] } }).findings
      is [finding]
    and finding.report.script == [:crash("disks", 1)]
}

// These intervals only line up every 1,001 rounds.
fn out_of_step() -> List<Controller> {
  [("a", 7), ("b", 11), ("c", 13)].map(
    ((name, rounds)) => keeper(name, name, 1).with_interval(rounds)
  )
}

test "a run settles once it has stood still for the longest interval" {
  report = System([box()], out_of_step()).run([:play(1), :erase("box", "b")])
  expect report.outcome == :settled(11, []) and report.log.size == 12 + 13
  System([box()], out_of_step()).check()
}

test "a run that has stood still still shows the idle writes that never stop" {
  idler = repeater("idler", [Rule.object("x")], [:delete("x")]).with_interval(each(2, 17))
  expect System([box()], out_of_step() + [idler]).run().problems() == [:endless_idle_write("idler")]
}

test "a run hasn't stood still while a memory changes" {
  late = waiter("late", "d", 1, turns: 3).with_interval(each(2, 17))
  expect samples.number(System([box()], out_of_step() + [late]).run().world, "d") == 1

  restless = out_of_step() + [ticker("t", 7)]
  expect System([box()], restless).run().outcome == :undecided([], ["t"])
  expect System([box()], restless, max_rounds: 1002).run().outcome == :settled(1, [])
}

test "a fight isn't endless until the intervals have lined up again" {
  fighters = out_of_step() + [keeper("rival", "a", 2)]
  expect System([box()], fighters).run().problems() == [:undecided]
  expect System([box()], fighters, max_rounds: 1002).run().outcome is :endless(1001, _)
}
