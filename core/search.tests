import sim
import tasks
import ../tests/helpers/checks { passes_check }
import ../tests/helpers/samples { box, follower, keeper, number, repeater }
import ./rounds { Controller }
import ./rules { Rule }
import ./world { Fields, Object, World }
import ./writes { Write }

fn healthy() -> System {
  controllers = [follower("f", "b", "a"), keeper("k", "a", 5)]
  System([box([("a", 5), ("b", 5)])], controllers, [:has(box([("a", 5), ("b", 5)]))])
}

test "sound controllers are repaired in every run" {
  healthy().check()
  survey = healthy().explore()
  expect survey.runs == 201 and survey.repaired_runs == 201 and survey.idle_writes > 0
  expect survey.slowest_repair is some(slowest)
    and slowest.rounds == 2
    and slowest.script is [:alter("box", "a", _)]
    and healthy().run(slowest.script).outcome == :settled(2, [])
}

test "the seed decides the survey" {
  surveys = [1, 1, 2].map(seed => healthy().explore(Search { seed }))
  expect surveys[0] == surveys[1] and surveys[0] != surveys[2]
}

// Makes a newly named job whenever it sees none, so an outdated view makes it start a second.
fn start_job(view: World, edit memory: Fields) -> List<Write> {
  if not view.ids("job/").is_empty() { return [] }
  started = memory.int("started") else 0
  memory.set("started", :int(started + 1))
  [:create(Object("job/{started}"))]
}

fn has_one_job(world: World) -> Bool { world.ids("job/").size == 1 }

fn careless() -> System {
  starter = Controller.with_memory("s", [Rule.prefix("job/")], start_job)
  System([Object("job/first")], [starter], [:passes("one job", has_one_job)])
}

fn without_crashes() -> Search { Search { chaos: Chaos { crashes: false } } }

test "a bug that needs a removal and an outdated view is shrunk to those two" {
  expect careless().run().problems() == []
  expect careless().explore().problems() == [:unmet_goal]
  expect careless().explore(without_crashes()).findings is [finding]
    and finding.problem == :unmet_goal
    and finding.report.script == [:remove("job/first"), :outdate("s", 2)]
}

test "check panics if there is a problem" {
  sim.allow_panics(1)
  system = careless()
  expect tasks.isolated(() => system.check()) fails tasks.StopReport { .. }
}

test "check searches as it is told to" {
  // Nobody owns b, so it is only damaged on request.
  system = System([box([("a", 5), ("b", 5)])], [keeper("k", "a", 5)], [:has(box([("b", 5)]))])
  expect passes_check(system, Search {})
  expect not passes_check(system, Search { chaos: Chaos { targets: [Rule.object("box")] } })

  // This bug needs two disturbances, and one of them is a removal.
  expect passes_check(
    careless(),
    each(
      Search { runs: 0 },
      Search { chaos: Chaos { max_disturbances: 1 } },
      Search { chaos: Chaos { targets: [] } },
    ),
  )
}

test "check uses its seed" {
  searches = List.filled_by(20, seed => Search { seed, runs: 10 })
  verdicts = searches.map(search => careless().explore(search).findings.is_empty())
  expect verdicts.has(true) and verdicts.has(false)
  expect searches.map(search => passes_check(careless(), search)) == verdicts
}

test "every finding replays, and needs each of its steps" (seed: Int) {
  system = careless()
  for Finding { problem, report } in system.explore(Search { seed, runs: 30 }).findings {
    expect system.run(report.script) == report and report.problems().has(problem)
    for at in 0..report.script.size {
      shorter = system.run(report.script[..at] + report.script[at + 1..]) catch _ { continue }
      expect not shorter.problems().has(problem)
    }
  }
}

fn undo_damage(view: World) -> List<Write> { samples.keep(view, "a", 5) }

test "a problem in every run doesn't hide a rarer one" {
  idler = repeater("i", [Rule.object("box").only(["a"])], [:unset("box", "c")])
  system = System([box([("a", 5)])], [idler, Controller("m", [], undo_damage)])
  expect system.explore().problems() == [:trespass("i"), :endless_idle_write("i"), :trespass("m")]
}

// Adopts the box, and from then on keeps the number that it found there.
fn adopt(view: World, edit memory: Fields, restores_erased: Bool) -> List<Write> {
  found = number(view, "a")
  if number(view, "owner") is none {
    memory.set("a", :int(found else 0))
    return [:set("box", "owner", :int(1))]
  }

  if found is none and not restores_erased { return [] }
  samples.keep(view, "a", memory.int("a") else 0)
}

fn adoption(restores_erased: Bool) -> System {
  rule = Rule.object("box")
  owns: List<Rule> = [rule.only(["owner"]), rule.labeled("owner", :int(1)).only(["a"])]
  adopter = Controller.with_memory("adopter", owns, adopt(_, _, restores_erased))
  System([box([("a", 5)])], [adopter], [:has(box([("a", 5)]))])
}

test "a shrunk script doesn't damage a field before anyone owns it" {
  mended = adoption(restores_erased: true)
  mended.check(without_crashes())
  expect adoption(restores_erased: false).explore(without_crashes()).findings is [finding]
    and mended.run(finding.report.script).problems() == []
    and finding.report.script is [:settle | :play(1), :erase("box", "a")]
}

test "a crash shows up a controller that only keeps its goal in memory" {
  expect adoption(restores_erased: true).explore().findings is [finding]
    and finding.report.script is [:settle | :play(1), :crash("adopter", 0)]
}

// Like start_job, but then gives its view two more turns to catch up.
fn start_job_patiently(view: World, edit memory: Fields) -> List<Write> {
  left = memory.int("patience") else 0
  if left > 0 {
    memory.set("patience", :int(left - 1))
    return []
  }

  wanted = start_job(view, edit memory)
  if not wanted.is_empty() { memory.set("patience", :int(2)) }
  wanted
}

test "a controller that copes with views as old as the limit isn't accused" {
  starter = Controller.with_memory("s", [Rule.prefix("job/")], start_job_patiently)
  system = System([], [starter], [:passes("one job", has_one_job)])
  expect system.run([:outdate("s", 3)]).problems() == []
  expect system.run([:outdate("s", 4)]).problems() == [:unmet_goal]

  // A crash would make it forget to be patient.
  chaos = Chaos { max_outdated_rounds: 3, crashes: false }
  expect system.explore(Search { runs: 2000, chaos }).findings == []
  expect system.explore(Search { chaos: Chaos { ..chaos, max_outdated_rounds: 4 } }).problems()
    == [:unmet_goal]
}

test "an empty system has nothing to disturb" {
  expect "{System([], []).explore(Search { runs: 9 })}" == """
    Runs: 10. Repaired: 10. Writes that changed nothing: 0.
    Slowest repair: 0 rounds, after: no disturbances
    No problems found.
    """
}
