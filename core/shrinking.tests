import ../tests/helpers/samples { box }
import ./rounds { Controller }
import ./world { Fields, Object }
import ./writes { Write }

// If it has to repair the box on its very first turn, it also deletes a lock that isn't its own.
fn start_cold(view: World, edit memory: Fields) -> List<Write> {
  is_warm = memory.flag("is_warm") else false
  memory.set("is_warm", :flag(true))
  repairs = samples.keep(view, "a", 5)
  if is_warm or repairs.is_empty() { repairs } else { repairs + [:delete("lock")] }
}

test "a trespass that only shows up while a script is shrunk is reported" {
  // Among this many objects, few runs damage the box.
  spares = List.filled_by(50, index => Object("spare/{index}", [("a", :int(0))]))
  owns: List<Rule> = [Rule.object("box").only(["a"]), Rule.prefix("spare/")]
  system = System(spares + [box([("a", 5)]), Object("lock")], [
    Controller.with_memory("c", owns, start_cold),
  ])
  expect system.run([:erase("box", "a")]).problems() == [:trespass("c")]

  surveys = List
    .filled_by(10, seed => system.explore(Search { seed }))
    .filter(survey => survey.slowest_repair?.rounds == 1)
  expect surveys.size >= 5
  for survey in surveys {
    expect survey.problems() == [:trespass("c")]
    expect survey.trespasses.keys() == [("c", Place { id: "lock" })]
  }
}

test "a crash is tried much sooner, and then less so, down to one write" {
  expect simpler_scripts([:crash("c", 0)]) == [[]]
  expect simpler_scripts([:crash("c", 20)]).flatten()
    == [0, 10, 15, 18, 19].map(writes => Step.crash("c", writes))
}
