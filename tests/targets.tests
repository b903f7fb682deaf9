// Targets that never offer a search anything to damage.

import converge { Chaos, Controller, Object, Rule, Search, System, World, Write }
import sim
import tasks

fn do_nothing(_view: World) -> List<Write> { [] }

// Its only controller repairs nothing.
fn neglected() -> System {
  web = Object("web", [("replicas", :int(3))])
  idler = Controller("idler", [Rule.object("web").only(["replicas"])], do_nothing)
  System([web], [idler], [:has(web)])
}

fn aimed_at(targets: [Rule]) -> Search { Search { chaos: Chaos { targets: copy targets } } }

fn passes_check(system: System, search: Search) -> Bool {
  sim.allow_panics(1)
  tasks.isolated(() => system.check(search)) catch tasks.StopReport { .. } { return false }
  true
}

test "check fails on a misspelled id or field" {
  target = each(Rule.object("wbe"), Rule.object("web").only(["replica"]))
  expect not passes_check(neglected(), aimed_at([target]))
}
