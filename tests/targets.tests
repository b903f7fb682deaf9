// Targets that never offer a search anything to damage.

import converge { Chaos, Controller, Object, Rule, Search, System, World, Write }
import random
import sim
import tasks
import ../core/search { random_run }
import ../core/trial { Trial }
import ./robots { Grant, Table, random_design, random_grant, table_of }

fn do_nothing(_view: World) -> List<Write> { [] }

// Its only controller repairs nothing.
fn neglected() -> System {
  web = Object("web", [("replicas", :int(3))])
  idler = Controller("idler", [Rule.object("web").only(["replicas"])], do_nothing)
  System([web], [idler], [:has(web)])
}

fn aimed_at(targets: [Rule]) -> Search { Search { chaos: Chaos { targets: copy targets } } }

fn passes_check(system: System, search: Search) -> Bool {
  sim.allow_panics(1)
  tasks.isolated(() => system.check(search)) catch tasks.StopReport { .. } { return false }
  true
}

test "check fails on a misspelled id or field" {
  target = each(Rule.object("wbe"), Rule.object("web").only(["replica"]))
  expect not passes_check(neglected(), aimed_at([target]))
}

// A random system and search, and which of its targets a model finds to be unused.
data Drawn { system: System, search: Search, unused: List<Rule> }

fn draw(seed: Int) -> Drawn {
  var rng = random.new(seed)
  design = random_design(edit rng)
  system = design.system()
  grants = List.filled_by(rng.below(4), _ => random_grant(edit rng))
  search = Search { ..aimed_at(grants.map(grant => grant.rule())), seed, runs: rng.below(6) }

  var tables: List<Table> = [table_of(World(design.start)), table_of(system.run().world)]
  for index in 0..search.runs {
    run = random_run(system, search, index)
    var trial = Trial(system.controllers, World(design.start), design.max_rounds)
    for step in run.script {
      trial.perform(step)
      tables.push(table_of(trial.state.world))
    }

    tables.push(table_of(run.world))
  }

  unused = grants.filter(grant => not tables.any(table => has_a_cell_in(table, grant)))
  Drawn { system, search, unused: unused.map(grant => grant.rule()) }
}

fn has_a_cell_in(table: Table, grant: Grant) -> Bool {
  table.any(((id, field), _) => {
    (grant.id == id or (grant.is_prefix and id.starts_with(grant.id)))
      and grant.labels.all(((label, number)) => label != field and table.get((id, label)) == number)
      and grant.fields.has(field) == grant.is_only
  })
}

test "check passes a search with no findings exactly when all of its targets are used" {
  set_time_limit(120s)
  searches = List
    .filled_by(3000, seed => draw(seed))
    .filter(drawn => drawn.system.explore(drawn.search).findings.is_empty())
  expect searches.count(drawn => drawn.unused.is_empty()) >= 10
  expect searches.count(drawn => not drawn.unused.is_empty()) >= 10
  for Drawn { system, search, unused } in searches {
    expect passes_check(system, search) == unused.is_empty()
  }
}
