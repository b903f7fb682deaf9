// Targets that never offer a search anything to damage.

import converge { Chaos, Controller, Object, Rule, Search, Survey, System, World, Write }
import random
import ../core/survey { random_run }
import ./helpers/checks { passes_check }
import ./helpers/configs { configs, keeps, scaler }
import ./helpers/replicas { web }
import ./helpers/robots { Permit, Table, random_design, random_permit, table_of }
import ./helpers/samples { repeater }

// Its only controller repairs nothing.
fn neglected() -> System {
  System([web()], [scaler([Rule.object("web").only(["replicas"])])], [:has(web())])
}

fn aimed_at(targets: [Rule]) -> Search { Search { chaos: Chaos { targets: copy targets } } }

test "check fails on a misspelled id or field" {
  target = each(Rule.object("wbe"), Rule.object("web").only(["replica"]))
  expect not passes_check(neglected(), aimed_at([target]))
}

test "a misspelled target is named, and the search still runs in full" {
  target = each(Rule.object("wbe"), Rule.object("web").only(["replica"]))
  survey = neglected().explore(aimed_at([target]))
  expect survey.runs == 201 and survey.repaired_runs == 201
  expect survey.findings == [] and survey.unused_targets == [target]
}

test "a survey with an unused target doesn't say that it found no problems" {
  expect "{neglected().explore(aimed_at([Rule.object("wbe")]))}" == """
    Runs: 201. Repaired: 201. Writes that changed nothing: 0.
    Targets that matched nothing:
      object "wbe"
    Slowest repair: 0 rounds, after: no disturbances
    """
}

test "an unused target is listed after the problems that the others find" {
  search = aimed_at([Rule.object("web").only(["replicas"]), Rule.prefix("pods/")])
  survey = neglected().explore(search)
  expect survey.problems() == [:unmet_goal] and survey.unused_targets == [Rule.prefix("pods/")]
  expect "{survey}".lines()[1..5] == [
    "Found:",
    "  the world settles short of its goal",
    "Targets that matched nothing:",
    `  prefix "pods/"`,
  ]
}

test "an empty list of targets does no damage, and passes" {
  neglected().check(aimed_at([]))
  expect "{neglected().explore(aimed_at([]))}".ends_with("No problems found.")
}

test "each unused target has a line, with its labels and fields" {
  targets: List<Rule> = [
    Rule.prefix("").labeled("app", :text("web")).labeled("up", :flag(true)),
    Rule.object("web").only(["replica", "size"]),
    Rule.object("web").only([]),
    Rule.object("web\n").all_but(["status"]),
    Rule.object("we"),
    Rule.object("we"),
  ]

  expect "{neglected().explore(aimed_at(targets))}".lines()[2..8] == [
    `  prefix "", labeled "app" = "web", labeled "up" = true`,
    `  object "web", only "replica" and "size"`,
    `  object "web", no fields`,
    `  object "web\n", all but "status"`,
    `  object "we"`,
    `  object "we"`,
  ]
}

test "each target is judged by itself" {
  replicas = Rule.object("web").only(["replicas"])
  by_its_label = replicas.labeled("replicas", :int(3))
  misspelled_once = Rule.object("web").only(["replicas", "sise"])
  survey = neglected().explore(aimed_at([by_its_label, replicas, misspelled_once]))
  expect survey.unused_targets == [by_its_label]
}

fn replicate(view: World) -> List<Write> {
  if view.has("pod/0") { [] } else { [:create(Object("pod/0"))] }
}

test "a target that only appears during a run is used" {
  system = System([], [Controller("replicator", [Rule.prefix("pod/")], replicate)])
  search = Search { ..aimed_at([Rule.prefix("pod/")]), runs: each(0, 200) }
  system.check(search)
  expect system.explore(search).unused_targets == []
}

test "a controller with one used rule has no unused ones" {
  owns: List<Rule> = [Rule.prefix("pod/"), Rule.prefix("job/")]
  system = System([], [Controller("replicator", owns, replicate)])
  system.check()
  expect system.explore().unused_targets == []
}

test "check fails on misspelled ownership, even beside a sound controller" {
  objects = configs(each(0, 10))
  others: List<Controller> = if objects.is_empty() { [] } else { [keeps(objects)] }
  system = System([web()] + objects, others + [scaler([Rule.object("wbe")])], [:has(web())])
  expect not passes_check(system, Search {})
  survey = system.explore()
  expect survey.findings == [] and survey.unused_targets == [Rule.object("wbe")]
  expect "{survey}".lines()[1..3] == ["Targets that matched nothing:", `  object "wbe"`]
  expect passes_check(system, aimed_at([]))
}

test "unused rules are listed by controller, even if two controllers have the same one" {
  typo = Rule.object("wbe")
  controllers = [repeater("a", [typo], []), repeater("b", [Rule.prefix("pod/"), typo], [])]
  survey = System([Object("web")], controllers).explore()
  expect survey.findings == [] and survey.unused_targets == [typo, Rule.prefix("pod/"), typo]
}

test "a misspelled rule beside a good one isn't noticed, and the good one is searched" {
  owns: List<Rule> = [Rule.object("wbe"), Rule.object("web")]
  survey = System([web()], [scaler(owns)], [:has(web())]).explore()
  expect survey.unused_targets == [] and survey.problems() == [:unmet_goal]
}

test "a controller with no rules is fine" {
  expect passes_check(System([web()], [scaler([])], [:has(web())]), Search {})
}

// Replaces the seed with a sprout, and clears that away a round later.
fn garden(view: World) -> List<Write> {
  if view.has("seed") { return [:delete("seed"), :create(Object("sprout"))] }
  if view.has("sprout") { [:delete("sprout")] } else { [] }
}

test "the start and the world after each step count, but not the rounds in between" {
  system = System([Object("seed")], [Controller("gardener", [Rule.prefix("")], garden)])
  search = aimed_at([Rule.object("seed"), Rule.object("sprout")])
  expect system.explore(Search { ..search, runs: 0 }).unused_targets == [Rule.object("sprout")]
  expect system.explore(search).unused_targets == []
}

// A random system and search, and which of its targets a model finds to be unused.
data Drawn { system: System, search: Search, unused: List<Rule> }

fn draw(seed: Int, are_targets_given: Bool = true) -> Drawn {
  var rng = random.new(seed)
  design = random_design(edit rng)
  system = design.system()
  permits = List.filled_by(rng.below(4), _ => random_permit(edit rng))
  var search = Search { seed, runs: rng.below(6) }
  if are_targets_given { search.chaos.targets = permits.map(permit => permit.rule()) }

  var tables: List<Table> = [table_of(World(design.start)), table_of(system.run().world)]
  for index in 0..search.runs {
    run = random_run(system, search, index)
    var trial = design.trial()
    for step in run.script {
      trial.perform(step)
      tables.push(table_of(trial.state.world))
    }

    tables.push(table_of(run.world))
  }

  unused = if are_targets_given {
    permits.filter(permit => not is_used(permit, tables))
  } else {
    design.robots
      .filter(robot => not robot.permits.any(permit => is_used(permit, tables)))
      .flat_map(robot => robot.permits)
  }

  Drawn { system, search, unused: unused.map(permit => permit.rule()) }
}

fn is_used(permit: Permit, tables: [Table]) -> Bool {
  tables.any(table => has_a_cell_in(table, permit))
}

fn has_a_cell_in(table: Table, permit: Permit) -> Bool {
  table.any(((id, field), _) => {
    permit.selects(table, id) and permit.covers(field) and not permit.has_label(field)
  })
}

test "check passes a search with no findings exactly when all of its targets are used" {
  set_time_limit(120s)
  are_targets_given = each(true, false)
  searches = List
    .filled_by(3000, seed => draw(seed, are_targets_given: are_targets_given))
    .filter(drawn => drawn.system.explore(drawn.search).findings.is_empty())
  expect searches.count(drawn => drawn.unused.is_empty()) >= 10
  expect searches.count(drawn => not drawn.unused.is_empty()) >= 10
  for Drawn { system, search, unused } in searches {
    expect passes_check(system, search) == unused.is_empty()
  }
}

fn compare_unused_with_model(seed: Int) {
  Drawn { system, search, unused } = draw(seed)
  survey = system.explore(search)
  expect survey.unused_targets == unused

  // One more, which is misspelled, changes nothing else.
  typo = Rule.prefix("c")
  chaos = Chaos { targets: [typo] + (search.chaos.targets else []) }
  expect system.explore(Search { ..search, chaos })
    == Survey { ..survey, unused_targets: [typo] + unused }
}

test "a survey's unused targets are the model's" (seed: Int) { compare_unused_with_model(seed) }

test "a survey's unused targets are the model's in many searches" {
  set_time_limit(120s)
  for seed in 0..1000 { compare_unused_with_model(seed) }
}

test "with no targets given, they are the rules of each controller that has no used one" {
  set_time_limit(120s)
  for seed in 0..1000 {
    Drawn { system, search, unused } = draw(seed, are_targets_given: false)
    expect system.explore(search).unused_targets == unused
  }
}
