// Random damage is shared evenly among controllers or targets, however much each of them covers.

import converge { Chaos, Controller, Object, Repair, Rule, Search, Step, System, World, Write }
import random
import ../core/survey { random_run }
import ./helpers/configs { configs, keeps, scaler }
import ./helpers/replicas { web }
import ./helpers/robots { Cell, Permit, Table, random_design, table_of }

fn finds_the_neglect(system: System, search: Search) -> Bool {
  system.explore(search).findings is [finding]
    and finding.problem == :unmet_goal
    and finding.report.script is [:remove("web") | :alter("web", _, _) | :erase("web", _)]
}

fn lopsided(owns: [Rule], count: Size = 2000) -> System {
  objects = configs(count)
  System([web()] + objects, [keeps(objects, owns), scaler([Rule.object("web")])], [:has(web())])
}

test "a controller with 2,000 objects doesn't hide a broken one with one" {
  set_time_limit(120s)
  expect finds_the_neglect(lopsided([Rule.prefix("cfg/")]), Search { seed: each(0..20) })
}

test "nor does a target with 2,000 objects hide one with one" {
  set_time_limit(120s)
  chaos = Chaos { targets: [Rule.prefix("cfg/"), Rule.object("web")] }
  expect finds_the_neglect(lopsided([Rule.prefix("cfg/")]), Search { seed: each(0..20), chaos })
}

test "nor does a controller with 2,000 rules" {
  set_time_limit(120s)
  owns = configs(2000).map(object => Rule.object(object.id))
  expect finds_the_neglect(lopsided(owns), Search { seed: each(0..20) })
}

test "what isn't a target is still left alone" {
  set_time_limit(120s)
  system = lopsided([Rule.prefix("cfg/")])
  search = Search { chaos: Chaos { targets: [Rule.prefix("cfg/")] } }
  system.check(search)
  expect system.explore(search).repaired_runs == 201
}

test "these seeds draw the scripts that they always have" {
  (seed, repaired, slowest, shown): (Int, Int, Step, Step) = each(
    (0, 72, :erase("cfg/3", "size"), :remove("web")),
    (1, 99, :erase("cfg/7", "up"), :erase("web", "replicas")),
    (2, 98, :remove("cfg/5"), :remove("web")),
  )

  survey = lopsided([Rule.prefix("cfg/")], count: 10).explore(Search { seed })
  expect survey.runs == 201 and survey.repaired_runs == repaired
  expect survey.slowest_repair == Repair { rounds: 1, script: [slowest] }
  expect survey.findings is [finding]
    and finding.problem == :unmet_goal
    and finding.report.script == [shown]
}

// Returns each cell's chance of being the one that is removed, or else altered or erased.
fn chances(table: Table, targets: [List<Permit>], is_removal: Bool) -> Map<Cell, F64> {
  permits = targets.flatten()
  cells = table.keys().filter(((id, field)) => {
    (field == "") == is_removal
      and not permits.any(permit => permit.selects(table, id) and permit.has_label(field))
  })

  offers = targets
    .map(target => cells.filter(((id, field)) => {
      target.any(permit => permit.selects(table, id) and permit.covers(field))
    }))
    .filter(offer => not offer.is_empty())

  var found = Map<Cell, F64>()
  for offer in offers {
    for cell in offer {
      found.get_or_insert(cell, 0.0) += 1.0 / F64(offers.size * offer.size)
    }
  }

  found
}

// Nobody writes, and a script has one disturbance, so every draw is from the starting world.
fn compare_damage_with_chances(seed: Int, are_targets_given: Bool) {
  var rng = random.new(seed), design = random_design(edit rng)
  for edit robot in design.robots {
    robot.reflexes = []
    robot.cycle = 1
  }

  permits = design.robots.flat_map(robot => robot.permits)
  var targets = design.robots.map(robot => robot.permits), chaos = Chaos { max_disturbances: 1 }
  if are_targets_given {
    targets = permits.map(permit => List.filled(1, permit))
    chaos.targets = permits.map(permit => permit.rule())
  }

  system = design.system()
  var removed = List<Cell>(), altered = List<Cell>()
  for index in 0..3000 {
    for step in random_run(system, Search { seed, chaos }, index).script {
      if step is :remove(id) { removed.push((id, "")) }
      if step is :alter(id, field, _) | :erase(id, field) { altered.push((id, field)) }
    }
  }

  for (hits, is_removal) in [(removed, true), (altered, false)] {
    expected = chances(table_of(World(design.start)), targets, is_removal)
    expect Set.of(hits) == Set.of(expected.keys())
    for cell, chance in expected {
      // A fair draw is hardly ever off by four standard deviations.
      mean = chance * F64(hits.size)
      expect (F64(hits.count(hit => hit == cell)) - mean).abs() <= 4.0 * mean.sqrt()
    }
  }
}

test "each place is damaged as often as two even picks would have it" {
  set_time_limit(120s)
  compare_damage_with_chances(each(0..40), are_targets_given: each(false, true))
}
