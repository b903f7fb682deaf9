// Compares a survey with the runs that it sums up, on random systems.

import converge { Chaos, Finding, Report, Search, Step, Survey }
import random
import ../core/survey { random_run }
import ./helpers/robots { Design, Table, random_design, table_of }
import ./helpers/trespasses { expect_every_trespass }

fn compare_survey_with_runs(
  seed: Int,
  has_intervals: Bool = false,
  has_large_values: Bool = false,
) -> Survey {
  var rng = random.new(seed)
  design = random_design(edit rng, has_intervals, has_large_values)
  system = design.system()
  chaos = Chaos {
    max_disturbances: rng.between(1, 6),
    max_outdated_rounds: rng.between(1, 4),
    crashes: rng.chance(0.7),
  }

  search = Search { seed, runs: rng.below(20), chaos }
  runs = [system.run()] + List.filled_by(search.runs, index => random_run(system, search, index))
  for run in runs {
    expect system.run(run.script) == run and is_fair(design, chaos, run.script)
    expect run.script.count(step => step is not :play(_) | :settle) <= chaos.max_disturbances
    expect not run.script.any(
      step => step is :outdate(_, rounds) and rounds > chaos.max_outdated_rounds
    )
  }

  survey = system.explore(search)
  expect survey.runs == runs.size
  expect survey.idle_writes
    == runs.sum(run => run.log.flatten().count(event => event.changes.is_empty()))

  repairs = runs.filter_map(repair_rounds)
  expect survey.repaired_runs == repairs.size and survey.slowest_repair?.rounds == repairs.max()
  if survey.slowest_repair is some(slowest) {
    expect repair_rounds(system.run(slowest.script)) == slowest.rounds
    expect is_fair(design, chaos, slowest.script)
    expect not neighbors(design, chaos, slowest.script)
      .any(run => repair_rounds(run) == slowest.rounds)
  }

  // Any that only shrinking found come after those of the runs.
  drawn = Set.of(runs.flat_map(run => run.problems())).keys()
  expect survey.problems().first_items(drawn.size) == drawn
  expect Set.of(survey.problems()).size == survey.findings.size
  for Finding { problem, report } in survey.findings {
    expect system.run(report.script) == report and report.problems().has(problem)
    expect is_fair(design, chaos, report.script)
    expect not neighbors(design, chaos, report.script).any(run => run.problems().has(problem))
  }

  // Shrinking has run each script that is shown, and its neighbors, so their problems count too.
  var tried = List<Report>()
  for script in survey.findings.map(finding => finding.report.script)
      + [survey.slowest_repair?.script else []] {
    for run in [system.run(script)] + neighbors(design, chaos, script) {
      expect run.problems().all(problem => survey.problems().has(problem))
      tried.push(run)
    }
  }

  expect_every_trespass(system, survey, runs, tried)
  survey
}

fn repair_rounds(run: Report) -> Int? {
  if run.outcome is :settled(rounds, unmet) and unmet.is_empty() { rounds } else { none }
}

// Each step that does damage hits something that is there, that a robot owns, and that isn't a
// label. No robot is shown one view for more rounds than the limit, or crashed against orders, and
// no step comes after the run has ended.
fn is_fair(design: Design, chaos: Chaos, script: [Step]) -> Bool {
  var frozen = Map<Text, (Int, Int)>()  // The rounds after which a view was taken, and is given up.
  var trial = design.trial()
  for step in script {
    if trial.is_oversized() { return false }
    table = table_of(trial.state.world)
    if step is :crash(_, _) and not chaos.crashes { return false }
    if step is :remove(id) and not is_target(design, table, id, "") { return false }
    if step is :alter(id, field, _) | :erase(id, field)
        and not is_target(design, table, id, field) {
      return false
    }

    if step is :outdate(name, rounds) {
      now = trial.log.size
      (taken, until) = frozen.get(name) else (0, 0)
      frozen[name] = (if until > now { taken } else { now }, max(until, now + rounds))
    }

    if frozen.any((_, span) => span.1 - span.0 > chaos.max_outdated_rounds) { return false }
    trial.perform(step)
  }

  true
}

fn is_target(design: Design, table: Table, id: Text, field: Text) -> Bool {
  permits =
    design.robots.flat_map(robot => robot.permits).filter(permit => permit.selects(table, id))
  table.has((id, field))
    and permits.any(permit => permit.covers(field))
    and not permits.any(permit => permit.has_label(field))
}

// Runs the script with each step left out, and with each step one round or write shorter, if it
// stays fair.
fn neighbors(design: Design, chaos: Chaos, script: [Step]) -> List<Report> {
  var scripts = List<List<Step>>()
  for at, step in script {
    (before, after) = (script[..at], script[at + 1..])
    scripts.push(before + after)
    if step is :play(rounds) and rounds > 1 { scripts.push(before + [:play(rounds - 1)] + after) }
    if step is :outdate(name, rounds) and rounds > 1 {
      scripts.push(before + [:outdate(name, rounds - 1)] + after)
    }

    if step is :crash(name, writes) and writes > 0 {
      scripts.push(before + [:crash(name, writes - 1)] + after)
    }
  }

  system = design.system()
  scripts.filter(shorter => is_fair(design, chaos, shorter)).map(shorter => system.run(shorter))
}

test "a survey agrees with its runs" (seed: Int, has_intervals: Bool, has_large_values: Bool) {
  _ = compare_survey_with_runs(
    seed,
    has_intervals: has_intervals,
    has_large_values: has_large_values,
  )
}

// A script or a report can be of any length, and a failed test only shows the start of the text.
test "a survey's text names every problem before any script" (seed: Int) {
  var rng = random.new(seed)
  survey = random_design(edit rng).system().explore(Search { seed, runs: 5 })
  text = "{survey}"
  opening = text.cut_text("Script:").0.cut_text("after:").0
  for problem in survey.problems() { expect opening.contains("{problem}") }
}

test "surveys of every kind agree with their runs" {
  set_time_limit(120s)
  surveys = List.filled_by(800, seed => compare_survey_with_runs(seed))
  findings = surveys.flat_map(survey => survey.findings)
  expect surveys.count(survey => survey.findings.is_empty()) >= 5
  expect surveys.count(survey => survey.findings.size >= 7) >= 5
  expect surveys.count(survey => 0 < survey.repaired_runs < survey.runs) >= 30
  expect surveys.count(survey => survey.slowest_repair is some(slowest) and slowest.rounds > 1)
    >= 10
  expect findings.count(finding => finding.problem is :unmet_goal) >= 30
  expect findings.count(finding => finding.report.script.size >= 2) >= 10
  expect findings.count(finding => finding.report.crashes != []) >= 10
}

test "surveys of controllers with intervals agree with their runs" {
  set_time_limit(120s)
  findings = List
    .filled_by(800, seed => compare_survey_with_runs(seed, has_intervals: true).findings)
    .flatten()
  expect findings.count(finding => finding.report.crashes != []) >= 10
}

test "surveys of runs that pass max_value_size agree with their runs" {
  set_time_limit(120s)
  findings = List
    .filled_by(
      500,
      seed => compare_survey_with_runs(
        seed,
        has_intervals: seed % 2 == 0,
        has_large_values: true,
      ).findings,
    )
    .flatten()
  expect findings.count(
    finding => finding.report.passed_max_value_size and finding.report.script != []
  ) >= 10
}
