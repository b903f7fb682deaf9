// Compares a survey with the runs that it sums up, on random systems.

import converge { Chaos, Finding, Report, Search, Step, Survey, System }
import random
import ../core/search { random_run }
import ./robots { random_design }

fn compare(seed: Int) -> Survey {
  var rng = random.new(seed)
  system = random_design(edit rng).system()
  chaos = Chaos { max_disturbances: rng.between(1, 6), max_outdated_rounds: rng.between(1, 4) }
  search = Search { seed, runs: rng.below(20), chaos }
  runs = [system.run()] + List.filled_by(search.runs, index => random_run(system, search, index))
  for run in runs {
    expect system.run(run.script) == run
    expect run.script.count(step => step is not :play(_) | :settle) <= chaos.max_disturbances
    expect not run.script.any(
      step => step is :outdate(_, rounds) and rounds > chaos.max_outdated_rounds
    )
  }

  survey = system.explore(search)
  expect survey.runs == runs.size
  expect survey.idle_writes
    == runs.sum(run => run.log.flatten().count(event => event.changes.is_empty()))

  repairs = runs.filter_map(repair_rounds)
  expect survey.repaired_runs == repairs.size and survey.slowest_repair?.rounds == repairs.max()
  if survey.slowest_repair is some(slowest) {
    expect repair_rounds(system.run(slowest.script)) == slowest.rounds
    expect not neighbors(system, slowest.script).any(run => repair_rounds(run) == slowest.rounds)
  }

  expect survey.problems() == Set.of(runs.flat_map(run => run.problems())).keys()
  for Finding { problem, report } in survey.findings {
    expect system.run(report.script) == report and report.problems().has(problem)
    expect not neighbors(system, report.script).any(run => run.problems().has(problem))
  }

  survey
}

fn repair_rounds(run: Report) -> Int? {
  if run.outcome is :settled(rounds, unmet) and unmet.is_empty() { rounds } else { none }
}

// Runs the script with each step left out, and with each step one round shorter.
fn neighbors(system: System, script: [Step]) -> List<Report> {
  var scripts = List<List<Step>>()
  for at, step in script {
    (before, after) = (script[..at], script[at + 1..])
    scripts.push(before + after)
    if step is :play(rounds) and rounds > 1 { scripts.push(before + [:play(rounds - 1)] + after) }
    if step is :outdate(name, rounds) and rounds > 1 {
      scripts.push(before + [:outdate(name, rounds - 1)] + after)
    }
  }

  scripts.filter_map(shorter => system.run(shorter) catch _ { none })
}

test "a survey agrees with its runs" (seed: Int) { _ = compare(seed) }

test "surveys of every kind agree with their runs" {
  set_time_limit(120s)
  surveys = List.filled_by(500, seed => compare(seed))
  findings = surveys.flat_map(survey => survey.findings)
  expect surveys.count(survey => survey.findings.is_empty()) >= 5
  expect surveys.count(survey => survey.findings.size >= 7) >= 5
  expect surveys.count(survey => 0 < survey.repaired_runs < survey.runs) >= 30
  expect surveys.count(survey => survey.slowest_repair is some(slowest) and slowest.rounds > 1)
    >= 10
  expect findings.count(finding => finding.problem is :unmet_goal) >= 30
  expect findings.count(finding => finding.report.script.size >= 2) >= 10
}
