// Tries many random scripts, and keeps a short one for each problem that they show.

import random
import ./chaos { Chaos }
import ./report { Problem, Report }
import ./script { Step }
import ./setup { System }
import ./wording

pub data Search {
  seed: Int = 0,
  runs: Size = 200,  // These come after one run with no disturbances.
  chaos: Chaos = Chaos {},
}

// The report's script shows the problem, and wouldn't with any one of its steps left out.
pub data Finding { problem: Problem, report: Report }

pub data Repair { rounds: Int, script: List<Step> }

pub data Survey {
  runs: Int = 0,
  repaired_runs: Int = 0,  // Those that settled with every goal met.
  slowest_repair: Repair? = none,
  idle_writes: Int = 0,  // In all the runs together.
  findings: List<Finding> = [],
}

Survey is Shown {
  fn text(self) -> Text { wording.survey_text(self) }
}

pub fn Survey.problems(self) -> List<Problem> { @findings.map(finding => finding.problem) }

pub fn explore(system: System, search: Search) -> Survey {
  var survey = Survey {}
  survey.add(system, report.conclude(system.begin(), [], system.goals))
  for index in 0..search.runs { survey.add(system, random_run(system, search, index)) }
  survey
}

pub fn random_run(system: System, search: Search, index: Size) -> Report {
  var rng = random.stream(search.seed, index), trial = system.begin()
  script = search.chaos.disturb(edit trial, edit rng)
  report.conclude(trial, script, system.goals)
}

fn Survey.add(edit self, system: System, run: Report) {
  @runs += 1
  @idle_writes += run.idle_writes.sum(idle => idle.count)
  if run.outcome is :settled(rounds, []) {
    @repaired_runs += 1
    if not (@slowest_repair is some(slowest) and slowest.rounds >= rounds) {
      shortest = shrink(system, run, other => other.outcome == run.outcome)
      @slowest_repair = Repair { rounds, script: shortest.script }
    }
  }

  for problem in run.problems() {
    if @findings.any(finding => finding.problem == problem) { continue }
    shortest = shrink(system, run, other => other.problems().has(problem))
    @findings.push(Finding { problem, report: shortest })
  }
}

fn shrink(system: System, found: Report, still_shows: fn(Report) -> Bool) -> Report {
  var best = copy found
  while simplify(system, best.script, still_shows) is some(simpler) { best = simpler }
  best
}

// Returns the report of a slightly simpler script that still shows the same, if there is one.
fn simplify(system: System, script: [Step], still_shows: fn(Report) -> Bool) -> Report? {
  for candidate in simpler_scripts(script) {
    // Without an earlier step, a later one may have nothing to aim at.
    run = system.run(candidate) catch _ { continue }
    if still_shows(run) { return run }
  }

  none
}

// Each has one step fewer, or one round fewer.
fn simpler_scripts(script: [Step]) -> List<List<Step>> {
  var scripts = List<List<Step>>()
  for at in 0..script.size { scripts.push(script[..at] + script[at + 1..]) }
  for at, step in script {
    shorter: Step = match step {
      :play(rounds) if rounds > 1 => :play(rounds - 1)
      :outdate(name, rounds) if rounds > 1 => :outdate(name, rounds - 1)
      else => continue
    }

    scripts.push(script[..at] + [shorter] + script[at + 1..])
  }

  scripts
}
