// Tries many random scripts, and keeps a short one for each problem that they show.

import random
import ./chaos { Chaos }
import ./report { Problem, Report }
import ./script { Step }
import ./setup { System }
import ./wording

pub data Search {
  seed: Int = 0,
  runs: Size = 200,  // These come after one run with no disturbances.
  chaos: Chaos = Chaos {},
}

// The report's script shows the problem. With any one of its steps left out, it either wouldn't, or
// would do something that the search's options rule out.
pub data Finding { problem: Problem, report: Report }

pub data Repair { rounds: Int, script: List<Step> }

pub data Survey {
  runs: Int = 0,
  repaired_runs: Int = 0,  // Those that settled with every goal met.
  slowest_repair: Repair? = none,
  idle_writes: Int = 0,  // In all the runs together.
  findings: List<Finding> = [],
}

Survey is Shown {
  fn text(self) -> Text { wording.survey_text(self) }
}

pub fn Survey.problems(self) -> List<Problem> { @findings.map(finding => finding.problem) }

pub fn explore(system: System, search: Search) -> Survey {
  claim result.is_backed_by(system) and result.sums_up(system, search, search.runs)
  claim result.keeps_to(search.chaos, system)

  var survey = Survey {}
  survey.add(system, search.chaos, report.conclude(system.begin(), [], system.goals))
  for index in 0..search.runs {
    invariant survey.is_backed_by(system) and survey.sums_up(system, search, index)
    invariant survey.keeps_to(search.chaos, system)

    survey.add(system, search.chaos, random_run(system, search, index))
  }

  survey
}

pub fn random_run(system: System, search: Search, index: Size) -> Report {
  claim replays(system, result) and search.chaos.permits(result.script, system.begin())

  var rng = random.stream(search.seed, index), trial = system.begin()
  script = search.chaos.disturb(edit trial, edit rng)
  report.conclude(trial, script, system.goals)
}

fn Survey.add(edit self, system: System, options: Chaos, run: Report) {
  claim @runs == old @runs + 1 and @repaired_runs == old @repaired_runs + repair_count(run)
  claim @covers(run)
  claim every earlier: Report {
    if (old self).covers(earlier) { @covers(earlier) }
  }

  claim if (old self).is_backed_by(system) and replays(system, run) { @is_backed_by(system) }
  claim if (old self).keeps_to(options, system) and options.permits(run.script, system.begin()) {
    @keeps_to(options, system)
  }

  @runs += 1
  @idle_writes += run.idle_writes.sum(idle => idle.count)
  if run.outcome is :settled(rounds, []) {
    @repaired_runs += 1
    if not (@slowest_repair is some(slowest) and slowest.rounds >= rounds) {
      shortest = shrink(system, options, run, other => other.outcome == run.outcome)
      @slowest_repair = Repair { rounds, script: shortest.script }
    }
  }

  for problem in run.problems() {
    if @findings.any(finding => finding.problem == problem) { continue }
    shortest = shrink(system, options, run, other => other.problems().has(problem))
    @findings.push(Finding { problem, report: shortest })
  }
}

fn shrink(
  system: System,
  options: Chaos,
  found: Report,
  still_shows: fn(Report) -> Bool,
) -> Report {
  claim result == found or (replays(system, result) and still_shows(result))
  claim result == found or options.permits(result.script, system.begin())

  var best = copy found
  while simplify(system, options, best.script, still_shows) is some(simpler) { best = simpler }
  best
}

// Returns the report of a slightly simpler script that still shows the same, if there is one.
fn simplify(
  system: System,
  options: Chaos,
  script: [Step],
  still_shows: fn(Report) -> Bool,
) -> Report? {
  claim if result is some(run) { replays(system, run) and still_shows(run) }
  claim if result is some(run) { options.permits(run.script, system.begin()) }

  for candidate in simpler_scripts(script) {
    // Without an earlier step, a later one may miss, or hit something that isn't yet a target.
    var trial = system.begin()
    if not options.follow(edit trial, candidate) { continue }
    run = report.conclude(trial, candidate, system.goals)
    if still_shows(run) { return run }
  }

  none
}

// Each has one step fewer, or one round fewer.
fn simpler_scripts(script: [Step]) -> List<List<Step>> {
  var scripts = List<List<Step>>()
  for at in 0..script.size { scripts.push(script[..at] + script[at + 1..]) }
  for at, step in script {
    shorter: Step = match step {
      :play(rounds) if rounds > 1 => :play(rounds - 1)
      :outdate(name, rounds) if rounds > 1 => :outdate(name, rounds - 1)
      else => continue
    }

    scripts.push(script[..at] + [shorter] + script[at + 1..])
  }

  scripts
}

// The rest is for claims.

// Running the report's script gives the same report.
pub spec fn replays(system: System, run: Report) -> Bool { system.report_of(run.script) == run }

// Each finding, and the slowest repair, has a script that shows it again, and that shows no problem
// which the survey lacks.
pub spec fn Survey.is_backed_by(self, system: System) -> Bool {
  (every finding in @findings {
    replays(system, finding.report) and finding.report.shows(finding.problem) and @has_problems_of(finding.report)
  })
    and if @slowest_repair is some(slowest) {
      system.report_of(slowest.script) is some(run) and run.outcome == :settled(slowest.rounds, []) and @has_problems_of(run)
    }
}

// Each script that it shows is one that the options permit.
internal spec fn Survey.keeps_to(self, options: Chaos, system: System) -> Bool {
  (every finding in @findings { options.permits(finding.report.script, system.begin()) })
    and if @slowest_repair is some(slowest) { options.permits(slowest.script, system.begin()) }
}

// It counts and covers the undisturbed run, and that many of the search's random ones.
pub spec fn Survey.sums_up(self, system: System, search: Search, count: Size) -> Bool {
  undisturbed = system.report_of([]) else return false
  @runs == count + 1
    and @repaired_runs
      == repair_count(undisturbed)
        + range_list(0, count).sum(index => repair_count(drawn(system, search, index)))
    and @covers(undisturbed)
    and every index in 0..count { drawn(system, search, index) is some(run) and @covers(run) }
}

// Each of the run's problems was found, and its repair is no slower than the slowest.
pub spec fn Survey.covers(self, run: Report) -> Bool {
  @has_problems_of(run)
    and if run.outcome is :settled(rounds, []) {
      @slowest_repair is some(slowest) and slowest.rounds >= rounds
    }
}

spec fn Survey.has_problems_of(self, run: Report) -> Bool {
  every problem: Problem {
    if run.shows(problem) { @findings.any(finding => finding.problem == problem) }
  }
}

spec fn repair_count(run: Report?) -> Int {
  if run?.outcome is some(:settled(_, unmet)) and unmet.size == 0 { 1 } else { 0 }
}

// To a proof, this is none if a controller would panic.
fn drawn(system: System, search: Search, index: Size) -> Report? {
  random_run(system, search, index)
}
