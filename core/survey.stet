// What came of many runs. The parts make those runs, and each has the claims about its own job.

import random
import ./chaos { Chaos }
import ./report { Problem, Report }
import ./rounds { Event }
import ./rules { Rule }
import ./script { ScriptError, Step }
import ./setup { System }
import ./targets { Target, has_target, is_used_in_world, makes_a_target, offers_damage, targets_of }
import ./trial { a_refusal_is_final }
import ./wording
import ./world { World }
import ./writes { Place }

part search, shrinking, sweep, unused_targets

// The report's script shows the problem. In a random search, with any one of its steps left out, it
// either wouldn't, or would do something that the search's options rule out.
pub data Finding { problem: Problem, report: Report }

pub data Repair { rounds: Int, script: List<Step> }

pub data Survey {
  runs: Int = 0,
  repaired_runs: Int = 0,  // Those that settled with every goal met.
  slowest_repair: Repair? = none,
  idle_writes: Int = 0,  // In all the runs together.
  findings: List<Finding> = [],
  // Each controller and place that any run wrote outside ownership, in the order first seen, with
  // the script of the first run that did.
  trespasses: Map<(Text, Place), List<Step>> = Map(),
  // The caller's targets that offered nothing to remove or alter in any of the runs, in order. With
  // no targets given, these are the rules of each controller that had none which did.
  unused_targets: List<Rule> = [],
  had_no_write_to_crash_after: Bool = false,  // Only a sweep sets this.
}

Survey is Shown {
  fn text(self) -> Text { wording.survey_text(self) }
}

pub fn Survey.problems(self) -> List<Problem> { @findings.map(finding => finding.problem) }

internal fn Survey.is_clean(self) -> Bool {
  @findings.is_empty() and @unused_targets.is_empty() and not @had_no_write_to_crash_after
}

// Counts the run, and keeps what is new in it.
fn Survey.add(edit self, run: Report) {
  claim @runs == old @runs + 1 and @repaired_runs == old @repaired_runs + repair_count(run)
  claim @covers(run)
  claim every earlier: Report {
    if (old self).covers(earlier) { @covers(earlier) }
  }

  claim @stays_sound(old self, run)
  claim every system: System {
    if (old self).is_backed_by(system) and replays(system, run) { @is_backed_by(system) }
  }

  claim @unused_targets == old @unused_targets

  @note(run)
  @runs += 1
  @idle_writes += run.idle_writes.sum(idle => idle.count)
  if run.outcome is :settled(rounds, []) {
    @repaired_runs += 1
    if not (@slowest_repair is some(slowest) and slowest.rounds >= rounds) {
      @slowest_repair = Repair { rounds, script: run.script }
    }
  }
}

// Keeps whatever is new among the run's problems and trespasses, without counting the run.
fn Survey.note(edit self, run: Report) {
  claim @has_noted(run) and @builds_on(old self) and @stays_sound(old self, run)
  claim every system: System {
    if (old self).is_backed_by(system) and replays(system, run) { @is_backed_by(system) }
  }

  @note_problems(run)
  @note_trespasses(run)
}

fn Survey.note_problems(edit self, run: Report) {
  claim @has_problems_of(run)
  claim identical(self, Survey { ..old self, findings: @findings })
  claim (old @findings).size <= @findings.size
    and @findings[..(old @findings).size] == old @findings
  claim every finding in @findings[(old @findings).size..] {
    finding.report == run and run.shows(finding.problem)
  }

  for problem in run.problems() {
    if @findings.any(finding => finding.problem == problem) { continue }
    @findings.push(Finding { problem, report: run })
  }
}

fn Survey.note_trespasses(edit self, run: Report) {
  claim identical(self, Survey { ..old self, trespasses: @trespasses })
  claim every key: (Text, Place) {
    @trespasses.get(key)
      == ((old @trespasses).get(key)
        else if run.trespasses_on(key) { some(run.script) } else { none })
  }

  places = run.trespassed_places()
  for at, key in places {
    invariant every other: (Text, Place) {
      @trespasses.get(other)
        == ((old @trespasses).get(other)
          else if places[..at].has(other) { some(run.script) } else { none })
    }

    if not @trespasses.has(key) { @trespasses[key] = run.script }
  }
}

// The rest is for claims.

// Running the report's script gives the same report.
pub spec fn replays(system: System, run: Report) -> Bool { system.report_of(run.script) == run }

pub spec fn is_fair_run(system: System, options: Chaos, run: Report) -> Bool {
  replays(system, run) and options.permits(run.script, system.begin())
}

internal spec fn Survey.is_sound(self, system: System, options: Chaos) -> Bool {
  @is_backed_by(system) and @keeps_to(options, system)
}

// Adding this run hasn't spoiled the survey, if the run was a fair one.
spec fn Survey.stays_sound(self, earlier: Survey, run: Report) -> Bool {
  every system: System, options: Chaos {
    if earlier.is_sound(system, options) and is_fair_run(system, options, run) {
      @is_sound(system, options)
    }
  }
}

// It has the earlier survey's numbers, unused targets and trespasses, and begins with the same
// problems.
spec fn Survey.builds_on(self, earlier: Survey) -> Bool {
  @runs == earlier.runs
    and @repaired_runs == earlier.repaired_runs
    and @slowest_repair?.rounds == earlier.slowest_repair?.rounds
    and @unused_targets == earlier.unused_targets
    and (every key, script in earlier.trespasses { @trespasses.get(key) == script })
    and @findings.size >= earlier.findings.size
    and every at, finding in earlier.findings { @findings[at].problem == finding.problem }
}

// Each finding, and the slowest repair, has a script that shows it again, and that shows no problem
// or trespass which the survey lacks. Each trespass has a script that shows it again too.
pub spec fn Survey.is_backed_by(self, system: System) -> Bool {
  (every finding in @findings {
    replays(system, finding.report)
      and finding.report.shows(finding.problem)
      and @has_noted(finding.report)
  })
    and (every key, script in @trespasses {
      system.report_of(script) is some(run) and run.trespasses_on(key)
    })
    and if @slowest_repair is some(slowest) {
      system.report_of(slowest.script) is some(run)
        and run.outcome == :settled(slowest.rounds, [])
        and @has_noted(run)
    }
}

// Each script that it shows is one that the options permit.
internal spec fn Survey.keeps_to(self, options: Chaos, system: System) -> Bool {
  (every finding in @findings { options.permits(finding.report.script, system.begin()) })
    and (every _, script in @trespasses { options.permits(script, system.begin()) })
    and if @slowest_repair is some(slowest) { options.permits(slowest.script, system.begin()) }
}

// It has the run's problems and trespasses, and the run's repair is no slower than the slowest.
pub spec fn Survey.covers(self, run: Report) -> Bool {
  @has_noted(run)
    and if run.outcome is :settled(rounds, []) {
      @slowest_repair is some(slowest) and slowest.rounds >= rounds
    }
}

spec fn Survey.has_noted(self, run: Report) -> Bool {
  @has_problems_of(run) and @has_trespasses_of(run)
}

spec fn Survey.has_problems_of(self, run: Report) -> Bool {
  every problem: Problem {
    if run.shows(problem) { @findings.any(finding => finding.problem == problem) }
  }
}

spec fn Survey.has_trespasses_of(self, run: Report) -> Bool {
  every key: (Text, Place) {
    if run.trespasses_on(key) { @trespasses.has(key) }
  }
}

spec fn repair_count(run: Report?) -> Int {
  if run?.outcome is some(:settled(_, unmet)) and unmet.size == 0 { 1 } else { 0 }
}

proof fn still_covers(earlier: Survey, later: Survey, run: Report) {
  claim if later.builds_on(earlier) and earlier.covers(run) { later.covers(run) }
}
