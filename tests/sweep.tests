// Sweeps, which crash a controller after each write in turn.

import converge {
  Chaos, Controller, Finding, Object, Repair, Report, Rule, Search, Step, Survey, System, World,
  Write,
}
import random
import ../core/survey { random_run }
import ./helpers/checks { passes_check_sweep }
import ./helpers/disks { leaky, leaky_disks, mended, one_disk }
import ./helpers/robots { random_design }
import ./helpers/samples { repeater }
import ./helpers/trespasses { expect_every_trespass, first_trespasses }

fn make_web(view: World) -> List<Write> {
  if view.has("web") { [] } else { [:create(Object("web"))] }
}

fn late_start() -> System {
  System([], [leaky_disks(), Controller("maker", [Rule.object("web")], make_web)], one_disk())
}

test "a sweep finds the one write that a crash mustn't follow" {
  survey = late_start().sweep()
  expect survey.runs == 4 and survey.repaired_runs == 3
  expect survey.slowest_repair == Repair { rounds: 2, script: [] }
  expect survey.findings is [finding]
    and finding.problem == :unmet_goal
    and finding.report.script == [:play(1), :crash("disks", 1)]
}

test "a mended controller is repaired in every run" {
  expect "{mended().sweep()}" == """
    Runs: 3. Repaired: 3. Writes that changed nothing: 0.
    Slowest repair: 1 round, after: no disturbances
    No problems found.
    """
}

test "a sweep with no write to crash after says so" {
  survey = mended().sweep([:settle])
  expect survey.had_no_write_to_crash_after and survey.findings == []
  expect "{survey}" == """
    Runs: 1. Repaired: 1. Writes that changed nothing: 0.
    No write to crash after.
    Slowest repair: 1 round, after: settle
    """
}

test "it says so after the problems of its one run" {
  expect "{leaky().sweep([:crash("disks", 1), :settle])}".lines()[1..4]
    == ["Found:", "  the world settles short of its goal", "No write to crash after."]
}

test "a script is refused as run refuses it" {
  expect leaky().sweep([:crash("disk", 1)]) fails :no_such_controller("disk")
  expect leaky().sweep([:play(1), :remove("disk/1")]) fails :no_such_object("disk/1")
}

test "a finding keeps the given script, even if it isn't needed" {
  expect leaky().sweep([:move_first("disks"), :play(0)]).findings is [finding]
    and finding.report.script == [:move_first("disks"), :play(0), :crash("disks", 1)]
}

test "writes that change nothing or trespass are swept too" {
  vandal = repeater("v", [], [:delete("a"), :delete("b")])
  expect System([], [vandal]).sweep().runs == 3
}

test "check_sweep passes a mended controller" {
  expect passes_check_sweep(mended())
  expect passes_check_sweep(mended(), [:settle, :erase("web", "disk")])
}

test "check_sweep fails on a problem, on no write to crash after, and on a refused script" {
  expect not passes_check_sweep(late_start())
  expect not passes_check_sweep(mended(), [:settle])
  expect not passes_check_sweep(mended(), [:crash("disk", 1)])
}

// Makes a sweep's runs one by one, on a random system and script, and sums them up.
fn compare_sweep_with_runs(
  seed: Int,
  has_intervals: Bool = false,
  has_large_values: Bool = false,
) -> Survey {
  var rng = random.new(seed)
  design = random_design(edit rng, has_intervals, has_large_values)
  system = design.system()
  drawn = random_run(system, Search { seed, chaos: Chaos { max_disturbances: 3 } }, 0).script
  script = drawn.first_items(rng.below(6))

  var trial = design.trial()
  for step in script { trial.perform(step) }
  first = system.run(script)
  var runs: List<Report> = [first]
  for index in trial.log.size..first.log.size {
    pause: List<Step> = if index > trial.log.size { [:play(index - trial.log.size)] } else { [] }
    var written = Map<Text, Int>()
    for at, event in first.log[index] {
      written.increment(event.controller)
      run = system.run(script + pause + [:crash(event.controller, written[event.controller])])

      // The run is the same up to that write, which is the last of its turn.
      expect run.log[..index] == first.log[..index]
      expect run.log[index][..at + 1] == first.log[index][..at + 1]
      expect run.log[index][at + 1..].all(later => later.controller != event.controller)
      expect run.crashes.any(
        crash => crash.round == index + 1 and crash.controller == event.controller
      )
      runs.push(run)
    }
  }

  repairs = runs.filter_map(run => {
    if run.outcome is :settled(rounds, []) { Repair { rounds, script: run.script } } else { none }
  })

  survey = system.sweep(script)
  expect survey == Survey {
    runs: runs.size,
    repaired_runs: repairs.size,
    slowest_repair: repairs.first_where(
      repair => repairs.all(other => other.rounds <= repair.rounds)
    ),
    idle_writes: runs.sum(run => run.log.flatten().count(event => event.changes.is_empty())),
    findings: Set.of(runs.flat_map(run => run.problems())).keys().map(problem => Finding {
      problem,
      report: runs.first_where(run => run.problems().has(problem)) else panic("some run has it"),
    }),
    trespasses: first_trespasses(runs),
    had_no_write_to_crash_after: runs.size == 1,
  }

  expect_every_trespass(system, survey, runs)
  survey
}

test "a sweep agrees with its runs" (seed: Int, has_intervals: Bool, has_large_values: Bool) {
  _ = compare_sweep_with_runs(
    seed,
    has_intervals: has_intervals,
    has_large_values: has_large_values,
  )
}

test "sweeps of every kind agree with their runs" {
  set_time_limit(120s)
  surveys = List.filled_by(1000, seed => compare_sweep_with_runs(seed))
  expect surveys.count(survey => survey.had_no_write_to_crash_after) >= 30
  expect surveys.count(survey => survey.runs >= 10) >= 30
  expect surveys.count(survey => 0 < survey.repaired_runs < survey.runs) >= 3

  // These have a problem that their first run lacks.
  expect surveys.count(survey => survey.findings is [a, .., b] and a.report != b.report) >= 10
}

test "sweeps of controllers with intervals agree with their runs" {
  set_time_limit(120s)
  surveys = List.filled_by(500, seed => compare_sweep_with_runs(seed, has_intervals: true))
  expect surveys.count(survey => survey.runs >= 10) >= 30
}

test "sweeps of runs that pass max_value_size agree with their runs" {
  set_time_limit(120s)
  surveys = List.filled_by(
    500,
    seed => compare_sweep_with_runs(seed, has_intervals: seed % 2 == 0, has_large_values: true),
  )
  expect surveys.count(
    survey => survey.runs > 1
      and survey.findings.any(finding => finding.report.passed_max_value_size)
  ) >= 30
}
