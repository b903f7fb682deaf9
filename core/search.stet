// Tries many scripts, either random ones or a crash after each write, and keeps one for each
// problem that they show.

import random
import ./chaos { Chaos }
import ./report { Problem, Report }
import ./rounds { Event }
import ./rules { Rule }
import ./script { ScriptError, Step }
import ./setup { System }
import ./trial { a_refusal_is_final }
import ./wording
import ./world { World }
import ./writes { Place }

pub data Search {
  seed: Int = 0,
  runs: Size = 200,  // These come after one run with no disturbances.
  chaos: Chaos = Chaos {},
}

// The report's script shows the problem. In a random search, with any one of its steps left out, it
// either wouldn't, or would do something that the search's options rule out.
pub data Finding { problem: Problem, report: Report }

pub data Repair { rounds: Int, script: List<Step> }

pub data Survey {
  runs: Int = 0,
  repaired_runs: Int = 0,  // Those that settled with every goal met.
  slowest_repair: Repair? = none,
  idle_writes: Int = 0,  // In all the runs together.
  findings: List<Finding> = [],
  // Each controller and place that any run wrote outside ownership, in the order first seen, with
  // the script of the first run that did.
  trespasses: Map<(Text, Place), List<Step>> = Map(),
  // The caller's targets that offered nothing to remove or alter in any of the runs, in order. With
  // no targets given, these are the rules of each controller that had none which did.
  unused_targets: List<Rule> = [],
  had_no_write_to_crash_after: Bool = false,  // Only a sweep sets this.
}

Survey is Shown {
  fn text(self) -> Text { wording.survey_text(self) }
}

pub fn Survey.problems(self) -> List<Problem> { @findings.map(finding => finding.problem) }

internal fn Survey.is_clean(self) -> Bool {
  @findings.is_empty() and @unused_targets.is_empty() and not @had_no_write_to_crash_after
}

pub fn explore(system: System, search: Search) -> Survey {
  claim result.is_sound(system, search.chaos) and result.sums_up(system, search, search.runs)
  claim result.lists_unused_targets(system, search, search.runs)

  var survey = Survey {}
  undisturbed = report.conclude(system.begin(), [], system.goals)
  survey.add(undisturbed)
  var unused = unused_in(undisturbed, judged_groups(system, search.chaos), system)
  for index in 0..search.runs {
    invariant survey.is_sound(system, search.chaos) and survey.sums_up(system, search, index)
    invariant every group: List<Rule> {
      unused.has(group)
        == (is_judged(group, system, search.chaos)
          and every rule in group { not is_used(rule, system, search, index) })
    }

    run = random_run(system, search, index)
    proof one_more_run(system, search, index, run)
    survey.add(run)
    unused = unused_in(run, unused, system)
  }

  survey.unused_targets = unused.flatten()

  prove survey.sums_up(system, search, search.runs)
  proof unused_groups_make_the_list(survey, unused, system, search)
  spec unshrunk = survey
  survey.shrink_slowest_repair(system, search.chaos)
  survey.shrink_findings(system, search.chaos)
  prove survey.builds_on(unshrunk)
  prove every run: Report {
    if unshrunk.covers(run) { survey.covers(run) }
  } by {
    still_covers(unshrunk, survey, run)
  }

  survey
}

pub fn random_run(system: System, search: Search, index: Size) -> Report {
  claim is_fair_run(system, search.chaos, result)

  var rng = random.stream(search.seed, index), trial = system.begin()
  script = search.chaos.disturb(edit trial, edit rng)
  report.conclude(trial, script, system.goals)
}

pub fn sweep(system: System, script: [Step]) -> Survey fails ScriptError {
  claim succeeds == (system.report_of(script) is not none)
  claim if succeeds {
    result.sweeps(system, script) and result.is_backed_by(system)
  }

  first = system.run(script)
  played = rounds_played(system, script)
  var survey = Survey {}
  survey.add(first)
  later = first.log[played..]
  for waited, events in later {
    invariant survey.is_backed_by(system) and survey.covers(first) and survey.unused_targets == []
    invariant survey.runs == 1 + later[..waited].sum(round => round.size)
    invariant survey.covers_crashes(system, script, later[..waited])

    for at in 0..events.size {
      invariant survey.is_backed_by(system) and survey.covers(first) and survey.unused_targets == []
      invariant survey.runs == 1 + later[..waited].sum(round => round.size) + at
      invariant survey.covers_crashes(system, script, later[..waited])
      invariant every done in 0..at {
        swept(system, script, waited, events, done) is some(run) and survey.covers(run)
      }

      survey.add(crashed_run(system, script, waited, events, at))
    }
  }

  survey.had_no_write_to_crash_after = later.all(events => events.is_empty())
  survey
}

// Returns how many rounds have been played when the script's last step is done.
fn rounds_played(system: System, script: [Step]) -> Size fails ScriptError {
  claim if succeeds {
    system.begin().after(script) is some(trial) and result == trial.log.size
  } else {
    system.begin().after(script) is none
  }

  var trial = system.begin()
  for at, step in script {
    invariant identical(system.begin().after(script[..at]), trial)

    proof a_refusal_is_final(system.begin(), script, at + 1)
    trial.perform(step)
  }

  trial.log.size
}

// Follows the script, waits for the round that has these events, and crashes the writer of one of
// them straight after it.
fn crashed_run(system: System, script: [Step], waited: Size, events: [Event], at: Size) -> Report {
  require at < events.size
  claim replays(system, result)
  claim result.script is [.., :crash(name, writes)]
    and name == events[at].controller
    and writes == 1 + events[..at].count(event => event.controller == name)
  claim result.script[..result.script.size - 1]
    == if waited > 0 { script + [:play(waited)] } else { script }

  writer = events[at].controller
  crash = Step.crash(writer, events[..at + 1].count(event => event.controller == writer))
  added: List<Step> = if waited == 0 { [crash] } else { [:play(waited), crash] }
  system.run(script + added) catch _ { panic("a controller that has written can be crashed") }
}

fn Survey.add(edit self, run: Report) {
  claim @runs == old @runs + 1 and @repaired_runs == old @repaired_runs + repair_count(run)
  claim @covers(run)
  claim every earlier: Report {
    if (old self).covers(earlier) { @covers(earlier) }
  }

  claim @stays_sound(old self, run)
  claim every system: System {
    if (old self).is_backed_by(system) and replays(system, run) { @is_backed_by(system) }
  }

  claim @unused_targets == old @unused_targets

  @note_problems(run)
  @runs += 1
  @idle_writes += run.idle_writes.sum(idle => idle.count)
  if run.outcome is :settled(rounds, []) {
    @repaired_runs += 1
    if not (@slowest_repair is some(slowest) and slowest.rounds >= rounds) {
      @slowest_repair = Repair { rounds, script: run.script }
    }
  }
}

// Each given target is judged by itself. A controller's rules are judged together, since it may own
// some things that never appear.
fn judged_groups(system: System, options: Chaos) -> List<List<Rule>> {
  claim every group: List<Rule> { result.has(group) == is_judged(group, system, options) }

  if options.targets is some(given) { return given.map(rule => List.filled(1, rule)) }
  system.controllers.map(controller => controller.owns).filter(owns => not owns.is_empty())
}

// Returns the groups in which no rule offers damage at the run's start, after any of its steps, or
// at its end. A report only has the last of those worlds, so the script is played again for the
// others.
fn unused_in(run: Report, groups: [List<Rule>], system: System) -> List<List<Rule>> {
  claim every group: List<Rule> {
    result.has(group)
      == (groups.has(group) and every rule in group { not is_used_in(run, rule, system) })
  }

  var unused = groups.filter(group => has_no_aim(group, run.world))
  if unused.is_empty() { return unused }

  var trial = system.begin()
  prove every rule: Rule {
    is_used_along(run.script[..0], rule, system) == chaos.offers_damage(rule, trial.state.world)
  }

  unused.retain(group => has_no_aim(group, trial.state.world))
  for at, step in run.script {
    invariant identical(system.begin().after(run.script[..at]), trial)
    invariant every group: List<Rule> {
      unused.has(group)
        == (groups.has(group)
          and offer_nothing(group, run.world)
          and are_unused_along(run.script[..at], group, system))
    }

    trial.perform(step) catch _ { panic("a script that has run once runs again") }
    prove every group: List<Rule> {
      are_unused_along(run.script[..at + 1], group, system)
        == (are_unused_along(run.script[..at], group, system)
          and offer_nothing(group, trial.state.world))
    }

    unused.retain(group => has_no_aim(group, trial.state.world))
  }

  unused
}

fn has_no_aim(group: [Rule], world: World) -> Bool {
  claim result == offer_nothing(group, world)

  not group.any(rule => chaos.has_aim(rule, world))
}

// Adds a finding for each of the run's problems that is new, and each new place that it trespassed
// on.
fn Survey.note_problems(edit self, run: Report) {
  claim @has_problems_of(run)
  claim identical(self, Survey { ..old self, findings: @findings, trespasses: @trespasses })
  claim (old @findings).size <= @findings.size
    and @findings[..(old @findings).size] == old @findings
  claim every finding in @findings[(old @findings).size..] {
    finding.report == run and run.shows(finding.problem)
  }

  claim every key: (Text, Place) {
    @trespasses.get(key)
      == ((old @trespasses).get(key)
        else if run.trespasses_on(key) { some(run.script) } else { none })
  }

  for problem in run.problems() {
    if @findings.any(finding => finding.problem == problem) { continue }
    @findings.push(Finding { problem, report: run })
  }

  places = run.trespassed_places()
  for at, key in places {
    invariant every other: (Text, Place) {
      @trespasses.get(other)
        == ((old @trespasses).get(other)
          else if places[..at].has(other) { some(run.script) } else { none })
    }

    if not @trespasses.has(key) { @trespasses[key] = run.script }
  }
}

fn Survey.shrink_slowest_repair(edit self, system: System, options: Chaos) {
  claim @builds_on(old self)
  claim if (old self).is_sound(system, options) { @is_sound(system, options) }

  while @slowest_repair is some(Repair { rounds, script }) {
    simpler = @simplify(system, options, copy script, run => run.outcome == :settled(rounds, []))
      else return
    @slowest_repair = Repair { rounds, script: simpler.script }
  }
}

// Shrinking one finding may turn up others, which are shrunk in their turn.
fn Survey.shrink_findings(edit self, system: System, options: Chaos) {
  claim @builds_on(old self)
  claim if (old self).is_sound(system, options) { @is_sound(system, options) }

  var at = 0
  while at < @findings.size {
    invariant if (old self).is_sound(system, options) { @is_sound(system, options) }

    problem = @findings[at].problem
    script = @findings[at].report.script
    if @simplify(system, options, script, run => run.problems().has(problem)) is some(simpler) {
      @findings[at].report = simpler
    } else {
      at += 1
    }
  }
}

// Returns the report of a slightly simpler script that still shows the same, if there is one. The
// problems of every script that it tries are noted.
fn Survey.simplify(
  edit self,
  system: System,
  options: Chaos,
  script: [Step],
  still_shows: fn(Report) -> Bool,
) -> Report? {
  claim if result is some(run) {
    is_fair_run(system, options, run) and still_shows(run) and @has_problems_of(run)
  }

  claim @builds_on(old self)
  claim if (old self).is_sound(system, options) { @is_sound(system, options) }

  for candidate in simpler_scripts(script) {
    invariant if (old self).is_sound(system, options) { @is_sound(system, options) }

    // Without an earlier step, a later one may miss, or hit something that isn't yet a target.
    var trial = system.begin()
    taken = options.follow(edit trial, candidate) else continue
    run = report.conclude(trial, taken, system.goals)
    @note_problems(run)
    if still_shows(run) { return run }
  }

  none
}

// Each has one step fewer, one round fewer, or a crash that comes sooner.
fn simpler_scripts(script: [Step]) -> List<List<Step>> {
  var scripts = List<List<Step>>()
  for at in 0..script.size { scripts.push(script[..at] + script[at + 1..]) }
  for at, step in script {
    shorter: Step = match step {
      :play(rounds) if rounds > 1 => :play(rounds - 1)
      :outdate(name, rounds) if rounds > 1 => :outdate(name, rounds - 1)
      else => continue
    }

    scripts.push(script[..at] + [shorter] + script[at + 1..])
  }

  // The last that it tries is one write sooner. With only that, a long turn would take a run for
  // each of its writes.
  for at, step in script {
    :crash(name, writes) = step else continue
    var fewer = writes
    while fewer > 0 {
      scripts.push(script[..at] + [:crash(name, writes - fewer)] + script[at + 1..])
      fewer /= 2
    }
  }

  scripts
}

// The rest is for claims.

// Running the report's script gives the same report.
pub spec fn replays(system: System, run: Report) -> Bool { system.report_of(run.script) == run }

pub spec fn is_fair_run(system: System, options: Chaos, run: Report) -> Bool {
  replays(system, run) and options.permits(run.script, system.begin())
}

internal spec fn Survey.is_sound(self, system: System, options: Chaos) -> Bool {
  @is_backed_by(system) and @keeps_to(options, system)
}

// Adding this run hasn't spoiled the survey, if the run was a fair one.
spec fn Survey.stays_sound(self, earlier: Survey, run: Report) -> Bool {
  every system: System, options: Chaos {
    if earlier.is_sound(system, options) and is_fair_run(system, options, run) {
      @is_sound(system, options)
    }
  }
}

// It has the earlier survey's numbers, unused targets and trespasses, and begins with the same
// problems.
spec fn Survey.builds_on(self, earlier: Survey) -> Bool {
  @runs == earlier.runs
    and @repaired_runs == earlier.repaired_runs
    and @slowest_repair?.rounds == earlier.slowest_repair?.rounds
    and @unused_targets == earlier.unused_targets
    and (every key, script in earlier.trespasses { @trespasses.get(key) == script })
    and @findings.size >= earlier.findings.size
    and every at, finding in earlier.findings { @findings[at].problem == finding.problem }
}

// Each finding, and the slowest repair, has a script that shows it again, and that shows no problem
// which the survey lacks. Each trespass has a script that shows it again too.
pub spec fn Survey.is_backed_by(self, system: System) -> Bool {
  (every finding in @findings {
    replays(system, finding.report)
      and finding.report.shows(finding.problem)
      and @has_problems_of(finding.report)
  })
    and (every key, script in @trespasses {
      system.report_of(script) is some(run) and run.trespasses_on(key)
    })
    and if @slowest_repair is some(slowest) {
      system.report_of(slowest.script) is some(run)
        and run.outcome == :settled(slowest.rounds, [])
        and @has_problems_of(run)
    }
}

// Each script that it shows is one that the options permit.
internal spec fn Survey.keeps_to(self, options: Chaos, system: System) -> Bool {
  (every finding in @findings { options.permits(finding.report.script, system.begin()) })
    and (every _, script in @trespasses { options.permits(script, system.begin()) })
    and if @slowest_repair is some(slowest) { options.permits(slowest.script, system.begin()) }
}

// It counts and covers the undisturbed run, and that many of the search's random ones.
pub spec fn Survey.sums_up(self, system: System, search: Search, count: Size) -> Bool {
  undisturbed = system.report_of([]) else return false
  @runs == count + 1
    and @repaired_runs
      == repair_count(undisturbed)
        + range_list(0, count).sum(index => repair_count(drawn(system, search, index)))
    and @covers(undisturbed)
    and every index in 0..count { drawn(system, search, index) is some(run) and @covers(run) }
}

// It counts and covers the script's own run, and one for each write after the script's last step.
pub spec fn Survey.sweeps(self, system: System, script: [Step]) -> Bool {
  first = system.report_of(script) else return false
  played = system.begin().after(script)?.log.size else return false
  if played > first.log.size { return false }
  later = first.log[played..]
  @runs == 1 + later.sum(round => round.size)
    and @covers(first)
    and @covers_crashes(system, script, later)
    and @had_no_write_to_crash_after == (every events in later { events.size == 0 })
    and @unused_targets.size == 0
}

// It covers a crash after each write of these rounds, which come straight after the script.
spec fn Survey.covers_crashes(self, system: System, script: [Step], later: [List<Event>]) -> Bool {
  every waited, events in later {
    every at in 0..events.size {
      swept(system, script, waited, events, at) is some(run) and @covers(run)
    }
  }
}

// Each of the run's problems was found, and its repair is no slower than the slowest.
pub spec fn Survey.covers(self, run: Report) -> Bool {
  @has_problems_of(run)
    and if run.outcome is :settled(rounds, []) {
      @slowest_repair is some(slowest) and slowest.rounds >= rounds
    }
}

// It has each of the run's problems, and each place that the run wrote outside ownership.
spec fn Survey.has_problems_of(self, run: Report) -> Bool {
  (every problem: Problem {
    if run.shows(problem) { @findings.any(finding => finding.problem == problem) }
  })
    and every key: (Text, Place) {
      if run.trespasses_on(key) { @trespasses.has(key) }
    }
}

// The rule offers some damage in the undisturbed run, or in that many of the search's random ones.
pub spec fn is_used(rule: Rule, system: System, search: Search, count: Size) -> Bool {
  opaque

  (system.report_of([]) is some(undisturbed) and is_used_in(undisturbed, rule, system))
    or any index in 0..count {
      drawn(system, search, index) is some(run) and is_used_in(run, rule, system)
    }
}

spec fn is_used_in(run: Report, rule: Rule, system: System) -> Bool {
  opaque

  chaos.offers_damage(rule, run.world) or is_used_along(run.script, rule, system)
}

// It does so in the starting world, or after one of these steps.
spec fn is_used_along(script: [Step], rule: Rule, system: System) -> Bool {
  (system.begin().after(script) is some(trial) and chaos.offers_damage(rule, trial.state.world))
    or (script.size > 0 and is_used_along(script[..script.size - 1], rule, system))
}

spec fn offer_nothing(group: [Rule], world: World) -> Bool {
  every rule in group { not chaos.offers_damage(rule, world) }
}

spec fn are_unused_along(script: [Step], group: [Rule], system: System) -> Bool {
  every rule in group { not is_used_along(script, rule, system) }
}

// It lists just those of the caller's targets that aren't used or, if none were given, just the
// rules of each controller that has no used one.
pub spec fn Survey.lists_unused_targets(self, system: System, search: Search, count: Size) -> Bool {
  every rule: Rule {
    @unused_targets.has(rule)
      == if search.chaos.targets is some(targets) {
        targets.has(rule) and not is_used(rule, system, search, count)
      } else {
        any controller in system.controllers {
          controller.owns.has(rule)
            and every other in controller.owns { not is_used(other, system, search, count) }
        }
      }
  }
}

proof fn one_more_run(system: System, search: Search, index: Size, run: Report) {
  require index < search.runs, identical(drawn(system, search, index), some(run))
  claim every rule: Rule {
    is_used(rule, system, search, index + 1)
      == (is_used(rule, system, search, index) or is_used_in(run, rule, system))
  }
}

proof fn unused_groups_make_the_list(
  survey: Survey,
  unused: [List<Rule>],
  system: System,
  search: Search,
) {
  require survey.unused_targets == unused.flatten()
  require every group: List<Rule> {
    unused.has(group)
      == (is_judged(group, system, search.chaos)
        and every rule in group { not is_used(rule, system, search, search.runs) })
  }

  claim survey.lists_unused_targets(system, search, search.runs)

  prove every rule: Rule {
    survey.unused_targets.has(rule) == any group in unused { group.has(rule) }
  }

  if search.chaos.targets is some(given) {
    prove every rule in given {
      is_used(rule, system, search, search.runs) or survey.unused_targets.has(rule)
    } by {
      spec alone: List<Rule> = [rule]
      prove is_judged(alone, system, search.chaos)
    }
  }
}

spec fn is_judged(group: [Rule], system: System, options: Chaos) -> Bool {
  if options.targets is some(given) { return group.size == 1 and given.has(group[0]) }
  group.size > 0 and any controller in system.controllers { controller.owns == group }
}

proof fn still_covers(earlier: Survey, later: Survey, run: Report) {
  claim if later.builds_on(earlier) and earlier.covers(run) { later.covers(run) }
}

spec fn repair_count(run: Report?) -> Int {
  if run?.outcome is some(:settled(_, unmet)) and unmet.size == 0 { 1 } else { 0 }
}

// To a proof, these two are none if a controller would panic.
fn drawn(system: System, search: Search, index: Size) -> Report? {
  random_run(system, search, index)
}

fn swept(system: System, script: [Step], waited: Int, events: [Event], at: Int) -> Report? {
  if at < 0 or at >= events.size { return none }
  crashed_run(system, script, try Size.of(waited), events, at)
}
