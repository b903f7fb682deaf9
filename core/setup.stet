// The system that is being tested.

import json
import ./audit
import ./goals { Goal }
import ./meaning { Scene }
import ./report { Report }
import ./rounds { Controller, State, are_distinct, is_among }
import ./script { ScriptError, Step }
import ./settling { RoundLimit }
import ./size_limit { SizeLimit }
import ./survey { Search, Survey, explore, is_used, sweep }
import ./trial { Trial, a_refusal_is_final, lists_crashes }
import ./world { Object, World }

pub type System {
  start: World,
  pub readonly controllers: List<Controller>,
  pub readonly goals: List<Goal>,
  max_rounds: RoundLimit,
  max_value_size: SizeLimit,
}
  claim are_distinct(@controllers)

pub type SetupError = duplicate_object(id: Text) | duplicate_controller(name: Text)

SetupError is Shown {
  fn text(self) -> Text {
    match self {
      :duplicate_object(id) => "two objects have the id {json.quote(id)}"
      :duplicate_controller(name) => "two controllers are named {json.quote(name)}"
    }
  }
}

// The controllers take their turns in the order given. A run is undecided if its state hasn't
// repeated in `max_rounds` rounds of settling, or as soon as a round changes a field to a value
// whose size is over `max_value_size`. That is 1, plus a text's bytes or the sizes of a list's
// items.
pub fn System.new(
  start: [Object],
  controllers: [Controller],
  goals: [Goal] = [],
  max_rounds: RoundLimit = 100,
  max_value_size: SizeLimit = 100_000,
) -> System fails SetupError {
  claim succeeds
    == (are_distinct(controllers) and every j in 0..start.size {
      every i in 0..j { start[i].id != start[j].id }
    })

  claim if succeeds {
    identical(result.controllers, controllers)
      and identical(result.goals, goals)
      and result.max_rounds == max_rounds
      and result.max_value_size == max_value_size
  }

  claim if succeeds {
    every object in start { result.start.get(object.id) == object.fields }
  }

  claim if succeeds {
    every id: Text { result.start.has(id) == start.any(object => object.id == id) }
  }

  if first_duplicate(start.map(object => object.id)) is some(id) { fail :duplicate_object(id) }
  if first_duplicate(controllers.map(controller => controller.name)) is some(name) {
    fail :duplicate_controller(name)
  }

  System { start: World(start), controllers, goals, max_rounds, max_value_size }
}

fn first_duplicate(names: [Text]) -> Text? {
  claim (result is none) == every j in 0..names.size {
    every i in 0..j { names[i] != names[j] }
  }

  var seen = Set<Text>()
  for at, name in names {
    invariant every earlier in seen { names[..at].has(earlier) }

    if seen.has(name) { return name }
    seen.add(name)
  }

  none
}

internal fn System.begin(self) -> Trial {
  Trial(@controllers, @start, @max_rounds, @max_value_size)
}

// Follows a script from the starting world, and then lets the controllers settle.
pub fn System.run(self, script: [Step] = []) -> Report fails ScriptError {
  // The log and the final world are just what the script leads to. Only one that misses is refused.
  claim if fails { @ending(script) is none }
  claim if succeeds {
    @ending(script) is some(end) and result.log == end.log and result.world == end.state.world
  }

  claim if succeeds {
    @ending(script) is some(end) and lists_crashes(result.crashes, end)
  }

  claim if succeeds { result.script == script }
  claim if succeeds { audit.reports_trespasses(result.trespasses, result.log) }
  claim if succeeds { audit.accuses_fairly(result.trespasses, result.log) }
  claim if succeeds { report.names_its_churn(result, @max_rounds) }
  claim if succeeds {
    @ending(script) is some(end) and report.counts_idle_writes(result, end)
  }

  claim if succeeds and result.outcome is :settled(_, unmet) {
    unmet.is_empty() == every goal in @goals { goal.is_met_in(result.world) }
  }

  // The outcome is true of the state that the run ended in, and no controller is left out of that.
  claim if succeeds {
    @ending(script) is some(end)
      and report.is_earned(result.outcome, end)
      and every controller in @controllers { is_among(controller, end.controllers) }
  }

  // An oversized run says so, and is never called settled or endless.
  claim if succeeds {
    @ending(script) is some(end) and result.passed_max_value_size == end.is_oversized
  }

  claim if succeeds and result.passed_max_value_size { result.outcome is :undecided(_, _) }

  // No value that is written gets another round to grow in, once it is oversized.
  claim if succeeds {
    size_limit.ends_at_oversized_write(result.log, @max_value_size, result.passed_max_value_size)
  }

  // In any other, every crash has happened. None is in the rounds of repair or in those that
  // repeat.
  claim if succeeds and not result.passed_max_value_size {
    @ending(script) is some(end) and every name: Text { end.due_crash(name) is none }
  }

  claim if succeeds { report.is_judged_after_its_crashes(result) }

  // Whoever is spared the blame, a run that doesn't settle never looks sound.
  claim if succeeds and result.outcome is not :settled(_, _) { result.problems().size > 0 }

  // A script that a search has kept gives its report again.
  claim if succeeds { @report_of(script) == result } else { @report_of(script) is none }

  var trial = @begin()
  for at, step in script {
    invariant identical(@begin().after(script[..at]), trial)
    invariant trial.is_at(@opening().after_script(script[..at], @max_rounds))
    invariant are_distinct(trial.controllers)
    invariant every controller in @controllers { is_among(controller, trial.controllers) }

    proof meaning.a_miss_is_final(@opening(), script, at + 1, @max_rounds)
    proof a_refusal_is_final(@begin(), script, at + 1)
    trial.perform(step)
  }

  report.conclude(trial, script, @goals)
}

// Runs the system undisturbed, and then through random scripts. A seed always gives the same
// survey.
pub fn System.explore(self, options: Search = Search {}) -> Survey {
  // No problem of any run is dropped, and each comes with a script that shows it again.
  claim result.sums_up(self, options, options.runs)
  claim result.is_backed_by(self)
  claim every finding in result.findings {
    if @run(finding.report.script) returns again { again == finding.report }
  }

  // Nobody is shown a script that the search's options rule out.
  claim result.keeps_to(options.chaos, self)

  // A target is called unused exactly when no counted run could use it or, if it is a default one,
  // any other rule of its controller.
  claim result.lists_unused_targets(self, options, options.runs)

  explore(self, options)
}

// An assertion for a test, which panics if exploring finds a problem or an unused target. It
// doesn't fail instead, because a test shows a failure as one long line of fields, and a panic's
// message as it is.
pub fn System.check(self, options: Search = Search {}) {
  claim @explore(options).findings.is_empty()

  // Nobody is left believing that a target was tested, if it never offered anything to damage.
  claim if options.chaos.targets is some(targets) {
    every rule in targets { is_used(rule, self, options, options.runs) }
  }

  // Nor that a controller was, if nothing that it owns could ever be damaged.
  claim if options.chaos.targets is none {
    every controller in @controllers {
      controller.owns.size == 0
        or any rule in controller.owns { is_used(rule, self, options, options.runs) }
    }
  }

  survey = @explore(options)
  if not survey.is_clean() { panic("{survey}") }
}

// Runs the script, and then runs it again for each write that was logged after its last step, with
// a crash straight after that write. Nothing is random, and nothing is shrunk.
pub fn System.sweep(self, script: [Step] = []) -> Survey fails ScriptError {
  claim succeeds == (@report_of(script) is not none)

  // No write is missed, no problem is dropped, and each comes with a script that shows it again.
  claim if succeeds { result.sweeps(self, script) and result.is_backed_by(self) }
  claim if succeeds {
    every finding in result.findings {
      if @run(finding.report.script) returns again { again == finding.report }
    }
  }

  sweep(self, script)
}

// An assertion for a test, like `check`. It panics if the sweep has a problem or had no write to
// crash after, or if the script is refused.
pub fn System.check_sweep(self, script: [Step] = []) {
  // Nobody is left believing that crashes were tested, if there was none.
  claim @sweep(script) returns survey and survey.findings.is_empty() and survey.runs > 1

  survey = @sweep(script) catch refusal { panic("the script is refused: {refusal}") }
  if not survey.is_clean() { panic("{survey}") }
}

// The rest is for claims.

spec fn System.opening(self) -> Scene {
  Scene {
    controllers: @controllers,
    state: State { world: @start },
    max_value_size: @max_value_size,
  }
}

// Returns the point where a run of the script ends.
spec fn System.ending(self, script: [Step]) -> Scene? {
  (try @opening().after_script(script, @max_rounds)).after_settling(@max_rounds)
}

// Returns the report of a trial that has taken these steps, however they were chosen.
internal spec fn System.report_of(self, script: [Step]) -> Report? {
  concluded(try @begin().after(script), script, @goals)
}

// To a proof, this is none if a controller would panic.
fn concluded(trial: Trial, script: [Step], goals: [Goal]) -> Report? {
  report.conclude(trial, script, goals)
}
