// Finds the targets that never offer a random search anything to damage.

part of survey

// Returns the targets that the undisturbed run doesn't use. It leaves out the controllers that have
// no rules, which would have every script played again.
fn unused_at_first(undisturbed: Report, system: System, search: Search) -> List<Target> {
  claim if system.report_of([]) == undisturbed { remain_after(result, system, search, 0) }

  judged = targets_of(search.chaos.targets, system.controllers)
    .filter(target => not target.rules.is_empty())
  prove every rules: List<Rule> {
    has_target(judged, rules) == is_judged(rules, system, search.chaos)
  }

  prove if system.report_of([]) == undisturbed {
    every rule: Rule {
      is_used(rule, system, search, 0) == is_used_in_run(rule, undisturbed, system)
    }
  }

  unused_in_run(judged, undisturbed, system)
}

// Returns the targets that aren't used at the run's start, after any of its steps, or at its end.
// A report only has the last of those worlds, so the script is played again for the others.
fn unused_in_run(targets: [Target], run: Report, system: System) -> List<Target> {
  claim are_left_by(result, targets, run, system)

  var unused = unused_in_world(targets, run.world)
  if unused.is_empty() { return unused }

  var trial = system.begin()
  prove every rule: Rule {
    is_used_along(rule, run.script[..0], system) == is_used_in_world(rule, trial.state.world)
  }

  unused = unused_in_world(unused, trial.state.world)
  for at, step in run.script {
    invariant identical(system.begin().after(run.script[..at]), trial)
    invariant every rules: List<Rule> {
      has_target(unused, rules)
        == (has_target(targets, rules) and every rule in rules {
          not is_used_in_world(rule, run.world)
            and not is_used_along(rule, run.script[..at], system)
        })
    }

    trial.perform(step) catch _ { panic("a script that has run once runs again") }
    prove every rule: Rule {
      is_used_along(rule, run.script[..at + 1], system)
        == (is_used_along(rule, run.script[..at], system)
          or is_used_in_world(rule, trial.state.world))
    }

    unused = unused_in_world(unused, trial.state.world)
  }

  unused
}

fn unused_in_world(targets: [Target], world: World) -> List<Target> {
  claim every rules: List<Rule> {
    has_target(result, rules)
      == (has_target(targets, rules) and every rule in rules { not is_used_in_world(rule, world) })
  }

  targets.filter(target => not target.rules.any(rule => offers_damage(rule, world)))
}

// The rest is for claims.

// It lists just those of the caller's targets that aren't used or, if none were given, just the
// rules of each controller that has no used one.
pub spec fn Survey.lists_unused_targets(self, system: System, search: Search, count: Size) -> Bool {
  every rule: Rule {
    @unused_targets.has(rule)
      == if search.chaos.targets is some(targets) {
        targets.has(rule) and not is_used(rule, system, search, count)
      } else {
        any controller in system.controllers {
          controller.owns.has(rule)
            and every other in controller.owns { not is_used(other, system, search, count) }
        }
      }
  }
}

// The rule is used in the undisturbed run, or in that many of the search's random ones.
pub spec fn is_used(rule: Rule, system: System, search: Search, count: Size) -> Bool {
  opaque

  (system.report_of([]) is some(undisturbed) and is_used_in_run(rule, undisturbed, system))
    or any index in 0..count {
      drawn(system, search, index) is some(run) and is_used_in_run(rule, run, system)
    }
}

spec fn is_used_in_run(rule: Rule, run: Report, system: System) -> Bool {
  opaque

  is_used_in_world(rule, run.world) or is_used_along(rule, run.script, system)
}

// It is used in the starting world, or after one of these steps.
spec fn is_used_along(rule: Rule, script: [Step], system: System) -> Bool {
  (system.begin().after(script) is some(trial) and is_used_in_world(rule, trial.state.world))
    or (script.size > 0 and is_used_along(rule, script[..script.size - 1], system))
}

spec fn is_judged(rules: [Rule], system: System, options: Chaos) -> Bool {
  rules.size > 0 and makes_a_target(rules, options.targets, system.controllers)
}

// These are just the earlier targets that have no rule which is used in the run.
spec fn are_left_by(targets: [Target], earlier: [Target], run: Report, system: System) -> Bool {
  opaque

  every rules: List<Rule> {
    has_target(targets, rules)
      == (has_target(earlier, rules)
        and every rule in rules { not is_used_in_run(rule, run, system) })
  }
}

// These are just the targets that have no used rule after that many random runs.
spec fn remain_after(targets: [Target], system: System, search: Search, count: Size) -> Bool {
  opaque

  every rules: List<Rule> {
    has_target(targets, rules)
      == (is_judged(rules, system, search.chaos)
        and every rule in rules { not is_used(rule, system, search, count) })
  }
}

proof fn one_more_run(system: System, search: Search, index: Size, run: Report) {
  require index < search.runs, identical(drawn(system, search, index), some(run))
  claim every rule: Rule {
    is_used(rule, system, search, index + 1)
      == (is_used(rule, system, search, index) or is_used_in_run(rule, run, system))
  }
}

proof fn the_rest_remain(
  earlier: [Target],
  later: [Target],
  system: System,
  search: Search,
  index: Size,
  run: Report,
) {
  require index < search.runs, identical(drawn(system, search, index), some(run))
  require remain_after(earlier, system, search, index), are_left_by(later, earlier, run, system)
  claim remain_after(later, system, search, index + 1)

  one_more_run(system, search, index, run)
}

proof fn the_rest_make_the_list(survey: Survey, unused: [Target], system: System, search: Search) {
  require survey.unused_targets == unused.flat_map(target => target.rules)
  require remain_after(unused, system, search, search.runs)
  claim survey.lists_unused_targets(system, search, search.runs)

  prove every target in unused { has_target(unused, target.rules) }

  if search.chaos.targets is some(given) {
    prove every rule in given {
      is_used(rule, system, search, search.runs) or survey.unused_targets.has(rule)
    } by {
      spec alone: List<Rule> = [rule]
      prove is_judged(alone, system, search.chaos)
    }
  }
}
