// Finds the targets that never offer a random search anything to damage.

part of survey

// Each given target is judged by itself. A controller's rules are judged together, since it may own
// some things that never appear.
fn judged_groups(system: System, options: Chaos) -> List<List<Rule>> {
  claim every group: List<Rule> { result.has(group) == is_judged(group, system, options) }

  if options.targets is some(given) { return given.map(rule => List.filled(1, rule)) }
  system.controllers.map(controller => controller.owns).filter(owns => not owns.is_empty())
}

// Returns the groups in which no rule offers damage at the run's start, after any of its steps, or
// at its end. A report only has the last of those worlds, so the script is played again for the
// others.
fn unused_in(run: Report, groups: [List<Rule>], system: System) -> List<List<Rule>> {
  claim every group: List<Rule> {
    result.has(group)
      == (groups.has(group) and every rule in group { not is_used_in(run, rule, system) })
  }

  var unused = groups.filter(group => has_no_aim(group, run.world))
  if unused.is_empty() { return unused }

  var trial = system.begin()
  prove every rule: Rule {
    is_used_along(run.script[..0], rule, system) == chaos.offers_damage(rule, trial.state.world)
  }

  unused.retain(group => has_no_aim(group, trial.state.world))
  for at, step in run.script {
    invariant identical(system.begin().after(run.script[..at]), trial)
    invariant every group: List<Rule> {
      unused.has(group)
        == (groups.has(group)
          and offer_nothing(group, run.world)
          and are_unused_along(run.script[..at], group, system))
    }

    trial.perform(step) catch _ { panic("a script that has run once runs again") }
    prove every group: List<Rule> {
      are_unused_along(run.script[..at + 1], group, system)
        == (are_unused_along(run.script[..at], group, system)
          and offer_nothing(group, trial.state.world))
    }

    unused.retain(group => has_no_aim(group, trial.state.world))
  }

  unused
}

fn has_no_aim(group: [Rule], world: World) -> Bool {
  claim result == offer_nothing(group, world)

  not group.any(rule => chaos.has_aim(rule, world))
}

// The rest is for claims.

// The rule offers some damage in the undisturbed run, or in that many of the search's random ones.
pub spec fn is_used(rule: Rule, system: System, search: Search, count: Size) -> Bool {
  opaque

  (system.report_of([]) is some(undisturbed) and is_used_in(undisturbed, rule, system))
    or any index in 0..count {
      drawn(system, search, index) is some(run) and is_used_in(run, rule, system)
    }
}

spec fn is_used_in(run: Report, rule: Rule, system: System) -> Bool {
  opaque

  chaos.offers_damage(rule, run.world) or is_used_along(run.script, rule, system)
}

// It does so in the starting world, or after one of these steps.
spec fn is_used_along(script: [Step], rule: Rule, system: System) -> Bool {
  (system.begin().after(script) is some(trial) and chaos.offers_damage(rule, trial.state.world))
    or (script.size > 0 and is_used_along(script[..script.size - 1], rule, system))
}

spec fn offer_nothing(group: [Rule], world: World) -> Bool {
  every rule in group { not chaos.offers_damage(rule, world) }
}

spec fn are_unused_along(script: [Step], group: [Rule], system: System) -> Bool {
  every rule in group { not is_used_along(script, rule, system) }
}

// It lists just those of the caller's targets that aren't used or, if none were given, just the
// rules of each controller that has no used one.
pub spec fn Survey.lists_unused_targets(self, system: System, search: Search, count: Size) -> Bool {
  every rule: Rule {
    @unused_targets.has(rule)
      == if search.chaos.targets is some(targets) {
        targets.has(rule) and not is_used(rule, system, search, count)
      } else {
        any controller in system.controllers {
          controller.owns.has(rule)
            and every other in controller.owns { not is_used(other, system, search, count) }
        }
      }
  }
}

proof fn one_more_run(system: System, search: Search, index: Size, run: Report) {
  require index < search.runs, identical(drawn(system, search, index), some(run))
  claim every rule: Rule {
    is_used(rule, system, search, index + 1)
      == (is_used(rule, system, search, index) or is_used_in(run, rule, system))
  }
}

proof fn unused_groups_make_the_list(
  survey: Survey,
  unused: [List<Rule>],
  system: System,
  search: Search,
) {
  require survey.unused_targets == unused.flatten()
  require every group: List<Rule> {
    unused.has(group)
      == (is_judged(group, system, search.chaos)
        and every rule in group { not is_used(rule, system, search, search.runs) })
  }

  claim survey.lists_unused_targets(system, search, search.runs)

  prove every rule: Rule {
    survey.unused_targets.has(rule) == any group in unused { group.has(rule) }
  }

  if search.chaos.targets is some(given) {
    prove every rule in given {
      is_used(rule, system, search, search.runs) or survey.unused_targets.has(rule)
    } by {
      spec alone: List<Rule> = [rule]
      prove is_judged(alone, system, search.chaos)
    }
  }
}

spec fn is_judged(group: [Rule], system: System, options: Chaos) -> Bool {
  if options.targets is some(given) { return group.size == 1 and given.has(group[0]) }
  group.size > 0 and any controller in system.controllers { controller.owns == group }
}
