// The random search.

part of survey

pub data Search {
  seed: Int = 0,
  runs: Size = 200,  // These come after one run with no disturbances.
  chaos: Chaos = Chaos {},
}

pub fn explore(system: System, search: Search) -> Survey {
  claim result.is_sound(system, search.chaos) and result.sums_up(system, search, search.runs)
  claim result.lists_unused_targets(system, search, search.runs)

  var survey = Survey {}
  undisturbed = report.conclude(system.begin(), [], system.goals)
  survey.add(undisturbed)
  var unused = unused_at_first(undisturbed, system, search)
  for index in 0..search.runs {
    invariant survey.is_sound(system, search.chaos) and survey.sums_up(system, search, index)
    invariant remain_after(unused, system, search, index)

    run = random_run(system, search, index)
    spec earlier = unused
    unused = unused_in_run(unused, run, system)
    proof the_rest_remain(earlier, unused, system, search, index, run)
    survey.add(run)
  }

  survey.unused_targets = unused.flat_map(target => target.rules)

  prove survey.sums_up(system, search, search.runs)
  proof the_rest_make_the_list(survey, unused, system, search)
  spec unshrunk = survey
  survey.shrink_slowest_repair(system, search.chaos)
  survey.shrink_findings(system, search.chaos)
  prove survey.builds_on(unshrunk)
  prove every run: Report {
    if unshrunk.covers(run) { survey.covers(run) }
  } by {
    still_covers(unshrunk, survey, run)
  }

  survey
}

pub fn random_run(system: System, search: Search, index: Size) -> Report {
  claim is_fair_run(system, search.chaos, result)

  var rng = random.stream(search.seed, index), trial = system.begin()
  script = search.chaos.disturb(edit trial, edit rng)
  report.conclude(trial, script, system.goals)
}

// The rest is for claims.

// It counts and covers the undisturbed run, and that many of the search's random ones.
pub spec fn Survey.sums_up(self, system: System, search: Search, count: Size) -> Bool {
  undisturbed = system.report_of([]) else return false
  @runs == count + 1
    and @repaired_runs
      == repair_count(undisturbed)
        + range_list(0, count).sum(index => repair_count(drawn(system, search, index)))
    and @covers(undisturbed)
    and every index in 0..count { drawn(system, search, index) is some(run) and @covers(run) }
}

// To a proof, this is none if a controller would panic.
fn drawn(system: System, search: Search, index: Size) -> Report? {
  random_run(system, search, index)
}
