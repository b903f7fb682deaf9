// Makes a random search's scripts as simple as they can be while they still show the same.

part of survey

fn Survey.shrink_slowest_repair(edit self, system: System, options: Chaos) {
  claim @builds_on(old self)
  claim if (old self).is_sound(system, options) { @is_sound(system, options) }

  while @slowest_repair is some(Repair { rounds, script }) {
    simpler = @simplify(system, options, copy script, run => run.outcome == :settled(rounds, []))
      else return
    @slowest_repair = Repair { rounds, script: simpler.script }
  }
}

// Shrinking one finding may turn up others, which are shrunk in their turn.
fn Survey.shrink_findings(edit self, system: System, options: Chaos) {
  claim @builds_on(old self)
  claim if (old self).is_sound(system, options) { @is_sound(system, options) }

  var at = 0
  while at < @findings.size {
    invariant if (old self).is_sound(system, options) { @is_sound(system, options) }

    problem = @findings[at].problem
    script = @findings[at].report.script
    if @simplify(system, options, script, run => run.problems().has(problem)) is some(simpler) {
      @findings[at].report = simpler
    } else {
      at += 1
    }
  }
}

// Returns the report of a slightly simpler script that still shows the same, if there is one. The
// problems and trespasses of every script that it tries are noted.
fn Survey.simplify(
  edit self,
  system: System,
  options: Chaos,
  script: [Step],
  still_shows: fn(Report) -> Bool,
) -> Report? {
  claim if result is some(run) {
    is_fair_run(system, options, run) and still_shows(run) and @has_noted(run)
  }

  claim @builds_on(old self)
  claim if (old self).is_sound(system, options) { @is_sound(system, options) }

  for candidate in simpler_scripts(script) {
    invariant if (old self).is_sound(system, options) { @is_sound(system, options) }

    // Without an earlier step, a later one may miss, or hit something that isn't yet a target.
    var trial = system.begin()
    taken = options.follow(edit trial, candidate) else continue
    run = report.conclude(trial, taken, system.goals)
    @note(run)
    if still_shows(run) { return run }
  }

  none
}

// Each has one step fewer, one round fewer, or a crash that comes sooner.
fn simpler_scripts(script: [Step]) -> List<List<Step>> {
  var scripts = List<List<Step>>()
  for at in 0..script.size { scripts.push(script[..at] + script[at + 1..]) }
  for at, step in script {
    shorter: Step = match step {
      :play(rounds) if rounds > 1 => :play(rounds - 1)
      :outdate(name, rounds) if rounds > 1 => :outdate(name, rounds - 1)
      else => continue
    }

    scripts.push(script[..at] + [shorter] + script[at + 1..])
  }

  // The last that it tries is one write sooner. With only that, a long turn would take a run for
  // each of its writes.
  for at, step in script {
    :crash(name, writes) = step else continue
    var fewer = writes
    while fewer > 0 {
      scripts.push(script[..at] + [:crash(name, writes - fewer)] + script[at + 1..])
      fewer /= 2
    }
  }

  scripts
}
