// The sweep, which crashes a controller after each write of a run in turn.

part of survey

pub fn sweep(system: System, script: [Step]) -> Survey fails ScriptError {
  claim succeeds == (system.report_of(script) is not none)
  claim if succeeds {
    result.sweeps(system, script) and result.is_backed_by(system)
  }

  first = system.run(script)
  played = rounds_played(system, script)
  var survey = Survey {}
  survey.add(first)
  later = first.log[played..]
  for waited, events in later {
    invariant survey.is_backed_by(system) and survey.covers(first) and survey.unused_targets == []
    invariant survey.runs == 1 + later[..waited].sum(round => round.size)
    invariant survey.covers_crashes(system, script, later[..waited])

    for at in 0..events.size {
      invariant survey.is_backed_by(system) and survey.covers(first) and survey.unused_targets == []
      invariant survey.runs == 1 + later[..waited].sum(round => round.size) + at
      invariant survey.covers_crashes(system, script, later[..waited])
      invariant every done in 0..at {
        swept(system, script, waited, events, done) is some(run) and survey.covers(run)
      }

      survey.add(crashed_run(system, script, waited, events, at))
    }
  }

  survey.had_no_write_to_crash_after = later.all(events => events.is_empty())
  survey
}

// Returns how many rounds have been played when the script's last step is done.
fn rounds_played(system: System, script: [Step]) -> Size fails ScriptError {
  claim if succeeds {
    system.begin().after(script) is some(trial) and result == trial.log.size
  } else {
    system.begin().after(script) is none
  }

  var trial = system.begin()
  for at, step in script {
    invariant identical(system.begin().after(script[..at]), trial)

    proof a_refusal_is_final(system.begin(), script, at + 1)
    trial.perform(step)
  }

  trial.log.size
}

// Follows the script, waits for the round that has these events, and crashes the writer of one of
// them straight after it.
fn crashed_run(system: System, script: [Step], waited: Size, events: [Event], at: Size) -> Report {
  require at < events.size
  claim replays(system, result)
  claim result.script is [.., :crash(name, writes)]
    and name == events[at].controller
    and writes == 1 + events[..at].count(event => event.controller == name)
  claim result.script[..result.script.size - 1]
    == if waited > 0 { script + [:play(waited)] } else { script }

  writer = events[at].controller
  crash = Step.crash(writer, events[..at + 1].count(event => event.controller == writer))
  added: List<Step> = if waited == 0 { [crash] } else { [:play(waited), crash] }
  system.run(script + added) catch _ { panic("a controller that has written can be crashed") }
}

// The rest is for claims.

// It counts and covers the script's own run, and one for each write after the script's last step.
pub spec fn Survey.sweeps(self, system: System, script: [Step]) -> Bool {
  first = system.report_of(script) else return false
  played = system.begin().after(script)?.log.size else return false
  if played > first.log.size { return false }
  later = first.log[played..]
  @runs == 1 + later.sum(round => round.size)
    and @covers(first)
    and @covers_crashes(system, script, later)
    and @had_no_write_to_crash_after == (every events in later { events.size == 0 })
    and @unused_targets.size == 0
}

// It covers a crash after each write of these rounds, which come straight after the script.
spec fn Survey.covers_crashes(self, system: System, script: [Step], later: [List<Event>]) -> Bool {
  every waited, events in later {
    every at in 0..events.size {
      swept(system, script, waited, events, at) is some(run) and @covers(run)
    }
  }
}

// To a proof, this is none if a controller would panic.
fn swept(system: System, script: [Step], waited: Int, events: [Event], at: Int) -> Report? {
  if at < 0 or at >= events.size { return none }
  crashed_run(system, script, try Size.of(waited), events, at)
}
