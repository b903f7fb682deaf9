// What came of one run.

import ./audit { Churn, IdleWrites, Trespass }
import ./goals { Goal, Shortfall }
import ./rounds { Controller, Event, State, are_distinct, has_changes, is_content }
import ./script { Step }
import ./settling
import ./trial { Trial }
import ./wording
import ./world { World }

pub type Outcome =
  // `rounds` runs from when disturbances stopped to the last change. `unmet` is what is still
  // wrong, by the system's goals.
  | settled(rounds: Int, unmet: List<Shortfall>)
  // The last `period` rounds of the log repeat for ever, and `churn` is what changes in them.
  | endless(period: Size, churn: List<Churn>)
  // The limit on rounds was reached. These are the places, and the controllers' memories, that
  // changed in the second half of those rounds.
  | undecided(churn: List<Churn>, restless: List<Text>)

pub data Report {
  script: List<Step>,
  outcome: Outcome,
  trespasses: List<Trespass>,
  idle_writes: List<IdleWrites>,
  world: World,            // As the run left it.
  log: List<List<Event>>,  // The writes of each round.
}

Report is Shown {
  fn text(self) -> Text { wording.report_text(self) }
}

// Lets a trial that has followed its script settle, and reports on all of it.
pub fn conclude(take trial: Trial, script: [Step], goals: [Goal]) -> Report {
  claim audit.reports_trespasses(result.trespasses, result.log)
  claim if result.outcome is :settled(_, _) and are_distinct(old trial.controllers) {
    is_at_rest(old trial.controllers, result.world)
  }

  claim if result.outcome is :settled(_, _) {
    any state: State {
      state.world == result.world and any period: Size {
        settling.is_justified(:settled(period), old trial.controllers, state, result.log)
      }
    }
  }

  claim if result.outcome is :endless(period, _) {
    any state: State {
      state.world == result.world
        and settling.is_justified(:endless(period), old trial.controllers, state, result.log)
    }
  }

  var ended = take trial
  verdict = ended.settle()

  // The first round of a quiet loop showed the final world to every controller.
  proof if verdict is :settled(period) and are_distinct(ended.controllers) {
    spec cycle = ended.log[ended.log.size - period..]
    settling.a_repeat_goes_on(ended.controllers, ended.state, cycle)
    settling.a_quiet_repeat_is_rest(ended.controllers, ended.state, cycle)
    prove settling.state_after(ended.controllers, ended.state, 0) == ended.state
  }

  log = ended.log
  world = ended.state.world
  outcome: Outcome = match verdict {
    :settled(_) => {
      last_change = log[ended.disturbed_rounds..].find_last_where(has_changes)
      rounds = if last_change is some(index) { index + 1 } else { 0 }
      :settled(rounds, goals.flat_map(goal => goal.shortfalls(world)))
    }
    :endless(period) => :endless(period, audit.churn(log.last_items(period)))
    :undecided(restless) => {
      :undecided(audit.churn(log.last_items(settling.recent_rounds(ended.max_rounds))), restless)
    }
  }

  repeating = if verdict is :settled(period) | :endless(period) { period } else { 0 }
  Report {
    script,
    outcome,
    trespasses: audit.trespasses(log),
    idle_writes: audit.idle_writes(log, repeating),
    world,
    log,
  }
}

pub type Problem =
  // These controllers undo each other's changes to some place for ever.
  | fight(controllers: List<Text>)
  // It changes some place back and forth for ever, and nobody else changes that place.
  | endless_rewrite(controller: Text)
  | endless_idle_write(controller: Text)
  | trespass(controller: Text)
  | unmet_goal
  | undecided

Problem is Shown {
  fn text(self) -> Text { wording.problem_text(self) }
}

// Lists each problem once. Idle writes that come to an end aren't one, since an outdated view
// draws them from the best of controllers.
pub fn Report.problems(self) -> List<Problem> {
  var found = Set<Problem>()
  match @outcome {
    :settled(_, unmet) => if not unmet.is_empty() { found.add(:unmet_goal) }
    :endless(_, churn) => for place in churn {
      names = place.controllers()
      found.add(if names is [only] { :endless_rewrite(only) } else { :fight(names) })
    }
    :undecided(_, _) => found.add(:undecided)
  }

  for trespass in @trespasses { found.add(:trespass(trespass.controller)) }
  for idle in @idle_writes {
    if idle.is_endless { found.add(:endless_idle_write(idle.controller)) }
  }

  found.keys()
}

// With some memory, which a report leaves out, no controller has anything to change in this world.
pub spec fn is_at_rest(controllers: [Controller], world: World) -> Bool {
  any state: State {
    state.world == world and every controller in controllers { is_content(controller, state) }
  }
}
