// What came of one run.

import ./audit { Churn, IdleWrites, Trespass }
import ./goals { Goal, Shortfall }
import ./meaning { Scene }
import ./rounds { Controller, Event, State, are_distinct, has_changes, is_at_rest }
import ./script { Step }
import ./settling
import ./size_limit
import ./trial { Crash, Trial, lists_crashes }
import ./wording
import ./world { World }
import ./writes { Place }

pub type Outcome =
  // `rounds` runs from when disturbances stopped to the last change. `unmet` is what is still
  // wrong, by the system's goals.
  | settled(rounds: Int, unmet: List<Shortfall>)
  // The last `period` rounds of the log repeat for ever, and `churn` is what changes in them.
  | endless(period: Size, churn: List<Churn>)
  // The limit on rounds was reached. These are the places, and the controllers' memories, that
  // changed in the second half of those rounds. Or else the limit on a value's size was passed, and
  // they are those that changed in that round.
  | undecided(churn: List<Churn>, restless: List<Text>)

pub data Report {
  script: List<Step>,
  outcome: Outcome,
  trespasses: List<Trespass>,
  idle_writes: List<IdleWrites>,
  world: World,                         // As the run left it.
  log: List<List<Event>>,               // The writes of each round.
  crashes: List<Crash> = [],            // In the order that they happened.
  passed_max_value_size: Bool = false,  // In the last round of the log, which ended the run.
}

Report is Shown {
  fn text(self) -> Text { wording.report_text(self) }
}

// Lets a trial that has followed its script settle, and reports on all of it.
pub fn conclude(take trial: Trial, script: [Step], goals: [Goal]) -> Report {
  claim audit.reports_trespasses(result.trespasses, result.log)
  claim audit.accuses_fairly(result.trespasses, result.log)
  claim result.script == script
  claim if result.outcome is :settled(_, unmet) {
    unmet.is_empty() == every goal in goals { goal.is_met_in(result.world) }
  }

  claim if result.passed_max_value_size { result.outcome is :undecided(_, _) }
  claim size_limit.ends_at_oversized_write(
    result.log,
    old trial.max_value_size,
    result.passed_max_value_size,
  )
  claim is_judged_after_its_crashes(result)
  claim names_its_churn(result, old trial.max_rounds)
  claim if result.outcome is :endless(_, churn) { churn.size > 0 }
  claim every scene: Scene {
    if (old trial).is_at(scene) and are_distinct(scene.controllers) {
      scene.after_settling(old trial.max_rounds) is some(end)
        and identical(end.controllers, scene.controllers)
        and result.log == end.log
        and result.world == end.state.world
        and lists_crashes(result.crashes, end)
        and result.passed_max_value_size == end.is_oversized
        and (end.is_oversized or every name: Text { end.due_crash(name) is none })
        and is_earned(result.outcome, end)
        and counts_idle_writes(result, end)
    }
  }

  var ended = take trial
  verdict = ended.settle()

  proof if verdict is :settled(period) | :endless(period) {
    if settling.repeats(ended.controllers, ended.state, ended.log, period) {
      spec cycle = ended.log[ended.log.size - period..]
      settling.a_repeat_goes_on(ended.controllers, ended.state, cycle)
      if verdict is :settled(_) and are_distinct(ended.controllers) {
        settling.a_quiet_repeat_is_rest(ended.controllers, ended.state, cycle)
      }
    } else if are_distinct(ended.controllers) {
      settling.a_standstill_is_rest(ended.controllers, ended.state, ended.log, period)
    }
  }

  prove every end: Scene {
    if ended.is_at(end) and verdict is :settled(period) {
      is_final(end, period) and settling.stays_at_rest(end.controllers, end.state)
    }
  }

  prove every end: Scene {
    if ended.is_at(end) and verdict is :endless(period) { has_come_round(end, period) }
  }

  log = ended.log
  world = ended.state.world
  outcome: Outcome = match verdict {
    :settled(_) => {
      last_change = log[ended.disturbed_rounds..].find_last_where(has_changes)
      rounds = if last_change is some(index) { index + 1 } else { 0 }
      :settled(rounds, goals.flat_map(goal => goal.shortfalls(world)))
    }
    :endless(period) => :endless(period, audit.churn(log.last_items(period)))
    :undecided(restless) => {
      :undecided(audit.churn(log.last_items(settling.recent_rounds(ended.max_rounds))), restless)
    }
    :oversized(restless) => :undecided(audit.churn(log.last_items(1)), restless)
  }

  repeating = if verdict is :settled(period) | :endless(period) { period } else { 0 }
  Report {
    script,
    outcome,
    trespasses: audit.trespasses(log),
    idle_writes: audit.idle_writes(log, repeating),
    world,
    log,
    crashes: ended.crashes,
    passed_max_value_size: verdict is :oversized(_),
  }
}

pub type Problem =
  // These controllers undo each other's changes to some place for ever.
  | fight(controllers: List<Text>)
  // It changes some place back and forth for ever, and there is no fight that could be driving it.
  | endless_rewrite(controller: Text)
  | endless_idle_write(controller: Text)
  | trespass(controller: Text)
  | unmet_goal
  | undecided

Problem is Shown {
  fn text(self) -> Text { wording.problem_text(self) }
}

// Lists each problem once. Idle writes that come to an end aren't one, since an outdated view
// draws them from the best of controllers.
pub fn Report.problems(self) -> List<Problem> {
  claim every problem: Problem { result.has(problem) == @shows(problem) }

  // Nobody is said to undo its own work when a fight may be what drives it.
  claim if @has_endless_fight() {
    every problem in result { problem is not :endless_rewrite(_) }
  }

  // That never leaves a run that didn't settle without a problem.
  claim if @outcome is :undecided(_, _) or (@outcome is :endless(_, churn) and churn.size > 0) {
    result.size > 0
  }

  var found = Set<Problem>()
  match @outcome {
    :settled(_, unmet) => if not unmet.is_empty() { found.add(:unmet_goal) }
    :endless(_, churn) => {
      // A run can't show why a controller wrote, so beside a fight it may only be following that.
      has_fight = churn.any(place => place.is_fought_over())
      for at, place in churn {
        invariant every problem in found { @shows(problem) }
        invariant every done in churn[..at] {
          if audit.has_rivals(done) or not has_fight { found.size > 0 }
        }

        invariant every done in churn[..at] {
          every roll: List<Text> {
            if audit.is_roll_of(roll, done) {
              if roll.size == 1 {
                has_fight or found.has(:endless_rewrite(roll[0]))
              } else {
                found.has(:fight(roll))
              }
            }
          }
        }

        names = place.controllers()
        prove every roll: List<Text> {
          if audit.is_roll_of(roll, place) { roll == names }
        } by {
          audit.one_roll(roll, names, place)
        }

        match names {
          [only] => if not has_fight { found.add(:endless_rewrite(only)) }
          else => found.add(:fight(names))
        }
      }
    }
    :undecided(_, _) => found.add(:undecided)
  }

  prove every names: List<Text> {
    if @shows(:fight(names)) { found.has(:fight(names)) }
  }

  prove every name: Text {
    if @shows(:endless_rewrite(name)) { found.has(:endless_rewrite(name)) }
  }

  prove if @outcome is :endless(_, churn) and churn.size > 0 { found.size > 0 }

  spec earlier = found
  for at, trespass in @trespasses {
    invariant every problem in found { @shows(problem) }
    invariant every problem in earlier { found.has(problem) }
    invariant every done in @trespasses[..at] { found.has(:trespass(done.controller)) }

    found.add(:trespass(trespass.controller))
  }

  spec so_far = found
  for at, idle in @idle_writes {
    invariant every problem in found { @shows(problem) }
    invariant every problem in so_far { found.has(problem) }
    invariant every done in @idle_writes[..at] {
      if done.is_endless { found.has(:endless_idle_write(done.controller)) }
    }

    if idle.is_endless { found.add(:endless_idle_write(idle.controller)) }
  }

  prove every problem: Problem {
    if @shows(problem) { found.has(problem) }
  } by {
    cases problem
  }

  found.keys()
}

// Lists the controller and the place of each write outside ownership, in order.
internal fn Report.trespassed_places(self) -> List<(Text, Place)> {
  claim every key: (Text, Place) { result.has(key) == @trespasses_on(key) }

  @trespasses.flat_map(trespass => trespass.places.map(place => (trespass.controller, place)))
}

// The rest is for claims.

pub spec fn Report.trespasses_on(self, key: (Text, Place)) -> Bool {
  any trespass in @trespasses { trespass.controller == key.0 and trespass.places.has(key.1) }
}

pub spec fn Report.shows(self, problem: Problem) -> Bool {
  match problem {
    :fight(names) => names.size != 1 and @has_endless_churn_by(names)
    :endless_rewrite(name) => @has_endless_churn_by([name]) and not @has_endless_fight()
    :endless_idle_write(name) =>
      @idle_writes.any(idle => idle.controller == name and idle.is_endless)
    :trespass(name) => @trespasses.any(found => found.controller == name)
    :unmet_goal => @outcome is :settled(_, unmet) and unmet.size > 0
    :undecided => @outcome is :undecided(_, _)
  }
}

spec fn Report.has_endless_churn_by(self, names: [Text]) -> Bool {
  @outcome is :endless(_, churn) and any found in churn { audit.is_roll_of(names, found) }
}

spec fn Report.has_endless_fight(self) -> Bool {
  @outcome is :endless(_, churn) and audit.has_fight(churn)
}

// A run that didn't settle names what changed in its loop, in its oversized round, or else in the
// second half of its settling.
pub spec fn names_its_churn(report: Report, max_rounds: Int) -> Bool {
  (count, churn) = match report.outcome {
    :settled(_, _) => return true
    :endless(period, found) => (Int(period), found)
    :undecided(found, _) if report.passed_max_value_size => (1, found)
    :undecided(found, _) => (max_rounds - max_rounds / 2, found)
  }

  0 <= count <= report.log.size
    and audit.reports_churn(churn, report.log[report.log.size - count..])
}

// Each crash came before the rounds of repair and a quiet one, or before those that repeat.
pub spec fn is_judged_after_its_crashes(report: Report) -> Bool {
  every crash in report.crashes {
    match report.outcome {
      :settled(rounds, _) => crash.round + rounds < report.log.size
      :endless(period, _) => crash.round + period <= report.log.size
      :undecided(_, _) => true
    }
  }
}

// The outcome is true of a run that ended at this point.
pub spec fn is_earned(outcome: Outcome, end: Scene) -> Bool {
  opaque

  match outcome {
    :settled(rounds, _) => settling.stays_at_rest(end.controllers, end.state)
      and took_to_repair(end, rounds)
      and any period: Size {
        is_final(end, period) and is_quiet(end.log[end.log.size - period..])
      }
    :endless(period, _) =>
      has_come_round(end, period) and not is_quiet(end.log[end.log.size - period..])
    :undecided(_, _) => not end.is_decided
  }
}

// Idle writes are only called endless if they are in a loop that the run has really gone round, or
// in a standstill.
pub spec fn counts_idle_writes(report: Report, end: Scene) -> Bool {
  opaque

  if report.outcome is :undecided(_, _) {
    return audit.reports_idle_writes(report.idle_writes, end.log, 0)
  }

  any period: Size {
    is_final(end, period) and audit.reports_idle_writes(report.idle_writes, end.log, period)
  }
}

// No later turn can differ from those of the last rounds.
pub spec fn is_final(end: Scene, period: Int) -> Bool {
  has_come_round(end, period) or has_stood_still(end, period)
}

// The last rounds, which all came after disturbances stopped, lead from the final world and
// memories back to the same ones, and would go on doing so for ever.
pub spec fn has_come_round(end: Scene, period: Int) -> Bool {
  0 <= end.calm_from <= end.log.size - period
    and settling.repeats(end.controllers, end.state, end.log, period)
    and settling.goes_round(end.controllers, end.state, end.log[end.log.size - period..])
    and every controller in end.controllers { controller.interval <= period }
}

// The last rounds, which all came after disturbances stopped, gave everyone a turn in the final
// world with its final memory, and that turn changes neither.
pub spec fn has_stood_still(end: Scene, period: Int) -> Bool {
  0 <= end.calm_from <= end.log.size - period
    and settling.stands_still(end.controllers, end.state, end.log, period)
    and every controller in end.controllers {
      controller.interval <= period and is_at_rest(controller, end.state)
    }
}

// The last change was this many rounds after disturbances stopped. With 0, there was none.
pub spec fn took_to_repair(end: Scene, rounds: Int) -> Bool {
  repaired = end.calm_from + rounds
  0 <= end.calm_from <= repaired <= end.log.size
    and (rounds == 0 or any event in end.log[repaired - 1] { event.changes.size > 0 })
    and is_quiet(end.log[repaired..])
}

pub spec fn is_quiet(log: [List<Event>]) -> Bool {
  every events in log {
    every event in events { event.changes.size == 0 }
  }
}
