// Makes up disturbances, to suit the world as a trial finds it.

import random { Rng }
import ./rules { Rule }
import ./script { Step }
import ./targets { Targets, is_covered, may_alter, target_rules }
import ./trial { Trial }
import ./world { Value, World }

pub type Positive = Int where it >= 1

pub data Chaos {
  max_disturbances: Positive = 6,     // In one run.
  max_outdated_rounds: Positive = 3,  // For how long a controller may be shown one view.
  // What may be removed or altered. By default that's what the controllers own, since nobody could
  // be expected to repair the rest.
  targets: List<Rule>? = none,
  crashes: Bool = true,  // Whether controllers are crashed too, whatever the targets are.
}

// Takes a trial through a random script, and returns that script.
internal fn Chaos.disturb(self, edit trial: Trial, edit rng: Rng) -> List<Step> {
  claim identical((old trial).after(result), trial)
  claim @permits(result, old trial)

  targets = Targets(@targets, trial.controllers)
  var steps = List<Step>()
  for _ in 0..rng.between(1, @max_disturbances) {
    invariant identical((old trial).after(steps), trial)
    invariant @is_fair_script(steps, old trial, targets.rules())

    if pause(is_first: steps.is_empty(), rng: edit rng) is some(step) {
      perform(edit trial, step, edit steps)
    }

    if trial.is_oversized() { break }
    if @disturbance(trial, targets, edit rng) is some(step) {
      perform(edit trial, step, edit steps)
    }
  }

  steps
}

// Takes a trial through a given script, and returns the steps that it took before it became
// oversized, if it did. Returns none at a step that couldn't have been drawn.
internal fn Chaos.follow(self, edit trial: Trial, script: [Step]) -> List<Step>? {
  claim if result is some(taken) {
    identical((old trial).after(taken), trial) and @permits(taken, old trial)
  }

  targets = Targets(@targets, trial.controllers)
  for at, step in script {
    invariant identical((old trial).after(script[..at]), trial)

    if trial.is_oversized() { return script[..at] }
    if not @could_draw(step, trial, targets) { return none }
    trial.perform(step) catch _ { panic("a shrunk script names the same controllers") }
  }

  script
}

fn perform(edit trial: Trial, step: Step, edit steps: List<Step>) {
  trial.perform(step) catch _ { panic("a random step is chosen from what exists") }
  steps.push(step)
}

// Half of all runs start from a settled world. After that, most disturbances overlap a repair.
fn pause(is_first: Bool, edit rng: Rng) -> Step? {
  if rng.chance(if is_first { 0.5 } else { 0.1 }) { return :settle }
  if rng.chance(0.5) { :play(rng.between(1, 3)) } else { none }
}

// Changing the odds, or the order of the rows, changes every seed's scripts.
table Kind   | odds: Size {
  removal    | 3
  alteration | 3
  outdating  | 3
  reordering | 1
  crash      | 3
}

// Each kind is there as many times as its odds.
const deck: List<Kind> = Kind.all.flat_map(kind => List.filled(kind.odds, kind))
const deck_without_crashes: List<Kind> = deck.filter(kind => kind is not :crash)

// Returns none if the kind that it draws has nothing to disturb.
fn Chaos.disturbance(self, trial: Trial, targets: Targets, edit rng: Rng) -> Step? {
  claim if result is some(step) { @is_fair(step, trial, targets.rules()) }

  world = trial.state.world
  names = trial.controllers.map(controller => controller.name)
  match try rng.choice(if @crashes { deck } else { deck_without_crashes }) {
    :removal => :remove(try targets.pick_object(world, edit rng))
    :alteration => {
      (id, field) = try targets.pick_field(world, edit rng)
      if rng.chance(0.25) { return :erase(id, field) }
      :alter(id, field, altered(try world.field(id, field), edit rng))
    }
    :outdating => {
      // Outdating a view again would keep the older one, and take its age past the limit.
      name = try rng.choice(names.filter(other => not trial.is_outdated(other)))
      :outdate(name, rng.between(1, @max_outdated_rounds))
    }
    :reordering => :move_first(try rng.choice(names))
    :crash => {
      controller = try rng.choice(trial.controllers)
      :crash(controller.name, rng.between(0, trial.writes_due(controller)))
    }
  }
}

fn Chaos.could_draw(self, step: Step, trial: Trial, targets: Targets) -> Bool {
  claim if result { @is_fair(step, trial, targets.rules()) }

  world = trial.state.world
  match step {
    :remove(id) => targets.offer_object(world, id)
    :alter(id, field, _) | :erase(id, field) => targets.offer_field(world, id, field)
    :outdate(name, rounds) => not trial.is_outdated(name) and rounds <= @max_outdated_rounds
    :crash(_, _) => @crashes
    :play(_) | :settle | :move_first(_) => true
  }
}

// Returns a different value of the same kind.
fn altered(value: Value, edit rng: Rng) -> Value {
  match value {
    :text(text) => :text(if text.is_empty() or rng.chance(0.75) { "{text}~" } else { "" })
    :int(number) => {
      nearby = [number.checked_add(1), number.checked_sub(1), some(0)].filter_map(other => other)
      :int(rng.choice(nearby.filter(other => other != number)) else panic("an Int has a neighbor"))
    }
    :flag(flag) => :flag(not flag)
    :list(items) => {
      if items.is_empty() { return :list([:text("~")]) }
      var changed = copy items
      at = rng.below(items.size)
      if rng.chance(0.5) { _ = changed.remove(at) } else { changed.push(items[at]) }
      :list(changed)
    }
  }
}

// The rest is for claims.

// From this start, the script does nothing that these options rule out.
internal spec fn Chaos.permits(self, script: [Step], start: Trial) -> Bool {
  @is_fair_script(script, start, target_rules(@targets, start.controllers))
}

// Each step is fair in the world that the earlier ones leave.
spec fn Chaos.is_fair_script(self, script: [Step], start: Trial, rules: [Rule]) -> Bool {
  step = script.last() else return true
  earlier = script[..script.size - 1]
  @is_fair_script(earlier, start, rules)
    and start.after(earlier) is some(trial)
    and @is_fair(step, trial, rules)
}

spec fn Chaos.is_fair(self, step: Step, trial: Trial, rules: [Rule]) -> Bool {
  world = trial.state.world
  match step {
    :remove(id) => is_covered(rules, world, id, none)
    :alter(id, field, _) | :erase(id, field) => may_alter(rules, world, id, field)
    :outdate(name, rounds) => trial.sees_current_world(name) and rounds <= @max_outdated_rounds
    :crash(_, _) => @crashes
    :play(_) | :settle | :move_first(_) => true
  }
}
