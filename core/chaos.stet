// Makes up disturbances, to suit the world as a trial finds it.

import random { Rng }
import ./ownership { Rule, is_in_scope, is_selected }
import ./rulebook { Rulebook }
import ./script { Step }
import ./trial { Trial }
import ./world { Value, World }

pub type Positive = Int where it >= 1

pub data Chaos {
  max_disturbances: Positive = 6,     // In one run.
  max_outdated_rounds: Positive = 3,  // For how long a controller may be shown one view.
  // What may be removed or altered. By default that's what the controllers own, since nobody could
  // be expected to repair the rest.
  targets: List<Rule>? = none,
  crashes: Bool = true,  // Whether controllers are crashed too, whatever the targets are.
}

// Takes a trial through a random script, and returns that script.
internal fn Chaos.disturb(self, edit trial: Trial, edit rng: Rng) -> List<Step> {
  claim identical((old trial).after(result), trial)
  claim @permits(result, old trial)

  targets = @targets_in(trial)
  var steps = List<Step>()
  for _ in 0..rng.between(1, @max_disturbances) {
    invariant identical((old trial).after(steps), trial)
    invariant @is_fair_script(steps, old trial, targets.rules)

    if pause(is_first: steps.is_empty(), rng: edit rng) is some(step) {
      perform(edit trial, step, edit steps)
    }

    if @disturbance(trial, targets, edit rng) is some(step) {
      perform(edit trial, step, edit steps)
    }
  }

  steps
}

// Takes a trial through a given script. Returns false at a step that couldn't have been drawn.
internal fn Chaos.follow(self, edit trial: Trial, script: [Step]) -> Bool {
  claim if result {
    identical((old trial).after(script), trial) and @permits(script, old trial)
  }

  targets = @targets_in(trial)
  for at, step in script {
    invariant identical((old trial).after(script[..at]), trial)

    if not @could_draw(step, trial, targets) { return false }
    trial.perform(step) catch _ { panic("a shrunk script names the same controllers") }
  }

  true
}

fn Chaos.targets_in(self, trial: Trial) -> Rulebook {
  Rulebook(@targets else trial.controllers.flat_map(controller => controller.owns))
}

fn perform(edit trial: Trial, step: Step, edit steps: List<Step>) {
  trial.perform(step) catch _ { panic("a random step is chosen from what exists") }
  steps.push(step)
}

// Half of all runs start from a settled world. After that, most disturbances overlap a repair.
fn pause(is_first: Bool, edit rng: Rng) -> Step? {
  if rng.chance(if is_first { 0.5 } else { 0.1 }) { return :settle }
  if rng.chance(0.5) { :play(rng.between(1, 3)) } else { none }
}

// Returns none if the kind that it draws has nothing to aim at.
fn Chaos.disturbance(self, trial: Trial, targets: Rulebook, edit rng: Rng) -> Step? {
  claim if result is some(step) { @is_fair(step, trial, targets.rules) }

  world = trial.state.world
  names = trial.controllers.map(controller => controller.name)
  match rng.below(if @crashes { 13 } else { 10 }) {
    0..=2 => :remove(try rng.choice(removable(world, targets)))
    3..=5 => {
      (id, field) = try rng.choice(alterable(world, targets))
      if rng.chance(0.25) { return :erase(id, field) }
      :alter(id, field, altered(try world.field(id, field), edit rng))
    }
    6..=8 => {
      // Outdating a view again would keep the older one, and take its age past the limit.
      name = try rng.choice(names.filter(other => not trial.is_outdated(other)))
      :outdate(name, rng.between(1, @max_outdated_rounds))
    }
    9 => :move_first(try rng.choice(names))
    else => {
      controller = try rng.choice(trial.controllers)
      :crash(controller.name, rng.between(0, trial.writes_due(controller)))
    }
  }
}

fn Chaos.could_draw(self, step: Step, trial: Trial, targets: Rulebook) -> Bool {
  claim if result { @is_fair(step, trial, targets.rules) }

  world = trial.state.world
  match step {
    :remove(id) => removable(world, targets).has(id)
    :alter(id, field, _) | :erase(id, field) => alterable(world, targets).has((id, field))
    :outdate(name, rounds) => not trial.is_outdated(name) and rounds <= @max_outdated_rounds
    :crash(_, _) => @crashes
    :play(_) | :settle | :move_first(_) => true
  }
}

// Whether the rule would offer anything to remove or alter, if it were the only target.
internal fn has_aim(rule: Rule, world: World) -> Bool {
  claim result == offers_damage(rule, world)

  // A search may ask this after every step, so the objects that can't be selected are skipped.
  prefix = match rule.ids {
    :exactly(text) | :starting_with(text) => text
  }

  alone = Rulebook([rule])
  not removable(world, alone, prefix).is_empty() or not alterable(world, alone, prefix).is_empty()
}

// These two only look at the objects whose ids begin with the prefix.
fn removable(world: World, targets: Rulebook, prefix: Str = "") -> List<Text> {
  claim every id: Text {
    result.has(id)
      == (world.has(id) and id.starts_with(prefix) and is_target(targets.rules, world, id, none))
  }

  world.ids(prefix).filter(id => {
    targets.grants_for(id, world.get(id)).any(grant => grant.includes(none))
  })
}

// Leaves out the labels that ownership rests on, or an object's owner could lose the right to
// repair it.
fn alterable(world: World, targets: Rulebook, prefix: Str = "") -> List<(Text, Text)> {
  claim every pair in result { is_alterable(targets.rules, world, pair.0, pair.1) }
  claim every id: Text, field: Text {
    if id.starts_with(prefix) and is_alterable(targets.rules, world, id, field) {
      result.has((id, field))
    }
  }

  var found = List<(Text, Text)>()
  ids = world.ids(prefix)
  for at, id in ids {
    invariant every done in ids[..at] {
      every name: Text {
        if is_alterable(targets.rules, world, done, name) { found.has((done, name)) }
      }
    }

    fields = world.get(id) else panic("a listed object exists")
    grants = targets.grants_for(id, fields)
    names = fields.names()
    for index, field in names {
      invariant every name in names[..index] {
        if may_alter(targets.rules, world, id, name) { found.has((id, name)) }
      }

      is_label = grants.any(grant => grant.selector.labels.any(label => label.field == field))
      if not is_label and grants.any(grant => grant.includes(field)) { found.push((id, field)) }
    }
  }

  found
}

// Returns a different value of the same kind.
fn altered(value: Value, edit rng: Rng) -> Value {
  match value {
    :text(text) => :text(if text.is_empty() or rng.chance(0.75) { "{text}~" } else { "" })
    :int(number) => {
      nearby = [number.checked_add(1), number.checked_sub(1), some(0)].filter_map(other => other)
      :int(rng.choice(nearby.filter(other => other != number)) else panic("an Int has a neighbor"))
    }
    :flag(flag) => :flag(not flag)
    :list(items) => {
      if items.is_empty() { return :list([:text("~")]) }
      var changed = copy items
      at = rng.below(items.size)
      if rng.chance(0.5) { _ = changed.remove(at) } else { changed.push(items[at]) }
      :list(changed)
    }
  }
}

// The rest is for claims.

// From this start, the script does nothing that these options rule out.
internal spec fn Chaos.permits(self, script: [Step], start: Trial) -> Bool {
  targets = @targets else start.controllers.flat_map(controller => controller.owns)
  @is_fair_script(script, start, targets)
}

// Each step is fair in the world that the earlier ones leave.
spec fn Chaos.is_fair_script(self, script: [Step], start: Trial, targets: [Rule]) -> Bool {
  step = script.last() else return true
  earlier = script[..script.size - 1]
  @is_fair_script(earlier, start, targets)
    and start.after(earlier) is some(trial)
    and @is_fair(step, trial, targets)
}

spec fn Chaos.is_fair(self, step: Step, trial: Trial, targets: [Rule]) -> Bool {
  world = trial.state.world
  match step {
    :remove(id) => is_target(targets, world, id, none)
    :alter(id, field, _) | :erase(id, field) => may_alter(targets, world, id, field)
    :outdate(name, rounds) => trial.sees_current_world(name) and rounds <= @max_outdated_rounds
    :crash(_, _) => @crashes
    :play(_) | :settle | :move_first(_) => true
  }
}

spec fn is_target(targets: [Rule], world: World, id: Str, field: Text?) -> Bool {
  any rule in targets {
    is_selected(rule, id, world.get(id)) and is_in_scope(rule.scope, field)
  }
}

// The field is a target, and no rule selects its object by it.
spec fn may_alter(targets: [Rule], world: World, id: Str, field: Text) -> Bool {
  is_target(targets, world, id, field) and every rule in targets {
    if is_selected(rule, id, world.get(id)) {
      every label in rule.labels { label.field != field }
    }
  }
}

spec fn is_alterable(targets: [Rule], world: World, id: Str, field: Text) -> Bool {
  world.field(id, field) is not none and may_alter(targets, world, id, field)
}

// Taken by itself, the rule offers an object to remove or a field to alter.
pub spec fn offers_damage(rule: Rule, world: World) -> Bool {
  (any id: Text { world.has(id) and is_target([rule], world, id, none) })
    or any id: Text, field: Text { is_alterable([rule], world, id, field) }
}
