// Makes up disturbances, to suit the world as a trial finds it.

import random { Rng }
import ./rulebook { Rulebook }
import ./rules { Rule, has_label, is_in_scope, is_selected }
import ./script { Step }
import ./trial { Trial }
import ./world { Value, World }

pub type Positive = Int where it >= 1

pub data Chaos {
  max_disturbances: Positive = 6,     // In one run.
  max_outdated_rounds: Positive = 3,  // For how long a controller may be shown one view.
  // What may be removed or altered. By default that's what the controllers own, since nobody could
  // be expected to repair the rest.
  targets: List<Rule>? = none,
  crashes: Bool = true,  // Whether controllers are crashed too, whatever the targets are.
}

// Damage first picks one of the groups, so that a large one doesn't crowd out a small one.
type Targets {
  groups: List<Frozen<Rulebook>>,
  labeled: Rulebook,  // The rules of any group that have labels.
}
  claim every group in @groups {
    every rule in group.rules { rule.labels.size == 0 or @labeled.rules.has(rule) }
  }

// Takes a trial through a random script, and returns that script.
internal fn Chaos.disturb(self, edit trial: Trial, edit rng: Rng) -> List<Step> {
  claim identical((old trial).after(result), trial)
  claim @permits(result, old trial)

  targets = @targets_in(trial)
  var steps = List<Step>()
  for _ in 0..rng.between(1, @max_disturbances) {
    invariant identical((old trial).after(steps), trial)
    invariant @is_fair_script(steps, old trial, targets.rules())

    if pause(is_first: steps.is_empty(), rng: edit rng) is some(step) {
      perform(edit trial, step, edit steps)
    }

    if trial.is_over() { break }
    if @disturbance(trial, targets, edit rng) is some(step) {
      perform(edit trial, step, edit steps)
    }
  }

  steps
}

// Takes a trial through a given script, and returns the steps that it took before the run was over.
// Returns none at a step that couldn't have been drawn.
internal fn Chaos.follow(self, edit trial: Trial, script: [Step]) -> List<Step>? {
  claim if result is some(taken) {
    identical((old trial).after(taken), trial) and @permits(taken, old trial)
  }

  targets = @targets_in(trial)
  for at, step in script {
    invariant identical((old trial).after(script[..at]), trial)

    if trial.is_over() { return script[..at] }
    if not @could_draw(step, trial, targets) { return none }
    trial.perform(step) catch _ { panic("a shrunk script names the same controllers") }
  }

  script
}

// Each given target is a group, or else each controller's ownership is.
fn Chaos.targets_in(self, trial: Trial) -> Targets {
  claim result.rules() == @rules_for(trial)

  groups = if @targets is some(given) {
    given.map(rule => Frozen.of(Rulebook([rule])))
  } else {
    trial.controllers.map(controller => controller.rulebook)
  }

  labeled = groups.flat_map(group => group.rules.filter(rule => not rule.labels.is_empty()))
  Targets { groups, labeled: Rulebook(labeled) }
}

fn perform(edit trial: Trial, step: Step, edit steps: List<Step>) {
  trial.perform(step) catch _ { panic("a random step is chosen from what exists") }
  steps.push(step)
}

// Half of all runs start from a settled world. After that, most disturbances overlap a repair.
fn pause(is_first: Bool, edit rng: Rng) -> Step? {
  if rng.chance(if is_first { 0.5 } else { 0.1 }) { return :settle }
  if rng.chance(0.5) { :play(rng.between(1, 3)) } else { none }
}

// Returns none if the kind that it draws has nothing to aim at.
fn Chaos.disturbance(self, trial: Trial, targets: Targets, edit rng: Rng) -> Step? {
  claim if result is some(step) { @is_fair(step, trial, targets.rules()) }

  world = trial.state.world
  names = trial.controllers.map(controller => controller.name)
  match rng.below(if @crashes { 13 } else { 10 }) {
    0..=2 => {
      group = try rng.choice(targets.groups.filter(other => offers_removal(world, other)))
      id = try rng.choice(
        group.candidates(world).filter(other => is_removable(world, group, other))
      )
      proof a_group_is_fair(targets, group, world, id)
      :remove(id)
    }
    3..=5 => {
      labeled = targets.labeled
      group = try rng.choice(targets.groups.filter(other => offers_a_field(world, other, labeled)))
      (id, field) = try rng.choice(alterable_places(world, group, labeled))
      proof a_group_is_fair(targets, group, world, id)
      if rng.chance(0.25) { return :erase(id, field) }
      :alter(id, field, altered(try world.field(id, field), edit rng))
    }
    6..=8 => {
      // Outdating a view again would keep the older one, and take its age past the limit.
      name = try rng.choice(names.filter(other => not trial.is_outdated(other)))
      :outdate(name, rng.between(1, @max_outdated_rounds))
    }
    9 => :move_first(try rng.choice(names))
    else => {
      controller = try rng.choice(trial.controllers)
      :crash(controller.name, rng.between(0, trial.writes_due(controller)))
    }
  }
}

fn Chaos.could_draw(self, step: Step, trial: Trial, targets: Targets) -> Bool {
  claim if result { @is_fair(step, trial, targets.rules()) }

  world = trial.state.world
  proof if step is :remove(id) | :alter(id, _, _) | :erase(id, _) {
    prove every group in targets.groups { is_within(group, targets, world, id) }
  }

  match step {
    :remove(id) => targets.groups.any(group => is_removable(world, group, id))
    :alter(id, field, _) | :erase(id, field) =>
      targets.groups.any(group => alterable(world, group, targets.labeled, id).has(field))
    :outdate(name, rounds) => not trial.is_outdated(name) and rounds <= @max_outdated_rounds
    :crash(_, _) => @crashes
    :play(_) | :settle | :move_first(_) => true
  }
}

// Whether the rule would offer anything to remove or alter, if it were the only target.
internal fn has_aim(rule: Rule, world: World) -> Bool {
  claim result == offers_damage(rule, world)

  // A search may ask this of every rule after every step, which is too often to build a Rulebook.
  rule.ids.candidates(world).any(id => {
    fields = world.get(id) else return false
    rule.selects(id, fields) and match rule.scope {
      :all_but(_) => true
      :only(names) => names.any(name => {
        fields.get(name) is not none and rule.labels.all(label => label.field != name)
      })
    }
  })
}

fn offers_removal(world: World, group: Rulebook) -> Bool {
  claim result == any id: Text { world.has(id) and is_target(group.rules, world, id, none) }

  group.candidates(world).any(id => is_removable(world, group, id))
}

fn offers_a_field(world: World, group: Rulebook, labeled: Rulebook) -> Bool {
  claim result
    == any id: Text, field: Text { is_alterable(group.rules, labeled.rules, world, id, field) }

  group.candidates(world).any(id => not alterable(world, group, labeled, id).is_empty())
}

fn is_removable(world: World, group: Rulebook, id: Str) -> Bool {
  claim result == (world.has(id) and is_target(group.rules, world, id, none))

  fields = world.get(id) else return false
  group.grants_for(id, fields).any(grant => grant.includes(none))
}

fn alterable_places(world: World, group: Rulebook, labeled: Rulebook) -> List<(Text, Text)> {
  claim every place in result {
    is_alterable(group.rules, labeled.rules, world, place.0, place.1)
  }

  group.candidates(world)
    .flat_map(id => alterable(world, group, labeled, id).map(name => (id, name)))
}

// Returns the object's fields that the group covers. It leaves out the labels that any target rests
// on, or an object's owner could lose the right to repair it.
fn alterable(world: World, group: Rulebook, labeled: Rulebook, id: Str) -> List<Text> {
  claim every field: Text {
    result.has(field) == is_alterable(group.rules, labeled.rules, world, id, field)
  }

  fields = world.get(id) else return []
  var names = match group.grants_for(id, fields) {
    [grant] => grant.names_in(fields)
    grants => Set.of(grants.flat_map(grant => grant.names_in(fields))).keys()
  }

  prove every field: Text {
    names.has(field)
      == (world.field(id, field) is not none and is_target(group.rules, world, id, field))
  }

  selecting = labeled.grants_for(id, fields)
  prove every field: Text {
    selecting.any(grant => has_label(grant.selector.labels, field))
      == is_label(labeled.rules, world, id, field)
  }

  names.retain(name => {
    not selecting.any(grant => grant.selector.labels.any(label => label.field == name))
  })

  names
}

// Returns a different value of the same kind.
fn altered(value: Value, edit rng: Rng) -> Value {
  match value {
    :text(text) => :text(if text.is_empty() or rng.chance(0.75) { "{text}~" } else { "" })
    :int(number) => {
      nearby = [number.checked_add(1), number.checked_sub(1), some(0)].filter_map(other => other)
      :int(rng.choice(nearby.filter(other => other != number)) else panic("an Int has a neighbor"))
    }
    :flag(flag) => :flag(not flag)
    :list(items) => {
      if items.is_empty() { return :list([:text("~")]) }
      var changed = copy items
      at = rng.below(items.size)
      if rng.chance(0.5) { _ = changed.remove(at) } else { changed.push(items[at]) }
      :list(changed)
    }
  }
}

// The rest is for claims.

spec fn Targets.rules(self) -> List<Rule> { @groups.flat_map(group => group.rules) }

// What the group offers of this object, the targets as a whole allow.
spec fn is_within(group: Rulebook, targets: Targets, world: World, id: Str) -> Bool {
  (if is_target(group.rules, world, id, none) { is_target(targets.rules(), world, id, none) })
    and every field: Text {
      if is_alterable(group.rules, targets.labeled.rules, world, id, field) {
        may_alter(targets.rules(), world, id, field)
      }
    }
}

proof fn a_group_is_fair(targets: Targets, group: Frozen<Rulebook>, world: World, id: Str) {
  require any other in targets.groups { identical(other, group) }
  claim is_within(group, targets, world, id)

  prove every rule in group.rules { targets.rules().has(rule) }
}

// From this start, the script does nothing that these options rule out.
internal spec fn Chaos.permits(self, script: [Step], start: Trial) -> Bool {
  @is_fair_script(script, start, @rules_for(start))
}

spec fn Chaos.rules_for(self, start: Trial) -> List<Rule> {
  @targets else start.controllers.flat_map(controller => controller.owns)
}

// Each step is fair in the world that the earlier ones leave.
spec fn Chaos.is_fair_script(self, script: [Step], start: Trial, targets: [Rule]) -> Bool {
  step = script.last() else return true
  earlier = script[..script.size - 1]
  @is_fair_script(earlier, start, targets)
    and start.after(earlier) is some(trial)
    and @is_fair(step, trial, targets)
}

spec fn Chaos.is_fair(self, step: Step, trial: Trial, targets: [Rule]) -> Bool {
  world = trial.state.world
  match step {
    :remove(id) => is_target(targets, world, id, none)
    :alter(id, field, _) | :erase(id, field) => may_alter(targets, world, id, field)
    :outdate(name, rounds) => trial.sees_current_world(name) and rounds <= @max_outdated_rounds
    :crash(_, _) => @crashes
    :play(_) | :settle | :move_first(_) => true
  }
}

spec fn is_target(targets: [Rule], world: World, id: Str, field: Text?) -> Bool {
  any rule in targets {
    is_selected(rule, id, world.get(id)) and is_in_scope(rule.scope, field)
  }
}

// The field is a target, and no rule selects its object by it.
spec fn may_alter(targets: [Rule], world: World, id: Str, field: Text) -> Bool {
  is_target(targets, world, id, field) and not is_label(targets, world, id, field)
}

spec fn is_label(targets: [Rule], world: World, id: Str, field: Text) -> Bool {
  any rule in targets {
    is_selected(rule, id, world.get(id)) and has_label(rule.labels, field)
  }
}

spec fn is_alterable(group: [Rule], all: [Rule], world: World, id: Str, field: Text) -> Bool {
  world.field(id, field) is not none
    and is_target(group, world, id, field)
    and not is_label(all, world, id, field)
}

// Taken by itself, the rule offers an object to remove or a field to alter.
pub spec fn offers_damage(rule: Rule, world: World) -> Bool {
  opaque

  (any id: Text { world.has(id) and is_target([rule], world, id, none) })
    or any id: Text, field: Text { is_alterable([rule], [rule], world, id, field) }
}
