// What a random script may damage, and what that offers in a given world.

import random { Rng }
import ./rounds { Controller }
import ./rulebook { Rulebook }
import ./rules { Rule, has_label, is_in_scope, is_selected }
import ./world { World }

// Rules that are picked for damage, and judged to be unused, as a whole.
pub type Target = Frozen<Rulebook>

// Each given rule is a target by itself. If none were given, each controller's rules make one
// together, since it may own some things that never appear.
pub fn targets_of(given: List<Rule>?, controllers: [Controller]) -> List<Target> {
  claim result.flat_map(target => target.rules) == target_rules(given, controllers)
  claim every rules: List<Rule> {
    has_target(result, rules) == makes_a_target(rules, given, controllers)
  }

  if given is some(rules) { return rules.map(rule => Frozen.of(Rulebook([rule]))) }
  controllers.map(controller => controller.rulebook)
}

pub type Targets {
  all: List<Target>,
  labeled: Rulebook,  // The rules of any target that have labels.
}
  claim every target in @all {
    every rule in target.rules { rule.labels.size == 0 or @labeled.rules.has(rule) }
  }

pub fn Targets.new(given: List<Rule>?, controllers: [Controller]) -> Targets {
  claim result.rules() == target_rules(given, controllers)

  all = targets_of(given, controllers)
  labeled = all.flat_map(target => target.rules.filter(rule => not rule.labels.is_empty()))
  Targets { all, labeled: Rulebook(labeled) }
}

// These two pick a target first, so that a large one doesn't crowd out a small one. They return
// none if no target offers anything.
pub fn Targets.pick_object(self, world: World, edit rng: Rng) -> Text? {
  claim if result is some(id) { is_covered(@rules(), world, id, none) }

  target = try rng.choice(@all.filter(other => offers_an_object(world, other)))
  id = try rng.choice(target.candidates(world).filter(other => is_removable(world, target, other)))
  proof a_target_is_fair(self, target, world, id)
  id
}

pub fn Targets.pick_field(self, world: World, edit rng: Rng) -> (Text, Text)? {
  claim if result is some((id, field)) { may_alter(@rules(), world, id, field) }

  target = try rng.choice(@all.filter(other => offers_a_field(world, other, @labeled)))
  place = try rng.choice(alterable_places(world, target, @labeled))
  proof a_target_is_fair(self, target, world, place.0)
  place
}

// These two say whether it could have been picked.
pub fn Targets.offer_object(self, world: World, id: Str) -> Bool {
  claim if result { is_covered(@rules(), world, id, none) }

  @all.any(target => is_removable(world, target, id))
}

pub fn Targets.offer_field(self, world: World, id: Str, field: Str) -> Bool {
  claim if result { may_alter(@rules(), world, id, field) }

  prove every target in @all { is_within(target, self, world, id) }
  @all.any(target => alterable(world, target, @labeled, id).has(field))
}

// Whether the rule would offer anything to remove or alter, if it were the only target.
pub fn offers_damage(rule: Rule, world: World) -> Bool {
  claim result == is_used_in_world(rule, world)

  // A search may ask this of every rule after every step, which is too often to build a Rulebook.
  rule.ids.candidates(world).any(id => {
    fields = world.get(id) else return false
    rule.selects(id, fields) and match rule.scope {
      :all_but(_) => true
      :only(names) => names.any(name => {
        fields.get(name) is not none and rule.labels.all(label => label.field != name)
      })
    }
  })
}

fn offers_an_object(world: World, target: Target) -> Bool {
  claim result == any id: Text { world.has(id) and is_covered(target.rules, world, id, none) }

  target.candidates(world).any(id => is_removable(world, target, id))
}

fn offers_a_field(world: World, target: Target, labeled: Rulebook) -> Bool {
  claim result
    == any id: Text, field: Text { is_alterable(target.rules, labeled.rules, world, id, field) }

  target.candidates(world).any(id => not alterable(world, target, labeled, id).is_empty())
}

fn is_removable(world: World, target: Target, id: Str) -> Bool {
  claim result == (world.has(id) and is_covered(target.rules, world, id, none))

  fields = world.get(id) else return false
  target.grants_for(id, fields).any(grant => grant.includes(none))
}

fn alterable_places(world: World, target: Target, labeled: Rulebook) -> List<(Text, Text)> {
  claim every place in result {
    is_alterable(target.rules, labeled.rules, world, place.0, place.1)
  }

  target.candidates(world)
    .flat_map(id => alterable(world, target, labeled, id).map(name => (id, name)))
}

// Returns the object's fields that the target covers. It leaves out the labels that any target
// rests on, or an object's owner could lose the right to repair it.
fn alterable(world: World, target: Target, labeled: Rulebook, id: Str) -> List<Text> {
  claim every field: Text {
    result.has(field) == is_alterable(target.rules, labeled.rules, world, id, field)
  }

  fields = world.get(id) else return []
  var names = match target.grants_for(id, fields) {
    [grant] => grant.names_in(fields)
    grants => Set.of(grants.flat_map(grant => grant.names_in(fields))).keys()
  }

  prove every field: Text {
    names.has(field)
      == (world.field(id, field) is not none and is_covered(target.rules, world, id, field))
  }

  selecting = labeled.grants_for(id, fields)
  prove every field: Text {
    selecting.any(grant => has_label(grant.selector.labels, field))
      == is_label(labeled.rules, world, id, field)
  }

  names.retain(name => {
    not selecting.any(grant => grant.selector.labels.any(label => label.field == name))
  })

  names
}

// The rest is for claims.

pub spec fn Targets.rules(self) -> List<Rule> { @all.flat_map(target => target.rules) }

pub spec fn target_rules(given: List<Rule>?, controllers: [Controller]) -> List<Rule> {
  given else controllers.flat_map(controller => controller.owns)
}

pub spec fn makes_a_target(rules: [Rule], given: List<Rule>?, controllers: [Controller]) -> Bool {
  if given is some(listed) { return rules.size == 1 and listed.has(rules[0]) }
  any controller in controllers { controller.owns == rules }
}

pub spec fn has_target(targets: [Target], rules: [Rule]) -> Bool {
  any target in targets { target.rules == rules }
}

pub spec fn is_covered(rules: [Rule], world: World, id: Str, field: Text?) -> Bool {
  any rule in rules {
    is_selected(rule, id, world.get(id)) and is_in_scope(rule.scope, field)
  }
}

// The field is a target, and no rule selects its object by it.
pub spec fn may_alter(rules: [Rule], world: World, id: Str, field: Text) -> Bool {
  is_covered(rules, world, id, field) and not is_label(rules, world, id, field)
}

spec fn is_label(rules: [Rule], world: World, id: Str, field: Text) -> Bool {
  any rule in rules {
    is_selected(rule, id, world.get(id)) and has_label(rule.labels, field)
  }
}

spec fn is_alterable(target: [Rule], all: [Rule], world: World, id: Str, field: Text) -> Bool {
  world.field(id, field) is not none
    and is_covered(target, world, id, field)
    and not is_label(all, world, id, field)
}

// Taken by itself, the rule offers an object to remove or a field to alter.
pub spec fn is_used_in_world(rule: Rule, world: World) -> Bool {
  opaque

  (any id: Text { world.has(id) and is_covered([rule], world, id, none) })
    or any id: Text, field: Text { is_alterable([rule], [rule], world, id, field) }
}

// What the target offers of this object, the targets as a whole allow.
spec fn is_within(target: Rulebook, targets: Targets, world: World, id: Str) -> Bool {
  (if is_covered(target.rules, world, id, none) { is_covered(targets.rules(), world, id, none) })
    and every field: Text {
      if is_alterable(target.rules, targets.labeled.rules, world, id, field) {
        may_alter(targets.rules(), world, id, field)
      }
    }
}

proof fn a_target_is_fair(targets: Targets, target: Target, world: World, id: Str) {
  require any other in targets.all { identical(other, target) }
  claim is_within(target, targets, world, id)

  prove every rule in target.rules { targets.rules().has(rule) }
}
