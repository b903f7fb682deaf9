// A list of rules, indexed so that asking about one place doesn't read all of them.

import ./rule_index { RuleIndex }
import ./rules { Rule, Selector, fits, has_label, is_in_scope, is_selected, selector_of }
import ./world { Fields, World }

// What the rules that have this selector give between them.
pub type Grant {
  pub readonly selector: Selector,
  listed: Set<Text> = Set(),         // By any `only`.
  exceptions: List<Set<Text>> = [],  // One for each `all_but`.
}

fn Grant.new(selector: Selector, rules: [Rule]) -> Grant {
  claim result.selector == selector
  claim every field: Text? {
    result.includes(field) == any rule in rules { is_in_scope(rule.scope, field) }
  }

  var grant = Grant { selector }
  for rule in rules {
    match rule.scope {
      :only(names) => grant.listed.extend(names)
      :all_but(names) => grant.exceptions.push(Set.of(names))
    }
  }

  grant
}

// With no field, this asks about creating and deleting the object.
pub fn Grant.includes(self, field: Text?) -> Bool {
  name = field else return not @exceptions.is_empty()
  @listed.has(name) or @exceptions.any(names => not names.has(name))
}

// Returns the names of those fields that it includes, by reading whichever list is shorter.
pub fn Grant.names_in(self, fields: Fields) -> List<Text> {
  claim every name: Text {
    result.has(name) == (fields.get(name) is not none and @includes(name))
  }

  if @exceptions.is_empty() and @listed.size < fields.count() {
    @listed.keys().filter(name => fields.get(name) is not none)
  } else {
    var names = fields.names()
    names.retain(name => @includes(name))
    names
  }
}

pub type Rulebook { pub readonly rules: List<Rule>, grants: List<Frozen<Grant>>, index: RuleIndex }
  claim every at, grant in @grants { @index.holds(grant.selector, at) and grant.merges(@rules) }
  claim every rule in @rules {
    any grant in @grants { selector_of(rule) == grant.selector }
  }

pub fn Rulebook.new(rules: [Rule]) -> Rulebook {
  claim result.rules == rules

  grants = merged(rules)
  var index = RuleIndex()
  for at, grant in grants { index.add(grant.selector, at) }

  Rulebook { rules, grants, index }
}

fn merged(rules: [Rule]) -> List<Frozen<Grant>> {
  claim every grant in result { grant.merges(rules) }
  claim every rule in rules {
    any grant in result { selector_of(rule) == grant.selector }
  }

  groups = rules.group_by(rule => rule.selector())
  var grants = List<Frozen<Grant>>()
  for selector, alike in groups {
    invariant every grant in grants { grant.merges(rules) }

    grant = Grant(selector, alike)
    prove every rule: Rule {
      alike.has(rule) == (rules.has(rule) and selector_of(rule) == grant.selector)
    }

    grants.push(Frozen.of(grant))
  }

  grants
}

// Lists, in order and once each, the ids that the rules name and the world's that have a prefix of
// theirs.
pub fn Rulebook.candidates(self, world: World) -> List<Text> {
  claim every id: Text {
    if world.has(id) and (any rule in @rules { is_selected(rule, id, none) }) { result.has(id) }
  }

  if @grants is [grant] { return grant.selector.ids.candidates(world) }
  var found = List<Text>()
  distinct = Set.of(@grants.map(grant => grant.selector.ids))
  for ids in distinct {
    invariant every grant in @grants {
      every id: Text {
        if world.has(id) and fits(Selector { ids: grant.selector.ids }, id, none) {
          found.has(id) or _rest.has(grant.selector.ids)
        }
      }
    }

    found.append(ids.candidates(world))
  }

  found.sort()
  found.dedup()
  found
}

// Returns what is given by the rules that select the object.
pub fn Rulebook.grants_for(self, id: Str, fields: read Fields?) -> List<Frozen<Grant>> {
  claim stand_for(result, @rules, id, fields)

  found = @index.find(id, fields).filter_map(at => {
    if @grants[at].selector.selects(id, fields) { @grants[at] } else { none }
  })

  prove every grant in found { fits(grant.selector, id, fields) and grant.merges(@rules) }

  proof grants_stand_for_rules(found, @rules, id, fields)
  found
}

// The rest is for claims.

// Some of the rules have its selector, and it gives just what those do.
spec fn Grant.merges(self, rules: [Rule]) -> Bool {
  opaque

  (any rule in rules { selector_of(rule) == @selector }) and every field: Text? {
    @includes(field) == any rule in rules {
      selector_of(rule) == @selector and is_in_scope(rule.scope, field)
    }
  }
}

// The grants give just what the rules that select the object do, and have just their labels.
pub spec fn stand_for(grants: [Frozen<Grant>], rules: [Rule], id: Str, fields: Fields?) -> Bool {
  grants.is_empty() == (not any rule in rules { is_selected(rule, id, fields) })
    and (every field: Text? {
      grants.any(grant => grant.includes(field)) == any rule in rules {
        is_selected(rule, id, fields) and is_in_scope(rule.scope, field)
      }
    })
    and every name: Text {
      grants.any(grant => has_label(grant.selector.labels, name)) == any rule in rules {
        is_selected(rule, id, fields) and has_label(rule.labels, name)
      }
    }
}

proof fn grants_stand_for_rules(grants: [Frozen<Grant>], rules: [Rule], id: Str, fields: Fields?) {
  require every grant in grants { fits(grant.selector, id, fields) and grant.merges(rules) }

  require every rule in rules {
    if is_selected(rule, id, fields) {
      any grant in grants { selector_of(rule) == grant.selector }
    }
  }

  claim stand_for(grants, rules, id, fields)
}
