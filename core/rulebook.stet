// A list of rules, indexed so that asking about one place doesn't read all of them.

import ./ownership { Ids, Label, Rule, is_in_scope, is_selected }
import ./rule_index { RuleIndex }
import ./world { Fields, World }

// What the rules that have these ids and labels give between them.
pub type Grant {
  pub readonly selector: Rule,
  listed: Set<Text> = Set(),         // By any `only`.
  exceptions: List<Set<Text>> = [],  // One for each `all_but`.
}

fn Grant.new(ids: Ids, labels: [Label], rules: [Rule]) -> Grant {
  claim result.selector == Rule { ids, labels }
  claim every field: Text? {
    result.includes(field) == any rule in rules { is_in_scope(rule.scope, field) }
  }

  var grant = Grant { selector: Rule { ids, labels } }
  for rule in rules {
    match rule.scope {
      :only(names) => grant.listed.extend(names)
      :all_but(names) => grant.exceptions.push(Set.of(names))
    }
  }

  grant
}

// With no field, this asks about creating and deleting the object.
pub fn Grant.includes(self, field: Text?) -> Bool {
  name = field else return not @exceptions.is_empty()
  @listed.has(name) or @exceptions.any(names => not names.has(name))
}

// Returns the names of those fields that it includes, by reading whichever list is shorter.
pub fn Grant.names_in(self, fields: Fields) -> List<Text> {
  claim every name: Text {
    result.has(name) == (fields.get(name) is not none and @includes(name))
  }

  if @exceptions.is_empty() and @listed.size < fields.count() {
    @listed.keys().filter(name => fields.get(name) is not none)
  } else {
    var names = fields.names()
    names.retain(name => @includes(name))
    names
  }
}

pub type Rulebook { pub readonly rules: List<Rule>, grants: List<Frozen<Grant>>, index: RuleIndex }
  claim every at, grant in @grants { @index.holds(grant.selector, at) and grant.merges(@rules) }
  claim every rule in @rules {
    any grant in @grants { is_alike(rule, grant.selector) }
  }

pub fn Rulebook.new(rules: [Rule]) -> Rulebook {
  claim result.rules == rules

  grants = rules
    .group_by(rule => (rule.ids, rule.labels))
    .map(((ids, labels), alike) => Frozen.of(Grant(ids, labels, alike)))
  var index = RuleIndex()
  for at, grant in grants { index.add(grant.selector, at) }
  Rulebook { rules, grants, index }
}

// Lists, in order and once each, the ids that the rules name and the world's that have a prefix of
// theirs.
pub fn Rulebook.candidates(self, world: World) -> List<Text> {
  claim every id: Text {
    if world.has(id) and (any rule in @rules { is_selected(rule, id, none) }) { result.has(id) }
  }

  if @grants is [grant] { return grant.selector.ids.candidates(world) }
  var found = List<Text>()
  for ids in Set.of(@grants.map(grant => grant.selector.ids)) {
    found.append(ids.candidates(world))
  }

  found.sort()
  found.dedup()
  found
}

// Returns what is given by the rules that select the object.
pub fn Rulebook.grants_for(self, id: Str, fields: read Fields?) -> List<Frozen<Grant>> {
  claim stand_for(result, @rules, id, fields)

  @index.find(id, fields).filter_map(at => {
    if @grants[at].selector.selects(id, fields) { @grants[at] } else { none }
  })
}

// The rest is for claims.

spec fn is_alike(a: Rule, b: Rule) -> Bool { a.ids == b.ids and a.labels == b.labels }

// Some of the rules have its ids and labels, and it gives just what those do.
spec fn Grant.merges(self, rules: [Rule]) -> Bool {
  (any rule in rules { is_alike(rule, @selector) }) and every field: Text? {
    @includes(field)
      == any rule in rules { is_alike(rule, @selector) and is_in_scope(rule.scope, field) }
  }
}

// The grants give just what the rules that select the object do, and have just their labels.
pub spec fn stand_for(grants: [Frozen<Grant>], rules: [Rule], id: Str, fields: Fields?) -> Bool {
  (every field: Text? {
    grants.any(grant => grant.includes(field)) == any rule in rules {
      is_selected(rule, id, fields) and is_in_scope(rule.scope, field)
    }
  })
    and every labels: List<Label> {
      grants.any(grant => grant.selector.labels == labels)
        == any rule in rules { is_selected(rule, id, fields) and rule.labels == labels }
    }
}
