// A list of rules, indexed so that asking about one place doesn't read all of them.

import ./ownership { Ids, Label, Rule, is_in_scope, is_selected }
import ./world { Fields, World }

// What the rules that have these ids and labels give between them.
pub type Grant {
  pub readonly selector: Rule,
  listed: Set<Text> = Set(),         // By any `only`.
  exceptions: List<Set<Text>> = [],  // One for each `all_but`.
}

fn Grant.new(ids: Ids, labels: [Label], rules: [Rule]) -> Grant {
  claim result.selector == Rule { ids, labels }
  claim every field: Text? {
    result.includes(field) == any rule in rules { is_in_scope(rule.scope, field) }
  }

  var grant = Grant { selector: Rule { ids, labels } }
  for rule in rules {
    match rule.scope {
      :only(names) => grant.listed.extend(names)
      :all_but(names) => grant.exceptions.push(Set.of(names))
    }
  }

  grant
}

// With no field, this asks about creating and deleting the object.
pub fn Grant.includes(self, field: Text?) -> Bool {
  name = field else return not @exceptions.is_empty()
  @listed.has(name) or @exceptions.any(names => not names.has(name))
}

// Returns the names of those fields that it includes, by reading whichever list is shorter.
pub fn Grant.names_in(self, fields: Fields) -> List<Text> {
  claim every name: Text {
    result.has(name) == (fields.get(name) is not none and @includes(name))
  }

  if @exceptions.is_empty() and @listed.size < fields.count() {
    @listed.keys().filter(name => fields.get(name) is not none)
  } else {
    fields.names().filter(name => @includes(name))
  }
}

pub type Rulebook {
  pub readonly rules: List<Rule>,
  grants: Map<Ids, List<Frozen<Grant>>>,
  prefix_sizes: Set<Int>,
}

pub fn Rulebook.new(rules: [Rule]) -> Rulebook {
  claim result.rules == rules

  var grants = Map<Ids, List<Frozen<Grant>>>(), prefix_sizes = Set<Int>()
  for (ids, labels), alike in rules.group_by(rule => (rule.ids, rule.labels)) {
    grants.get_or_insert(ids, []).push(Frozen.of(Grant(ids, labels, alike)))
    if ids is :starting_with(prefix) { prefix_sizes.add(prefix.size) }
  }

  Rulebook { rules, grants, prefix_sizes }
}

// Returns the world's ids that some rule would select if it had no labels, in order.
pub fn Rulebook.ids_in(self, world: World) -> List<Text> {
  claim every id: Text {
    result.has(id) == (world.has(id) and any rule in @rules { is_selected(rule, id, none) })
  }

  var found = List<Text>()
  for ids, _ in @grants { found.append(ids.found_in(world)) }
  found.sort()
  found.dedup()
  found
}

// Returns what is given by the rules that select the object.
pub fn Rulebook.grants_for(self, id: Str, fields: read Fields?) -> List<Frozen<Grant>> {
  claim stand_for(result, @rules, id, fields)

  var found = List<Frozen<Grant>>()
  @collect(:exactly(id), id, fields, edit found)
  for size in @prefix_sizes {
    @collect(:starting_with(id.first_bytes(size)), id, fields, edit found)
  }

  found
}

fn Rulebook.collect(
  self,
  ids: Ids,
  id: Str,
  fields: read Fields?,
  edit found: List<Frozen<Grant>>,
) {
  grants = @grants.get(ids) else return
  for grant in grants {
    if grant.selector.selects(id, fields) { found.push(grant) }
  }
}

// The rest is for claims.

// The grants give just what the rules that select the object do, and have just their labels.
pub spec fn stand_for(grants: [Frozen<Grant>], rules: [Rule], id: Str, fields: Fields?) -> Bool {
  (every field: Text? {
    grants.any(grant => grant.includes(field)) == any rule in rules {
      is_selected(rule, id, fields) and is_in_scope(rule.scope, field)
    }
  })
    and every labels: List<Label> {
      grants.any(grant => grant.selector.labels == labels)
        == any rule in rules { is_selected(rule, id, fields) and rule.labels == labels }
    }
}
