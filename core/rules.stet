// Rules, which name some objects or some of their fields, to be owned or to be damaged.

import ./world { Fields, Value, World }

pub type Ids = exactly(Text) | starting_with(Text)

// `only` gives no right to create or delete an object. `all_but` does.
pub type Scope = only(List<Text>) | all_but(List<Text>)

pub data Label { field: Text, value: Value }

// Gives a controller some objects, or some of their fields. It owns what any of its rules gives.
pub data Rule { ids: Ids, labels: List<Label> = [], scope: Scope = :all_but([]) }

pub fn Rule.object(id: Str) -> Rule { Rule { ids: :exactly(id) } }

pub fn Rule.prefix(prefix: Str) -> Rule { Rule { ids: :starting_with(prefix) } }

// Narrows the rule to the objects whose field has this value.
pub fn Rule.labeled(self, field: Str, value: Value) -> Rule {
  claim result.scope == @scope
  claim every id: Text, fields: Fields {
    is_selected(result, id, fields)
      == (is_selected(self, id, fields) and fields.get(field) == value)
  }

  Rule { ..self, labels: @labels + [Label { field, value }] }
}

// Narrows the rule to those of its fields that are listed.
pub fn Rule.only(self, fields: [Text]) -> Rule {
  claim is_narrowed(result, self, :only(fields))

  Rule { ..self, scope: :only(fields.filter(field => @scope.includes(field))) }
}

// Narrows the rule to those of its fields that aren't listed.
pub fn Rule.all_but(self, fields: [Text]) -> Rule {
  claim is_narrowed(result, self, :all_but(fields))

  scope: Scope = match @scope {
    :only(names) => :only(names.filter(name => not fields.has(name)))
    :all_but(names) => :all_but(names + fields)
  }

  Rule { ..self, scope }
}

// An object that doesn't exist has no labels to say that it is someone else's, so its id decides.
pub fn Rule.selects(self, id: Str, fields: read Fields?) -> Bool {
  selects(@ids, @labels, id, fields)
}

// With no field, this asks about creating and deleting the object.
pub fn Scope.includes(self, field: Text?) -> Bool {
  match self {
    :only(names) => field is some(name) and names.has(name)
    :all_but(names) => not (field is some(name) and names.has(name))
  }
}

// The part of a rule that says which objects it is for.
internal data Selector { ids: Ids, labels: List<Label> = [] }

internal fn Rule.selector(self) -> Selector { Selector { ids: @ids, labels: @labels } }

internal fn Selector.selects(self, id: Str, fields: read Fields?) -> Bool {
  selects(@ids, @labels, id, fields)
}

fn selects(ids: Ids, labels: [Label], id: Str, fields: read Fields?) -> Bool {
  has_id = match ids {
    :exactly(wanted) => id == wanted
    :starting_with(prefix) => id.starts_with(prefix)
  }

  existing = fields else return has_id
  has_id and labels.all(label => existing.get(label.field) == label.value)
}

// Lists the one id, whether or not the world has it, or else the world's that have the prefix.
internal fn Ids.candidates(self, world: World) -> List<Text> {
  claim every id: Text {
    if world.has(id) and fits(Selector { ids: self }, id, none) { result.has(id) }
  }

  match self {
    :exactly(id) => [id]
    :starting_with(prefix) => world.ids(prefix)
  }
}

// The claims' own account of rules, which shares no code with the rest of this file.

pub spec fn is_selected(rule: Rule, id: Str, fields: Fields?) -> Bool {
  fits(selector_of(rule), id, fields)
}

internal spec fn selector_of(rule: Rule) -> Selector {
  Selector { ids: rule.ids, labels: rule.labels }
}

internal spec fn fits(selector: Selector, id: Str, fields: Fields?) -> Bool {
  (selector.ids == :exactly(id)
      or (selector.ids is :starting_with(prefix) and id.starts_with(prefix)))
    and every label in selector.labels {
      if fields is some(existing) { existing.get(label.field) == label.value }
    }
}

pub spec fn is_in_scope(scope: Scope, field: Text?) -> Bool {
  match (scope, field) {
    (:only(_), none) => false
    (:all_but(_), none) => true
    (:only(names), some(name)) => names.has(name)
    (:all_but(names), some(name)) => not names.has(name)
  }
}

pub spec fn has_label(labels: [Label], name: Text) -> Bool {
  any label in labels { label.field == name }
}

// The rule is for the same objects as the wider one, and gives what both that and the limit do.
spec fn is_narrowed(rule: Rule, wider: Rule, limit: Scope) -> Bool {
  rule.ids == wider.ids and rule.labels == wider.labels and every field: Text? {
    is_in_scope(rule.scope, field)
      == (is_in_scope(wider.scope, field) and is_in_scope(limit, field))
  }
}
