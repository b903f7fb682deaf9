import random { Rng }

const names: List<Text> = ["", "a", "aé", "aéb", "ab", "é"]

fn some_names(edit rng: Rng) -> List<Text> { names.filter(_ => rng.chance(0.3)) }

fn random_rule(edit rng: Rng) -> Rule {
  text = names[rng.below(names.size)]
  var rule = if rng.chance(0.5) { Rule.object(text) } else { Rule.prefix(text) }
  for _ in 0..rng.below(3) { rule = rule.labeled(names[rng.below(3)], :int(rng.below(2))) }
  if rng.chance(0.5) { rule.only(some_names(edit rng)) } else { rule.all_but(some_names(edit rng)) }
}

test "a rulebook gives what reading every rule does" (seed: Int, is_missing: Bool) {
  var rng = random.new(seed)
  rules = List.filled_by(rng.below(20), _ => random_rule(edit rng))
  book = Rulebook(rules)
  fields: Fields? = if is_missing { none } else { Fields([("", :int(1)), ("a", :int(0))]) }
  for id in names {
    grants = book.grants_for(id, fields)
    selecting = rules.filter(rule => rule.selects(id, fields))
    expect Set.of(grants.map(grant => grant.selector.labels))
      == Set.of(selecting.map(rule => rule.labels))
    for field in names.map(name => some(name)) + [none] {
      expect grants.any(grant => grant.includes(field))
        == selecting.any(rule => rule.scope.includes(field))
    }
  }
}
