const names: List<Text> = ["", "a", "a/", "a/1", "ab", "b", "é"]

type Pick = Int where 0 <= it < 7
type Step = put(Pick, u8) | remove(Pick)

test "it behaves like a Map that is listed in order of name" (steps: List<Step>) {
  var directory = Directory<u8>(), model = Map<Text, u8>()
  for step in steps {
    match step {
      :put(pick, value) => {
        directory.put(names[pick], value)
        model[names[pick]] = value
      }
      :remove(pick) => {
        directory.remove(names[pick])
        model.swap_remove(names[pick])
      }
    }
  }

  for name in names {
    expect directory.get(name) == model.get(name)
    expected = model.keys().filter(key => key.starts_with(name)).sorted()
    expect directory.with_prefix(name).map(entry => entry.name) == expected
  }
}
