fn web() -> Object { Object("web", [("port", :int(80)), ("up", :flag(true))]) }

// Applies the write to a world that has only web().
fn changes_of(write: Write) -> List<Text> {
  var world = World([web()])
  apply(edit world, write).map(change => "{change.place}: {change.before} to {change.after}")
}

test "a write to a field says what was there before" {
  expect changes_of(:set("web", "port", :int(81))) == ["web.port: 80 to 81"]
  expect changes_of(:set("web", "host", :text("a"))) == [`web.host: missing to "a"`]
  expect changes_of(:unset("web", "up")) == ["web.up: true to missing"]
}

test "an object comes and goes with its fields" {
  db = Object("db", [("size", :int(1))])
  expect changes_of(each(:create(db), :put(db)))
    == ["db: missing to present", "db.size: missing to 1"]

  expect changes_of(:delete("web"))
    == ["web: present to missing", "web.port: 80 to missing", "web.up: true to missing"]
}

test "put changes the fields that differ, including those that it leaves out" {
  expect changes_of(:put(Object("web", [("port", :int(80)), ("zone", :int(2))])))
    == ["web.up: true to missing", "web.zone: missing to 2"]
}

test "these writes change nothing" {
  write: Write = each(
    :create(Object("web")),
    :put(web()),
    :set("web", "port", :int(80)),
    :set("db", "port", :int(80)),
    :unset("web", "host"),
    :unset("db", "port"),
    :delete("db"),
  )

  var world = World([web()])
  expect apply(edit world, write) == [] and world == World([web()])
}
