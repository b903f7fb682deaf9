import ./world { Object }

fn pod(id: Str, app: Str, status: Str = "up") -> Object {
  Object(id, [("app", :text(app)), ("status", :text(status))])
}

fn trespassed(rules: [Rule], write: Write) -> List<Text> {
  var world = World([pod("pod/1", "web"), pod("pod/2", "db")])
  (_, places) = apply_as(Rulebook(rules), edit world, write)
  places.map(place => "{place}")
}

test "a controller with no rules owns nothing, even if its write changes nothing" {
  expect trespassed([], :set("pod/1", "status", :text("up"))) == ["pod/1.status"]
  expect trespassed([], :put(pod("pod/1", "web"))) == ["pod/1"]
  expect trespassed([], :delete("pod/9")) == ["pod/9"]
}

test "an exact id isn't a prefix" {
  expect trespassed([Rule.object("pod/1")], :delete("pod/1")) == []
  expect trespassed([Rule.object("pod/1")], :create(Object("pod/10"))) == ["pod/10"]
  expect trespassed([Rule.prefix("pod/1")], :create(Object("pod/10"))) == []
}

test "the owner of a field may write that field, and nothing else" {
  rules = [Rule.prefix("pod/").only(["status"])]
  expect trespassed(rules, :unset("pod/1", "status")) == []
  expect trespassed(rules, :put(pod("pod/1", "web", "down"))) == []
  expect trespassed(rules, :put(pod("pod/1", "db", "down"))) == ["pod/1.app"]
  expect trespassed(rules, :set("pod/1", "app", :text("web"))) == ["pod/1.app"]
  expect trespassed(rules, :delete("pod/1")) == ["pod/1"]
  expect trespassed(rules, :create(pod("pod/1", "web"))) == ["pod/1"]
  expect trespassed(rules, :put(pod("pod/3", "web"))) == ["pod/3", "pod/3.app"]
}

test "the owner of an object may delete it, but not write a field that is left out" {
  rules = [Rule.prefix("pod/").all_but(["status"])]
  expect trespassed(rules, :delete("pod/1")) == []
  expect trespassed(rules, :create(pod("pod/3", "web"))) == ["pod/3.status"]
  expect trespassed(rules, :put(Object("pod/1", [("app", :text("db"))]))) == ["pod/1.status"]
}

test "rules add up" {
  rules = [Rule.prefix("pod/").only(["status"]), Rule.object("pod/1").only(["app"])]
  expect trespassed(rules, :put(pod("pod/1", "x", "down"))) == []
  expect trespassed(rules, :put(pod("pod/2", "x", "down"))) == ["pod/2.app"]
}

test "a label is read from the object as it was, or from the one that is created" {
  rules = [Rule.prefix("pod/").labeled("app", :text("web"))]
  expect trespassed(rules, :set("pod/1", "app", :text("db"))) == []
  expect trespassed(rules, :set("pod/2", "app", :text("web"))) == ["pod/2.app"]
  expect trespassed(rules, :put(pod("pod/2", "web"))) == ["pod/2"]
  expect trespassed(rules, :create(pod("pod/3", "web"))) == []
  expect trespassed(rules, :create(pod("pod/3", "db"))) == ["pod/3"]
  expect trespassed(rules, :delete("pod/3")) == []
}

test "a trespass is still applied" {
  var world = World([pod("pod/1", "web")])
  _ = apply_as(Rulebook([]), edit world, :delete("pod/1"))
  expect world == World()
}

test "leaving out a second field doesn't give back the first" {
  rules = [Rule.prefix("pod/").all_but(["status"]).all_but(["app"])]
  expect trespassed(rules, :set("pod/1", "app", :text("db"))) == ["pod/1.app"]
  expect trespassed(rules, :set("pod/1", "status", :text("down"))) == ["pod/1.status"]
}

test "narrowing a rule for one field doesn't give the right to delete" {
  rules = [Rule.prefix("pod/").only(["status"]).all_but(["app"])]
  expect trespassed(rules, :delete("pod/1")) == ["pod/1"]
}
