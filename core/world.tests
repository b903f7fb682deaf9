test "worlds with the same contents are equal, however they were built" {
  web = Object("web", [("port", :int(80)), ("up", :flag(true))])
  var world = World([Object("web", [("up", :flag(true))]), Object("old"), Object("db")])
  world.assign("web", "port", :int(80))
  world.remove("old")
  expect world == World([Object("db"), web])
  expect world.objects().map(object => object.id) == ["db", "web"]
}

test "a copy of a world doesn't see later changes" {
  var world = World([Object("web", [("port", :int(80))])])
  earlier = copy world
  world.assign("web", "port", none)
  expect earlier.field("web", "port") == :int(80) and world.field("web", "port") is none
}

test "assigning to a missing object doesn't create it" {
  var world = World()
  world.assign("web", "port", :int(80))
  expect not world.has("web")
}

test "a view lists just the objects with a prefix, in order of id" {
  pods = [1, 2].map(number => Object("pod/{number}", [("port", :int(number))]))
  world = World([Object("web"), pods[1], Object("pod"), pods[0], Object("pods")])
  expect world.ids("pod/") == ["pod/1", "pod/2"] and world.objects("pod/") == pods
  expect world.ids("db") == [] and world.objects("db") == []
}

test "a field that is given twice keeps its last value" {
  expect Fields([("port", :int(80)), ("port", :int(443))]) == Fields([("port", :int(443))])
}

test "a field is only read as the kind that it is" {
  fields = Fields([("port", :int(80)), ("host", :text("a")), ("up", :flag(false))])
  expect fields.int("port") == 80 and fields.text("host") == "a" and fields.flag("up") == false
  expect fields.text("port") is none and fields.flag("host") is none and fields.int("up") is none
}

expect "{Value.list([:int(1), :text("1\n"), :flag(true)])}" == `[1, "1\n", true]`
