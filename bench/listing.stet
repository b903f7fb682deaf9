// A search takes about as long whether ownership is one short rule or a long list.

import converge { Chaos, Controller, Object, Rule, Search, System, World, Write }

const count = 5000

// One way to give a controller the whole world.
data Listing { title: Text, owns: List<Rule>, targets: List<Rule>? = none }

fn restore(view: World, wanted: [Object]) -> List<Write> {
  var writes = List<Write>()
  for object in wanted {
    if view.get(object.id) == object.fields { continue }
    if not view.has(object.id) { writes.push(:create(Object(object.id))) }
    for name in object.fields.names() {
      value = object.fields.get(name) else panic("a listed field exists")
      if view.field(object.id, name) != value { writes.push(:set(object.id, name, value)) }
    }
  }

  writes
}

fn time_search(start: [Object], wanted: [Object], listing: Listing) -> Duration {
  began = Clock.monotonic()
  system = System(start, [Controller("configs", listing.owns, restore(_, wanted))])
  survey = system.explore(Search { chaos: Chaos { targets: listing.targets } })
  if survey.runs != 201 or survey.repaired_runs != 201 { panic("{survey}") }
  if not "{survey}".ends_with("No problems found.") { panic("{survey}") }
  Clock.monotonic() - began
}

// Each is compared with one rule for everything, so that a slow machine doesn't fail.
fn count_slow(start: [Object], wanted: [Object], listings: [Listing]) -> Int {
  brief = time_search(start, wanted, Listing { title: "one rule", owns: [Rule.prefix("")] })
  var slow = 0
  for listing in listings {
    taken = time_search(start, wanted, listing)
    Console.print("{listing.title}: {taken.ms()} ms, against {brief.ms()} ms")
    if taken > brief * 5 { slow += 1 }
  }

  slow
}

fn main() -> u8 {
  everything: List<Rule> = [Rule.prefix("")]
  configs = List.filled_by(count, n => Object("cfg/{n}", [("size", :int(n)), ("up", :flag(true))]))
  by_object = configs.map(object => Rule.object(object.id))
  by_label = List.filled_by(count, n => Rule.prefix("cfg/").labeled("size", :int(n)))
  var slow = count_slow(configs, configs, [
    Listing { title: "a rule for each object", owns: by_object },
    Listing { title: "a prefix for each", owns: configs.map(object => Rule.prefix(object.id)) },
    Listing { title: "a label for each", owns: everything + by_label },
    Listing { title: "a target for each", owns: everything, targets: by_object },
  ])

  // Here and below, every run writes the whole world, so each rule is needed for a write.
  slow += count_slow([], configs.map(object => Object(object.id)), [
    Listing { title: "a rule for each new object", owns: by_object },
  ])

  hosts = List.filled_by(count, n => "host{n}")
  zone = Rule.object("zone")
  bare = zone.all_but(hosts)
  by_field = hosts.map(host => zone.only([host]))
  slow += count_slow(
    [Object("zone")],
    [Object("zone", hosts.map(host => (host, :int(1))))],
    [
      Listing { title: "one rule that lists each field", owns: [bare, zone.only(hosts)] },
      Listing { title: "a rule for each field", owns: by_field + [bare] },
      Listing { title: "a target for each field", owns: everything, targets: by_field },
    ],
  )

  if slow > 0 { 1 } else { 0 }
}
