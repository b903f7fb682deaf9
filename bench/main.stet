// Times runs with many objects, and runs with many rounds.
import converge { Controller, Object, Problem, Rule, Search, System, World, Write }

// Keeps a copy of each source. It works backward, which is the slowest order to create them in.
fn mirror(view: World) -> List<Write> {
  var writes = List<Write>()
  for source in reverse view.objects("source/") {
    id = "copy/{source.id}"
    if view.get(id) != source.fields { writes.push(:put(Object { id, fields: source.fields })) }
  }

  writes
}

fn count_up(view: World, modulus: Int) -> List<Write> {
  [:set("clock", "ticks", :int(((view.get("clock")?.int("ticks") else 0) + 1) % modulus))]
}

fn system(sources: Size, modulus: Int? = none, max_rounds: Int = 100) -> System {
  start =
    List.filled_by(sources, n => Object("source/{n}", [("size", :int(n)), ("up", :flag(true))]))
  var controllers: List<Controller> = [Controller("mirror", [Rule.prefix("copy/")], mirror)]
  if modulus is some(top) {
    controllers.push(Controller("clock", [Rule.object("clock")], count_up(_, top)))
  }

  System(start + [Object("clock")], controllers, max_rounds: max_rounds)
}

fn time<E>(title: Str, work: fn() -> List<Problem> fails E) fails E {
  start = Clock.monotonic()
  problems = work()
  Console.print("{title}: {problems} in {(Clock.monotonic() - start).ms()} ms")
}

fn main() {
  time("100,000 objects, settled", () => system(50_000).run().problems())
  time("100,000 objects, 100 rounds", () => system(50_000, modulus: 999).run().problems())
  time("2,000 objects, 200 random runs", () => system(1_000).explore(Search {}).problems())
  time("2,000 objects, a sweep of 1,000 writes", () => system(1_000).sweep().problems())
  time("a loop of 100,000 rounds", () => system(1, 100_000, max_rounds: 200_000).run().problems())
}
