# Reviews

## 2027-01-09, at b7834b6 (after intervals)

Tried, from a separate program that added the package: README.md's two examples; intervals from 1 to
the largest Int, and on both sides of `max_rounds`; slow controllers with crashes, outdated views,
fights and sweeps; an empty system; empty and non-ASCII names; extreme seeds and values; and scripts
of up to 300 disturbances. With every interval 1, the surveys, sweeps and reports of 1,500 random
systems had the same text as at 744e3dc, and the bench's times were close to the old ones.

No wrong answer or panic was found. Both bugs are minutes of work where seconds would do, in a
program built by `stet build`.

### Bugs

**1. A search takes minutes once it finds a bug that needs a long outdated view.** README.md tells
the owner of a slow controller to raise `max_outdated_rounds`, and gives no such cost for it.

```stet
// Like the demo's hasty replicator.
fn hasty(view: World, edit memory: Fields) -> List<Write> {
  var writes = List<Write>()
  for _ in view.ids("pod/").size..3 {
    serial = memory.int("serial") else 0
    memory.set("serial", :int(serial + 1))
    writes.push(:create(Object("pod/{serial}")))
  }

  writes
}

fn three(world: World) -> Bool { world.ids("pod/").size == 3 }

fn main() {
  objects = List.filled_by(2000, i => Object("cfg/{i}", [("size", :int(i)), ("up", :flag(true))]))
  slow = Controller.with_memory("r", [Rule.prefix("pod/")], hasty).with_interval(300)
  system = System(objects, [slow], [:passes("three", three)], max_rounds: 900)
  chaos = Chaos { crashes: false, max_outdated_rounds: 3000 }
  Console.print("{system.explore(Search { seed: 1, runs: 10, chaos })}")
}
```

- Right: a survey of 11 runs with one finding, in seconds. With a sound controller of the same
  interval, the same search takes 4 seconds (1 with seed 0).
- Seen: the right finding, "play 1 round; remove pod/2; outdate r's view for 600 rounds", after
  **340 to 355 seconds** (75 with seed 0). With a limit of 1,000 and 20 runs, seeds 0 to 2 take 10
  to 29 seconds, against 2 for the sound controller with seed 0.

**2. A search takes minutes if ownership lists its objects one by one.** That is how to own a given
list of objects whose ids share no prefix, and README.md gives no cost for the number of rules.

```stet
fn restore(view: World, wanted: [Object]) -> List<Write> {
  wanted.filter(o => view.get(o.id) != o.fields).map(o => Write.put(o))
}

fn main() {
  objects = List.filled_by(5000, i => Object("cfg/{i}", [("size", :int(i)), ("up", :flag(true))]))
  owns = objects.map(o => Rule.object(o.id))
  Console.print("{System(objects, [Controller("m", owns, restore(_, objects))]).explore()}")
}
```

- Right: about a second. With `owns = [Rule.prefix("cfg/")]`, the same survey takes 1.2 seconds, and
  one `run` with the 5,000 rules takes 5 ms.
- Seen: the right survey after **80 to 140 seconds**. With 2,000 objects it takes 21 seconds, where
  README.md says "about a second" for a world of that size.

### For the owner to decide

README.md or NOTES.md names each of these gaps. Each was tried, and could hurt a user.

1. **The default search misses an outdated-view bug from an interval of 3 up.** `hasty` above, with
   no other objects and `Chaos { crashes: false }`, is caught with an interval of 1 or 2. With 3, 4
   or 10 the survey says "No problems found.", since no view lasts for two of its turns. README.md
   only speaks of covering one turn. Should the default limit follow the intervals?
2. **A sound controller fails `check` from an interval of 51 up,** with the default `max_rounds`.
   The ticket's `sync`, made to recreate `web` too, is said to "neither settle nor repeat". From 101
   up that is so even with no script and a correct world, though round 1 showed that nobody wants a
   change. The text then lists nothing as changing, and doesn't mention the interval.
3. **Slow bystanders hide a plain fight.** Two controllers of interval 1 fight over `web.replicas`,
   beside two quiet ones with intervals 10 and 11. The only problem is `:undecided`, and not
   `:fight`, though the text shows the field and both names.
4. **A crash that waits hides another controller's repair.** A controller raises `web.replicas` by 1
   a round, up to 10, so "play 1 round; alter web.replicas to 0" takes 10 rounds to repair. Put
   "crash slow after 0 writes" before the damage, for an unrelated controller with interval 20, and
   the report says "0 rounds of repair".
5. **An innocent controller is named in a fight.** `deploy` deletes and creates `pod` at every turn,
   and `status` only sets `pod.ready` when it is missing. The one problem is "deploy and status undo
   each other's work for ever", and deploy's endless rewrite isn't one. `status` is also named
   beside a real fight between a creator and a deleter. NOTES.md's rule 5 says "no bystander".
6. **A field that isn't owned can be wiped without a report.** A controller that owns
   `Rule.object("web").all_but(["status"])` deletes `web` and creates it without `status`. The run
   settles with no problem, though SPEC.md is about "damage to unowned objects".
7. **A misspelled target field goes unnoticed beside a good one.** With the target
   `Rule.object("web").only(["replicas", "versoin"])`, the survey says "No problems found.", though
   nobody repairs `version`.
