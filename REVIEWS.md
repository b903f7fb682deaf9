# Reviews

## 2027-01-09, at b7834b6 (after intervals)

Tried, from a separate program that added the package: README.md's two examples; intervals from 1 to
the largest Int, and on both sides of `max_rounds`; slow controllers with crashes, outdated views,
fights and sweeps; an empty system; empty and non-ASCII names; extreme seeds and values; and scripts
of up to 300 disturbances. With every interval 1, the surveys, sweeps and reports of 1,500 random
systems had the same text as at 744e3dc, and the bench's times were close to the old ones.

No wrong answer or panic was found. Both bugs are minutes of work where seconds would do, in a
program built by `stet build`.

### Bugs

**1. A search takes minutes once it finds a bug that needs a long outdated view.** README.md tells
the owner of a slow controller to raise `max_outdated_rounds`, and gives no such cost for it.

```stet
// Like the demo's hasty replicator.
fn hasty(view: World, edit memory: Fields) -> List<Write> {
  var writes = List<Write>()
  for _ in view.ids("pod/").size..3 {
    serial = memory.int("serial") else 0
    memory.set("serial", :int(serial + 1))
    writes.push(:create(Object("pod/{serial}")))
  }

  writes
}

fn three(world: World) -> Bool { world.ids("pod/").size == 3 }

fn main() {
  objects = List.filled_by(2000, i => Object("cfg/{i}", [("size", :int(i)), ("up", :flag(true))]))
  slow = Controller.with_memory("r", [Rule.prefix("pod/")], hasty).with_interval(300)
  system = System(objects, [slow], [:passes("three", three)], max_rounds: 900)
  chaos = Chaos { crashes: false, max_outdated_rounds: 3000 }
  Console.print("{system.explore(Search { seed: 1, runs: 10, chaos })}")
}
```

- Right: a survey of 11 runs with one finding, in seconds. With a sound controller of the same
  interval, the same search takes 4 seconds (1 with seed 0).
- Seen: the right finding, "play 1 round; remove pod/2; outdate r's view for 600 rounds", after
  **340 to 355 seconds** (75 with seed 0). With a limit of 1,000 and 20 runs, seeds 0 to 2 take 10
  to 29 seconds, against 2 for the sound controller with seed 0.

**2. A search takes minutes if ownership lists its objects one by one.** That is how to own a given
list of objects whose ids share no prefix, and README.md gives no cost for the number of rules.

```stet
fn restore(view: World, wanted: [Object]) -> List<Write> {
  wanted.filter(o => view.get(o.id) != o.fields).map(o => Write.put(o))
}

fn main() {
  objects = List.filled_by(5000, i => Object("cfg/{i}", [("size", :int(i)), ("up", :flag(true))]))
  owns = objects.map(o => Rule.object(o.id))
  Console.print("{System(objects, [Controller("m", owns, restore(_, objects))]).explore()}")
}
```

- Right: about a second. With `owns = [Rule.prefix("cfg/")]`, the same survey takes 1.2 seconds, and
  one `run` with the 5,000 rules takes 5 ms.
- Seen: the right survey after **80 to 140 seconds**. With 2,000 objects it takes 21 seconds, where
  README.md says "about a second" for a world of that size.

### For the owner to decide

README.md or NOTES.md names each of these gaps. Each was tried, and could hurt a user.

1. **The default search misses an outdated-view bug from an interval of 3 up.** `hasty` above, with
   no other objects and `Chaos { crashes: false }`, is caught with an interval of 1 or 2. With 3, 4
   or 10 the survey says "No problems found.", since no view lasts for two of its turns. README.md
   only speaks of covering one turn. Should the default limit follow the intervals?
2. **A sound controller fails `check` from an interval of 51 up,** with the default `max_rounds`.
   The ticket's `sync`, made to recreate `web` too, is said to "neither settle nor repeat". From 101
   up that is so even with no script and a correct world, though round 1 showed that nobody wants a
   change. The text then lists nothing as changing, and doesn't mention the interval.
3. **Slow bystanders hide a plain fight.** Two controllers of interval 1 fight over `web.replicas`,
   beside two quiet ones with intervals 10 and 11. The only problem is `:undecided`, and not
   `:fight`, though the text shows the field and both names.
4. **A crash that waits hides another controller's repair.** A controller raises `web.replicas` by 1
   a round, up to 10, so "play 1 round; alter web.replicas to 0" takes 10 rounds to repair. Put
   "crash slow after 0 writes" before the damage, for an unrelated controller with interval 20, and
   the report says "0 rounds of repair".
5. **An innocent controller is named in a fight.** `deploy` deletes and creates `pod` at every turn,
   and `status` only sets `pod.ready` when it is missing. The one problem is "deploy and status undo
   each other's work for ever", and deploy's endless rewrite isn't one. `status` is also named
   beside a real fight between a creator and a deleter. NOTES.md's rule 5 says "no bystander".
6. **A field that isn't owned can be wiped without a report.** A controller that owns
   `Rule.object("web").all_but(["status"])` deletes `web` and creates it without `status`. The run
   settles with no problem, though SPEC.md is about "damage to unowned objects".
7. **A misspelled target field goes unnoticed beside a good one.** With the target
   `Rule.object("web").only(["replicas", "versoin"])`, the survey says "No problems found.", though
   nobody repairs `version`.

## 2027-01-09, at 6c6767c (second look, same code)

Tried, from separate programs that added the package, what the review above didn't: controllers that
feed on their own output; wide objects, long texts and up to 1,000 controllers; two faults in one
system; and `check` in a caller's `stet test`, and a caller's `stet release`. I also built 3,000
systems from a known answer, with ownership by label, all four kinds of value, odd names and
intervals of 1 to 4. Each was sound, or had one planted fight, endless rewrite, endless idle write
or trespass. Every survey and sweep had just the planted problem, and the surveys' scripts replayed.

No wrong verdict was found. The times are from `stet build`. The bugs above weren't tried again.

### Bugs

**1. A value that doubles every round gets no report, and eats the machine's memory.** README.md
says that a run with "a field or a memory that grows for ever" is `:undecided`, and SPEC.md promises
to find endless rewrites. This needs just two objects and the default settings.

```stet
// Adds one list to the other, and forgets to leave out what is there already.
fn merge(view: World, from: Str, to: Str) -> List<Write> {
  some(:list(theirs)) = view.field(from, "members") else return []
  some(:list(ours)) = view.field(to, "members") else return []
  if ours == theirs { [] } else { [:set(to, "members", :list(ours + theirs))] }
}

fn main() {
  a = Object("a", [("members", :list([:text("ann")]))])
  b = Object("b", [("members", :list([:text("bo")]))])
  push = Controller("push", [Rule.object("b")], merge(_, "a", "b"))
  pull = Controller("pull", [Rule.object("a")], merge(_, "b", "a"))
  Console.print("{System([a, b], [push, pull]).run().problems()}")
}
```

- Right: an undecided run that names `a.members` and `b.members`, as `max_rounds: 10` gives at once.
- Seen: nothing is printed, and memory reaches **about 4 GB in 3 to 6 seconds**, where I stopped it.
  With `max_rounds: 15` it ends, using 1.5 GB, and with 18 it too had to be stopped. So did one
  controller that sets a text to `json.quote` of itself at each turn, with the default limit.

**2. A search takes over a minute if a rule lists many fields.** This is like bug 2 above, but has
one rule and one object, and a single run is slow too.

```stet
fn fill(view: World, hosts: [Text]) -> List<Write> {
  hosts
    .filter(host => view.field("zone", host) != :int(1))
    .map(host => Write.set("zone", host, :int(1)))
}

fn main() {
  hosts = List.filled_by(5000, i => "host{i}")
  owns = [Rule.object("zone").only(hosts)]
  Console.print("{System([Object("zone")], [Controller("dns", owns, fill(_, hosts))]).explore()}")
}
```

- Right: a clean survey in a second or two.
- Seen: that survey after **82 seconds**, and one `run` takes 0.46. With one field as the only
  target it takes 98 seconds, against 1.6 for the same survey when `owns` is
  `[Rule.object("zone").all_but(["x"])]`. With 2,000 fields those two take 16 and 0.8.

**3. A huge `max_outdated_rounds` panics.** This is minor, since few would write it.

- Input: `explore(Search { chaos: Chaos { max_outdated_rounds: Int.max_value() } })`, on one
  controller that mirrors one object. The field's type allows any Int from 1 up.
- Right: a survey, or a refusal of the setting where it is given.
- Seen: "stopped: Where at …/core/chaos.stet:91 (not a valid Size)", in the middle of the search.

### For the owner to decide

Each was tried, and could hurt a user.

1. **A survey shows one trespass for each controller, however many places it damages.** `s` owns `a`
   and `b`. When `a` is missing it creates it and sets `other.note`, and when `b` is missing it
   creates it and deletes `secret`. Start with `b`, `other` and `secret`. Then 94 of the default
   search's 201 runs delete `secret`, but the survey only has "s wrote other.note once". `check`
   does fail, and `run([:remove("b")])` reports the deletion. But SPEC.md says "Every write outside
   a controller's ownership is reported", and neither README.md nor NOTES.md makes an exception for
   surveys. Likewise, two controllers that each miss their own goal give one finding, with one goal.
2. **Misspelled ownership lets a controller that does nothing pass `check`.** Start with a correct
   `web`, the goal `:has(web)`, and a controller that never writes and owns `Rule.object("wbe")`.
   The survey says "Runs: 201. Repaired: 201." and "No problems found.", since no run damaged
   anything. With `"web"` it fails. README.md says that default targets are never called unused.
   Should a search that found nothing at all to damage still pass?
3. **A controller with many objects hides a broken one with few.** Spell `web` correctly there, and
   add a sound controller that restores N other objects. Of seeds 0 to 19, the default search finds
   nothing with 1 for N = 100, with 9 for 500, and with 16 for 2,000. With seed 1 and N = 2,000 it
   finds nothing even if `web` is one of two given targets. README.md says that a used target "may
   still never be hit", but its examples are rare cases, and this is an ordinary one.
4. **A search goes on for minutes after its first run has shown runaway growth.** A controller
   creates `ID.bak` for each `doc/` that lacks one, including its own backups. From 50 objects, the
   default search takes 158 seconds and 1.6 GB, and `runs: 0` finds the same one problem in 0.2
   seconds. About half of that one run is the controller's own work, so I don't count it as a bug.
5. **A sweep of a rolling update costs far more than README.md's figure.** That is about a second
   for 1,000 writes in one round. With one write a round to 1,000 objects, and `max_rounds: 1050`,
   it takes 59 seconds, and with 200 it takes 0.6.
