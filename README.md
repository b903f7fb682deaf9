# converge

A Stet package that tests controllers which repair a world toward a declared goal. You give it
controllers, what each one owns, and some starting objects. It applies their writes while it removes
objects, alters fields and outdates their views, and then lets them settle. It reports how many
rounds the repair took, writes that change nothing, writes outside ownership, and fights that never
end, by field and controller.

## Start

Add it with `stet add PATH/TO/converge local/converge`. Then:

```stet
import local/converge { Controller, Object, Rule, System, World, Write }

// A controller looks at the world, and returns the writes that it wants.
fn keep_replicas(view: World, wanted: Int) -> List<Write> {
  if view.field("web", "replicas") == :int(wanted) { return [] }
  [:set("web", "replicas", :int(wanted))]
}

fn main() {
  web = Object("web", [("replicas", :int(3))])
  owns = [Rule.object("web").only(["replicas"])]
  scaler = Controller("scaler", owns, keep_replicas(_, 3))

  // In a test, this is all you need. It tries 200 random scripts, and panics if it finds a problem.
  System([web], [scaler], goals: [:has(web)]).check()

  // Or write a script of your own. Here a second controller wants another number.
  rival = Controller("sync", [], keep_replicas(_, 2))
  report = System([web], [scaler, rival]).run([:outdate("scaler", 2), :erase("web", "replicas")])
  Console.print("{report}")
}
```

```text
Script: outdate scaler's view for 2 rounds; erase web.replicas
Never settles: round 3 repeats for ever.
  web.replicas, by scaler and sync: 2 -> 3 (scaler) -> 2 (sync)
Writes outside ownership:
  sync wrote web.replicas 2 times, starting in round 1
```

demo/main.stet finds three different bugs in a small service, and then passes their mended versions.

## The parts

**The world** is a set of objects, each with an id and fields. A value is a `:text`, an `:int`, a
`:flag` or a `:list`. Read a view with `get(id)`, `has(id)`, `field(id, name)`, `ids(prefix)` and
`objects(prefix)`.

**A controller** is a named function that uses no ports. If it keeps something between turns, use
`Controller.with_memory`, whose function also takes `edit memory: Fields`. In a round, each
controller has one turn, in order, and sees the writes of those before it. It has to cope with
missing objects and fields, since a panic in it ends the test.

| Write | Does |
|-|-|
| `:create(object)` | Adds the object, unless its id is in use. |
| `:put(object)` | Adds it, or replaces all of its fields. |
| `:set(id, field, value)`, `:unset(id, field)` | Changes one field, if the object exists. |
| `:delete(id)` | Removes the object, if it exists. |

**Ownership** is a list of rules. Start from `Rule.object(id)` or `Rule.prefix("pod/")`, and narrow
it with `.labeled(field, value)`, and with `.only(fields)` or `.all_but(fields)`. A rule with `only`
gives no right to create or delete. A write outside ownership is reported, and is still applied.

**Goals** are checked once a run has settled: `:has(object)`, `:lacks(id)` or
`:passes(name, function)`. Give some, because a controller that does nothing settles too.

**A script** is a list of steps, after which the controllers are left to settle.

| Step | Does |
|-|-|
| `:play(rounds)`, `:settle` | Lets the controllers work. |
| `:remove(id)`, `:alter(id, field, value)`, `:erase(id, field)` | Damages the world. |
| `:outdate(controller, rounds)` | Freezes its view as it is now, for that many rounds. |
| `:move_first(controller)` | Changes the order of turns. |

| On a `System` | Gives |
|-|-|
| `run(script)` | A `Report`: the outcome, `trespasses`, `idle_writes`, the final `world`, the `log` of every write, and `problems()`. |
| `explore(search)` | A `Survey` of random scripts: the slowest repair, and a shrunk script for each problem. Pass that to `run` to see it again. |
| `check(search)` | Nothing. If that survey has a problem, it panics with the survey's text, which fails a test. |

A `Search` sets the `seed`, the number of `runs` and the `chaos`. By default, random scripts only
damage what some controller owns. To choose, write `Search { chaos: Chaos { targets: rules } }`.

| Outcome | Means |
|-|-|
| `:settled(rounds, unmet)` | Every controller has seen the current world, and none will change it again. `rounds` runs from when disturbances stopped to the last change. |
| `:endless(period, churn)` | The world and all memories have repeated, with changes in between. `churn` says who changes what. |
| `:undecided(churn, restless)` | Nothing repeated within the system's `max_rounds`, which is 100 by default. Either raise that, or look for a field or a memory that grows for ever. |

A run keeps every write, and the state of every round of settling. In bench/main.stet, 200 random
runs on 2,000 objects take about a second, and 100 rounds on 100,000 take 8 seconds and 600 MB.

## What's proved

These hold for any controllers, in runs that finish.

- A run is called settled or endless only once no view is outdated, and only if its last rounds,
  all after the last disturbance, lead from the final world and memories back to the same ones. It
  is settled if those rounds have no changes, and endless if they have some.
- When a run is settled, no controller that is shown the final world asks for a write that would
  change it.
- A write is found to change nothing exactly when it leaves the world as it was. Otherwise its
  changes name just the places that differ.
- A write that changes something outside its controller's rules is found to be a trespass, except
  that an object's owner may delete it, whoever owns its fields. So is one that is aimed outside
  them and changes nothing, where a `:put` only needs some rule that selects its object. Nothing
  that the rules give is ever named in a trespass.
- A report lists every trespass that is in its log, and no more.

## What's only tested

A separate model is compared with the package on random controllers and scripts. That covers what
the steps do and when they end, that every write reaches the log with what was found about it, that
a repeat is noticed at once, the count of repair rounds, the counts of idle writes, and who and what
a fight names. Goals, `problems()`, random scripts, shrinking, what an undecided run names, and the
text of reports have tests of their own.
