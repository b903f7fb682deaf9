# converge

A Stet package that tests controllers which repair a world toward a declared goal. You give it
controllers, what each one owns, and some starting objects. It applies their writes while it removes
objects, alters fields and outdates their views, and then lets them settle. It reports how many
rounds the repair took, writes that change nothing, writes outside ownership, and fights that never
end, by field and controller.

## Start

Add it with `stet add PATH/TO/converge local/converge`. Then:

```stet
import local/converge { Controller, Object, Rule, System, World, Write }

// A controller looks at the world, and returns the writes that it wants.
fn keep_replicas(view: World, wanted: Int) -> List<Write> {
  if view.field("web", "replicas") == :int(wanted) { return [] }
  [:set("web", "replicas", :int(wanted))]
}

fn main() {
  web = Object("web", [("replicas", :int(3))])
  owns = [Rule.object("web").only(["replicas"])]
  scaler = Controller("scaler", owns, keep_replicas(_, 3))

  // In a test, this is all you need. It tries 200 random scripts, and panics if it finds a problem.
  System([web], [scaler], goals: [:has(web)]).check()

  // Or write a script of your own. Here a second controller wants another number.
  rival = Controller("sync", [], keep_replicas(_, 2))
  report = System([web], [scaler, rival]).run([:outdate("scaler", 2), :erase("web", "replicas")])
  Console.print("{report}")
}
```

```text
Script: outdate scaler's view for 2 rounds; erase web.replicas
Never settles: round 3 repeats for ever.
  web.replicas, by scaler and sync: 2 -> 3 (scaler) -> 2 (sync)
Writes outside ownership:
  sync wrote web.replicas 2 times, starting in round 1
```

demo/main.stet finds three different bugs in a small service, and then passes their mended versions.

## The parts

**The world** is a set of objects, each with an id and fields. A value is a `:text`, an `:int`, a
`:flag` or a `:list`. Read a view with `get(id)`, `has(id)`, `field(id, name)`, `ids(prefix)` and
`objects(prefix)`.

**A controller** is a named function that uses no ports. If it keeps something between turns, use
`Controller.with_memory`, whose function also takes `edit memory: Fields`. In a round, each
controller has one turn, in order, and sees the writes of those before it. It has to cope with
missing objects and fields, since a panic in it ends the test.

| Write | Does |
|-|-|
| `:create(object)` | Adds the object, unless its id is in use. |
| `:put(object)` | Adds it, or replaces all of its fields. |
| `:set(id, field, value)`, `:unset(id, field)` | Changes one field, if the object exists. |
| `:delete(id)` | Removes the object, if it exists. |

**Ownership** is a list of rules. Start from `Rule.object(id)` or `Rule.prefix("pod/")`, and narrow
it with `.labeled(field, value)`, and with `.only(fields)` or `.all_but(fields)`. A rule with `only`
gives no right to create or delete. Any other lets its controller delete the object, along with
every field in it. A write outside ownership is reported, and is still applied.

**Goals** are checked once a run has settled: `:has(object)`, `:lacks(id)` or
`:passes(name, function)`. Give some, because a controller that does nothing settles too.

**A script** is a list of steps, after which the controllers are left to settle.

| Step | Does |
|-|-|
| `:play(rounds)` | Lets the controllers work for that many rounds. |
| `:settle` | Lets them work until the state repeats, or `max_rounds` is reached. Only the last settling of a run is judged, which is the one after the script. A fight or an unmet goal here isn't reported if a later step ends it. |
| `:remove(id)`, `:alter(id, field, value)`, `:erase(id, field)` | Damages the world. |
| `:outdate(controller, rounds)` | Freezes its view as it is now, for that many rounds. |
| `:move_first(controller)` | Changes the order of turns. |

| On a `System` | Gives |
|-|-|
| `run(script)` | A `Report`: the outcome, `trespasses`, `idle_writes`, the final `world`, the `log` of every write, and `problems()`. |
| `explore(search)` | A `Survey` of random scripts: the slowest repair, any `unused_targets`, and a shrunk script for each problem. Pass that to `run` to see it again. |
| `check(search)` | Nothing. If that survey has a problem or an unused target, it panics with the survey's text, which fails a test. |

A `Search` sets the `seed`, the number of `runs` and the `chaos`. By default, random scripts only
aim at what some controller owns, though an object that is removed loses all of its fields. To
choose, write `Search { chaos: Chaos { targets: rules } }`. A `Chaos` also has `max_disturbances`, 6
by default, and `max_outdated_rounds`, 3 by default, which is how long one view may be shown for.

A target that you give is **unused** if, by itself, it offers no object to remove and no field to
alter: not in the starting world, nor after any step or at the end of any run that the survey
counts. That is usually a misspelling, so `check` fails, though the search still runs in full. The
default targets are never called unused, and an empty list means "do no damage". The limit is that
one misspelled field in a rule that also has a good one isn't noticed. And a target that is used
may still never be hit, as when it only appears as a run ends, or its one field is another target's
label.

A failed test shows only the first 2,000 bytes or so of a survey, which begins with a list of its
problems and its unused targets. To read the rest, print what `explore` returns.

| Outcome | Means |
|-|-|
| `:settled(rounds, unmet)` | Every controller has seen the current world, and none will change it again. `rounds` runs from when disturbances stopped to the last change. |
| `:endless(period, churn)` | The world and all memories have repeated, with changes in between. `churn` says who changes what. |
| `:undecided(churn, restless)` | Nothing repeated within the system's `max_rounds`, which is 100 by default. Either raise that, or look for a field or a memory that grows for ever. |

In the rounds that repeat, a place that two or more controllers change is a **fight**, and one that
a single controller changes is an **endless rewrite**. But a run can't show why a controller wrote,
and it may only be following a fight. So if those rounds have a fight, the other places aren't
problems. They stay in `churn`, and the text lists them under "Also changing, perhaps because of the
fight". The limit is that a real endless rewrite only becomes a problem in a run without a fight,
and that a follower is still named if it follows an endless rewrite, or shares a changing place with
another controller.

A run keeps every write, and the state of every round of settling. In bench/main.stet, 200 random
runs on 2,000 objects take about a second, and 100 rounds on 100,000 take 8 seconds and 600 MB.
Adding or deleting an object moves all those with later ids, so adding 100,000 in reverse order, or
deleting them in order, takes 4 seconds, and twice as many take over 20. While a target is still
unused, each script is played a second time to look for it, which can make a search take two or
three times as long.

## What's proved

These hold in runs that finish, and say nothing of one in which a controller or a goal panics or
never returns. No claim or proof step assumes anything else about a controller. But Stet proves a
claim for the functions that a program stores, which here are those of demo/ and bench/, and proves
it again for yours if a claim of your own relies on it. Most are on `System.run` and
`System.explore`, in core/setup.stet.

**A run.** Its log and final world are just what the script leads to, as core/meaning.stet defines
each step. Each controller has its turn, with its own memory and the right view, and every write is
applied and logged with what was found about it. A script is refused only if a step misses.

**An outcome.**
- A run is called settled or endless only if its last rounds lead from the final world and memories
  back to the same ones, and came after the last disturbance and the last outdated view. It is
  settled if those rounds have no changes, and endless if they have some. They would repeat for
  ever.
- When a run is settled, no controller would ask for a change in any later round, going on from the
  memory that it really ended with.
- Settling stops at the first repeat, so a run is undecided only if there was none in `max_rounds`.
- The rounds of repair run from when disturbances stopped to the last change. `unmet` is empty
  exactly when every goal is met.

**A rule.** `labeled`, `only` and `all_but` each narrow it by just what they say, and never widen it.

**A write.**
- It does what the table of writes says, and nothing else. Its changes name just the places that
  differ, with their contents before and after, and it has none exactly when the world is as it was.
- Its trespasses are just the places that it needs and its controller doesn't own. A `:set`,
  `:unset` or `:delete` needs the place that it names, a `:put` those that it changes, and a
  `:create` both. If no rule selects its object, it is a trespass on the place that it names.

**A report.**
- It lists every trespass that is in its log, and no other.
- It counts the idle writes of each controller and place, and calls them endless just if one is in
  the rounds that repeat.
- Each place that an endless or undecided outcome names has just the changes that were made to it in
  those last rounds. No change is left out, unless it is to a field and its write also created or
  deleted the object.
- `problems()` has just the problems that the report shows. A fight names everyone who changed one
  of those places, and nobody else.
- If two controllers change one of the places that an endless outcome names, nobody is said to undo
  its own work. Otherwise each controller that changes one of them is named for an endless rewrite.
- A run that doesn't settle always has a problem.

**A survey.**
- It has a finding for every problem of every run that it counts, and of every script that it shows.
  Running a finding's script gives its report again, with that problem in it.
- Its counts of runs and of repaired runs are right. None of those repairs was slower than
  `slowest_repair`, whose script takes that many rounds.
- Its unused targets are just those that you gave and that are unused, as defined above.
- `check` returns only if the search that it was given finds nothing, and has no unused target.
- A random script, as it is drawn and as it is shown, only removes, alters or erases its targets, and
  never alters or erases a label that a target rule selects the object by. It only outdates a view
  that is current, and for no more than `max_outdated_rounds`.

A `System` keeps the objects, controllers, goals and limit that it is given, and is refused exactly
when an id or a controller's name is used twice.

## What's only tested

A separate model is compared with the package on random controllers and scripts (tests/model.tests),
and surveys with their own runs on random systems (tests/survey.tests and tests/targets.tests). They
check most of the above again, and these, which no proof covers:
- Which fields a fight leaves out for only coming and going with their object, and which memories an
  undecided run names.
- What an unmet goal says is wrong, and the order of a report's lists and of unused targets.
- That a shrunk script needs each of its steps and rounds, to show what it does or to keep to the
  `Chaos`.
- That a survey has the problems of the scripts that shrinking tried and didn't keep, and its count
  of idle writes.
- That `Rule.object`, `Rule.prefix` and `Controller`'s functions build what they are asked to.

Other tests cover that random scripts are varied, follow their seed, keep to `max_disturbances` and
reach every target; that `check` passes sound controllers; which error a refusal gives; building
`Fields` and reading a view; and the text of reports and surveys, including that it shows every
changing place. The claims read a world through `get`, `has` and `field`, as the code does.
