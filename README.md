# converge

converge is a Stet package for testing controllers. A controller is code that compares what exists
with what should exist, and makes corrections, as provisioning and synchronization code does.

You give the package your controllers, what each one owns, and some starting objects. It applies
their writes while it removes objects, alters fields, outdates their views and crashes them, and
then lets them settle. It reports how many rounds the repair took, writes that change nothing,
writes outside ownership, and fights that never end, by field and controller.

## Test your controllers

In your own project, add the package with `stet add PATH/TO/converge local/converge`. Then save this
as tests/scaler.tests, and run `stet test`:

```stet
import local/converge { Controller, Object, Rule, System, World, Write }

// A controller looks at the world, and returns the writes that it wants.
fn keep_replicas(view: World, wanted: Int) -> List<Write> {
  if view.field("web", "replicas") == :int(wanted) { return [] }
  [:set("web", "replicas", :int(wanted))]
}

test "the scaler repairs web" {
  web = Object("web", [("replicas", :int(3))])
  owns = [Rule.object("web").only(["replicas"])]
  scaler = Controller("scaler", owns, keep_replicas(_, 3))
  expect System([web], [scaler], goals: [:has(web)]).check() succeeds
}
```

`check` runs the system once undisturbed, and then through 200 random scripts of disturbances. If it
finds a problem, the test fails with a survey that names the problem and gives a short script that
shows it. To get that survey without failing, call `explore` in place of `check`.

In this package's folder, `stet run demo/main.stet` prints the surveys of three different bugs in a
small service, and then that of their mended versions.

## Run one script

`run` follows a script from a survey, or one of your own, and returns a report. Here a second
controller wants another number of replicas. Save this as fight.stet, and run `stet run fight.stet`:

```stet
import local/converge { Controller, Object, Rule, System, World, Write }

fn keep_replicas(view: World, wanted: Int) -> List<Write> {
  if view.field("web", "replicas") == :int(wanted) { return [] }
  [:set("web", "replicas", :int(wanted))]
}

fn main() {
  web = Object("web", [("replicas", :int(3))])
  scaler = Controller("scaler", [Rule.object("web").only(["replicas"])], keep_replicas(_, 3))
  rival = Controller("sync", [], keep_replicas(_, 2))
  report = System([web], [scaler, rival]).run([:outdate("scaler", 2), :erase("web", "replicas")])
  Console.print("{report}")
}
```

```text
Script: outdate scaler's view for 2 rounds; erase web.replicas
Never settles: round 3 repeats for ever.
  web.replicas, by scaler and sync: 2 -> 3 (scaler) -> 2 (sync)
Writes outside ownership:
  sync wrote web.replicas 2 times, starting in round 1
```

## Crash after every write

A sweep runs a script, and then runs it again for each write that came after its last step, crashing
the writer straight after that write. Nothing in it is random. This provisioner creates a disk and
then records it, so a crash in between leaks one. Save it as disks.stet, and run
`stet run disks.stet`:

```stet
import local/converge { Controller, Object, Rule, System, World, Write }

fn provision(view: World) -> List<Write> {
  if not view.has("web") or view.field("web", "disk") is not none { return [] }
  id = "disk/{view.ids("disk/").size}"
  [:create(Object(id)), :set("web", "disk", :text(id))]
}

fn has_one_disk(world: World) -> Bool { world.ids("disk/").size == 1 }

fn main() {
  owns: List<Rule> = [Rule.object("web").only(["disk"]), Rule.prefix("disk/")]
  disks = Controller("disks", owns, provision)
  system = System([Object("web")], [disks], goals: [:passes("one disk", has_one_disk)])

  // In a test, write system.check_sweep().
  Console.print("{system.sweep()}")
}
```

```text
Runs: 3. Repaired: 2. Writes that changed nothing: 0.
Found:
  the world settles short of its goal
Slowest repair: 1 round, after: no disturbances
Problem: the world settles short of its goal.
  Script: crash disks after 1 write
  Settled, after 1 round of repair.
  Goals not met:
    one disk
  Crashes:
    disks crashed in round 1, after 1 of 2 writes
```

To sweep a repair, end the script with the damage, as in `[:settle, :erase("web", "disk")]`.

## Describe a system

A `System` is made from the starting objects, the controllers and any goals. It is refused if two
objects have one id, or two controllers have one name.

**The world** is a set of objects, each with an id and fields. A value is a `:text`, an `:int`, a
`:flag` or a `:list`. Read a view with `get(id)`, `has(id)`, `field(id, name)`, `ids(prefix)` and
`objects(prefix)`.

**A controller** is a named function that uses no ports. If it keeps something between turns, use
`Controller.with_memory`, whose function also takes `edit memory: Fields`. In a round, each
controller has one turn, in order, and sees the writes of those before it. It has to cope with
missing objects and fields, since a panic in it ends the test. It returns a list of these writes:

| Write | Does |
|-|-|
| `:create(object)` | Adds the object, unless its id is in use. |
| `:put(object)` | Adds it, or replaces all of its fields. |
| `:set(id, field, value)`, `:unset(id, field)` | Changes one field, if the object exists. |
| `:delete(id)` | Removes the object, if it exists. |

**Ownership** is a list of rules. Start from `Rule.object(id)` or `Rule.prefix("pod/")`, and narrow
it with `.labeled(field, value)`, and with `.only(fields)` or `.all_but(fields)`. A rule with `only`
gives no right to create or delete. Any other lets its controller delete the object, along with
every field in it. A write outside ownership is reported, and is still applied.

**Goals** are optional, and are checked once a run has settled. A goal is `:has(object)`,
`:lacks(id)` or `:passes(name, function)`. Give some, because without them a world that settles
broken can't be told from a repaired one.

**An interval** slows a controller down. `Controller("sync", owns, sync).with_interval(3)` is the
same controller, with or without a memory, but has its turns only in rounds 1, 4, 7 and so on. In
the others it isn't asked, and its memory is left alone. An interval is at least 1, which is the
default, and if it is given twice, the later one stands. No step shifts the schedule, not even a
crash. A round is still a round, whoever has a turn in it: for `:play`, for an outdated view, for
`max_rounds` and for the rounds of repair.

## Scripts and outcomes

A script is a list of steps, after which the controllers are left to settle. It is refused if a step
names an object, a field or a controller that isn't there, though `:alter` may add a field.

| Step | Does |
|-|-|
| `:play(rounds)` | Lets the controllers work for that many rounds. |
| `:settle` | Lets them work until they have settled, the state repeats, or a limit is reached. Only the last settling of a run is judged, which is the one after the script. A fight or an unmet goal here isn't reported if a later step ends it. |
| `:remove(id)`, `:alter(id, field, value)`, `:erase(id, field)` | Damages the world. |
| `:outdate(controller, rounds)` | Freezes its view as it is now, for that many rounds. |
| `:move_first(controller)` | Changes the order of turns. |
| `:crash(controller, writes)` | At its next turn, makes only that many of its writes, counting any that change nothing or trespass. The rest are lost, and its memory is emptied, even if it asked for no more. It is back for the turn after that. A crash isn't a problem by itself. |

Each run has one of three outcomes.

| Outcome | Means |
|-|-|
| `:settled(rounds, unmet)` | Every controller has seen the current world, and none will change it again. `rounds` runs from when disturbances stopped to the last change. |
| `:endless(period, churn)` | The world and all memories have repeated, with the same turns ahead and with changes in between. `churn` says who changes what. |
| `:undecided(churn, restless)` | It neither settled nor repeated within the system's `max_rounds`, which is 100 by default. Either raise that, or look for a field or a memory that grows for ever. A run that passes `max_value_size` is undecided too. |

In the rounds that repeat, a place that two or more controllers change is a **fight**, and one that
a single controller changes is an **endless rewrite**. But a run can't show why a controller wrote,
and it may only be following a fight. So if those rounds have a fight, the other places aren't
problems. They stay in `churn`, and the text lists them under "Also changing, perhaps because of the
fight".

**A value that runs away** is stopped by the system's `max_value_size`, which is at least 1, and
100,000 by default. A value's size is 1, plus a text's bytes or the sizes of a list's items. If a
turn changes a field, in the world or in its memory, to a value over that limit, the run ends with
that round, and any remaining steps, outdated views and waiting crashes are dropped. Starting
objects and a script's alterations aren't judged. The report has `passed_max_value_size`, and its
outcome names what changed in that round, as in this part of a
report:

```text
Undecided: max_value_size was passed in round 11.
Still changing:
  b.members, by push
  a.members, by pull
```

## Reports and surveys

| On a `System` | Gives |
|-|-|
| `run(script)` | A `Report`: the outcome, `trespasses`, `idle_writes`, `crashes` with their lost writes, the final `world`, the `log` of every write that was made, and `problems()`. |
| `explore(search)` | A `Survey` of random scripts: the slowest repair, any `unused_targets`, and a shrunk script for each problem. Pass that to `run` to see it again. |
| `check(search)` | Nothing. If that survey has a problem or an unused target, it panics with the survey's text, which fails a test. |
| `sweep(script)` | A `Survey` of the script and of a crash after each later write. Each finding is the first run that shows it, and isn't shrunk. If there was no such write, `had_no_write_to_crash_after` is true. |
| `check_sweep(script)` | Nothing. It panics if that survey has a problem or had no write to crash after, or if the script is refused. |

A write outside ownership is called a **trespass**. All of one controller's trespasses are one
problem, so its finding may not show them all. A survey's `trespasses` maps each controller and
place that any run wrote outside ownership, even while shrinking, to the unshrunk script of the
first run that did, in the order first seen. The survey's text ends with those that no finding's
report shows:

```text
Other writes outside ownership:
  s wrote secret, after: crash s after 1 write
```

## Choose what a search damages

A `Search` sets the `seed`, the number of `runs` and the `chaos`. By default, random scripts only
aim at what some controller owns, though an object that is removed loses all of its fields. To
choose, write `Search { chaos: Chaos { targets: rules } }`. A `Chaos` also has `max_disturbances`, 6
by default, and `max_outdated_rounds`, 3 by default, which is how long one view may be shown for.
Random scripts crash controllers whatever the targets are, unless you set its `crashes` to false.

Each removal, alteration or erasure first picks evenly among the controllers whose ownership offers
one, or among your targets if you gave any, and then evenly within that. So a controller with many
objects doesn't hide one with few.

A target that you give is **unused** if, by itself, it offers no object to remove and no field to
alter: not in the starting world, nor after any step or at the end of any run that the survey
counts. That is usually a misspelling, so `check` fails, though the search still runs in full. An
empty list of targets means "do no damage".

If you give no targets, each controller's rules are judged in the same way, and if none of them is
used, they are all unused targets. A controller with one used rule, or with no rules, is fine.
Giving targets turns this off, which is also the way to pass a controller that only owns things that
never appear.

## Limits and costs

### What a search or a sweep can miss

- Random scripts never add an object or a field, and goals are checked only at the end of a run.
- One neglected object among a controller's many may be missed. To aim at it, make it a target of
  its own.
- A target that is used may still never be hit, as when it only appears as a run ends, or its one
  field is another target's label.
- One misspelled field in a rule that also has a good one isn't noticed. With no targets given, nor
  is one misspelled rule beside a good one.
- A random script's pauses are `:settle` or 1 to 3 rounds, so to be sure that an outdated view
  covers a slow controller's turn, raise `max_outdated_rounds` or write that script. A bug that
  needs one outdated view over two turns is missed from an interval of 3 up, unless you raise
  `max_outdated_rounds`. The largest Int there makes the search panic.
- Each run of a sweep adds just one crash, and always straight after a write. For a bug that needs
  two, put the first in the script. For one that needs a crash before a turn's first write, or in a
  turn with none, write that script or use `explore`.

### What a report or a survey can hide

- A controller may wipe a field that it doesn't own, unreported, by deleting and creating its
  object.
- A survey has one finding for all unmet goals, so one may hide another.
- A real endless rewrite only becomes a problem in a run without a fight. A controller that only
  follows another is still named if it follows an endless rewrite, or shares a changing place with
  another controller.
- The rounds of repair leave out those in which a view is outdated or a crash waits for its turn, so
  a slow controller's crash can hide the time that another took.
- A failed test shows only the first 2,000 bytes or so of a survey, which begins with a list of its
  problems and its unused targets. To read the rest, print what `explore` returns.

### Runs that stay undecided

- A heartbeat, or a fight that raises a counter, is only ever undecided, since its state never
  repeats.
- Intervals need room in `max_rounds`. A slow controller may take one interval to see damage, and
  another to see that it is mended. A fight, or a memory that goes round in a loop, only gets its
  verdict once all the intervals have lined up again, which takes 1,001 rounds for 7, 11 and 13.
  Until then the run is undecided.

### Time and memory

- A run keeps every write, and the state of every round of settling. In bench/main.stet, 200 random
  runs on 2,000 objects take about a second, and 100 rounds on 100,000 take 8 seconds and 600 MB.
- The number of objects and fields isn't bounded. A search on objects that multiply can take minutes
  and gigabytes, and a controller that keeps doubling them can use up the machine's memory.
- Adding or deleting an object moves all those with later ids, so adding 100,000 in reverse order,
  or deleting them in order, takes 4 seconds, and twice as many take over 20.
- A sweep costs one whole run for each write, so it grows at least with the square of their number.
  In bench/main.stet, 1,000 writes in one round on 2,000 objects take about a second. Twice as many
  of each take 7 seconds, and five times as many take over a minute. A sweep of 1,000 writes, one in
  each round, takes about a minute. A controller that never stops writing adds runs for every round
  that was played, up to `max_rounds`.
- Shrinking an outdated view of hundreds of rounds can take minutes.
- While a target is still unused, each script is played a second time to look for it, which can make
  a search take two or three times as long.
- A round of settling costs its copy of the state even if nobody has a turn, so 200 random runs on
  2,000 objects take about 12 seconds with an interval of 300.
- A crash waits for its turn whatever `max_rounds` is, at about 25 bytes a round, so keep intervals
  under some millions.
- Rules are indexed by id, label and field. In bench/listing.stet, a search of 5,000 objects or
  fields with a rule for each takes 2 to 4 seconds, against about 2 with one rule for all. Rules
  that differ only in a label that isn't their last are still read one by one, so give the narrowest
  label last.

## What's proved

Stet's prover checks the statements below for every script and every world. They hold in runs that
finish, and say nothing of one in which a controller or a goal panics or never returns. No claim or
proof step assumes anything else about a controller. But Stet proves a claim for the functions that
a program stores, which here are those of demo/ and bench/, and proves it again for yours if a claim
of your own relies on it. Most of the claims are on the methods of `System`, in core/setup.stet.

**A run.** Its log and final world are just what the script leads to, as core/meaning.stet defines
each step. Each controller has its turns in just the rounds that its interval gives, with its own
memory and the right view, and every write is applied and logged with what was found about it,
unless a crash loses it. A script is refused only if a step names something that isn't there.

**An interval.** It is 1 unless it is given, and `with_interval` changes nothing else.

**A crash.** It makes just the first writes of its controller's next turn, and empties just that
controller's memory. A report lists just the crashes that happened, in order, each with its round
and its lost writes.

**An outcome.**
- A run is called settled or endless only if it ends in a repeat or a standstill. In a **repeat**,
  the world, the memories and each controller's wait for its next turn all come back to what they
  were, so those rounds would go on for ever. A **standstill** is as many rounds as the longest
  interval, in which no turn changed the world or a memory.
- Those rounds gave every controller a turn, and came after the last disturbance, outdated view and
  crash, with no crash still due. The run is settled if they have no changes, and endless if they
  have some.
- When a run is settled, no controller would ask for a change in any later round, going on from the
  memory that it really ended with.
- Settling stops at the first repeat or standstill, so a run is undecided only if there was none in
  `max_rounds`, or it passed `max_value_size`. With long or mixed intervals, the first can be so of
  a sound system or a plain fight.
- A run passes `max_value_size` exactly when a round changes a field of the world to a value over
  it, or leaves such a value in a memory. It then plays no further round, takes no further step, and
  is undecided.
- The rounds of repair run from when disturbances stopped to the last change. They leave out any
  repair that is made while a view is outdated or a crash waits for its turn, whoever makes it.
- A settled run's `unmet` is empty exactly when every goal is met.

**A rule.** `labeled`, `only` and `all_but` each narrow it by just what they say, and never widen
it.

**A write.**
- It does what the table of writes says, and nothing else. Its changes name just the places that
  differ, with their contents before and after, and it has none exactly when the world is as it was.
- Its trespasses are just the places that it needs and its controller doesn't own. A `:set`,
  `:unset` or `:delete` needs the place that it names, a `:put` those that it changes, and a
  `:create` both. So a `:delete` needs none of the fields that go with its object. If no rule
  selects its object, a write is a trespass on the place that it names.
- Labels are read before the write, or from the object that it creates. Any other write to a missing
  object is judged by its id alone.

**A report.**
- It lists every trespass that is in its log, and no other.
- It counts the idle writes of each controller and place, and calls them endless just if one is in
  the rounds that repeat, or in the standstill.
- `churn` has just the changes that were made in the rounds that repeat or, for an undecided run, in
  the second half of its settling or the round that passed `max_value_size`. It may only leave out a
  field that was changed by nothing but creating or deleting its object.
- `problems()` has just the report's trespasses, endless idle writes, unmet goals, fights and
  endless rewrites, and whether it is undecided.
- In an endless run, each place in `churn` that two or more controllers change gives a fight that
  names just them. That shows who wrote there, and not who is at fault. If there is no fight, each
  controller in `churn` is named for an endless rewrite, and otherwise none is.
- A run that doesn't settle always has a problem.

**A random search's survey.**
- It has a finding for every problem of every run that it counts, and of every script that it shows.
  Running a finding's script gives its report again, with that problem in it.
- It has each controller and place that any of those runs wrote outside ownership, and each of its
  `trespasses` has a script that shows it again.
- Its counts of runs and of repaired runs are right. None of those repairs was slower than
  `slowest_repair`, whose script takes that many rounds.
- Its unused targets are just those that you gave and that are unused, as defined above. If you gave
  none, they are just the rules of each controller that has no used rule.
- `check` returns only if the search that it was given finds nothing, and has no unused target.
- A random script, as it is drawn and as it is shown, only removes, alters or erases its targets,
  though a removed object loses all of its fields. It never alters or erases a label that a target
  rule selects the object by. It only outdates a view that is current, and for no more than
  `max_outdated_rounds`. It has no crash if `crashes` is false.

**A sweep.**
- It counts the script's own run, and one for each write that was logged after the script's last
  step. That one's script waits for the write's round, and crashes its writer after as many writes
  as it had then made in that round.
- It has a finding for every problem of those runs, whose script shows it again, and none of their
  repairs was slower than `slowest_repair`. It has each controller and place that they wrote outside
  ownership, also with such a script.
- It says that there was no write to crash after exactly when that is so. It has no unused targets,
  and is refused exactly when `run` refuses the script.
- `check_sweep` returns only if the script is accepted, and its sweep tried a crash and found
  nothing.

A `System` keeps the objects, controllers, goals and limits that it is given, and is refused exactly
when an id or a controller's name is used twice.

## What's only tested

A separate model is compared with the package on random controllers and scripts (tests/model.tests),
and surveys are compared with their own runs on random systems (tests/survey.tests,
tests/sweep.tests and tests/targets.tests). Those tests check most of the above again. They also
check the following, which no proof covers:
- Which fields a fight leaves out for only coming and going with their object, and which memories an
  undecided run names.
- What an unmet goal says is wrong, and the order of a report's lists and of unused targets.
- That a shrunk script needs each of its steps, rounds and writes before a crash, to show what it
  does or to keep to the `Chaos`.
- That a survey has the problems and the trespasses of the scripts that shrinking tried and didn't
  keep, and its count of idle writes.
- That a survey's `trespasses` are in the order first seen, each with the first run's script, and
  that its text shows every one.
- That each run of a sweep is the same as the first up to its write, that a finding or the slowest
  repair is the first such run, and its counts of repaired runs and idle writes.
- That `Rule.object`, `Rule.prefix`, `Controller.new` and `Controller.with_memory` build what they
  are asked to.

Other tests cover these:
- Random scripts are varied, follow their seed, keep to `max_disturbances`, reach every target, and
  cut a turn after any write, even a slow controller's.
- Damage is shared evenly among controllers or targets, and within each.
- `check` and `check_sweep` pass sound controllers, and a refusal gives the right error.
- `Fields` are built, and a view is read, as they should be. The claims read a world through `get`,
  `has` and `field`, as the code does.
- Reports and surveys have the right text, which shows every changing place.
- Long lists of rules aren't much slower than one rule (test/listing.sh).
- This page's three examples run as shown (test/readme.sh).
