# Notes

## Open questions about the spec
None.

## Rules that must always hold
1. A run is called settled or endless only on rounds that come after the last disturbance, the last
   outdated view and the last crash, and never if it passes `max_value_size`, after which it plays
   no further round. It is settled only if every controller has seen the current world and changed
   nothing, and none ever will. It is endless only if the complete state has repeated, which is the
   world, every controller's memory and how far each is from its next turn.
2. A run that never settles always has a problem, and its report shows every place in its `churn`.
3. A report names the controllers and fields that took part in a fight, and no bystander. To take
   part is to change a place that another controller also changes. Where the repeating rounds have a
   fight, nobody is said to undo its own work.
4. Every write outside a controller's ownership is reported, even if it is later undone or changes
   nothing, and no other write is.
5. A write is counted as changing nothing exactly when it leaves the world as it was.
6. A controller is asked in just the rounds that its interval gives, whatever the script does.
7. A crash makes just the first writes of one turn, and empties just that controller's memory.
8. A sweep misses no write. Every problem of any run that a search or a sweep makes, even while
   shrinking, and every place that a controller writes outside its ownership there, is in the survey
   and its text, with a script that shows it again.
9. No script that a search runs or shows damages anything but its targets, keeps a view for longer
   than its limit, or has a crash if `crashes` is false.
10. `check` never passes if a target that the caller gave is unused or, with default targets, if a
    controller has rules and none of them is used. `check_sweep` never passes if its script is
    refused, or there was no write to crash after.

## Other rules
Neither SPEC.md nor README.md gives these.

### Outcomes and problems
- A write that changes nothing isn't "a change", so a controller that repeats one for ever lets the
  run settle. Such idle writes are always listed, but are a problem only if they are known never to
  stop.
- A memory that goes round in a loop while the world is still counts as settled. One that counts its
  turns for ever leaves the run undecided.
- An undecided run is a problem.
- Trespasses and idle writes come from the whole run. A fight excuses nothing but endless rewrites,
  so they and undecided runs are reported whoever is behind them.
- A fight doesn't name a field that only comes and goes with its object, always with one value.
- Controllers that drive each other round through separate fields are each reported as an endless
  rewrite, in one report, unless those rounds also have a fight.

### Disturbances
- Rounds with an outdated view, even one whose controller has no turn in them, and rounds with a
  crash or a wait for one, count as disturbed. They don't count toward `max_rounds`.
- `:move_first` counts as a disturbance, and so does a step that changes nothing, such as outdating
  a view for 0 rounds.
- An outdated view lacks even its controller's own writes, never goes back in time, and runs its
  course through a crash. Outdating it again keeps the older view, until the later of the two ends.
- A write is only put down to an outdated view if that view differed from the world when its
  controller's turn began.
- Two crash steps for the same turn make one crash, with the smaller number.

### The size limit
- A write passes `max_value_size` even if the next one undoes it, or if it only restores a large
  starting value. A write that leaves the field as it was doesn't, and nor does a lost one. A memory
  is judged as its turn leaves it, so not if a crash empties it.
- A step that is dropped stays in the report's script, and isn't refused even if it names something
  that is missing. A random or shrunk script has no such step. If a run passes `max_value_size`
  before its script is done, a sweep of it has no write to crash after.
- A round that passes both `max_value_size` and `max_rounds` is put down to `max_value_size`.

### Searches and sweeps
- A random script may remove an object whole though one of its fields has no owner, and then fail a
  goal on a field that nobody may restore.
- A target that is given twice is picked twice as often. A place that two of one controller's rules
  give is picked no more often than its others.
- A random crash comes after 0 to all of the writes that the controller's next turn would have if no
  other step came before it. It counts toward `max_disturbances`, and shrinking tries it sooner,
  down to one write sooner.
- A sweep also crashes after writes that change nothing or trespass, and after those in rounds that
  the script's own outdated views and crashes still disturb.
- A survey's counts, its slowest repair and its unused targets leave out the runs that shrinking
  makes. A script that shrinking gives up partway, at a step that couldn't have been drawn, isn't a
  run.
- An unused target that was given twice is listed twice, and so is a rule that two controllers have
  if neither has a used one.

### Texts
- Crashes in one round are listed in the order of the turns, and not of their steps. A report's text
  has them after the outcome, and before any writes outside ownership.
- A survey's text lists unused targets straight after its list of problems, or else after its first
  line, with their names quoted, as in `object "web", only "replica"`. It then doesn't say "No
  problems found." A sweep's `No write to crash after.` has the same place, and the same effect.
