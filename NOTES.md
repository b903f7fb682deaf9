# Notes

## Open questions about the spec
None.

## Rules that must always hold
1. A run is called settled only if every controller has seen the current world and changed nothing,
   and none ever will.
2. A fight is called endless only if the complete state, which is the world, every controller's
   memory and how far each is from its next turn, has repeated after the last disturbance, the last
   outdated view and the last crash.
3. Every write outside a controller's ownership is reported, even if it is later undone or changes
   nothing, and no other write is. Every place that a controller writes outside its ownership, in
   any run of a search or a sweep, is in the survey and its text, with a script that shows it again.
4. A write is counted as changing nothing exactly when it leaves the world as it was.
5. A report names the controllers and fields that took part in a fight, and no bystander.
6. Every problem of any run that a search makes, even while shrinking, is reported, with a script
   that shows it again.
7. No script that a search runs or shows damages anything but its targets, keeps a view for longer
   than its limit, or has a crash if `crashes` is false.
8. Where the repeating rounds have a fight, nobody is said to undo its own work.
9. A run that never settles always has a problem, and its report shows every place in its `churn`.
10. `check` never passes if a target that the caller gave is unused or, with default targets, if a
    controller has rules and none of them is used.
11. A crash makes just the first writes of one turn, and empties just that controller's memory.
12. No run is called settled or endless on rounds that include a crash, or come before one.
13. A sweep misses no write, and reports every problem of its runs, with a script that shows it
    again.
14. `check_sweep` never passes if its script is refused, or there was no write to crash after.
15. A controller is asked in just the rounds that its interval gives, whatever the script does.
16. Apart from rules 3 and 17, a system whose intervals are all 1 gives the same reports and sweeps
    as it did before there were intervals, as fast. A random search may draw other scripts.
17. A run that passes `max_value_size` plays no further round, and is never called settled or
    endless.

## Other rules
- A write that changes nothing isn't "a change". A controller that repeats one for ever lets the run
  settle, and is reported as a problem of its own.
- A run isn't settled until memories repeat too, since a controller that is counting down a backoff
  may still act. So one that counts its turns for ever is undecided, even in a world that is still.
- A run is also settled once no write has changed the world, and no memory has changed, for as many
  rounds as the longest interval. It doesn't wait for the intervals to line up again.
- A run that neither settles nor repeats, such as two controllers that keep raising a counter, has a
  third verdict, undecided.
- A write outside ownership is applied, so that its damage can be seen.
- Goals are optional. Without them, a world that settles broken can't be told from a repaired one.
- Whoever may delete an object may delete it with all of its fields. So a controller that owns all
  but `status` can wipe it by deleting and creating the object, and isn't reported. A random script
  may remove such an object whole, and then fail a goal on a field that nobody may restore.
- Only the last settling of a run is judged, so a fight that a later disturbance ends doesn't count.
- Two starting objects with one id, or two controllers with one name, are refused.
- A script's step that names a missing object, field or controller is refused. `:alter` may add a
  field.
- An outdated view lacks even its controller's own writes, and never goes back in time. Outdating
  it again keeps the older view, until the later of the two ends.
- Rounds with an outdated view or a crash count as disturbed, so they aren't rounds of repair, and
  don't count toward `max_rounds`. `:move_first` counts as a disturbance too, and so does a step
  that changes nothing, such as outdating a view for 0 rounds.
- The rounds in which a crash waits for its controller's turn count as disturbed too, and so do
  those of an outdated view whose controller has no turn in them.
- Two crash steps for the same turn make one crash, with the smaller number.
- An outdated view runs its course through a crash.
- Crashes in one round are listed in the order of the turns, and not of their steps. A report's text
  has them after the outcome, and before any writes outside ownership.
- A write is only put down to an outdated view if that view differed from the world when its
  controller's turn began.
- Trespasses and idle writes come from the whole run.
- A memory that goes round in a loop while the world is still counts as settled.
- Labels are read from an object before the write, or from the new object if the write creates it.
  Any other write to a missing object is judged by its id alone.
- A `:put` on an existing object needs a rule that selects it, and ownership of just the fields that
  it changes. Creating an object needs ownership of each field that it is given.
- A fight doesn't name a field that only comes and goes with its object, always with one value.
- Controllers that drive each other round through separate fields are each reported as an endless
  rewrite, in one report, unless those rounds also have a fight.
- A fight excuses nothing but endless rewrites. Trespasses, idle writes and undecided runs are
  reported whoever is behind them.
- Idle writes are always listed, but are a problem only if they are known never to stop.
- An undecided run is a problem. It names what changed in the second half of its rounds of settling,
  or just in its last round if that passed `max_value_size`.
- A write passes `max_value_size` even if the next one undoes it, or if it only restores a large
  starting value. A write that leaves the field as it was doesn't, and nor does a lost one. A memory
  is judged as its turn leaves it, so not if a crash empties it.
- A step that is dropped stays in the report's script, and isn't refused even if it names something
  that is missing. A random or shrunk script has no such step. If a run passes `max_value_size`
  before its script is done, a sweep of it has no write to crash after.
- A round that passes both `max_value_size` and `max_rounds` is put down to `max_value_size`.
- Random scripts never add a field, alter a label that a target rule selects the object by, or
  outdate a view that is still outdated.
- A target that is given twice is picked twice as often. A place that two of one controller's rules
  give is picked no more often than its others.
- A random crash comes after 0 to all of the writes that the controller's next turn would have if no
  other step came before it. It counts toward `max_disturbances`, and shrinking tries it sooner,
  down to one write sooner.
- A sweep also crashes after writes that change nothing or trespass, and after those in rounds that
  the script's own outdated views and crashes still disturb.
- A survey's counts, its slowest repair and its unused targets leave out the runs that shrinking
  makes. A script that shrinking gives up partway, at a step that couldn't have been drawn, isn't a
  run.
- An unused target that was given twice is listed twice, and so is a rule that two controllers have
  if neither has a used one.
- A survey's text lists unused targets straight after its list of problems, or else after its first
  line, with their names quoted, as in `object "web", only "replica"`. It then doesn't say "No
  problems found." A sweep's `No write to crash after.` has the same place, and the same effect.
