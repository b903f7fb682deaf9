# Notes

## Open questions about the spec
- **Is a write that changes nothing "a change"?** We say no. A controller that repeats one for ever
  lets the run settle, and is reported as a problem of its own.
- **Is a change to a controller's private memory "a change"?** We say that the run can't be called
  settled until memory repeats too, since a controller that is counting down a backoff may still
  act. So one that counts its turns for ever is undecided, even in a world that is still.
- **What of a run that neither settles nor repeats,** such as two controllers that keep raising a
  counter? The spec allows neither verdict, so there is a third, undecided.
- **Is a write outside ownership applied?** We say yes, so that its damage can be seen.
- **Where is the goal declared?** The spec's author supplies no goal apart from the controllers, so
  goals are optional. Without them, a world that settles broken can't be told from a repaired one.

## Rules that must always hold
1. A run is called settled only if every controller has seen the current world and changed nothing,
   and none ever will.
2. A fight is called endless only if the complete state, which is the world and every controller's
   memory, has repeated after the last disturbance and the last outdated view.
3. Every write outside a controller's ownership is reported, even if it is later undone or changes
   nothing, and no other write is.
4. A write is counted as changing nothing exactly when it leaves the world as it was.
5. A report names the controllers and fields that took part in a fight, and no bystander.
6. Every problem that a search finds comes with a script that shows it again.
