// Whether the package's two assertions pass, which they show by not panicking.

import converge { Search, Step, System }
import sim
import tasks

pub fn passes_check(system: System, search: Search) -> Bool {
  ends_without_panic(() => system.check(search))
}

pub fn passes_check_sweep(system: System, script: [Step] = []) -> Bool {
  ends_without_panic(() => system.check_sweep(script))
}

fn ends_without_panic(assertion: fn()) -> Bool {
  sim.allow_panics(1)
  tasks.isolated(assertion) catch tasks.StopReport { .. } { return false }
  true
}
