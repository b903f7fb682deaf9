// Random damage is shared evenly among controllers or targets, however much each of them covers.

import converge { Rule, Search, System }
import ./configs { configs, keeps, scaler, web }

fn finds_the_neglect(system: System, search: Search) -> Bool {
  system.explore(search).findings is [finding]
    and finding.problem == :unmet_goal
    and finding.report.script is [:remove("web") | :alter("web", _, _) | :erase("web", _)]
}

fn lopsided(owns: [Rule]) -> System {
  objects = configs(2000)
  System([web()] + objects, [keeps(objects, owns), scaler([Rule.object("web")])], [:has(web())])
}

test "a controller with 2,000 objects doesn't hide a broken one with one" {
  set_time_limit(120s)
  expect finds_the_neglect(lopsided([Rule.prefix("cfg/")]), Search { seed: each(0..20) })
}
