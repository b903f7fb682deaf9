// Compares a survey's trespasses with those of its runs, which the caller has made one by one.

import converge { Place, Report, Step, Survey, System }

pub fn first_trespasses(runs: [Report]) -> Map<(Text, Place), List<Step>> {
  Map.of(Set.of(runs.flat_map(places_in)).keys(), key => {
    (key, runs.first_where(run => places_in(run).has(key))?.script else panic("some run has it"))
  })
}

pub fn expect_every_trespass(
  system: System,
  survey: Survey,
  counted: [Report],
  tried: [Report] = [],
) {
  // Any that only shrinking found come after those of the counted runs.
  first = first_trespasses(counted).entry_list()
  expect survey.trespasses.entry_list().first_items(first.size) == first
  expect tried.flat_map(places_in).all(key => survey.trespasses.has(key))

  lines = "{survey}".lines().map(line => "{line.trim()}")
  for (controller, place), script in survey.trespasses {
    expect places_in(system.run(script)).has((controller, place))
    wrote = "{controller} wrote {place}"
    is_in_a_report =
      lines.any(line => line.starts_with("{wrote} ") and line.contains("starting in round"))
    expect lines.count(line => line.starts_with("{wrote}, after: "))
      == if is_in_a_report { 0 } else { 1 }
  }
}

fn places_in(run: Report) -> List<(Text, Place)> {
  run.log.flatten().flat_map(event => event.trespasses.map(place => (event.controller, place)))
}
