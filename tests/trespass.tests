// A survey gives every place that any of its runs wrote outside ownership.

import converge { Controller, Object, Place, Report, Rule, Step, Survey, System, World, Write }

fn meddle(view: World) -> List<Write> {
  if not view.has("a") {
    return [:create(Object("a")), :set("other", "note", :int(1)), :create(Object("b"))]
  }

  if view.has("b") { [] } else { [:create(Object("b")), :delete("secret")] }
}

fn meddling(owned: [Text] = ["a", "b"]) -> System {
  meddler = Controller("s", owned.map(id => Rule.object(id)), meddle)
  System([Object("other"), Object("secret")], [meddler])
}

test "a search shows a deletion that its one finding doesn't" {
  survey = meddling().explore()
  expect survey.findings is [finding]
    and finding.problem == :trespass("s")
    and finding.report.script == []
  expect "{survey}".lines() is [.., "Other writes outside ownership:", last]
    and last.starts_with("  s wrote secret, after: ")
}

test "the survey has both places, each with a script that shows it" {
  survey = meddling().explore()
  secret = ("s", Place { id: "secret" })
  expect survey.trespasses.keys() == [("s", Place { id: "other", field: "note" }), secret]
  expect not meddling().run(survey.trespasses[secret]).world.has("secret")
}

test "a sweep shows the deletion too" {
  survey = meddling().sweep()
  expect survey.runs == 4 and survey.findings == meddling().explore().findings
  expect "{survey}".lines().last_items(2)
    == ["Other writes outside ownership:", "  s wrote secret, after: crash s after 1 write"]
}

test "the section is left out if the findings show every place" {
  survey = meddling(["a", "b", "secret"]).sweep()
  expect survey.problems() == [:trespass("s")] and not "{survey}".contains("Other writes")
}

fn wipe_status(view: World) -> List<Write> {
  if view.field("web", "status") is none { [] } else { [:delete("web"), :create(Object("web"))] }
}

test "a field that is wiped by deleting and creating its object is no trespass" {
  wiper = Controller("w", [Rule.object("web").all_but(["status"])], wipe_status)
  report = System([Object("web", [("status", :int(1))])], [wiper]).run()
  expect report.outcome == :settled(1, []) and report.trespasses == [] and report.problems() == []
  expect report.world == World([Object("web")])
}

// The survey and sweep tests call these two with the runs that they made one by one.
pub fn first_trespasses(runs: [Report]) -> Map<(Text, Place), List<Step>> {
  Map.of(Set.of(runs.flat_map(places_in)).keys(), key => {
    (key, runs.first_where(run => places_in(run).has(key))?.script else panic("some run has it"))
  })
}

pub fn expect_every_trespass(
  system: System,
  survey: Survey,
  counted: [Report],
  tried: [Report] = [],
) {
  // Any that only shrinking found come after those of the counted runs.
  first = first_trespasses(counted).entry_list()
  expect survey.trespasses.entry_list().first_items(first.size) == first
  expect tried.flat_map(places_in).all(key => survey.trespasses.has(key))

  lines = "{survey}".lines().map(line => "{line.trim()}")
  for (controller, place), script in survey.trespasses {
    expect places_in(system.run(script)).has((controller, place))
    wrote = "{controller} wrote {place}"
    is_in_a_report =
      lines.any(line => line.starts_with("{wrote} ") and line.contains("starting in round"))
    expect lines.count(line => line.starts_with("{wrote}, after: "))
      == if is_in_a_report { 0 } else { 1 }
  }
}

fn places_in(run: Report) -> List<(Text, Place)> {
  run.log.flatten().flat_map(event => event.trespasses.map(place => (event.controller, place)))
}
