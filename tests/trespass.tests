// A survey gives every place that any of its runs wrote outside ownership.

import converge { Controller, Object, Place, Rule, System, World, Write }

fn meddle(view: World) -> List<Write> {
  if not view.has("a") {
    return [:create(Object("a")), :set("other", "note", :int(1)), :create(Object("b"))]
  }

  if view.has("b") { [] } else { [:create(Object("b")), :delete("secret")] }
}

fn meddling(owned: [Text] = ["a", "b"]) -> System {
  meddler = Controller("s", owned.map(id => Rule.object(id)), meddle)
  System([Object("other"), Object("secret")], [meddler])
}

test "a search shows a deletion that its one finding doesn't" {
  survey = meddling().explore()
  expect survey.findings is [finding]
    and finding.problem == :trespass("s")
    and finding.report.script == []
  expect "{survey}".lines() is [.., "Other writes outside ownership:", last]
    and last.starts_with("  s wrote secret, after: ")
}

test "the survey has both places, each with a script that shows it" {
  survey = meddling().explore()
  secret = ("s", Place { id: "secret" })
  expect survey.trespasses.keys() == [("s", Place { id: "other", field: "note" }), secret]
  expect not meddling().run(survey.trespasses[secret]).world.has("secret")
}

test "a sweep shows the deletion too" {
  survey = meddling().sweep()
  expect survey.runs == 4 and survey.findings == meddling().explore().findings
  expect "{survey}".lines().last_items(2)
    == ["Other writes outside ownership:", "  s wrote secret, after: crash s after 1 write"]
}

test "the section is left out if the findings show every place" {
  survey = meddling(["a", "b", "secret"]).sweep()
  expect survey.problems() == [:trespass("s")] and not "{survey}".contains("Other writes")
}

fn wipe_status(view: World) -> List<Write> {
  if view.field("web", "status") is none { [] } else { [:delete("web"), :create(Object("web"))] }
}

test "a field that is wiped by deleting and creating its object is no trespass" {
  wiper = Controller("w", [Rule.object("web").all_but(["status"])], wipe_status)
  report = System([Object("web", [("status", :int(1))])], [wiper]).run()
  expect report.outcome == :settled(1, []) and report.trespasses == [] and report.problems() == []
  expect report.world == World([Object("web")])
}
