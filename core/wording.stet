// Reports and surveys as text for a person.

import json
import ./audit { Churn, IdleWrites, Trespass }
import ./report { Problem, Report }
import ./rules { Rule }
import ./script { Step }
import ./survey { Repair, Survey }
import ./trial { Crash }
import ./writes { Place }

// An undecided run has a move or more in each round, and a few are enough to show their pattern.
const moves_shown = 6

pub fn problem_text(problem: Problem) -> Text {
  match problem {
    :fight(controllers) => "{and_list(controllers)} undo each other's work for ever"
    :endless_rewrite(controller) => "{controller} undoes its own work for ever"
    :endless_idle_write(controller) => "{controller} never stops making writes that change nothing"
    :trespass(controller) => "{controller} writes outside its ownership"
    :unmet_goal => "the world settles short of its goal"
    :undecided => "the run neither settles nor repeats"
  }
}

pub fn survey_text(survey: Survey) -> Text {
  var lines: List<Text> = [
    "Runs: {survey.runs}. Repaired: {survey.repaired_runs}."
      + " Writes that changed nothing: {survey.idle_writes}.",
  ]

  // A failed test only shows the start of a long text, so every problem is named before the
  // details.
  lines += section("Found:", survey.problems().map(problem_text))
  lines += section("Targets that matched nothing:", survey.unused_targets.map(rule_line))
  if survey.had_no_write_to_crash_after { lines.push("No write to crash after.") }
  if survey.slowest_repair is some(Repair { rounds, script }) {
    lines.push(
      "Slowest repair: {rounds.with_noun("round", "rounds")}, after: {script_text(script)}"
    )
  }

  if survey.is_clean() { lines.push("No problems found.") }
  for finding in survey.findings {
    lines += section("Problem: {finding.problem}.", report_lines(finding.report))
  }

  lines += section("Other writes outside ownership:", other_trespass_lines(survey))
  lines.join("\n")
}

fn other_trespass_lines(survey: Survey) -> List<Text> {
  shown = Set.of(survey.findings.flat_map(finding => finding.report.trespassed_places()))
  survey.trespasses.filter_map((key, script) => {
    if shown.has(key) { none } else { "{key.0} wrote {key.1}, after: {script_text(script)}" }
  })
}

pub fn report_text(report: Report) -> Text { report_lines(report).join("\n") }

fn report_lines(report: Report) -> List<Text> {
  ["Script: {script_text(report.script)}"]
    + outcome_lines(report)
    + section("Crashes:", report.crashes.map(crash_line))
    + section("Writes outside ownership:", trespass_lines(report.trespasses))
    + section("Writes that changed nothing:", report.idle_writes.map(idle_line))
}

// Names are quoted, so that a stray space or an empty prefix can be seen.
fn rule_line(rule: Rule) -> Text {
  var line = match rule.ids {
    :exactly(id) => "object {json.quote(id)}"
    :starting_with(prefix) => "prefix {json.quote(prefix)}"
  }

  for label in rule.labels {
    line.add(", labeled {json.quote(label.field)} = {label.value}")
  }

  match rule.scope {
    :all_but([]) => line
    :all_but(fields) => "{line}, all but {quoted_list(fields)}"
    :only([]) => "{line}, no fields"
    :only(fields) => "{line}, only {quoted_list(fields)}"
  }
}

fn script_text(script: [Step]) -> Text {
  if script.is_empty() { "no disturbances" } else { script.map(step => "{step}").join("; ") }
}

fn outcome_lines(report: Report) -> List<Text> {
  played = report.log.size
  match report.outcome {
    :settled(rounds, unmet) => {
      ["Settled, after {rounds.with_noun("round", "rounds")} of repair."]
        + section("Goals not met:", unmet.map(shortfall => "{shortfall}"))
    }
    :endless(period, churn) => {
      repeating = if period == 1 {
        "round {played} repeats"
      } else {
        "rounds {played - period + 1} to {played} repeat"
      }

      title = "Never settles: {repeating} for ever."
      fought = churn.filter(place => place.is_fought_over()).map(churn_line)
      others = churn.filter(place => not place.is_fought_over()).map(churn_line)
      if fought.is_empty() { return section(title, others) }
      section(title, fought) + section("Also changing, perhaps because of the fight:", others)
    }
    :undecided(churn, restless) => {
      (title, places) = if report.passed_max_value_size {
        ("max_value_size was passed in round {played}", churn.map(churn_heading))
      } else {
        (
          "max_rounds was reached in round {played}, and the state hadn't repeated",
          churn.map(churn_line),
        )
      }

      ["Undecided: {title}."]
        + section("Still changing:", places + restless.map(name => "{name}'s memory"))
    }
  }
}

fn churn_heading(churn: Churn) -> Text { "{churn.place}, by {and_list(churn.controllers())}" }

fn churn_line(churn: Churn) -> Text {
  var line = "{churn_heading(churn)}:"
  for index, move in churn.moves.first_items(moves_shown) {
    if index == 0 { line.add(" {move.before}") }
    line.add(" -> {move.after} ({move.controller})")
  }

  if churn.moves.size > moves_shown { line.add(", and {churn.moves.size - moves_shown} more") }
  line
}

fn crash_line(crash: Crash) -> Text {
  wanted = (crash.made + crash.lost.size).with_noun("write", "writes")
  "{crash.controller} crashed in round {crash.round}, after {crash.made} of {wanted}"
}

fn trespass_lines(trespasses: [Trespass]) -> List<Text> {
  var rounds = Map<(Text, Place), List<Int>>()
  for trespass in trespasses {
    for place in trespass.places {
      rounds.get_or_insert((trespass.controller, place), []).push(trespass.round)
    }
  }

  rounds.map(((controller, place), when) => {
    "{controller} wrote {place} {times(when.size)}, starting in round {when[0]}"
  })
}

fn idle_line(idle: IdleWrites) -> Text {
  var line = "{idle.controller} wrote {idle.place} {times(idle.count)}"
  if idle.from_outdated_views > 0 {
    line.add(" ({idle.from_outdated_views} on an outdated view)")
  }

  if idle.is_endless { line.add(", and never stops") }
  line
}

fn section(title: Str, lines: [Text]) -> List<Text> {
  if lines.is_empty() { [] } else { ["{title}"] + lines.map(line => "  {line}") }
}

fn times(count: Int) -> Text {
  if count == 1 { "once" } else { "{count} times" }
}

fn quoted_list(names: [Text]) -> Text { and_list(names.map(name => json.quote(name))) }

fn and_list(names: [Text]) -> Text {
  if names.size < 2 { return names.join("") }
  "{names[..names.size - 1].join(", ")} and {names[names.size - 1]}"
}
