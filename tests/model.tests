// Compares the package with a slow model, on random controllers and scripts. The model shares no
// code with it: its world is a flat table, and it looks for a repeat by reading its whole history.

import converge {
  Change, Churn, Content, Crash, Event, IdleWrites, Move, Place, Problem, Report, Shortfall, Step,
  Trespass, World, Write,
}
import random { Rng }
import ./helpers/robots {
  Cell, Permit, Reflex, Robot, Table, Wish, field_names, ids, pick, random_design, robot_names,
  table_of, value_of,
}

// One write, and what came of it.
data Deed {
  round: Int,
  robot: Text,
  write: Write,
  aim: Cell,
  changes: Map<Cell, (Int?, Int?)>,  // What each cell held before and after.
  trespasses: List<Cell>,            // In order.
  was_misled: Bool,                  // The robot's view wasn't the table at the start of its turn.
}

data Snapshot { table: Table, clocks: List<Int>, waits: List<Int> }

type Model {
  robots: List<Robot>,
  table: Table,
  max_rounds: Int,
  max_value_size: Int,
  clocks: Map<Text, Int> = Map(),
  frozen: Map<Text, (Table, Int)> = Map(),  // A view, and the last round that it lasts for.
  doomed: List<(Text, Int, Int)> = [],      // A robot, the round that it crashes in, and its limit.
  round: Int = 0,
  last_disturbed: Int = 0,
  deeds: List<Deed> = [],
  crashes: List<Crash> = [],
  is_oversized: Bool = false,  // A value has passed its limit.
  restless: List<Text> = [],   // Whose clock changed in the last round.
}

fn written(table: Table, reflex: Reflex) -> Table {
  Reflex { verb, id, field, number, .. } = reflex
  exists = table.has((id, ""))
  var next = copy table
  if verb is :delete | :put { next.retain((cell, _) => cell.0 != id) }
  if verb is :unset { next.swap_remove((id, field)) }
  if verb is :put or (verb is :create and not exists) or (verb is :set and exists) {
    next[(id, "")] = 0
    next[(id, field)] = number
  }

  next
}

fn differences(before: Table, after: Table) -> List<Cell> {
  Set.of(before.keys() + after.keys()).keys().filter(cell => before.get(cell) != after.get(cell))
}

fn Reflex.aim(self) -> Cell {
  (@id, if @verb is :set | :unset { @field } else { "" })
}

fn trespassed(permits: [Permit], reflex: Reflex, before: Table, after: Table) -> List<Cell> {
  id = reflex.id
  judged = if before.has((id, "")) { before } else { after }
  mine = permits.filter(permit => permit.selects(judged, id))
  changed = differences(before, after).map(cell => cell.1)
  needed: List<Text> = match reflex.verb {
    :set | :unset => [reflex.field]
    :delete => [""]
    :create => changed + [""]
    :put => changed
  }

  if mine.is_empty() { return [reflex.aim()] }
  Set.of(needed)
    .keys()
    .sorted()
    .filter(field => not mine.any(permit => permit.covers(field)))
    .map(field => (id, field))
}

// Returns the first of the rounds 1, 1 + interval and so on that comes after this one.
fn Robot.turn_after(self, round: Int) -> Int {
  var turn = 1
  while turn <= round { turn += @interval }
  turn
}

fn Model.is_too_large(self, number: Int?) -> Bool {
  number is some(size) and size >= 3 and size > @max_value_size
}

fn Model.play(edit self) {
  if @is_oversized { return }
  @round += 1
  @restless = []
  for robot in @robots {
    var view = copy @table
    if @frozen.get(robot.name) is some((earlier, until)) and @round <= until {
      view = earlier
      @last_disturbed = @round
    }

    if robot.turn_after(@round - 1) != @round { continue }
    was_misled = view != @table
    clock = @clocks.get(robot.name) else 0
    @clocks[robot.name] = (clock + 1) % robot.cycle
    limits = @doomed.filter(doom => doom.0 == robot.name and doom.1 == @round).map(doom => doom.2)
    var made = 0, lost = List<Write>()
    for reflex in robot.reflexes {
      if clock != 0 or view.get(reflex.watched) != reflex.holds { continue }
      if limits.has(made) {
        lost.push(reflex.write())
        continue
      }

      made += 1
      next = written(@table, reflex)
      @deeds.push(Deed {
        round: @round,
        robot: robot.name,
        write: reflex.write(),
        aim: reflex.aim(),
        changes: Map.of(
          differences(@table, next),
          cell => (cell, (@table.get(cell), next.get(cell))),
        ),
        trespasses: trespassed(robot.permits, reflex, @table, next),
        was_misled,
      })

      if differences(@table, next).any(cell => @is_too_large(next.get(cell))) {
        @is_oversized = true
      }

      @table = next
    }

    if not limits.is_empty() {
      @clocks[robot.name] = 0
      @last_disturbed = @round
      @crashes.push(Crash { round: @round, controller: robot.name, made, lost })
    }

    if @clocks[robot.name] != clock { @restless.push(robot.name) }
    if @is_too_large(@clocks[robot.name]) { @is_oversized = true }
  }
}

// Returns the period with which the state repeats, or for which it stands still, if it does in
// time.
fn Model.settle(edit self) -> Int? {
  while @frozen.any((_, view) => view.1 > @round) or @doomed.any(doom => doom.1 > @round) {
    if @is_oversized { return none }
    @play()
  }

  longest = @robots.map(robot => robot.interval).max() else panic("there are robots")
  var history = List<Snapshot>()
  loop {
    if @is_oversized { return none }
    now = Snapshot {
      table: @table,
      clocks: @robots.map(robot => @clocks.get(robot.name) else 0),
      waits: @robots.map(robot => robot.turn_after(@round) - @round),
    }

    if history.find(now) is some(at) { return history.size - at }
    if history.size >= longest
        and history.last_items(longest).all(past => past.clocks == now.clocks)
        and @deeds.all(deed => deed.round <= @round - longest or deed.changes.is_empty()) {
      return longest
    }

    if history.size == @max_rounds { return none }
    history.push(now)
    @play()
  }
}

// Makes up a step, and takes it. Returns none if the step that it drew would miss.
fn Model.improvise(edit self, edit rng: Rng) -> Step? {
  // The step is dropped, so it can be one that would miss.
  if @is_oversized {
    return pick([Step.play(2), :settle, :remove("a"), :crash("p", 0), :move_first("r")], edit rng)
  }

  id = pick(ids, edit rng)
  field = pick(field_names, edit rng)
  robot = pick(@robots, edit rng)
  number = rng.below(3)
  step: Step = match rng.below(9) {
    0 => {
      for _ in 0..number { @play() }
      return :play(number)
    }
    1 => {
      _ = @settle()
      return :settle
    }
    2 if @table.has((id, "")) => {
      @table.retain((cell, _) => cell.0 != id)
      :remove(id)
    }
    3 if @table.has((id, "")) => {
      @table[(id, field)] = number
      :alter(id, field, :int(number))
    }
    4 if @table.has((id, field)) => {
      @table.swap_remove((id, field))
      :erase(id, field)
    }
    5 => {
      (view, until) = @frozen.get(robot.name) else (Map(), 0)
      kept = if until > @round { view } else { @table }
      @frozen[robot.name] = (kept, max(until, @round + number))
      :outdate(robot.name, number)
    }
    6 => {
      @robots = [robot] + @robots.filter(other => other != robot)
      :move_first(robot.name)
    }
    7 | 8 => {
      @doomed.push((robot.name, robot.turn_after(@round), number))
      :crash(robot.name, number)
    }
    else => return none
  }

  @last_disturbed = @round
  step
}

// The model's findings, in the package's terms.

fn place_of(cell: Cell) -> Place {
  Place { id: cell.0, field: if cell.1 == "" { none } else { cell.1 } }
}

fn content_of(cell: Cell, held: Int?) -> Content {
  number = held else return :missing
  if cell.1 == "" { :present } else { :holds(value_of(number)) }
}

// The package lists an object before its fields, and those by name.
fn Deed.event(self) -> Event {
  Event {
    controller: @robot,
    write: @write,
    changes: @changes.keys().sorted().map(cell => Change {
      place: place_of(cell),
      before: content_of(cell, @changes[cell].0),
      after: content_of(cell, @changes[cell].1),
    }),
    trespasses: @trespasses.map(place_of),
    saw_outdated_view: @was_misled,
  }
}

// Lists the cells that these deeds change, in the order that they first do.
fn churn_of(deeds: [Deed]) -> List<Churn> {
  Set.of(deeds.flat_map(deed => deed.changes.keys().sorted()))
    .keys()
    .filter(cell => not is_passenger(cell, deeds))
    .map(cell => Churn {
      place: place_of(cell),
      moves: deeds.filter_map(deed => {
        (before, after) = try deed.changes.get(cell)
        Move {
          controller: deed.robot,
          before: content_of(cell, before),
          after: content_of(cell, after),
        }
      }),
    })
}

// Whether a field only comes and goes with its object, always with one value.
fn is_passenger(cell: Cell, deeds: [Deed]) -> Bool {
  held = deeds.filter_map(deed => deed.changes.get(cell)).filter_map(pair => pair.0 else pair.1)
  cell.1 != ""
    and deeds.all(deed => deed.changes.has(cell) == deed.changes.has((cell.0, "")))
    and Set.of(held).size == 1
}

fn Wish.shortfall(self, table: Table) -> Shortfall? {
  (cell, wanted): (Cell, Int?) = if @x is none {
    ((@id, ""), none)
  } else if table.has((@id, "")) {
    ((@id, "x"), @x)
  } else {
    ((@id, ""), 0)
  }

  if table.get(cell) == wanted { return none }
  :wrong(place_of(cell), content_of(cell, table.get(cell)), content_of(cell, wanted))
}

// Turns a field's other number into this one.
fn turn_to(number: Int, id: Text, field: Text) -> Reflex {
  Reflex { watched: (id, field), holds: 1 - number, verb: :set, id, field, number }
}

// With `is_stirred_up`, two robots also fight over b.y, and the third flips a.x.
fn compare_run_with_model(
  seed: Int,
  is_stirred_up: Bool = false,
  has_intervals: Bool = false,
  has_large_values: Bool = false,
) -> Report {
  var rng = random.new(seed), design = random_design(edit rng, has_intervals, has_large_values)
  if is_stirred_up {
    for number in 0..2 {
      design.robots[number].reflexes.push(turn_to(number, "b", "y"))
      design.robots[2].reflexes.push(turn_to(number, "a", "x"))
    }
  }

  var model = Model {
    robots: design.robots,
    table: table_of(World(design.start)),
    max_rounds: design.max_rounds,
    max_value_size: design.max_value_size,
  }

  script = List.filled_by(rng.below(7), _ => model.improvise(edit rng)).filter_map(step => step)
  report = design.system().run(script)
  period = model.settle()

  expect report.script == script and table_of(report.world) == model.table
  expect report.crashes == model.crashes and report.passed_max_value_size == model.is_oversized
  compare_writes(report, model, loop_start: model.round - (period else 0))
  compare_outcome(report, model, period, design.wishes)
  report
}

fn compare_writes(report: Report, model: Model, loop_start: Int) {
  expect report.log.size == model.round
  for index, events in report.log {
    expect events == model.deeds.filter(deed => deed.round == index + 1).map(deed => deed.event())
  }

  expect report.trespasses
    == model.deeds.filter(deed => not deed.trespasses.is_empty()).map(deed => {
      Trespass {
        round: deed.round,
        controller: deed.robot,
        write: deed.write,
        places: deed.trespasses.map(place_of),
      }
    })

  idle =
    model.deeds.filter(deed => deed.changes.is_empty()).group_by(deed => (deed.robot, deed.aim))
  expect report.idle_writes == idle.map(((controller, aim), deeds) => IdleWrites {
    controller,
    place: place_of(aim),
    count: deeds.size,
    from_outdated_views: deeds.count(deed => deed.was_misled),
    is_endless: deeds.any(deed => deed.round > loop_start),
  })
}

fn compare_outcome(report: Report, model: Model, period: Int?, wishes: [Wish]) {
  last_rounds = if model.is_oversized {
    1
  } else {
    period else (model.max_rounds - model.max_rounds / 2)
  }

  last_deeds = model.deeds.filter(deed => deed.round > model.round - last_rounds)
  churn = churn_of(last_deeds)
  var problems = List<Problem>()
  if model.is_oversized {
    expect report.outcome == :undecided(churn, model.restless)
    expect churn.all(found => "{report}".contains("  {found.place}, by "))
    problems.push(:undecided)
  } else if period is none {
    restless = model.robots
      .filter(
        robot => robot.cycle > 1 and robot.turn_after(model.round - last_rounds) <= model.round
      )
      .map(robot => robot.name)
    expect report.outcome == :undecided(churn, restless)
    expect not "{report}".contains(also_changing)
    problems.push(:undecided)
  } else if last_deeds.all(deed => deed.changes.is_empty()) {
    last_change = model.deeds.last_where(deed => not deed.changes.is_empty())?.round else 0
    unmet = wishes.filter_map(wish => wish.shortfall(model.table))
    expect report.outcome == :settled(max(last_change - model.last_disturbed, 0), unmet)
    if not unmet.is_empty() { problems.push(:unmet_goal) }
  } else {
    expect period is some(rounds) and report.outcome == :endless(rounds, churn)
    compare_endless_text(report, churn)
    for deed in last_deeds {
      for cell, _ in deed.changes {
        changers = last_deeds.filter(other => other.changes.has(cell)).map(other => other.robot)
        names = robot_names.filter(name => changers.has(name))

        // A field may only go unnamed if its object is named, along with whoever changed the field.
        places = [place_of(cell), Place { id: cell.0 }]
        expect churn.any(found => places.has(found.place) and found.controllers() == names)
        problems.push(if names.size == 1 { :endless_rewrite(deed.robot) } else { :fight(names) })
      }
    }

    // Beside a fight, a cell that only one robot changes isn't a problem of its own.
    if problems.any(problem => problem is :fight(_)) {
      problems.retain(problem => problem is :fight(_))
    }
  }

  for deed in model.deeds {
    if not deed.trespasses.is_empty() { problems.push(:trespass(deed.robot)) }
  }

  for deed in last_deeds {
    if period is not none and deed.changes.is_empty() {
      problems.push(:endless_idle_write(deed.robot))
    }
  }

  expect Set.of(report.problems()) == Set.of(problems)
  expect report.problems().size == Set.of(problems).size
  expect report.outcome is :settled(_, _) or not report.problems().is_empty()
}

const also_changing = "Also changing, perhaps because of the fight:"

// Every place has its line. Those that are fought over come first, and the rest keep their order.
fn compare_endless_text(report: Report, churn: [Churn]) {
  var fought = List<Text>(), others = List<Text>()
  for found in churn {
    is_shared = Set.of(found.moves.map(move => move.controller)).size > 1
    if is_shared { fought.push("  {found.place}") } else { others.push("  {found.place}") }
  }

  if not fought.is_empty() and not others.is_empty() { fought.push(also_changing) }
  lines = "{report}"
    .cut_text("\nWrites ").0
    .cut_text("\nCrashes:").0
    .lines()
    .map(line => "{line.cut_text(", by ").0}")
  expect lines[2..] == fought + others
}

test "it agrees with the model" (seed: Int, has_intervals: Bool, has_large_values: Bool) {
  _ = compare_run_with_model(seed, has_intervals: has_intervals, has_large_values: has_large_values)
}

test "it agrees with the model on runs that have every kind of problem" {
  set_time_limit(120s)
  problems = List.filled_by(3000, seed => compare_run_with_model(seed).problems())
  all = problems.flatten()
  expect problems.count(found => found.is_empty()) >= 30
  expect all.count(problem => problem is :fight(_)) >= 30
  expect all.count(problem => problem is :fight([_, _, _])) >= 3
  expect all.count(problem => problem is :unmet_goal) >= 30
  expect all.count(problem => problem is :endless_rewrite(_)) >= 30
  expect all.count(problem => problem is :endless_idle_write(_)) >= 30
  expect all.count(problem => problem is :trespass(_)) >= 30
  expect all.count(problem => problem is :undecided) >= 30
}

test "it agrees with the model on runs where something else changes beside a fight" {
  set_time_limit(120s)
  reports = List.filled_by(1500, seed => compare_run_with_model(seed, is_stirred_up: true))
  expect reports.count(report => "{report}".contains(also_changing)) >= 30
}

test "it agrees with the model on runs that have every kind of crash" {
  set_time_limit(120s)
  reports = List.filled_by(3000, seed => compare_run_with_model(seed))
  crashes = reports.flat_map(report => report.crashes)
  expect crashes.count(crash => crash.made > 0 and crash.lost.size > 0) >= 30
  expect crashes.count(crash => crash.made == 0 and crash.lost.size > 0) >= 30
  expect crashes.count(crash => crash.lost.size == 0) >= 30
  expect reports.count(report => report.crashes is [a, b, ..] and a.round == b.round) >= 30
  expect reports.count(report => report.outcome is :endless(_, _) and report.crashes != []) >= 30
}

test "it agrees with the model on runs of every kind that have intervals" {
  set_time_limit(120s)
  reports = List.filled_by(
    3000,
    seed => compare_run_with_model(seed, is_stirred_up: seed % 5 == 0, has_intervals: true),
  )
  problems = reports.flat_map(report => report.problems())
  expect reports.count(report => report.outcome is :settled(rounds, _) and rounds > 3) >= 30
  expect reports.count(report => report.crashes.any(crash => crash.lost.size > 0)) >= 30
  expect problems.count(problem => problem is :fight(_)) >= 30
  expect problems.count(problem => problem is :endless_rewrite(_)) >= 10
  expect problems.count(problem => problem is :endless_idle_write(_)) >= 30
  expect problems.count(problem => problem is :undecided) >= 30
}

test "it agrees with the model on runs that pass max_value_size" {
  set_time_limit(120s)
  reports = List.filled_by(
    3000,
    seed => compare_run_with_model(seed, has_intervals: seed % 2 == 0, has_large_values: true),
  )
  passing = reports.filter(report => report.passed_max_value_size)
  expect reports.size - passing.size >= 300
  expect passing.count(report => report.log.size > 3) >= 30
  expect passing.count(report => report.outcome is :undecided([], [_, ..])) >= 30
  expect passing.count(report => report.crashes.any(crash => crash.round == report.log.size)) >= 30
}
