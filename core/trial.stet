// One run: the steps of a script, and then a verdict.

import ./meaning { Scene }
import ./rounds {
  Controller, Cut, Event, Progress, Round, Seat, State, are_distinct, is_among, is_due,
}
import ./script { ScriptError, Step }
import ./settling { RoundLimit, Settling, Verdict }
import ./size_limit { SizeLimit }
import ./world { World }
import ./writes { Write }

part trial_proofs

type OutdatedView { world: World, rounds_left: Size }

// An oversized trial names the controllers whose memory changed in its last round.
type Status = running | oversized(restless: List<Text>)

pub data Crash {
  round: Int,  // The first is 1.
  controller: Text,
  made: Size,  // How many of its writes were made.
  lost: List<Write>,
}

pub type Trial {
  pub readonly max_rounds: RoundLimit,
  pub readonly max_value_size: SizeLimit,
  pub readonly controllers: List<Controller>,  // In the order of their turns.
  pub readonly state: State,
  outdated: Map<Text, OutdatedView> = Map(),
  crashing: Map<Text, Size> = Map(),  // Who crashes at their next turn, after how many writes.
  pub readonly log: List<List<Event>> = [],  // The writes of each round.
  pub readonly crashes: List<Crash> = [],
  pub readonly disturbed_rounds: Size = 0,  // How many had been played when disturbances stopped.
  status: Status = :running,
}
  claim @disturbed_rounds <= @log.size
  claim every _, view in @outdated { view.rounds_left > 0 }
  claim every crash in @crashes { crash.round <= @disturbed_rounds }
  claim size_limit.ends_at_oversized_write(@log, @max_value_size, @status is :oversized(_))
  claim @status is :running or @log.size > 0

pub fn Trial.new(
  controllers: [Controller],
  start: World,
  max_rounds: RoundLimit,
  max_value_size: SizeLimit,
) -> Trial {
  claim if are_distinct(controllers) {
    result.is_at(Scene { controllers, state: State { world: start }, max_value_size })
  }

  claim result.max_rounds == max_rounds

  Trial { max_rounds, max_value_size, controllers, state: State { world: start } }
}

// Once a round has been oversized, no other is played, and any further step is dropped.
pub fn Trial.is_oversized(self) -> Bool { @status is :oversized(_) }

pub fn Trial.perform(edit self, step: Step) fails ScriptError {
  claim every controller in old @controllers { is_among(controller, @controllers) }
  claim if are_distinct(old @controllers) { are_distinct(@controllers) }
  claim @max_rounds == old @max_rounds and @max_value_size == old @max_value_size
  claim every scene: Scene {
    if (old self).is_at(scene) {
      if succeeds {
        @is_at(scene.after_step(step, @max_rounds))
      } else {
        scene.after_step(step, @max_rounds) is none
      }
    }
  }

  if @is_oversized() { return }
  match step {
    :play(count) => for played in 0..count {
      invariant identical(@controllers, old @controllers) and @max_rounds == old @max_rounds
      invariant every scene: Scene {
        if (old self).is_at(scene) { @is_at(scene.after_rounds(played)) }
      }

      if @is_oversized() {
        proof no_round_is_left_to_play(old self, self, played, count)
        break
      }

      @play_round()
    }
    :settle => _ = @settle()
    :remove(id) => {
      @check_object(id)
      @state.world.remove(id)
    }
    :alter(id, field, value) => {
      @check_object(id)
      @state.world.assign(id, field, value)
    }
    :erase(id, field) => {
      @check_object(id)
      if @state.world.field(id, field) is none { fail :no_such_field(id, field) }
      @state.world.assign(id, field, none)
    }
    :outdate(name, count) => @outdate(name, count)
    :move_first(name) => {
      controller = @controllers.remove(@turn_of(name))
      @controllers.insert(0, controller)
    }
    :crash(name, count) => {
      _ = @turn_of(name)
      @crashing[name] = min(count, @crashing.get(name) else count)
    }
  }

  if step is not :play(_) | :settle { @disturbed_rounds = @log.size }
}

// Waits for every view to be current and every crash to happen, since no verdict can be given
// before that.
pub fn Trial.settle(edit self) -> Verdict {
  claim identical(@controllers, old @controllers) and @is_oversized() == (result is :oversized(_))
  claim @is_oversized() or (@outdated.is_empty() and @crashing.is_empty())
  claim settling.is_justified(result, @controllers, @state, @log)
  claim if result is :settled(period) | :endless(period) { @disturbed_rounds <= @log.size - period }
  claim if result is :undecided(_) { @log.size >= @max_rounds }
  claim @max_rounds == old @max_rounds and @max_value_size == old @max_value_size
  claim every scene: Scene {
    if (old self).is_at(scene) {
      scene.after_settling(@max_rounds) is some(end)
        and @is_at(end)
        and end.is_decided == (result is :settled(_) | :endless(_))
    }
  }

  @wait_for_calm()
  if @status is :oversized(restless) {
    proof nothing_is_left_to_settle(old self, self)
    return :oversized(restless)
  }

  ending = settling.settle(@controllers, @state, @max_rounds, @max_value_size)
  proof the_scene_settles_alike(old self, self, ending)
  @state = ending.last
  @log.append(ending.log)
  if ending.verdict is :oversized(restless) { @status = :oversized(restless) }
  ending.verdict
}

fn Trial.is_disturbed(self) -> Bool { not @outdated.is_empty() or not @crashing.is_empty() }

fn Trial.wait_for_calm(edit self) {
  claim identical(@controllers, old @controllers) and (@is_oversized() or not @is_disturbed())
  claim @max_rounds == old @max_rounds and @max_value_size == old @max_value_size
  claim @has_waited_since(old self) by { the_wait_is_over(old self, self) }

  while not @is_oversized() and @is_disturbed() {
    // The prover can find this by itself, but it says why the loop is right.
    invariant @is_waiting_since(old self)

    proof a_disturbance_is_ahead(self)
    @play_round()
  }
}

fn Trial.play_round(edit self) {
  proved require not @is_oversized()
  claim identical(@controllers, old @controllers) and @max_rounds == old @max_rounds
  claim @log.size == old @log.size + 1 and @max_value_size == old @max_value_size
  claim every scene: Scene {
    if (old self).is_at(scene) { @is_at(scene.after_round()) }
  }

  was_disturbed = @is_disturbed()
  round = @next_round()
  spec played = round
  if size_limit.is_oversized(round, @max_value_size) {
    @status = :oversized(rounds.restless(@controllers, @state, round.after))
  }

  @state = round.after
  @log.push(round.events)
  @crashes += round.cuts.map(cut => Crash {
    round: @log.size,
    controller: cut.controller,
    made: cut.made,
    lost: cut.lost,
  })

  if was_disturbed { @disturbed_rounds = @log.size }
  @crashing.retain((name, _) => not round.cuts.any(cut => cut.controller == name))
  count_down(edit @outdated)
  proof the_scene_moves_on(old self, played, self)
}

// Works out the next round, and leaves the trial as it is.
fn Trial.next_round(self) -> Round {
  claim @comes_next(result)

  var views = Map<Text, World>()
  for name, view in @outdated { views[name] = view.world }
  proof the_seats_agree(self, views)
  rounds.play(@controllers, @state, views, @crashing)
}

// Takes a round off each view, and drops those that have run their course.
fn count_down(edit views: Map<Text, OutdatedView>) {
  proved require every _, view in views { view.rounds_left > 0 }
  claim are_a_round_older(views, old views)

  for _, edit view in views { view.rounds_left -= 1 }
  views.retain((_, view) => view.rounds_left > 0)
}

fn Trial.outdate(edit self, name: Str, count: Size) fails ScriptError {
  _ = @turn_of(name)
  if count == 0 { return }
  edit view = @outdated.get_or_insert(name, OutdatedView { world: @state.world, rounds_left: 0 })
  view.rounds_left = max(view.rounds_left, count)
}

pub fn Trial.is_outdated(self, name: Str) -> Bool { @outdated.has(name) }

// Returns how many writes the controller would make at its next turn, if no step came before that.
pub fn Trial.writes_due(self, controller: Controller) -> Size {
  if controller.has_turn(@state.phase) { return @writes_in_next_round(controller.name) }
  var ahead = copy self
  while not ahead.is_oversized() and not controller.has_turn(ahead.state.phase) {
    ahead.play_round()
  }

  ahead.writes_in_next_round(controller.name)
}

fn Trial.writes_in_next_round(self, name: Str) -> Size {
  if @is_oversized() { return 0 }
  @next_round().events.count(event => event.controller == name)
}

fn Trial.turn_of(self, name: Str) -> Size fails ScriptError {
  @controllers.find_where(controller => controller.name == name) else fail :no_such_controller(name)
}

fn Trial.check_object(self, id: Str) fails ScriptError {
  if not @state.world.has(id) { fail :no_such_object(id) }
}

// The rest is for claims.

pub spec fn Trial.sees_current_world(self, name: Text) -> Bool { not @outdated.has(name) }

// The trial has reached this point.
pub spec fn Trial.is_at(self, point: Scene?) -> Bool {
  scene = point else return false
  identical(@controllers, scene.controllers)
    and @state == scene.state
    and @log == scene.log
    and @max_value_size == scene.max_value_size
    and @is_oversized() == scene.is_oversized
    and lists_crashes(@crashes, scene)
    and @disturbed_rounds == min(scene.calm_from, @log.size)
    and (every name: Text { @outdated.get(name)?.world == scene.outdated_view(name) })
    and (every name, view in @outdated {
      scene.freezes.get(name)?.until == @log.size + view.rounds_left
    })
    and (every _, freeze in scene.freezes { freeze.until <= scene.calm_from })
    and scene.is_on_schedule()
    and (every name: Text { @crashing.get(name) == scene.due_crash(name) })
    and (every _, doom in scene.dooms { doom.round <= scene.calm_from })
    and (scene.calm_from <= @log.size
      or (any name, _ in @crashing { scene.dooms.get(name)?.round == scene.calm_from })
      or any _, view in @outdated { @log.size + view.rounds_left == scene.calm_from })
}

// These are just the crashes that have happened by that point, in order.
pub spec fn lists_crashes(crashes: [Crash], scene: Scene) -> Bool {
  crashes.size == scene.cuts.size and every at, crash in crashes {
    scene.cuts[at].0 == crash.round
      and scene.cuts[at].1
        == Cut { controller: crash.controller, made: crash.made, lost: crash.lost }
  }
}

// Returns the trial once it has taken these steps, or none if one of them misses.
pub spec fn Trial.after(self, script: [Step]) -> Trial? {
  step = script.last() else return self
  performed(try @after(script[..script.size - 1]), step)
}

// To a proof, this is also none if a controller would panic.
pub fn performed(trial: Trial, step: Step) -> Trial? {
  var after = copy trial
  after.perform(step) catch _ { return none }
  after
}

pub proof fn a_refusal_is_final(trial: Trial, script: [Step], count: Int) {
  require 0 <= count <= script.size
  claim if trial.after(script[..count]) is none { trial.after(script) is none }

  if count < script.size { a_refusal_is_final(trial, script[..script.size - 1], count) }
}
