// One run: the steps of a script, and then a verdict.

import ./rounds { Controller, Event, State, are_distinct, is_among }
import ./script { ScriptError, Step }
import ./settling { RoundLimit, Verdict }
import ./world { World }

type OutdatedView { world: World, rounds_left: Size }

pub type Trial {
  pub readonly max_rounds: RoundLimit,
  pub readonly controllers: List<Controller>,  // In the order of their turns.
  pub readonly state: State,
  outdated: Map<Text, OutdatedView> = Map(),
  pub readonly log: List<List<Event>> = [],  // The writes of each round.
  pub readonly disturbed_rounds: Size = 0,   // How many had been played when disturbances stopped.
}
  claim @disturbed_rounds <= @log.size

pub fn Trial.new(controllers: [Controller], start: World, max_rounds: RoundLimit) -> Trial {
  Trial { max_rounds, controllers, state: State { world: start } }
}

pub fn Trial.perform(edit self, step: Step) fails ScriptError {
  claim every controller in old @controllers { is_among(controller, @controllers) }
  claim if are_distinct(old @controllers) { are_distinct(@controllers) }

  match step {
    :play(count) => for _ in 0..count { @play_round() }
    :settle => _ = @settle()
    :remove(id) => {
      @check_object(id)
      @state.world.remove(id)
    }
    :alter(id, field, value) => {
      @check_object(id)
      @state.world.assign(id, field, value)
    }
    :erase(id, field) => {
      @check_object(id)
      if @state.world.field(id, field) is none { fail :no_such_field(id, field) }
      @state.world.assign(id, field, none)
    }
    :outdate(name, count) => @outdate(name, count)
    :move_first(name) => {
      controller = @controllers.remove(@turn_of(name))
      @controllers.insert(0, controller)
    }
  }

  if step is not :play(_) | :settle { @disturbed_rounds = @log.size }
}

// Waits for every view to be current, since no verdict can be given before that.
pub fn Trial.settle(edit self) -> Verdict {
  claim identical(@controllers, old @controllers) and @outdated.is_empty()
  claim settling.is_justified(result, @controllers, @state, @log)
  claim if result is :settled(period) | :endless(period) { @disturbed_rounds <= @log.size - period }

  while not @outdated.is_empty() { @play_round() }
  ending = settling.settle(@controllers, @state, @max_rounds)
  @state = ending.last
  @log.append(ending.log)
  ending.verdict
}

fn Trial.play_round(edit self) {
  var views = Map<Text, World>()
  for name, edit view in @outdated {
    views[name] = view.world
    view.rounds_left -= 1
  }

  @outdated.retain((_, view) => view.rounds_left > 0)
  round = rounds.play(@controllers, @state, views)
  @state = round.after
  @log.push(round.events)
  if not views.is_empty() { @disturbed_rounds = @log.size }
}

fn Trial.outdate(edit self, name: Str, count: Size) fails ScriptError {
  _ = @turn_of(name)
  if count == 0 { return }
  edit view = @outdated.get_or_insert(name, OutdatedView { world: @state.world, rounds_left: 0 })
  view.rounds_left = max(view.rounds_left, count)
}

fn Trial.turn_of(self, name: Str) -> Size fails ScriptError {
  @controllers.find_where(controller => controller.name == name) else fail :no_such_controller(name)
}

fn Trial.check_object(self, id: Str) fails ScriptError {
  if not @state.world.has(id) { fail :no_such_object(id) }
}
