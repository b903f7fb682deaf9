// What a script means, for claims. It counts rounds up where a Trial counts them down, and calls
// none of a Trial's code.

import ./rounds {
  Controller, Cut, Event, Progress, Seat, State, are_distinct, is_due, keeps_time, rounds_to_turn,
}
import ./script { Step }
import ./settling
import ./size_limit
import ./world { Value, World }

// A view that a controller is shown until the log has that many rounds.
pub spec data Freeze { world: World, until: Int }

// A crash that comes in that round, after that many writes.
pub spec data Doom { writes: Size, round: Int }

// A point in a run. The functions that give one return none if a step misses, or if a controller
// would panic.
pub spec data Scene {
  controllers: List<Controller>,  // In the order of their turns.
  state: State,
  max_value_size: Int,
  log: List<List<Event>> = [],
  cuts: List<(Int, Cut)> = [],  // The crashes so far, each with its round.
  freezes: SpecMap<Text, Freeze> = SpecMap(),
  dooms: SpecMap<Text, Doom> = SpecMap(),
  // The rounds before the last disturbance, or the end of the last outdated view or crash.
  calm_from: Int = 0,
  is_decided: Bool = false,    // Whether the last settling found a repeat or a standstill.
  is_oversized: Bool = false,  // Whether the last round was oversized, which ends the run.
}

pub spec fn Scene.outdated_view(self, name: Text) -> World? {
  freeze = try @freezes.get(name)
  if @log.size < freeze.until { freeze.world } else { none }
}

pub spec fn Scene.due_crash(self, name: Text) -> Size? {
  doom = try @dooms.get(name)
  if @log.size < doom.round { doom.writes } else { none }
}

// Turns are counted from the start of the run, so no step can shift them.
pub spec fn Scene.seats(self) -> List<Seat> {
  @controllers.map(controller => Seat {
    controller,
    has_turn: is_due(controller, @log.size),
    view: @outdated_view(controller.name),
    crashes_after: @due_crash(controller.name),
  })
}

pub spec fn Scene.after_round(self) -> Scene? {
  if @is_oversized { return self }
  Progress { state, events, cuts } = try rounds.after_turns(@state, @seats())
  Scene {
    ..self,
    state: State { ..state, phase: try Size.of(rounds.phase_after(@controllers, @state.phase)) },
    log: @log + [events],
    cuts: @cuts + cuts.map(cut => (@log.size + 1, cut)),
    is_oversized: size_limit.has_oversized_value(events, state.memories, @max_value_size),
  }
}

pub spec fn Scene.after_rounds(self, count: Int) -> Scene? {
  claim if result is some(later) {
    later.calm_from == @calm_from
      and (later.is_oversized or later.log.size == @log.size + max(count, 0))
  }

  if count <= 0 { self } else { (try @after_rounds(count - 1)).after_round() }
}

// Plays until no view is outdated and no crash is due, and then to the first repeat or
// standstill, or to the limit.
pub spec fn Scene.after_settling(self, max_rounds: Int) -> Scene? {
  calm = try @after_rounds(@calm_from - @log.size)
  count = settling.rounds_to_verdict(calm.controllers, calm.state, max_rounds)
  end = try calm.after_rounds(count)
  is_decided = not end.is_oversized and settling.is_decided(calm.controllers, calm.state, count)
  Scene { ..end, is_decided }
}

pub spec fn Scene.after_step(self, step: Step, max_rounds: Int) -> Scene? {
  if @is_oversized { return self }
  world = @state.world
  match step {
    :play(count) => @after_rounds(count)
    :settle => @after_settling(max_rounds)
    :remove(id) => if world.has(id) { @damaged(try removed(world, id)) } else { none }
    :alter(id, field, value) => if world.has(id) {
      @damaged(try assigned(world, id, field, value))
    } else {
      none
    }
    :erase(id, field) => if world.field(id, field) is none {
      none
    } else {
      @damaged(try assigned(world, id, field, none))
    }
    :outdate(name, count) => {
      if not @controllers.any(controller => controller.name == name) { return none }
      freeze = Freeze {
        world: @outdated_view(name) else world,
        until: max(@freezes.get(name)?.until else 0, @log.size + count),
      }

      Scene { ..@disturbed_for(count), freezes: @freezes.with_entry(name, freeze) }
    }
    :move_first(name) => {
      at = try @controllers.find_where(controller => controller.name == name)
      Scene { ..@disturbed_for(0), controllers: [@controllers[at]] + @controllers.without(at) }
    }
    :crash(name, count) => {
      at = try @controllers.find_where(controller => controller.name == name)
      wait = rounds_to_turn(@controllers[at], @log.size)
      doom = Doom {
        writes: if @due_crash(name) is some(other) and other < count { other } else { count },
        round: @log.size + wait + 1,
      }

      Scene { ..@disturbed_for(wait + 1), dooms: @dooms.with_entry(name, doom) }
    }
  }
}

pub spec fn Scene.after_script(self, script: [Step], max_rounds: Int) -> Scene? {
  step = script.last() else return self
  (try @after_script(script[..script.size - 1], max_rounds)).after_step(step, max_rounds)
}

spec fn Scene.disturbed_for(self, count: Int) -> Scene {
  Scene { ..self, calm_from: max(@calm_from, @log.size + count) }
}

spec fn Scene.damaged(self, world: World) -> Scene {
  Scene { ..@disturbed_for(0), state: State { ..@state, world } }
}

// To a proof, these two are none if the call doesn't return.
fn removed(world: World, id: Str) -> World? {
  var after = copy world
  after.remove(id)
  after
}

fn assigned(world: World, id: Str, field: Str, value: Value?) -> World? {
  var after = copy world
  after.assign(id, field, value)
  after
}

// The state's phase agrees with the log, and each crash that is due is at its controller's next
// turn.
pub spec fn Scene.is_on_schedule(self) -> Bool {
  are_distinct(@controllers)
    and keeps_time(@controllers, @state.phase, @log.size)
    and (every name, _ in @dooms { @controllers.any(controller => controller.name == name) })
    and every controller in @controllers {
      if @dooms.get(controller.name) is some(doom) and @log.size < doom.round {
        doom.round == @log.size + rounds_to_turn(controller, @log.size) + 1
      }
    }
}

// A crash stays due until the round that it happens in, and no longer.
pub proof fn a_round_keeps_the_schedule(scene: Scene) {
  require scene.is_on_schedule()
  claim if scene.after_round() is some(next) { next.is_on_schedule() }
  claim if rounds.after_turns(scene.state, scene.seats()) is some(round) {
    every name: Text {
      round.cuts.any(cut => cut.controller == name)
        == (scene.dooms.get(name)?.round == scene.log.size + 1)
    }
  }

  rounds.time_is_kept(scene.controllers, scene.state.phase, scene.log.size)
  prove every controller in scene.controllers {
    is_due(controller, scene.log.size)
      or rounds_to_turn(controller, scene.log.size + 1)
        == rounds_to_turn(controller, scene.log.size) - 1
  } by {
    rounds.a_turn_draws_near(controller, scene.log.size)
  }
}

// With no view outdated and no crash due, a scene's rounds are those that settling describes.
pub proof fn left_alone(scene: Scene, log: [List<Event>], end: State) {
  require every name: Text { scene.outdated_view(name) is none }
  require every name: Text { scene.due_crash(name) is none }
  require keeps_time(scene.controllers, scene.state.phase, scene.log.size)
  require settling.leads_to(scene.controllers, scene.state, log, end)
  require not scene.is_oversized and every at in 0..log.size - 1 {
    not settling.is_oversized_round(scene.controllers, scene.state, at, scene.max_value_size)
  }

  claim identical(scene.after_rounds(log.size), Scene {
    ..scene,
    state: end,
    log: scene.log + log,
    is_oversized: log.size > 0
      and settling.is_oversized_round(
        scene.controllers,
        scene.state,
        log.size - 1,
        scene.max_value_size,
      ),
  })

  claim keeps_time(scene.controllers, end.phase, scene.log.size + log.size)

  if log.size > 0
      and settling.state_after(scene.controllers, scene.state, log.size - 1) is some(state) {
    left_alone(scene, log[..log.size - 1], state)
    spec before = Scene { ..scene, state, log: scene.log + log[..log.size - 1] }
    rounds.time_is_kept(scene.controllers, state.phase, before.log.size)
    prove identical(
      before.seats(),
      scene.controllers.map(controller => Seat {
        controller,
        has_turn: is_due(controller, state.phase),
        view: none,
      }),
    )
  }
}

// No round follows an oversized one.
pub proof fn nothing_follows(scene: Scene, count: Int, more: Int) {
  require 0 <= count <= max(more, 0)
  claim if scene.after_rounds(count) is some(end) and end.is_oversized {
    identical(scene.after_rounds(more), end)
  }

  if more > count { nothing_follows(scene, count, more - 1) }
}

pub proof fn a_miss_is_final(scene: Scene, script: [Step], count: Int, max_rounds: Int) {
  require 0 <= count <= script.size
  claim if scene.after_script(script[..count], max_rounds) is none {
    scene.after_script(script, max_rounds) is none
  }

  if count < script.size {
    a_miss_is_final(scene, script[..script.size - 1], count, max_rounds)
  }
}
