// What a script means, for claims. It counts rounds up where a Trial counts them down, and calls
// none of a Trial's code.

import ./rounds { Controller, Cut, Event, Progress, Seat, State }
import ./script { Step }
import ./settling
import ./world { Value, World }

// A view that a controller is shown until the log has that many rounds.
pub spec data Freeze { world: World, until: Int }

// A point in a run. The functions that give one return none if a step misses, or if a controller
// would panic.
pub spec data Scene {
  controllers: List<Controller>,  // In the order of their turns.
  state: State,
  log: List<List<Event>> = [],
  cuts: List<(Int, Cut)> = [],  // The crashes so far, each with its round.
  freezes: SpecMap<Text, Freeze> = SpecMap(),
  // Who crashes in the next round, after how many writes.
  crashing: SpecMap<Text, Size> = SpecMap(),
  // The rounds before the last disturbance, or the end of the last outdated view or crash.
  calm_from: Int = 0,
  has_repeated: Bool = false,  // Whether the last settling found a repeat.
}

pub spec fn Scene.outdated_view(self, name: Text) -> World? {
  freeze = try @freezes.get(name)
  if @log.size < freeze.until { freeze.world } else { none }
}

pub spec fn Scene.seats(self) -> List<Seat> {
  @controllers.map(controller => Seat {
    controller,
    view: @outdated_view(controller.name),
    crashes_after: @crashing.get(controller.name),
  })
}

pub spec fn Scene.after_round(self) -> Scene? {
  Progress { state, events, cuts } = try rounds.after_turns(@state, @seats())
  Scene {
    ..self,
    state,
    log: @log + [events],
    cuts: @cuts + cuts.map(cut => (@log.size + 1, cut)),
    crashing: SpecMap(),
  }
}

pub spec fn Scene.after_rounds(self, count: Int) -> Scene? {
  claim if result is some(later) {
    later.calm_from == @calm_from and later.log.size == @log.size + max(count, 0)
  }

  if count <= 0 { self } else { (try @after_rounds(count - 1)).after_round() }
}

// Plays until no view is outdated and no crash is due, and then to the first repeat or to the
// limit.
pub spec fn Scene.after_settling(self, max_rounds: Int) -> Scene? {
  calm = try @after_rounds(@calm_from - @log.size)
  count = settling.rounds_to_verdict(calm.controllers, calm.state, max_rounds)
  has_repeated = settling.is_repeat(calm.controllers, calm.state, count)
  Scene { ..try calm.after_rounds(count), has_repeated }
}

pub spec fn Scene.after_step(self, step: Step, max_rounds: Int) -> Scene? {
  world = @state.world
  match step {
    :play(count) => @after_rounds(count)
    :settle => @after_settling(max_rounds)
    :remove(id) => if world.has(id) { @damaged(try removed(world, id)) } else { none }
    :alter(id, field, value) => if world.has(id) {
      @damaged(try assigned(world, id, field, value))
    } else {
      none
    }
    :erase(id, field) => if world.field(id, field) is none {
      none
    } else {
      @damaged(try assigned(world, id, field, none))
    }
    :outdate(name, count) => {
      if not @controllers.any(controller => controller.name == name) { return none }
      freeze = Freeze {
        world: @outdated_view(name) else world,
        until: max(@freezes.get(name)?.until else 0, @log.size + count),
      }

      Scene { ..@disturbed_for(count), freezes: @freezes.with_entry(name, freeze) }
    }
    :move_first(name) => {
      at = try @controllers.find_where(controller => controller.name == name)
      Scene { ..@disturbed_for(0), controllers: [@controllers[at]] + @controllers.without(at) }
    }
    :crash(name, count) => {
      if not @controllers.any(controller => controller.name == name) { return none }
      sooner = if @crashing.get(name) is some(other) and other < count { other } else { count }
      Scene { ..@disturbed_for(1), crashing: @crashing.with_entry(name, sooner) }
    }
  }
}

pub spec fn Scene.after_script(self, script: [Step], max_rounds: Int) -> Scene? {
  step = script.last() else return self
  (try @after_script(script[..script.size - 1], max_rounds)).after_step(step, max_rounds)
}

spec fn Scene.disturbed_for(self, count: Int) -> Scene {
  Scene { ..self, calm_from: max(@calm_from, @log.size + count) }
}

spec fn Scene.damaged(self, world: World) -> Scene {
  Scene { ..@disturbed_for(0), state: State { ..@state, world } }
}

// To a proof, these two are none if the call doesn't return.
fn removed(world: World, id: Str) -> World? {
  var after = copy world
  after.remove(id)
  after
}

fn assigned(world: World, id: Str, field: Str, value: Value?) -> World? {
  var after = copy world
  after.assign(id, field, value)
  after
}

// With no view outdated and no crash due, a scene's rounds are those that settling describes.
pub proof fn left_alone(scene: Scene, log: [List<Event>], end: State) {
  require every name: Text { scene.outdated_view(name) is none }
  require identical(scene.crashing, SpecMap())
  require settling.leads_to(scene.controllers, scene.state, log, end)
  claim identical(scene.after_rounds(log.size), Scene { ..scene, state: end, log: scene.log + log })

  if log.size > 0
      and settling.state_after(scene.controllers, scene.state, log.size - 1) is some(state) {
    left_alone(scene, log[..log.size - 1], state)
    spec before = Scene { ..scene, state, log: scene.log + log[..log.size - 1] }
    prove identical(
      before.seats(),
      scene.controllers.map(controller => Seat { controller, view: none }),
    )
  }
}

pub proof fn a_miss_is_final(scene: Scene, script: [Step], count: Int, max_rounds: Int) {
  require 0 <= count <= script.size
  claim if scene.after_script(script[..count], max_rounds) is none {
    scene.after_script(script, max_rounds) is none
  }

  if count < script.size {
    a_miss_is_final(scene, script[..script.size - 1], count, max_rounds)
  }
}
