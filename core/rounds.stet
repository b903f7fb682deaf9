// Controllers, and one round of their turns.

import ./directory { Directory }
import ./ownership { Rule }
import ./world { Fields, World }
import ./writes { Change, Place, Write }

// A stored function can't use a port, so its answer depends on nothing but its arguments. That is
// what makes a State complete.
type Logic = stateless(fn(World) -> List<Write>) | stateful(fn(World, edit Fields) -> List<Write>)

pub type Controller { pub readonly name: Text, pub readonly owns: List<Rule>, logic: Logic }

// `reconcile` is given a view of the world, and returns the writes that it wants, in order.
pub fn Controller.new(
  name: Str,
  owns: [Rule],
  take reconcile: fn(World) -> List<Write>,
) -> Controller {
  Controller { name, owns, logic: :stateless(reconcile) }
}

// For a controller that keeps something between turns, such as a backoff. Its memory starts empty.
pub fn Controller.with_memory(
  name: Str,
  owns: [Rule],
  take reconcile: fn(World, edit Fields) -> List<Write>,
) -> Controller {
  Controller { name, owns, logic: :stateful(reconcile) }
}

// All that one round passes to the next, once no view is outdated. Memories are by controller.
pub data State { world: World, memories: Directory<Fields> = Directory() }

// One write, and what came of it.
pub data Event {
  controller: Text,
  write: Write,
  changes: List<Change>,
  trespasses: List<Place>,  // What it touched without owning it.
  saw_outdated_view: Bool,
}

pub data Round { after: State, events: List<Event> }

// Gives each controller a turn, in order. One that is named in `outdated` sees that world. The
// others see the current one, which has the writes of those before them.
pub fn play(controllers: [Controller], before: State, outdated: Map<Text, World>) -> Round {
  claim if not has_changes(result.events) { result.after.world == before.world }

  // A round with no changes means that everyone was asked, and nobody had anything to change.
  claim if outdated.is_empty() and are_distinct(controllers) and not has_changes(result.events) {
    every controller in controllers { is_content(controller, before) }
  }

  var state = copy before, events = List<Event>()
  for turn, controller in controllers {
    invariant if not has_changes(events) { state.world == before.world }
    invariant if are_distinct(controllers) {
      every later in turn..controllers.size {
        state.memories.get(controllers[later].name) == before.memories.get(controllers[later].name)
      }
    }

    invariant if outdated.is_empty() and are_distinct(controllers) and not has_changes(events) {
      every done in controllers[..turn] { is_content(done, before) }
    }

    view = outdated.get(controller.name)
    saw_outdated_view = view is some(seen) and seen != state.world
    wanted = controller.reconcile(view else state.world, edit state.memories)
    spec earlier = events
    for at, write in wanted {
      invariant if not has_changes(events) {
        not has_changes(earlier)
          and state.world == before.world
          and every done in wanted[..at] { writes.is_idle(done, before.world) }
      }

      (changes, trespasses) = ownership.apply_as(controller.owns, edit state.world, write)
      events.push(Event {
        controller: controller.name,
        write,
        changes,
        trespasses,
        saw_outdated_view,
      })
    }
  }

  Round { after: state, events }
}

fn Controller.reconcile(self, view: World, edit memories: Directory<Fields>) -> List<Write> {
  claim result == wants(self, view, (old memories).get(@name))
  claim every other: Text {
    other == @name or memories.get(other) == (old memories).get(other)
  }

  match @logic {
    :stateless(reconcile) => reconcile(view)
    :stateful(reconcile) => {
      var memory = memories.get(@name) else Fields()
      wanted = reconcile(view, edit memory)

      // An empty memory has to be stored in just one way, or equal states would look different.
      if memory == Fields() { memories.remove(@name) } else { memories.put(@name, memory) }
      wanted
    }
  }
}

pub fn has_changes(events: [Event]) -> Bool { events.any(event => not event.changes.is_empty()) }

// The rest is for claims.

// Returns the writes that a controller asks for, given this view and this memory.
pub fn wants(controller: Controller, view: World, memory: Fields?) -> List<Write> {
  var scratch = memory else Fields()
  match controller.logic {
    :stateless(reconcile) => reconcile(view)
    :stateful(reconcile) => reconcile(view, edit scratch)
  }
}

// Shown the current world, the controller asks for nothing that would change it.
pub spec fn is_content(controller: Controller, state: State) -> Bool {
  wanted = wants(controller, state.world, state.memories.get(controller.name))
  every write in wanted { writes.is_idle(write, state.world) }
}

pub spec fn are_distinct(controllers: [Controller]) -> Bool {
  every j in 0..controllers.size {
    every i in 0..j { controllers[i].name != controllers[j].name }
  }
}

pub spec fn is_among(controller: Controller, controllers: [Controller]) -> Bool {
  any other in controllers { identical(other, controller) }
}
