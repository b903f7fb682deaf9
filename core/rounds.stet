// Controllers, and one round of their turns.

import ./directory { Directory }
import ./ownership { Rule }
import ./world { Fields, World }
import ./writes { Change, Place, Write }

// A stored function can't use a port, so its answer depends on nothing but its arguments. That is
// what makes a State complete.
type Logic = stateless(fn(World) -> List<Write>) | stateful(fn(World, edit Fields) -> List<Write>)

pub type Controller { pub readonly name: Text, pub readonly owns: List<Rule>, logic: Logic }

// `reconcile` is given a view of the world, and returns the writes that it wants, in order.
pub fn Controller.new(
  name: Str,
  owns: [Rule],
  take reconcile: fn(World) -> List<Write>,
) -> Controller {
  Controller { name, owns, logic: :stateless(reconcile) }
}

// For a controller that keeps something between turns, such as a backoff. Its memory starts empty.
pub fn Controller.with_memory(
  name: Str,
  owns: [Rule],
  take reconcile: fn(World, edit Fields) -> List<Write>,
) -> Controller {
  Controller { name, owns, logic: :stateful(reconcile) }
}

// All that one round passes to the next, once no view is outdated. Memories are by controller.
pub data State { world: World, memories: Directory<Fields> = Directory() }

// One write, and what came of it.
pub data Event {
  controller: Text,
  write: Write,
  changes: List<Change>,
  trespasses: List<Place>,  // What it touched without owning it.
  saw_outdated_view: Bool,
}

pub data Round { after: State, events: List<Event> }

// Gives each controller a turn, in order. One that is named in `outdated` sees that world. The
// others see the current one, which has the writes of those before them.
pub fn play(controllers: [Controller], before: State, outdated: Map<Text, World>) -> Round {
  var state = copy before, events = List<Event>()
  for controller in controllers {
    view = outdated.get(controller.name)
    saw_outdated_view = view is some(seen) and seen != state.world
    for write in controller.reconcile(view else state.world, edit state.memories) {
      (changes, trespasses) = ownership.apply_as(controller.owns, edit state.world, write)
      events.push(Event {
        controller: controller.name,
        write,
        changes,
        trespasses,
        saw_outdated_view,
      })
    }
  }

  Round { after: state, events }
}

fn Controller.reconcile(self, view: World, edit memories: Directory<Fields>) -> List<Write> {
  match @logic {
    :stateless(reconcile) => reconcile(view)
    :stateful(reconcile) => {
      var memory = memories.get(@name) else Fields()
      wanted = reconcile(view, edit memory)

      // An empty memory has to be stored in just one way, or equal states would look different.
      if memory == Fields() { memories.remove(@name) } else { memories.put(@name, memory) }
      wanted
    }
  }
}
