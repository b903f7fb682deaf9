// Controllers, and one round of their turns.

import ./directory { Directory }
import ./ownership
import ./rulebook { Rulebook }
import ./rules { Rule }
import ./world { Fields, World }
import ./writes { Change, Place, Write }

// A stored function can't use a port, so its answer depends on nothing but its arguments. That is
// what makes a State complete.
type Logic = stateless(fn(World) -> List<Write>) | stateful(fn(World, edit Fields) -> List<Write>)

pub type Interval = Int where it >= 1

pub type Controller {
  pub readonly name: Text,
  pub readonly owns: List<Rule>,
  pub readonly interval: Interval = 1,
  internal readonly rulebook: Frozen<Rulebook>,
  logic: Logic,
}
  claim @rulebook.rules == @owns

// `reconcile` is given a view of the world, and returns the writes that it wants, in order.
pub fn Controller.new(
  name: Str,
  owns: [Rule],
  take reconcile: fn(World) -> List<Write>,
) -> Controller {
  claim result.interval == 1

  Controller { name, owns, rulebook: Frozen.of(Rulebook(owns)), logic: :stateless(reconcile) }
}

// For a controller that keeps something between turns, such as a backoff. Its memory starts empty.
pub fn Controller.with_memory(
  name: Str,
  owns: [Rule],
  take reconcile: fn(World, edit Fields) -> List<Write>,
) -> Controller {
  claim result.interval == 1

  Controller { name, owns, rulebook: Frozen.of(Rulebook(owns)), logic: :stateful(reconcile) }
}

// Gives the same controller, with its turns in round 1, round 1 + `rounds`, and so on.
pub fn Controller.with_interval(self, rounds: Interval) -> Controller {
  claim result.interval == rounds and identical(Controller { ..result, interval: @interval }, self)

  Controller { ..self, interval: rounds }
}

internal fn Controller.has_turn(self, phase: Size) -> Bool { phase % @interval == 0 }

// All that one round passes to the next, once disturbances have stopped.
pub data State {
  world: World,
  memories: Directory<Fields> = Directory(),  // By controller.
  // How many rounds have been played since the schedule last began, with a turn for everyone.
  phase: Size = 0,
}

// One write, and what came of it.
pub data Event {
  controller: Text,
  write: Write,
  changes: List<Change>,
  trespasses: List<Place>,  // What it touched without owning it.
  saw_outdated_view: Bool,
}

// A turn that ended in a crash, with how many of its writes were made, and the rest.
pub data Cut { controller: Text, made: Size, lost: List<Write> }

pub data Round { after: State, events: List<Event>, cuts: List<Cut> }

// Names the controllers whose memory differs between the two.
pub fn restless(controllers: [Controller], before: State, after: State) -> List<Text> {
  controllers
    .map(controller => controller.name)
    .filter(name => before.memories.get(name) != after.memories.get(name))
}

// Gives a turn to each controller that has one in this round, in order. One that is named in
// `outdated` sees that world. The others see the current one, which has the writes of those before
// them. One that is named in `crashing` makes no more than that many writes, and loses its memory.
pub fn play(
  controllers: [Controller],
  before: State,
  outdated: Map<Text, World>,
  crashing: Map<Text, Size> = Map(),
) -> Round {
  spec seats = controllers.map(controller => Seat {
    controller,
    has_turn: is_due(controller, before.phase),
    view: outdated.get(controller.name),
    crashes_after: crashing.get(controller.name),
  })

  spec is_calm = outdated.is_empty() and crashing.is_empty()

  // Every write that is made is applied and logged, in order, with all that was found about it.
  claim after_turns(before, seats) == Progress {
    state: State { ..result.after, phase: before.phase },
    events: result.events,
    cuts: result.cuts,
  }

  claim result.after.phase == phase_after(controllers, before.phase)
  claim if crashing.is_empty() { result.cuts.is_empty() }
  claim if not has_changes(result.events) { result.after.world == before.world }

  // Whoever has no turn keeps its memory.
  claim if are_distinct(controllers) {
    every controller in controllers { is_left_alone(controller, before, result.after) }
  }

  // A round with no changes means that everyone who had a turn was asked, and had nothing to
  // change.
  claim if is_calm and are_distinct(controllers) and not has_changes(result.events) {
    every controller in controllers { has_idled(controller, before, result.after) }
  }

  spec are_all_content = every controller in controllers { is_content(controller, before) }
  claim if is_calm and are_distinct(controllers) and are_all_content {
    not has_changes(result.events)
  }

  var state = copy before, events = List<Event>(), cuts = List<Cut>()
  for turn, controller in controllers {
    invariant after_turns(before, seats[..turn]) == Progress { state, events, cuts }
    invariant if not has_changes(events) { state.world == before.world }
    invariant if are_distinct(controllers) {
      every later in turn..controllers.size {
        state.memories.get(controllers[later].name) == before.memories.get(controllers[later].name)
      }
    }

    invariant if are_distinct(controllers) {
      every done in controllers[..turn] { is_left_alone(done, before, state) }
    }

    invariant if is_calm and are_distinct(controllers) and not has_changes(events) {
      every done in controllers[..turn] { has_idled(done, before, state) }
    }

    invariant if is_calm and are_distinct(controllers) and are_all_content {
      not has_changes(events)
    }

    if not controller.has_turn(before.phase) { continue }
    view = outdated.get(controller.name)
    saw_outdated_view = view is some(seen) and seen != state.world
    var wanted = controller.reconcile(view else state.world, edit state.memories)
    if crashing.get(controller.name) is some(limit) {
      lost = wanted.split_off(min(limit, wanted.size))
      cuts.push(Cut { controller: controller.name, made: wanted.size, lost })
      state.memories.remove(controller.name)
    }

    spec earlier = events
    spec asked = Progress { state, events, cuts }
    for at, write in wanted {
      invariant after_writes(asked, controller, wanted[..at], saw_outdated_view)
        == Progress { state, events, cuts }
      invariant if not has_changes(events) {
        not has_changes(earlier)
          and state.world == before.world
          and every done in wanted[..at] { writes.is_idle(done, before.world) }
      }

      invariant if is_calm and are_distinct(controllers) and are_all_content {
        not has_changes(events)
      }

      (changes, trespasses) = ownership.apply_as(controller.rulebook, edit state.world, write)
      events.push(Event {
        controller: controller.name,
        write,
        changes,
        trespasses,
        saw_outdated_view,
      })
    }
  }

  state.phase = next_phase(controllers, before.phase)
  Round { after: state, events, cuts }
}

// It goes back to 0 when the schedule begins again, or no state would ever repeat.
fn next_phase(controllers: [Controller], phase: Size) -> Size {
  claim result == phase_after(controllers, phase)

  if controllers.all(controller => controller.has_turn(phase + 1)) { 0 } else { phase + 1 }
}

fn Controller.reconcile(self, view: World, edit memories: Directory<Fields>) -> List<Write> {
  claim result == wants(self, view, memory_of(self, old memories))
  claim memory_of(self, memories) == remembers(self, view, memory_of(self, old memories))
  claim every other: Text {
    other == @name or memories.get(other) == (old memories).get(other)
  }

  match @logic {
    :stateless(reconcile) => reconcile(view)
    :stateful(reconcile) => {
      var memory = memories.get(@name) else Fields()
      wanted = reconcile(view, edit memory)

      // An empty memory has to be stored in just one way, or equal states would look different.
      if memory == Fields() { memories.remove(@name) } else { memories.put(@name, memory) }
      wanted
    }
  }
}

pub fn has_changes(events: [Event]) -> Bool { events.any(event => not event.changes.is_empty()) }

// The rest is for claims.

spec fn memory_of(controller: Controller, memories: Directory<Fields>) -> Fields {
  memories.get(controller.name) else Fields()
}

// Returns the writes that a controller asks for, given this view and this memory. To a proof, this
// and the next are none if it would panic.
pub fn wants(controller: Controller, view: World, memory: Fields) -> List<Write>? {
  var scratch = copy memory
  match controller.logic {
    :stateless(reconcile) => reconcile(view)
    :stateful(reconcile) => reconcile(view, edit scratch)
  }
}

// Returns the memory that it is left with.
fn remembers(controller: Controller, view: World, memory: Fields) -> Fields? {
  var kept = copy memory
  if controller.logic is :stateful(reconcile) { _ = reconcile(view, edit kept) }
  kept
}

// A controller's part in a round. With no view of its own, it sees the current world.
pub spec data Seat {
  controller: Controller,
  has_turn: Bool,
  view: World?,
  crashes_after: Size? = none,
}

// Some or all of a round. The functions that give one return none if a controller would panic.
pub spec data Progress { state: State, events: List<Event>, cuts: List<Cut> }

pub spec fn after_turns(start: State, seats: [Seat]) -> Progress? {
  claim if result is some(end) {
    every name: Text {
      end.cuts.any(cut => cut.controller == name) == seats.any(seat => {
        seat.controller.name == name and seat.has_turn and seat.crashes_after is not none
      })
    }
  }

  seat = seats.last() else return Progress { state: start, events: [], cuts: [] }
  Progress { state, events, cuts } = try after_turns(start, seats[..seats.size - 1])
  if not seat.has_turn { return Progress { state, events, cuts } }
  view = seat.view else state.world
  (wanted, memories) = try answer(seat.controller, view, state.memories)
  asked = Progress { state: State { ..state, memories }, events, cuts }
  limit =
    seat.crashes_after else return after_writes(asked, seat.controller, wanted, view != state.world)

  made = min(limit, wanted.size)
  crashed = Progress {
    state: State { ..state, memories: try emptied(memories, seat.controller.name) },
    events,
    cuts: cuts + [Cut { controller: seat.controller.name, made, lost: wanted[made..] }],
  }

  after_writes(crashed, seat.controller, wanted[..made], view != state.world)
}

spec fn after_writes(
  start: Progress,
  author: Controller,
  wanted: [Write],
  saw_outdated_view: Bool,
) -> Progress? {
  claim if result is some(end) { end.cuts == start.cuts }

  write = wanted.last() else return start
  Progress { state, events, cuts } =
    try after_writes(start, author, wanted[..wanted.size - 1], saw_outdated_view)
  (world, changes, trespasses) = try applied(author.rulebook, state.world, write)
  event = Event { controller: author.name, write, changes, trespasses, saw_outdated_view }
  Progress { state: State { ..state, world }, events: events + [event], cuts }
}

// A claim can't call a function that edits its argument, so these three call it on a copy. To a
// proof, their result is none if the call doesn't return.
fn answer(
  controller: Controller,
  view: World,
  memories: Directory<Fields>,
) -> (List<Write>, Directory<Fields>)? {
  var kept = copy memories
  wanted = controller.reconcile(view, edit kept)
  (wanted, kept)
}

fn emptied(memories: Directory<Fields>, name: Str) -> Directory<Fields>? {
  claim result is some(left)
    and left.get(name) is none
    and every other: Text { other == name or left.get(other) == memories.get(other) }

  var kept = copy memories
  kept.remove(name)
  kept
}

fn applied(book: Rulebook, world: World, write: Write) -> (World, List<Change>, List<Place>)? {
  var after = copy world
  (changes, trespasses) = ownership.apply_as(book, edit after, write)
  (after, changes, trespasses)
}

// Shown the current world, the controller asks for nothing that would change it.
pub spec fn is_content(controller: Controller, state: State) -> Bool {
  wants_no_change(controller, state.world, memory_of(controller, state.memories))
}

spec fn wants_no_change(controller: Controller, world: World, memory: Fields) -> Bool {
  opaque

  wanted = wants(controller, world, memory) else return false
  every write in wanted { writes.is_idle(write, world) }
}

// A turn would leave both the world and its own memory as they are.
pub spec fn is_at_rest(controller: Controller, state: State) -> Bool {
  memory = memory_of(controller, state.memories)
  is_content(controller, state) and is_left_with(controller, state.world, memory, memory)
}

spec fn is_left_with(controller: Controller, view: World, before: Fields, after: Fields) -> Bool {
  opaque

  remembers(controller, view, before) == after
}

spec fn is_left_alone(controller: Controller, before: State, after: State) -> Bool {
  is_due(controller, before.phase)
    or after.memories.get(controller.name) == before.memories.get(controller.name)
}

// If it had a turn, it was content, and now has the memory that the turn left it with.
spec fn has_idled(controller: Controller, before: State, after: State) -> Bool {
  if not is_due(controller, before.phase) { return true }
  is_content(controller, before)
    and is_left_with(
      controller,
      before.world,
      memory_of(controller, before.memories),
      memory_of(controller, after.memories),
    )
}

// It has a turn in the round that follows that many others.
pub spec fn is_due(controller: Controller, played: Int) -> Bool {
  played % controller.interval == 0
}

// Returns how many more rounds come before its next turn.
pub spec fn rounds_to_turn(controller: Controller, played: Int) -> Int {
  if is_due(controller, played) { 0 } else { controller.interval - played % controller.interval }
}

pub spec fn phase_after(controllers: [Controller], phase: Int) -> Int {
  if every controller in controllers { is_due(controller, phase + 1) } { 0 } else { phase + 1 }
}

// The phase gives each controller the turns that counting from the start of the run would.
pub spec fn keeps_time(controllers: [Controller], phase: Int, played: Int) -> Bool {
  every controller in controllers { phase % controller.interval == played % controller.interval }
}

pub proof fn time_is_kept(controllers: [Controller], phase: Int, played: Int) {
  require phase >= 0, played >= 0, keeps_time(controllers, phase, played)
  claim keeps_time(controllers, phase_after(controllers, phase), played + 1)
}

pub proof fn a_turn_draws_near(controller: Controller, played: Int) {
  require played >= 0
  claim (played + 1) % controller.interval
    == if played % controller.interval == controller.interval - 1 {
      0
    } else {
      played % controller.interval + 1
    }
}

pub proof fn a_turn_comes(controller: Controller, played: Int) {
  require played >= 0
  claim 0 <= rounds_to_turn(controller, played) < controller.interval
  claim is_due(controller, played + rounds_to_turn(controller, played))
}

pub spec fn are_distinct(controllers: [Controller]) -> Bool {
  every j in 0..controllers.size {
    every i in 0..j { controllers[i].name != controllers[j].name }
  }
}

pub spec fn is_among(controller: Controller, controllers: [Controller]) -> Bool {
  any other in controllers { identical(other, controller) }
}
