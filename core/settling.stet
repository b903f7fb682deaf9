// Leaves controllers alone until they have settled, or are sure never to.

import ./rounds { Controller, Event, State }

pub type RoundLimit = Int where it >= 1

// The complete state is what it was `period` rounds ago, so those rounds repeat for ever. They
// change nothing in a run that is `settled`, and change something in one that is `endless`.
// One that is `undecided` names the controllers whose memory changed in its recent rounds.
pub type Verdict = settled(period: Size) | endless(period: Size) | undecided(restless: List<Text>)

pub data Settling { verdict: Verdict, last: State, log: List<List<Event>> }

// One quiet round isn't enough to stop at, because a controller may be counting down to a write.
pub fn settle(controllers: [Controller], start: State, max_rounds: RoundLimit) -> Settling {
  var state = copy start, log = List<List<Event>>(), first_seen = Map<State, Size>()
  for _ in 0..max_rounds {
    round = rounds.play(controllers, state, Map())
    first_seen.put(state, log.size)
    state = round.after
    log.push(round.events)
    if first_seen.get(state) is some(first) {
      period = log.size - first
      verdict: Verdict = if log[first..].any(has_changes) {
        :endless(period)
      } else {
        :settled(period)
      }

      return Settling { verdict, last: state, log }
    }
  }

  restless = controllers.map(controller => controller.name).filter(name => {
    first_seen.any((past, round) => {
      round >= log.size - recent_rounds(max_rounds)
        and past.memories.get(name) != state.memories.get(name)
    })
  })

  Settling { verdict: :undecided(restless), last: state, log }
}

// How many of an undecided run's last rounds describe it. The earlier ones may be honest repairs.
pub fn recent_rounds(max_rounds: RoundLimit) -> Int { max_rounds.ceil_div(2) }

pub fn has_changes(events: [Event]) -> Bool { events.any(event => not event.changes.is_empty()) }
