// Leaves controllers alone until they have settled, or are sure never to.

import ./rounds { Controller, Event, State, are_distinct, has_changes, is_content }

pub type RoundLimit = Int where it >= 1

// The complete state is what it was `period` rounds ago, so those rounds repeat for ever. They
// change nothing in a run that is `settled`, and change something in one that is `endless`.
// One that is `undecided` names the controllers whose memory changed in its recent rounds.
pub type Verdict = settled(period: Size) | endless(period: Size) | undecided(restless: List<Text>)

pub data Settling { verdict: Verdict, last: State, log: List<List<Event>> }

// One quiet round isn't enough to stop at, because a controller may be counting down to a write.
pub fn settle(controllers: [Controller], start: State, max_rounds: RoundLimit) -> Settling {
  claim is_justified(result.verdict, controllers, result.last, result.log)
  claim if result.verdict is :undecided(_) { result.log.size == max_rounds }

  var state = copy start, log = List<List<Event>>(), first_seen = Map<State, Size>()
  for _ in 0..max_rounds {
    invariant every past, at in first_seen {
      at < log.size and replayed(controllers, past, log[at..]) == state
    }

    round = rounds.play(controllers, state, Map())
    first_seen.put(state, log.size)
    state = round.after
    log.push(round.events)
    if first_seen.get(state) is some(first) {
      period = log.size - first
      verdict: Verdict = if log[first..].any(has_changes) {
        :endless(period)
      } else {
        :settled(period)
      }

      return Settling { verdict, last: state, log }
    }
  }

  restless = controllers.map(controller => controller.name).filter(name => {
    first_seen.any((past, round) => {
      round >= log.size - recent_rounds(max_rounds)
        and past.memories.get(name) != state.memories.get(name)
    })
  })

  Settling { verdict: :undecided(restless), last: state, log }
}

// How many of an undecided run's last rounds describe it. The earlier ones may be honest repairs.
pub fn recent_rounds(max_rounds: RoundLimit) -> Int { max_rounds.ceil_div(2) }

// Returns the state after these rounds, with every view current, or none if the controllers
// wouldn't make just those writes.
pub spec fn replayed(controllers: [Controller], start: State, log: [List<Event>]) -> State? {
  events = log.last() else return start
  before = try replayed(controllers, start, log[..log.size - 1])
  if not (rounds.play(controllers, before, Map()) returns _) { return none }
  round = rounds.play(controllers, before, Map())
  if round.events == events { round.after } else { none }
}

// The log's last rounds lead from the state back to itself.
pub spec fn repeats(
  controllers: [Controller],
  state: State,
  log: [List<Event>],
  period: Int,
) -> Bool {
  1 <= period <= log.size and replayed(controllers, state, log[log.size - period..]) == state
}

pub spec fn is_justified(
  verdict: Verdict,
  controllers: [Controller],
  state: State,
  log: [List<Event>],
) -> Bool {
  match verdict {
    :settled(period) =>
      repeats(controllers, state, log, period) and not log[log.size - period..].any(has_changes)
    :endless(period) =>
      repeats(controllers, state, log, period) and log[log.size - period..].any(has_changes)
    :undecided(_) => true
  }
}

pub proof fn settled_means_content(
  controllers: [Controller],
  state: State,
  log: [List<Event>],
  period: Size,
) {
  require are_distinct(controllers), is_justified(:settled(period), controllers, state, log)
  claim every controller in controllers { is_content(controller, state) }

  spec cycle = log[log.size - period..]
  first_round(controllers, state, cycle)
}

proof fn first_round(controllers: [Controller], start: State, log: [List<Event>]) {
  require log.size >= 1, replayed(controllers, start, log) is not none
  claim rounds.play(controllers, start, Map()) returns _
  claim rounds.play(controllers, start, Map()).events == log[0]

  if log.size > 1 { first_round(controllers, start, log[..log.size - 1]) }
}
