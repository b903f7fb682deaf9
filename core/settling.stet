// Leaves controllers alone until they have settled, or are sure never to.

import ./rounds {
  Controller, Event, Round, State, are_distinct, has_changes, is_at_rest, is_content, is_due,
  keeps_time, rounds_to_turn,
}
import ./size_limit { SizeLimit }

pub type RoundLimit = Int where it >= 1

// The complete state is what it was `period` rounds ago, so those rounds repeat for ever. They
// change nothing in a run that is `settled`, and change something in one that is `endless`.
// A run is also `settled` if the world and every memory have stood still for the longest interval,
// which is then its `period`. Everyone has had a turn in those rounds, and will only repeat it.
// One that is `undecided` names the controllers whose memory changed in its recent rounds.
// One that is `oversized` had an oversized last round, and names those whose memory changed in it.
pub type Verdict =
  | settled(period: Size)
  | endless(period: Size)
  | undecided(restless: List<Text>)
  | oversized(restless: List<Text>)

pub data Settling { verdict: Verdict, last: State, log: List<List<Event>> }

// One quiet round isn't enough to stop at, because a controller may be counting down to a write.
pub fn settle(
  controllers: [Controller],
  start: State,
  max_rounds: RoundLimit,
  max_value_size: SizeLimit,
) -> Settling {
  claim leads_to(controllers, start, result.log, result.last)
  claim is_justified(result.verdict, controllers, result.last, result.log)
  claim if result.verdict is :undecided(_) { result.log.size == max_rounds }

  // It stops at the first repeat or standstill, and is only undecided if there is none.
  claim if result.verdict is :oversized(_) {
    1 <= result.log.size <= rounds_to_verdict(controllers, start, max_rounds)
  } else {
    result.log.size == rounds_to_verdict(controllers, start, max_rounds)
      and (result.verdict is :undecided(_)) == not is_decided(controllers, start, result.log.size)
  }

  // It stops sooner just if a round is oversized.
  claim every at in 0..result.log.size {
    is_oversized_round(controllers, start, at, max_value_size)
      == (result.verdict is :oversized(_) and at == result.log.size - 1)
  }

  longest = longest_interval(controllers)
  var state = copy start, log = List<List<Event>>(), first_seen = Map<State, Size>()
  var still_rounds: Size = 0
  for played in 0..max_rounds {
    invariant log.size == played and leads_to(controllers, start, log, state)
    invariant every past, at in first_seen {
      at < log.size and state_after(controllers, start, at) == past
    }

    invariant every at in 0..log.size {
      state_after(controllers, start, at) is some(past) and first_seen.has(past)
    }

    invariant every at in 0..log.size {
      not is_oversized_round(controllers, start, at, max_value_size)
    }

    invariant every count in 0..log.size + 1 { not is_decided(controllers, start, count) }
    invariant every at in log.size - still_rounds..log.size {
      is_still_round(controllers, start, at)
    }

    invariant if longest > 1 and still_rounds < log.size {
      not is_still_round(controllers, start, log.size - still_rounds - 1)
    }

    round = rounds.play(controllers, state, Map())
    prove next_round(controllers, state) == round
    if size_limit.is_oversized(round, max_value_size) {
      verdict = Verdict.oversized(rounds.restless(controllers, state, round.after))
      log.push(round.events)
      return Settling { verdict, last: round.after, log }
    }

    // If every interval is 1, a still round is a repeat already.
    is_still =
      longest > 1 and not has_changes(round.events) and round.after.memories == state.memories
    still_rounds = if is_still { still_rounds + 1 } else { 0 }
    first_seen.put(state, log.size)
    state = round.after
    log.push(round.events)
    if first_seen.get(state) is some(first) {
      proof leads_on(controllers, start, log, first, state, state)
      period = log.size - first
      verdict: Verdict = if log[first..].any(has_changes) {
        :endless(period)
      } else {
        :settled(period)
      }

      return Settling { verdict, last: state, log }
    }

    // Intervals such as 7, 11 and 13 take 1,001 rounds to line up again, which would show no more.
    if still_rounds == longest {
      proof ends_in_a_standstill(controllers, start, log, state)
      return Settling { verdict: :settled(still_rounds), last: state, log }
    }
  }

  restless = controllers.map(controller => controller.name).filter(name => {
    first_seen.any((past, round) => {
      round >= log.size - recent_rounds(max_rounds)
        and past.memories.get(name) != state.memories.get(name)
    })
  })

  Settling { verdict: :undecided(restless), last: state, log }
}

fn longest_interval(controllers: [Controller]) -> Int {
  claim result == slowest(controllers)

  controllers.map(controller => Int(controller.interval)).max() else 1
}

// How many of an undecided run's last rounds describe it. The earlier ones may be honest repairs.
pub fn recent_rounds(max_rounds: RoundLimit) -> Int { max_rounds.ceil_div(2) }

// The rest is for claims. It describes what controllers do when left alone, with current views.

// A proof's lists can be longer than any that code could be given.
pub spec fn next_round(controllers: [Controller], state: State) -> Round? {
  if controllers.size <= Size.max_items() { played_round(controllers, state) } else { none }
}

// To a proof, this is none if a controller would panic.
fn played_round(controllers: [Controller], state: State) -> Round? {
  rounds.play(controllers, state, Map())
}

pub spec fn state_after(controllers: [Controller], start: State, count: Int) -> State? {
  if count <= 0 { return start }
  (try next_round(controllers, try state_after(controllers, start, count - 1))).after
}

// Returns the writes of the round that follows that many others.
pub spec fn events_after(controllers: [Controller], start: State, count: Int) -> List<Event>? {
  (try next_round(controllers, try state_after(controllers, start, count))).events
}

// From the start, the controllers make just the writes in the log, and reach the end.
pub spec fn leads_to(
  controllers: [Controller],
  start: State,
  log: [List<Event>],
  end: State,
) -> Bool {
  state_after(controllers, start, log.size) == end
    and every at, events in log { events_after(controllers, start, at) == events }
}

pub spec fn is_repeat(controllers: [Controller], start: State, count: Int) -> Bool {
  any earlier in 0..count {
    state_after(controllers, start, earlier) == state_after(controllers, start, count)
  }
}

// The round that follows that many others changes neither the world nor any memory.
spec fn is_still_round(controllers: [Controller], start: State, count: Int) -> Bool {
  state_after(controllers, start, count) is some(state)
    and next_round(controllers, state) is some(round)
    and not has_changes(round.events)
    and round.after.memories == state.memories
}

pub spec fn is_oversized_round(
  controllers: [Controller],
  start: State,
  count: Int,
  limit: Int,
) -> Bool {
  state_after(controllers, start, count) is some(state)
    and next_round(controllers, state) is some(round)
    and size_limit.has_oversized_value(round.events, round.after.memories, limit)
}

spec fn slowest(controllers: [Controller]) -> Int {
  claim result >= 1 and every controller in controllers { controller.interval <= result }
  claim result == 1 or any controller in controllers { controller.interval == result }

  last = controllers.last() else return 1
  max(slowest(controllers[..controllers.size - 1]), last.interval)
}

// Some interval is over 1, and that many rounds end with still ones for the longest interval.
spec fn is_standstill(controllers: [Controller], start: State, count: Int) -> Bool {
  1 < slowest(controllers) <= count
    and every at in count - slowest(controllers)..count { is_still_round(controllers, start, at) }
}

pub spec fn is_decided(controllers: [Controller], start: State, count: Int) -> Bool {
  is_repeat(controllers, start, count) or is_standstill(controllers, start, count)
}

// Returns how many rounds it takes to reach the first repeat or standstill, or else the limit.
pub spec fn rounds_to_verdict(controllers: [Controller], start: State, max_rounds: Int) -> Int {
  claim if max_rounds >= 0 {
    0 <= result <= max_rounds
      and (result == max_rounds or is_decided(controllers, start, result))
      and every fewer in 0..result { not is_decided(controllers, start, fewer) }
  }

  if max_rounds <= 0 { return 0 }
  count = rounds_to_verdict(controllers, start, max_rounds - 1)
  if is_decided(controllers, start, count) { count } else { max_rounds }
}

// The log's last rounds lead from the state back to itself.
pub spec fn repeats(
  controllers: [Controller],
  state: State,
  log: [List<Event>],
  period: Int,
) -> Bool {
  1 <= period <= log.size and leads_to(controllers, state, log[log.size - period..], state)
}

// The log's last rounds are a standstill, in this state's world and with its memories.
pub spec fn stands_still(
  controllers: [Controller],
  state: State,
  log: [List<Event>],
  period: Int,
) -> Bool {
  opaque

  period == slowest(controllers) and period <= log.size and any phase: Size {
    stands_still_from(controllers, State { ..state, phase }, log[log.size - period..], state)
  }
}

spec fn stands_still_from(
  controllers: [Controller],
  start: State,
  log: [List<Event>],
  end: State,
) -> Bool {
  leads_to(controllers, start, log, end) and is_standstill(controllers, start, log.size)
}

pub spec fn is_justified(
  verdict: Verdict,
  controllers: [Controller],
  state: State,
  log: [List<Event>],
) -> Bool {
  match verdict {
    :settled(period) => (repeats(controllers, state, log, period)
        or stands_still(controllers, state, log, period))
      and not log[log.size - period..].any(has_changes)
    :endless(period) =>
      repeats(controllers, state, log, period) and log[log.size - period..].any(has_changes)
    :undecided(_) | :oversized(_) => true
  }
}

// From this state on, the rounds are those of the cycle, again and again.
pub spec fn goes_round(controllers: [Controller], state: State, cycle: [List<Event>]) -> Bool {
  cycle.size >= 1 and every count: Size {
    events_after(controllers, state, count) == cycle[count % cycle.size]
  }
}

// In this round and every later one, the world is the same, and each controller that is shown it,
// with the memory that it then has, asks for nothing that would change it.
pub spec fn stays_at_rest(controllers: [Controller], state: State) -> Bool {
  opaque

  every count: Size {
    if state_after(controllers, state, count) is some(later) {
      later.world == state.world
        and every controller in controllers { is_content(controller, later) }
    }
  }
}

pub proof fn a_repeat_goes_on(controllers: [Controller], state: State, cycle: [List<Event>]) {
  require cycle.size >= 1, leads_to(controllers, state, cycle, state)
  claim goes_round(controllers, state, cycle)
  claim every controller in controllers { controller.interval <= cycle.size }

  follows_the_schedule(controllers, state, cycle.size)
  prove every count: Size {
    events_after(controllers, state, count) == cycle[count % cycle.size]
  } by {
    wraps(controllers, state, cycle.size, count)
  }
}

pub proof fn a_quiet_repeat_is_rest(controllers: [Controller], state: State, cycle: [List<Event>]) {
  require are_distinct(controllers), cycle.size >= 1, leads_to(controllers, state, cycle, state)
  require not cycle.any(has_changes)
  claim stays_at_rest(controllers, state)

  prove every count: Size {
    state_after(controllers, state, count) is some(later)
      and later.world == state.world
      and every controller in controllers { is_content(controller, later) }
  } by {
    rests(controllers, state, cycle, count)
    everyone_waits(controllers, state, cycle, count)
  }
}

proof fn everyone_waits(
  controllers: [Controller],
  state: State,
  cycle: [List<Event>],
  count: Size,
) {
  require are_distinct(controllers), cycle.size >= 1, leads_to(controllers, state, cycle, state)
  require not cycle.any(has_changes)
  claim if state_after(controllers, state, count) is some(later) {
    every controller in controllers { is_content(controller, later) }
  }

  if state_after(controllers, state, count) is some(later) {
    prove every at in 0..controllers.size { is_content(controllers[at], later) } by {
      waits(
        controllers,
        state,
        cycle,
        at,
        count,
        rounds_to_turn(controllers[at], state.phase + count),
      )
    }
  }
}

proof fn rests(controllers: [Controller], state: State, cycle: [List<Event>], count: Int) {
  require cycle.size >= 1, leads_to(controllers, state, cycle, state), count >= 0
  require not cycle.any(has_changes)
  claim state_after(controllers, state, count) is some(later) and later.world == state.world
  claim events_after(controllers, state, count) is some(events) and not has_changes(events)

  wraps(controllers, state, cycle.size, count)
  if count > 0 { rests(controllers, state, cycle, count - 1) }
}

// A controller is content at its next turn, and nothing that it goes by changes until then.
proof fn waits(
  controllers: [Controller],
  state: State,
  cycle: [List<Event>],
  at: Int,
  count: Int,
  wait: Int,
) {
  require are_distinct(controllers), 0 <= at < controllers.size, count >= 0, wait >= 0
  require cycle.size >= 1, leads_to(controllers, state, cycle, state), not cycle.any(has_changes)
  require is_due(controllers[at], state.phase + count + wait)
  claim state_after(controllers, state, count) is some(later) and is_content(controllers[at], later)
  decreases wait

  rests(controllers, state, cycle, count)
  follows_the_schedule(controllers, state, count)
  if wait > 0 { waits(controllers, state, cycle, at, count + 1, wait - 1) }
}

pub proof fn follows_the_schedule(controllers: [Controller], start: State, count: Int) {
  require count >= 0
  claim if state_after(controllers, start, count) is some(later) {
    keeps_time(controllers, later.phase, start.phase + count)
  }

  if count > 0 { follows_the_schedule(controllers, start, count - 1) }
}

pub proof fn a_standstill_is_rest(
  controllers: [Controller],
  state: State,
  log: [List<Event>],
  period: Int,
) {
  require are_distinct(controllers), stands_still(controllers, state, log, period)
  claim every controller in controllers { is_at_rest(controller, state) }
  claim stays_at_rest(controllers, state)
  claim 1 < period <= log.size and every controller in controllers { controller.interval <= period }

  prove every phase: Size {
    if stands_still_from(controllers, State { ..state, phase }, log[log.size - period..], state) {
      every controller in controllers { is_at_rest(controller, state) }
    }
  } by {
    everyone_has_a_still_turn(controllers, State { ..state, phase })
  }

  prove every count: Size {
    if state_after(controllers, state, count) is some(later) {
      later.world == state.world
        and every controller in controllers { is_at_rest(controller, later) }
    }
  } by {
    rest_lasts(controllers, state, count)
  }
}

proof fn everyone_has_a_still_turn(controllers: [Controller], start: State) {
  require are_distinct(controllers), is_standstill(controllers, start, slowest(controllers))
  claim every controller in controllers { is_at_rest(controller, start) }

  prove every controller in controllers { is_at_rest(controller, start) } by {
    spec wait = rounds_to_turn(controller, start.phase)
    rounds.a_turn_comes(controller, start.phase)
    follows_the_schedule(controllers, start, wait)
    nothing_moves(controllers, start, 0, wait)
    prove is_still_round(controllers, start, wait)
  }
}

proof fn rest_lasts(controllers: [Controller], state: State, count: Size) {
  require are_distinct(controllers),
    every controller in controllers { is_at_rest(controller, state) }
  claim if state_after(controllers, state, count) is some(later) {
    later.world == state.world and every controller in controllers { is_at_rest(controller, later) }
  }

  if count > 0 { rest_lasts(controllers, state, count - 1) }
}

// Still rounds change nothing but the phase.
proof fn nothing_moves(controllers: [Controller], start: State, from: Int, to: Int) {
  require 0 <= from <= to, every at in from..to { is_still_round(controllers, start, at) }
  claim if state_after(controllers, start, from) is some(first) {
    state_after(controllers, start, to) is some(last)
      and first == State { ..last, phase: first.phase }
  }

  if to > from { nothing_moves(controllers, start, from, to - 1) }
}

proof fn ends_in_a_standstill(
  controllers: [Controller],
  start: State,
  log: [List<Event>],
  end: State,
) {
  require leads_to(controllers, start, log, end), is_standstill(controllers, start, log.size)
  claim stands_still(controllers, end, log, slowest(controllers))
  claim not log[log.size - slowest(controllers)..].any(has_changes)

  spec from = log.size - slowest(controllers)
  nothing_moves(controllers, start, from, log.size)
  if state_after(controllers, start, from) is some(first) {
    leads_on(controllers, start, log, from, first, end)
    prove stands_still_from(controllers, State { ..end, phase: first.phase }, log[from..], end)
  }
}

// Each time round the loop leaves the state as it was.
proof fn wraps(controllers: [Controller], state: State, period: Int, count: Int) {
  require period >= 1, count >= 0, state_after(controllers, state, period) == state
  claim state_after(controllers, state, count) == state_after(controllers, state, count % period)
  decreases count

  if count >= period { wraps(controllers, state, period, count - period) }
}

// From a state that the log passed through, the rest of it leads to the same end.
proof fn leads_on(
  controllers: [Controller],
  start: State,
  log: [List<Event>],
  at: Int,
  passed: State,
  end: State,
) {
  require 0 <= at <= log.size, leads_to(controllers, start, log, end)
  require state_after(controllers, start, at) == passed
  claim leads_to(controllers, passed, log[at..], end)
  claim every count in 0..log.size - at + 1 {
    state_after(controllers, passed, count) == state_after(controllers, start, at + count)
  }

  prove every count in 0..log.size - at + 1 {
    state_after(controllers, passed, count) == state_after(controllers, start, at + count)
  }
}
