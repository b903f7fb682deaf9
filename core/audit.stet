// What a log of writes shows. A log has a list of events for each round.

import ./rounds { Event }
import ./writes { Change, Content, Place, Write }

pub data Trespass {
  round: Int,  // The first is 1.
  controller: Text,
  write: Write,
  places: List<Place>,
}

// Returns every write that touched something outside its controller's ownership, in order.
pub fn trespasses(log: [List<Event>]) -> List<Trespass> {
  claim reports_trespasses(result, log)
  claim accuses_fairly(result, log)

  var found = List<Trespass>()
  for index, events in log {
    // The rounds so far are reported in full.
    invariant reports_trespasses(found, log[..index])

    for at, event in events {
      invariant found.size == log[..index].sum(trespass_count) + trespass_count(events[..at])

      if event.trespasses.is_empty() { continue }
      found.push(Trespass {
        round: index + 1,
        controller: event.controller,
        write: event.write,
        places: event.trespasses,
      })
    }
  }

  found
}

// Each write that trespassed is there, and there are no more entries than such writes.
pub spec fn reports_trespasses(found: [Trespass], log: [List<Event>]) -> Bool {
  found.size == log.sum(trespass_count)
    and every index, events in log { reports_round(found, index + 1, events) }
}

// Each entry is a write of that round, by that controller, that trespassed on those places.
pub spec fn accuses_fairly(found: [Trespass], log: [List<Event>]) -> Bool {
  every entry in found {
    1 <= entry.round <= log.size and entry.places.size > 0 and any event in log[entry.round - 1] {
      event.controller == entry.controller
        and event.write == entry.write
        and event.trespasses == entry.places
    }
  }
}

pub spec fn trespass_count(events: [Event]) -> Int {
  events.count(event => event.trespasses.size > 0)
}

pub spec fn reports_round(found: [Trespass], round: Int, events: [Event]) -> Bool {
  every event in events {
    if event.trespasses.size > 0 {
      any entry in found {
        entry.round == round
          and entry.controller == event.controller
          and entry.write == event.write
          and entry.places == event.trespasses
      }
    }
  }
}

// One controller's writes to one place that changed nothing.
pub data IdleWrites {
  controller: Text,
  place: Place,
  count: Int = 0,
  from_outdated_views: Int = 0,  // How many of them the controller may not be to blame for.
  is_endless: Bool = false,
}

// `period` is the number of rounds at the end of the log that are known to repeat for ever.
pub fn idle_writes(log: [List<Event>], period: Size) -> List<IdleWrites> {
  claim reports_idle_writes(result, log, period)

  var found = Map<(Text, Place), IdleWrites>()
  spec first = max(log.size - period, 0)
  for index, events in log {
    spec past = log[..index].flat_map(round => round)
    spec looping = log[min(first, index)..index].flat_map(round => round)

    invariant every key: (Text, Place) { is_tally(found.get(key), key, past, looping) }

    for at, event in events {
      invariant every key: (Text, Place) {
        is_tally(
          found.get(key),
          key,
          past + events[..at],
          if index >= first { looping + events[..at] } else { [] },
        )
      }

      if not event.changes.is_empty() { continue }
      controller = event.controller
      place = event.write.place()
      edit idle = found.get_or_insert((controller, place), IdleWrites { controller, place })
      idle.count += 1
      if event.saw_outdated_view { idle.from_outdated_views += 1 }
      if index >= log.size - period { idle.is_endless = true }
    }
  }

  found.values()
}

// There is one entry for each controller and place that had idle writes, with their number.
pub spec fn reports_idle_writes(found: [IdleWrites], log: [List<Event>], period: Int) -> Bool {
  events = log.flat_map(round => round)
  looping = log[log.size - period.clamp(0, log.size)..].flat_map(round => round)
  (every idle in found {
    is_tally(idle, (idle.controller, idle.place), events, looping)
  })
    and (every key: (Text, Place) {
      if events.any(event => is_idle_at(event, key)) {
        found.any(idle => (idle.controller, idle.place) == key)
      }
    })
    and every j in 0..found.size {
      every i in 0..j {
        found[i].controller != found[j].controller or found[i].place != found[j].place
      }
    }
}

spec fn is_tally(
  entry: IdleWrites?,
  key: (Text, Place),
  events: [Event],
  looping: [Event],
) -> Bool {
  count = events.count(event => is_idle_at(event, key))
  endless_count = looping.count(event => is_idle_at(event, key))
  outdated_count = events.count(event => is_idle_at(event, key) and event.saw_outdated_view)
  idle = entry else return count == 0 and endless_count == 0 and outdated_count == 0
  (idle.controller, idle.place) == key
    and idle.count == count
    and count > 0
    and idle.from_outdated_views == outdated_count
    and idle.is_endless == (endless_count > 0)
}

spec fn is_idle_at(event: Event, key: (Text, Place)) -> Bool {
  event.changes.size == 0 and (event.controller, event.write.place()) == key
}

// The changes that were made to one place, in order.
pub data Churn { place: Place, moves: List<Move> }

pub data Move { controller: Text, before: Content, after: Content }

// Returns the names in order, once each.
pub fn Churn.controllers(self) -> List<Text> {
  claim is_roll_of(result, self)

  Set.of(@moves.map(move => move.controller)).keys().sorted()
}

// Whether two or more controllers changed the place.
internal fn Churn.is_fought_over(self) -> Bool {
  claim result == has_rivals(self)

  @moves.any(move => move.controller != @moves[0].controller)
}

// Returns each place that was changed, apart from fields that just came and went with their object.
pub fn churn(log: [List<Event>]) -> List<Churn> {
  claim reports_churn(result, log)
  claim if log.any(rounds.has_changes) { result.size > 0 } by { a_change_is_named(result, log) }

  var moves = Map<Place, List<Move>>(), edited = Set<Place>()
  for index, events in log {
    invariant every _, own in moves { own.size > 0 }
    invariant every place: Place { (moves.get(place) else []) == moves_at(place, log[..index]) }
    invariant every past in log[..index] {
      every event in past { is_noted(event, event.changes, moves, edited) }
    }

    for at, event in events {
      invariant every _, own in moves { own.size > 0 }
      invariant every place: Place {
        (moves.get(place) else [])
          == moves_at(place, log[..index]) + moves_in_round(place, events[..at])
      }

      invariant every past in log[..index] {
        every earlier in past { is_noted(earlier, earlier.changes, moves, edited) }
      }

      invariant every earlier in events[..at] { is_noted(earlier, earlier.changes, moves, edited) }

      is_edit = event.changes.all(change => change.place.field is not none)
      for done, change in event.changes {
        invariant every _, own in moves { own.size > 0 }
        invariant every place: Place {
          (moves.get(place) else [])
            == moves_at(place, log[..index])
              + moves_in_round(place, events[..at])
              + moves_by(event.controller, place, event.changes[..done])
        }

        invariant every past in log[..index] {
          every earlier in past { is_noted(earlier, earlier.changes, moves, edited) }
        }

        invariant every earlier in events[..at] {
          is_noted(earlier, earlier.changes, moves, edited)
        }

        invariant is_noted(event, event.changes[..done], moves, edited)

        move = Move { controller: event.controller, before: change.before, after: change.after }
        moves.get_or_insert(change.place, []).push(move)
        if is_edit { edited.add(change.place) }
      }
    }
  }

  moves.filter_map((place, own) => {
    if not edited.has(place) and follows_its_object(place, moves) { return none }
    Churn { place, moves: own }
  })
}

// Whether a field was there whenever its object was, and always with the same value.
fn follows_its_object(place: Place, moves: Map<Place, List<Move>>) -> Bool {
  if place.field is none { return false }
  values = moves[place].map(move => if move.after is :missing { move.before } else { move.after })
  values.size == moves[Place { id: place.id }].size and values.all(value => value == values[0])
}

// Each place that is named has just the moves that were made there, and some. A change is only
// left out if it is to a field, by a write that also created or deleted an object.
pub spec fn reports_churn(found: [Churn], log: [List<Event>]) -> Bool {
  (every entry in found {
    entry.moves.size > 0 and entry.moves == moves_at(entry.place, log)
  })
    and every events in log {
      every event in events {
        every change in event.changes {
          found.any(entry => entry.place == change.place)
            or (change.place.field is not none and moves_an_object(event))
        }
      }
    }
}

pub spec fn moves_an_object(event: Event) -> Bool {
  any change in event.changes { change.place.field is none }
}

pub spec fn moves_at(place: Place, log: [List<Event>]) -> List<Move> {
  log.flat_map(events => moves_in_round(place, events))
}

spec fn moves_in_round(place: Place, events: [Event]) -> List<Move> {
  events.flat_map(event => moves_by(event.controller, place, event.changes))
}

spec fn moves_by(controller: Text, place: Place, changes: [Change]) -> List<Move> {
  changes
    .filter(change => change.place == place)
    .map(change => Move { controller, before: change.before, after: change.after })
}

spec fn is_noted(
  event: Event,
  changes: [Change],
  moves: Map<Place, List<Move>>,
  edited: Set<Place>,
) -> Bool {
  every change in changes {
    moves.has(change.place) and (edited.has(change.place) or moves_an_object(event))
  }
}

pub spec fn has_fight(found: [Churn]) -> Bool {
  any entry in found { has_rivals(entry) }
}

pub spec fn has_rivals(entry: Churn) -> Bool {
  any one in entry.moves {
    any other in entry.moves { one.controller != other.controller }
  }
}

// The names are of everyone who changed the place, and nobody else, in order and once each.
pub spec fn is_roll_of(names: [Text], found: Churn) -> Bool {
  (every name in names { found.moves.any(move => move.controller == name) })
    and (every move in found.moves { names.has(move.controller) })
    and every j in 0..names.size {
      every i in 0..j { names[i] < names[j] }
    }
}

pub proof fn one_roll(a: [Text], b: [Text], found: Churn) {
  require is_roll_of(a, found), is_roll_of(b, found)
  claim a == b
}

// A field is only left out in favor of its object.
proof fn a_change_is_named(found: [Churn], log: [List<Event>]) {
  require reports_churn(found, log)
  claim every events in log {
    every event in events {
      if event.changes.size > 0 { found.size > 0 }
    }
  }
}
