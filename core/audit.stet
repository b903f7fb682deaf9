// What a log of writes shows. A log has a list of events for each round.

import ./rounds { Event }
import ./writes { Content, Place, Write }

pub data Trespass {
  round: Int,  // The first is 1.
  controller: Text,
  write: Write,
  places: List<Place>,
}

// Returns every write that touched something outside its controller's ownership, in order.
pub fn trespasses(log: [List<Event>]) -> List<Trespass> {
  claim reports_trespasses(result, log)

  var found = List<Trespass>()
  for index, events in log {
    invariant reports_trespasses(found, log[..index])

    for at, event in events {
      invariant found.size == log[..index].sum(trespass_count) + trespass_count(events[..at])
      invariant every earlier in 0..index { reports_round(found, earlier + 1, log[earlier]) }

      if event.trespasses.is_empty() { continue }
      found.push(Trespass {
        round: index + 1,
        controller: event.controller,
        write: event.write,
        places: event.trespasses,
      })
    }
  }

  found
}

// Each write that trespassed is there, and there are no more entries than such writes.
pub spec fn reports_trespasses(found: [Trespass], log: [List<Event>]) -> Bool {
  found.size == log.sum(trespass_count)
    and every index, events in log { reports_round(found, index + 1, events) }
}

pub spec fn trespass_count(events: [Event]) -> Int {
  events.count(event => event.trespasses.size > 0)
}

pub spec fn reports_round(found: [Trespass], round: Int, events: [Event]) -> Bool {
  every event in events {
    if event.trespasses.size > 0 {
      any entry in found {
        entry.round == round
          and entry.controller == event.controller
          and entry.write == event.write
          and entry.places == event.trespasses
      }
    }
  }
}

// One controller's writes to one place that changed nothing.
pub data IdleWrites {
  controller: Text,
  place: Place,
  count: Int = 0,
  from_outdated_views: Int = 0,  // How many of them the controller may not be to blame for.
  is_endless: Bool = false,
}

// `period` is the number of rounds at the end of the log that are known to repeat for ever.
pub fn idle_writes(log: [List<Event>], period: Size) -> List<IdleWrites> {
  var found = Map<(Text, Place), IdleWrites>()
  for index, events in log {
    for event in events {
      if not event.changes.is_empty() { continue }
      controller = event.controller
      place = event.write.place()
      edit idle = found.get_or_insert((controller, place), IdleWrites { controller, place })
      idle.count += 1
      if event.saw_outdated_view { idle.from_outdated_views += 1 }
      if index >= log.size - period { idle.is_endless = true }
    }
  }

  found.values()
}

// The changes that were made to one place, in order.
pub data Churn { place: Place, moves: List<Move> }

pub data Move { controller: Text, before: Content, after: Content }

// Returns the names in order, once each.
pub fn Churn.controllers(self) -> List<Text> {
  Set.of(@moves.map(move => move.controller)).keys().sorted()
}

// Returns each place that was changed, apart from fields that just came and went with their object.
pub fn churn(log: [List<Event>]) -> List<Churn> {
  var moves = Map<Place, List<Move>>(), edited = Set<Place>()
  for events in log {
    for event in events {
      is_edit = event.changes.all(change => change.place.field is not none)
      for change in event.changes {
        move = Move { controller: event.controller, before: change.before, after: change.after }
        moves.get_or_insert(change.place, []).push(move)
        if is_edit { edited.add(change.place) }
      }
    }
  }

  moves.filter_map((place, own) => {
    if not edited.has(place) and follows_its_object(place, moves) { return none }
    Churn { place, moves: own }
  })
}

// Whether a field was there whenever its object was, and always with the same value.
fn follows_its_object(place: Place, moves: Map<Place, List<Move>>) -> Bool {
  if place.field is none { return false }
  values = moves[place].map(move => if move.after is :missing { move.before } else { move.after })
  values.size == moves[Place { id: place.id }].size and values.all(value => value == values[0])
}
