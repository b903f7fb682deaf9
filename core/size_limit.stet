// The limit that stops a value from running away. A value whose size is over max_value_size is
// oversized, and so are the round that makes one and the run, which ends with that round.

import ./directory { Directory }
import ./rounds { Event, Round }
import ./world { Fields, holds_more_than, size_of }

pub type SizeLimit = Int where it >= 1

// Whether a turn changed a field to an oversized value. A memory starts empty, and no round follows
// an oversized one, so any such value in it is new.
pub fn is_oversized(round: Round, limit: SizeLimit) -> Bool {
  claim result == has_oversized_value(round.events, round.after.memories, limit)

  round.after.memories.any(memory => memory.has_value_over(limit)) or round.events.any(event => {
    event.changes.any(change => change.after is :holds(value) and value.size() > limit)
  })
}

// The rest is for claims.

// The round changed a field of the world to an oversized value, or left one in a memory.
pub spec fn has_oversized_value(events: [Event], memories: Directory<Fields>, limit: Int) -> Bool {
  opaque

  (any name: Text {
    memories.get(name) is some(memory) and holds_more_than(memory, limit)
  }) or has_oversized_write(events, limit)
}

spec fn has_oversized_write(events: [Event], limit: Int) -> Bool {
  opaque

  any event in events {
    any change in event.changes { change.after is :holds(value) and size_of(value) > limit }
  }
}

// Only the last round may write an oversized value, and then the run is oversized.
pub spec fn ends_at_oversized_write(
  log: [List<Event>],
  limit: Int,
  is_run_oversized: Bool,
) -> Bool {
  every at, events in log {
    if has_oversized_write(events, limit) { is_run_oversized and at == log.size - 1 }
  }
}
