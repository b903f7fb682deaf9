// What is done to a world before it is left to settle.

import json
import ./world { Value }

pub type Step =
  | play(rounds: Size)
  // Plays until no view is outdated and no crash is due, and then until there is a verdict.
  | settle
  | remove(id: Text)
  | alter(id: Text, field: Text, value: Value)
  | erase(id: Text, field: Text)
  // For that many rounds, the controller goes on seeing what it sees now, even if it writes.
  | outdate(controller: Text, rounds: Size)
  // From now on, the controller has the first turn of each round.
  | move_first(controller: Text)
  // At the controller's next turn, only that many of its writes are made, and its memory is
  // emptied.
  | crash(controller: Text, writes: Size)

Step is Shown {
  fn text(self) -> Text {
    match self {
      :play(rounds) => "play {rounds.with_noun("round", "rounds")}"
      :settle => "settle"
      :remove(id) => "remove {id}"
      :alter(id, field, value) => "alter {id}.{field} to {value}"
      :erase(id, field) => "erase {id}.{field}"
      :outdate(name, rounds) => "outdate {name}'s view for {rounds.with_noun("round", "rounds")}"
      :move_first(name) => "move {name} first"
      :crash(name, writes) => "crash {name} after {writes.with_noun("write", "writes")}"
    }
  }
}

// A step that misses is refused, because a misspelled name would give a test that can't fail.
pub type ScriptError =
  | no_such_object(id: Text)
  | no_such_field(id: Text, field: Text)
  | no_such_controller(name: Text)

ScriptError is Shown {
  fn text(self) -> Text {
    match self {
      :no_such_object(id) => "there is no object {json.quote(id)} to disturb"
      :no_such_field(id, field) => "{json.quote(id)} has no field {json.quote(field)} to erase"
      :no_such_controller(name) => "there is no controller {json.quote(name)}"
    }
  }
}
