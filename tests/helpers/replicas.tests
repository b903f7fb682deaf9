// The object "web", and controllers that look after its replicas.

import converge { Object, World, Write }

pub fn web(replicas: Int = 3) -> Object { Object("web", [("replicas", :int(replicas))]) }

pub fn keep_replicas(view: World, wanted: Int) -> List<Write> {
  if view.field("web", "replicas") == :int(wanted) { return [] }
  [:set("web", "replicas", :int(wanted))]
}

// Copies the number to the field "shown" of this object.
pub fn show_replicas(view: World, id: Str) -> List<Write> {
  replicas = view.field("web", "replicas") else return []
  if view.field(id, "shown") == replicas { [] } else { [:set(id, "shown", replicas)] }
}
