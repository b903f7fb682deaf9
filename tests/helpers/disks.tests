// A provisioner that creates a disk and then records it, so that a crash in between leaks one.

import converge { Controller, Goal, Object, Rule, System, World, Write }

fn provision(view: World) -> List<Write> {
  if not view.has("web") or view.field("web", "disk") is not none { return [] }
  id = "disk/{view.ids("disk/").size}"
  [:create(Object(id)), :set("web", "disk", :text(id))]
}

fn has_one_disk(world: World) -> Bool { world.ids("disk/").size == 1 }

pub fn one_disk() -> List<Goal> { [:passes("one disk", has_one_disk)] }

pub fn disk_rules() -> List<Rule> { [Rule.object("web").only(["disk"]), Rule.prefix("disk/")] }

pub fn leaky_disks(owns: [Rule] = disk_rules()) -> Controller {
  Controller("disks", owns, provision)
}

pub fn leaky() -> System { System([Object("web")], [leaky_disks()], one_disk()) }

// Always uses the same id, so a second try finds the disk that the first one made.
fn provision_safely(view: World) -> List<Write> {
  if not view.has("web") or view.field("web", "disk") is not none { return [] }
  record = Write.set("web", "disk", :text("disk/web"))
  if view.has("disk/web") { [record] } else { [:create(Object("disk/web")), record] }
}

pub fn mended() -> System {
  System([Object("web")], [Controller("disks", disk_rules(), provision_safely)], one_disk())
}
