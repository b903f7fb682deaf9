// Tests controllers that repair a world toward a declared goal.

pub module

import ./core/world

pub type Value = world.Value
pub type Fields = world.Fields
pub type Object = world.Object
pub type World = world.World
