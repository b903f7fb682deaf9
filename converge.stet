// Tests controllers that repair a world toward a declared goal.

pub module

import ./core/ownership
import ./core/rounds
import ./core/world
import ./core/writes

pub type Value = world.Value
pub type Fields = world.Fields
pub type Object = world.Object
pub type World = world.World

pub type Write = writes.Write
pub type Place = writes.Place
pub type Content = writes.Content
pub type Change = writes.Change

pub type Rule = ownership.Rule
pub type Ids = ownership.Ids
pub type Label = ownership.Label
pub type Scope = ownership.Scope

pub type Controller = rounds.Controller
pub type Event = rounds.Event
