// Tests controllers that repair a world toward a declared goal.

pub module

import ./core/audit
import ./core/chaos
import ./core/goals
import ./core/report
import ./core/rounds
import ./core/rules
import ./core/script
import ./core/settling
import ./core/setup
import ./core/size_limit
import ./core/survey
import ./core/trial
import ./core/world
import ./core/writes

// The world.
pub type Value = world.Value
pub type Fields = world.Fields
pub type Object = world.Object
pub type World = world.World

// Controllers, and what they own.
pub type Controller = rounds.Controller
pub type Interval = rounds.Interval
pub type Write = writes.Write
pub type Rule = rules.Rule
pub type Ids = rules.Ids
pub type Label = rules.Label
pub type Scope = rules.Scope

// Running them.
pub type System = setup.System
pub type Goal = goals.Goal
pub type RoundLimit = settling.RoundLimit
pub type SizeLimit = size_limit.SizeLimit
pub type Step = script.Step
pub type SetupError = setup.SetupError
pub type ScriptError = script.ScriptError

// What came of a run.
pub type Report = report.Report
pub type Outcome = report.Outcome
pub type Problem = report.Problem
pub type Shortfall = goals.Shortfall
pub type Crash = trial.Crash
pub type Trespass = audit.Trespass
pub type IdleWrites = audit.IdleWrites
pub type Churn = audit.Churn
pub type Move = audit.Move
pub type Event = rounds.Event
pub type Change = writes.Change
pub type Place = writes.Place
pub type Content = writes.Content

// Searching for problems.
pub type Search = survey.Search
pub type Chaos = chaos.Chaos
pub type Positive = chaos.Positive
pub type Survey = survey.Survey
pub type Finding = survey.Finding
pub type Repair = survey.Repair
