// Plans smooth telescope moves to many drifting targets at once.

pub module

import ./core/mount
import ./core/move
import ./core/planner
import ./core/profile
import ./core/sky

// What a builder supplies.
pub type Axis = mount.Axis
pub type Mount = mount.Mount
pub type Pointing = mount.Pointing
pub type Patch = sky.Patch
pub type Circle = sky.Circle
pub type Rectangle = sky.Rectangle

pub type Planner = planner.Planner

// What comes back for each target.
pub type Outcome = move.Outcome
pub type Move = move.Move
pub type Turn = move.Turn
pub type Setpoint = move.Setpoint
pub type AxisState = profile.AxisState
pub type Refusal = move.Refusal
pub type Obstacles = move.Obstacles
pub type Obstacle = move.Obstacle
pub type Intrusion = move.Intrusion

// Why a whole call can fail.
pub type AxisName = mount.AxisName
pub type MountError = mount.MountError
pub type BadPatch = sky.BadPatch
pub type StartError = mount.StartError
