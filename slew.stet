// Plans smooth telescope moves to many drifting targets at once.

pub module

import ./core/mount

pub type Axis = mount.Axis
pub type AxisName = mount.AxisName
pub type Mount = mount.Mount
pub type MountError = mount.MountError
pub type Pointing = mount.Pointing
pub type StartError = mount.StartError
