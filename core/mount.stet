// What a builder says about a mount, and the checks on it. Angles are in degrees and times are in
// seconds, throughout the package.

pub const full_turn = 360.0

// These ranges are far wider than any real mount needs. Inside them an F64 holds each angle to
// 1e-12 degrees, and counts the ticks of the slowest possible move exactly.
pub const max_angle = 10.0 * full_turn
pub const max_ticks = 1 << 53
pub type Tick = Int where 0 <= it <= max_ticks
const min_rate = 1e-6
const max_rate = 1e9
const max_ticks_per_second = 1e6

// Rows of lanes keep their ticks as floats, which are whole numbers.
pub inline fn to_tick(number: F64) -> Tick {
  claim number.to_int(0, max_ticks) == result and number.to_int_clamped(0, max_ticks) == result

  number.to_int(0, max_ticks) else panic("a mount's ranges bound a move inside its limits")
}

// How far a computed position has to stay from a limit, so that rounding can't take it across.
pub const rounding_margin = 1e-9

// The limits of one axis. It stays between `low` and `high`, which for the azimuth are the cable
// limits, and may be more than a turn apart.
pub data Axis { low: F64, high: F64, max_speed: F64, max_acceleration: F64, max_jerk: F64 }

pub data Mount { azimuth: Axis, elevation: Axis, ticks_per_second: F64 }

// Where the mount or a target is when the move starts, and how fast it's drifting. A mount's
// azimuth says how far its cables are wound, so -90 and 270 differ. For a target they're the same.
pub data Pointing {
  azimuth: F64,
  elevation: F64,
  azimuth_speed: F64 = 0.0,
  elevation_speed: F64 = 0.0,
}

pub type AxisName = azimuth | elevation

pub type MountError = bad_travel(AxisName) | bad_rate(AxisName) | bad_tick_rate

MountError is Shown {
  fn text(self) -> Text {
    match self {
      :bad_travel(:azimuth) => "the cable limits must be in order, and within 3600 degrees of 0"
      :bad_travel(:elevation) => "the elevation limits must be in order, and within 90 degrees of 0"
      :bad_rate(axis) => "the {axis.name}'s speed, acceleration and jerk must be from 1e-6 to 1e9"
      :bad_tick_rate => "ticks_per_second must be from 1e-6 to 1e6"
    }
  }
}

pub type StartError = outside_limits(AxisName) | too_fast(AxisName)

StartError is Shown {
  fn text(self) -> Text {
    match self {
      :outside_limits(axis) => "the mount starts outside its {axis.name} limits"
      :too_fast(axis) => "the mount starts faster than its {axis.name} speed limit"
    }
  }
}

pub spec fn Mount.is_usable(self) -> Bool {
  @azimuth.is_usable(3600.0) and @elevation.is_usable(90.0) and 1e-6 <= @ticks_per_second <= 1e6
}

pub spec fn Axis.is_usable(self, reach: F64) -> Bool {
  -reach <= @low <= @high <= reach
    and 1e-6 <= @max_speed <= 1e9
    and 1e-6 <= @max_acceleration <= 1e9
    and 1e-6 <= @max_jerk <= 1e9
}

// Each test is written so that a NaN fails it.
pub fn check_mount(mount: Mount) fails MountError {
  claim succeeds == mount.is_usable()

  if not mount.azimuth.travels_within(max_angle) { fail :bad_travel(:azimuth) }

  // Past the zenith, an axis's angle would no longer be the elevation that patches are given in.
  if not mount.elevation.travels_within(90.0) { fail :bad_travel(:elevation) }
  if not mount.azimuth.has_usable_rates() { fail :bad_rate(:azimuth) }
  if not mount.elevation.has_usable_rates() { fail :bad_rate(:elevation) }
  if not (min_rate <= mount.ticks_per_second <= max_ticks_per_second) { fail :bad_tick_rate }
}

pub fn check_start(mount: Mount, start: Pointing) fails StartError {
  if not mount.azimuth.allows(start.azimuth) { fail :outside_limits(:azimuth) }
  if not mount.elevation.allows(start.elevation) { fail :outside_limits(:elevation) }
  if not (start.azimuth_speed.abs() <= mount.azimuth.max_speed) { fail :too_fast(:azimuth) }
  if not (start.elevation_speed.abs() <= mount.elevation.max_speed) { fail :too_fast(:elevation) }
}

fn Axis.travels_within(self, angle: F64) -> Bool { -angle <= @low <= @high <= angle }

fn Axis.has_usable_rates(self) -> Bool {
  [@max_speed, @max_acceleration, @max_jerk].all(rate => min_rate <= rate <= max_rate)
}

internal fn Axis.allows(self, position: F64) -> Bool { @low <= position <= @high }
