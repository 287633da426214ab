// Steps along moves, one in each lane, to find the first tick at which each is in forbidden sky.
//
// A lane doesn't visit every tick. It measures its gap to each patch, and passes over the ticks in
// which it couldn't close any gap at its highest speed. That finds just what visiting them would.

import masks

import ./lanes { Lane, Row, Slot, Slots, group_size, lanes }
import ./move { Intrusion }
import ./profile { Profile, greater, lesser }
import ./sky { Direction, Sky }
import ./solve { Profiles }
import ./ways { Batch, Side }

// What's been found in the sky along one side's ways.
pub data Sweep {
  blocked: Slots = Slots {},
  intrusions: [Intrusion; group_size] = [Intrusion { patch: 0, tick: 0 }; group_size],
}

// Finds which of the `wanted` ways enter forbidden sky.
pub fn Sweep.walk(
  edit self,
  batch: Batch,
  sky: Sky,
  elevation: [Profiles],
  side: Side,
  wanted: Slots,
) {
  var waiting = List<Slot>()
  wanted.each(slot => waiting.push(slot))

  var walkers = Walkers { batch }, slot_of = [0; lanes], busy: u64 = 0
  loop {
    // Moves take very different numbers of steps, so a lane is refilled as soon as it's free.
    while busy != all_lanes and waiting.pop() is some(slot) {
      k = masks.first_set_bit(~busy)
      walkers.begin(k, elevation, side, slot)
      slot_of[k] = slot
      busy |= u64(1) << k
    }

    if busy == 0 { return }
    var finished = walkers.walk(sky, busy)
    busy &= ~finished
    while finished != 0 {
      k = masks.first_set_bit(finished)
      finished = masks.clear_first_set_bit(finished)
      @intrusions[slot_of[k]] = walkers.intrusion(k) else continue
      @blocked.add(slot_of[k])
    }
  }
}

const all_lanes: u64 = (1 << lanes) - 1
const no_patch = F64.infinity()

// Ticks and patch indexes are whole numbers, kept as floats so that all rows have the same width.
type Walkers {
  batch: Batch,
  azimuth: Profiles = Profiles {},
  elevation: Profiles = Profiles {},
  tick: Row = [0.0; lanes],
  last_tick: Row = [0.0; lanes],

  // The first patch in the builder's list that the lane is in.
  patch: Row = [no_patch; lanes],
}

fn Walkers.begin(edit self, k: Lane, elevation: [Profiles], side: Side, slot: Slot) {
  (row, lane) = (slot / lanes, slot % lanes)
  @azimuth.set(k, side.azimuth[row].get(@batch.azimuth, lane))
  @elevation.set(k, elevation[row].get(@batch.elevation, lane))
  @tick[k] = 0.0
  @last_tick[k] = side.ticks[row][lane]
}

fn Walkers.intrusion(self, k: Lane) -> Intrusion? {
  if @patch[k] == no_patch { return none }
  Intrusion { patch: whole(@patch[k]), tick: whole(@tick[k]) }
}

pub inline fn whole(number: F64) -> Size {
  number.to_int(0, 1 << 53) else panic("a mount's ranges bound a move inside its limits")
}

// Steps until some busy lanes have entered a patch or reached their ends, and returns those lanes.
simd fn Walkers.walk(edit self, sky: Sky, busy: u64) -> u64 {
  loop {
    var azimuth = [0.0; lanes], elevation = [0.0; lanes]
    var azimuth_speed = [0.0; lanes], elevation_speed = [0.0; lanes], elevation_pace = [0.0; lanes]
    for k in 0..lanes {
      time = @tick[k] / @batch.ticks_per_second
      azimuth[k] = @azimuth.get(@batch.azimuth, k).at(@batch.azimuth.drive, time).position
      elevation[k] = @elevation.get(@batch.elevation, k).at(@batch.elevation.drive, time).position
      azimuth_speed[k] = top_speed_after(@azimuth.get(@batch.azimuth, k), time)
      elevation_speed[k] = top_speed_after(@elevation.get(@batch.elevation, k), time)
      elevation_pace[k] = 1.0 / elevation_speed[k]
    }

    // `safe` is the least time in which a lane could reach a patch, and a pace is seconds a degree.
    var safe = [F64.infinity(); lanes], patch = [no_patch; lanes]
    if not sky.bands.is_empty() {
      var azimuth_pace = [0.0; lanes]
      for k in 0..lanes { azimuth_pace[k] = 1.0 / azimuth_speed[k] }
      for band in sky.bands {
        for k in 0..lanes {
          time = greater(
            band.azimuth_gap(azimuth[k]) * azimuth_pace[k],
            band.elevations.gap(elevation[k]) * elevation_pace[k],
          )
          safe[k] = lesser(safe[k], time)
          patch[k] = lesser(patch[k], if time <= 0.0 { band.index } else { no_patch })
        }
      }
    }

    if not sky.cones.is_empty() {
      var x = [0.0; lanes], y = [0.0; lanes], z = [0.0; lanes], pace = [0.0; lanes]
      for k in 0..lanes {
        direction = Direction(azimuth[k], elevation[k])
        (x[k], y[k], z[k]) = (direction.x, direction.y, direction.z)
        pace[k] = 1.0
          / (azimuth_speed[k] * azimuth_speed[k] + elevation_speed[k] * elevation_speed[k]).sqrt()
      }

      for cone in sky.cones {
        for k in 0..lanes {
          // The second bound lets a move along the edge of a circle around the zenith take long
          // steps.
          time = greater(
            cone.gap(Direction { x: x[k], y: y[k], z: z[k] }) * pace[k],
            cone.elevations.gap(elevation[k]) * elevation_pace[k],
          )
          safe[k] = lesser(safe[k], time)
          patch[k] = lesser(patch[k], if time <= 0.0 { cone.index } else { no_patch })
        }
      }
    }

    var finished: u64 = 0
    for k in 0..lanes {
      next = @tick[k] + greater((safe[k] * @batch.ticks_per_second).ceil(), 1.0)
      is_finished = (safe[k] <= 0.0) | (next > @last_tick[k])
      @tick[k] = if is_finished { @tick[k] } else { next }
      finished |= if is_finished { u64(1) << k } else { 0 }
    }

    if finished & busy != 0 {
      @patch = patch
      return finished & busy
    }
  }
}

// A bound on an axis's speed for the rest of its move. It's never 0, so that it can divide a gap.
inline fn top_speed_after(profile: Profile, time: F64) -> F64 {
  slewing = greater(profile.start_speed.abs(), profile.peak_speed.abs())
  tracking = greater(profile.target_speed.abs(), 1e-30)
  if time < profile.meeting_time() { greater(slewing, tracking) } else { tracking }
}
