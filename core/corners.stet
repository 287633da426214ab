// The places that a detour may go through: the corners of a box around each patch.

import ./mount { Axis, Mount, full_turn }
import ./profile { Span }
import ./sky { Circle, Patch, Zone, is_valid }

const min_clearance = 0.001
const max_clearance = 30.0

pub data BadClearance {}

BadClearance is Shown {
  fn text(self) -> Text { "the clearance must be from 0.001 to 30 degrees" }
}

// Its azimuth says how far the cables are wound.
pub data Corner { azimuth: F64, elevation: F64 }

pub spec fn Corner.is_inside(self, mount: Mount) -> Bool {
  mount.azimuth.low <= @azimuth <= mount.azimuth.high
    and mount.elevation.low <= @elevation <= mount.elevation.high
}

// A corner's azimuth is less than 11 turns from 0, and the cable limits are at most 10.
const max_turns = 21

// Every winding of each corner that's inside the cable limits, in order of azimuth and then
// elevation. That order breaks ties between detours.
pub fn corners_of(mount: Mount, patches: [Patch], clearance: F64) -> List<Corner>
    fails BadClearance {
  proved require mount.is_usable(), patches.all(patch => is_valid(patch))
  claim succeeds == (0.001 <= clearance <= 30.0)
  claim if succeeds {
    every corner in result { corner.is_inside(mount) }
  }

  if not (min_clearance <= clearance <= max_clearance) { fail BadClearance {} }

  var corners = List<Corner>()
  for patch in patches {
    box = box_of(patch) else continue
    (left, right) = (box.left - clearance, box.right + clearance)
    low = onto_limits(mount.elevation, box.elevations.lowest - clearance)
    high = onto_limits(mount.elevation, box.elevations.highest + clearance)
    for (azimuth, elevation) in [(left, low), (left, high), (right, low), (right, high)] {
      invariant every corner in corners { corner.is_inside(mount) }

      corners.append(windings_of(mount, Corner { azimuth, elevation }))
    }
  }

  corners.sort_by(corner => (corner.azimuth, corner.elevation))
  corners.dedup()
  corners
}

// Leaves out corners that are in forbidden sky. No leg to one is clear, so a search would try one
// from every waypoint. It only looks within a turn of the start, where the waypoints are.
pub fn unburied(corners: [Corner], sky: [Zone], start_azimuth: F64) -> List<Corner> {
  claim every corner in result {
    any given in corners { identical(corner, given) }
  }

  claim every given in corners {
    (any corner in result { identical(corner, given) })
      or any zone in sky { zone.buries(given.azimuth, given.elevation) }
  }

  var is_buried = List.filled(corners.size, false)
  for zone in sky {
    invariant are_buried(corners, sky, is_buried)

    if zone.azimuths.gap(start_azimuth) > full_turn { continue }

    // The corners are in order of azimuth.
    first = corners.partition_point(corner => corner.azimuth < zone.azimuths.lowest)
    for at in first..corners.size {
      Corner { azimuth, elevation } = corners[at]
      if azimuth > zone.azimuths.highest { break }
      if not is_buried[at] and zone.buries(azimuth, elevation) { is_buried[at] = true }
    }
  }

  var kept = List<Corner>()
  for at, corner in corners {
    if not is_buried[at] { kept.push(corner) }
  }

  kept
}

spec fn are_buried(corners: [Corner], sky: [Zone], marked: [Bool]) -> Bool {
  marked.size == corners.size and every at, corner in corners {
    not marked[at] or any zone in sky { zone.buries(corner.azimuth, corner.elevation) }
  }
}

// `clamp` would have a guard that only the claims rule out, and a user's `stet add` would then have
// to prove them all.
fn onto_limits(axis: Axis, angle: F64) -> F64 { min(max(angle, axis.low), axis.high) }

fn windings_of(mount: Mount, corner: Corner) -> List<Corner> {
  claim every found in result {
    mount.azimuth.allows(found.azimuth) and identical(found.elevation, corner.elevation)
  }

  var found = List<Corner>()
  for turns in -max_turns..max_turns + 1 {
    azimuth = corner.azimuth + full_turn * F64(turns)
    if mount.azimuth.allows(azimuth) { found.push(Corner { ..corner, azimuth }) }
  }

  found
}

// It runs clockwise from `left` to `right`, which may be given on different turns.
data Bounds { left: F64, right: F64, elevations: Span }

fn box_of(patch: Patch) -> Bounds? {
  claim if is_valid(patch) and result is some(box) {
    -270.0 <= box.elevations.lowest <= 270.0 and -270.0 <= box.elevations.highest <= 270.0
  }

  match patch {
    :circle(c) => Bounds {
      left: c.azimuth - half_width(c),
      right: c.azimuth + half_width(c),
      elevations: Span { lowest: c.elevation - c.radius, highest: c.elevation + c.radius },
    }
    :rectangle(r) if r.goes_all_the_way_round() => none
    :rectangle(r) => Bounds {
      left: r.from_azimuth,
      right: r.to_azimuth,
      elevations: Span { lowest: r.low, highest: r.high },
    }
  }
}

fn half_width(circle: Circle) -> F64 {
  if circle.elevation.abs() + circle.radius >= 90.0 { return 90.0 }

  // Rounding can take this just over 1, for a circle that all but reaches the zenith.
  sine = circle.radius.to_radians().sin() / circle.elevation.to_radians().cos()
  min(sine, 1.0).asin().to_degrees()
}
