import random

import ./corners { corners_of, unburied }
import ./mount { Axis }
import ./sky { Circle, Patch, Rectangle, copies_between, zones_of }

const readme = Mount {
  azimuth: Axis { low: -270.0, high: 270.0, max_speed: 4.0, max_acceleration: 2.0, max_jerk: 2.0 },
  elevation: Axis { low: 15.0, high: 89.0, max_speed: 2.0, max_acceleration: 1.0, max_jerk: 2.0 },
  ticks_per_second: 1000.0,
}

fn mast(from_azimuth: F64, to_azimuth: F64, high: F64) -> Patch {
  :rectangle(Rectangle { from_azimuth, to_azimuth, low: 0.0, high })
}

fn waypoints(mount: Mount, patches: [Patch], start: Pointing) -> List<List<(F64, F64, Int)>> {
  sky = copies_between(zones_of(patches), mount.azimuth.low, mount.azimuth.high)
  routes_from(mount, sky, start, corners_of(mount, patches, 1.0))
    .map(route => route.legs.map(leg => (leg.end.azimuth, leg.end.elevation, Int(leg.end.tick))))
}

test "each corner gets its quickest route, and they come in order" {
  expect waypoints(readme, [mast(20.0, 30.0, 40.0)], Pointing { azimuth: 0.0, elevation: 20.0 })
    == [
      [(19.0, 15.0, 7750)],
      [(19.0, 41.0, 13000)],
      [(19.0, 41.0, 13000), (31.0, 41.0, 19000)],
      [(19.0, 41.0, 13000), (31.0, 41.0, 19000), (31.0, 15.0, 34500)],
    ]
}

test "a corner that's cut off gets no route, and nor does any from inside a patch" {
  wall = [mast(20.0, 30.0, 89.0)]
  expect waypoints(readme, wall, Pointing { azimuth: 0.0, elevation: 20.0 })
    == [[(19.0, 15.0, 7750)], [(19.0, 89.0, 37000)]]
  expect waypoints(readme, wall, Pointing { azimuth: 25.0, elevation: 20.0 }) == []
}

test "a corner counts at the windings within 360 degrees of the start" {
  wide = Mount { ..readme, azimuth: Axis { ..readme.azimuth, low: -3600.0, high: 3600.0 } }
  routes = waypoints(wide, [mast(20.0, 30.0, 5.0)], Pointing { azimuth: 739.0, elevation: 50.0 })
  expect routes.map(route => route[0].0).sorted() == [379.0, 391.0, 739.0, 751.0, 1099.0]
}

test "a leg that would overshoot a limit is closed" {
  // The mount can't stop rising in time, whichever corner it makes for.
  start = Pointing { azimuth: 0.0, elevation: 88.0, elevation_speed: 2.0 }
  expect waypoints(readme, [mast(20.0, 30.0, 40.0)], start) == []
}

test "there may be more corners than a group holds" {
  posts = List.filled_by(300, at => mast(F64(at) * 0.3, F64(at) * 0.3 + 0.01, 5.0))
  routes = waypoints(readme, posts, Pointing { azimuth: 0.0, elevation: 50.0 })
  expect routes.size == corners_of(readme, posts, 1.0).size and routes.size > group_size
  expect routes.all(route => route.size == 1)
}

test "a corner is left out if it's in a patch, even where two patches meet" {
  patches = [mast(20.0, 21.0, 30.0), mast(21.0, 22.0, 30.0), mast(22.0, 23.0, 20.0)]
  sky = copies_between(zones_of(patches), -270.0, 270.0)
  corners = corners_of(readme, patches, 1.0)
  kept = unburied(corners, sky, 0.0)
  expect corners.filter(corner => not kept.has(corner)).map(at => (at.azimuth, at.elevation))
    == [(20.0, 15.0), (21.0, 15.0), (21.0, 21.0), (22.0, 15.0), (23.0, 15.0)]
}

// Whole degrees put many corners exactly on an edge.
test "leaving out the corners that are in patches changes no route" (seed: u32) {
  var rng = random.new(seed), patches = List<Patch>()
  for _ in 0..12 {
    (azimuth, elevation) = (F64(rng.below(40)), F64(15 + rng.below(76)))
    size = F64(rng.below(15))
    patches.push(
      if rng.chance(0.5) {
        :circle(Circle { azimuth, elevation, radius: size })
      } else {
        mast(azimuth, azimuth + size, elevation)
      }
    )
  }

  sky = copies_between(zones_of(patches), -270.0, 270.0)
  corners = corners_of(readme, patches, F64(1 + rng.below(3)))
  start = Pointing { azimuth: F64(rng.below(541) - 270), elevation: F64(15 + rng.below(75)) }
  expect routes_from(readme, sky, start, unburied(corners, sky, start.azimuth))
    == routes_from(readme, sky, start, corners)
}
