import random

import ../tests/helpers { circle, fixed, mast, readme_mount, rectangle, wall }
import ../tests/plain { bisect, is_in }
import ../tests/scenes { between, log_between }
import ./corners { corners_of, unburied }
import ./mount { Axis }
import ./sky { Patch, copies_between, zones_of }

fn found_routes(mount: Mount, patches: [Patch], start: Pointing) -> List<List<(F64, F64, Int)>> {
  sky = copies_between(zones_of(patches), mount.azimuth.low, mount.azimuth.high)
  routes_from(mount, sky, start, corners_of(mount, patches, 1.0))
    .map(route => route.legs.map(leg => (leg.end.azimuth, leg.end.elevation, Int(leg.end.tick))))
}

test "each corner gets its quickest route, and they come in order" {
  expect found_routes(readme_mount, [mast], fixed(0.0, 20.0)) == [
    [(19.0, 15.0, 7750)],
    [(19.0, 41.0, 13000)],
    [(19.0, 41.0, 13000), (31.0, 41.0, 19000)],
    [(19.0, 41.0, 13000), (31.0, 41.0, 19000), (31.0, 15.0, 34500)],
  ]
}

test "a corner that's cut off gets no route, and nor does any from inside a patch" {
  tall = [wall(20.0, 30.0, 89.0)]
  expect found_routes(readme_mount, tall, fixed(0.0, 20.0))
    == [[(19.0, 15.0, 7750)], [(19.0, 89.0, 37000)]]
  expect found_routes(readme_mount, tall, fixed(25.0, 20.0)) == []
}

test "a corner counts at the windings within 360 degrees of the start" {
  wide = Mount {
    ..readme_mount,
    azimuth: Axis { ..readme_mount.azimuth, low: -3600.0, high: 3600.0 },
  }

  routes = found_routes(wide, [wall(20.0, 30.0, 5.0)], fixed(739.0, 50.0))
  expect routes.map(route => route[0].0).sorted() == [379.0, 391.0, 739.0, 751.0, 1099.0]
}

test "a leg that would overshoot a limit is closed" {
  // The mount can't stop rising in time, whichever corner it makes for.
  start = Pointing { azimuth: 0.0, elevation: 88.0, elevation_speed: 2.0 }
  expect found_routes(readme_mount, [mast], start) == []
}

test "there may be more corners than a group holds" {
  posts = List.filled_by(300, at => wall(F64(at) * 0.3, F64(at) * 0.3 + 0.01, 5.0))
  routes = found_routes(readme_mount, posts, fixed(0.0, 50.0))
  expect routes.size == corners_of(readme_mount, posts, 1.0).size and routes.size > group_size
  expect routes.all(route => route.size == 1)
}

test "a corner is left out if it's in a patch, even where two patches meet" {
  patches = [wall(20.0, 21.0, 30.0), wall(21.0, 22.0, 30.0), wall(22.0, 23.0, 20.0)]
  sky = copies_between(zones_of(patches), -270.0, 270.0)
  corners = corners_of(readme_mount, patches, 1.0)
  kept = unburied(corners, sky, 0.0)
  expect corners.filter(corner => not kept.has(corner)).map(at => (at.azimuth, at.elevation))
    == [(20.0, 15.0), (21.0, 15.0), (21.0, 21.0), (22.0, 15.0), (23.0, 15.0)]
}

// Whole degrees put many corners exactly on an edge.
test "leaving out the corners that are in patches changes no route" (seed: u32) {
  var rng = random.new(seed), patches = List<Patch>()
  for _ in 0..12 {
    (azimuth, elevation) = (F64(rng.below(40)), F64(15 + rng.below(76)))
    size = F64(rng.below(15))
    patches.push(
      if rng.chance(0.5) {
        circle(azimuth, elevation, size)
      } else {
        wall(azimuth, azimuth + size, elevation)
      }
    )
  }

  sky = copies_between(zones_of(patches), -270.0, 270.0)
  corners = corners_of(readme_mount, patches, F64(1 + rng.below(3)))
  start = Pointing { azimuth: F64(rng.below(541) - 270), elevation: F64(15 + rng.below(75)) }
  expect routes_from(readme_mount, sky, start, unburied(corners, sky, start.azimuth))
    == routes_from(readme_mount, sky, start, corners)
}

// The planner doesn't search from such a start, and no proof says that it loses nothing by that.
test "no route is found from a start that's buried, however near the patch's edge" (seed: u32) {
  var rng = random.new(seed)
  (azimuth, elevation) = (between(edit rng, -200.0, 200.0), between(edit rng, 30.0, 60.0))
  radius = log_between(edit rng, 0.01, 12.0)
  box = rectangle(azimuth - radius, azimuth + radius, elevation - radius, elevation + radius)
  for patch in [circle(azimuth, elevation, radius), box] {
    sky = copies_between(zones_of([patch]), -270.0, 270.0)
    corners = corners_of(readme_mount, [patch], 1.0)
    for _ in 0..10 {
      // It's on the circle or on the box, give or take a little, and may be moving.
      (bearing, off) = (between(edit rng, 0.0, 360.0), log_between(edit rng, 1e-11, 1e-3))
      edge = on_edge(patch, azimuth, elevation, bearing)
      start = Pointing {
        azimuth: edge.azimuth + off * between(edit rng, -1.0, 1.0),
        elevation: edge.elevation + off * between(edit rng, -1.0, 1.0),
        azimuth_speed: [0.0, between(edit rng, -4.0, 4.0)][rng.below(2)],
        elevation_speed: [0.0, between(edit rng, -2.0, 2.0)][rng.below(2)],
      }

      if sky.any(zone => zone.buries(start.azimuth, start.elevation)) {
        expect routes_from(readme_mount, sky, start, corners).is_empty()
      }
    }
  }
}

// Goes out from a place in a patch, in a straight line of the axes' angles, to the patch's edge.
fn on_edge(patch: Patch, azimuth: F64, elevation: F64, bearing: F64) -> Pointing {
  (across, up) = (bearing.to_radians().sin(), bearing.to_radians().cos())
  out = bisect(0.0, 30.0, step => is_in(patch, azimuth + step * across, elevation + step * up))
  fixed(azimuth + out * across, elevation + out * up)
}
