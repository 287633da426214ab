import random

import ../tests/helpers { circle, readme_mount, rectangle }
import ./corners { Corner }
import ./mount { Pointing }
import ./sky { Patch, copies_between, zones_of }
import ./ways { legs_to }

fn any_place(edit rng: random.Rng) -> Corner {
  Corner { azimuth: 540.0 * rng.float() - 270.0, elevation: 15.0 + 74.0 * rng.float() }
}

// However many there are, they block about half of all ways.
fn any_sky(edit rng: random.Rng, count: Size) -> List<Zone> {
  var patches = List<Patch>()
  for _ in 0..count {
    Corner { azimuth, elevation } = any_place(edit rng)
    size = min(200.0 * rng.float() / F64(count), 20.0)
    patches.push(
      if rng.chance(0.5) {
        circle(azimuth, elevation, size)
      } else {
        rectangle(azimuth, azimuth + size, elevation - size, elevation)
      }
    )
  }

  copies_between(zones_of(patches), -270.0, 270.0)
}

test "the sieve keeps just the ways that a sweep finds clear, whatever the suspects" (seed: u32) {
  var rng = random.new(seed)
  sky = any_sky(edit rng, [0, 3, 100, 1000][rng.below(4)])
  start = any_place(edit rng)
  batch = Batch(readme_mount, Pointing { azimuth: start.azimuth, elevation: start.elevation })

  var corners = List<Corner>(), suspects = List<Size>(), wanted = Slots {}
  for slot in 0..rng.below(group_size + 1) {
    corners.push(any_place(edit rng))
    suspects.push(rng.below(sky.size + 1))
    if rng.chance(0.7) { wanted.add(slot) }
  }

  legs = legs_to(batch, corners)
  sweep = Sweep(batch, sky, legs)
  var found = sweep.begin()
  sweep.walk(wanted, edit found)

  places = List.filled_by(corners.size, slot => Size(slot)).reversed()

  // The second time, each blocked way's suspect is a zone that it enters.
  for _ in 0..2 {
    expect clear_among(batch, sky, legs, wanted, places, edit suspects)
      == wanted.without(found.blocked)
  }
}
