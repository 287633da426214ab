// Plans a batch of targets, and chooses between the two ways to each.

import ./mount { Mount, MountError, Pointing, StartError, check_mount, check_start }
import ./move { Obstacles, Outcome }
import ./profile { Drive }
import ./sky { BadPatch, Patch, Sky }
import ./sweep { sweep }
import ./ways { Ways, add_ways, screen }

// Targets are planned this many at a time, so that the ways being compared stay in the cache.
const group_size = 512

pub type Planner { mount: Mount, sky: Sky }

pub fn Planner.new(mount: Mount, forbidden: [Patch] = []) -> Planner fails MountError | BadPatch {
  check_mount(mount)
  Planner { mount, sky: Sky(forbidden) }
}

// Returns an outcome for each target, in the same order.
pub fn Planner.plan(self, start: Pointing, targets: [Pointing]) -> List<Outcome> fails StartError {
  claim if succeeds { result.size == targets.size }

  // Only the start can fail a call, so no target can spoil the batch.
  claim succeeds
    == (@mount.azimuth.low <= start.azimuth <= @mount.azimuth.high
      and @mount.elevation.low <= start.elevation <= @mount.elevation.high
      and start.azimuth_speed.abs() <= @mount.azimuth.max_speed
      and start.elevation_speed.abs() <= @mount.elevation.max_speed)

  check_start(@mount, start)

  var outcomes = List<Outcome>(), sound = List<Pointing>(), found = List<Ways>()
  outcomes.reserve(targets.size)
  for group in targets.chunks(group_size) {
    sound.clear()
    found.clear()
    for target in group {
      if screen(@mount, target) is none { sound.push(target) }
    }

    add_ways(@mount, start, sound, edit found)
    sweep(@sky, Drive(@mount.azimuth), Drive(@mount.elevation), @mount.ticks_per_second, edit found)

    var next = 0
    for target in group {
      if screen(@mount, target) is some(refusal) {
        outcomes.push(:refused(refusal))
      } else {
        outcomes.push(outcome_of(found[next]))
        next += 1
      }
    }
  }

  outcomes
}

fn outcome_of(ways: Ways) -> Outcome {
  claim (result is :refused(_))
    == (ways.clockwise is :closed(_) and ways.counterclockwise is :closed(_))

  if ways.quickest() is some(move) { return :move(move) }
  :closed(clockwise) = ways.clockwise else panic("neither way is open")
  :closed(counterclockwise) = ways.counterclockwise else panic("neither way is open")
  if clockwise is :elevation_limit and counterclockwise is :elevation_limit {
    return :refused(:elevation_limit)
  }

  :refused(:obstructed(Obstacles { clockwise, counterclockwise }))
}
