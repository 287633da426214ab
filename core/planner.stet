// Plans a batch of targets, and chooses between the two ways to each.

import ./mount { Mount, MountError, Pointing, StartError, check_mount, check_start }
import ./move { Obstacles, Outcome, Turn }
import ./ways { Way, add_ways, screen }

// Targets are planned this many at a time, so that the ways being compared stay in the cache.
const group_size = 512

pub type Planner { mount: Mount }

pub fn Planner.new(mount: Mount) -> Planner fails MountError {
  check_mount(mount)
  Planner { mount }
}

// Returns an outcome for each target, in the same order.
pub fn Planner.plan(self, start: Pointing, targets: [Pointing]) -> List<Outcome> fails StartError {
  tested claim if succeeds { result.size == targets.size }

  check_start(@mount, start)

  var outcomes = List<Outcome>(), sound = List<Pointing>()
  var clockwise = List<Way>(), counterclockwise = List<Way>()
  outcomes.reserve(targets.size)
  for group in targets.chunks(group_size) {
    sound.clear()
    clockwise.clear()
    counterclockwise.clear()
    for target in group {
      if screen(@mount, target) is none { sound.push(target) }
    }

    add_ways(@mount, start, sound, edit clockwise, edit counterclockwise)

    var next = 0
    for target in group {
      if screen(@mount, target) is some(refusal) {
        outcomes.push(:refused(refusal))
      } else {
        outcomes.push(outcome_of(clockwise[next], counterclockwise[next]))
        next += 1
      }
    }
  }

  outcomes
}

// Both ways have the same elevation profile, so the one whose azimuth arrives first never takes
// more ticks. Comparing that also settles a tie in ticks in favor of the shorter turn.
fn outcome_of(clockwise: Way, counterclockwise: Way) -> Outcome {
  match (clockwise, counterclockwise) {
    (:open(a), :open(b)) =>
      :move(if b.azimuth.meeting_time < a.azimuth.meeting_time { b } else { a })
    (:open(move), :closed(_)) | (:closed(_), :open(move)) => :move(move)
    (:closed(:elevation_limit), :closed(:elevation_limit)) => :refused(:elevation_limit)
    (:closed(a), :closed(b)) =>
      :refused(:obstructed(Obstacles { clockwise: a, counterclockwise: b }))
  }
}
