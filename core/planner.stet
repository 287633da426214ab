// Plans a batch of targets, and chooses between the two ways to each.

import ./course { Course }
import ./lanes { Slot, Slots, group_size, lanes }
import ./mount { Mount, MountError, Pointing, StartError, check_mount, check_start }
import ./move { Move, Obstacle, Obstacles, Outcome, Turn }
import ./near { Hazard, are_in_order, hazards_of }
import ./sky { BadPatch, Patch, Zone, zones_of }
import ./solve { Profiles }
import ./sweep { Found, Sweep, whole }
import ./ways { Batch, Side, Ways }

pub type Planner { mount: Mount, sky: List<Zone> }

pub fn Planner.new(mount: Mount, forbidden: [Patch] = []) -> Planner fails MountError | BadPatch {
  check_mount(mount)
  Planner { mount, sky: zones_of(forbidden) }
}

// Returns an outcome for each target, in the same order.
pub fn Planner.plan(self, start: Pointing, targets: [Pointing]) -> List<Outcome> fails StartError {
  claim if succeeds { result.size == targets.size }

  // Only the start can fail a call, so no target can spoil the batch.
  claim succeeds
    == (@mount.azimuth.low <= start.azimuth <= @mount.azimuth.high
      and @mount.elevation.low <= start.elevation <= @mount.elevation.high
      and start.azimuth_speed.abs() <= @mount.azimuth.max_speed
      and start.elevation_speed.abs() <= @mount.elevation.max_speed)

  check_start(@mount, start)

  batch = Batch(@mount, start)
  hazards = hazards_of(batch, @sky)
  var outcomes = List.filled_by(targets.size, _ => Outcome.refused(:elevation_limit))
  outcomes.parallel_chunks(group_size, (first, edit group) => {
    plan_group(batch, hazards, targets[first..first + group.size], edit group)
  })

  outcomes
}

// Each outcome starts as a refusal for an elevation limit, and is replaced unless that's right.
fn plan_group(batch: Batch, hazards: [Hazard], targets: [Pointing], edit outcomes: [Outcome]) {
  require targets.size == outcomes.size <= group_size
  proved require are_in_order(hazards)

  // `places` says which target has each slot. One that's far outside the elevation limits gets
  // none.
  var places = [u16(0); group_size], count = 0
  for place, target in targets {
    if batch.screen(target) is some(refusal) {
      outcomes[place] = :refused(refusal)
    } else {
      places[count] = u16(place)
      count += Int(batch.elevation.may_reach(target.elevation, target.elevation_speed))
    }
  }

  ways = Ways(batch, targets, places[..count])
  (right, left) = (ways.clockwise, ways.counterclockwise)
  is_left_quicker = ways.quicker_counterclockwise(batch)
  right_sweep = Sweep(batch, hazards, ways.elevation, right)
  left_sweep = Sweep(batch, hazards, ways.elevation, left)
  var right_sky = right_sweep.begin(), left_sky = left_sweep.begin()

  // A target's other way is only swept if its quicker one turns out to be blocked.
  first = choose(right.open, left.open, is_left_quicker)
  right_sweep.walk(first.clockwise, edit right_sky)
  left_sweep.walk(first.counterclockwise, edit left_sky)
  right_sweep.walk(first.counterclockwise.among(left_sky.blocked).among(right.open), edit right_sky)
  left_sweep.walk(first.clockwise.among(right_sky.blocked).among(left.open), edit left_sky)
  chosen = choose(
    right.open.without(right_sky.blocked),
    left.open.without(left_sky.blocked),
    is_left_quicker,
  )

  for slot in chosen.clockwise.each(count) {
    outcomes[places[slot]] = :move(move_of(batch, ways.elevation, right, :clockwise, slot))
  }

  for slot in chosen.counterclockwise.each(count) {
    outcomes[places[slot]] = :move(move_of(batch, ways.elevation, left, :counterclockwise, slot))
  }

  out_of_reach = right.past_elevation_limit.among(left.past_elevation_limit)
  for slot in chosen.neither.without(out_of_reach).each(count) {
    outcomes[places[slot]] = :refused(:obstructed(Obstacles {
      clockwise: obstacle_to(right, right_sky, slot),
      counterclockwise: obstacle_to(left, left_sky, slot),
    }))
  }
}

data Choice { clockwise: Slots, counterclockwise: Slots, neither: Slots }

// Chooses the quicker of each slot's ways that are open.
fn choose(clockwise: Slots, counterclockwise: Slots, is_counterclockwise_quicker: Slots) -> Choice {
  claim every slot: Slot {
    result.neither.has(slot) == not (clockwise.has(slot) or counterclockwise.has(slot))
  }

  // A closed way is never chosen.
  claim every slot: Slot { clockwise.has(slot) or not result.clockwise.has(slot) }
  claim every slot: Slot {
    counterclockwise.has(slot) or not result.counterclockwise.has(slot)
  }

  // Each slot gets just one answer.
  claim every slot: Slot {
    [result.clockwise, result.counterclockwise, result.neither].count(set => set.has(slot)) == 1
  }

  right = clockwise.without(counterclockwise.among(is_counterclockwise_quicker))
  Choice {
    clockwise: right,
    counterclockwise: counterclockwise.without(right),
    neither: Slots.first(group_size).without(clockwise).without(counterclockwise),
  }
}

inline fn move_of(batch: Batch, elevation: [Profiles], side: Side, turn: Turn, slot: Slot) -> Move {
  (row, k) = (slot / lanes, slot % lanes)
  Move(
    turn,
    ticks: whole(side.ticks[row][k]),
    ticks_per_second: batch.ticks_per_second,
    azimuth: Course(side.azimuth[row].get(batch.azimuth, k), batch.azimuth.drive),
    elevation: Course(elevation[row].get(batch.elevation, k), batch.elevation.drive),
  )
}

inline fn obstacle_to(side: Side, swept: Found, slot: Slot) -> Obstacle {
  if swept.blocked.has(slot) { return :forbidden_sky(swept.intrusions[slot]) }
  if side.past_elevation_limit.has(slot) { :elevation_limit } else { :cable_limit }
}
