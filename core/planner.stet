// Plans a batch of targets, and chooses between the two ways to each.

part detours
part laws
part proofs/detour_laws
part proofs/detours
part proofs/direct_laws
part proofs/laws
part proofs/planner

import ./corners { BadClearance, Corner, corners_of, unburied }
import ./course { Course }
import ./improving { improves, improving, is_countable }
import ./lanes { Slot, Slots, SlotsLeft, group_size }
import ./mount {
  Axis, Mount, MountError, Pointing, StartError, Tick, check_mount, check_start, full_turn,
  max_angle, max_ticks, to_tick,
}
import ./move { Intrusion, Move, Obstacle, Obstacles, Outcome, Setpoint, Turn }
import ./profile { AxisState, Departure, Drive, Profile, braking_distance, greater }
import ./route { Cost, Leg, Route, Waypoint, unreached }
import ./routes {
  is_clear_leg, is_reached, is_route, is_waypoint, routes_are_quickest, routes_from,
}
import ./settling { BadSettlingTime, settling_ticks_of }
import ./sky { BadPatch, Patch, Zone, copies_between, is_valid, zones_of }
import ./sweep { Found, Sweep, first_intrusion, legs_into_zones_are_blocked }
import ./ways {
  Batch, Side, Way, Ways, ends_inside, is_settled_after, is_turns_from, leg_to, way_to,
}

// The sky has a copy of each patch for every turn of the cables that it's on. There are no
// corners unless the builder asked for detours.
pub type Planner { mount: Mount, sky: List<Zone>, corners: List<Corner>, settling_ticks: Tick }
  claim @mount.is_usable()
  claim every corner in @corners { corner.is_inside(@mount) }

// A clearance asks for detours, and says how many degrees their waypoints are from the patches. The
// settling time is how many seconds each move follows its target for, once it has met it.
pub fn Planner.new(
  mount: Mount,
  forbidden: [Patch] = [],
  clearance: F64? = none,
  settling_time: F64 = 0.0,
) -> Planner fails MountError | BadPatch | BadClearance | BadSettlingTime {
  // The laws are about the mount that's kept, so it has to be the builder's.
  claim if succeeds { result.mount == mount }
  claim if succeeds and clearance is none { result.corners.is_empty() }
  claim if succeeds {
    is_first_tick_by(settling_time, result.settling_ticks, mount.ticks_per_second)
  }

  claim succeeds
    == (mount.is_usable()
      and forbidden.all(patch => is_valid(patch))
      and (clearance is not some(degrees) or 0.001 <= degrees <= 30.0)
      and 0.0 <= settling_time <= 600.0)

  check_mount(mount)
  sky = copies_between(zones_of(forbidden), mount.azimuth.low, mount.azimuth.high)
  settling_ticks = settling_ticks_of(mount, settling_time)
  degrees = clearance else return Planner { mount, sky, corners: [], settling_ticks }
  Planner { mount, sky, corners: corners_of(mount, forbidden, degrees), settling_ticks }
}

// What the moves to targets from a start or a waypoint have in common.
internal inline fn Planner.batch_from(self, start: Pointing) -> Batch {
  Batch(@mount, start, @settling_ticks)
}

// Returns an outcome for each target, in the same order.
pub fn Planner.plan(self, start: Pointing, targets: [Pointing]) -> List<Outcome> fails StartError {
  claim if succeeds { result.size == targets.size }

  // Each outcome is the one that its own target gets, whatever the others are.
  claim if succeeds {
    every place, target in targets { @is_outcome(start, target, result[place]) }
  }

  // Only the start can fail a call, so no target can spoil the batch.
  claim succeeds
    == (@mount.azimuth.low <= start.azimuth <= @mount.azimuth.high
      and @mount.elevation.low <= start.elevation <= @mount.elevation.high
      and start.azimuth_speed.abs() <= @mount.azimuth.max_speed
      and start.elevation_speed.abs() <= @mount.elevation.max_speed)

  check_start(@mount, start)

  batch = @batch_from(start)
  var outcomes = List.filled_by(targets.size, _ => Outcome.refused(:elevation_limit))
  outcomes.parallel_chunks(group_size, (first, edit group) => {
    invariant every place in 0..targets.size {
      if place < first {
        identical(outcomes[place], outcome_for(batch, @sky, targets[place]))
      } else {
        outcomes[place] is :refused(:elevation_limit)
      }
    }

    plan_group(batch, @sky, targets[first..first + group.size], edit group)
  })

  if not @corners.is_empty() { @steer(start, targets, edit outcomes) }
  outcomes
}

// The outcome that one target gets, whatever is in its batch.
internal spec fn Planner.is_outcome(
  self,
  start: Pointing,
  target: Pointing,
  outcome: Outcome,
) -> Bool {
  direct = outcome_for(@batch_from(start), @sky, target)
  if not @steers(start, target) { return identical(outcome, direct) }
  if not (@routes(start) returns _) { return false }
  routes = @routes(start)
  identical(outcome, @best_by(routes, routes.size, target, direct))
}

// The direct outcome for one target, with no groups, slots or lanes.
pub spec fn outcome_for(batch: Batch, sky: [Zone], target: Pointing) -> Outcome {
  opaque

  claim not is_detour(result)

  if batch.screen(target) is some(refusal) { return :refused(refusal) }
  if not batch.may_reach(target) { return :refused(:elevation_limit) }
  better_of(batch, sky, way_to(batch, :clockwise, target), way_to(batch, :counterclockwise, target))
}

spec fn better_of(batch: Batch, sky: [Zone], right: Way, left: Way) -> Outcome {
  match (obstacle_to(batch, sky, right), obstacle_to(batch, sky, left)) {
    (none, none) => :move(
      if left.is_quicker_than(right) {
        move_for(batch, :counterclockwise, left)
      } else {
        move_for(batch, :clockwise, right)
      }
    )
    (none, some(_)) => :move(move_for(batch, :clockwise, right))
    (some(_), none) => :move(move_for(batch, :counterclockwise, left))
    (some(:elevation_limit), some(:elevation_limit)) => :refused(:elevation_limit)
    (some(clockwise), some(counterclockwise)) =>
      :refused(:obstructed(Obstacles { clockwise, counterclockwise }))
  }
}

// What closes a way, if anything does.
pub spec fn obstacle_to(batch: Batch, sky: [Zone], way: Way) -> Obstacle? {
  if way.is_past_elevation_limit { return :elevation_limit }
  if not way.is_open { return :cable_limit }
  :forbidden_sky(try first_intrusion(batch, way, sky))
}

pub spec fn move_for(batch: Batch, turn: Turn, way: Way) -> Move {
  opaque

  claim result.route is none and result.turn == turn

  Move(
    turn,
    ticks: way.ticks.to_int_clamped(0, max_ticks),
    ticks_per_second: batch.ticks_per_second,
    azimuth: Course(way.azimuth, batch.azimuth.drive),
    elevation: Course(way.elevation, batch.elevation.drive),
  )
}

// Each outcome starts as a refusal for an elevation limit, and is replaced unless that's right.
fn plan_group(batch: Batch, sky: [Zone], targets: [Pointing], edit outcomes: [Outcome]) {
  require targets.size == outcomes.size <= group_size
  claim if (old outcomes).all(outcome => outcome is :refused(:elevation_limit)) {
    every place, target in targets { identical(outcomes[place], outcome_for(batch, sky, target)) }
  }

  var places = [u16(0); group_size]
  count = give_slots(batch, targets, edit places, edit outcomes)
  ways = Ways(batch, targets, places[..count])
  decision = decide(batch, sky, ways)
  spec answers = targets.map(target => outcome_for(batch, sky, target))
  prove every slot in 0..count {
    identical(answers[places[slot]], outcome_in(ways, batch, sky, slot))
  }

  write_moves(
    batch,
    :clockwise,
    ways.clockwise,
    decision.chosen.clockwise,
    places[..count],
    proof_only(answers),
    edit outcomes,
  )
  write_moves(
    batch,
    :counterclockwise,
    ways.counterclockwise,
    decision.chosen.counterclockwise,
    places[..count],
    proof_only(answers),
    edit outcomes,
  )
  write_refusals(ways, decision, places[..count], proof_only(answers), edit outcomes)
}

inline fn needs_slot(batch: Batch, target: Pointing) -> Bool {
  batch.screen(target) is none and batch.may_reach(target)
}

// Has `places` say which target has each slot, and returns how many do. One that's refused
// outright gets none, and nor does one that's far outside the elevation limits.
inline fn give_slots(
  batch: Batch,
  targets: [Pointing],
  edit places: [u16; group_size],
  edit outcomes: [Outcome],
) -> Size {
  require targets.size == outcomes.size <= group_size
  claim result <= targets.size and every slot in 0..result { places[slot] < targets.size }
  claim every slot in 0..result { needs_slot(batch, targets[places[slot]]) }
  claim every place, target in targets {
    if needs_slot(batch, target) {
      any slot in 0..result { places[slot] == place }
    }
  }

  claim every place, target in targets {
    if batch.screen(target) is some(refusal) {
      outcomes[place] == :refused(refusal)
    } else {
      identical(outcomes[place], (old outcomes)[place])
    }
  }

  var count = 0
  for place, target in targets {
    // Only the targets that need a slot have one.
    invariant every slot in 0..count { needs_slot(batch, targets[places[slot]]) }

    // This is how none is skipped.
    invariant every done in 0..place {
      if needs_slot(batch, targets[done]) {
        any slot in 0..count { places[slot] == done }
      }
    }

    // Only the targets that were refused outright have had their outcomes written.
    invariant every other in 0..targets.size {
      if other < place and batch.screen(targets[other]) is some(refusal) {
        outcomes[other] == :refused(refusal)
      } else {
        identical(outcomes[other], (old outcomes)[other])
      }
    }

    if batch.screen(target) is some(refusal) {
      outcomes[place] = :refused(refusal)
    } else {
      // Replacing an outcome has to read it first, in case it holds a route.
      outcomes.prefetch(place)
      places[count] = u16(place)
      count += Int(batch.may_reach(target))
    }
  }

  count
}

// The way that's chosen for each slot, and what was found in the sky on each side.
data Decision { chosen: Choice, right_sky: Found, left_sky: Found }

inline fn decide(batch: Batch, sky: [Zone], ways: Ways) -> Decision {
  claim result.right_sky.intrusions.size == ways.slots()
  claim result.left_sky.intrusions.size == ways.slots()
  claim every slot in 0..ways.slots() { result.is_right(batch, sky, ways, slot) }

  (right, left) = (ways.clockwise, ways.counterclockwise)
  is_left_quicker = ways.quicker_counterclockwise(batch)
  right_sweep = Sweep(batch, sky, right)
  left_sweep = Sweep(batch, sky, left)
  var right_sky = right_sweep.begin(), left_sky = left_sweep.begin()

  // A target's other way is only swept if its quicker one turns out to be blocked.
  first = choose(right.open, left.open, is_left_quicker)
  right_sweep.walk(first.clockwise, edit right_sky)
  left_sweep.walk(first.counterclockwise, edit left_sky)
  spec first_left = left_sky
  right_sweep.walk(right.open.among(left_sky.blocked), edit right_sky)
  left_sweep.walk(first.clockwise.among(right_sky.blocked).among(left.open), edit left_sky)

  // The second sweeps change nothing that the first ones found.
  prove every slot in 0..ways.slots() {
    if first.counterclockwise.has(slot) {
      left_sky.blocked.has(slot) == first_left.blocked.has(slot)
    }
  }

  prove every slot in 0..ways.slots() {
    is_known(
      right_sky,
      slot,
      first_intrusion(batch, right.way(batch, slot), sky),
      right_sweep.is_swept(right_sky, slot),
    )
  }

  prove every slot in 0..ways.slots() {
    is_known(
      left_sky,
      slot,
      first_intrusion(batch, left.way(batch, slot), sky),
      left_sweep.is_swept(left_sky, slot),
    )
  }

  chosen = choose(
    right.open.without(right_sky.blocked),
    left.open.without(left_sky.blocked),
    is_left_quicker,
  )

  prove every slot in 0..ways.slots() {
    if right.open.has(slot) and not chosen.counterclockwise.has(slot) {
      right_sweep.is_swept(right_sky, slot)
    }
  }

  prove every slot in 0..ways.slots() {
    if left.open.has(slot) and not chosen.clockwise.has(slot) {
      left_sweep.is_swept(left_sky, slot)
    }
  }

  decision = Decision { chosen, right_sky, left_sky }
  prove every slot in 0..ways.slots() { decision.is_right(batch, sky, ways, slot) } by {
    decision_is_right(decision, batch, sky, ways, slot)
  }

  decision
}

data Choice { clockwise: Slots, counterclockwise: Slots, neither: Slots }

// Chooses the quicker of each slot's ways that are open.
fn choose(clockwise: Slots, counterclockwise: Slots, is_counterclockwise_quicker: Slots) -> Choice {
  claim every slot: Slot {
    result.neither.has(slot) == not (clockwise.has(slot) or counterclockwise.has(slot))
  }

  // A closed way is never chosen.
  claim every slot: Slot { clockwise.has(slot) or not result.clockwise.has(slot) }
  claim every slot: Slot {
    counterclockwise.has(slot) or not result.counterclockwise.has(slot)
  }

  // Of two open ways, the quicker is chosen.
  claim every slot: Slot {
    if clockwise.has(slot) and counterclockwise.has(slot) {
      result.counterclockwise.has(slot) == is_counterclockwise_quicker.has(slot)
    }
  }

  // Each slot gets just one answer.
  claim every slot: Slot {
    [result.clockwise, result.counterclockwise, result.neither].count(set => set.has(slot)) == 1
  }

  right = clockwise.without(counterclockwise.among(is_counterclockwise_quicker))
  Choice {
    clockwise: right,
    counterclockwise: counterclockwise.without(right),
    neither: Slots.first(group_size).without(clockwise).without(counterclockwise),
  }
}

// `answers` is what the outcomes should be, which only the proof knows.
inline fn write_moves(
  batch: Batch,
  turn: Turn,
  side: Side,
  chosen: Slots,
  places: [u16],
  answers: ProofOnly<List<Outcome>>,
  edit outcomes: [Outcome],
) {
  require places.size <= side.slots()
  require places.all(place => place < outcomes.size)
  proved require answers.size == outcomes.size,
    every slot, place in places {
      if chosen.has(slot) {
        identical(answers[place], :move(move_for(batch, turn, side.way(batch, slot))))
      }
    }

  claim has_written(old outcomes, outcomes, answers, places, chosen)

  for slot in chosen.each(places.size) {
    invariant is_writing(old outcomes, outcomes, answers, places, chosen, _rest)

    outcomes[places[slot]] = :move(move_of(batch, turn, side.way(batch, slot)))
  }
}

inline fn move_of(batch: Batch, turn: Turn, way: Way) -> Move {
  claim identical(result, move_for(batch, turn, way))

  Move(
    turn,
    ticks: to_tick(way.ticks),
    ticks_per_second: batch.ticks_per_second,
    azimuth: Course(way.azimuth, batch.azimuth.drive),
    elevation: Course(way.elevation, batch.elevation.drive),
  )
}

inline fn write_refusals(
  ways: Ways,
  decision: Decision,
  places: [u16],
  answers: ProofOnly<List<Outcome>>,
  edit outcomes: [Outcome],
) {
  require places.size <= decision.right_sky.intrusions.size,
    places.size <= decision.left_sky.intrusions.size
  require places.all(place => place < outcomes.size)
  proved require answers.size == outcomes.size,
    every slot, place in places {
      if decision.obstructed(ways).has(slot) {
        identical(answers[place], :refused(:obstructed(decision.obstacles(ways, slot))))
      }
    }

  claim has_written(old outcomes, outcomes, answers, places, decision.obstructed(ways))

  obstructed = decision.obstructed(ways)
  for slot in obstructed.each(places.size) {
    invariant is_writing(old outcomes, outcomes, answers, places, obstructed, _rest)

    outcomes[places[slot]] = :refused(:obstructed(decision.obstacles(ways, slot)))
  }
}

// The slots that get no move, apart from those whose ways both pass an elevation limit.
inline fn Decision.obstructed(self, ways: Ways) -> Slots {
  claim every slot: Slot {
    is_out_of_reach = ways.clockwise.past_elevation_limit.has(slot)
      and ways.counterclockwise.past_elevation_limit.has(slot)
    result.has(slot) == (@chosen.neither.has(slot) and not is_out_of_reach)
  }

  @chosen.neither.without(
    ways.clockwise.past_elevation_limit.among(ways.counterclockwise.past_elevation_limit)
  )
}

inline fn Decision.obstacles(self, ways: Ways, slot: Slot) -> Obstacles {
  require slot < @right_sky.intrusions.size, slot < @left_sky.intrusions.size

  Obstacles {
    clockwise: obstacle_in(ways.clockwise, @right_sky, slot),
    counterclockwise: obstacle_in(ways.counterclockwise, @left_sky, slot),
  }
}

inline fn obstacle_in(side: Side, swept: Found, slot: Slot) -> Obstacle {
  require slot < swept.intrusions.size

  if side.open.has(slot) { return :forbidden_sky(swept.intrusions[slot]) }
  if side.past_elevation_limit.has(slot) { :elevation_limit } else { :cable_limit }
}
