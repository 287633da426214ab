// Finds which of a side's ways are clear, for detours, which never ask where the others are
// blocked. Any one zone that a way enters rules it out, and in a crowded sky that's most ways.
//
// Ways to one place, from waypoint after waypoint, tend to enter the same zone. So each place has a
// suspect, which is the zone that last blocked a way to it, and that's tried first. The suspects
// only change the order of the work, and never the answer.

part of sweep

// Each pass takes every so many zones. Neighbors in the list are often neighbors in the sky, so a
// coarse pass finds a wide obstacle early, and its suspect lasts. These are primes so that they
// don't keep step with a zone's windings.
const coarse_steps: [Size; 3] = [1009, 101, 11]

const zones_at_once = 64

// With no more than this, a sweep is quicker.
const few_zones = 10

// The suspects are indexes in the sky, one for each slot that's in use.
pub fn clear_among(
  batch: Batch,
  sky: [Zone],
  elevation: [Profiles],
  side: Side,
  wanted: Slots,
  edit suspects: [Size],
) -> Slots {
  require elevation.size == side.azimuth.size, suspects.size <= elevation.size * lanes
  claim every slot in 0..suspects.size {
    result.has(slot)
      == (wanted.has(slot)
        and first_intrusion(batch, side.way(batch, elevation, slot), sky) is none)
  }

  if sky.size <= few_zones {
    sweep = Sweep(batch, sky, elevation, side)
    var found = sweep.begin()
    sweep.walk(wanted, edit found)
    return wanted.without(found.blocked)
  }

  sieve = Sieve { batch, sky, elevation, side }
  var clear = wanted, rows = List<Walks>()
  sieve.try_suspects(edit clear, edit suspects, edit rows)
  for step in coarse_steps {
    if step < sky.size { sieve.try_every(step, edit clear, edit suspects, edit rows) }
  }

  sieve.try_every(1, edit clear, edit suspects, edit rows)
  clear
}

type Sieve { batch: Batch, sky: [Zone], elevation: [Profiles], side: read Side }
  where elevation.size == side.azimuth.size

// A way, and the index of a zone that it may enter.
data Trial { slot: Slot, zone: Size }

fn Sieve.try_suspects(self, edit clear: Slots, edit suspects: [Size], edit rows: List<Walks>) {
  var trials = List<Trial>()
  trials.reserve(suspects.size)
  for slot in clear.each(suspects.size) {
    if suspects[slot] < @sky.size { trials.push(Trial { slot, zone: suspects[slot] }) }
  }

  @try_all(trials, edit clear, edit suspects, edit rows)
}

fn Sieve.try_every(
  self,
  step: Size,
  edit clear: Slots,
  edit suspects: [Size],
  edit rows: List<Walks>,
) {
  require step > 0

  if clear.is_empty() { return }

  zones = Extent(@batch, @elevation, @side, clear).zones_in(@sky, step)
  for some_zones in zones.chunks(zones_at_once) {
    @try_all(@trials_of(some_zones, clear, suspects.size), edit clear, edit suspects, edit rows)
    if clear.is_empty() { return }
  }
}

// A trial of each zone for each way that's near it.
fn Sieve.trials_of(self, zones: [Size], wanted: Slots, count: Size) -> List<Trial> {
  hazards = zones.map(zone => Hazard(@batch, @sky[zone]))
  near = find_near_among(@batch, hazards, @elevation, @side, wanted)
  var trials = List<Trial>()
  for at, zone in zones {
    if near[at].is_empty() { continue }
    for slot in near[at].among(wanted).each(count) { trials.push(Trial { slot, zone }) }
  }

  trials
}

fn Sieve.try_all(
  self,
  trials: [Trial],
  edit clear: Slots,
  edit suspects: [Size],
  edit rows: List<Walks>,
) {
  var waiting = List<Trial>()
  waiting.reserve(pairs_at_once)
  for is_circle in [false, true] {
    for trial in trials {
      if not clear.has(trial.slot) or (@sky[trial.zone].cone is not none) != is_circle { continue }
      waiting.push(trial)
      if waiting.size == pairs_at_once {
        @walk(waiting, is_circle, edit clear, edit suspects, edit rows)
        waiting.clear()
      }
    }

    if not waiting.is_empty() {
      @walk(waiting, is_circle, edit clear, edit suspects, edit rows)
    }

    waiting.clear()
  }
}

simd fn Sieve.walk(
  self,
  trials: [Trial],
  is_circle: Bool,
  edit clear: Slots,
  edit suspects: [Size],
  edit rows: List<Walks>,
) {
  batch = @batch
  count = trials.size.ceil_div(lanes)
  rows.grow_to(count, Walks {})
  var near: u64 = 0
  for at, trial in trials {
    (way, hazard) = (@side.way(batch, @elevation, trial.slot), Hazard(batch, @sky[trial.zone]))
    rows[at / lanes].set(at % lanes, Walk(way, hazard), F64(hazard.first_tick))
    if comes_near(batch, way, hazard) { near |= u64(1) << at }
  }

  for row in 0..count { rows[row].trim(batch, used: trials.size - row * lanes) }

  for at in each_bit(near & walk_rows(batch, rows[..count], is_circle).inside, trials.size) {
    clear.remove(trials[at].slot)
    suspects[trials[at].slot] = trials[at].zone
  }
}
