// Finds which of a side's ways are clear, for detours, which never ask where the others are
// blocked. Any one zone that a way enters rules it out, and in a crowded sky that's most ways.
//
// Ways to one place, from waypoint after waypoint, tend to enter the same zone. So each place has a
// suspect, which is the zone that last blocked a way to it, and that's tried first. The suspects
// only change the order of the work, and never the answer.

part of sweep

// Each pass takes every so many zones. Neighbors in the list are often neighbors in the sky, so a
// coarse pass finds a wide obstacle early, and its suspect lasts. These are primes so that they
// don't keep step with a zone's windings.
const coarse_steps: [Size; 3] = [1009, 101, 11]

const zones_at_once = 64

// With no more than this, a sweep is quicker.
const few_zones = 10

// The suspects are indexes in the sky, one for each slot that's in use.
pub fn clear_among(
  batch: Batch,
  sky: [Zone],
  side: Side,
  wanted: Slots,
  edit suspects: [Size],
) -> Slots {
  require suspects.size <= side.slots()
  claim every slot in 0..suspects.size {
    result.has(slot)
      == (wanted.has(slot) and first_intrusion(batch, side.way(batch, slot), sky) is none)
  }

  if sky.size <= few_zones {
    sweep = Sweep(batch, sky, side)
    var found = sweep.begin()
    sweep.walk(wanted, edit found)
    return wanted.without(found.blocked)
  }

  sieve = Sieve { batch, sky, side }
  var clear = wanted, rows = List<Walks>()
  sieve.try_suspects(edit clear, edit suspects, edit rows)
  for step in coarse_steps {
    invariant sieve.has_sifted(wanted, clear)

    if step < sky.size { sieve.try_every(step, edit clear, edit suspects, edit rows) }
  }

  sieve.try_every(1, edit clear, edit suspects, edit rows)
  clear
}

type Sieve { batch: Batch, sky: [Zone], side: read Side }

// A way, and the index of a zone that it may enter.
data Trial { slot: Slot, zone: Size }

inline fn Sieve.is_valid(self, trial: Trial, count: Size) -> Bool {
  trial.slot < count and trial.zone < @sky.size
}

fn Sieve.try_suspects(self, edit clear: Slots, edit suspects: [Size], edit rows: List<Walks>) {
  require suspects.size <= @side.slots()
  claim @has_sifted(old clear, clear)

  var trials = List<Trial>()
  trials.reserve(suspects.size)
  for slot in clear.each(suspects.size) {
    if suspects[slot] < @sky.size { trials.push(Trial { slot, zone: suspects[slot] }) }
  }

  @try_all(trials, edit clear, edit suspects, edit rows)
}

fn Sieve.try_every(
  self,
  step: Size,
  edit clear: Slots,
  edit suspects: [Size],
  edit rows: List<Walks>,
) {
  require step > 0, suspects.size <= @side.slots()
  claim @has_sifted(old clear, clear)
  claim every slot in 0..suspects.size { not (step == 1 and clear.has(slot) and @is_blocked(slot)) }

  if clear.is_empty() { return }

  zones = Extent(@batch, @side, clear).zones_in(@sky, step)
  for part in 0..zones.size.ceil_div(zones_at_once) {
    invariant @has_sifted(old clear, clear)
    invariant every slot in 0..suspects.size {
      every at, zone in zones {
        at >= part * zones_at_once or @is_met(clear, Trial { slot, zone })
      }
    }

    first = part * zones_at_once
    trials = @trials_of(zones[first..min(first + zones_at_once, zones.size)], clear, suspects.size)
    @try_all(trials, edit clear, edit suspects, edit rows)
    if clear.is_empty() { return }
  }
}

// A trial of each zone for each way that's near it.
fn Sieve.trials_of(self, zones: [Size], wanted: Slots, count: Size) -> List<Trial> {
  require zones.all(zone => zone < @sky.size), count <= @side.slots()
  claim result.all(trial => @is_valid(trial, count))
  claim every slot in 0..count {
    every zone in zones {
      result.has(Trial { slot, zone }) or @is_met(wanted, Trial { slot, zone })
    }
  }

  hazards = zones.map(zone => Hazard(@batch, @sky[zone]))
  near = find_near_among(@batch, hazards, @side, wanted)
  var trials = List<Trial>()
  for at, zone in zones {
    invariant every slot in 0..count {
      every done in 0..at {
        not (wanted.has(slot) and near[done].has(slot))
          or trials.has(Trial { slot, zone: zones[done] })
      }
    }

    if near[at].is_empty() { continue }
    spec before = trials
    for slot in near[at].among(wanted).each(count) {
      invariant trials.all(trial => @is_valid(trial, count))
      invariant every trial in before { trials.has(trial) }
      invariant every other in 0..count {
        not (wanted.has(other) and near[at].has(other))
          or _rest.has(other)
          or trials.has(Trial { slot: other, zone })
      }

      trials.push(Trial { slot, zone })
    }
  }

  trials
}

fn Sieve.try_all(
  self,
  trials: [Trial],
  edit clear: Slots,
  edit suspects: [Size],
  edit rows: List<Walks>,
) {
  require suspects.size <= @side.slots(), trials.all(trial => @is_valid(trial, suspects.size))
  claim @has_sifted(old clear, clear)
  claim every trial in trials { @is_met(clear, trial) }

  @try_kind(trials, false, edit clear, edit suspects, edit rows)
  @try_kind(trials, true, edit clear, edit suspects, edit rows)
}

// Circles and rectangles are walked apart. A way that's been ruled out meanwhile is passed over.
fn Sieve.try_kind(
  self,
  trials: [Trial],
  is_circle: Bool,
  edit clear: Slots,
  edit suspects: [Size],
  edit rows: List<Walks>,
) {
  require suspects.size <= @side.slots(), trials.all(trial => @is_valid(trial, suspects.size))
  claim @has_sifted(old clear, clear)
  claim every trial in trials { @is_circle(trial) != is_circle or @is_met(clear, trial) }

  var waiting = List<Trial>()
  waiting.reserve(pairs_at_once)
  for at, trial in trials {
    invariant every done in 0..at {
      @is_circle(trials[done]) != is_circle
        or @is_met(clear, trials[done])
        or waiting.has(trials[done])
    }

    if not clear.has(trial.slot) or @is_circle(trial) != is_circle { continue }
    waiting.push(trial)
    if waiting.size == pairs_at_once {
      @walk(waiting, is_circle, edit clear, edit suspects, edit rows)
      waiting.clear()
    }
  }

  if not waiting.is_empty() {
    @walk(waiting, is_circle, edit clear, edit suspects, edit rows)
  }
}

inline fn Sieve.is_circle(self, trial: Trial) -> Bool {
  require trial.zone < @sky.size

  @sky[trial.zone].cone is not none
}

simd fn Sieve.walk(
  self,
  trials: [Trial],
  is_circle: Bool,
  edit clear: Slots,
  edit suspects: [Size],
  edit rows: List<Walks>,
) {
  require trials.size <= pairs_at_once, suspects.size <= @side.slots()
  require trials.all(trial => @is_valid(trial, suspects.size))
  proved require every trial in trials { @is_circle(trial) == is_circle }
  claim @has_sifted(old clear, clear)
  claim every trial in trials { @is_met(clear, trial) }

  count = trials.size.ceil_div(lanes)
  rows.grow_to(count, Walks {})
  near = @load(trials, edit rows[..count])
  entered = near & walk_rows(@batch, rows[..count], is_circle).inside
  prove every at, trial in trials { has_bit(entered, at) == @enters(trial.slot, trial.zone) }

  for at in each_bit(entered, trials.size) {
    invariant every other in 0..64 {
      if _rest.has(other) { other < trials.size and has_bit(entered, other) }
    }

    invariant every other, trial in trials { _rest.has(other) or @is_met(clear, trial) }

    clear.remove(trials[at].slot)
    suspects[trials[at].slot] = trials[at].zone
  }
}

// Gives a lane to each trial, and returns a bit for each whose way is near its zone.
inline fn Sieve.load(self, trials: [Trial], edit rows: [Walks]) -> u64 {
  require trials.size <= pairs_at_once, trials.size <= rows.size * lanes
  require trials.all(trial => @is_valid(trial, @side.slots()))
  claim every at, trial in trials { @is_loaded(rows[at / lanes], at % lanes, trial, true) }
  claim every at, trial in trials { has_bit(result, at) == @is_near(trial) }

  batch = @batch
  var near: u64 = 0
  for at, trial in trials {
    invariant every done in 0..at {
      @is_loaded(rows[done / lanes], done % lanes, trials[done], false)
    }

    invariant every done in 0..64 {
      has_bit(near, done) == (done < at and @is_near(trials[done]))
    }

    (way, hazard) = (@side.way(batch, trial.slot), Hazard(batch, @sky[trial.zone]))
    rows[at / lanes].set(at % lanes, Walk(way, hazard), F64(hazard.first_tick))
    if comes_near(batch, way, hazard) { near |= u64(1) << at }
  }

  for row in 0..rows.size {
    invariant every at, trial in trials {
      @is_loaded(rows[at / lanes], at % lanes, trial, at / lanes < row)
    }

    rows[row].trim(batch, used: trials.size - row * lanes)
  }

  near
}
