// Finds which of a side's ways are clear, for detours, which never ask where the others are
// blocked. Any one zone that a way enters rules it out, and in a crowded sky that's most ways.
//
// Ways to one place, from waypoint after waypoint, tend to enter the same zone. So each place has a
// suspect, which is the zone that last blocked a way to it, and that's tried first. The suspects
// only change the order of the work, and never the answer.

part of sweep

// Each pass takes every so many zones. Neighbors in the list are often neighbors in the sky, so a
// coarse pass finds a wide obstacle early, and its suspect lasts. These are primes so that they
// don't keep step with a zone's windings.
const coarse_steps: [Size; 3] = [1009, 101, 11]

const zones_at_once = 64

// With no more than this, a sweep is quicker.
const few_zones = 10

// `places` says where the way in each slot leads, and each place's suspect is an index in the sky.
pub fn clear_among(
  batch: Batch,
  sky: [Zone],
  side: Side,
  wanted: Slots,
  places: [Size],
  edit suspects: [Size],
) -> Slots {
  require places.size <= side.slots(), places.all(place => place < suspects.size)
  claim every slot in 0..places.size {
    result.has(slot)
      == (wanted.has(slot) and first_intrusion(batch, side.way(batch, slot), sky) is none)
  }

  if sky.size <= few_zones {
    sweep = Sweep(batch, sky, side)
    var found = sweep.begin()
    sweep.walk(wanted, edit found)
    return wanted.without(found.blocked)
  }

  var sieve = Sieve { batch, sky, side, clear: wanted }
  sieve.culprits.reserve(places.size)
  spec first = sieve
  sieve.try_suspects(places, suspects)
  for step in coarse_steps {
    invariant sieve.is_sifted_from(first)

    if step < sky.size { sieve.try_every(step) }
  }

  sieve.try_every(1)
  for culprit in sieve.culprits {
    if culprit.slot < places.size { suspects[places[culprit.slot]] = culprit.zone }
  }

  sieve.clear
}

// The ways that haven't been ruled out yet, and a culprit for each that has.
type Sieve {
  batch: Batch,
  sky: [Zone],
  side: read Side,
  clear: Slots,
  culprits: List<Culprit> = [],
}

// A way's slot, and the index in the sky of a zone that it enters.
data Culprit { slot: Slot, zone: Size }

// Holds each way to its own suspect. Many have the same one, and share its hazard.
fn Sieve.try_suspects(edit self, places: [Size], suspects: [Size]) {
  require places.size <= @side.slots(), places.all(place => place < suspects.size)
  claim @is_sifted_from(old self)

  (batch, sky, side) = (@batch, @sky, @side)
  var zones = List<Size>(), hazards = List<Hazard>(), pairs = List<Pair>()
  zones.reserve(places.size)
  hazards.reserve(places.size)
  pairs.reserve(places.size)

  // By a zone's low bits, the last hazard that was made, which may be for another zone.
  var latest = [Size(0); 64]
  for slot in @clear.each(places.size) {
    // The invariants below imply this, but without it a user's copy keeps `queue.add`'s guard, and
    // their first `stet add` takes a minute (test/added.sh). The order of its halves matters.
    invariant zones.size == hazards.size
      and pairs.all(pair => pair.slot < side.slots() and pair.hazard < hazards.size)

    invariant @is_own(Pairing { batch, side, hazards }, zones)
    invariant every pair in pairs { Pairing { batch, side, hazards }.is_near(pair) }

    zone = suspects[places[slot]]
    if zone >= sky.size { continue }
    edit hazard = latest[zone % latest.size]
    if zones.get(hazard) != zone {
      hazard = zones.size
      zones.push(zone)
      hazards.push(Hazard(batch, sky[zone]))
    }

    pair = Pair { slot, hazard }
    if comes_near(batch, side.way(batch, slot), hazards[pair.hazard]) { pairs.push(pair) }
  }

  var queue = Queue(batch, side, hazards)
  for pair in pairs { queue.add(pair) }

  queue.walk_until(0)
  @rule_out(queue.entries, zones)
}

// Holds the ways to every `step`th zone.
fn Sieve.try_every(edit self, step: Size) {
  require step > 0
  claim @is_sifted_from(old self)
  claim every slot: Slot {
    not (step == 1 and @clear.has(slot) and is_blocked(@batch, @sky, @side, slot))
  }

  if @clear.is_empty() { return }

  zones = Extent(@batch, @side, @clear).zones_in(@sky, step)
  for part in 0..zones.size.ceil_div(zones_at_once) {
    invariant @is_sifted_from(old self)
    invariant every slot: Slot {
      every at, zone in zones { at >= part * zones_at_once or @is_met(slot, zone) }
    }

    first = part * zones_at_once
    @try_zones(zones[first..min(first + zones_at_once, zones.size)])
    if @clear.is_empty() { return }
  }
}

// Holds each way to the zones that it's near, until one rules it out.
fn Sieve.try_zones(edit self, zones: [Size]) {
  require zones.all(zone => zone < @sky.size)
  claim @is_sifted_from(old self)
  claim every slot: Slot {
    every zone in zones { @is_met(slot, zone) }
  }

  (batch, sky, side) = (@batch, @sky, @side)
  hazards = zones.map(zone => Hazard(batch, sky[zone]))
  near = find_near(batch, hazards, side, @clear)
  var queue = Queue(batch, side, hazards)
  for at in 0..zones.size {
    invariant @is_sifted_from(old self) and @is_own(queue.pairing, zones)
    invariant every slot: Slot {
      every done in 0..at {
        @is_met(slot, zones[done]) or queue.has(Pair { slot, hazard: done })
      }
    }

    if near[at].is_empty() { continue }
    for slot in near[at].among(@clear).each(side.slots()) {
      invariant every other: Slot {
        if other < side.slots() and @clear.has(other) and near[at].has(other) {
          _rest.has(other) or queue.has(Pair { slot: other, hazard: at })
        } else {
          not _rest.has(other)
        }
      }

      queue.add(Pair { slot, hazard: at })
    }

    queue.walk_until(pairs_at_once - 1)
    @rule_out(queue.entries, zones)
  }

  queue.walk_until(0)
  @rule_out(queue.entries, zones)
}

// The entries' hazards were made from these zones.
inline fn Sieve.rule_out(edit self, entries: [Entry], zones: [Size]) {
  require entries.all(entry => entry.pair.hazard < zones.size)
  proved require every entry in entries {
    enters(@batch, @sky, @side, entry.pair.slot, zones[entry.pair.hazard])
  }

  claim @is_sifted_from(old self)
  claim every entry in entries { not @clear.has(entry.pair.slot) }

  for entry in entries {
    @clear.remove(entry.pair.slot)
    @culprits.push(Culprit { slot: entry.pair.slot, zone: zones[entry.pair.hazard] })
  }
}
