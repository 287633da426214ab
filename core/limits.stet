// Rounds a row of ways up to whole ticks, adds their settling, and holds them and their stops to
// the limits on position.

part of ways

// How long a way takes, and which limits it passes. It's under or over the cable limits.
data Verdict { ticks: F64, is_under: Bool, is_over: Bool, is_past_elevation_limit: Bool }

// The cable limit that a way is turning away from is behind it, and the other is ahead.
spec fn Verdict.is_behind(self, turn: Turn) -> Bool {
  if turn is :clockwise { @is_under } else { @is_over }
}

spec fn Verdict.is_ahead(self, turn: Turn) -> Bool {
  if turn is :clockwise { @is_over } else { @is_under }
}

// `ticks` is the first whole tick whose time isn't before `seconds`.
pub spec fn is_rounded_up(ticks: F64, seconds: F64, ticks_per_second: F64) -> Bool {
  ticks.to_int(0, max_ticks) is some(whole)
    and F64(whole) == ticks
    and F64(whole - 1) / ticks_per_second < seconds <= F64(whole) / ticks_per_second
}

// `ticks` is the batch's settling ticks past the first whole tick whose time isn't before
// `seconds`.
pub spec fn is_settled_after(batch: Batch, ticks: F64, seconds: F64) -> Bool {
  whole = ticks.to_int(0, max_ticks) else return false
  (met, rate) = (whole - batch.settling_ticks, batch.ticks_per_second)
  F64(whole) == ticks and met >= 0 and F64(met - 1) / rate < seconds <= F64(met) / rate
}

// The proof covers ways of up to 9e7 seconds, which is nearly three years.
pub spec fn is_timed(batch: Batch, azimuth: Profile, elevation: Profile, ticks: F64) -> Bool {
  seconds = duration(azimuth, elevation)
  not (1e-6 <= batch.ticks_per_second <= 1e6 and seconds >= 0.0)
    or ticks / batch.ticks_per_second > 9e7
    or is_settled_after(batch, ticks, seconds)
}

// The axis isn't past a limit at the last tick, or once it has stopped. The proof covers targets
// that drift by up to a million degrees during the move.
pub spec fn ends_inside(batch: Batch, from: Departure, profile: Profile, ticks: F64) -> Bool {
  opaque

  seconds = ticks / batch.ticks_per_second
  (end, rest) = (profile.target_at(seconds), profile.rest(from.drive, seconds))
  is_covered = batch.is_usable()
    and from.is_usable()
    and profile.is_sound(from.drive)
    and ticks >= 0.0
    and profile.meeting_time() <= seconds <= 9e7
    and profile.target_speed.abs() <= from.drive.max_speed
    and profile.target_speed.abs() * seconds <= 1e6
    and profile.target.abs() <= 1e30
  not is_covered or (from.low <= end <= from.high and from.low <= rest <= from.high)
}

spec fn Verdict.is_safe_at_end(self, batch: Batch, azimuth: Profile, elevation: Profile) -> Bool {
  (@is_under or @is_over or ends_inside(batch, batch.azimuth, azimuth, @ticks))
    and (@is_past_elevation_limit or ends_inside(batch, batch.elevation, elevation, @ticks))
}

// The verdict that one way gets, whatever is in the other lanes.
spec fn verdict_on(batch: Batch, azimuth: Profile, elevation: Profile) -> Verdict {
  opaque

  claim is_timed(batch, azimuth, elevation, result.ticks) by {
    if has_time(batch, azimuth, elevation) and not is_close_call(batch, azimuth, elevation) {
      seconds = duration(azimuth, elevation)
      ceiling_is_rounded_up(seconds, batch.ticks_per_second)
      settling_is_exact(batch, (seconds * batch.ticks_per_second).ceil(), seconds)
    }
  }

  claim result.is_safe_at_end(batch, azimuth, elevation) by {
    if not is_close_call(batch, azimuth, elevation) {
      rough_verdict_ends_inside(batch, azimuth, elevation)
    }
  }

  if is_close_call(batch, azimuth, elevation) {
    exact_verdict(batch, azimuth, elevation)
  } else {
    rough_verdict(batch, azimuth, elevation)
  }
}

// This looks at everywhere that the axes go, until they're at rest.
spec fn exact_verdict(batch: Batch, azimuth: Profile, elevation: Profile) -> Verdict {
  opaque

  claim is_timed(batch, azimuth, elevation, result.ticks) by {
    if has_time(batch, azimuth, elevation) {
      seconds = duration(azimuth, elevation)
      settling_is_exact(batch, ticks_for(seconds, batch.ticks_per_second), seconds)
    }
  }

  claim result.is_safe_at_end(batch, azimuth, elevation) by {
    span_ends_inside(batch, batch.azimuth, azimuth, result.ticks)
    span_ends_inside(batch, batch.elevation, elevation, result.ticks)
  }

  ticks = batch.settled(ticks_for(duration(azimuth, elevation), batch.ticks_per_second))
  wound = azimuth.span(batch.azimuth.drive, ticks / batch.ticks_per_second)
  tilted = elevation.span(batch.elevation.drive, ticks / batch.ticks_per_second)
  Verdict {
    ticks,
    is_under: wound.lowest < batch.azimuth.low,
    is_over: wound.highest > batch.azimuth.high,
    is_past_elevation_limit: tilted.lowest < batch.elevation.low
      or tilted.highest > batch.elevation.high,
  }
}

// This only looks at where they meet the target.
spec fn rough_verdict(batch: Batch, azimuth: Profile, elevation: Profile) -> Verdict {
  Verdict {
    ticks: batch.settled((duration(azimuth, elevation) * batch.ticks_per_second).ceil()),
    is_under: azimuth.meeting() < batch.azimuth.low,
    is_over: azimuth.meeting() > batch.azimuth.high,
    is_past_elevation_limit: elevation.meeting() < batch.elevation.low
      or elevation.meeting() > batch.elevation.high,
  }
}

// A verdict for each lane, stored by field.
pub data Checked { ticks: Row, under: u8, over: u8, past_elevation_limit: u8 }

spec fn Checked.get(self, k: Lane) -> Verdict {
  Verdict {
    ticks: @ticks[k],
    is_under: has_bit(@under, k),
    is_over: has_bit(@over, k),
    is_past_elevation_limit: has_bit(@past_elevation_limit, k),
  }
}

inline fn Checked.open(self) -> u8 { ~(@under | @over | @past_elevation_limit) }

inline fn Checked.behind(self, turn: Turn) -> u8 {
  if turn is :clockwise { @under } else { @over }
}

inline fn Checked.ahead(self, turn: Turn) -> u8 {
  if turn is :clockwise { @over } else { @under }
}

// Takes the `chosen` lanes from another row.
inline fn Checked.replaced(self, chosen: u8, other: Checked) -> Checked {
  claim every k in 0..lanes {
    identical(result.get(k), if has_bit(chosen, k) { other.get(k) } else { @get(k) })
  }

  Checked {
    ticks: row_of(k => if (chosen >> k) & 1 == 1 { other.ticks[k] } else { @ticks[k] }),
    under: (@under & ~chosen) | (other.under & chosen),
    over: (@over & ~chosen) | (other.over & chosen),
    past_elevation_limit: (@past_elevation_limit & ~chosen) | (other.past_elevation_limit & chosen),
  }
}

inline fn duration(azimuth: Profile, elevation: Profile) -> F64 {
  greater(azimuth.meeting_time(), elevation.meeting_time())
}

// The last tick of a way that has met its target at this one.
inline fn Batch.settled(self, meeting_tick: F64) -> F64 { meeting_tick + F64(@settling_ticks) }

// Rough bounds decide nearly every row, without the divisions and square roots of the exact check.
// Only a lane that needs the exact check takes its answer, so no lane affects another.
inline fn check(batch: Batch, azimuth: Profiles, elevation: Profiles) -> Checked {
  claim every k in 0..lanes {
    identical(
      result.get(k),
      verdict_on(batch, azimuth.get(batch.azimuth, k), elevation.get(batch.elevation, k)),
    )
  }

  rough = check_roughly(batch, azimuth, elevation)
  close = lanes_where(
    k => is_close_call(batch, azimuth.get(batch.azimuth, k), elevation.get(batch.elevation, k))
  )
  if close == 0 {
    rough
  } else {
    rough.replaced(close, check_exactly(batch, azimuth, elevation))
  }
}

// Whether the way meets its target so near a tick, or comes so near a limit, that it needs the
// exact check.
inline fn is_close_call(batch: Batch, azimuth: Profile, elevation: Profile) -> Bool {
  length = duration(azimuth, elevation) * batch.ticks_per_second
  end_time = batch.settled(length.ceil()) * batch.tick_time
  is_near_tick(length)
    | is_near_limit(batch.azimuth, azimuth, end_time)
    | is_near_limit(batch.elevation, elevation, end_time)
}

// If this is false, rounding can't have taken a length in ticks across a whole number.
inline fn is_near_tick(length: F64) -> Bool {
  (length.ceil() <= length) | (length - (length.ceil() - 1.0) <= 1e-15 * (length + 1.0))
}

// If this is false, the axis passes just the limit that its meeting is past, if any.
inline fn is_near_limit(from: Departure, profile: Profile, end_time: F64) -> Bool {
  at_meeting = lesser((profile.meeting() - from.low).abs(), (profile.meeting() - from.high).abs())
  (lesser(from.start - from.low, from.high - from.start) <= profile.stray_at_start())
    | (at_meeting <= profile.stray_at_meeting(from, end_time))
}

inline fn check_roughly(batch: Batch, azimuth: Profiles, elevation: Profiles) -> Checked {
  claim every k in 0..lanes {
    identical(
      result.get(k),
      rough_verdict(batch, azimuth.get(batch.azimuth, k), elevation.get(batch.elevation, k)),
    )
  }

  seconds = row_of(k => duration(azimuth.get(batch.azimuth, k), elevation.get(batch.elevation, k)))
  wind = row_of(k => azimuth.get(batch.azimuth, k).meeting())
  tilt = row_of(k => elevation.get(batch.elevation, k).meeting())
  Checked {
    ticks: row_of(k => batch.settled((seconds[k] * batch.ticks_per_second).ceil())),
    under: lanes_where(k => wind[k] < batch.azimuth.low),
    over: lanes_where(k => wind[k] > batch.azimuth.high),
    past_elevation_limit: lanes_where(
      k => (tilt[k] < batch.elevation.low) | (tilt[k] > batch.elevation.high)
    ),
  }
}

simd fn check_exactly(batch: Batch, azimuth: Profiles, elevation: Profiles) -> Checked {
  claim every k in 0..lanes {
    identical(
      result.get(k),
      exact_verdict(batch, azimuth.get(batch.azimuth, k), elevation.get(batch.elevation, k)),
    )
  }

  ticks = row_of(k => {
    seconds = duration(azimuth.get(batch.azimuth, k), elevation.get(batch.elevation, k))
    batch.settled(ticks_for(seconds, batch.ticks_per_second))
  })

  end_time = row_of(k => ticks[k] / batch.ticks_per_second)
  (under, over) = passed_limits(batch.azimuth, azimuth, end_time)
  (too_low, too_high) = passed_limits(batch.elevation, elevation, end_time)
  Checked { ticks, under, over, past_elevation_limit: too_low | too_high }
}

// The lanes that pass an axis's low limit, and those that pass its high one.
inline fn passed_limits(from: Departure, profiles: Profiles, end_time: Row) -> (u8, u8) {
  claim every k in 0..lanes {
    span = profiles.get(from, k).span(from.drive, end_time[k])
    has_bit(result.0, k) == (span.lowest < from.low)
      and has_bit(result.1, k) == (span.highest > from.high)
  }

  var lowest = [0.0; lanes], highest = [0.0; lanes]
  for k in 0..lanes {
    span = profiles.get(from, k).span(from.drive, end_time[k])
    (lowest[k], highest[k]) = (span.lowest, span.highest)
  }

  (lanes_where(k => lowest[k] < from.low), lanes_where(k => highest[k] > from.high))
}

// The first tick whose time isn't before `seconds`. Multiplying and rounding up could be off by one
// either way, since the product is itself rounded.
pub inline fn ticks_for(seconds: F64, ticks_per_second: F64) -> F64 {
  claim if 1e-6 <= ticks_per_second <= 1e6 and 0.0 <= seconds <= 1e8 {
    is_rounded_up(result, seconds, ticks_per_second)
  } by {
    nearest_is_within_a_tick(seconds, ticks_per_second)
  }

  claim if 1e-6 <= ticks_per_second <= 1e6 and seconds > 1e8 { result / ticks_per_second > 9e7 }

  nearest = (seconds * ticks_per_second + 0.5).floor()
  if nearest / ticks_per_second < seconds { nearest + 1.0 } else { nearest }
}
