// Lemmas for why each profile that solve.stet and search.stet find is sound.

part of solve

spec fn is_sign(sign: F64) -> Bool { identical(sign, 1.0) or identical(sign, -1.0) }

proof fn mirroring_keeps_size(sign: F64, speed: F64) {
  require is_sign(sign), speed.abs() <= 1e9
  claim (sign * speed).abs() == speed.abs()
}

proof fn shape_is_sound(from: Departure, position: F64, speed: F64, shape: Shape) {
  require is_solvable(from, position, speed), is_sign(shape.sign)
  require shape.short_ramp >= 0.0, shape.long_ramp >= 0.0, shape.shortfall >= 0.0
  require shape.peak.abs() <= from.drive.max_speed
  claim shape.profile(from, position, speed).is_sound(from.drive)

  mirroring_keeps_size(shape.sign, shape.peak)
  prove 0.0 < from.drive.max_speed - shape.sign * speed <= 3e9
  prove shape.shortfall / (from.drive.max_speed - shape.sign * speed) >= 0.0
}

proof fn cruising_is_sound(from: Departure, position: F64, speed: F64) {
  require is_solvable(from, position, speed)

  spec shape = cruising_shape(from, position, speed)
  claim shape.shortfall <= 0.0 or shape.profile(from, position, speed).is_sound(from.drive)

  prove is_sign(shape.sign)
  mirroring_keeps_size(shape.sign, from.start_speed)
  mirroring_keeps_size(shape.sign, speed)
  prove 0.0 <= headroom(from, shape.sign, speed) <= 3e9
  prove 0.0 <= shape.short_ramp <= 1e17 and shape.closing.abs() <= 3e9
  boost = 2.0 * from.drive.gain(0.5 * shape.short_ramp).speed
  prove 0.0 <= boost <= 2e26
  prove 0.0 <= shape.long_ramp <= 1e33
  prove distance_of(shape.closing, boost, shape.short_ramp, shape.long_ramp).abs() <= 5e59
  prove (shape.sign * (position - from.start)).abs() <= 2e30
  if not (shape.shortfall <= 0.0) { shape_is_sound(from, position, speed, shape) }
}

proof fn search_is_sound(from: Departure, position: F64, speed: F64) {
  require is_solvable(from, position, speed)
  claim searched(from, Search(from, position, speed)).is_sound(from.drive)

  search_begins_in_range(from, position, speed)
  finish_is_sound(from, converged(from.drive, Search(from, position, speed)))
}

spec fn Search.is_in_range(self) -> Bool {
  is_sign(@sign) and 0.0 <= @short_ramp <= 1e17 and @closing.abs() <= 3e9
}

proof fn search_begins_in_range(from: Departure, position: F64, speed: F64) {
  require is_solvable(from, position, speed)

  spec search = Search(from, position, speed)
  claim search.is_in_range()

  prove (from.start_speed - speed).abs() <= 3e9
  braking = braking_distance(from.drive, from.start_speed - speed)
  prove braking.abs() <= 1e27 and (position - from.start).abs() <= 2e30
  prove first_guess(from.drive, (position - from.start - braking).abs()) >= 0.0
  prove is_sign(search.sign)
  mirroring_keeps_size(search.sign, from.start_speed)
  mirroring_keeps_size(search.sign, speed)
  prove 0.0 <= headroom(from, search.sign, speed) <= 3e9
  prove 0.0 <= search.longest <= 1e17
}

proof fn finish_is_sound(from: Departure, search: Search) {
  require is_solvable(from, search.position, search.speed), search.is_in_range()
  claim search.finish(from).is_sound(from.drive)

  ramps = ramps_for(from.drive, search.closing, search.short_ramp)
  prove 0.0 <= ramps.boost <= 2e26
  prove ramps.long_ramp >= 0.0
  faster = greater(search.sign * from.start_speed, search.sign * search.speed)
  mirroring_keeps_size(search.sign, from.start_speed)
  mirroring_keeps_size(search.sign, search.speed)
  prove faster.abs() <= from.drive.max_speed
  prove faster + ramps.boost >= faster
  shape_is_sound(from, search.position, search.speed, search.shape(from))
}
