test "a time on a tick takes that tick, and any later time takes the next" (count: u32) {
  rate = each(1000.0, 1024.0, 60.0, 0.3, 1e6, 1e-6)
  time = F64(count) / rate
  expect ticks_for(time, rate) == F64(count)
  expect ticks_for(time.nextafter(F64.infinity()), rate) == F64(count) + 1.0
  if count > 0 { expect ticks_for(time.nextafter(0.0), rate) == F64(count) }
}
