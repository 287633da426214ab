// How long a move follows its target after meeting it, while the mount stops shaking.

import ./mount { Mount, Tick, to_tick }
import ./ways { is_rounded_up, ticks_for }

const max_settling_time = 600.0

pub data BadSettlingTime {}

BadSettlingTime is Shown {
  fn text(self) -> Text { "the settling time must be from 0 to 600 seconds" }
}

pub fn settling_ticks_of(mount: Mount, seconds: F64) -> Tick fails BadSettlingTime {
  proved require mount.is_usable()
  claim succeeds == (0.0 <= seconds <= 600.0)
  claim if succeeds { is_rounded_up(F64(result), seconds, mount.ticks_per_second) }

  if not (0.0 <= seconds <= max_settling_time) { fail BadSettlingTime {} }
  to_tick(ticks_for(seconds, mount.ticks_per_second))
}
