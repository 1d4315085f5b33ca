// Reads the wall clock together with one that nobody can set.
import unix { Process }

// `uptime` counts the time that the machine has spent suspended, unlike `Clock.monotonic`.
pub data Reading { wall: Moment, uptime: Duration }

pub fn read() -> Reading {
  loop {
    before = uptime()
    wall = Clock.now()

    // If the process was held up between the two, they would seem to have moved apart.
    if uptime() - before < 10ms { return Reading { wall, uptime: before } }
  }
}

// Returns how far the wall clock was set between the two readings, if it was. Small steps can't be
// told from the error in a reading.
pub fn Reading.step_since(self, earlier: Reading) -> Duration? {
  step = (@wall - earlier.wall) - (@uptime - earlier.uptime)
  if step.abs() >= 50ms { step } else { none }
}

fn uptime() -> Duration { Process.read_clock(:since_boot) / 1000 * 1us }
