// Reads the wall clock together with two that nobody can set.
import unix { Process }

// A reading's clocks are read less than this far apart.
const max_error = 10ms

// `uptime` counts the time that the machine has spent suspended, and `awake` doesn't.
pub data Reading { wall: Moment, uptime: Duration, awake: MonotonicTime }

pub fn read() -> Reading {
  loop {
    before = uptime()
    wall = Clock.now()
    awake = Clock.monotonic()

    // If the process was held up between them, they would seem to have moved apart.
    if uptime() - before < max_error { return Reading { wall, uptime: before, awake } }
  }
}

// Returns how far the wall clock was set between the two readings, if it was. Small steps can't be
// told from the error in a reading.
pub fn Reading.step_since(self, earlier: Reading) -> Duration? {
  step = (@wall - earlier.wall) - (@uptime - earlier.uptime)
  if step.abs() >= 50ms { step } else { none }
}

// Returns true if the machine was suspended for a second or more, in all, between the two readings.
pub fn Reading.has_slept_since(self, earlier: Reading) -> Bool {
  (@uptime - earlier.uptime) - (@awake - earlier.awake) > 1s - max_error
}

fn uptime() -> Duration { Process.read_clock(:since_boot) / 1000 * 1us }
