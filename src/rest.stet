// A bird's rest hours, and whether a stretch of time stays clear of them.
import json { Json }
import time
import zone { Zone }

const micros_per_day = 86_400_000_000

// A daily period on the lab's clocks. It includes `from` but not `until`, and runs past midnight
// if `until` is the earlier one.
pub data Rest is Json { from: time.TimeOfDay, until: time.TimeOfDay }

// `clock` is what the lab's clocks show, in microseconds since any midnight.
pub spec fn Rest.covers(self, clock: Int) -> Bool {
  from = @from.ms_since_midnight() * 1000
  until = @until.ms_since_midnight() * 1000
  of_day = clock.floor_mod(micros_per_day)
  if from < until { from <= of_day < until } else { from <= of_day or of_day < until }
}

pub spec fn Rest.covers_moment(self, lab_zone: Zone, moment: Moment) -> Bool {
  @covers(moment.micros() + lab_zone.offset_at(moment).seconds * 1_000_000)
}

// Returns true if any moment from `start` to `end`, including both, is in this period.
pub fn Rest.overlaps(self, lab_zone: Zone, start: Moment, end: Moment) -> Bool {
  claim if not result {
    every moment: Moment {
      if start <= moment <= end { not @covers_moment(lab_zone, moment) }
    }
  }

  claim if result {
    any moment: Moment { start <= moment <= end and @covers_moment(lab_zone, moment) }
  }

  // Each pass checks a stretch in which the clocks don't change, as they do for summer time.
  var first = start
  while first <= end {
    // The stretches before `first` are clear of this period.
    invariant every moment: Moment {
      if start <= moment < first and moment <= end { not @covers_moment(lab_zone, moment) }
    }

    offset = lab_zone.offset_at(first).seconds * 1_000_000
    change = lab_zone.next_change(first)
    last = if change is some(next) and next <= end { next.micros() - 1 } else { end.micros() }
    if @overlaps_on_clock(first.micros() + offset, last + offset) {
      spec resting_at = first + @micros_until(first.micros() + offset) * 1us
      prove first <= resting_at and resting_at.micros() <= last
      prove lab_zone.offset_at(resting_at) == lab_zone.offset_at(first)
      prove @covers_moment(lab_zone, resting_at)
      return true
    }

    first = change else return false
  }

  false
}

// How long after `clock` the bird is first at rest.
spec fn Rest.micros_until(self, clock: Int) -> Int {
  claim 0 <= result < micros_per_day and @covers(clock + result)

  if @covers(clock) {
    0
  } else {
    (@from.ms_since_midnight() * 1000 - clock).floor_mod(micros_per_day)
  }
}

fn Rest.overlaps_on_clock(self, first: Int, last: Int) -> Bool {
  claim if not result {
    every clock in first..=last { not @covers(clock) }
  }

  claim if result and first <= last { first + @micros_until(first) <= last }

  from = @from.ms_since_midnight() * 1000
  until = @until.ms_since_midnight() * 1000
  of_day = first.floor_mod(micros_per_day)
  is_resting = if from < until { from <= of_day < until } else { from <= of_day or of_day < until }
  time_until_rest = (from - of_day).floor_mod(micros_per_day)
  is_resting or time_until_rest <= last - first
}
