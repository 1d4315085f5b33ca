import tzdata

fn at(text: Str) -> Moment { time.parse(text) else panic("that's a time") }

fn between(from: Str, until: Str) -> Rest {
  Rest {
    from: time.TimeOfDay.parse(from) else panic("that's a time of day"),
    until: time.TimeOfDay.parse(until) else panic("that's a time of day"),
  }
}

fn berlin() -> Zone { tzdata.load("Europe/Berlin") else panic("that's a zone") }

test "a night's rest begins at its first moment, and is over at its last" {
  night = between("20:00", "07:00")
  utc = Zone.new_utc()
  dusk = at("2027-03-01T20:00:00Z")
  expect not night.overlaps(utc, dusk - 5s, dusk - 1us)
  expect night.overlaps(utc, dusk - 5s, dusk)
  expect night.overlaps(utc, dusk + 11h - 1us, dusk + 11h + 5s)
  expect not night.overlaps(utc, dusk + 11h, dusk + 11h + 5s)
}

test "a short rest in the middle of a long song is noticed" {
  noon = at("2027-03-01T12:00:00Z")
  expect between("12:01", "12:02").overlaps(Zone.new_utc(), noon, noon + 5m)
}

test "a song can't run into a rest whose start the clocks skip" {
  spring = at("2027-03-28T01:00:00Z")  // Berlin's clocks go from 02:00 to 03:00.
  expect between("02:30", "06:00").overlaps(berlin(), spring - 2s, spring + 2s)
  expect not between("02:30", "06:00").overlaps(berlin(), spring - 2s, spring - 1s)
}

type Hour = Int where 0 <= it <= 23

test "agrees with reading the clock every quarter of an hour" (
  from: Hour,
  until: Hour,
  begins: u8,
  quarters: u8,
) {
  period = between("{from.zero_pad(2)}:00", "{until.zero_pad(2)}:00")
  lab_zone = berlin()
  start = at(each("2027-03-27T00:00:00Z", "2027-10-30T00:00:00Z")) + 15m * Int(begins)
  var is_touched = false
  for quarter in 0..=Int(quarters) {
    var hour = from
    shown = lab_zone.to_local(start + 15m * quarter).time.hour
    loop {
      if hour == shown { is_touched = true }
      hour = (hour + 1) % 24
      if hour == until { break }
    }
  }

  expect period.overlaps(lab_zone, start, start + 15m * Int(quarters)) == is_touched
}
