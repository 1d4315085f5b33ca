import time
import tzdata
import ./events { Outcome }
import ./samples { lab_with, moment, noon }

fn fresh(pair: Pair = samples.pair()) -> Scheduler { Scheduler.new(lab_with(pair), Ledger.new()) }

// Blue pecks, and its player runs for `length`. Returns the song.
fn Scheduler.lead(
  edit self,
  at: Moment,
  outcome: Outcome = :played,
  length: Duration = 2s,
) -> Text {
  permit = @peck("blue", at)
  @finish(Ending { bird: "blue", outcome, began: at, length })
  permit.song
}

test "pecks earn the songs in turn, until the day's allowance is used" {
  var scheduler = fresh()
  expect [0m, 1m, 2m].map(later => scheduler.lead(noon() + later)) == ["a.wav", "b.wav", "a.wav"]
  expect scheduler.lead(noon() + 3m) fails :allowance_used
  expect scheduler.lead(noon() + 24h) == "a.wav"

  // Setting the clock back doesn't renew a day.
  expect scheduler.lead(noon() + 4m) fails :allowance_used
}

test "a day ends at the lab's midnight" {
  var pair = samples.pair()
  pair.leader.rest = []
  pair.leader.daily_allowance = 1
  time_zone = tzdata.load("Asia/Tokyo") else panic("that's a zone")
  var scheduler = Scheduler.new(Lab { time_zone, pairs: [pair] }, Ledger.new())
  midnight = moment("2027-03-01T15:00:00Z")
  _ = scheduler.lead(midnight - 20h)
  expect scheduler.lead(midnight - 1us) fails :allowance_used
  _ = scheduler.lead(midnight)
}

test "a peck earns nothing during a song or the pause after it" {
  var scheduler = fresh()
  _ = scheduler.peck("blue", noon())
  expect scheduler.lead(noon() + 1s) fails :busy
  scheduler.finish(Ending { bird: "blue", outcome: :played, began: noon(), length: 2s })
  expect scheduler.lead(noon() + 2999ms) fails :too_soon
  _ = scheduler.lead(noon() + 3s)
}

test "a song that could run into the rest hours isn't started" {
  var scheduler = fresh()
  dusk = noon() + 8h
  expect scheduler.lead(dusk - 7s) fails :resting
  expect scheduler.lead(dusk + 11h - 1us) fails :resting
  _ = scheduler.lead(dusk - 7s - 1us)
  _ = scheduler.lead(dusk + 11h)
}

test "a partner's or a stranger's peck earns nothing" {
  var scheduler = fresh()
  expect scheduler.peck("red", noon()) fails :not_a_leader
  expect scheduler.peck("green", noon()) fails :unknown_bird
  expect scheduler.take_events().is_empty()
}

test "a permit is only good for a second, and on its own day" {
  var pair = samples.pair()
  pair.leader.rest = []
  var scheduler = fresh(pair)
  permit = scheduler.peck("blue", noon())
  expect permit.allows_start(scheduler.lab, noon() + 1s)
  expect not permit.allows_start(scheduler.lab, noon() + each(-1us, 1s + 1us))

  scheduler = fresh(pair)
  midnight = noon() + 12h
  expect not scheduler.peck("blue", midnight - 1ms).allows_start(scheduler.lab, midnight)
}
