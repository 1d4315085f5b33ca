import tzdata
import ./events { Outcome }
import ./report
import ./samples { history_of, lab_with, ledger_of, moment, noon }

fn fresh(pair: Pair = samples.pair()) -> Scheduler { Scheduler.new(lab_with(pair), Ledger.new()) }

fn Scheduler.end(edit self, ending: Ending) { _ = @finish(ending, ending.began + ending.length) }

// Blue pecks, and its player runs for `length`. Returns the song.
fn Scheduler.lead(
  edit self,
  at: Moment,
  outcome: Outcome = :played,
  length: Duration = 2s,
) -> Text {
  permit = @peck("blue", at)
  @end(Ending { bird: "blue", outcome, began: at, length })
  permit.song
}

test "pecks earn the songs in turn, until the day's allowance is used" {
  var scheduler = fresh()
  expect [0m, 1m, 2m].map(later => scheduler.lead(noon() + later)) == ["a.wav", "b.wav", "a.wav"]
  expect scheduler.lead(noon() + 3m) fails :allowance_used
  expect scheduler.lead(noon() + 24h) == "a.wav"

  // Setting the clock back doesn't renew a day.
  expect scheduler.lead(noon() + 4m) fails :allowance_used
}

test "a day ends at the lab's midnight" {
  var pair = samples.pair()
  pair.leader.rest = []
  pair.leader.daily_allowance = 1
  time_zone = tzdata.load("Asia/Tokyo") else panic("that's a zone")
  var scheduler = Scheduler.new(Lab { time_zone, pairs: [pair] }, Ledger.new())
  midnight = moment("2027-03-01T15:00:00Z")
  _ = scheduler.lead(midnight - 20h)
  expect scheduler.lead(midnight - 1us) fails :allowance_used
  _ = scheduler.lead(midnight)
}

test "a peck earns nothing during a song or the pause after it" {
  var scheduler = fresh()
  _ = scheduler.peck("blue", noon())
  expect scheduler.lead(noon() + 1s) fails :busy
  scheduler.end(Ending { bird: "blue", outcome: :played, began: noon(), length: 2s })
  expect scheduler.lead(noon() + 2999ms) fails :too_soon
  _ = scheduler.lead(noon() + 3s)
}

test "after a song that never started, the pause is a second or the config's, whichever is longer" {
  (pause, expected) = each((0s, 1s), (300ms, 1s), (4s, 4s))
  var scheduler = fresh(Pair { ..samples.pair(), pause })
  _ = scheduler.lead(noon(), :not_started, 0s)
  expect scheduler.lead(noon() + expected - 1us) fails :too_soon
  _ = scheduler.lead(noon() + expected, :failed, 0s)
  _ = scheduler.lead(noon() + expected + pause)
}

test "a song that could run into the rest hours isn't started" {
  var scheduler = fresh()
  dusk = noon() + 8h
  expect scheduler.lead(dusk - 7s) fails :resting
  expect scheduler.lead(dusk + 11h - 1us) fails :resting
  _ = scheduler.lead(dusk - 7s - 1us)
  _ = scheduler.lead(dusk + 11h)
}

test "a partner's or a stranger's peck earns nothing" {
  var scheduler = fresh()
  expect scheduler.peck("red", noon()) fails :not_a_leader
  expect scheduler.peck("green", noon()) fails :unknown_bird
  expect scheduler.take_events().is_empty()
}

test "a permit is only good for a second, and on its own day" {
  var pair = samples.pair()
  pair.leader.rest = []
  var scheduler = fresh(pair)
  permit = scheduler.peck("blue", noon())
  expect permit.allows_start(scheduler.lab, noon() + 1s)
  expect not permit.allows_start(scheduler.lab, noon() + each(-1us, 1s + 1us))

  scheduler = fresh(pair)
  midnight = noon() + 12h
  expect not scheduler.peck("blue", midnight - 1ms).allows_start(scheduler.lab, midnight)
}

// Returns the songs that start for the partner at this moment.
fn Scheduler.follow(edit self, at: Moment) -> List<Text> {
  @serve_partners(at).map(permit => permit.song)
}

fn Scheduler.end_partner(edit self, began: Moment) {
  @end(Ending { bird: "red", outcome: :played, began, length: 2s })
}

fn Scheduler.misses(edit self) -> List<Reason> {
  @take_events().filter_map(event => if event is :missed(miss) { miss.reason } else { none })
}

test "the partner gets the same songs with the same spacing" {
  var scheduler = fresh()
  for later in [0s, 17s] { _ = scheduler.lead(noon() + later) }
  expect scheduler.next_due(noon() + 20s) == noon() + 60s
  expect scheduler.follow(noon() + 60s - 1us).is_empty()
  expect scheduler.follow(noon() + 60s) == ["a.wav"]
  scheduler.end_partner(noon() + 60s)
  expect scheduler.next_due(noon() + 62s) == noon() + 77s
  expect scheduler.follow(noon() + 78s) == ["b.wav"]
  expect scheduler.misses().is_empty() and scheduler.next_due(noon() + 78s) is none
}

test "a song that's over a second late is missed, and the next keeps its own time" {
  var scheduler = fresh()
  for later in [0s, 17s] { _ = scheduler.lead(noon() + later) }
  expect scheduler.follow(noon() + 61s + 1us).is_empty() and scheduler.misses() == [:late]
  expect scheduler.follow(noon() + 77s) == ["b.wav"]
}

test "of several short songs that are all due, only the last is played" {
  var scheduler = fresh(Pair { ..samples.pair(), pause: 0s })
  for later in [0ms, 200ms, 400ms] { _ = scheduler.lead(noon() + later, length: 100ms) }
  expect scheduler.follow(noon() + 60.5s) == ["a.wav"] and scheduler.misses() == [:late, :late]
}

test "a song waits for the partner's last one, but only for a second" {
  var scheduler = fresh()
  for later in [0s, 3s, 6s] { _ = scheduler.lead(noon() + later) }
  expect scheduler.follow(noon() + 60s) == ["a.wav"] and scheduler.follow(noon() + 63s).is_empty()
  scheduler.end_partner(noon() + 61s)
  expect scheduler.follow(noon() + 63.5s) == ["b.wav"]
  expect scheduler.follow(noon() + 67.1s).is_empty() and scheduler.misses() == [:busy]
}

test "the partner's own allowance and rest hours come before what it's owed" {
  var pair = samples.pair()
  pair.partner.daily_allowance = 0
  var scheduler = fresh(pair)
  _ = scheduler.lead(noon())
  expect scheduler.follow(noon() + 1m).is_empty() and scheduler.misses() == [:allowance_used]

  scheduler = fresh()
  dusk = noon() + 8h
  _ = scheduler.lead(dusk - 30s)
  expect scheduler.follow(dusk + 30s).is_empty() and scheduler.misses() == [:resting]
  expect scheduler.follow(dusk + 11h).is_empty()
}

test "a new partner doesn't inherit the old one's songs" {
  var before = fresh()
  _ = before.lead(noon())
  var pair = samples.pair()
  pair.partner.name = "green"
  var scheduler = Scheduler.new(lab_with(pair), before.ledger)
  expect scheduler.follow(noon() + 1m).is_empty() and scheduler.misses() == [:reconfigured]
}

test "of two songs that a changed delay makes due together, the second waits for the first" {
  var before = fresh()
  _ = before.lead(noon())
  var scheduler = Scheduler.new(lab_with(Pair { ..samples.pair(), delay: 50s }), before.ledger)
  _ = scheduler.lead(noon() + 10s)
  expect scheduler.follow(noon() + 1m) == ["a.wav"] and scheduler.misses().is_empty()
  scheduler.end_partner(noon() + 1m)
  expect scheduler.follow(noon() + 62s).is_empty() and scheduler.misses() == [:late]
}

test "a grant overtakes the earlier songs even if its player fails, but one that was due is late" {
  var before = fresh()
  for later in [0s, 5s, 10s] { _ = before.lead(noon() + later) }
  var pair = Pair { ..samples.pair(), delay: 40.5s }
  pair.leader.daily_allowance = 4
  var scheduler = Scheduler.new(lab_with(pair), before.ledger)
  _ = scheduler.lead(noon() + 20s)
  began = noon() + 60.5s
  expect scheduler.follow(began) == ["b.wav"]
  expect scheduler.misses() == [:late, :overtaken, :overtaken]
  scheduler.end(Ending { bird: "red", outcome: each(Outcome.all), began, length: 0s })
  expect scheduler.ledger.owed.is_empty()
}

// An older version granted the second song, which had a shorter delay, and left the first owed.
fn overtaken_in_older_journal() -> List<Event> {
  :earned(second) = samples.earned(2, noon() + 10s) else panic("it's a trial")
  [
    samples.earned(1, noon()),
    samples.ended("blue", :played, noon()),
    :earned(Trial { ..second, delay: 5s }),
    samples.ended("blue", :played, noon() + 10s),
    samples.offered(2, noon() + 15s, noon() + 15s),
    samples.ended("red", :played, noon() + 15s),
  ]
}

test "a song that was overtaken under an older version isn't played after an upgrade" {
  ledger = ledger_of(overtaken_in_older_journal())
  var scheduler = Scheduler.new(lab_with(samples.pair()), ledger)
  now = noon() + each(20s, 1m)
  scheduler.recover(now)
  expect scheduler.follow(now).is_empty() and scheduler.misses() == [:overtaken]
}

test "songs that an older version played out of order are reported as they happened" {
  due = noon() + 1m
  first = [samples.offered(1, due, due), samples.ended("red", :played, due)]
  history = history_of(overtaken_in_older_journal() + first)
  expect history.songs.map(song => history.result(song, noon() + 1h)) == [:matched, :matched]
}

test "a restart keeps the songs that are still to come, and drops the rest" {
  var scheduler = fresh()
  for later in [0s, 30s] { _ = scheduler.lead(noon() + later) }
  _ = scheduler.peck("blue", noon() + 40s)
  scheduler.recover(noon() + 70s)
  expect scheduler.misses() == [:daemon_down] and scheduler.ledger.playing.is_empty()
  expect scheduler.follow(noon() + 90s) == ["b.wav"] and scheduler.ledger.owed.is_empty()
  expect scheduler.lead(noon() + 2m) fails :allowance_used
}

test "a restart can bring two songs closer together, and the report says by how much" {
  var scheduler = fresh()
  for later in [0s, 1.1s] { _ = scheduler.lead(noon() + later, length: 100ms) }
  scheduler.recover(noon() + 60.85s)
  for began in [noon() + 60.85s, noon() + 61.1s] {
    expect scheduler.follow(began).size == 1
    scheduler.end(Ending { bird: "red", outcome: :played, began, length: 100ms })
  }

  summary = report.summary(history_of(scheduler.take_events()), noon() + 2m)
  expect summary.lines()[3].words().list().join(" ") == "total 2 0 0 2 0 0 100% 0.2 0.2 850 850"
}

test "a restart drops a song that's dated in the future" {
  var scheduler = fresh()
  _ = scheduler.lead(noon() + 24h * 3650)
  scheduler.recover(noon())
  expect scheduler.misses() == [:clock_changed]
}

test "when the clock jumps, this run's songs move with it, and an earlier run's are dropped" {
  var before = fresh()
  _ = before.lead(noon())
  var scheduler = Scheduler.new(before.lab, before.ledger)
  _ = scheduler.lead(noon() + 10s)
  scheduler.follow_clock(ClockStep { by: 1h, to: noon() + 1h + 20s })
  expect scheduler.misses() == [:clock_changed]
  expect scheduler.follow(noon() + 1h + 70s) == ["b.wav"]
}

test "a held leader is refused as held, whatever else would refuse it" {
  var pair = samples.pair()
  pair.leader.daily_allowance = 1
  var scheduler = fresh(pair)
  _ = scheduler.peck("blue", noon())
  scheduler.hold("blue", noon())
  expect scheduler.lead(noon() + 1s) fails :held
  scheduler.end(Ending { bird: "blue", outcome: :interrupted, began: noon(), length: 2s })
  (later, reason) = each((2s, Reason.too_soon), (1m, Reason.allowance_used), (9h, Reason.resting))
  expect scheduler.lead(noon() + later) fails :held
  scheduler.release("blue", noon() + later)
  expect (scheduler.lead(noon() + later) catch e { "{e.name}" }) == reason.name
}

test "held outranks resting, allowance_used and busy" {
  cause = each(Reason.resting, :allowance_used, :busy)
  var pair = samples.pair()
  if cause is :allowance_used { pair.partner.daily_allowance = 1 }
  start = if cause is :resting { noon() + 8h - 70s } else { noon() }
  var scheduler = fresh(pair)
  for later in [0s, 4s] { _ = scheduler.lead(start + later) }
  expect scheduler.follow(start + 60s) == ["a.wav"]
  if cause is not :busy { scheduler.end_partner(start + 60s) }
  scheduler.hold("red", start + 64s)
  expect scheduler.follow(start + 64s).is_empty() and scheduler.misses() == [:held]
  scheduler.release("red", start + 64s)
  expect scheduler.ledger.owed.is_empty()
}

test "held outranks no other cause" {
  cause = each(Reason.late, :daemon_down, :clock_changed, :reconfigured, :overtaken)
  ledger =
    ledger_of(overtaken_in_older_journal().first_items(if cause is :overtaken { 6 } else { 2 }))
  var pair = samples.pair()
  if cause is :reconfigured { pair.name = "two" }
  var scheduler = Scheduler.new(lab_with(pair), ledger)
  scheduler.hold("red", noon() + 20s)
  now = noon() + if cause is :late | :daemon_down { 62s } else { 60s }
  if cause is :daemon_down { scheduler.recover(now) }
  if cause is :clock_changed { scheduler.follow_clock(ClockStep { by: 1s, to: now }) }
  expect scheduler.follow(now).is_empty() and scheduler.misses() == [cause]
}

test "earlier failures count, but a lower number holds nobody until the next one" {
  var before = fresh()
  for day in 0..3 { _ = before.lead(noon() + day * 24h, :failed) }
  var scheduler =
    Scheduler.new(lab_with(Pair { ..samples.pair(), hold_after_failures: 2 }), before.ledger)
  now = noon() + 72h
  scheduler.recover(now)
  _ = scheduler.lead(now, :interrupted)
  _ = scheduler.lead(now + 1m, each(Outcome.failed, :timed_out, :not_started))
  expect scheduler.lead(now + 2m) fails :held
  expect scheduler.ledger.failures("blue") == 4
}

// The bird gets a sound check, whose player runs for `length`. Returns the song.
fn Scheduler.play_sound_check(
  edit self,
  bird: Text,
  at: Moment,
  outcome: Outcome = :played,
  length: Duration = 2s,
) -> Text {
  permit = @sound_check(bird, at)
  @end(Ending { bird, outcome, began: at, length })
  permit.song
}

test "however a sound check ends, nobody is owed it, and the leader keeps its place" {
  var scheduler = fresh()
  _ = scheduler.lead(noon())
  (bird, outcome): (Text, Outcome) = (each("blue", "red"), each(Outcome.all))
  expect scheduler.play_sound_check(bird, noon() + 10s, outcome) == "a.wav"
  expect scheduler.ledger.owed.keys() == [1] and scheduler.lead(noon() + 20s) == "b.wav"
}

test "a sound check that ends after midnight moves neither day's place" {
  var pair = samples.pair()
  pair.leader.rest = []
  var scheduler = fresh(pair)
  midnight = noon() + 12h
  _ = scheduler.sound_check("blue", midnight - 1ms)
  scheduler.end(Ending { bird: "blue", outcome: each(Outcome.all), began: midnight, length: 0s })
  expect scheduler.lead(midnight + each(-1m, 1m)) == "a.wav"
}

test "sound checks don't shorten the pause after a song that never started" {
  var scheduler = fresh(Pair { ..samples.pair(), pause: 0s })
  _ = scheduler.lead(noon(), :not_started, 0s)
  for later in [100ms, 300ms] {
    _ = scheduler.play_sound_check("blue", noon() + later, length: 100ms)
  }

  by = each(0s, 1h)
  scheduler.follow_clock(ClockStep { by, to: noon() + by + 500ms })
  expect scheduler.lead(noon() + by + 999ms) fails :too_soon
  _ = scheduler.lead(noon() + by + 1s)
}

test "a sound check holds no bird, even one whose failures have reached its pair's number" {
  var before = fresh()
  _ = before.lead(noon(), :failed)
  var scheduler =
    Scheduler.new(lab_with(Pair { ..samples.pair(), hold_after_failures: 1 }), before.ledger)
  _ = scheduler.play_sound_check("blue", noon() + 10s, each(Outcome.all))
  expect scheduler.ledger.holds.is_empty() and scheduler.ledger.failures("blue") == 1
}
