// Drives the scheduler through generated days, and judges what the birds heard by the rules in
// NOTES.md. The judging uses only what a listener beside the speakers would know.
import random
import time
import zone { Zone }
import ./events { ClockStep, Ending, Event, Outcome }
import ./lab { Bird, Lab, Name, Pair }
import ./ledger { Ledger }
import ./permits { Permit }
import ./report
import ./rest { Rest }
import ./samples { history_of, ledger_of }
import ./scheduler { Scheduler }
import ./status

table Gap | length: Duration {
  moment  | 300ms
  song    | 1s
  delay   | 3s
  night   | 11h
}

type Ring = blue | red | green | gold

// How the config differs from the usual one, in which red follows blue and gold follows green.
type Config =
  | usual
  | lower_allowances
  | shorter_delay
  | earlier_dusk
  | partners_swapped
  | roles_swapped
  | one_pair
  | quick_holds

type Step =
  | pecks(Ring)
  | ends(Ring, Outcome)
  | whole_songs  // pecks and songs that play, which other steps would seldom add up to
  | stall(Gap)
  | run_for(Gap)
  | set_clock(Gap, is_back: Bool)
  | crash(Gap, is_back: Bool)  // It comes back with the clock this much later, or earlier.
  | reconfigure(Config)
  | hold(Ring)  // Its player runs on, as one that's slow to die does.
  | release(Ring)
  | sound_check(Ring)
  | status

fn new_bird(name: Name, daily_allowance: Size, dusk: Int) -> Bird {
  midnight = samples.noon() - 12h
  night = Rest {
    from: time.time_of_day(midnight + dusk * 1h),
    until: time.time_of_day(midnight + 7h),
  }

  Bird { name, speaker: "{name}-box", daily_allowance, rest: [night] }
}

fn Config.lab(self) -> Lab {
  var one = Pair {
    ..samples.pair(),
    leader: new_bird("blue", 5, 20),
    song_limit: 1s,
    pause: 0s,
    delay: 3s,
  }

  var two = Pair {
    ..one,
    name: "two",
    leader: new_bird("green", 20, 21),
    partner: new_bird("gold", 20, 20),
    songs: ["c.wav", "d.wav", "e.wav"],
    delay: 2s,
    hold_after_failures: 2,
  }

  match self {
    :usual => {}
    :lower_allowances => (one.leader.daily_allowance, two.partner.daily_allowance) = (2, 1)
    :shorter_delay => one.delay = 1s
    :earlier_dusk => one.partner = new_bird("red", 3, 18)
    :partners_swapped => swap(edit one.partner, edit two.partner)
    :roles_swapped => swap(edit one.leader, edit one.partner)
    :quick_holds => (one.hold_after_failures, two.hold_after_failures) = (1, 1)
    :one_pair => return samples.lab_with(one)
  }

  Lab { time_zone: Zone.new_utc(), pairs: [one, two] }
}

// `began` and `due` move with the clock when it's set, so the time since or until them stays true.
// `earned` counts up with every song that's earned, and is the same for both birds. A sound check
// has none.
type Sound {
  earned: Int?,
  bird: Text,
  pair: Pair,
  song: Text,
  began: Moment,
  day: time.Date,
  outcome: Outcome? = none,
  length: Duration = 0s,
}

fn Sound.is_sound_check(self) -> Bool { @earned is none }

type Owed {
  earned: Int,
  pair: Text,
  partner: Text,
  song: Text,
  delay: Duration,
  due: Moment,
  is_from_this_run: Bool = true,
}

type Held { bird: Text, why: Text, from: Moment, until: Moment? = none }

type Room {
  scheduler: Scheduler,
  now: Moment,
  journal: List<Event> = [],
  sounds: List<Sound> = [],
  owed: List<Owed> = [],
  holds: List<Held> = [],
  failures: List<Text> = [],  // a bird's name for each failure that still counts
}

fn Room.is_busy(self, bird: Text) -> Bool {
  @sounds.any(sound => sound.bird == bird and sound.outcome is none)
}

fn Room.is_held(self, bird: Text) -> Bool {
  @holds.any(hold => hold.bird == bird and hold.until is none)
}

fn Room.pair_of(self, bird: Text) -> Pair? {
  copy @scheduler.lab.pairs.first_where(
    pair => [pair.leader, pair.partner].any(b => b.name == bird)
  )
}

fn Room.hold(edit self, bird: Text) {
  if @pair_of(bird) is none {
    expect @scheduler.hold(bird, @now) fails :unknown_bird
    return
  }

  @scheduler.hold(bird, @now)
  if not @is_held(bird) { @holds.push(Held { bird, why: "by_hand", from: @now }) }
}

fn Room.release(edit self, bird: Text) {
  if @pair_of(bird) is none {
    expect @scheduler.release(bird, @now) fails :unknown_bird
    return
  }

  @scheduler.release(bird, @now)
  edit hold = @holds.first_where(each => each.bird == bird and each.until is none) else return
  hold.until = @now
  @failures.retain(name => name != bird)
}

fn Room.heard_today(self, bird: Text) -> List<Sound> {
  @sounds.filter(
    sound => sound.bird == bird
      and sound.day == time.date(@now)
      and sound.outcome != Outcome.not_started
  )
}

fn Room.heard(self, bird: Bird) -> Int { @heard_today(bird.name).size }

// A song could last three seconds from when it's wanted.
fn Room.is_awake(self, bird: Bird, wanted_at: Moment) -> Bool {
  [@now, wanted_at + 3s].all(moment => 7 <= time.time_of_day(moment).hour < bird.rest[0].from.hour)
}

// Returns true if the bird may have a song that's wanted then.
fn Room.has_room(self, bird: Bird, wanted_at: Moment) -> Bool {
  @is_awake(bird, wanted_at)
    and @heard(bird) < bird.daily_allowance
    and not @is_busy(bird.name)
    and not @is_held(bird.name)
}

fn Room.hear(edit self, pair: Pair, permit: Permit, earned: Int?) {
  @sounds.push(Sound {
    earned,
    bird: permit.bird.name,
    pair,
    song: permit.song,
    began: @now,
    day: time.date(@now),
  })
}

// No config here has a pause, but a song that's free has one, or pecks could earn without end.
fn Room.is_pausing(self, bird: Text) -> Bool {
  last = @sounds.last_where(
    sound => sound.bird == bird
      and (not sound.is_sound_check() or sound.outcome == Outcome.not_started)
  ) else return false
  last.outcome == Outcome.not_started and 0s <= @now - (last.began + last.length) < 1s
}

fn Room.peck(edit self, bird: Text) {
  deserving = copy @scheduler.lab.pairs.first_where(
    pair => pair.leader.name == bird and @has_room(pair.leader, @now) and not @is_pausing(bird)
  )
  permit = @scheduler.peck(bird, @now) catch _ {
    expect deserving is none
    return
  }

  pair = deserving else panic("the peck shouldn't have earned a song")
  place = @heard_today(bird).count(sound => not sound.is_sound_check())
  expect permit.bird == pair.leader and permit.song == pair.songs[place % pair.songs.size]
  @hear(pair, permit, @sounds.size)
}

fn Room.sound_check(edit self, name: Text) {
  pair = @pair_of(name) else {
    expect @scheduler.sound_check(name, @now) fails :unknown_bird
    return
  }

  bird = if name == pair.partner.name { pair.partner } else { pair.leader }
  permit = @scheduler.sound_check(name, @now) catch reason {
    expect reason.name == @state_of(bird).replace("playing", "busy").trim_suffix("_failures")
    return
  }

  expect @has_room(bird, @now) and permit.bird == bird and permit.song == pair.songs[0]
  @hear(pair, permit, none)
}

fn Room.count_failure(edit self, bird: Text) {
  @failures.push(bird)
  limit = @pair_of(bird)?.hold_after_failures else return
  if @failures.count(name => name == bird) >= limit and not @is_held(bird) {
    @holds.push(Held { bird, why: "failures", from: @now })
  }
}

fn Room.end(edit self, bird: Text, outcome: Outcome) {
  edit sound = @sounds.first_where(each => each.bird == bird and each.outcome is none) else return
  sound.outcome = outcome
  sound.length = @now - sound.began
  Sound { pair, song, began, length, .. } = sound
  _ = @scheduler.finish(Ending { bird, outcome, began, length }, @now)
  earned = sound.earned else return
  if outcome is :played and bird == pair.leader.name {
    @owed.push(Owed {
      earned,
      pair: pair.name,
      partner: pair.partner.name,
      song,
      delay: pair.delay,
      due: began + pair.delay,
    })
  }

  if outcome is :played { @failures.retain(name => name != bird) }
  if outcome is :failed | :timed_out | :not_started { @count_failure(bird) }
}

// Returns the song that has to start now for this pair's partner, which is the last to come due.
fn Room.song_for(self, pair: Pair) -> Owed? {
  due = @owed.filter(each => each.partner == pair.partner.name and each.due <= @now)
  last = try due.max_by(each => each.due)
  is_on_time = @now <= last.due + 1s
  if is_on_time and last.pair == pair.name and @has_room(pair.partner, last.due) {
    last
  } else {
    none
  }
}

fn Room.serve(edit self) {
  // As in the daemon, no player outlives the song limit, and no two rounds are at the same instant.
  @now += 1us
  for sound in @sounds.filter(each => each.outcome is none and @now > each.began + 1s) {
    @end(sound.bird, :timed_out)
  }

  granted = @scheduler.serve_partners(@now)
  expected = @scheduler.lab.pairs.filter_map(pair => (copy pair, try @song_for(pair)))
  expect granted.size == expected.size

  // A song only waits for the one that's playing, and only for a second.
  @owed =
    @owed.filter(each => @now < each.due or (@is_busy(each.partner) and @now <= each.due + 1s))
  @owed = @owed.filter(each => @now < each.due or not @is_held(each.partner))
  for (pair, owed) in expected {
    permit =
      granted.first_where(each => each.bird == pair.partner) else panic("a song was withheld")
    expect permit.song == owed.song
    @hear(pair, permit, owed.earned)
    @owed.retain(each => each.partner != owed.partner or each.earned > owed.earned)
  }

  @journal += @scheduler.take_events()
}

fn Room.run_until(edit self, until: Moment) {
  loop {
    next = @scheduler.next_due(@now)
    expect next == @owed.map(each => each.due).filter(due => due > @now).min()
    if next is not some(due) or due > until { break }
    @now = due
    for pair in copy @scheduler.lab.pairs { @end(pair.partner.name, :played) }
    @serve()
  }

  @now = until
}

fn Room.set_clock(edit self, by: Duration) {
  @now += by
  for edit sound in @sounds { sound.began += by }
  @owed.retain(each => each.is_from_this_run)
  for edit each in @owed { each.due += by }
  @scheduler.follow_clock(ClockStep { by, to: @now })
}

fn Room.restart(edit self, lab: Lab) {
  for edit sound in @sounds { sound.outcome = sound.outcome else :interrupted }
  @owed.retain(each => each.due - each.delay <= @now)
  for edit each in @owed { each.is_from_this_run = false }

  @scheduler = Scheduler.new(lab, ledger_of(@journal))
  @scheduler.recover(@now)
}

fn Room.state_of(self, bird: Bird) -> Text {
  if @holds.first_where(each => each.bird == bird.name and each.until is none) is some(hold) {
    return if hold.why == "by_hand" { "held" } else { "held_failures" }
  }

  if @is_busy(bird.name) { return "playing" }
  if not @is_awake(bird, @now) { return "resting" }
  if @heard(bird) >= bird.daily_allowance { "allowance_used" } else { "ready" }
}

fn Room.check_status(self) {
  var expected = List<Text>()
  for pair in @scheduler.lab.pairs {
    songs = @owed.count(each => each.partner == pair.partner.name)
    for at, bird in [pair.leader, pair.partner] {
      (role, owed): (Text, Text) = if at == 0 { ("leader", "-") } else { ("partner", "{songs}") }
      failures = @failures.count(name => name == bird.name)
      counts = "{@heard(bird)} {bird.daily_allowance} {owed} {failures}"
      expected.push("{pair.name} {bird.name} {role} {@state_of(bird)} {counts}")
    }
  }

  printed = status.text(@scheduler.lab, @scheduler.ledger, @now)
  expect printed.lines()[1..].map(row => row.words().list().join(" ")) == expected
}

fn Room.take_step(edit self, step: Step) {
  match step {
    :pecks(ring) => @peck(ring.name)
    :ends(ring, outcome) => @end(ring.name, outcome)
    :whole_songs => {
      for ring in Ring.all { @peck(ring.name) }
      @now += 200ms
      for pair in copy @scheduler.lab.pairs { @end(pair.leader.name, :played) }
    }
    :stall(gap) => @now += gap.length
    :run_for(gap) => @run_until(@now + gap.length)
    :set_clock(gap, is_back) => @set_clock(if is_back { -gap.length } else { gap.length })
    :crash(gap, is_back) => {
      @now += if is_back { -gap.length } else { gap.length }
      @restart(@scheduler.lab)
    }
    :reconfigure(config) => @restart(config.lab())
    :hold(ring) => @hold(ring.name)
    :release(ring) => @release(ring.name)
    :sound_check(ring) => @sound_check(ring.name)
    :status => @check_status()
  }

  @serve()
}

// Each partner got its songs in the order in which they were earned.
fn Room.check_order(self) {
  for ring in Ring.all {
    followed =
      @sounds.filter(sound => sound.bird == ring.name and sound.pair.partner.name == ring.name)
    expect followed.filter_map(sound => sound.earned).is_sorted()
  }
}

// Each song that a leader earned is in one column of the summary, which says what it heard.
fn Room.check_summary(self, now: Moment) {
  columns = @sounds
    .filter(sound => sound.bird == sound.pair.leader.name and not sound.is_sound_check())
    .map(sound => match sound.outcome {
      some(:played) => "played"
      some(:not_started) => "not_started"
      else => "cut_short"
    })

  summary = report.summary(history_of(@journal), now)
  totals = summary.lines().filter(line => line.starts_with("total"))
  for at, heading in ["played", "cut_short", "not_started"] {
    expect totals.sum(row => row.words().list()[at + 1].to_int() else panic("it's a count"))
      == columns.count(column => column == heading)
  }
}

// Once nothing is left to play, every song that was owed is matched or a mismatch.
fn Room.check_report(self) {
  history = history_of(@journal)
  for ring in Ring.all {
    played = @sounds.filter(
      sound => sound.pair.partner.name == ring.name
        and sound.outcome == Outcome.played
        and not sound.is_sound_check()
    )
    matched = played.count(sound => sound.bird == ring.name)
    owed = played.size - matched
    results = history.songs
      .filter(song => song.trial.partner == ring.name)
      .map(song => history.result(song, @now))
    expect results.count(result => result is :matched) == matched
    expect results.count(result => result is :mismatch(_)) == owed - matched
    expect not results.has(:mismatch("overdue"))
  }
}

fn Room.check_holds(self) {
  rows = @holds.map(hold => {
    until = hold.until.map(moment => time.format_ms(moment)) else ""
    "{hold.bird},{hold.why},{time.format_ms(hold.from)},{until}\n"
  })

  expect report.holds_csv(history_of(@journal)) == "bird,why,from,until\n" + rows.join("")
}

fn live_through(config: Config, steps: [Step]) {
  var room = Room {
    scheduler: Scheduler.new(config.lab(), Ledger.new()),
    now: samples.moment(each("2027-03-01T07:00:00Z", "2027-03-01T19:59:52Z")),
  }

  for step in steps { room.take_step(step) }

  // The daemon dies here. No config's delay is over 3 s, so every song's time is up after 5 s.
  room.check_summary(room.now + 5s)
  room.take_step(:crash(:night, false))
  room.check_order()
  room.check_summary(room.now)
  room.check_report()
  room.check_holds()
}

test "whatever happens, the birds hear all that the rules allow, and no more" (steps: List<Step>) {
  live_through(each(Config.usual, :one_pair), steps)
}

// Generated lists are short, and so full of upsets that few songs would live to be due.
fn likely_step(edit rng: random.Rng) -> Step {
  ring = Ring.all[rng.below(Ring.all.size)]
  gap = if rng.below(15) == 0 { Gap.night } else { [Gap.moment, :song, :delay][rng.below(3)] }
  match rng.below(30) {
    0..=5 => :whole_songs
    6..=10 => :run_for(gap)
    11..=12 => :stall(gap)
    13..=14 => :pecks(ring)
    15..=16 => :ends(ring, Outcome.all[rng.below(Outcome.all.size)])
    17 => :set_clock(gap, rng.below(2) == 0)
    18 => :crash(gap, rng.below(4) == 0)
    19 => :hold(ring)
    20..=23 => :release(ring)
    24..=25 => :status
    26..=28 => :sound_check(ring)
    else => :reconfigure(Config.all[rng.below(Config.all.size)])
  }
}

test "the same holds through long days with a few upsets" (seed: u32) {
  var rng = random.new(seed)
  live_through(:usual, List.filled_by(150, _ => likely_step(edit rng)))
}
