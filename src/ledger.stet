// What each bird has heard and is owed. Events are the only way to change it, so replaying the
// journal after a restart gives the same ledger as before.
import time
import ./deadlines
import ./events { Ending, Event, Hold, HoldCause, Offer, SoundCheck, Trial }

// Why a bird is hearing a song.
pub type Purpose = leading(Trial) | following(Trial) | sound_check

// A song whose player may be running. `day` is the one whose allowance it has used.
pub data Playback { purpose: Purpose, at: Moment, day: time.Date }

pub spec fn Playback.trial(self) -> Trial? {
  match @purpose {
    :leading(trial) | :following(trial) => trial
    :sound_check => none
  }
}

// A song that played for the leader, and that the partner hasn't yet been offered or missed.
pub data Debt { trial: Trial, due: Moment }

// Returns true if it's too late for the song to start.
pub fn Debt.is_overdue(self, now: Moment) -> Bool { now > deadlines.start_by(@due) }

// `no_start` is when a song last failed to start, if nothing but sound checks has followed it.
pub data LastSong { ended: Moment, no_start: Moment? }

// A bird's songs on one day. `place` leaves out its sound checks.
type DayCount { heard: Int = 0, place: Int = 0 }

pub type Ledger {
  pub readonly trials: Int = 0,
  pub readonly playing: Map<Text, Playback> = Map(),     // by bird
  pub readonly owed: Map<Int, Debt> = Map(),             // by trial
  pub readonly last_songs: Map<Text, LastSong> = Map(),  // by bird
  pub readonly holds: Map<Text, HoldCause> = Map(),      // by bird
  latest_offers: Map<Text, Int> = Map(),                 // by partner
  failure_counts: Map<Text, Int> = Map(),                // by bird
  counts: Map<(Text, time.Date), DayCount> = Map(),
}
  claim @trials >= 0
  claim every number, debt in @owed { debt.trial.number == number and 1 <= number <= @trials }
  // A trial is in one place at a time: playing to one of its birds, owed, or finished with.
  claim every bird, playback in @playing {
    if playback.trial() is some(trial) {
      1 <= trial.number <= @trials
        and not @owed.has(trial.number)
        and bird == if playback.purpose is :leading(_) { trial.leader } else { trial.partner }
    }
  }
  claim every bird, playback in @playing {
    every other_bird, other in @playing {
      if playback.trial() is some(trial) {
        bird == other_bird or other.trial()?.number != trial.number
      }
    }
  }

// An event that can't follow the ones before it.
pub data Impossible {}

pub fn Ledger.new() -> Ledger { Ledger {} }

// Returns how many songs the bird may have heard that day, in whole or in part.
pub fn Ledger.heard(self, bird: Text, day: time.Date) -> Int {
  @counts.get((bird, day))?.heard else 0
}

// Returns how many songs the bird has had that day, as a leader or a partner, leaving out its sound
// checks. That's its place in `songs`, so a partner that becomes a leader doesn't start at the top.
pub fn Ledger.place(self, bird: Text, day: time.Date) -> Int {
  @counts.get((bird, day))?.place else 0
}

// Returns how many of the bird's songs have failed since one played or its hold was released.
pub fn Ledger.failures(self, bird: Text) -> Int { @failure_counts.get(bird) else 0 }

// Returns the highest trial that this partner has been offered, or 0 if there's none.
pub fn Ledger.latest_offer(self, bird: Text) -> Int { @latest_offers.get(bird) else 0 }

// The partner has been offered a song that was earned after this one. `apply` still takes an offer
// of it, since older journals have them.
pub fn Ledger.is_overtaken(self, debt: Debt) -> Bool {
  debt.trial.number < @latest_offer(debt.trial.partner)
}

pub fn Ledger.apply(edit self, event: Event) {
  claim if fails { identical(self, old self) }

  // Every start uses allowance, and only a player that never ran gives it back.
  claim if succeeds {
    every bird: Text, day: time.Date {
      @heard(bird, day) == (old self).heard(bird, day) + (old self).charge(event, bird, day)
    }
  }

  // A bird's place moves with the allowance that it uses, but never for a sound check.
  claim if succeeds {
    every bird: Text, day: time.Date {
      @place(bird, day)
        == (old self).place(bird, day)
          + if (old self).is_sound_check(event) { 0 } else { (old self).charge(event, bird, day) }
    }
  }

  // A sound check isn't a trial, and nobody comes to be owed it.
  claim if (old self).is_sound_check(event) {
    @trials == old @trials and identical(@owed, old @owed)
  }

  // It's known as a sound check from its start until its bird's next ending.
  claim if succeeds and event is :sound_check(check) { @is_in_sound_check(check.bird) }
  claim every bird: Text {
    if (old self).is_in_sound_check(bird) {
      @is_in_sound_check(bird) or (event is :ended(ending) and ending.bird == bird)
    }
  }

  // A partner comes to be owed a song only when it has played to its end for the leader.
  claim every number, debt in @owed {
    (old self).creates_debt(event, debt)
      or ((old @owed).get(number) is some(was)
        and debt.trial == was.trial
        and debt.due == if event is :clock_set(step) { was.due + step.by } else { was.due })
  }

  // And then it always is, until it's offered or recorded as missed.
  claim if succeeds {
    every debt: Debt {
      if (old self).creates_debt(event, debt) { @owed.get(debt.trial.number) == debt }
    }
  }

  claim if succeeds {
    every number, _ in old @owed { @owed.has(number) != settles(event, number) }
  }

  // After that it's never owed again, so the partner gets it at most once.
  claim every number: Int {
    if (old self).is_closed(number) or (succeeds and settles(event, number)) { @is_closed(number) }
  }

  // A leader's pause is counted from the end of its own last song, which may be a sound check.
  claim if succeeds {
    every bird: Text {
      @last_songs.get(bird) == (old self).last_song_after(event, bird)
    }
  }

  // No offer is forgotten, so that a song which it overtook can't be played later.
  claim if succeeds {
    every bird: Text {
      @latest_offer(bird) == (old self).latest_offer_after(event, bird)
    }
  }

  // A hold lasts until its release, and no song begins for the bird meanwhile.
  claim if succeeds {
    every bird: Text { @holds.get(bird) == (old self).hold_after(event, bird) }
  }

  claim every bird, playback in @playing {
    if (old @holds).has(bird) { (old @playing).get(bird) == playback }
  }

  // Each bird's failures are counted until a song plays for it or it's released. Sound checks don't
  // count either way.
  claim if succeeds {
    every bird: Text { @failures(bird) == (old self).failures_after(event, bird) }
  }

  match event {
    :earned(trial) => @earn(trial)
    :offered(offer) => @offer(offer)
    :sound_check(check) => @begin_sound_check(check)
    :ended(ending) => @end(ending)
    :missed(miss) => _ = @owed.swap_remove(miss.trial) else fail Impossible {}
    :clock_set(step) => @shift(step.by)
    :held(hold) => @hold(hold)
    :released(release) => @release(release.bird)
  }
}

// The ledger that a restart would reach from this one by applying these events, if they all fit.
pub spec fn Ledger.replayed(self, batch: [Event]) -> Ledger? {
  opaque

  last = batch.last() else return self
  (try @replayed(batch[..batch.size - 1])).applied(last)
}

// A claim can't call `apply`, which edits, so `replayed` goes through this.
fn Ledger.applied(self, event: Event) -> Ledger? {
  var next = copy self
  next.apply(event) catch _ { return none }
  next
}

// The number of the trial whose song the bird is hearing.
pub spec fn Ledger.trial_playing_to(self, bird: Text) -> Int? {
  (try @playing.get(bird)).trial()?.number
}

pub spec fn Ledger.is_in_sound_check(self, bird: Text) -> Bool {
  @playing.get(bird)?.purpose == Purpose.sound_check
}

// The event begins or ends a sound check.
pub spec fn Ledger.is_sound_check(self, event: Event) -> Bool {
  event is :sound_check(_) or (event is :ended(ending) and @is_in_sound_check(ending.bird))
}

spec fn Ledger.charge(self, event: Event, bird: Text, day: time.Date) -> Int {
  match event {
    :earned(trial) if trial.leader == bird and trial.day == day => 1
    :offered(offer)
      if offer.day == day and @owed.get(offer.trial) is some(debt) and debt.trial.partner == bird =>
        1
    :sound_check(check) if check.bird == bird and check.day == day => 1
    :ended(ending)
      if ending.bird == bird
        and ending.outcome is :not_started
        and @playing.get(bird) is some(playback)
        and playback.day == day => -1
    else => 0
  }
}

spec fn Ledger.creates_debt(self, event: Event, debt: Debt) -> Bool {
  event is :ended(ending)
    and ending.outcome is :played
    and @playing.get(ending.bird)?.purpose is some(:leading(trial))
    and debt.trial == trial
    and debt.due == ending.began + trial.delay
}

spec fn Ledger.last_song_after(self, event: Event, bird: Text) -> LastSong? {
  last = @last_songs.get(bird)
  match event {
    :ended(ending) if ending.bird == bird => LastSong {
      ended: ending.began + ending.length,
      no_start: if ending.outcome is :not_started {
        ending.began + ending.length
      } else if @is_sound_check(event) {
        last?.no_start
      } else {
        none
      },
    }
    :clock_set(step) if last is some(song) => LastSong {
      ended: song.ended + step.by,
      no_start: song.no_start.map(moment => moment + step.by),
    }
    else => last
  }
}

spec fn Ledger.latest_offer_after(self, event: Event, bird: Text) -> Int {
  if event is :offered(offer) and @owed.get(offer.trial)?.trial.partner == bird {
    max(@latest_offer(bird), offer.trial)
  } else {
    @latest_offer(bird)
  }
}

spec fn Ledger.hold_after(self, event: Event, bird: Text) -> HoldCause? {
  match event {
    :held(hold) if hold.bird == bird => hold.why
    :released(release) if release.bird == bird => none
    else => @holds.get(bird)
  }
}

spec fn Ledger.failures_after(self, event: Event, bird: Text) -> Int {
  match event {
    :ended(ending) if ending.bird == bird and not @is_sound_check(event) => match ending.outcome {
      :played => 0
      :interrupted => @failures(bird)
      :failed | :timed_out | :not_started => @failures(bird) + 1
    }
    :released(release) if release.bird == bird => 0
    else => @failures(bird)
  }
}

// The trial has been earned, and is neither playing to its leader nor owed to its partner.
spec fn Ledger.is_closed(self, number: Int) -> Bool {
  number <= @trials and not @owed.has(number) and every _, playback in @playing {
    if playback.purpose is :leading(trial) { trial.number != number }
  }
}

pub spec fn settles(event: Event, number: Int) -> Bool {
  (event is :offered(offer) and offer.trial == number)
    or (event is :missed(miss) and miss.trial == number)
}

fn Ledger.earn(edit self, trial: Trial) {
  if trial.number != @trials + 1 or @playing.has(trial.leader) { fail Impossible {} }
  if @holds.has(trial.leader) { fail Impossible {} }
  @trials = trial.number
  @begin(trial.leader, Playback { purpose: :leading(trial), at: trial.at, day: trial.day })
}

fn Ledger.offer(edit self, offer: Offer) {
  trial = (@owed.get(offer.trial) else fail Impossible {}).trial
  if @playing.has(trial.partner) or @holds.has(trial.partner) { fail Impossible {} }
  @owed.swap_remove(offer.trial)
  @latest_offers[trial.partner] = max(@latest_offer(trial.partner), offer.trial)
  @begin(trial.partner, Playback { purpose: :following(trial), at: offer.at, day: offer.day })
}

fn Ledger.begin_sound_check(edit self, check: SoundCheck) {
  if @playing.has(check.bird) or @holds.has(check.bird) { fail Impossible {} }
  @begin(check.bird, Playback { purpose: :sound_check, at: check.at, day: check.day })
}

fn Ledger.begin(edit self, bird: Text, playback: Playback) {
  proved require if playback.trial() is some(trial) {
    1 <= trial.number <= @trials
      and not @owed.has(trial.number)
      and bird == (if playback.purpose is :leading(_) { trial.leader } else { trial.partner })
      and every _, other in @playing { other.trial()?.number != trial.number }
  }

  @count(bird, playback, 1)
  @playing[bird] = playback
}

fn Ledger.count(edit self, bird: Text, playback: Playback, change: Int) {
  edit count = @counts.get_or_insert((bird, playback.day), DayCount {})
  count.heard += change
  if playback.purpose is not :sound_check { count.place += change }
}

fn Ledger.end(edit self, ending: Ending) {
  Ending { bird, outcome, began, length } = ending
  playback = @playing.swap_remove(bird) else fail Impossible {}
  ended = began + length
  is_sound_check = playback.purpose is :sound_check
  var no_start: Moment? = if is_sound_check { @last_songs.get(bird)?.no_start } else { none }
  if outcome is :not_started {
    no_start = ended
    @count(bird, playback, -1)
  }

  @last_songs[bird] = LastSong { ended, no_start }
  if is_sound_check { return }

  if outcome.is_failure() { @failure_counts[bird] = @failures(bird) + 1 }
  if outcome is :played { @failure_counts.swap_remove(bird) }
  if outcome is :played and playback.purpose is :leading(trial) {
    @owed[trial.number] = Debt { trial, due: began + trial.delay }
  }
}

fn Ledger.hold(edit self, hold: Hold) {
  if @holds.has(hold.bird) { fail Impossible {} }
  @holds[hold.bird] = hold.why
}

fn Ledger.release(edit self, bird: Text) {
  _ = @holds.swap_remove(bird) else fail Impossible {}
  @failure_counts.swap_remove(bird)
}

fn Ledger.shift(edit self, by: Duration) {
  for _, edit debt in @owed { debt.due += by }
  for _, edit song in @last_songs {
    song.ended += by
    if edit song.no_start is some(moment) { moment += by }
  }
}
