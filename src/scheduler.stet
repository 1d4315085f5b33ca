// Decides which songs play. It uses no ports: the caller passes in the time, saves the events, and
// only then starts a player for each Permit.
import time
import ./events {
  ClockStep, Ending, Event, Hold, HoldCause, Miss, Offer, Reason, Release, SoundCheck, Trial,
}
import ./lab { Bird, Lab, Pair }
import ./ledger { Debt, Ledger }
import ./permits { Permit, SongRequest }

part scheduler_terms

// A song that never started uses no allowance, so only this keeps a stuck key from filling a disk.
const min_pause_after_no_start = 1s

pub type Scheduler {
  pub readonly lab: Lab,
  pub readonly ledger: Ledger,
  earlier_trials: Int,  // how many were earned before this run
  pub readonly unsaved: List<Event> = [],
  pub readonly handed_over: ProofOnly<Ledger>,  // the ledger when events were last taken
}
  // Every change to the ledger is waiting to be saved, or has been handed over.
  claim @handed_over.replayed(@unsaved) is some(replayed) and identical(replayed, @ledger)
  claim every method except [take_events] {
    (old @unsaved).is_prefix_of(@unsaved) and identical(@handed_over, old @handed_over)
  }
  claim every method {
    identical(@lab, old @lab) and @earlier_trials == old @earlier_trials
  }
  // Only a release ends a hold, and only a command or an ending begins one.
  claim every method except [record, release] {
    every bird, why in old @ledger.holds { @ledger.holds.get(bird) == why }
  }
  claim every method except [record, hold, release, finish] {
    identical(@ledger.holds, old @ledger.holds)
  }

pub fn Scheduler.new(take lab: Lab, take ledger: Ledger) -> Scheduler {
  claim identical(result.handed_over, old ledger) and result.unsaved.is_empty()
  claim result.earlier_trials == (old ledger).trials

  Scheduler { lab, earlier_trials: ledger.trials, handed_over: proof_only(ledger), ledger }
}

// Returns the events since the last call.
pub fn Scheduler.take_events(edit self) -> List<Event> {
  claim (old @handed_over).replayed(result) is some(replayed) and identical(replayed, @ledger)
  claim identical(@ledger, old @ledger) and @unsaved.is_empty()

  @handed_over = proof_only(@ledger)
  replace(edit @unsaved, [])
}

fn Scheduler.record(edit self, event: Event) {
  @ledger.apply(event) catch _ { panic("the scheduler only makes events that fit its ledger") }
  @unsaved.push(event)
}

// Returns the song that the peck has earned, or fails with the reason why it has earned none.
pub fn Scheduler.peck(edit self, bird: Text, now: Moment) -> Permit {
  // Only a leader's peck changes anything.
  claim if fails { identical(self, old self) }

  // The trial has the song that was granted, and the partner and delay of the leader's own pair.
  claim if succeeds {
    @ledger.playing.get(bird)?.purpose is some(:leading(trial))
      and @unsaved == old @unsaved + [Event.earned(trial)]
      and result.bird.name == bird
      and trial.leader == bird
      and trial.song == result.song
      and result.start_by == now + 1s
      and any pair in @lab.pairs {
        pair.leader == result.bird
          and not (old self).is_pausing(pair, now)
          and pair.songs.get((old @ledger).place(bird, result.day) % pair.songs.size) == result.song
          and pair.song_limit == result.song_limit
          and pair.name == trial.pair
          and pair.partner.name == trial.partner
          and pair.delay == trial.delay
      }
  }

  // A held leader is always refused, and that's the reason that it's given.
  claim (fails :held)
    == ((old @ledger.holds).has(bird) and any pair in @lab.pairs { pair.leader.name == bird })

  // A leader is only refused for a hold or its own limits, or during the pause after its last song.
  claim if fails and any pair in @lab.pairs { pair.leader.name == bird } {
    any pair in @lab.pairs {
      pair.leader.name == bird
        and (@is_pausing(pair, now) or not @has_room(pair.leader, pair.song_limit, now, now))
    }
  }

  claim if succeeds {
    is_current(@lab, result, now) and @has_counted(old @ledger, result)
  }

  pair = @pair_led_by(bird)
  if @ledger.holds.has(bird) { fail Reason.held }
  if @ledger.playing.has(bird) { fail Reason.busy }  // A sound check can play during a pause.
  if @ledger.last_songs.get(bird) is some(last) {
    if last.ended <= now < last.ended + pair.pause { fail Reason.too_soon }
    if last.no_start is some(moment) and moment <= now < moment + min_pause_after_no_start {
      fail Reason.too_soon
    }
  }

  song = pair.songs[@ledger.place(bird, @lab.day(now)) % pair.songs.size]
  request = SongRequest { bird: pair.leader, song, song_limit: pair.song_limit, wanted_at: now }
  permit = permits.issue(@lab, @ledger, request, now)
  @record(:earned(Trial {
    number: @ledger.trials + 1,
    pair: pair.name,
    leader: bird,
    partner: pair.partner.name,
    song,
    delay: pair.delay,
    at: now,
    day: permit.day,
  }))

  permit
}

fn Scheduler.pair_led_by(self, bird: Str) -> Pair {
  claim if succeeds { @lab.pairs.has(result) and result.leader.name == bird }

  if @lab.pairs.first_where(pair => pair.leader.name == bird) is some(pair) { return pair }
  if @lab.pairs.any(pair => pair.partner.name == bird) { fail Reason.not_a_leader }
  fail Reason.unknown_bird
}

// Returns the song with which to try the bird's speaker, or fails with the reason why it can't
// play.
pub fn Scheduler.sound_check(edit self, bird: Text, now: Moment) -> Permit {
  claim if fails { identical(self, old self) }

  // It's the first song of the bird's own pair, and is recorded as a sound check.
  claim if succeeds {
    @unsaved
        == old @unsaved
          + [Event.sound_check(SoundCheck { bird, song: result.song, at: now, day: result.day })]
      and result.bird.name == bird
      and result.start_by == now + 1s
      and any pair in @lab.pairs {
        (pair.leader == result.bird or pair.partner == result.bird)
          and pair.songs.first() == result.song
          and pair.song_limit == result.song_limit
      }
  }

  // It obeys the bird's limits, as any song does.
  claim if succeeds {
    is_current(@lab, result, now)
      and (old self).has_room(result.bird, result.song_limit, now, now)
      and @has_counted(old @ledger, result)
  }

  // Nothing else refuses it, not even a leader's pause.
  claim (fails :unknown_bird) == not is_in_config(@lab, bird)
  claim if fails and is_in_config(@lab, bird) {
    any pair in @lab.pairs {
      (pair.leader.name == bird and not @has_room(pair.leader, pair.song_limit, now, now))
        or (pair.partner.name == bird and not @has_room(pair.partner, pair.song_limit, now, now))
    }
  }

  pair = @lab.pair_of(bird) else fail Reason.unknown_bird
  request = SongRequest {
    bird: if pair.leader.name == bird { pair.leader } else { pair.partner },
    song: pair.songs[0],
    song_limit: pair.song_limit,
    wanted_at: now,
  }

  permit = permits.issue(@lab, @ledger, request, now)
  @record(:sound_check(SoundCheck { bird, song: permit.song, at: now, day: permit.day }))
  permit
}

// The caller has to stop any song that the bird is hearing.
pub fn Scheduler.hold(edit self, bird: Text, now: Moment) {
  claim succeeds == is_in_config(@lab, bird)
  claim @has_changed_only_hold(old @ledger, bird)
  claim if fails or (old @ledger.holds).has(bird) {
    identical(self, old self)
  } else {
    @ledger.holds.get(bird) == HoldCause.by_hand
  }

  if @lab.pair_of(bird) is none { fail Reason.unknown_bird }
  if not @ledger.holds.has(bird) { @record(:held(Hold { bird, why: :by_hand, at: now })) }
}

// Serve the partners first, or a song that came due during the hold could still play.
pub fn Scheduler.release(edit self, bird: Text, now: Moment) {
  claim succeeds == is_in_config(@lab, bird)
  claim @has_changed_only_hold(old @ledger, bird)
  claim if fails or not (old @ledger.holds).has(bird) {
    identical(self, old self)
  } else {
    not @ledger.holds.has(bird)
  }

  if @lab.pair_of(bird) is none { fail Reason.unknown_bird }
  if @ledger.holds.has(bird) { @record(:released(Release { bird, at: now })) }
}

// Settles the songs that have come due. Returns those to play, and records the rest as missed.
pub fn Scheduler.serve_partners(edit self, now: Moment) -> List<Permit> {
  // Each song was owed, is on time, isn't part of a backlog, and is within its bird's allowance.
  claim every permit in result {
    @has_counted(old @ledger, permit)
      and @ledger.trial_playing_to(permit.bird.name) is some(number)
      and (old @ledger.owed).get(number) is some(debt)
      and repays(@lab, permit, debt, now)
      and (old self).is_latest(debt, now)
  }

  // No partner is granted a song that was earned before one that it has been granted already.
  claim every permit in result { @is_in_order(old @ledger, permit.bird.name) }
  claim every bird: Text {
    @is_untouched(old @ledger, bird) or any permit in result { permit.bird.name == bird }
  }

  // A held partner is granted nothing, and what's due to it is missed at once.
  claim every permit in result { not @ledger.holds.has(permit.bird.name) }
  claim every number, debt in old @ledger.owed {
    if debt.due <= now and @ledger.holds.has(debt.trial.partner) { @has_missed(number) }
  }

  // No bird gets two at once.
  claim every j in 0..result.size {
    every i in 0..j { result[i].bird.name != result[j].bird.name }
  }

  // A song that's due and allowed is granted.
  claim every _, debt in old @ledger.owed {
    if (old self).is_playable(debt, now) and not (old self).is_tied(debt) {
      @has_granted(debt, result, now)
    }
  }

  // An overdue or overtaken song is recorded as missed, and any other that isn't due is left alone.
  // In between, a song only stays owed while its partner is hearing another.
  claim every number, debt in old @ledger.owed {
    if number < @ledger.latest_offer(debt.trial.partner) {
      @has_missed(number)
    } else if now < debt.due {
      @ledger.owed.get(number) == debt
    } else {
      @has_served(debt, result, now)
    }
  }

  spec before = self
  var to_play = List<Permit>()
  debts = @debts_due(now)
  for at, debt in debts {
    invariant identical(@lab, before.lab) and identical(@ledger.holds, before.ledger.holds)
    invariant every number, each in @ledger.owed { before.ledger.owed.get(number) == each }
    invariant every number, each in before.ledger.owed {
      if now < each.due { @ledger.owed.get(number) == each }
    }

    invariant every i in at..debts.size { @ledger.owed.get(debts[i].trial.number) == debts[i] }
    invariant every i in 0..at { @has_served(debts[i], to_play, now) }
    invariant every number, each in before.ledger.owed {
      @ledger.owed.has(number) or (at > 0 and each.due <= debts[at - 1].due)
    }

    invariant every bird: Text {
      @ledger.playing.has(bird) or @is_untouched(before.ledger, bird)
    }

    invariant every permit in to_play {
      @has_counted(before.ledger, permit)
        and @ledger.trial_playing_to(permit.bird.name) is some(number)
        and before.ledger.owed.get(number) is some(each)
        and repays(@lab, permit, each, now)
        and before.is_latest(each, now)
    }

    invariant every permit in to_play { not @ledger.holds.has(permit.bird.name) }
    invariant every permit in to_play { @is_in_order(before.ledger, permit.bird.name) }
    invariant every bird: Text {
      @is_untouched(before.ledger, bird) or any permit in to_play { permit.bird.name == bird }
    }

    invariant every j in 0..to_play.size {
      every i in 0..j { to_play[i].bird.name != to_play[j].bird.name }
    }

    invariant every i, each in debts {
      if before.is_playable(each, now) and not before.is_tied(each) {
        if i < at {
          @has_granted(each, to_play, now)
        } else {
          not @ledger.playing.has(each.trial.partner)
        }
      }
    }

    permit = @offer(debt.trial.number, now) catch reason {
      // The partner's last song may end in time for this one.
      if reason is not :busy or debt.is_overdue(now) { @miss(debt, reason) }
      continue
    }

    to_play.push(permit)
  }

  @miss_overtaken()
  to_play
}

// Besides this round's, it finds any that an older version left owed.
fn Scheduler.miss_overtaken(edit self) {
  claim every bird: Text { @is_untouched(old @ledger, bird) }
  claim every number, debt in old @ledger.owed {
    if (old @ledger).is_overtaken(debt) {
      @has_missed(number)
    } else {
      @ledger.owed.get(number) == debt
    }
  }

  claim every number, _ in @ledger.owed { (old @ledger.owed).has(number) }

  overtaken =
    @ledger.owed.filter_map((_, debt) => if @ledger.is_overtaken(debt) { debt } else { none })
  for at, debt in overtaken {
    invariant every bird: Text { @is_untouched(old @ledger, bird) }
    invariant every number, _ in @ledger.owed { (old @ledger.owed).has(number) }
    invariant every number, each in old @ledger.owed {
      (old @ledger).is_overtaken(each) or @ledger.owed.get(number) == each
    }

    invariant every i in 0..at { @has_missed(overtaken[i].trial.number) }

    @miss(debt, :overtaken)
  }
}

// This is how far the rule against bursts reaches. Either of two songs may start up to a second
// late, so the gap between them may be up to a second shorter or longer than it was meant to be.
pub proof fn keeps_spacing(
  lab: Lab,
  first: Permit,
  first_debt: Debt,
  second: Permit,
  second_debt: Debt,
) {
  require repays(lab, first, first_debt, first.issued),
    repays(lab, second, second_debt, second.issued)

  claim every first_start: Moment, second_start: Moment {
    if first.allows_start(lab, first_start) and second.allows_start(lab, second_start) {
      -1s <= (second_start - first_start) - (second_debt.due - first_debt.due) <= 1s
    }
  }
}

// Returns the next moment after `now` at which a song is due.
pub fn Scheduler.next_due(self, now: Moment) -> Moment? {
  claim every _, debt in @ledger.owed {
    if now < debt.due { result is some(next) and now < next <= debt.due }
  }

  @ledger.owed.filter_map((_, debt) => if debt.due > now { debt.due } else { none }).min()
}

fn Scheduler.debts_due(self, now: Moment) -> List<Debt> {
  claim every debt in result {
    debt.due <= now and @ledger.owed.get(debt.trial.number) == debt
  }

  claim every _, debt in @ledger.owed {
    if debt.due <= now { result.has(debt) }
  }

  claim every j in 0..result.size {
    every i in 0..j {
      result[i].due <= result[j].due and result[i].trial.number != result[j].trial.number
    }
  }

  due = @ledger.owed.filter_map((_, debt) => if debt.due <= now { debt } else { none })
  prove every j in 0..due.size {
    every i in 0..j { due[i].trial.number != due[j].trial.number }
  }

  due.sorted_by(debt => (debt.due, debt.trial.number))
}

fn Scheduler.offer(edit self, number: Int, now: Moment) -> Permit {
  require @ledger.owed.get(number) is some(debt) and debt.due <= now

  claim if fails { identical(self, old self) }

  // A hold outranks these three causes, and is only given if it's true.
  spec partner = (old @ledger.owed)[number].trial.partner
  claim if fails :resting | :allowance_used | :busy { not @ledger.holds.has(partner) }
  claim if fails :held { @ledger.holds.has(partner) }
  claim if succeeds { not @ledger.holds.has(partner) }

  claim if fails :busy { @ledger.playing.has(@ledger.owed[number].trial.partner) }
  claim if (old self).is_playable((old @ledger.owed)[number], now) { succeeds }

  // The partner gets the song that it's owed, on time, and never out of a backlog.
  claim if succeeds {
    (old @ledger.owed).get(number) is some(debt)
      and repays(@lab, result, debt, now)
      and (old self).is_latest(debt, now)
  }

  // The report is told when it was due, and how long it may take.
  claim if succeeds {
    @unsaved.last() is some(:offered(offer))
      and offer.trial == number
      and offer.due == (old @ledger.owed)[number].due
      and offer.song_limit == result.song_limit
  }

  // It's counted, and is then no longer owed.
  claim if succeeds {
    @has_counted(old @ledger, result)
      and @is_in_order(old @ledger, result.bird.name)
      and @has_settled_only(old @ledger, number)
      and @ledger.trial_playing_to(result.bird.name) == number
      and every bird: Text { bird == result.bird.name or @is_untouched(old @ledger, bird) }
      and not (old @ledger.playing).has(result.bird.name)
  }

  debt = @ledger.owed[number]
  Debt { trial, due } = debt

  // A song that's refused as `busy` stays owed for a second, so it could play after a release. So a
  // held partner's goes on to be missed at once: `issue` refuses it as `held`, if nothing else has.
  if @ledger.playing.has(trial.partner) and not @ledger.holds.has(trial.partner) {
    fail Reason.busy
  }

  if debt.is_overdue(now) or @is_in_backlog(debt, now) { fail Reason.late }
  if @ledger.is_overtaken(debt) { fail Reason.overtaken }
  pair = @lab.pairs.first_where(
    each => each.name == trial.pair and each.partner.name == trial.partner
  ) else fail Reason.reconfigured
  request = SongRequest {
    bird: pair.partner,
    song: trial.song,
    song_limit: pair.song_limit,
    wanted_at: due,
  }

  permit = permits.issue(@lab, @ledger, request, now)
  @record(:offered(Offer {
    trial: number,
    due,
    at: now,
    day: permit.day,
    song_limit: pair.song_limit,
  }))

  permit
}

// Songs can be less than a second apart, so being on time isn't enough to rule out a burst.
fn Scheduler.is_in_backlog(self, debt: Debt, now: Moment) -> Bool {
  @ledger.owed.any(
    (_, other) => other.trial.partner == debt.trial.partner and debt.due < other.due <= now
  )
}

fn Scheduler.miss(edit self, debt: Debt, reason: Reason) {
  claim @has_missed(debt.trial.number) and @has_settled_only(old @ledger, debt.trial.number)
  claim every bird: Text { @is_untouched(old @ledger, bird) }

  @record(:missed(Miss { trial: debt.trial.number, reason }))
}

// Call this once for each Permit, even if its player was never started. Returns true if it has held
// the bird for its failures.
pub fn Scheduler.finish(edit self, ending: Ending, now: Moment) -> Bool {
  // The hold is saved along with the failure, so no crash can come between them.
  spec hold = Event.held(Hold { bird: ending.bird, why: :failures, at: now })
  claim if result {
    @unsaved == old @unsaved + [Event.ended(ending)] + [hold] and @ledger.holds.has(ending.bird)
  } else {
    @unsaved == old @unsaved + [Event.ended(ending)]
  }

  // A free bird is held just when a failure leaves its count at its pair's number or above.
  claim result
    == (ending.outcome is :failed | :timed_out | :not_started
      and not (old @ledger).is_in_sound_check(ending.bird)
      and not (old @ledger.holds).has(ending.bird)
      and @has_reached_failure_limit(ending.bird))

  bird = ending.bird
  is_sound_check = @ledger.playing.get(bird)?.purpose is some(:sound_check)
  @record(:ended(ending))
  if is_sound_check or not ending.outcome.is_failure() or @ledger.holds.has(bird) { return false }
  limit = @lab.pair_of(bird)?.hold_after_failures else return false
  if @ledger.failures(bird) < limit { return false }
  @record(:held(Hold { bird, why: :failures, at: now }))
  true
}

// Closes the books on the last run. Its players died with it, and nobody knows how far they got.
pub fn Scheduler.recover(edit self, now: Moment) {
  // The songs that were playing are over. They still count, and no partner comes to be owed them.
  claim every bird: Text { not @ledger.playing.has(bird) }
  claim @has_same_counts(old @ledger)
  claim every number, _ in @ledger.owed { (old @ledger.owed).has(number) }

  // An owed song keeps its time, or is recorded as missed if that has passed or makes no sense.
  claim every number, debt in old @ledger.owed {
    if debt.due - debt.trial.delay <= now <= debt.due + 1s {
      @ledger.owed.get(number) == debt
    } else {
      @has_missed(number)
    }
  }

  playing = @ledger.playing
  for bird, playback in playing {
    invariant @has_same_counts(old @ledger) and identical(@ledger.owed, old @ledger.owed)
    invariant every other, _ in @ledger.playing { _rest.has(other) }

    @record(:ended(Ending { bird, outcome: :interrupted, began: playback.at, length: 0s }))
  }

  owed = @ledger.owed
  for _, debt in owed {
    invariant @has_same_counts(old @ledger) and every bird: Text { not @ledger.playing.has(bird) }
    invariant every number, _ in @ledger.owed { (old @ledger.owed).has(number) }
    invariant every number, each in old @ledger.owed {
      if _rest.has(number) or each.due - each.trial.delay <= now <= each.due + 1s {
        @ledger.owed.get(number) == each
      } else {
        @has_missed(number)
      }
    }

    if debt.is_overdue(now) {
      @miss(debt, :daemon_down)
    } else if now < debt.due - debt.trial.delay {
      // By this clock, the leader hasn't heard the song yet.
      @miss(debt, :clock_changed)
    }
  }
}

// Keeps each owed song at its true delay when the wall clock jumps.
pub fn Scheduler.follow_clock(edit self, step: ClockStep) {
  claim every bird: Text { @is_untouched(old @ledger, bird) }
  claim every number, _ in @ledger.owed { (old @ledger.owed).has(number) }
  claim every number, debt in old @ledger.owed {
    if number > @earlier_trials {
      @ledger.owed.get(number) == Debt { ..debt, due: debt.due + step.by }
    } else {
      @has_missed(number)
    }
  }

  // An earlier run may have had the clock from before the jump or the one from after it, as when a
  // machine boots with the wrong time. So nobody knows when its songs are really due.
  owed = @ledger.owed
  for _, debt in owed {
    invariant every bird: Text { @is_untouched(old @ledger, bird) }
    invariant every number, each in old @ledger.owed {
      if _rest.has(number) or number > @earlier_trials {
        @ledger.owed.get(number) == each
      } else {
        @has_missed(number)
      }
    }

    if debt.trial.number <= @earlier_trials { @miss(debt, :clock_changed) }
  }

  @record(:clock_set(step))
}
