// Decides which songs play. It uses no ports: the caller passes in the time, saves the events, and
// only then starts a player for each Permit.
import ./events { ClockStep, Ending, Event, Miss, Offer, Reason, Trial }
import ./lab { Bird, Lab, Pair }
import ./ledger { Debt, Ledger, Playback }
import ./permits { Permit, Request, max_lateness }

pub type Scheduler {
  pub readonly lab: Lab,
  pub readonly ledger: Ledger,
  earlier_trials: Int,  // how many were earned before this run
  pub readonly unsaved: List<Event> = [],
}

pub fn Scheduler.new(take lab: Lab, take ledger: Ledger) -> Scheduler {
  Scheduler { lab, earlier_trials: ledger.trials, ledger }
}

// Returns the events since the last call.
pub fn Scheduler.take_events(edit self) -> List<Event> { replace(edit @unsaved, []) }

fn Scheduler.record(edit self, event: Event) {
  @ledger.apply(event) catch _ { panic("the scheduler only makes events that fit its ledger") }
  @unsaved.push(event)
}

// The permit is for now and today, by the lab's clocks. Its type says that its bird isn't resting.
spec fn is_current(lab: Lab, permit: Permit, now: Moment) -> Bool {
  permit.issued == now
    and permit.day == lab.time_zone.to_local(now).date
    and identical(permit.time_zone, lab.time_zone)
}

// The bird's own limits leave room for a song now, which is wanted at `wanted_at`.
spec fn Scheduler.has_room(
  self,
  bird: Bird,
  song_limit: Duration,
  wanted_at: Moment,
  now: Moment,
) -> Bool {
  not @ledger.playing.has(bird.name)
    and @ledger.heard(bird.name, @lab.time_zone.to_local(now).date) < bird.daily_allowance
    and bird.is_awake(@lab.time_zone, now, wanted_at + 1s + song_limit + 1s)
}

spec fn Scheduler.is_pausing(self, pair: Pair, now: Moment) -> Bool {
  @ledger.last_ended.get(pair.leader.name) is some(ended) and ended <= now < ended + pair.pause
}

// Returns the song that the peck has earned, or fails with the reason why it has earned none.
pub fn Scheduler.peck(edit self, bird: Text, now: Moment) -> Permit {
  // Only a leader's peck changes anything.
  claim if fails { identical(self, old self) }

  // The trial has the song that was granted, and the partner and delay of the leader's own pair.
  claim if succeeds {
    @ledger.playing.get(bird) is some(Playback { trial, role: :leader, .. })
      and @unsaved == old @unsaved + [Event.earned(trial)]
      and result.bird.name == bird
      and trial.leader == bird
      and trial.song == result.song
      and result.start_by == now + 1s
      and any pair in @lab.pairs {
        pair.leader == result.bird
          and pair.songs.has(result.song)
          and pair.song_limit == result.song_limit
          and pair.name == trial.pair
          and pair.partner.name == trial.partner
          and pair.delay == trial.delay
      }
  }

  // A leader is only refused for its own limits, or during the pause after its last song.
  claim if fails and any pair in @lab.pairs { pair.leader.name == bird } {
    any pair in @lab.pairs {
      pair.leader.name == bird
        and (@is_pausing(pair, now) or not @has_room(pair.leader, pair.song_limit, now, now))
    }
  }

  claim if succeeds { is_current(@lab, result, now) }

  // The song is counted, and the count is within the allowance.
  claim if succeeds {
    @ledger.heard(bird, result.day) == (old @ledger).heard(bird, result.day) + 1
      and @ledger.heard(bird, result.day) <= result.bird.daily_allowance
  }

  pair = @pair_led_by(bird)
  if @ledger.last_ended.get(bird) is some(ended) and ended <= now < ended + pair.pause {
    fail Reason.too_soon
  }

  song = pair.songs[@ledger.heard(bird, @lab.day(now)) % pair.songs.size]
  request = Request { bird: pair.leader, song, song_limit: pair.song_limit, wanted_at: now }
  permit = permits.issue(@lab, @ledger, request, now)
  @record(:earned(Trial {
    number: @ledger.trials + 1,
    pair: pair.name,
    leader: bird,
    partner: pair.partner.name,
    song,
    delay: pair.delay,
    at: now,
    day: permit.day,
  }))

  permit
}

fn Scheduler.pair_led_by(self, bird: Str) -> Pair {
  if @lab.pairs.first_where(pair => pair.leader.name == bird) is some(pair) { return pair }
  if @lab.pairs.any(pair => pair.partner.name == bird) { fail Reason.not_a_leader }
  fail Reason.unknown_bird
}

// Settles the songs that have come due. Returns those to play, and records the rest as missed.
pub fn Scheduler.serve_partners(edit self, now: Moment) -> List<Permit> {
  var to_play = List<Permit>()
  for debt in @debts_due(now) {
    permit = @offer(debt.trial.number, now) catch reason {
      // The partner's last song may end in time for this one.
      if reason is not :busy or is_overdue(debt, now) { @miss(debt, reason) }
      continue
    }

    to_play.push(permit)
  }

  to_play
}

// Returns the next moment after `now` at which a song is due.
pub fn Scheduler.next_due(self, now: Moment) -> Moment? {
  @ledger.owed.filter_map((_, debt) => if debt.due > now { debt.due } else { none }).min()
}

fn Scheduler.debts_due(self, now: Moment) -> List<Debt> {
  due = @ledger.owed.filter_map((_, debt) => if debt.due <= now { debt } else { none })
  due.sorted_by(debt => (debt.due, debt.trial.number))
}

fn Scheduler.offer(edit self, number: Int, now: Moment) -> Permit {
  require @ledger.owed.get(number) is some(debt) and debt.due <= now

  claim if fails { identical(self, old self) }

  // The partner gets the song that it's owed, on time, and is then no longer owed it.
  claim if succeeds {
    (old @ledger.owed).get(number) is some(debt)
      and result.bird.name == debt.trial.partner
      and result.song == debt.trial.song
      and debt.due <= result.issued <= result.start_by
      and result.start_by == debt.due + 1s
      and not @ledger.owed.has(number)
  }

  claim if succeeds { is_current(@lab, result, now) }

  // A backlog is never played: no later song of this partner's is due yet.
  claim if succeeds {
    every _, other in old @ledger.owed {
      if other.trial.partner == result.bird.name and other.due <= now {
        other.due <= (old @ledger.owed)[number].due
      }
    }
  }

  // The song is counted, and the count is within the partner's own allowance.
  claim if succeeds {
    name = result.bird.name
    @ledger.heard(name, result.day) == (old @ledger).heard(name, result.day) + 1
      and @ledger.heard(name, result.day) <= result.bird.daily_allowance
      and any pair in @lab.pairs { pair.partner == result.bird }
  }

  debt = @ledger.owed[number]
  Debt { trial, due } = debt
  if @ledger.playing.has(trial.partner) { fail Reason.busy }
  if is_overdue(debt, now) or @is_overtaken(debt, now) { fail Reason.late }
  pair = @lab.pairs.first_where(
    each => each.name == trial.pair and each.partner.name == trial.partner
  ) else fail Reason.reconfigured
  request = Request {
    bird: pair.partner,
    song: trial.song,
    song_limit: pair.song_limit,
    wanted_at: due,
  }

  permit = permits.issue(@lab, @ledger, request, now)
  @record(:offered(Offer {
    trial: number,
    due,
    at: now,
    day: permit.day,
    song_limit: pair.song_limit,
  }))

  permit
}

// Songs can be less than `max_lateness` apart, so being on time isn't enough to rule out a burst.
fn Scheduler.is_overtaken(self, debt: Debt, now: Moment) -> Bool {
  @ledger.owed.any(
    (_, other) => other.trial.partner == debt.trial.partner and debt.due < other.due <= now
  )
}

fn Scheduler.miss(edit self, debt: Debt, reason: Reason) {
  @record(:missed(Miss { trial: debt.trial.number, reason }))
}

// Call this once for each Permit, even if its player was never started.
pub fn Scheduler.finish(edit self, ending: Ending) { @record(:ended(ending)) }

pub fn is_overdue(debt: Debt, now: Moment) -> Bool { now > debt.due + max_lateness }

// Closes the books on the last run. Its players died with it, and nobody knows how far they got.
pub fn Scheduler.recover(edit self, now: Moment) {
  for bird, playback in copy @ledger.playing {
    @finish(Ending { bird, outcome: :interrupted, began: playback.at, length: 0s })
  }

  for debt in @ledger.owed.values() {
    if is_overdue(debt, now) {
      @miss(debt, :daemon_down)
    } else if now < debt.due - debt.trial.delay {
      // By this clock, the leader hasn't heard the song yet.
      @miss(debt, :clock_changed)
    }
  }
}

// Keeps each owed song at its true delay when the wall clock jumps.
pub fn Scheduler.follow_clock(edit self, step: ClockStep) {
  // An earlier run may have had the clock from before the jump or the one from after it, as when a
  // machine boots with the wrong time. So nobody knows when its songs are really due.
  for debt in @ledger.owed.values() {
    if debt.trial.number <= @earlier_trials { @miss(debt, :clock_changed) }
  }

  @record(:clock_set(step))
}
