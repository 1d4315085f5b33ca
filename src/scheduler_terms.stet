// The terms that the scheduler's claims use. None of this is built into the program.
part of scheduler

// The permit is for now and today, by the lab's clocks. Its type says that its bird isn't resting.
spec fn is_current(lab: Lab, permit: Permit, now: Moment) -> Bool {
  permit.issued == now
    and permit.day == lab.time_zone.to_local(now).date
    and identical(permit.time_zone, lab.time_zone)
}

// The bird isn't held, and its limits leave room for a song now, which is wanted at `wanted_at`.
spec fn Scheduler.has_room(
  self,
  bird: Bird,
  song_limit: Duration,
  wanted_at: Moment,
  now: Moment,
) -> Bool {
  not @ledger.playing.has(bird.name)
    and not @ledger.holds.has(bird.name)
    and @ledger.heard(bird.name, @lab.time_zone.to_local(now).date) < bird.daily_allowance
    and bird.is_awake(@lab.time_zone, now, wanted_at + 1s + song_limit + 1s)
}

spec fn Scheduler.is_pausing(self, pair: Pair, now: Moment) -> Bool {
  @ledger.last_songs.get(pair.leader.name) is some(last)
    and (last.ended <= now < last.ended + pair.pause
      or (last.no_start is some(moment) and moment <= now < moment + 1s))
}

// The permit is for the song that's owed and the bird that it's owed to, and is on time.
spec fn repays(lab: Lab, permit: Permit, debt: Debt, now: Moment) -> Bool {
  permit.bird.name == debt.trial.partner
    and permit.song == debt.trial.song
    and debt.due <= now <= permit.start_by
    and permit.start_by == debt.due + 1s
    and is_current(lab, permit, now)
    and any pair in lab.pairs {
      pair.name == debt.trial.pair
        and pair.partner == permit.bird
        and pair.song_limit == permit.song_limit
    }
}

// No later song of this partner's is due yet.
spec fn Scheduler.is_latest(self, debt: Debt, now: Moment) -> Bool {
  every _, other in @ledger.owed {
    if other.trial.partner == debt.trial.partner and other.due <= now { other.due <= debt.due }
  }
}

// The song that's playing to this partner is its latest offer, and none before it was earned later.
spec fn Scheduler.is_in_order(self, before: Ledger, bird: Text) -> Bool {
  @ledger.trial_playing_to(bird) is some(number)
    and before.latest_offer(bird) <= number
    and @ledger.latest_offer(bird) == number
}

// It's the song's time, nothing has overtaken it, its pair is still in the config, and the
// partner's limits leave room.
spec fn Scheduler.is_playable(self, debt: Debt, now: Moment) -> Bool {
  debt.due <= now <= debt.due + 1s
    and @is_latest(debt, now)
    and @ledger.latest_offer(debt.trial.partner) <= debt.trial.number
    and (any pair in @lab.pairs {
      pair.name == debt.trial.pair and pair.partner.name == debt.trial.partner
    })
    and every pair in @lab.pairs {
      if pair.partner.name == debt.trial.partner {
        @has_room(pair.partner, pair.song_limit, debt.due, now)
      }
    }
}

// A changed delay can make two of a partner's songs due at the same moment. Only one can start.
spec fn Scheduler.is_tied(self, debt: Debt) -> Bool {
  any number, other in @ledger.owed {
    number != debt.trial.number
      and other.trial.partner == debt.trial.partner
      and other.due == debt.due
  }
}

spec fn Scheduler.has_missed(self, number: Int) -> Bool {
  not @ledger.owed.has(number)
    and any event in @unsaved { event is :missed(miss) and miss.trial == number }
}

spec fn Scheduler.has_granted(self, debt: Debt, granted: [Permit], now: Moment) -> Bool {
  @ledger.trial_playing_to(debt.trial.partner) == debt.trial.number
    and any permit in granted { repays(@lab, permit, debt, now) }
}

// The song has been counted since `before`, and the count is within the bird's allowance.
spec fn Scheduler.has_counted(self, before: Ledger, permit: Permit) -> Bool {
  heard = @ledger.heard(permit.bird.name, permit.day)
  heard == before.heard(permit.bird.name, permit.day) + 1 and heard <= permit.bird.daily_allowance
}

// Nothing has started or ended for this bird since `before`.
spec fn Scheduler.is_untouched(self, before: Ledger, bird: Text) -> Bool {
  @ledger.playing.get(bird) == before.playing.get(bird)
    and @ledger.latest_offer(bird) == before.latest_offer(bird)
    and every day: time.Date { @ledger.heard(bird, day) == before.heard(bird, day) }
}

// Since `before`, this song has stopped being owed, and no other has changed.
spec fn Scheduler.has_settled_only(self, before: Ledger, number: Int) -> Bool {
  not @ledger.owed.has(number) and every other: Int {
    other == number or @ledger.owed.get(other) == before.owed.get(other)
  }
}

// A song that's due is recorded as missed, or else is still on time, and is granted or waiting.
spec fn Scheduler.has_served(self, debt: Debt, granted: [Permit], now: Moment) -> Bool {
  is_waiting = @ledger.owed.get(debt.trial.number) == debt
    and @ledger.playing.has(debt.trial.partner)
    and not @ledger.holds.has(debt.trial.partner)
  @has_missed(debt.trial.number)
    or (now <= debt.due + 1s and (is_waiting or @has_granted(debt, granted, now)))
}

// No bird's count or place has changed since `before`.
spec fn Scheduler.has_same_counts(self, before: Ledger) -> Bool {
  every bird: Text, day: time.Date {
    @ledger.heard(bird, day) == before.heard(bird, day)
      and @ledger.place(bird, day) == before.place(bird, day)
  }
}

spec fn is_in_config(lab: Lab, bird: Text) -> Bool {
  any pair in lab.pairs { pair.leader.name == bird or pair.partner.name == bird }
}

// Since `before`, no count, no song that's owed or playing, and no other bird's hold has changed.
spec fn Scheduler.has_changed_only_hold(self, before: Ledger, bird: Text) -> Bool {
  @has_same_counts(before)
    and identical(@ledger.owed, before.owed)
    and identical(@ledger.playing, before.playing)
    and every other: Text {
      other == bird or @ledger.holds.get(other) == before.holds.get(other)
    }
}

spec fn Scheduler.has_reached_failure_limit(self, bird: Text) -> Bool {
  pair = @lab.pairs.first_where(each => each.leader.name == bird or each.partner.name == bird)
  pair?.hold_after_failures is some(limit) and @ledger.failures(bird) >= limit
}
