// Decides which songs play. It uses no ports: the caller passes in the time, saves the events, and
// only then starts a player for each Permit.
import ./events { Ending, Event, Reason, Trial }
import ./lab { Lab, Pair }
import ./ledger { Ledger }
import ./permits { Permit, Request }

pub type Scheduler { pub readonly lab: Lab, pub readonly ledger: Ledger, unsaved: List<Event> = [] }

pub fn Scheduler.new(take lab: Lab, take ledger: Ledger) -> Scheduler { Scheduler { lab, ledger } }

// Returns the events since the last call.
pub fn Scheduler.take_events(edit self) -> List<Event> { replace(edit @unsaved, []) }

fn Scheduler.record(edit self, event: Event) {
  @ledger.apply(event) catch _ { panic("the scheduler only makes events that fit its ledger") }
  @unsaved.push(event)
}

// Returns the song that the peck has earned, or fails with the reason why it has earned none.
pub fn Scheduler.peck(edit self, bird: Text, now: Moment) -> Permit {
  // Only a leader's peck changes anything.
  claim if fails { identical(self, old self) }
  claim if succeeds {
    result.bird.name == bird and any pair in @lab.pairs { pair.leader == result.bird }
  }

  // The song is counted, and the count is within the allowance.
  claim if succeeds {
    @ledger.heard(bird, result.day) == (old @ledger).heard(bird, result.day) + 1
      and @ledger.heard(bird, result.day) <= result.bird.daily_allowance
  }

  pair = @pair_led_by(bird)
  if @ledger.last_ended.get(bird) is some(ended) and ended <= now < ended + pair.pause {
    fail Reason.too_soon
  }

  song = pair.songs[@ledger.heard(bird, @lab.day(now)) % pair.songs.size]
  request = Request { bird: pair.leader, song, song_limit: pair.song_limit, wanted_at: now }
  permit = permits.issue(@lab, @ledger, request, now)
  @record(:earned(Trial {
    number: @ledger.trials + 1,
    pair: pair.name,
    leader: bird,
    partner: pair.partner.name,
    song,
    delay: pair.delay,
    at: now,
    day: permit.day,
  }))

  permit
}

fn Scheduler.pair_led_by(self, bird: Str) -> Pair {
  if @lab.pairs.first_where(pair => pair.leader.name == bird) is some(pair) { return pair }
  if @lab.pairs.any(pair => pair.partner.name == bird) { fail Reason.not_a_leader }
  fail Reason.unknown_bird
}

// Call this once for each Permit, even if its player was never started.
pub fn Scheduler.finish(edit self, ending: Ending) { @record(:ended(ending)) }
