// The limits that protect a bird. A player can't be started without a Permit, and `issue` is the
// only way to get one.
import time
import ./events { Reason }
import ./lab { Bird, Lab }
import ./ledger { Ledger }

// A song starts within this long of the moment that it's wanted, or not at all.
pub const max_lateness = 1s

// How long a player may take to fall silent, once it has run out of time.
pub const time_to_silence = 1s

// Leave to play one song to one bird. The bird isn't resting from `issued` to `silent_by`.
pub unique type Permit {
  pub readonly bird: Bird,
  pub readonly song: Text,
  pub readonly song_limit: Duration,
  pub readonly day: time.Date,
  pub readonly issued: Moment,
  pub readonly start_by: Moment,
  pub readonly silent_by: Moment,
}

pub data Request { bird: Bird, song: Text, song_limit: Duration, wanted_at: Moment }

pub fn issue(lab: Lab, ledger: Ledger, request: Request, now: Moment) -> Permit {
  claim if succeeds {
    result.bird == request.bird
      and result.song == request.song
      and result.song_limit == request.song_limit
      and result.issued == now
      and result.start_by == request.wanted_at + 1s
      and result.silent_by == result.start_by + request.song_limit + 1s
  }

  // The bird has a song left today, and isn't hearing one now.
  claim if succeeds {
    result.day == lab.time_zone.to_local(now).date
      and ledger.heard(request.bird.name, result.day) < request.bird.daily_allowance
      and not ledger.playing.has(request.bird.name)
  }

  // The bird isn't resting at any moment when the song could be heard.
  claim if succeeds {
    every rest in request.bird.rest {
      every moment: Moment {
        if now <= moment <= result.silent_by { not rest.covers_moment(lab.time_zone, moment) }
      }
    }
  }

  Request { bird, song, song_limit, wanted_at } = request
  day = lab.day(now)
  start_by = wanted_at + max_lateness
  silent_by = start_by + song_limit + time_to_silence
  if ledger.playing.has(bird.name) { fail Reason.busy }
  for rest in bird.rest {
    if rest.overlaps(lab.time_zone, now, silent_by) { fail Reason.resting }
  }

  if ledger.heard(bird.name, day) >= bird.daily_allowance { fail Reason.allowance_used }
  Permit { bird, song, song_limit, day, issued: now, start_by, silent_by }
}

// A song is saved in the journal before it starts, and a slow disk can make that take any time.
pub fn Permit.allows_start(self, lab: Lab, now: Moment) -> Bool {
  @issued <= now <= @start_by and lab.day(now) == @day
}

// Once this is false, the player has to be killed.
pub fn Permit.allows_playing(self, now: Moment) -> Bool {
  @issued <= now <= @silent_by - time_to_silence
}
