// The limits that protect a bird. A player can't be started without a Permit, and `issue` is the
// only way to get one.
import time
import zone { Zone }
import ./deadlines
import ./events { Reason }
import ./lab { Bird, Lab }
import ./ledger { Ledger }

// Leave to play one song to one bird.
pub unique type Permit {
  pub readonly bird: Bird,
  pub readonly song: Text,
  pub readonly song_limit: Duration,
  pub readonly day: time.Date,
  pub readonly issued: Moment,
  pub readonly start_by: Moment,
  pub readonly silent_by: Moment,
  pub readonly time_zone: ProofOnly<Zone>,
}
  claim @bird.is_awake(@time_zone, @issued, @silent_by)
  claim @silent_by == @start_by + @song_limit + 1s

pub data SongRequest { bird: Bird, song: Text, song_limit: Duration, wanted_at: Moment }

pub fn issue(lab: Lab, ledger: Ledger, request: SongRequest, now: Moment) -> Permit {
  claim if succeeds {
    result.bird == request.bird
      and result.song == request.song
      and result.song_limit == request.song_limit
      and result.issued == now
      and identical(result.time_zone, lab.time_zone)
      and result.start_by == request.wanted_at + 1s
      and result.silent_by == result.start_by + request.song_limit + 1s
  }

  // The bird has a song left today, isn't hearing one now, and isn't held.
  claim if succeeds {
    result.day == lab.time_zone.to_local(now).date
      and ledger.heard(request.bird.name, result.day) < request.bird.daily_allowance
      and not ledger.playing.has(request.bird.name)
      and not ledger.holds.has(request.bird.name)
  }

  // The bird isn't resting at any moment when the song could be heard.
  spec is_awake =
    request.bird.is_awake(lab.time_zone, now, request.wanted_at + 1s + request.song_limit + 1s)
  claim if succeeds { is_awake }

  // A song is only refused for a reason that's true.
  claim if fails reason {
    match reason {
      :held => ledger.holds.has(request.bird.name)
      :busy => ledger.playing.has(request.bird.name)
      :resting => not is_awake
      :allowance_used => ledger.heard(request.bird.name, lab.time_zone.to_local(now).date)
        >= request.bird.daily_allowance
      else => false
    }
  }

  SongRequest { bird, song, song_limit, wanted_at } = request
  day = lab.day(now)
  start_by = deadlines.start_by(wanted_at)
  silent_by = deadlines.silent_by(wanted_at, song_limit)
  if ledger.holds.has(bird.name) { fail Reason.held }
  if ledger.playing.has(bird.name) { fail Reason.busy }
  if bird.rests_between(lab.time_zone, now, silent_by) { fail Reason.resting }
  if ledger.heard(bird.name, day) >= bird.daily_allowance { fail Reason.allowance_used }
  Permit {
    bird,
    song,
    song_limit,
    day,
    issued: now,
    start_by,
    silent_by,
    time_zone: proof_only(lab.time_zone),
  }
}

// A song is saved in the journal before it starts, and a slow disk can make that take any time.
pub fn Permit.allows_start(self, lab: Lab, now: Moment) -> Bool {
  // It starts on time, and on the day whose allowance it used.
  claim result == (@issued <= now <= @start_by and lab.time_zone.to_local(now).date == @day)

  // It can run to its limit, and take a second to fall silent, before the bird rests.
  claim if result { @bird.is_awake(@time_zone, now, now + @song_limit + 1s) }

  @issued <= now <= @start_by and lab.day(now) == @day
}

// Once this is false, the player has to be killed.
pub fn Permit.allows_playing(self, now: Moment) -> Bool {
  // A player that's left to run has a second to fall silent before the bird rests.
  claim if result { @bird.is_awake(@time_zone, now, now + 1s) }

  // One that started on time is left until its limit.
  claim every began: Moment {
    if @issued <= began <= @start_by and began <= now <= began + @song_limit { result }
  }

  @issued <= now <= @start_by + @song_limit
}
