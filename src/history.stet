// What came of each song, for both birds, and of each hold, as the journal tells it.
import ./deadlines
import ./events { Ending, Event, Hold, Outcome, Reason, Trial }
import ./ledger { Ledger }

pub type History {
  ledger: Ledger,
  pub readonly songs: List<Song> = [],
  pub readonly holds: List<HoldPeriod> = [],
}
  // Every trial is listed once, in order, and each of its endings is the right bird's.
  claim @songs.size == @ledger.trials
  claim every at, song in @songs {
    song.trial.number == at + 1
      and (song.leader is none or song.leader?.bird == song.trial.leader)
      and (song.partner is none or song.partner?.bird == song.trial.partner)
  }
  // The list agrees with the ledger about what's owed, and what's playing.
  claim every at, song in @songs {
    is_owed =
      song.leader?.outcome == Outcome.played and song.offered is none and song.missed is none
    @ledger.owed.get(at + 1)?.trial == if is_owed { song.trial } else { none }
  }
  claim every _, playback in @ledger.playing {
    if playback.trial() is some(trial) {
      @songs.get(trial.number - 1) is some(song)
        and song.trial == trial
        and song.missed is none
        and if playback.purpose is :leading(_) {
          song.leader is none and song.offered is none
        } else {
          song.offered is not none
        }
    }
  }

pub data Song {
  trial: Trial,
  earned_at: Moment,  // the trial's `at`, which moves if the clock is set during the leader's song
  leader: Ending? = none,
  partner: Ending? = none,
  offered: Offered? = none,
  missed: Reason? = none,
}

// The times that the partner was given, once it has been offered a song.
pub data Offered { due: Moment, song_limit: Duration }

pub data HoldPeriod { hold: Hold, until: Moment? = none }

pub type Result =
  | matched
  | mismatch(Text)  // why the partner didn't hear the whole song
  | pending         // The partner is owed the song, and may still hear it.
  | not_owed        // It hasn't played to its end for the leader.

pub fn History.new() -> History { History { ledger: Ledger.new() } }

pub fn History.add(edit self, event: Event) {
  // A song's endings only come from the journal, and from the player that was playing that song.
  claim every at, was in old @songs {
    @songs.get(at) is some(song)
      and if succeeds
          and event is :ended(ending)
          and (old @ledger.playing).get(ending.bird) is some(playback)
          and playback.trial()?.number == at + 1 {
            song
              == if playback.purpose is :leading(_) {
                Song { ..was, leader: ending }
              } else {
                Song { ..was, partner: ending }
              }
          } else {
            song.leader == was.leader and song.partner == was.partner
          }
  }

  claim if succeeds and event is :earned(trial) {
    @songs.last() == Song { trial, earned_at: trial.at }
  }

  claim if event is not :clock_set(_) {
    every at, was in old @songs { @songs.get(at)?.earned_at == was.earned_at }
  }

  claim if succeeds and event is :offered(offer) {
    @songs.get(offer.trial - 1) is some(song)
      and song.offered
        == Offered { due: offer.due, song_limit: offer.song_limit else song.trial.delay }
  }

  // Every hold is added at the end of the list, and only its bird's release can end it.
  claim if succeeds and event is :held(hold) {
    @holds == old @holds + [HoldPeriod { hold }]
  } else {
    @holds.size == (old @holds).size
  }

  claim every at, was in old @holds {
    @holds.get(at) == was
      or (event is :released(release)
        and release.bird == was.hold.bird
        and @holds.get(at) == HoldPeriod { ..was, until: release.at })
  }

  ended = if event is :ended(ending) { copy @ledger.playing.get(ending.bird) } else { none }

  // This refuses any event that names a trial which doesn't exist.
  @ledger.apply(event)
  match event {
    :earned(trial) => @songs.push(Song { trial, earned_at: trial.at })
    :offered(offer) => {
      edit song = @songs[offer.trial - 1]
      song_limit = offer.song_limit else song.trial.delay  // No config has a longer limit.
      song.offered = Offered { due: offer.due, song_limit }
    }
    :sound_check(_) => {}
    :missed(miss) => @songs[miss.trial - 1].missed = miss.reason
    :ended(ending) => {
      playback = ended else panic("the ledger refuses an ending with no playback")
      match playback.purpose {
        :leading(trial) => @songs[trial.number - 1].leader = ending
        :following(trial) => @songs[trial.number - 1].partner = ending
        :sound_check => {}
      }
    }
    // A song that's playing will have its start dated by the new clock.
    :clock_set(step) => for _, playback in @ledger.playing {
      match playback.purpose {
        :leading(trial) | :following(trial) => {
          edit song = @songs[trial.number - 1]
          if edit song.offered is some(offered) {
            offered.due += step.by
          } else {
            song.earned_at += step.by
          }
        }
        :sound_check => {}
      }
    }
    :held(hold) => @holds.push(HoldPeriod { hold })
    :released(release) => {
      edit period = @holds.last_where(each => each.hold.bird == release.bird)
        else panic("the ledger refuses a release with no hold")
      period.until = release.at
    }
  }
}

pub fn History.result(self, song: Song, now: Moment) -> Result {
  claim (result is :not_owed) == (song.leader?.outcome != Outcome.played)
  claim (result is :matched)
    == (song.leader?.outcome == Outcome.played
      and song.partner?.outcome == Outcome.played
      and song.missed is none)

  // A song is pending only while its fate isn't recorded, and it could still start or be playing.
  // So every other song that was owed and isn't matched is a mismatch.
  claim (result is :pending)
    == (song.leader?.outcome == Outcome.played
      and song.missed is none
      and song.partner is none
      and if song.offered is some(offered) {
        now <= offered.due + 1s + offered.song_limit + 1s
      } else {
        @ledger.owed.get(song.trial.number) is some(debt) and now <= debt.due + 1s
      })

  if song.leader?.outcome != Outcome.played { return :not_owed }
  if song.missed is some(reason) { return :mismatch(reason.name) }
  if song.partner is some(ending) {
    return if ending.outcome is :played {
      :matched
    } else {
      :mismatch("player_{ending.outcome.name}")
    }
  }

  if @may_still_hear(song, now) { :pending } else { :mismatch("overdue") }
}

// Once this is false, a daemon that was running would have recorded what became of the song.
fn History.may_still_hear(self, song: Song, now: Moment) -> Bool {
  if song.offered is some(offered) {
    return now <= deadlines.silent_by(offered.due, offered.song_limit)
  }

  @ledger.owed.get(song.trial.number) is some(debt) and not debt.is_overdue(now)
}

// A daemon that was running would have recorded by now how the leader's song ended. The journal
// doesn't have its limit, but no config has one that's longer than the delay.
pub fn Song.is_leader_overdue(self, now: Moment) -> Bool {
  @leader is none and now > deadlines.silent_by(@earned_at, song_limit: @trial.delay)
}

// Returns how long after it was due the partner's player began, if the song played.
pub fn Song.lateness(self) -> Duration? {
  ending = try @partner
  if ending.outcome is :played { ending.began - (try @offered).due } else { none }
}
