// What came of each song, for both birds, as the journal tells it.
import ./events { Ending, Event, Outcome, Reason, Trial }
import ./ledger { Ledger }
import ./scheduler

pub type History { ledger: Ledger, pub readonly songs: List<Song> = [] }  // in order of trial

pub data Song {
  trial: Trial,
  leader: Ending? = none,
  partner: Ending? = none,
  due: Moment? = none,  // set once the partner has been offered the song
  missed: Reason? = none,
}

pub type Result =
  | matched
  | mismatch(Text)  // why the partner didn't hear the whole song
  | pending         // The partner is owed the song, and may still hear it.
  | not_owed        // It hasn't played to its end for the leader.

pub fn History.new() -> History { History { ledger: Ledger.new() } }

pub fn History.add(edit self, event: Event) {
  ended = if event is :ended(ending) { copy @ledger.playing.get(ending.bird) } else { none }

  // This refuses any event that names a trial which doesn't exist.
  @ledger.apply(event)
  match event {
    :earned(trial) => @songs.push(Song { trial })
    :offered(offer) => @songs[offer.trial - 1].due = offer.due
    :missed(miss) => @songs[miss.trial - 1].missed = miss.reason
    :ended(ending) => {
      playback = ended else panic("the ledger refuses an ending with no playback")
      edit song = @songs[playback.trial.number - 1]
      if playback.role is :leader { song.leader = ending } else { song.partner = ending }
    }
    // A song that's playing will have its start dated by the new clock.
    :clock_set(step) => for _, playback in @ledger.playing {
      if edit @songs[playback.trial.number - 1].due is some(due) { due += step.by }
    }
  }
}

pub fn History.result(self, song: Song, now: Moment) -> Result {
  claim (result is :not_owed) == (song.leader?.outcome != Outcome.played)
  claim if result is :matched { song.partner?.outcome == Outcome.played }

  if song.leader?.outcome != Outcome.played { return :not_owed }
  if song.missed is some(reason) { return :mismatch(reason.name) }
  if song.partner is some(ending) {
    return if ending.outcome is :played {
      :matched
    } else {
      :mismatch("player_{ending.outcome.name}")
    }
  }

  // No daemon has recorded this yet, but it's too late for one to play the song.
  if @ledger.owed.get(song.trial.number) is some(debt) and scheduler.is_overdue(debt, now) {
    return :mismatch("overdue")
  }

  :pending
}

// Returns how long after it was due the partner's player began, if the song played.
pub fn Song.lateness(self) -> Duration? {
  ending = try @partner
  if ending.outcome is :played { ending.began - try @due } else { none }
}
