// What the daemon records. Its state and its reports are both worked out from these events.
import json { Json }
import time

pub type Event =
  | earned(Trial)            // A peck earned a song, and the leader's player is about to start.
  | offered(Offer)           // The partner's player is about to start.
  | sound_check(SoundCheck)  // A player is about to start, to try a bird's speaker.
  | ended(Ending)            // A player has ended, or didn't start after all.
  | missed(Miss)             // The partner will never get a song that it was owed.
  | clock_set(ClockStep)     // The wall clock jumped, so the times of owed songs move with it.
  | held(Hold)               // No song may start for a bird until it's released.
  | released(Release)        // A bird's hold is over.

pub Event is Json {
  tag = :member("event")
  is_saved = true
}

// One song that a leader earned. It holds what the config said at the time, so that a later edit
// can't change what the partner is owed.
pub data Trial {
  number: Int,
  pair: Text,
  leader: Text,
  partner: Text,
  song: Text,
  delay: time.Seconds,
  at: Moment,
  day: time.Date,
}

pub data Offer {
  trial: Int,
  due: Moment,
  at: Moment,
  day: time.Date,
  song_limit: time.Seconds? = none,  // The first version didn't record this.
}

pub data SoundCheck { bird: Text, song: Text, at: Moment, day: time.Date }
pub data Ending { bird: Text, outcome: Outcome, began: Moment, length: time.Seconds }
pub data Miss { trial: Int, reason: Reason }
pub data ClockStep { by: time.Seconds, to: Moment }
pub data Hold { bird: Text, why: HoldCause, at: Moment }
pub data Release { bird: Text, at: Moment }

pub type HoldCause = by_hand | failures

pub type Outcome =
  | played       // The player exited with 0 in time, and left nothing running.
  | failed       // It ended in some other way, and not by the daemon's doing.
  | timed_out    // It was killed at the song limit.
  | interrupted  // The daemon stopped it or itself ended first, or the machine was suspended.
  | not_started  // It never ran, so the bird certainly heard nothing.

pub fn Outcome.is_failure(self) -> Bool { self is :failed | :timed_out | :not_started }

// Why a bird gets no song.
pub type Reason =
  // For either bird:
  | resting
  | allowance_used
  | busy
  | held
  // For a peck or a command:
  | unknown_bird
  // For a peck:
  | not_a_leader
  | too_soon
  // For a partner:
  | late
  | daemon_down
  | reconfigured
  | clock_changed
  | overtaken
