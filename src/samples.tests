// A small lab and its events, for the other tests.
import time
import zone { Zone }
import ./events { Ending, Event, Hold, HoldCause, Offer, Outcome, Release, SoundCheck, Trial }
import ./history { History }
import ./lab { Bird, Lab, Pair }
import ./ledger { Ledger }
import ./rest { Rest }

pub fn moment(text: Str) -> Moment { time.parse(text) else panic("that's a time") }

pub fn noon() -> Moment { moment("2027-03-01T12:00:00Z") }

pub fn earned(number: Int, at: Moment) -> Event {
  :earned(Trial {
    number,
    pair: "one",
    leader: "blue",
    partner: "red",
    song: "a.wav",
    delay: 1m,
    at,
    day: time.date(at),
  })
}

pub fn offered(trial: Int, due: Moment, at: Moment) -> Event {
  :offered(Offer { trial, due, at, day: time.date(at) })
}

pub fn sound_check(bird: Str, at: Moment) -> Event {
  :sound_check(SoundCheck { bird, song: "a.wav", at, day: time.date(at) })
}

pub fn ended(bird: Str, outcome: Outcome, began: Moment) -> Event {
  :ended(Ending { bird, outcome, began, length: if outcome is :not_started { 0s } else { 2s } })
}

pub fn held(bird: Str, at: Moment, why: HoldCause = :by_hand) -> Event {
  :held(Hold { bird, why, at })
}

pub fn released(bird: Str, at: Moment) -> Event { :released(Release { bird, at }) }

pub fn ledger_of(all: [Event]) -> Ledger {
  var ledger = Ledger.new()
  for event in all { ledger.apply(event) }
  ledger
}

pub fn history_of(all: [Event]) -> History {
  var history = History.new()
  for event in all { history.add(event) }
  history
}

// Blue leads and red follows, a minute later. Both rest from 20:00 to 07:00.
pub fn pair() -> Pair {
  night = Rest { from: time.time_of_day(noon() + 8h), until: time.time_of_day(noon() - 5h) }

  Pair {
    name: "one",
    leader: Bird { name: "blue", speaker: "box1", daily_allowance: 3, rest: [night] },
    partner: Bird { name: "red", speaker: "box2", daily_allowance: 3, rest: [night] },
    songs: ["a.wav", "b.wav"],
    song_limit: 5s,
    delay: 1m,
  }
}

pub fn lab_with(only: Pair) -> Lab { Lab { time_zone: Zone.new_utc(), pairs: [only] } }
