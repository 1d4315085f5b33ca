// How long a song may take, counted from the moment that it's wanted.

// A song starts within this long, or not at all.
const max_lateness = 1s

// How long a player may take to fall silent, once it has run out of time.
const time_to_silence = 1s

// Returns the last moment at which the song may start.
pub fn start_by(wanted_at: Moment) -> Moment { wanted_at + max_lateness }

// Returns the last moment at which the song may be heard.
pub fn silent_by(wanted_at: Moment, song_limit: Duration) -> Moment {
  start_by(wanted_at) + song_limit + time_to_silence
}
