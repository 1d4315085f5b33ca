// The experiment as the lab's config file describes it.
import io
import json { Json }
import system
import time
import zone { Zone }
import ./rest { Rest }

// A bird's name is a whole line on the socket, and names are cells in the report.
pub type Name = Text where is_name(it), "must be letters, digits, dots, dashes and underscores"

// The player gets this as an argument, so it mustn't look like an option.
pub type Argument = Text where is_argument(it), "can't be empty, begin with - or +, or have a NUL"

type Songs = List<Argument> where not it.is_empty(), "must have a song"
type TimeLimit = time.Seconds where it > 0s, "must be more than 0"
type Pause = time.Seconds where it >= 0s, "can't be negative"
pub type FailureLimit = Int where it >= 1, "must be at least 1"

pub data Bird { name: Name, speaker: Argument, daily_allowance: Size, rest: List<Rest> }

pub data Pair {
  name: Name,
  leader: Bird,
  partner: Bird,
  songs: Songs,
  song_limit: TimeLimit,  // A player that runs for this long is killed.
  pause: Pause = 1s,      // After a song, the leader's pecks earn nothing for this long.
  delay: time.Seconds,
  hold_after_failures: FailureLimit? = none,
} where delay >= song_limit, "delay_seconds can't be less than song_limit_seconds"

Pair is Json {
  song_limit as "song_limit_seconds"
  pause as "pause_seconds"
  delay as "delay_seconds"
}

data Config is Json { time_zone: Text, pairs: List<Pair> }

pub data Lab { time_zone: Zone, pairs: List<Pair> }

pub data BadConfig { reason: Text }

pub fn is_name(text: Str) -> Bool {
  not text.is_empty()
    and text.bytes.all(byte => byte.is_letter() or byte.is_digit() or byte is '.' | '-' | '_')
}

fn is_argument(text: Str) -> Bool {
  text.get(0) is some(first) and first is not '-' | '+' and not text.has(0)
}

pub fn load(path: Path) -> Lab {
  text = io.read(path) catch e { fail BadConfig { reason: "{e.reason}" } }
  config = parse(text)
  time_zone = zone.parse_tzif(system.time_zone_named(config.time_zone))
    else fail BadConfig { reason: "there's no time zone called {config.time_zone}" }
  Lab { time_zone, pairs: config.pairs }
}

fn parse(text: [u8]) -> Config {
  config = json.decode_strict<Config>(text) catch e { fail BadConfig { reason: "{e}" } }
  birds = config.pairs.flat_map(pair => [pair.leader, pair.partner])
  check_distinct("pairs are called", config.pairs.map(pair => pair.name))
  check_distinct("birds are called", birds.map(bird => bird.name))

  // Birds that shared a speaker would hear each other's songs, outside their own limits.
  check_distinct("birds have the speaker", birds.map(bird => bird.speaker))
  config
}

fn check_distinct(what: Str, values: [Text]) {
  var seen = Set<Text>()
  for value in values {
    if not seen.add(value) { fail BadConfig { reason: "two {what} {value}" } }
  }
}

pub fn Lab.pair_of(self, bird: Str) -> read Pair? {
  @pairs.first_where(pair => pair.leader.name == bird or pair.partner.name == bird)
}

// Returns the date on the lab's calendar, which is the day whose allowance a song uses.
pub fn Lab.day(self, moment: Moment) -> time.Date { @time_zone.to_local(moment).date }

// Returns true if the bird rests at any moment from `start` to `end`, including both.
pub fn Bird.rests_between(self, lab_zone: Zone, start: Moment, end: Moment) -> Bool {
  claim result == not @is_awake(lab_zone, start, end)

  @rest.any(rest => rest.overlaps(lab_zone, start, end))
}

// The bird isn't resting at any moment from `start` to `end`, including both.
pub spec fn Bird.is_awake(self, lab_zone: Zone, start: Moment, end: Moment) -> Bool {
  every rest in @rest {
    every moment: Moment {
      if start <= moment <= end { not rest.covers_moment(lab_zone, moment) }
    }
  }
}
