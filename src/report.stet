// How closely each pair's listening matched, and when its birds were held.
import csv
import time
import unicode
import ./events { Ending, Outcome }
import ./history { History, HoldPeriod, Result, Song }

// The totals for one pair, over a day or the whole experiment.
type Tally {
  matched: Int = 0,
  pending: Int = 0,
  mismatches: Map<Text, Int> = Map(),  // by cause
  cut_short: Int = 0,                  // songs that the leader may have heard part of
  not_started: Int = 0,                // songs that the leader heard none of
  leader_time: Duration = 0s,
  partner_time: Duration = 0s,
  worst_lateness: Duration? = none,
  worst_spacing: Duration? = none,
  last_lag: Duration? = none,  // how long after the leader's the last matched song began
}

type PairTallies { days: Map<time.Date, Tally> = Map(), total: Tally = Tally {} }

spec fn Tally.played(self) -> Int { @matched + @mismatches.values().sum() + @pending }

fn Tally.add(edit self, song: Song, result: Result, now: Moment) {
  proved require (result is :not_owed) == (song.leader?.outcome != Outcome.played)

  // Once it has ended or its time is up, a song is in exactly one of the leader's three columns.
  spec is_over = song.leader is not none or now > song.earned_at + 1s + song.trial.delay + 1s
  claim @played() + @cut_short + @not_started
    == (old self).played() + old @cut_short + old @not_started + if is_over { 1 } else { 0 }
  claim @played()
    == (old self).played() + if song.leader?.outcome == Outcome.played { 1 } else { 0 }
  claim @not_started
    == old @not_started + if song.leader?.outcome == Outcome.not_started { 1 } else { 0 }

  match result {
    :matched => @matched += 1
    :mismatch(cause) => @mismatches.get_or_insert(cause, 0) += 1
    :pending => @pending += 1
    :not_owed => match song.leader?.outcome {
      some(:failed | :timed_out | :interrupted) => @cut_short += 1
      some(:not_started) => @not_started += 1
      some(:played) => panic("a song that played is owed")
      none => if song.is_leader_overdue(now) { @cut_short += 1 }
    }
  }

  @leader_time += time_played(song.leader)
  @partner_time += time_played(song.partner)
  lateness = song.lateness() else return
  @worst_lateness = max(lateness, @worst_lateness else lateness)

  // The gaps between two songs differ for the two birds by as much as the songs' lags do.
  lag = song.trial.delay + lateness
  if @last_lag is some(last) {
    @worst_spacing = max((lag - last).abs(), @worst_spacing else 0s)
  }

  @last_lag = lag
}

fn time_played(ending: Ending?) -> Duration {
  if ending is some(ended) and ended.outcome is :played { ended.length } else { 0s }
}

const headings: List<Text> = [
  "day", "played", "cut_short", "not_started", "matched", "missed", "pending", "match", "leader_s",
  "partner_s", "late_ms", "spacing_ms",
]

fn Tally.row(self, label: Text) -> List<Text> {
  missed = @mismatches.values().sum()
  settled = @matched + missed
  [
    label,
    "{settled + @pending}",
    "{@cut_short}",
    "{@not_started}",
    "{@matched}",
    "{missed}",
    "{@pending}",
    if settled == 0 { "-" } else { "{@matched * 100 / settled}%" },  // Only a full match is 100%.
    @leader_time.float_seconds().to_fixed(1),
    @partner_time.float_seconds().to_fixed(1),
    milliseconds(@worst_lateness),
    milliseconds(@worst_spacing),
  ]
}

fn milliseconds(length: Duration?) -> Text {
  if length is some(known) { "{known.ms()}" } else { "-" }
}

// Returns a table for each pair. A song is listed under the day on which its leader earned it.
pub fn summary(history: History, now: Moment) -> Text {
  var pairs = Map<Text, PairTallies>()
  for song in history.songs {
    trial = song.trial
    result = history.result(song, now)
    title = "{trial.pair}: {trial.leader} leads, {trial.partner} follows"
    edit pair = pairs.get_or_insert(title, PairTallies {})
    pair.days.get_or_insert(trial.day, Tally {}).add(song, result, now)
    pair.total.add(song, result, now)
  }

  if pairs.is_empty() { return "No songs have been earned.\n" }
  pairs.keys().sorted().map(title => "{title}\n{pairs[title].text()}").join("\n")
}

fn PairTallies.text(self) -> Text {
  days = @days.keys().sorted().map(day => @days[day].row("{day}"))
  alignments = headings.map(heading => if heading == "day" { unicode.Align.left } else { :right })
  var text = unicode.format_table([headings] + days + [@total.row("total")], alignments)
  causes = @total.mismatches.map((cause, count) => "{count} {cause}")
  if not causes.is_empty() { text.add("missed: {causes.join(", ")}\n") }
  text
}

const csv_headings: List<Text> = [
  "trial", "pair", "day", "song", "result", "cause",
  "leader", "leader_outcome", "leader_began", "leader_s",
  "partner", "partner_outcome", "partner_began", "partner_s", "late_s",
]

// Returns a row for each song that was earned.
pub fn songs_csv(history: History, now: Moment) -> Text {
  var writer = csv.Writer.for_programs(',', :lf)
  writer.write_row(csv_headings)
  for song in history.songs {
    trial = song.trial
    var cells: List<Text> = ["{trial.number}", trial.pair, "{trial.day}", trial.song]
    cells += result_cells(history.result(song, now))
    cells += bird_cells(trial.leader, song.leader, is_overdue: song.is_leader_overdue(now))
    cells += bird_cells(trial.partner, song.partner)
    cells.push(if song.lateness() is some(late) { seconds_cell(late) } else { "" })
    writer.write_row(cells)
  }

  writer.take_text()
}

fn result_cells(result: Result) -> List<Text> {
  match result {
    :matched => ["matched", ""]
    :mismatch(cause) => ["missed", cause]
    :pending => ["pending", ""]
    :not_owed => ["not_owed", ""]
  }
}

fn bird_cells(bird: Text, ending: Ending?, is_overdue: Bool = false) -> List<Text> {
  ended = ending else return [bird, if is_overdue { "overdue" } else { "" }, "", ""]
  [bird, ended.outcome.name, time.format_ms(ended.began), seconds_cell(ended.length)]
}

fn seconds_cell(length: Duration) -> Text { length.float_seconds().to_fixed(3) }

// Returns a row for each hold, in the order in which they were made.
pub fn holds_csv(history: History) -> Text {
  var writer = csv.Writer.for_programs(',', :lf)
  writer.write_row(["bird", "why", "from", "until"])
  for period in history.holds {
    HoldPeriod { hold, until } = period
    ended = if until is some(moment) { time.format_ms(moment) } else { "" }
    writer.write_row([hold.bird, hold.why.name, time.format_ms(hold.at), ended])
  }

  writer.take_text()
}
