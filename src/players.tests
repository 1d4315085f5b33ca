import exec { FakeExec, FakeStreams, Script, Scripts }
import net
import sim
import system { FakeDisk, FakeLog }
import unix { FakeProcess, Process }
import ./lab { Name }
import ./ledger { Ledger }
import ./permits { SongRequest }
import ./samples

with Exec, Scripts = FakeExec.new(),
  Net = FakeStreams.new(),
  Fs, Disk, FileInfo = FakeDisk.new(),
  Log = FakeLog.new(),
  Process = FakeProcess.new()

const time_to_die = 1ms  // This is how long a fake process takes to end once it's killed.

// Starts a song with a limit of 5 seconds, this long after its permit was issued.
fn Players.start_song(edit self, bird: Name, after: Duration = 0s) {
  var pair = samples.pair()
  pair.leader.name = bird
  pair.leader.rest = []
  lab = samples.lab_with(pair)
  request = SongRequest {
    bird: pair.leader,
    song: "a song.wav",
    song_limit: 5s,
    wanted_at: Clock.now(),
  }

  permit = permits.issue(lab, Ledger.new(), request, Clock.now())
  _ = tasks.sleep(after)
  @start("play", lab, permit)
}

fn started(script: Script, after: Duration = 0s) -> Players {
  sim.set_max_delay(0ms)  // The tests expect exact lengths.
  Exec.register("play", script)
  var players = Players.new()
  players.start_song("blue", after)
  players
}

fn Players.ending(edit self) -> (Outcome, Duration) {
  @watch_for_ending()
  [ending] = @take_endings(clocks.read()) else panic("there's one player")
  (ending.outcome, ending.length)
}

fn ending_of(script: Script) -> (Outcome, Duration) {
  var players = started(script)
  players.ending()
}

test "a player gets the speaker and the song, and is timed" {
  expect ending_of(Script { steps: [:sleep(2s)] }) == (:played, 2s)
  expect Exec.calls == [["play", "box1", "a song.wav"]]
}

test "a player that fails, hangs or can't be run hasn't played" {
  expect ending_of(Script { code: 1, steps: [:sleep(1s)] }) == (:failed, 1s)
  expect ending_of(Script { steps: [:sleep(1h)], ignores_signals: true })
    == (:timed_out, 5s + time_to_die)
  expect ending_of(Script { runnable: false }) == (:not_started, 0s)
}

test "whatever goes wrong with a start, a player that ran isn't said to have never started" {
  Exec.register("play", Script { steps: [:sleep(1s)] })
  var players = Players.new()
  simulate(() => players.start_song("blue"))
  (outcome, _) = players.ending()
  if not Exec.calls.is_empty() { expect outcome is not :not_started }
}

test "a start that fails has never started, unless it's in a way that may have run the player" {
  cause = each(system.FsError.all)
  Exec.spawn.answer_next(:failed(cause))
  expected = if cause is :busy | :canceled | :other { Outcome.failed } else { :not_started }
  expect ending_of(Script {}) == (expected, 0s)
}

test "a start that goes unanswered may have run the player" {
  Exec.spawn.answer_next(each(:timed_out, :canceled, :malformed))
  expect ending_of(Script {}) == (:failed, 0s)
}

test "a player that never started stays so, even if it's told to stop" {
  var players = started(Script { runnable: false })
  players.stop("blue")
  expect players.ending() == (:not_started, 0s)
}

test "a permit that has run out starts nothing" {
  var players = started(Script {}, after: 1001ms)
  expect players.ending() == (:not_started, 0s) and Exec.calls.is_empty()
}

test "the limit is enforced while other work waits" {
  var players = started(Script { steps: [:sleep(1h)] })
  players.watch_during(() => _ = tasks.sleep(1m))
  expect players.ending() == (:timed_out, 5s + time_to_die)
}

test "the limit is enforced while another bird's player is slow to start" {
  var players = started(Script { steps: [:sleep(1h)] })
  _ = tasks.sleep(4.5s)
  simulate(replay: "slow(Exec.spawn, 1, 900ms)", () => players.start_song("green"))
  expect players.ending() == (:timed_out, 5s + time_to_die)
}

test "a slow start delays the song's date, and one that outlasts its permit is stopped" {
  var players = started(Script { steps: [:sleep(1s)] })
  _ = players.ending()
  (wait, outcome) = each((50ms, Outcome.played), (150ms, Outcome.interrupted))
  began = Clock.now() + wait + 900ms
  simulate(replay: "slow(Exec.spawn, 1, 900ms)", () => players.start_song("blue", after: wait))
  players.watch_for_ending()
  [ending] = players.take_endings(clocks.read()) else panic("there's one player")
  expect ending.outcome == outcome
  expect ending.began == began
}

test "an ending that's collected late still says when the song began" {
  began = Clock.now()
  var players = started(Script { steps: [:sleep(2s)] })
  players.watch_during(() => _ = tasks.sleep(1m))
  expect players.take_endings(clocks.read())
    == [Ending { bird: "blue", outcome: :played, began, length: 2s }]
}

test "a player that's stopped is interrupted" {
  var players = started(Script { steps: [:sleep(2s)], ignores_signals: true })
  _ = tasks.sleep(1s)
  players.stop_all()
  expect players.ending() == (:interrupted, 1s)
}
