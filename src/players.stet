// The player processes: at most one for each bird, each with a time limit.
import children { Children }
import exec { any_argument }
import system
import tasks
import unix { FileInfo }
import ./clocks { Reading }
import ./events { Ending, Outcome }
import ./lab { Lab }
import ./permits { Permit }
import ./relay { Relay }

part strays

// Timeouts don't notice that the clock was set or the machine slept, so running players are also
// compared with their permits this often.
const watch_interval = 100ms

// How often a log that had no room is tried again.
const flush_interval = 20ms

// A stray may hold a dead player's pipe open, and isn't swept up until the song has ended.
const stop_options = exec.StopOptions { read_after: 200ms }

pub type Players {
  processes: Children<Text>,
  strays: Strays,
  relay: Relay,
  running: Map<Text, Running> = Map(),  // by bird
  finished: List<Finished> = [],
}

// A try at starting a player. `why_never_ran` is none if its bird may have heard anything.
type Attempt { started: exec.StartResult, why_never_ran: LogLine? }

type Running { permit: Permit, started: Reading, why_never_ran: LogLine? }

// `started` is an uptime, so that setting the clock can't change a song's length.
type Finished { bird: Text, outcome: Outcome, started: Duration, length: Duration }

pub fn Players.new() -> Players {
  relay = Relay.new(if Exec.standard_stream(:error) is :ok(log) { log } else { none })
  Players { processes: Children<Text>.new(0), strays: Strays.new(), relay }
}

// Runs `PROGRAM SPEAKER SONG`, unless the permit has run out. Either way, an Ending follows.
pub fn Players.start(edit self, program: Setting, lab: Lab, take permit: Permit) {
  claim exec.start.calls.size <= 1

  // The player is started and then watched under this same permit.
  claim before launch(_, _, used) { identical(used, old permit) }
  claim before Players.track(_, kept, _) { identical(kept, old permit) }
  claim exec.start never called or Players.track called

  if @running.is_empty() { @strays.note_bystanders() }
  match take @watch_during(() => launch(program, lab, permit)) {
    some(attempt) => @track(permit, attempt)
    none => {
      bird = permit.bird.name
      Log.line("no song for {bird}: its time passed while it was being saved")
      started = clocks.read().uptime
      @finished.push(Finished { bird, outcome: :not_started, started, length: 0s })
    }
  }
}

// This waits for as long as the disk takes to load the program. It has no deadline, because giving
// up on a start that's stuck holds up the whole process for seconds.
fn launch(program: Setting, lab: Lab, permit: Permit) -> Attempt? {
  // This permit allows it, at the time that was last read.
  claim before exec.start(_, _) {
    last clocks.read returned reading and permit.allows_start(lab, reading.wall)
  }

  claim exec.start.calls.size <= if result is none { 0 } else { 1 }

  if not permit.allows_start(lab, clocks.read().wall) { return none }

  attempt_start("{program} {any_argument(permit.bird.speaker)} {any_argument(permit.song)}")
}

// Starts the player, and decides whether it ran at all. Its bird gets the song's allowance back
// only if it certainly didn't.
fn attempt_start(command: Command) -> Attempt {
  claim if result.started is :started(_) { result.why_never_ran is none }

  FileInfo.forget_causes()  // So an older failure isn't taken for the cause of this one.

  // In a tree, whatever the player starts is killed with it, even if the daemon is killed first.
  started = exec.start(command, exec.Start { error: :pipe, group: :tree(0s) })
  why_never_ran: LogLine? = match started {
    :started(_) => none
    :not_runnable => "isn't a program"

    // A start that timed out, was canceled or went unanswered fails in these three ways, and its
    // player may have run until it was killed. So does one that the system refused, as when the
    // file is being written, but only that leaves an error from the system.
    :failed(cause) if cause is :busy | :canceled | :other and FileInfo.take_cause(cause) is none =>
      none
    :failed(cause) => "didn't start: {cause}"
  }

  Attempt { started, why_never_ran }
}

fn Players.track(edit self, take permit: Permit, take attempt: Attempt) {
  claim @running.get((old permit).bird.name) is some(running)
    and identical(running.permit, old permit)

  // A player that began too late has been told to stop.
  claim last clocks.read returned reading
    and (reading.wall <= (old permit).start_by
      or Children<Text>.stop(key: (old permit).bird.name) called)

  bird = copy permit.bird.name
  Attempt { started, why_never_ran } = take attempt
  now = clocks.read()
  if not @processes.add(bird, started, permit.song_limit, stop_options) {
    panic("a busy bird gets no permit")
  }

  if now.wall > permit.start_by { @processes.stop(bird) }
  @running[bird] = Running { permit, started: now, why_never_ran }
}

// Returns the players that have ended since the last call, dated by the clock as it is `now`.
pub fn Players.take_endings(edit self, now: Reading) -> List<Ending> {
  replace(edit @finished, []).map(each => Ending {
    bird: each.bird,
    outcome: each.outcome,
    began: now.wall - (now.uptime - each.started),
    length: each.length,
  })
}

// Enforces the time limits until there's an ending to take, or the task is canceled.
pub fn Players.watch_for_ending(edit self) {
  while @finished.is_empty() and not tasks.is_canceled() { @watch_briefly() }
}

// Enforces the time limits while `work` waits, as it may for a slow disk.
pub fn Players.watch_during<R: Any, E>(edit self, work: fn() -> R fails E) -> R {
  tasks.cancel_when_with(edit self, work, (edit players) => {
    while not tasks.is_canceled() { players.watch_briefly() }
  })
}

// Kills the bird's player, if it has one, without waiting. An Ending follows.
pub fn Players.stop(edit self, bird: Text) { @processes.stop(bird) }

// Kills the players and waits until they're gone. Their endings can then be taken.
pub fn Players.stop_all(edit self) {
  for bird, _ in @running { @processes.stop(bird) }
  while not @running.is_empty() or @strays.is_sweeping() { @watch_briefly() }
}

fn Players.watch_briefly(edit self) {
  // Each player that's still running is within its permit, or has been told to stop.
  claim last clocks.read returned reading and every bird, running in @running {
    running.permit.allows_playing(reading.wall) or Children<Text>.stop(key: bird) called
  }

  tasks.limit_waits(@patience(), () => @processes.wait())
  now = clocks.read()
  @handle_events(now)
  @enforce_permits(now)
  @strays.sweep()
  @relay.flush()
}

// Returns how long the players can be left if none of them prints or exits.
fn Players.patience(self) -> Duration {
  if @strays.is_sweeping() { return sweep_interval }
  if @relay.is_behind() { return flush_interval }
  if @running.is_empty() { forever } else { watch_interval }
}

fn Players.handle_events(edit self, now: Reading) {
  while @processes.next() is some(event) {
    match event {
      :error(_, printed) => @relay.add(printed)
      :exited(bird, run) => @record_ending(bird, run, now)
      :output(_, _) | :writable(_) => {}  // Only a player's standard error is a pipe.
    }
  }
}

fn Players.record_ending(edit self, bird: Text, run: exec.RunResult, now: Reading) {
  ended = @running.swap_remove(bird) else panic("every process is in `running`")
  started = ended.started.uptime
  outcome = ended.outcome(run, now)
  if outcome is not :played | :not_started { @strays.begin_sweep() }
  length = if outcome is :not_started { 0s } else { now.uptime - started }
  @finished.push(Finished { bird, outcome, started, length })
}

// Stops each player that has outlasted its permit, or that a suspend has interrupted.
fn Players.enforce_permits(edit self, now: Reading) {
  for bird, running in @running {
    if not running.permit.allows_playing(now.wall) or now.has_slept_since(running.started) {
      @processes.stop(bird)
    }
  }
}

// Judges a player that was seen to end `now`. Also logs why, unless the song played.
fn Running.outcome(self, run: exec.RunResult, now: Reading) -> Outcome {
  claim (result is :not_started) == (@why_never_ran is not none)

  (outcome, problem): (Outcome, LogLine) = match run.status {
    _ if @why_never_ran is some(why) => (:not_started, why)
    _ if now.has_slept_since(@started) => (:interrupted, "was interrupted by a suspend")
    :not_runnable => panic("that's known from the start")
    :failed(cause) => (:failed, "failed to start: {cause}")
    :exited(0) if run.complete => return :played
    :exited(0) => (:failed, "left a process behind, which was killed")
    :exited(code) => (:failed, "exited with {code}")
    :killed(signal) => (:failed, "was killed by signal {signal}")
    :needs_terminal | :too_large => (:failed, "was stopped for how it used its streams")
    :timed_out => (:timed_out, "reached the song limit")
    :canceled => (:interrupted, "was stopped")
  }

  Log.line("the player for {@permit.bird.name} {problem}")
  outcome
}
