// The event loop. Each round decides what to do, saves that, and only then starts any players.
import json
import sockets
import system
import tasks
import ./clocks { Reading }
import ./events { ClockStep }
import ./journal { Journal }
import ./key_socket { KeySocket }
import ./lab { Lab }
import ./ledger { Ledger }
import ./permits { Permit }
import ./players { Players }
import ./scheduler { Scheduler }
import ./status

// A sleep doesn't notice that the machine was suspended, or that the socket's file has gone, so
// none is longer than this.
const max_sleep = 1s

unique type Daemon {
  scheduler: Scheduler,
  journal: Journal,
  keys: KeySocket,
  players: Players,
  last_reading: Reading,
}

// Why the daemon stopped in good order.
pub type Stop = signaled | lost_socket

// Runs until it's told to stop, or no hold could reach it. If the journal can't be written it kills
// the players and fails, since a song that isn't counted could take a bird past its allowance.
pub fn run(take lab: Lab, state: Path, socket: Path, program: Setting) -> Stop {
  // Events are only taken to be saved, and no player starts once any have been lost.
  claim never uses Scheduler.take_events except [Daemon.save]
  claim never uses Players.start except [Daemon.start_player]
  claim before Players.start(_, _, _, _) { Daemon.save never failed }

  // Every Permit comes from a method that's proved to count its song.
  claim never uses permits.issue except [
    Scheduler.peck,
    Scheduler.serve_partners,
    Scheduler.sound_check,
  ]

  // The last run's books are closed first.
  claim before Daemon.play_round(_, _, _) { Scheduler.recover called }

  var ledger = Ledger.new()
  saved = journal.open(state, event => ledger.apply(event))
  var daemon = Daemon {
    scheduler: Scheduler.new(lab, ledger),
    journal: saved,
    keys: key_socket.listen(socket),
    players: Players.new(),
    last_reading: clocks.read(),
  }

  sockets.receive_signals([:term, :int, :hup, :tstp], signals => {
    daemon.scheduler.recover(daemon.last_reading.wall)
    Log.line("listening for pecks")
    stop = daemon.serve(program, signals) catch e {
      daemon.players.stop_all()  // Just dropping them would miss any strays.
      fail e
    }

    daemon.players.stop_all()
    _ = daemon.catch_up()
    daemon.save()
    daemon.journal.mark_closed()
    stop
  })
}

fn Daemon.serve(edit self, program: Setting, signals: sockets.SignalQueue) -> Stop {
  claim before Players.start(_, _, _, _) { Daemon.save never failed }

  loop {
    now = @catch_up()
    @play_round(program, now)
    if @wait(signals, now) is :stop { return :signaled }
    @keep_listening() catch e {
      Log.line("stopping, since no bird could be held: {e}")
      return :lost_socket
    }
  }
}

fn Daemon.keep_listening(edit self) {
  edit keys = @keys
  if keys.is_check_due() { @players.watch_during(() => keys.keep_listening()) }
}

fn Daemon.play_round(edit self, program: Setting, now: Moment) {
  claim never uses files except [Journal.append, Players.start]
  claim before Players.start(_, _, _, _) { Daemon.save returned _ }
  claim if succeeds { @scheduler.unsaved.is_empty() and Daemon.save never failed }
  claim if succeeds { Scheduler.serve_partners(now: now) called }
  claim KeySocket.take_batch.calls.size <= 1

  to_play = @decide(now)
  @save()  // No reply is sent until the next wait, which is after this.
  for permit in take to_play { @start_player(program, permit) }
}

// Serves the partners and answers the socket's next lines. Returns the songs to play.
fn Daemon.decide(edit self, now: Moment) -> List<Permit> {
  // A hold comes before every grant of the round, and a release after them. So no bird is held
  // between a grant and its start, and a song that came due during a hold is missed.
  claim every permit in result { not @scheduler.ledger.holds.has(permit.bird.name) }
  claim before Scheduler.release(_, _, at) { Scheduler.serve_partners(now: at) called }

  batch = @keys.take_batch()
  hold_reply = if batch.command is some((_, :hold(bird))) { @hold(bird, now) } else { "" }
  var to_play = @scheduler.serve_partners(now)
  for peck in batch.pecks {
    permit = @scheduler.peck(peck.text, now) catch reason {
      @keys.reply(peck.client, "refused {reason.name}")
      continue
    }

    to_play.push(permit)
    @keys.reply(peck.client, "earned")
  }

  if batch.command is some((client, request)) {
    reply = match request {
      :hold(_) => hold_reply
      :release(bird) => @release(bird, now)
      :sound_check(bird) => @sound_check(bird, now, edit to_play)
      :status => json.encode(status.text(@scheduler.lab, @scheduler.ledger, now))
    }

    @keys.reply(client, reply)
  }

  to_play
}

// The player is stopped before the save, which can be slow.
fn Daemon.hold(edit self, bird: Text, now: Moment) -> Text {
  @scheduler.hold(bird, now) catch reason { return "refused {reason.name}" }
  @players.stop(bird)
  "held {bird}"
}

fn Daemon.release(edit self, bird: Text, now: Moment) -> Text {
  @scheduler.release(bird, now) catch reason { return "refused {reason.name}" }
  "released {bird}"
}

fn Daemon.sound_check(edit self, bird: Text, now: Moment, edit to_play: List<Permit>) -> Text {
  permit = @scheduler.sound_check(bird, now) catch reason { return "refused {reason.name}" }
  Log.line("sound check for {bird}: {permit.song}")
  reply = "playing {json.encode(permit.song)}"
  to_play.push(permit)
  reply
}

fn Daemon.start_player(edit self, program: Setting, take permit: Permit) {
  proved require @scheduler.unsaved.is_empty()
  proved require not @scheduler.ledger.holds.has(permit.bird.name)

  @players.start(program, @scheduler.lab, permit)
}

// Tells the scheduler what has happened since the last round, and returns the time.
fn Daemon.catch_up(edit self) -> Moment {
  now = clocks.read()
  if now.step_since(@last_reading) is some(by) {
    Log.line("the clock was set by {by}")
    @scheduler.follow_clock(ClockStep { by, to: now.wall })
  }

  @last_reading = now
  for ending in @players.take_endings(now) {
    if @scheduler.finish(ending, now.wall) {
      failures = @scheduler.ledger.failures(ending.bird)
      Log.line("holding {ending.bird}: its player's failures in a row have reached {failures}")
    }
  }

  now.wall
}

fn Daemon.save(edit self) {
  claim if succeeds and not (old @scheduler.unsaved).is_empty() { Journal.append returned _ }
  claim before Journal.append(_, batch) { batch == old @scheduler.unsaved }

  batch = @scheduler.take_events()
  if batch.is_empty() { return }
  edit saved = @journal
  @players.watch_during(() => saved.append(batch))
}

type Next = carry_on | stop

// Waits for a line, a player's end, a signal or the next song that's due. That includes one that
// came due while the last round was being saved.
fn Daemon.wait(edit self, signals: sockets.SignalQueue, last_round: Moment) -> Next {
  due = @scheduler.next_due(last_round)
  patience = if due is some(moment) { min(moment - Clock.now(), max_sleep) } else { max_sleep }
  edit keys = @keys
  (_, signal) = tasks.cancel_when_with(
    edit @players,
    () => tasks.race(() => keys.wait(), () => signals.next(wait: max(patience, 0s))),
    (edit players) => players.watch_for_ending(),
  )

  if signal is some(:tstp) {
    Log.line("ignoring Ctrl-Z, which would leave the players unwatched")
  }

  if signal is none | some(:tstp) { :carry_on } else { :stop }
}
