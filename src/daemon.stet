// The event loop. Each round decides what to do, saves that, and only then starts any players.
import sockets
import system
import tasks
import ./clocks { Reading }
import ./events { ClockStep }
import ./journal { Journal }
import ./key_socket { Batch, KeySocket, Line }
import ./lab { Lab }
import ./ledger { Ledger }
import ./permits { Permit }
import ./players { Players }
import ./protocol { Reply, Request }
import ./scheduler { Scheduler }
import ./status

// A sleep doesn't notice that the machine was suspended, or that the socket's file has gone, so
// none is longer than this.
const max_sleep = 1s

unique type Daemon {
  scheduler: Scheduler,
  journal: Journal,
  keys: KeySocket,
  players: Players,
  last_reading: Reading,
}

// Why the daemon stopped in good order.
pub type Stop = signaled | lost_socket

// Runs until it's told to stop, or no hold could reach it. If the journal can't be written it kills
// the players and fails, since a song that isn't counted could take a bird past its allowance.
pub fn run(take lab: Lab, state: Path, socket: Path, program: Setting) -> Stop {
  // Events are only taken to be saved, and no player starts once any have been lost.
  claim never uses Scheduler.take_events except [Daemon.save]
  claim never uses Players.start except [Daemon.start_player]
  claim before Players.start(_, _, _, _) { Daemon.save never failed }

  // Every Permit comes from a method that's proved to count its song.
  claim never uses permits.issue except [
    Scheduler.peck,
    Scheduler.serve_partners,
    Scheduler.sound_check,
  ]

  // The last run's books are closed first.
  claim before Daemon.play_round(_, _, _) { Scheduler.recover called }

  var ledger = Ledger.new()
  saved = journal.open(state, event => ledger.apply(event))
  var daemon = Daemon {
    scheduler: Scheduler.new(lab, ledger),
    journal: saved,
    keys: key_socket.listen(socket),
    players: Players.new(),
    last_reading: clocks.read(),
  }

  sockets.receive_signals([:term, :int, :hup, :tstp], signals => {
    daemon.scheduler.recover(daemon.last_reading.wall)
    Log.line("listening for pecks")
    stop = daemon.serve(program, signals) catch e {
      daemon.players.stop_all()  // Just dropping them would miss any strays.
      fail e
    }

    daemon.players.stop_all()
    _ = daemon.catch_up()
    daemon.save()
    daemon.journal.mark_closed()
    stop
  })
}

fn Daemon.serve(edit self, program: Setting, signals: sockets.SignalQueue) -> Stop {
  // This repeats a claim of `run`'s. With it here, that one is proved without a long search.
  claim before Players.start(_, _, _, _) { Daemon.save never failed }

  loop {
    now = @catch_up()
    @play_round(program, now)
    if @wait(signals, now) is some(stop) { return stop }
    @keep_listening() catch e {
      Log.line("stopping, since no bird could be held: {e}")
      return :lost_socket
    }
  }
}

fn Daemon.keep_listening(edit self) {
  edit keys = @keys
  if keys.is_file_poll_due() { @players.watch_during(() => keys.keep_listening()) }
}

fn Daemon.play_round(edit self, program: Setting, now: Moment) {
  claim never uses files except [Journal.append, Players.start]
  claim before Players.start(_, _, _, _) { Daemon.save returned _ }
  claim if succeeds { @scheduler.unsaved.is_empty() and Daemon.save never failed }
  claim if succeeds { Scheduler.serve_partners(now: now) called }
  claim KeySocket.take_batch.calls.size <= 1

  to_play = @decide(now)
  @save()  // No reply is sent until the next wait, which is after this.
  for permit in take to_play { @start_player(program, permit) }
}

// Serves the partners and answers the socket's next lines. Returns the songs to play.
fn Daemon.decide(edit self, now: Moment) -> List<Permit> {
  // A hold comes before every grant of the round, and a release after them. So no bird is held
  // between a grant and its start, and a song that came due during a hold is missed.
  claim every permit in result { not @scheduler.ledger.holds.has(permit.bird.name) }
  claim before Scheduler.release(_, _, at) { Scheduler.serve_partners(now: at) called }

  Batch { pecks, command } = @keys.take_batch()
  (client, request) = command else return @grant_songs(pecks, now)

  var to_play = List<Permit>()
  goes_first = request is :hold(_)
  if not goes_first { to_play = @grant_songs(pecks, now) }
  reply = @obey(request, now, edit to_play) catch reason { Reply.refused(reason) }
  if goes_first { to_play = @grant_songs(pecks, now) }

  @keys.reply(client, reply)  // A client's replies are in the order of its lines.
  to_play
}

// Serves the partners, and then answers the pecks.
fn Daemon.grant_songs(edit self, pecks: [Line], now: Moment) -> List<Permit> {
  var to_play = @scheduler.serve_partners(now)
  for peck in pecks {
    permit = @scheduler.peck(peck.text, now) catch reason {
      @keys.reply(peck.client, :refused(reason))
      continue
    }

    to_play.push(permit)
    @keys.reply(peck.client, :earned)
  }

  to_play
}

// Carries out a command, or fails with the reason why it's refused.
fn Daemon.obey(edit self, request: Request, now: Moment, edit to_play: List<Permit>) -> Reply {
  match request {
    :hold(bird) => {
      @scheduler.hold(bird, now)
      @players.stop(bird)  // This doesn't wait for the save, which can be slow.
      :held(bird)
    }
    :release(bird) => {
      @scheduler.release(bird, now)
      :released(bird)
    }
    :sound_check(bird) => {
      permit = @scheduler.sound_check(bird, now)
      Log.line("sound check for {bird}: {permit.song}")
      reply = Reply.playing(permit.song)
      to_play.push(permit)
      reply
    }
    :status => :status(status.text(@scheduler.lab, @scheduler.ledger, now))
  }
}

fn Daemon.start_player(edit self, program: Setting, take permit: Permit) {
  proved require @scheduler.unsaved.is_empty()
  proved require not @scheduler.ledger.holds.has(permit.bird.name)

  @players.start(program, @scheduler.lab, permit)
}

// Tells the scheduler what has happened since the last round, and returns the time.
fn Daemon.catch_up(edit self) -> Moment {
  now = clocks.read()
  if now.step_since(@last_reading) is some(by) {
    Log.line("the clock was set by {by}")
    @scheduler.follow_clock(ClockStep { by, to: now.wall })
  }

  @last_reading = now
  for ending in @players.take_endings(now) {
    if @scheduler.finish(ending, now.wall) {
      failures = @scheduler.ledger.failures(ending.bird)
      Log.line("holding {ending.bird}: its player's failures in a row have reached {failures}")
    }
  }

  now.wall
}

fn Daemon.save(edit self) {
  claim if succeeds and not (old @scheduler.unsaved).is_empty() { Journal.append returned _ }
  claim before Journal.append(_, batch) { batch == old @scheduler.unsaved }

  batch = @scheduler.take_events()
  if batch.is_empty() { return }
  edit saved = @journal
  @players.watch_during(() => saved.append(batch))
}

// Waits for a line, a player's end, a signal or the next song that's due. That includes one that
// came due while the last round was being saved. Returns a Stop if a signal asks for one.
fn Daemon.wait(edit self, signals: sockets.SignalQueue, last_round: Moment) -> Stop? {
  due = @scheduler.next_due(last_round)
  patience = if due is some(moment) { min(moment - Clock.now(), max_sleep) } else { max_sleep }
  edit keys = @keys
  (_, signal) = tasks.cancel_when_with(
    edit @players,
    () => tasks.race(() => keys.wait(), () => signals.next(wait: max(patience, 0s))),
    (edit players) => players.watch_for_ending(),
  )

  if signal is some(:tstp) {
    Log.line("ignoring Ctrl-Z, which would leave the players unwatched")
  }

  if signal is none | some(:tstp) { none } else { :signaled }
}
