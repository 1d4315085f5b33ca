// The command line.
import cli
import exec
import io
import serving
import system
import tasks
import ./daemon
import ./history { History }
import ./journal { Journal }
import ./key_socket
import ./lab { Name }
import ./permits { Permit }
import ./player_path
import ./players { Players }
import ./protocol { Request, parse_reply }
import ./report

// Nothing runs without a Permit.
claim before exec.start(_, _) inside Players.start { last Permit.allows_start returned true }

// No player is handed the log, where it could be held up or killed for printing.
claim before exec.start(_, options) { options.output is :default and options.error is :pipe }

// Nothing listens or opens the journal until the player has been checked.
claim before daemon.run(_, folder, _, program) { player_path.check(program, folder) returned _ }

// The disk can take any time over a start or a save, so the players are watched meanwhile.
claim before exec.start(_, _) inside Players.watch_during { true }
claim before Journal.append(_, _) inside Players.watch_during { true }

// Plays tutor songs when a bird pecks a key, and the same songs later to its partner.
type Subcommand =
  | run(Run)             // run the daemon until it's signaled
  | peck(Peck)           // send the daemon a key press, and print its reply
  | hold(ForBird)        // silence a bird until it's released
  | release(ForBird)     // let a held bird hear songs again
  | soundcheck(ForBird)  // play a song through a bird's speaker, to try it
  | status(Status)       // say how each bird stands
  | report(Report)       // say how closely each pair's listening matched
  | check(Check)         // check a config file

data Run {
  config: cli.File,     // the pairs, and each bird's limits
  state: cli.File,      // where to keep the journal
  socket: cli.File,     // where to listen for key presses
  player: cli.Setting,  // is run as PROGRAM SPEAKER SONG
}

data Peck {
  bird: Name,        // the bird that pecked
  socket: cli.File,  // where the daemon listens
}

data ForBird {
  bird: Text,        // the bird's name in the config
  socket: cli.File,  // where the daemon listens
}

data Status {
  socket: cli.File,  // where the daemon listens
}

data Report {
  state: cli.File,  // where the daemon keeps its journal
  csv: Bool,        // list every song as CSV, in place of the totals
  holds: Bool,      // list every hold as CSV, and nothing else
}

data Check {
  config: cli.File,  // the pairs, and each bird's limits
}

Subcommand is cli.Cli

Run is cli.Cli {
  config as "--config FILE"
  state as "--state FOLDER"
  socket as "--socket PATH"
  player as "--player PROGRAM"
}

Peck is cli.Cli { bird as "BIRD", socket as "--socket PATH" }
ForBird is cli.Cli { bird as "BIRD", socket as "--socket PATH" }
Status is cli.Cli { socket as "--socket PATH" }
Report is cli.Cli { state as "--state FOLDER" }
Check is cli.Cli { config as "--config FILE" }

fn complain(exit_code: u8, message: Str) -> u8 {
  io.report(exit_code, "playbacks: {system.unquoted_line(message)}")
}

fn run_daemon(options: Run) -> u8 {
  Run { config, state, socket, player } = options
  loaded = lab.load(config.path()) catch e { return complain(2, "{config.text()}: {e.reason}") }
  folder = state.path()
  keys = socket.path()
  program = player.setting()
  player_path.check(program, folder) catch e {
    return complain(2, "the player {player.text()} {e.problem}")
  }

  without_waiting_for_log(() => {
    stop = daemon.run(loaded, folder, keys, program) catch e {
      if e is journal.InUse(_) { return complain(1, "another daemon is using {state.text()}") }
      return complain(1, "{e}")
    }

    if stop is :signaled { 0 } else { 1 }
  })
}

// Drops the lines that nobody reads, since a wait for the log would leave the players unwatched,
// or keep a daemon that has failed from exiting.
fn without_waiting_for_log(work: fn() -> u8) -> u8 {
  // In `work`'s own task, this would also restrict the players' variables, rights and PATH.
  tasks.cancel_when(work, () => {
    _serving = serving.begin()
    _ = tasks.sleep(forever)
  })
}

data NoReply { reason: Text }

fn ask_daemon(socket: Path, line: Str) -> Text {
  reply = key_socket.ask(socket, line) catch e {
    fail NoReply { reason: "no reply from a daemon at {socket}: {e}" }
  }

  reply else fail NoReply { reason: "the daemon hung up without a reply" }
}

fn send_peck(options: Peck) -> u8 {
  reply = ask_daemon(options.socket.path(), options.bird) catch e { return complain(1, e.reason) }
  Console.print(reply)
  0
}

// Returns the exit code, which `show` chooses if a daemon answers and knows the bird.
fn ask_about_bird(options: ForBird, request: Request, show: fn(Str) -> u8) -> u8 {
  unknown = "there's no bird called {options.bird} in the daemon's config"
  if not lab.is_name(options.bird) { return complain(2, unknown) }  // It may be several lines.
  reply = ask_daemon(options.socket.path(), request.line()) catch e { return complain(1, e.reason) }
  if parse_reply(reply) is some(:refused(:unknown_bird)) { return complain(2, unknown) }
  show(reply)
}

fn change_hold(options: ForBird, request: Request) -> u8 {
  ask_about_bird(options, request, reply => {
    Console.print(reply)
    0
  })
}

fn send_sound_check(options: ForBird) -> u8 {
  ask_about_bird(options, :sound_check(options.bird), reply => {
    if parse_reply(reply) is some(:playing(song)) {
      Console.print("playing {song}")
      return 0
    }

    Console.print(reply)
    1
  })
}

fn print_status(options: Status) -> u8 {
  line = Request.status.line()
  reply = ask_daemon(options.socket.path(), line) catch e { return complain(1, e.reason) }
  some(:status(text)) = parse_reply(reply) else return complain(1, "the daemon answered: {reply}")
  io.write_stdout(text) catch e { return complain(1, "{e}") }
  0
}

fn print_report(options: Report) -> u8 {
  // The time comes first, so that a song which is played during a long read isn't called overdue.
  now = Clock.now()
  var history = History.new()
  journal.read(options.state.path(), event => history.add(event)) catch e {
    return complain(1, "{e}")
  }

  text = if options.holds {
    report.holds_csv(history)
  } else if options.csv {
    report.songs_csv(history, now)
  } else {
    report.summary(history, now)
  }

  io.write_stdout(text) catch e { return complain(1, "{e}") }
  0
}

fn check_config(options: Check) -> u8 {
  loaded = lab.load(options.config.path()) catch e {
    return complain(2, "{options.config.text()}: {e.reason}")
  }

  Console.print("ok: {loaded.pairs.size.with_noun("pair", "pairs")}")
  0
}

fn main() -> u8 {
  subcommand = cli.read<Subcommand>("playbacks") catch e { return cli.report(e) }
  match subcommand {
    :run(options) => run_daemon(options)
    :peck(options) => send_peck(options)
    :hold(options) => change_hold(options, :hold(options.bird))
    :release(options) => change_hold(options, :release(options.bird))
    :soundcheck(options) => send_sound_check(options)
    :status(options) => print_status(options)
    :report(options) => print_report(options)
    :check(options) => check_config(options)
  }
}
