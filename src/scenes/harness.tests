// What the scenes share. They run the real main on a simulated machine, inside `with_lab`.
import exec { Script }
import json { Json }
import net
import server/scenarios {
  CommandResult, HostProcess, becomes_true, kill, move_clock, power_loss, run_command,
  start_command, wait, write_file,
}
import streams { LineReader }
import /src/samples

with scenarios

// The lab. These types spell out the config's fields, apart from the code that reads them. A test
// names just the settings that it changes, as in `Pair { delay_seconds: 60 }`.

pub data Rest is Json { from: Text, until: Text }

pub const night = Rest { from: "20:00", until: "07:00" }

pub data Bird is Json { name: Text, speaker: Text, daily_allowance: Int = 9, rest: List<Rest> = [] }

pub const blue = Bird { name: "blue", speaker: "box1" }
pub const red = Bird { name: "red", speaker: "box2" }

pub data Pair is Json {
  name: Text = "one",
  songs: List<Text> = ["a", "b"],
  song_limit_seconds: F64 = 1,
  pause_seconds: F64 = 0,
  delay_seconds: F64 = 2,
  hold_after_failures: F64? = none,
  leader: Bird = blue,
  partner: Bird = red,
}

// For the tests that need a second pair.
pub const other_pair = Pair {
  name: "two",
  leader: Bird { name: "green", speaker: "box3" },
  partner: Bird { name: "gold", speaker: "box4" },
}

pub data Config is Json { time_zone: Text = "UTC", pairs: List<Pair> = [Pair {}] }

pub fn write_config(config: Config) { write_file("lab.json", json.encode(config)) }

pub fn configure(pair: Pair) { write_config(Config { pairs: [pair] }) }

// The time.

fn scene_time() -> Moment { Moment.from_ms(scenarios.checkpoint().at) }

// Waits until this long after noon.
pub fn wait_until(time: Duration) { wait(samples.noon() + time - scene_time()) }

// The player.

pub fn install_player(length: Duration = 200ms) {
  Exec.register("play", Script { steps: [:sleep(length)] })
}

pub fn remove_player() {
  Exec.scripts.clear()
  Exec.only_scripts = true
}

// Returns each player that was started, as in "box1 a".
pub fn played() -> List<Text> { Exec.calls.map(words => words[1..].join(" ")) }

// The daemon.

pub fn run_daemon_command(socket: Str = "keys.sock") -> Text {
  "run --config lab.json --state state --socket {socket} --player play"
}

pub fn start_daemon(socket: Str = "keys.sock") -> HostProcess {
  process = start_command(run_daemon_command(socket))
  expect becomes_true(5s, () => process.stderr().contains("listening"))
  process
}

// Returns at noon, with a daemon running.
pub fn start_at_noon(pair: Pair = Pair {}) -> HostProcess {
  configure(pair)
  move_clock(samples.noon() - 1s - scene_time())
  process = start_daemon()
  wait_until(0s)
  process
}

// Stops the daemon in good order, and starts another with these pairs.
pub fn restart_with(process: HostProcess, pairs: List<Pair>) {
  process.signal(:term)
  expect process.wait_for_exit(100ms) == 0
  write_config(Config { pairs })
  _ = start_daemon()
}

// The test is run once with a kill, and once with a power cut.
pub fn crash() {
  if each(true, false) { kill() } else { power_loss() }
}

// Pecks and commands.

pub fn peck(bird: Str = "blue") -> Text {
  run_command("peck --socket keys.sock {bird}").stdout.trim()
}

// Blue earns a song this long after noon.
pub fn earn_at(time: Duration) {
  wait_until(time)
  expect peck() == "earned"
}

pub fn hold(bird: Str) {
  expect run_command("hold --socket keys.sock {bird}") == CommandResult { stdout: "held {bird}\n" }
}

pub fn release(bird: Str) {
  expect run_command("release --socket keys.sock {bird}")
    == CommandResult { stdout: "released {bird}\n" }
}

pub fn sound_check(bird: Str) -> CommandResult {
  run_command("soundcheck --socket keys.sock {bird}")
}

// The bird gets a sound check this long after noon.
pub fn sound_check_at(time: Duration, bird: Str) {
  wait_until(time)
  expect sound_check(bird) == CommandResult { stdout: "playing a\n" }
}

// Returns the bird's row of the status, from `state` to `failures`.
pub fn standing(bird: Str) -> Text {
  for line in run_command("status --socket keys.sock").stdout.lines()[1..] {
    cells = line.words().list()
    if cells[1] == bird { return cells[3..].join(" ") }
  }

  panic("every bird has a row")
}

// Returns the next lines that the daemon sends to a key.
pub fn replies(key: net.Conn, count: Int) -> Text {
  var lines = LineReader.new(100), text = ""
  while lines.number < count and key.next_line(edit lines) {
    text.add(lines.line_with_ending().utf8_lossy())
  }

  text
}

// The reports.

pub fn summary() -> Text { run_command("report --state state").stdout }

// Returns the cells of a summary's first total, from under one heading to under another.
pub fn total_cells(output: Str, first: Str, last: Str) -> Text {
  lines = output.lines()
  headings = lines[1].words().list()
  from = headings.find(first) else panic("that's a heading")
  to = headings.find(last) else panic("that's a heading")
  total = lines.first_where(line => line.starts_with("total")) else panic("there's a total")
  total.words().list()[from..to + 1].join(" ")
}

// Returns the total's played, cut_short, not_started, matched, missed, pending and match, and then
// any lines below it, such as its causes of mismatches.
pub fn totals() -> Text {
  output = summary()
  (_, some(rest)) = output.cut_text("\ntotal") else return output
  below = rest.lines()[1..].map(line => "; {line}")
  total_cells(output, "played", "match") + below.join("")
}

// Returns the seconds that the leader and the partner have listened for.
pub fn listening() -> Text { total_cells(summary(), "leader_s", "partner_s") }

// Returns the CSV's rows, without its headings.
pub fn songs_csv() -> List<Text> {
  run_command("report --state state --csv").stdout.lines()[1..].map(line => "{line}")
}

// Returns the rows of the holds' CSV, with each time as the seconds since noon. A simulated command
// takes a millisecond to reach the daemon.
pub fn holds() -> List<Text> {
  output = run_command("report --state state --holds")
  expect output == run_command("report --state state --csv --holds")
  expect output.stdout.starts_with("bird,why,from,until\n")
  output.stdout.lines()[1..].map(line => line.replace("2027-03-01T12:00:", "").replace("Z", ""))
}
