// Tests of the command line. They run the real main on a simulated machine, as do those in scenes/,
// which has a file for each other subject.
import exec { Script }
import io
import json
import net
import sim
import tasks
import unix { Process }
import server/scenarios {
  CommandResult, HostProcess, kill, main_host, move_clock, power_loss, read_file, run_command,
  set_disk_fault, start_command, wait, write_file,
}
import ./scenes/harness {
  Bird, Config, Pair, Rest, blue, configure, crash, earn_at, hold, holds, install_player, listening,
  night, peck, played, red, release, replies, run_daemon_command, songs_csv, sound_check,
  sound_check_at, standing, start_at_noon, start_daemon, totals, wait_until, write_config,
}

with scenarios, Process = SleepyMachine {}

// Runs a scene with the usual config, and a player whose songs take 0.2 s.
pub fn with_lab(scene: fn()) {
  install_player()
  scenarios.run(main, autostart: false, files: [("lab.json", json.encode(Config {}))], scene)
}

test "check accepts a good config, and says what's wrong with a bad one" {
  with_lab(() => {
    expect run_command("check --config lab.json") == CommandResult { stdout: "ok: 1 pair\n" }

    write_config(Config { time_zone: "Mars/Olympus" })
    expect run_command("check --config lab.json") == CommandResult {
      exit_code: 2,
      stderr: "playbacks: lab.json: there's no time zone called Mars/Olympus\n",
    }

    expect run_command("check --config other.json")
      == CommandResult { exit_code: 2, stderr: "playbacks: other.json: no such file or folder\n" }
  })
}

test "a peck earns a song, and the partner gets it a minute later" {
  with_lab(() => {
    _ = start_at_noon(Pair { delay_seconds: 60 })
    expect peck() == "earned" and peck() == "refused busy"
    expect peck("red") == "refused not_a_leader" and peck("green") == "refused unknown_bird"
    wait(10s)
    expect peck() == "earned"
    wait(49s)
    expect played() == ["box1 a", "box1 b"]
    wait(2s)
    expect played()[2..] == ["box2 a"]
    wait(8s)
    expect played().size == 3
    wait(2s)
    expect played()[3..] == ["box2 b"]
  })
}

test "of pecks that arrive together, one earns a song" {
  with_lab(() => {
    _ = start_at_noon(Pair { song_limit_seconds: 5, delay_seconds: 60 })
    install_player(2s)
    sim.set_max_delay(20ms)  // With longer pauses, the pecks wouldn't be during one song.
    replies = simulate(only: [], () => tasks.map_index(3, _ => peck()))
    expect played().size == 1
    expect replies.sorted() == ["earned", "refused busy", "refused busy"]
  })
}

test "a peck and a partner's song that fall in the same round both play" {
  with_lab(() => {
    process = start_at_noon(Pair { delay_seconds: 60 })
    expect peck() == "earned"
    main_host().run_function(() => {
      key = net.connect_at("keys.sock")  // A new connection's peck would be a round later.
      wait(59.5s)
      process.signal(:stop)
      key.add("blue\n")
      wait(800ms)
      expect played().size == 1
      process.signal(:cont)
      wait(100ms)
    })

    expect played() == ["box1 a", "box2 a", "box1 b"]
    saved = read_file("state/journal") else panic("the songs were saved")
    expect saved.lines().any(line => line.contains("offered") and line.contains("earned"))
  })
}

test "every line of a long burst is answered at once, in order and to its own key" {
  with_lab(() => {
    _ = start_at_noon()
    size = each(999, 1000, 1001, 2500)
    main_host().run_function(() => tasks.limit_waits(500ms, () => {
      keys = [net.connect_at("keys.sock"), net.connect_at("keys.sock")]
      keys[0].add("red\n".repeat(size - 1) + "green\n")
      keys[1].add("green\n".repeat(size - 1) + "blue\n")
      expect replies(keys[0], size)
        == "refused not_a_leader\n".repeat(size - 1) + "refused unknown_bird\n"
      expect replies(keys[1], size) == "refused unknown_bird\n".repeat(size - 1) + "earned\n"
    }))
  })
}

test "a second daemon is refused, and the first carries on" {
  with_lab(() => {
    _ = start_at_noon()
    expect run_command(run_daemon_command())
      == CommandResult { exit_code: 1, stderr: "playbacks: another daemon is using state\n" }
    expect peck() == "earned"
  })
}

test "SIGTERM stops the song, which the partner then isn't owed" {
  with_lab(() => {
    process = start_at_noon()
    install_player(800ms)
    expect peck() == "earned"
    process.signal(:term)
    expect process.wait_for_exit(500ms) == 0 and read_file("state/in-use") is none
    unanswered = run_command("peck --socket keys.sock blue")
    expect unanswered.exit_code == 1 and unanswered.stderr.contains("a daemon at keys.sock")
    _ = start_daemon()
    wait(2m)
    expect played() == ["box1 a"]
  })
}

test "setting the clock doesn't change the partner's delay" {
  with_lab(() => {
    _ = start_at_noon(Pair { delay_seconds: 60 })
    expect peck() == "earned"
    wait(10s)
    move_clock(each(-1h, -5s, 30s, 1h))
    wait(49s)
    expect played().size == 1
    wait(2s)
    expect played() == ["box1 a", "box2 a"]
  })
}

test "a song stops when the clock jumps into the rest hours" {
  with_lab(() => {
    process = start_at_noon(Pair { leader: Bird { ..blue, rest: [night] } })
    install_player(800ms)
    expect peck() == "earned"
    move_clock(each(-6h, 9h))
    wait(200ms)
    expect process.stderr().contains("the player for blue was stopped")
    wait(1s)
    expect peck() == "refused resting"
  })
}

test "the report follows a running daemon, and shows which player failed" {
  with_lab(() => {
    expect run_command("report --state state").exit_code == 1
    Exec.register("play", Script { code: 1 }, ["box1", "b"])
    _ = start_at_noon(Pair { delay_seconds: 60 })
    for _ in 0..3 {
      expect peck() == "earned"
      wait(10s)
    }

    expect totals() == "2 1 0 0 0 2 -"
    wait(40s)
    expect totals() == "2 1 0 1 0 1 100%"
    Exec.register("play", Script { steps: [:sleep(1h)] }, ["box2"])
    wait(1m)
    expect totals() == "2 1 0 1 1 0 50%; missed: 1 player_timed_out"
    expect played() == ["box1 a", "box1 b", "box1 a", "box2 a", "box2 a"]
    expect run_command("report --state state --csv").stdout.lines().size == 4
  })
}

shared type SleepyMachine { time_asleep: Duration = 0s }

SleepyMachine is Process {
  forward pid, is_alive, host_name, program_name, program_path, user, group, identity, groups
  forward resource_limit, resource_usage, priority, system, uname, cpu_count, cpus

  fn read_clock(self, which: unix.SystemClock) -> Int {
    Process.read_clock(which) + if which is :since_boot { @time_asleep.micros() * 1000 } else { 0 }
  }
}

// The date and the time since boot move on together, while no timer runs.
fn suspend(length: Duration) {
  Process.time_asleep += length
  move_clock(length)
}

test "after a suspend, the songs that were due meanwhile are missed, and the next is on time" {
  with_lab(() => {
    process = start_at_noon(Pair { delay_seconds: 60 })
    for _ in 0..3 {
      expect peck() == "earned"
      wait(10s)
    }

    suspend(45s)
    wait(4s)
    expect played().size == 3
    wait(2s)
    expect played()[3..] == ["box2 a"]
    wait(1m)
    expect totals() == "3 0 0 1 2 0 33%; missed: 2 late"
    expect not process.stderr().contains("the clock was set")
  })
}

test "a song stops when the machine resumes in the rest hours, and isn't owed" {
  with_lab(() => {
    process = start_at_noon(Pair { leader: Bird { ..blue, rest: [night] } })
    install_player(800ms)
    expect peck() == "earned"
    suspend(9h)
    wait(110ms)
    expect process.stderr()
      == "listening for pecks\nthe player for blue was interrupted by a suspend\n"
    wait(1s)
    expect peck() == "refused resting" and totals() == "0 1 0 0 0 0 -"
  })
}

test "after a crash, the songs that were due meanwhile are missed, and the next is on time" {
  with_lab(() => {
    _ = start_at_noon(Pair { delay_seconds: 60, leader: Bird { ..blue, daily_allowance: 3 } })
    for _ in 0..3 {
      expect peck() == "earned"
      wait(10s)
    }

    crash()
    wait(45s)
    expect totals() == "3 0 0 0 2 1 0%; missed: 2 overdue"
    _ = start_daemon()
    expect peck() == "refused allowance_used"
    wait(4s)
    expect played().size == 3
    wait(2s)
    expect played()[3..] == ["box2 a"]
    wait(1m)
    expect totals() == "3 0 0 1 2 0 33%; missed: 2 daemon_down"
  })
}

test "a partner's song that a crash cut short isn't played again" {
  with_lab(() => {
    _ = start_at_noon(Pair { delay_seconds: 60 })
    install_player(800ms)
    expect peck() == "earned"
    wait(60.2s)
    power_loss()
    _ = start_daemon()
    wait(10s)
    expect played() == ["box1 a", "box2 a"]
    expect totals() == "1 0 0 0 1 0 0%; missed: 1 player_interrupted"
  })
}

test "a partner's song that a crash cut short is a mismatch, even with no restart" {
  with_lab(() => {
    _ = start_at_noon(Pair { song_limit_seconds: 5, delay_seconds: 60 })
    install_player(800ms)
    expect peck() == "earned"
    wait(60.5s)
    kill()
    expect played().size == 2 and totals() == "1 0 0 0 0 1 -"
    wait(7s)
    expect totals() == "1 0 0 0 1 0 0%; missed: 1 overdue"
  })
}

test "a leader's song that a crash cut short is counted, even with no restart" {
  with_lab(() => {
    _ = start_at_noon()
    install_player(800ms)
    expect peck() == "earned"
    wait(300ms)
    kill()
    wait(700ms)
    expect totals() == "0 0 0 0 0 0 -"
    wait(4s)
    expect totals() == "0 1 0 0 0 0 -"
    expect songs_csv()[0].ends_with(",a,not_owed,,blue,overdue,,,red,,,,")
    _ = start_daemon()
    expect totals() == "0 1 0 0 0 0 -"
    expect songs_csv()[0].contains(",a,not_owed,,blue,interrupted,")
    wait(5s)
    expect played() == ["box1 a"]
  })
}

test "editing the journal's last line doesn't earn a bird another song" {
  with_lab(() => {
    _ = start_at_noon(Pair { leader: Bird { ..blue, daily_allowance: 1 } })
    expect peck() == "earned"
    kill()
    saved = read_file("state/journal") else panic("the song was saved")
    write_file("state/journal", saved.replace("blue", "grey"))
    refused = start_command(run_daemon_command())
    expect refused.wait_for_exit(1s) == 1
    expect refused.stderr()
      == "playbacks: line 1 of the journal is damaged, or is from a newer version\n"

    write_file("state/journal", each(saved[..], saved.trim_end()))
    _ = start_daemon()
    wait(5s)
    expect peck() == "refused allowance_used" and played() == ["box1 a"]
  })
}

test "no song plays if it can't be counted" {
  with_lab(() => {
    process = start_at_noon()
    set_disk_fault(each(scenarios.DiskFault.full, :error))
    expect peck() == ""
    expect process.wait_for_exit(1s) == 1 and played().is_empty()
    set_disk_fault(:ok)
    _ = start_daemon()
    expect peck() == "earned"
  })
}

test "a slow disk can't push a song into the rest hours" {
  with_lab(() => {
    _ = start_at_noon(Pair {
      song_limit_seconds: 5,
      delay_seconds: 60,
      leader: Bird { ..blue, rest: [Rest { from: "12:00:10", until: "07:00" }] },
    })

    set_disk_fault(:slow(9s))
    expect peck() == "earned"
    wait(1m)
    expect played().is_empty() and totals() == "0 0 1 0 0 0 -"
  })
}

// The leader earns a at noon with a delay of 6 s, and then the daemon restarts with one of 2 s.
fn earn_and_shorten_delay(partner: Bird = red) {
  process = start_at_noon(Pair { delay_seconds: 6 })
  expect peck() == "earned"
  wait_until(500ms)
  process.signal(:term)
  expect process.wait_for_exit(100ms) == 0
  configure(Pair { delay_seconds: 2, partner })
  _ = start_daemon()
}

test "a song that a shorter delay overtakes is missed at once, and never played" {
  with_lab(() => {
    earn_and_shorten_delay()
    earn_at(1s)
    wait_until(4s)
    expect played() == ["box1 a", "box1 b", "box2 b"]
    expect totals() == "2 0 0 1 1 0 50%; missed: 1 overtaken"
    if each(false, true) {
      wait_until(4.5s)
      kill()
      _ = start_daemon()
    }

    wait_until(10s)
    expect played().size == 3 and totals() == "2 0 0 1 1 0 50%; missed: 1 overtaken"
  })
}

test "a shorter delay costs nothing if the songs stay in order" {
  with_lab(() => {
    earn_and_shorten_delay()
    earn_at(5s)
    wait_until(6.5s)
    expect played()[2..] == ["box2 a"]
    wait_until(7.5s)
    expect played()[2..] == ["box2 a", "box2 b"] and totals() == "2 0 0 2 0 0 100%"
  })
}

test "a song that's missed overtakes nothing" {
  with_lab(() => {
    earn_and_shorten_delay(Bird { ..red, rest: [Rest { from: "12:00:02", until: "12:00:05" }] })
    earn_at(1s)
    wait_until(6.5s)
    expect played()[2..] == ["box2 a"] and totals() == "2 0 0 1 1 0 50%; missed: 1 resting"
  })
}

fn check_recovery(with_faults: fn()) {
  with_lab(() => {
    var process = start_at_noon(Pair {
      song_limit_seconds: 5,
      pause_seconds: 1,
      delay_seconds: 6,
      leader: Bird { ..blue, daily_allowance: 3 },
      partner: Bird { ..red, daily_allowance: 3 },
    })

    install_player(2s)
    with_faults()
    if process.exit_code() is not none { process = start_daemon() }
    for _ in 0..5 {
      _ = peck()
      wait(4s)
    }

    wait(10s)
    power_loss()
    rows = songs_csv()
    to_leader = played().count(song => song.starts_with("box1"))
    to_partner = played().count(song => song.starts_with("box2"))
    expect 2 <= to_leader <= 3
    expect to_partner <= rows.count(row => row.contains("blue,played"))
    expect 2 <= rows.count(row => row.contains(",matched,")) <= to_partner
    expect not rows.any(row => row.contains("pending") or row.contains("overdue"))
  })
}

fn peck_and_wait() {
  _ = peck()
  wait(9s)
}

test "whatever fails, no allowance is exceeded, and every song that's owed is accounted for" {
  check_recovery(() => simulate(() => peck_and_wait()))
}

test "a failed sync that couldn't be undone doesn't lose the next run's songs" {
  check_recovery(
    () => simulate(
      replay: "error(Disk.sync_yielding, 1, failed(other)), error(Disk.size, 1, failed(other)), late_power_loss(after_failed_sync, 1)",
      () => peck_and_wait(),
    )
  )
}

test "a bird may have a command's name, and a command needs a known bird and a daemon" {
  with_lab(() => {
    process = start_at_noon(Pair {
      leader: Bird { ..blue, name: "status" },
      partner: Bird { ..red, name: "hold" },
    })

    expect standing("status") == "ready 0 9 - 0" and played().is_empty()
    expect peck("status") == "earned" and peck("hold") == "refused not_a_leader"
    for verb in ["hold", "release"] {
      expect run_command("{verb} --socket keys.sock nobody") == CommandResult {
        exit_code: 2,
        stderr: "playbacks: there's no bird called nobody in the daemon's config\n",
      }

      misspelled = run_command("{verb} --socket keys.sock no/body")
      expect misspelled.exit_code == 2 and misspelled.stderr.contains("no/body")
    }

    process.signal(:term)
    expect process.wait_for_exit(1s) == 0
    for command in ["hold status", "release status", "status"] {
      expect run_command("{command} --socket keys.sock").exit_code == 1
    }
  })
}

test "status prints an aligned table, and changes nothing" {
  with_lab(() => {
    _ = start_at_noon(Pair {
      leader: Bird { ..blue, daily_allowance: 1 },
      partner: Bird { ..red, rest: [Rest { from: "00:00", until: "00:00" }] },
    })

    earn_at(0s)
    wait_until(1s)
    saved = read_file("state/journal")
    stdout = """
      pair  bird  role     state           used  allowance  owed  failures
      one   blue  leader   allowance_used     1          1     -         0
      one   red   partner  resting            0          9     1         0

      """
    expect run_command("status --socket keys.sock") == CommandResult { stdout }
    expect holds().is_empty() and read_file("state/journal") == saved
  })
}

fn refusal(reason: Str) -> CommandResult {
  CommandResult { exit_code: 1, stdout: "refused {reason}\n" }
}

test "a sound check plays once and is logged, and isn't in the report" {
  with_lab(() => {
    process = start_at_noon()
    sound_check_at(0s, "red")
    wait_until(4s)
    expect played() == ["box2 a"] and songs_csv().is_empty()
    expect totals() == "No songs have been earned.\n"
    expect process.stderr() == "listening for pecks\nsound check for red: a\n"
  })
}

test "a sound check between two pecks isn't owed, and moves neither the songs nor the trials" {
  with_lab(() => {
    _ = start_at_noon()
    earn_at(0s)
    sound_check_at(500ms, "blue")
    earn_at(1s)
    wait_until(2.1s)
    expect played() == ["box1 a", "box1 a", "box1 b", "box2 a"]
    wait_until(3.1s)
    expect played()[4..] == ["box2 b"]
    wait_until(5s)
    expect played().size == 5 and totals() == "2 0 0 2 0 0 100%"
    expect songs_csv().map(row => "{row.cut(',').0}") == ["1", "2"]
  })
}

test "a sound check makes a leader busy and starts a pause, but can play during one" {
  with_lab(() => {
    _ = start_at_noon(Pair { pause_seconds: 1 })
    install_player(800ms)
    sound_check_at(0s, "blue")
    wait_until(300ms)
    expect standing("blue") == "playing 1 9 - 0" and peck() == "refused busy"
    expect sound_check("blue") == refusal("busy")
    sound_check_at(1.2s, "blue")
    expect peck() == "refused busy"
    wait_until(2.5s)
    expect peck() == "refused too_soon"
    earn_at(3.5s)
    expect played() == ["box1 a", "box1 a", "box1 a"]
  })
}

test "a partner misses a song that comes due during its sound check" {
  with_lab(() => {
    process = start_at_noon(Pair { song_limit_seconds: 4, delay_seconds: 4 })
    install_player(3s)
    earn_at(0s)
    sound_check_at(3.5s, "red")
    wait_until(8s)
    expect played() == ["box1 a", "box2 a"] and not process.stderr().contains("the player")
    expect totals() == "1 0 0 0 1 0 0%; missed: 1 busy"
  })
}

test "a sound check that a crash cut short isn't played again, and only uses allowance" {
  with_lab(() => {
    _ = start_at_noon()
    install_player(800ms)
    sound_check_at(0s, "blue")
    wait_until(300ms)
    crash()
    wait_until(1s)
    _ = start_daemon()
    earn_at(2s)
    wait_until(6s)
    expect played() == ["box1 a", "box1 a", "box2 a"] and songs_csv()[0].starts_with("1,")
    expect totals() == "1 0 0 1 0 0 100%" and standing("blue") == "ready 2 9 - 0"
  })
}

test "a bird may be called soundcheck, and a sound check needs a known bird and a daemon" {
  with_lab(() => {
    process = start_at_noon(Pair { leader: Bird { ..blue, name: "soundcheck" } })
    expect peck("soundcheck") == "earned"
    for bird in ["nobody", "no/body"] {
      expect sound_check(bird) == CommandResult {
        exit_code: 2,
        stderr: "playbacks: there's no bird called {bird} in the daemon's config\n",
      }
    }

    process.signal(:term)
    expect process.wait_for_exit(1s) == 0 and sound_check("red").exit_code == 1
  })
}

test "a sound check obeys the allowance, the rest hours and a hold, and isn't kept for later" {
  with_lab(() => {
    process = start_at_noon(Pair {
      leader: Bird { ..blue, daily_allowance: 1 },
      partner: Bird { ..red, rest: [Rest { from: "12:00:02", until: "12:00:03" }] },
    })

    expect sound_check("red") == refusal("resting")
    sound_check_at(100ms, "blue")
    hold("blue")
    wait(100ms)
    expect process.stderr().contains("the player for blue was stopped")
    expect sound_check("blue") == refusal("held")
    release("blue")
    expect sound_check("blue") == refusal("allowance_used") and peck() == "refused allowance_used"
    wait(10s)
    expect played() == ["box1 a"]
  })
}

test "a song or a peck in the same round as a sound check goes first" {
  with_lab(() => {
    process = start_at_noon()
    earn_at(0s)
    main_host().run_function(() => {
      key = net.connect_at("keys.sock")
      wait_until(1.8s)
      process.signal(:stop)
      key.add("/soundcheck red\nblue\n/soundcheck blue\n")
      wait_until(2.3s)
      process.signal(:cont)
      expect replies(key, 3) == "refused busy\nearned\nrefused busy\n"
    })

    wait_until(5s)
    expect totals() == "2 0 0 2 0 0 100%"
  })
}

test "of sound checks and pecks that arrive together, one plays" {
  with_lab(() => {
    _ = start_at_noon(Pair { song_limit_seconds: 5, delay_seconds: 60 })
    install_player(2s)
    sim.set_max_delay(20ms)  // With longer pauses, they wouldn't be during one song.
    verbs = ["soundcheck", "peck", "soundcheck"]
    outputs = simulate(
      only: [],
      () => tasks.map_index(3, at => run_command("{verbs[at]} --socket keys.sock blue").stdout),
    )
    expect outputs.count(output => output == "refused busy\n") == 2 and played() == ["box1 a"]
    expect songs_csv().size == outputs.count(output => output == "earned\n")
  })
}

test "whatever fails, a sound check that's heard is counted, and the leader keeps its place" {
  with_lab(() => {
    _ = start_at_noon()
    _ = simulate(() => sound_check("blue"))
    power_loss()
    _ = start_daemon()
    wait(5s)
    checks = played().size
    if checks > 0 {
      expect played() == ["box1 a"] and standing("blue") == "ready 1 9 - 0"
    }

    expect peck() == "earned"
    wait(5s)
    expect played()[checks..] == ["box1 a", "box2 a"] and totals() == "1 0 0 1 0 0 100%"
  })
}

test "a sound check prints its song as the config has it" {
  with_lab(() => {
    _ = start_at_noon(Pair { songs: ["say \"é\"\nagain ", "b"] })
    expect sound_check("blue") == CommandResult { stdout: "playing say \"é\"\nagain \n" }
  })
}

test "a removed socket is put back, and keys and owed songs carry on" {
  with_lab(() => {
    process = start_at_noon(Pair { delay_seconds: 4 })
    main_host().run_function(() => {
      key = net.connect_at("keys.sock")
      key.add("blue\n")
      expect replies(key, 1) == "earned\n"
      wait_until(500ms)
      io.remove("keys.sock")
      wait_until(3s)
      hold("red")
      expect process.stderr().contains("socket")
      wait_until(3.2s)
      key.add("blue\n")
      expect replies(key, 1) == "earned\n"
    })

    wait_until(6s)
    expect played() == ["box1 a", "box1 b"] and totals() == "2 0 0 0 1 1 0%; missed: 1 held"
  })
}

// What can happen to the socket's path while the daemon runs. A simulated socket needs no folder,
// so test/surroundings.py tries losing that for good.
table Upset      | can_listen: Bool {
  removed        | true
  renamed        | true
  stale_socket   | true
  new_folder     | true
  plain_file     | false
  other_listener | false
}

// Returns whatever now listens at the path.
fn Upset.befall(self) -> net.Conn? {
  match self {
    :removed => io.remove("run/keys.sock")
    :renamed => io.rename("run/keys.sock", "run/old.sock")
    :new_folder => {
      io.remove_tree("run")
      io.make_folders("run")
    }
    // Made in place, a simulated file would get the inode of the socket that's still bound.
    :plain_file => {
      io.save("run/other", "notes")
      io.rename("run/other", "run/keys.sock")
    }
    :stale_socket | :other_listener => {
      listener = net.listen_at("run/other")
      io.rename("run/other", "run/keys.sock")
      if self is :other_listener { return listener }
    }
  }

  none
}

// Returns once blue has begun a song of 4.5 s.
fn play_with_socket_in_folder() -> HostProcess {
  install_player(4.5s)
  main_host().run_function(() => io.make_folders("run"))
  process = start_daemon(socket: "run/keys.sock")
  expect run_command("peck --socket run/keys.sock blue").stdout == "earned\n"
  process
}

test "whatever befalls the socket, in two seconds the daemon answers there or has stopped" {
  with_lab(() => {
    configure(Pair { song_limit_seconds: 5, delay_seconds: 60 })
    process = play_with_socket_in_folder()
    upsets = [each(Upset.removed, :new_folder), each(Upset.all)]
    wait(each(0ms, 450ms))
    for at, upset in upsets {
      main_host().run_function(() => {
        _listener = upset.befall()
        wait(2s)
      })

      expect process.stderr().count("the socket's file") == at + 1
      if upset.can_listen {
        expect run_command("hold --socket run/keys.sock red").stdout == "held red\n"
      }
    }

    wait(1s)
    if upsets[1].can_listen {
      expect process.exit_code() is none and songs_csv()[0].contains("blue,played")
    } else {
      expect process.exit_code() == 1 and process.stderr().contains("can't listen")
      expect songs_csv()[0].contains("blue,interrupted") and read_file("state/in-use") is none
    }
  })
}

test "a song ends at its limit while the socket's folder is on a mount that has hung" {
  with_lab(() => {
    process = play_with_socket_in_folder()
    set_disk_fault(:stalled("run"))
    wait(1.1s)
    expect process.stderr().contains("the player for blue reached the song limit")
    set_disk_fault(:ok)
  })
}

test "a suspend near a song's end interrupts it, and isn't counted as listening" {
  with_lab(() => {
    process = start_at_noon()
    install_player(600ms)
    earn_at(0s)
    (bird, time, expected, lengths) = each(
      ("blue", 550ms, "0 1 0 0 0 0 -", "0.0 0.0"),
      ("red", 2.55s, "1 0 0 0 1 0 0%; missed: 1 player_interrupted", "0.6 0.0"),
    )
    wait_until(time)
    suspend(2h)
    wait(5s)
    expect totals() == expected and listening() == lengths
    expect process.stderr()
      == "listening for pecks\nthe player for {bird} was interrupted by a suspend\n"
  })
}

test "a song is interrupted just when a second or more of suspend falls within it" {
  with_lab(() => {
    _ = start_at_noon(Pair { song_limit_seconds: 9, delay_seconds: 60 })
    code = each(0, 1)
    Exec.register("play", Script { code, steps: [:sleep(2s)] })
    suspend(1h)  // An earlier one doesn't count.
    expect peck() == "earned"
    at = each(50ms, 1950ms, 2050ms)
    suspends: List<Duration> = each([950ms], [1s], [500ms, 500ms], [5s], [2h])
    wait(at)
    for length in suspends { suspend(length) }
    is_interrupted = at < 2s and suspends != [950ms]
    wait(110ms)
    if is_interrupted { expect standing("blue") == "ready 1 9 - 0" }
    wait(3s)
    outcome = if is_interrupted { "interrupted" } else if code == 0 { "played" } else { "failed" }
    expect songs_csv()[0].contains(",blue,{outcome},")
    if outcome == "played" {
      expect listening() == if at < 2s { "3.0 0.0" } else { "2.0 0.0" }
    }
  })
}
