// Tests of the command line. They run the real main on a simulated machine, as do those in scenes/,
// which has a file for each other subject.
import exec { Script }
import json
import net
import sim
import tasks
import unix { Process }
import server/scenarios {
  CommandResult, kill, main_host, move_clock, power_loss, read_file, run_command, set_disk_fault,
  start_command, wait, write_file,
}
import ./scenes/harness {
  Bird, Config, Pair, Rest, blue, configure, crash, earn_at, holds, install_player, listening,
  night, peck, played, red, replies, run_daemon_command, songs_csv, sound_check, standing,
  start_at_noon, start_daemon, totals, wait_until, write_config,
}

with scenarios, Process = SleepyMachine {}

// Runs a scene with the usual config, and a player whose songs take 0.2 s.
pub fn with_lab(scene: fn()) {
  install_player()
  scenarios.run(main, autostart: false, files: [("lab.json", json.encode(Config {}))], scene)
}

test "check accepts a good config, and says what's wrong with a bad one" {
  with_lab(() => {
    expect run_command("check --config lab.json") == CommandResult { stdout: "ok: 1 pair\n" }

    write_config(Config { time_zone: "Mars/Olympus" })
    expect run_command("check --config lab.json") == CommandResult {
      exit_code: 2,
      stderr: "playbacks: lab.json: there's no time zone called Mars/Olympus\n",
    }

    expect run_command("check --config other.json")
      == CommandResult { exit_code: 2, stderr: "playbacks: other.json: no such file or folder\n" }
  })
}

test "a peck earns a song, and the partner gets it a minute later" {
  with_lab(() => {
    _ = start_at_noon(Pair { delay_seconds: 60 })
    expect peck() == "earned" and peck() == "refused busy"
    expect peck("red") == "refused not_a_leader" and peck("green") == "refused unknown_bird"
    wait(10s)
    expect peck() == "earned"
    wait(49s)
    expect played() == ["box1 a", "box1 b"]
    wait(2s)
    expect played()[2..] == ["box2 a"]
    wait(8s)
    expect played().size == 3
    wait(2s)
    expect played()[3..] == ["box2 b"]
  })
}

test "of pecks that arrive together, one earns a song" {
  with_lab(() => {
    _ = start_at_noon(Pair { song_limit_seconds: 5, delay_seconds: 60 })
    install_player(2s)
    sim.set_max_delay(20ms)  // With longer pauses, the pecks wouldn't be during one song.
    replies = simulate(only: [], () => tasks.map_index(3, _ => peck()))
    expect played().size == 1
    expect replies.sorted() == ["earned", "refused busy", "refused busy"]
  })
}

test "a peck and a partner's song that fall in the same round both play" {
  with_lab(() => {
    process = start_at_noon(Pair { delay_seconds: 60 })
    expect peck() == "earned"
    main_host().run_function(() => {
      key = net.connect_at("keys.sock")  // A new connection's peck would be a round later.
      wait(59.5s)
      process.signal(:stop)
      key.add("blue\n")
      wait(800ms)
      expect played().size == 1
      process.signal(:cont)
      wait(100ms)
    })

    expect played() == ["box1 a", "box2 a", "box1 b"]
    saved = read_file("state/journal") else panic("the songs were saved")
    expect saved.lines().any(line => line.contains("offered") and line.contains("earned"))
  })
}

test "every line of a long burst is answered at once, in order and to its own key" {
  with_lab(() => {
    _ = start_at_noon()
    size = each(999, 1000, 1001, 2500)
    main_host().run_function(() => tasks.limit_waits(500ms, () => {
      keys = [net.connect_at("keys.sock"), net.connect_at("keys.sock")]
      keys[0].add("red\n".repeat(size - 1) + "green\n")
      keys[1].add("green\n".repeat(size - 1) + "blue\n")
      expect replies(keys[0], size)
        == "refused not_a_leader\n".repeat(size - 1) + "refused unknown_bird\n"
      expect replies(keys[1], size) == "refused unknown_bird\n".repeat(size - 1) + "earned\n"
    }))
  })
}

test "a second daemon is refused, and the first carries on" {
  with_lab(() => {
    _ = start_at_noon()
    expect run_command(run_daemon_command())
      == CommandResult { exit_code: 1, stderr: "playbacks: another daemon is using state\n" }
    expect peck() == "earned"
  })
}

test "SIGTERM stops the song, which the partner then isn't owed" {
  with_lab(() => {
    process = start_at_noon()
    install_player(800ms)
    expect peck() == "earned"
    process.signal(:term)
    expect process.wait_for_exit(500ms) == 0 and read_file("state/in-use") is none
    unanswered = run_command("peck --socket keys.sock blue")
    expect unanswered.exit_code == 1 and unanswered.stderr.contains("a daemon at keys.sock")
    _ = start_daemon()
    wait(2m)
    expect played() == ["box1 a"]
  })
}

test "setting the clock doesn't change the partner's delay" {
  with_lab(() => {
    _ = start_at_noon(Pair { delay_seconds: 60 })
    expect peck() == "earned"
    wait(10s)
    move_clock(each(-1h, -5s, 30s, 1h))
    wait(49s)
    expect played().size == 1
    wait(2s)
    expect played() == ["box1 a", "box2 a"]
  })
}

test "a song stops when the clock jumps into the rest hours" {
  with_lab(() => {
    process = start_at_noon(Pair { leader: Bird { ..blue, rest: [night] } })
    install_player(800ms)
    expect peck() == "earned"
    move_clock(each(-6h, 9h))
    wait(200ms)
    expect process.stderr().contains("the player for blue was stopped")
    wait(1s)
    expect peck() == "refused resting"
  })
}

test "the report follows a running daemon, and shows which player failed" {
  with_lab(() => {
    expect run_command("report --state state").exit_code == 1
    Exec.register("play", Script { code: 1 }, ["box1", "b"])
    _ = start_at_noon(Pair { delay_seconds: 60 })
    for _ in 0..3 {
      expect peck() == "earned"
      wait(10s)
    }

    expect totals() == "2 1 0 0 0 2 -"
    wait(40s)
    expect totals() == "2 1 0 1 0 1 100%"
    Exec.register("play", Script { steps: [:sleep(1h)] }, ["box2"])
    wait(1m)
    expect totals() == "2 1 0 1 1 0 50%; missed: 1 player_timed_out"
    expect played() == ["box1 a", "box1 b", "box1 a", "box2 a", "box2 a"]
    expect run_command("report --state state --csv").stdout.lines().size == 4
  })
}

shared type SleepyMachine { time_asleep: Duration = 0s }

SleepyMachine is Process {
  forward pid, is_alive, host_name, program_name, program_path, user, group, identity, groups
  forward resource_limit, resource_usage, priority, system, uname, cpu_count, cpus

  fn read_clock(self, which: unix.SystemClock) -> Int {
    Process.read_clock(which) + if which is :since_boot { @time_asleep.micros() * 1000 } else { 0 }
  }
}

// The date and the time since boot move on together, while no timer runs.
fn suspend(length: Duration) {
  Process.time_asleep += length
  move_clock(length)
}

test "after a suspend, the songs that were due meanwhile are missed, and the next is on time" {
  with_lab(() => {
    process = start_at_noon(Pair { delay_seconds: 60 })
    for _ in 0..3 {
      expect peck() == "earned"
      wait(10s)
    }

    suspend(45s)
    wait(4s)
    expect played().size == 3
    wait(2s)
    expect played()[3..] == ["box2 a"]
    wait(1m)
    expect totals() == "3 0 0 1 2 0 33%; missed: 2 late"
    expect not process.stderr().contains("the clock was set")
  })
}

test "a song stops when the machine resumes in the rest hours, and isn't owed" {
  with_lab(() => {
    process = start_at_noon(Pair { leader: Bird { ..blue, rest: [night] } })
    install_player(800ms)
    expect peck() == "earned"
    suspend(9h)
    wait(110ms)
    expect process.stderr()
      == "listening for pecks\nthe player for blue was interrupted by a suspend\n"
    wait(1s)
    expect peck() == "refused resting" and totals() == "0 1 0 0 0 0 -"
  })
}

test "after a crash, the songs that were due meanwhile are missed, and the next is on time" {
  with_lab(() => {
    _ = start_at_noon(Pair { delay_seconds: 60, leader: Bird { ..blue, daily_allowance: 3 } })
    for _ in 0..3 {
      expect peck() == "earned"
      wait(10s)
    }

    crash()
    wait(45s)
    expect totals() == "3 0 0 0 2 1 0%; missed: 2 overdue"
    _ = start_daemon()
    expect peck() == "refused allowance_used"
    wait(4s)
    expect played().size == 3
    wait(2s)
    expect played()[3..] == ["box2 a"]
    wait(1m)
    expect totals() == "3 0 0 1 2 0 33%; missed: 2 daemon_down"
  })
}

test "a partner's song that a crash cut short isn't played again" {
  with_lab(() => {
    _ = start_at_noon(Pair { delay_seconds: 60 })
    install_player(800ms)
    expect peck() == "earned"
    wait(60.2s)
    power_loss()
    _ = start_daemon()
    wait(10s)
    expect played() == ["box1 a", "box2 a"]
    expect totals() == "1 0 0 0 1 0 0%; missed: 1 player_interrupted"
  })
}

test "a partner's song that a crash cut short is a mismatch, even with no restart" {
  with_lab(() => {
    _ = start_at_noon(Pair { song_limit_seconds: 5, delay_seconds: 60 })
    install_player(800ms)
    expect peck() == "earned"
    wait(60.5s)
    kill()
    expect played().size == 2 and totals() == "1 0 0 0 0 1 -"
    wait(7s)
    expect totals() == "1 0 0 0 1 0 0%; missed: 1 overdue"
  })
}

test "a leader's song that a crash cut short is counted, even with no restart" {
  with_lab(() => {
    _ = start_at_noon()
    install_player(800ms)
    expect peck() == "earned"
    wait(300ms)
    kill()
    wait(700ms)
    expect totals() == "0 0 0 0 0 0 -"
    wait(4s)
    expect totals() == "0 1 0 0 0 0 -"
    expect songs_csv()[0].ends_with(",a,not_owed,,blue,overdue,,,red,,,,")
    _ = start_daemon()
    expect totals() == "0 1 0 0 0 0 -"
    expect songs_csv()[0].contains(",a,not_owed,,blue,interrupted,")
    wait(5s)
    expect played() == ["box1 a"]
  })
}

test "editing the journal's last line doesn't earn a bird another song" {
  with_lab(() => {
    _ = start_at_noon(Pair { leader: Bird { ..blue, daily_allowance: 1 } })
    expect peck() == "earned"
    kill()
    saved = read_file("state/journal") else panic("the song was saved")
    write_file("state/journal", saved.replace("blue", "grey"))
    refused = start_command(run_daemon_command())
    expect refused.wait_for_exit(1s) == 1
    expect refused.stderr()
      == "playbacks: line 1 of the journal is damaged, or is from a newer version\n"

    write_file("state/journal", each(saved[..], saved.trim_end()))
    _ = start_daemon()
    wait(5s)
    expect peck() == "refused allowance_used" and played() == ["box1 a"]
  })
}

test "no song plays if it can't be counted" {
  with_lab(() => {
    process = start_at_noon()
    set_disk_fault(each(scenarios.DiskFault.full, :error))
    expect peck() == ""
    expect process.wait_for_exit(1s) == 1 and played().is_empty()
    set_disk_fault(:ok)
    _ = start_daemon()
    expect peck() == "earned"
  })
}

test "a slow disk can't push a song into the rest hours" {
  with_lab(() => {
    _ = start_at_noon(Pair {
      song_limit_seconds: 5,
      delay_seconds: 60,
      leader: Bird { ..blue, rest: [Rest { from: "12:00:10", until: "07:00" }] },
    })

    set_disk_fault(:slow(9s))
    expect peck() == "earned"
    wait(1m)
    expect played().is_empty() and totals() == "0 0 1 0 0 0 -"
  })
}

// The leader earns a at noon with a delay of 6 s, and then the daemon restarts with one of 2 s.
fn earn_and_shorten_delay(partner: Bird = red) {
  process = start_at_noon(Pair { delay_seconds: 6 })
  expect peck() == "earned"
  wait_until(500ms)
  process.signal(:term)
  expect process.wait_for_exit(100ms) == 0
  configure(Pair { delay_seconds: 2, partner })
  _ = start_daemon()
}

test "a song that a shorter delay overtakes is missed at once, and never played" {
  with_lab(() => {
    earn_and_shorten_delay()
    earn_at(1s)
    wait_until(4s)
    expect played() == ["box1 a", "box1 b", "box2 b"]
    expect totals() == "2 0 0 1 1 0 50%; missed: 1 overtaken"
    if each(false, true) {
      wait_until(4.5s)
      kill()
      _ = start_daemon()
    }

    wait_until(10s)
    expect played().size == 3 and totals() == "2 0 0 1 1 0 50%; missed: 1 overtaken"
  })
}

test "a shorter delay costs nothing if the songs stay in order" {
  with_lab(() => {
    earn_and_shorten_delay()
    earn_at(5s)
    wait_until(6.5s)
    expect played()[2..] == ["box2 a"]
    wait_until(7.5s)
    expect played()[2..] == ["box2 a", "box2 b"] and totals() == "2 0 0 2 0 0 100%"
  })
}

test "a song that's missed overtakes nothing" {
  with_lab(() => {
    earn_and_shorten_delay(Bird { ..red, rest: [Rest { from: "12:00:02", until: "12:00:05" }] })
    earn_at(1s)
    wait_until(6.5s)
    expect played()[2..] == ["box2 a"] and totals() == "2 0 0 1 1 0 50%; missed: 1 resting"
  })
}

fn check_recovery(with_faults: fn()) {
  with_lab(() => {
    var process = start_at_noon(Pair {
      song_limit_seconds: 5,
      pause_seconds: 1,
      delay_seconds: 6,
      leader: Bird { ..blue, daily_allowance: 3 },
      partner: Bird { ..red, daily_allowance: 3 },
    })

    install_player(2s)
    with_faults()
    if process.exit_code() is not none { process = start_daemon() }
    for _ in 0..5 {
      _ = peck()
      wait(4s)
    }

    wait(10s)
    power_loss()
    rows = songs_csv()
    to_leader = played().count(song => song.starts_with("box1"))
    to_partner = played().count(song => song.starts_with("box2"))
    expect 2 <= to_leader <= 3
    expect to_partner <= rows.count(row => row.contains("blue,played"))
    expect 2 <= rows.count(row => row.contains(",matched,")) <= to_partner
    expect not rows.any(row => row.contains("pending") or row.contains("overdue"))
  })
}

fn peck_and_wait() {
  _ = peck()
  wait(9s)
}

test "whatever fails, no allowance is exceeded, and every song that's owed is accounted for" {
  check_recovery(() => simulate(() => peck_and_wait()))
}

test "a failed sync that couldn't be undone doesn't lose the next run's songs" {
  check_recovery(
    () => simulate(
      replay: "error(Disk.sync_yielding, 1, failed(other)), error(Disk.size, 1, failed(other)), late_power_loss(after_failed_sync, 1)",
      () => peck_and_wait(),
    )
  )
}

test "a bird may have a command's name, and a command needs a known bird and a daemon" {
  with_lab(() => {
    process = start_at_noon(Pair {
      leader: Bird { ..blue, name: "status" },
      partner: Bird { ..red, name: "hold" },
    })

    expect standing("status") == "ready 0 9 - 0" and played().is_empty()
    expect peck("status") == "earned" and peck("hold") == "refused not_a_leader"
    for verb in ["hold", "release"] {
      expect run_command("{verb} --socket keys.sock nobody") == CommandResult {
        exit_code: 2,
        stderr: "playbacks: there's no bird called nobody in the daemon's config\n",
      }

      misspelled = run_command("{verb} --socket keys.sock no/body")
      expect misspelled.exit_code == 2 and misspelled.stderr.contains("no/body")
    }

    process.signal(:term)
    expect process.wait_for_exit(1s) == 0
    for command in ["hold status", "release status", "status"] {
      expect run_command("{command} --socket keys.sock").exit_code == 1
    }
  })
}

test "status prints an aligned table, and changes nothing" {
  with_lab(() => {
    _ = start_at_noon(Pair {
      leader: Bird { ..blue, daily_allowance: 1 },
      partner: Bird { ..red, rest: [Rest { from: "00:00", until: "00:00" }] },
    })

    earn_at(0s)
    wait_until(1s)
    saved = read_file("state/journal")
    stdout = """
      pair  bird  role     state           used  allowance  owed  failures
      one   blue  leader   allowance_used     1          1     -         0
      one   red   partner  resting            0          9     1         0

      """
    expect run_command("status --socket keys.sock") == CommandResult { stdout }
    expect holds().is_empty() and read_file("state/journal") == saved
  })
}

test "a bird may be called soundcheck, and a sound check needs a known bird and a daemon" {
  with_lab(() => {
    process = start_at_noon(Pair { leader: Bird { ..blue, name: "soundcheck" } })
    expect peck("soundcheck") == "earned"
    for bird in ["nobody", "no/body"] {
      expect sound_check(bird) == CommandResult {
        exit_code: 2,
        stderr: "playbacks: there's no bird called {bird} in the daemon's config\n",
      }
    }

    process.signal(:term)
    expect process.wait_for_exit(1s) == 0 and sound_check("red").exit_code == 1
  })
}

test "a suspend near a song's end interrupts it, and isn't counted as listening" {
  with_lab(() => {
    process = start_at_noon()
    install_player(600ms)
    earn_at(0s)
    (bird, time, expected, lengths) = each(
      ("blue", 550ms, "0 1 0 0 0 0 -", "0.0 0.0"),
      ("red", 2.55s, "1 0 0 0 1 0 0%; missed: 1 player_interrupted", "0.6 0.0"),
    )
    wait_until(time)
    suspend(2h)
    wait(5s)
    expect totals() == expected and listening() == lengths
    expect process.stderr()
      == "listening for pecks\nthe player for {bird} was interrupted by a suspend\n"
  })
}

test "a song is interrupted just when a second or more of suspend falls within it" {
  with_lab(() => {
    _ = start_at_noon(Pair { song_limit_seconds: 9, delay_seconds: 60 })
    code = each(0, 1)
    Exec.register("play", Script { code, steps: [:sleep(2s)] })
    suspend(1h)  // An earlier one doesn't count.
    expect peck() == "earned"
    at = each(50ms, 1950ms, 2050ms)
    suspends: List<Duration> = each([950ms], [1s], [500ms, 500ms], [5s], [2h])
    wait(at)
    for length in suspends { suspend(length) }
    is_interrupted = at < 2s and suspends != [950ms]
    wait(110ms)
    if is_interrupted { expect standing("blue") == "ready 1 9 - 0" }
    wait(3s)
    outcome = if is_interrupted { "interrupted" } else if code == 0 { "played" } else { "failed" }
    expect songs_csv()[0].contains(",blue,{outcome},")
    if outcome == "played" {
      expect listening() == if at < 2s { "3.0 0.0" } else { "2.0 0.0" }
    }
  })
}
