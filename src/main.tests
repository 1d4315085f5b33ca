// Tests of the command line. They run the real main on a simulated machine, as do those in scenes/,
// which has a file for each other subject.
import exec { Script }
import json
import net
import sim
import tasks
import server/scenarios { CommandResult, kill, main_host, read_file, run_command, wait }
import ./scenes/harness {
  Bird, Config, Pair, Rest, blue, configure, earn_at, holds, install_player, peck, played, red,
  replies, run_daemon_command, sound_check, standing, start_at_noon, start_daemon, totals,
  wait_until, write_config,
}

with scenarios

// Runs a scene with the usual config, and a player whose songs take 0.2 s.
pub fn with_lab(scene: fn()) {
  install_player()
  scenarios.run(main, autostart: false, files: [("lab.json", json.encode(Config {}))], scene)
}

test "check accepts a good config, and says what's wrong with a bad one" {
  with_lab(() => {
    expect run_command("check --config lab.json") == CommandResult { stdout: "ok: 1 pair\n" }

    write_config(Config { time_zone: "Mars/Olympus" })
    expect run_command("check --config lab.json") == CommandResult {
      exit_code: 2,
      stderr: "playbacks: lab.json: there's no time zone called Mars/Olympus\n",
    }

    expect run_command("check --config other.json")
      == CommandResult { exit_code: 2, stderr: "playbacks: other.json: no such file or folder\n" }
  })
}

test "a peck earns a song, and the partner gets it a minute later" {
  with_lab(() => {
    _ = start_at_noon(Pair { delay_seconds: 60 })
    expect peck() == "earned" and peck() == "refused busy"
    expect peck("red") == "refused not_a_leader" and peck("green") == "refused unknown_bird"
    wait(10s)
    expect peck() == "earned"
    wait(49s)
    expect played() == ["box1 a", "box1 b"]
    wait(2s)
    expect played()[2..] == ["box2 a"]
    wait(8s)
    expect played().size == 3
    wait(2s)
    expect played()[3..] == ["box2 b"]
  })
}

test "of pecks that arrive together, one earns a song" {
  with_lab(() => {
    _ = start_at_noon(Pair { song_limit_seconds: 5, delay_seconds: 60 })
    install_player(2s)
    sim.set_max_delay(20ms)  // With longer pauses, the pecks wouldn't be during one song.
    replies = simulate(only: [], () => tasks.map_index(3, _ => peck()))
    expect played().size == 1
    expect replies.sorted() == ["earned", "refused busy", "refused busy"]
  })
}

test "a peck and a partner's song that fall in the same round both play" {
  with_lab(() => {
    process = start_at_noon(Pair { delay_seconds: 60 })
    expect peck() == "earned"
    main_host().run_function(() => {
      key = net.connect_at("keys.sock")  // A new connection's peck would be a round later.
      wait(59.5s)
      process.signal(:stop)
      key.add("blue\n")
      wait(800ms)
      expect played().size == 1
      process.signal(:cont)
      wait(100ms)
    })

    expect played() == ["box1 a", "box2 a", "box1 b"]
    saved = read_file("state/journal") else panic("the songs were saved")
    expect saved.lines().any(line => line.contains("offered") and line.contains("earned"))
  })
}

test "every line of a long burst is answered at once, in order and to its own key" {
  with_lab(() => {
    _ = start_at_noon()
    size = each(999, 1000, 1001, 2500)
    main_host().run_function(() => tasks.limit_waits(500ms, () => {
      keys = [net.connect_at("keys.sock"), net.connect_at("keys.sock")]
      keys[0].add("red\n".repeat(size - 1) + "green\n")
      keys[1].add("green\n".repeat(size - 1) + "blue\n")
      expect replies(keys[0], size)
        == "refused not_a_leader\n".repeat(size - 1) + "refused unknown_bird\n"
      expect replies(keys[1], size) == "refused unknown_bird\n".repeat(size - 1) + "earned\n"
    }))
  })
}

test "a second daemon is refused, and the first carries on" {
  with_lab(() => {
    _ = start_at_noon()
    expect run_command(run_daemon_command())
      == CommandResult { exit_code: 1, stderr: "playbacks: another daemon is using state\n" }
    expect peck() == "earned"
  })
}

test "SIGTERM stops the song, which the partner then isn't owed" {
  with_lab(() => {
    process = start_at_noon()
    install_player(800ms)
    expect peck() == "earned"
    process.signal(:term)
    expect process.wait_for_exit(500ms) == 0 and read_file("state/in-use") is none
    unanswered = run_command("peck --socket keys.sock blue")
    expect unanswered.exit_code == 1 and unanswered.stderr.contains("a daemon at keys.sock")
    _ = start_daemon()
    wait(2m)
    expect played() == ["box1 a"]
  })
}

test "the report follows a running daemon, and shows which player failed" {
  with_lab(() => {
    expect run_command("report --state state").exit_code == 1
    Exec.register("play", Script { code: 1 }, ["box1", "b"])
    _ = start_at_noon(Pair { delay_seconds: 60 })
    for _ in 0..3 {
      expect peck() == "earned"
      wait(10s)
    }

    expect totals() == "2 1 0 0 0 2 -"
    wait(40s)
    expect totals() == "2 1 0 1 0 1 100%"
    Exec.register("play", Script { steps: [:sleep(1h)] }, ["box2"])
    wait(1m)
    expect totals() == "2 1 0 1 1 0 50%; missed: 1 player_timed_out"
    expect played() == ["box1 a", "box1 b", "box1 a", "box2 a", "box2 a"]
    expect run_command("report --state state --csv").stdout.lines().size == 4
  })
}

// The leader earns a at noon with a delay of 6 s, and then the daemon restarts with one of 2 s.
fn earn_and_shorten_delay(partner: Bird = red) {
  process = start_at_noon(Pair { delay_seconds: 6 })
  expect peck() == "earned"
  wait_until(500ms)
  process.signal(:term)
  expect process.wait_for_exit(100ms) == 0
  configure(Pair { delay_seconds: 2, partner })
  _ = start_daemon()
}

test "a song that a shorter delay overtakes is missed at once, and never played" {
  with_lab(() => {
    earn_and_shorten_delay()
    earn_at(1s)
    wait_until(4s)
    expect played() == ["box1 a", "box1 b", "box2 b"]
    expect totals() == "2 0 0 1 1 0 50%; missed: 1 overtaken"
    if each(false, true) {
      wait_until(4.5s)
      kill()
      _ = start_daemon()
    }

    wait_until(10s)
    expect played().size == 3 and totals() == "2 0 0 1 1 0 50%; missed: 1 overtaken"
  })
}

test "a shorter delay costs nothing if the songs stay in order" {
  with_lab(() => {
    earn_and_shorten_delay()
    earn_at(5s)
    wait_until(6.5s)
    expect played()[2..] == ["box2 a"]
    wait_until(7.5s)
    expect played()[2..] == ["box2 a", "box2 b"] and totals() == "2 0 0 2 0 0 100%"
  })
}

test "a song that's missed overtakes nothing" {
  with_lab(() => {
    earn_and_shorten_delay(Bird { ..red, rest: [Rest { from: "12:00:02", until: "12:00:05" }] })
    earn_at(1s)
    wait_until(6.5s)
    expect played()[2..] == ["box2 a"] and totals() == "2 0 0 1 1 0 50%; missed: 1 resting"
  })
}

test "a bird may have a command's name, and a command needs a known bird and a daemon" {
  with_lab(() => {
    process = start_at_noon(Pair {
      leader: Bird { ..blue, name: "status" },
      partner: Bird { ..red, name: "hold" },
    })

    expect standing("status") == "ready 0 9 - 0" and played().is_empty()
    expect peck("status") == "earned" and peck("hold") == "refused not_a_leader"
    for verb in ["hold", "release"] {
      expect run_command("{verb} --socket keys.sock nobody") == CommandResult {
        exit_code: 2,
        stderr: "playbacks: there's no bird called nobody in the daemon's config\n",
      }

      misspelled = run_command("{verb} --socket keys.sock no/body")
      expect misspelled.exit_code == 2 and misspelled.stderr.contains("no/body")
    }

    process.signal(:term)
    expect process.wait_for_exit(1s) == 0
    for command in ["hold status", "release status", "status"] {
      expect run_command("{command} --socket keys.sock").exit_code == 1
    }
  })
}

test "status prints an aligned table, and changes nothing" {
  with_lab(() => {
    _ = start_at_noon(Pair {
      leader: Bird { ..blue, daily_allowance: 1 },
      partner: Bird { ..red, rest: [Rest { from: "00:00", until: "00:00" }] },
    })

    earn_at(0s)
    wait_until(1s)
    saved = read_file("state/journal")
    stdout = """
      pair  bird  role     state           used  allowance  owed  failures
      one   blue  leader   allowance_used     1          1     -         0
      one   red   partner  resting            0          9     1         0

      """
    expect run_command("status --socket keys.sock") == CommandResult { stdout }
    expect holds().is_empty() and read_file("state/journal") == saved
  })
}

test "a bird may be called soundcheck, and a sound check needs a known bird and a daemon" {
  with_lab(() => {
    process = start_at_noon(Pair { leader: Bird { ..blue, name: "soundcheck" } })
    expect peck("soundcheck") == "earned"
    for bird in ["nobody", "no/body"] {
      expect sound_check(bird) == CommandResult {
        exit_code: 2,
        stderr: "playbacks: there's no bird called {bird} in the daemon's config\n",
      }
    }

    process.signal(:term)
    expect process.wait_for_exit(1s) == 0 and sound_check("red").exit_code == 1
  })
}
