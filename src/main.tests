// Tests of the command line. They run the real main on a simulated machine, as do those in scenes/,
// which has a file for each other subject.
import json
import server/scenarios { CommandResult, read_file, run_command, wait }
import ./scenes/harness {
  Bird, Config, Pair, blue, earn_at, install_player, other_pair, peck, played, red,
  run_daemon_command, songs_csv, sound_check, standing, start_at_noon, start_daemon, summary,
  wait_until, write_config,
}

with scenarios

// Runs a scene with the usual config, and a player whose songs take 0.2 s.
pub fn with_lab(scene: fn()) {
  install_player()
  scenarios.run(main, autostart: false, files: [("lab.json", json.encode(Config {}))], scene)
}

test "check accepts a good config, and says what's wrong with a bad one" {
  with_lab(() => {
    expect run_command("check --config lab.json") == CommandResult { stdout: "ok: 1 pair\n" }

    write_config(Config { time_zone: "Mars/Olympus" })
    expect run_command("check --config lab.json") == CommandResult {
      exit_code: 2,
      stderr: "playbacks: lab.json: there's no time zone called Mars/Olympus\n",
    }

    expect run_command("check --config other.json")
      == CommandResult { exit_code: 2, stderr: "playbacks: other.json: no such file or folder\n" }
  })
}

test "check counts the pairs, and refuses two with one name" {
  with_lab(() => {
    write_config(Config { pairs: [Pair {}, other_pair] })
    expect run_command("check --config lab.json") == CommandResult { stdout: "ok: 2 pairs\n" }

    write_config(Config { pairs: [] })
    expect run_command("check --config lab.json") == CommandResult { stdout: "ok: 0 pairs\n" }

    write_config(Config { pairs: [Pair {}, Pair { ..other_pair, name: "one" }] })
    expect run_command("check --config lab.json")
      == CommandResult { exit_code: 2, stderr: "playbacks: lab.json: two pairs are called one\n" }
  })
}

test "a second daemon is refused, and the first carries on" {
  with_lab(() => {
    _ = start_at_noon()
    expect run_command(run_daemon_command())
      == CommandResult { exit_code: 1, stderr: "playbacks: another daemon is using state\n" }
    expect peck() == "earned"
  })
}

test "SIGTERM stops the song, which the partner then isn't owed" {
  with_lab(() => {
    process = start_at_noon()
    install_player(800ms)
    expect peck() == "earned"
    process.signal(:term)
    expect process.wait_for_exit(500ms) == 0 and read_file("state/in-use") is none
    unanswered = run_command("peck --socket keys.sock blue")
    expect unanswered.exit_code == 1 and unanswered.stderr.contains("a daemon at keys.sock")
    _ = start_daemon()
    wait(2m)
    expect played() == ["box1 a"]
  })
}

test "SIGINT and SIGHUP stop the daemon too, and its song is recorded as interrupted" {
  with_lab(() => {
    process = start_at_noon()
    install_player(800ms)
    earn_at(0s)
    wait_until(300ms)
    process.signal(each(:int, :hup))
    expect process.wait_for_exit(100ms) == 0 and songs_csv()[0].contains(",blue,interrupted,")
  })
}

test "a refused peck exits with 0, and one for an impossible name with 2" {
  with_lab(() => {
    _ = start_at_noon()
    expect run_command("peck --socket keys.sock red")
      == CommandResult { stdout: "refused not_a_leader\n" }
    expect run_command("peck --socket keys.sock nobody")
      == CommandResult { stdout: "refused unknown_bird\n" }

    misspelled = run_command("peck --socket keys.sock no/body")
    expect misspelled.exit_code == 2 and misspelled.stdout == ""
    expect misspelled.stderr.contains("BIRD")
      and misspelled.stderr.contains("must be letters, digits, dots, dashes and underscores")
    expect summary() == "No songs have been earned.\n"
  })
}

test "a bird may have a command's name, and a command needs a known bird and a daemon" {
  with_lab(() => {
    process = start_at_noon(Pair {
      leader: Bird { ..blue, name: "status" },
      partner: Bird { ..red, name: "hold" },
    })

    expect standing("status") == "ready 0 9 - 0" and played().is_empty()
    expect peck("status") == "earned" and peck("hold") == "refused not_a_leader"
    for verb in ["hold", "release"] {
      expect run_command("{verb} --socket keys.sock nobody") == CommandResult {
        exit_code: 2,
        stderr: "playbacks: there's no bird called nobody in the daemon's config\n",
      }

      misspelled = run_command("{verb} --socket keys.sock no/body")
      expect misspelled.exit_code == 2 and misspelled.stderr.contains("no/body")
    }

    process.signal(:term)
    expect process.wait_for_exit(1s) == 0
    for command in ["hold status", "release status", "status"] {
      expect run_command("{command} --socket keys.sock").exit_code == 1
    }
  })
}

test "a bird may be called soundcheck, and a sound check needs a known bird and a daemon" {
  with_lab(() => {
    process = start_at_noon(Pair { leader: Bird { ..blue, name: "soundcheck" } })
    expect peck("soundcheck") == "earned"
    for bird in ["nobody", "no/body"] {
      expect sound_check(bird) == CommandResult {
        exit_code: 2,
        stderr: "playbacks: there's no bird called {bird} in the daemon's config\n",
      }
    }

    process.signal(:term)
    expect process.wait_for_exit(1s) == 0 and sound_check("red").exit_code == 1
  })
}
