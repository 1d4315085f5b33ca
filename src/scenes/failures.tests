// Players that fail or never start, and the holds that follow.
import exec { Script }
import server/scenarios { run_command, wait }
import /src/main { with_lab }
import ./harness {
  Bird, Pair, blue, configure, crash, earn_at, hold, holds, install_player, peck, played, release,
  remove_player, sound_check_at, standing, start_at_noon, start_daemon, totals, wait_until,
}

with scenarios

// Blue earns a song for each of these exit codes of its player's.
fn earn_with_codes(codes: [u8]) {
  for code in codes {
    Exec.register("play", Script { code })
    expect peck() == "earned"
    wait(500ms)
  }
}

test "a player that goes missing uses no allowance" {
  with_lab(() => {
    process = start_at_noon(Pair { leader: Bird { ..blue, daily_allowance: 3 } })
    remove_player()
    for _ in 0..5 {
      expect peck() == "earned"
      wait(2s)
    }

    expect process.stderr().contains("the player for blue didn't start")
    expect totals() == "0 0 5 0 0 0 -"
  })
}

test "songs whose player never started are in the summary, and are a second apart" {
  with_lab(() => {
    _ = start_at_noon(Pair { leader: Bird { ..blue, daily_allowance: 1 } })
    remove_player()
    expect peck() == "earned"
    wait(500ms)
    expect peck() == "refused too_soon"
    wait(1s)
    expect peck() == "earned"
    wait(500ms)
    install_player()
    wait(1s)
    expect peck() == "earned" and played().last() == "box1 a"
    wait(3s)
    expect totals() == "1 0 2 1 0 0 100%"
  })
}

test "a leader is held after enough failures in a row, counted across a restart" {
  with_lab(() => {
    _ = start_at_noon(Pair { hold_after_failures: 3 })
    earn_with_codes([1, 1, 0, 1, 1])
    crash()
    process = start_daemon()
    earn_with_codes([1])
    expect peck() == "refused held"
    expect process.stderr()
      .contains("holding blue: its player's failures in a row have reached 3\n")
    expect standing("blue") == "held_failures 6 9 - 3"
    hold("blue")
    expect standing("blue") == "held_failures 6 9 - 3"
    [row] = holds() else panic("there's one hold")
    expect row.starts_with("blue,failures,") and row.ends_with(",")
    release("blue")
    earn_with_codes([1, 1])
    expect standing("blue") == "ready 8 9 - 2" and holds().size == 1
  })
}

test "a partner whose player keeps failing is held, if its pair says so" {
  with_lab(() => {
    has_limit = each(true, false)
    _ = start_at_noon(if has_limit { Pair { hold_after_failures: 2 } } else { Pair {} })
    Exec.register("play", Script { code: 1 }, ["box2"])
    for time in [0s, 1s, 2s, 3s] { earn_at(time) }
    wait_until(6s)
    causes = if has_limit { "2 player_failed, 2 held" } else { "4 player_failed" }
    expect totals() == "4 0 0 0 4 0 0%; missed: {causes}"
    expect standing("red") == if has_limit { "held_failures 2 9 0 2" } else { "ready 4 9 0 4" }
    expect standing("blue") == "ready 4 9 - 0"
    for bad in [0.0, 1.5] {
      configure(Pair { hold_after_failures: bad })
      expect run_command("check --config lab.json").exit_code == 2
    }
  })
}

test "a needless release and a crash leave the count alone, and a missing player adds to it" {
  with_lab(() => {
    _ = start_at_noon(Pair { hold_after_failures: 2 })
    earn_with_codes([1])
    release("blue")
    expect standing("blue") == "ready 1 9 - 1"
    install_player()
    earn_at(1s)
    crash()
    _ = start_daemon()
    expect standing("blue") == "ready 2 9 - 1"
    remove_player()
    earn_at(3s)
    wait(100ms)
    expect standing("blue") == "held_failures 2 9 - 2" and peck() == "refused held"
  })
}

test "a sound check leaves the count of failures alone, whether it fails or plays" {
  with_lab(() => {
    process = start_at_noon(Pair { hold_after_failures: 2 })
    earn_with_codes([1])
    sound_check_at(1s, "blue")
    wait(500ms)
    expect process.stderr().count("the player for blue exited with 1\n") == 2
    expect standing("blue") == "ready 2 9 - 1"
    install_player()
    sound_check_at(2s, "blue")
    wait(500ms)
    expect standing("blue") == "ready 3 9 - 1"
  })
}
