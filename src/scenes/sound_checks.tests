// Trying a bird's speaker.
import net
import sim
import tasks
import server/scenarios { CommandResult, main_host, power_loss, run_command, wait }
import /src/main { with_lab }
import ./harness {
  Bird, Pair, Rest, blue, crash, earn_at, hold, install_player, peck, played, red, release, replies,
  songs_csv, sound_check, sound_check_at, standing, start_at_noon, start_daemon, totals, wait_until,
}

with scenarios

fn refusal(reason: Str) -> CommandResult {
  CommandResult { exit_code: 1, stdout: "refused {reason}\n" }
}

test "a sound check plays once and is logged, and isn't in the report" {
  with_lab(() => {
    process = start_at_noon()
    sound_check_at(0s, "red")
    wait_until(4s)
    expect played() == ["box2 a"] and songs_csv().is_empty()
    expect totals() == "No songs have been earned.\n"
    expect process.stderr() == "listening for pecks\nsound check for red: a\n"
  })
}

test "a sound check between two pecks isn't owed, and moves neither the songs nor the trials" {
  with_lab(() => {
    _ = start_at_noon()
    earn_at(0s)
    sound_check_at(500ms, "blue")
    earn_at(1s)
    wait_until(2.1s)
    expect played() == ["box1 a", "box1 a", "box1 b", "box2 a"]
    wait_until(3.1s)
    expect played()[4..] == ["box2 b"]
    wait_until(5s)
    expect played().size == 5 and totals() == "2 0 0 2 0 0 100%"
    expect songs_csv().map(row => "{row.cut(',').0}") == ["1", "2"]
  })
}

test "a sound check makes a leader busy and starts a pause, but can play during one" {
  with_lab(() => {
    _ = start_at_noon(Pair { pause_seconds: 1 })
    install_player(800ms)
    sound_check_at(0s, "blue")
    wait_until(300ms)
    expect standing("blue") == "playing 1 9 - 0" and peck() == "refused busy"
    expect sound_check("blue") == refusal("busy")
    sound_check_at(1.2s, "blue")
    expect peck() == "refused busy"
    wait_until(2.5s)
    expect peck() == "refused too_soon"
    earn_at(3.5s)
    expect played() == ["box1 a", "box1 a", "box1 a"]
  })
}

test "a partner misses a song that comes due during its sound check" {
  with_lab(() => {
    process = start_at_noon(Pair { song_limit_seconds: 4, delay_seconds: 4 })
    install_player(3s)
    earn_at(0s)
    sound_check_at(3.5s, "red")
    wait_until(8s)
    expect played() == ["box1 a", "box2 a"] and not process.stderr().contains("the player")
    expect totals() == "1 0 0 0 1 0 0%; missed: 1 busy"
  })
}

test "a sound check that a crash cut short isn't played again, and only uses allowance" {
  with_lab(() => {
    _ = start_at_noon()
    install_player(800ms)
    sound_check_at(0s, "blue")
    wait_until(300ms)
    crash()
    wait_until(1s)
    _ = start_daemon()
    earn_at(2s)
    wait_until(6s)
    expect played() == ["box1 a", "box1 a", "box2 a"] and songs_csv()[0].starts_with("1,")
    expect totals() == "1 0 0 1 0 0 100%" and standing("blue") == "ready 2 9 - 0"
  })
}

test "a sound check obeys the allowance, the rest hours and a hold, and isn't kept for later" {
  with_lab(() => {
    process = start_at_noon(Pair {
      leader: Bird { ..blue, daily_allowance: 1 },
      partner: Bird { ..red, rest: [Rest { from: "12:00:02", until: "12:00:03" }] },
    })

    expect sound_check("red") == refusal("resting")
    sound_check_at(100ms, "blue")
    hold("blue")
    wait(100ms)
    expect process.stderr().contains("the player for blue was stopped")
    expect sound_check("blue") == refusal("held")
    release("blue")
    expect sound_check("blue") == refusal("allowance_used") and peck() == "refused allowance_used"
    wait(10s)
    expect played() == ["box1 a"]
  })
}

test "a song or a peck in the same round as a sound check goes first" {
  with_lab(() => {
    process = start_at_noon()
    earn_at(0s)
    main_host().run_function(() => {
      key = net.connect_at("keys.sock")
      wait_until(1.8s)
      process.signal(:stop)
      key.add("/soundcheck red\nblue\n/soundcheck blue\n")
      wait_until(2.3s)
      process.signal(:cont)
      expect replies(key, 3) == "refused busy\nearned\nrefused busy\n"
    })

    wait_until(5s)
    expect totals() == "2 0 0 2 0 0 100%"
  })
}

test "of sound checks and pecks that arrive together, one plays" {
  with_lab(() => {
    _ = start_at_noon(Pair { song_limit_seconds: 5, delay_seconds: 60 })
    install_player(2s)
    sim.set_max_delay(20ms)  // With longer pauses, they wouldn't be during one song.
    verbs = ["soundcheck", "peck", "soundcheck"]
    outputs = simulate(
      only: [],
      () => tasks.map_index(3, at => run_command("{verbs[at]} --socket keys.sock blue").stdout),
    )
    expect outputs.count(output => output == "refused busy\n") == 2 and played() == ["box1 a"]
    expect songs_csv().size == outputs.count(output => output == "earned\n")
  })
}

test "whatever fails, a sound check that's heard is counted, and the leader keeps its place" {
  with_lab(() => {
    _ = start_at_noon()
    _ = simulate(() => sound_check("blue"))
    power_loss()
    _ = start_daemon()
    wait(5s)
    checks = played().size
    if checks > 0 {
      expect played() == ["box1 a"] and standing("blue") == "ready 1 9 - 0"
    }

    expect peck() == "earned"
    wait(5s)
    expect played()[checks..] == ["box1 a", "box2 a"] and totals() == "1 0 0 1 0 0 100%"
  })
}

test "a sound check prints its song as the config has it" {
  with_lab(() => {
    _ = start_at_noon(Pair { songs: ["say \"é\"\nagain ", "b"] })
    expect sound_check("blue") == CommandResult { stdout: "playing say \"é\"\nagain \n" }
  })
}
