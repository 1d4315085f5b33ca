// Setting the clock, and suspending the machine.
import exec { Script }
import unix { Process }
import server/scenarios { move_clock, wait }
import /src/main { with_lab }
import ./harness {
  Bird, Pair, blue, earn_at, install_player, listening, night, peck, played, songs_csv, standing,
  start_at_noon, totals, wait_until,
}

with scenarios, Process = SleepyMachine {}

shared type SleepyMachine { time_asleep: Duration = 0s }

SleepyMachine is Process {
  forward pid, is_alive, host_name, program_name, program_path, user, group, identity, groups
  forward resource_limit, resource_usage, priority, system, uname, cpu_count, cpus

  fn read_clock(self, which: unix.SystemClock) -> Int {
    Process.read_clock(which) + if which is :since_boot { @time_asleep.micros() * 1000 } else { 0 }
  }
}

// The date and the time since boot move on together, while no timer runs.
fn suspend(length: Duration) {
  Process.time_asleep += length
  move_clock(length)
}

test "setting the clock doesn't change the partner's delay" {
  with_lab(() => {
    _ = start_at_noon(Pair { delay_seconds: 60 })
    expect peck() == "earned"
    wait(10s)
    move_clock(each(-1h, -5s, 30s, 1h))
    wait(49s)
    expect played().size == 1
    wait(2s)
    expect played() == ["box1 a", "box2 a"]
  })
}

test "a song stops when the clock jumps into the rest hours" {
  with_lab(() => {
    process = start_at_noon(Pair { leader: Bird { ..blue, rest: [night] } })
    install_player(800ms)
    expect peck() == "earned"
    move_clock(each(-6h, 9h))
    wait(200ms)
    expect process.stderr().contains("the player for blue was stopped")
    wait(1s)
    expect peck() == "refused resting"
  })
}

test "after a suspend, the songs that were due meanwhile are missed, and the next is on time" {
  with_lab(() => {
    process = start_at_noon(Pair { delay_seconds: 60 })
    for _ in 0..3 {
      expect peck() == "earned"
      wait(10s)
    }

    suspend(45s)
    wait(4s)
    expect played().size == 3
    wait(2s)
    expect played()[3..] == ["box2 a"]
    wait(1m)
    expect totals() == "3 0 0 1 2 0 33%; missed: 2 late"
    expect not process.stderr().contains("the clock was set")
  })
}

test "a song stops when the machine resumes in the rest hours, and isn't owed" {
  with_lab(() => {
    process = start_at_noon(Pair { leader: Bird { ..blue, rest: [night] } })
    install_player(800ms)
    expect peck() == "earned"
    suspend(9h)
    wait(110ms)
    expect process.stderr()
      == "listening for pecks\nthe player for blue was interrupted by a suspend\n"
    wait(1s)
    expect peck() == "refused resting" and totals() == "0 1 0 0 0 0 -"
  })
}

test "a suspend near a song's end interrupts it, and isn't counted as listening" {
  with_lab(() => {
    process = start_at_noon()
    install_player(600ms)
    earn_at(0s)
    (bird, time, expected, lengths) = each(
      ("blue", 550ms, "0 1 0 0 0 0 -", "0.0 0.0"),
      ("red", 2.55s, "1 0 0 0 1 0 0%; missed: 1 player_interrupted", "0.6 0.0"),
    )
    wait_until(time)
    suspend(2h)
    wait(5s)
    expect totals() == expected and listening() == lengths
    expect process.stderr()
      == "listening for pecks\nthe player for {bird} was interrupted by a suspend\n"
  })
}

test "a song is interrupted just when a second or more of suspend falls within it" {
  with_lab(() => {
    _ = start_at_noon(Pair { song_limit_seconds: 9, delay_seconds: 60 })
    code = each(0, 1)
    Exec.register("play", Script { code, steps: [:sleep(2s)] })
    suspend(1h)  // An earlier one doesn't count.
    expect peck() == "earned"
    at = each(50ms, 1950ms, 2050ms)
    suspends: List<Duration> = each([950ms], [1s], [500ms, 500ms], [5s], [2h])
    wait(at)
    for length in suspends { suspend(length) }
    is_interrupted = at < 2s and suspends != [950ms]
    wait(110ms)
    if is_interrupted { expect standing("blue") == "ready 1 9 - 0" }
    wait(3s)
    outcome = if is_interrupted { "interrupted" } else if code == 0 { "played" } else { "failed" }
    expect songs_csv()[0].contains(",blue,{outcome},")
    if outcome == "played" {
      expect listening() == if at < 2s { "3.0 0.0" } else { "2.0 0.0" }
    }
  })
}
