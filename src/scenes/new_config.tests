// Restarting the daemon with a changed config.
import server/scenarios { kill }
import /src/main { with_lab }
import ./harness {
  Bird, Pair, Rest, configure, earn_at, peck, played, red, start_at_noon, start_daemon, totals,
  wait_until,
}

with scenarios

// The leader earns a at noon with a delay of 6 s, and then the daemon restarts with one of 2 s.
fn earn_and_shorten_delay(partner: Bird = red) {
  process = start_at_noon(Pair { delay_seconds: 6 })
  expect peck() == "earned"
  wait_until(500ms)
  process.signal(:term)
  expect process.wait_for_exit(100ms) == 0
  configure(Pair { delay_seconds: 2, partner })
  _ = start_daemon()
}

test "a song that a shorter delay overtakes is missed at once, and never played" {
  with_lab(() => {
    earn_and_shorten_delay()
    earn_at(1s)
    wait_until(4s)
    expect played() == ["box1 a", "box1 b", "box2 b"]
    expect totals() == "2 0 0 1 1 0 50%; missed: 1 overtaken"
    if each(false, true) {
      wait_until(4.5s)
      kill()
      _ = start_daemon()
    }

    wait_until(10s)
    expect played().size == 3 and totals() == "2 0 0 1 1 0 50%; missed: 1 overtaken"
  })
}

test "a shorter delay costs nothing if the songs stay in order" {
  with_lab(() => {
    earn_and_shorten_delay()
    earn_at(5s)
    wait_until(6.5s)
    expect played()[2..] == ["box2 a"]
    wait_until(7.5s)
    expect played()[2..] == ["box2 a", "box2 b"] and totals() == "2 0 0 2 0 0 100%"
  })
}

test "a song that's missed overtakes nothing" {
  with_lab(() => {
    earn_and_shorten_delay(Bird { ..red, rest: [Rest { from: "12:00:02", until: "12:00:05" }] })
    earn_at(1s)
    wait_until(6.5s)
    expect played()[2..] == ["box2 a"] and totals() == "2 0 0 1 1 0 50%; missed: 1 resting"
  })
}
