// Restarting the daemon with a changed config.
import server/scenarios { kill, wait }
import /src/main { with_lab }
import ./harness {
  Bird, Pair, Rest, blue, earn_at, hold, holds, peck, played, red, restart_with, standing,
  start_at_noon, start_daemon, summary, total_cells, totals, wait_until,
}

with scenarios

// The leader earns a at noon with a delay of 6 s, and then the daemon restarts with one of 2 s.
fn earn_and_shorten_delay(partner: Bird = red) {
  process = start_at_noon(Pair { delay_seconds: 6 })
  expect peck() == "earned"
  wait_until(500ms)
  restart_with(process, [Pair { delay_seconds: 2, partner }])
}

test "a song that a shorter delay overtakes is missed at once, and never played" {
  with_lab(() => {
    earn_and_shorten_delay()
    earn_at(1s)
    wait_until(4s)
    expect played() == ["box1 a", "box1 b", "box2 b"]
    expect totals() == "2 0 0 1 1 0 50%; missed: 1 overtaken"
    if each(false, true) {
      wait_until(4.5s)
      kill()
      _ = start_daemon()
    }

    wait_until(10s)
    expect played().size == 3 and totals() == "2 0 0 1 1 0 50%; missed: 1 overtaken"
  })
}

test "a shorter delay costs nothing if the songs stay in order" {
  with_lab(() => {
    earn_and_shorten_delay()
    earn_at(5s)
    wait_until(6.5s)
    expect played()[2..] == ["box2 a"]
    wait_until(7.5s)
    expect played()[2..] == ["box2 a", "box2 b"] and totals() == "2 0 0 2 0 0 100%"
  })
}

test "a song that's missed overtakes nothing" {
  with_lab(() => {
    earn_and_shorten_delay(Bird { ..red, rest: [Rest { from: "12:00:02", until: "12:00:05" }] })
    earn_at(1s)
    wait_until(6.5s)
    expect played()[2..] == ["box2 a"] and totals() == "2 0 0 1 1 0 50%; missed: 1 resting"
  })
}

test "a partner that becomes the leader carries on from the songs that it has heard" {
  with_lab(() => {
    process = start_at_noon()
    earn_at(0s)
    wait_until(2.6s)
    restart_with(process, [Pair { leader: red, partner: blue }])
    expect peck("red") == "earned"
    wait(3s)
    expect played() == ["box1 a", "box2 a", "box2 b", "box1 b"]
    expect standing("red") == "ready 2 9 - 0" and standing("blue") == "ready 2 9 0 0"

    output = summary()
    [first, second] = output.split_text("\n\n").list() else panic("there are two tables")
    expect first.starts_with("one: blue leads, red follows\n")
    expect second.starts_with("one: red leads, blue follows\n")
    for each_table in [first, second] {
      expect total_cells(each_table, "played", "matched") == "1 0 0 1"
    }
  })
}

test "a held bird that's renamed is free and has used nothing, and its old hold stays listed" {
  with_lab(() => {
    process = start_at_noon()
    earn_at(0s)
    wait_until(500ms)
    hold("blue")
    restart_with(process, [Pair { leader: Bird { ..blue, name: "green" } }])
    expect standing("green") == "ready 0 9 - 0"
    expect peck("blue") == "refused unknown_bird" and peck("green") == "earned"
    expect holds() == ["blue,by_hand,00.501,"]
  })
}
