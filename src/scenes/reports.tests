// What `report` and `status` print.
import exec { Script }
import server/scenarios { CommandResult, read_file, run_command, wait }
import /src/main { with_lab }
import ./harness {
  Bird, Pair, Rest, blue, earn_at, holds, other_pair, peck, played, red, restart_with, songs_csv,
  start_at_noon, summary, totals, wait_until,
}

with scenarios

test "the report follows a running daemon, and shows which player failed" {
  with_lab(() => {
    expect run_command("report --state state").exit_code == 1
    Exec.register("play", Script { code: 1 }, ["box1", "b"])
    _ = start_at_noon(Pair { delay_seconds: 60 })
    for _ in 0..3 {
      expect peck() == "earned"
      wait(10s)
    }

    expect totals() == "2 1 0 0 0 2 -"
    wait(40s)
    expect totals() == "2 1 0 1 0 1 100%"
    Exec.register("play", Script { steps: [:sleep(1h)] }, ["box2"])
    wait(1m)
    expect totals() == "2 1 0 1 1 0 50%; missed: 1 player_timed_out"
    expect played() == ["box1 a", "box1 b", "box1 a", "box2 a", "box2 a"]
    expect run_command("report --state state --csv").stdout.lines().size == 4
  })
}

test "status prints an aligned table, and changes nothing" {
  with_lab(() => {
    _ = start_at_noon(Pair {
      leader: Bird { ..blue, daily_allowance: 1 },
      partner: Bird { ..red, rest: [Rest { from: "00:00", until: "00:00" }] },
    })

    earn_at(0s)
    wait_until(1s)
    saved = read_file("state/journal")
    stdout = """
      pair  bird  role     state           used  allowance  owed  failures
      one   blue  leader   allowance_used     1          1     -         0
      one   red   partner  resting            0          9     1         0

      """
    expect run_command("status --socket keys.sock") == CommandResult { stdout }
    expect holds().is_empty() and read_file("state/journal") == saved
  })
}

test "status follows the config's order, the CSV the songs', and the summary the pairs' names" {
  with_lab(() => {
    restart_with(start_at_noon(), [other_pair, Pair {}])
    expect peck("green") == "earned"
    earn_at(300ms)
    wait_until(3s)
    rows = run_command("status --socket keys.sock").stdout.lines()[1..].map(row => "{row}")
    expect rows.map(row => "{row.words().list()[1]}") == ["green", "gold", "blue", "red"]
    expect songs_csv().map(row => "{row.split(',').list()[1]}") == ["two", "one"]

    output = summary()
    lines = output.lines()
    expect lines.size == 9 and lines[4] == ""
    expect lines[0] == "one: blue leads, red follows"
      and lines[5] == "two: green leads, gold follows"
  })
}

test "a song with a comma and quotes reaches the player whole, and is quoted in the CSV" {
  with_lab(() => {
    _ = start_at_noon(Pair { songs: [`a, "b"`] })
    earn_at(0s)
    wait_until(1s)
    expect Exec.calls == [["play", "box1", `a, "b"`]]
    expect songs_csv()[0].starts_with(`1,one,2027-03-01,"a, ""b""",pending,`)
  })
}
