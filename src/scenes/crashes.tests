// Kills, power cuts, and a disk that fails or is slow.
import server/scenarios {
  kill, power_loss, read_file, set_disk_fault, start_command, wait, write_file,
}
import /src/main { with_lab }
import ./harness {
  Bird, Pair, Rest, blue, crash, install_player, peck, played, red, run_daemon_command, songs_csv,
  start_at_noon, start_daemon, totals,
}

with scenarios

fn check_recovery(with_faults: fn()) {
  with_lab(() => {
    var process = start_at_noon(Pair {
      song_limit_seconds: 5,
      pause_seconds: 1,
      delay_seconds: 6,
      leader: Bird { ..blue, daily_allowance: 3 },
      partner: Bird { ..red, daily_allowance: 3 },
    })

    install_player(2s)
    with_faults()
    if process.exit_code() is not none { process = start_daemon() }
    for _ in 0..5 {
      _ = peck()
      wait(4s)
    }

    wait(10s)
    power_loss()
    rows = songs_csv()
    to_leader = played().count(song => song.starts_with("box1"))
    to_partner = played().count(song => song.starts_with("box2"))
    expect 2 <= to_leader <= 3
    expect to_partner <= rows.count(row => row.contains("blue,played"))
    expect 2 <= rows.count(row => row.contains(",matched,")) <= to_partner
    expect not rows.any(row => row.contains("pending") or row.contains("overdue"))
  })
}

fn peck_and_wait() {
  _ = peck()
  wait(9s)
}

test "after a crash, the songs that were due meanwhile are missed, and the next is on time" {
  with_lab(() => {
    _ = start_at_noon(Pair { delay_seconds: 60, leader: Bird { ..blue, daily_allowance: 3 } })
    for _ in 0..3 {
      expect peck() == "earned"
      wait(10s)
    }

    crash()
    wait(45s)
    expect totals() == "3 0 0 0 2 1 0%; missed: 2 overdue"
    _ = start_daemon()
    expect peck() == "refused allowance_used"
    wait(4s)
    expect played().size == 3
    wait(2s)
    expect played()[3..] == ["box2 a"]
    wait(1m)
    expect totals() == "3 0 0 1 2 0 33%; missed: 2 daemon_down"
  })
}

test "a partner's song that a crash cut short isn't played again" {
  with_lab(() => {
    _ = start_at_noon(Pair { delay_seconds: 60 })
    install_player(800ms)
    expect peck() == "earned"
    wait(60.2s)
    power_loss()
    _ = start_daemon()
    wait(10s)
    expect played() == ["box1 a", "box2 a"]
    expect totals() == "1 0 0 0 1 0 0%; missed: 1 player_interrupted"
  })
}

test "a partner's song that a crash cut short is a mismatch, even with no restart" {
  with_lab(() => {
    _ = start_at_noon(Pair { song_limit_seconds: 5, delay_seconds: 60 })
    install_player(800ms)
    expect peck() == "earned"
    wait(60.5s)
    kill()
    expect played().size == 2 and totals() == "1 0 0 0 0 1 -"
    wait(7s)
    expect totals() == "1 0 0 0 1 0 0%; missed: 1 overdue"
  })
}

test "a leader's song that a crash cut short is counted, even with no restart" {
  with_lab(() => {
    _ = start_at_noon()
    install_player(800ms)
    expect peck() == "earned"
    wait(300ms)
    kill()
    wait(700ms)
    expect totals() == "0 0 0 0 0 0 -"
    wait(4s)
    expect totals() == "0 1 0 0 0 0 -"
    expect songs_csv()[0].ends_with(",a,not_owed,,blue,overdue,,,red,,,,")
    _ = start_daemon()
    expect totals() == "0 1 0 0 0 0 -"
    expect songs_csv()[0].contains(",a,not_owed,,blue,interrupted,")
    wait(5s)
    expect played() == ["box1 a"]
  })
}

test "editing the journal's last line doesn't earn a bird another song" {
  with_lab(() => {
    _ = start_at_noon(Pair { leader: Bird { ..blue, daily_allowance: 1 } })
    expect peck() == "earned"
    kill()
    saved = read_file("state/journal") else panic("the song was saved")
    write_file("state/journal", saved.replace("blue", "grey"))
    refused = start_command(run_daemon_command())
    expect refused.wait_for_exit(1s) == 1
    expect refused.stderr()
      == "playbacks: line 1 of the journal is damaged, or is from a newer version\n"

    write_file("state/journal", each(saved[..], saved.trim_end()))
    _ = start_daemon()
    wait(5s)
    expect peck() == "refused allowance_used" and played() == ["box1 a"]
  })
}

test "no song plays if it can't be counted" {
  with_lab(() => {
    process = start_at_noon()
    set_disk_fault(each(scenarios.DiskFault.full, :error))
    expect peck() == ""
    expect process.wait_for_exit(1s) == 1 and played().is_empty()
    set_disk_fault(:ok)
    _ = start_daemon()
    expect peck() == "earned"
  })
}

test "a slow disk can't push a song into the rest hours" {
  with_lab(() => {
    _ = start_at_noon(Pair {
      song_limit_seconds: 5,
      delay_seconds: 60,
      leader: Bird { ..blue, rest: [Rest { from: "12:00:10", until: "07:00" }] },
    })

    set_disk_fault(:slow(9s))
    expect peck() == "earned"
    wait(1m)
    expect played().is_empty() and totals() == "0 0 1 0 0 0 -"
  })
}

test "whatever fails, no allowance is exceeded, and every song that's owed is accounted for" {
  check_recovery(() => simulate(() => peck_and_wait()))
}

test "a failed sync that couldn't be undone doesn't lose the next run's songs" {
  check_recovery(
    () => simulate(
      replay: "error(Disk.sync_yielding, 1, failed(other)), error(Disk.size, 1, failed(other)), late_power_loss(after_failed_sync, 1)",
      () => peck_and_wait(),
    )
  )
}
