// Holding a bird by hand, and releasing it.
import net
import sim
import tasks
import server/scenarios {
  kill, main_host, move_clock, power_loss, run_command, set_disk_fault, start_command, wait,
}
import /src/main { with_lab }
import ./harness {
  Bird, Pair, blue, configure, crash, earn_at, hold, holds, install_player, peck, played, red,
  release, replies, songs_csv, standing, start_at_noon, start_daemon, totals, wait_until,
}

with scenarios

test "a held leader earns nothing until it's released, and its partner gets what it's owed" {
  with_lab(() => {
    _ = start_at_noon()
    earn_at(0s)
    wait_until(500ms)
    hold("blue")
    wait_until(1s)
    expect peck() == "refused held"
    wait_until(2.1s)
    expect played() == ["box1 a", "box2 a"]
    wait_until(3s)
    crash()
    _ = start_daemon()
    wait_until(4s)
    expect peck() == "refused held"
    wait_until(4.5s)
    hold("blue")
    wait_until(5s)
    release("blue")
    earn_at(5.5s)
    expect played()[2..] == ["box1 b"] and holds() == ["blue,by_hand,00.501,05.001"]
    kill()
    expect holds() == ["blue,by_hand,00.501,05.001"]
  })
}

test "a held partner misses the songs that come due, even if it's released within their second" {
  with_lab(() => {
    _ = start_at_noon()
    for time in [0s, 1s] { earn_at(time) }
    wait_until(1.5s)
    hold("red")
    earn_at(2s)
    expect peck("red") == "refused not_a_leader"
    wait_until(3.3s)
    release("red")
    wait_until(3.9s)
    expect played().size == 3
    wait_until(5s)
    expect played()[3..] == ["box2 a"] and totals() == "3 0 0 1 2 0 33%; missed: 2 held"
    expect standing("red") == "ready 1 9 0 0"
  })
}

test "a hold stops the song that its bird is hearing, without waiting for the disk" {
  with_lab(() => {
    process = start_at_noon(Pair { song_limit_seconds: 4, delay_seconds: 4 })
    install_player(3s)
    earn_at(0s)
    (bird, time, songs, expected) = each(
      ("blue", 500ms, 1, "0 1 0 0 0 0 -"),
      ("red", 4.5s, 2, "1 0 0 0 1 0 0%; missed: 1 player_interrupted"),
    )
    wait_until(time)
    is_slow = each(false, true)
    if is_slow { set_disk_fault(:slow(2s)) }
    command = start_command("hold --socket keys.sock {bird}")
    wait(500ms)
    expect process.stderr().contains("the player for {bird} was stopped")
    expect command.stdout() == if is_slow { "" } else { "held {bird}\n" }
    set_disk_fault(:ok)
    expect command.wait_for_exit(5s) == 0
    wait(10s)
    expect played().size == songs and totals() == expected
    expect songs_csv()[0].contains(",{bird},interrupted,")
      and standing(bird).starts_with("held 1 9")
  })
}

test "a song or a peck in the same round as a hold or a release finds its bird held" {
  with_lab(() => {
    process = start_at_noon()
    earn_at(0s)
    wait_until(500ms)
    (lines, answers, songs) = each(
      ("/hold red\n", "held red\n", 1),
      ("/hold red\n/release red\n", "held red\nreleased red\n", 1),
      ("/release red\n", "released red\n", 1),
      ("blue\n/hold blue\nblue\n", "refused held\nheld blue\nrefused held\n", 2),
    )
    if lines == "/release red\n" { hold("red") }
    main_host().run_function(() => {
      key = net.connect_at("keys.sock")
      wait_until(1.8s)
      process.signal(:stop)
      key.add(lines)
      wait_until(2.3s)
      process.signal(:cont)
      expect replies(key, lines.count("\n")) == answers
    })

    wait(2s)
    expect played().size == songs and totals().ends_with("missed: 1 held") == (songs == 1)
  })
}

test "of holds and pecks that arrive together, no song is left playing" {
  with_lab(() => {
    _ = start_at_noon(Pair { song_limit_seconds: 5, delay_seconds: 60 })
    install_player(2s)
    sim.set_max_delay(20ms)  // With longer pauses, a song could end before the holds.
    verbs = ["peck", "hold", "peck", "hold"]
    outputs = simulate(
      only: [],
      () => tasks.map_index(4, at => run_command("{verbs[at]} --socket keys.sock blue").stdout),
    )
    earned = outputs.count(output => output == "earned\n")
    expect outputs[1] == "held blue\n" and outputs[3] == "held blue\n" and earned <= 1
    wait(500ms)
    expect played().size == earned and peck() == "refused held" and holds().size == 1
    expect songs_csv().count(row => row.contains("blue,interrupted")) == earned
  })
}

test "a hold follows its bird's name through midnight and changes of config" {
  with_lab(() => {
    _ = start_at_noon()
    hold("red")
    wait_until(1s)
    move_clock(24h)
    kill()
    gold = Bird { ..red, name: "gold" }
    configure(Pair { partner: gold })
    _ = start_daemon()
    expect run_command("release --socket keys.sock red").exit_code == 2
    kill()
    configure(Pair { leader: Bird { ..blue, name: "red" }, partner: gold })
    _ = start_daemon()
    expect peck("red") == "refused held"
    release("red")
    expect peck("red") == "earned"
  })
}

test "whatever fails, a hold that was answered is kept" {
  with_lab(() => {
    _ = start_at_noon()
    answer = simulate(() => run_command("hold --socket keys.sock blue"))
    power_loss()
    _ = start_daemon()
    if answer.exit_code == 0 { expect peck() == "refused held" }
  })
}
