// A leader's pecks, and the songs that follow for its partner.
import net
import sim
import tasks
import server/scenarios { main_host, read_file, wait }
import /src/main { with_lab }
import ./harness { Pair, install_player, peck, played, replies, start_at_noon }

with scenarios

test "a peck earns a song, and the partner gets it a minute later" {
  with_lab(() => {
    _ = start_at_noon(Pair { delay_seconds: 60 })
    expect peck() == "earned" and peck() == "refused busy"
    expect peck("red") == "refused not_a_leader" and peck("green") == "refused unknown_bird"
    wait(10s)
    expect peck() == "earned"
    wait(49s)
    expect played() == ["box1 a", "box1 b"]
    wait(2s)
    expect played()[2..] == ["box2 a"]
    wait(8s)
    expect played().size == 3
    wait(2s)
    expect played()[3..] == ["box2 b"]
  })
}

test "of pecks that arrive together, one earns a song" {
  with_lab(() => {
    _ = start_at_noon(Pair { song_limit_seconds: 5, delay_seconds: 60 })
    install_player(2s)
    sim.set_max_delay(20ms)  // With longer pauses, the pecks wouldn't be during one song.
    replies = simulate(only: [], () => tasks.map_index(3, _ => peck()))
    expect played().size == 1
    expect replies.sorted() == ["earned", "refused busy", "refused busy"]
  })
}

test "a peck and a partner's song that fall in the same round both play" {
  with_lab(() => {
    process = start_at_noon(Pair { delay_seconds: 60 })
    expect peck() == "earned"
    main_host().run_function(() => {
      key = net.connect_at("keys.sock")  // A new connection's peck would be a round later.
      wait(59.5s)
      process.signal(:stop)
      key.add("blue\n")
      wait(800ms)
      expect played().size == 1
      process.signal(:cont)
      wait(100ms)
    })

    expect played() == ["box1 a", "box2 a", "box1 b"]
    saved = read_file("state/journal") else panic("the songs were saved")
    expect saved.lines().any(line => line.contains("offered") and line.contains("earned"))
  })
}

test "every line of a long burst is answered at once, in order and to its own key" {
  with_lab(() => {
    _ = start_at_noon()
    size = each(999, 1000, 1001, 2500)
    main_host().run_function(() => tasks.limit_waits(500ms, () => {
      keys = [net.connect_at("keys.sock"), net.connect_at("keys.sock")]
      keys[0].add("red\n".repeat(size - 1) + "green\n")
      keys[1].add("green\n".repeat(size - 1) + "blue\n")
      expect replies(keys[0], size)
        == "refused not_a_leader\n".repeat(size - 1) + "refused unknown_bird\n"
      expect replies(keys[1], size) == "refused unknown_bird\n".repeat(size - 1) + "earned\n"
    }))
  })
}
