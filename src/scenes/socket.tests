// The socket's file, and what can happen to it while the daemon runs.
import io
import net
import server/scenarios { HostProcess, main_host, read_file, run_command, set_disk_fault, wait }
import /src/main { with_lab }
import ./harness {
  Pair, configure, hold, install_player, played, replies, songs_csv, start_at_noon, start_daemon,
  totals, wait_until,
}

with scenarios

// What can happen to the socket's path while the daemon runs. A simulated socket needs no folder,
// so test/key_socket.py tries losing that for good.
table Upset      | can_listen: Bool {
  removed        | true
  renamed        | true
  stale_socket   | true
  new_folder     | true
  plain_file     | false
  other_listener | false
}

// Returns whatever now listens at the path.
fn Upset.befall(self) -> net.Conn? {
  match self {
    :removed => io.remove("run/keys.sock")
    :renamed => io.rename("run/keys.sock", "run/old.sock")
    :new_folder => {
      io.remove_tree("run")
      io.make_folders("run")
    }
    // Made in place, a simulated file would get the inode of the socket that's still bound.
    :plain_file => {
      io.save("run/other", "notes")
      io.rename("run/other", "run/keys.sock")
    }
    :stale_socket | :other_listener => {
      listener = net.listen_at("run/other")
      io.rename("run/other", "run/keys.sock")
      if self is :other_listener { return listener }
    }
  }

  none
}

// Returns once blue has begun a song of 4.5 s.
fn play_with_socket_in_folder() -> HostProcess {
  install_player(4.5s)
  main_host().run_function(() => io.make_folders("run"))
  process = start_daemon(socket: "run/keys.sock")
  expect run_command("peck --socket run/keys.sock blue").stdout == "earned\n"
  process
}

test "a removed socket is put back, and keys and owed songs carry on" {
  with_lab(() => {
    process = start_at_noon(Pair { delay_seconds: 4 })
    main_host().run_function(() => {
      key = net.connect_at("keys.sock")
      key.add("blue\n")
      expect replies(key, 1) == "earned\n"
      wait_until(500ms)
      io.remove("keys.sock")
      wait_until(3s)
      hold("red")
      expect process.stderr().contains("socket")
      wait_until(3.2s)
      key.add("blue\n")
      expect replies(key, 1) == "earned\n"
    })

    wait_until(6s)
    expect played() == ["box1 a", "box1 b"] and totals() == "2 0 0 0 1 1 0%; missed: 1 held"
  })
}

test "whatever befalls the socket, in two seconds the daemon answers there or has stopped" {
  with_lab(() => {
    configure(Pair { song_limit_seconds: 5, delay_seconds: 60 })
    process = play_with_socket_in_folder()
    upsets = [each(Upset.removed, :new_folder), each(Upset.all)]
    wait(each(0ms, 450ms))
    for at, upset in upsets {
      main_host().run_function(() => {
        _listener = upset.befall()
        wait(2s)
      })

      expect process.stderr().count("the socket's file") == at + 1
      if upset.can_listen {
        expect run_command("hold --socket run/keys.sock red").stdout == "held red\n"
      }
    }

    wait(1s)
    if upsets[1].can_listen {
      expect process.exit_code() is none and songs_csv()[0].contains("blue,played")
    } else {
      expect process.exit_code() == 1 and process.stderr().contains("can't listen")
      expect songs_csv()[0].contains("blue,interrupted") and read_file("state/in-use") is none
    }
  })
}

test "a song ends at its limit while the socket's folder is on a mount that has hung" {
  with_lab(() => {
    process = play_with_socket_in_folder()
    set_disk_fault(:stalled("run"))
    wait(1.1s)
    expect process.stderr().contains("the player for blue reached the song limit")
    set_disk_fault(:ok)
  })
}
