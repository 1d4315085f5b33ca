#!/usr/bin/env python3
"""Runs $PROGRAM while its socket and its player's file are interfered with."""
import contextlib
import os
import pathlib
import re
import shutil
import signal
import socket
import time
import unittest

from harness import LabTest, is_sounding, lines_of, wait_until

PLAYER = """
exec 9> "$1.sound"
flock 9
case $2 in
  long) sleep 5 ;;
  *) sleep 0.2 ;;
esac
"""


def install(path, contents, mode=0o755):
    pathlib.Path(path).unlink(missing_ok=True)
    pathlib.Path(path).write_bytes(contents)
    os.chmod(path, mode)


class SocketTest(LabTest):
    player = PLAYER

    def test_removed_socket_is_put_back_and_keys_carry_on(self):
        self.configure(["a"], delay=60)
        daemon = self.start()
        accepted = self.connect()
        self.assertEqual(self.earn_song(), "played")
        daemon.send_signal(signal.SIGSTOP)
        time.sleep(0.6)
        queued = [self.connect() for _ in range(100)]
        os.remove("keys.sock")
        daemon.send_signal(signal.SIGCONT)
        wait_until(lambda: "listening for pecks again" in lines_of("log"), seconds=2)
        self.assertEqual(self.output("hold --socket keys.sock blue"), "held blue\n")
        for key in [accepted, *queued]:
            key.sendall(b"blue\n")
            self.assertEqual(key.recv(100), b"refused held\n")

    def test_socket_that_takes_the_path_is_replaced_unless_it_is_listening(self):
        self.configure(["a"])
        daemon = self.start()
        for is_listening in [False, True]:
            daemon.send_signal(signal.SIGSTOP)
            os.remove("keys.sock")
            other = self.enterContext(socket.socket(socket.AF_UNIX))
            other.bind("keys.sock")
            other.listen() if is_listening else other.close()
            daemon.send_signal(signal.SIGCONT)
            if not is_listening:
                wait_until(lambda: "listening for pecks again" in lines_of("log"), seconds=2)
                self.assertEqual(self.peck(), "earned")
        self.assertEqual(daemon.wait(2), 1)

    def test_daemon_that_cannot_listen_again_stops_its_songs_and_exits(self):
        self.configure(["long"], limit=6, delay=6)
        os.mkdir("sockets")
        self.socket = "sockets/keys.sock"
        daemon = self.start()
        self.assertEqual(self.peck(), "earned")
        time.sleep(0.3)
        shutil.rmtree("sockets")
        self.assertEqual(daemon.wait(2.7), 1)
        self.assertFalse(is_sounding("blue"))
        self.assertEqual(self.column("leader_outcome"), ["interrupted"])
        self.assertIn("can't listen: the path's folder doesn't exist", "".join(lines_of("log")))


class PlayerFileTest(LabTest):
    player = PLAYER

    def test_leaders_songs_use_no_allowance_while_the_player_is_being_written(self):
        self.configure(["a", "b"], limit=1, allowance=2)
        self.start()
        with open("play", "a"):
            key = self.connect()
            for pause, reply in [(0, "earned"), (0.5, "refused too_soon"), (0.7, "earned")]:
                time.sleep(pause)
                key.sendall(b"blue\n")
                self.assertEqual(key.recv(100).decode(), f"{reply}\n")
            time.sleep(1.3)
        self.assertEqual(self.earn_song(), "played")
        wait_until(lambda: self.totals() == ["1 0 2 1 0 0"])
        self.assertEqual(self.standing("blue"), "ready 1 0")

    def test_partners_songs_use_no_allowance_while_the_player_is_being_written(self):
        self.configure(["a", "b"], limit=1)
        self.start()
        self.assertEqual(self.earn_song(), "played")
        with open("play", "a"):
            wait_until(lambda: self.column("result") == ["missed"])
            self.assertEqual(self.output("soundcheck --socket keys.sock red"), "playing a\n")
            wait_until(lambda: not self.standing("red").startswith("playing"))
        self.assertEqual(self.column("cause"), ["player_not_started"])
        self.assertEqual(self.standing("red"), "ready 0 1")

    def test_allowance_is_used_just_when_the_player_ran(self):
        shell = pathlib.Path("/bin/sh").read_bytes()
        loader = re.search(rb"/[!-~]*/ld-[!-~]+", shell)[0]
        shell_with_own_loader = shell.replace(loader, b"loader".ljust(len(loader), b"\0"), 1)
        script = b'#!shell\necho > "$1.ran"\n'

        # Each changes the player, or the shell that runs it, and may return a file to keep open.
        changes = {
            "unchanged": lambda: None,
            "missing": lambda: os.remove("play"),
            "not_executable": lambda: install("play", script, 0o644),
            "not_a_program": lambda: install("play", b""),
            "being_written": lambda: open("play", "a"),
            "shell_missing": lambda: os.remove("shell"),
            "shell_being_written": lambda: open("shell", "a"),
            "loader_damaged": lambda: install("shell", shell_with_own_loader),
            "exits_126": lambda: install("play", script + b"exit 126"),
            "exits_127": lambda: install("play", script + b"exit 127"),
            "kills_stet_exec": lambda: install("play", script + b"kill -9 $PPID; sleep 1"),
        }

        self.configure(["a"], delay=60, others=changes)
        self.start()
        install("loader", bytes(4096))
        for bird, change in changes.items():
            install("shell", shell)
            install("play", script)
            with self.subTest(bird), change() or contextlib.nullcontext():
                self.assertEqual(self.peck(bird), "earned")
                wait_until(lambda: self.column("leader_outcome")[-1] != "")
                has_run = os.path.exists(f"{bird}-box.ran")
                self.assertEqual(self.column("leader_outcome")[-1] != "not_started", has_run)
                self.assertEqual(self.standing(bird).split()[1], "1" if has_run else "0")
        self.assertEqual(len(list(pathlib.Path().glob("*.ran"))), 4)


unittest.main()
