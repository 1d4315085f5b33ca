#!/usr/bin/env python3
"""Runs $PROGRAM with players that print and each kind of log, which never change what's heard."""
import contextlib
import os
import pty
import socket
import subprocess
import threading
import time

from harness import PLAYER, LabTest, is_sounding, lines_of, run_side_by_side, wait_until

# Each bird's name says how its player prints, and a song is only heard if all of that worked.
PRINTS_BY_BIRD = """
set -e
case ${1%%-*} in
  line) echo "playing $2" >&2 ;;
  lines) seq 100000 >&2 ;;
  unbroken) head -c 3000000 /dev/zero >&2 ;;
  output) seq 100000 ;;
  by_name) echo "playing $2" > /dev/stderr ;;
  endless) yes >&2 & sleep 0.3; kill $!; wait $! || true ;;
esac
echo "$2" >> "$1.heard"
"""

LEADERS = ["line", "lines", "unbroken", "output", "by_name", "endless"]

# Each song's name says how much is printed before the usual player runs.
PRINTS_BY_SONG = """
echo "playing $2" >&2
case $2 in
  noisy) head -c 200000 /dev/zero >&2 ;;
  noisiest) head -c 2000000 /dev/zero >&2 ;;
  endless) yes >&2 ;;
esac
"""


class KindsOfLogTest(LabTest):
    player = PRINTS_BY_BIRD

    def check_log(self, log, reader=None):
        """If there's a `reader`, it's closed once the daemon has started."""
        self.configure(["a", "b"], others=LEADERS)
        daemon = self.start_logging_to(log)
        if reader:
            reader.close()
        for _ in "ab":
            self.assertEqual({self.peck(bird) for bird in LEADERS}, {"earned"})
            wait_until(lambda: "" not in self.column("leader_outcome"))
            self.assertEqual(set(self.column("leader_outcome")), {"played"})
        wait_until(lambda: self.totals() == ["2 0 0 2 0 0"] * len(LEADERS))
        for bird in LEADERS + [f"{leader}-partner" for leader in LEADERS]:
            self.assertEqual(lines_of(f"{bird}-box.heard"), ["a", "b"])

        # It has to exit too, or nothing would restart it.
        os.remove("state/journal")
        self.connect().sendall(b"blue\n")
        self.assertEqual(daemon.wait(10), 1)

    def ends(self, descriptors):
        return [self.enterContext(open(each, "rb", buffering=0)) for each in descriptors]

    def test_log_that_is_read(self):
        reader = self.enterContext(
            subprocess.Popen(["cat"], stdin=subprocess.PIPE, stdout=subprocess.DEVNULL)
        )
        self.check_log(reader.stdin)

    def test_full_disk(self):
        self.check_log(self.enterContext(open("/dev/full", "w")))

    def test_unread_pipe(self):
        self.check_log(self.ends(os.pipe())[1])

    def test_closed_pipe(self):
        reader, log = self.ends(os.pipe())
        self.check_log(log, reader)

    def test_unread_socket(self):
        self.check_log([self.enterContext(end) for end in socket.socketpair()][1])

    def test_closed_socket(self):
        reader, log = [self.enterContext(end) for end in socket.socketpair()]
        self.check_log(log, reader)

    def test_unread_terminal(self):
        self.check_log(self.ends(pty.openpty())[1])

    def test_slow_terminal(self):
        reader, log = self.ends(pty.openpty())

        def read_slowly():
            with contextlib.suppress(OSError, ValueError):
                while reader.read(2000):
                    time.sleep(0.05)

        threading.Thread(target=read_slowly, daemon=True).start()
        self.check_log(log)

    def test_closed_terminal(self):
        reader, log = self.ends(pty.openpty())
        self.check_log(log, reader)


class PrintingTest(LabTest):
    player = PRINTS_BY_SONG + PLAYER

    def start_with_pipe(self):
        daemon = self.spawn(stderr=subprocess.PIPE)
        self.assertEqual(daemon.stderr.readline(), b"listening for pecks\n")
        return daemon

    def check_three_songs_are_matched(self):
        for _ in range(3):
            self.assertEqual(self.earn_song(), "played")
            time.sleep(0.4)
        wait_until(lambda: self.totals() == ["3 0 0 3 0 0"])
        self.assertEqual([self.standing("blue"), self.standing("red")], ["ready 3 0"] * 2)

    def test_player_that_prints_plays_once_the_log_is_closed(self):
        self.configure(["a", "b"], limit=1, hold_after_failures=2)
        self.start_with_pipe().stderr.close()
        self.check_three_songs_are_matched()

    def test_what_a_player_prints_is_in_the_log(self):
        self.configure(["a", "b"], limit=1, hold_after_failures=2)
        self.start()
        self.check_three_songs_are_matched()
        self.assertEqual(sorted(lines_of("log")[1:]), ["playing a"] * 4 + ["playing b"] * 2)

    def test_player_that_prints_a_lot_plays_while_the_log_is_unread(self):
        self.configure(["noisy"], limit=1)
        self.start_with_pipe()
        self.assertEqual(self.earn_song(), "played")
        wait_until(lambda: self.totals() == ["1 0 0 1 0 0"])

    def test_log_that_nobody_reads_lets_no_player_run_on(self):
        self.configure(["noisiest", "stuck"], limit=1)
        daemon = self.start_with_pipe()
        self.assertEqual([self.earn_song(), self.earn_song()], ["played", "timed_out"])
        self.assertFalse(is_sounding("blue"))
        daemon.terminate()
        self.assertEqual(daemon.wait(10), 0)

    def test_log_that_is_read_late_or_by_a_new_reader_gets_every_byte(self):
        self.configure(["noisy"], delay=60)
        os.mkfifo("pipe")
        first = subprocess.Popen(["head", "-n1", "pipe"], stdout=subprocess.DEVNULL)
        self.spawn(stderr=self.enterContext(open("pipe", "w")))
        first.wait(20)
        self.assertEqual(self.earn_song(), "played")

        reader = self.enterContext(open("pipe", "rb"))
        self.assertEqual(self.earn_song(), "played")
        expected = b"playing noisy\n" + bytes(200_000)
        found = subprocess.check_output(["head", f"-c{len(expected)}"], stdin=reader, timeout=20)
        self.assertEqual(found, expected)

    def test_players_that_never_stop_printing_are_held_and_timed_out(self):
        others = [f"bird{n}" for n in range(20)]
        self.configure(["endless"], others=others)
        self.start_logging_to(subprocess.DEVNULL)
        self.assertEqual({self.peck(bird) for bird in [*others, "blue"]}, {"earned"})
        self.assertEqual(self.output("hold --socket keys.sock blue"), "held blue\n")
        wait_until(lambda: "" not in self.column("leader_outcome"))
        self.assertEqual(self.column("leader_outcome"), ["timed_out"] * 20 + ["interrupted"])
        self.assertLess(max(map(float, self.column("leader_s"))), 3)


run_side_by_side(KindsOfLogTest, PrintingTest)
