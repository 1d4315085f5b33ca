#!/usr/bin/env python3
"""Runs $PROGRAM with each kind of log, none of which may change what a bird hears."""
import contextlib
import os
import pty
import socket
import subprocess
import threading
import time
import unittest

from harness import LabTest, lines_of, wait_until

# Each bird's name says how its player prints, and a song is only heard if all of that worked.
PLAYER = """
set -e
case ${1%%-*} in
  line) echo "playing $2" >&2 ;;
  lines) seq 100000 >&2 ;;
  unbroken) head -c 3000000 /dev/zero >&2 ;;
  output) seq 100000 ;;
  by_name) echo "playing $2" > /dev/stderr ;;
  endless) yes >&2 & sleep 0.3; kill $!; wait $! || true ;;
esac
echo "$2" >> "$1.heard"
"""

LEADERS = ["line", "lines", "unbroken", "output", "by_name", "endless"]


class LogsTest(LabTest):
    player = PLAYER

    def check_log(self, log, reader=None):
        """If there's a `reader`, it's closed once the daemon has started."""
        self.configure(["a", "b"], others=LEADERS)
        daemon = self.start_logging_to(log)
        if reader:
            reader.close()
        for _ in "ab":
            self.assertEqual({self.peck(bird) for bird in LEADERS}, {"earned"})
            wait_until(lambda: "" not in self.column("leader_outcome"))
            self.assertEqual(set(self.column("leader_outcome")), {"played"})
        wait_until(lambda: self.totals() == ["2 0 0 2 0 0"] * len(LEADERS))
        for bird in LEADERS + [f"{leader}-partner" for leader in LEADERS]:
            self.assertEqual(lines_of(f"{bird}-box.heard"), ["a", "b"])

        # It has to exit too, or nothing would restart it.
        os.remove("state/journal")
        self.connect().sendall(b"blue\n")
        self.assertEqual(daemon.wait(10), 1)

    def ends(self, descriptors):
        return [self.enterContext(open(each, "rb", buffering=0)) for each in descriptors]

    def test_log_that_is_read(self):
        reader = self.enterContext(
            subprocess.Popen(["cat"], stdin=subprocess.PIPE, stdout=subprocess.DEVNULL)
        )
        self.check_log(reader.stdin)

    def test_full_disk(self):
        self.check_log(self.enterContext(open("/dev/full", "w")))

    def test_unread_pipe(self):
        self.check_log(self.ends(os.pipe())[1])

    def test_closed_pipe(self):
        reader, log = self.ends(os.pipe())
        self.check_log(log, reader)

    def test_unread_socket(self):
        self.check_log([self.enterContext(end) for end in socket.socketpair()][1])

    def test_closed_socket(self):
        reader, log = [self.enterContext(end) for end in socket.socketpair()]
        self.check_log(log, reader)

    def test_unread_terminal(self):
        self.check_log(self.ends(pty.openpty())[1])

    def test_slow_terminal(self):
        reader, log = self.ends(pty.openpty())

        def read_slowly():
            with contextlib.suppress(OSError, ValueError):
                while reader.read(2000):
                    time.sleep(0.05)

        threading.Thread(target=read_slowly, daemon=True).start()
        self.check_log(log)

    def test_closed_terminal(self):
        reader, log = self.ends(pty.openpty())
        self.check_log(log, reader)


unittest.main()
