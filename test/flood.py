#!/usr/bin/env python3
"""Runs $PROGRAM while nearly as many keys as it takes all peck as fast as they can."""
import contextlib
import time
import unittest

from harness import LabTest, pair

KEYS, SONG_LIMIT, DELAY = 500, 1, 2


def flood(keys, seconds):
    until = time.monotonic() + seconds
    for key in keys:
        key.setblocking(False)
    while time.monotonic() < until:
        for key in keys:
            with contextlib.suppress(BlockingIOError):
                key.send(b"\n" * 65536)  # An empty line is the shortest that's answered.
        time.sleep(0.01)


class FloodTest(LabTest):
    def test_partner_is_served_and_stuck_player_is_stopped_on_time(self):
        settings = dict(limit=SONG_LIMIT, delay=DELAY, allowance=1)
        self.write_config([pair("blue", ["a"], **settings), pair("green", ["stuck"], **settings)])
        daemon = self.start()
        keys = [self.connect() for _ in range(KEYS)]
        for key, leader in zip(reversed(keys), [b"blue\n", b"green\n"]):
            key.sendall(leader)
            self.assertEqual(key.recv(100), b"earned\n")
        flood(keys, seconds=DELAY + 3)
        daemon.terminate()
        daemon.wait()

        self.assertEqual(self.column("result"), ["matched", "not_owed"])
        self.assertEqual(self.column("leader_outcome"), ["played", "timed_out"])

        # Rest hours leave a player one second after its limit to fall silent.
        self.assertLess(float(self.column("leader_s")[1]), SONG_LIMIT + 1)


unittest.main()
