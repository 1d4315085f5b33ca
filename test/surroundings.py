#!/usr/bin/env python3
"""Runs $PROGRAM while its socket, its log and its player's file are interfered with."""
import os
import shutil
import time
import unittest

from harness import LabTest, is_sounding, lines_of, wait_until

PLAYER = """#!/bin/sh
exec 9> "$1.sound"
flock 9
case $2 in
  long) sleep 5 ;;
  *) sleep 0.2 ;;
esac
"""


class SocketTest(LabTest):
    player = PLAYER

    def test_daemon_that_cannot_listen_again_stops_its_songs_and_exits(self):
        self.configure(["long"], limit=6, delay=6)
        os.mkdir("sockets")
        self.socket = "sockets/keys.sock"
        daemon = self.start()
        self.assertEqual(self.peck(), "earned")
        time.sleep(0.3)
        shutil.rmtree("sockets")
        self.assertEqual(daemon.wait(2.7), 1)
        self.assertFalse(is_sounding("blue"))
        self.assertEqual(self.column("leader_outcome"), ["interrupted"])
        self.assertIn("can't listen: the path's folder doesn't exist", "".join(lines_of("log")))


unittest.main()
