#!/usr/bin/env python3
"""Runs $PROGRAM with players whose sound is a process of its own, which has to end with the song."""
import os
import signal
import time
import unittest

from harness import LabTest, is_sounding, lines_of, wait_until

# `sleep` stands for the program that makes the sound. The player's parent is its stet-exec.
PLAYER = """#!/bin/sh
exec 9> "$1.sound"
flock 9
echo $$ $PPID > "$1.pids"
sleep 3
"""


def pids(bird):
    """Returns the ids of the bird's player and its stet-exec, once the sound has begun."""
    path = f"{bird}-box.pids"
    wait_until(lambda: lines_of(path))
    return [int(pid) for pid in lines_of(path)[0].split()]


class StraysTest(LabTest):
    player = PLAYER

    def test_sound_ends_when_its_stet_exec_is_killed_and_other_songs_carry_on(self):
        self.configure(["a", "b"], limit=4, delay=4, others=["green"])
        self.start()
        self.assertEqual([self.peck(), self.peck("green")], ["earned", "earned"])
        time.sleep(0.4)
        os.kill(pids("blue")[1], signal.SIGKILL)
        time.sleep(1)
        self.assertEqual([is_sounding("blue"), is_sounding("green")], [False, True])
        wait_until(lambda: self.totals() == ["1 0 0 1 0 0", "0 1 0 0 0 0"])


unittest.main()
