"""What the scripts share for running the built program, $PROGRAM, as a daemon."""
import csv
import fcntl
import json
import os
import socket
import subprocess
import sys
import time
import unittest

PROGRAM = os.environ["PROGRAM"]

# Each song's name says how its player behaves. `sleep` stands for the program that makes the sound.
PLAYER = """
echo "$1 $2 $(date +%s.%N)" >> heard
exec 9> "$1.sound"
case $2 in
  broken) echo "no such device" >&2; exit 1 ;;
  stuck) trap '' TERM; setsid sh -c 'flock 9; exec sleep 60' & wait ;;
  routed) [ "$PULSE_SERVER" = lab-server ] ;;
  background) flock 9; sleep 60 & ;;
  *) sleep 0.2 ;;
esac
"""


def wait_until(condition, seconds=20):
    deadline = time.monotonic() + seconds
    while not condition():
        assert time.monotonic() < deadline, "gave up waiting"
        time.sleep(0.02)


def lines_of(path):
    if not os.path.exists(path):
        return []
    with open(path) as file:
        return file.read().splitlines()


def is_sounding(bird):
    """For a player that locks SPEAKER.sound: all that it starts holds that lock until it ends."""
    with open(f"{bird}-box.sound", "a") as file:
        try:
            fcntl.flock(file, fcntl.LOCK_EX | fcntl.LOCK_NB)
        except BlockingIOError:
            return True
    return False


def run_side_by_side(*classes):
    """In place of `unittest.main`, for a script whose classes are too slow to run in turn."""
    if sys.argv[1:]:
        unittest.main()
    runs = [subprocess.Popen([sys.executable, sys.argv[0], each.__name__]) for each in classes]
    sys.exit(1 if any([run.wait() for run in runs]) else 0)


def pair(leader, songs, partner=None, limit=2, delay=2, allowance=10, rest=(), **more):
    """Returns a pair for the config, which is named after its leader."""
    def bird(name):
        return {"name": name, "speaker": f"{name}-box", "daily_allowance": allowance, "rest": rest}

    return {
        "name": leader, "songs": songs,
        "song_limit_seconds": limit, "pause_seconds": 0, "delay_seconds": delay,
        "leader": bird(leader), "partner": bird(partner or f"{leader}-partner"), **more,
    }


class LabTest(unittest.TestCase):
    """Each test gets a folder of its own, in which ./play is the shell script in `player`."""

    player = PLAYER
    socket = "keys.sock"

    def setUp(self):
        self.addCleanup(os.chdir, os.getcwd())
        os.mkdir(self.id())
        os.chdir(self.id())
        with open("play", "w") as file:
            file.write(f"#!/bin/sh{self.player}")
        os.chmod("play", 0o755)

    def write_config(self, pairs):
        # It's about noon in this zone, so the day can't end during a test.
        time_zone = f"Etc/GMT{time.gmtime().tm_hour - 12:+d}"
        with open("lab.json", "w") as file:
            json.dump({"time_zone": time_zone, "pairs": pairs}, file)

    def configure(self, songs, others=(), **settings):
        """Blue leads red. Each of `others` leads a further pair, with the same settings."""
        further = [pair(leader, songs, **settings) for leader in others]
        self.write_config([pair("blue", songs, partner="red", **settings), *further])

    def spawn(self, player="./play", state="state", prefix=(), **settings):
        options = f"--config lab.json --state {state} --socket {self.socket} --player {player}"
        command = [*prefix, PROGRAM, "run", *options.split()]
        daemon = self.enterContext(subprocess.Popen(command, **settings))
        self.addCleanup(daemon.kill)
        return daemon

    def start(self, **settings):
        with open("log", "w") as log:
            daemon = self.spawn(stderr=log, **settings)
        wait_until(lambda: "listening for pecks" in lines_of("log"))
        return daemon

    def start_logging_to(self, log):
        daemon = self.spawn(stderr=log)
        with socket.socket(socket.AF_UNIX) as key:
            wait_until(lambda: key.connect_ex(self.socket) == 0)
        return daemon

    def connect(self):
        key = socket.socket(socket.AF_UNIX)
        self.addCleanup(key.close)
        key.settimeout(20)
        key.connect(self.socket)
        return key

    def output(self, arguments):
        return subprocess.check_output([PROGRAM, *arguments.split()], text=True)

    def peck(self, bird="blue"):
        return self.output(f"peck --socket {self.socket} {bird}").strip()

    def column(self, name):
        rows = csv.DictReader(self.output("report --state state --csv").splitlines())
        return [row[name] for row in rows]

    def totals(self, last="pending"):
        """Returns each pair's played, cut_short, not_started, matched, missed and on to `last`."""
        rows = [line.split() for line in self.output("report --state state").splitlines()]
        return [" ".join(row[1:rows[1].index(last) + 1]) for row in rows if row[:1] == ["total"]]

    def standing(self, bird):
        """Returns the bird's state, used and failures."""
        rows = map(str.split, self.output(f"status --socket {self.socket}").splitlines())
        return next(f"{row[3]} {row[4]} {row[7]}" for row in rows if row[1] == bird)

    def earn_song(self):
        """Pecks, and returns how the leader's player ended."""
        self.assertEqual(self.peck(), "earned")
        wait_until(lambda: self.column("leader_outcome")[-1] != "")
        return self.column("leader_outcome")[-1]
