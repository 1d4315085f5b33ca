"""What the scripts share for running the built program, $PROGRAM, as a daemon."""
import csv
import json
import os
import socket
import subprocess
import time
import unittest

PROGRAM = os.environ["PROGRAM"]


def wait_until(condition):
    deadline = time.monotonic() + 20
    while not condition():
        assert time.monotonic() < deadline, "gave up waiting"
        time.sleep(0.02)


def lines_of(path):
    if not os.path.exists(path):
        return []
    with open(path) as file:
        return file.read().splitlines()


class LabTest(unittest.TestCase):
    """Each test gets a folder of its own, in which ./play is the subclass's `player`."""

    def setUp(self):
        self.addCleanup(os.chdir, os.getcwd())
        os.mkdir(self.id())
        os.chdir(self.id())
        with open("play", "w") as file:
            file.write(self.player)
        os.chmod("play", 0o755)

    def configure(self, songs, limit=2, delay=2, allowance=10, rest=()):
        limits = {"daily_allowance": allowance, "rest": rest}
        pair = {
            "name": "one", "songs": songs,
            "song_limit_seconds": limit, "pause_seconds": 0, "delay_seconds": delay,
            "leader": {"name": "blue", "speaker": "blue-box", **limits},
            "partner": {"name": "red", "speaker": "red-box", **limits},
        }

        # It's about noon in this zone, so the day can't end during a test.
        time_zone = f"Etc/GMT{time.gmtime().tm_hour - 12:+d}"
        with open("lab.json", "w") as file:
            json.dump({"time_zone": time_zone, "pairs": [pair]}, file)

    def spawn(self, player="./play", state="state", **settings):
        options = f"--config lab.json --state {state} --socket keys.sock --player {player}"
        daemon = self.enterContext(subprocess.Popen([PROGRAM, "run", *options.split()], **settings))
        self.addCleanup(daemon.kill)
        return daemon

    def start(self, **settings):
        with open("log", "w") as log:
            daemon = self.spawn(stderr=log, **settings)
        wait_until(lambda: "listening for pecks" in lines_of("log"))
        return daemon

    def connect(self):
        key = socket.socket(socket.AF_UNIX)
        self.addCleanup(key.close)
        key.settimeout(20)
        key.connect("keys.sock")
        return key

    def output(self, arguments):
        return subprocess.check_output([PROGRAM, *arguments.split()], text=True)

    def peck(self):
        return self.output("peck --socket keys.sock blue").strip()

    def column(self, name):
        rows = csv.DictReader(self.output("report --state state --csv").splitlines())
        return [row[name] for row in rows]

    def earn_song(self):
        """Pecks, and returns how the leader's player ended."""
        self.assertEqual(self.peck(), "earned")
        wait_until(lambda: self.column("leader_outcome")[-1] != "")
        return self.column("leader_outcome")[-1]
