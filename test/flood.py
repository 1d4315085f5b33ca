#!/usr/bin/env python3
"""Runs $PROGRAM while nearly as many keys as it takes all peck as fast as they can."""
import csv
import json
import os
import socket
import subprocess
import time

PROGRAM = os.environ["PROGRAM"]
KEYS, SONG_LIMIT, DELAY = 500, 1, 2


def pair(song):
    def bird(role):
        name = f"{song}-{role}"
        return {"name": name, "speaker": name, "daily_allowance": 1, "rest": []}

    return {
        "name": song, "songs": [song], "song_limit_seconds": SONG_LIMIT, "delay_seconds": DELAY,
        "leader": bird("leader"), "partner": bird("partner"),
    }


def connect():
    key = socket.socket(socket.AF_UNIX)
    key.settimeout(20)
    key.connect("keys.sock")
    return key


def flood(keys, seconds):
    until = time.monotonic() + seconds
    for key in keys:
        key.setblocking(False)
    while time.monotonic() < until:
        for key in keys:
            try:
                key.send(b"\n" * 65536)  # An empty line is the shortest that's answered.
            except BlockingIOError:
                pass
        time.sleep(0.01)


with open("lab.json", "w") as file:
    json.dump({"time_zone": "UTC", "pairs": [pair("stuck"), pair("short")]}, file)
with open("play", "w") as file:
    file.write('#!/bin/sh\nif [ "$2" = stuck ]; then sleep 60; fi\n')
os.chmod("play", 0o755)

options = "--config lab.json --state state --socket keys.sock --player ./play"
with subprocess.Popen([PROGRAM, "run", *options.split()], stderr=subprocess.PIPE) as daemon:
    try:
        assert daemon.stderr.readline() == b"listening for pecks\n"
        keys = [connect() for _ in range(KEYS)]
        for key, song in zip(reversed(keys), ["short", "stuck"]):
            key.sendall(f"{song}-leader\n".encode())
            assert key.recv(100) == b"earned\n"
        flood(keys, seconds=DELAY + 3)
    finally:
        daemon.terminate()

report = subprocess.check_output([PROGRAM, "report", "--state", "state", "--csv"], text=True)
short, stuck = csv.DictReader(report.splitlines())
assert short["result"] == "matched", short

# Rest hours leave a player one second after its limit to fall silent.
assert stuck["leader_outcome"] == "timed_out" and float(stuck["leader_s"]) < SONG_LIMIT + 1, stuck
