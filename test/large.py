#!/usr/bin/env python3
"""Runs $PROGRAM for 50 pairs that all peck at once, on a journal of 200,000 earlier songs.

Then it holds all of their leaders at once, and tries all of their partners' speakers.
"""
import datetime
import json
import os
import socket
import subprocess
import time
import zlib

PROGRAM = os.environ["PROGRAM"]
PAIRS, DAYS, SONGS_PER_DAY = 50, 40, 100


def write_config():
    def bird(name):
        return {"name": name, "speaker": name, "daily_allowance": SONGS_PER_DAY, "rest": []}

    pairs = [{
        "name": f"pair{n}", "songs": ["a.wav"], "song_limit_seconds": 3, "delay_seconds": 3,
        "leader": bird(f"leader{n}"), "partner": bird(f"partner{n}"),
    } for n in range(PAIRS)]
    with open("lab.json", "w") as file:
        json.dump({"time_zone": "UTC", "pairs": pairs}, file)


def old_events():
    number = 0
    for days in range(DAYS):
        day = str(datetime.date(2020, 1, 1) + datetime.timedelta(days))
        for song in range(SONGS_PER_DAY):
            minute = f"{day}T{8 + song // 60:02}:{song % 60:02}"
            at, due = f"{minute}:00Z", f"{minute}:03Z"
            for n in range(PAIRS):
                number += 1
                leader, partner = f"leader{n}", f"partner{n}"
                yield dict(event="earned", number=number, pair=f"pair{n}", leader=leader,
                           partner=partner, song="a.wav", delay=3, at=at, day=day)
                yield dict(event="ended", bird=leader, outcome="played", began=at, length=2)
                yield dict(event="offered", trial=number, due=due, at=due, day=day)
                yield dict(event="ended", bird=partner, outcome="played", began=due, length=2)


def write_journal():
    os.mkdir("state")
    with open("state/journal", "w") as file:
        for event in old_events():
            text = json.dumps([event])
            file.write(f"{zlib.crc32(text.encode()):08x} {text}\n")


def report(*options):
    command = [PROGRAM, "report", "--state", "state", *options]
    return subprocess.check_output(command, text=True).splitlines()


write_config()
write_journal()
options = "--config lab.json --state state --socket keys.sock --player true"
with subprocess.Popen([PROGRAM, "run", *options.split()], stderr=subprocess.PIPE) as daemon:
    try:
        assert daemon.stderr.readline() == b"listening for pecks\n"
        keys = [socket.socket(socket.AF_UNIX) for _ in range(PAIRS)]
        for n, key in enumerate(keys):
            key.settimeout(20)
            key.connect("keys.sock")
            key.sendall(f"leader{n}\n".encode())
        assert all(key.recv(100) == b"earned\n" for key in keys)
        time.sleep(6)

        for n, key in enumerate(keys):
            key.sendall(f"/hold leader{n}\n".encode())
        assert all(key.recv(100) == f"held leader{n}\n".encode() for n, key in enumerate(keys))
        status = subprocess.check_output([PROGRAM, "status", "--socket", "keys.sock"], text=True)
        assert [row.split()[3] for row in status.splitlines()[1:]] == ["held", "ready"] * PAIRS

        for n, key in enumerate(keys):
            key.sendall(f"/soundcheck partner{n}\n".encode())
        assert all(key.recv(100) == b'playing "a.wav"\n' for key in keys)
    finally:
        daemon.terminate()

songs = str(DAYS * SONGS_PER_DAY + 1)
totals = [line.split()[1:8] for line in report() if line.startswith("total")]
assert totals == [[songs, "0", "0", songs, "0", "0", "100%"]] * PAIRS, totals
assert len(report("--csv")) == 1 + PAIRS * int(songs)
assert len(report("--holds")) == 1 + PAIRS
