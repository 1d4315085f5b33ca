#!/usr/bin/env python3
"""Runs $PROGRAM for 50 pairs that all peck at once, on a journal of 200,000 earlier songs.

Then it holds all of their leaders at once, and tries all of their partners' speakers.
"""
import datetime
import json
import os
import time
import unittest
import zlib

from harness import LabTest, pair

PAIRS, DAYS, SONGS_PER_DAY = 50, 40, 100
LEADERS = [f"bird{n}" for n in range(PAIRS)]


def old_events():
    number = 0
    for days in range(DAYS):
        day = str(datetime.date(2020, 1, 1) + datetime.timedelta(days))
        for song in range(SONGS_PER_DAY):
            minute = f"{day}T{8 + song // 60:02}:{song % 60:02}"
            at, due = f"{minute}:00Z", f"{minute}:03Z"
            for leader in LEADERS:
                number += 1
                partner = f"{leader}-partner"
                yield dict(event="earned", number=number, pair=leader, leader=leader,
                           partner=partner, song="a.wav", delay=3, at=at, day=day)
                yield dict(event="ended", bird=leader, outcome="played", began=at, length=2)
                yield dict(event="offered", trial=number, due=due, at=due, day=day)
                yield dict(event="ended", bird=partner, outcome="played", began=due, length=2)


def write_journal():
    os.mkdir("state")
    with open("state/journal", "w") as file:
        for event in old_events():
            text = json.dumps([event])
            file.write(f"{zlib.crc32(text.encode()):08x} {text}\n")


def ask_at_once(keys, lines):
    """Sends a line on each key before it reads any reply, and returns the replies."""
    for key, line in zip(keys, lines):
        key.sendall(f"{line}\n".encode())
    return [key.recv(100).decode() for key in keys]


class LargeTest(LabTest):
    def rows(self, arguments):
        return self.output(arguments).splitlines()

    def test_every_pair_is_served_and_every_song_is_reported(self):
        settings = dict(limit=3, delay=3, allowance=SONGS_PER_DAY)
        self.write_config([pair(leader, ["a.wav"], **settings) for leader in LEADERS])
        write_journal()
        daemon = self.start(player="true")
        keys = [self.connect() for _ in LEADERS]
        self.assertEqual(ask_at_once(keys, LEADERS), ["earned\n"] * PAIRS)
        time.sleep(6)

        replies = ask_at_once(keys, [f"/hold {leader}" for leader in LEADERS])
        self.assertEqual(replies, [f"held {leader}\n" for leader in LEADERS])
        states = [row.split()[3] for row in self.rows("status --socket keys.sock")[1:]]
        self.assertEqual(states, ["held", "ready"] * PAIRS)

        replies = ask_at_once(keys, [f"/soundcheck {leader}-partner" for leader in LEADERS])
        self.assertEqual(replies, ['playing "a.wav"\n'] * PAIRS)
        daemon.terminate()
        daemon.wait()

        songs = DAYS * SONGS_PER_DAY + 1
        self.assertEqual(self.totals(last="match"), [f"{songs} 0 0 {songs} 0 0 100%"] * PAIRS)
        self.assertEqual(len(self.rows("report --state state --csv")), 1 + PAIRS * songs)
        self.assertEqual(len(self.rows("report --state state --holds")), 1 + PAIRS)


unittest.main()
