#!/usr/bin/env python3
"""Runs $PROGRAM with keys that misbehave, and while its socket's file is interfered with."""
import os
import shutil
import signal
import socket
import time
import unittest

from harness import LabTest, is_sounding, lines_of, wait_until


class KeysTest(LabTest):
    def test_each_whole_line_gets_a_reply(self):
        self.configure(["a"])
        self.start()
        key = self.connect()
        key.sendall(b"red\r\n\xff\n" + b"x" * 200_000 + b"\nbl")
        time.sleep(0.1)
        key.sendall(b"ue\nblue\nblue")
        key.shutdown(socket.SHUT_WR)
        with key.makefile() as replies:
            self.assertEqual(replies.read().splitlines(), [
                "refused not_a_leader", "refused unknown_bird", "refused unknown_bird", "earned",
                "refused busy",
            ])

    def test_client_that_hangs_up_at_once_is_heard(self):
        self.configure(["a"])
        daemon = self.start()
        daemon.send_signal(signal.SIGSTOP)
        key = self.connect()
        key.sendall(b"blue\n")
        key.close()
        daemon.send_signal(signal.SIGCONT)
        wait_until(lambda: self.column("leader_outcome") == ["played"])

    def test_stuck_key_that_reads_no_replies_holds_nobody_up(self):
        self.configure(["a"], allowance=1)
        self.start()
        self.assertEqual(self.earn_song(), "played")
        key = self.connect()
        flood_until = time.monotonic() + 3
        while time.monotonic() < flood_until:
            key.sendall(b"blue\n" * 1000)
        wait_until(lambda: self.column("result") == ["matched"])


class SocketFileTest(LabTest):
    def test_removed_socket_is_put_back_and_keys_carry_on(self):
        self.configure(["a"], delay=60)
        daemon = self.start()
        accepted = self.connect()
        self.assertEqual(self.earn_song(), "played")
        daemon.send_signal(signal.SIGSTOP)
        time.sleep(0.6)
        queued = [self.connect() for _ in range(100)]
        os.remove("keys.sock")
        daemon.send_signal(signal.SIGCONT)
        wait_until(lambda: "listening for pecks again" in lines_of("log"), seconds=2)
        self.assertEqual(self.output("hold --socket keys.sock blue"), "held blue\n")
        for key in [accepted, *queued]:
            key.sendall(b"blue\n")
            self.assertEqual(key.recv(100), b"refused held\n")

    def test_socket_that_takes_the_path_is_replaced_unless_it_is_listening(self):
        self.configure(["a"])
        daemon = self.start()
        for is_listening in [False, True]:
            daemon.send_signal(signal.SIGSTOP)
            os.remove("keys.sock")
            other = self.enterContext(socket.socket(socket.AF_UNIX))
            other.bind("keys.sock")
            other.listen() if is_listening else other.close()
            daemon.send_signal(signal.SIGCONT)
            if not is_listening:
                wait_until(lambda: "listening for pecks again" in lines_of("log"), seconds=2)
                self.assertEqual(self.peck(), "earned")
        self.assertEqual(daemon.wait(2), 1)

    def test_daemon_that_cannot_listen_again_stops_its_songs_and_exits(self):
        self.configure(["stuck"], limit=6, delay=6)
        os.mkdir("sockets")
        self.socket = "sockets/keys.sock"
        daemon = self.start()
        self.assertEqual(self.peck(), "earned")
        wait_until(lambda: is_sounding("blue"))
        shutil.rmtree("sockets")
        self.assertEqual(daemon.wait(2.7), 1)
        self.assertFalse(is_sounding("blue"))
        self.assertEqual(self.column("leader_outcome"), ["interrupted"])
        self.assertIn("can't listen: the path's folder doesn't exist", "".join(lines_of("log")))


unittest.main()
