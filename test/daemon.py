#!/usr/bin/env python3
"""Runs the built program, $PROGRAM, with real players and signals."""
import os
import signal
import time
import unittest

from harness import LabTest, is_sounding, lines_of, wait_until

# These are the standard signals that Stet lets a program catch.
CATCHABLE_SIGNALS = "TERM INT QUIT HUP USR1 USR2 WINCH CHLD CONT TSTP XCPU ALRM IO PROF VTALRM PWR"


class DaemonTest(LabTest):
    def test_partner_hears_what_played_with_the_same_spacing(self):
        self.configure(["a", "broken", "b"], allowance=3)
        self.start()
        self.assertEqual([self.earn_song(), self.earn_song()], ["played", "failed"])
        time.sleep(1.2)
        self.assertEqual(self.earn_song(), "played")
        self.assertEqual(self.peck(), "refused allowance_used")
        wait_until(lambda: self.column("result") == ["matched", "not_owed", "matched"])

        heard = [line.split() for line in lines_of("heard")]
        began = {(speaker, song): float(at) for speaker, song, at in heard}
        self.assertEqual([song for speaker, song, _ in heard if speaker == "red-box"], ["a", "b"])
        for song in "ab":
            self.assertAlmostEqual(began["red-box", song] - began["blue-box", song], 2, delta=1)
        self.assertIn("no such device", lines_of("log"))

    def test_sound_never_outlasts_its_player(self):
        self.configure(["stuck", "background"], limit=1)
        self.start()
        for outcome in ["timed_out", "failed"]:
            self.assertEqual(self.earn_song(), outcome)
            self.assertFalse(is_sounding("blue"))
        self.assertLess(float(self.column("leader_s")[0]), 2)

    def test_sound_never_outlasts_the_daemon(self):
        self.configure(["stuck"], limit=60, delay=60, allowance=2)
        for sent, exit_code in [(signal.SIGTERM, 0), (signal.SIGKILL, -signal.SIGKILL)]:
            daemon = self.start()
            self.assertEqual(self.peck(), "earned")
            wait_until(lambda: is_sounding("blue"))
            daemon.send_signal(sent)
            self.assertEqual(daemon.wait(5), exit_code)
            wait_until(lambda: not is_sounding("blue"))

        self.start()
        self.assertEqual(self.peck(), "refused allowance_used")
        self.assertEqual(self.column("leader_outcome"), ["interrupted", "interrupted"])

    def test_hold_silences_a_bird_and_outlasts_the_daemon(self):
        self.configure(["stuck"], limit=60, delay=60)
        daemon = self.start()
        self.assertEqual(self.peck(), "earned")
        wait_until(lambda: is_sounding("blue"))
        self.assertEqual(self.output("hold --socket keys.sock blue"), "held blue\n")
        time.sleep(0.5)
        self.assertFalse(is_sounding("blue"))
        daemon.kill()
        daemon.wait()

        self.start()
        self.assertEqual(self.peck(), "refused held")
        self.assertEqual(self.output("release --socket keys.sock blue"), "released blue\n")
        self.assertEqual(self.peck(), "earned")

    def test_sound_check_is_not_waited_for_and_ends_at_the_song_limit(self):
        self.configure(["stuck", "b"])
        self.start()
        self.assertEqual(self.output("soundcheck --socket keys.sock red"), "playing stuck\n")
        wait_until(lambda: is_sounding("red"))
        wait_until(lambda: "the player for red reached the song limit" in lines_of("log"))
        self.assertFalse(is_sounding("red"))
        self.assertIn("sound check for red: stuck", lines_of("log"))
        self.assertEqual([line.split()[:2] for line in lines_of("heard")], [["red-box", "stuck"]])
        self.assertEqual(self.column("trial"), [])

    def test_player_gets_the_operators_variables(self):
        self.configure(["routed"])
        self.start(env={**os.environ, "PULSE_SERVER": "lab-server"})
        self.assertEqual(self.earn_song(), "played")

    def test_ctrl_z_lets_no_player_run_on(self):
        self.configure(["stuck"], limit=1)
        daemon = self.start(process_group=0)  # This is how a shell starts a job.
        self.assertEqual(self.peck(), "earned")
        os.killpg(daemon.pid, signal.SIGTSTP)
        wait_until(lambda: self.column("leader_outcome") == ["timed_out"])
        self.assertFalse(is_sounding("blue"))
        self.assertEqual(self.peck(), "earned")

    def test_no_signal_that_can_be_caught_lets_a_player_run_on(self):
        self.configure(["stuck"], limit=1, delay=60, allowance=100)
        for name in CATCHABLE_SIGNALS.split():
            with self.subTest(name):
                daemon = self.start(process_group=0)
                try:
                    self.assertEqual(self.peck(), "earned")
                    wait_until(lambda: is_sounding("blue"))
                    os.killpg(daemon.pid, signal.Signals[f"SIG{name}"])
                    wait_until(lambda: not is_sounding("blue"))
                finally:
                    daemon.kill()
                    daemon.wait()

    def test_frozen_daemon_does_not_catch_up(self):
        self.configure(["a"], delay=4)
        daemon = self.start()
        self.assertEqual([self.earn_song(), self.earn_song()], ["played", "played"])
        daemon.send_signal(signal.SIGSTOP)
        time.sleep(5.5)
        daemon.send_signal(signal.SIGCONT)
        wait_until(lambda: self.column("cause") == ["late", "late"])
        self.assertEqual(len(lines_of("heard")), 2)

    def test_rest_hours_are_local(self):
        self.configure(["a"], rest=[{"from": "11:00", "until": "14:00"}])
        self.start()
        self.assertEqual(self.peck(), "refused resting")


unittest.main()
