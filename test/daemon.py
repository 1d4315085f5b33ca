#!/usr/bin/env python3
"""Runs the built program, $PROGRAM, with real sockets, processes and signals."""
import os
import pathlib
import shutil
import signal
import socket
import subprocess
import time
import unittest

from harness import LabTest, is_sounding, lines_of, wait_until

# These are the standard signals that Stet lets a program catch.
CATCHABLE_SIGNALS = "TERM INT QUIT HUP USR1 USR2 WINCH CHLD CONT TSTP XCPU ALRM IO PROF VTALRM PWR"

REACHES_STATE = "gets to the state folder by a link or PATH"


def files_below(folder):
    return {path: path.lstat().st_mtime_ns for path in pathlib.Path(folder).rglob("*")}


class DaemonTest(LabTest):
    def refusal(self, is_denied=False, **settings):
        """Returns what the daemon says as it refuses to run, having made no file or socket.

        If `is_denied`, the runtime has to say first that the player is where the daemon can write.
        """
        before = files_below(".")
        daemon = self.spawn(stderr=subprocess.PIPE, text=True, **settings)
        line = daemon.stderr.readline()
        if is_denied:
            self.assertRegex(line, "^Limits: denied running .*, which the program can write to")
            line = daemon.stderr.readline()
        if line == "listening for pecks\n":
            daemon.terminate()
        self.assertEqual((daemon.wait(20), daemon.stderr.read()), (2, ""), line)
        self.assertEqual(files_below("."), before)
        return line

    def check_player(self, player, problem, env):
        if problem == REACHES_STATE:
            line = self.refusal(is_denied=True, player=player, env=env)
            self.assertEqual(line, f"playbacks: the player {player} isn't an executable file\n")
        elif problem:
            line = self.refusal(player=player, env=env)
            self.assertEqual(line, f"playbacks: the player {player} {problem}\n")
        else:
            daemon = self.start(player=player, env=env)
            self.assertEqual(self.earn_song(), "played")
            daemon.terminate()
            daemon.wait()
            self.assertEqual(lines_of("log"), ["listening for pecks"])

    def test_partner_hears_what_played_with_the_same_spacing(self):
        self.configure(["a", "broken", "b"], allowance=3)
        self.start()
        self.assertEqual([self.earn_song(), self.earn_song()], ["played", "failed"])
        time.sleep(1.2)
        self.assertEqual(self.earn_song(), "played")
        self.assertEqual(self.peck(), "refused allowance_used")
        wait_until(lambda: self.column("result") == ["matched", "not_owed", "matched"])

        heard = [line.split() for line in lines_of("heard")]
        began = {(speaker, song): float(at) for speaker, song, at in heard}
        self.assertEqual([song for speaker, song, _ in heard if speaker == "red-box"], ["a", "b"])
        for song in "ab":
            self.assertAlmostEqual(began["red-box", song] - began["blue-box", song], 2, delta=1)
        self.assertIn("no such device", lines_of("log"))

    def test_sound_never_outlasts_its_player(self):
        self.configure(["stuck", "background"], limit=1)
        self.start()
        for outcome in ["timed_out", "failed"]:
            self.assertEqual(self.earn_song(), outcome)
            self.assertFalse(is_sounding("blue"))
        self.assertLess(float(self.column("leader_s")[0]), 2)

    def test_sound_never_outlasts_the_daemon(self):
        self.configure(["stuck"], limit=60, delay=60, allowance=2)
        for sent, exit_code in [(signal.SIGTERM, 0), (signal.SIGKILL, -signal.SIGKILL)]:
            daemon = self.start()
            self.assertEqual(self.peck(), "earned")
            wait_until(lambda: is_sounding("blue"))
            daemon.send_signal(sent)
            self.assertEqual(daemon.wait(5), exit_code)
            wait_until(lambda: not is_sounding("blue"))

        self.start()
        self.assertEqual(self.peck(), "refused allowance_used")
        self.assertEqual(self.column("leader_outcome"), ["interrupted", "interrupted"])

    def test_hold_silences_a_bird_and_outlasts_the_daemon(self):
        self.configure(["stuck"], limit=60, delay=60)
        daemon = self.start()
        self.assertEqual(self.peck(), "earned")
        wait_until(lambda: is_sounding("blue"))
        self.assertEqual(self.output("hold --socket keys.sock blue"), "held blue\n")
        time.sleep(0.5)
        self.assertFalse(is_sounding("blue"))
        daemon.kill()
        daemon.wait()

        self.start()
        self.assertEqual(self.peck(), "refused held")
        self.assertEqual(self.output("release --socket keys.sock blue"), "released blue\n")
        self.assertEqual(self.peck(), "earned")

    def test_sound_check_is_not_waited_for_and_ends_at_the_song_limit(self):
        self.configure(["stuck", "b"])
        self.start()
        self.assertEqual(self.output("soundcheck --socket keys.sock red"), "playing stuck\n")
        wait_until(lambda: is_sounding("red"))
        wait_until(lambda: "the player for red reached the song limit" in lines_of("log"))
        self.assertFalse(is_sounding("red"))
        self.assertIn("sound check for red: stuck", lines_of("log"))
        self.assertEqual([line.split()[:2] for line in lines_of("heard")], [["red-box", "stuck"]])
        self.assertEqual(self.column("trial"), [])

    def test_player_gets_the_operators_variables(self):
        self.configure(["routed"])
        self.start(env={**os.environ, "PULSE_SERVER": "lab-server"})
        self.assertEqual(self.earn_song(), "played")

    def test_player_is_found_in_a_folder_that_the_lab_shares(self):
        self.configure(["a"])
        os.chmod(".", 0o777)
        self.start(player="play", env={**os.environ, "PATH": f"{os.getcwd()}:{os.environ['PATH']}"})
        self.assertEqual(self.earn_song(), "played")

    def test_player_that_cannot_be_run_is_refused(self):
        self.configure(["a"])
        os.chmod("play", 0o644)
        os.mkdir("folder")
        for player, problem in [
            ("./paly", "can't be found"),
            ("paly", "can't be found"),
            ("./play", "isn't an executable file"),
            ("./folder", "isn't an executable file"),
        ]:
            with self.subTest(player):
                self.assertEqual(
                    self.refusal(player=player), f"playbacks: the player {player} {problem}\n"
                )

    def test_player_inside_the_state_folder_is_refused(self):
        self.configure(["a"])
        self.assertEqual(
            self.refusal(state="."), "playbacks: the player ./play is inside the state folder\n"
        )

        os.mkdir("tools")
        here = os.getcwd()
        for state, player in [(f"{here}/", f"{here}//play"), (".", "tools/../play")]:
            self.assertEqual(
                self.refusal(state=state, player=player),
                f"playbacks: the player {player} is inside the state folder\n",
            )

        # The daemon may not read the working folder's name, so it can't match these two paths.
        self.assertEqual(
            self.refusal(is_denied=True, state=here),
            "playbacks: the player ./play isn't an executable file\n",
        )

    def test_however_the_player_is_named_it_plays_or_is_refused(self):
        self.configure(["a"], delay=600, allowance=100)  # No partner's song may come due.
        kinds = {
            "script": (lambda path: shutil.copy("play", path), None),
            "link": (lambda path: os.symlink(os.path.abspath("play"), path), None),
            "missing": (lambda path: None, "can't be found"),
            "dangling": (lambda path: os.symlink("nowhere", path), "can't be found"),
            "plain": (lambda path: shutil.copyfile("play", path), "isn't an executable file"),
            "folder": (os.mkdir, "isn't an executable file"),
            "pipe": (lambda path: os.mkfifo(path, 0o755), "isn't an executable file"),
        }

        for folder in ["state", "state/tools", "state-tools"]:
            os.mkdir(folder)
            os.symlink(folder, "shortcut")
            env = {**os.environ, "PATH": f"{os.path.abspath(folder)}:{os.environ['PATH']}"}
            for kind, (make, problem) in kinds.items():
                name = f"{kind}-player"
                path = f"{folder}/{name}"
                make(path)
                for player in [path, os.path.abspath(path), f"shortcut/{name}", name]:
                    expected = problem
                    if folder != "state-tools" and not problem:
                        is_direct = kind == "script" and player.endswith(path)
                        expected = "is inside the state folder" if is_direct else REACHES_STATE
                    with self.subTest(folder=folder, player=player):
                        self.check_player(player, expected, env)
            os.remove("shortcut")

        os.symlink("state/script-player", "alias")
        os.symlink("../state-tools", "state/elsewhere")
        for player in ["./alias", "state/elsewhere/script-player"]:
            self.check_player(player, REACHES_STATE, os.environ)

    def test_player_is_not_run_until_a_peck(self):
        self.configure(["a"])
        self.start()
        time.sleep(0.3)
        self.assertEqual(lines_of("heard"), [])
        self.assertEqual(self.earn_song(), "played")

    def test_bare_name_is_not_taken_for_a_file_in_the_state_folder(self):
        self.configure(["a"])
        self.start(player="true", state=".")
        self.assertEqual(self.peck(), "earned")

    def test_ctrl_z_lets_no_player_run_on(self):
        self.configure(["stuck"], limit=1)
        daemon = self.start(process_group=0)  # This is how a shell starts a job.
        self.assertEqual(self.peck(), "earned")
        os.killpg(daemon.pid, signal.SIGTSTP)
        wait_until(lambda: self.column("leader_outcome") == ["timed_out"])
        self.assertFalse(is_sounding("blue"))
        self.assertEqual(self.peck(), "earned")

    def test_no_signal_that_can_be_caught_lets_a_player_run_on(self):
        self.configure(["stuck"], limit=1, delay=60, allowance=100)
        for name in CATCHABLE_SIGNALS.split():
            with self.subTest(name):
                daemon = self.start(process_group=0)
                try:
                    self.assertEqual(self.peck(), "earned")
                    wait_until(lambda: is_sounding("blue"))
                    os.killpg(daemon.pid, signal.Signals[f"SIG{name}"])
                    wait_until(lambda: not is_sounding("blue"))
                finally:
                    daemon.kill()
                    daemon.wait()

    def test_frozen_daemon_does_not_catch_up(self):
        self.configure(["a"], delay=4)
        daemon = self.start()
        self.assertEqual([self.earn_song(), self.earn_song()], ["played", "played"])
        daemon.send_signal(signal.SIGSTOP)
        time.sleep(5.5)
        daemon.send_signal(signal.SIGCONT)
        wait_until(lambda: self.column("cause") == ["late", "late"])
        self.assertEqual(len(lines_of("heard")), 2)

    def test_rest_hours_are_local(self):
        self.configure(["a"], rest=[{"from": "11:00", "until": "14:00"}])
        self.start()
        self.assertEqual(self.peck(), "refused resting")

    def test_each_whole_line_gets_a_reply(self):
        self.configure(["a"])
        self.start()
        key = self.connect()
        key.sendall(b"red\r\n\xff\n" + b"x" * 200_000 + b"\nbl")
        time.sleep(0.1)
        key.sendall(b"ue\nblue\nblue")
        key.shutdown(socket.SHUT_WR)
        with key.makefile() as replies:
            self.assertEqual(replies.read().splitlines(), [
                "refused not_a_leader", "refused unknown_bird", "refused unknown_bird", "earned",
                "refused busy",
            ])

    def test_client_that_hangs_up_at_once_is_heard(self):
        self.configure(["a"])
        daemon = self.start()
        daemon.send_signal(signal.SIGSTOP)
        key = self.connect()
        key.sendall(b"blue\n")
        key.close()
        daemon.send_signal(signal.SIGCONT)
        wait_until(lambda: self.column("leader_outcome") == ["played"])

    def test_stuck_key_that_reads_no_replies_holds_nobody_up(self):
        self.configure(["a"], allowance=1)
        self.start()
        self.assertEqual(self.earn_song(), "played")
        key = self.connect()
        flood_until = time.monotonic() + 3
        while time.monotonic() < flood_until:
            key.sendall(b"blue\n" * 1000)
        wait_until(lambda: self.column("result") == ["matched"])


unittest.main()
