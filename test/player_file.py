#!/usr/bin/env python3
"""Runs $PROGRAM with players that are named in every way, and whose file changes under it."""
import contextlib
import os
import pathlib
import re
import shutil
import subprocess
import time
import unittest

from harness import LabTest, lines_of, wait_until

REACHES_STATE = "gets to the state folder by a link or PATH"


def files_below(folder):
    return {path: path.lstat().st_mtime_ns for path in pathlib.Path(folder).rglob("*")}


def install(path, contents, mode=0o755):
    pathlib.Path(path).unlink(missing_ok=True)
    pathlib.Path(path).write_bytes(contents)
    os.chmod(path, mode)


class PlayerPathTest(LabTest):
    def refusal(self, is_denied=False, **settings):
        """Returns what the daemon says as it refuses to run, having made no file or socket.

        If `is_denied`, the runtime has to say first that the player is where the daemon can write.
        """
        before = files_below(".")
        daemon = self.spawn(stderr=subprocess.PIPE, text=True, **settings)
        line = daemon.stderr.readline()
        if is_denied:
            self.assertRegex(line, "^Limits: denied running .*, which the program can write to")
            line = daemon.stderr.readline()
        if line == "listening for pecks\n":
            daemon.terminate()
        self.assertEqual((daemon.wait(20), daemon.stderr.read()), (2, ""), line)
        self.assertEqual(files_below("."), before)
        return line

    def check_player(self, player, problem, env):
        if problem == REACHES_STATE:
            line = self.refusal(is_denied=True, player=player, env=env)
            self.assertEqual(line, f"playbacks: the player {player} isn't an executable file\n")
        elif problem:
            line = self.refusal(player=player, env=env)
            self.assertEqual(line, f"playbacks: the player {player} {problem}\n")
        else:
            daemon = self.start(player=player, env=env)
            self.assertEqual(self.earn_song(), "played")
            daemon.terminate()
            daemon.wait()
            self.assertEqual(lines_of("log"), ["listening for pecks"])

    def test_player_is_found_in_a_folder_that_the_lab_shares(self):
        self.configure(["a"])
        os.chmod(".", 0o777)
        self.start(player="play", env={**os.environ, "PATH": f"{os.getcwd()}:{os.environ['PATH']}"})
        self.assertEqual(self.earn_song(), "played")

    def test_player_that_cannot_be_run_is_refused(self):
        self.configure(["a"])
        os.chmod("play", 0o644)
        os.mkdir("folder")
        for player, problem in [
            ("./paly", "can't be found"),
            ("paly", "can't be found"),
            ("./play", "isn't an executable file"),
            ("./folder", "isn't an executable file"),
        ]:
            with self.subTest(player):
                self.assertEqual(
                    self.refusal(player=player), f"playbacks: the player {player} {problem}\n"
                )

    def test_player_inside_the_state_folder_is_refused(self):
        self.configure(["a"])
        self.assertEqual(
            self.refusal(state="."), "playbacks: the player ./play is inside the state folder\n"
        )

        os.mkdir("tools")
        here = os.getcwd()
        for state, player in [(f"{here}/", f"{here}//play"), (".", "tools/../play")]:
            self.assertEqual(
                self.refusal(state=state, player=player),
                f"playbacks: the player {player} is inside the state folder\n",
            )

        # The daemon may not read the working folder's name, so it can't match these two paths.
        self.assertEqual(
            self.refusal(is_denied=True, state=here),
            "playbacks: the player ./play isn't an executable file\n",
        )

    def test_however_the_player_is_named_it_plays_or_is_refused(self):
        self.configure(["a"], delay=600, allowance=100)  # No partner's song may come due.
        kinds = {
            "script": (lambda path: shutil.copy("play", path), None),
            "link": (lambda path: os.symlink(os.path.abspath("play"), path), None),
            "missing": (lambda path: None, "can't be found"),
            "dangling": (lambda path: os.symlink("nowhere", path), "can't be found"),
            "plain": (lambda path: shutil.copyfile("play", path), "isn't an executable file"),
            "folder": (os.mkdir, "isn't an executable file"),
            "pipe": (lambda path: os.mkfifo(path, 0o755), "isn't an executable file"),
        }

        for folder in ["state", "state/tools", "state-tools"]:
            os.mkdir(folder)
            os.symlink(folder, "shortcut")
            env = {**os.environ, "PATH": f"{os.path.abspath(folder)}:{os.environ['PATH']}"}
            for kind, (make, problem) in kinds.items():
                name = f"{kind}-player"
                path = f"{folder}/{name}"
                make(path)
                for player in [path, os.path.abspath(path), f"shortcut/{name}", name]:
                    expected = problem
                    if folder != "state-tools" and not problem:
                        is_direct = kind == "script" and player.endswith(path)
                        expected = "is inside the state folder" if is_direct else REACHES_STATE
                    with self.subTest(folder=folder, player=player):
                        self.check_player(player, expected, env)
            os.remove("shortcut")

        os.symlink("state/script-player", "alias")
        os.symlink("../state-tools", "state/elsewhere")
        for player in ["./alias", "state/elsewhere/script-player"]:
            self.check_player(player, REACHES_STATE, os.environ)

    def test_player_is_not_run_until_a_peck(self):
        self.configure(["a"])
        self.start()
        time.sleep(0.3)
        self.assertEqual(lines_of("heard"), [])
        self.assertEqual(self.earn_song(), "played")

    def test_bare_name_is_not_taken_for_a_file_in_the_state_folder(self):
        self.configure(["a"])
        self.start(player="true", state=".")
        self.assertEqual(self.peck(), "earned")


class ChangedPlayerTest(LabTest):
    def test_leaders_songs_use_no_allowance_while_the_player_is_being_written(self):
        self.configure(["a", "b"], limit=1, allowance=2)
        self.start()
        with open("play", "a"):
            key = self.connect()
            for pause, reply in [(0, "earned"), (0.5, "refused too_soon"), (0.7, "earned")]:
                time.sleep(pause)
                key.sendall(b"blue\n")
                self.assertEqual(key.recv(100).decode(), f"{reply}\n")
            time.sleep(1.3)
        self.assertEqual(self.earn_song(), "played")
        wait_until(lambda: self.totals() == ["1 0 2 1 0 0"])
        self.assertEqual(self.standing("blue"), "ready 1 0")

    def test_partners_songs_use_no_allowance_while_the_player_is_being_written(self):
        self.configure(["a", "b"], limit=1)
        self.start()
        self.assertEqual(self.earn_song(), "played")
        with open("play", "a"):
            wait_until(lambda: self.column("result") == ["missed"])
            self.assertEqual(self.output("soundcheck --socket keys.sock red"), "playing a\n")
            wait_until(lambda: not self.standing("red").startswith("playing"))
        self.assertEqual(self.column("cause"), ["player_not_started"])
        self.assertEqual(self.standing("red"), "ready 0 1")

    def test_allowance_is_used_just_when_the_player_ran(self):
        shell = pathlib.Path("/bin/sh").read_bytes()
        loader = re.search(rb"/[!-~]*/ld-[!-~]+", shell)[0]
        shell_with_own_loader = shell.replace(loader, b"loader".ljust(len(loader), b"\0"), 1)
        script = b'#!shell\necho > "$1.ran"\n'

        # Each changes the player, or the shell that runs it, and may return a file to keep open.
        changes = {
            "unchanged": lambda: None,
            "missing": lambda: os.remove("play"),
            "not_executable": lambda: install("play", script, 0o644),
            "not_a_program": lambda: install("play", b""),
            "being_written": lambda: open("play", "a"),
            "shell_missing": lambda: os.remove("shell"),
            "shell_being_written": lambda: open("shell", "a"),
            "loader_damaged": lambda: install("shell", shell_with_own_loader),
            "exits_126": lambda: install("play", script + b"exit 126"),
            "exits_127": lambda: install("play", script + b"exit 127"),
            "kills_stet_exec": lambda: install("play", script + b"kill -9 $PPID; sleep 1"),
        }

        self.configure(["a"], delay=60, others=changes)
        self.start()
        install("loader", bytes(4096))
        for bird, change in changes.items():
            install("shell", shell)
            install("play", script)
            with self.subTest(bird), change() or contextlib.nullcontext():
                self.assertEqual(self.peck(bird), "earned")
                wait_until(lambda: self.column("leader_outcome")[-1] != "")
                has_run = os.path.exists(f"{bird}-box.ran")
                self.assertEqual(self.column("leader_outcome")[-1] != "not_started", has_run)
                self.assertEqual(self.standing(bird).split()[1], "1" if has_run else "0")
        self.assertEqual(len(list(pathlib.Path().glob("*.ran"))), 4)


unittest.main()
