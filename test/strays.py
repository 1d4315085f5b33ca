#!/usr/bin/env python3
"""Runs $PROGRAM with players whose sound is a process of its own, which must end with the song."""
import contextlib
import os
import signal
import subprocess
import time
import unittest

from harness import LabTest, is_sounding, lines_of, wait_until

# `sleep` stands for the program that makes the sound. The player's parent is its stet-exec.
PLAYER = """
exec 9> "$1.sound"
flock 9
nest() { if [ $1 = 0 ]; then sleep 15; else (nest $(($1 - 1))) & wait; fi; }
if [ "$2" = tangled ]; then
  trap '' TERM INT HUP
  setsid sleep 15 2> /dev/null &
  (sleep 15 &)
  nest 30 &
  (for _ in $(seq 300); do setsid sleep 0.05; done) &
fi
echo $$ $PPID > "$1.pids"
if [ "$2" = safe ]; then exec sleep 3; fi
sleep 3
"""


def pids(bird):
    """Returns the ids of the bird's player and its stet-exec, once the sound has begun."""
    path = f"{bird}-box.pids"
    wait_until(lambda: lines_of(path))
    return [int(pid) for pid in lines_of(path)[0].split()]


def signal_if_running(pid, sent):
    with contextlib.suppress(ProcessLookupError):
        os.kill(pid, sent)


class StraysTest(LabTest):
    player = PLAYER

    def test_sound_ends_when_its_stet_exec_is_killed_and_other_songs_carry_on(self):
        self.configure(["a", "b"], limit=4, delay=4, others=["green"])
        self.start()
        self.assertEqual([self.peck(), self.peck("green")], ["earned", "earned"])
        time.sleep(0.4)
        os.kill(pids("blue")[1], signal.SIGKILL)
        time.sleep(1)
        self.assertEqual([is_sounding("blue"), is_sounding("green")], [False, True])
        wait_until(lambda: self.totals() == ["0 1 0 0 0 0", "1 0 0 1 0 0"])

    def test_however_a_song_ends_none_of_its_processes_lasts_another_second(self):
        self.configure(["tangled"], limit=2, delay=600, allowance=100)
        endings = {
            "limit": lambda daemon, player: None,
            "player killed": lambda daemon, player: os.kill(player, signal.SIGKILL),
            "hold": lambda daemon, player: key.sendall(b"/hold blue\n/release blue\n"),
            "daemon stopped": lambda daemon, player: daemon.terminate(),
        }

        for sent in [None, signal.SIGKILL, signal.SIGSTOP]:
            for name, end in endings.items():
                with self.subTest(name, stet_exec_gets=sent):
                    daemon = self.start()
                    try:
                        key = self.connect()
                        self.assertEqual(self.peck(), "earned")
                        player, stet_exec = pids("blue")

                        # The daemon finds that both have happened at once.
                        daemon.send_signal(signal.SIGSTOP)
                        end(daemon, player)
                        if sent:
                            signal_if_running(stet_exec, sent)
                        daemon.send_signal(signal.SIGCONT)

                        wait_until(lambda: self.column("leader_outcome")[-1] != "")
                        wait_until(lambda: not is_sounding("blue"), seconds=1)
                    finally:
                        daemon.terminate()
                        daemon.wait()
                        os.remove("blue-box.pids")
                        os.remove("blue-box.sound")

    def test_sound_ends_even_if_its_ending_cannot_be_saved(self):
        self.configure(["tangled"], limit=4, delay=4)
        daemon = self.start()
        self.assertEqual(self.peck(), "earned")
        _, stet_exec = pids("blue")
        os.remove("state/journal")
        os.kill(stet_exec, signal.SIGKILL)
        self.assertEqual(daemon.wait(20), 1)
        wait_until(lambda: not is_sounding("blue"), seconds=1)

    def test_player_that_uses_exec_ends_even_if_the_daemon_is_killed_with_its_stet_exec(self):
        self.configure(["safe"], limit=4, delay=4)
        daemon = self.start()
        self.assertEqual(self.peck(), "earned")
        _, stet_exec = pids("blue")
        for sent in [signal.SIGSTOP, signal.SIGKILL]:  # Neither gets to act on the other's death.
            daemon.send_signal(sent)
            signal_if_running(stet_exec, sent)
        wait_until(lambda: not is_sounding("blue"), seconds=1)

    def test_daemons_other_children_are_left_alone_and_none_is_left_unreaped(self):
        self.configure(["tangled"], limit=4, delay=4)

        # The daemon inherits `tee` from the shell, and then adopts a helper as it detaches.
        shell = """
          (exec 9> helper-box.sound; flock 9; sleep 0.5
           exec setsid sh -c 'sleep 15 & echo $! > helper.pid') &
          exec "$@" 2> >(tee log)
        """
        daemon = self.spawn(prefix=["bash", "-c", shell, "bash"], stdout=subprocess.DEVNULL)
        wait_until(lambda: lines_of("helper.pid") and lines_of("log"))
        self.addCleanup(signal_if_running, int(lines_of("helper.pid")[0]), signal.SIGKILL)
        time.sleep(0.2)

        self.assertEqual(self.peck(), "earned")
        os.kill(pids("blue")[1], signal.SIGKILL)
        children = f"/proc/{daemon.pid}/task/{daemon.pid}/children"
        wait_until(lambda: not is_sounding("blue") and len(lines_of(children)[0].split()) == 2)
        self.assertTrue(is_sounding("helper"))
        self.assertEqual(self.output("soundcheck --socket keys.sock red"), "playing tangled\n")
        wait_until(lambda: "sound check for red: tangled" in lines_of("log"))


unittest.main()
