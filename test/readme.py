#!/usr/bin/env python3
"""Runs README.md's first example as it's shown, with $PROGRAM in place of a fresh build."""
import os
import pathlib
import re
import shutil
import subprocess
import textwrap
import unittest

from harness import PROGRAM, LabTest

PROJECT = pathlib.Path(__file__).resolve().parent.parent


def shape(output):
    """Returns each line's words, without the date and the timings, which vary."""
    output = re.sub(r"\d{4}-\d\d-\d\d", "DAY", output)
    return [re.sub(r"%.*", "%", line).split() for line in output.splitlines()]


class ReadmeTest(LabTest):
    def setUp(self):
        super().setUp()
        shutil.copytree(PROJECT / "example", "example")

    def test_first_example_prints_what_is_shown(self):
        blocks = re.findall(r"(?m)(?:^    .*\n)+", (PROJECT / "README.md").read_text())
        commands, shown = map(textwrap.dedent, blocks[:2])
        build, commands = commands.split("\n", 1)
        self.assertEqual(build, "stet build -o tmp/playbacks")
        os.mkdir("tmp")
        os.symlink(PROGRAM, "tmp/playbacks")
        output = subprocess.check_output(
            ["sh", "-c", commands], stderr=subprocess.STDOUT, text=True, timeout=30
        )

        # The peck's reply and the log are printed by different processes, in either order.
        self.assertCountEqual(shape(output), shape(shown))

    def test_config_for_a_real_lab_is_accepted(self):
        self.assertEqual(self.output("check --config example/lab.json"), "ok: 1 pair\n")


unittest.main()
