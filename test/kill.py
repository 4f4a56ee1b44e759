#!/usr/bin/env python3
"""Kills the built program in the middle of its commits, again and again, on one store."""
import os
import re
import signal
import subprocess

PROGRAM = os.environ["PROGRAM"]


def doubt(*arguments):
    return subprocess.run([PROGRAM, *arguments], check=True, stdout=subprocess.PIPE, text=True).stdout


def timestamps(before, text):
    return [(int(wall), int(count)) for wall, count in re.findall(before + r" (\d+)\.(\d+)", text)]


doubt("init", "db", "a", "b", "c", "--max-skew", "10")
with open("script", "w") as script:
    script.write("drift a -10\n" + "begin t at a\nput t b/x v\nput t c/x v\ncommit t\ntick 1\n" * 5000)

issued, acknowledged = [], []
for attempt in range(20):
    with subprocess.Popen([PROGRAM, "run", "db", "script"], stdout=subprocess.PIPE, text=True) as run:
        transcript = "".join(run.stdout.readline() for _ in range(20 + 37 * attempt))
        run.kill()
        transcript += run.stdout.read()
    assert run.returncode == -signal.SIGKILL, "it ended before the kill"

    issued += timestamps("t (?:begins|commits) at", transcript)
    assert issued == sorted(set(issued)), "a timestamp went backward"

    acknowledged += timestamps("t commits at", transcript)
    shown = doubt("show", "db")
    on_b, on_c = (timestamps(node + r'/x = "v" \(version', shown) for node in "bc")
    assert on_b == on_c, "a commit is on only one of its nodes"
    assert acknowledged and set(acknowledged) <= set(on_b), "an acknowledged commit was lost"
