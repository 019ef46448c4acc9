#!/usr/bin/env python3
"""Publishes four hours in five qualities as fast as it can, and then fails over while live.

Run it in an empty folder, with the built program's path in PROGRAM.
"""
import os
import pathlib
import sys
import time

sys.path.insert(0, str(pathlib.Path(__file__).resolve().parent.parent / "test"))
from rig import Encoder, play, wait_until, worker

qualities = ["a", "b", "c", "d", "e"]
primary, backup = (Encoder(name, seconds=2, history=7200) for name in ["primary", "backup"])

# The worker joins at the first segment, and then has all the rest to catch up on.
primary.stop_at, backup.is_down = primary.first + 1, True
with worker(primary, backup, qualities):
    wait_until("the first segment", lambda: play("a"))
    primary.stop_at, started = None, time.monotonic()
    wait_until("four hours", lambda: os.path.exists("out/public/a/7200.ts"), seconds=1800)
    print(f"{(time.monotonic() - started) / 7.2:.0f} ms for each segment")

    wait_until("the live edge", lambda: play("a")[-1][1] >= primary.now() - 2, every=1)
    primary.is_down, backup.is_down = True, False
    wait_until("the backup", lambda: all(play(each)[-1][0] == "backup" for each in qualities))

seen = play("a")
assert [slot for _, slot in seen] == list(range(primary.first, primary.first + len(seen)))
