#!/usr/bin/env python3
"""Publishes four hours in five qualities as fast as it can, and then fails over while live.

Run it in an empty folder, with the built program's path in PROGRAM.
"""
import itertools
import os
import pathlib
import sys
import time

sys.path.insert(0, str(pathlib.Path(__file__).resolve().parent.parent / "test"))
from rig import Encoder, check_short_list, command, play, wait_until, worker

qualities = ["a", "b", "c", "d", "e"]
primary, backup = (Encoder(name, seconds=2, history=7200) for name in ["primary", "backup"])

# The list is too old to start from until it grows. The worker joins at the second segment, and then
# has all the rest to catch up on.
primary.stop_at, backup.is_down = primary.first + 1, True
with worker(primary, backup, qualities):
    wait_until("the card", lambda: play("a"))
    primary.stop_at += 1
    wait_until("the first footage", lambda: play("a")[-1][0] == "primary")
    primary.stop_at, started = None, time.monotonic()
    wait_until("four hours", lambda: os.path.exists("out/public/a/7200.ts"), seconds=1800)
    print(f"{(time.monotonic() - started) / 7.2:.0f} ms for each segment")

    for words in [["status"], ["order", "auto"]]:
        started = time.monotonic()
        assert command(*words)[:2] == ["order: auto", "worker: running"]
        print(f"{(time.monotonic() - started) * 1000:.0f} ms for {words[0]}")

    wait_until("the live edge", lambda: play("a")[-1][1] >= primary.now() - 2, every=1)
    primary.is_down, backup.is_down = True, False
    wait_until("the backup", lambda: all(play(each)[-1][0] == "backup" for each in qualities))

slots = [slot for _, slot in itertools.dropwhile(lambda each: each[0] == "card", play("a"))]
assert slots == list(range(primary.first + 1, primary.first + 1 + len(slots)))

command("end")
for quality in qualities:
    check_short_list(quality, 10)
