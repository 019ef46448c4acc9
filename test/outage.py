#!/usr/bin/env python3
"""Takes the built program through a stall, a double outage, a kill and an encoder's restart."""
import itertools
import os
import subprocess

from rig import Encoder, check_short_list, play, wait_until, worker

qualities = ["high", "low"]
primary, backup = Encoder("primary", seconds=1), Encoder("backup", seconds=1)


def wait_for(source):
    wait_until(source, lambda: [name for name, _ in play("low")[-2:]] == [source, source])


with worker(primary, backup, qualities, "--patience", "3s"):
    wait_for("primary")
    primary.stop_at = primary.now()
    wait_for("backup")
    backup.is_down = True
    wait_for("card")

before_kill = play("low")
primary.first, primary.stop_at = primary.now() - 30, None  # Every file name gets other footage.
with worker(primary, backup, qualities, "--patience", "3s", "--window", "3s"):
    wait_for("primary")

subprocess.run([os.environ["PROGRAM"], "end", "--out", "out"], check=True)

seen = play("low")
assert seen == play("high") and seen[: len(before_kill)] == before_kill
assert [name for name, _ in itertools.groupby(name for name, _ in seen)] == [
    "primary", "backup", "card", "primary",
]
for (_, slot), (_, following) in zip(seen, seen[1:]):
    assert slot is None or following is None or following == slot + 1

# Both of the backup's lists fail together, and the log names whichever answered first.
with open("out/switches.log") as log:
    lines = log.read().replace("(low: ", "(high: ").splitlines()
assert [line.split(": ", 1)[1] for line in lines] == [
    "start -> primary: primary is live",
    "primary -> backup: primary stalled",
    "backup -> card: backup has no usable list (high: HTTP status 503), and primary stalled",
    "card -> primary: primary has new footage",
]
with open("out/public/high/index.m3u8") as playlist:
    assert playlist.read().endswith("#EXT-X-ENDLIST\n")
for quality in qualities:
    check_short_list(quality, 3)
