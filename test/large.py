#!/usr/bin/env python3
"""Fails over between encoders that list a whole day, with segments of 20 MB."""
from rig import Encoder, play, wait_until, worker

primary, backup = (
    Encoder(name, seconds=2, history=43_200, packets=106_000) for name in ["primary", "backup"]
)

with worker(primary, backup, ["high", "low"], "--patience", "10s"):
    wait_until("the primary", lambda: len(play("low")) >= 2)
    primary.is_down = True
    wait_until("the backup", lambda: play("low")[-1][0] == "backup")

seen = play("low")
assert [slot for _, slot in seen] == list(range(seen[0][1], seen[0][1] + len(seen)))
