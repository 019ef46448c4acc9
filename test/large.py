#!/usr/bin/env python3
"""Fails over between encoders that list a whole day, with segments of 20 MB, and orders the card."""
from rig import Encoder, command, play, wait_until, worker

primary, backup = (
    Encoder(name, seconds=2, history=43_200, packets=106_000) for name in ["primary", "backup"]
)

with worker(primary, backup, ["high", "low"], "--patience", "10s"):
    wait_until("the primary", lambda: len(play("low")) >= 2)
    primary.is_down = True
    wait_until("the backup", lambda: play("low")[-1][0] == "backup")
    seen = play("low")

    command("order", "card")
    first_uncovered = backup.now()
    command("order", "auto")
    wait_until("the card", lambda: ("card", None) in play("low"))
    wait_until("the backup again", lambda: play("low")[-1][0] == "backup")
    assert command("status")[4] == "backup: listing new footage"

whole = play("low")
assert all(slot is None or slot >= first_uncovered for _, slot in whole[whole.index(("card", None)) :])
assert [slot for _, slot in seen] == list(range(seen[0][1], seen[0][1] + len(seen)))
