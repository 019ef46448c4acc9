#!/usr/bin/env python3
"""Checks that a standby whose lists take minutes to line up doesn't hold up a healthy primary."""
from rig import Encoder, play, wait_until, worker

primary, backup = Encoder("primary", seconds=1), Encoder("backup", seconds=1)

# The backup's clock has stopped, and its qualities are cut differently.
lists = {
    quality: b"#EXTM3U\n"
    + b"#EXT-X-PROGRAM-DATE-TIME:2026-01-01T00:00:00Z\n#EXTINF:%s,\n0.ts\n" % length * 200_000
    for quality, length in [("high", b"1"), ("low", b"0.9")]
}
backup.body = lambda quality, _: lists[quality]

with worker(primary, backup, list(lists), "--patience", "3s"):
    wait_until("five segments", lambda: len(play("low")) >= 5, seconds=30)

assert {source for source, _ in play("low")} == {"primary"}
