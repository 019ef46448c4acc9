#!/usr/bin/env python3
"""Deletes, moves and relinks the built program's folder while it runs."""
import os
import pathlib
import subprocess

from rig import Encoder, command, play, side_by_side, wait_until, worker

qualities = ["high", "low"]


def start():
    primary, backup = (Encoder(name, seconds=2) for name in ["primary", "backup"])
    return worker(primary, backup, qualities, stderr=subprocess.PIPE)


def wait_for_segments(count):
    wait_until("segments", lambda: len(play("low")) >= count)


def check_exit(process):
    assert process.wait(30) == 1 and b"folder was replaced" in process.stderr.read()


def start_again_after(replace):
    with start() as first:
        wait_for_segments(2)
        replace()
        with start():
            check_exit(first)
            wait_for_segments(3)


def deleted():
    # The worker may write its news while `rm` is at work.
    start_again_after(lambda: wait_until("rm", lambda: os.system("rm -r out") == 0))


def moved():
    start_again_after(lambda: os.rename("out", "rehearsal"))
    subprocess.run([os.environ["PROGRAM"], "end", "--out", "rehearsal"], check=True)


def relinked():
    def files():
        return {path: path.read_bytes() for path in pathlib.Path("ended").rglob("*") if path.is_file()}

    with start():
        wait_for_segments(1)
    command("end")
    os.rename("out", "ended")
    before = files()

    os.mkdir("own")
    os.symlink("own", "out")
    with start() as process:
        wait_for_segments(2)
        os.symlink("ended", "new_link")
        os.replace("new_link", "out")
        check_exit(process)
    assert files() == before


side_by_side(deleted, moved, relinked)
