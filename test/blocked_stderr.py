#!/usr/bin/env python3
"""Checks that the broadcast goes on, whatever happens to standard error."""
import contextlib
import os
import pathlib
import pty
import socket
import termios
import time

from rig import Encoder, play, side_by_side, switches, wait_until, worker

qualities = ["high", "low"]


def fill(stream):
    os.set_blocking(stream, False)
    with contextlib.suppress(BlockingIOError):
        while True:
            os.write(stream, b"\n" * 4096)
    os.set_blocking(stream, True)
    return stream


def fail_over(stderr, at_five_seconds=lambda: None):
    primary, backup = Encoder("primary", seconds=2), Encoder("backup", seconds=2)
    with worker(primary, backup, qualities, stderr=stderr):
        time.sleep(5)
        at_five_seconds()
        time.sleep(4)
        primary.is_down = True
        wait_until("the backup", lambda: play("low")[-1:] == [("backup", backup.now() - 1)], 20)

    seen = play("low")
    assert [slot for _, slot in seen] == list(range(seen[0][1], seen[0][1] + len(seen)))
    assert [line.split(":")[0] for line in switches()] == ["start -> primary", "primary -> backup"]


def full_pipe():
    fail_over(fill(os.pipe()[1]))


def full_socket():
    _reader, writer = socket.socketpair()
    fail_over(fill(writer.fileno()))


def closed_pipe():
    reader, writer = os.pipe()
    fail_over(writer, lambda: os.close(reader))


def stopped_terminal():
    _, terminal = pty.openpty()
    fail_over(terminal, lambda: termios.tcflow(terminal, termios.TCOOFF))


def failed_handshakes():
    """The runtime writes a warning of its own about these."""
    primary, backup = Encoder("primary", seconds=2), Encoder("backup", seconds=2)
    backup.url = backup.url.replace("http:", "https:")
    with worker(primary, backup, qualities, stderr=fill(os.pipe()[1])):
        wait_until("four segments", lambda: len(play("low")) >= 4, 20)
    assert switches() == ["start -> primary: primary is live"]


def refusal_behind_a_full_pipe():
    """The lines that waited come out once it's read, and then the reason for the exit."""
    primary, backup = Encoder("primary", seconds=2), Encoder("backup", seconds=2)
    backup.url = backup.url.replace("http:", "https:")
    reader, writer = os.pipe()
    with worker(primary, backup, qualities, stderr=fill(writer)) as process:
        os.close(writer)
        wait_until("a segment", lambda: os.path.exists("out/public/low/1.ts"), 20)
        os.rename("out/public", "gone")
        time.sleep(4)
        lines = os.fdopen(reader).read().strip().splitlines()
        assert process.wait() == 1

    assert len(lines) == 3, lines
    assert "backup's list is lost" in lines[0] and lines[2].startswith("failover: ")
    assert lines[1] + "\n" == pathlib.Path("out/switches.log").read_text()


side_by_side(
    full_pipe,
    full_socket,
    closed_pipe,
    stopped_terminal,
    failed_handshakes,
    refusal_behind_a_full_pipe,
)
