#!/usr/bin/env python3
"""Checks the limit on a list's size, and that files don't share it."""
import pathlib
import socket
import threading

from rig import Encoder, play, side_by_side, switches, wait_until, worker

limit = 33_554_432
too_large = "backup's list is lost (high: it's too large)"


def fail_over_to_list_of(size):
    """Returns what viewers get after the primary dies, and what was logged."""
    primary, backup = Encoder("primary", seconds=2), Encoder("backup", seconds=2)
    send = backup.body

    def padded(quality, file):
        body = send(quality, file)
        return body.ljust(size, b"#") if (quality, file) == ("high", "list.m3u8") else body

    backup.body = padded
    with open("err", "w") as err:
        with worker(primary, backup, ["high", "low"], "--patience", "10s", stderr=err):
            wait_until("the primary", lambda: play("low"))
            primary.is_down = True
            wait_until("a switch", lambda: len(switches()) >= 2)

    return play("low")[-1][0], pathlib.Path("err").read_text()


def at_the_limit():
    source, log = fail_over_to_list_of(limit)
    assert source == "backup" and "backup's list is lost" not in log, log


def one_byte_over():
    source, log = fail_over_to_list_of(limit + 1)
    assert source == "card" and too_large in log, log


def endless():
    """With no stated length, the worker has to hang up when it reaches the limit."""
    primary, backup = Encoder("primary", seconds=2), Encoder("backup", seconds=2)
    listener = socket.create_server(("127.0.0.1", 0))
    backup.url = f"http://127.0.0.1:{listener.getsockname()[1]}/QUALITY/list.m3u8"
    megabytes = []

    def serve():
        connection, _ = listener.accept()
        connection.sendall(b"HTTP/1.1 200 OK\r\n\r\n#EXTM3U\n")
        for count in range(1000):
            try:
                connection.sendall(b"#" * 2**20)
            except ConnectionError:
                break
        megabytes.append(count)

    threading.Thread(target=serve, daemon=True).start()
    with open("err", "w") as err, worker(primary, backup, ["high"], "--patience", "10s", stderr=err):
        wait_until("the primary", lambda: megabytes and play("high"))

    # The sockets' buffers hold some more.
    assert megabytes[0] < 96 and too_large in pathlib.Path("err").read_text(), megabytes


def larger_file():
    primary, backup = (Encoder(name, seconds=2, packets=200_000) for name in ["primary", "backup"])
    with worker(primary, backup, ["high"], "--patience", "10s"):
        wait_until("a segment", lambda: play("high"))
    assert play("high")[0][0] == "primary"
    assert pathlib.Path("out/public/high/0.ts").stat().st_size > limit


side_by_side(at_the_limit, one_byte_over, endless, larger_file)
