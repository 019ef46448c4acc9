#!/usr/bin/env python3
"""Checks the reason that's logged when a request runs out of time, at each of its stages."""
import socket
import threading
import time

from rig import Encoder, play, side_by_side, switches, wait_until, worker


def silent(scheme="http", sends=None):
    """Returns a primary that accepts connections, sends these bytes, and then says no more."""
    primary = Encoder("primary", seconds=2)
    primary.listener = socket.create_server(("127.0.0.1", 0), backlog=0)
    primary.url = f"{scheme}://127.0.0.1:{primary.listener.getsockname()[1]}/QUALITY/list.m3u8"
    primary.held = []

    def serve():
        while True:
            connection, _ = primary.listener.accept()
            primary.held.append(connection)
            connection.recv(65536)
            connection.sendall(sends)

    if sends is None:
        # This fills the listener's queue, so no other connection is answered.
        primary.held.append(socket.create_connection(primary.listener.getsockname()))
    else:
        primary.listener.listen(16)
        threading.Thread(target=serve, daemon=True).start()
    return primary


def check_card(primary):
    backup = Encoder("backup", seconds=2)
    with worker(primary, backup, ["high", "low"]):
        time.sleep(9)
        backup.stop_at = backup.now()
        wait_until("the card", lambda: len(switches()) >= 2)

    assert play("low")[-1][0] == "card"
    assert switches()[1].replace("(low: ", "(high: ") == (
        "backup -> card: backup stalled, and primary has no usable list (high: it took too long)"
    ), switches()


def connecting():
    check_card(silent())


def handshake():
    check_card(silent("https", sends=b""))


def headers():
    check_card(silent(sends=b"HTTP/1.1 200 OK\r\ncontent-le"))


def body():
    check_card(silent(sends=b"HTTP/1.1 200 OK\r\ncontent-length: 99\r\n\r\n#EXTM3U\n"))


def handshake_past_its_own_limit():
    """The runtime gives up on a handshake after 10 s, however long the patience is."""
    with open("err", "w+") as err:
        primary, backup = silent("https", sends=b""), Encoder("backup", seconds=2)
        with worker(primary, backup, ["high"], "--patience", "30s", stderr=err):
            wait_until("the backup", lambda: play("high"))
        err.seek(0)
        assert "primary's list is lost (high: it took too long)" in err.read()


side_by_side(connecting, handshake, headers, body, handshake_past_its_own_limit)
