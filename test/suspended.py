#!/usr/bin/env python3
"""Suspends the built program in the middle of a fetch from a healthy primary."""
import signal
import threading
import time

from rig import Encoder, play, side_by_side, switches, wait_until, worker


def suspend(seconds, hangs_up=False):
    primary, backup = (Encoder(name, seconds=2, history=10) for name in ["primary", "backup"])
    send, is_fetching, is_suspended = primary.body, threading.Event(), threading.Event()

    def send_slowly(quality, file):
        if file != "list.m3u8":
            is_fetching.set()
            time.sleep(0.4)
            if hangs_up and is_suspended.is_set():
                raise ConnectionError
        return send(quality, file)

    primary.body = send_slowly
    with worker(primary, backup, ["high", "low"]) as process:
        wait_until("two segments", lambda: len(play("low")) >= 2)
        is_fetching.clear()
        assert is_fetching.wait(10)
        is_suspended.set()
        process.send_signal(signal.SIGSTOP)
        time.sleep(seconds)
        is_suspended.clear()
        process.send_signal(signal.SIGCONT)
        wait_until("eight segments", lambda: len(play("low")) >= 8)

    seen = play("low")
    assert seen == [("primary", seen[0][1] + index) for index in range(len(seen))], seen
    assert switches() == ["start -> primary: primary is live"]


def for_three_seconds():
    suspend(3)


def for_six_seconds():
    suspend(6)


def until_the_encoder_hangs_up():
    suspend(3, hangs_up=True)


side_by_side(for_three_seconds, for_six_seconds, until_the_encoder_hangs_up)
