#!/usr/bin/env python3
"""Gives orders to the built program, and asks for its status, as it's suspended and killed."""
import concurrent.futures
import os
import signal
import threading
import time

from rig import Encoder, command, play, side_by_side, switches, wait_until, worker

qualities = ["high", "low"]


def encoders():
    return (Encoder(name, seconds=2, history=10) for name in ["primary", "backup"])


def while_suspended():
    primary, backup = encoders()
    send = backup.body
    backup.body = lambda quality, file: b"" if quality == "high" else send(quality, file)
    with worker(primary, backup, qualities) as process:
        wait_until("two segments", lambda: len(play("low")) >= 2)
        assert command("status")[3:] == [
            "primary: listing new footage",
            "backup: has no usable list (high: HTTP status 503)",
        ]

        assert command("order", "card") == ["order: card", "worker: running"]
        wait_until("the card", lambda: play("low")[-1][0] == "card")
        process.send_signal(signal.SIGSTOP)
        time.sleep(8)
        lines = command("status")
        assert lines[1] == "worker: running" and lines[3:] == ["primary: unknown", "backup: unknown"]

        first_uncovered = primary.now()
        assert command("order", "auto") == ["order: auto", "worker: running"]
        process.send_signal(signal.SIGCONT)
        wait_until("footage", lambda: play("low")[-1][0] == "primary")

    seen = play("low")
    after_card = seen[seen.index(("card", None)) :]
    assert all(slot >= first_uncovered for _, slot in after_card if slot is not None), seen
    assert switches()[1:] == [
        "primary -> card: the operator chose the card",
        "card -> primary: primary has new footage",
    ]

    command("end")
    assert command("status")[1:3] == ["worker: stopped", "on air: ended"]


def through_fifty_starts():
    primary, backup = encoders()
    os.mkdir("out")
    is_over = threading.Event()

    def repeat(*words):
        while not is_over.is_set():
            assert command(*words)[0] == "order: auto"

    with concurrent.futures.ThreadPoolExecutor() as pool:
        loops = [pool.submit(repeat, *words) for words in [["status"], ["order", "auto"]] * 2]
        try:
            for start in range(50):
                with worker(primary, backup, qualities) as process:
                    # Some are killed while they start, and the rest once they've got going.
                    if start % 5 == 0:
                        time.sleep(start / 2000)
                    else:
                        wait_until("the worker", lambda: process.poll() or is_running(), every=0.01)
                        time.sleep(0.1)
                    assert process.poll() is None, "a start was refused"
                assert not is_running()
        finally:
            is_over.set()

    for loop in loops:
        loop.result()

    before = play("low")
    with worker(primary, backup, qualities):
        wait_until("another segment", lambda: len(play("low")) > len(before))
    assert play("low")[: len(before)] == before


def is_running():
    return command("status")[1] == "worker: running"


side_by_side(while_suspended, through_fifty_starts)
