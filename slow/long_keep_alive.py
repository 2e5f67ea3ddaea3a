#!/usr/bin/env python3
"""Checks that a long keep-alive runs out on time for a client that's still being sent messages.

Only a real socket shows this, and it takes over a minute, so the gate doesn't run it:

    stet build && PROGRAM=tmp/main PORT=18830 slow/long_keep_alive.py
"""
import pathlib
import select
import sys
import time

sys.path.insert(0, str(pathlib.Path(__file__).resolve().parent.parent / "test"))
from harness.client import Client
from harness.process import broker
from harness.wire import publish

KEEP_ALIVE = 41
DUE = 1.5 * KEEP_ALIVE

with broker():
    watcher, sender = Client("watcher", ["will"]), Client("sender")
    start = time.monotonic()
    silent = Client("silent", ["news"], will=True, keep_alive=KEEP_ALIVE)
    while not select.select([watcher.socket], [], [], 0.2)[0]:
        assert time.monotonic() - start < DUE + 3, "the will is late"
        sender.send(publish("news", bytes(100)))
    assert time.monotonic() - start >= DUE, "the will is early"
    watcher.expect(publish("will", b"silent"))
    silent.expect_end()
