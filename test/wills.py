#!/usr/bin/env python3
"""Checks that a goodbye counts, and that a will is on time, in the races that real sockets have."""
import contextlib
import threading
import time

from harness import run_checks
from harness.client import Client
from harness.process import broker
from harness.wire import DISCONNECT, publish


def check_goodbye_before_reset():
    """Closing with unread input resets a connection, which mustn't hide the goodbye before that."""
    with broker():
        watcher, sender = Client("watcher", ["will"]), Client("sender")
        for n in range(100):
            lamp = Client(f"lamp{n}", ["news"], will=True)
            sender.send(publish("news", bytes(1000)) * (1 + 100 * n))
            lamp.input.peek(1)
            lamp.send(DISCONNECT)
            lamp.close()
        sender.sync()
        Client("vanished", will=True).close()
        watcher.expect(publish("will", b"vanished"))
        time.sleep(1.5)
        watcher.sync()


def check_goodbye_before_reconnect():
    with broker():
        watcher = Client("watcher", ["will"])
        for _ in range(50):
            lamp = Client("lamp", will=True)
            lamp.send(publish("news", bytes(20)) * 1000 + DISCONNECT)
            lamp.close()
        Client("lamp").sync()
        watcher.sync()


def check_goodbye_behind_slow_work():
    """The goodbye arrives at once, but the messages before it take longer than the broker allows."""
    with broker():
        watcher = Client("watcher", ["will"])
        idlers = [Client(f"idler{n}", [f"+/{n}-{k}" for k in range(1000)]) for n in range(300)]
        lamp = Client("lamp", will=True)
        lamp.send(publish("a/b") * 8000 + DISCONNECT)
        lamp.close()
        Client("lamp").sync()
        watcher.sync()
        idlers[0].sync()


def check_flood_loses_its_id():
    with broker():
        watcher, lamp = Client("watcher", ["will"]), Client("lamp", will=True)

        def flood():
            with contextlib.suppress(OSError):
                while True:
                    lamp.send(publish("news", bytes(20)) * 10_000)

        threading.Thread(target=flood, daemon=True).start()
        Client("lamp").sync()
        watcher.expect(publish("will", b"lamp"))


def check_keep_alive():
    with broker():
        watcher = Client("watcher", ["will"])
        start = time.monotonic()
        silent = Client("silent", will=True, keep_alive=1)
        watcher.expect(publish("will", b"silent"))
        assert time.monotonic() - start >= 1.5
        assert silent.expect_end() == 0


if __name__ == "__main__":
    run_checks(globals())
