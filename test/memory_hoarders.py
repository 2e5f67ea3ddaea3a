#!/usr/bin/env python3
"""Has some clients use up a broker's memory, and others send bursts in what's left. One that sends
small messages and keeps reading mustn't lose its connection.
"""
import contextlib
import itertools

from harness import run_checks
from harness.bursts import READING_SIZE, expect_burst, join_devices, readings
from harness.client import Client
from harness.hoards import SHAPES, hoard
from harness.process import broker
from harness.threads import pool
from harness.wire import publish


def retained(stream):
    packets = bytearray(stream)
    packets[::READING_SIZE] = b"\x31" * (len(stream) // READING_SIZE)
    return packets


def fill_with_sessions():
    for n in itertools.count():
        if not hoard(f"k{n}", SHAPES["long"][0]):
            return []


def fill_with_backlogs(count):
    """Between them they have about as much unread as they can without being closed."""
    stuck, sender = [Client(f"stuck{n}", [f"bulk/{n}"]) for n in range(count)], Client("sender")
    for n in range(count):
        sender.send(publish(f"bulk/{n}", bytes(10_000)) * (3_400 // count))
    sender.sync()
    return stuck


WAYS_TO_FILL = {
    "kept sessions": fill_with_sessions,
    "one backlog": lambda: fill_with_backlogs(1),
    "many backlogs": lambda: fill_with_backlogs(20),
}


def check_memory_that_is_filled_before_or_after_the_devices_come():
    """The readings are retained, since those are the first messages to be refused."""
    for (way, fill), is_filled_first in itertools.product(WAYS_TO_FILL.items(), [True, False]):
        print(way, "first" if is_filled_first else "last", flush=True)
        with broker(STET_MEMORY="64M"):
            dash, watch = Client("dash", ["fleet/#"]), Client("watch", ["gone/#"])
            _still_open = fill() if is_filled_first else []
            devices = join_devices(250)
            _still_open += [] if is_filled_first else fill()
            assert len(devices) >= (100 if way == "kept sessions" and is_filled_first else 250)
            if not is_filled_first:
                Client("newcomer").sync()
            expect_burst(dash, devices, 2_000, retained)
            watch.sync()


def check_full_retained_store_keeps_no_device_out():
    with broker(STET_MEMORY="64M"):
        dash, devices, hoarder = Client("dash", ["fleet/#"]), join_devices(250), Client("hoarder")
        with contextlib.suppress(OSError):
            hoarder.send(b"".join(publish(f"kept/{n}", bytes(10_000), True) for n in range(6_000)))
        hoarder.expect_end()
        Client("newcomer").sync()
        expect_burst(dash, devices, 200)


def check_memory_that_is_short_now_and_then():
    """Retained messages fill most of the memory, and the dashboard's queue takes it past the mark."""
    with broker(STET_MEMORY="64M"):
        dashboard, keeper = Client("dashboard", ["fleet/#"]), Client("keeper")
        devices, stream = [Client(f"device{n}") for n in range(50)], readings(0, 4_000)
        keeper.send(b"".join(publish(f"kept/{n}", bytes(100_000), True) for n in range(380)))
        keeper.sync()
        for device in devices:
            pool.submit(device.send, stream)
        for _ in devices:
            dashboard.read(len(stream))
        dashboard.sync()


if __name__ == "__main__":
    run_checks(globals())
