#!/usr/bin/env python3
"""Sends bursts to a broker with a memory limit, past subscribers that never read."""
from harness import run_checks
from harness.bursts import expect_burst, join_devices
from harness.client import Client
from harness.process import broker


def with_stuck_subscribers(limit, stuck_count, device_count):
    with broker(STET_MEMORY=limit):
        dash, watch = Client("dash", ["fleet/#"]), Client("watch", ["gone/#"])
        stuck = [Client(f"stuck{n}", ["fleet/#"]) for n in range(stuck_count)]
        devices = join_devices(device_count)
        assert len(devices) == device_count
        expect_burst(dash, devices, 2_000)
        watch.sync()
        for client in stuck:
            client.expect_end()


def check_500_devices():
    for limit, stuck_count in [("128M", 1), ("128M", 20), ("256M", 20)]:
        with_stuck_subscribers(limit, stuck_count, 500)


def check_as_many_devices_as_there_are_slots():
    with_stuck_subscribers("64M", 1, 500)


if __name__ == "__main__":
    run_checks(globals())
