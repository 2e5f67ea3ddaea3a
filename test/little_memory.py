#!/usr/bin/env python3
"""Sends bursts to a broker with a memory limit, past subscribers that never read."""
import contextlib

from bursts import expect_in_order, pool, read, readings
from harness import run_checks
from harness.client import Client, Refused
from harness.process import broker


def join_devices(count):
    """Returns those that are accepted before the first is refused."""
    devices = []
    with contextlib.suppress(Refused):
        for n in range(count):
            devices.append(Client(f"device{n}", will=(f"gone/{n}", "off")))
    return devices


def expect_burst(dash, devices, count, sent_as=bytes):
    streams = [readings(n, count) for n in range(len(devices))]
    heard = pool.submit(read, dash, sum(map(len, streams)))
    for device, stream in zip(devices, streams):
        device.send(sent_as(stream))
    expect_in_order(heard.result(), streams)
    for client in [dash, *devices]:
        client.sync()


def with_stuck_subscribers(limit, stuck_count, device_count):
    with broker(STET_MEMORY=limit):
        dash, watch = Client("dash", ["fleet/#"]), Client("watch", ["gone/#"])
        stuck = [Client(f"stuck{n}", ["fleet/#"]) for n in range(stuck_count)]
        devices = join_devices(device_count)
        assert len(devices) == device_count
        expect_burst(dash, devices, 2_000)
        watch.sync()
        for client in stuck:
            client.expect_end()


def check_500_devices():
    for limit, stuck_count in [("128M", 1), ("128M", 20), ("256M", 20)]:
        with_stuck_subscribers(limit, stuck_count, 500)


def check_as_many_devices_as_there_are_slots():
    with_stuck_subscribers("64M", 1, 500)


if __name__ == "__main__":
    run_checks(globals())
