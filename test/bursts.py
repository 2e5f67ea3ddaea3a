#!/usr/bin/env python3
"""Sends the broker far more at once than a client's queue can hold, on real sockets."""
import concurrent.futures
import sys
import time

sys.dont_write_bytecode = True
from sockets import Client, broker, publish

pool = concurrent.futures.ThreadPoolExecutor(64)


def readings(device, count):
    head = publish(f"fleet/{device:04}/t", bytes(20))[:-20]
    return b"".join([b"%s%020d" % (head, n) for n in range(count)])


READING_SIZE = len(readings(0, 1))


def read(client, size):
    heard = client.input.read(size)
    assert len(heard) == size, f"it was closed after {len(heard) / size:.0%}"
    return heard


def expect_in_order(heard, streams):
    by_device = [[] for _ in streams]
    for at in range(0, len(heard), READING_SIZE):
        by_device[int(heard[at + 10 : at + 14])].append(heard[at : at + READING_SIZE])
    assert [b"".join(each) for each in by_device] == streams


def burst(dashboard_count, device_count, last_packet=b"", **settings):
    """The devices send a million readings between them, and each dashboard has to get them all."""
    streams = [readings(n, 1_000_000 // device_count) for n in range(device_count)]
    dashboards = [Client(f"dashboard{n}", ["fleet/#"]) for n in range(dashboard_count)]
    devices = [Client(f"device{n}", **settings) for n in range(device_count)]
    reads = [pool.submit(read, dashboard, 1_000_000 * READING_SIZE) for dashboard in dashboards]
    for device, stream in zip(devices, streams):
        device.send(stream + last_packet)
    heard = [each.result() for each in reads]
    expect_in_order(heard[0], streams)
    assert all(each == heard[0] for each in heard)
    for dashboard in dashboards:
        dashboard.sync()


def check_500_devices():
    with broker():
        burst(3, 500)


def check_2000_devices():
    with broker():
        burst(1, 2000)


for name, check in list(globals().items()):
    if name.startswith("check_"):
        began = time.monotonic()
        check()
        print(f"{name}: {time.monotonic() - began:.1f} s", flush=True)
