#!/usr/bin/env python3
"""Sends bursts to a broker with a memory limit, while other clients use that memory up. A client
that sends small messages and keeps reading mustn't lose its connection.
"""
import sys
import time

sys.dont_write_bytecode = True
from bursts import expect_in_order, pool, read, readings
from sockets import Client, broker


def join_devices(count):
    return [Client(f"device{n}", will=(f"gone/{n}", "off")) for n in range(count)]


def expect_burst(dash, devices, count):
    streams = [readings(n, count) for n in range(len(devices))]
    heard = pool.submit(read, dash, sum(map(len, streams)))
    for device, stream in zip(devices, streams):
        device.send(stream)
    expect_in_order(heard.result(), streams)
    for client in [dash, *devices]:
        client.sync()


def with_stuck_subscribers(limit, stuck_count, device_count):
    with broker(STET_MEMORY=limit):
        dash, watch = Client("dash", ["fleet/#"]), Client("watch", ["gone/#"])
        stuck = [Client(f"stuck{n}", ["fleet/#"]) for n in range(stuck_count)]
        devices = join_devices(device_count)
        expect_burst(dash, devices, 1_000_000 // device_count)
        watch.sync()
        for client in stuck:
            client.expect_end()


def check_500_devices():
    for limit, stuck_count in [("128M", 1), ("128M", 20), ("256M", 20)]:
        with_stuck_subscribers(limit, stuck_count, 500)


if __name__ == "__main__":
    for name, check in list(globals().items()):
        if name.startswith("check_"):
            began = time.monotonic()
            check()
            print(f"{name}: {time.monotonic() - began:.1f} s", flush=True)
