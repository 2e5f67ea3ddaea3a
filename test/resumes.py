#!/usr/bin/env python3
"""Fills a broker's memory with kept sessions, and brings their clients back. Each has to be resumed
whole or get code 3, and the other clients have to carry on.
"""
import itertools
import sys
import time

sys.dont_write_bytecode = True
from sockets import Client, Refused, broker, field, frame, publish


def is_granted(client, filters):
    client.send(frame(0x82, b"\x00\x01" + b"".join(field(each) + b"\x00" for each in filters)))
    granted = frame(0x90, b"\x00\x01" + bytes(len(filters)))
    return client.input.read(len(granted)) == granted


def hoard(name, make_filter):
    """Leaves a kept session with all the filters that it's granted, and returns their number."""
    try:
        client = Client(name, kept=True)
    except Refused:
        return 0
    count = next(n for n in itertools.count() if not is_granted(client, [make_filter(name, n)]))
    client.leave()
    return count


def come_back(name):
    try:
        return Client(name, resumes=True)
    except Refused as refusal:
        assert refusal.code == 3
        return None


class Bystanders:
    def __init__(self):
        self.watch = Client("watch", ["gone/#"])
        self.devices = [Client(f"device{n}", will=(f"gone/{n}", "off")) for n in range(20)]

    def expect_service(self):
        for device in self.devices:
            device.sync()
        Client("newcomer").leave()
        self.watch.sync()

    def expect_will(self):
        self.devices[0].close()
        self.watch.expect(publish("gone/0", b"off"))


def long_filter(name, n):
    return f"{name}-{n}".ljust(65_000, "x")


def check_first_of_many_long_sessions():
    for limit in ["128M", "256M", "512M", "1G"]:
        with broker(STET_MEMORY=limit):
            others = Bystanders()
            assert next(n for n in itertools.count() if hoard(f"k{n}", long_filter) < 3) > 1
            k0 = come_back("k0")
            others.expect_service()
            if k0:
                others.devices[0].publish([long_filter("k0", 0)])
                k0.expect(publish(long_filter("k0", 0), b"1"))
                k0.leave()
            others.expect_service()
            others.expect_will()


if __name__ == "__main__":
    for name, check in list(globals().items()):
        if name.startswith("check_"):
            began = time.monotonic()
            check()
            print(f"{name}: {time.monotonic() - began:.1f} s", flush=True)
