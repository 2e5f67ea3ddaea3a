#!/usr/bin/env python3
"""Subscribes while much is retained. Topics that a SUBSCRIBE rules out before its first wildcard
mustn't slow it.
"""
import resource
import sys
import time

sys.dont_write_bytecode = True
from sockets import Client, broker, cost, field, frame, publish

resource.setrlimit(resource.RLIMIT_NOFILE, [resource.getrlimit(resource.RLIMIT_NOFILE)[1]] * 2)
SUBACK = b"\x90\x03\x00\x01\x00"


def subscribe(wanted):
    return frame(0x82, b"\x00\x01" + field(wanted) + b"\x00")


def check_10000_devices_at_once():
    def subscribe_all(stem, expected):
        for n, device in enumerate(devices):
            device.send(subscribe(f"{stem}/{n}/#"))
        other.sync()
        for n, device in enumerate(devices):
            device.expect(SUBACK)
            device.expect_in_any_order(expected(n))

    def kept(n):
        return [publish(f"fleet/{n}/m{k}", b"21", retain=True) for k in range(18)]

    with broker() as process:
        other = Client("other")
        other.send(b"".join(message for n in range(10_000) for message in kept(n)))
        other.sync()
        devices = [Client(f"device{n}") for n in range(10_000)]
        assert cost(process, lambda: subscribe_all("cmd", lambda _: [])) < 2
        assert cost(process, lambda: subscribe_all("fleet", kept)) < 3
        for device in devices:
            device.sync()


if __name__ == "__main__":
    for name, check in list(globals().items()):
        if name.startswith("check_"):
            began = time.monotonic()
            check()
            print(f"{name}: {time.monotonic() - began:.1f} s", flush=True)
