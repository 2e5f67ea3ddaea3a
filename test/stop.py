#!/usr/bin/env python3
"""Stops the built broker with real signals, under --wills-at-stop."""
import contextlib
import signal
import time

from harness import run_checks
from harness.bursts import readings
from harness.client import Client
from harness.stops import broker_with_wills, device, expect_wills, numbered, stopping, will
from harness.threads import pool, repeating
from harness.wire import DISCONNECT, MIB, PING, publish


def check_idle_clients():
    for by in [signal.SIGTERM, signal.SIGINT]:
        with broker_with_wills() as process:
            others = [device("a"), device("b"), Client("c"), Client("other", ["cmd/#"])]
            dash = Client("dash", ["fleet/#", "fleet/+/status"])
            with stopping(process, 3, by):
                expect_wills(dash.input.read(), ["a", "b"])
                assert [other.input.read() for other in others] == [b""] * 4


def check_2000_devices():
    """The larger wills add up to more than a queue may hold at any other time."""
    for count, says in [(2000, "off"), (2500, "x" * 65_535)]:
        with broker_with_wills() as process:
            first = Client("first", ["fleet/+/status"])
            _devices = [device(name, says=says) for name in numbered(count)]
            last = Client("last", ["fleet/+/status"])
            with stopping(process):
                heard = [first.input.read(), last.input.read()]
            for each in heard:
                expect_wills(each, numbered(count), says)


def check_stuck_and_slow_subscribers():
    """The slow one is still reading, and pinging, long after the last write to it."""
    with broker_with_wills() as process:
        _stuck, slow, a = Client("stuck", ["#"]), Client("slow", ["news", "fleet/#"]), device("a")
        news = publish("news", bytes(MIB))
        a.send(publish("bulk", bytes(MIB)) * 30 + news)
        a.sync()
        dash = Client("dash", ["fleet/#"])
        with stopping(process):
            assert dash.input.read() == will("a")
            heard = b""
            while chunk := slow.input.read(MIB // 4):
                heard += chunk
                time.sleep(3 if heard == chunk else 0)
                with contextlib.suppress(OSError):
                    slow.send(PING)
            assert heard == news + will("a")


def check_floods():
    with broker_with_wills() as process:
        dash, devices = Client("dash", ["fleet/#"]), [device(name) for name in numbered(50)]
        flood = publish("news", b"on") * 20_000
        with repeating(*[lambda each=each: each.send(flood) for each in devices]):
            time.sleep(0.5)
            with stopping(process):
                expect_wills(dash.input.read(), numbered(50))


def check_last_messages_of_clients_with_no_wills():
    for count, last_packet in [(1, DISCONNECT), (1, b""), (200, b"")]:
        with broker_with_wills() as process:
            dash, senders = Client("dash", ["data"]), [Client(name) for name in numbered(count)]
            stream = b"".join(publish("data", bytes([n % 251])) for n in range(50_000 // count))
            heard = pool.submit(dash.input.read)
            for sender in senders:
                sender.send(stream + last_packet)
            with stopping(process, 3):
                assert len(heard.result()) == count * len(stream), len(heard.result()) // 9
                assert count > 1 or heard.result() == stream


def check_goodbyes_behind_a_burst():
    """Unless the senders are still paced, memory runs out, and some are reset with a goodbye unread."""
    with broker_with_wills(STET_MEMORY="128M") as process:
        streams = [readings(n, 2_000) + DISCONNECT for n in range(500)]
        dash, _idle = Client("dash", ["fleet/#"]), device("idle")
        devices = [device(name) for name in numbered(500)]
        heard = pool.submit(dash.input.read)
        for each, stream in zip(devices, streams):
            each.send(stream)
        with stopping(process):
            assert will("idle") in heard.result() and heard.result().count(b"off") == 1


if __name__ == "__main__":
    run_checks(globals())
