#!/usr/bin/env python3
"""Takes the built broker to its largest packet, queue and retained store, and to many clients."""
import contextlib
import os
import threading

from harness import run_checks
from harness.client import Client
from harness.process import broker
from harness.wire import MIB, PING, PONG, publish


def check_largest_packet():
    with broker():
        topic = "/".join(["x" * 326] * 200).ljust(65_535, "x")
        largest = publish(topic, os.urandom(16 * MIB - 2 - len(topic)))
        readers = [Client(f"reader{n}", [topic]) for n in range(10)]
        sender = Client("sender")
        sender.send(largest)
        for reader in readers:
            reader.expect(largest)
        sender.send(b"\x30\x81\x80\x80\x08")
        assert sender.expect_end() == 0


def check_stuck_reader():
    with broker():
        stuck, reader = Client("stuck", ["news"], will=True), Client("reader", ["news"])
        watcher, sender = Client("watcher", ["will"]), Client("sender")
        news = publish("news", bytes(MIB))
        for _ in range(160):
            sender.send(news)
            reader.expect(news)
        watcher.expect(publish("will", b"stuck"))
        assert stuck.expect_end() < 160 * MIB


def check_full_retained_store():
    with broker():
        sender, kept = Client("sender"), 0
        messages = [publish(f"t/{n:06}", bytes(100), retain=True) for n in range(300_000)]
        with contextlib.suppress(OSError):
            sender.send(b"".join(messages))
        assert sender.expect_end() == 0
        reader = Client("reader", ["#"] + [f"+/{n}/+" for n in range(999)])
        reader.send(PING)
        while reader.input.peek(1)[0] != PONG[0]:
            reader.expect(messages[kept])
            kept += 1
        assert 150_000 < kept < len(messages), kept


def check_many_clients():
    with broker():
        devices = [Client(f"device{n}", ["all", f"device/{n}/#"]) for n in range(500)]
        dashboard = Client("dashboard", ["status/#", "status/+"])
        stream = b"".join(publish("status/1", b"%d" % n) for n in range(200_000))
        sending = threading.Thread(target=devices[0].send, args=[stream + publish("all")])
        sending.start()
        dashboard.expect(stream)
        sending.join()
        for device in devices:
            device.expect(publish("all"))
            device.sync()


if __name__ == "__main__":
    run_checks(globals())
