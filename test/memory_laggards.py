#!/usr/bin/env python3
"""Has subscribers fall behind under a memory limit. The worst of them have to be closed, and the
other clients have to carry on.
"""
import contextlib
import threading
import time

from harness import run_checks
from harness.bursts import expect_burst, join_devices
from harness.client import Client
from harness.process import broker
from harness.threads import pool
from harness.wire import MIB, publish


def with_stuck_subscribers(limit, stuck_count, device_count):
    with broker(STET_MEMORY=limit):
        dash, watch = Client("dash", ["fleet/#"]), Client("watch", ["gone/#"])
        stuck = [Client(f"stuck{n}", ["fleet/#"]) for n in range(stuck_count)]
        devices = join_devices(device_count)
        assert len(devices) == device_count
        expect_burst(dash, devices, 2_000)
        watch.sync()
        for client in stuck:
            client.expect_end()


def check_500_devices():
    for limit, stuck_count in [("128M", 1), ("128M", 20), ("256M", 20)]:
        with_stuck_subscribers(limit, stuck_count, 500)


def check_as_many_devices_as_there_are_slots():
    with_stuck_subscribers("64M", 1, 500)


def check_backlogs_fill_memory():
    with broker(STET_MEMORY="100M"):
        stuck = [Client(f"stuck{n}", [f"news/{n}"]) for n in range(4)]
        reader, sender = Client("reader", ["news/+"]), Client("sender")
        for n in range(300):
            news = publish(f"news/{n % 4}", bytes(MIB))
            sender.send(news)
            reader.expect(news)
        for client in stuck:
            assert client.expect_end() < 75 * MIB


def check_backlogs_that_grow_together():
    with broker(STET_MEMORY="100M"):
        stuck, sender = [Client(f"stuck{n}", ["news"]) for n in range(420)], Client("sender")
        sender.send(publish("news", bytes(MIB)) * 5)  # This fills their sockets.
        sender.sync()
        time.sleep(0.5)
        sender.publish(["news"] * 20_000)
        for client in stuck:
            client.close()


def check_slow_reader_does_not_set_the_pace():
    """It frees a little memory now and then, which mustn't earn it more time to catch up."""
    with broker(STET_MEMORY="64M"):
        slow, watcher = Client("slow", ["news"], will=True), Client("watcher", ["will"])
        sender = Client("sender")

        def read_slowly():
            with contextlib.suppress(OSError):
                while slow.socket.recv(50_000):
                    time.sleep(0.05)

        threading.Thread(target=read_slowly, daemon=True).start()
        sender.send(publish("news", bytes(100)) * 400_000)
        watcher.expect(publish("will", b"slow"))


def check_late_reader_with_little_memory():
    with broker(STET_MEMORY="128M"):
        dashboard, device = Client("dashboard", ["t"]), Client("device")
        stream = publish("t", bytes(60_000)) * 3_000
        pool.submit(device.send, stream)
        time.sleep(0.5)
        assert dashboard.read(len(stream)) == stream
        dashboard.sync()


def check_slow_reader_outlasts_others_backlogs():
    """It's behind all the time that they fill the memory, whether one is further behind or none."""

    def read_slowly():
        while not filled.done():
            heard.extend(reader.read(20_000))
            time.sleep(0.05)

    def fill():
        stuck = [Client(f"stuck{n}", [f"bulk/{n}"]) for n in range(stuck_count)]
        time.sleep(0.1)
        for size in [MIB // 2, 60 * MIB // stuck_count]:
            for n in range(stuck_count):
                sender.send(publish(f"bulk/{n}", bytes(10_000)) * (size // 10_000))
            sender.sync()
            time.sleep(2.5 if size < MIB else 0)
        return stuck

    for stuck_count in [1, 20]:
        with broker(STET_MEMORY="64M"):
            reader, sender, heard = Client("reader", ["news"]), Client("sender"), bytearray()
            news = publish("news", bytes(10_000)) * 700
            sender.send(news)
            filled = pool.submit(fill)
            read_slowly()
            _stuck = filled.result()
            assert heard + reader.read(len(news) - len(heard)) == news
            reader.sync()


if __name__ == "__main__":
    run_checks(globals())
