#!/usr/bin/env python3
"""Sends the broker far more at once than a client's queue can hold, on real sockets."""
import contextlib
import time

from harness import run_checks
from harness.bursts import READING_SIZE, expect_in_order, readings
from harness.client import Client
from harness.process import broker
from harness.threads import pool, repeating
from harness.wire import DISCONNECT, GRANTED, MIB, publish, suback, subscribe


def burst(dashboard_count, device_count, last_packet=b"", **settings):
    """The devices send a million readings between them, and each dashboard has to get them all."""
    streams = [readings(n, 1_000_000 // device_count) for n in range(device_count)]
    dashboards = [Client(f"dashboard{n}", ["fleet/#"]) for n in range(dashboard_count)]
    devices = [Client(f"device{n}", **settings) for n in range(device_count)]
    reads = [pool.submit(dashboard.read, 1_000_000 * READING_SIZE) for dashboard in dashboards]
    for device, stream in zip(devices, streams):
        device.send(stream + last_packet)
    heard = [each.result() for each in reads]
    expect_in_order(heard[0], streams)
    assert all(each == heard[0] for each in heard)
    for dashboard in dashboards:
        dashboard.sync()


def check_500_devices():
    with broker():
        burst(3, 500)


def check_2000_devices():
    with broker():
        burst(1, 2000)


def busy_time(process):
    """The seconds for which the broker has been running, or ready to run on a busy machine."""
    with open(f"/proc/{process.pid}/schedstat") as stat:
        return sum(map(int, stat.read().split()[:2])) / 1e9


def check_goodbyes_and_pings():
    def ping():
        start = time.monotonic()
        pinger.sync()
        waits.append(time.monotonic() - start)
        time.sleep(0.1)

    with broker():
        watcher, pinger, waits = Client("watcher", ["will"]), Client("pinger"), []
        with repeating(ping):
            burst(3, 500, DISCONNECT, will=True, keep_alive=1)
        watcher.sync()
        assert max(waits) < 1.5, max(waits)


def with_twenty_laggards(sip):
    """They join during a burst from one device, and read `sip` bytes every 50 ms."""

    def read_slowly():
        for laggard in laggards if sip else []:
            with contextlib.suppress(OSError):
                laggard.socket.recv(sip)
        time.sleep(0.05)

    with broker() as process:
        watcher, dashboard = Client("watcher", ["will"]), Client("dashboard", ["fleet/#"])
        device, laggards = Client("device"), []
        stream, step = readings(0, 1_000_000), 10_000 * READING_SIZE
        with repeating(read_slowly):
            start, busy_before = time.monotonic(), busy_time(process)
            heard = pool.submit(dashboard.read, len(stream))
            for n in range(20):
                device.send(stream[n * step : (n + 1) * step])
                laggards.append(Client(f"laggard{n:02}", ["fleet/#"], will=True))
            device.send(stream[20 * step :])
            assert heard.result() == stream
            idle = time.monotonic() - start - (busy_time(process) - busy_before)

            # That includes waiting for this script. src/pace.tests has the exact limit.
            assert idle < 3, f"the broker waited for {idle:.1f} s"

            wills = [publish("will", b"laggard%02d" % n) for n in range(20)]
            assert sorted(watcher.read(len(will)) for will in wills) == wills
        watcher.sync()


def check_laggards_that_never_read():
    with_twenty_laggards(sip=0)


def check_laggards_that_read_slowly():
    with_twenty_laggards(sip=5_000)


def check_busy_broker_with_no_patience_left():
    """The dashboard's writer gets its turn late, which mustn't be taken for reading slowly."""
    with broker():
        _stuck, sender = Client("stuck", ["news"]), Client("sender")
        sender.send(publish("news", bytes(MIB)) * 60)
        sender.sync()
        noise = publish("noise") * 1_000
        flooders = [Client(f"flooder{n}") for n in range(30)]
        with repeating(*[lambda each=each: (each.send(noise), each.sync()) for each in flooders]):
            burst(1, 500)


def check_largest_messages():
    with broker():
        dashboard, largest = Client("dashboard", ["t"]), publish("t", bytes(16 * MIB - 3))
        for device in [Client(f"device{n}") for n in range(20)]:
            pool.submit(device.send, largest)
        for _ in range(20):
            dashboard.expect(largest)


def subscribe_three_times(wanted, topics):
    with broker():
        kept = b"".join(publish(topic, b"21.5", retain=True) for topic in sorted(topics))
        client = Client("dashboard")
        client.send(kept)
        ids = [1, 2, 3]
        client.send(b"".join(subscribe([wanted], each) for each in ids))
        answers = b"".join(suback([GRANTED], each) + kept for each in ids)
        assert client.read(len(answers)) == answers
        client.sync()


def check_three_subscribes():
    subscribe_three_times("site/#", [f"site/{n // 100}/dev/{n % 100}" for n in range(150_000)])


def check_three_subscribes_on_a_full_store():
    """The smallest messages weigh the most in a queue."""
    subscribe_three_times("#", [f"{n:x}" for n in range(350_000)])


if __name__ == "__main__":
    run_checks(globals())
