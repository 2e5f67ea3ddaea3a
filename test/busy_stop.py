#!/usr/bin/env python3
"""Stops the built broker, under --wills-at-stop, while it has more work than there's time for."""
import time

from harness import run_checks
from harness.client import Client
from harness.stops import broker_with_wills, device, expect_wills, numbered, stopping
from harness.wire import DISCONNECT, MIB, publish


def check_more_work_than_there_is_time_for():
    """Each will is tried on 300,000 filters. Those that there's time for still have to arrive."""
    with broker_with_wills() as process:
        _idlers = [Client(f"idler{n}", [f"+/{n}-{k}/+" for k in range(1000)]) for n in range(300)]
        dash, _devices = Client("dash", ["fleet/#"]), [device(name) for name in numbered(2500)]
        with stopping(process):
            assert b"off" in dash.input.read()


STEM = "a/" * 40
SLOW_NEWS = publish(f"news/today/{STEM}b")


def idlers_that_slow_the_news():
    """SLOW_NEWS is tried on their 100,000 long filters, so one from each device is too many."""
    filters = ([f"news/+/{STEM}{n}-{k}" for k in range(1000)] for n in range(100))
    return [Client(f"idler{n}", each) for n, each in enumerate(filters)]


def check_slow_packets_waiting_at_the_signal():
    with broker_with_wills() as process:
        _idlers = idlers_that_slow_the_news()
        dash, devices = Client("dash", ["fleet/#"]), [device(name) for name in numbered(2000)]
        for n, each in enumerate(devices[1:], 1):
            each.send(SLOW_NEWS * (1 + n % 3) + DISCONNECT * (n % 2))
        time.sleep(0.5)
        with stopping(process):
            expect_wills(dash.input.read(), numbered(2000)[::2])


def check_stuck_subscriber_and_slow_packets():
    """The senders keep the stop's task from its first turn, and the stuck one takes all the time."""
    with broker_with_wills() as process:
        _idlers, _stuck = idlers_that_slow_the_news(), Client("stuck", ["news/#", "bulk"])
        a, senders = Client("a"), [Client(name) for name in numbered(2000)]
        a.send(publish("bulk", bytes(15 * MIB)) * 2)
        time.sleep(0.1)
        for each in senders:
            each.send(SLOW_NEWS)
        time.sleep(0.2)
        with stopping(process):
            pass


if __name__ == "__main__":
    run_checks(globals())
