#!/usr/bin/env python3
"""Sends the built broker SIGHUP, and a second signal in the middle of a stop."""
import signal
import time

from harness import run_checks
from harness.client import Client
from harness.process import broker
from harness.stops import broker_with_wills, device
from harness.users import DASH, broker_with_users, login, reload, replace_file, user
from harness.wire import publish


def check_hangup_with_no_users_file():
    signal.signal(signal.SIGHUP, signal.SIG_DFL)  # This script may be under nohup.
    with broker(exit_code=-signal.SIGHUP) as process:
        process.send_signal(signal.SIGHUP)
        process.wait(20)


def check_hangup_publishes_nothing():
    signal.signal(signal.SIGHUP, signal.SIG_DFL)
    with broker_with_wills(exit_code=-signal.SIGHUP) as process:
        _a, dash = device("a"), Client("dash", ["#"])
        process.send_signal(signal.SIGHUP)
        assert dash.input.read() == b""


def check_hangup_under_nohup():
    signal.signal(signal.SIGHUP, signal.SIG_IGN)
    with broker() as process:
        process.send_signal(signal.SIGHUP)
        time.sleep(0.5)
        Client("p").sync()
    for _ in range(100):  # The signal races with the broker's start.
        with broker_with_users(DASH) as process:
            reload(process)


def time_stop(first, second, exit_code, users=None):
    """Sends two signals while a subscriber is stuck. Returns how long the stop took."""
    signal.signal(signal.SIGHUP, signal.SIG_DFL)
    replace_file(user("both", "read bulk", "write bulk"))
    with broker_with_wills(users=users, exit_code=exit_code) as process:
        credentials = login("both") if users else ()
        _stuck = Client("stuck", ["bulk"], login=credentials)
        sender = Client("sender", login=credentials)
        sender.send(publish("bulk", bytes(10_000)) * 3_000)
        sender.sync()
        start = time.monotonic()
        process.send_signal(first)
        time.sleep(0.5)
        assert process.poll() is None
        process.send_signal(second)
        process.wait(20)
        return time.monotonic() - start


def check_second_signal_that_ends_a_stop():
    for first, second in [(signal.SIGINT, signal.SIGINT), (signal.SIGTERM, signal.SIGHUP)]:
        assert time_stop(first, second, exit_code=-second) < 2


def check_second_signal_that_lets_a_stop_go_on():
    for second, users in [(signal.SIGTERM, None), (signal.SIGHUP, "users")]:
        assert 8 < time_stop(signal.SIGTERM, second, exit_code=0, users=users) < 10


if __name__ == "__main__":
    run_checks(globals())
