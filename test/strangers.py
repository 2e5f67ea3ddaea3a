#!/usr/bin/env python3
"""Opens connections that never finish a CONNECT, which mustn't hold up the clients that have."""
import contextlib
import hashlib
import time

from harness import run_checks
from harness.client import Client, dial, expect_no_reply
from harness.process import broker, cost
from harness.stops import stopping, will
from harness.users import DASH, login, replace_file, user
from harness.wire import MIB, connack, connect, field, frame, publish, subscribe

SLOW_SUBSCRIBE = subscribe(["a/" * 199 + "a"] * 10_000)


def try_to_send(stranger, data):
    with contextlib.suppress(OSError):
        stranger.sendall(data)


def check_subscribes_that_end_together():
    replace_file(DASH + user("a", "write fleet/a/#"))
    for is_stopped in [False, True]:
        with broker(users="users", flags=["--wills-at-stop"]) as process:
            dash = Client("dash", ["fleet/#"], login=login("dash"))
            a = Client("a", will=("fleet/a/status", "off"), login=login("a"))
            strangers = [dial() for _ in range(100)]
            for stranger in strangers:
                try_to_send(stranger, SLOW_SUBSCRIBE[:-1])

            def finish():
                for stranger in strangers:
                    try_to_send(stranger, SLOW_SUBSCRIBE[-1:])
                time.sleep(0.03)

            if is_stopped:
                finish()
                with stopping(process, within=3):
                    assert dash.input.read() == will("a")
            else:
                assert cost(process, lambda: (finish(), a.sync())) < 0.5
            for stranger in strangers:
                expect_no_reply(stranger, within=1)


def check_connect_that_is_too_long():
    with broker():
        stranger = dial()
        stranger.sendall(frame(0x10, field("MQTT") + bytes(1_000_000))[:100])
        expect_no_reply(stranger, within=1)


def check_longest_connects():
    name, password = "n" * 65_535, "p" * 65_535
    digest = hashlib.sha256(password.encode()).hexdigest()
    replace_file(f"{DASH}user {name} {digest}\nwrite #\n")
    with broker(users="users"):
        dash, device = Client("dash", ["fleet/#"], login=login("dash")), dial()

        def hello(id_size):
            return connect("i" * id_size, will=("t" * 65_535, "w" * 65_535), login=(name, password))

        news = publish("fleet/news", bytes(4 * MIB))
        device.sendall(hello(1024) + news)
        assert device.recv(4) == connack()
        dash.expect(news)
        refused = dial()
        refused.sendall(hello(65_535))
        assert refused.recv(4) == connack(2)


if __name__ == "__main__":
    run_checks(globals())
