#!/usr/bin/env python3
"""Opens connections that never finish a CONNECT, which mustn't hold up the clients that have."""
import contextlib
import hashlib
import socket
import sys
import time

sys.dont_write_bytecode = True
from sockets import MIB, PORT, Client, broker, cost, field, frame, publish
from stop import stopping, will
from users import DASH, login, replace_file, user

SLOW_SUBSCRIBE = frame(0x82, b"\x00\x01" + (field("a/" * 199 + "a") + b"\x00") * 10_000)


def dial():
    return socket.create_connection(("127.0.0.1", PORT), timeout=30)


def try_to_send(stranger, data):
    with contextlib.suppress(OSError):
        stranger.sendall(data)


def expect_no_reply(stranger, within):
    stranger.settimeout(within)
    with contextlib.suppress(ConnectionResetError):
        assert stranger.recv(1) == b""


def check_subscribes_that_end_together():
    replace_file(DASH + user("a", "write fleet/a/#"))
    for is_stopped in [False, True]:
        with broker(users="users", flags=["--wills-at-stop"]) as process:
            dash = Client("dash", ["fleet/#"], login=login("dash"))
            a = Client("a", will=("fleet/a/status", "off"), login=login("a"))
            strangers = [dial() for _ in range(100)]
            for stranger in strangers:
                try_to_send(stranger, SLOW_SUBSCRIBE[:-1])

            def finish():
                for stranger in strangers:
                    try_to_send(stranger, SLOW_SUBSCRIBE[-1:])
                time.sleep(0.03)

            if is_stopped:
                finish()
                with stopping(process, within=3):
                    assert dash.input.read() == will("a")
            else:
                assert cost(process, lambda: (finish(), a.sync())) < 0.5
            for stranger in strangers:
                expect_no_reply(stranger, within=1)


def check_connect_that_is_too_long():
    with broker():
        stranger = dial()
        stranger.sendall(frame(0x10, field("MQTT") + bytes(1_000_000))[:100])
        expect_no_reply(stranger, within=1)


def check_longest_connects():
    name, password = "n" * 65_535, "p" * 65_535
    digest = hashlib.sha256(password.encode()).hexdigest()
    replace_file(f"{DASH}user {name} {digest}\nwrite #\n")
    with broker(users="users"):
        dash, device = Client("dash", ["fleet/#"], login=login("dash")), dial()
        fields = b"".join(map(field, ["t" * 65_535, "w" * 65_535, name, password]))

        def hello(id_size):
            return frame(0x10, field("MQTT") + b"\x04\xc6\x00\x00" + field("i" * id_size) + fields)

        news = publish("fleet/news", bytes(4 * MIB))
        device.sendall(hello(1024) + news)
        assert device.recv(4) == b"\x20\x02\x00\x00"
        dash.expect(news)
        refused = dial()
        refused.sendall(hello(65_535))
        assert refused.recv(4) == b"\x20\x02\x00\x02"


if __name__ == "__main__":
    for name, check in list(globals().items()):
        if name.startswith("check_"):
            began = time.monotonic()
            check()
            print(f"{name}: {time.monotonic() - began:.1f} s", flush=True)
