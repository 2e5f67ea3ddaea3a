#!/usr/bin/env python3
"""Takes the built broker to its real limit on kept sessions."""
import socket
import sys
import tempfile

sys.dont_write_bytecode = True
from sockets import DISCONNECT, PORT, Client, broker, field, frame, publish

LIMIT = 100_000
ACCEPTED, BAD_ID = b"\x20\x02\x00\x00", b"\x20\x02\x00\x02"


def visit(name):
    """Asks for a kept session and leaves. Returns the CONNACK."""
    with socket.socket() as visitor:
        visitor.settimeout(30)
        visitor.connect(("127.0.0.1", PORT))
        visitor.sendall(frame(0x10, field("MQTT") + b"\x04\x00\x00\x00" + field(name)) + DISCONNECT)
        return visitor.makefile("rb").read()


def discarded(log):
    with open(log.name) as lines:
        return [line.split()[4].rstrip(":") for line in lines if line.startswith("discarding")]


with tempfile.NamedTemporaryFile() as log, broker(log):
    a, b, c = [Client(name, ["x"], kept=True) for name in "abc"]
    c.leave()
    b.leave()
    for n in range(LIMIT - 3):
        assert visit(f"visitor{n}") == ACCEPTED
    assert discarded(log) == []

    new = Client("new", kept=True)
    assert discarded(log) == ["c"]
    b = Client("b", resumes=True)
    c = Client("c", kept=True)
    assert discarded(log) == ["c", "visitor0"]
    new.publish(["x"])
    for client in [a, b]:
        client.expect(publish("x", b"1"))
    c.sync()

    # Now all the sessions' clients are away, and visitor1 has been for longest.
    for client in [a, b, c, new]:
        client.leave()
    Client("clean").leave()
    assert visit("x" * 1025) == BAD_ID
    Client("visitor1", resumes=True).leave()
    assert discarded(log) == ["c", "visitor0"]
    Client("newer", kept=True)
    assert discarded(log) == ["c", "visitor0", "visitor2"]
    Client("visitor1", resumes=True)
