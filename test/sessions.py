#!/usr/bin/env python3
"""Takes the built broker to its real limit on kept sessions."""
import tempfile

from harness import run_checks
from harness.client import Client, dial
from harness.process import broker
from harness.wire import DISCONNECT, connack, connect, publish

LIMIT = 100_000
ACCEPTED, BAD_ID = connack(), connack(2)


def visit(name):
    """Asks for a kept session and leaves. Returns the CONNACK."""
    with dial() as visitor:
        visitor.sendall(connect(name, kept=True) + DISCONNECT)
        return visitor.makefile("rb").read()


def discarded(log):
    with open(log.name) as lines:
        return [line.split()[4].rstrip(":") for line in lines if line.startswith("discarding")]


def check_longest_away_gives_way():
    with tempfile.NamedTemporaryFile() as log, broker(log):
        a, b, c = [Client(name, ["x"], kept=True) for name in "abc"]
        c.leave()
        b.leave()
        for n in range(LIMIT - 3):
            assert visit(f"visitor{n}") == ACCEPTED
        assert discarded(log) == []

        new = Client("new", kept=True)
        assert discarded(log) == ["c"]
        b = Client("b", resumes=True)
        c = Client("c", kept=True)
        assert discarded(log) == ["c", "visitor0"]
        new.publish(["x"])
        for client in [a, b]:
            client.expect(publish("x", b"1"))
        c.sync()

        # Now all the sessions' clients are away, and visitor1 has been for longest.
        for client in [a, b, c, new]:
            client.leave()
        Client("clean").leave()
        assert visit("x" * 1025) == BAD_ID
        Client("visitor1", resumes=True).leave()
        assert discarded(log) == ["c", "visitor0"]
        Client("newer", kept=True)
        assert discarded(log) == ["c", "visitor0", "visitor2"]
        Client("visitor1", resumes=True)


if __name__ == "__main__":
    run_checks(globals())
