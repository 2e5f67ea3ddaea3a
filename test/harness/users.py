"""Writes a users file in the current folder, and has a broker load and reload it."""
import contextlib
import hashlib
import os
import pathlib
import signal
import time

from harness.process import broker

LOG = pathlib.Path("log")


def login(name):
    return name, f"key of {name}"


def user(name, *rights):
    digest = hashlib.sha256(login(name)[1].encode()).hexdigest()
    return "\n".join([f"user {name} {digest}", *rights, ""])


DASH = user("dash", "read fleet/#", "read fleet/+/status", "write cmd/#")
FLEET = "".join(user(f"pump{n}", f"read cmd/{n}/#", f"write fleet/{n:04}/#") for n in range(10_000))


def replace_file(text):
    pathlib.Path("draft").write_text(text)
    os.replace("draft", "users")


@contextlib.contextmanager
def broker_with_users(text, **settings):
    replace_file(text)
    with LOG.open("w") as log, broker(log, "users", **settings) as process:
        yield process


def reload(process, expected="users reloaded"):
    before, deadline = len(LOG.read_text()), time.monotonic() + 30
    process.send_signal(signal.SIGHUP)
    while expected not in (logged := LOG.read_text()[before:]):
        assert time.monotonic() < deadline and process.poll() is None, logged
        time.sleep(0.01)
