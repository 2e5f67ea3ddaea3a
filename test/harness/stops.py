"""Stops a broker under --wills-at-stop, and checks the wills of its devices."""
import contextlib
import signal

from harness.client import Client
from harness.process import broker
from harness.threads import pool
from harness.wire import publish


def broker_with_wills(**settings):
    return broker(flags=["--wills-at-stop"], **settings)


@contextlib.contextmanager
def stopping(process, within=10, by=signal.SIGTERM):
    process.send_signal(by)
    code = pool.submit(process.wait, within)
    yield
    assert code.result() == 0


def device(name, filters=(), says="off"):
    return Client(name, filters, will=(f"fleet/{name}/status", says))


def will(name, says="off"):
    return publish(f"fleet/{name}/status", says.encode())


def numbered(count):
    return [f"{n:04}" for n in range(count)]


def expect_wills(heard, names, says="off"):
    """The names are all of one length, and sorted."""
    size = len(will(names[0], says))
    assert len(heard) == size * len(names), f"{len(heard) / size} of {len(names)} wills"
    packets = sorted(heard[at : at + size] for at in range(0, len(heard), size))
    assert packets == [will(name, says) for name in names]
