"""Has devices send numbered readings, which a dashboard has to get once each and in order."""
import contextlib

from harness.client import Client, Refused
from harness.threads import pool
from harness.wire import publish


def readings(device, count):
    head = publish(f"fleet/{device:04}/t", bytes(20))[:-20]
    return b"".join([b"%s%020d" % (head, n) for n in range(count)])


READING_SIZE = len(readings(0, 1))


def expect_in_order(heard, streams):
    by_device = [[] for _ in streams]
    for at in range(0, len(heard), READING_SIZE):
        by_device[int(heard[at + 10 : at + 14])].append(heard[at : at + READING_SIZE])
    assert [b"".join(each) for each in by_device] == streams


def join_devices(count):
    """Returns those that are accepted before the first is refused."""
    devices = []
    with contextlib.suppress(Refused):
        for n in range(count):
            devices.append(Client(f"device{n}", will=(f"gone/{n}", "off")))
    return devices


def expect_burst(dash, devices, count, sent_as=bytes):
    streams = [readings(n, count) for n in range(len(devices))]
    heard = pool.submit(dash.read, sum(map(len, streams)))
    for device, stream in zip(devices, streams):
        device.send(sent_as(stream))
    expect_in_order(heard.result(), streams)
    for client in [dash, *devices]:
        client.sync()
