#!/usr/bin/env python3
"""Fills the broker's memory in each way that clients can. Whichever it is, the broker has to stay
within its limit, and go on serving a client that asks for nothing to be kept.
"""
import concurrent.futures
import contextlib
import functools
import itertools
import os
import subprocess
import sys
import tempfile
import time

from harness.client import Client, dial
from harness.hoards import all_qos_2_messages
from harness.process import PORT, broker
from harness.wire import (
    DISCONNECT, GRANTED, MIB, PING, REFUSED, connack, connect, publish, pubrel, suback, subscribe,
    unsubscribe,
)


def filters(make, _limit):
    for n, hoarder in enumerate([Client(f"hoarder{n}", kept=True) for n in range(8)]):
        request = subscribe(make(f"{n}-{k}") for k in range(1000))
        with contextlib.suppress(OSError):  # There may be no memory to read the packet.
            hoarder.send(request + DISCONNECT)
        hoarder.expect_end()


def unreleased_messages(limit):
    messages = all_qos_2_messages()
    for hoarder in [Client(f"hoarder{n}", kept=True) for n in range(limit)]:
        with contextlib.suppress(OSError):
            hoarder.send(messages + DISCONNECT)
        hoarder.expect_end()


def wills(limit):
    """Each connection is accepted or refused, and none is just reset."""
    hoarders = []
    for n in range(5 * limit):
        hoarder = dial()
        hoarder.sendall(connect(f"hoarder{n}", will=["x" * 65_535] * 2))
        assert hoarder.recv(4) in (connack(), connack(3))
        hoarders.append(hoarder)
    return hoarders


def backlogs(per_mib, limit):
    stuck = [Client(f"stuck{n}", ["backlog"]) for n in range(int(per_mib * limit))]
    sender = Client("sender")
    sender.send(publish("backlog", bytes(MIB)) * 5)  # This fills their sockets.
    sender.sync()
    time.sleep(0.2)
    sender.publish(["backlog"] * 20_000)


def unread_replies(request, _limit):
    stuck = [Client(f"stuck{n}") for n in range(2)]

    def flood(client):
        with contextlib.suppress(OSError):
            client.send(request * 3_000_000)

    with concurrent.futures.ThreadPoolExecutor() as pool:
        pool.map(flood, stuck)
    time.sleep(1)
    return stuck


def unread_wills(limit):
    stuck, sender = [Client(f"stuck{n}", ["will"]) for n in range(4 * limit)], Client("sender")
    sender.send(publish("will", bytes(MIB)) * 5)  # This fills their sockets.
    sender.sync()
    for n in range(9000):
        Client(f"lamp{n}", will=True).close()
    return stuck


def replays(limit):
    """However full the store is, a subscription is either refused or sent all of it."""
    kept = b""
    for batch in itertools.count():
        messages = b"".join(publish(f"t/{batch:03}-{n:04}", b"1", True) for n in range(50 * limit))
        kept += messages
        client = Client("client")
        client.send(messages + subscribe(["t/#"]))
        answer = client.input.read(len(suback([GRANTED])))
        if answer == suback([REFUSED]):
            assert batch > 20, "it's refused while there's plenty of room"
            return
        assert answer == suback([GRANTED])
        client.expect(kept)
        client.leave()


WAYS = {
    "filters with many levels": functools.partial(filters, lambda name: "/" * 199 + name),
    "filters with long levels": functools.partial(filters, lambda name: name + "x" * 12_000),
    "filters with both": functools.partial(filters, lambda name: ("x" * 50 + "/") * 199 + name),
    "filters with nothing in common": functools.partial(filters, lambda name: f"{name}/" * 199 + "#"),
    "unreleased messages": unreleased_messages,
    "wills": wills,
    **{f"{n} backlogs a MiB": functools.partial(backlogs, n) for n in [2.2, 3.6, 4.4]},
    "unread PINGRESPs": functools.partial(unread_replies, PING),
    "unread PUBCOMPs": functools.partial(unread_replies, pubrel(1)),
    "unread UNSUBACKs": functools.partial(unread_replies, unsubscribe(["t"])),
    "unread wills": unread_wills,
    "replays": replays,
}

if len(sys.argv) == 1:  # Each limit gets a process and a port of its own, to save time.
    runs = [
        subprocess.Popen([sys.executable, __file__, limit], env={**os.environ, "PORT": f"{PORT + n}"})
        for n, limit in enumerate(["64", "100"])
    ]
    sys.exit(any([run.wait() for run in runs]))

limit, failures = int(sys.argv[1]), []
for name, fill in WAYS.items():
    try:
        with tempfile.TemporaryFile() as log, broker(log, STET_MEMORY=f"{limit}M") as process:
            bystander = Client("bystander", ["news"])
            _still_open = fill(limit)
            Client("newcomer").send(publish("news", bytes(100_000)))
            bystander.expect(publish("news", bytes(100_000)))
            with open(f"/proc/{process.pid}/status") as status:
                peak = next(int(line.split()[1]) for line in status if line.startswith("VmHWM"))
            assert peak <= limit << 10, f"it used {peak >> 10} MiB"

            # At the limit, the runtime stops whichever connection happens to need memory next.
            log.seek(0)
            assert name.startswith("filters") or b"task stopped" not in log.read(), "it hit the limit"
    except (AssertionError, OSError) as error:
        failures.append(f"{name}, in {limit} MiB: {error!r:.100}")
assert not failures, "\n".join(["", *failures])
