#!/usr/bin/env python3
"""Fills a broker's memory with kept sessions, and brings their clients back. Each has to be resumed
whole or get code 3, and the other clients have to carry on.
"""
import concurrent.futures
import contextlib
import itertools

from harness import run_checks
from harness.client import Client, Refused
from harness.process import broker
from harness.wire import DISCONNECT, GRANTED, publish, publish_at_qos_2, suback, subscribe


def is_granted(client, filters):
    client.send(subscribe(filters))
    granted = suback([GRANTED] * len(filters))
    return client.input.read(len(granted)) == granted


def hoard(name, make_filter, batch=1):
    """Leaves a kept session with all the filters that it's granted, and returns their number."""
    try:
        client = Client(name, kept=True)
    except Refused:
        return 0
    count = 0
    while is_granted(client, [make_filter(name, count + n) for n in range(batch)]):
        count += batch
    client.leave()
    return count


def come_back(name):
    try:
        return Client(name, resumes=True)
    except Refused as refusal:
        assert refusal.code == 3
        return None


class Bystanders:
    def __init__(self):
        self.watch = Client("watch", ["gone/#"])
        self.devices = [Client(f"device{n}", will=(f"gone/{n}", "off")) for n in range(20)]

    def expect_service(self):
        for n, device in enumerate(self.devices):
            device.publish([f"status/{n}"], retain=True)
        Client("newcomer").leave()
        self.watch.sync()

    def expect_will(self):
        self.devices[0].close()
        self.watch.expect(publish("gone/0", b"off"))


def long_filter(name, n):
    return f"{name}-{n}".ljust(65_000, "x")


def check_first_of_many_long_sessions():
    for limit in ["128M", "256M", "512M", "1G"]:
        with broker(STET_MEMORY=limit):
            others = Bystanders()
            assert next(n for n in itertools.count() if hoard(f"k{n}", long_filter) < 3) > 1
            k0 = come_back("k0")
            others.expect_service()
            if k0:
                others.devices[0].publish([long_filter("k0", 0)])
                k0.expect(publish(long_filter("k0", 0), b"1"))
                k0.leave()
            others.expect_service()
            others.expect_will()


# What a session's filters can be like, and how long its client's id is.
SHAPES = {
    "long": (long_filter, 1),
    "just too long for a size class": (lambda name, n: f"{name}-{n}".ljust(16_385, "x"), 1),
    "deep": (lambda name, n: f"{name}-{n}/" * 199 + "x", 1),
    "deep and empty": (lambda name, n: "/" * 199 + f"{name}-{n}", 1),
    "deep and long": (lambda name, n: ("x" * 257 + "/") * 199 + f"{name}-{n}", 1),
    "short": (lambda name, n: f"{name}-{n}", 1),
    "short, with a long id": (lambda name, n: f"{name[-5:]}-{n}", 1024),
}


def check_any_sessions_all_at_once():
    for shape, (make_filter, id_size) in SHAPES.items():
        print(shape, flush=True)
        with broker(STET_MEMORY="64M"), concurrent.futures.ThreadPoolExecutor(50) as pool:
            others, counts = Bystanders(), {}
            for name in (f"{n}".rjust(id_size, "k") for n in itertools.count()):
                if not (count := hoard(name, make_filter, batch=5)):
                    break
                counts[name] = count
            others.expect_service()
            Client("dashboard", ["news"]).leave()
            back = dict(zip(counts, pool.map(come_back, counts)))
            others.expect_service()
            for name, client in back.items():
                if client:
                    topics = [make_filter(name, n) for n in (0, counts[name] - 1)]
                    others.devices[1].publish(topics)
                    client.expect(b"".join(publish(topic, b"1") for topic in topics))
                    client.leave()
            others.expect_service()
            others.expect_will()


def check_any_session_fits_if_nothing_else_has_grown():
    """Refusing every large session wouldn't do."""
    for make_filter, id_size in SHAPES.values():
        with broker(STET_MEMORY="64M"):
            name = "k" * id_size
            assert hoard(name, make_filter, batch=5) >= 20
            _replaced = Client(name, resumes=True)
            Client(name, resumes=True).sync()


def check_sessions_with_no_filters():
    unreleased = b"".join(publish_at_qos_2("t", n) for n in range(1, 65_536))
    for packets in [b"", unreleased]:
        with broker(STET_MEMORY="64M"):
            others = Bystanders()
            with contextlib.suppress(Refused):
                for n in itertools.count():
                    hoarder = Client(f"{n}".rjust(1024, "k"), kept=True)
                    with contextlib.suppress(OSError):
                        hoarder.send(packets + DISCONNECT)
                    hoarder.expect_end()
                    hoarder.close()
            others.expect_service()
            others.expect_will()


if __name__ == "__main__":
    run_checks(globals())
