#!/usr/bin/env python3
"""Fills a broker's memory with kept sessions, and brings their clients back. Each has to be resumed
whole or get code 3, and the other clients have to carry on.
"""
import concurrent.futures
import contextlib
import itertools

from harness import run_checks
from harness.client import Client, Refused
from harness.hoards import SHAPES, all_qos_2_messages, hoard, long_filter
from harness.process import broker
from harness.wire import DISCONNECT, publish


def come_back(name):
    try:
        return Client(name, resumes=True)
    except Refused as refusal:
        assert refusal.code == 3
        return None


class Bystanders:
    def __init__(self):
        self.watch = Client("watch", ["gone/#"])
        self.devices = [Client(f"device{n}", will=(f"gone/{n}", "off")) for n in range(20)]

    def expect_service(self):
        for n, device in enumerate(self.devices):
            device.publish([f"status/{n}"], retain=True)
        Client("newcomer").leave()
        self.watch.sync()

    def expect_will(self):
        self.devices[0].close()
        self.watch.expect(publish("gone/0", b"off"))


def check_first_of_many_long_sessions():
    for limit in ["128M", "256M", "512M", "1G"]:
        with broker(STET_MEMORY=limit):
            others = Bystanders()
            assert next(n for n in itertools.count() if hoard(f"k{n}", long_filter) < 3) > 1
            k0 = come_back("k0")
            others.expect_service()
            if k0:
                others.devices[0].publish([long_filter("k0", 0)])
                k0.expect(publish(long_filter("k0", 0), b"1"))
                k0.leave()
            others.expect_service()
            others.expect_will()


def check_any_sessions_all_at_once():
    for shape, (make_filter, id_size) in SHAPES.items():
        print(shape, flush=True)
        with broker(STET_MEMORY="64M"), concurrent.futures.ThreadPoolExecutor(50) as pool:
            others, counts = Bystanders(), {}
            for name in (f"{n}".rjust(id_size, "k") for n in itertools.count()):
                if not (count := hoard(name, make_filter, batch=5)):
                    break
                counts[name] = count
            others.expect_service()
            Client("dashboard", ["news"]).leave()
            back = dict(zip(counts, pool.map(come_back, counts)))
            others.expect_service()
            for name, client in back.items():
                if client:
                    topics = [make_filter(name, n) for n in (0, counts[name] - 1)]
                    others.devices[1].publish(topics)
                    client.expect(b"".join(publish(topic, b"1") for topic in topics))
                    client.leave()
            others.expect_service()
            others.expect_will()


def check_any_session_fits_if_nothing_else_has_grown():
    """Refusing every large session wouldn't do."""
    for make_filter, id_size in SHAPES.values():
        with broker(STET_MEMORY="64M"):
            name = "k" * id_size
            assert hoard(name, make_filter, batch=5) >= 20
            _replaced = Client(name, resumes=True)
            Client(name, resumes=True).sync()


def check_sessions_with_no_filters():
    for packets in [b"", all_qos_2_messages()]:
        with broker(STET_MEMORY="64M"):
            others = Bystanders()
            with contextlib.suppress(Refused):
                for n in itertools.count():
                    hoarder = Client(f"{n}".rjust(1024, "k"), kept=True)
                    with contextlib.suppress(OSError):
                        hoarder.send(packets + DISCONNECT)
                    hoarder.expect_end()
                    hoarder.close()
            others.expect_service()
            others.expect_will()


if __name__ == "__main__":
    run_checks(globals())
