#!/usr/bin/env python3
"""Asks for more than fits under a memory limit: sessions, filters, messages and users. Each has to
be granted whole or refused, and the other clients have to carry on.
"""
import concurrent.futures
import contextlib
import itertools
import time

from harness import run_checks
from harness.client import Client, Refused, dial, expect_no_reply
from harness.hoards import SHAPES, all_qos_2_messages, hoard, long_filter
from harness.process import allow_all_files, broker
from harness.threads import repeating
from harness.users import DASH, FLEET, broker_with_users, login, reload, replace_file, user
from harness.wire import DISCONNECT, REFUSED, connack, connect, publish, publish_at_qos_2, pubrec


def come_back(name):
    try:
        return Client(name, resumes=True)
    except Refused as refusal:
        assert refusal.code == 3
        return None


class Bystanders:
    def __init__(self):
        self.watch = Client("watch", ["gone/#"])
        self.devices = [Client(f"device{n}", will=(f"gone/{n}", "off")) for n in range(20)]

    def expect_service(self):
        for n, device in enumerate(self.devices):
            device.publish([f"status/{n}"], retain=True)
        Client("newcomer").leave()
        self.watch.sync()

    def expect_will(self):
        self.devices[0].close()
        self.watch.expect(publish("gone/0", b"off"))


def check_first_of_many_long_sessions():
    for limit in ["128M", "256M", "512M", "1G"]:
        with broker(STET_MEMORY=limit):
            others = Bystanders()
            assert next(n for n in itertools.count() if hoard(f"k{n}", long_filter) < 3) > 1
            k0 = come_back("k0")
            others.expect_service()
            if k0:
                others.devices[0].publish([long_filter("k0", 0)])
                k0.expect(publish(long_filter("k0", 0), b"1"))
                k0.leave()
            others.expect_service()
            others.expect_will()


def check_session_that_fits_once_the_others_are_cleared():
    with broker(STET_MEMORY="128M"):
        counts = []
        while not counts or counts[-1] >= 3:
            counts.append(hoard(f"k{len(counts)}", long_filter))
        assert come_back("k0") is None
        for n in range(1, len(counts)):
            Client(f"k{n}").leave()
        k0, sender = Client("k0", resumes=True), Client("sender")
        for topic in [long_filter("k0", 0), long_filter("k0", counts[0] - 1)]:
            sender.publish([topic])
            k0.expect(publish(topic, b"1"))


def check_any_sessions_all_at_once():
    for shape, (make_filter, id_size) in SHAPES.items():
        print(shape, flush=True)
        with broker(STET_MEMORY="64M"), concurrent.futures.ThreadPoolExecutor(50) as pool:
            others, counts = Bystanders(), {}
            for name in (f"{n}".rjust(id_size, "k") for n in itertools.count()):
                if not (count := hoard(name, make_filter, batch=5)):
                    break
                counts[name] = count
            others.expect_service()
            Client("dashboard", ["news"]).leave()
            back = dict(zip(counts, pool.map(come_back, counts)))
            others.expect_service()
            for name, client in back.items():
                if client:
                    topics = [make_filter(name, n) for n in (0, counts[name] - 1)]
                    others.devices[1].publish(topics)
                    client.expect(b"".join(publish(topic, b"1") for topic in topics))
                    client.leave()
            others.expect_service()
            others.expect_will()


def check_any_session_fits_if_nothing_else_has_grown():
    """Refusing every large session wouldn't do."""
    for make_filter, id_size in SHAPES.values():
        with broker(STET_MEMORY="64M"):
            name = "k" * id_size
            assert hoard(name, make_filter, batch=5) >= 20
            _replaced = Client(name, resumes=True)
            Client(name, resumes=True).sync()


def check_sessions_with_no_filters():
    for packets in [b"", all_qos_2_messages()]:
        with broker(STET_MEMORY="64M"):
            others = Bystanders()
            with contextlib.suppress(Refused):
                for n in itertools.count():
                    hoarder = Client(f"{n}".rjust(1024, "k"), kept=True)
                    with contextlib.suppress(OSError):
                        hoarder.send(packets + DISCONNECT)
                    hoarder.expect_end()
                    hoarder.close()
            others.expect_service()
            others.expect_will()


def check_connection_past_the_last_slot():
    allow_all_files()
    with broker(STET_MEMORY="128M"):
        clients = [Client(f"client{n}") for n in range(1024)]
        with dial() as extra:
            extra.sendall(connect("extra"))
            expect_no_reply(extra, within=10)
        for client in clients:
            client.sync()
        clients[0].leave()
        time.sleep(0.5)
        Client("newcomer").sync()


def check_kept_data_fills_memory():
    with broker(STET_MEMORY="64M"):
        reader, sender, hoarder = Client("reader", ["news"]), Client("sender"), Client("hoarder")
        with contextlib.suppress(OSError):
            for n in range(6_000):
                hoarder.send(publish(f"kept/{n}", bytes(10_000), retain=True))
        assert hoarder.expect_end() == 0
        sender.subscribe(["more"], code=REFUSED)
        with dial() as keeper:
            keeper.sendall(connect("keeper", kept=True))
            assert keeper.recv(4) == connack(3)
        sender.send(publish("news", b"still here"))
        reader.expect(publish("news", b"still here"))
        sender.send(b"".join(publish(f"kept/{n}", retain=True) for n in range(6_000)))
        sender.send(publish("news", b"room again", retain=True))
        reader.expect(publish("news", b"room again"))


def check_filters_that_would_overfill_memory():
    with broker(STET_MEMORY="128M"):
        client = Client("client")
        client.subscribe([("x" * 70 + "/") * 199 + f"{n}" for n in range(1000)], code=REFUSED)
        client.subscribe(["news"])


def check_unreleased_messages_fill_memory():
    with broker(STET_MEMORY="64M"):
        messages = all_qos_2_messages()
        for hoarder in [Client(f"hoarder{n}", kept=True) for n in range(60)]:
            with contextlib.suppress(OSError):
                hoarder.send(messages + DISCONNECT)
            hoarder.expect_end()
        newcomer = Client("newcomer")
        newcomer.send(publish_at_qos_2("t", 7))
        newcomer.expect(pubrec(7))


BYSTANDER = user("bystander", "read echo", "write echo")


@contextlib.contextmanager
def broker_with_bystander():
    """A bystander keeps sending itself messages, and mustn't lose any."""

    def echo():
        bystander.send(publish("echo", bytes(100_000)))
        bystander.expect(publish("echo", bytes(100_000)))

    with broker_with_users(BYSTANDER + DASH, STET_MEMORY="64M") as process:
        bystander = Client("p", ["echo"], login=login("bystander"))
        with repeating(echo):
            yield process
        echo()


def check_users_files_that_outgrow_memory():
    with broker_with_bystander() as process:
        for copies in [1, 1, 2, 2, 0, 3, 0, 4, 0, 10, 50]:
            replace_file(BYSTANDER + "".join(FLEET.replace("pump", f"{n}-") for n in range(copies)))
            reload(process, "users reloaded" if copies < 10 else "can't use the users file")


def check_user_that_fills_memory_is_removed():
    with broker_with_bystander() as process:
        hoarder = Client("p", login=login("dash"))
        with contextlib.suppress(OSError):
            for n in range(6_000):
                hoarder.send(publish(f"cmd/{n}", bytes(10_000), retain=True))
        assert hoarder.expect_end() == 0
        hoarder = Client("p", login=login("dash"))
        replace_file(BYSTANDER)
        reload(process)
        assert hoarder.expect_end() == 0


if __name__ == "__main__":
    run_checks(globals())
