#!/usr/bin/env python3
"""Tries the built broker on what a simulation can't show: real sockets, and the largest sizes."""
import contextlib
import os
import threading
import time

from harness import run_checks
from harness.client import Client
from harness.process import broker, cost
from harness.wire import DISCONNECT, MIB, PING, PONG, publish


def check_goodbye_before_reset():
    """Closing with unread input resets a connection, which mustn't hide the goodbye before that."""
    with broker():
        watcher, sender = Client("watcher", ["will"]), Client("sender")
        for n in range(100):
            lamp = Client(f"lamp{n}", ["news"], will=True)
            sender.send(publish("news", bytes(1000)) * (1 + 100 * n))
            lamp.input.peek(1)
            lamp.send(DISCONNECT)
            lamp.close()
        sender.sync()
        Client("vanished", will=True).close()
        watcher.expect(publish("will", b"vanished"))
        time.sleep(1.5)
        watcher.sync()


def check_goodbye_before_reconnect():
    with broker():
        watcher = Client("watcher", ["will"])
        for _ in range(50):
            lamp = Client("lamp", will=True)
            lamp.send(publish("news", bytes(20)) * 1000 + DISCONNECT)
            lamp.close()
        Client("lamp").sync()
        watcher.sync()


def check_goodbye_behind_slow_work():
    """The goodbye arrives at once, but the messages before it take longer than the broker allows."""
    with broker():
        watcher = Client("watcher", ["will"])
        idlers = [Client(f"idler{n}", [f"+/{n}-{k}" for k in range(1000)]) for n in range(300)]
        lamp = Client("lamp", will=True)
        lamp.send(publish("a/b") * 8000 + DISCONNECT)
        lamp.close()
        Client("lamp").sync()
        watcher.sync()
        idlers[0].sync()


def check_flood_loses_its_id():
    with broker():
        watcher, lamp = Client("watcher", ["will"]), Client("lamp", will=True)

        def flood():
            with contextlib.suppress(OSError):
                while True:
                    lamp.send(publish("news", bytes(20)) * 10_000)

        threading.Thread(target=flood, daemon=True).start()
        Client("lamp").sync()
        watcher.expect(publish("will", b"lamp"))


def check_keep_alive():
    with broker():
        watcher = Client("watcher", ["will"])
        start = time.monotonic()
        silent = Client("silent", will=True, keep_alive=1)
        watcher.expect(publish("will", b"silent"))
        assert time.monotonic() - start >= 1.5
        assert silent.expect_end() == 0


def check_largest_packet():
    with broker():
        topic = "/".join(["x" * 326] * 200).ljust(65_535, "x")
        largest = publish(topic, os.urandom(16 * MIB - 2 - len(topic)))
        readers = [Client(f"reader{n}", [topic]) for n in range(10)]
        sender = Client("sender")
        sender.send(largest)
        for reader in readers:
            reader.expect(largest)
        sender.send(b"\x30\x81\x80\x80\x08")
        assert sender.expect_end() == 0


def check_stuck_reader():
    with broker():
        stuck, reader = Client("stuck", ["news"], will=True), Client("reader", ["news"])
        watcher, sender = Client("watcher", ["will"]), Client("sender")
        news = publish("news", bytes(MIB))
        for _ in range(160):
            sender.send(news)
            reader.expect(news)
        watcher.expect(publish("will", b"stuck"))
        assert stuck.expect_end() < 160 * MIB


def check_full_retained_store():
    with broker():
        sender, kept = Client("sender"), 0
        messages = [publish(f"t/{n:06}", bytes(100), retain=True) for n in range(300_000)]
        with contextlib.suppress(OSError):
            sender.send(b"".join(messages))
        assert sender.expect_end() == 0
        reader = Client("reader", ["#"] + [f"+/{n}/+" for n in range(999)])
        reader.send(PING)
        while reader.input.peek(1)[0] != PONG[0]:
            reader.expect(messages[kept])
            kept += 1
        assert 150_000 < kept < len(messages), kept


def check_publish_past_deep_filters():
    with broker() as process:
        filters = ["a/" * (n % 199) + "+/" + "a/" * (198 - n % 199) + f"{n}" for n in range(1000)]
        clients = [Client(f"client{n}", filters) for n in range(10)]
        assert cost(process, lambda: clients[0].publish(["a/" * 199 + "b"])) < 0.3


def check_unsubscribe_from_deep_filters():
    with broker() as process:
        client = Client("client", ["a/" * 199 + f"{n}" for n in range(1000)])
        assert cost(process, lambda: client.unsubscribe(["a/" * 199 + "b"] * 5000)) < 0.8


def check_subscribe_on_deep_retained_topics():
    with broker() as process:
        client = Client("client")
        client.publish(["a/" * 20 + f"{n}" for n in range(50_000)], retain=True)
        filters = ["+/" + "a/" * 19 + f"x{n}" for n in range(1000)]
        assert cost(process, lambda: client.subscribe(filters)) < 0.5


def check_publish_past_abandoned_sessions():
    with broker() as process:
        for n in range(3000):
            Client(f"dashboard{n}", ["#"], kept=True).leave()
        sender = Client("sender")
        assert cost(process, lambda: sender.publish(["news"] * 10_000)) < 0.2


def check_many_clients():
    with broker():
        devices = [Client(f"device{n}", ["all", f"device/{n}/#"]) for n in range(500)]
        dashboard = Client("dashboard", ["status/#", "status/+"])
        stream = b"".join(publish("status/1", b"%d" % n) for n in range(200_000))
        sending = threading.Thread(target=devices[0].send, args=[stream + publish("all")])
        sending.start()
        dashboard.expect(stream)
        sending.join()
        for device in devices:
            device.expect(publish("all"))
            device.sync()


if __name__ == "__main__":
    run_checks(globals())
