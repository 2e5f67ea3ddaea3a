#!/usr/bin/env python3
"""Runs the built broker with a large users file, and with real files and signals."""
import os
import pathlib

from harness import run_checks
from harness.bursts import READING_SIZE, expect_in_order, readings
from harness.client import Client
from harness.process import broker, cost
from harness.threads import pool
from harness.users import DASH, FLEET, LOG, broker_with_users, login, reload, replace_file, user
from harness.wire import MIB, publish


def check_reloads_during_a_burst():
    with broker_with_users(DASH + FLEET) as process:
        streams = [readings(n, 2_000) for n in range(500)]
        dash = Client("p", ["fleet/#"], login=login("dash"))
        pumps = [Client("p", login=login(f"pump{n}")) for n in range(500)]
        heard = pool.submit(dash.read, 1_000_000 * READING_SIZE)
        for n, (pump, stream) in enumerate(zip(pumps, streams)):
            pump.send(stream)
            if n in (100, 250, 400):
                reload(process)
        expect_in_order(heard.result(), streams)
        for client in [dash, *pumps]:
            client.sync()


def check_many_users_and_rights_cost_little():
    def work():
        dash = Client("dash", ["fleet/#"], login=login("dash"))
        for n in range(9_500, 10_000):
            pump = Client(f"pump{n}", login=login(f"pump{n}"))
            topics = [f"fleet/{n}/{k}" for k in range(300)]
            pump.publish(topics, retain=True)
            dash.expect(b"".join(publish(topic, b"1") for topic in topics))
        dash.subscribe(["#"])

    with broker() as process:
        plain = cost(process, work)
    dash = user("dash", *[f"read fleet/{n:04}/#" for n in range(10_000)])
    with broker_with_users(dash + FLEET) as process:
        assert (took := cost(process, work)) < 0.2 + 2 * plain, (took, plain)


def check_largest_credentials():
    name, topic = "n" * (65_535 - len(login("")[1])), "t" * 65_535
    with broker_with_users(user(name, f"read {topic}", f"write {topic}")):
        client = Client("i" * 1024, [topic], login=login(name))
        largest = publish(topic, bytes(16 * MIB - 2 - len(topic)))
        client.send(publish("forbidden", bytes(16 * MIB - 11)) + largest)
        client.expect(largest)


def check_file_that_is_replaced():
    with broker_with_users(DASH) as process:
        replace_file(user("renamed"))
        reload(process)
        Client("p", login=login("renamed"))
        pathlib.Path("users").write_text(user("in-place"))
        reload(process)
        Client("p", login=login("in-place"))


def check_pipe_is_read_only_once():
    os.mkfifo("pipe")
    pool.submit(pathlib.Path("pipe").write_text, DASH)
    with LOG.open("w") as log, broker(log, "pipe") as process:
        reload(process, "a pipe can be read only once")
        Client("p", login=login("dash"))


if __name__ == "__main__":
    run_checks(globals())
