#!/usr/bin/env python3
"""Subscribes while much is retained. Topics that a SUBSCRIBE rules out before its first wildcard
mustn't slow it.
"""
from harness import run_checks
from harness.client import Client
from harness.process import allow_all_files, broker, cost
from harness.wire import GRANTED, publish, suback, subscribe


def check_10000_devices_at_once():
    def subscribe_all(stem, expected):
        for n, device in enumerate(devices):
            device.send(subscribe([f"{stem}/{n}/#"]))
        other.sync()
        for n, device in enumerate(devices):
            device.expect(suback([GRANTED]))
            device.expect_in_any_order(expected(n))

    def kept(n):
        return [publish(f"fleet/{n}/m{k}", b"21", retain=True) for k in range(18)]

    allow_all_files()
    with broker() as process:
        other = Client("other")
        other.send(b"".join(message for n in range(10_000) for message in kept(n)))
        other.sync()
        devices = [Client(f"device{n}") for n in range(10_000)]
        assert cost(process, lambda: subscribe_all("cmd", lambda _: [])) < 2
        assert cost(process, lambda: subscribe_all("fleet", kept)) < 3
        for device in devices:
            device.sync()


# None of these matches a retained topic, and each differs from them all before any wildcard.
SUBSCRIBES = {
    "at the first level": ["cmd/1/#"],
    "at the last level before the wildcard": ["fleet/1/b/+"],
    "by a level that begins as theirs do": ["fleet/1/a/#", "flee/#"],
    "with a wildcard in the middle": ["fleet/2/+/t"],
    "by an empty level": ["/#", "fleet//#"],
    "by ending above them": ["fleet", "fleet/1", "cmd/#"],
    "on either side of them": ["a/#", "z/#"],
    "in many filters": [f"fleet/1/{n}/+" for n in range(40)],
}


def check_any_filters_that_rule_the_topics_out():
    def time_each():
        def repeat(filters):
            for _ in range(300):
                client.subscribe(filters)

        return {how: cost(process, lambda: repeat(filters)) for how, filters in SUBSCRIBES.items()}

    with broker() as process:
        client = Client("client")
        empty = time_each()
        client.publish([f"fleet/1/a{n}/t" for n in range(150_000)], retain=True)
        slowed = {how: took for how, took in time_each().items() if took > 0.1 + 2 * empty[how]}
        assert not slowed, slowed


if __name__ == "__main__":
    run_checks(globals())
