"""Fills a broker's memory with kept sessions."""
from harness.client import Client, Refused
from harness.wire import GRANTED, publish_at_qos_2, suback, subscribe


def long_filter(name, n):
    return f"{name}-{n}".ljust(65_000, "x")


# What a session's filters can be like, and how long its client's id is.
SHAPES = {
    "long": (long_filter, 1),
    "just too long for a size class": (lambda name, n: f"{name}-{n}".ljust(16_385, "x"), 1),
    "deep": (lambda name, n: f"{name}-{n}/" * 199 + "x", 1),
    "deep and empty": (lambda name, n: "/" * 199 + f"{name}-{n}", 1),
    "deep and long": (lambda name, n: ("x" * 257 + "/") * 199 + f"{name}-{n}", 1),
    "short": (lambda name, n: f"{name}-{n}", 1),
    "short, with a long id": (lambda name, n: f"{name[-5:]}-{n}", 1024),
}


def is_granted(client, filters):
    client.send(subscribe(filters))
    granted = suback([GRANTED] * len(filters))
    return client.input.read(len(granted)) == granted


def hoard(name, make_filter, batch=1):
    """Leaves a kept session with all the filters that it's granted, and returns their number."""
    try:
        client = Client(name, kept=True)
    except Refused:
        return 0
    count = 0
    while is_granted(client, [make_filter(name, count + n) for n in range(batch)]):
        count += batch
    client.leave()
    return count


def all_qos_2_messages():
    """One for each packet id. A session keeps each id until it's released."""
    return b"".join(publish_at_qos_2("t", n) for n in range(1, 65_536))
