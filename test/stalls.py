#!/usr/bin/env python3
"""Checks that no packet holds the other clients up for much longer than it took to send the broker
all that it holds. That fails if a step's work is the product of two things that clients choose, such
as filters and topics. It compares two times on the same machine, so a slow one passes too.
"""
import itertools

from harness.client import Client
from harness.process import broker, cost

LEAST = 0.1  # seconds, since processor time is counted in ticks
DEPTHS = [3, 20, 199]

# Where the nth filter has its wildcards, given the position of its last name.
WILDCARDS = {
    "none": lambda n, last: {},
    "first": lambda n, last: {0: "+"},
    "anywhere": lambda n, last: {n % last: "+"},
    "in patterns": lambda n, last: {at: "+" for at in range(last) if n >> at % 10 & 1},
    "at the end too": lambda n, last: {n % last: "+", last + 1: "#"},
}


def topic(depth, name):
    return "a/" * (depth - 1) + str(name)


def filters(depth, wildcards, owner):
    """They match every topic up to its last level, so that none is ruled out early."""
    for n in range(1000):
        levels = dict(enumerate(topic(depth, f"{owner}-{n}").split("/")))
        yield "/".join({**levels, **WILDCARDS[wildcards](n, depth - 1)}.values())


def with_many_filters(process, depth, wildcards):
    def join():
        for name in "abcd":
            clients.append(Client(name, list(filters(depth, wildcards, name)), kept=True))

    clients, unknown = [], list(filters(depth, wildcards, "nobody"))
    return cost(process, join), {
        "PUBLISH": lambda: clients[0].publish([topic(depth, "news")]),
        "UNSUBSCRIBE": lambda: clients[0].unsubscribe(unknown * 2),
        "DISCONNECT": lambda: clients[1].leave(),
        "CONNECT that resumes": lambda: clients.append(Client("b", resumes=True)),
        "CONNECT that takes over": lambda: Client("c").sync(),
    }


def with_many_topics(process, depth, wildcards):
    def load():
        client.subscribe(wanted)
        client.unsubscribe(wanted)
        client.publish(topics, retain=True)

    client, wanted = Client("client"), list(filters(depth, wildcards, "client"))
    topics = [topic(depth, n) for n in range(600_000 // (depth + 3))]
    return cost(process, load), {
        "PUBLISH": lambda: client.publish(topics[:1], retain=True),
        "SUBSCRIBE": lambda: client.subscribe(wanted),
    }


stalls = []
for state, *shape in itertools.product([with_many_filters, with_many_topics], DEPTHS, WILDCARDS):
    with broker() as process:
        loading, packets = state(process, *shape)
        for name, send in packets.items():
            if (took := cost(process, send)) > LEAST + 2 * loading:
                stalls.append(f"{name} {state.__name__} {shape}: {took:.2f} s, loading {loading:.2f} s")
assert not stalls, "\n".join(["", *stalls])
