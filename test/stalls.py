#!/usr/bin/env python3
"""Checks that no packet holds the other clients up for long."""
import itertools

from harness import run_checks
from harness.client import Client
from harness.process import broker, cost

LEAST = 0.1  # seconds, since processor time is counted in ticks
DEPTHS = [3, 20, 199]

# Where the nth filter has its wildcards, given the position of its last name.
WILDCARDS = {
    "none": lambda n, last: {},
    "first": lambda n, last: {0: "+"},
    "anywhere": lambda n, last: {n % last: "+"},
    "in patterns": lambda n, last: {at: "+" for at in range(last) if n >> at % 10 & 1},
    "at the end too": lambda n, last: {n % last: "+", last + 1: "#"},
}


def topic(depth, name):
    return "a/" * (depth - 1) + str(name)


def filters(depth, wildcards, owner):
    """They match every topic up to its last level, so that none is ruled out early."""
    for n in range(1000):
        levels = dict(enumerate(topic(depth, f"{owner}-{n}").split("/")))
        yield "/".join({**levels, **WILDCARDS[wildcards](n, depth - 1)}.values())


def with_many_filters(process, depth, wildcards):
    def join():
        for name in "abcd":
            clients.append(Client(name, list(filters(depth, wildcards, name)), kept=True))

    clients, unknown = [], list(filters(depth, wildcards, "nobody"))
    return cost(process, join), {
        "PUBLISH": lambda: clients[0].publish([topic(depth, "news")]),
        "UNSUBSCRIBE": lambda: clients[0].unsubscribe(unknown * 2),
        "DISCONNECT": lambda: clients[1].leave(),
        "CONNECT that resumes": lambda: clients.append(Client("b", resumes=True)),
        "CONNECT that takes over": lambda: Client("c").sync(),
    }


def with_many_topics(process, depth, wildcards):
    def load():
        client.subscribe(wanted)
        client.unsubscribe(wanted)
        client.publish(topics, retain=True)

    client, wanted = Client("client"), list(filters(depth, wildcards, "client"))
    topics = [topic(depth, n) for n in range(600_000 // (depth + 3))]
    return cost(process, load), {
        "PUBLISH": lambda: client.publish(topics[:1], retain=True),
        "SUBSCRIBE": lambda: client.subscribe(wanted),
    }


def check_each_packet_against_the_time_to_load():
    """No packet may take much longer than it took to send the broker all that it holds. That fails
    if a step's work is the product of two things that clients choose, such as filters and topics.
    It compares two times on the same machine, so a slow one passes too.
    """
    stalls, states = [], [with_many_filters, with_many_topics]
    for state, *shape in itertools.product(states, DEPTHS, WILDCARDS):
        with broker() as process:
            loading, packets = state(process, *shape)
            for name, send in packets.items():
                if (took := cost(process, send)) > LEAST + 2 * loading:
                    times = f"{took:.2f} s, loading {loading:.2f} s"
                    stalls.append(f"{name} {state.__name__} {shape}: {times}")
    assert not stalls, "\n".join(["", *stalls])


def check_publish_past_deep_filters():
    with broker() as process:
        filters = ["a/" * (n % 199) + "+/" + "a/" * (198 - n % 199) + f"{n}" for n in range(1000)]
        clients = [Client(f"client{n}", filters) for n in range(10)]
        assert cost(process, lambda: clients[0].publish(["a/" * 199 + "b"])) < 0.3


def check_unsubscribe_from_deep_filters():
    with broker() as process:
        client = Client("client", ["a/" * 199 + f"{n}" for n in range(1000)])
        assert cost(process, lambda: client.unsubscribe(["a/" * 199 + "b"] * 5000)) < 0.8


def check_subscribe_on_deep_retained_topics():
    with broker() as process:
        client = Client("client")
        client.publish(["a/" * 20 + f"{n}" for n in range(50_000)], retain=True)
        filters = ["+/" + "a/" * 19 + f"x{n}" for n in range(1000)]
        assert cost(process, lambda: client.subscribe(filters)) < 0.5


def check_publish_past_abandoned_sessions():
    with broker() as process:
        for n in range(3000):
            Client(f"dashboard{n}", ["#"], kept=True).leave()
        sender = Client("sender")
        assert cost(process, lambda: sender.publish(["news"] * 10_000)) < 0.2


if __name__ == "__main__":
    run_checks(globals())
