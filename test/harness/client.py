"""An MQTT client on a real socket."""
import contextlib
import socket

from harness.process import PORT
from harness.wire import (
    DISCONNECT, GRANTED, MIB, PING, PONG, UNSUBACK, connack, connect, publish, suback, subscribe,
    unsubscribe,
)


def dial():
    return socket.create_connection(("127.0.0.1", PORT), timeout=30)


def expect_no_reply(connection, within):
    """The broker has to close it within that many seconds."""
    connection.settimeout(within)
    with contextlib.suppress(ConnectionResetError):
        assert connection.recv(1) == b""


class Refused(Exception):
    def __init__(self, code):
        self.code = code


class Client:
    def __init__(
        self, name, filters=(), will=False, keep_alive=0, kept=False, resumes=False, login=()
    ):
        """`will` is a topic and a payload, or True for the client's name on the topic "will"."""
        self.socket = dial()
        self.input = self.socket.makefile("rb")
        will = ("will", name) if will is True else will or ()
        self.send(connect(name, will, keep_alive, kept or resumes, login))
        reply = self.input.read(4)
        if len(reply) == 4 and reply[3] and reply == connack(reply[3]):
            self.close()
            raise Refused(reply[3])
        assert reply == connack(resumes=resumes), f"its CONNECT was answered with {reply}"
        if filters:
            self.subscribe(filters)

    def send(self, data):
        self.socket.sendall(data)

    def read(self, size):
        heard = self.input.read(size)
        assert len(heard) == size, f"it was closed after {len(heard) / size:.0%}"
        return heard

    def expect(self, data):
        got = self.input.read(len(data))
        assert got == data, f"expected {len(data)} bytes, {data[:40]}, and got {len(got)}, {got[:40]}"

    def expect_in_any_order(self, packets):
        """Each has a body of under 128 bytes."""
        heads = (self.input.read(2) for _ in packets)
        assert sorted(head + self.input.read(head[1]) for head in heads) == sorted(packets)

    def subscribe(self, filters, code=GRANTED):
        self.send(subscribe(filters))
        self.expect(suback([code] * len(filters)))

    def unsubscribe(self, filters):
        self.send(unsubscribe(filters))
        self.expect(UNSUBACK)

    def publish(self, topics, retain=False):
        self.send(b"".join(publish(topic, b"1", retain) for topic in topics))
        self.sync()

    def sync(self):
        """Checks that the broker has handled all that was sent, and has nothing else to say."""
        self.send(PING)
        self.expect(PONG)

    def expect_end(self):
        """Returns how many bytes came before the broker closed the connection."""
        count = 0
        with contextlib.suppress(ConnectionResetError):
            while chunk := self.input.read1(MIB):
                count += len(chunk)
        return count

    def leave(self):
        self.send(DISCONNECT)
        self.expect_end()
        self.close()

    def close(self):
        self.input.close()
        self.socket.close()
