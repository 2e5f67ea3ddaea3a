#!/usr/bin/env python3
"""Tries the built broker on what a simulation can't show: real sockets, and the largest sizes."""
import contextlib
import os
import socket
import struct
import subprocess
import threading
import time

PORT = int(os.environ["PORT"])
MIB = 1 << 20
PING, PONG, DISCONNECT = b"\xc0\x00", b"\xd0\x00", b"\xe0\x00"


def frame(first_byte, body):
    head, left = [first_byte], len(body)
    while left > 127:
        head.append(128 + left % 128)
        left //= 128
    return bytes(head + [left]) + body


def field(text):
    return struct.pack(">H", len(text)) + text.encode()


def publish(topic, payload=b"", retain=False):
    return frame(0x30 + retain, field(topic) + payload)


class Refused(Exception):
    def __init__(self, code):
        self.code = code


class Client:
    def __init__(
        self, name, filters=(), will=False, keep_alive=0, kept=False, resumes=False, login=()
    ):
        """`will` is a topic and a payload, or True for the client's name on the topic "will"."""
        self.socket = socket.create_connection(("127.0.0.1", PORT), timeout=30)
        self.input = self.socket.makefile("rb")
        flags = (0x04 if will else 0) | (0 if kept or resumes else 0x02) | (0xC0 if login else 0)
        header = field("MQTT") + struct.pack(">BBH", 4, flags, keep_alive)
        fields = [name, *(["will", name] if will is True else will or []), *login]
        self.send(frame(0x10, header + b"".join(map(field, fields))))
        reply = self.input.read(4)
        if reply[:3] == b"\x20\x02\x00" and reply[3]:
            self.close()
            raise Refused(reply[3])
        assert reply == bytes([0x20, 2, resumes, 0]), f"its CONNECT was answered with {reply}"
        if filters:
            self.subscribe(filters)

    def send(self, data):
        self.socket.sendall(data)

    def expect(self, data):
        got = self.input.read(len(data))
        assert got == data, f"expected {len(data)} bytes, {data[:40]}, and got {len(got)}, {got[:40]}"

    def expect_in_any_order(self, packets):
        """Each has a body of under 128 bytes."""
        heads = (self.input.read(2) for _ in packets)
        assert sorted(head + self.input.read(head[1]) for head in heads) == sorted(packets)

    def subscribe(self, filters, code=0):
        self.send(frame(0x82, b"\x00\x01" + b"".join(field(each) + b"\x00" for each in filters)))
        self.expect(frame(0x90, b"\x00\x01" + bytes([code] * len(filters))))

    def unsubscribe(self, filters):
        self.send(frame(0xA2, b"\x00\x01" + b"".join(map(field, filters))))
        self.expect(b"\xb0\x02\x00\x01")

    def publish(self, topics, retain=False):
        self.send(b"".join(publish(topic, b"1", retain) for topic in topics))
        self.sync()

    def sync(self):
        """Checks that the broker has handled all that was sent, and has nothing else to say."""
        self.send(PING)
        self.expect(PONG)

    def expect_end(self):
        """Returns how many bytes came before the broker closed the connection."""
        count = 0
        with contextlib.suppress(ConnectionResetError):
            while chunk := self.input.read1(MIB):
                count += len(chunk)
        return count

    def leave(self):
        self.send(DISCONNECT)
        self.expect_end()
        self.close()

    def close(self):
        self.input.close()
        self.socket.close()


@contextlib.contextmanager
def broker(log=None, users=None, flags=(), **settings):
    command = [os.environ["PROGRAM"], "--listen", f"127.0.0.1:{PORT}", *flags]
    command += ["--users", users] if users else []
    environment = {**os.environ, **settings}
    process = subprocess.Popen(command, stdout=subprocess.PIPE, stderr=log, env=environment)
    try:
        assert process.stdout.readline().startswith(b"listening"), "the broker didn't start"
        yield process
        process.terminate()
        assert process.wait(20) == 0, "the broker didn't stop cleanly"
    finally:
        process.kill()
        process.wait()


def cost(process, action):
    """The seconds of processor time that the broker spends on the action. It has only one core, so
    that's how long the other clients wait, and a busy machine doesn't add to it."""

    def used():
        with open(f"/proc/{process.pid}/stat") as stat:
            ticks = stat.read().rpartition(")")[2].split()[11:13]
        return sum(map(int, ticks)) / os.sysconf("SC_CLK_TCK")

    before = used()
    action()
    return used() - before


def check_goodbye_before_reset():
    """Closing with unread input resets a connection, which mustn't hide the goodbye before that."""
    with broker():
        watcher, sender = Client("watcher", ["will"]), Client("sender")
        for n in range(100):
            lamp = Client(f"lamp{n}", ["news"], will=True)
            sender.send(publish("news", bytes(1000)) * (1 + 100 * n))
            lamp.input.peek(1)
            lamp.send(DISCONNECT)
            lamp.close()
        sender.sync()
        Client("vanished", will=True).close()
        watcher.expect(publish("will", b"vanished"))
        time.sleep(1.5)
        watcher.sync()


def check_goodbye_before_reconnect():
    with broker():
        watcher = Client("watcher", ["will"])
        for _ in range(50):
            lamp = Client("lamp", will=True)
            lamp.send(publish("news", bytes(20)) * 1000 + DISCONNECT)
            lamp.close()
        Client("lamp").sync()
        watcher.sync()


def check_goodbye_behind_slow_work():
    """The goodbye arrives at once, but the messages before it take longer than the broker allows."""
    with broker():
        watcher = Client("watcher", ["will"])
        idlers = [Client(f"idler{n}", [f"+/{n}-{k}" for k in range(1000)]) for n in range(300)]
        lamp = Client("lamp", will=True)
        lamp.send(publish("a/b") * 8000 + DISCONNECT)
        lamp.close()
        Client("lamp").sync()
        watcher.sync()
        idlers[0].sync()


def check_flood_loses_its_id():
    with broker():
        watcher, lamp = Client("watcher", ["will"]), Client("lamp", will=True)

        def flood():
            with contextlib.suppress(OSError):
                while True:
                    lamp.send(publish("news", bytes(20)) * 10_000)

        threading.Thread(target=flood, daemon=True).start()
        Client("lamp").sync()
        watcher.expect(publish("will", b"lamp"))


def check_keep_alive():
    with broker():
        watcher = Client("watcher", ["will"])
        start = time.monotonic()
        silent = Client("silent", will=True, keep_alive=1)
        watcher.expect(publish("will", b"silent"))
        assert time.monotonic() - start >= 1.5
        assert silent.expect_end() == 0


def check_largest_packet():
    with broker():
        topic = "/".join(["x" * 326] * 200).ljust(65_535, "x")
        largest = publish(topic, os.urandom(16 * MIB - 2 - len(topic)))
        readers = [Client(f"reader{n}", [topic]) for n in range(10)]
        sender = Client("sender")
        sender.send(largest)
        for reader in readers:
            reader.expect(largest)
        sender.send(b"\x30\x81\x80\x80\x08")
        assert sender.expect_end() == 0


def check_stuck_reader():
    with broker():
        stuck, reader = Client("stuck", ["news"], will=True), Client("reader", ["news"])
        watcher, sender = Client("watcher", ["will"]), Client("sender")
        news = publish("news", bytes(MIB))
        for _ in range(160):
            sender.send(news)
            reader.expect(news)
        watcher.expect(publish("will", b"stuck"))
        assert stuck.expect_end() < 160 * MIB


def check_full_retained_store():
    with broker():
        sender, kept = Client("sender"), 0
        messages = [publish(f"t/{n:06}", bytes(100), retain=True) for n in range(300_000)]
        with contextlib.suppress(OSError):
            sender.send(b"".join(messages))
        assert sender.expect_end() == 0
        reader = Client("reader", ["#"] + [f"+/{n}/+" for n in range(999)])
        reader.send(PING)
        while reader.input.peek(1)[0] != PONG[0]:
            reader.expect(messages[kept])
            kept += 1
        assert 150_000 < kept < len(messages), kept


def check_publish_past_deep_filters():
    with broker() as process:
        filters = ["a/" * (n % 199) + "+/" + "a/" * (198 - n % 199) + f"{n}" for n in range(1000)]
        clients = [Client(f"client{n}", filters) for n in range(10)]
        assert cost(process, lambda: clients[0].publish(["a/" * 199 + "b"])) < 0.3


def check_unsubscribe_from_deep_filters():
    with broker() as process:
        client = Client("client", ["a/" * 199 + f"{n}" for n in range(1000)])
        assert cost(process, lambda: client.unsubscribe(["a/" * 199 + "b"] * 5000)) < 0.8


def check_subscribe_on_deep_retained_topics():
    with broker() as process:
        client = Client("client")
        client.publish(["a/" * 20 + f"{n}" for n in range(50_000)], retain=True)
        filters = ["+/" + "a/" * 19 + f"x{n}" for n in range(1000)]
        assert cost(process, lambda: client.subscribe(filters)) < 0.5


def check_publish_past_abandoned_sessions():
    with broker() as process:
        for n in range(3000):
            Client(f"dashboard{n}", ["#"], kept=True).leave()
        sender = Client("sender")
        assert cost(process, lambda: sender.publish(["news"] * 10_000)) < 0.2


def check_backlogs_fill_memory():
    with broker(STET_MEMORY="100M"):
        stuck = [Client(f"stuck{n}", [f"news/{n}"]) for n in range(4)]
        reader, sender = Client("reader", ["news/+"]), Client("sender")
        for n in range(300):
            news = publish(f"news/{n % 4}", bytes(MIB))
            sender.send(news)
            reader.expect(news)
        for client in stuck:
            assert client.expect_end() < 75 * MIB


def check_kept_data_fills_memory():
    with broker(STET_MEMORY="64M"):
        reader, sender, hoarder = Client("reader", ["news"]), Client("sender"), Client("hoarder")
        with contextlib.suppress(OSError):
            for n in range(6_000):
                hoarder.send(publish(f"kept/{n}", bytes(10_000), retain=True))
        assert hoarder.expect_end() == 0
        sender.send(frame(0x82, b"\x00\x01" + field("more") + b"\x00"))
        sender.expect(b"\x90\x03\x00\x01\x80")
        with socket.create_connection(("127.0.0.1", PORT), timeout=30) as keeper:
            keeper.sendall(frame(0x10, field("MQTT") + b"\x04\x00\x00\x00" + field("keeper")))
            assert keeper.recv(4) == b"\x20\x02\x00\x03"
        sender.send(publish("news", b"still here"))
        reader.expect(publish("news", b"still here"))
        sender.send(b"".join(publish(f"kept/{n}", retain=True) for n in range(6_000)))
        sender.send(publish("news", b"room again", retain=True))
        reader.expect(publish("news", b"room again"))


def check_filters_that_would_overfill_memory():
    with broker(STET_MEMORY="128M"):
        client = Client("client")
        client.subscribe([("x" * 70 + "/") * 199 + f"{n}" for n in range(1000)], code=0x80)
        client.subscribe(["news"])


def check_backlogs_that_grow_together():
    with broker(STET_MEMORY="100M"):
        stuck, sender = [Client(f"stuck{n}", ["news"]) for n in range(420)], Client("sender")
        sender.send(publish("news", bytes(MIB)) * 5)  # This fills their sockets.
        sender.sync()
        time.sleep(0.5)
        sender.publish(["news"] * 20_000)
        for client in stuck:
            client.close()


def check_slow_reader_does_not_set_the_pace():
    """It frees a little memory now and then, which mustn't earn it more time to catch up."""
    with broker(STET_MEMORY="64M"):
        slow, watcher = Client("slow", ["news"], will=True), Client("watcher", ["will"])
        sender = Client("sender")

        def read_slowly():
            with contextlib.suppress(OSError):
                while slow.socket.recv(50_000):
                    time.sleep(0.05)

        threading.Thread(target=read_slowly, daemon=True).start()
        sender.send(publish("news", bytes(100)) * 400_000)
        watcher.expect(publish("will", b"slow"))


def check_unreleased_messages_fill_memory():
    with broker(STET_MEMORY="64M"):
        messages = b"".join(frame(0x34, field("t") + struct.pack(">H", n)) for n in range(1, 65_536))
        for hoarder in [Client(f"hoarder{n}", kept=True) for n in range(60)]:
            with contextlib.suppress(OSError):
                hoarder.send(messages + DISCONNECT)
            hoarder.expect_end()
        newcomer = Client("newcomer")
        newcomer.send(frame(0x34, field("t") + b"\x00\x07"))
        newcomer.expect(b"\x50\x02\x00\x07")


def check_many_clients():
    with broker():
        devices = [Client(f"device{n}", ["all", f"device/{n}/#"]) for n in range(500)]
        dashboard = Client("dashboard", ["status/#", "status/+"])
        stream = b"".join(publish("status/1", b"%d" % n) for n in range(200_000))
        sending = threading.Thread(target=devices[0].send, args=[stream + publish("all")])
        sending.start()
        dashboard.expect(stream)
        sending.join()
        for device in devices:
            device.expect(publish("all"))
            device.sync()


if __name__ == "__main__":
    for name, check in list(globals().items()):
        if name.startswith("check_"):
            began = time.monotonic()
            check()
            print(f"{name}: {time.monotonic() - began:.1f} s", flush=True)
