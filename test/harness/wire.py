"""Builds packets. It follows the standard, and shares nothing with the broker's code."""
import struct

MIB = 1 << 20
PING, PONG, DISCONNECT = b"\xc0\x00", b"\xd0\x00", b"\xe0\x00"
GRANTED, REFUSED = 0, 0x80  # a SUBACK's codes


def frame(first_byte, body):
    head, left = [first_byte], len(body)
    while left > 127:
        head.append(128 + left % 128)
        left //= 128
    return bytes(head + [left]) + body


def number(value):
    return struct.pack(">H", value)


def field(text):
    encoded = text.encode()
    return number(len(encoded)) + encoded


def connect(name, will=(), keep_alive=0, kept=False, login=()):
    """`will` is a topic and a payload, and `login` is a user name and a password."""
    flags = (0x04 if will else 0) | (0 if kept else 0x02) | (0xC0 if login else 0)
    header = field("MQTT") + bytes([4, flags]) + number(keep_alive)
    return frame(0x10, header + b"".join(map(field, [name, *will, *login])))


def connack(code=0, resumes=False):
    return frame(0x20, bytes([resumes, code]))


def publish(topic, payload=b"", retain=False):
    return frame(0x30 + retain, field(topic) + payload)


def publish_at_qos_2(topic, packet_id):
    return frame(0x34, field(topic) + number(packet_id))


def pubrec(packet_id):
    return frame(0x50, number(packet_id))


def pubrel(packet_id):
    return frame(0x62, number(packet_id))


def subscribe(filters, packet_id=1):
    return frame(0x82, number(packet_id) + b"".join(field(each) + b"\x00" for each in filters))


def suback(codes, packet_id=1):
    return frame(0x90, number(packet_id) + bytes(codes))


def unsubscribe(filters):
    return frame(0xA2, number(1) + b"".join(map(field, filters)))


UNSUBACK = frame(0xB0, number(1))
