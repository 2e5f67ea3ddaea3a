import ./wire { field, frame }

fn parse_bytes(bytes: [u8]) -> Packet { parse(first_frame(bytes) else panic("it's incomplete")) }

test "a frame is found once all of it has arrived, at each size of length" {
  body = List.filled(each(0, 127, 128, 16_383, 16_384, 2_097_151, 2_097_152), u8(7))
  bytes = frame(0x30, body)
  expect first_frame(bytes + wire.ping) == Frame { first_byte: 0x30, body, size: bytes.size }
  expect first_frame(bytes[..bytes.size - 1]) is none
}

test "a frame that's too large is refused before its body arrives" {
  expect first_frame([0x30, 0x80, 0x80, 0x80, 0x08]) is none
  expect first_frame([0x30, 0x81, 0x80, 0x80, 0x08]) fails :too_large
}

expect first_frame([]) is none
expect first_frame([0x30, 0x80, 0x80, 0x80, 0x80]) fails :malformed

test "a CONNECT's fields are read, with its credentials" {
  bytes = wire.connect("lamp", 0xC2, 300, field("ann") + field([0, 0xFF]))
  expect parse_bytes(bytes) == :connect(Connect {
    client_id: "lamp",
    is_clean_session: true,
    keep_alive_seconds: 300,
    user_name: "ann",
    password: [0, 0xFF],
  })
}

test "a CONNECT whose flags contradict each other is malformed" {
  will = field("gone") + field("")
  bytes = each(
    wire.connect("a", 0x03),
    wire.connect("a", 0x0A),
    wire.connect("a", 0x12),
    wire.connect("a", 0x22),
    wire.connect("a", 0x1E, rest: will),
    wire.connect("a", 0x42, rest: field("secret")),
  )
  expect parse_bytes(bytes) fails :malformed
}

test "a packet with wrong flags, missing or extra bytes, or bad text is malformed" {
  bytes = each(
    frame(0xC1, []),
    frame(0xE2, []),
    frame(0xE0, [0]),
    frame(0x00, []),
    frame(0xF0, []),
    wire.accepted,
    frame(0x10, field("HTTP")),
    wire.connect("a", 0x82),
    wire.connect("a", rest: [0]),
    wire.connect("a\u{0}"),
    wire.connect("a", 0x82, rest: field([0xED, 0xA0, 0x80])),
  )
  expect parse_bytes(bytes) fails :malformed
}

test "other versions of MQTT are told apart from nonsense" {
  body = each(concat([field("MQIsdp"), [3]]), concat([field("MQTT"), [5]]))
  expect parse_bytes(frame(0x10, body)) fails :unsupported_version
}

test "any body is read or refused" (first_byte: u8, body: List<u8>) {
  _ = parse_bytes(frame(first_byte, body)) catch _ { return }
}

test "a bad topic, filter, QoS or packet id is malformed" {
  bytes = each(
    wire.publish("", "x"),
    wire.publish("a/+", "x"),
    wire.connect("a", 0x06, rest: field("a/#") + field("x")),
    frame(0x36, concat([field("a"), [0, 1]])),
    frame(0x38, field("a")),
    frame(0x32, concat([field("a"), [0, 0]])),
    frame(0x60, [0, 1]),
    wire.subscribe([]),
    wire.subscribe(["a", "a/#/b"]),
    wire.subscribe(["a"], qos: 3),
    wire.unsubscribe([]),
    wire.unsubscribe([""]),
    frame(0x80, concat([[0, 1], field("a"), [0]])),
    frame(0x82, concat([[0, 0], field("a"), [0]])),
    frame(0x82, concat([[0, 1], field("a")])),
  )
  expect parse_bytes(bytes) fails :malformed
}

test "a packet has at most 10,000 filters" {
  expect parse_bytes(wire.subscribe(List.filled(10_000, "a"[..]))) is :subscribe(_, _)
  expect parse_bytes(wire.subscribe(List.filled(10_001, "a"[..]))) fails :too_large
}
