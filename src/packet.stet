// Reads the packets that clients send. Numbers in brackets are sections of the MQTT 3.1.1 standard.
must only panic explicitly

import cursor { Cursor }
import ./message { Message, Payload }
import ./outgoing { framed, sized }
import ./topic { Filter, Topic }

const max_body_size = message.max_payload_size
const max_connect_size = 10 + 5 * (2 + 65_535)  // a header, an id, a will and credentials [3.1]
const max_filters = 10_000                      // in one packet
const max_length_bytes = 4
const supported_level = 4

pub type Packet =
  | connect(Connect)
  | publish(published: Frozen<Message>, qos: Qos)
  | release(packet_id: u16)
  | subscribe(packet_id: u16, filters: List<Filter>)
  | unsubscribe(packet_id: u16, filters: List<Filter>)
  | ping
  | disconnect

pub data Connect {
  client_id: Text,
  is_clean_session: Bool,
  keep_alive_seconds: u16,
  will: Frozen<Message>? = none,
  user_name: Text? = none,
  password: List<u8>? = none,
}

// How a message gets from its sender to the broker [4.3]. From there on it's always at most once.
pub type Qos = at_most_once | at_least_once(packet_id: u16) | exactly_once(packet_id: u16)

pub table Invalid     | explanation: Literal {
  malformed           | "it sent a packet that breaks the protocol"
  too_large           | "it sent a packet that's too large"
  unsupported_version | "it speaks another version of MQTT"
}

// One packet whose fields haven't been read yet. `size` is how much of the input it takes up.
pub data Frame { first_byte: u8, body: [u8], size: Size }

// Returns the frame that the input begins with, or none if more of it has to arrive [2.2].
pub fn first_frame(input: [u8], max_size: Size = max_body_size) -> Frame? fails Invalid {
  claim if input.starts_with([0xE0, 0]) {
    succeeds and result is some(frame) and frame.first_byte == 0xE0 and frame.body.is_empty()
  }

  claim if succeeds and result is some(frame) { input.first() == frame.first_byte }
  claim every first_byte: u8 {
    every body: Payload {
      if input.starts_with(framed(first_byte, body)) and body.size > max_size { fails }
    }
  }

  claim every first_byte: u8 {
    every body: Payload {
      if input.starts_with(framed(first_byte, body)) and body.size <= max_size {
        succeeds
          and result is some(frame)
          and frame.first_byte == first_byte
          and frame.body == body
          and frame.size == framed(first_byte, body).size
      }
    }
  }

  var body_size = 0, place_value = 1
  for at in 1..=max_length_bytes {
    byte = try input.get(at)
    body_size += Int(byte & 0x7F) * place_value
    if body_size > max_size { fail :too_large }
    if byte < 0x80 {
      size = at + 1 + body_size
      return Frame { first_byte: input[0], body: try input.slice(at + 1, size), size }
    }

    place_value *= 0x80
  }

  fail :malformed
}

// Fails as soon as the first of a connection's input can't be the start of a CONNECT [3.1].
pub fn check_opening(input: [u8]) fails Invalid {
  claim if succeeds and input.first() is some(first_byte) { first_byte == 0x10 }
  claim every body: Payload {
    if input.starts_with(framed(0x10, body)) { succeeds == (body.size <= max_connect_size) }
  }

  if input.first() is some(first_byte) and first_byte != 0x10 { fail :malformed }
  _ = first_frame(input, max_connect_size)
}

// How much of the input is whole frames, before the first that's a DISCONNECT.
pub fn size_before_goodbye(input: [u8]) -> Int fails Invalid {
  var size = 0
  while first_frame(input[size..]) is some(frame) and frame.first_byte != 0xE0 {
    size += frame.size
  }

  size
}

// Whether the packet says what these bytes do.
spec fn is_spelled(packet: Packet, first_byte: u8, body: [u8]) -> Bool {
  match packet {
    :connect(connect) => first_byte == 0x10 and connect.is_spelled(body)
    :publish(published, qos) =>
      first_byte / 16 == 3 and is_publish(published.value, qos, first_byte % 16, body)
    :release(id) => first_byte == 0x62 and body == big_endian_bytes(id, 2)
    :subscribe(id, filters) => first_byte == 0x82
      and body.starts_with(big_endian_bytes(id, 2))
      and are_listed(filters, body[2..], true)
    :unsubscribe(id, filters) => first_byte == 0xA2
      and body.starts_with(big_endian_bytes(id, 2))
      and are_listed(filters, body[2..], false)
    :ping => first_byte == 0xC0 and body.is_empty()
    :disconnect => first_byte == 0xE0 and body.is_empty()
  }
}

spec fn Connect.is_spelled(self, body: [u8]) -> Bool {
  flags = body.get(7) else return false
  head = sized("MQTT") + [4, flags] + big_endian_bytes(@keep_alive_seconds, 2) + sized(@client_id)
  tail = credential_bytes(@user_name, @password)
  @is_clean_session == ((flags & 0x02) != 0)
    and (@user_name is not none) == ((flags & 0x80) != 0)
    and (@password is not none) == ((flags & 0x40) != 0)
    and if @will is some(will) {
      (flags & 0x04) != 0
        and will.should_retain == ((flags & 0x20) != 0)
        and body.starts_with(head + sized(will.topic.name) + sized(will.payload) + tail)
    } else {
      (flags & 0x04) == 0 and body.starts_with(head + tail)
    }
}

spec fn credential_bytes(user_name: Text?, password: List<u8>?) -> [u8] {
  (if user_name is some(text) { sized(text) } else { [] })
    + if password is some(bytes) { sized(bytes) } else { [] }
}

spec fn is_publish(published: Message, qos: Qos, flags: Int, body: [u8]) -> Bool {
  name = sized(published.topic.name)
  published.should_retain == (flags % 2 == 1) and match qos {
    :at_most_once => flags / 2 == 0 and body == name + published.payload
    :at_least_once(id) =>
      flags / 2 % 4 == 1 and body == name + big_endian_bytes(id, 2) + published.payload
    :exactly_once(id) =>
      flags / 2 % 4 == 2 and body == name + big_endian_bytes(id, 2) + published.payload
  }
}

// The texts that follow one another in `bytes`, each with a byte after it if `has_qos`.
spec fn texts_in(bytes: [u8], has_qos: Bool) -> [[u8]] {
  size = bytes.be16(0) else return []
  next = 2 + Int(size) + (if has_qos { 1 } else { 0 })
  if next > bytes.size { [] } else { [bytes[2..2 + Int(size)]] + texts_in(bytes[next..], has_qos) }
}

spec fn are_listed(filters: [Filter], bytes: [u8], has_qos: Bool) -> Bool {
  texts = texts_in(bytes, has_qos)
  filters.size == texts.size and every at, filter in filters { filter.is_spelled(texts[at]) }
}

pub fn parse(frame: Frame) -> Packet fails Invalid {
  claim (succeeds and result is :disconnect) == (frame.first_byte == 0xE0 and frame.body.is_empty())
  claim if succeeds { is_spelled(result, frame.first_byte, frame.body) }

  claim if succeeds and result is :connect(_) { frame.body.size <= max_connect_size }

  // No PUBLISH at QoS 0 is refused if its topic is allowed.
  claim every name: Text {
    if frame.first_byte is 0x30 | 0x31
        and frame.body.starts_with(sized(name))
        and frame.body.size <= max_body_size
        and not name.has(0)
        and Topic.parse(name) is not none {
      succeeds
    }
  }

  var body = cursor.new(frame.body)
  packet = read_packet(frame.first_byte, edit body) catch cursor.Error(_) { fail :malformed }
  if not body.is_at_end() { fail :malformed }
  packet
}

// The first byte holds the packet's type and its flags, which most types fix [2.2.2].
fn read_packet(first_byte: u8, edit body: Cursor) -> Packet {
  match first_byte {
    0x10 => :connect(read_connect(edit body))
    0x30..=0x3F => read_publish(first_byte & 0x0F, edit body)
    0x62 => :release(read_packet_id(edit body))
    0x82 => :subscribe(read_packet_id(edit body), read_filters(edit body, has_qos: true))
    0xA2 => :unsubscribe(read_packet_id(edit body), read_filters(edit body, has_qos: false))
    0xC0 => :ping
    0xE0 => :disconnect
    else => fail Invalid.malformed
  }
}

table ConnectFlag | mask: u8 {
  reserved        | 0x01
  clean_session   | 0x02
  will            | 0x04
  will_qos_1      | 0x08
  will_qos_2      | 0x10
  will_retain     | 0x20
  password        | 0x40
  user_name       | 0x80
}

data ConnectFlags { bits: u8 }

fn ConnectFlags.has(self, flag: ConnectFlag) -> Bool { (@bits & flag.mask) != 0 }

// Whether the standard allows this combination [3.1.2.3 to 3.1.2.9].
fn ConnectFlags.are_valid(self) -> Bool {
  if @has(:reserved) or (@has(:password) and not @has(:user_name)) { return false }
  if @has(:will) { return not (@has(:will_qos_1) and @has(:will_qos_2)) }
  not (@has(:will_qos_1) or @has(:will_qos_2) or @has(:will_retain))
}

fn read_connect(edit body: Cursor) -> Connect {
  claim if succeeds { result.is_spelled(old body.rest) }
  claim if succeeds { old body.rest.size - body.rest.size <= max_connect_size }

  protocol = read_text(edit body)
  if protocol == "MQIsdp" { fail Invalid.unsupported_version }  // This is MQTT 3.1's name.
  if protocol != "MQTT" { fail Invalid.malformed }
  if body.u8() != supported_level { fail Invalid.unsupported_version }

  flags = ConnectFlags { bits: body.u8() }
  if not flags.are_valid() { fail Invalid.malformed }
  keep_alive_seconds = body.be16()
  client_id = read_text(edit body)
  will = if flags.has(:will) { read_will(edit body, flags.has(:will_retain)) } else { none }
  (user_name, password) = read_credentials(edit body, flags)
  Connect {
    client_id,
    is_clean_session: flags.has(:clean_session),
    keep_alive_seconds,
    will,
    user_name,
    password,
  }
}

fn read_credentials(edit body: Cursor, flags: ConnectFlags) -> (Text?, List<u8>?) {
  claim if succeeds {
    old body.rest == credential_bytes(result.0, result.1) + body.rest
  }

  user_name = if flags.has(:user_name) { read_text(edit body) } else { none }
  password = if flags.has(:password) { read_bytes(edit body) } else { none }
  (user_name, password)
}

fn read_will(edit body: Cursor, should_retain: Bool) -> Frozen<Message> {
  claim if succeeds {
    result.should_retain == should_retain
      and old body.rest == sized(result.topic.name) + sized(result.payload) + body.rest
  }

  subject = read_topic(edit body)
  new_message(subject, read_bytes(edit body), should_retain)
}

// From the highest, the flags are DUP, two bits of QoS, and RETAIN. QoS 0 can't have DUP [3.3.1].
fn read_publish(flags: u8, edit body: Cursor) -> Packet {
  require flags < 16
  claim if succeeds {
    result is :publish(published, qos) and is_publish(published.value, qos, flags, old body.rest)
  }

  subject = read_topic(edit body)
  qos: Qos = match flags >> 1 {
    0b000 => :at_most_once
    0b001 | 0b101 => :at_least_once(read_packet_id(edit body))
    0b010 | 0b110 => :exactly_once(read_packet_id(edit body))
    else => fail Invalid.malformed
  }

  :publish(new_message(subject, body.bytes(body.remaining()), should_retain: (flags & 1) != 0), qos)
}

fn new_message(take subject: Topic, bytes: [u8], should_retain: Bool) -> Frozen<Message> {
  payload = Payload.of(copy bytes) else fail Invalid.too_large
  Frozen.of(Message { topic: subject, payload, should_retain })
}

// There has to be at least one. The QoS that a client asks for makes no difference, since all
// delivery is at QoS 0.
fn read_filters(edit body: Cursor, has_qos: Bool) -> List<Filter> {
  claim if succeeds { are_listed(result, old body.rest, has_qos) }

  spec texts = texts_in(body.rest, has_qos)
  var filters = List<Filter>()
  loop {
    invariant filters.size <= texts.size and texts[filters.size..] == texts_in(body.rest, has_qos)
    invariant every at, filter in filters { filter.is_spelled(texts[at]) }

    if filters.size == max_filters { fail Invalid.too_large }
    filters.push(Filter.parse(read_text(edit body)) else fail Invalid.malformed)
    if has_qos and body.u8() > 2 { fail Invalid.malformed }
    if body.is_at_end() { return filters }
  }
}

fn read_topic(edit body: Cursor) -> Topic {
  Topic.parse(read_text(edit body)) else fail Invalid.malformed
}

fn read_packet_id(edit body: Cursor) -> u16 {
  id = body.be16()
  if id == 0 { fail Invalid.malformed }
  id
}

fn read_bytes(edit body: Cursor) -> List<u8> {
  claim if succeeds {
    result.size <= 65_535 and old body.rest == sized(result) + body.rest
  }

  size = body.be16()
  body.bytes(size)
}

// Text is UTF-8 with no null character [1.5.3].
fn read_text(edit body: Cursor) -> Text {
  claim if succeeds {
    result.size <= 65_535 and old body.rest == sized(result) + body.rest
  }

  bytes = read_bytes(edit body)
  if bytes.has(0) { fail Invalid.malformed }
  bytes.into_text() else fail Invalid.malformed
}
