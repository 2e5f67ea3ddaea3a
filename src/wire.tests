// Builds packets for the tests. It follows the standard, and shares nothing with the broker's code.

pub const accepted: List<u8> = [0x20, 2, 0, 0]
pub const resumed: List<u8> = [0x20, 2, 1, 0]
pub const ping: List<u8> = [0xC0, 0]
pub const pong: List<u8> = [0xD0, 0]
pub const disconnect: List<u8> = [0xE0, 0]

pub fn frame(first_byte: u8, body: [u8]) -> List<u8> {
  var bytes: List<u8> = [first_byte], left = Int(body.size)
  while left > 127 {
    bytes.push(u8(128 + left % 128))
    left /= 128
  }

  bytes.push(u8(left))
  concat([bytes, body])
}

pub fn field(bytes: [u8]) -> List<u8> { concat([u16(bytes.size).be_bytes(), bytes]) }

// `rest` is what follows the client id: a will, a user name and a password.
pub fn connect(client: Str, flags: u8 = 0x02, keep_alive: u16 = 0, rest: [u8] = []) -> List<u8> {
  frame(0x10, concat([field("MQTT"), [4, flags], keep_alive.be_bytes(), field(client), rest]))
}

pub fn publish(topic: Str, payload: [u8]) -> List<u8> {
  frame(0x30, concat([field(topic), payload]))
}

pub fn retain(topic: Str, payload: [u8]) -> List<u8> {
  frame(0x31, concat([field(topic), payload]))
}

// These two use packet id 7.
pub fn publish_with_id(first_byte: u8, topic: Str, payload: Str) -> List<u8> {
  frame(first_byte, concat([field(topic), [0, 7], payload]))
}

pub const pubrec: List<u8> = [0x50, 2, 0, 7]

// These four use packet id 258.
pub fn subscribe(filters: [Str], qos: u8 = 0) -> List<u8> {
  frame(0x82, concat([[1, 2], filters.flat_map(filter => concat([field(filter), [qos]]))]))
}

pub fn subscribed(codes: [u8]) -> List<u8> { frame(0x90, concat([[1, 2], codes])) }

pub fn unsubscribe(filters: [Str]) -> List<u8> {
  frame(0xA2, concat([[1, 2], filters.flat_map(filter => field(filter))]))
}

pub const unsubscribed: List<u8> = [0xB0, 2, 1, 2]

// Whether `heard` is one of each of these different packets, in any order.
pub fn is_each_of(heard: [u8], packets: [List<u8>]) -> Bool {
  packets.all(packet => heard.contains(packet)) and heard.size == packets.sum(packet => packet.size)
}
