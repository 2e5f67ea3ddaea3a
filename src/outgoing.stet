// The packets that the broker sends. Numbers in brackets are sections of the MQTT 3.1.1 standard.
must only panic explicitly

import leb128
import ./message { Message }

// What a packet weighs in an outbox, apart from what it holds.
const base_weight = 64

pub type Outgoing =
  | accepted(is_resumed: Bool)
  | refused(Refusal)
  | publish(Frozen<Message>)
  | replay(Frozen<Message>)  // a retained message, for a new subscription
  | subscribed(packet_id: u16, were_granted: List<Bool>)
  | acknowledged(kind: Acknowledgment, packet_id: u16)
  | pong

// The packets that hold just a packet id, by their names in the standard.
pub table Acknowledgment | first_byte: u8 {
  puback                 | 0x40
  pubrec                 | 0x50
  pubcomp                | 0x70
  unsuback               | 0xB0
}

// Why a CONNECT is refused, with the CONNACK's return code [3.2.2.3].
pub table Refusal     | code: u8 {
  unsupported_version | 1
  bad_client_id       | 2
  unavailable         | 3
  bad_credentials     | 4
  not_authorized      | 5
}

// A whole packet. Its body's size is written as in LEB128 [2.2.3].
pub spec fn framed(first_byte: u8, body: [u8]) -> [u8] {
  [first_byte] + leb128.encoding(body.size) + body
}

// A text or some bytes, after their size [1.5.3].
pub spec fn sized(bytes: [u8]) -> [u8] { big_endian_bytes(bytes.size, 2) + bytes }

// The bytes that the standard gives for the packet.
pub spec fn Outgoing.encoding(self) -> [u8] {
  match self {
    :accepted(is_resumed) => framed(0x20, [if is_resumed { 1 } else { 0 }, 0])
    :refused(refusal) => framed(0x20, [0, refusal.code])
    :publish(published) => framed(0x30, sized(published.topic.name) + published.payload)
    :replay(published) => framed(0x31, sized(published.topic.name) + published.payload)
    :subscribed(packet_id, were_granted) =>
      framed(0x90, big_endian_bytes(packet_id, 2) + were_granted.map(return_code))
    :acknowledged(kind, packet_id) => framed(kind.first_byte, big_endian_bytes(packet_id, 2))
    :pong => framed(0xD0, [])
  }
}

spec fn return_code(was_granted: Bool) -> u8 {
  if was_granted { 0 } else { 0x80 }
}

// Appends the packet, all but its payload. That may be large, so it can be sent without a copy.
pub fn Outgoing.write_head(self, edit out: List<u8>) {
  claim out + @payload() == old out + @encoding()

  match self {
    :accepted(is_resumed) => out.extend([0x20, 2, if is_resumed { 1 } else { 0 }, 0])
    :refused(refusal) => out.extend([0x20, 2, 0, refusal.code])
    :publish(published) => write_publish_head(edit out, 0x30, published.value)
    :replay(published) => write_publish_head(edit out, 0x31, published.value)
    :subscribed(packet_id, were_granted) => {
      write_fixed_header(edit out, 0x90, 2 + were_granted.size)
      out.put_be16(packet_id)
      for was_granted in were_granted {
        out.push(if was_granted { 0 } else { 0x80 })
      }
    }
    :acknowledged(kind, packet_id) => {
      write_fixed_header(edit out, kind.first_byte, 2)
      out.put_be16(packet_id)
    }
    :pong => out.extend([0xD0, 0])
  }
}

pub fn Outgoing.payload(self) -> [u8] {
  if self is :publish(published) | :replay(published) { published.payload } else { [] }
}

fn write_publish_head(edit out: List<u8>, first_byte: u8, published: Message) {
  name = published.topic.name
  write_fixed_header(edit out, first_byte, 2 + name.size + published.payload.size)
  out.put_be16(u16(name.size))
  out.extend(name)
}

// The size has seven bits in each byte, lowest first [2.2.3].
fn write_fixed_header(edit out: List<u8>, first_byte: u8, body_size: Int) {
  require body_size >= 0
  claim out == old out + [first_byte] + leb128.encoding(body_size)

  out.push(first_byte)
  var left = body_size
  while left >= 0x80 {
    out.push(u8(0x80 + left % 0x80))
    left /= 0x80
  }

  out.push(u8(left))
}

// Roughly how many bytes of memory it holds on to.
pub fn Outgoing.weight(self) -> Size {
  match self {
    :publish(published) | :replay(published) => base_weight + published.weight()
    :subscribed(_, were_granted) => base_weight + were_granted.size
    :accepted(_) | :refused(_) | :acknowledged(_, _) | :pong => base_weight
  }
}
