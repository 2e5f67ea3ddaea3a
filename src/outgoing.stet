// The packets that the broker sends. Numbers in brackets are sections of the MQTT 3.1.1 standard.
must only panic explicitly

// What a packet weighs in an outbox, apart from what it holds.
const base_weight = 64

pub type Outgoing = accepted | refused(Refusal) | pong

// Why a CONNECT is refused, with the CONNACK's return code [3.2.2.3].
pub table Refusal     | code: u8 {
  unsupported_version | 1
  bad_client_id       | 2
}

pub fn Outgoing.bytes(self) -> List<u8> {
  match self {
    :accepted => [0x20, 2, 0, 0]
    :refused(refusal) => [0x20, 2, 0, refusal.code]
    :pong => [0xD0, 0]
  }
}

// Roughly how many bytes of memory it holds on to.
pub fn Outgoing.weight(self) -> Size { base_weight }
