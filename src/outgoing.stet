// The packets that the broker sends. Numbers in brackets are sections of the MQTT 3.1.1 standard.
must only panic explicitly

pub type Outgoing = accepted | refused(Refusal) | pong

// Why a CONNECT is refused, with the CONNACK's return code [3.2.2.3].
pub table Refusal     | code: u8 {
  unsupported_version | 1
}

pub fn Outgoing.bytes(self) -> List<u8> {
  match self {
    :accepted => [0x20, 2, 0, 0]
    :refused(refusal) => [0x20, 2, 0, refusal.code]
    :pong => [0xD0, 0]
  }
}
