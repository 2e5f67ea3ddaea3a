// A published message. It's passed around in a `Frozen`, so all of its receivers share one copy.
must only panic explicitly

import ./topic { Topic }

pub const max_payload_size = 16 << 20
const base_weight = 128

pub type Payload = List<u8> where it.size <= max_payload_size
pub data Message { topic: Topic, payload: Payload, should_retain: Bool }

// Roughly how many bytes of memory it takes up.
pub fn Message.weight(self) -> Int {
  claim 0 < result < 2 * max_payload_size

  base_weight + @topic.weight() + @payload.size
}
