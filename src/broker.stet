// The state that all connections share, and its rules. Each call of `Hub` is one step that no other
// task can interrupt. A panic in one would end the process, so this module, and each that it calls,
// has its guards proved.
must only panic explicitly

import tasks { Notify }
import ./outbox { Outbox }
import ./outgoing { Outgoing }

pub shared port Hub = Broker {
  connect,
  leave,
  reply,
  close,
  is_closing,
  has_output,
  take_output,
  is_flushed,
}

pub type ClientId = Text

// A weight is roughly a number of bytes in memory.
pub data Limits {
  max_backlog: Size = 128 << 20,  // the weight that one client may fall behind by
}

// A client's open connection.
type Link { outbox: Outbox }

pub type Broker { limits: Limits, links: Map<ClientId, Link> = Map() }

pub fn Broker.new(limits: Limits = Limits {}) -> Broker { Broker { limits } }

const client_changed = Notify.new()

// This is woken when the client has output, when its outbox is closed or flushed, and when it
// leaves.
pub fn changes_to(client: ClientId) -> Notify { client_changed.derive_from_text(client) }

// ## Coming and going

// Returns false if another connection has this id. That one is told to end, so try again after it
// has left.
pub fn Broker.connect(edit self, client: ClientId) -> Bool {
  if edit @links.get(client) is some(earlier) {
    if not earlier.outbox.is_closed { earlier.outbox.close() }
    return false
  }

  var outbox = Outbox(@limits.max_backlog, changes_to(client))
  outbox.push(:accepted)
  @links[client] = Link { outbox }
  true
}

// Only the client's own connection calls this, as it ends.
pub fn Broker.leave(edit self, client: ClientId) {
  _ = @links.swap_remove(client)
  changes_to(client).wake_all()
}

// ## Output

pub fn Broker.reply(edit self, client: ClientId, item: Outgoing) {
  if edit @links.get(client) is some(link) { link.outbox.push(item) }
}

// Stops adding to the client's output, and tells its connection to end.
pub fn Broker.close(edit self, client: ClientId) {
  if edit @links.get(client) is some(link) { link.outbox.close() }
}

pub fn Broker.is_closing(self, client: ClientId) -> Bool {
  @links.get(client) is some(link) and link.outbox.is_closed
}

pub fn Broker.has_output(self, client: ClientId) -> Bool {
  @links.get(client) is some(link) and not link.outbox.waiting.is_empty()
}

pub fn Broker.take_output(edit self, client: ClientId) -> List<Outgoing> {
  edit link = @links.get(client) else return []
  link.outbox.take_batch()
}

pub fn Broker.is_flushed(self, client: ClientId) -> Bool {
  @links.get(client) is some(link) and link.outbox.backlog() == 0
}
