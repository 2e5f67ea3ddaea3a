// The state that all connections share, and its rules. Each call of `Hub` is one step that no other
// task can interrupt. A panic in one would end the process, so this module, and each that it calls,
// has its guards proved.
must only panic explicitly

import tasks { Notify }
import ./message { Message }
import ./outbox { Outbox }
import ./outgoing { Outgoing }
import ./subscriptions { ClientId, Subscriptions }
import ./topic { Filter }

pub shared port Hub = Broker {
  connect,
  leave,
  publish,
  subscribe,
  unsubscribe,
  reply,
  close,
  is_closing,
  has_output,
  take_output,
  is_flushed,
}

// A weight is roughly a number of bytes in memory.
pub data Limits {
  max_backlog: Size = 128 << 20,  // the weight that one client may fall behind by
  max_filters: Size = 1_000,      // for one client
}

// A client's open connection.
type Link { outbox: Outbox }

pub type Broker {
  limits: Limits,
  links: Map<ClientId, Link> = Map(),
  subscriptions: Subscriptions = Subscriptions(),
}

pub fn Broker.new(limits: Limits = Limits {}) -> Broker { Broker { limits } }

const client_changed = Notify.new()

// This is woken when the client has output, when its outbox is closed or flushed, and when it
// leaves.
pub fn changes_to(client: ClientId) -> Notify { client_changed.derive_from_text(client) }

// ## Coming and going

// Returns false if another connection has this id. That one is told to end, so try again after it
// has left.
pub fn Broker.connect(edit self, client: ClientId) -> Bool {
  if edit @links.get(client) is some(earlier) {
    if not earlier.outbox.is_closed { earlier.outbox.close() }
    return false
  }

  var output = Outbox(@limits.max_backlog, changes_to(client))
  output.push(:accepted)
  @links[client] = Link { outbox: output }
  true
}

// Only the client's own connection calls this, as it ends.
pub fn Broker.leave(edit self, client: ClientId) {
  _ = @links.swap_remove(client)
  @subscriptions.remove_client(client)
  changes_to(client).wake_all()
}

// ## Messages

// Whether each connected client that wants the message got one copy, and no other link changed.
spec fn was_delivered(before: Broker, published: Frozen<Message>, after: Broker) -> Bool {
  every client: ClientId {
    if before.subscriptions.wants(client, published.topic) {
      got_one_copy(before.links.get(client), published, after.links.get(client))
    } else {
      identical(after.links.get(client), before.links.get(client))
    }
  }
}

spec fn got_one_copy(before: Link?, published: Frozen<Message>, after: Link?) -> Bool {
  earlier = before else return after is none
  after is some(later) and outbox.was_pushed(earlier.outbox, :publish(published), later.outbox)
}

pub fn Broker.publish(edit self, published: Frozen<Message>) {
  claim was_delivered(old self, published, self)

  receivers = @subscriptions.subscribers(published.topic)
  for receiver in receivers {
    invariant every client: ClientId {
      if receivers.has(client) and not _rest.has(client) {
        got_one_copy((old @links).get(client), published, @links.get(client))
      } else {
        identical(@links.get(client), (old @links).get(client))
      }
    }

    if edit @links.get(receiver) is some(link) { link.outbox.push(:publish(published)) }
  }
}

// A filter that the client has no room for is refused, and the others are still granted.
pub fn Broker.subscribe(edit self, client: ClientId, packet_id: u16, filters: [Filter]) {
  var were_granted = List<Bool>()
  for filter in filters {
    if @subscriptions.count(client) < @limits.max_filters { @subscriptions.add(client, filter) }
    were_granted.push(@subscriptions.has(client, filter))
  }

  @reply(client, :subscribed(packet_id, were_granted))
}

pub fn Broker.unsubscribe(edit self, client: ClientId, packet_id: u16, filters: [Filter]) {
  for filter in filters { @subscriptions.remove(client, filter) }
  @reply(client, :unsubscribed(packet_id))
}

// ## Output

pub fn Broker.reply(edit self, client: ClientId, item: Outgoing) {
  if edit @links.get(client) is some(link) { link.outbox.push(item) }
}

// Stops adding to the client's output, and tells its connection to end.
pub fn Broker.close(edit self, client: ClientId) {
  if edit @links.get(client) is some(link) { link.outbox.close() }
}

pub fn Broker.is_closing(self, client: ClientId) -> Bool {
  @links.get(client) is some(link) and link.outbox.is_closed
}

pub fn Broker.has_output(self, client: ClientId) -> Bool {
  @links.get(client) is some(link) and not link.outbox.waiting.is_empty()
}

pub fn Broker.take_output(edit self, client: ClientId) -> List<Outgoing> {
  edit link = @links.get(client) else return []
  link.outbox.take_batch()
}

pub fn Broker.is_flushed(self, client: ClientId) -> Bool {
  @links.get(client) is some(link) and link.outbox.backlog() == 0
}
