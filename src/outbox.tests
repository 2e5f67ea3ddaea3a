import ./topic { Topic }

fn outbox_for_two_pongs() -> Outbox { Outbox(2 * Outgoing.pong.weight(), Notify.new()) }

test "an outbox that overflows is closed, and stays so when there's room again" {
  var outbox = outbox_for_two_pongs()
  for _ in 0..2 { outbox.push(:pong) }
  expect not outbox.is_closed()
  outbox.push(:pong)
  expect outbox.is_closed()
  expect outbox.take_batch() == [:pong, :pong]
  expect outbox.take_batch() == []
  outbox.push(:pong)
  expect outbox.backlog() == 0
}

test "a batch takes up room until it has been sent" {
  var outbox = outbox_for_two_pongs()
  for _ in 0..2 { outbox.push(:pong) }
  _ = outbox.take_batch()
  was_sent = each(false, true)
  if was_sent { _ = outbox.take_batch() }
  outbox.push(:pong)
  expect outbox.is_closed() == not was_sent
}

test "a long backlog comes out in order, and makes room as it's sent" {
  items = List.filled_by(each(511, 512, 513, 1_500), n => Outgoing.acknowledged(:puback, u16(n)))
  var outbox = Outbox(1 << 20, Notify.new()), sent = 0
  outbox.push_all(items)
  while not outbox.is_empty() {
    batch = outbox.take_batch()
    expect batch == items[sent..].first_items(512)
    expect outbox.backlog() == items[sent..].sum(item => item.weight())
    sent += batch.size
  }

  expect sent == items.size
}

test "a client can't keep its senders waiting by asking for more" {
  subject = Topic.parse("t") else panic("bad topic")
  published = Frozen.of(Message { topic: subject, payload: [], should_retain: false })
  var outbox = Outbox(1 << 20, Notify.new())
  while not outbox.holds_back_senders() { outbox.forward(published) }
  for _ in 0..2_000 { outbox.push(:replay(published)) }
  _ = outbox.take_batch()
  expect outbox.holds_back_senders()
  _ = outbox.take_batch()
  expect not outbox.holds_back_senders() and not outbox.is_empty()
}
