fn outbox_for_two_pongs() -> Outbox { Outbox(2 * Outgoing.pong.weight(), Notify.new()) }

test "an outbox that overflows is closed, and stays so when there's room again" {
  var outbox = outbox_for_two_pongs()
  for _ in 0..2 { outbox.push(:pong) }
  expect not outbox.is_closed()
  outbox.push(:pong)
  expect outbox.is_closed()
  expect outbox.take_batch() == [:pong, :pong]
  expect outbox.take_batch() == []
  outbox.push(:pong)
  expect outbox.backlog() == 0
}

test "a batch takes up room until it has been sent" {
  var outbox = outbox_for_two_pongs()
  for _ in 0..2 { outbox.push(:pong) }
  _ = outbox.take_batch()
  was_sent = each(false, true)
  if was_sent { _ = outbox.take_batch() }
  outbox.push(:pong)
  expect outbox.is_closed() == not was_sent
}
