// The broker's rules at its limits, which are made small here.
import ./message { Payload }

fn id(text: Str) -> ClientId { ClientId { id: text } }

fn filter(text: Str) -> Filter { Filter.parse(text) else panic("bad filter") }

fn note(name: Str, payload: Str, should_retain: Bool = false) -> Frozen<Message> {
  subject = Topic.parse(name) else panic("bad topic")
  Frozen.of(Message { topic: subject, payload: copy payload.bytes, should_retain })
}

// Takes the client's output, as if it was then sent.
fn Broker.drain(edit self, client: ClientId) -> List<Outgoing> {
  batch = @take_output(client)
  expect @take_output(client) == []
  batch
}

fn Broker.watch(edit self, client: ClientId, text: Str) {
  expect @connect(client, none, true, none) == :accepted(none)
  @subscribe(client, 1, [filter(text)])
  _ = @drain(client)
}

test "a client that falls too far behind is closed, and the others miss nothing" {
  news = note("t", "x".repeat(100))
  var hub = Broker(Limits { max_backlog: 2 * Outgoing.publish(news).weight() }, :open)
  for client in ["slow", "quick"] { hub.watch(id(client), "t") }
  for count in 1..=4 {
    expect hub.publish(id("sender"), news) == :taken
    expect hub.drain(id("quick")) == [:publish(news)]
    expect hub.is_closing(id("slow")) == (count > 2)
  }

  expect hub.drain(id("slow")) == [:publish(news), :publish(news)]
}

test "a retained message that doesn't fit is refused whole, but topics can still change" {
  var hub = Broker(Limits { max_retained: Size(note("a", "1").weight()) }, :open)
  hub.watch(id("w"), "#")
  expect hub.publish(id("sender"), note("a", "1", true)) == :taken
  _ = hub.drain(id("w"))
  expect hub.publish(id("sender"), each(note("b", "1", true), note("a", "22", true))) == :no_room
  expect hub.drain(id("w")) == []
  expect hub.publish(id("sender"), note("b", "not retained")) == :taken
  expect hub.publish(id("sender"), note("a", "2", true)) == :taken
  expect hub.publish(id("sender"), note("a", "", true)) == :taken
  expect hub.publish(id("sender"), note("b", "1", true)) == :taken
}

test "a retained message that's forbidden isn't refused for lack of room" {
  var hub = Broker(Limits { max_retained: 0 }, :only(Map()))
  expect hub.publish(id("sender"), note("a", "1", true)) == :forbidden
}

test "a filter that's refused gets no retained messages" {
  var hub = Broker(Limits { max_filters: 1 }, :open)
  hub.watch(id("w"), "a")
  expect hub.publish(id("sender"), note("b", "1", true)) == :taken
  hub.subscribe(id("w"), 2, [filter("b")])
  expect hub.drain(id("w")) == [:subscribed(2, [false])]
}

test "a will that doesn't fit is still delivered, and leaves nothing stale behind" {
  var hub = Broker(Limits { max_retained: Size(note("lamp", "on").weight()) }, :open)
  will = note("lamp", "off", true)
  expect hub.connect(id("lamp"), none, true, will) == :accepted(none)
  expect hub.publish(id("sender"), note("lamp", "on", true)) == :taken
  hub.watch(id("w"), "#")
  hub.leave(id("lamp"))
  hub.leave(id("lamp"))  // A cleanup may run twice.
  expect hub.drain(id("w")) == [:publish(will)]
  expect hub.retained.latest(will.topic) is none
}

test "with every session in use, the others still resume and nobody is thrown out" {
  var hub = Broker(Limits { max_kept_sessions: 1 }, :open)
  expect hub.connect(id("a"), none, false, none) == :accepted(none)
  expect hub.connect(id("b"), none, true, none) == :accepted(none)
  expect hub.connect(id("b"), none, false, none) == :too_many_sessions
  expect not hub.is_closing(id("b"))
  hub.leave(id("a"))
  expect hub.connect(id("a"), none, false, none) == :accepted(none)
  hub.leave(id("a"))
  expect hub.connect(id("a"), none, true, none) == :accepted(none)
  expect hub.connect(id("c"), none, false, none) == :accepted(none)
}

test "a session gives way only once the newcomer is accepted" {
  var hub = Broker(Limits { max_kept_sessions: 2 }, :open)
  for client in ["a", "b"] {
    expect hub.connect(id(client), none, false, none) == :accepted(none)
    hub.leave(id(client))
  }

  hub.leave(id("a"))  // A cleanup may run twice.
  expect hub.connect(id("c"), none, true, none) == :accepted(none)
  expect hub.connect(id("c"), none, false, none) == :in_use
  hub.leave(id("c"))
  expect hub.connect(id("c"), none, false, none) == :accepted(id("a"))
}

test "a stop closes no queue until the last will is in it, however full it was" {
  will = note("t", "x".repeat(100))
  var hub = Broker(Limits { max_backlog: Outgoing.publish(will).weight() }, :open, true)
  hub.watch(id("w"), "t")
  for client in ["a", "b"] {
    expect hub.connect(id(client), none, true, will) == :accepted(none)
  }

  expect hub.publish(id("a"), note("t", "on")) == :taken
  hub.begin_stop(Clock.monotonic())
  expect hub.subscriber_to_wait_for(will.topic) == id("w")
  hub.hurry()
  expect hub.subscriber_to_wait_for(will.topic) is none
  expect hub.connect(id(each("w", "new")), none, true, will) == :stopping
  for client in ["a", "b"] {
    expect hub.due_wills() == [] and not hub.finish_stop()
    hub.cut_off(id(client))
    expect hub.due_wills() == [id(client)]
    hub.publish_will(id(client))
  }

  hub.leave(id("a"))
  expect not hub.finish_stop()
  hub.cut_off(id("w"))
  expect hub.finish_stop()
  expect hub.drain(id("w")) == [:publish(note("t", "on")), :publish(will), :publish(will)]
  expect hub.ending(id("w")) == :stopped
}
