// The whole broker, as clients connect, publish and subscribe.
import tasks
import server/scenarios { checkpoint, wait }
import ./scene {
  closes, connect_with_will, gone, join, receive, send, watch, with_broker, with_limits,
}
import ./wire {
  accepted, disconnect, ping, pong, publish, publish_with_id, pubrec, retain, subscribe, subscribed,
}

// ## Connecting

test "a client connects, pings and says goodbye" with scenarios {
  with_broker(() => {
    join("a")
    expect send("a", ping + ping) == pong + pong
    expect closes("a", disconnect + ping)
  })
}

test "packets may arrive a byte at a time" with scenarios {
  with_broker(() => {
    expect (wire.connect("a") + ping).flat_map(byte => send("a", [byte])) == accepted + pong
  })
}

test "a connection has to begin with its only CONNECT" with scenarios {
  with_broker(() => {
    expect closes("a", ping)
    expect closes("b", wire.connect("b") + wire.connect("b") + ping, accepted)
  })
}

test "one byte is enough to close a connection that doesn't begin with a CONNECT" with scenarios {
  with_broker(() => {
    for byte in 0..256 { expect closes("{byte}", [u8(byte)]) == (byte != 0x10) }
  })
}

// Whether the broker waits for the body of a CONNECT, once it has just the header.
fn waits_for_connect(body_size: Int) -> Bool {
  length = List.filled_by(4, at => u8((body_size >> (7 * at)) % 128 + if at < 3 { 128 } else { 0 }))
  not closes("{body_size}", [0x10] + length)
}

test "the broker waits for a first packet only if a CONNECT can be that long" (size: u32, scale: u8)
    with scenarios {
  longest = wire.field("MQTT").size + 4 + 5 * wire.field("x".repeat(65_535)).size
  drawn = 1 + (Int(size) >> (5 + scale % 28))
  with_broker(() => {
    for body_size in Set.of([longest, longest + 1, drawn]) {
      expect waits_for_connect(body_size) == (body_size <= longest)
    }
  })
}

test "a bad packet closes the connection, after the replies to those before it" with scenarios {
  with_broker(() => {
    expect closes("a", concat([wire.connect("a"), ping, [0xF0, 0], ping]), accepted + pong)
  })
}

test "another version of MQTT is refused with its return code" with scenarios {
  with_broker(() => {
    expect closes("a", wire.frame(0x10, concat([wire.field("MQTT"), [5]])), [0x20, 2, 0, 1])
  })
}

test "a CONNECT has ten seconds to arrive, however it trickles in" with scenarios {
  with_broker(() => {
    expect send("a", [0x10]) == []
    wait(9s)
    expect not closes("a", [20])
    wait(1s)
    expect closes("a", [])
  })
}

// ## Client ids

test "clients with no id are told apart, but can't ask for a session" with scenarios {
  with_broker(() => {
    for name in ["a", "b"] { expect send(name, wire.connect("")) == accepted }
    expect send("a", ping) == pong
    expect closes("c", wire.connect("", 0x00), [0x20, 2, 0, 2])
  })
}

test "an id may have 1,024 bytes" with scenarios {
  with_broker(() => {
    expect send("a", wire.connect("x".repeat(1024))) == accepted
    expect closes("b", wire.connect("x".repeat(1025)), [0x20, 2, 0, 2])
  })
}

test "a new connection takes over from the one that has its id" with scenarios {
  with_broker(() => {
    join("lamp")
    expect send("again", wire.connect("lamp") + ping) == accepted + pong
    expect closes("lamp", [])
    expect send("again", ping) == pong
  })
}

// `simulate` runs this many times. With `only: []`, just the order of the broker's tasks changes.
test "of the connections that claim an id at once, exactly one keeps it" with scenarios {
  with_broker(() => {
    names = ["a", "b", "c"]
    replies = simulate(only: [], () => tasks.map(names, name => {
      scenarios.write_bytes_until(name, wire.connect("lamp"), 2s, _ => false)
    }))

    expect replies.all(reply => reply.bytes() == accepted)
    expect replies.count(reply => not reply.is_closed()) == 1
  })
}

// ## Publishing and subscribing

test "each client gets one copy if any of its filters match, even the sender" with scenarios {
  with_broker(() => {
    watch("many", ["home/#", "home/+/heat", "home/hall/heat", "#", "#"])
    watch("other", ["home/+", "office/#"])
    watch("sender", ["+/+/heat"])
    expect send("sender", publish("home/hall/heat", "21")) == publish("home/hall/heat", "21")
    expect receive("many") == publish("home/hall/heat", "21")
    expect receive("other") == []
  })
}

test "payloads of any size and content arrive whole and in order" with scenarios {
  with_broker(() => {
    watch("a", ["t"])
    join("b")
    sizes = [0, 124, 125, 70_000, 16_380, 16_381, 1]
    all = sizes.flat_map(size => publish("t", List.filled_by(size, at => u8(at % 256))))
    expect send("b", all) == []
    expect receive("a") == all
  })
}

// The claims say when the writer is called on to wake, but not that it does.
test "a lone message of any size arrives with nothing to push it" (size: u16) with scenarios {
  with_broker(() => {
    watch("a", ["t"])
    lone = publish("t", List.filled(size, u8(1)))
    expect send("a", lone) == lone
  })
}

test "unsubscribing removes just the filter that's named" with scenarios {
  with_broker(() => {
    watch("a", ["x/#", "x/1"])
    expect send("a", wire.unsubscribe(["x/#", "x/+"])) == wire.unsubscribed
    expect send("a", publish("x/1", "") + publish("x/2", "")) == publish("x/1", "")
  })
}

test "any QoS is granted as 0, and a client's 1,001st filter is refused" with scenarios {
  with_broker(() => {
    watch("a", List.filled_by(999, n => "t/{n}").map(name => name[..]))
    expect send("a", subscribe(["last", "extra", "t/0"], qos: 2)) == subscribed([0, 0x80, 0])
    expect send("a", publish("extra", "") + publish("last", "")) == publish("last", "")
  })
}

test "a filter that's removed makes room for one more, and no more" with scenarios {
  with_broker(() => {
    expect send("keeper", wire.connect("keeper") + retain("extra", "1")) == accepted
    watch("a", List.filled_by(1_000, n => "t/{n}").map(name => name[..]))
    expect send("a", subscribe(["extra"])) == subscribed([0x80])
    expect send("a", wire.unsubscribe(["t/0"])) == wire.unsubscribed
    expect send("a", subscribe(["extra", "t/0"])) == subscribed([0, 0x80]) + retain("extra", "1")
  })
}

test "a clean session's filters end with its connection" with scenarios {
  with_broker(() => {
    watch("a", ["#"])
    expect send("again", wire.connect("a") + publish("t", "")) == accepted
  })
}

test "clients that publish at once are all heard once, in one order" with scenarios {
  with_broker(() => {
    watch("first", ["#", "t"])
    watch("second", ["+"])
    _ = simulate(only: [], () => tasks.map(["a", "b", "c"], name => {
      send(name, concat([wire.connect(name), publish("t", name), publish("t", name.repeat(2))]))
    }))

    heard = receive("first")
    expect receive("second") == heard
    expect heard.size == 3 * (6 + 7)
    for name in ["a", "b", "c"] {
      earlier = heard.find_bytes(publish("t", name)) else panic("a message was lost")
      expect heard[earlier..].contains(publish("t", name.repeat(2)))
    }
  })
}

test "a client that stops reading holds nobody up, and is dropped after a minute" with scenarios {
  with_broker(() => {
    watch("stuck", ["t"])
    watch("a", ["t"])
    large = publish("t", List.filled(40_000, u8(1)))
    for _ in 0..4 { expect send("a", large) == large }
    wait(63s)
    expect scenarios.write_bytes_until("stuck", [], 1s, _ => false).is_closed()
    expect send("a", ping) == pong
  })
}

// Which packet to send, and which of its bytes to change to what.
data Damage { packet: u8, at: u8, byte: u8 }

test "whatever a client sends, the others are served at once" (
  is_connected: Bool,
  damages: [Damage; 3],
  noise: List<u8>,
) with scenarios {
  set_time_limit(120s)
  with_broker(() => {
    watch("a", ["$private"])
    if is_connected { join("rude") }
    packets = [
      connect_with_will("rude"),
      retain("t", "x"),
      publish_with_id(0x34, "t", "x"),
      subscribe(["t/#", "+"]),
      wire.unsubscribe(["+"]),
    ]
    damaged = damages.flat_map(damage => {
      var bytes = copy packets[Int(damage.packet) % packets.size]
      bytes[Int(damage.at) % bytes.size] = damage.byte
      bytes
    })

    _ = send("rude", damaged + noise)
    expect send("a", publish("$private", "x")) == publish("$private", "x")
    join("newcomer")
  })
}

// ## Retained messages

test "a new subscription gets just the latest retained message of each topic" with scenarios {
  with_broker(() => {
    join("a")
    _ = send("a", concat([retain("t/1", "old"), retain("t/1", "new"), publish("t/1", "passing")]))
    _ = send("a", concat([retain("t/2", "two"), retain("u", "other"), retain("$t/1", "hidden")]))
    join("b")
    expect send("b", subscribe(["t/#", "+/1"]))
      == concat([subscribed([0, 0]), retain("t/1", "new"), retain("t/2", "two")])
    expect send("b", subscribe(["+/1"])) == subscribed([0]) + retain("t/1", "new")
    expect send("b", subscribe(["u", "t", "u"])) == subscribed([0, 0, 0]) + retain("u", "other")
  })
}

test "a wildcard brings the topics below its filter's levels, and none that only look alike"
    with scenarios {
  (filters, names) = each(
    ("a/#", "a a/ a/b/c"),
    ("a/+", "a/"),
    ("a/b/#", "a/b/c"),
    ("+/b", ""),
    ("/#", "/a"),
    ("$a/#", "$a/b"),
    ("a/# a/b/+ +", "a a/ a/b/c ab a!"),
  )
  with_broker(() => {
    join("a")
    for name in "a a/ a/b a/b/c ab a! /a $a/b".words() { _ = send("a", retain(name, "1")) }
    _ = send("a", retain("a/b", ""))
    suback = subscribed(filters.words().map(_ => u8(0)))
    heard = send("a", subscribe(filters.words().list()))
    expect heard.starts_with(suback)
    expect wire.is_each_of(heard[suback.size..], names.words().map(name => retain(name, "1")))
  })
}

test "topics are compared and measured by their bytes" with scenarios {
  with_broker(() => {
    kept =
      ["caf\u{E9}/t", "cafe\u{301}/t", "Caf\u{E9}/t", "caf\u{E9}s/t"].map(name => retain(name, "1"))
    expect send("a", wire.connect("a") + kept.join([])) == accepted
    expect send("a", subscribe(["caf\u{E9}/#"])) == subscribed([0]) + kept[0]
    heard = send("a", subscribe(["+/t"]))
    expect heard.starts_with(subscribed([0]))
    expect wire.is_each_of(heard[subscribed([0]).size..], kept)

    longest = "\u{E9}".repeat(32_767) + "x"
    expect longest.size == 65_535
    watch("b", [longest])
    expect send("b", publish(longest, "1")) == publish(longest, "1")
  })
}

test "an empty retained message clears its topic, and subscribers see no flag" with scenarios {
  with_broker(() => {
    watch("a", ["t"])
    expect send("a", retain("t", "on") + retain("t", "")) == publish("t", "on") + publish("t", "")
    expect send("a", subscribe(["t"])) == subscribed([0])
  })
}

test "a subscription that races with an update ends on the update, and gets it once"
    with scenarios {
  with_broker(() => {
    expect send("a", wire.connect("a") + retain("t", "old")) == accepted
    join("b")
    (_, heard) = simulate(
      only: [],
      () => tasks.all(() => send("a", retain("t", "new")), () => send("b", subscribe(["t"]))),
    )
    expect heard == subscribed([0]) + retain("t", "new")
      or heard == concat([subscribed([0]), retain("t", "old"), publish("t", "new")])
  })
}

// ## Publishing at QoS 1 and 2

test "a QoS 1 message is acknowledged, and delivered at QoS 0" with scenarios {
  with_broker(() => {
    watch("a", ["t"])
    join("b")
    expect send("b", publish_with_id(each(0x33, 0x3B), "t", "x")) == [0x40, 2, 0, 7]
    expect send("a", subscribe(["t"]))
      == concat([publish("t", "x"), subscribed([0]), retain("t", "x")])
  })
}

test "a QoS 2 message that's sent again is delivered once, even after a reconnect" with scenarios {
  with_broker(() => {
    watch("a", ["t"])
    expect send("1", wire.connect("b", 0x00) + publish_with_id(0x34, "t", "x")) == accepted + pubrec
    expect send("2", wire.connect("b", 0x00) + publish_with_id(0x3C, "t", "x"))
      == wire.resumed + pubrec
    expect send("2", [0x62, 2, 0, 7]) == [0x70, 2, 0, 7]
    expect receive("a") == publish("t", "x")

    // The id is free once it's released, and again in a new session.
    expect send("2", publish_with_id(0x34, "t", "y")) == pubrec
    expect send("3", wire.connect("b") + publish_with_id(0x34, "t", "z")) == accepted + pubrec
    expect receive("a") == publish("t", "y") + publish("t", "z")
  })
}

// ## At the limit on retained messages, which is made small here

test "a retained message that's refused isn't acknowledged, delivered or kept" with scenarios {
  with_limits(Limits { max_retained: 1_000 }, () => {
    watch("watcher", ["#"])
    expect send("lamp", connect_with_will("lamp") + retain("t", "on")) == accepted
    large = "x".repeat(1_000)
    refused =
      each(retain("t", large), publish_with_id(0x33, "t", large), publish_with_id(0x35, "t", large))
    expect closes("lamp", ping + refused, pong)
    expect receive("watcher") == publish("t", "on") + gone()
    expect send("watcher", subscribe(["t"])) == subscribed([0]) + retain("t", "on")
  })
}

test "a QoS 2 message that was refused isn't taken for a repeat when it comes again"
    with scenarios {
  with_limits(Limits { max_retained: 1_000 }, () => {
    watch("watcher", ["t"])
    payload = "x".repeat(500)
    _ = send("watcher", retain("other", payload))
    expect closes("1", wire.connect("b", 0x00) + publish_with_id(0x35, "t", payload), accepted)
    _ = send("watcher", retain("other", ""))
    expect send("2", wire.connect("b", 0x00) + publish_with_id(0x3D, "t", payload))
      == wire.resumed + pubrec
    expect receive("watcher") == publish("t", payload)
  })
}

// ## The log

test "the log says why the broker closed a connection" with scenarios {
  with_broker(() => {
    since = checkpoint()
    for name in ["1", "2"] { expect send(name, wire.connect("twin")) == accepted }
    expect closes("3", wire.connect("rude") + publish("#", ""), accepted)
    expect send("4", wire.connect("quiet", keep_alive: 1)) == accepted
    wait(2s)
    expect since.was_logged("twin: another connection has taken its id")
    expect since.was_logged("rude: it sent a packet that breaks the protocol")
    expect since.was_logged("quiet: it was silent for too long")
  })
}
