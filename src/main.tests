// These tests run the real main on a simulated network and clock, so a wait takes no time and a
// race can be repeated.
import net
import runtime
import sim
import tasks
import server/scenarios { checkpoint, send_sigterm, wait, write_bytes }
import ./scene {
  ask, closes, connect_with_will, dial, fillers, gone, join, read_all, receive, say_goodbye, send,
  small_limits, time_burst, watch, with_broker, with_limits, write,
}
import ./wire {
  accepted, disconnect, ping, pong, publish, publish_with_id, pubrec, retain, subscribe, subscribed,
}

// ## Connecting

test "a client connects, pings and says goodbye" with scenarios {
  with_broker(() => {
    join("a")
    expect send("a", ping + ping) == pong + pong
    expect closes("a", disconnect + ping)
  })
}

test "packets may arrive a byte at a time" with scenarios {
  with_broker(() => {
    expect (wire.connect("a") + ping).flat_map(byte => send("a", [byte])) == accepted + pong
  })
}

test "a connection has to begin with its only CONNECT" with scenarios {
  with_broker(() => {
    expect closes("a", ping)
    expect closes("b", wire.connect("b") + wire.connect("b") + ping, accepted)
  })
}

test "one byte is enough to close a connection that doesn't begin with a CONNECT" with scenarios {
  with_broker(() => {
    for byte in 0..256 { expect closes("{byte}", [u8(byte)]) == (byte != 0x10) }
  })
}

// Whether the broker waits for the body of a CONNECT, once it has just the header.
fn waits_for_connect(body_size: Int) -> Bool {
  length = List.filled_by(4, at => u8((body_size >> (7 * at)) % 128 + if at < 3 { 128 } else { 0 }))
  not closes("{body_size}", [0x10] + length)
}

test "the broker waits for a first packet only if a CONNECT can be that long" (size: u32, scale: u8)
    with scenarios {
  longest = wire.field("MQTT").size + 4 + 5 * wire.field("x".repeat(65_535)).size
  drawn = 1 + (Int(size) >> (5 + scale % 28))
  with_broker(() => {
    for body_size in Set.of([longest, longest + 1, drawn]) {
      expect waits_for_connect(body_size) == (body_size <= longest)
    }
  })
}

test "a bad packet closes the connection, after the replies to those before it" with scenarios {
  with_broker(() => {
    expect closes("a", concat([wire.connect("a"), ping, [0xF0, 0], ping]), accepted + pong)
  })
}

test "another version of MQTT is refused with its return code" with scenarios {
  with_broker(() => {
    expect closes("a", wire.frame(0x10, concat([wire.field("MQTT"), [5]])), [0x20, 2, 0, 1])
  })
}

test "a CONNECT has ten seconds to arrive, however it trickles in" with scenarios {
  with_broker(() => {
    expect send("a", [0x10]) == []
    wait(9s)
    expect not closes("a", [20])
    wait(1s)
    expect closes("a", [])
  })
}

test "a shutdown doesn't wait for an idle client" with scenarios {
  with_broker(() => {
    join("a")
    since = checkpoint()
    send_sigterm()
    expect since.exit_codes() == [0]
    expect checkpoint().at - since.at < 1000
  })
}

// ## Client ids

test "clients with no id are told apart, but can't ask for a session" with scenarios {
  with_broker(() => {
    for name in ["a", "b"] { expect send(name, wire.connect("")) == accepted }
    expect send("a", ping) == pong
    expect closes("c", wire.connect("", 0x00), [0x20, 2, 0, 2])
  })
}

test "an id may have 1,024 bytes" with scenarios {
  with_broker(() => {
    expect send("a", wire.connect("x".repeat(1024))) == accepted
    expect closes("b", wire.connect("x".repeat(1025)), [0x20, 2, 0, 2])
  })
}

test "a new connection takes over from the one that has its id" with scenarios {
  with_broker(() => {
    join("lamp")
    expect send("again", wire.connect("lamp") + ping) == accepted + pong
    expect closes("lamp", [])
    expect send("again", ping) == pong
  })
}

// `simulate` runs this many times. With `only: []`, just the order of the broker's tasks changes.
test "of the connections that claim an id at once, exactly one keeps it" with scenarios {
  with_broker(() => {
    names = ["a", "b", "c"]
    replies = simulate(only: [], () => tasks.map(names, name => {
      scenarios.write_bytes_until(name, wire.connect("lamp"), 2s, _ => false)
    }))

    expect replies.all(reply => reply.bytes() == accepted)
    expect replies.count(reply => not reply.is_closed()) == 1
  })
}

// ## Publishing and subscribing

test "each client gets one copy if any of its filters match, even the sender" with scenarios {
  with_broker(() => {
    watch("many", ["home/#", "home/+/heat", "home/hall/heat", "#", "#"])
    watch("other", ["home/+", "office/#"])
    watch("sender", ["+/+/heat"])
    expect send("sender", publish("home/hall/heat", "21")) == publish("home/hall/heat", "21")
    expect receive("many") == publish("home/hall/heat", "21")
    expect receive("other") == []
  })
}

test "payloads of any size and content arrive whole and in order" with scenarios {
  with_broker(() => {
    watch("a", ["t"])
    join("b")
    sizes = [0, 124, 125, 70_000, 16_380, 16_381, 1]
    all = sizes.flat_map(size => publish("t", List.filled_by(size, at => u8(at % 256))))
    expect send("b", all) == []
    expect receive("a") == all
  })
}

// The claims say when the writer is called on to wake, but not that it does.
test "a lone message of any size arrives with nothing to push it" (size: u16) with scenarios {
  with_broker(() => {
    watch("a", ["t"])
    lone = publish("t", List.filled(size, u8(1)))
    expect send("a", lone) == lone
  })
}

test "unsubscribing removes just the filter that's named" with scenarios {
  with_broker(() => {
    watch("a", ["x/#", "x/1"])
    expect send("a", wire.unsubscribe(["x/#", "x/+"])) == wire.unsubscribed
    expect send("a", publish("x/1", "") + publish("x/2", "")) == publish("x/1", "")
  })
}

test "any QoS is granted as 0, and a client's 1,001st filter is refused" with scenarios {
  with_broker(() => {
    watch("a", List.filled_by(999, n => "t/{n}").map(name => name[..]))
    expect send("a", subscribe(["last", "extra", "t/0"], qos: 2)) == subscribed([0, 0x80, 0])
    expect send("a", publish("extra", "") + publish("last", "")) == publish("last", "")
  })
}

test "a clean session's filters end with its connection" with scenarios {
  with_broker(() => {
    watch("a", ["#"])
    expect send("again", wire.connect("a") + publish("t", "")) == accepted
  })
}

test "clients that publish at once are all heard once, in one order" with scenarios {
  with_broker(() => {
    watch("first", ["#", "t"])
    watch("second", ["+"])
    _ = simulate(only: [], () => tasks.map(["a", "b", "c"], name => {
      send(name, concat([wire.connect(name), publish("t", name), publish("t", name.repeat(2))]))
    }))

    heard = receive("first")
    expect receive("second") == heard
    expect heard.size == 3 * (6 + 7)
    for name in ["a", "b", "c"] {
      earlier = heard.find_bytes(publish("t", name)) else panic("a message was lost")
      expect heard[earlier..].contains(publish("t", name.repeat(2)))
    }
  })
}

test "a client that stops reading holds nobody up, and is dropped after a minute" with scenarios {
  with_broker(() => {
    watch("stuck", ["t"])
    watch("a", ["t"])
    large = publish("t", List.filled(40_000, u8(1)))
    for _ in 0..4 { expect send("a", large) == large }
    wait(63s)
    expect scenarios.write_bytes_until("stuck", [], 1s, _ => false).is_closed()
    expect send("a", ping) == pong
  })
}

// Which packet to send, and which of its bytes to change to what.
data Damage { packet: u8, at: u8, byte: u8 }

test "whatever a client sends, the others are served at once" (
  is_connected: Bool,
  damages: [Damage; 3],
  noise: List<u8>,
) with scenarios {
  set_time_limit(120s)
  with_broker(() => {
    watch("a", ["$private"])
    if is_connected { join("rude") }
    packets = [
      connect_with_will("rude"),
      retain("t", "x"),
      publish_with_id(0x34, "t", "x"),
      subscribe(["t/#", "+"]),
      wire.unsubscribe(["+"]),
    ]
    damaged = damages.flat_map(damage => {
      var bytes = copy packets[Int(damage.packet) % packets.size]
      bytes[Int(damage.at) % bytes.size] = damage.byte
      bytes
    })

    _ = send("rude", damaged + noise)
    expect send("a", publish("$private", "x")) == publish("$private", "x")
    join("newcomer")
  })
}

// ## Retained messages

test "a new subscription gets just the latest retained message of each topic" with scenarios {
  with_broker(() => {
    join("a")
    _ = send("a", concat([retain("t/1", "old"), retain("t/1", "new"), publish("t/1", "passing")]))
    _ = send("a", concat([retain("t/2", "two"), retain("u", "other"), retain("$t/1", "hidden")]))
    join("b")
    expect send("b", subscribe(["t/#", "+/1"]))
      == concat([subscribed([0, 0]), retain("t/1", "new"), retain("t/2", "two")])
    expect send("b", subscribe(["+/1"])) == subscribed([0]) + retain("t/1", "new")
    expect send("b", subscribe(["u", "t", "u"])) == subscribed([0, 0, 0]) + retain("u", "other")
  })
}

test "a wildcard brings the topics below its filter's levels, and none that only look alike"
    with scenarios {
  (filters, names) = each(
    ("a/#", "a a/ a/b/c"),
    ("a/+", "a/"),
    ("a/b/#", "a/b/c"),
    ("+/b", ""),
    ("/#", "/a"),
    ("$a/#", "$a/b"),
    ("a/# a/b/+ +", "a a/ a/b/c ab a!"),
  )
  with_broker(() => {
    join("a")
    for name in "a a/ a/b a/b/c ab a! /a $a/b".words() { _ = send("a", retain(name, "1")) }
    _ = send("a", retain("a/b", ""))
    suback = subscribed(filters.words().map(_ => u8(0)))
    heard = send("a", subscribe(filters.words().list()))
    expect heard.starts_with(suback)
    expect wire.is_each_of(heard[suback.size..], names.words().map(name => retain(name, "1")))
  })
}

test "an empty retained message clears its topic, and subscribers see no flag" with scenarios {
  with_broker(() => {
    watch("a", ["t"])
    expect send("a", retain("t", "on") + retain("t", "")) == publish("t", "on") + publish("t", "")
    expect send("a", subscribe(["t"])) == subscribed([0])
  })
}

test "a subscription that races with an update ends on the update, and gets it once"
    with scenarios {
  with_broker(() => {
    expect send("a", wire.connect("a") + retain("t", "old")) == accepted
    join("b")
    (_, heard) = simulate(
      only: [],
      () => tasks.all(() => send("a", retain("t", "new")), () => send("b", subscribe(["t"]))),
    )
    expect heard == subscribed([0]) + retain("t", "new")
      or heard == concat([subscribed([0]), retain("t", "old"), publish("t", "new")])
  })
}

// ## Wills

// Starts a broker with two clients: "watcher", which subscribes to wills, and "lamp", which has
// one.
fn with_lamp(keep_alive: u16, scenario: fn()) {
  with_broker(() => {
    watch("watcher", ["will", "+"])
    expect send("lamp", connect_with_will("lamp", keep_alive: keep_alive)) == accepted
    scenario()
  })
}

test "a will is published once when the connection breaks, even inside a packet" with scenarios {
  with_lamp(2, () => {
    _ = send("lamp", disconnect[..each(0, 1)])
    scenarios.close("lamp")
    expect receive("watcher") == gone()
    wait(10s)
    expect receive("watcher") == []
  })
}

test "a will isn't published after a goodbye, however soon the connection closes" with scenarios {
  with_lamp(2, () => {
    _ = write_bytes("lamp", ping + disconnect, each(0s, 1s))
    scenarios.close("lamp")
    wait(10s)
    expect receive("watcher") == []
  })
}

test "a malformed goodbye isn't a clean one" with scenarios {
  with_lamp(0, () => {
    expect closes("lamp", each(wire.frame(0xE1, []), wire.frame(0xE0, [0])))
    expect receive("watcher") == gone()
  })
}

test "a client may be silent for one and a half times its keep-alive" with scenarios {
  with_lamp(10, () => {
    for _ in 0..2 {
      wait(14.5s)
      expect send("lamp", ping) == pong
    }

    wait(14.5s)
    expect receive("watcher") == []
    wait(500ms)
    expect receive("watcher") == gone()
    expect closes("lamp", [])
  })
}

test "a long keep-alive runs out on time, even for a client that's being sent messages"
    with scenarios {
  keep_alive = each(u16(40), 60)
  with_lamp(keep_alive, () => {
    expect send("lamp", subscribe(["news/1"])) == subscribed([0])
    start = checkpoint().at
    while send("watcher", publish("news/1", "x")) == [] {
      _ = receive("lamp")
      wait(2s)
    }

    expect 0 <= checkpoint().at - start - 1500 * Int(keep_alive) < 2500
  })
}

test "part of a packet doesn't renew the keep-alive" with scenarios {
  with_lamp(2, () => {
    for byte in publish("t", "never finished")[..3] {
      expect send("lamp", [byte]) == []
      expect receive("watcher") == []
      wait(900ms)
    }

    expect receive("watcher") == gone()
  })
}

test "a pause inside a packet may last a minute, even with no keep-alive" with scenarios {
  with_lamp(0, () => {
    _ = send("lamp", ping[..1])
    wait(59s)
    expect receive("watcher") == []
    wait(1s)
    expect receive("watcher") == gone()
  })
}

test "a keep-alive of 0 allows any silence" with scenarios {
  with_lamp(0, () => {
    wait(48h)
    expect send("lamp", ping) == pong
  })
}

// Leaves the broker in the middle of a write to the lamp, which isn't reading.
fn clog_lamp() {
  expect send("lamp", subscribe(["big/1"])) == subscribed([0])
  _ = send("watcher", publish("big/1", List.filled(200_000, u8(1))))
}

test "a silent client's will is on time even if a write to it is stuck" with scenarios {
  with_lamp(2, () => {
    clog_lamp()
    wait(4s)
    expect receive("watcher") == gone()
  })
}

test "a goodbye counts even if a write to the client is stuck" with scenarios {
  with_lamp(2, () => {
    clog_lamp()
    _ = scenarios.write_bytes_until("lamp", disconnect, 0s, _ => true)
    scenarios.close("lamp")
    wait(10s)
    expect receive("watcher") == []
  })
}

test "a will may be retained, and any QoS is delivered as 0" with scenarios {
  with_broker(() => {
    expect send("lamp", connect_with_will("lamp", flags: 0x36)) == accepted
    scenarios.close("lamp")
    join("a")
    expect send("a", subscribe(["#"])) == subscribed([0]) + retain("will", "gone")
  })
}

test "a connection that's taken over has its will published before the new one speaks"
    with scenarios {
  with_lamp(0, () => {
    _ = send("again", wire.connect("lamp") + publish("will", "back"))
    expect receive("watcher") == gone() + publish("will", "back")
  })
}

test "a goodbye counts even if the client's next connection overtakes it" with scenarios {
  with_lamp(0, () => {
    (reply, _) = simulate(
      only: [],
      () => tasks.all(
        () => write_bytes("again", wire.connect("lamp"), 1s).bytes(),
        () => {
          _ = tasks.sleep(10ms)
          send("lamp", publish("last", "words") + disconnect)
        },
      ),
    )
    expect reply == accepted
    expect receive("watcher") == publish("last", "words")
  })
}

test "of the clients that go at once, just those that said no goodbye leave a will" with scenarios {
  with_broker(() => {
    watch("watcher", ["+/will"])
    names = ["polite", "vanishes", "rude", "replaced", "silent"]
    for name in names {
      will = wire.field("{name}/will") + wire.field("")
      expect send(name, wire.connect(name, 0x06, 2, will)) == accepted
    }

    simulate(only: [], () => {
      _ = tasks.map(names, name => match name {
        "polite" => expect closes(name, ping + disconnect, pong)
        "vanishes" => scenarios.close(name)
        "rude" => expect closes(name, [0xF0, 0] + disconnect)
        "replaced" => expect write_bytes("again", wire.connect(name), 1s).bytes() == accepted
        else => {}
      })
    })

    wait(10s)
    heard = receive("watcher")
    wills = names[1..].map(name => publish("{name}/will", ""))
    expect wills.all(will => heard.contains(will)) and heard.size == wills.sum(will => will.size)
  })
}

test "a refused connection leaves no will, and nor does a shutdown" with scenarios {
  with_lamp(0, () => {
    expect closes("a", connect_with_will("", flags: 0x04), [0x20, 2, 0, 2])
    watch("later", ["will"])
    send_sigterm()
    for client in ["watcher", "later"] { expect closes(client, []) }
  })
}

// ## Last words

// Connects a lamp that has a will, and takes over its id while it's `talking`. Returns how long the
// new connection had to wait, which the simulation makes a millisecond or two longer.
fn take_over_lamp(talking: concurrent fn(net.Conn)) -> Duration {
  watch("watcher", ["will", "last"])
  lamp = dial(connect_with_will("lamp"))
  start = Clock.monotonic()
  (waited, _) = tasks.all(
    () => {
      _again = dial(wire.connect("lamp"))
      Clock.monotonic() - start
    },
    () => talking(lamp),
  )
  waited
}

test "a replaced connection that keeps talking loses its id after two seconds" with scenarios {
  with_broker(() => {
    waited = take_over_lamp(lamp => {
      for _ in 0..60 { write(lamp, ping, after: 45ms) }
    })

    expect 2000ms <= waited < 2005ms
    expect receive("watcher") == gone()
  })
}

test "a replaced connection that keeps talking has two seconds to say goodbye" with scenarios {
  with_broker(() => {
    waited = take_over_lamp(lamp => {
      for _ in 0..43 { write(lamp, ping, after: 45ms) }
      write(lamp, disconnect, after: 45ms)
    })

    expect 1980ms <= waited < 1985ms
    expect receive("watcher") == []
  })
}

test "a replaced connection that pauses for 50 ms is ended, even inside a packet" with scenarios {
  with_broker(() => {
    sent = each(0, 1)
    waited = take_over_lamp(lamp => {
      write(lamp, disconnect[..sent])
      write(lamp, disconnect[sent..], after: 55ms)
    })

    expect 50ms <= waited < 55ms
    expect receive("watcher") == gone()
  })
}

test "a packet that arrives slowly isn't taken for a pause" with scenarios {
  with_broker(() => {
    _ = take_over_lamp(lamp => {
      for byte in publish("last", "words") + disconnect { write(lamp, [byte], after: 45ms) }
    })

    expect receive("watcher") == publish("last", "words")
  })
}

test "a goodbye counts after a message that was refused" with scenarios {
  with_limits(Limits { max_retained: 0 }, () => {
    watch("watcher", ["#"])
    lamp = dial(connect_with_will("lamp"))
    write(lamp, retain("t", "on"))
    write(lamp, disconnect, after: 45ms)
    wait(10s)
    expect receive("watcher") == []
  })
}

// ## Sessions

test "a kept session has its filters when it resumes, but not the messages it missed"
    with scenarios {
  with_broker(() => {
    expect send("a", wire.connect("a", 0x00) + subscribe(["t"])) == accepted + subscribed([0])
    expect closes("a", disconnect)
    expect send("b", wire.connect("b") + retain("t", "missed")) == accepted
    expect send("again", wire.connect("a", 0x00)) == wire.resumed
    _ = send("b", publish("t", "heard"))
    expect receive("again") == publish("t", "heard")
  })
}

test "a clean session discards a kept one, and isn't kept itself" with scenarios {
  with_broker(() => {
    expect send("1", wire.connect("a", 0x00) + subscribe(["t"])) == accepted + subscribed([0])
    expect send("2", concat([wire.connect("a"), publish("t", ""), subscribe(["t"])]))
      == accepted + subscribed([0])
    expect send("3", wire.connect("a", 0x00) + publish("t", "")) == accepted
  })
}

test "a will belongs to its connection, and not to the session" with scenarios {
  with_broker(() => {
    watch("watcher", ["will"])
    expect closes("1", connect_with_will("lamp", flags: 0x04) + disconnect, accepted)
    expect send("2", wire.connect("lamp", 0x00)) == wire.resumed
    scenarios.close("2")
    expect receive("watcher") == []
  })
}

// ## Publishing at QoS 1 and 2

test "a QoS 1 message is acknowledged, and delivered at QoS 0" with scenarios {
  with_broker(() => {
    watch("a", ["t"])
    join("b")
    expect send("b", publish_with_id(each(0x33, 0x3B), "t", "x")) == [0x40, 2, 0, 7]
    expect send("a", subscribe(["t"]))
      == concat([publish("t", "x"), subscribed([0]), retain("t", "x")])
  })
}

test "a QoS 2 message that's sent again is delivered once, even after a reconnect" with scenarios {
  with_broker(() => {
    watch("a", ["t"])
    expect send("1", wire.connect("b", 0x00) + publish_with_id(0x34, "t", "x")) == accepted + pubrec
    expect send("2", wire.connect("b", 0x00) + publish_with_id(0x3C, "t", "x"))
      == wire.resumed + pubrec
    expect send("2", [0x62, 2, 0, 7]) == [0x70, 2, 0, 7]
    expect receive("a") == publish("t", "x")

    // The id is free once it's released, and again in a new session.
    expect send("2", publish_with_id(0x34, "t", "y")) == pubrec
    expect send("3", wire.connect("b") + publish_with_id(0x34, "t", "z")) == accepted + pubrec
    expect receive("a") == publish("t", "y") + publish("t", "z")
  })
}

// ## At the limits, which are made small here

test "a retained message that's refused isn't acknowledged, delivered or kept" with scenarios {
  with_limits(Limits { max_retained: 1_000 }, () => {
    watch("watcher", ["#"])
    expect send("lamp", connect_with_will("lamp") + retain("t", "on")) == accepted
    large = "x".repeat(1_000)
    refused =
      each(retain("t", large), publish_with_id(0x33, "t", large), publish_with_id(0x35, "t", large))
    expect closes("lamp", ping + refused, pong)
    expect receive("watcher") == publish("t", "on") + gone()
    expect send("watcher", subscribe(["t"])) == subscribed([0]) + retain("t", "on")
  })
}

test "a QoS 2 message that was refused isn't taken for a repeat when it comes again"
    with scenarios {
  with_limits(Limits { max_retained: 1_000 }, () => {
    watch("watcher", ["t"])
    payload = "x".repeat(500)
    _ = send("watcher", retain("other", payload))
    expect closes("1", wire.connect("b", 0x00) + publish_with_id(0x35, "t", payload), accepted)
    _ = send("watcher", retain("other", ""))
    expect send("2", wire.connect("b", 0x00) + publish_with_id(0x3D, "t", payload))
      == wire.resumed + pubrec
    expect receive("watcher") == publish("t", payload)
  })
}

test "a session that there's no room for is refused, and leaves no will" with scenarios {
  with_limits(Limits { max_kept_sessions: 1 }, () => {
    watch("watcher", ["will"])
    expect send("a", wire.connect("a", 0x00)) == accepted
    expect closes("b", connect_with_will("b", flags: 0x04), [0x20, 2, 0, 3])
    expect receive("watcher") == []
  })
}

// Connects with a kept session, on a connection of that name, and subscribes to "x".
fn keep_session(client: Str) {
  expect send(client, wire.connect(client, 0x00) + subscribe(["x"])) == accepted + subscribed([0])
}

fn visit(client: Str) {
  keep_session(client)
  say_goodbye(client)
}

// Whether the client's session is still there, with its filter.
fn resumes(client: Str) -> Bool {
  reply = send(client, wire.connect(client, 0x00) + publish("x", ""))
  expect reply == accepted or reply == wire.resumed + publish("x", "")
  reply != accepted
}

test "the session of the client that has been away longest gives way" with scenarios {
  with_limits(Limits { max_kept_sessions: 5 }, () => {
    for client in ["a", "b", "c"] { keep_session(client) }
    for client in ["c", "b"] { say_goodbye(client) }
    for client in ["first", "second"] { visit(client) }
    since = checkpoint()
    keep_session("new")
    expect since.was_logged("the session of c: it has been away longest")
    expect resumes("b")
    expect receive("a") == publish("x", "")
    expect not resumes("c")
    expect since.was_logged("the session of first")
    expect resumes("second")
    say_goodbye("second")
    expect not resumes("first")
  })
}

test "a connection that's clean, refused or resumes discards no session" with scenarios {
  with_limits(Limits { max_kept_sessions: 3 }, () => {
    for client in ["first", "second", "third"] { visit(client) }
    since = checkpoint()
    expect closes("clean", wire.connect("clean") + disconnect, accepted)
    expect closes("long", wire.connect("x".repeat(1025), 0x00), [0x20, 2, 0, 2])
    runtime.simulate_memory_shortage(true)
    expect closes("short", wire.connect("short", 0x00), [0x20, 2, 0, 3])
    runtime.simulate_memory_shortage(false)
    expect resumes("first")
    say_goodbye("first")
    expect not since.was_logged("discarding")
    keep_session("new")
    expect since.was_logged("the session of second")
    expect resumes("first") and resumes("third")
  })
}

test "a connected client's session never gives way" with scenarios {
  with_limits(Limits { max_kept_sessions: 2 }, () => {
    for client in ["a", "b"] { keep_session(client) }
    expect closes("refused", wire.connect("c", 0x00), [0x20, 2, 0, 3])
    expect send("a", publish("x", "")) == publish("x", "")
    expect receive("b") == publish("x", "")
    say_goodbye("b")
    visit("c")
    expect not resumes("b")
    expect receive("a") == publish("x", "")
  })
}

test "a session that has given way has no QoS 2 messages under way" with scenarios {
  with_limits(Limits { max_kept_sessions: 1 }, () => {
    watch("watcher", ["t"])
    hello = wire.connect("a", 0x00) + publish_with_id(0x34, "t", "x")
    expect closes("1", hello + disconnect, accepted + pubrec)
    visit("b")
    expect send("2", hello) == accepted + pubrec
    expect receive("watcher") == publish("t", "x") + publish("t", "x")
  })
}

test "of the newcomers that arrive at once, one is accepted for each client that's away"
    with scenarios {
  with_limits(Limits { max_kept_sessions: 3 }, () => {
    keep_session("stays")
    for client in ["first", "second"] { visit(client) }
    replies = simulate(only: [], () => tasks.map(["a", "b", "c"], name => {
      send(name, wire.connect(name, 0x00))
    }))

    expect replies.sorted() == [accepted, accepted, [0x20, 2, 0, 3]]
    expect send("stays", publish("x", "")) == publish("x", "")
  })
}

test "a client that falls too far behind is dropped, and has its will published" with scenarios {
  with_limits(Limits { max_backlog: 100_000 }, () => {
    watch("a", ["t", "will"])
    expect send("lamp", connect_with_will("lamp") + subscribe(["t"])) == accepted + subscribed([0])
    large = publish("t", List.filled(40_000, u8(1)))
    for _ in 0..4 { expect write_bytes("a", large, 2s).bytes() == large }
    wait(2s)
    expect send("a", large) == gone() + large
  })
}

// ## Bursts

// What a device does as soon as it has sent its messages.
type Parting = stays | says_goodbye | vanishes | says_goodbye_and_returns

table Delivery  | first_byte: u8 {
  at_most_once  | 0x30
  at_least_once | 0x32
  exactly_once  | 0x34
}

table PayloadSize | bytes: Size {
  small           | 20
  medium          | 900
  large           | 7_500
}

type Few = u8 where it <= 16
data Burst { devices: Few, messages: Few, size: PayloadSize, delivery: Delivery, parting: Parting }

// Each device has a topic of its own. Its will is like one more message.
fn Burst.topic(self, device: Int) -> Text { "fleet/{device.zero_pad(2)}" }
fn Burst.payload(self, number: Int) -> List<u8> { List.filled(@size.bytes, u8(number)) }

fn Burst.hello(self, device: Int) -> List<u8> {
  will = wire.field(@topic(device)) + wire.field(@payload(@messages))
  wire.connect(@topic(device), 0x06, rest: will)
}

fn Burst.send_from(self, device: Int, socket: net.Conn) {
  packets = List.filled_by(@messages, number => {
    packet_id: List<u8> = if @delivery is :at_most_once { [] } else { [1, u8(number)] }
    body = concat([wire.field(@topic(device)), packet_id, @payload(number)])
    wire.frame(@delivery.first_byte, body)
  })

  write(socket, packets.join([]))
  match @parting {
    :stays => {}
    :says_goodbye => write(socket, disconnect)
    :vanishes => Net.shutdown(socket)
    :says_goodbye_and_returns => {
      write(socket, disconnect)
      _again = dial(wire.connect(@topic(device)))
    }
  }
}

// Has all the devices send at once. A dashboard has to hear each one's messages, once and in order.
fn Burst.expect_to_be_heard(self) {
  dashboard = dial(wire.connect("dashboard"), ["fleet/#"])
  devices = List.filled_by(@devices, device => dial(@hello(device)))
  (heard, _) = tasks.all(
    () => read_all(dashboard),
    () => tasks.each_index(devices.size, device => @send_from(device, devices[device])),
  )

  count = Int(@messages) + (if @parting is :vanishes { 1 } else { 0 })
  size = publish(@topic(0), @payload(0)).size
  expect heard.size == devices.size * count * size
  for device in 0..devices.size {
    own = heard.chunks(size).filter(packet => packet.contains(@topic(device)))
    expect own.size == count
    for number, packet in own { expect packet == publish(@topic(device), @payload(number)) }
  }

  write(dashboard, ping)
  expect read_all(dashboard) == pong
}

test "a subscriber that keeps reading hears all of any burst" (burst: Burst) with scenarios {
  set_time_limit(120s)
  with_limits(small_limits, () => burst.expect_to_be_heard())
}

test "a subscriber that keeps reading hears all of a burst of wills" with scenarios {
  with_limits(small_limits, () => {
    Burst {
      devices: 16,
      messages: 0,
      size: :large,
      delivery: :at_most_once,
      parting: :vanishes,
    }.expect_to_be_heard()
  })
}

// One of them joins before each `spacing` messages, and they all read `sip` bytes every 20 ms.
test "however many subscribers are too slow, they cost a sender under two seconds in all" (
  count: Few,
  spacing: Few,
  sip: u8,
) with scenarios {
  set_time_limit(120s)
  with_limits(small_limits, () => {
    sim.set_max_delay(0ms)
    watch("watcher", ["will"])
    dashboard = dial(wire.connect("dashboard"), ["fleet/#"])
    device = dial(wire.connect("device"))
    var laggards = List<net.Conn>(), waited = 0s
    (_, heard) = tasks.all(
      () => {
        for n in 0..count {
          laggards.push(dial(connect_with_will("laggard {n}"), ["fleet/#"]))
          waited += tasks.cancel_when(
            () => time_burst(device, fillers(spacing)),
            () => read_slowly(laggards, sip),
          )
        }

        waited += tasks.cancel_when(
          () => time_burst(device, fillers(30)),
          () => read_slowly(laggards, sip),
        )
      },
      () => read_all(dashboard),
    )
    expect waited < 2s
    expect heard.size == (Int(count) * Int(spacing) + 30) * fillers(1).size
    expect receive("watcher") == List.filled(count, gone()).join([])
  })
}

// Runs until it's canceled.
fn read_slowly(sockets: [net.Conn], sip: u8) {
  var heard = List<u8>()
  while tasks.sleep(20ms) is :woke {
    for socket in sockets { _ = Net.read_some(socket, edit heard, sip) }
  }
}

test "a subscriber may pause in a burst, and again in another a minute later" with scenarios {
  with_limits(small_limits, () => {
    dashboard = dial(wire.connect("dashboard"), ["fleet/#"])
    device = dial(wire.connect("device"))
    for _ in 0..2 {
      (_, heard) = tasks.all(
        () => time_burst(device, fillers(30)),
        () => {
          _ = tasks.sleep(1.4s)
          read_all(dashboard)
        },
      )

      expect heard.size == 30 * fillers(1).size
      _ = tasks.sleep(1m)
    }
  })
}

test "only a subscriber's own senders wait for it" with scenarios {
  with_limits(small_limits, () => {
    watch("other", ["t"])
    stuck = dial(wire.connect("stuck"), ["fleet/#"])
    device = dial(wire.connect("device"))
    (waited, _) = tasks.all(
      () => time_burst(device, fillers(30)),
      () => {
        write(stuck, publish("t", "from the subscriber"), after: 200ms)
        expect receive("other") == publish("t", "from the subscriber")
        expect send("other", publish("t", "x") + ping) == publish("t", "x") + pong
        join("newcomer")
      },
    )

    expect waited > 1.4s
  })
}

test "the time that a sender is held back doesn't count against its keep-alive" with scenarios {
  with_limits(small_limits, () => {
    watch("watcher", ["will"])
    _stuck = dial(wire.connect("stuck"), ["fleet/#"])
    device = dial(connect_with_will("device", keep_alive: 1))
    expect time_burst(device, fillers(30)) > 1.4s
    write(device, disconnect, after: 1.4s)
    wait(10s)
    expect receive("watcher") == []
  })
}

test "a replaced connection that's held back past its two seconds loses nothing" with scenarios {
  with_limits(small_limits, () => {
    _stuck = dial(wire.connect("stuck"), ["fleet/#"])
    _ = take_over_lamp(lamp => {
      for _ in 0..30 { write(lamp, ping, after: 45ms) }
      burst = fillers(15)
      write(lamp, concat([burst, publish("last", "words"), disconnect]))
    })

    expect receive("watcher") == publish("last", "words")
  })
}

// Fills the retained store with small messages, and returns what a subscriber is sent of it.
fn fill_store(client: Str) -> List<u8> {
  kept = List.filled_by(130, n => retain("site/{n.zero_pad(3)}", "1")).join([])
  expect send(client, wire.connect(client) + kept) == accepted
  kept
}

// What a client can ask to be sent.
type Request = everything_retained | nothing_retained | pong | small_echo | large_echo

type FewRequests = List<Request> where it.size <= 30

test "a client that keeps reading is sent all that it asks for at once" (requests: FewRequests)
    with scenarios {
  set_time_limit(120s)
  with_limits(small_limits, () => {
    kept = fill_store("loader")
    dashboard = dial(wire.connect("dashboard"), ["fleet/#"])
    exchanges = requests.map(request => match request {
      :everything_retained => (subscribe(["site/#"]), subscribed([0]) + kept)
      :nothing_retained => (subscribe(["none"]), subscribed([0]))
      :pong => (ping, pong)
      :small_echo => (publish("fleet/00", "x"), publish("fleet/00", "x"))
      :large_echo => (fillers(1), fillers(1))
    })

    (heard, _) = tasks.all(
      () => read_all(dashboard),
      () => write(dashboard, exchanges.flat_map(exchange => exchange.0) + ping),
    )
    expect heard == exchanges.flat_map(exchange => exchange.1) + pong
  })
}

test "a client that subscribes and never reads holds nobody up, and is closed" with scenarios {
  with_limits(small_limits, () => {
    _ = fill_store("loader")
    watch("watcher", ["will"])
    lamp = dial(connect_with_will("lamp"))
    write(lamp, List.filled(100, subscribe(["site/#"])).join([]))
    _ = tasks.sleep(1s)
    expect send("loader", publish("site/news", "x") + ping) == pong
    expect receive("watcher") == []
    wait(3s)
    expect receive("watcher") == gone()
  })
}

// Its second SUBSCRIBE waits for longer than its keep-alive, or than a pause in a packet, may last.
test "a client that reads its retained messages slowly is sent them all" with scenarios {
  with_limits(Limits { max_backlog: 4 << 20 }, () => {
    payload = List.filled(20_000, u8(1))
    kept = List.filled_by(150, n => retain("site/{n.zero_pad(3)}", payload)).join([])
    dashboard = dial(wire.connect("dashboard", keep_alive: 10))
    write(dashboard, concat([kept, subscribe(["site/#"]), subscribe(["#"]), ping[..1]]))
    var heard = List<u8>()
    while heard.size < kept.size and Net.read(dashboard, edit heard, 20_000) is :ok(_) {
      _ = tasks.sleep(450ms)
    }

    write(dashboard, ping[1..])
    expect heard + read_all(dashboard)
      == concat([subscribed([0]), kept, subscribed([0]), kept, pong])
  })
}

// ## A stop in a burst. stop.tests has the other tests of a stop.

test "a sender that's held back at a stop loses no message, and its goodbye counts" with scenarios {
  with_limits(
    small_limits,
    () => {
      _stuck = dial(wire.connect("stuck"), ["fleet/#"])
      dashboard = dial(wire.connect("dashboard"), ["#"])
      device = dial(connect_with_will("device"))
      (burst, says_goodbye) = (fillers(15), each(true, false))
      (heard, _, _) = tasks.all(
        () => read_all(dashboard),
        () => write(device, if says_goodbye { burst + disconnect } else { burst }),
        () => {
          _ = tasks.sleep(200ms)
          send_sigterm()
        },
      )
      expect heard == if says_goodbye { burst } else { burst + gone() }
    },
    flags: ["--wills-at-stop"],
  )
}

test "a client that would be held back for all of a stop still leaves its will, or its goodbye"
    with scenarios {
  with_limits(
    Limits { max_backlog: 2_000_000 },
    () => {
      watch("watcher", ["will"])
      device = dial(wire.connect("device"))
      for n in 0..30 {
        write(device, retain("kept/{n}", List.filled(50_000, u8(1))))
      }

      wait(1s)
      lamp = dial(connect_with_will("lamp"))
      write(lamp, subscribe(["kept/#"]) + subscribe(["t"]) + publish("t", disconnect))
      says_goodbye = each(true, false)
      if says_goodbye { write(lamp, disconnect) }
      tasks.cancel_when(send_sigterm, () => {
        var heard = List<u8>()
        while tasks.sleep(50ms) is :woke { _ = Net.read_some(lamp, edit heard, 4_000) }
      })

      expect closes("watcher", [], if says_goodbye { [] } else { gone() })
    },
    flags: ["--wills-at-stop"],
  )
}

// ## When memory is short

test "a client that's behind has a second to catch up, and no more" with scenarios {
  with_broker(() => {
    watch("watcher", ["will"])
    lamp = dial(connect_with_will("lamp"), ["fleet/#"])
    device = dial(wire.connect("device"))
    _ = time_burst(device, fillers(40))
    runtime.simulate_memory_shortage(true)
    pause = each(950ms, 1100ms)
    (_, heard) = tasks.all(
      () => time_burst(device, fillers(1)),
      () => {
        _ = tasks.sleep(pause)
        read_all(lamp)
      },
    )

    expect heard.size == (if pause < 1s { 41 } else { 40 }) * fillers(1).size
    expect receive("watcher") == if pause < 1s { [] } else { gone() }
  })
}

// A bystander's ping arrives while memory is short, and the burst goes on for over a second more.
test "a subscriber that keeps up with a burst outlasts any short lack of memory" with scenarios {
  set_time_limit(120s)
  (start, length) = (each(10ms, 23ms), each(1ms, 5ms, 40ms))
  with_limits(Limits { max_backlog: 4 << 20 }, () => {
    sim.set_max_delay(0ms)
    dashboard = dial(wire.connect("dashboard"), ["fleet/#"])
    (device, bystander) = (dial(wire.connect("device")), dial(wire.connect("bystander")))
    var heard = List<u8>()
    _ = tasks.all(
      () => {
        while tasks.limit_waits(5s, () => Net.read(dashboard, edit heard, 16_000)) is :ok(_) {
          _ = tasks.sleep(1ms)
        }
      },
      () => time_burst(device, fillers(2_500)),
      () => {
        _ = tasks.sleep(start)
        runtime.simulate_memory_shortage(true)
        write(bystander, ping)
        _ = tasks.sleep(length)
        runtime.simulate_memory_shortage(false)
      },
    )
    expect heard.size == 2_500 * fillers(1).size
  })
}

test "a client may still have 1,000 QoS 2 messages under way, and no more" with scenarios {
  with_broker(() => {
    join("a")
    runtime.simulate_memory_shortage(true)
    ids = List.filled_by(1_001, n => u16(n + 1).be_bytes())
    messages = ids.flat_map(id => wire.frame(0x34, concat([wire.field("t"), id])))
    expect closes("a", messages, ids[..1_000].flat_map(id => wire.frame(0x50, id)))
  })
}

test "a session that there's no memory to resume is kept, and so is its connection" with scenarios {
  with_broker(() => {
    keep_session("stays")
    visit("away")
    runtime.simulate_memory_shortage(true)
    expect closes("refused", wire.connect(each("stays", "away"), 0x00), [0x20, 2, 0, 3])
    runtime.simulate_memory_shortage(false)
    expect resumes("away")
    expect receive("stays") == publish("x", "")
  })
}

test "a client may still leave a small will, but not a large one" with scenarios {
  with_broker(() => {
    runtime.simulate_memory_shortage(true)
    will = wire.field("will") + wire.field("x".repeat(16_000))
    expect send("a", wire.connect("a", 0x06, rest: will)) == accepted
    large = wire.field("will") + wire.field("x".repeat(17_000))
    expect closes("b", wire.connect("b", 0x06, rest: large), [0x20, 2, 0, 3])
  })
}

// ## The log

test "the log says why the broker closed a connection" with scenarios {
  with_broker(() => {
    since = checkpoint()
    for name in ["1", "2"] { expect send(name, wire.connect("twin")) == accepted }
    expect closes("3", wire.connect("rude") + publish("#", ""), accepted)
    expect send("4", wire.connect("quiet", keep_alive: 1)) == accepted
    wait(2s)
    expect since.was_logged("twin: another connection has taken its id")
    expect since.was_logged("rude: it sent a packet that breaks the protocol")
    expect since.was_logged("quiet: it was silent for too long")
  })
}
