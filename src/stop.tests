// These run the real main with `--wills-at-stop`, on a simulated network and clock.
import server/scenarios { checkpoint }
import ./main
import ./wire {
  accepted, disconnect, field, is_each_of, ping, pong, publish, subscribe, subscribed,
}

const arguments: List<Text> = ["--listen", "127.0.0.1:8090"]

fn with_broker(scenario: fn()) {
  scenarios.run(main.main, settings: arguments + ["--wills-at-stop"], scenario)
}

// A CONNECT whose will says "off" on the topic.
fn with_will(client: Str, topic: Str, flags: u8 = 0x06) -> List<u8> {
  wire.connect(client, flags, rest: field(topic) + field("off"))
}

fn off(topic: Str) -> List<u8> { publish(topic, "off") }

// The broker may have closed the connection by then.
fn send(socket: net.Conn, bytes: [u8], after: Duration = 0s) {
  _ = tasks.sleep(after)
  _ = Net.write(socket, bytes)
}

fn exchange(socket: net.Conn, bytes: [u8], expected: [u8]) {
  send(socket, bytes)
  var reply = List<u8>()
  _ = Net.read(socket, edit reply, expected.size)
  expect reply == expected
}

fn dial() -> net.Conn {
  net.connect("127.0.0.1", 8090) catch _ { panic("the broker isn't listening") }
}

fn join(hello: [u8], filters: [Str] = []) -> net.Conn {
  socket = dial()
  exchange(socket, hello, accepted)
  for filter in filters { exchange(socket, subscribe([filter]), subscribed([0])) }
  socket
}

// All that arrives until the broker closes the connection, which it has to do cleanly.
fn read_to_end(socket: net.Conn, after: Duration = 0s) -> List<u8> {
  _ = tasks.sleep(after)
  var heard = List<u8>()
  loop {
    outcome = Net.read(socket, edit heard, 1 << 20)
    if outcome is :ok(_) { continue }
    expect outcome == :closed
    return heard
  }
}

fn stop_within(limit: Duration) {
  (since, start) = (checkpoint(), Clock.monotonic())
  scenarios.send_sigterm()
  expect since.exit_codes() == [0]
  expect Clock.monotonic() - start < limit
}

test "a stop publishes each will once with the option, and none without" with scenarios {
  has_option = each(true, false)
  settings = if has_option { arguments + ["--wills-at-stop"] } else { arguments }
  scenarios.run(main.main, settings: settings, () => {
    others = [
      join(with_will("a", "fleet/a/status")),
      join(with_will("b", "fleet/b/status", flags: 0x26)),
      join(wire.connect("c")),
      join(wire.connect("other"), ["cmd/#"]),
    ]
    dash = join(wire.connect("dash"), ["fleet/#", "fleet/+/status"])
    stop_within(1s)
    wills = [off("fleet/a/status"), off("fleet/b/status")]
    expect is_each_of(read_to_end(dash), wills.filter(_ => has_option))
    for other in others { expect read_to_end(other) == [] }
  })
}

test "clients that watch each other get the other's will, and not their own" with scenarios {
  with_broker(() => {
    a = join(with_will("a", "gone/a"), ["gone/#"])
    b = join(with_will("b", "gone/b"), ["gone/#"])
    simulate(only: [], () => stop_within(10s))
    expect read_to_end(a) == off("gone/b")
    expect read_to_end(b) == off("gone/a")
  })
}

test "a broker with no clients stops at once" with scenarios { with_broker(() => stop_within(1s)) }

test "a stop publishes no will for a client that has already left" with scenarios {
  with_broker(() => {
    dash = join(wire.connect("dash"), ["gone/#"])
    send(join(with_will("polite", "gone/polite", flags: 0x04)), disconnect)
    Net.close(join(with_will("a", "gone/a", flags: 0x04)))
    exchange(dash, [], off("gone/a"))
    stop_within(1s)
    expect read_to_end(dash) == []
  })
}

// More than a socket holds.
fn bulk() -> List<u8> { publish("bulk", List.filled(200_000, u8(1))) }

test "a subscriber that's behind gets its will, and one that's stuck doesn't delay the exit"
    with scenarios {
  with_broker(() => {
    _stuck = join(with_will("stuck", "gone/stuck"), ["#"])
    late = join(wire.connect("late", keep_alive: 2), ["bulk", "gone/a"])
    a = join(with_will("a", "gone/a"))
    exchange(a, bulk() + ping, pong)
    dash = join(wire.connect("dash"), ["gone/#"])
    (_, by_dash, by_late) = tasks.all(
      () => stop_within(9s),
      () => tasks.limit_waits(1s, () => read_to_end(dash)),
      () => read_to_end(late, after: 8s),
    )
    expect is_each_of(by_dash, [off("gone/a"), off("gone/stuck")])
    expect by_late == bulk() + off("gone/a")
  })
}

test "a client that's partway through a packet is cut off like any other" with scenarios {
  with_broker(() => {
    a = join(with_will("a", "gone/a"), ["gone/#"])
    b = join(with_will("b", "gone/b"), ["gone/#"])
    stranger = dial()
    send(a, disconnect[..1])
    send(stranger, wire.connect("stranger")[..each(0, 5)])
    scenarios.wait(1s)
    stop_within(3s)
    expect read_to_end(a) == off("gone/b")
    expect read_to_end(b) == off("gone/a")
  })
}

test "a CONNECT that ends after the signal takes no id, and leaves no will" with scenarios {
  with_broker(() => {
    dash = join(wire.connect("dash"), ["#"])
    a = join(with_will("a", "gone/a"))
    exchange(a, bulk() + ping, pong)
    (stranger, hello) = (dial(), with_will(each("dash", "new"), "gone/stranger"))
    send(stranger, hello[..5])
    scenarios.wait(1s)
    _ = tasks.all(
      () => stop_within(5s),
      () => {
        send(stranger, hello[5..], after: 200ms)
        expect read_to_end(stranger) == []
        expect net.connect("127.0.0.1", 8090) fails _
        expect read_to_end(dash, after: 3s) == bulk() + off("gone/a")
      },
    )
  })
}

test "a will that was waiting for its client's last output at the signal is published once"
    with scenarios {
  with_broker(() => {
    dash = join(wire.connect("dash"), ["gone/#"])
    rude = join(with_will("rude", "gone/rude"), ["bulk"])
    send(rude, bulk() + [0xF0, 0])
    scenarios.wait(200ms)
    stop_within(10s)
    expect read_to_end(dash) == off("gone/rude")
  })
}

test "a client's last messages come before its will, and a goodbye on its way still counts"
    with scenarios {
  with_broker(() => {
    dash = join(wire.connect("dash"), ["#"])
    a = join(with_will("a", "gone/a"))
    says_goodbye = each(true, false)
    _ = tasks.all(
      () => stop_within(3s),
      () => {
        for byte in publish("t", "on") { send(a, [byte], after: 30ms) }
        if says_goodbye { send(a, disconnect, after: 30ms) }
      },
    )
    expect read_to_end(dash) == publish("t", "on") + if says_goodbye { [] } else { off("gone/a") }
  })
}

test "of the clients that go as the signal comes, just those that said no goodbye leave a will"
    with scenarios {
  with_broker(() => {
    dash = join(wire.connect("dash"), ["#"])
    polite = join(with_will("polite", "polite"))
    vanishes = join(with_will("vanishes", "vanishes"))
    rude = join(with_will("rude", "rude"))
    (_replaced, again) = (join(with_will("replaced", "replaced")), dial())
    _ = simulate(
      only: [],
      () => tasks.all(
        () => stop_within(10s),
        () => send(polite, ping + disconnect),
        () => Net.shutdown(vanishes),
        () => send(rude, [0xF0, 0] + disconnect),
        () => send(again, wire.connect("replaced")),
      ),
    )
    expect is_each_of(read_to_end(dash), [off("vanishes"), off("rude"), off("replaced")])
  })
}

// Sends these bytes every 20 ms, until the connection is closed or the time is up.
fn keep_sending(socket: net.Conn, bytes: [u8], time: Duration) {
  end = Clock.monotonic() + time
  while Clock.monotonic() < end and Net.write(socket, bytes) is :sent { _ = tasks.sleep(20ms) }
}

test "a client that keeps talking has two seconds to say goodbye, and delays no other will"
    with scenarios {
  with_broker(() => {
    dash = join(wire.connect("dash"), ["gone/#"])
    (a, _idle) = (join(with_will("a", "gone/a")), join(with_will("idle", "gone/idle")))
    time = each(1.9s, 20s)
    _ = tasks.all(
      () => stop_within(4s),
      () => tasks.limit_waits(200ms, () => exchange(dash, [], off("gone/idle"))),
      () => {
        keep_sending(a, publish("t", disconnect), time)
        send(a, ping + disconnect)
      },
    )
    expect read_to_end(dash) == if time < 2s { [] } else { off("gone/a") }
  })
}

// What a client is doing at the signal: it has this many messages on their way, 30 ms apart.
data Talker { has_will: Bool, messages: u8 where it <= 8, says_goodbye: Bool }

test "whoever has a will, a stop delivers all that each client was sending" (talkers: [Talker; 3])
    with scenarios {
  set_time_limit(120s)
  with_broker(() => {
    dash = join(wire.connect("dash"), ["data/#"])
    sockets = List.filled_by(talkers.size, n => {
      join(if talkers[n].has_will { with_will("{n}", "gone") } else { wire.connect("{n}") })
    })

    sent = List.filled_by(talkers.size, n => {
      List.filled_by(talkers[n].messages, number => publish("data/{n}", "{number}"))
    })

    _ = tasks.all(
      () => stop_within(3s),
      () => tasks.each_index(talkers.size, n => {
        for packet in sent[n] { send(sockets[n], packet, after: 30ms) }
        if talkers[n].says_goodbye { send(sockets[n], disconnect) }
      }),
    )
    expect is_each_of(read_to_end(dash), sent.join([]))
  })
}
