// The whole broker, with clients that have wills.
import tasks
import server/scenarios { checkpoint, wait, write_bytes }
import ./scene { closes, connect_with_will, gone, join, receive, send, watch, with_broker }
import ./wire { accepted, disconnect, ping, pong, publish, retain, subscribe, subscribed }

// Starts a broker with two clients: "watcher", which subscribes to wills, and "lamp", which has
// one.
fn with_lamp(keep_alive: u16, scenario: fn()) {
  with_broker(() => {
    watch("watcher", ["will", "+"])
    expect send("lamp", connect_with_will("lamp", keep_alive: keep_alive)) == accepted
    scenario()
  })
}

test "a will is published once when the connection breaks, even inside a packet" with scenarios {
  with_lamp(2, () => {
    _ = send("lamp", disconnect[..each(0, 1)])
    scenarios.close("lamp")
    expect receive("watcher") == gone()
    wait(10s)
    expect receive("watcher") == []
  })
}

test "a will isn't published after a goodbye, however soon the connection closes" with scenarios {
  with_lamp(2, () => {
    _ = write_bytes("lamp", ping + disconnect, each(0s, 1s))
    scenarios.close("lamp")
    wait(10s)
    expect receive("watcher") == []
  })
}

test "a malformed goodbye isn't a clean one" with scenarios {
  with_lamp(0, () => {
    expect closes("lamp", each(wire.frame(0xE1, []), wire.frame(0xE0, [0])))
    expect receive("watcher") == gone()
  })
}

test "a client may be silent for one and a half times its keep-alive" with scenarios {
  with_lamp(10, () => {
    for _ in 0..2 {
      wait(14.5s)
      expect send("lamp", ping) == pong
    }

    wait(14.5s)
    expect receive("watcher") == []
    wait(500ms)
    expect receive("watcher") == gone()
    expect closes("lamp", [])
  })
}

test "a long keep-alive runs out on time, even for a client that's being sent messages"
    with scenarios {
  keep_alive = each(u16(40), 60)
  with_lamp(keep_alive, () => {
    expect send("lamp", subscribe(["news/1"])) == subscribed([0])
    start = checkpoint().at
    while send("watcher", publish("news/1", "x")) == [] {
      _ = receive("lamp")
      wait(2s)
    }

    expect 0 <= checkpoint().at - start - 1500 * Int(keep_alive) < 2500
  })
}

test "part of a packet doesn't renew the keep-alive" with scenarios {
  with_lamp(2, () => {
    for byte in publish("t", "never finished")[..3] {
      expect send("lamp", [byte]) == []
      expect receive("watcher") == []
      wait(900ms)
    }

    expect receive("watcher") == gone()
  })
}

test "a pause inside a packet may last a minute, even with no keep-alive" with scenarios {
  with_lamp(0, () => {
    _ = send("lamp", ping[..1])
    wait(59s)
    expect receive("watcher") == []
    wait(1s)
    expect receive("watcher") == gone()
  })
}

test "a keep-alive of 0 allows any silence" with scenarios {
  with_lamp(0, () => {
    wait(48h)
    expect send("lamp", ping) == pong
  })
}

// Leaves the broker in the middle of a write to the lamp, which isn't reading.
fn clog_lamp() {
  expect send("lamp", subscribe(["big/1"])) == subscribed([0])
  _ = send("watcher", publish("big/1", List.filled(200_000, u8(1))))
}

test "a silent client's will is on time even if a write to it is stuck" with scenarios {
  with_lamp(2, () => {
    clog_lamp()
    wait(4s)
    expect receive("watcher") == gone()
  })
}

test "a goodbye counts even if a write to the client is stuck" with scenarios {
  with_lamp(2, () => {
    clog_lamp()
    _ = scenarios.write_bytes_until("lamp", disconnect, 0s, _ => true)
    scenarios.close("lamp")
    wait(10s)
    expect receive("watcher") == []
  })
}

test "a will may be retained, and any QoS is delivered as 0" with scenarios {
  with_broker(() => {
    expect send("lamp", connect_with_will("lamp", flags: 0x36)) == accepted
    scenarios.close("lamp")
    join("a")
    expect send("a", subscribe(["#"])) == subscribed([0]) + retain("will", "gone")
  })
}

test "a connection that's taken over has its will published before the new one speaks"
    with scenarios {
  with_lamp(0, () => {
    _ = send("again", wire.connect("lamp") + publish("will", "back"))
    expect receive("watcher") == gone() + publish("will", "back")
  })
}

test "a goodbye counts even if the client's next connection overtakes it" with scenarios {
  with_lamp(0, () => {
    (reply, _) = simulate(
      only: [],
      () => tasks.all(
        () => write_bytes("again", wire.connect("lamp"), 1s).bytes(),
        () => {
          _ = tasks.sleep(10ms)
          send("lamp", publish("last", "words") + disconnect)
        },
      ),
    )
    expect reply == accepted
    expect receive("watcher") == publish("last", "words")
  })
}

test "of the clients that go at once, just those that said no goodbye leave a will" with scenarios {
  with_broker(() => {
    watch("watcher", ["+/will"])
    names = ["polite", "vanishes", "rude", "replaced", "silent"]
    for name in names {
      will = wire.field("{name}/will") + wire.field("")
      expect send(name, wire.connect(name, 0x06, 2, will)) == accepted
    }

    simulate(only: [], () => {
      _ = tasks.map(names, name => match name {
        "polite" => expect closes(name, ping + disconnect, pong)
        "vanishes" => scenarios.close(name)
        "rude" => expect closes(name, [0xF0, 0] + disconnect)
        "replaced" => expect write_bytes("again", wire.connect(name), 1s).bytes() == accepted
        else => {}
      })
    })

    wait(10s)
    heard = receive("watcher")
    wills = names[1..].map(name => publish("{name}/will", ""))
    expect wills.all(will => heard.contains(will)) and heard.size == wills.sum(will => will.size)
  })
}
