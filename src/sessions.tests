// The whole broker, with sessions that outlive their connections.
import runtime
import tasks
import server/scenarios { checkpoint }
import ./broker { Limits }
import ./scene {
  closes, connect_with_will, receive, say_goodbye, send, watch, with_broker, with_limits,
}
import ./wire {
  accepted, disconnect, publish, publish_with_id, pubrec, retain, subscribe, subscribed,
}

test "a kept session has its filters when it resumes, but not the messages it missed"
    with scenarios {
  with_broker(() => {
    expect send("a", wire.connect("a", 0x00) + subscribe(["t"])) == accepted + subscribed([0])
    expect closes("a", disconnect)
    expect send("b", wire.connect("b") + retain("t", "missed")) == accepted
    expect send("again", wire.connect("a", 0x00)) == wire.resumed
    _ = send("b", publish("t", "heard"))
    expect receive("again") == publish("t", "heard")
  })
}

test "a clean session discards a kept one, and isn't kept itself" with scenarios {
  with_broker(() => {
    expect send("1", wire.connect("a", 0x00) + subscribe(["t"])) == accepted + subscribed([0])
    expect send("2", concat([wire.connect("a"), publish("t", ""), subscribe(["t"])]))
      == accepted + subscribed([0])
    expect send("3", wire.connect("a", 0x00) + publish("t", "")) == accepted
  })
}

test "a will belongs to its connection, and not to the session" with scenarios {
  with_broker(() => {
    watch("watcher", ["will"])
    expect closes("1", connect_with_will("lamp", flags: 0x04) + disconnect, accepted)
    expect send("2", wire.connect("lamp", 0x00)) == wire.resumed
    scenarios.close("2")
    expect receive("watcher") == []
  })
}

// ## At the limit on sessions, which is made small here

test "a session that there's no room for is refused, and leaves no will" with scenarios {
  with_limits(Limits { max_kept_sessions: 1 }, () => {
    watch("watcher", ["will"])
    expect send("a", wire.connect("a", 0x00)) == accepted
    expect closes("b", connect_with_will("b", flags: 0x04), [0x20, 2, 0, 3])
    expect receive("watcher") == []
  })
}

// Connects with a kept session, on a connection of that name, and subscribes to "x".
fn keep_session(client: Str) {
  expect send(client, wire.connect(client, 0x00) + subscribe(["x"])) == accepted + subscribed([0])
}

fn visit(client: Str) {
  keep_session(client)
  say_goodbye(client)
}

// Whether the client's session is still there, with its filter.
fn resumes(client: Str) -> Bool {
  reply = send(client, wire.connect(client, 0x00) + publish("x", ""))
  expect reply == accepted or reply == wire.resumed + publish("x", "")
  reply != accepted
}

test "the session of the client that has been away longest gives way" with scenarios {
  with_limits(Limits { max_kept_sessions: 5 }, () => {
    for client in ["a", "b", "c"] { keep_session(client) }
    for client in ["c", "b"] { say_goodbye(client) }
    for client in ["first", "second"] { visit(client) }
    since = checkpoint()
    keep_session("new")
    expect since.was_logged("the session of c: it has been away longest")
    expect resumes("b")
    expect receive("a") == publish("x", "")
    expect not resumes("c")
    expect since.was_logged("the session of first")
    expect resumes("second")
    say_goodbye("second")
    expect not resumes("first")
  })
}

test "a connection that's clean, refused or resumes discards no session" with scenarios {
  with_limits(Limits { max_kept_sessions: 3 }, () => {
    for client in ["first", "second", "third"] { visit(client) }
    since = checkpoint()
    expect closes("clean", wire.connect("clean") + disconnect, accepted)
    expect closes("long", wire.connect("x".repeat(1025), 0x00), [0x20, 2, 0, 2])
    runtime.simulate_memory_shortage(true)
    expect closes("short", wire.connect("short", 0x00), [0x20, 2, 0, 3])
    runtime.simulate_memory_shortage(false)
    expect resumes("first")
    say_goodbye("first")
    expect not since.was_logged("discarding")
    keep_session("new")
    expect since.was_logged("the session of second")
    expect resumes("first") and resumes("third")
  })
}

test "a connected client's session never gives way" with scenarios {
  with_limits(Limits { max_kept_sessions: 2 }, () => {
    for client in ["a", "b"] { keep_session(client) }
    expect closes("refused", wire.connect("c", 0x00), [0x20, 2, 0, 3])
    expect send("a", publish("x", "")) == publish("x", "")
    expect receive("b") == publish("x", "")
    say_goodbye("b")
    visit("c")
    expect not resumes("b")
    expect receive("a") == publish("x", "")
  })
}

test "a session that has given way has no QoS 2 messages under way" with scenarios {
  with_limits(Limits { max_kept_sessions: 1 }, () => {
    watch("watcher", ["t"])
    hello = wire.connect("a", 0x00) + publish_with_id(0x34, "t", "x")
    expect closes("1", hello + disconnect, accepted + pubrec)
    visit("b")
    expect send("2", hello) == accepted + pubrec
    expect receive("watcher") == publish("t", "x") + publish("t", "x")
  })
}

test "of the newcomers that arrive at once, one is accepted for each client that's away"
    with scenarios {
  with_limits(Limits { max_kept_sessions: 3 }, () => {
    keep_session("stays")
    for client in ["first", "second"] { visit(client) }
    replies = simulate(only: [], () => tasks.map(["a", "b", "c"], name => {
      send(name, wire.connect(name, 0x00))
    }))

    expect replies.sorted() == [accepted, accepted, [0x20, 2, 0, 3]]
    expect send("stays", publish("x", "")) == publish("x", "")
  })
}

test "a session that there's no memory to resume is kept, and so is its connection" with scenarios {
  with_broker(() => {
    keep_session("stays")
    visit("away")
    runtime.simulate_memory_shortage(true)
    expect closes("refused", wire.connect(each("stays", "away"), 0x00), [0x20, 2, 0, 3])
    runtime.simulate_memory_shortage(false)
    expect resumes("away")
    expect receive("stays") == publish("x", "")
  })
}
