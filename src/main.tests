// These tests run the real main on a simulated network and clock, so a wait takes no time and a
// race can be repeated.
import server/scenarios { checkpoint, send_sigterm, wait, write_bytes }
import ./wire { accepted, disconnect, ping, pong }

fn with_broker(scenario: fn()) {
  scenarios.run(main, settings: ["--listen", "127.0.0.1:8090"], scenario)
}

// Sends bytes on the named connection, and returns what arrives within a tenth of a second.
fn send(connection: Str, bytes: [u8]) -> List<u8> { write_bytes(connection, bytes, 100ms).bytes() }

// Whether the broker answers these bytes by closing the connection, after sending just `last`.
fn closes(connection: Str, bytes: [u8], last: [u8] = []) -> Bool {
  reply = scenarios.write_bytes_until(connection, bytes, 500ms, _ => false)
  reply.is_closed() and reply.bytes() == last
}

// Opens a connection that has the same name as its client.
fn join(client: Str) { expect send(client, wire.connect(client)) == accepted }

// ## Connecting

test "a client connects, pings and says goodbye" with scenarios {
  with_broker(() => {
    join("a")
    expect send("a", ping + ping) == pong + pong
    expect closes("a", disconnect + ping)
  })
}

test "packets may arrive a byte at a time" with scenarios {
  with_broker(() => {
    expect (wire.connect("a") + ping).flat_map(byte => send("a", [byte])) == accepted + pong
  })
}

test "a connection has to begin with its only CONNECT" with scenarios {
  with_broker(() => {
    expect closes("a", ping)
    expect closes("b", wire.connect("b") + wire.connect("b") + ping, accepted)
  })
}

test "a bad packet closes the connection, after the replies to those before it" with scenarios {
  with_broker(() => {
    expect closes("a", concat([wire.connect("a"), ping, [0xF0, 0], ping]), accepted + pong)
  })
}

test "another version of MQTT is refused with its return code" with scenarios {
  with_broker(() => {
    expect closes("a", wire.frame(0x10, concat([wire.field("MQTT"), [5]])), [0x20, 2, 0, 1])
  })
}

test "a CONNECT has ten seconds to arrive, however it trickles in" with scenarios {
  with_broker(() => {
    expect send("a", [0x10]) == []
    wait(9s)
    expect not closes("a", [20])
    wait(1s)
    expect closes("a", [])
  })
}

test "a shutdown doesn't wait for an idle client" with scenarios {
  with_broker(() => {
    join("a")
    since = checkpoint()
    send_sigterm()
    expect since.exit_codes() == [0]
    expect checkpoint().at - since.at < 1000
  })
}
