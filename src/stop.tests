// The whole broker at a signal, mostly with `--wills-at-stop`.
import net
import tasks
import server/scenarios { checkpoint, send_sigterm, wait }
import ./broker { Limits }
import ./scene {
  ask, closes, connect_with_will, dial, fillers, gone, join, open_socket, read_all, send,
  small_limits, watch, with_broker, with_limits, write,
}
import ./wire { accepted, disconnect, is_each_of, ping, pong, publish, retain, subscribe }

fn with_wills_at_stop(scenario: fn()) { with_broker(scenario, ["--wills-at-stop"]) }

// All that arrives until the broker closes the connection, which it has to do cleanly.
fn read_to_end(socket: net.Conn, after: Duration = 0s) -> List<u8> {
  _ = tasks.sleep(after)
  var heard = List<u8>()
  loop {
    outcome = Net.read(socket, edit heard, 1 << 20)
    if outcome is :ok(_) { continue }
    expect outcome == :closed
    return heard
  }
}

fn stop_within(limit: Duration) {
  (since, start) = (checkpoint(), Clock.monotonic())
  send_sigterm()
  expect since.exit_codes() == [0]
  expect Clock.monotonic() - start < limit
}

test "a stop publishes each will once with the option, and none without" with scenarios {
  has_option = each(true, false)
  flags: List<Text> = if has_option { ["--wills-at-stop"] } else { [] }
  with_broker(flags: flags, () => {
    others = [
      dial(connect_with_will("a", "fleet/a/status")),
      dial(connect_with_will("b", "fleet/b/status", flags: 0x26)),
      dial(wire.connect("c")),
      dial(wire.connect("other"), ["cmd/#"]),
    ]
    dash = dial(wire.connect("dash"), ["fleet/#", "fleet/+/status"])
    stop_within(1s)
    wills = [gone("fleet/a/status"), gone("fleet/b/status")]
    expect is_each_of(read_to_end(dash), wills.filter(_ => has_option))
    for other in others { expect read_to_end(other) == [] }
  })
}

test "clients that watch each other get the other's will, and not their own" with scenarios {
  with_wills_at_stop(() => {
    a = dial(connect_with_will("a", "will/a"), ["will/#"])
    b = dial(connect_with_will("b", "will/b"), ["will/#"])
    simulate(only: [], () => stop_within(10s))
    expect read_to_end(a) == gone("will/b")
    expect read_to_end(b) == gone("will/a")
  })
}

test "a broker with no clients stops at once" with scenarios {
  with_wills_at_stop(() => stop_within(1s))
}

test "a stop publishes no will for a client that has already left" with scenarios {
  with_wills_at_stop(() => {
    dash = dial(wire.connect("dash"), ["will/#"])
    write(dial(connect_with_will("polite", "will/polite", flags: 0x04)), disconnect)
    Net.close(dial(connect_with_will("a", "will/a", flags: 0x04)))
    expect ask(dash, []) == gone("will/a")
    stop_within(1s)
    expect read_to_end(dash) == []
  })
}

// More than a socket holds.
fn bulk() -> List<u8> { publish("bulk", List.filled(200_000, u8(1))) }

test "a subscriber that's behind gets its will, and one that's stuck doesn't delay the exit"
    with scenarios {
  with_wills_at_stop(() => {
    _stuck = dial(connect_with_will("stuck", "will/stuck"), ["#"])
    late = dial(wire.connect("late", keep_alive: 2), ["bulk", "will/a"])
    a = dial(connect_with_will("a", "will/a"))
    expect ask(a, bulk() + ping) == pong
    dash = dial(wire.connect("dash"), ["will/#"])
    (_, by_dash, by_late) = tasks.all(
      () => stop_within(9s),
      () => tasks.limit_waits(1s, () => read_to_end(dash)),
      () => read_to_end(late, after: 8s),
    )
    expect is_each_of(by_dash, [gone("will/a"), gone("will/stuck")])
    expect by_late == bulk() + gone("will/a")
  })
}

test "a client that's partway through a packet is cut off like any other" with scenarios {
  with_wills_at_stop(() => {
    a = dial(connect_with_will("a", "will/a"), ["will/#"])
    b = dial(connect_with_will("b", "will/b"), ["will/#"])
    stranger = open_socket()
    write(a, disconnect[..1])
    write(stranger, wire.connect("stranger")[..each(0, 5)])
    wait(1s)
    stop_within(3s)
    expect read_to_end(a) == gone("will/b")
    expect read_to_end(b) == gone("will/a")
  })
}

test "a CONNECT that ends after the signal takes no id, and leaves no will" with scenarios {
  with_wills_at_stop(() => {
    dash = dial(wire.connect("dash"), ["#"])
    a = dial(connect_with_will("a", "will/a"))
    expect ask(a, bulk() + ping) == pong
    (stranger, hello) = (open_socket(), connect_with_will(each("dash", "new"), "will/stranger"))
    write(stranger, hello[..5])
    wait(1s)
    _ = tasks.all(
      () => stop_within(5s),
      () => {
        write(stranger, hello[5..], after: 200ms)
        expect read_to_end(stranger) == []
        expect net.connect("127.0.0.1", 8090) fails _
        expect read_to_end(dash, after: 3s) == bulk() + gone("will/a")
      },
    )
  })
}

test "a will that was waiting for its client's last output at the signal is published once"
    with scenarios {
  with_wills_at_stop(() => {
    dash = dial(wire.connect("dash"), ["will/#"])
    rude = dial(connect_with_will("rude", "will/rude"), ["bulk"])
    write(rude, bulk() + [0xF0, 0])
    wait(200ms)
    stop_within(10s)
    expect read_to_end(dash) == gone("will/rude")
  })
}

test "a client's last messages come before its will, and a goodbye on its way still counts"
    with scenarios {
  with_wills_at_stop(() => {
    dash = dial(wire.connect("dash"), ["#"])
    a = dial(connect_with_will("a", "will/a"))
    says_goodbye = each(true, false)
    _ = tasks.all(
      () => stop_within(3s),
      () => {
        for byte in publish("t", "on") { write(a, [byte], after: 30ms) }
        if says_goodbye { write(a, disconnect, after: 30ms) }
      },
    )
    expect read_to_end(dash) == publish("t", "on") + if says_goodbye { [] } else { gone("will/a") }
  })
}

test "of the clients that go as the signal comes, just those that said no goodbye leave a will"
    with scenarios {
  with_wills_at_stop(() => {
    dash = dial(wire.connect("dash"), ["#"])
    polite = dial(connect_with_will("polite", "polite"))
    vanishes = dial(connect_with_will("vanishes", "vanishes"))
    rude = dial(connect_with_will("rude", "rude"))
    (_replaced, again) = (dial(connect_with_will("replaced", "replaced")), open_socket())
    _ = simulate(
      only: [],
      () => tasks.all(
        () => stop_within(10s),
        () => write(polite, ping + disconnect),
        () => Net.shutdown(vanishes),
        () => write(rude, [0xF0, 0] + disconnect),
        () => write(again, wire.connect("replaced")),
      ),
    )
    expect is_each_of(read_to_end(dash), [gone("vanishes"), gone("rude"), gone("replaced")])
  })
}

// Sends these bytes every 20 ms, until the connection is closed or the time is up.
fn keep_sending(socket: net.Conn, bytes: [u8], time: Duration) {
  end = Clock.monotonic() + time
  while Clock.monotonic() < end and Net.write(socket, bytes) is :sent { _ = tasks.sleep(20ms) }
}

test "a client that keeps talking has two seconds to say goodbye, and delays no other will"
    with scenarios {
  with_wills_at_stop(() => {
    dash = dial(wire.connect("dash"), ["will/#"])
    (a, _idle) =
      (dial(connect_with_will("a", "will/a")), dial(connect_with_will("idle", "will/idle")))
    time = each(1.9s, 20s)
    _ = tasks.all(
      () => stop_within(4s),
      () => tasks.limit_waits(200ms, () => expect ask(dash, []) == gone("will/idle")),
      () => {
        keep_sending(a, publish("t", disconnect), time)
        write(a, ping + disconnect)
      },
    )
    expect read_to_end(dash) == if time < 2s { [] } else { gone("will/a") }
  })
}

// What a client is doing at the signal: it has this many messages on their way, 30 ms apart.
data Talker { has_will: Bool, messages: u8 where it <= 8, says_goodbye: Bool }

test "whoever has a will, a stop delivers all that each client was sending" (talkers: [Talker; 3])
    with scenarios {
  set_time_limit(120s)
  with_wills_at_stop(() => {
    dash = dial(wire.connect("dash"), ["data/#"])
    sockets = List.filled_by(talkers.size, n => {
      dial(if talkers[n].has_will { connect_with_will("{n}", "will") } else { wire.connect("{n}") })
    })

    sent = List.filled_by(talkers.size, n => {
      List.filled_by(talkers[n].messages, number => publish("data/{n}", "{number}"))
    })

    _ = tasks.all(
      () => stop_within(3s),
      () => tasks.each_index(talkers.size, n => {
        for packet in sent[n] { write(sockets[n], packet, after: 30ms) }
        if talkers[n].says_goodbye { write(sockets[n], disconnect) }
      }),
    )
    expect is_each_of(read_to_end(dash), sent.join([]))
  })
}

// ## In a burst

test "a sender that's held back at a stop loses no message, and its goodbye counts" with scenarios {
  with_limits(
    small_limits,
    () => {
      _stuck = dial(wire.connect("stuck"), ["fleet/#"])
      dashboard = dial(wire.connect("dashboard"), ["#"])
      device = dial(connect_with_will("device"))
      (burst, says_goodbye) = (fillers(15), each(true, false))
      (heard, _, _) = tasks.all(
        () => read_all(dashboard),
        () => write(device, if says_goodbye { burst + disconnect } else { burst }),
        () => {
          _ = tasks.sleep(200ms)
          send_sigterm()
        },
      )
      expect heard == if says_goodbye { burst } else { burst + gone() }
    },
    flags: ["--wills-at-stop"],
  )
}

test "a client that would be held back for all of a stop still leaves its will, or its goodbye"
    with scenarios {
  with_limits(
    Limits { max_backlog: 2_000_000 },
    () => {
      watch("watcher", ["will"])
      device = dial(wire.connect("device"))
      for n in 0..30 {
        write(device, retain("kept/{n}", List.filled(50_000, u8(1))))
      }

      wait(1s)
      lamp = dial(connect_with_will("lamp"))
      write(lamp, subscribe(["kept/#"]) + subscribe(["t"]) + publish("t", disconnect))
      says_goodbye = each(true, false)
      if says_goodbye { write(lamp, disconnect) }
      tasks.cancel_when(send_sigterm, () => {
        var heard = List<u8>()
        while tasks.sleep(50ms) is :woke { _ = Net.read_some(lamp, edit heard, 4_000) }
      })

      expect closes("watcher", [], if says_goodbye { [] } else { gone() })
    },
    flags: ["--wills-at-stop"],
  )
}

// ## Without the option

test "a shutdown doesn't wait for an idle client" with scenarios {
  with_broker(() => {
    join("a")
    since = checkpoint()
    send_sigterm()
    expect since.exit_codes() == [0]
    expect checkpoint().at - since.at < 1000
  })
}

test "a refused connection leaves no will, and nor does a shutdown" with scenarios {
  with_broker(() => {
    watch("watcher", ["will", "+"])
    expect send("lamp", connect_with_will("lamp")) == accepted
    expect closes("a", connect_with_will("", flags: 0x04), [0x20, 2, 0, 2])
    watch("later", ["will"])
    send_sigterm()
    for client in ["watcher", "later"] { expect closes(client, []) }
  })
}
