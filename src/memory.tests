// The whole broker, when memory is short. The scripts in test/ try real limits.
import runtime
import sim
import tasks
import server/scenarios
import ./broker { Limits }
import ./scene {
  closes, connect_with_will, dial, fillers, gone, join, read_all, receive, send, time_burst, watch,
  with_broker, with_limits, write,
}
import ./wire { accepted, ping }

test "a client that's behind has a second to catch up, and no more" with scenarios {
  with_broker(() => {
    watch("watcher", ["will"])
    lamp = dial(connect_with_will("lamp"), ["fleet/#"])
    device = dial(wire.connect("device"))
    _ = time_burst(device, fillers(40))
    runtime.simulate_memory_shortage(true)
    pause = each(950ms, 1100ms)
    (_, heard) = tasks.all(
      () => time_burst(device, fillers(1)),
      () => {
        _ = tasks.sleep(pause)
        read_all(lamp)
      },
    )

    expect heard.size == (if pause < 1s { 41 } else { 40 }) * fillers(1).size
    expect receive("watcher") == if pause < 1s { [] } else { gone() }
  })
}

// A bystander's ping arrives while memory is short, and the burst goes on for over a second more.
test "a subscriber that keeps up with a burst outlasts any short lack of memory" with scenarios {
  set_time_limit(120s)
  (start, length) = (each(10ms, 23ms), each(1ms, 5ms, 40ms))
  with_limits(Limits { max_backlog: 4 << 20 }, () => {
    sim.set_max_delay(0ms)
    dashboard = dial(wire.connect("dashboard"), ["fleet/#"])
    (device, bystander) = (dial(wire.connect("device")), dial(wire.connect("bystander")))
    var heard = List<u8>()
    _ = tasks.all(
      () => {
        while tasks.limit_waits(5s, () => Net.read(dashboard, edit heard, 16_000)) is :ok(_) {
          _ = tasks.sleep(1ms)
        }
      },
      () => time_burst(device, fillers(2_500)),
      () => {
        _ = tasks.sleep(start)
        runtime.simulate_memory_shortage(true)
        write(bystander, ping)
        _ = tasks.sleep(length)
        runtime.simulate_memory_shortage(false)
      },
    )
    expect heard.size == 2_500 * fillers(1).size
  })
}

test "a client may still have 1,000 QoS 2 messages under way, and no more" with scenarios {
  with_broker(() => {
    join("a")
    runtime.simulate_memory_shortage(true)
    ids = List.filled_by(1_001, n => u16(n + 1).be_bytes())
    messages = ids.flat_map(id => wire.frame(0x34, concat([wire.field("t"), id])))
    expect closes("a", messages, ids[..1_000].flat_map(id => wire.frame(0x50, id)))
  })
}

test "a client may still leave a small will, but not a large one" with scenarios {
  with_broker(() => {
    runtime.simulate_memory_shortage(true)
    will = wire.field("will") + wire.field("x".repeat(16_000))
    expect send("a", wire.connect("a", 0x06, rest: will)) == accepted
    large = wire.field("will") + wire.field("x".repeat(17_000))
    expect closes("b", wire.connect("b", 0x06, rest: large), [0x20, 2, 0, 3])
  })
}
