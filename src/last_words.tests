// The whole broker, as it reads the last of a connection that's told to end.
import net
import tasks
import server/scenarios { wait }
import ./broker { Limits }
import ./scene {
  connect_with_will, dial, fillers, gone, receive, small_limits, watch, with_broker, with_limits,
  write,
}
import ./wire { disconnect, ping, publish, retain }

// Connects a lamp that has a will, and takes over its id while it's `talking`. Returns how long the
// new connection had to wait, which the simulation makes a millisecond or two longer.
fn take_over_lamp(talking: concurrent fn(net.Conn)) -> Duration {
  watch("watcher", ["will", "last"])
  lamp = dial(connect_with_will("lamp"))
  start = Clock.monotonic()
  (waited, _) = tasks.all(
    () => {
      _again = dial(wire.connect("lamp"))
      Clock.monotonic() - start
    },
    () => talking(lamp),
  )
  waited
}

test "a replaced connection that keeps talking loses its id after two seconds" with scenarios {
  with_broker(() => {
    waited = take_over_lamp(lamp => {
      for _ in 0..60 { write(lamp, ping, after: 45ms) }
    })

    expect 2000ms <= waited < 2005ms
    expect receive("watcher") == gone()
  })
}

test "a replaced connection that keeps talking has two seconds to say goodbye" with scenarios {
  with_broker(() => {
    waited = take_over_lamp(lamp => {
      for _ in 0..43 { write(lamp, ping, after: 45ms) }
      write(lamp, disconnect, after: 45ms)
    })

    expect 1980ms <= waited < 1985ms
    expect receive("watcher") == []
  })
}

test "a replaced connection that pauses for 50 ms is ended, even inside a packet" with scenarios {
  with_broker(() => {
    sent = each(0, 1)
    waited = take_over_lamp(lamp => {
      write(lamp, disconnect[..sent])
      write(lamp, disconnect[sent..], after: 55ms)
    })

    expect 50ms <= waited < 55ms
    expect receive("watcher") == gone()
  })
}

test "a packet that arrives slowly isn't taken for a pause" with scenarios {
  with_broker(() => {
    _ = take_over_lamp(lamp => {
      for byte in publish("last", "words") + disconnect { write(lamp, [byte], after: 45ms) }
    })

    expect receive("watcher") == publish("last", "words")
  })
}

test "a goodbye counts after a message that was refused" with scenarios {
  with_limits(Limits { max_retained: 0 }, () => {
    watch("watcher", ["#"])
    lamp = dial(connect_with_will("lamp"))
    write(lamp, retain("t", "on"))
    write(lamp, disconnect, after: 45ms)
    wait(10s)
    expect receive("watcher") == []
  })
}

test "a replaced connection that's held back past its two seconds loses nothing" with scenarios {
  with_limits(small_limits, () => {
    _stuck = dial(wire.connect("stuck"), ["fleet/#"])
    _ = take_over_lamp(lamp => {
      for _ in 0..30 { write(lamp, ping, after: 45ms) }
      burst = fillers(15)
      write(lamp, concat([burst, publish("last", "words"), disconnect]))
    })

    expect receive("watcher") == publish("last", "words")
  })
}
