// The whole broker, in bursts that are more than a queue can hold.
import net
import sim
import tasks
import server/scenarios { wait, write_bytes }
import ./broker { Limits }
import ./scene {
  connect_with_will, dial, fillers, gone, join, read_all, receive, send, small_limits, time_burst,
  watch, with_limits, write,
}
import ./wire { accepted, disconnect, ping, pong, publish, retain, subscribe, subscribed }

// What a device does as soon as it has sent its messages.
type Parting = stays | says_goodbye | vanishes | says_goodbye_and_returns

table Delivery  | first_byte: u8 {
  at_most_once  | 0x30
  at_least_once | 0x32
  exactly_once  | 0x34
}

table PayloadSize | bytes: Size {
  small           | 20
  medium          | 900
  large           | 7_500
}

type Few = u8 where it <= 16
data Burst { devices: Few, messages: Few, size: PayloadSize, delivery: Delivery, parting: Parting }

// Each device has a topic of its own. Its will is like one more message.
fn Burst.topic(self, device: Int) -> Text { "fleet/{device.zero_pad(2)}" }
fn Burst.payload(self, number: Int) -> List<u8> { List.filled(@size.bytes, u8(number)) }

fn Burst.hello(self, device: Int) -> List<u8> {
  will = wire.field(@topic(device)) + wire.field(@payload(@messages))
  wire.connect(@topic(device), 0x06, rest: will)
}

fn Burst.send_from(self, device: Int, socket: net.Conn) {
  packets = List.filled_by(@messages, number => {
    packet_id: List<u8> = if @delivery is :at_most_once { [] } else { [1, u8(number)] }
    body = concat([wire.field(@topic(device)), packet_id, @payload(number)])
    wire.frame(@delivery.first_byte, body)
  })

  write(socket, packets.join([]))
  match @parting {
    :stays => {}
    :says_goodbye => write(socket, disconnect)
    :vanishes => Net.shutdown(socket)
    :says_goodbye_and_returns => {
      write(socket, disconnect)
      _again = dial(wire.connect(@topic(device)))
    }
  }
}

// Has all the devices send at once. A dashboard has to hear each one's messages, once and in order.
fn Burst.expect_to_be_heard(self) {
  dashboard = dial(wire.connect("dashboard"), ["fleet/#"])
  devices = List.filled_by(@devices, device => dial(@hello(device)))
  (heard, _) = tasks.all(
    () => read_all(dashboard),
    () => tasks.each_index(devices.size, device => @send_from(device, devices[device])),
  )

  count = Int(@messages) + (if @parting is :vanishes { 1 } else { 0 })
  size = publish(@topic(0), @payload(0)).size
  expect heard.size == devices.size * count * size
  for device in 0..devices.size {
    own = heard.chunks(size).filter(packet => packet.contains(@topic(device)))
    expect own.size == count
    for number, packet in own { expect packet == publish(@topic(device), @payload(number)) }
  }

  write(dashboard, ping)
  expect read_all(dashboard) == pong
}

test "a subscriber that keeps reading hears all of any burst" (burst: Burst) with scenarios {
  set_time_limit(120s)
  with_limits(small_limits, () => burst.expect_to_be_heard())
}

test "a subscriber that keeps reading hears all of a burst of wills" with scenarios {
  with_limits(small_limits, () => {
    Burst {
      devices: 16,
      messages: 0,
      size: :large,
      delivery: :at_most_once,
      parting: :vanishes,
    }.expect_to_be_heard()
  })
}

// One of them joins before each `spacing` messages, and they all read `sip` bytes every 20 ms.
test "however many subscribers are too slow, they cost a sender under two seconds in all" (
  count: Few,
  spacing: Few,
  sip: u8,
) with scenarios {
  set_time_limit(120s)
  with_limits(small_limits, () => {
    sim.set_max_delay(0ms)
    watch("watcher", ["will"])
    dashboard = dial(wire.connect("dashboard"), ["fleet/#"])
    device = dial(wire.connect("device"))
    var laggards = List<net.Conn>(), waited = 0s
    (_, heard) = tasks.all(
      () => {
        for n in 0..count {
          laggards.push(dial(connect_with_will("laggard {n}"), ["fleet/#"]))
          waited += tasks.cancel_when(
            () => time_burst(device, fillers(spacing)),
            () => read_slowly(laggards, sip),
          )
        }

        waited += tasks.cancel_when(
          () => time_burst(device, fillers(30)),
          () => read_slowly(laggards, sip),
        )
      },
      () => read_all(dashboard),
    )
    expect waited < 2s
    expect heard.size == (Int(count) * Int(spacing) + 30) * fillers(1).size
    expect receive("watcher") == List.filled(count, gone()).join([])
  })
}

// Runs until it's canceled.
fn read_slowly(sockets: [net.Conn], sip: u8) {
  var heard = List<u8>()
  while tasks.sleep(20ms) is :woke {
    for socket in sockets { _ = Net.read_some(socket, edit heard, sip) }
  }
}

test "a subscriber may pause in a burst, and again in another a minute later" with scenarios {
  with_limits(small_limits, () => {
    dashboard = dial(wire.connect("dashboard"), ["fleet/#"])
    device = dial(wire.connect("device"))
    for _ in 0..2 {
      (_, heard) = tasks.all(
        () => time_burst(device, fillers(30)),
        () => {
          _ = tasks.sleep(1.4s)
          read_all(dashboard)
        },
      )

      expect heard.size == 30 * fillers(1).size
      _ = tasks.sleep(1m)
    }
  })
}

test "only a subscriber's own senders wait for it" with scenarios {
  with_limits(small_limits, () => {
    watch("other", ["t"])
    stuck = dial(wire.connect("stuck"), ["fleet/#"])
    device = dial(wire.connect("device"))
    (waited, _) = tasks.all(
      () => time_burst(device, fillers(30)),
      () => {
        write(stuck, publish("t", "from the subscriber"), after: 200ms)
        expect receive("other") == publish("t", "from the subscriber")
        expect send("other", publish("t", "x") + ping) == publish("t", "x") + pong
        join("newcomer")
      },
    )

    expect waited > 1.4s
  })
}

test "the time that a sender is held back doesn't count against its keep-alive" with scenarios {
  with_limits(small_limits, () => {
    watch("watcher", ["will"])
    _stuck = dial(wire.connect("stuck"), ["fleet/#"])
    device = dial(connect_with_will("device", keep_alive: 1))
    expect time_burst(device, fillers(30)) > 1.4s
    write(device, disconnect, after: 1.4s)
    wait(10s)
    expect receive("watcher") == []
  })
}

// Fills the retained store with small messages, and returns what a subscriber is sent of it.
fn fill_store(client: Str) -> List<u8> {
  kept = List.filled_by(130, n => retain("site/{n.zero_pad(3)}", "1")).join([])
  expect send(client, wire.connect(client) + kept) == accepted
  kept
}

// What a client can ask to be sent.
type Request = everything_retained | nothing_retained | pong | small_echo | large_echo

type FewRequests = List<Request> where it.size <= 30

test "a client that keeps reading is sent all that it asks for at once" (requests: FewRequests)
    with scenarios {
  set_time_limit(120s)
  with_limits(small_limits, () => {
    kept = fill_store("loader")
    dashboard = dial(wire.connect("dashboard"), ["fleet/#"])
    exchanges = requests.map(request => match request {
      :everything_retained => (subscribe(["site/#"]), subscribed([0]) + kept)
      :nothing_retained => (subscribe(["none"]), subscribed([0]))
      :pong => (ping, pong)
      :small_echo => (publish("fleet/00", "x"), publish("fleet/00", "x"))
      :large_echo => (fillers(1), fillers(1))
    })

    (heard, _) = tasks.all(
      () => read_all(dashboard),
      () => write(dashboard, exchanges.flat_map(exchange => exchange.0) + ping),
    )
    expect heard == exchanges.flat_map(exchange => exchange.1) + pong
  })
}

test "a client that subscribes and never reads holds nobody up, and is closed" with scenarios {
  with_limits(small_limits, () => {
    _ = fill_store("loader")
    watch("watcher", ["will"])
    lamp = dial(connect_with_will("lamp"))
    write(lamp, List.filled(100, subscribe(["site/#"])).join([]))
    _ = tasks.sleep(1s)
    expect send("loader", publish("site/news", "x") + ping) == pong
    expect receive("watcher") == []
    wait(3s)
    expect receive("watcher") == gone()
  })
}

// Its second SUBSCRIBE waits for longer than its keep-alive, or than a pause in a packet, may last.
test "a client that reads its retained messages slowly is sent them all" with scenarios {
  with_limits(Limits { max_backlog: 4 << 20 }, () => {
    payload = List.filled(20_000, u8(1))
    kept = List.filled_by(150, n => retain("site/{n.zero_pad(3)}", payload)).join([])
    dashboard = dial(wire.connect("dashboard", keep_alive: 10))
    write(dashboard, concat([kept, subscribe(["site/#"]), subscribe(["#"]), ping[..1]]))
    var heard = List<u8>()
    while heard.size < kept.size and Net.read(dashboard, edit heard, 20_000) is :ok(_) {
      _ = tasks.sleep(450ms)
    }

    write(dashboard, ping[1..])
    expect heard + read_all(dashboard)
      == concat([subscribed([0]), kept, subscribed([0]), kept, pong])
  })
}

test "a client that falls too far behind is dropped, and has its will published" with scenarios {
  with_limits(Limits { max_backlog: 100_000 }, () => {
    watch("a", ["t", "will"])
    expect send("lamp", connect_with_will("lamp") + subscribe(["t"])) == accepted + subscribed([0])
    large = publish("t", List.filled(40_000, u8(1)))
    for _ in 0..4 { expect write_bytes("a", large, 2s).bytes() == large }
    wait(2s)
    expect send("a", large) == gone() + large
  })
}
