// What the tests of the whole broker share. They run the real main on a simulated network and
// clock, so a wait takes no time and a race can be repeated.
import net
import tasks
import server/scenarios
import ./broker { Limits }
import ./main
import ./wire { accepted, disconnect, field, ping, pong, publish, subscribe, subscribed }

pub const listen: List<Text> = ["--listen", "127.0.0.1:8090"]

pub fn with_broker(scenario: fn(), flags: List<Text> = []) {
  scenarios.run(main.main, settings: listen + flags, scenario)
}

pub fn with_limits(limits: Limits, scenario: fn(), flags: List<Text> = []) {
  scenarios.run(() => {
    main.run_broker(limits)
    0
  }, settings: listen + flags, scenario)
}

// A CONNECT whose will says "gone" on the topic.
pub fn connect_with_will(
  client: Str,
  topic: Str = "will",
  keep_alive: u16 = 0,
  flags: u8 = 0x06,
) -> List<u8> {
  wire.connect(client, flags, keep_alive, field(topic) + field("gone"))
}

// That will, as a subscriber gets it.
pub fn gone(topic: Str = "will") -> List<u8> { publish(topic, "gone") }

// ## Named connections
// The first use of a name opens its connection, and `scenarios.close` frees the name.

// Sends bytes, and returns what arrives within a tenth of a second.
pub fn send(connection: Str, bytes: [u8]) -> List<u8> {
  scenarios.write_bytes(connection, bytes, 100ms).bytes()
}

pub fn receive(connection: Str) -> List<u8> { send(connection, []) }

// Whether the broker answers these bytes by closing the connection, after sending just `last`.
pub fn closes(connection: Str, bytes: [u8], last: [u8] = []) -> Bool {
  reply = scenarios.write_bytes_until(connection, bytes, 500ms, _ => false)
  reply.is_closed() and reply.bytes() == last
}

// Opens a connection that has the same name as its client.
pub fn join(client: Str) { expect send(client, wire.connect(client)) == accepted }

// Joins, and subscribes to filters that have no retained messages.
pub fn watch(client: Str, filters: [Str]) {
  join(client)
  expect send(client, subscribe(filters)) == subscribed(List.filled(filters.size, u8(0)))
}

pub fn say_goodbye(connection: Str) {
  expect closes(connection, disconnect)
  scenarios.close(connection)
}

// ## Plain sockets
// Each `send` takes 100 ms, so tests of finer timing use these.

pub fn open_socket() -> net.Conn {
  net.connect("127.0.0.1", 8090) catch _ { panic("the broker isn't listening") }
}

// Connects, and subscribes to filters that have no retained messages.
pub fn dial(hello: [u8], filters: [Str] = []) -> net.Conn {
  socket = open_socket()
  expect ask(socket, hello) == accepted
  for filter in filters { expect ask(socket, subscribe([filter])) == subscribed([0]) }
  socket
}

// The broker may have closed the connection by then.
pub fn write(socket: net.Conn, bytes: [u8], after: Duration = 0s) {
  _ = tasks.sleep(after)
  _ = Net.write(socket, bytes)
}

// Writes bytes, and waits for a short reply.
pub fn ask(socket: net.Conn, bytes: [u8]) -> List<u8> {
  write(socket, bytes)
  var reply = List<u8>()
  _ = Net.read(socket, edit reply, 100)
  reply
}

// Reads as fast as it's written to, until it's closed or nothing has come for five seconds.
pub fn read_all(socket: net.Conn) -> List<u8> {
  var heard = List<u8>()
  while tasks.limit_waits(5s, () => Net.read(socket, edit heard, 1 << 20)) is :ok(_) {}
  heard
}

// ## Bursts

// As with the real limits, the largest message that the tests send is an eighth of a backlog.
pub const small_limits = Limits { max_backlog: 64_000, max_retained: 32_000 }

// Under `small_limits`, one of these messages is enough to make a subscriber's senders wait.
pub fn fillers(count: Int) -> List<u8> {
  List.filled(count, publish("fleet/00", List.filled(7_500, u8(1)))).join([])
}

// Returns how long it took for the broker to handle the burst.
pub fn time_burst(sender: net.Conn, burst: [u8]) -> Duration {
  start = Clock.monotonic()
  expect ask(sender, burst + ping) == pong
  Clock.monotonic() - start
}
