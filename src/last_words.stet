// Reads the last packets of a connection that's told to end. A goodbye may be on its way still, as
// when a client connects again at once and overtakes it. The packets are handled as usual until the
// client pauses or its time is up, and then the rest are only looked through for a goodbye.
import server/listener { Connection }
import ./broker { Hub }
import ./client_id { ClientId }
import ./input { take_packet }
import ./pace
import ./packet { Invalid }
import ./requests { handle_packet }
import ./stop

const max_pause = 50ms
const handling_time = 2s
const max_in_flight = 16 << 20  // More bytes than a socket usually holds, but an end to a flood.

// All that a stop changes here:
// - `max_handled` bounds the bytes that subscribers have to get through before they read the will.
// - `may_handle` turns false once there's no time left for that.
// - `parses_skipped` is false since many floods may have to be looked through at once.
// - Skipping is then faster than a network, so it waits through pauses for `skip_time`.
table Rules | max_handled: Int | may_handle: Bool | parses_skipped: Bool | skip_time: Duration {
  usual     | Int.max_value()  | true             | true                 | 0s
  in_stop   | max_in_flight    | true             | false                | 1s
  hurried   | max_in_flight    | false            | false                | 1s
}

// Ask again after each wait, since a stop can begin or be hurried meanwhile.
fn rules() -> Rules {
  match stop.stage() {
    :off | :ready => :usual
    :begun(_) => :in_stop
    :hurried(_) => :hurried
  }
}

pub fn handle_last_words(edit connection: Connection, client: ClientId) {
  claim after take_packet(_) returned some(:disconnect) { Hub.cancel_will(client) called }

  deadline = Clock.monotonic() + handling_time
  var held = 0s, taken = 0
  loop {
    // Being held back mustn't cost it what it had already sent, nor let it flood for longer.
    time_left = deadline - Clock.monotonic() + (if taken < max_in_flight { held } else { 0s })
    if time_left <= 0s { break }
    stop.hurry_or_exit_if_late()
    if taken >= rules().max_handled { break }
    if not has_more_input(edit connection, client, min(max_pause, time_left)) { return }
    stop.hurry_or_exit_if_late()
    if not rules().may_handle { break }
    unread = connection.buffered_size()
    next = take_packet(edit connection) else continue
    taken += unread - connection.buffered_size()
    if next is :publish(published, _) { held += pace.wait_to_publish(client, published.topic) }
    if handle_packet(client, next) is :goodbye { return }
  }

  skip_to_goodbye(edit connection, client)
}

// On a busy broker, the time can run out before it gets to a goodbye that arrived long ago. This
// looks for one, and drops the packets on the way.
fn skip_to_goodbye(edit connection: Connection, client: ClientId) {
  claim after take_packet(_) returned some(:disconnect) { Hub.cancel_will(client) called }

  deadline = Clock.monotonic() + rules().skip_time
  var skipped = 0
  while skipped < max_in_flight {
    stop.hurry_or_exit_if_late()
    pause = (deadline - Clock.monotonic()).clamp(0s, max_pause)
    if not has_more_input(edit connection, client, pause) { return }
    if not rules().parses_skipped { skipped += skip_unparsed(edit connection) }
    unread = connection.buffered_size()
    next = take_packet(edit connection) else continue
    if next is :connect(_) { fail Invalid.malformed }
    if next is :disconnect and handle_packet(client, next) is :goodbye { return }
    skipped += unread - connection.buffered_size()
  }
}

// Drops the whole packets that are buffered, up to any goodbye, and returns their size.
fn skip_unparsed(edit connection: Connection) -> Int {
  size = packet.size_before_goodbye(connection.buffered())
  connection.skip(size)
  size
}

fn has_more_input(edit connection: Connection, client: ClientId, timeout: Duration) -> Bool {
  // A packet that wasn't handled is still buffered, and the listener would take it for part of one.
  (not rules().may_handle and packet.first_frame(connection.buffered()) is not none)
    or input.wait_for_more(edit connection, client, timeout)
}
