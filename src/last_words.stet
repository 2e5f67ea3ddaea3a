// Reads the last packets of a connection that's told to end.
import server/listener { Connection }
import ./broker { Hub }
import ./client_id { ClientId }
import ./input { has_more_input, take_packet }
import ./pace
import ./packet { Invalid }
import ./requests { handle_packet }
import ./stop

// A connection that's told to end is still read until it pauses, or for a short time at most.
const last_words_pause = 50ms
const last_words_timeout = 2s
const skipping_timeout = 1s
const max_in_flight = 16 << 20  // More bytes than a socket usually holds, but an end to a flood.

// A goodbye may be on its way still, as when a client connects again at once and overtakes it.
pub fn handle_last_words(edit connection: Connection, client: ClientId) {
  claim after take_packet(_) returned some(:disconnect) { Hub.cancel_will(client) called }

  deadline = Clock.monotonic() + last_words_timeout
  var held = 0s, taken = 0
  loop {
    // Being held back mustn't cost it what it had already sent, nor let it flood for longer.
    time_left = deadline - Clock.monotonic() + (if taken < max_in_flight { held } else { 0s })
    if time_left <= 0s { break }

    // In a stop, subscribers have to get through all of this in time to read the will.
    stop.keep_time()
    if Hub.is_stopping() and taken >= max_in_flight { break }
    if not has_more_input(edit connection, client, min(last_words_pause, time_left)) { return }
    if stop.is_hurried() { break }
    unread = connection.buffered_size()
    next = take_packet(edit connection) else continue
    taken += unread - connection.buffered_size()
    if next is :publish(published, _) { held += pace.wait_to_publish(client, published.topic) }
    if handle_packet(client, next) is :goodbye { return }
  }

  skip_to_goodbye(edit connection, client)
}

// On a busy broker, the time can run out before it gets to a goodbye that arrived long ago. This
// looks for one without waiting, and drops the packets on the way.
fn skip_to_goodbye(edit connection: Connection, client: ClientId) {
  claim after take_packet(_) returned some(:disconnect) { Hub.cancel_will(client) called }

  // In a stop it skips faster than a network can deliver, so at first it does wait through a pause.
  deadline = Clock.monotonic() + (if Hub.is_stopping() { skipping_timeout } else { 0s })
  var skipped = 0
  while skipped < max_in_flight {
    stop.keep_time()
    pause = (deadline - Clock.monotonic()).clamp(0s, last_words_pause)
    if not has_more_input(edit connection, client, pause) { return }
    if Hub.is_stopping() { skipped += skip_unparsed(edit connection) }
    unread = connection.buffered_size()
    next = take_packet(edit connection) else continue
    if next is :connect(_) { fail Invalid.malformed }
    if next is :disconnect and handle_packet(client, next) is :goodbye { return }
    skipped += unread - connection.buffered_size()
  }
}

// Drops the whole packets that are buffered, up to any goodbye, and returns their size. In a stop,
// many floods may have to be looked through at once, and there's no time to parse them.
fn skip_unparsed(edit connection: Connection) -> Int {
  size = packet.size_before_goodbye(connection.buffered())
  connection.skip(size)
  size
}
