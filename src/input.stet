// Waits for a connection's input, and takes packets from it.
import tasks
import server/listener { Connection, EndReason }
import ./broker { Hub }
import ./client_id { ClientId }
import ./packet { Packet }
import ./stop

// Returns none if the time runs out, or it's told to end, before a whole packet has arrived.
pub fn next_packet(edit connection: Connection, client: ClientId, timeout: Duration) -> Packet? {
  claim before take_packet(_) { take_packet never returned some(_) }
  claim if succeeds and result is some(next) {
    last take_packet returned some(taken) and identical(taken, next)
  } else {
    take_packet never returned some(_)
  }

  connection.mark_idle()
  changes = broker.changes_to(client)
  deadline = Clock.monotonic() + timeout
  loop {
    time_left = deadline - Clock.monotonic()
    event = connection.wait_for_more_input_or(changes, time_left, () => {
      Hub.is_told_to_end(client)
    }) catch :draining {
      fail_unless_stopping()
      return none
    }

    if event is not :input { return none }

    // This comes after the wait, since each of the other connections may have had a slow packet.
    if stop.has_begun() {
      stop.hurry_or_exit_if_late()
      if stop.stage() is :hurried(_) { return none }
    }

    if take_packet(edit connection) is some(next) { return next }
  }
}

// Returns whether any more arrives in time. Part of a packet counts too, but only once.
pub fn wait_for_more(edit connection: Connection, client: ClientId, timeout: Duration) -> Bool {
  wait_in_listener(edit connection, client, timeout) catch :draining {
    fail_unless_stopping()

    // After the signal, the listener only reads what has arrived, so the wait has to be here.
    socket = connection.socket
    tasks.limit_waits(timeout, () => Net.wait_for_any([socket], [])) is :ready(_)
      and wait_in_listener(edit connection, client, 0s)
  }
}

fn wait_in_listener(edit connection: Connection, client: ClientId, timeout: Duration) -> Bool {
  connection.mark_idle()
  connection.wait_for_more_input_or(broker.changes_to(client), timeout, () => false) is :input
}

// From the signal on, the listener's waits fail with `:draining`. That ends the connection, unless
// a stop has begun that will read its last words.
fn fail_unless_stopping() {
  if not stop.has_begun() { fail EndReason.draining }
}

// Consumes the next packet, if all of it has arrived.
pub fn take_packet(edit connection: Connection) -> Packet? {
  claim if (old connection).buffered().starts_with([0xE0, 0]) {
    succeeds and result is some(:disconnect)
  }

  spec input = (old connection).buffered()
  claim if succeeds and result is some(next) {
    packet.first_frame(input) is some(frame)
      and identical(next, packet.parse(frame))
      and connection.buffered() == input[frame.size..]
  }

  claim if succeeds and result is none {
    packet.first_frame(input) is none and connection.buffered() == input
  }

  frame = try packet.first_frame(connection.buffered())
  (next, size) = (packet.parse(frame), frame.size)
  connection.skip(size)
  next
}
