// Waits for a connection's input, and takes packets from it.
import tasks
import server/listener { Connection, EndReason }
import ./broker { Hub }
import ./client_id { ClientId }
import ./packet { Packet }
import ./stop

// Returns none if the time runs out, or it's told to end, before a whole packet has arrived.
pub fn next_packet(edit connection: Connection, client: ClientId, timeout: Duration) -> Packet? {
  claim before take_packet(_) { take_packet never returned some(_) }
  claim if succeeds and result is some(next) {
    last take_packet returned some(taken) and identical(taken, next)
  } else {
    take_packet never returned some(_)
  }

  connection.mark_idle()
  changes = broker.changes_to(client)
  deadline = Clock.monotonic() + timeout
  loop {
    time_left = deadline - Clock.monotonic()
    event = connection.wait_for_more_input_or(changes, time_left, () => {
      Hub.is_told_to_end(client)
    }) catch :draining {
      if stop.has_begun() { return none }
      fail EndReason.draining
    }

    if event is not :input or stop.is_hurried() { return none }
    if take_packet(edit connection) is some(next) { return next }
  }
}

// Part of a packet counts as input too, but only once.
pub fn has_more_input(edit connection: Connection, client: ClientId, timeout: Duration) -> Bool {
  // The listener would take a packet that there was no time to handle for part of one.
  if Hub.is_hurried() and packet.first_frame(connection.buffered()) is not none { return true }
  wait_for_input(edit connection, client, timeout) catch :draining {
    if not stop.has_begun() { fail EndReason.draining }

    // After the signal, the listener only reads what has arrived, so the wait has to be here.
    socket = connection.socket
    tasks.limit_waits(timeout, () => Net.wait_for_any([socket], [])) is :ready(_)
      and wait_for_input(edit connection, client, 0s)
  }
}

fn wait_for_input(edit connection: Connection, client: ClientId, timeout: Duration) -> Bool {
  connection.mark_idle()
  connection.wait_for_more_input_or(broker.changes_to(client), timeout, () => false) is :input
}

// Consumes the next packet, if all of it has arrived.
pub fn take_packet(edit connection: Connection) -> Packet? {
  claim if (old connection).buffered().starts_with([0xE0, 0]) {
    succeeds and result is some(:disconnect)
  }

  spec input = (old connection).buffered()
  claim if succeeds and result is some(next) {
    packet.first_frame(input) is some(frame)
      and identical(next, packet.parse(frame))
      and connection.buffered() == input[frame.size..]
  }

  claim if succeeds and result is none {
    packet.first_frame(input) is none and connection.buffered() == input
  }

  frame = try packet.first_frame(connection.buffered())
  (next, size) = (packet.parse(frame), frame.size)
  connection.skip(size)
  next
}
