// Handles one connection, from its CONNECT to its end.
import tasks
import server/listener { Connection, EndReason }
import ./outgoing { Outgoing }
import ./packet { Connect, Invalid, Packet }

const connect_timeout = 10s

pub const options: listener.Options = listener.Options {
  files_per_connection: 0,
  shutdown_timeout: 4s,
}

pub fn handle_connection(edit connection: Connection) fails EndReason {
  serve(edit connection) catch Invalid(_) {}  // MQTT's answer to a bad packet is to close.
}

fn serve(edit connection: Connection) {
  _ = read_connect(edit connection) else return
  connection.send(Outgoing.accepted.bytes())
  loop {
    match read_packet(edit connection) {
      :ping => connection.send(Outgoing.pong.bytes())
      :disconnect => return
      :connect(_) => fail Invalid.malformed
    }
  }
}

// Returns none if the client has been refused.
fn read_connect(edit connection: Connection) -> Connect? {
  first = tasks.limit_waits(
    connect_timeout,
    () => read_packet(edit connection),
  ) catch Invalid(reason) {
    if reason is not :unsupported_version { fail reason }
    connection.send(Outgoing.refused(:unsupported_version).bytes())
    return none
  }

  :connect(connect) = first else fail Invalid.malformed
  connect
}

fn read_packet(edit connection: Connection) -> Packet {
  connection.mark_idle()
  loop {
    if take_packet(edit connection) is some(next) { return next }
    connection.fill_buffer()
  }
}

// Consumes the next packet, if all of it has arrived.
fn take_packet(edit connection: Connection) -> Packet? {
  frame = try packet.first_frame(connection.buffered())
  (next, size) = (packet.parse(frame), frame.size)
  connection.skip(size)
  next
}
