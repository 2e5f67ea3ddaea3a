// Reads a connection's CONNECT, and signs its client on or refuses it.
import runtime { Reservation }
import tasks
import uuid
import server/listener { Connection, EndReason }
import ./broker { Hub }
import ./client_id { ClientId }
import ./departure { Presence }
import ./input { take_packet }
import ./memory
import ./outgoing { Outgoing, Refusal }
import ./packet { Connect, Invalid }
import ./stop
import ./users { Hash }

const max_client_id_size = 1024
const connect_timeout = 10s

pub fn read_connect(edit connection: Connection) -> Connect {
  // Nothing but a CONNECT is parsed for a stranger.
  claim before packet.parse(frame) { frame.first_byte == 0x10 }

  connection.mark_idle()
  tasks.limit_waits(connect_timeout, () => {
    loop {
      connection.fill_buffer()
      packet.check_opening(connection.buffered())
      first = take_packet(edit connection) catch Invalid(reason) {
        if reason is :unsupported_version { fail Refusal.unsupported_version }
        fail reason
      }

      if first is some(:connect(connect)) { return connect }
    }
  })
}

// If another connection has the client's id, this takes over from it [3.1.4].
pub fn sign_on(connect: Connect) -> Presence {
  user = if Hub.has_users() { connect.user_name } else { none }
  password = password_hash(connect)

  // `Hub.connect` checks this too. But it comes before the other refusals, and before making room,
  // which may close other connections.
  if Hub.refusal(ClientId { user, id: connect.client_id }, password, connect.will) is some(why) {
    turn_away(user, why)
  }

  client = ClientId { user, id: choose_id(connect) }
  if not memory.make_room_to_connect(client, connect) { fail Refusal.unavailable }
  loop {
    stop.hurry_or_exit_if_late()
    _room = room_for_session(client, connect)
    match Hub.connect(client, password, connect.is_clean_session, connect.will) {
      :accepted(displaced) => {
        presence = Presence(client)
        if displaced is some(other) {
          Log.line("{other.named_after("discarding the session of")}: it has been away longest")
        }

        return presence
      }
      :too_many_sessions => fail Refusal.unavailable
      :refused(why) => turn_away(user, why)
      :stopping => fail EndReason.draining
      :in_use => {
        // Another newcomer may get in first, and then that one has to be told to end too.
        if not broker.changes_to(client).wait_until(forever, () => not Hub.is_closing(client)) {
          fail EndReason.draining
        }
      }
    }
  }
}

// Returns none if it needs no room, and refuses the client if there's none to be had.
fn room_for_session(client: ClientId, connect: Connect) -> Reservation? {
  if connect.is_clean_session { return none }
  room = memory.reserve_to_resume(client) else fail Refusal.unavailable
  room
}

pub fn password_hash(connect: Connect) -> Hash? { Hash.of(try connect.password) }

fn turn_away(user: Text?, why: Refusal) -> never {
  if user is some(name) {
    reason: Literal = if why is :not_authorized {
      "it may not write its will's topic"
    } else {
      "the name or the password is wrong"
    }

    Log.line("refusing user {name}: {reason}")
  } else {
    Log.line("refusing a client that gave no user name")
  }

  fail why
}

// A client with no id is given one, unless it asks for a session that it could never resume.
fn choose_id(connect: Connect) -> Text {
  claim if 0 < connect.client_id.size <= max_client_id_size {
    succeeds and result == connect.client_id
  }

  if connect.client_id.size > max_client_id_size { fail Refusal.bad_client_id }
  if not connect.client_id.is_empty() { return connect.client_id }
  if not connect.is_clean_session { fail Refusal.bad_client_id }
  "{uuid.v4(Random.bytes(16))}"
}

pub fn refuse(edit connection: Connection, refusal: Refusal) {
  var bytes = List<u8>()
  Outgoing.refused(refusal).write_head(edit bytes)
  connection.send(bytes)
}
