// Takes one connection through its life: admission, requests, last words and departure.
import tasks
import server/listener { Connection, EndReason }
import ./admission
import ./broker { Hub }
import ./client_id { ClientId }
import ./departure
import ./input { next_packet, take_packet }
import ./last_words
import ./memory
import ./outgoing { Refusal }
import ./packet { Invalid }
import ./requests { handle_packet }
import ./writer

pub const options: listener.Options = listener.Options {
  files_per_connection: 0,
  memory_per_connection: memory.bytes_per_slot,
  shutdown_timeout: 4s,

  // The keep-alive decides how long a client may be silent. The listener would stretch any wait
  // that's as long as its own idle timeout, for as long as the client is still being sent messages.
  idle_timeout: forever,
  read_timeout: 60s,  // for a pause inside a packet
}

pub fn handle_connection(edit connection: Connection) fails EndReason {
  // At the signal the listener cancels each idle connection, even if its writer is inside a packet.
  if Hub.has_wills_at_stop() {
    tasks.uncanceled(forever, () => serve_or_refuse(edit connection))
  } else {
    serve_or_refuse(edit connection)
  }
}

fn serve_or_refuse(edit connection: Connection) fails EndReason {
  serve(edit connection) catch e {
    match e {
      EndReason(reason) => fail reason
      Refusal(refusal) => admission.refuse(edit connection, refusal)
      Invalid(_) => {}  // MQTT's answer to a bad packet is to close.
    }
  }
}

fn serve(edit connection: Connection) {
  // The hub gets the client's own id, credentials and will, and hears of the end of each connection
  // that it accepts.
  claim before Hub.connect(client, password, is_clean_session, will) {
    last admission.read_connect returned connect
      and (client.id == connect.client_id or connect.client_id.is_empty())
      and (client.user == connect.user_name or Hub.has_users returned false)
      and password == admission.password_hash(connect)
      and will == connect.will
      and is_clean_session == connect.is_clean_session
  }

  claim before Hub.connect(client, _, is_clean_session, _) {
    memory.make_room_to_connect(client: client) returned true
      and memory.make_room called
      and (is_clean_session or memory.reserve_to_resume(client) returned some(_))
  }

  claim after Hub.connect(client, _, _, _) returned :accepted(_) { Hub.leave(client) called }
  claim before handle_packets(_, client, _) { Hub.connect(client: client) returned :accepted(_) }

  // A stop doesn't have the will until there's no more chance of reading a goodbye.
  claim before Hub.cut_off(client) {
    handle_packets(client: client) returned _ or handle_packets(client: client) failed _
  }

  connect = admission.read_connect(edit connection)
  presence = admission.sign_on(connect)
  socket = connection.socket
  tasks.cancel_when(
    () => {
      handle_packets(
        edit connection,
        presence.client,
        max_silence(connect.keep_alive_seconds),
      ) catch e {
        if e is Invalid(reason) { log_ending(presence.client, reason.explanation) }
        departure.finish_output(socket, presence.client)
        fail e
      }

      departure.finish_output(socket, presence.client)
    },
    () => writer.send_output(socket, presence.client),
  )
}

// A client gets one and a half times its keep-alive, and 0 turns that off [3.1.2.10].
fn max_silence(keep_alive_seconds: u16) -> Duration {
  if keep_alive_seconds == 0 { forever } else { 1500ms * Int(keep_alive_seconds) }
}

fn handle_packets(edit connection: Connection, client: ClientId, timeout: Duration) {
  // Once a goodbye has been read, at whatever stage, the will is canceled. Nothing else cancels it.
  claim after take_packet(_) returned some(:disconnect) { Hub.cancel_will(client) called }
  claim before Hub.cancel_will(who) {
    who == client and last take_packet returned some(:disconnect)
  }

  claim never uses Hub.leave

  // Until the connection is told to end, each packet that's read is handled once, before the next.
  claim before next_packet(_, _, _) { handle_packet.calls.size == next_packet.calls.size }
  claim after next_packet(_, _, _) returned some(_) { handle_packet called }
  claim before handle_packet(who, next) {
    who == client and last take_packet returned some(taken) and identical(taken, next)
  }

  while not Hub.is_told_to_end(client) {
    invariant take_packet never returned some(:disconnect)

    next = next_packet(edit connection, client, timeout) else break
    if handle_packet(client, next) is :goodbye { return }
  }

  // It was closed, or a stop has begun, or else its keep-alive has run out.
  if Hub.ending(client) is some(ending) {
    if ending is not :stopped { log_ending(client, ending.explanation) }
  } else if not Hub.is_told_to_end(client) {
    log_ending(client, "it was silent for too long")
    fail EndReason.idle
  }

  last_words.handle_last_words(edit connection, client)
}

fn log_ending(client: ClientId, why: Literal) {
  Log.line("{client.named_after("closing the connection of")}: {why}")
}
