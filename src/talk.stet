// Handles one connection, from its CONNECT to its end.
import net
import tasks
import uuid
import server/listener { Connection, EndReason }
import ./broker { Hub, Verdict }
import ./client_id { ClientId }
import ./memory { Need }
import ./message { Message }
import ./outgoing { Outgoing, Refusal }
import ./pace
import ./packet { Connect, Invalid, Packet, Qos }
import ./stop
import ./topic { Topic }
import ./users { Hash }
import ./writer

const max_client_id_size = 1024
const connect_timeout = 10s
const flush_timeout = 1s  // How long a connection that's ending has to take its last output.

// A connection that's told to end is still read until it pauses, or for a short time at most.
const last_words_pause = 50ms
const last_words_timeout = 2s
const skipping_timeout = 1s
const max_in_flight = 16 << 20  // More bytes than a socket usually holds, but an end to a flood.

pub const options: listener.Options = listener.Options {
  files_per_connection: 0,
  memory_per_connection: memory.per_connection,
  shutdown_timeout: 4s,

  // The keep-alive decides how long a client may be silent. The listener would stretch any wait
  // that's as long as its own idle timeout, for as long as the client is still being sent messages.
  idle_timeout: forever,
  read_timeout: 60s,  // for a pause inside a packet
}

// However a connection ends, even in a panic, its Presence is dropped, and that runs the cleanup.
unique type Presence { client: ClientId } cleanup leave(client)

fn leave(client: ClientId) {
  claim before Hub.cancel_will(who) {
    who == client and listener.is_draining returned true and Hub.has_wills_at_stop returned false
  }

  claim Hub.leave(client) called
  claim before Hub.leave(_) {
    Hub.will_topic(client) returned none or pace.wait_for_subscribers called
  }

  // It's the broker that is going away.
  if listener.is_draining() and not Hub.has_wills_at_stop() { Hub.cancel_will(client) }
  Hub.close(client, :finished)  // After a panic it's still open, and has no writer to wait for.
  if Hub.will_topic(client) is some(subject) { _ = pace.wait_for_subscribers(subject) }
  stop.keep_time()
  Hub.leave(client)
}

pub fn handle_connection(edit connection: Connection) fails EndReason {
  // At the signal the listener cancels each idle connection, even if its writer is inside a packet.
  if Hub.has_wills_at_stop() {
    tasks.uncanceled(forever, () => serve_or_refuse(edit connection))
  } else {
    serve_or_refuse(edit connection)
  }
}

fn serve_or_refuse(edit connection: Connection) fails EndReason {
  serve(edit connection) catch e {
    match e {
      EndReason(reason) => fail reason
      Refusal(refusal) => refuse(edit connection, refusal)
      Invalid(_) => {}  // MQTT's answer to a bad packet is to close.
    }
  }
}

fn refuse(edit connection: Connection, refusal: Refusal) {
  var bytes = List<u8>()
  Outgoing.refused(refusal).write_head(edit bytes)
  connection.send(bytes)
}

fn serve(edit connection: Connection) {
  // The hub gets the client's own id, credentials and will, and hears of the end of each connection
  // that it accepts.
  claim before Hub.connect(client, password, is_clean_session, will) {
    last read_connect returned connect
      and (client.id == connect.client_id or connect.client_id.is_empty())
      and (client.user == connect.user_name or Hub.has_users returned false)
      and password == password_hash(connect)
      and will == connect.will
      and is_clean_session == connect.is_clean_session
  }

  claim before Hub.connect(client, _, is_clean_session, _) {
    make_room_for(client: client) returned true
      and memory.make_room called
      and (is_clean_session or memory.reserve_to_resume(client) returned some(_))
  }

  claim after Hub.connect(client, _, _, _) returned :accepted(_) { Hub.leave(client) called }
  claim before handle_packets(_, client, _) { Hub.connect(client: client) returned :accepted(_) }

  // A stop doesn't have the will until there's no more chance of reading a goodbye.
  claim before Hub.cut_off(client) {
    handle_packets(client: client) returned _ or handle_packets(client: client) failed _
  }

  connect = read_connect(edit connection)
  presence = sign_on(connect)
  socket = connection.socket
  tasks.cancel_when(
    () => {
      handle_packets(
        edit connection,
        presence.client,
        max_silence(connect.keep_alive_seconds),
      ) catch e {
        if e is Invalid(reason) { log_ending(presence.client, reason.explanation) }
        finish_output(socket, presence.client)
        fail e
      }

      finish_output(socket, presence.client)
    },
    () => writer.send_output(socket, presence.client),
  )
}

fn read_connect(edit connection: Connection) -> Connect {
  // Nothing but a CONNECT is parsed for a stranger.
  claim before packet.parse(frame) { frame.first_byte == 0x10 }

  connection.mark_idle()
  tasks.limit_waits(connect_timeout, () => {
    loop {
      connection.fill_buffer()
      packet.check_opening(connection.buffered())
      first = take_packet(edit connection) catch Invalid(reason) {
        if reason is :unsupported_version { fail Refusal.unsupported_version }
        fail reason
      }

      if first is some(:connect(connect)) { return connect }
    }
  })
}

// If another connection has the client's id, this takes over from it [3.1.4].
fn sign_on(connect: Connect) -> Presence {
  user = if Hub.has_users() { connect.user_name } else { none }
  password = password_hash(connect)

  // `Hub.connect` checks this too. But it comes before the other refusals, and before making room,
  // which may close other connections.
  if Hub.refusal(ClientId { user, id: connect.client_id }, password, connect.will) is some(why) {
    turn_away(user, why)
  }

  client = ClientId { user, id: choose_id(connect) }
  if not make_room_for(client, connect) { fail Refusal.unavailable }
  loop {
    stop.keep_time()
    room = if connect.is_clean_session { none } else { memory.reserve_to_resume(client) }
    if room is none and not connect.is_clean_session { fail Refusal.unavailable }
    match Hub.connect(client, password, connect.is_clean_session, connect.will) {
      :accepted(displaced) => {
        presence = Presence { client }
        if displaced is some(other) {
          Log.line("{other.named_after("discarding the session of")}: it has been away longest")
        }

        return presence
      }
      :too_many_sessions => fail Refusal.unavailable
      :refused(why) => turn_away(user, why)
      :stopping => fail EndReason.draining
      :in_use => {
        // Another newcomer may get in first, and then that one has to be told to end too.
        if not broker.changes_to(client).wait_until(forever, () => not Hub.is_closing(client)) {
          fail EndReason.draining
        }
      }
    }
  }
}

fn password_hash(connect: Connect) -> Hash? { Hash.of(try connect.password) }

fn turn_away(user: Text?, why: Refusal) -> never {
  if user is some(name) {
    reason: Literal = if why is :not_authorized {
      "it may not write its will's topic"
    } else {
      "the name or the password is wrong"
    }

    Log.line("refusing user {name}: {reason}")
  } else {
    Log.line("refusing a client that gave no user name")
  }

  fail why
}

fn make_room_for(client: ClientId, connect: Connect) -> Bool {
  if needs_room(connect) { return memory.make_room(client, :session) }
  _ = memory.make_room(client, :message)
  memory.has_room_to_join(client)
}

// Whether it may leave data behind, or hold more than a connection is expected to.
fn needs_room(connect: Connect) -> Bool {
  not connect.is_clean_session
    or (connect.will is some(will)
      and (will.should_retain or will.weight() > memory.small_will_weight))
}

// A client with no id is given one, unless it asks for a session that it could never resume.
fn choose_id(connect: Connect) -> Text {
  claim if 0 < connect.client_id.size <= max_client_id_size {
    succeeds and result == connect.client_id
  }

  if connect.client_id.size > max_client_id_size { fail Refusal.bad_client_id }
  if not connect.client_id.is_empty() { return connect.client_id }
  if not connect.is_clean_session { fail Refusal.bad_client_id }
  "{uuid.v4(Random.bytes(16))}"
}

// A client gets one and a half times its keep-alive, and 0 turns that off [3.1.2.10].
fn max_silence(keep_alive_seconds: u16) -> Duration {
  if keep_alive_seconds == 0 { forever } else { 1500ms * Int(keep_alive_seconds) }
}

fn handle_packets(edit connection: Connection, client: ClientId, timeout: Duration) {
  // Once a goodbye has been read, at whatever stage, the will is canceled. Nothing else cancels it.
  claim after take_packet(_) returned some(:disconnect) { Hub.cancel_will(client) called }
  claim before Hub.cancel_will(who) {
    who == client and last take_packet returned some(:disconnect)
  }

  claim never uses Hub.leave

  // Until the connection is told to end, each packet that's read is handled once, before the next.
  claim before next_packet(_, _, _) { handle_packet.calls.size == next_packet.calls.size }
  claim after next_packet(_, _, _) returned some(_) { handle_packet called }
  claim before handle_packet(who, next) {
    who == client and last take_packet returned some(taken) and identical(taken, next)
  }

  while not Hub.is_told_to_end(client) {
    invariant take_packet never returned some(:disconnect)

    next = next_packet(edit connection, client, timeout) else break
    if handle_packet(client, next) is :goodbye { return }
  }

  if Hub.ending(client) is some(ending) {
    if ending is not :stopped { log_ending(client, ending.explanation) }
  } else if not Hub.is_stopping() {
    log_ending(client, "it was silent for too long")
    fail EndReason.idle
  }

  handle_last_words(edit connection, client)
}

fn log_ending(client: ClientId, why: Literal) {
  Log.line("{client.named_after("closing the connection of")}: {why}")
}

// A goodbye may be on its way still, as when a client connects again at once and overtakes it.
fn handle_last_words(edit connection: Connection, client: ClientId) {
  claim after take_packet(_) returned some(:disconnect) { Hub.cancel_will(client) called }

  deadline = Clock.monotonic() + last_words_timeout
  var held = 0s, taken = 0
  loop {
    // Being held back mustn't cost it what it had already sent, nor let it flood for longer.
    time_left = deadline - Clock.monotonic() + (if taken < max_in_flight { held } else { 0s })
    if time_left <= 0s { break }

    // In a stop, subscribers have to get through all of this in time to read the will.
    stop.keep_time()
    if Hub.is_stopping() and taken >= max_in_flight { break }
    if not has_more_input(edit connection, client, min(last_words_pause, time_left)) { return }
    if stop.is_hurried() { break }
    unread = connection.buffered_size()
    next = take_packet(edit connection) else continue
    taken += unread - connection.buffered_size()
    if next is :publish(published, _) { held += pace.wait_to_publish(client, published.topic) }
    if handle_packet(client, next) is :goodbye { return }
  }

  skip_to_goodbye(edit connection, client)
}

// On a busy broker, the time can run out before it gets to a goodbye that arrived long ago. This
// looks for one without waiting, and drops the packets on the way.
fn skip_to_goodbye(edit connection: Connection, client: ClientId) {
  claim after take_packet(_) returned some(:disconnect) { Hub.cancel_will(client) called }

  // In a stop it skips faster than a network can deliver, so at first it does wait through a pause.
  deadline = Clock.monotonic() + (if Hub.is_stopping() { skipping_timeout } else { 0s })
  var skipped = 0
  while skipped < max_in_flight {
    stop.keep_time()
    pause = (deadline - Clock.monotonic()).clamp(0s, last_words_pause)
    if not has_more_input(edit connection, client, pause) { return }
    if Hub.is_stopping() { skipped += skip_unparsed(edit connection) }
    unread = connection.buffered_size()
    next = take_packet(edit connection) else continue
    if next is :connect(_) { fail Invalid.malformed }
    if next is :disconnect and handle_packet(client, next) is :goodbye { return }
    skipped += unread - connection.buffered_size()
  }
}

// Drops the whole packets that are buffered, up to any goodbye, and returns their size. In a stop,
// many floods may have to be looked through at once, and there's no time to parse them.
fn skip_unparsed(edit connection: Connection) -> Int {
  size = packet.size_before_goodbye(connection.buffered())
  connection.skip(size)
  size
}

// Part of a packet counts as input too, but only once.
fn has_more_input(edit connection: Connection, client: ClientId, timeout: Duration) -> Bool {
  // The listener would take a packet that there was no time to handle for part of one.
  if Hub.is_hurried() and packet.first_frame(connection.buffered()) is not none { return true }
  wait_for_input(edit connection, client, timeout) catch :draining {
    if not stop.has_begun() { fail EndReason.draining }

    // After the signal, the listener only reads what has arrived, so the wait has to be here.
    socket = connection.socket
    tasks.limit_waits(timeout, () => Net.wait_for_any([socket], [])) is :ready(_)
      and wait_for_input(edit connection, client, 0s)
  }
}

fn wait_for_input(edit connection: Connection, client: ClientId, timeout: Duration) -> Bool {
  connection.mark_idle()
  connection.wait_for_more_input_or(broker.changes_to(client), timeout, () => false) is :input
}

type Outcome = carry_on | goodbye

fn handle_packet(client: ClientId, next: Packet) -> Outcome {
  // A goodbye, and nothing else that a client sends, cancels its will.
  claim if next is :disconnect {
    Hub.cancel_will(client: client) called
  } else {
    Hub.cancel_will never called
  }

  claim fails == (next is :connect(_))
  claim if succeeds { (result is :goodbye) == (next is :disconnect) }

  // Any other packet can add to a queue, so it has to wait its turn when memory is short.
  claim next is :disconnect | :connect(_) or memory.make_room called

  // Each request is passed on once, as it came, and in its own client's name.
  claim before publish(sender, published, qos) {
    sender == client and next == :publish(published, qos) and publish never called
  }

  claim before Hub.subscribe(who, packet_id, filters) {
    who == client
      and next is :subscribe(id, asked)
      and id == packet_id
      and asked == filters
      and Hub.subscribe never called
      and pace.wait_to_subscribe(client) called
      and memory.reserve_to_subscribe(filters: filters) returned some(_)
  }

  claim before Hub.unsubscribe(who, packet_id, filters) {
    who == client and next is :unsubscribe(id, asked) and id == packet_id and asked == filters
  }

  claim before Hub.reply(who, item) {
    who == client and item is not :publish(_) | :replay(_)
  } except [Hub.release, Hub.unsubscribe]

  claim before Hub.release(who, packet_id) { who == client and next == :release(packet_id) }
  claim match next {
    :publish(_, _) => publish called
    :subscribe(_, _) => Hub.subscribe called or memory.reserve_to_subscribe returned none
    :unsubscribe(_, _) => Hub.unsubscribe called
    :release(_) => Hub.release called
    :ping => Hub.reply(client, :pong) called
    :connect(_) | :disconnect => true
  }

  // These are answered even if there's no room, once the clients that lag have been dealt with.
  if next is :release(_) | :unsubscribe(_, _) | :ping { _ = memory.make_room(client, :message) }

  match next {
    :publish(published, qos) => publish(client, published, qos)
    :release(packet_id) => Hub.release(client, packet_id)
    :subscribe(packet_id, filters) => {
      pace.wait_to_subscribe(client)
      if memory.reserve_to_subscribe(client, filters) is some(_room) {
        Hub.subscribe(client, packet_id, filters)
      } else {
        Hub.reply(client, :subscribed(packet_id, List.filled(filters.size, false)))
      }
    }
    :unsubscribe(packet_id, filters) => Hub.unsubscribe(client, packet_id, filters)
    :ping => Hub.reply(client, :pong)
    :disconnect => {
      Hub.cancel_will(client)
      return :goodbye
    }
    :connect(_) => fail Invalid.malformed
  }

  :carry_on
}

spec fn is_settled() -> Bool {
  Hub.publish returned :taken | :forbidden
    or Hub.publish_once returned :taken | :forbidden
    or verdict_without_memory returned :forbidden
}

spec fn receipt_for(qos: Qos) -> Outgoing? {
  match qos {
    :at_most_once => none
    :at_least_once(packet_id) => :acknowledged(:puback, packet_id)
    :exactly_once(packet_id) => :acknowledged(:pubrec, packet_id)
  }
}

// MQTT 3.1.1 can only refuse a message by closing the connection. One that's forbidden is dropped
// instead, and its sender can't tell.
fn publish(client: ClientId, published: Frozen<Message>, qos: Qos) {
  // The message is offered to the hub once, as it came, and in its own client's name.
  claim before Hub.publish(sender, offered) {
    sender == client and offered == published and qos is not :exactly_once(_)
  }

  claim before Hub.publish_once(sender, packet_id, offered) {
    sender == client and offered == published and qos == :exactly_once(packet_id)
  }

  claim Hub.publish.calls.size <= 1 and Hub.publish_once.calls.size <= 1

  // It's acknowledged only if the hub took it or forbade it. If not, its sender's connection is
  // closed, and only a lack of memory for what it would leave behind keeps it from being offered.
  claim before Hub.reply(to, item) { is_settled() and to == client and item == receipt_for(qos) }
  claim not is_settled() or qos is :at_most_once or Hub.reply called
  claim is_settled() or Hub.close(client, :no_room) called
  claim before Hub.close(who, ending) {
    ending is :too_far_behind or (who == client and not is_settled())
  }

  claim Hub.publish called
    or Hub.publish_once called
    or (memory.make_room returned false
      and ((published.should_retain and not published.payload.is_empty())
        or (qos is :exactly_once(_) and has_many_unreleased returned true)))

  claim before Hub.publish_once(_, _, _) {
    memory.make_room returned true or has_many_unreleased(client) returned false
  }

  // It waits until its subscribers have room.
  claim before Hub.publish(_, _) { pace.wait_to_publish(client, published.topic) called }
  claim before Hub.publish_once(_, _, _) { pace.wait_to_publish(client, published.topic) called }
  claim before memory.make_room(_, _) { pace.wait_to_publish never called }

  // Even with no room to spare, messages pass through and retained ones can be cleared.
  is_kept = published.should_retain and not published.payload.is_empty()
  grows_session = qos is :exactly_once(_) and has_many_unreleased(client)
  need: Need = if grows_session { :session } else if is_kept { :retained } else { :message }
  lacks_memory = not memory.make_room(client, need) and need is not :message
  verdict = if lacks_memory {
    verdict_without_memory(client, published.topic)
  } else {
    offer(client, published, qos)
  }

  match verdict {
    :taken => {}
    :forbidden => log_first_drop(client, published.topic)
    :no_room => return Hub.close(client, :no_room)
  }

  match qos {
    :at_most_once => {}
    :at_least_once(packet_id) => Hub.reply(client, :acknowledged(:puback, packet_id))
    :exactly_once(packet_id) => Hub.reply(client, :acknowledged(:pubrec, packet_id))
  }
}

fn offer(client: ClientId, published: Frozen<Message>, qos: Qos) -> Verdict {
  _ = pace.wait_to_publish(client, published.topic)
  if qos is :exactly_once(packet_id) {
    Hub.publish_once(client, packet_id, published)
  } else {
    Hub.publish(client, published)
  }
}

fn verdict_without_memory(client: ClientId, subject: Topic) -> Verdict {
  claim (result is :forbidden) == (Hub.may_publish(client, subject) returned false)

  if Hub.may_publish(client, subject) { :no_room } else { :forbidden }
}

fn log_first_drop(client: ClientId, subject: Topic) {
  if Hub.note_drop(client) {
    Log.line("{client.named_after("dropping a message from")}: it may not write {subject.name}")
  }
}

fn has_many_unreleased(client: ClientId) -> Bool {
  Hub.unreleased_count(client) >= memory.few_unreleased
}

fn finish_output(socket: net.ConnId, client: ClientId) {
  if stop.has_begun() { stop.see_out(socket, client) }
  Hub.close(client, :finished)
  _ = broker.changes_to(client).wait_until(flush_timeout, () => Hub.is_flushed(client))
}

// Returns none if the time runs out, or it's told to end, before a whole packet has arrived.
fn next_packet(edit connection: Connection, client: ClientId, timeout: Duration) -> Packet? {
  claim before take_packet(_) { take_packet never returned some(_) }
  claim if succeeds and result is some(next) {
    last take_packet returned some(taken) and identical(taken, next)
  } else {
    take_packet never returned some(_)
  }

  connection.mark_idle()
  changes = broker.changes_to(client)
  deadline = Clock.monotonic() + timeout
  loop {
    time_left = deadline - Clock.monotonic()
    event = connection.wait_for_more_input_or(changes, time_left, () => {
      Hub.is_told_to_end(client)
    }) catch :draining {
      if stop.has_begun() { return none }
      fail EndReason.draining
    }

    if event is not :input or stop.is_hurried() { return none }
    if take_packet(edit connection) is some(next) { return next }
  }
}

// Consumes the next packet, if all of it has arrived.
fn take_packet(edit connection: Connection) -> Packet? {
  claim if (old connection).buffered().starts_with([0xE0, 0]) {
    succeeds and result is some(:disconnect)
  }

  spec input = (old connection).buffered()
  claim if succeeds and result is some(next) {
    packet.first_frame(input) is some(frame)
      and identical(next, packet.parse(frame))
      and connection.buffered() == input[frame.size..]
  }

  claim if succeeds and result is none {
    packet.first_frame(input) is none and connection.buffered() == input
  }

  frame = try packet.first_frame(connection.buffered())
  (next, size) = (packet.parse(frame), frame.size)
  connection.skip(size)
  next
}
