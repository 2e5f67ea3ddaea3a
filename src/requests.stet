// Carries out each packet that a client sends after its CONNECT.
import ./broker { Hub, Verdict }
import ./client_id { ClientId }
import ./memory
import ./message { Message }
import ./outgoing { Outgoing }
import ./pace
import ./packet { Invalid, Packet, Qos }
import ./topic { Topic }

pub type Outcome = carry_on | goodbye

pub fn handle_packet(client: ClientId, next: Packet) -> Outcome {
  // A goodbye, and nothing else that a client sends, cancels its will.
  claim if next is :disconnect {
    Hub.cancel_will(client: client) called
  } else {
    Hub.cancel_will never called
  }

  claim fails == (next is :connect(_))
  claim if succeeds { (result is :goodbye) == (next is :disconnect) }

  // Any other packet can add to a queue, so it has to wait its turn when memory is short.
  claim next is :disconnect | :connect(_) or memory.make_room called

  // Each request is passed on once, as it came, and in its own client's name.
  claim before publish(sender, published, qos) {
    sender == client and next == :publish(published, qos) and publish never called
  }

  claim before Hub.subscribe(who, packet_id, filters) {
    who == client
      and next is :subscribe(id, asked)
      and id == packet_id
      and asked == filters
      and Hub.subscribe never called
      and pace.wait_to_subscribe(client) called
      and memory.reserve_to_subscribe(filters: filters) returned some(_)
  }

  claim before Hub.unsubscribe(who, packet_id, filters) {
    who == client and next is :unsubscribe(id, asked) and id == packet_id and asked == filters
  }

  claim before Hub.reply(who, item) {
    who == client and item is not :publish(_) | :replay(_)
  } except [Hub.release, Hub.unsubscribe]

  claim before Hub.release(who, packet_id) { who == client and next == :release(packet_id) }
  claim match next {
    :publish(_, _) => publish called
    :subscribe(_, _) => Hub.subscribe called or memory.reserve_to_subscribe returned none
    :unsubscribe(_, _) => Hub.unsubscribe called
    :release(_) => Hub.release called
    :ping => Hub.reply(client, :pong) called
    :connect(_) | :disconnect => true
  }

  if next is :release(_) | :unsubscribe(_, _) | :ping { memory.wait_if_short(client) }
  match next {
    :publish(published, qos) => publish(client, published, qos)
    :release(packet_id) => Hub.release(client, packet_id)
    :subscribe(packet_id, filters) => {
      pace.wait_to_subscribe(client)
      if memory.reserve_to_subscribe(client, filters) is some(_room) {
        Hub.subscribe(client, packet_id, filters)
      } else {
        Hub.reply(client, :subscribed(packet_id, List.filled(filters.size, false)))
      }
    }
    :unsubscribe(packet_id, filters) => Hub.unsubscribe(client, packet_id, filters)
    :ping => Hub.reply(client, :pong)
    :disconnect => {
      Hub.cancel_will(client)
      return :goodbye
    }
    :connect(_) => fail Invalid.malformed
  }

  :carry_on
}

spec fn is_settled() -> Bool {
  Hub.publish returned :taken | :forbidden
    or Hub.publish_once returned :taken | :forbidden
    or verdict_without_memory returned :forbidden
}

spec fn receipt_for(qos: Qos) -> Outgoing? {
  match qos {
    :at_most_once => none
    :at_least_once(packet_id) => :acknowledged(:puback, packet_id)
    :exactly_once(packet_id) => :acknowledged(:pubrec, packet_id)
  }
}

// MQTT 3.1.1 can only refuse a message by closing the connection. One that's forbidden is dropped
// instead, and its sender can't tell.
fn publish(client: ClientId, published: Frozen<Message>, qos: Qos) {
  // The message is offered to the hub once, as it came, and in its own client's name.
  claim before Hub.publish(sender, offered) {
    sender == client and offered == published and qos is not :exactly_once(_)
  }

  claim before Hub.publish_once(sender, packet_id, offered) {
    sender == client and offered == published and qos == :exactly_once(packet_id)
  }

  claim Hub.publish.calls.size <= 1 and Hub.publish_once.calls.size <= 1

  // It's acknowledged only if the hub took it or forbade it. If not, its sender's connection is
  // closed, and only a lack of memory for what it would leave behind keeps it from being offered.
  claim before Hub.reply(to, item) { is_settled() and to == client and item == receipt_for(qos) }
  claim not is_settled() or qos is :at_most_once or Hub.reply called
  claim is_settled() or Hub.close(client, :no_room) called
  claim before Hub.close(who, ending) {
    ending is :too_far_behind or (who == client and not is_settled())
  }

  claim Hub.publish called
    or Hub.publish_once called
    or (memory.make_room returned false
      and ((published.should_retain and not published.payload.is_empty())
        or (qos is :exactly_once(_) and memory.has_many_unreleased returned true)))

  claim before Hub.publish_once(_, _, _) {
    memory.make_room returned true or memory.has_many_unreleased(client) returned false
  }

  // It waits until its subscribers have room.
  claim before Hub.publish(_, _) { pace.wait_to_publish(client, published.topic) called }
  claim before Hub.publish_once(_, _, _) { pace.wait_to_publish(client, published.topic) called }
  claim before memory.make_room(_, _) { pace.wait_to_publish never called }

  verdict = if memory.make_room_to_publish(client, published.value, qos) {
    offer(client, published, qos)
  } else {
    verdict_without_memory(client, published.topic)
  }

  match verdict {
    :taken => {}
    :forbidden => log_first_drop(client, published.topic)
    :no_room => return Hub.close(client, :no_room)
  }

  match qos {
    :at_most_once => {}
    :at_least_once(packet_id) => Hub.reply(client, :acknowledged(:puback, packet_id))
    :exactly_once(packet_id) => Hub.reply(client, :acknowledged(:pubrec, packet_id))
  }
}

fn offer(client: ClientId, published: Frozen<Message>, qos: Qos) -> Verdict {
  _ = pace.wait_to_publish(client, published.topic)
  if qos is :exactly_once(packet_id) {
    Hub.publish_once(client, packet_id, published)
  } else {
    Hub.publish(client, published)
  }
}

fn verdict_without_memory(client: ClientId, subject: Topic) -> Verdict {
  claim (result is :forbidden) == (Hub.may_publish(client, subject) returned false)

  if Hub.may_publish(client, subject) { :no_room } else { :forbidden }
}

fn log_first_drop(client: ClientId, subject: Topic) {
  if Hub.note_drop(client) {
    Log.line("{client.named_after("dropping a message from")}: it may not write {subject.name}")
  }
}
