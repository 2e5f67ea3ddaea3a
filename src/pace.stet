// Slows senders to the pace at which their subscribers can be written to. No wait lasts long for a
// subscriber that's too slow, since its writer reports that, and its outbox is then excused.
import ./broker { Hub }
import ./client_id { ClientId }
import ./stop
import ./topic { Topic }

// Waits until every subscriber to the topic has room for another message, and returns how long that
// took. Publish before waiting for anything else, or other senders may use up the room.
pub fn wait_for_subscribers(subject: Topic) -> Duration {
  claim (last Hub.subscriber_to_wait_for(asked) returned none and asked == subject)
    or wait_for_room returned false

  var held = 0s
  while Hub.subscriber_to_wait_for(subject) is some(subscriber) {
    stop.hurry_or_exit_if_late()
    start = Clock.monotonic()
    if not wait_for_room(subscriber, subject) { break }
    held += Clock.monotonic() - start
  }

  held
}

// The same, for a client's message. One that's going to be dropped waits for nobody.
pub fn wait_to_publish(client: ClientId, subject: Topic) -> Duration {
  claim wait_for_subscribers(subject) called
    or Hub.subscriber_to_wait_for(subject) returned none
    or Hub.may_publish(client, subject) returned false

  if Hub.subscriber_to_wait_for(subject) is none or not Hub.may_publish(client, subject) {
    return 0s
  }

  wait_for_subscribers(subject)
}

// Returns false if it's canceled.
fn wait_for_room(subscriber: ClientId, subject: Topic) -> Bool {
  broker.changes_to(subscriber).wait_until(forever, () => not Hub.holds_up(subscriber, subject))
}

// A SUBSCRIBE can queue half of a backlog in one step, so the client's earlier output goes first.
pub fn wait_to_subscribe(client: ClientId) {
  _ = broker.changes_to(client).wait_until(forever, () => not Hub.holds_back_subscribe(client))
}
