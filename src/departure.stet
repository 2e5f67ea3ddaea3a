// Ends a connection: it's sent its last output, and then its client leaves and its will is
// published.
import net
import server/listener
import ./broker { Hub }
import ./client_id { ClientId }
import ./pace
import ./stop

const flush_timeout = 1s  // How long a connection that's ending has to take its last output.

// However a connection ends, even in a panic, its Presence is dropped, and that runs the cleanup.
pub unique type Presence { pub readonly client: ClientId } cleanup leave(client)

pub fn Presence.new(client: ClientId) -> Presence { Presence { client } }

pub fn finish_output(socket: net.ConnId, client: ClientId) {
  stop.see_out(socket, client)
  Hub.close(client, :finished)
  _ = broker.changes_to(client).wait_until(flush_timeout, () => Hub.is_flushed(client))
}

fn leave(client: ClientId) {
  claim before Hub.cancel_will(who) {
    who == client and listener.is_draining returned true and Hub.has_wills_at_stop returned false
  }

  claim Hub.leave(client) called
  claim before Hub.leave(_) {
    Hub.will_topic(client) returned none or pace.wait_for_subscribers called
  }

  // It's the broker that is going away.
  if listener.is_draining() and not Hub.has_wills_at_stop() { Hub.cancel_will(client) }
  Hub.close(client, :finished)  // After a panic it's still open, and has no writer to wait for.
  if Hub.will_topic(client) is some(subject) { _ = pace.wait_for_subscribers(subject) }
  stop.hurry_or_exit_if_late()
  Hub.leave(client)
}
