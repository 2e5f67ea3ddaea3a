// Publishes the wills when the broker is stopped, under `--wills-at-stop`. Each connection reads
// what its client had already sent, and is then cut off. One task publishes the wills of those that
// have been, and the connections stay open until all are cut off and they've been sent everything.
import net
import tasks
import server/listener
import ./broker { Hub, StopStage }
import ./client_id { ClientId }
import ./memory

pub const timeout = 8.5s  // A process that holds gigabytes can take a second more to end.
const close_time = 1s     // for the listener to close the sockets, once every client has left
const hurry_time = 3s     // Until then, the clients' last packets are handled as usual.
const check_interval = 10ms

// Wills are published for this long before the writers get a turn. If they got one after each will,
// 2,000 clients that watch each other would need four million writes.
const turn_time = 50ms

// Waits for SIGTERM or Ctrl-C, carries out the stop, and ends the process.
pub fn run_at_signal() {
  _ = Signal.wait_for_term()
  Hub.begin_stop(Clock.monotonic())
  tasks.limit_waits(timeout - time_taken(), () => {
    while tasks.sleep(check_interval) is :woke and not Hub.finish_stop() {
      hurry_or_exit_if_late()
      publish_due_wills()
    }

    while Hub.connection_count() > 0 and tasks.sleep(check_interval) is :woke {}

    // The listener cancels this once it's done. It would wait longer, for half of a CONNECT.
    _ = tasks.sleep(close_time)
  })

  tasks.quit(0)
}

// Returns at the end of a turn, even if there are more.
fn publish_due_wills() {
  claim before Hub.publish_will(client) { last Hub.due_wills returned due and due.has(client) }

  start = Clock.monotonic()
  for client in Hub.due_wills() {
    Hub.publish_will(client)
    if Clock.monotonic() - start >= turn_time {
      memory.wait_if_short(client)
      return
    }
  }
}

// How far the stop has got. Nothing else asks the hub for that, since a connection can hear of the
// signal before `run_at_signal` has had its turn, and then the stop has to begin here.
pub fn stage() -> StopStage {
  if listener.is_stopping() { Hub.begin_stop(Clock.monotonic()) }
  Hub.stop_stage()
}

pub fn has_begun() -> Bool { stage() is :begun(_) | :hurried(_) }

// Since whichever task was first to hear of the signal.
fn time_taken() -> Duration {
  if stage() is :begun(since) | :hurried(since) { Clock.monotonic() - since } else { 0s }
}

// Holds a stop to its times, and ends the process once they're up. Connections call this too as
// they work, since thousands of them can keep `run_at_signal` from its turn for many seconds.
pub fn hurry_or_exit_if_late() {
  elapsed = time_taken()
  if elapsed >= timeout { tasks.quit(0) }
  if elapsed >= hurry_time { Hub.hurry() }
}

// If a stop has begun, this gives up the client's will, and waits until the client has received the
// others, or has to end sooner.
pub fn see_out(socket: net.ConnId, client: ClientId) {
  if not has_begun() { return }
  Hub.cut_off(client)
  changes = broker.changes_to(client)
  _ = changes.wait_until(forever, () => Hub.is_closing(client))
  if Hub.ending(client) != :stopped { return }
  _ = changes.wait_until(forever, () => Hub.is_flushed(client))

  // Once the socket is closed, a ping would reset it, and lose what the system has yet to deliver.
  while Net.unacked_bytes(socket) > 0 and Net.peek(socket) is not :broken {
    if tasks.sleep(10 * check_interval) is not :woke { return }
  }
}
