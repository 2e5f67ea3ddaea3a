// Sends a client's output. This is a task of its own, so that a write that's stuck or has failed
// can't keep the connection from noticing a goodbye or a silence.
import net
import tasks
import ./broker { Hub }
import ./outgoing { Outgoing }
import ./subscriptions { ClientId }

const write_timeout = 60s  // How long a client may go without reading anything that it's sent.
const chunk_size = 64 << 10

data Broken {}

// Runs until it's canceled. After a write fails, it discards the output.
pub fn send_output(socket: net.ConnId, client: ClientId) {
  changes = broker.changes_to(client)
  var is_broken = false
  loop {
    batch = Hub.take_output(client)
    if batch.is_empty() {
      if not changes.wait_until(forever, () => Hub.has_output(client)) { return }
    } else if not is_broken {
      send_batch(socket, batch) catch Broken(_) {
        is_broken = true
        Hub.close(client, :write_failed)
      }
    }
  }
}

fn send_batch(socket: net.ConnId, batch: [Outgoing]) {
  var chunk = List<u8>()
  for item in batch {
    item.write_head(edit chunk)
    payload = item.payload()
    if chunk.size + payload.size < chunk_size {
      chunk.extend(payload)
    } else {
      flush(socket, edit chunk)
      write(socket, payload)
    }
  }

  flush(socket, edit chunk)
}

fn flush(socket: net.ConnId, edit chunk: List<u8>) {
  write(socket, chunk)
  chunk.clear()
}

fn write(socket: net.ConnId, bytes: [u8]) {
  if bytes.is_empty() { return }
  if tasks.idle_write_timeout(write_timeout, () => Net.write(socket, bytes)) is not :sent {
    fail Broken {}
  }
}
