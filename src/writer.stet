// Sends a client's output. This is a task of its own, so that a write that's stuck or has failed
// can't keep the connection from noticing a goodbye or a silence.
import net
import tasks
import ./broker { Hub }
import ./outgoing { Outgoing }
import ./subscriptions { ClientId }

const write_timeout = 60s  // How long a client may go without reading anything that it's sent.
const chunk_size = 64 << 10

data Broken {}

spec fn is_up_to_date() -> Bool {
  send_batch.calls.size
    == Hub.take_output.calls.count(call => call.result is some(batch) and not batch.is_empty())
}

// Runs until it's canceled. After a write fails, it discards the output.
pub fn send_output(socket: net.ConnId, client: ClientId) {
  claim never uses Net.write except [send_batch]

  // Each batch is sent once, before the next is taken, and nothing is sent after a failure.
  claim before Hub.take_output(who) { who == client and (send_batch failed _ or is_up_to_date()) }
  claim before send_batch(_, batch) {
    last Hub.take_output returned taken and identical(taken, batch) and send_batch never failed
  }

  changes = broker.changes_to(client)
  var is_broken = false
  loop {
    invariant if is_broken {
      send_batch failed _
    } else {
      send_batch never failed and is_up_to_date()
    }

    batch = Hub.take_output(client)
    if batch.is_empty() {
      if not changes.wait_until(forever, () => Hub.has_output(client)) { return }
    } else if not is_broken {
      send_batch(socket, batch) catch Broken(_) {
        is_broken = true
        Hub.close(client, :write_failed)
      }
    }
  }
}

spec fn written() -> [u8] { Net.write.calls.flat_map(call => call.args.bytes) }

fn send_batch(socket: net.ConnId, batch: [Outgoing]) {
  claim if succeeds { written() == batch.flat_map(item => item.encoding()) }
  claim if succeeds {
    every Net.write(_, _) returned outcome { outcome is :sent }
  }

  var chunk = List<u8>()
  for at, item in batch {
    invariant written() + chunk == batch[..at].flat_map(item => item.encoding())

    item.write_head(edit chunk)
    payload = item.payload()
    if chunk.size + payload.size < chunk_size {
      chunk.extend(payload)
    } else {
      flush(socket, edit chunk)
      write(socket, payload)
    }
  }

  flush(socket, edit chunk)
}

fn flush(socket: net.ConnId, edit chunk: List<u8>) {
  write(socket, chunk)
  chunk.clear()
}

fn write(socket: net.ConnId, bytes: [u8]) {
  if bytes.is_empty() { return }
  if tasks.idle_write_timeout(write_timeout, () => Net.write(socket, bytes)) is not :sent {
    fail Broken {}
  }
}
