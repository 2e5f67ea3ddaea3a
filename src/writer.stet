// Sends a client's output. This is a task of its own, so that a write that's stuck or has failed
// can't keep the connection from noticing a goodbye or a silence.
import net
import tasks
import ./broker { Hub }
import ./client_id { ClientId }
import ./outgoing { Outgoing }
import ./stop

const write_timeout = 60s  // How long a client may go without reading anything that it's sent.
const retry_interval = 1s  // A socket can have a little room, and not say so.
const chunk_size = 64 << 10

// A client is too slow while a write to it, of a chunk or a batch at most, takes longer than this.
const max_write_time = 5ms
const stuck_time = 2s  // After this long, it's stuck too.

data Broken {}

// `written` is all that the socket has accepted. Only `try_write` adds to it.
type Writer { socket: net.ConnId, client: ClientId, written: ProofOnly<List<u8>> = proof_only([]) }

spec fn is_up_to_date() -> Bool {
  Writer.send_batch.calls.size
    == Hub.take_output.calls.count(call => call.result is some(batch) and not batch.is_empty())
}

// Runs until it's canceled. After a write fails, it discards the output.
pub fn send_output(socket: net.ConnId, client: ClientId) {
  claim never uses Net.write except [Writer.send_batch]

  // Each batch is sent once, before the next is taken, and nothing is sent after a failure.
  claim before Hub.take_output(who) {
    who == client and (Writer.send_batch failed _ or is_up_to_date())
  }

  claim before Writer.send_batch(_, batch) {
    last Hub.take_output returned taken
      and identical(taken, batch)
      and Writer.send_batch never failed
  }

  changes = broker.changes_to(client)
  var writer = Writer { socket, client }, is_broken = false
  loop {
    invariant if is_broken {
      Writer.send_batch failed _
    } else {
      Writer.send_batch never failed and is_up_to_date()
    }

    stop.hurry_or_exit_if_late()
    batch = Hub.take_output(client)
    if batch.is_empty() {
      if not changes.wait_until(forever, () => Hub.has_output(client)) { return }
    } else if not is_broken {
      writer.send_batch(batch) catch Broken(_) {
        is_broken = true
        Hub.close(client, :write_failed)
      }
    }
  }
}

fn Writer.send_batch(edit self, batch: [Outgoing]) {
  claim never uses Net.write except [Writer.try_write]
  claim if succeeds { Writer.try_write never failed }
  claim if succeeds {
    @written == old @written + batch.flat_map(item => item.encoding())
  }

  var chunk = List<u8>()
  for at, item in batch {
    invariant @written + chunk == old @written + batch[..at].flat_map(item => item.encoding())

    item.write_head(edit chunk)
    payload = item.payload()
    if chunk.size + payload.size < chunk_size {
      chunk.extend(payload)
    } else {
      @write(chunk)
      chunk.clear()
      @write(payload)
    }
  }

  @write(chunk)
}

fn Writer.write(edit self, bytes: [u8]) {
  claim if succeeds { @written == old @written + bytes }

  var sent = 0
  while sent < bytes.size {
    invariant 0 <= sent <= bytes.size and @written == old @written + bytes[..sent]

    sent += @try_write(bytes[sent..], 0s)
    piece = bytes[sent..].first_items(chunk_size)
    if not piece.is_empty() { @write_slowly(piece) }
    sent += piece.size
    if not tasks.yield_now() { fail Broken {} }
  }
}

// Writes a piece that the socket had no room for, and tells the hub while that takes too long.
fn Writer.write_slowly(edit self, bytes: [u8]) {
  claim if succeeds { @written == old @written + bytes }

  start = Clock.monotonic()
  var sent = 0, last_progress = start
  loop {
    invariant 0 <= sent <= bytes.size and @written == old @written + bytes[..sent]

    (sent_before, wait_start, was_in_burst) = (sent, Clock.monotonic(), Hub.is_in_burst(@client))
    sent += @try_write(bytes[sent..], if was_in_burst { max_write_time } else { retry_interval })

    // On a busy broker, this task's turn can come late. So the client is only blamed if there's
    // still no room now.
    if sent < bytes.size { sent += @try_write(bytes[sent..], 0s) }
    if sent == bytes.size { return }

    now = Clock.monotonic()
    if sent > sent_before { last_progress = now }
    if now - last_progress >= write_timeout or tasks.is_canceled() { fail Broken {} }
    if now - start >= stuck_time { Hub.report_stuck(@client) }
    if now - start >= max_write_time {
      Hub.report_slow_write(@client, if was_in_burst { wait_start } else { now }, now)
    }
  }
}

// Returns how many of the bytes were sent. With a timeout of 0s, no other task runs meanwhile. Any
// other wait ends early if the client's outbox changes, as when a burst begins.
fn Writer.try_write(edit self, bytes: [u8], timeout: Duration) -> Size {
  claim if succeeds {
    result <= bytes.size and @written == old @written + bytes[..result]
  }

  claim before Net.write_some(_, offered) { offered == bytes }
  claim before net.write_counted(_, offered, _) { offered == bytes }
  claim Net.write_some.calls.size + net.write_counted.calls.size == 1
  claim if succeeds {
    (last Net.write_some returned reply and reply == :sent(result))
      or (last net.write_counted returned outcome and outcome.1 == result)
  }

  count = if timeout == 0s {
    :sent(accepted) = Net.write_some(@socket, bytes) else fail Broken {}
    accepted
  } else {
    (ending, accepted) = tasks.cancel_on_wake(broker.changes_to(@client), () => {
      tasks.limit_waits(timeout, () => net.write_counted(@socket, bytes, forever))
    })

    if ending is :closed | :malformed { fail Broken {} }
    accepted
  }

  @written = proof_only(@written + bytes[..count])
  count
}
