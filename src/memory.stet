// Keeps the broker within the process's memory limit, which may be lower than its quotas add up to.
import tasks
import server/config
import ./broker { Hub }
import ./subscriptions { ClientId }

// What a connection is expected to use. When memory is short, no client may stay further behind.
pub const per_connection = 64 << 10

const check_interval = 20ms
const time_to_catch_up = 1s
const max_wait = 5s

// Holds the client back while backlogs fill the memory, and closes the connections that don't catch
// up in that time. Returns whether there's room for more data.
pub fn make_room(client: ClientId) -> Bool {
  if config.has_memory_for_growth() { return true }
  start = Clock.monotonic()
  while not config.has_memory_for_growth() {
    waited = Clock.monotonic() - start
    laggards = Hub.clients_behind_by(per_connection)
    if laggards.is_empty() or waited > max_wait or Hub.is_closing(client) { return false }
    if waited > time_to_catch_up {
      for laggard in laggards { Hub.close(laggard, :too_far_behind) }
    }

    if tasks.sleep(check_interval) is not :woke { return false }
  }

  true
}
