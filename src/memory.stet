// Keeps the broker within the process's memory limit, which may be lower than its quotas add up to.
import runtime { Reservation }
import tasks
import server/config
import ./broker { Hub }
import ./client_id { ClientId }
import ./stop
import ./topic { Filter }

// What a connection is expected to use. When memory is short, no client may stay further behind.
pub const per_connection = 64 << 10

// These fit in that, so a connection may have them even when memory is short.
pub const small_will_weight = 16 << 10
pub const few_unreleased = 1_000  // QoS 2 messages under way

// A filter is copied into the session and the index, and again to search the retained messages.
const filter_copies = 8
const level_weight = 48
const replay_weight = 128  // what it takes to find a retained message, list it and queue it

const check_interval = 20ms
const time_to_catch_up = 1s
const max_wait = 5s

// If memory is short, this holds the client back until each one that lags has caught up, or has
// been closed for not doing so in time. Returns whether there's room for more data.
pub fn make_room(client: ClientId) -> Bool {
  claim result == (last config.has_memory_for_growth returned true)

  if config.has_memory_for_growth() { return true }
  start = Clock.monotonic()

  // The wait goes on even if some memory is freed, or the laggards' time would keep starting again.
  var laggards =
    Map.of(Hub.clients_behind_by(per_connection), laggard => (laggard, Hub.times_emptied(laggard)))
  while not laggards.is_empty() and not Hub.is_closing(client) {
    stop.keep_time()
    waited = Clock.monotonic() - start
    if waited > max_wait { break }
    if waited > time_to_catch_up {
      for laggard, _ in laggards { Hub.close(laggard, :too_far_behind) }
    }

    if tasks.sleep(check_interval) is not :woke { break }

    // If other senders go on, a client can catch up and be behind again between two checks.
    behind = Set.of(Hub.clients_behind_by(per_connection))
    laggards.retain((laggard, times) => behind.has(laggard) and Hub.times_emptied(laggard) == times)
  }

  config.has_memory_for_growth()
}

// Subscribing is one step that can't be stopped, and can take far more memory than its packet did.
// So this sets aside the most that it could need. Keep the result until that step is over.
pub fn reserve_to_subscribe(client: ClientId, filters: [Filter]) -> Reservation? {
  claim (result is none)
    == (last config.has_memory_for_growth returned false or runtime.reserve returned none)

  if not make_room(client) { return none }
  replays = if filters.all(filter => filter.is_exact()) {
    filters.size
  } else {
    Hub.retained_count()
  }

  weight = filter_copies * filters.sum(filter_weight) + replay_weight * replays
  if config.has_memory_for_growth(weight) { runtime.reserve(weight) } else { none }
}

// Roughly how many bytes of memory it takes up, if its `prefix` repeats every level.
fn filter_weight(filter: Filter) -> Int {
  names = filter.levels.sum(level => if level is :exact(name) { name.size } else { 0 })
  2 * (names + level_weight * (filter.levels.size + 1))
}
