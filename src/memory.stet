// Keeps the broker within the process's memory limit, which may be lower than its quotas add up to.
import runtime { Reservation }
import serving
import tasks
import ./broker { Hub }
import ./client_id { ClientId }
import ./stop
import ./subscriptions
import ./topic { Filter }

// What a connection is expected to use. When memory is short, no client may stay further behind.
pub const per_connection = 64 << 10

// These fit in that, so a connection may have them even when memory is short.
pub const small_will_weight = 16 << 10
pub const few_unreleased = 1_000  // QoS 2 messages under way

// Each need is met only while long-lived memory is within this share of the limit. So sessions stop
// growing first, then stop coming back, and still leave room for the other clients' messages.
pub table Need | percent: Int {
  subscription | 55
  session      | 66
  message      | 68
  retained     | 70
}

const page_size = 4096

// A filter is copied into the session and the index, and again to search the retained messages.
const filter_copies = 8
const replay_weight = 128  // what it takes to find a retained message, list it and queue it

const check_interval = 20ms
const time_to_catch_up = 1s
const max_wait = 5s

fn has_room(need: Need, bytes: Int = 0) -> Bool {
  not serving.lasts_past(need.percent, bytes.ceil_div(page_size))
}

// If memory is short, this holds the client back until each one that lags has caught up, or has
// been closed for not doing so in time. Returns whether there's room for what it needs.
pub fn make_room(client: ClientId, need: Need) -> Bool {
  claim last has_room(asked, _) returned answer and asked == need and answer == result

  is_short = not has_room(:message)
  if not is_short and has_room(need) { return true }
  start = Clock.monotonic()

  // A client that keeps reading is never closed to make room for a session.
  in_the_way =
    Hub.clients_behind_by(per_connection).filter(other => is_short or Hub.is_stuck(other))

  // The wait goes on even if some memory is freed, or the laggards' time would keep starting again.
  var laggards = Map.of(in_the_way, laggard => (laggard, Hub.times_emptied(laggard)))
  while not laggards.is_empty() and not Hub.is_closing(client) {
    stop.keep_time()
    waited = Clock.monotonic() - start
    if waited > max_wait { break }
    if waited > time_to_catch_up {
      for laggard, _ in laggards { Hub.close(laggard, :too_far_behind) }
    }

    if tasks.sleep(check_interval) is not :woke { break }

    // If other senders go on, a client can catch up and be behind again between two checks.
    behind = Set.of(Hub.clients_behind_by(per_connection))
    laggards.retain((laggard, times) => behind.has(laggard) and Hub.times_emptied(laggard) == times)
  }

  has_room(need)
}

// Subscribing is one step that can't be stopped, and can take far more memory than its packet did.
// So this sets aside the most that it could need. Keep the result until that step is over.
pub fn reserve_to_subscribe(client: ClientId, filters: [Filter]) -> Reservation? {
  claim (result is none) == (last has_room returned false or runtime.reserve returned none)

  if not make_room(client, :subscription) { return none }
  replays = if filters.all(filter => filter.is_exact()) {
    filters.size
  } else {
    Hub.retained_count()
  }

  weight = filters.sum(filter => filter_copies * filter.weight + subscriptions.entry_weight(client))
    + replay_weight * replays

  // A session mustn't grow too large to resume, even if what it frees as it leaves can't be reused.
  fits = has_room(:subscription, weight + Hub.weight_to_resume(client))
  if fits { runtime.reserve(weight) } else { none }
}

// Resuming a session is such a step too, since it puts all the filters back in the index.
pub fn reserve_to_resume(client: ClientId) -> Reservation? {
  claim (result is none) == (last has_room returned false or runtime.reserve returned none)

  weight = Hub.weight_to_resume(client)
  if has_room(:session, weight) { runtime.reserve(weight) } else { none }
}
