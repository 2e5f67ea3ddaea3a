// Keeps the broker within the process's memory limit, which may be lower than its quotas add up to.
// Every rule about what there's room for is here.
import runtime { Reservation }
import serving
import tasks
import ./broker { Hub }
import ./client_id { ClientId }
import ./message { Message }
import ./packet { Connect, Qos }
import ./stop
import ./subscriptions
import ./topic { Filter }

// ## What there's room for

// The listener has a slot for a connection in each this many bytes of half the limit, which makes
// 1,024 slots at 128M. It closes any further connection before the broker hears of it.
pub const bytes_per_slot = 64 << 10

// What a connection takes while it's busy, mostly to buffer its input. That isn't long-lived
// memory, and every connection can come to need it at the same moment.
const connection_weight = 76 << 10
const program_weight = 2 << 20  // Its code counts against the limit too.
const page_size = 4096

// Each column is a share of the limit. A need is met while long-lived memory is within `percent`,
// and would be within `percent_if_busy` with every connection busy. So sessions stop growing first,
// then stop coming back, and still leave room for the other clients' messages. At about 84 percent,
// the runtime resets busy connections.
//
// Whatever else fills memory, a need is also met while the connections alone are within
// `assured_percent`, so that a few can always get in. A retained message isn't refused in advance
// for busy connections, since a refusal closes its sender.
table Need     | percent: Int? | percent_if_busy: Int? | assured_percent: Int? {
  kept_filters | 55            | 71                    | none
  filters      | 65            | 71                    | none
  session      | 66            | 73                    | none
  connection   | none          | 75                    | 9
  message      | 68            | 77                    | none
  retained     | 70            | none                  | none
}

fn has_room(need: Need, bytes: Int = 0) -> Bool {
  busy = program_weight + connection_weight * Hub.connection_count()
  (is_within(need.percent, bytes) and is_within(need.percent_if_busy, bytes + busy))
    or (need.assured_percent is some(percent)
      and runtime.read(:memory_limit) is some(limit)
      and 100 * busy <= percent * limit)
}

fn is_within(percent: Int?, more_bytes: Int) -> Bool {
  not serving.lasts_past(percent else return true, more_bytes.ceil_div(page_size))
}

// ## What each packet needs

// These are part of any connection, so it may have them even when memory is short.
const small_will_weight = 16 << 10
const few_unreleased = 1_000  // QoS 2 messages under way

// A filter is copied into the session and the index, and again to search the retained messages.
const filter_copies = 8
const replay_weight = 128  // what it takes to find a retained message, list it and queue it

// For work that's never refused. It goes ahead once the clients that lag have been dealt with.
pub fn wait_if_short(client: ClientId) { _ = make_room(client, :message) }

pub fn make_room_to_connect(client: ClientId, connect: Connect) -> Bool {
  if needs_session_room(connect) { return make_room(client, :session) }
  wait_if_short(client)

  // A takeover adds no connection. Any other has to fit beside the sessions, but queued and
  // retained messages keep nobody out. Adding those up is slow, so that's tried last.
  Hub.is_connected(client) or has_room(:connection) or has_room(:connection, -Hub.message_weight())
}

// Whether it may leave data behind, or hold more than a connection is expected to.
fn needs_session_room(connect: Connect) -> Bool {
  not connect.is_clean_session
    or (connect.will is some(will) and (will.should_retain or will.weight() > small_will_weight))
}

// Even with no room to spare, messages pass through and retained ones can be cleared.
pub fn make_room_to_publish(client: ClientId, published: Message, qos: Qos) -> Bool {
  if qos is :exactly_once(_) and has_many_unreleased(client) { return make_room(client, :session) }
  if published.should_retain and not published.payload.is_empty() {
    return make_room(client, :retained)
  }

  wait_if_short(client)
  true
}

fn has_many_unreleased(client: ClientId) -> Bool { Hub.unreleased_count(client) >= few_unreleased }

// Subscribing is one step that can't be stopped, and can take far more memory than its packet did.
// So this sets aside the most that it could need. Keep the result until that step is over.
pub fn reserve_to_subscribe(client: ClientId, filters: [Filter]) -> Reservation? {
  claim (result is none) == (last has_room returned false or runtime.reserve returned none)

  need: Need = if Hub.has_kept_session(client) { :kept_filters } else { :filters }
  if not make_room(client, need) { return none }
  replays = if filters.all(filter => filter.is_exact()) {
    filters.size
  } else {
    Hub.retained_count()
  }

  weight = filters.sum(filter => filter_copies * filter.weight + subscriptions.entry_weight(client))
    + replay_weight * replays

  // A session mustn't grow too large to resume, even if what it frees as it leaves can't be reused.
  fits = has_room(need, weight + Hub.weight_to_resume(client))
  if fits { runtime.reserve(weight) } else { none }
}

// Resuming a session is such a step too, since it puts all the filters back in the index.
pub fn reserve_to_resume(client: ClientId) -> Reservation? {
  claim (result is none) == (last has_room returned false or runtime.reserve returned none)

  weight = Hub.weight_to_resume(client)
  if has_room(:session, weight) { runtime.reserve(weight) } else { none }
}

// ## Making room

const max_lag = 64 << 10  // When memory is short, no client may stay further behind than this.
const check_interval = 20ms
const time_to_catch_up = 1s
const max_wait = 5s

// If memory is short, this holds the client back until those that lag have caught up, or have been
// closed for not doing so in time. Returns whether there's room for what it needs.
fn make_room(client: ClientId, need: Need) -> Bool {
  claim last has_room(asked, _) returned answer and asked == need and answer == result

  is_short = not has_room(:message)
  if not is_short and (need is :message or has_room(need)) { return true }

  // A client that keeps reading is never closed to make room for a session.
  behind = Hub.clients_behind_by(max_lag).filter(other => is_short or Hub.is_stuck(other))
  wait_for_laggards(client, behind.map(other => Laggard(other)))
  has_room(need)
}

// A client that's in the way. Only the worst are waited for, and closed if they don't catch up.
type Laggard { client: ClientId, times_emptied: Int?, is_worst: Bool = false }

fn Laggard.new(client: ClientId) -> Laggard {
  Laggard { client, times_emptied: Hub.times_emptied(client) }
}

// If other senders go on, a client can catch up and be behind again between two checks.
fn Laggard.is_still_behind(self) -> Bool {
  Hub.backlog(@client) > max_lag and Hub.times_emptied(@client) == @times_emptied
}

// It deals with the worst of them first, and spares the rest if that leaves room to go on with.
fn wait_for_laggards(client: ClientId, take laggards: List<Laggard>) {
  start = Clock.monotonic()
  mark_worst(edit laggards)

  // The wait goes on even if some memory is freed, or the laggards' time would keep starting again.
  while has_worst(laggards) and not Hub.is_closing(client) {
    stop.hurry_or_exit_if_late()
    waited = Clock.monotonic() - start
    if waited > max_wait { break }
    if waited > time_to_catch_up { close_worst(edit laggards) }
    if tasks.sleep(check_interval) is not :woke { break }
    laggards.retain(laggard => laggard.is_still_behind())
    if not has_worst(laggards) and not has_room(:session) { mark_worst(edit laggards) }
  }
}

fn has_worst(laggards: [Laggard]) -> Bool { laggards.any(laggard => laggard.is_worst) }

// Those that have stopped reading, or else those that are at least half as far behind as any.
fn mark_worst(edit laggards: [Laggard]) {
  is_any_stuck = laggards.any(laggard => Hub.is_stuck(laggard.client))
  furthest = laggards.map(laggard => Hub.backlog(laggard.client)).max() else return
  for edit laggard in laggards {
    laggard.is_worst = if is_any_stuck {
      Hub.is_stuck(laggard.client)
    } else {
      2 * Hub.backlog(laggard.client) >= furthest
    }
  }
}

// Closes whichever are worst by now, unless it's only waiting for closed ones to leave.
fn close_worst(edit laggards: [Laggard]) {
  if laggards.all(laggard => not laggard.is_worst or Hub.is_closing(laggard.client)) { return }
  mark_worst(edit laggards)
  for laggard in laggards {
    if laggard.is_worst { Hub.close(laggard.client, :too_far_behind) }
  }
}
