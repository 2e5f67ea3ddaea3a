// What one connection has yet to be sent. Adding to it never waits. Senders wait beforehand, while
// it holds them back (pace.stet).
must only panic explicitly

import tasks { Notify }
import ./message { Message }
import ./outgoing { Outgoing }

// Why an outbox was closed.
pub table Ending | explanation: Literal {
  finished       | "it has nothing more to say"
  replaced       | "another connection has taken its id"
  too_far_behind | "it has fallen too far behind"
  write_failed   | "a write to it failed"
  no_room        | "there's no room for its message"
  revoked        | "its user was removed, or has a new password"
  stopped        | "the broker is stopping"
}

// A backlog is kept in small batches. As one list, it would need as much memory again each time
// that it grew or was handed to the writer, and one message can make every outbox grow in the same
// step.
const max_batch_size = 512

// Pacing begins far below an outbox's limit. Each threshold is one in this many parts of it.
table Threshold | parts: Int {
  burst         | 32  // Half of the next, so a slow client can be excused before anyone waits.
  senders       | 16  // That leaves most of the limit for when they've stopped waiting.
  subscribe     | 8   // That leaves room for all the retained messages, and what senders can add.
}

// Once an outbox is closed it takes nothing more, and its connection is about to end.
pub type Outbox {
  full_batches: List<List<Outgoing>> = [],
  last_batch: List<Outgoing> = [],
  pub readonly ending: Ending? = none,
  pub readonly max_backlog: Size,
  paced_backlog: Size,  // what pacing measures against, which only a stop makes any different
  waiting_weight: Size = 0,
  sending_weight: Size = 0,  // of the batch that was taken last
  changed: Notify,
  waiting_messages: Size = 0,  // how many of the items that wait came from senders

  // The weight of the messages that were forwarded since it last held none or was excused, until
  // it holds senders back. The client's own replies and retained messages don't count, so nobody
  // waits for those.
  pub readonly inflow: Size = 0,
  pub readonly is_stuck: Bool = false,  // whether the client has stopped reading its latest batch
  pub readonly times_emptied: Int = 0,  // how often its writer has found all of it sent
}
  claim every batch in @full_batches { batch.size == max_batch_size }
  claim @last_batch.size < max_batch_size
  claim @waiting_weight == joined(@full_batches, @last_batch).sum(item => item.weight())
  claim @waiting_weight + @sending_weight <= @max_backlog
  claim @waiting_messages == joined(@full_batches, @last_batch).count(item => item is :publish(_))
  claim every method except [lift_limit] { @max_backlog == old @max_backlog }
  claim every method {
    if old @ending is some(first) { @ending == first }
  }

pub fn Outbox.new(max_backlog: Size, changed: Notify) -> Outbox {
  Outbox { max_backlog, paced_backlog: max_backlog, changed }
}

// What the writer hasn't taken yet, in order.
pub spec fn Outbox.waiting(self) -> [Outgoing] { joined(@full_batches, @last_batch) }

spec fn joined(batches: [List<Outgoing>], last: [Outgoing]) -> [Outgoing] {
  batches.flat_map(batch => batch) + last
}

proof fn first_comes_first(batches: [List<Outgoing>], last: [Outgoing]) {
  claim batches.is_empty() or joined(batches, last) == batches[0] + joined(batches[1..], last)
}

pub fn Outbox.is_empty(self) -> Bool {
  claim result == @waiting().is_empty()

  @full_batches.is_empty() and @last_batch.is_empty()
}

pub fn Outbox.is_closed(self) -> Bool { @ending is not none }

// The weight of all that hasn't been sent yet, which is how far its client is behind.
pub fn Outbox.backlog(self) -> Int {
  claim result == @waiting().sum(item => item.weight()) + @sending_weight

  @waiting_weight + @sending_weight
}

fn Outbox.is_past(self, threshold: Threshold, weight: Int) -> Bool {
  not @is_closed() and weight > @paced_backlog / threshold.parts
}

// Whether so much has flowed in that its writes are timed, to find out if its client is too slow.
pub fn Outbox.is_in_burst(self) -> Bool { @is_past(:burst, @inflow) }

// Whether a message for it has to wait until those before have been written.
pub fn Outbox.holds_back_senders(self) -> Bool { @is_past(:senders, @inflow) }

// Whether the client's own next SUBSCRIBE has to wait. A client that's stuck isn't waited for.
pub fn Outbox.holds_back_subscribe(self) -> Bool {
  not @is_stuck and @is_past(:subscribe, @backlog())
}

pub fn Outbox.mark_stuck(edit self) {
  claim identical(self, Outbox { ..old self, is_stuck: true })
  claim if (old self).holds_back_subscribe() { Outbox.wake called }

  if @holds_back_subscribe() { @wake() }
  @is_stuck = true
}

// Lets senders go on, as if it was empty.
pub fn Outbox.excuse(edit self) {
  claim identical(self, Outbox { ..old self, inflow: 0 })
  claim if (old self).holds_back_senders() { Outbox.wake called }

  if @holds_back_senders() { @wake() }
  @inflow = 0
}

// From now on it has room for anything, though senders still wait for it.
pub fn Outbox.lift_limit(edit self) {
  claim identical(self, Outbox { ..old self, max_backlog: Size.largest() })

  @max_backlog = Size.largest()
}

// From now on nobody waits for it.
pub fn Outbox.end_pacing(edit self) {
  claim identical(self, Outbox { ..old self, paced_backlog: Size.largest() })
  claim Outbox.wake called

  @paced_backlog = Size.largest()
  @wake()
}

// Claims can name this, but not `wake_all`.
fn Outbox.wake(self) { @changed.wake_all() }

// Whether `after` is `before` with one copy of `item` at its end. If there was no room, it has to
// be closed instead, so that a client never carries on past a gap.
pub spec fn was_pushed(before: Outbox, item: Outgoing, after: Outbox) -> Bool {
  if before.is_closed() or before.backlog() + item.weight() > before.max_backlog {
    after.is_closed() and after.waiting() == before.waiting()
  } else {
    not after.is_closed()
      and after.waiting() == before.waiting() + [item]
      and after.backlog() == before.backlog() + item.weight()
  }
}

pub fn Outbox.push(edit self, item: Outgoing) {
  claim was_pushed(old self, item, self) and @inflow == old @inflow
  claim if (old self).waiting().is_empty() and not @waiting().is_empty() { Outbox.wake called }

  if @is_closed() { return }
  weight = item.weight()
  if @backlog() + weight > @max_backlog { return @close(:too_far_behind) }
  if @is_empty() { @wake() }
  @last_batch.push(item)
  if @last_batch.size == max_batch_size { @full_batches.push(replace(edit @last_batch, [])) }
  @waiting_weight += weight
  if item is :publish(_) { @waiting_messages += 1 }
}

// Pushes a message from a sender.
pub fn Outbox.forward(edit self, published: Frozen<Message>) {
  claim was_pushed(old self, :publish(published), self)
  claim @is_closed()
    or @holds_back_senders()
    or @inflow == old @inflow + Outgoing.publish(published).weight()
  claim if @is_in_burst() and not (old self).is_in_burst() { Outbox.wake called }

  item = Outgoing.publish(published)
  @push(item)
  if @is_closed() or @holds_back_senders() { return }
  was_in_burst = @is_in_burst()
  @inflow += item.weight()
  if @is_in_burst() and not was_in_burst { @wake() }
}

// Whether `after` is `before` with all of `items` at its end, or is closed if they don't fit.
pub spec fn were_pushed(before: Outbox, items: [Outgoing], after: Outbox) -> Bool {
  backlog = before.backlog() + items.sum(item => item.weight())
  if before.is_closed() or backlog > before.max_backlog {
    after.is_closed()
  } else {
    not after.is_closed()
      and after.waiting() == before.waiting() + items
      and after.backlog() == backlog
  }
}

pub fn Outbox.push_all(edit self, items: [Outgoing]) {
  claim were_pushed(old self, items, self) and @inflow == old @inflow

  for item in items { @push(item) }
}

// Whether `after` is `before`, but closed. Only the first reason is kept.
pub spec fn was_closed(before: Outbox, ending: Ending, after: Outbox) -> Bool {
  after.ending == (before.ending else ending) and after.waiting() == before.waiting()
}

pub fn Outbox.close(edit self, ending: Ending) {
  claim was_closed(old self, ending, self)
  claim if old @ending is none { Outbox.wake called }

  if @is_closed() { return }
  @ending = ending
  @wake()
}

// Whether `batch` is the first of what was waiting, and the batch before it has left the backlog.
pub spec fn was_taken(before: Outbox, batch: [Outgoing], after: Outbox) -> Bool {
  batch + after.waiting() == before.waiting()
    and batch.size == min(before.waiting().size, max_batch_size)
    and after.backlog() == before.waiting().sum(item => item.weight())
    and after.ending == before.ending
}

// The batch stays in the backlog until the next call, which means it was sent.
pub fn Outbox.take_batch(edit self) -> List<Outgoing> {
  claim was_taken(old self, result, self)

  // Senders go on once their messages have been sent, whatever the client has asked for since.
  claim @inflow
    == if (old self).waiting().any(item => item is :publish(_)) { old @inflow } else { 0 }
  claim if (old self).holds_back_senders() and not @holds_back_senders() { Outbox.wake called }
  claim if (old self).holds_back_subscribe() and not @holds_back_subscribe() { Outbox.wake called }
  claim not @is_stuck and (@times_emptied != old @times_emptied) == result.is_empty()

  was_holding_back = @holds_back_subscribe()
  @is_stuck = false
  if @is_empty() { @times_emptied += 1 }
  if @waiting_messages == 0 { @excuse() }
  if @is_closed() { @wake() }  // The connection is waiting for its backlog to go.
  spec before = @waiting()
  proof first_comes_first(@full_batches, @last_batch)
  batch = if @full_batches.is_empty() {
    replace(edit @last_batch, [])
  } else {
    @full_batches.remove(0)
  }

  prove before == batch + joined(@full_batches, @last_batch)
  prove 0 <= batch.sum(item => item.weight()) <= @waiting_weight
  @sending_weight = batch.sum(item => item.weight())
  @waiting_weight -= @sending_weight
  @waiting_messages -= batch.count(item => item is :publish(_))
  if was_holding_back and not @holds_back_subscribe() { @wake() }
  batch
}
