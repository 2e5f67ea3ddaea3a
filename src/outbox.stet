// What one connection has yet to be sent. Adding to it never waits, so a slow client delays nobody.
must only panic explicitly

import tasks { Notify }
import ./outgoing { Outgoing }

// Why an outbox was closed.
pub table Ending | explanation: Literal {
  finished       | "it has nothing more to say"
  replaced       | "another connection has taken its id"
  too_far_behind | "it has fallen too far behind"
  write_failed   | "a write to it failed"
  no_room        | "there's no room for its message"
}

// Once an outbox is closed it takes nothing more, and its connection is about to end.
pub type Outbox {
  pub readonly waiting: List<Outgoing> = [],
  pub readonly ending: Ending? = none,
  pub readonly max_backlog: Size,
  waiting_weight: Size = 0,
  sending_weight: Size = 0,  // of the batch that was taken last
  spare_slots: Size = 0,     // in `waiting`
  changed: Notify,
}
  claim @waiting_weight == @waiting.sum(item => item.weight())
  claim @waiting_weight + @sending_weight <= @max_backlog
  claim every method { @max_backlog == old @max_backlog }
  claim every method {
    if old @ending is some(first) { @ending == first }
  }

pub fn Outbox.new(max_backlog: Size, changed: Notify) -> Outbox { Outbox { max_backlog, changed } }

pub fn Outbox.is_closed(self) -> Bool { @ending is not none }

// The weight of all that hasn't been sent yet.
pub fn Outbox.backlog(self) -> Int {
  claim result == @waiting.sum(item => item.weight()) + @sending_weight

  @waiting_weight + @sending_weight
}

// Claims can name this, but not `wake_all`.
fn Outbox.wake(self) { @changed.wake_all() }

// Whether `after` is `before` with one copy of `item` at its end. If there was no room, it has to
// be closed instead, so that a client never carries on past a gap.
pub spec fn was_pushed(before: Outbox, item: Outgoing, after: Outbox) -> Bool {
  if before.is_closed() or before.backlog() + item.weight() > before.max_backlog {
    after.is_closed() and after.waiting == before.waiting
  } else {
    not after.is_closed()
      and after.waiting == before.waiting + [item]
      and after.backlog() == before.backlog() + item.weight()
  }
}

pub fn Outbox.push(edit self, item: Outgoing) {
  claim was_pushed(old self, item, self)
  claim if old @waiting.is_empty() and not @waiting.is_empty() { Outbox.wake called }

  if @is_closed() { return }
  weight = item.weight()
  if @backlog() + weight > @max_backlog { return @close(:too_far_behind) }
  if @waiting.is_empty() { @wake() }
  @take_slot()
  @waiting.push(item)
  @waiting_weight += weight
}

// One message can make every outbox grow in the same step. If they all doubled, as a list does by
// itself, memory could go from having room to being over its limit.
fn Outbox.take_slot(edit self) {
  if @spare_slots == 0 {
    @spare_slots = 8 + @waiting.size / 16
    @waiting.reserve_exact(@spare_slots)
  }

  @spare_slots -= 1
}

// Whether `after` is `before` with all of `items` at its end, or is closed if they don't fit.
pub spec fn were_pushed(before: Outbox, items: [Outgoing], after: Outbox) -> Bool {
  backlog = before.backlog() + items.sum(item => item.weight())
  if before.is_closed() or backlog > before.max_backlog {
    after.is_closed()
  } else {
    not after.is_closed() and after.waiting == before.waiting + items and after.backlog() == backlog
  }
}

pub fn Outbox.push_all(edit self, items: [Outgoing]) {
  claim were_pushed(old self, items, self)

  for item in items { @push(item) }
}

// Whether `after` is `before`, but closed. Only the first reason is kept.
pub spec fn was_closed(before: Outbox, ending: Ending, after: Outbox) -> Bool {
  after.ending == (before.ending else ending) and after.waiting == before.waiting
}

pub fn Outbox.close(edit self, ending: Ending) {
  claim was_closed(old self, ending, self)
  claim if old @ending is none { Outbox.wake called }

  if @is_closed() { return }
  @ending = ending
  @wake()
}

// Whether `batch` is all that was waiting, and is now the whole backlog.
pub spec fn was_taken(before: Outbox, batch: [Outgoing], after: Outbox) -> Bool {
  batch == before.waiting
    and after.waiting.is_empty()
    and after.backlog() == batch.sum(item => item.weight())
    and after.ending == before.ending
}

// Takes all that's waiting. It stays in the backlog until the next call, which means it was sent.
pub fn Outbox.take_batch(edit self) -> List<Outgoing> {
  claim was_taken(old self, result, self)

  if @is_closed() { @wake() }  // The connection is waiting for its backlog to go.
  @sending_weight = replace(edit @waiting_weight, 0)
  @spare_slots = 0
  replace(edit @waiting, [])
}
