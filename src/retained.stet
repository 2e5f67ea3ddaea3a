// The latest retained message of each topic.
must only panic explicitly

import ./message { Message }
import ./topic { Filter, Topic }

pub type Retained {
  messages: Map<Topic, Frozen<Message>> = Map(),
  weight: Int = 0,
  max_weight: Size,
}
  claim every subject, kept in @messages { kept.topic == subject and not kept.payload.is_empty() }
  claim @weight == @messages.values().sum(kept => kept.weight())
  claim 0 <= @weight <= @max_weight

pub fn Retained.new(max_weight: Size) -> Retained { Retained { max_weight } }

pub fn Retained.latest(self, subject: Topic) -> Frozen<Message>? { @messages.get(subject) }

// The message that it would replace makes room, and one with no payload needs none.
pub fn Retained.has_room_for(self, published: Message) -> Bool {
  freed = @messages.get(published.topic)?.weight() else 0
  published.payload.is_empty() or @weight - freed + published.weight() <= @max_weight
}

// A message with no payload just clears its topic. So does one that there's no room for, since the
// earlier one is out of date either way.
pub spec fn was_updated(before: Retained, published: Frozen<Message>, after: Retained) -> Bool {
  every subject: Topic {
    if subject != published.topic {
      after.latest(subject) == before.latest(subject)
    } else if not published.payload.is_empty() and before.has_room_for(published.value) {
      after.latest(subject) == published
    } else {
      after.latest(subject) is none
    }
  }
}

pub fn Retained.update(edit self, published: Frozen<Message>) {
  claim was_updated(old self, published, self)

  is_kept = not published.payload.is_empty() and @has_room_for(published.value)
  if @messages.swap_remove(published.topic) is some(earlier) { @weight -= earlier.weight() }
  if is_kept {
    @messages[published.topic] = published
    @weight += published.weight()
  }
}

// Whether `found` has the latest message of each topic that a filter matches, once, and no others.
pub spec fn Retained.is_replay(self, filters: [Filter], found: [Frozen<Message>]) -> Bool {
  (every kept in found {
    @latest(kept.topic) == kept and is_wanted(filters, kept.topic)
  })
    and (every subject, kept in @messages {
      if is_wanted(filters, subject) { found.has(kept) }
    })
    and has_distinct_topics(found)
}

spec fn has_distinct_topics(found: [Frozen<Message>]) -> Bool {
  every at in 0..found.size {
    every before in 0..at { found[before].topic != found[at].topic }
  }
}

spec fn is_wanted(filters: [Filter], subject: Topic) -> Bool {
  any filter in filters { topic.is_match(filter, subject) }
}

pub fn Retained.matching(self, filters: [Filter]) -> List<Frozen<Message>> {
  claim @is_replay(filters, result)

  var found = List<Frozen<Message>>()
  for subject, kept in @messages {
    invariant every earlier in found { not _rest.has(earlier.topic) }
    invariant has_distinct_topics(found)

    if filters.any(filter => filter.matches(subject)) { found.push(kept) }
  }

  found
}
