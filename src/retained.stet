// The latest retained message of each topic.
must only panic explicitly

import ./message { Message }
import ./sieve { Sieve }
import ./topic { Filter, Topic }

const few_filters = 16  // Up to this many, trying each in turn is quicker than a Sieve.

pub type Retained {
  messages: Map<List<Text>, Frozen<Message>> = Map(),
  pub readonly weight: Int = 0,
  pub readonly max_weight: Size,
}
  claim every levels, kept in @messages {
    kept.topic.levels == levels and not kept.payload.is_empty()
  }
  claim @weight == @messages.values().sum(kept => kept.weight())
  claim 0 <= @weight <= @max_weight

pub fn Retained.new(max_weight: Size) -> Retained { Retained { max_weight } }

pub fn Retained.count(self) -> Size { @messages.size }

pub fn Retained.latest(self, subject: Topic) -> Frozen<Message>? { @messages.get(subject.levels) }

spec fn Retained.weight_apart_from(self, subject: Topic) -> Int {
  @messages.values().sum(kept => kept.weight()) - (@latest(subject)?.weight() else 0)
}

// The message that it would replace makes room, and one with no payload needs none.
pub fn Retained.has_room_for(self, published: Message) -> Bool {
  claim result
    == (published.payload.is_empty()
      or @weight_apart_from(published.topic) + published.weight() <= @max_weight)

  freed = @messages.get(published.topic.levels)?.weight() else 0
  published.payload.is_empty() or @weight - freed + published.weight() <= @max_weight
}

// A message with no payload just clears its topic. So does one that there's no room for, since the
// earlier one is out of date either way.
pub spec fn was_updated(before: Retained, published: Frozen<Message>, after: Retained) -> Bool {
  every subject: Topic {
    if subject.levels != published.topic.levels {
      after.latest(subject) == before.latest(subject)
    } else if not published.payload.is_empty() and before.has_room_for(published.value) {
      after.latest(subject) == published
    } else {
      after.latest(subject) is none
    }
  }
}

pub fn Retained.update(edit self, published: Frozen<Message>) {
  claim was_updated(old self, published, self)

  is_kept = not published.payload.is_empty() and @has_room_for(published.value)
  if @messages.swap_remove(published.topic.levels) is some(earlier) { @weight -= earlier.weight() }
  if is_kept {
    @messages[published.topic.levels] = published
    @weight += published.weight()
  }
}

// Whether `found` has the latest message of each topic that a filter matches, once, and no others.
pub spec fn Retained.is_replay(self, filters: [Filter], found: [Frozen<Message>]) -> Bool {
  (every kept in found {
    @latest(kept.topic) == kept and is_wanted(filters, kept.topic)
  })
    and (every _, kept in @messages {
      if is_wanted(filters, kept.topic) { found.has(kept) }
    })
    and has_distinct_topics(found)
}

spec fn has_distinct_topics(found: [Frozen<Message>]) -> Bool {
  every at in 0..found.size {
    every before in 0..at { found[before].topic.levels != found[at].topic.levels }
  }
}

spec fn is_wanted(filters: [Filter], subject: Topic) -> Bool {
  any filter in filters { topic.is_match(filter, subject) }
}

pub fn Retained.matching(self, filters: [Filter]) -> List<Frozen<Message>> {
  claim @is_replay(filters, result)

  if filters.all(filter => filter.is_exact()) { @look_up(filters) } else { @search(filters) }
}

fn Retained.look_up(self, filters: [Filter]) -> List<Frozen<Message>> {
  proved require every filter in filters { filter.is_exact() }
  claim @is_replay(filters, result)

  keys = Set.of(filters.map(filter => filter.prefix))
  var found = List<Frozen<Message>>()
  for levels in keys {
    invariant every kept in found {
      @latest(kept.topic) == kept
        and keys.has(kept.topic.levels)
        and not _rest.has(kept.topic.levels)
    }

    invariant every key, kept in @messages {
      if keys.has(key) and not _rest.has(key) { found.has(kept) }
    }

    invariant has_distinct_topics(found)

    if @messages.get(levels) is some(kept) { found.push(kept) }
  }

  found
}

fn Retained.search(self, filters: [Filter]) -> List<Frozen<Message>> {
  claim @is_replay(filters, result)

  distinct = Set.of(filters).keys()  // Only distinct ones have a quota.
  sifter = if distinct.size > few_filters { Sieve(distinct) } else { none }
  var found = List<Frozen<Message>>()
  for _, kept in @messages {
    invariant every earlier in found { not _rest.has(earlier.topic.levels) }

    // Without this, the prover's search only sometimes finds the proof.
    invariant every key, seen in @messages {
      if not _rest.has(key) and is_wanted(filters, seen.topic) { found.has(seen) }
    }

    is_match = sifter?.matches(kept.topic) else distinct.any(filter => filter.matches(kept.topic))
    if is_match { found.push(kept) }
  }

  found
}
