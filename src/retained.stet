// The latest retained message of each topic.
must only panic explicitly

import sorted { Entry, SortedMap }
import ./message { Message }
import ./sieve { Sieve }
import ./topic { Filter, Topic }

const few_filters = 16  // Up to this many, trying each in turn is quicker than a Sieve.

// They're in order of their topics' names, so those below any level are side by side.
pub type Retained {
  messages: SortedMap<Text, Frozen<Message>> = SortedMap(),
  pub readonly weight: Int = 0,
  pub readonly max_weight: Size,
}
  claim @messages.is_valid()
  claim every entry in @messages.entries() {
    entry.value.topic.name == entry.key and not entry.value.payload.is_empty()
  }

  claim @weight == @messages.entries().sum(entry => entry.value.weight())
  claim 0 <= @weight <= @max_weight

pub fn Retained.new(max_weight: Size) -> Retained { Retained { max_weight } }

pub fn Retained.count(self) -> Size { @messages.size }

pub fn Retained.latest(self, subject: Topic) -> Frozen<Message>? { @messages.get(subject.name) }

spec fn Retained.weight_apart_from(self, subject: Topic) -> Int {
  @messages.entries().sum(entry => entry.value.weight()) - (@latest(subject)?.weight() else 0)
}

// The message that it would replace makes room, and one with no payload needs none.
pub fn Retained.has_room_for(self, published: Message) -> Bool {
  claim result
    == (published.payload.is_empty()
      or @weight_apart_from(published.topic) + published.weight() <= @max_weight)

  if published.payload.is_empty() { return true }
  free = @max_weight - @weight
  if published.weight() <= free { return true }  // That's the usual case, and it needs no lookup.
  replaced = @messages.get(published.topic.name)?.weight() else 0
  published.weight() <= free + replaced
}

// A message with no payload just clears its topic. So does one that there's no room for, since the
// earlier one is out of date either way.
pub spec fn was_updated(before: Retained, published: Frozen<Message>, after: Retained) -> Bool {
  every subject: Topic {
    if subject.name != published.topic.name {
      after.latest(subject) == before.latest(subject)
    } else if not published.payload.is_empty() and before.has_room_for(published.value) {
      after.latest(subject) == published
    } else {
      after.latest(subject) is none
    }
  }
}

pub fn Retained.update(edit self, published: Frozen<Message>) {
  claim was_updated(old self, published, self)

  is_kept = not published.payload.is_empty() and @has_room_for(published.value)
  name = published.topic.name
  earlier = if is_kept { @messages.put(name, published) } else { @messages.remove(name) }
  @weight -= earlier?.weight() else 0
  if is_kept { @weight += published.weight() }
}

// Whether `found` has the latest message of each topic that a filter matches, once, and no others.
pub spec fn Retained.is_replay(self, filters: [Filter], found: [Frozen<Message>]) -> Bool {
  (every kept in found {
    @latest(kept.topic) == kept and is_wanted(filters, kept.topic)
  })
    and (every subject: Topic {
      if @latest(subject) is some(kept) and is_wanted(filters, subject) { found.has(kept) }
    })
    and has_distinct_topics(found)
}

spec fn has_distinct_topics(found: [Frozen<Message>]) -> Bool {
  every at in 0..found.size {
    every before in 0..at { found[before].topic.name != found[at].topic.name }
  }
}

spec fn is_wanted(filters: [Filter], subject: Topic) -> Bool {
  any filter in filters { topic.is_match(filter, subject) }
}

// A filter can match only the topic that its prefix names, and those below that. For `a/b/#`, those
// are `a/b`, and the topics that begin with the stem `a/b/`.
pub fn Retained.matching(self, filters: [Filter]) -> List<Frozen<Message>> {
  claim @is_replay(filters, result)

  // A client's limit on filters doesn't count repeats, so a SUBSCRIBE could have thousands more.
  distinct = Set.of(filters).keys()
  at_prefixes = @matching_at_prefixes(distinct)
  below_prefixes = @matching_below_prefixes(distinct)
  prove every subject: Topic {
    if @latest(subject) is some(kept) and is_wanted(filters, subject) {
      kept.topic.levels == subject.levels and (at_prefixes.has(kept) or below_prefixes.has(kept))
    }
  }

  one_for_each_topic(at_prefixes + below_prefixes)
}

spec fn Retained.are_wanted(self, filters: [Filter], found: [Frozen<Message>]) -> Bool {
  every kept in found {
    @latest(kept.topic) == kept and is_wanted(filters, kept.topic)
  }
}

fn Retained.matching_at_prefixes(self, filters: [Filter]) -> List<Frozen<Message>> {
  claim @are_wanted(filters, result)
  claim every entry in @messages.entries() {
    every filter in filters {
      if topic.is_match(filter, entry.value.topic) and filter.is_prefix_name(entry.key) {
        result.has(entry.value)
      }
    }
  }

  var found = List<Frozen<Message>>()
  for filter in filters {
    kept = @messages.get(filter.prefix_name()) else continue
    if filter.matches(kept.topic) { found.push(kept) }
  }

  found
}

fn Retained.matching_below_prefixes(self, filters: [Filter]) -> List<Frozen<Message>> {
  claim @are_wanted(filters, result)
  claim every entry in @messages.entries() {
    every filter in filters {
      if topic.is_match(filter, entry.value.topic) and not filter.is_prefix_name(entry.key) {
        result.has(entry.value)
      }
    }
  }

  stems = outermost_stems(filters)
  sifter = if filters.size > few_filters and not stems.is_empty() { Sieve(filters) } else { none }
  var found = List<Frozen<Message>>()
  for at, stem in stems {
    invariant every entry in @messages.entries() {
      every earlier in stems[..at] {
        if entry.key.starts_with(earlier) and is_wanted(filters, entry.value.topic) {
          found.has(entry.value)
        }
      }
    }

    found.append(@beginning_with(stem, subject => {
      sifter?.matches(subject) else filters.any(filter => filter.matches(subject))
    }))
  }

  found
}

// The messages whose topics begin with the stem, and pass the test.
fn Retained.beginning_with(self, stem: Str, test: fn(Topic) -> Bool) -> List<Frozen<Message>> {
  claim every kept in result { @latest(kept.topic) == kept and test(kept.topic) }
  claim every entry in @messages.entries() {
    if entry.key.starts_with(stem) and test(entry.value.topic) { result.has(entry.value) }
  }

  proof keeps_just_the_prefixed(@messages.entries(), stem)
  spec all = sorted.entries_with_prefix(@messages.entries(), stem)
  spec var done = 0
  var found = List<Frozen<Message>>()
  for entry in sorted.with_prefix(@messages.iter(), stem) {
    invariant 0 <= done <= all.size and identical(_rest.entries(), all[done..])
    invariant every kept in found { @latest(kept.topic) == kept and test(kept.topic) }
    invariant every at in 0..done {
      if test(all[at].value.topic) { found.has(all[at].value) }
    }

    if test(entry.value.topic) { found.push(entry.value) }
    spec done += 1
  }

  found
}

proof fn keeps_just_the_prefixed(all: [Entry<Text, Frozen<Message>>], stem: Str) {
  claim sorted.entries_with_prefix(all, stem) == all.filter(entry => entry.key.starts_with(stem))

  if not all.is_empty() { keeps_just_the_prefixed(all[1..], stem) }
}

// Leaves out each stem that begins with another, so that no topic is gone through twice.
fn outermost_stems(filters: [Filter]) -> List<Text> {
  claim every filter in filters {
    if filter.stem() is some(stem) {
      any outer in result { stem.starts_with(outer) }
    }
  }

  var outermost = List<Text>()
  for stem in filters.filter_map(filter => filter.stem()).sorted() {
    if not (outermost.last() is some(last) and stem.starts_with(last)) { outermost.push(stem) }
  }

  outermost
}

fn one_for_each_topic(messages: [Frozen<Message>]) -> List<Frozen<Message>> {
  claim has_distinct_topics(result) and every kept in result { messages.has(kept) }
  claim every given in messages {
    any kept in result { kept.topic.name == given.topic.name }
  }

  Map.of(messages, kept => (kept.topic.name[..], kept)).values()
}
