// Topics, the filters that clients subscribe with, and which of them match [MQTT 3.1.1, 4.7].
must only panic explicitly

pub const max_levels = 200

const level_weight = 48

// `name` is the levels as they were written, with slashes between them.
pub type Topic { pub readonly name: Text, pub readonly levels: List<Text> }
  where name.size <= 65_535 and 1 <= levels.size <= max_levels
  claim @levels == @name.parts('/')

pub type Level = exact(Text) | one_level  // `one_level` is written `+`.

// An open-ended filter has a `#` after its `levels`. `prefix` repeats the levels before the first
// wildcard, as a key to look things up by.
pub type Filter {
  pub readonly levels: List<Level>,
  pub readonly is_open_ended: Bool,
  pub readonly prefix: List<Text>,
  pub readonly weight: Size,  // roughly its bytes of memory, if `prefix` repeats every level
}
  claim @prefix.size <= @levels.size
  claim every at in 0..@prefix.size { @levels[at] is :exact(name) and name == @prefix[at] }

// Returns none unless a message may be published to `name`.
pub fn Topic.parse(name: Str) -> Topic? {
  claim (result is not none)
    == (1 <= name.size <= 65_535
      and not name.has('+')
      and not name.has('#')
      and name.parts('/').size <= max_levels)
  claim if result is some(topic) { topic.name == name }

  if name.size > 65_535 or has_wildcard(name) { return none }
  Topic { name, levels: try split_levels(name) }
}

// Roughly how many bytes of memory it takes up.
pub fn Topic.weight(self) -> Int { 2 * @name.size + level_weight * @levels.size }

// Whether each wildcard fills a whole level, and only the last level is a `#`.
spec fn are_wildcards_in_place(parts: [[u8]]) -> Bool {
  every at, part in parts {
    (not part.has('+') or part == "+")
      and (not part.has('#') or (part == "#" and at == parts.size - 1))
  }
}

// Whether the filter is the one that `text` spells.
pub spec fn Filter.is_spelled(self, text: [u8]) -> Bool {
  parts = text.parts('/')
  @is_open_ended == (parts.last() == "#")
    and parts.size == @levels.size + (if @is_open_ended { 1 } else { 0 })
    and every at, level in @levels {
      match level {
        :one_level => parts[at] == "+"
        :exact(name) => parts[at] == name and name != "+"
      }
    }
}

pub fn Filter.parse(text: Str) -> Filter? {
  spec parts = text.parts('/')
  claim (result is not none)
    == (not text.is_empty() and parts.size <= max_levels and are_wildcards_in_place(parts))
  claim if result is some(filter) { filter.is_spelled(text) }

  var names = try split_levels(text)
  is_open_ended = names.last() == "#"
  if is_open_ended { _ = names.pop() }
  if names.any(name => name != "+" and has_wildcard(name)) { return none }
  levels = names.map(name => if name == "+" { Level.one_level } else { Level.exact(name) })
  weight = 2 * (text.size + level_weight * (levels.size + 1))
  Filter { levels, is_open_ended, prefix: names[..names.find("+") else names.size], weight }
}

fn has_wildcard(text: Str) -> Bool { text.has('+') or text.has('#') }

fn split_levels(text: Str) -> List<Text>? {
  claim (result is none) == (text.is_empty() or text.parts('/').size > max_levels)
  claim if result is some(levels) { levels == text.parts('/') }

  if text.is_empty() { return none }
  var levels = List<Text>()
  for level in text.split('/') {
    if levels.size == max_levels { return none }
    levels.push(level)
  }

  levels
}

// The standard's rule. A `#` stands for any number of further levels, even none, and a filter that
// begins with a wildcard doesn't match a topic that begins with `$`.
pub spec fn is_match(filter: Filter, topic: Topic) -> Bool {
  size = filter.levels.size
  (size == topic.levels.size or (filter.is_open_ended and size < topic.levels.size))
    and every at in 0..size {
      filter.levels[at] is :one_level
        or (filter.levels[at] is :exact(name) and name == topic.levels[at])
    }
    and (not topic.levels[0].starts_with("$") or (size > 0 and filter.levels[0] is :exact(_)))
}

pub fn Filter.matches(self, topic: Topic) -> Bool {
  claim result == is_match(self, topic)

  if @levels.size > topic.levels.size { return false }
  if @levels.size < topic.levels.size and not @is_open_ended { return false }
  for at, level in @levels {
    if level is :exact(name) and name != topic.levels[at] { return false }
  }

  @levels.first() is some(:exact(_)) or not topic.levels[0].starts_with("$")
}

// Whether it has no wildcards, so that it matches only the topic whose levels are its `prefix`.
pub fn Filter.is_exact(self) -> Bool {
  claim if result {
    every topic: Topic { is_match(self, topic) == (topic.levels == @prefix) }
  }

  @prefix.size == @levels.size and not @is_open_ended
}

// The name of the topic whose levels are its `prefix`, such as `a/b` for `a/b/+/c`.
pub fn Filter.prefix_name(self) -> Text {
  claim @is_prefix_name(result)

  @prefix.join("/")
}

// Claims use this, since they can't assume that a call which builds a text returns.
pub spec fn Filter.is_prefix_name(self, name: Str) -> Bool { name == @prefix.join("/") }

// Its text before the first wildcard, if it has one.
pub fn Filter.stem(self) -> Text? {
  claim every topic: Topic {
    if is_match(self, topic) and not @is_prefix_name(topic.name) {
      result is some(stem) and topic.name.starts_with(stem)
    }
  } by {
    begins_with_its_levels(topic, @prefix)
  }

  if @is_exact() { return none }
  if @prefix.is_empty() { "" } else { @prefix_name() + "/" }
}

proof fn begins_with_its_levels(topic: Topic, first: [Text]) {
  claim if 0 < first.size < topic.levels.size and topic.levels[..first.size] == first {
    topic.name.starts_with(first.join("/") + "/")
  }

  if 0 < first.size < topic.levels.size { joins_in_two(topic.levels, first.size) }
}

proof fn joins_in_two(levels: [Text], at: Int) {
  require 0 < at < levels.size
  claim levels.join("/") == levels[..at].join("/") + "/" + levels[at..].join("/")

  if at > 1 { joins_in_two(levels[1..], at - 1) }
}
