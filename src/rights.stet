// The topics that a user may read, or those that it may write.
must only panic explicitly

import ./topic { Filter, Topic }

const few_filters = 8  // Up to this many, trying each in turn is quicker than looking them up.

// Every message is tried on these, and a user may have a filter for each device of a fleet. So all
// but the first few are filed by their prefixes.
pub type Rights { first_few: List<Filter> = [], by_prefix: Map<List<Text>, List<Filter>> = Map() }
  claim every prefix, filters in @by_prefix {
    every filter in filters { filter.prefix == prefix }
  }

pub fn Rights.new() -> Rights {
  claim every filter: Filter { not result.has(filter) }

  Rights {}
}

pub spec fn Rights.has(self, filter: Filter) -> Bool {
  @first_few.has(filter) or (@by_prefix.get(filter.prefix) is some(filters) and filters.has(filter))
}

pub fn Rights.add(edit self, filter: Filter) {
  claim every what: Filter { @has(what) == ((old self).has(what) or what == filter) }

  if @first_few.size < few_filters {
    @first_few.push(filter)
  } else {
    @by_prefix.get_or_insert(filter.prefix, []).push(filter)
  }
}

pub spec fn Rights.cover(self, subject: Topic) -> Bool {
  any filter: Filter { @has(filter) and topic.is_match(filter, subject) }
}

pub fn Rights.allow(self, subject: Topic) -> Bool {
  claim result == @cover(subject)

  if any_matches(@first_few, subject) { return true }
  if @by_prefix.is_empty() { return false }
  for size in 0..subject.levels.size + 1 {
    invariant every filter: Filter {
      if @has(filter) and topic.is_match(filter, subject) { filter.prefix.size >= size }
    }

    filters = @by_prefix.get(subject.levels[..size]) else continue
    if any_matches(filters, subject) { return true }
  }

  false
}

fn any_matches(filters: [Filter], subject: Topic) -> Bool {
  claim result == any filter in filters { topic.is_match(filter, subject) }

  filters.any(filter => filter.matches(subject))
}
