// Tries a topic on many filters at once. It has a bit for each filter, and each level of the topic
// clears the bits of those that it rules out. So a level takes one lookup, however many there are.
must only panic explicitly

import bitset { BitSet }
import ./topic { Filter, Topic }

// Each set holds positions in `filters`.
pub type Sieve { pub readonly filters: [Filter], rows: List<Row>, begin_with_name: BitSet }
  claim @rows.size == topic.max_levels and every at, row in @rows { row.is_for(@filters, at) }
  claim every n: Int {
    @begin_with_name.has(n) == (@filters.get(n) is some(filter) and begins_with_name(filter))
  }

// Which filters allow what at one level of a topic, and which allow that to be its last.
type Row { by_name: Map<Text, BitSet>, any_name: BitSet, may_end: BitSet }

fn Row.allowing(self, name: Str) -> read BitSet { @by_name.get(name) else @any_name }

spec fn Row.is_for(self, filters: [Filter], at: Int) -> Bool {
  (every n: Int {
    @may_end.has(n) == (filters.get(n) is some(filter) and may_end(filter, at))
  })
    and every name: Text {
      every n: Int {
        @allowing(name).has(n) == (filters.get(n) is some(filter) and allows(filter, at, name))
      }
    }
}

spec fn allows(filter: Filter, at: Int, name: Text) -> Bool {
  allows_any_name(filter, at) or (filter.levels.get(at) is some(:exact(own)) and own == name)
}

fn allows_any_name(filter: Filter, at: Int) -> Bool {
  if filter.levels.get(at) is some(level) { level is :one_level } else { filter.is_open_ended }
}

fn may_end(filter: Filter, at: Int) -> Bool { filter.levels.size - 1 <= at }

fn begins_with_name(filter: Filter) -> Bool { filter.levels.first() is some(:exact(_)) }

fn positions_where(filters: [Filter], test: fn(Filter) -> Bool) -> BitSet {
  claim every n: Int {
    result.has(n) == (filters.get(n) is some(filter) and test(filter))
  }

  var positions = BitSet()
  for next, filter in filters {
    if test(filter) { positions.add(next) }
  }

  positions
}

fn Row.new(filters: [Filter], at: Int) -> Row {
  claim result.is_for(filters, at)

  any_name = positions_where(filters, filter => allows_any_name(filter, at))
  var by_name = Map<Text, BitSet>()
  for next, filter in filters {
    invariant every name: Text {
      every n: Int {
        (by_name.get(name) else any_name).has(n)
          == (any_name.has(n) or (0 <= n < next and allows(filters[n], at, name)))
      }
    }

    if filter.levels.get(at) is some(:exact(name)) {
      by_name.get_or_insert(name, any_name).add(next)
    }
  }

  Row { by_name, any_name, may_end: positions_where(filters, filter => may_end(filter, at)) }
}

pub fn Sieve.new(filters: [Filter]) -> Sieve {
  claim result.filters == filters

  Sieve {
    filters,
    rows: List.filled_by(topic.max_levels, at => Row(filters, at)),
    begin_with_name: positions_where(filters, begins_with_name),
  }
}

// Whether nothing rules the filter out before the topic's level `size`.
spec fn gets_through(filter: Filter, subject: Topic, size: Int) -> Bool {
  filter.levels.size <= subject.levels.size
    and (begins_with_name(filter) or not subject.levels[0].starts_with("$"))
    and every at, name in subject.levels { at >= size or allows(filter, at, name) }
}

pub fn Sieve.matches(self, subject: Topic) -> Bool {
  claim result == any filter in @filters { topic.is_match(filter, subject) }

  var left = copy @rows[subject.levels.size - 1].may_end
  if subject.levels[0].starts_with("$") { left.retain_all(@begin_with_name) }
  for at, name in subject.levels {
    invariant any n: Int { left.has(n) } or at == 0
    invariant every n: Int {
      left.has(n) == (@filters.get(n) is some(filter) and gets_through(filter, subject, at))
    }

    allowed = @rows[at].allowing(name)
    if not left.has_any(allowed) { return false }
    left.retain_all(allowed)
  }

  true
}
