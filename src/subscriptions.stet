// The filters that each client has subscribed with.
must only panic explicitly

import ./client_id { ClientId }
import ./topic { Filter, Topic }

// `by_prefix` lets a message skip the filters for other parts of the topic tree, and try each of
// the rest once, however many clients have it. It lists only the clients that are present.
pub type Subscriptions {
  filters: Map<ClientId, Set<Filter>> = Map(),
  pub readonly present: Set<ClientId> = Set(),
  by_prefix: Index = Map(),
}
  claim every client: ClientId {
    every filter: Filter {
      is_listed(@by_prefix, filter, client)
        == (@present.has(client) and @filters.get(client) is some(own) and own.has(filter))
    }
  }

  claim every method except [arrive, depart] { identical(@present, old @present) }
  claim every method except [add, remove, remove_client] { identical(@filters, old @filters) }
  claim is_filed_by_prefix(@by_prefix)

type Index = Map<List<Text>, Map<Filter, Set<ClientId>>>

// The most memory that listing one of the client's filters takes, apart from copies of the filter.
pub fn entry_weight(client: ClientId) -> Int {
  512 + 2 * (client.id.size + (client.user?.size else 0))
}

spec fn is_filed_by_prefix(index: Index) -> Bool {
  every prefix, listed in index {
    every filter, _ in listed { filter.prefix == prefix }
  }
}

spec fn is_listed(index: Index, filter: Filter, client: ClientId) -> Bool {
  index.get(filter.prefix) is some(listed)
    and listed.get(filter) is some(clients)
    and clients.has(client)
}

fn list(edit index: Index, filter: Filter, client: ClientId) {
  claim if is_filed_by_prefix(old index) { is_filed_by_prefix(index) }
  claim every what: Filter {
    every who: ClientId {
      is_listed(index, what, who)
        == (is_listed(old index, what, who) or (who == client and what == filter))
    }
  }

  index.get_or_insert(filter.prefix, Map()).get_or_insert(filter, Set()).add(client)
}

fn unlist(edit index: Index, filter: Filter, client: ClientId) {
  claim if is_filed_by_prefix(old index) { is_filed_by_prefix(index) }
  claim every what: Filter {
    every who: ClientId {
      is_listed(index, what, who)
        == (is_listed(old index, what, who) and not (who == client and what == filter))
    }
  }

  edit listed = index.get(filter.prefix) else return
  edit clients = listed.get(filter) else return
  clients.swap_remove(client)
  if clients.is_empty() { _ = listed.swap_remove(filter) }
  if listed.is_empty() { _ = index.swap_remove(filter.prefix) }
}

fn list_all(edit index: Index, filters: Set<Filter>, client: ClientId) {
  claim if is_filed_by_prefix(old index) { is_filed_by_prefix(index) }
  claim every what: Filter {
    every who: ClientId {
      is_listed(index, what, who)
        == (is_listed(old index, what, who) or (who == client and filters.has(what)))
    }
  }

  for filter in filters {
    invariant every what: Filter {
      every who: ClientId {
        is_listed(index, what, who)
          == (is_listed(old index, what, who)
            or (who == client and filters.has(what) and not _rest.has(what)))
      }
    }

    list(edit index, filter, client)
  }
}

fn unlist_all(edit index: Index, filters: Set<Filter>, client: ClientId) {
  claim if is_filed_by_prefix(old index) { is_filed_by_prefix(index) }
  claim every what: Filter {
    every who: ClientId {
      is_listed(index, what, who)
        == (is_listed(old index, what, who) and not (who == client and filters.has(what)))
    }
  }

  for filter in filters {
    invariant every what: Filter {
      every who: ClientId {
        is_listed(index, what, who)
          == (is_listed(old index, what, who)
            and not (who == client and filters.has(what) and not _rest.has(what)))
      }
    }

    unlist(edit index, filter, client)
  }
}

pub fn Subscriptions.new() -> Subscriptions { Subscriptions {} }

pub fn Subscriptions.has(self, client: ClientId, filter: Filter) -> Bool {
  @filters.get(client) is some(filters) and filters.has(filter)
}

// Whether finding a message's subscribers can come across the client.
pub spec fn Subscriptions.is_in_index(self, client: ClientId) -> Bool {
  any filter: Filter { is_listed(@by_prefix, filter, client) }
}

pub fn Subscriptions.count(self, client: ClientId) -> Size { @filters.get(client)?.size else 0 }

// The most memory that the client's filters take in the index, while it's present.
pub fn Subscriptions.weight_in_index(self, client: ClientId) -> Size {
  filters = @filters.get(client) else return 0
  var weight: Size = 0
  for filter in filters {
    weight = Size.of(weight + 2 * filter.weight + entry_weight(client))
      else panic("a session can't be larger than any memory")
  }

  weight
}

// Whether any of the client's filters matches the topic.
pub spec fn Subscriptions.wants(self, client: ClientId, subject: Topic) -> Bool {
  @filters.get(client) is some(filters)
    and any filter in filters { topic.is_match(filter, subject) }
}

// Delivery is claimed in terms of `wants`, and changes in terms of `has`. This joins the two.
pub proof fn wants_what_it_has(subscriptions: Subscriptions, client: ClientId, subject: Topic) {
  claim subscriptions.wants(client, subject) == any filter: Filter {
    subscriptions.has(client, filter) and topic.is_match(filter, subject)
  }
}

pub fn Subscriptions.subscribers(self, subject: Topic) -> Set<ClientId> {
  claim every client: ClientId {
    result.has(client) == (@present.has(client) and @wants(client, subject))
  }

  var clients = Set<ClientId>()
  for size in 0..subject.levels.size + 1 {
    invariant every client in clients { @present.has(client) and @wants(client, subject) }
    invariant every client, filters in @filters {
      every filter in filters {
        if @present.has(client) and topic.is_match(filter, subject) and filter.prefix.size < size {
          clients.has(client)
        }
      }
    }

    @add_subscribers(edit clients, subject, size)
  }

  clients
}

// Adds the subscribers whose filters have the topic's first `size` levels as their prefix.
fn Subscriptions.add_subscribers(self, edit clients: Set<ClientId>, subject: Topic, size: Size) {
  require size <= subject.levels.size
  claim every client in old clients { clients.has(client) }
  claim every client in clients {
    (old clients).has(client) or (@present.has(client) and @wants(client, subject))
  }

  claim every client, filters in @filters {
    every filter in filters {
      if @present.has(client) and topic.is_match(filter, subject) and filter.prefix.size == size {
        clients.has(client)
      }
    }
  }

  listed = @by_prefix.get(subject.levels[..size]) else return
  for filter, subscribers in listed {
    invariant every client, filters in @filters {
      every own in filters {
        if @present.has(client)
            and topic.is_match(own, subject)
            and listed.has(own)
            and not _rest.has(own) {
          clients.has(client)
        }
      }
    }

    if filter.matches(subject) { clients.add_all(subscribers) }
  }
}

pub fn Subscriptions.add(edit self, client: ClientId, filter: Filter) {
  claim every who: ClientId {
    every what: Filter {
      @has(who, what) == ((old self).has(who, what) or (who == client and what == filter))
    }
  }

  @filters.get_or_insert(client, Set()).add(filter)
  if @present.has(client) { list(edit @by_prefix, filter, client) }
}

pub fn Subscriptions.remove(edit self, client: ClientId, filter: Filter) {
  claim every who: ClientId {
    every what: Filter {
      @has(who, what) == ((old self).has(who, what) and not (who == client and what == filter))
    }
  }

  edit filters = @filters.get(client) else return
  filters.swap_remove(filter)
  unlist(edit @by_prefix, filter, client)
}

pub fn Subscriptions.remove_client(edit self, client: ClientId) {
  claim every who: ClientId {
    every what: Filter {
      @has(who, what) == ((old self).has(who, what) and who != client)
    }
  }

  claim @count(client) == 0

  if @filters.swap_remove(client) is some(filters) { unlist_all(edit @by_prefix, filters, client) }
}

pub fn Subscriptions.arrive(edit self, client: ClientId) {
  claim every who: ClientId {
    @present.has(who) == ((old @present).has(who) or who == client)
  }

  @present.add(client)
  if @filters.get(client) is some(filters) { list_all(edit @by_prefix, filters, client) }
}

// The client keeps its filters, but no message is tried on them until it arrives again.
pub fn Subscriptions.depart(edit self, client: ClientId) {
  claim every who: ClientId {
    @present.has(who) == ((old @present).has(who) and who != client)
  }

  @present.swap_remove(client)
  if @filters.get(client) is some(filters) { unlist_all(edit @by_prefix, filters, client) }
}
