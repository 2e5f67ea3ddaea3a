// The filters that each client has subscribed with.
must only panic explicitly

import ./topic { Filter, Topic }

pub type ClientId = Text

// `by_prefix` lets a message skip the clients that have no filter for its part of the topic tree.
pub type Subscriptions { filters: Map<ClientId, Set<Filter>> = Map(), by_prefix: Index = Map() }
  claim every client, filters in @filters {
    every filter in filters { is_listed(@by_prefix, filter.prefix, client) }
  }

type Index = Map<List<Text>, Set<ClientId>>

spec fn is_listed(index: Index, prefix: [Text], client: ClientId) -> Bool {
  index.get(prefix) is some(clients) and clients.has(client)
}

fn unlist(edit index: Index, prefix: [Text], client: ClientId) {
  claim every key: List<Text> {
    every who: ClientId {
      is_listed(index, key, who)
        == (is_listed(old index, key, who) and not (who == client and key == prefix))
    }
  }

  edit clients = index.get(prefix) else return
  clients.swap_remove(client)
  if clients.is_empty() { _ = index.swap_remove(prefix) }
}

pub fn Subscriptions.new() -> Subscriptions { Subscriptions {} }

pub fn Subscriptions.has(self, client: ClientId, filter: Filter) -> Bool {
  @filters.get(client) is some(filters) and filters.has(filter)
}

pub fn Subscriptions.count(self, client: ClientId) -> Size { @filters.get(client)?.size else 0 }

// Whether any of the client's filters matches the topic.
pub spec fn Subscriptions.wants(self, client: ClientId, subject: Topic) -> Bool {
  @filters.get(client) is some(filters)
    and any filter in filters { topic.is_match(filter, subject) }
}

// Delivery is claimed in terms of `wants`, and changes in terms of `has`. This joins the two.
pub proof fn wants_what_it_has(subscriptions: Subscriptions, client: ClientId, subject: Topic) {
  claim subscriptions.wants(client, subject) == any filter: Filter {
    subscriptions.has(client, filter) and topic.is_match(filter, subject)
  }
}

pub fn Subscriptions.subscribers(self, subject: Topic) -> Set<ClientId> {
  claim every client: ClientId { result.has(client) == @wants(client, subject) }

  var clients = Set<ClientId>()
  for size in 0..subject.levels.size + 1 {
    invariant every client in clients { @wants(client, subject) }
    invariant every client, filters in @filters {
      every filter in filters {
        if topic.is_match(filter, subject) and filter.prefix.size < size { clients.has(client) }
      }
    }

    @add_subscribers(edit clients, subject, size)
  }

  clients
}

// Adds the subscribers that are listed under the topic's first `size` levels.
fn Subscriptions.add_subscribers(self, edit clients: Set<ClientId>, subject: Topic, size: Size) {
  require size <= subject.levels.size
  claim every client: ClientId {
    clients.has(client)
      == ((old clients).has(client)
        or (is_listed(@by_prefix, subject.levels[..size], client) and @wants(client, subject)))
  }

  listed = @by_prefix.get(subject.levels[..size]) else return
  for client in listed {
    if @filters.get(client) is some(filters) and filters.any(filter => filter.matches(subject)) {
      clients.add(client)
    }
  }
}

pub fn Subscriptions.add(edit self, client: ClientId, filter: Filter) {
  claim every who: ClientId {
    every what: Filter {
      @has(who, what) == ((old self).has(who, what) or (who == client and what == filter))
    }
  }

  @filters.get_or_insert(client, Set()).add(filter)
  @by_prefix.get_or_insert(filter.prefix, Set()).add(client)
}

pub fn Subscriptions.remove(edit self, client: ClientId, filter: Filter) {
  claim every who: ClientId {
    every what: Filter {
      @has(who, what) == ((old self).has(who, what) and not (who == client and what == filter))
    }
  }

  edit filters = @filters.get(client) else return
  filters.swap_remove(filter)
  if not filters.any(other => other.prefix == filter.prefix) {
    unlist(edit @by_prefix, filter.prefix, client)
  }
}

pub fn Subscriptions.remove_client(edit self, client: ClientId) {
  claim every who: ClientId {
    every what: Filter {
      @has(who, what) == ((old self).has(who, what) and who != client)
    }
  }

  claim @count(client) == 0

  filters = @filters.swap_remove(client) else return
  for filter in filters { unlist(edit @by_prefix, filter.prefix, client) }
}
