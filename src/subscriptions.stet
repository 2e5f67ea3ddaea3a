// The filters that each client has subscribed with.
must only panic explicitly

import ./topic { Filter, Topic }

pub type ClientId = Text

pub type Subscriptions { filters: Map<ClientId, Set<Filter>> = Map() }

pub fn Subscriptions.new() -> Subscriptions { Subscriptions {} }

pub fn Subscriptions.has(self, client: ClientId, filter: Filter) -> Bool {
  @filters.get(client) is some(filters) and filters.has(filter)
}

pub fn Subscriptions.count(self, client: ClientId) -> Size { @filters.get(client)?.size else 0 }

// Whether any of the client's filters matches the topic.
pub spec fn Subscriptions.wants(self, client: ClientId, subject: Topic) -> Bool {
  @filters.get(client) is some(filters)
    and any filter in filters { topic.is_match(filter, subject) }
}

pub fn Subscriptions.subscribers(self, subject: Topic) -> Set<ClientId> {
  claim every client: ClientId { result.has(client) == @wants(client, subject) }

  var clients = Set<ClientId>()
  for client, filters in @filters {
    if filters.any(filter => filter.matches(subject)) { clients.add(client) }
  }

  clients
}

pub fn Subscriptions.add(edit self, client: ClientId, filter: Filter) {
  claim every who: ClientId {
    every what: Filter {
      @has(who, what) == ((old self).has(who, what) or (who == client and what == filter))
    }
  }

  @filters.get_or_insert(client, Set()).add(filter)
}

pub fn Subscriptions.remove(edit self, client: ClientId, filter: Filter) {
  claim every who: ClientId {
    every what: Filter {
      @has(who, what) == ((old self).has(who, what) and not (who == client and what == filter))
    }
  }

  if edit @filters.get(client) is some(filters) { filters.swap_remove(filter) }
}

pub fn Subscriptions.remove_client(edit self, client: ClientId) {
  claim every who: ClientId {
    every what: Filter {
      @has(who, what) == ((old self).has(who, what) and who != client)
    }
  }

  _ = @filters.swap_remove(client)
}
