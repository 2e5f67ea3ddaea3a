// The clients that are away, in the order in which they left.
must only panic explicitly

import sorted { SortedMap }
import ./client_id { ClientId }

// Each departure gets the next number.
pub type Absences {
  numbers: Map<ClientId, Int> = Map(),
  in_order: SortedMap<Int, ClientId> = SortedMap(),
  next_number: Int = 0,
}
  claim @in_order.is_valid()
  claim every _, number in @numbers { number < @next_number }
  claim every number: Int {
    every client: ClientId {
      (@in_order.value_of(number) == client) == (@numbers.get(client) == number)
    }
  }

pub fn Absences.new() -> Absences {
  claim every client: ClientId { result.number_of(client) is none }

  Absences {}
}

// Of two clients that are away, the one with the lower number left first.
pub spec fn Absences.number_of(self, client: ClientId) -> Int? { @numbers.get(client) }

pub spec fn Absences.has(self, client: ClientId) -> Bool { @number_of(client) is not none }

// Whether the client is away, and every other that's away left after it.
pub spec fn Absences.left_first(self, client: ClientId) -> Bool {
  @number_of(client) is some(own) and every other: ClientId {
    if other != client and @number_of(other) is some(theirs) { own < theirs }
  }
}

// Whether the client is away, and every other that's away left before it.
pub spec fn Absences.left_last(self, client: ClientId) -> Bool {
  @number_of(client) is some(own) and every other: ClientId {
    if other != client and @number_of(other) is some(theirs) { theirs < own }
  }
}

pub fn Absences.add(edit self, client: ClientId) {
  claim @left_last(client)
  claim every other: ClientId {
    other == client or @number_of(other) == (old self).number_of(other)
  }

  @remove(client)
  @numbers[client] = @next_number
  _ = @in_order.put(@next_number, client)
  @next_number += 1
}

pub fn Absences.remove(edit self, client: ClientId) {
  claim not @has(client)
  claim every other: ClientId {
    other == client or @number_of(other) == (old self).number_of(other)
  }

  if @numbers.swap_remove(client) is some(number) { _ = @in_order.remove(number) }
}

pub fn Absences.longest(self) -> ClientId? {
  claim if result is some(client) {
    @left_first(client)
  } else {
    every client: ClientId { not @has(client) }
  }

  prove every client, number in @numbers { @in_order.value_of(number) == client }
  first = try @in_order.first()

  first.value
}
