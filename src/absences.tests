type Client = ann | bob | cat | dan

test "the longest absence is the first in a plain list" (steps: List<(Client, Bool)>) {
  var absences = Absences(), plain = List<ClientId>()
  for (client, is_leaving) in steps {
    id = ClientId { id: client.name }
    plain.retain(other => other != id)
    if is_leaving {
      absences.add(id)
      plain.push(id)
    } else {
      absences.remove(id)
    }

    expect absences.longest() == plain.first()
  }
}
