type Client = ann | bob | cat | dan

test "the longest absence is the first in a plain list" (steps: List<(Client, Bool)>) {
  var absences = Absences(), plain = List<Text>()
  for (client, is_leaving) in steps {
    plain.retain(other => other != client.name)
    if is_leaving {
      absences.add(client.name)
      plain.push(client.name)
    } else {
      absences.remove(client.name)
    }

    expect absences.longest() == plain.first()
  }
}
