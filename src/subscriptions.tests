test "the index keeps nothing of filters that are gone, or of clients that are away" {
  filters = ["a/#", "a/+", "a/b", "#"].filter_map(text => Filter.parse(text))
  var subscriptions = Subscriptions()
  (ann, bob, cat) = (ClientId { id: "ann" }, ClientId { id: "bob" }, ClientId { id: "cat" })
  for client in [ann, bob, cat] {
    subscriptions.arrive(client)
    for filter in filters { subscriptions.add(client, filter) }
  }

  expect subscriptions.by_prefix.keys().sorted() == [[], ["a"], ["a", "b"]]
  for filter in filters { subscriptions.remove(ann, filter) }
  subscriptions.remove_client(bob)
  subscriptions.depart(cat)
  expect subscriptions.by_prefix.is_empty()
}
