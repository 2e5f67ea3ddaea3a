test "the index keeps nothing of filters that are gone" {
  filters = ["a/#", "a/+", "a/b", "#"].filter_map(text => Filter.parse(text))
  var subscriptions = Subscriptions()
  for filter in filters {
    for client in ["ann", "bob"] { subscriptions.add(client, filter) }
  }

  expect subscriptions.by_prefix.keys().sorted() == [[], ["a"], ["a", "b"]]
  for filter in filters { subscriptions.remove("ann", filter) }
  subscriptions.remove_client("bob")
  expect subscriptions.by_prefix.is_empty()
}
