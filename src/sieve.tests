fn subject(name: Str) -> Topic { Topic.parse(name) else panic("bad topic") }

test "a topic has to get through one filter at every level, and not through several in turn" {
  filters = ["a/b/+", "x/y/z", "+/q/#", "$s/t"].filter_map(text => Filter.parse(text))
  sieve = Sieve(filters)
  expect sieve.matches(subject(each("a/b/z", "x/y/z", "a/q", "n/q/r/s", "$s/t")))
  expect not sieve.matches(subject(each("a/y/z", "x/b/z", "a/b", "a/b/c/d", "$s/q", "a")))
}
