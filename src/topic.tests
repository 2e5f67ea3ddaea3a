fn matches(filter: Str, name: Str) -> Bool {
  (Filter.parse(filter) else panic("bad filter")).matches(Topic.parse(name) else panic("bad topic"))
}

test "# matches its parent and everything below" {
  expect matches("sport/tennis/#", each("sport/tennis", "sport/tennis/", "sport/tennis/ann/score"))
  expect not matches("sport/tennis/#", each("sport", "sport/tennis2", "sport/golf/tennis"))
  expect matches("#", each("a", "/", "a/b/c"))
}

test "+ matches exactly one level, even an empty one" {
  expect matches("sport/+", each("sport/", "sport/tennis"))
  expect not matches("sport/+", each("sport", "sport/tennis/ann"))
  expect matches(each("+/+", "/+", "+/finance", "+/#", "+/+/#"), "/finance")
  expect not matches(each("+", "+/+/+", "+/+/+/#"), "/finance")
}

test "other levels are compared exactly" {
  expect matches("Küche/a b", "Küche/a b")
  expect not matches("a/b", each("A/b", "a/b/", "/a/b", "a//b", "a/bc"))
}

test "a leading wildcard doesn't match a topic that begins with $" {
  expect not matches(each("#", "+/load", "+/#"), "$SYS/load")
  expect matches(each("$SYS/#", "$SYS/+", "$SYS/load"), "$SYS/load")
  expect matches(each("#", "+/+"), each("a/$b", "/$b", "a$/b"))
}

test "a misplaced wildcard is refused" {
  expect Filter.parse(each("", "a#", "#/a", "a/#/", "#/#", "##", "a+", "+a/b", "++")) is none
  expect Topic.parse(each("", "+", "a/#", "a+b")) is none
}

test "topics and filters have at most 200 levels" {
  expect matches("+/".repeat(199) + "#", "/".repeat(199))
  expect Topic.parse("/".repeat(200)) is none
  expect Filter.parse("+/".repeat(200) + "#") is none
}

test "a topic keeps its name, which as a filter matches only that topic" (name: Text, other: Text) {
  topic = Topic.parse(name) else return
  expect topic.name == name
  expect matches(name, name)
  if Topic.parse(other) is not none { expect matches(name, other) == (name == other) }
}
