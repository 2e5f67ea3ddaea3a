table Word | text: Str {
  a        | "a"
  b        | "b"
  empty    | ""
  system   | "$a"
  one      | "+"
  rest     | "#"
}

type Words = List<Word> where 1 <= it.size <= 3

fn spell(words: [Word]) -> Text { words.map(word => word.text).join("/") }

test "rights allow a topic just if one of their filters matches it" (
  granted: List<Words>,
  asked: List<Words>,
) {
  unrelated = List.filled_by(each(0, few_filters), n => "other/{n}")
  filters = (unrelated + granted.map(words => spell(words))).filter_map(text => Filter.parse(text))
  var rights = Rights()
  for filter in filters { rights.add(filter) }
  for subject in asked.filter_map(words => Topic.parse(spell(words))) {
    expect rights.allow(subject) == filters.any(filter => filter.matches(subject))
  }
}
