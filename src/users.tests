import ./topic { Topic }

const pw1 = "c592df4a86933b92addc9842402ddf198c638ea9be58916ee6e3734e1e3152f8"

fn allowed(rights: Rights) -> List<Str> {
  names: List<Str> = ["a", "a/b", "a b/c", "b", "$a"]
  names.filter(name => rights.allow(Topic.parse(name) else panic("bad topic")))
}

test "a user has the rights that follow it, and no others" {
  users = parse("user a {pw1}\nread a/#\nwrite b\nread $a\nuser b {pw1}\nuser c {pw1}\nwrite #")
  expect users.keys() == ["a", "b", "c"]
  expect users.map((_, user) => allowed(user.reads)) == [["a", "a/b", "$a"], [], []]
  expect users.map((_, user) => allowed(user.writes)) == [["b"], [], ["a", "a/b", "a b/c", "b"]]
}

test "white space and comments are ignored, but a filter may have spaces inside it" {
  users = parse(concat([
    " # caf",
    [0xE9],
    "\r\n\r\n\tuser  a\t{pw1.upper_ascii()} \r\n  read  a b/+ \r\n",
  ]))
  expect allowed(users["a"].reads) == ["a b/c"]
  expect users["a"].hash.matches(Hash.of("pw1"))
  expect not users["a"].hash.matches(Hash.of("pw2"))
}

expect parse("").is_empty()
expect parse("read #") fails BadLine { number: 1, mistake: :no_user }
expect parse([0xFF]) fails BadLine { number: 1, mistake: :not_text }

test "the first bad line is named, and ignored lines are counted" {
  cases: List<(Text, Mistake)> = [
    ("user", :unknown_line),
    ("user {pw1}", :unknown_line),
    ("user b c {pw1}", :unknown_line),
    ("user b {pw1} # a comment", :unknown_line),
    ("Read a", :unknown_line),
    ("readwrite a", :unknown_line),
    ("user b {pw1[2..]}", :bad_hash),
    ("user b {pw1}00", :bad_hash),
    ("user b g{pw1[1..]}", :bad_hash),
    ("user a {pw1}", :repeated_name),
    ("read", :bad_filter),
    ("read cmd/#/1", :bad_filter),
    ("read a # a comment", :bad_filter),
    ("write a+", :bad_filter),
    ("write a\u{0}", :bad_filter),
    ("write {"/".repeat(200)}", :bad_filter),
    ("write {"a".repeat(65_536)}", :bad_filter),
  ]
  for (line, mistake) in cases {
    _ = parse("# Users\n\nuser a {pw1}\n{line}\nnonsense") catch bad {
      expect bad == BadLine { number: 4, mistake }
      continue
    }

    panic("a bad file was accepted")
  }
}

test "any line is read or refused" (rest: List<u8>) {
  _ = parse(concat(["user a {pw1}\n", each("", "user ", "read "), rest])) catch _ { return }
}
