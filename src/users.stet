// The users, and the file that lists them. README.md gives its format.
must only panic explicitly

import codec
import sha256
import ./rights { Rights }
import ./topic { Filter }

// A password's SHA-256. Its field is private, so it can't be logged.
pub type Hash { bytes: List<u8> }

pub fn Hash.of(password: [u8]) -> Hash { Hash { bytes: copy sha256.sha256(password)[..] } }

pub fn Hash.matches(self, other: Hash) -> Bool {
  claim result == (self == other)

  sha256.constant_time_eq(@bytes, other.bytes)
}

pub data User { hash: Hash, reads: Rights = Rights(), writes: Rights = Rights() }
pub type Users = Map<Text, User>

pub table Mistake | explanation: Literal {
  unknown_line    | "it isn't `user NAME HASH`, `read FILTER` or `write FILTER`"
  not_text        | "it isn't UTF-8"
  bad_hash        | "the hash isn't 64 hex digits"
  repeated_name   | "an earlier user has the same name"
  bad_filter      | "the filter isn't valid"
  no_user         | "a right has to come after a `user` line"
}

// It holds none of the line, since a hash or a password may be anywhere in a bad one.
pub data BadLine { number: Int, mistake: Mistake }

pub BadLine is Shown {
  fn text(self) -> LogLine { "line {@number}: {@mistake.explanation}" }
}

type Line = ignored | user(name: Text, hash: Hash) | may_read(Filter) | may_write(Filter)

pub fn parse(file: [u8]) -> Users fails BadLine {
  var users: Users = Map(), latest = "", number = 0
  for line in file.split('\n') {
    number += 1
    add_line(edit users, edit latest, parse_line(line.trim())) catch mistake {
      fail BadLine { number, mistake }
    }
  }

  users
}

// `latest` is the name of the user that rights go to. It's empty until there is one.
fn add_line(edit users: Users, edit latest: Text, line: Line) fails Mistake {
  match line {
    :ignored => {}
    :user(name, hash) => {
      if users.has(name) { fail :repeated_name }
      users[name] = User { hash }
      latest = name
    }
    :may_read(filter) | :may_write(filter) => {
      edit user = users.get(latest) else fail :no_user
      if line is :may_read(_) { user.reads.add(filter) } else { user.writes.add(filter) }
    }
  }
}

fn parse_line(bytes: [u8]) -> Line fails Mistake {
  if bytes.is_empty() or bytes.starts_with("#") { return :ignored }
  line = bytes.utf8() else fail :not_text
  match line.words().list() {
    ["user", name, hex] => :user(name, parse_hash(hex) else fail :bad_hash)
    ["read", ..] => :may_read(parse_filter(line.trim_prefix("read").trim()))
    ["write", ..] => :may_write(parse_filter(line.trim_prefix("write").trim()))
    else => fail :unknown_line
  }
}

fn parse_hash(hex: Str) -> Hash? {
  if hex.size == 64 { Hash { bytes: try codec.from_hex(hex) } } else { none }
}

// It has to be one that a SUBSCRIBE could hold.
fn parse_filter(text: Str) -> Filter fails Mistake {
  if text.size > 65_535 or text.has(0) { fail :bad_filter }
  Filter.parse(text) else fail :bad_filter
}
