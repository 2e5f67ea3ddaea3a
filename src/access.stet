// Who may connect, and what each may read and write.
must only panic explicitly

import ./client_id { ClientId }
import ./message { Message }
import ./outgoing { Refusal }
import ./topic { Topic }
import ./users { Hash, User, Users }

// It's `open` if there's no users file, and then anyone may do anything.
pub type Access = open | only(Users)

fn Access.user_of(self, client: ClientId) -> read User? {
  if self is :only(known) and client.user is some(name) { known.get(name) } else { none }
}

// Whether `password` is the hash of the password of the client's user.
pub fn Access.admits(self, client: ClientId, password: Hash?) -> Bool {
  claim result == match self {
    :open => true
    :only(known) =>
      client.user is some(name) and known.get(name) is some(user) and password == user.hash
  }

  self is :open
    or (@user_of(client) is some(user) and password is some(given) and user.hash.matches(given))
}

pub fn Access.may_read(self, client: ClientId, subject: Topic) -> Bool {
  claim result == (self is :open or (@user_of(client) is some(user) and user.reads.cover(subject)))

  self is :open or (@user_of(client) is some(user) and user.reads.allow(subject))
}

pub fn Access.may_write(self, client: ClientId, subject: Topic) -> Bool {
  claim result == (self is :open or (@user_of(client) is some(user) and user.writes.cover(subject)))

  self is :open or (@user_of(client) is some(user) and user.writes.allow(subject))
}

// Why the client may not connect, if it may not.
pub fn Access.refusal(self, client: ClientId, password: Hash?, will: Frozen<Message>?) -> Refusal? {
  if not @admits(client, password) { return :bad_credentials }
  if will is some(last) and not @may_write(client, last.topic) { :not_authorized } else { none }
}

// Whether the client's password, whatever it was, is still good in `later`.
pub fn Access.keeps_password(self, client: ClientId, later: Access) -> Bool {
  claim every password: Hash? {
    if @admits(client, password) and self is :only(_) { result == later.admits(client, password) }
  }

  later is :open
    or (@user_of(client) is some(before)
      and later.user_of(client) is some(after)
      and after.hash == before.hash)
}
