// Who may connect, and what each may read and write.
must only panic explicitly

import ./client_id { ClientId }
import ./message { Message }
import ./outgoing { Refusal }
import ./topic { Topic }
import ./users { Hash, Users }

// It's `open` if there's no users file, and then anyone may do anything.
pub type Access = open | only(Users)

// Whether `password` is the hash of the password of the client's user.
pub fn Access.admits(self, client: ClientId, password: Hash?) -> Bool {
  claim result == match self {
    :open => true
    :only(known) =>
      client.user is some(name) and known.get(name) is some(user) and password == user.hash
  }

  :only(known) = self else return true
  given = password else return false
  client.user is some(name) and known.get(name) is some(user) and user.hash.matches(given)
}

pub fn Access.may_write(self, client: ClientId, subject: Topic) -> Bool {
  :only(known) = self else return true
  client.user is some(name) and known.get(name) is some(user) and user.writes.allow(subject)
}

// Why the client may not connect, if it may not.
pub fn Access.refusal(self, client: ClientId, password: Hash?, will: Frozen<Message>?) -> Refusal? {
  if not @admits(client, password) { return :bad_credentials }
  if will is some(last) and not @may_write(client, last.topic) { :not_authorized } else { none }
}
