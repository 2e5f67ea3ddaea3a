// Compares the broker with a slow, plain one that's written from SPEC.md and the standard. The
// model calls none of the broker's code, and they're compared by the bytes that clients are sent.
import codec
import sha256
import server/scenarios
import ./broker { Broker, Limits }
import ./client_id { ClientId }
import ./message { Message }
import ./scene
import ./topic { Filter, Topic }
import ./users { Hash, Users }
import ./wire

// There are few of each, so that steps often concern the same ones.
type Client = ann | bob | cat
type Payload = empty | on | off

table Name | text: Str {
  a        | "a"
  a_slash  | "a/"
  a_b      | "a/b"
  b_b      | "b/b"
  deep     | "a/b/c/d/e/f"
  deep_too | "a/b/c/d/e/g"
  system   | "$a/b"
}

table Pattern | text: Str {
  everything  | "#"
  one         | "+"
  a           | "a"
  a_b         | "a/b"
  a_one       | "a/+"
  a_all       | "a/#"
  one_b       | "+/b"
  one_b_all   | "+/b/#"
  deep        | "a/b/c/d/e/f"
  deep_one    | "a/b/c/d/e/+"
  system_all  | "$a/#"
}

data Note { name: Name, payload: Payload, should_retain: Bool }

fn Note.bytes(self) -> List<u8> {
  if @payload is :empty { [] } else { copy @payload.name.bytes }
}

type Action =
  | publish(Note)
  | subscribe(Pattern, Pattern)
  | unsubscribe(Pattern)
  | say_goodbye
  | vanish

// A client that isn't connected first connects, with these settings.
data Step { client: Client, is_clean: Bool, will: Note?, action: Action }

type Password = red | green
data Account { password: Password, reads: [Pattern; 2], writes: [Pattern; 2] }

// A users file. Ann and Cat are clients of the first user, and Bob of the second.
data Accounts { first: Account?, second: Account? }

fn Accounts.of(self, client: Client) -> Account? {
  if client is :bob { @second } else { @first }
}

// ## The model

fn is_match(pattern: Pattern, name: Name) -> Bool {
  if name.text.starts_with("$") and not pattern.text.starts_with("$") { return false }
  levels_match(pattern.text.split('/').list(), name.text.split('/').list())
}

fn levels_match(wanted: [Str], levels: [Str]) -> Bool {
  if wanted.first() == "#" { return true }
  if wanted.is_empty() or levels.is_empty() { return wanted.size == levels.size }
  (wanted[0] == "+" or wanted[0] == levels[0]) and levels_match(wanted[1..], levels[1..])
}

data Member {
  is_connected: Bool = false,
  is_kept: Bool = false,
  is_revoked: Bool = false,  // of its latest connection
  will: Note? = none,
  patterns: List<Pattern> = [],
  inbox: List<List<u8>> = [],
}

data Model {
  max_kept: Int = 3,
  members: List<Member> = List.filled(3, Member {}),
  retained: List<Note> = [],
  departures: List<Client> = [],  // the latest of each client's, oldest first
  accounts: Accounts? = none,
}

fn Model.may_read(self, client: Client, name: Name) -> Bool {
  accounts = @accounts else return true
  accounts.of(client) is some(account) and account.reads.any(right => is_match(right, name))
}

fn Model.may_write(self, client: Client, name: Name) -> Bool {
  accounts = @accounts else return true
  accounts.of(client) is some(account) and account.writes.any(right => is_match(right, name))
}

fn Model.drops(self, step: Step) -> Bool {
  member = @members[Int(step.client)]
  step.action is :publish(note)
    and ((member.is_connected and member.is_revoked) or not @may_write(step.client, note.name))
}

fn Model.password_of(self, client: Client) -> Password? { (try @accounts).of(client)?.password }

// The CONNACK's return code.
fn Model.sign_in(self, step: Step, password: Password) -> u8 {
  if @password_of(step.client) != password { return 4 }
  if step.will is some(will) and not @may_write(step.client, will.name) { 5 } else { 0 }
}

fn Model.reload(edit self, accounts: Accounts) {
  for client in Client.all {
    if accounts.of(client)?.password == @password_of(client) { continue }
    edit member = @members[Int(client)]
    member.is_kept = false
    member.is_revoked = true
  }

  @accounts = accounts
}

// Returns false if the client needs a new kept session, and all of those are in use.
fn Model.make_room(edit self, step: Step) -> Bool {
  asking = @members[Int(step.client)]
  if asking.is_connected or asking.is_kept or step.is_clean { return true }
  if @members.count(member => member.is_kept) < @max_kept { return true }
  for client in @departures {
    edit member = @members[Int(client)]
    if member.is_kept and not member.is_connected {
      member.is_kept = false
      return true
    }
  }

  false
}

fn Model.publish(edit self, note: Note) {
  for client in Client.all {
    if not @may_read(client, note.name) { continue }
    edit member = @members[Int(client)]
    if member.is_connected and member.patterns.any(pattern => is_match(pattern, note.name)) {
      member.inbox.push(wire.publish(note.name.text, note.bytes()))
    }
  }

  if note.should_retain {
    @retained.retain(kept => kept.name != note.name)
    if note.payload is not :empty { @retained.push(note) }
  }
}

fn Model.apply(edit self, step: Step) {
  if step.action is :say_goodbye | :vanish {
    @departures.retain(client => client != step.client)
    @departures.push(step.client)
  }

  readable = @retained.filter(note => @may_read(step.client, note.name))
  edit member = @members[Int(step.client)]
  if not member.is_connected {
    is_resumed = member.is_kept and not step.is_clean
    if not is_resumed { member.patterns = [] }
    member.inbox.push(if is_resumed { wire.resumed } else { wire.accepted })
    member.is_connected = true
    member.is_revoked = false
    member.is_kept = not step.is_clean
    member.will = step.will
  }

  match step.action {
    :publish(note) => {
      if not @drops(step) { @publish(note) }
    }
    :subscribe(first, second) => {
      member.patterns.extend([first, second])
      member.inbox.push(wire.subscribed([0, 0]))
      for note in readable {
        if is_match(first, note.name) or is_match(second, note.name) {
          member.inbox.push(wire.retain(note.name.text, note.bytes()))
        }
      }
    }
    :unsubscribe(pattern) => {
      member.patterns.retain(other => other != pattern)
      member.inbox.push(wire.unsubscribed)
    }
    :say_goodbye => member.is_connected = false
    :vanish => {
      member.is_connected = false
      if member.will is some(will) and @may_write(step.client, will.name) { @publish(will) }
    }
  }
}

// Each client that's connected is sent the wills of the others.
fn Model.stop(edit self) {
  for client in Client.all {
    member = copy @members[Int(client)]
    if member.is_connected and member.will is some(will) and @may_write(client, will.name) {
      @publish(will)
      @members[Int(client)] = member
    }
  }
}

// ## The real broker

fn Note.message(self) -> Frozen<Message> {
  subject = Topic.parse(@name.text) else panic("bad topic")
  Frozen.of(Message { topic: subject, payload: @bytes(), should_retain: @should_retain })
}

fn Client.id(self) -> ClientId {
  match self {
    :ann => ClientId { user: "first", id: "p" }
    :bob => ClientId { user: "second", id: "p" }
    :cat => ClientId { user: "first", id: "q" }
  }
}

fn Pattern.filter(self) -> Filter { Filter.parse(@text) else panic("bad filter") }

fn apply(edit hub: Broker, step: Step, is_connected: Bool, is_dropped: Bool = false) {
  client = step.client.id()
  if not is_connected {
    expect hub.connect(client, none, step.is_clean, step.will?.message()) is :accepted(_)
  }

  match step.action {
    :publish(note) => expect hub.publish(client, note.message())
      == if is_dropped { :forbidden } else { :taken }
    :subscribe(first, second) => hub.subscribe(client, 258, [first.filter(), second.filter()])
    :unsubscribe(pattern) => hub.unsubscribe(client, 258, [pattern.filter()])
    :say_goodbye => {
      hub.cancel_will(client)
      hub.leave(client)
    }
    :vanish => hub.leave(client)
  }
}

fn packets_for(edit hub: Broker, client: Client) -> List<List<u8>> {
  hub.take_output(client.id()).map(item => {
    var bytes = List<u8>()
    item.write_head(edit bytes)
    concat([bytes, item.payload()])
  })
}

fn expect_same_output(edit hub: Broker, edit model: Model) {
  for client in Client.all {
    edit member = model.members[Int(client)]
    inbox = replace(edit member.inbox, [])
    expect hub.is_closing(client.id()) == (member.is_connected and member.is_revoked)

    // Retained messages may come in any order.
    expect packets_for(edit hub, client).sorted()
      == if member.is_connected and not member.is_revoked { inbox.sorted() } else { [] }
  }
}

fn expect_same_stop(edit hub: Broker, edit model: Model) {
  hub.begin_stop(Clock.monotonic())
  for client in Client.all { hub.cut_off(client.id()) }
  for client in hub.due_wills() { hub.publish_will(client) }
  model.stop()
  expect_same_output(edit hub, edit model)
  expect hub.finish_stop()
}

test "the broker sends each client what a plain model does" (steps: List<Step>) {
  max_kept = each(3, 2, 1)
  var hub = Broker(Limits { max_kept_sessions: Size(max_kept) }, :open, wills_at_stop: true)
  var model = Model { max_kept }
  for step in steps {
    if not model.make_room(step) {
      expect hub.connect(step.client.id(), none, false, step.will?.message()) == :too_many_sessions
      continue
    }

    apply(edit hub, step, model.members[Int(step.client)].is_connected)
    model.apply(step)
    expect_same_output(edit hub, edit model)
  }

  expect_same_stop(edit hub, edit model)
}

fn Account.lines(self, name: Str) -> Text {
  var lines = "user {name} {codec.hex(sha256.sha256(@password.name))}\n"
  for right in @reads { lines.add("read {right.text}\n") }
  for right in @writes { lines.add("write {right.text}\n") }
  lines
}

fn Accounts.users(self) -> Users {
  users.parse("{@first?.lines("first") else ""}{@second?.lines("second") else ""}")
}

// A reload, and then what the clients do.
data Period { accounts: Accounts, steps: List<Step> }

test "with users that keep changing, the broker still does as the model does" (
  periods: List<Period>,
) {
  var hub = Broker(Limits {}, :only(Map()), wills_at_stop: true), model = Model {}
  for period in periods {
    hub.replace_users(period.accounts.users())
    model.reload(period.accounts)
    for step in period.steps {
      // Wrong passwords are tried even while the client is connected.
      for password in Password.all {
        code = model.sign_in(step, password)
        if code == 0 and model.members[Int(step.client)].is_connected { continue }
        answer =
          hub.connect(step.client.id(), Hash.of(password.name), step.is_clean, step.will?.message())
        expect if answer is :refused(why) {
          why.code == code
        } else {
          code == 0 and answer == :accepted(none)
        }
      }

      is_admitted = Password.all.any(password => model.sign_in(step, password) == 0)
      if is_admitted or model.members[Int(step.client)].is_connected {
        apply(edit hub, step, is_connected: true, is_dropped: model.drops(step))
        model.apply(step)
      }

      expect_same_output(edit hub, edit model)
    }
  }

  expect_same_stop(edit hub, edit model)
}

// ## The whole program

type FewSteps = List<Step> where it.size <= 20

fn Note.packet(self) -> List<u8> {
  if @should_retain {
    wire.retain(@name.text, @bytes())
  } else {
    wire.publish(@name.text, @bytes())
  }
}

fn Step.connect_packet(self) -> List<u8> {
  flags: u8 = if @is_clean { 0x02 } else { 0x00 }
  will = @will else return wire.connect(@client.name, flags)
  wire.connect(
    @client.name,
    flags | (if will.should_retain { 0x24 } else { 0x04 }),
    rest: wire.field(will.name.text) + wire.field(will.bytes()),
  )
}

fn Action.packet(self) -> List<u8> {
  match self {
    :publish(note) => note.packet()
    :subscribe(first, second) => wire.subscribe([first.text, second.text])
    :unsubscribe(pattern) => wire.unsubscribe([pattern.text])
    :say_goodbye => wire.disconnect
    :vanish => []
  }
}

// Sends bytes, and returns the packets that arrive. They're all short, so a size takes one byte.
fn exchange(client: Client, bytes: [u8]) -> List<List<u8>> {
  arrived = scene.send(client.name, bytes)
  var packets = List<List<u8>>(), at = 0
  while at < arrived.size {
    end = at + 2 + Int(arrived[at + 1])
    packets.push(arrived[at..end])
    at = end
  }

  packets
}

// Retained messages may come in any order, but after their SUBACK.
fn with_replays_sorted(packets: [List<u8>]) -> List<List<u8>> {
  first_replay = packets.find_where(packet => packet[0] == 0x31) else packets.size
  packets[..first_replay].map(packet => packet) + packets[first_replay..].sorted()
}

test "each connection is sent what the plain model says" (steps: FewSteps) with scenarios {
  set_time_limit(120s)
  scene.with_broker(() => {
    var model = Model {}
    for step in steps {
      is_connected = model.members[Int(step.client)].is_connected
      hello = if is_connected { [] } else { step.connect_packet() }
      reply = exchange(step.client, hello + step.action.packet())
      if step.action is :say_goodbye | :vanish { scenarios.close(step.client.name) }
      model.apply(step)
      for client in Client.all {
        edit member = model.members[Int(client)]
        inbox = replace(edit member.inbox, [])
        if client == step.client {
          expect with_replays_sorted(reply) == with_replays_sorted(inbox)
        } else if member.is_connected {
          expect exchange(client, []) == inbox
        }
      }
    }
  })
}
