// The state that all connections share, and its rules. Each call of `Hub` is one step that no other
// task can interrupt. A panic in one would end the process, so this module, and each that it calls,
// has its guards proved.
must only panic explicitly

import tasks { Notify }
import ./absences { Absences }
import ./access { Access }
import ./client_id { ClientId }
import ./message { Message }
import ./outbox { Ending, Outbox }
import ./outgoing { Outgoing, Refusal }
import ./patience { Patience }
import ./retained { Retained }
import ./subscriptions { Subscriptions }
import ./topic { Filter, Topic }
import ./users { Hash, Users }

// The groups are the sections of this file.
pub shared port Hub = Broker {
  // Coming and going
  has_users,
  refusal,
  connect,
  cancel_will,
  will_topic,
  leave,

  // Publishing the wills at a stop
  has_wills_at_stop,
  stop_stage,
  begin_stop,
  hurry,
  cut_off,
  due_wills,
  publish_will,
  finish_stop,

  // Changing the users
  replace_users,

  // Messages
  may_publish,
  publish,
  note_drop,
  publish_once,
  release,
  subscribe,
  unsubscribe,

  // Output
  reply,
  close,
  ending,
  is_closing,
  is_told_to_end,
  has_output,
  take_output,
  is_flushed,

  // Pacing
  is_in_burst,
  holds_up,
  subscriber_to_wait_for,
  report_slow_write,
  holds_back_subscribe,
  report_stuck,

  // Measuring, for the rules about memory
  is_connected,
  connection_count,
  has_kept_session,
  weight_to_resume,
  retained_count,
  unreleased_count,
  backlog,
  message_weight,
  clients_behind_by,
  times_emptied,
  is_stuck,
}

// A weight is roughly a number of bytes in memory.
pub data Limits {
  max_backlog: Size = 128 << 20,  // the weight that one client may fall behind by
  max_retained: Size = 64 << 20,  // the weight of all retained messages, which fits in a backlog
  max_filters: Size = 1_000,      // for one client
  max_kept_sessions: Size = 100_000,
}

// A client's open connection.
type Link {
  outbox: Outbox,
  will: Frozen<Message>?,
  has_had_drop: Bool = false,  // whether it has sent a forbidden message
  is_cut_off: Bool = false,    // whether a stop has finished reading it
}

// A stop that publishes the wills is `off` without `--wills-at-stop`, and then it never begins.
// Once it's `hurried`, there's no more time for the clients' last packets.
pub type StopStage = off | ready | begun(since: MonotonicTime) | hurried(since: MonotonicTime)

pub type Broker {
  limits: Limits,
  access: Access,
  stop: StopStage,
  links: Map<ClientId, Link> = Map(),
  subscriptions: Subscriptions = Subscriptions(),
  kept_sessions: Set<ClientId> = Set(),  // the clients whose sessions outlive their connections
  away: Absences = Absences(),  // those of them that aren't connected
  unreleased: Map<ClientId, Set<u16>> = Map(),  // the packet ids of QoS 2 messages under way
  retained: Retained,
  patience: Patience = Patience(),

  // These two facts about a connection aren't in its Link, since every message asks for them, and
  // an empty set answers without a lookup. `leave` clears both.
  revoked: Set<ClientId> = Set(),        // Its password has stopped being good.
  may_hold_back: Set<ClientId> = Set(),  // Its outbox holds senders back, or lately did.
}
  claim every _, link in @links {
    link.outbox.max_backlog
      == if @stop is :begun(_) | :hurried(_) { Size.largest() } else { @limits.max_backlog }
  }

  claim @retained.max_weight == @limits.max_retained
  claim every client: ClientId { @subscriptions.present.has(client) == @links.has(client) }
  claim every client, link in @links {
    if link.outbox.holds_back_senders() { @may_hold_back.has(client) }
  }

  claim @kept_sessions.size <= @limits.max_kept_sessions
  claim every client: ClientId {
    @away.has(client) == (@kept_sessions.has(client) and not @links.has(client))
  }

  // A revoked connection is queued nothing more, and nothing of its session outlives it.
  claim every client in @revoked {
    @links.get(client) is some(link) and link.outbox.is_closed() and not @kept_sessions.has(client)
  }

  // A client that's away costs a message nothing.
  claim every client: ClientId {
    if @subscriptions.is_in_index(client) { @links.has(client) }
  }

  // No other call ends a connection or touches its will.
  claim every method except [cancel_will, leave, publish_will] {
    every client: ClientId { keeps_will((old @links).get(client), @links.get(client)) }
  }

  // No client is ever queued a message that it may not read. requests.stet never replies with a
  // message.
  claim every pub method except [reply] {
    every client: ClientId {
      every item: Outgoing {
        if item is :publish(sent) | :replay(sent) and is_waiting(@links.get(client), item) {
          @access.may_read(client, sent.topic) or is_waiting((old @links).get(client), item)
        }
      }
    }
  }

  // Only publishing changes what's retained.
  claim every pub method except [publish, publish_once, publish_will, leave] {
    identical(@retained, old @retained)
  }

  // No other call changes anyone's filters, and these change only their own client's, unless a
  // session gives way or its user is revoked.
  claim every method except [
    connect,
    end_session,
    leave,
    replace_users,
    revoke,
    subscribe,
    unsubscribe,
  ] { identical(@subscriptions, old @subscriptions) }

  // The same goes for kept sessions, and for QoS 2 messages under way.
  claim every method except [connect, end_session, leave, replace_users, revoke] {
    identical(@kept_sessions, old @kept_sessions) and identical(@away, old @away)
  }

  claim every method except [
    connect,
    end_session,
    leave,
    publish_once,
    release,
    replace_users,
    revoke,
  ] { identical(@unreleased, old @unreleased) }

  // A client that stays away keeps its place in the order.
  claim every method {
    every client: ClientId {
      if (old @away).has(client) and @away.has(client) {
        @away.number_of(client) == (old @away).number_of(client)
      }
    }
  }

  // Only `connect` adds a connection.
  claim every method except [connect] {
    every client: ClientId {
      if @links.has(client) { (old @links).has(client) }
    }
  }

  claim every method { @limits == old @limits }
  claim every method except [begin_stop, hurry] { @stop == old @stop }
  claim every method except [replace_users] { identical(@access, old @access) }

  // Only a reload revokes a connection, and it then stays revoked until it leaves.
  claim every method except [leave, replace_users, revoke] { identical(@revoked, old @revoked) }
  claim every method {
    every client in old @revoked { @revoked.has(client) or not @links.has(client) }
  }

  // Only a stop cuts a connection off, and that lasts until it leaves too.
  claim every method except [cut_off] {
    every client: ClientId {
      @is_cut_off(client) == ((old self).is_cut_off(client) and @links.has(client))
    }
  }

spec fn keeps_will(before: Link?, after: Link?) -> Bool {
  earlier = before else return true
  after is some(later) and later.will == earlier.will
}

spec fn is_waiting(link: Link?, item: Outgoing) -> Bool {
  link is some(open) and open.outbox.waiting().has(item)
}

spec fn Broker.will_of(self, client: ClientId) -> Frozen<Message>? { (try @links.get(client)).will }

spec fn Broker.is_cut_off(self, client: ClientId) -> Bool {
  @links.get(client) is some(link) and link.is_cut_off
}

// Whether every other client's queue, will and session are as they were.
spec fn leaves_others_alone(before: Broker, client: ClientId, after: Broker) -> Bool {
  every other: ClientId {
    other == client
      or (identical(after.links.get(other), before.links.get(other))
        and keeps_session(before, other, after))
  }
}

// Whether the client has the same filters, and the same QoS 2 messages under way.
spec fn keeps_session(before: Broker, client: ClientId, after: Broker) -> Bool {
  after.kept_sessions.has(client) == before.kept_sessions.has(client)
    and identical(after.unreleased.get(client), before.unreleased.get(client))
    and every filter: Filter {
      after.subscriptions.has(client, filter) == before.subscriptions.has(client, filter)
    }
}

spec fn Broker.has_empty_session(self, client: ClientId) -> Bool {
  not @unreleased.has(client) and every filter: Filter { not @subscriptions.has(client, filter) }
}

pub fn Broker.new(limits: Limits, take access: Access, wills_at_stop: Bool = false) -> Broker {
  claim identical(result.access, access)
  claim result.has_wills_at_stop() == wills_at_stop and not result.is_stopping()
  claim result.limits == limits and result.links.is_empty() and result.kept_sessions.is_empty()
  claim every subject: Topic { result.retained.latest(subject) is none }

  stop: StopStage = if wills_at_stop { :ready } else { :off }
  Broker { limits, access, stop, retained: Retained(limits.max_retained) }
}

const client_changed = Notify.new()

// This is woken when the client has output, when its outbox is closed or flushed, enters a burst or
// stops holding anyone back, when a stop begins, and when it leaves.
pub fn changes_to(client: ClientId) -> Notify {
  by_id = client_changed.derive_from_text(client.id)
  if client.user is some(name) { by_id.derive_from_text(name) } else { by_id }
}

// ## Coming and going

pub fn Broker.has_users(self) -> Bool { @access is :only(_) }

pub fn Broker.refusal(self, client: ClientId, password: Hash?, will: Frozen<Message>?) -> Refusal? {
  @access.refusal(client, password, will)
}

// `in_use` means that another connection has the id. That one is told to end, so try again once it
// has left. `displaced` is the client whose session was discarded to make room.
pub type Admission =
  | accepted(displaced: ClientId?)
  | in_use
  | too_many_sessions
  | refused(Refusal)
  | stopping

pub fn Broker.connect(
  edit self,
  client: ClientId,
  password: Hash?,
  is_clean_session: Bool,
  will: Frozen<Message>?,
) -> Admission {
  spec resumes = not is_clean_session and (old @kept_sessions).has(client)
  spec is_full = old @kept_sessions.size >= old @limits.max_kept_sessions
  spec needs_room = not is_clean_session and not resumes and is_full

  // Without its user's password, a client changes nothing, whatever id it gives.
  spec has_password = (old @access).admits(client, password)
  spec has_bad_will = will is some(last) and not (old @access).may_write(client, last.topic)
  claim (result is :refused(_)) == (not has_password or has_bad_will)
  claim if result is :refused(why) {
    identical(self, old self) and why.code == if has_password { 5 } else { 4 }
  }

  claim (result is :stopping) == (result is not :refused(_) and (old self).is_stopping())
  claim (result is :too_many_sessions)
    == (result is not :refused(_) | :stopping
      and needs_room
      and every other in old @kept_sessions { (old @links).has(other) })
  claim if result is :accepted(_) { not (old @links).has(client) and @will_of(client) == will }
  claim if result is :accepted(_) and is_clean_session { @subscriptions.count(client) == 0 }
  claim if result is :too_many_sessions | :stopping { identical(self, old self) }
  claim if result is :in_use {
    @links.has(client) and was_closed((old @links).get(client), :replaced, @links.get(client))
  }

  // One session gives way if there's no other room, and it's that of the client who left first.
  spec loser = if result is :accepted(other) { other } else { none }
  claim (loser is not none) == (result is :accepted(_) and needs_room)
  claim if loser is some(other) {
    (old @away).left_first(other) and @has_empty_session(other) and not @kept_sessions.has(other)
  }

  claim every other: ClientId {
    other == client
      or (identical(@links.get(other), (old @links).get(other))
        and (other == loser or keeps_session(old self, other, self)))
  }

  // No other client costs a connected one its session.
  claim every other, _ in old @links { keeps_session(old self, other, self) }

  // A new connection is sent its CONNACK, and nothing that was meant for an earlier one.
  claim if result is :accepted(_) and Outgoing.accepted(resumes).weight() <= @limits.max_backlog {
    @links.get(client) is some(link)
      and link.outbox.waiting() == [:accepted(resumes)]
      and not link.outbox.is_closed()
  }

  // A session is resumed whole, or else it begins empty.
  claim if result is :accepted(_) and not resumes {
    @has_empty_session(client) and @kept_sessions.has(client) == not is_clean_session
  } else {
    keeps_session(old self, client, self)
  }

  if @refusal(client, password, will) is some(why) { return :refused(why) }
  if @is_stopping() { return :stopping }
  is_resumed = not is_clean_session and @kept_sessions.has(client)
  var displaced: ClientId? = none
  if not is_clean_session and not is_resumed and @kept_sessions.size >= @limits.max_kept_sessions {
    displaced = @away.longest() else return :too_many_sessions
  }

  if edit @links.get(client) is some(earlier) {
    earlier.outbox.close(:replaced)
    return :in_use
  }

  if displaced is some(other) { @end_session(other) }
  if not is_resumed { @end_session(client) }
  if not is_clean_session { @kept_sessions.add(client) }
  var output = Outbox(@limits.max_backlog, changes_to(client))
  output.push(:accepted(is_resumed))
  @links[client] = Link { outbox: output, will }
  @subscriptions.arrive(client)
  @away.remove(client)
  :accepted(displaced)
}

fn Broker.end_session(edit self, client: ClientId) {
  claim @has_empty_session(client) and not @kept_sessions.has(client)
  claim leaves_others_alone(old self, client, self)

  @kept_sessions.swap_remove(client)
  @away.remove(client)
  @subscriptions.remove_client(client)
  _ = @unreleased.swap_remove(client)
}

pub fn Broker.cancel_will(edit self, client: ClientId) {
  claim @will_of(client) is none
  claim identical(@links.get(client)?.outbox, (old @links).get(client)?.outbox)
  claim leaves_others_alone(old self, client, self)

  if edit @links.get(client) is some(link) { link.will = none }
}

// The will that would be published if the client left now.
spec fn Broker.allowed_will(self, client: ClientId) -> Frozen<Message>? {
  will = try @will_of(client)
  if @access.may_write(client, will.topic) { will } else { none }
}

pub fn Broker.will_topic(self, client: ClientId) -> Topic? {
  claim result == @allowed_will(client)?.topic

  will = try (try @links.get(client)).will
  if @access.may_write(client, will.topic) { will.topic } else { none }
}

// Whether the others got the client's will if it had one that it may write, and otherwise nothing.
spec fn was_will_published(before: Broker, client: ClientId, after: Broker) -> Bool {
  if before.allowed_will(client) is some(will) {
    was_retained(before, will, after)
      and every other: ClientId { other == client or was_delivered(before, will, after, other) }
  } else {
    identical(after.retained, before.retained) and every other: ClientId {
      other == client or identical(after.links.get(other), before.links.get(other))
    }
  }
}

// Publishes the client's will, if it still has one and may write it. Only its own connection calls
// this, as it ends.
pub fn Broker.leave(edit self, client: ClientId) {
  claim not @links.has(client) and every other in @revoked { (old @revoked).has(other) }
  claim was_will_published(old self, client, self)
  claim every who: ClientId {
    if who == client and not (old @kept_sessions).has(client) {
      @has_empty_session(client) and not @kept_sessions.has(client)
    } else {
      keeps_session(old self, who, self)
    }
  }

  claim if (old @links).has(client) and @kept_sessions.has(client) { @away.left_last(client) }

  @subscriptions.depart(client)
  @revoked.swap_remove(client)
  if @links.swap_remove(client) is some(link) {
    if @kept_sessions.has(client) { @away.add(client) }
    if link.will is some(will) and @access.may_write(client, will.topic) { @distribute(will) }
  }

  @may_hold_back.swap_remove(client)
  if not @kept_sessions.has(client) { @end_session(client) }
  changes_to(client).wake_all()
}

// ## Publishing the wills at a stop

pub fn Broker.has_wills_at_stop(self) -> Bool { @stop is not :off }
pub fn Broker.stop_stage(self) -> StopStage { @stop }
fn Broker.is_stopping(self) -> Bool { @stop is :begun(_) | :hurried(_) }

// The wills are in memory already, and there's no time to pace them. So the queues lose their
// limit, and one subscriber can't make another miss a will.
pub fn Broker.begin_stop(edit self, now: MonotonicTime) {
  claim if old @stop is :ready { @stop == :begun(now) } else { identical(self, old self) }
  claim every client: ClientId { keeps_output((old @links).get(client), @links.get(client)) }

  if @stop is not :ready { return }
  @stop = :begun(now)
  for client, edit link in @links {
    link.outbox.lift_limit()
    changes_to(client).wake_all()
  }
}

// A client that's held back isn't being read, so its will couldn't be published.
pub fn Broker.hurry(edit self) {
  claim if old @stop is :begun(began) {
    @stop == :hurried(began)
  } else {
    identical(self, old self)
  }

  claim every client: ClientId { keeps_output((old @links).get(client), @links.get(client)) }

  :begun(since) = @stop else return
  @stop = :hurried(since)
  for _, edit link in @links { link.outbox.end_pacing() }
}

// No goodbye can come from the client now, so its will is due.
pub fn Broker.cut_off(edit self, client: ClientId) {
  claim identical(
    @links.get(client),
    (old @links).get(client).map(link => Link { ..link, is_cut_off: true }),
  )
  claim leaves_others_alone(old self, client, self)

  if edit @links.get(client) is some(link) { link.is_cut_off = true }
}

pub fn Broker.due_wills(self) -> List<ClientId> {
  claim every client: ClientId {
    result.has(client) == (@is_cut_off(client) and @will_of(client) is not none)
  }

  @links.filter_map((client, link) => {
    if link.will is not none and link.is_cut_off { client } else { none }
  })
}

// Publishes the will as `leave` would, but the client stays, to be sent the others.
pub fn Broker.publish_will(edit self, client: ClientId) {
  claim @will_of(client) is none
  claim identical(@links.get(client)?.outbox, (old @links).get(client)?.outbox)
  claim was_will_published(old self, client, self)

  // In a stop, no subscriber misses it for being behind, by any amount that a machine could hold.
  claim if @is_stopping() and (old self).allowed_will(client) is some(last) {
    every other, before in old @links {
      if other != client
          and (old self).is_receiver(other, last.topic)
          and not before.outbox.is_closed()
          and before.outbox.backlog() < 1 << 50 {
        @links.get(other) is some(after)
          and after.outbox.waiting() == before.outbox.waiting() + [:publish(last)]
          and not after.outbox.is_closed()
      }
    }
  }

  edit link = @links.get(client) else return
  will = link.will.take() else return
  if @access.may_write(client, will.topic) { @distribute(will, left_out: client) }
}

// Closes every outbox, unless a message or a will may be still to come. Returns whether it did.
pub fn Broker.finish_stop(edit self) -> Bool {
  // While any client is still being read, its messages have to be able to reach every queue.
  claim result == every _, link in old @links { link.is_cut_off and link.will is none }
  claim if result {
    every client: ClientId {
      was_closed((old @links).get(client), :stopped, @links.get(client))
    }
  } else {
    identical(self, old self)
  }

  if @links.any((_, link) => not link.is_cut_off or link.will is not none) { return false }

  for _, edit link in @links { link.outbox.close(:stopped) }
  true
}

// ## Changing the users

spec fn was_revoked(before: Broker, client: ClientId, after: Broker) -> Bool {
  after.has_empty_session(client)
    and not after.kept_sessions.has(client)
    and was_closed(before.links.get(client), :revoked, after.links.get(client))
    and after.revoked.has(client) == before.links.has(client)
}

spec fn was_spared(before: Broker, client: ClientId, after: Broker) -> Bool {
  identical(after.links.get(client), before.links.get(client))
    and keeps_session(before, client, after)
    and after.revoked.has(client) == before.revoked.has(client)
}

// Rights are looked up for each message, so the new ones apply to everyone from this step on.
pub fn Broker.replace_users(edit self, take users: Users) {
  claim @access is :only(known) and identical(known, old users)
  claim every client: ClientId {
    if ((old @links).has(client) or (old @kept_sessions).has(client))
        and not (old @access).keeps_password(client, @access) {
      was_revoked(old self, client, self)
    } else {
      was_spared(old self, client, self)
    }
  }

  earlier = replace(edit @access, :only(users))
  var lapsed = Set<ClientId>()
  add_lapsed(edit lapsed, @subscriptions.present, earlier, @access)
  add_lapsed(edit lapsed, @kept_sessions, earlier, @access)
  for client in lapsed {
    invariant every who: ClientId {
      if lapsed.has(who) and not _rest.has(who) {
        was_revoked(old self, who, self)
      } else {
        was_spared(old self, who, self)
      }
    }

    @revoke(client)
  }

  // A sender may be waiting for a subscriber that can't read its message any more.
  for subscriber in @may_hold_back { changes_to(subscriber).wake_all() }
}

fn add_lapsed(edit lapsed: Set<ClientId>, clients: Set<ClientId>, before: Access, after: Access) {
  claim every client: ClientId {
    lapsed.has(client)
      == ((old lapsed).has(client)
        or (clients.has(client) and not before.keeps_password(client, after)))
  }

  for client in clients {
    if not before.keeps_password(client, after) { lapsed.add(client) }
  }
}

// An outbox keeps only the first reason for closing it, so it can't stand in for `revoked`.
fn Broker.revoke(edit self, client: ClientId) {
  claim was_revoked(old self, client, self)
  claim every other: ClientId { other == client or was_spared(old self, other, self) }

  @end_session(client)
  edit link = @links.get(client) else return
  link.outbox.close(:revoked)
  @revoked.add(client)
}

// ## Messages

spec fn was_published(before: Broker, published: Frozen<Message>, after: Broker) -> Bool {
  was_retained(before, published, after)
    and every client: ClientId { was_delivered(before, published, after, client) }
}

spec fn was_retained(before: Broker, published: Frozen<Message>, after: Broker) -> Bool {
  if published.should_retain {
    retained.was_updated(before.retained, published, after.retained)
  } else {
    identical(after.retained, before.retained)
  }
}

spec fn Broker.is_receiver(self, client: ClientId, subject: Topic) -> Bool {
  @subscriptions.wants(client, subject) and @access.may_read(client, subject)
}

// Whether the client got one copy if it wants the message and may read it, and nothing otherwise.
spec fn was_delivered(
  before: Broker,
  published: Frozen<Message>,
  after: Broker,
  client: ClientId,
) -> Bool {
  if before.is_receiver(client, published.topic) {
    got_one_copy(before.links.get(client), :publish(published), after.links.get(client))
  } else {
    identical(after.links.get(client), before.links.get(client))
  }
}

spec fn got_one_copy(before: Link?, item: Outgoing, after: Link?) -> Bool {
  earlier = before else return after is none
  after is some(later)
    and later.will == earlier.will
    and outbox.was_pushed(earlier.outbox, item, later.outbox)
}

pub fn Broker.may_publish(self, client: ClientId, subject: Topic) -> Bool {
  not @revoked.has(client) and @access.may_write(client, subject)
}

// `no_room` is for a message that should be retained, and doesn't fit.
pub type Verdict = taken | forbidden | no_room

fn Broker.judge(self, client: ClientId, published: Message) -> Verdict {
  claim (result is :forbidden)
    == (@revoked.has(client) or not @access.may_write(client, published.topic))
  claim if result is not :forbidden {
    (result is :taken) == (not published.should_retain or @retained.has_room_for(published))
  }

  if not @may_publish(client, published.topic) { return :forbidden }
  if published.should_retain and not @retained.has_room_for(published) { :no_room } else { :taken }
}

pub fn Broker.publish(edit self, client: ClientId, published: Frozen<Message>) -> Verdict {
  claim result == (old self).judge(client, published.value)
  claim if result is :taken {
    was_published(old self, published, self)
  } else {
    identical(self, old self)
  }

  verdict = @judge(client, published.value)
  if verdict is :taken { @distribute(published) }
  verdict
}

// Returns whether this is the connection's first message to be dropped for lack of a right.
pub fn Broker.note_drop(edit self, client: ClientId) -> Bool {
  claim identical(self, Broker { ..old self, links: @links })
  claim identical(@links.get(client)?.outbox, (old @links).get(client)?.outbox)
  claim leaves_others_alone(old self, client, self)

  edit link = @links.get(client) else return false
  not @revoked.has(client) and not replace(edit link.has_had_drop, true)
}

fn Broker.is_unreleased(self, client: ClientId, packet_id: u16) -> Bool {
  @unreleased.get(client) is some(ids) and ids.has(packet_id)
}

// Whether every QoS 2 message is as far along as it was, apart from this one.
spec fn changes_only_id(before: Broker, client: ClientId, packet_id: u16, after: Broker) -> Bool {
  every who: ClientId {
    every id: u16 {
      (who == client and id == packet_id)
        or after.is_unreleased(who, id) == before.is_unreleased(who, id)
    }
  }
}

// Like `publish`, for QoS 2. Until its packet id is released, the message is taken for a repeat if
// it comes again [4.3.3]. So one that was forbidden stays dropped, whatever the rights are by then.
pub fn Broker.publish_once(
  edit self,
  client: ClientId,
  packet_id: u16,
  published: Frozen<Message>,
) -> Verdict {
  spec is_repeat = (old self).is_unreleased(client, packet_id)
  claim (result is not :no_room) == @is_unreleased(client, packet_id)
  claim result == if is_repeat { :taken } else { (old self).judge(client, published.value) }
  claim if result is :taken and not is_repeat {
    was_published(old self, published, self)
  } else if result is :forbidden {
    identical(@links, old @links) and identical(@retained, old @retained)
  } else {
    identical(self, old self)
  }

  claim changes_only_id(old self, client, packet_id, self)

  if @is_unreleased(client, packet_id) { return :taken }
  verdict = @judge(client, published.value)
  if verdict is :taken { @distribute(published) }
  if verdict is not :no_room { @unreleased.get_or_insert(client, Set()).add(packet_id) }
  verdict
}

pub fn Broker.release(edit self, client: ClientId, packet_id: u16) {
  claim not @is_unreleased(client, packet_id) and changes_only_id(old self, client, packet_id, self)
  claim got_one_copy(
    (old @links).get(client),
    :acknowledged(:pubcomp, packet_id),
    @links.get(client),
  )
  claim leaves_others_alone(old self, client, self)

  if edit @unreleased.get(client) is some(ids) { ids.swap_remove(packet_id) }
  @reply(client, :acknowledged(:pubcomp, packet_id))
}

fn Broker.distribute(edit self, published: Frozen<Message>, left_out: ClientId? = none) {
  claim was_retained(old self, published, self)
  claim every client: ClientId {
    if client == left_out {
      identical(@links.get(client), (old @links).get(client))
    } else {
      was_delivered(old self, published, self, client)
    }
  }

  if published.should_retain { @retained.update(published) }
  receivers = @subscriptions.subscribers(published.topic)
  for receiver in receivers {
    invariant every client: ClientId {
      if receivers.has(client)
          and not _rest.has(client)
          and client != left_out
          and @access.may_read(client, published.topic) {
        got_one_copy((old @links).get(client), :publish(published), @links.get(client))
      } else {
        identical(@links.get(client), (old @links).get(client))
      }
    }

    if receiver == left_out or not @access.may_read(receiver, published.topic) { continue }
    edit link = @links.get(receiver) else continue
    link.outbox.forward(published)
    if link.outbox.holds_back_senders() { @may_hold_back.add(receiver) }
  }
}

// A filter that the client has no room for is refused, and the others are still granted. The
// retained messages are queued in the same step, so no newer message can come before them.
pub fn Broker.subscribe(edit self, client: ClientId, packet_id: u16, filters: [Filter]) {
  claim every filter in filters {
    @subscriptions.has(client, filter) or @subscriptions.count(client) >= @limits.max_filters
  }

  claim every filter in filters {
    if (old @subscriptions).has(client, filter) { @subscriptions.has(client, filter) }
  }

  claim changes_only(old @subscriptions, client, filters, @subscriptions)
  claim leaves_others_alone(old self, client, self)
  claim if (old @links).get(client) is some(before) and @links.get(client) is some(after) {
    outbox.were_pushed(before.outbox, @answer_subscribe(client, packet_id, filters), after.outbox)
  }

  // A client that stays connected is sent just the right answer, however that was worked out.
  claim if (old @links).get(client) is some(before)
      and @links.get(client) is some(after)
      and not after.outbox.is_closed() {
    before.outbox.waiting().is_prefix_of(after.outbox.waiting())
      and @is_answer(
        client,
        packet_id,
        filters,
        after.outbox.waiting()[before.outbox.waiting().size..],
      )
  }

  for filter in filters {
    if @subscriptions.count(client) < @limits.max_filters { @subscriptions.add(client, filter) }
  }

  answer = @answer_subscribe(client, packet_id, filters)
  if edit @links.get(client) is some(link) { link.outbox.push_all(answer) }
}

// Whether `answer` is a SUBACK that says which filters the client has, and then the latest retained
// message of each topic that one of those matches and that it may read, once, and nothing else.
spec fn Broker.is_answer(
  self,
  client: ClientId,
  packet_id: u16,
  filters: [Filter],
  answer: [Outgoing],
) -> Bool {
  answer.first() is some(:subscribed(id, were_granted))
    and id == packet_id
    and were_granted == filters.map(filter => @subscriptions.has(client, filter))
    and (every at in 1..answer.size {
      answer[at] is :replay(kept)
        and @retained.latest(kept.topic) == kept
        and @is_asked_for(client, filters, kept.topic)
        and every before in 1..at { answer[before] != answer[at] }
    })
    and every subject: Topic {
      if @retained.latest(subject) is some(kept) and @is_asked_for(client, filters, subject) {
        answer.has(:replay(kept))
      }
    }
}

spec fn Broker.is_asked_for(self, client: ClientId, filters: [Filter], subject: Topic) -> Bool {
  @access.may_read(client, subject) and any filter in filters {
    @subscriptions.has(client, filter) and topic.is_match(filter, subject)
  }
}

fn Broker.answer_subscribe(
  self,
  client: ClientId,
  packet_id: u16,
  filters: [Filter],
) -> List<Outgoing> {
  claim @is_answer(client, packet_id, filters, result)

  were_granted = filters.map(filter => @subscriptions.has(client, filter))
  found = @retained.matching(filters.filter(filter => @subscriptions.has(client, filter)))
  readable = found.filter(kept => @access.may_read(client, kept.topic))
  prove every subject: Topic {
    if @retained.latest(subject) is some(kept) and @is_asked_for(client, filters, subject) {
      kept.topic.levels == subject.levels
        and found.has(kept)
        and @access.may_read(client, kept.topic)
        and readable.has(kept)
    }
  }

  [Outgoing.subscribed(packet_id, were_granted)] + readable.map(kept => Outgoing.replay(kept))
}

// Whether every subscription is as it was, apart from the client's with these filters.
spec fn changes_only(
  before: Subscriptions,
  client: ClientId,
  filters: [Filter],
  after: Subscriptions,
) -> Bool {
  every who: ClientId {
    every what: Filter {
      (who == client and filters.has(what)) or after.has(who, what) == before.has(who, what)
    }
  }
}

pub fn Broker.unsubscribe(edit self, client: ClientId, packet_id: u16, filters: [Filter]) {
  claim every filter in filters { not @subscriptions.has(client, filter) }
  claim changes_only(old @subscriptions, client, filters, @subscriptions)
  claim got_one_copy(
    (old @links).get(client),
    :acknowledged(:unsuback, packet_id),
    @links.get(client),
  )
  claim leaves_others_alone(old self, client, self)

  for filter in filters { @subscriptions.remove(client, filter) }
  @reply(client, :acknowledged(:unsuback, packet_id))
}

// ## Output

pub fn Broker.reply(edit self, client: ClientId, item: Outgoing) {
  claim got_one_copy((old @links).get(client), item, @links.get(client))
  claim leaves_others_alone(old self, client, self)

  if edit @links.get(client) is some(link) { link.outbox.push(item) }
}

spec fn was_closed(before: Link?, ending: Ending, after: Link?) -> Bool {
  earlier = before else return after is none
  after is some(later) and outbox.was_closed(earlier.outbox, ending, later.outbox)
}

// Stops adding to the client's output, and tells its connection to end.
pub fn Broker.close(edit self, client: ClientId, ending: Ending) {
  claim was_closed((old @links).get(client), ending, @links.get(client))
  claim leaves_others_alone(old self, client, self)

  if edit @links.get(client) is some(link) { link.outbox.close(ending) }
}

pub fn Broker.ending(self, client: ClientId) -> Ending? { (try @links.get(client)).outbox.ending }

pub fn Broker.is_closing(self, client: ClientId) -> Bool {
  @links.get(client) is some(link) and link.outbox.is_closed()
}

// In a stop, that's so while its outbox is still open.
pub fn Broker.is_told_to_end(self, client: ClientId) -> Bool {
  @is_stopping() or @is_closing(client)
}

pub fn Broker.has_output(self, client: ClientId) -> Bool {
  @links.get(client) is some(link) and not link.outbox.is_empty()
}

pub fn Broker.take_output(edit self, client: ClientId) -> List<Outgoing> {
  claim if (old @links).get(client) is some(before) {
    @links.get(client) is some(after) and outbox.was_taken(before.outbox, result, after.outbox)
  } else {
    result.is_empty()
  }

  claim leaves_others_alone(old self, client, self)

  edit link = @links.get(client) else return []
  batch = link.outbox.take_batch()
  if not link.outbox.holds_back_senders() { @may_hold_back.swap_remove(client) }
  batch
}

pub fn Broker.is_flushed(self, client: ClientId) -> Bool {
  @links.get(client) is some(link) and link.outbox.backlog() == 0
}

// ## Pacing

pub fn Broker.is_in_burst(self, client: ClientId) -> Bool {
  @links.get(client) is some(link) and link.outbox.is_in_burst()
}

fn Broker.holds_back_senders(self, client: ClientId) -> Bool {
  @links.get(client) is some(link) and link.outbox.holds_back_senders()
}

// Whether a message to the topic has to wait for this subscriber.
pub fn Broker.holds_up(self, subscriber: ClientId, subject: Topic) -> Bool {
  @holds_back_senders(subscriber) and @access.may_read(subscriber, subject)
}

// One of the clients that a message to the topic has to wait for.
pub fn Broker.subscriber_to_wait_for(self, subject: Topic) -> ClientId? {
  claim if result is some(client) {
    @holds_back_senders(client) and @is_receiver(client, subject)
  } else {
    every client: ClientId {
      not (@holds_back_senders(client) and @is_receiver(client, subject))
    }
  }

  if @may_hold_back.is_empty() { return none }
  for client in @subscriptions.subscribers(subject) {
    if @holds_up(client, subject) { return client }
  }

  none
}

// The client was too slow between these times. Once that has used up the patience, its senders go
// on without it, and it's closed if it reaches the limit on its backlog.
pub fn Broker.report_slow_write(
  edit self,
  client: ClientId,
  start: MonotonicTime,
  end: MonotonicTime,
) {
  claim keeps_output((old @links).get(client), @links.get(client))
  claim leaves_others_alone(old self, client, self)

  edit link = @links.get(client) else return
  if link.outbox.is_in_burst() and not @patience.spend(start, end) {
    link.outbox.excuse()
    @may_hold_back.swap_remove(client)
  }
}

pub fn Broker.holds_back_subscribe(self, client: ClientId) -> Bool {
  @links.get(client) is some(link) and link.outbox.holds_back_subscribe()
}

pub fn Broker.report_stuck(edit self, client: ClientId) {
  claim not @holds_back_subscribe(client)
    and keeps_output((old @links).get(client), @links.get(client))
  claim leaves_others_alone(old self, client, self)

  if edit @links.get(client) is some(link) { link.outbox.mark_stuck() }
}

spec fn keeps_output(before: Link?, after: Link?) -> Bool {
  earlier = before else return after is none
  after is some(later)
    and later.outbox.waiting() == earlier.outbox.waiting()
    and later.outbox.backlog() == earlier.outbox.backlog()
    and later.outbox.ending == earlier.outbox.ending
}

// ## Measuring, for the rules about memory

pub fn Broker.is_connected(self, client: ClientId) -> Bool { @links.has(client) }

pub fn Broker.connection_count(self) -> Size { @links.size }

pub fn Broker.has_kept_session(self, client: ClientId) -> Bool { @kept_sessions.has(client) }

// The most memory that it takes to bring the client's session back.
pub fn Broker.weight_to_resume(self, client: ClientId) -> Size {
  if @kept_sessions.has(client) { @subscriptions.weight_in_index(client) } else { 0 }
}

pub fn Broker.retained_count(self) -> Size { @retained.count() }

pub fn Broker.unreleased_count(self, client: ClientId) -> Size {
  @unreleased.get(client)?.size else 0
}

pub fn Broker.backlog(self, client: ClientId) -> Int { @links.get(client)?.outbox.backlog() else 0 }

// Of all that's retained or queued. A message counts again for each queue that it's in.
pub fn Broker.message_weight(self) -> Size {
  var weight = Size(@retained.weight)
  for _, link in @links {
    weight = Size.of(weight + link.outbox.backlog()) else panic("no machine could queue so much")
  }

  weight
}

pub fn Broker.clients_behind_by(self, weight: Int) -> List<ClientId> {
  claim every client: ClientId {
    result.has(client) == (@links.get(client) is some(link) and link.outbox.backlog() > weight)
  }

  @links.filter_map((client, link) => if link.outbox.backlog() > weight { client } else { none })
}

pub fn Broker.times_emptied(self, client: ClientId) -> Int? {
  (try @links.get(client)).outbox.times_emptied
}

pub fn Broker.is_stuck(self, client: ClientId) -> Bool {
  @links.get(client) is some(link) and link.outbox.is_stuck
}
