// The whole broker, with a users file.
import codec
import net
import runtime
import sha256
import tasks
import server/scenarios { checkpoint }
import ./main
import ./scene { ask, closes, dial, receive, say_goodbye, send, time_burst, with_broker, write }
import ./wire {
  accepted, disconnect, field, ping, pong, publish, publish_with_id, pubrec, retain, subscribe,
  subscribed,
}

const fleet = """
  # Pumps
  user pump1 c592df4a86933b92addc9842402ddf198c638ea9be58916ee6e3734e1e3152f8
    read cmd/1/#
    write fleet/1/#
  user pump2 93915a0a4bf8f634cb1856494dd4304472ad46b9827f541f76b6761c49cc55b0
    read cmd/2/#
    write fleet/2/#

  user dash a1159e9df3670d549d04524532629f5477ceb7deec9b45e47e8c009506ecb2c8
    read fleet/#
    read fleet/+/status
    write cmd/#
  """

table Account | password: Str {
  pump1       | "pw1"
  pump2       | "pw2"
  dash        | "pwd"
}

const arguments: List<Text> = scene.listen + ["--users", "users"]

fn with_users(file: Str, scenario: fn(), flags: List<Text> = []) {
  scenarios.run(main.main, autostart: false, files: [("users", file.bytes)], () => {
    scenarios.start(arguments + flags)
    scenario()
  })
}

fn hash(password: Str) -> Text { codec.hex(sha256.sha256(password)) }

fn is_refused(bytes: [u8], code: u8) -> Bool {
  was_refused = closes("stranger", bytes, [0x20, 2, 0, code])
  scenarios.close("stranger")
  was_refused
}

const clean: u8 = 0x02
const kept: u8 = 0x00

// A CONNECT. If `will` is a topic, the will says "off" there.
fn hello(name: Str, password: Str, id: Str = "p", flags: u8 = clean, will: Str = "") -> List<u8> {
  credentials = field(name) + field(password)
  if will.is_empty() { return wire.connect(id, flags | 0xC0, rest: credentials) }
  wire.connect(id, flags | 0xC4, rest: concat([field(will), field("off"), credentials]))
}

// Opens a connection that has the same name as its user, and the id "p".
fn sign_in(account: Account, flags: u8 = clean, will: Str = "") {
  expect send(account.name, hello(account.name, account.password, "p", flags, will)) == accepted
}

// Signs in, and subscribes to a filter that brings no retained messages.
fn sign_in_and_watch(account: Account, filter: Str) {
  sign_in(account)
  expect send(account.name, subscribe([filter])) == subscribed([0])
}

// ## Signing in

test "a connection that's refused takes no id, clears no session and leaves no will"
    with scenarios {
  with_users(fleet, () => {
    since = checkpoint()
    sign_in(:pump1, kept, "fleet/1/status")
    sign_in_and_watch(:dash, "#")
    will = field("fleet/2/status") + field("off")
    expect is_refused(wire.connect("p", 0x06, rest: will), 4)
    expect is_refused(wire.connect("p", 0x86, rest: will + field("pump1")), 4)
    expect is_refused(hello("pump1", "pw2", will: "fleet/2/status"), 4)
    expect is_refused(hello("nobody", "pw1", will: "fleet/2/status"), 4)
    expect is_refused(hello("pump1", "pw1", will: "fleet/2/status"), 5)
    expect is_refused(hello("pump1", hash("pw1")), 4)
    expect send("pump1", ping) == pong
    expect receive("dash") == []
    expect send("again", hello("pump1", "pw1", flags: kept)) == wire.resumed
    expect since.was_logged("user nobody: the name or the password is wrong")
    expect since.was_logged("user pump1: it may not write its will's topic")
    for secret in ["pw1", "pw2"] {
      expect not since.was_logged(secret) and not since.was_logged(hash(secret))
    }
  })
}

test "a name and a password have to be exact" with scenarios {
  with_users(fleet, () => {
    for password in ["pw1 ", "pw1\n", "pw1\0", " pw1", "PW1"] {
      expect is_refused(hello("pump1", password), 4)
    }

    for name in ["Pump1", "pump1 "] { expect is_refused(hello(name, "pw1"), 4) }
    sign_in(:pump1)
  })
}

test "codes 4 and 5 come before codes 2 and 3" with scenarios {
  with_users(fleet, () => {
    runtime.simulate_memory_shortage(true)
    size = each(0, 1, 1025)
    id = "x".repeat(size)
    expect is_refused(hello("pump1", "pw2", id, kept, "fleet/2/status"), 4)
    expect is_refused(hello("pump1", "pw1", id, kept, "fleet/2/status"), 5)
    expect is_refused(hello("pump1", "pw1", id, kept), if size == 1 { 3 } else { 2 })
  })
}

test "a missing password isn't an empty one" with scenarios {
  with_users("user guest {hash("")}", () => {
    expect is_refused(wire.connect("p", 0x82, rest: field("guest")), 4)
    expect send("guest", hello("guest", "")) == accepted
  })
}

test "two users with the same id are two clients" with scenarios {
  with_users(fleet, () => {
    sign_in_and_watch(:dash, "fleet/#")
    sign_in(:pump1, kept, "fleet/1/status")
    expect send("pump1", subscribe(["cmd/#"])) == subscribed([0])
    sign_in(:pump2, kept)
    expect send("pump1", publish_with_id(0x34, "fleet/1/t", "1")) == pubrec
    expect send("pump2", publish_with_id(0x34, "fleet/2/t", "2")) == pubrec
    expect receive("dash") == publish("fleet/1/t", "1") + publish("fleet/2/t", "2")
    for pump in ["pump1", "pump2"] { say_goodbye(pump) }
    expect closes("pump2", hello("pump2", "pw2") + disconnect, accepted)
    expect send("pump1", hello("pump1", "pw1", flags: kept)) == wire.resumed
    expect send("dash", publish("cmd/1/valve", "open")) == []
    expect receive("pump1") == publish("cmd/1/valve", "open")
  })
}

test "a user may have many clients, and take over from its own" with scenarios {
  with_users(fleet, () => {
    for id in ["a", "b"] { expect send(id, hello("pump1", "pw1", id)) == accepted }
    for name in ["c", "d"] { expect send(name, hello("pump1", "pw1", "")) == accepted }
    expect send("again", hello("pump1", "pw1", "a")) == accepted
    expect closes("a", [])
    for name in ["b", "c", "d"] { expect send(name, ping) == pong }
  })
}

test "with no users file, credentials are ignored and everyone shares the ids" with scenarios {
  with_broker(() => {
    sign_in(:pump1, kept)
    expect send("pump2", hello("pump2", "anything", flags: kept)) == wire.resumed
    expect closes("pump1", [])
  })
}

test "an empty file lets nobody in" with scenarios {
  with_users("", () => expect is_refused(each(wire.connect("p"), hello("pump1", "pw1")), 4))
}

test "the broker doesn't start with a file that's bad or missing" with scenarios {
  scenarios.run(main.main, autostart: false, () => {
    is_missing = each(false, true)
    if not is_missing {
      scenarios.write_file("users", fleet.replace("cmd/1/#", "cmd/#/1"))
    }

    run = scenarios.run_command(arguments.join(" "))
    expect run.exit_code == 1 and run.stdout == ""
    expect run.stderr.contains(if is_missing { "no such file" } else { "line 3: the filter" })
  })
}

// ## Reading

test "any filter is granted, but brings only what the user may read" with scenarios {
  with_users(fleet, () => {
    sign_in(:dash)
    expect send("dash", retain("cmd/1/valve", "open") + retain("cmd/2/valve", "shut")) == []
    sign_in(:pump1)
    expect send("pump1", subscribe(["#", "cmd/2/#"]))
      == subscribed([0, 0]) + retain("cmd/1/valve", "open")
    expect send("pump1", subscribe(["cmd/2/valve"])) == subscribed([0])
    expect send("dash", subscribe(["#"])) == subscribed([0])
    expect send("pump1", publish("fleet/1/status", "on")) == []
    expect receive("dash") == publish("fleet/1/status", "on")
  })
}

test "a will goes only to those that may read it" with scenarios {
  with_users(fleet, () => {
    sign_in_and_watch(:dash, "#")
    sign_in_and_watch(:pump2, "#")
    sign_in(:pump1, will: "fleet/1/status")
    scenarios.close("pump1")
    expect receive("dash") == publish("fleet/1/status", "off")
    expect receive("pump2") == []
  })
}

// Enough to make a subscriber's senders wait, under the real limits.
fn burst_to(name: Str) -> List<u8> {
  List.filled(10, publish(name, List.filled(1 << 20, u8(1)))).join([])
}

// How long pump2 takes to send to a topic, while dash is held back because pump1 isn't reading.
fn time_beside_held_sender(name: Str) -> Duration {
  sign_in_and_watch(:pump1, "#")
  (dash, pump2) = (dial(hello("dash", "pwd")), dial(hello("pump2", "pw2")))
  (held, beside) = tasks.all(
    () => time_burst(dash, burst_to("cmd/1/x")),
    () => {
      _ = tasks.sleep(500ms)
      time_burst(pump2, burst_to(name))
    },
  )

  expect held > 1.4s
  beside
}

test "a subscriber that's behind holds back only the messages that it may read" with scenarios {
  with_users(fleet, () => expect time_beside_held_sender("fleet/2/t") < 100ms)
}

// ## Writing

fn drops_logged(since: scenarios.Checkpoint) -> Int {
  since.log_lines().count(line => line.contains("dropping a message"))
}

test "a forbidden message is acknowledged and dropped, even when memory is short" with scenarios {
  with_users(fleet, () => {
    since = checkpoint()
    for account in Account.all { sign_in(account) }
    expect send("pump2", retain("fleet/2/t", "21")) == []
    expect send("dash", subscribe(["fleet/#"])) == subscribed([0]) + retain("fleet/2/t", "21")
    runtime.simulate_memory_shortage(each(false, true))
    expect send("pump1", publish_with_id(0x33, "fleet/2/t", "99")) == [0x40, 2, 0, 7]
    expect send("pump1", publish_with_id(0x35, "fleet/2/t", "98")) == pubrec
    expect send("pump1", retain("fleet/2/t", "") + [0x62, 2, 0, 7]) == [0x70, 2, 0, 7]
    runtime.simulate_memory_shortage(false)
    expect send("pump1", publish("fleet/1/t", "20")) == []
    expect receive("dash") == publish("fleet/1/t", "20")
    expect send("dash", subscribe(["fleet/#"])) == subscribed([0]) + retain("fleet/2/t", "21")
    expect drops_logged(since) == 1
    expect since.was_logged("from p (user pump1): it may not write fleet/2/t")
  })
}

test "a client's next connection has its first dropped message logged too" with scenarios {
  with_users(fleet, () => {
    since = checkpoint()
    for name in ["1", "2"] {
      _ = send(name, hello("pump1", "pw1", flags: kept) + publish("cmd/1/x", "") + publish("x", ""))
    }

    expect drops_logged(since) == 2
  })
}

test "a forbidden message waits for no subscriber" with scenarios {
  with_users(fleet, () => expect time_beside_held_sender("cmd/1/x") < 100ms)
}

// ## Reloading

fn hang_up(file: Str) { scenarios.reload_config([("users", file.bytes)]) }

fn reload(file: Str, timeout: Duration = 1s) {
  since = checkpoint()
  hang_up(file)
  expect scenarios.becomes_true(timeout, () => since.was_logged("users reloaded"))
}

fn with_new_password() -> Text { fleet.replace(hash("pw1"), hash("new")) }

test "new rights apply to open connections, and bring no retained messages" with scenarios {
  with_users(fleet, () => {
    sign_in_and_watch(:pump1, "cmd/#")
    sign_in(:dash)
    expect send("dash", retain("cmd/2/valve", "shut")) == []
    reload(fleet.replace("cmd/1/#", "cmd/2/#") + "\nuser pump3 {hash("pw3")}")
    expect send("pump1", ping) == pong
    expect send("dash", publish("cmd/1/x", "a") + publish("cmd/2/x", "b")) == []
    expect receive("pump1") == publish("cmd/2/x", "b")
    expect send("pump1", subscribe(["cmd/#"])) == subscribed([0]) + retain("cmd/2/valve", "shut")
    expect send("pump3", hello("pump3", "pw3")) == accepted
  })
}

test "a user that's removed or has a new password loses its connections and sessions"
    with scenarios {
  with_users(fleet, () => {
    retained_will: u8 = 0x20
    sign_in(:pump1, kept | retained_will, "fleet/1/status")
    sign_in(:pump2, kept | retained_will, "fleet/2/status")
    for n in [1, 2] {
      expect send("pump{n}", retain("fleet/{n}/status", "on")) == []
    }

    expect closes("away", hello("pump1", "pw1", "away", kept) + disconnect, accepted)
    scenarios.close("away")
    _ = send("dash", hello("dash", "pwd") + subscribe(["fleet/#"]))
    reload(with_new_password().replace("user pump2", "user another"))
    for pump in ["pump1", "pump2"] { expect closes(pump, []) }
    expect receive("dash") == publish("fleet/1/status", "off")
    expect send("dash", subscribe(["fleet/2/#"]))
      == subscribed([0]) + retain("fleet/2/status", "on")
    expect is_refused(hello("pump1", "pw1"), 4) and is_refused(hello("pump2", "pw2"), 4)
    for id in ["p", "away"] { expect send(id, hello("pump1", "new", id, kept)) == accepted }
  })
}

test "a file that's bad or missing changes nothing, but an empty one removes everyone"
    with scenarios {
  with_users(fleet, () => {
    sign_in(:dash)
    since = checkpoint()
    hang_up(fleet.cut_text("user dash").0.replace("cmd/1/#", "cmd/#/1"))
    expect send("dash", ping) == pong
    scenarios.remove_file("users")
    scenarios.reload_config([])
    expect send("dash", ping) == pong
    expect since.was_logged("line 3") and since.was_logged("no such file")
    expect not since.was_logged("users reloaded")
    expect send("second", hello("dash", "pwd", "second")) == accepted
    reload("")
    expect closes("dash", []) and is_refused(hello("dash", "pwd"), 4)
  })
}

test "a will is published only if its user may write it at that moment" with scenarios {
  with_users(fleet, () => {
    sign_in_and_watch(:dash, "#")
    sign_in(:pump1, will: "fleet/1/status")
    reload(fleet.replace("write fleet/1/#", ""))
    is_given_back = each(false, true)
    if is_given_back { reload(fleet) }
    scenarios.close("pump1")
    expect receive("dash") == if is_given_back { publish("fleet/1/status", "off") } else { [] }
  })
}

test "a QoS 2 message that was dropped stays so if it's repeated under new rights" with scenarios {
  with_users(fleet, () => {
    sign_in_and_watch(:dash, "#")
    sign_in(:pump1)
    expect send("pump1", publish_with_id(0x34, "fleet/2/t", "x")) == pubrec
    reload(fleet.replace("fleet/1/#", "fleet/#"))
    expect send("pump1", publish_with_id(0x3C, "fleet/2/t", "x")) == pubrec
    expect receive("dash") == []
  })
}

// Sends the packet every 40 ms, which keeps a connection that's told to end being read.
fn chatter(socket: net.Conn, bytes: [u8], count: Int) {
  for _ in 0..count { write(socket, bytes, after: 40ms) }
}

test "only a revoked connection's goodbye counts, even if its password is put back" with scenarios {
  with_users(fleet, () => {
    sign_in_and_watch(:dash, "#")
    says_goodbye = each(false, true)
    pump = dial(hello("pump1", "pw1", "p", kept, "fleet/1/status"))
    _ = tasks.all(
      () => {
        chatter(pump, ping, 25)
        chatter(pump, retain("fleet/1/t", "late") + subscribe(["#"]), 1)
        if says_goodbye { chatter(pump, disconnect, 1) }
      },
      () => {
        reload(with_new_password())
        reload(fleet)
      },
    )

    scenarios.wait(1s)
    expect receive("dash") == if says_goodbye { [] } else { publish("fleet/1/status", "off") }
    expect send("dash", subscribe(["#"])) == subscribed([0])
    sign_in(:pump1, kept)
    expect send("pump1", publish("fleet/1/t", "back")) == []
    expect receive("dash") == publish("fleet/1/t", "back")
  })
}

test "a reload during a takeover shuts out both connections" with scenarios {
  with_users(fleet, () => {
    sign_in_and_watch(:dash, "#")
    pump = dial(hello("pump1", "pw1"))
    (_, reply, _) = tasks.all(
      () => {
        chatter(pump, ping, 25)
        chatter(pump, publish("fleet/1/t", "late"), 1)
      },
      () => scenarios.write_bytes("again", hello("pump1", "pw1"), 3s).bytes(),
      () => {
        _ = tasks.sleep(300ms)
        reload(with_new_password())
      },
    )

    expect reply == [0x20, 2, 0, 4]
    expect receive("dash") == []
  })
}

// Reloads while dash is held back by pump1, which isn't reading. Returns how long dash's burst
// took.
fn reload_beside_held_sender(file: Str) -> Duration {
  sign_in_and_watch(:pump1, "#")
  dash = dial(hello("dash", "pwd"))
  for _ in 0..8 { write(dash, publish("cmd/1/x", List.filled(1 << 20, u8(1)))) }

  start = Clock.monotonic()
  (waited, _) = tasks.all(
    () => {
      _ = ask(dash, retain("cmd/1/held", "x") + ping)
      Clock.monotonic() - start
    },
    () => {
      _ = tasks.sleep(500ms)
      reload(file)
    },
  )

  waited
}

test "a sender goes on as soon as its subscriber may no longer read the message" with scenarios {
  with_users(fleet, () => {
    expect 500ms <= reload_beside_held_sender(fleet.replace("read cmd/1/#", "")) < 600ms
  })
}

test "a message that's held back during a reload is judged by the new file" with scenarios {
  with_users(fleet, () => {
    file = each(fleet.replace("write cmd/#", ""), fleet.replace(hash("pwd"), hash("new")))
    expect reload_beside_held_sender(file) > 1s
    expect send("reader", hello("pump1", "pw1", "reader") + subscribe(["#"]))
      == accepted + subscribed([0])
  })
}

test "reloads that leave a user as it was cost its clients nothing" with scenarios {
  with_users(fleet, () => {
    sign_in_and_watch(:dash, "#")
    expect closes("away", hello("pump2", "pw2", "away", kept) + disconnect, accepted)
    scenarios.close("away")
    sign_in(:pump1)
    reading = publish("fleet/2/t", "21")
    _ = simulate(only: [], () => tasks.map(["a", "reload", "b"], name => {
      if name == "reload" {
        // The simulation may start the task that reads the file some seconds late.
        reload(with_new_password().replace(hash("pw2"), hash("pw2").upper_ascii()), timeout: 1m)
      } else {
        expect send(name, hello("pump2", "pw2", name) + reading + ping) == accepted + pong
      }
    }))

    expect receive("dash") == reading + reading
    expect send("away", hello("pump2", "pw2", "away", kept)) == wire.resumed
  })
}

// ## Stopping

test "a stop sends a subscriber only the wills that it may read" with scenarios {
  file = fleet.replace("read fleet/#", "read fleet/1/#").replace("read fleet/+/status", "")
  with_users(
    file,
    () => {
      sign_in(:pump1, will: "fleet/1/status")
      sign_in(:pump2, will: "fleet/2/status")
      sign_in_and_watch(:dash, "#")
      scenarios.send_sigterm()
      expect closes("dash", [], publish("fleet/1/status", "off"))
    },
    flags: ["--wills-at-stop"],
  )
}
