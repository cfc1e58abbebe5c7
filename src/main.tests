// The helpers that the tests in scenes/ share. Those run the real main on a simulated network and
// clock, so a wait takes no time and a race can be repeated. Each node's connection is named after
// it.
import net
import tasks
import server/scenarios { connect_to, send_sigterm, wait, write_bytes }

pub fn with_relay(scenario: fn()) {
  settings: List<Text> = ["--listen", "127.0.0.1:8090", "--control", "127.0.0.1:9000"]
  scenarios.run(main, settings: settings, () => {
    connect_to("control", 9000)
    scenario()
  })
}

// Writes on the named connection, which stays open, and returns what arrives within a second.
pub fn say(connection: Str, text: Str) -> Text {
  write_bytes(connection, text, 1s).bytes().utf8_lossy()
}

pub fn hear(connection: Str) -> Text { say(connection, "") }

pub fn command(line: Str) -> Text { say("control", "{line}\n") }

pub fn dial_in(names: [Str]) {
  for name in names { expect say(name, "node {name}\n") == "ok\n" }
}

// Has a node send these, one at a time.
pub fn send_each(name: Str, contents: [Str]) {
  for content in contents {
    expect say(name, "send {content}\n").starts_with("sent {name}:")
  }
}

// Call it before a long wait, since a controller has to speak within its first minute.
pub fn keep_controller_alive() { expect command("held") == "ok 0\n" }

// c hears b before a, and then answers.
pub const recorded = """
  sent a:1 c vote 1
  sent b:1 c vote 2
  delivered b:1
  delivered a:1
  sent c:1 a result 21
  ok 5
  """

pub fn with_replay(options: Str, history: Str, scenario: fn()) {
  with_relay(() => {
    dial_in(["a", "b", "c"])
    expect command("replay {options}\n{history}") == "ok\n"
    scenario()
  })
}

pub type LastLine = to_other | to_self | ping | nonsense

// Has a write these lines while the relay is stuck in delivering b:1 to it. b:2 is next in line.
// It's a plain socket, since a named connection reads whenever it writes.
pub fn write_while_behind(lines: [u8]) -> net.Conn {
  a = net.connect("127.0.0.1", 8090)
  a.add("node a\n")
  dial_in(["b"])
  _ = say("b", "send a bulk {"x".repeat(70_000)}\nsend a next\n")
  a.add(lines)
  wait(1s)  // A simulated reset, unlike one on Linux, loses what the relay has yet to read.
  a
}

pub fn read_to_end(socket: net.Conn) -> Text {
  var heard = List<u8>()
  while socket.next() is some(bytes) { heard.append(bytes) }
  heard.utf8_lossy()
}

// What a client does with its own connection, once it has written all that it's going to.
pub type Departure = stays | closes_sending_side | closes

pub fn depart(socket: net.Conn, departure: Departure) {
  match departure {
    :stays => {}
    :closes_sending_side => Net.shutdown(socket)
    :closes => Net.close(socket)
  }
}

// What others do that ends a node's session.
pub type Takeover = newer_connection | reset | crash

// Returns the reply that the newer connection or the controller gets.
pub fn take_over_a(takeover: Takeover) -> Text {
  reply = match takeover {
    :newer_connection => say("new", "node a\n")
    :reset => command("reset")
    :crash => command("crash a")
  }

  expect reply.contains("ok")  // within a second, however far behind the old connection is
  reply
}

pub type Ending = departs(Departure) | taken_over(Takeover) | shutdown

// Returns a takeover's reply, and otherwise nothing.
pub fn end_connection_of_a(a: net.Conn, ending: Ending) -> Text {
  match ending {
    :departs(departure) => depart(a, departure)
    :taken_over(takeover) => return take_over_a(takeover)
    :shutdown => send_sigterm()
  }

  ""
}

test "a reset ends a connection, with whatever it had left" with scenarios {
  with_relay(() => {
    a = write_while_behind("send b stale\n")
    _ = command("reset")
    expect say("new", "node a\n").starts_with("ok\n")
    Net.close(a)
    wait(1s)
    expect say("new", "send b fresh\n") == "sent a:1\n"
  })
}

test "a crash disconnects a node, and later messages wait for it" with scenarios {
  with_relay(() => {
    dial_in(["a", "b"])
    send_each("a", ["b x 1"])
    expect hear("b") == "message a:1 x 1\n"
    expect command("crash b") == "ok 0\n"
    goodbye = write_bytes("b", "", 1s)
    expect goodbye.bytes() == "error session_ended\n" and goodbye.is_closed()

    send_each("a", ["b x 2"])
    expect command("held") == "message a:2 b x held queued\nok 1\n"
    expect say("new", "node b\n") == "ok\nmessage a:2 x 2\n"
  })
}

test "a crash drops what's queued for its node, and not what a trigger holds" with scenarios {
  with_relay(() => {
    dial_in(["a"])
    _ = command("on a b y hold")
    send_each("a", ["b x", "b y", "b x", "c x"])
    expect command("crash b") == "ok 2\n"
    expect command("crash b") == "ok 0\n"
    expect command("messages").lines() == [
      "message a:1 b x dropped controller",
      "message a:2 b y held trigger 1",
      "message a:3 b x dropped controller",
      "message a:4 c x held queued",
      "ok 4",
    ]

    dial_in(["b"])
    expect say("b", "ping\n") == "pong\n"
    expect command("release a:2") == "ok\n"
    expect hear("b") == "message a:2 y\n"
  })
}

test "a crashed node's own messages go on, and it keeps its numbers and its clock" with scenarios {
  with_relay(() => {
    dial_in(["a", "b"])
    send_each("b", ["c x"])
    send_each("a", ["b w"])
    expect hear("b") == "message a:1 w\n"
    expect command("crash b") == "ok 0\n"
    expect say("c", "node c\n") == "ok\nmessage b:1 x\n"
    expect say("new", "node b\nsend c y\n") == "ok\nsent b:2\n"
    expect command("history b:2").lines()
      == ["sent b:1 c x", "sent a:1 b w", "delivered a:1", "sent b:2 c y", "ok 4"]
  })
}

test "a crash drops what a replay is keeping back, and ends a wait for it" with scenarios {
  history = "sent a:1 b x\nsent a:2 b y\ndelivered a:2\ndelivered a:1\nsent b:1 a z\nok 5"
  with_replay("", history, () => {
    send_each("a", ["b x"])
    connect_to("waiter", 9000)
    expect say("waiter", "wait message a:1 5000\n") == ""
    expect command("crash b") == "ok 1\n"
    expect hear("waiter") == "ok dropped controller\n"

    expect say("new", "node b\n") == "ok\n"
    send_each("a", ["b y"])
    expect hear("new") == "message a:2 y\n"
    expect command("wait replay 0").lines()
      == ["expected delivered a:1", "got dropped controller", "ok diverged 3 of 5"]
  })
}

test "a crash takes one name, and isn't an action for triggers" with scenarios {
  with_relay(() => {
    expect command("crash nobody") == "ok 0\n"
    line = each("crash", "crash *", "crash a b", "on a b x crash b")
    reply = write_bytes("control", "{line}\n", 1s)
    expect reply.bytes() == "error bad_line\n" and reply.is_closed()
  })
}

test "a crash replies with its node's last lines handled, though the node has stopped reading"
    with scenarios {
  with_relay(() => {
    a = write_while_behind("send c last\nsend a timer\nsend c unended")
    listing = """
      message b:1 a bulk delivered
      message b:2 a next dropped controller
      message a:1 c last held queued
      message a:2 a timer dropped controller
      ok 4
      """
    expect command("crash a\nmessages") == "ok 2\n{listing}\n"

    a.add("\nsend c late\n")
    expect read_to_end(a).ends_with("x\nerror session_ended\n")
    expect command("messages") == "{listing}\n"
  })
}

test "when crashes race with senders and a restart, each message is heard or counted, once"
    with scenarios {
  with_relay(() => {
    older = write_while_behind("send a timer\n".repeat(3))
    connect_to("other", 9000)
    writes = [
      ("control", "crash a\n"),
      ("new", "node a\n"),
      ("b", "send a x\n".repeat(3)),
      ("other", "crash a\n"),
    ]

    replies = simulate(only: [], () => tasks.map(writes, ((name, lines)) => say(name, lines)))
    counts = [0, 3].map(at => replies[at].trim_prefix("ok ").trim().to_int() else panic("no count"))
    var heard = read_to_end(older) + replies[1] + say("last", "node a\n")
    if not replies[1].ends_with("error session_ended\n") { heard.add(hear("new")) }

    listing = command("messages")
    expect listing.count("dropped controller") == counts.sum()
    expect listing.count("delivered") == heard.count("message")
    expect counts.sum() + heard.count("message") == 8
  })
}

test "a reset lists what it drops, disconnects the nodes and starts a new run" with scenarios {
  with_relay(() => {
    dial_in(["a"])
    _ = say("a", "send b vote\n")
    expect command("reset") == "message a:1 b vote dropped reset\nok 1\n"
    expect hear("a") == "error session_ended\n"
    expect command("messages") == "ok 0\n"
    dial_in(["b"])
    expect say("new", "node a\nsend c beat\n") == "ok\nsent a:1\n"
  })
}

test "a wait for a message that a reset drops isn't told that it was delivered" with scenarios {
  with_relay(() => {
    dial_in(["a"])
    _ = say("a", "send b old\n")
    connect_to("waiter", 9000)
    expect say("waiter", "wait message a:1 60000\n") == ""
    expect command("reset") == "message a:1 b old dropped reset\nok 1\n"
    _ = say("new", "node a\nsend a new\n")
    expect hear("waiter") == "error no_such_message\n"
  })
}

test "a reset ends every wait, whatever the next run does with the same ids" with scenarios {
  (question, answer) = each(
    ("message a:1", "error no_such_message\n"),
    ("message a:2", "error no_such_message\n"),
    ("trigger 1 2", "error no_such_trigger\n"),
    ("replay", "error no_replay\n"),
  )
  replay = "replay\nsent a:1 a x\ndelivered a:1\nok 2"
  next_run = "on a * * {each("hold", "notify", "drop")}\n{replay}"
  with_relay(() => {
    _ = command("on a * * hold\n{replay}")
    if each(true, false) { _ = say("a", "node a\nsend a x\n") }
    connect_to("waiter", 9000)
    expect say("waiter", "wait {question} 60000\n") == ""

    // The next run may be set up before the waiter's task has run.
    if each(true, false) {
      _ = command("reset\n{next_run}")
    } else {
      _ = command("reset")
      _ = command(next_run)
    }

    _ = say("new", "node a\n" + "send a x\n".repeat(each(0..3)))
    expect hear("waiter") == answer
  })
}

table Wait | line: Str                  | error: Str {
  message  | "wait message a:1 60000\n" | "error no_such_message\n"
  trigger  | "wait trigger 1 1 60000\n" | "error no_such_trigger\n"
  replay   | "wait replay 60000\n"      | "error no_replay\n"
}

table Leftover | text: Str {
  cut          | "cut a b\n"
  trigger      | "on * * * drop\n"
  replay       | "replay\nsent a:1 b x\nok 1\n"
  reset        | "reset\n"
  crash        | "crash a\n"
  wait         | "wait message a:9 10\n"
  blank        | "\n"
  unended      | "isolate a"
}

test "nothing that's written behind a wait acts on the run after the reset that ends it" (
  kind: Wait,
  leftovers: List<Leftover>,
  is_written_later: Bool,
  departure: Departure,
) with scenarios {
  rest = leftovers.map(leftover => leftover.text).join("")
  with_relay(() => {
    _ = command("on a * * hold\nreplay\n{recorded}")
    waiter = net.connect("127.0.0.1", 9000)
    waiter.add(if is_written_later { "{kind.line}" } else { kind.line + rest })
    wait(1s)
    if is_written_later { waiter.add(rest) }
    depart(waiter, departure)
    expect command("reset\ncut c d") == "ok 0\nok\n"
    dial_in(["a", "b"])
    send_each("a", ["b x"])
    expect hear("b") == "message a:1 x\n"
    expect command("cuts\nwait replay 0\noff 1")
      == "cut c d\nok 1\nerror no_replay\nerror no_such_trigger\n"

    if departure is :closes { return }
    var last_line = if rest.is_empty() { "" } else { "error session_ended\n" }
    if departure is :stays and rest.is_empty() {
      waiter.add("held\n")
      Net.shutdown(waiter)
      last_line = "ok 0\n"
    }

    expect read_to_end(waiter) == kind.error + last_line
  })
}
