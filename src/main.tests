// The helpers that the tests in scenes/ share. Those run the real main on a simulated network and
// clock, so a wait takes no time and a race can be repeated. Each node's connection is named after
// it.
import net
import server/scenarios { connect_to, send_sigterm, wait, write_bytes }

pub fn with_relay(scenario: fn()) {
  settings: List<Text> = ["--listen", "127.0.0.1:8090", "--control", "127.0.0.1:9000"]
  scenarios.run(main, settings: settings, () => {
    connect_to("control", 9000)
    scenario()
  })
}

// Writes on the named connection, which stays open, and returns what arrives within a second.
pub fn say(connection: Str, text: Str) -> Text {
  write_bytes(connection, text, 1s).bytes().utf8_lossy()
}

pub fn hear(connection: Str) -> Text { say(connection, "") }

pub fn command(line: Str) -> Text { say("control", "{line}\n") }

pub fn dial_in(names: [Str]) {
  for name in names { expect say(name, "node {name}\n") == "ok\n" }
}

// Has a node send these, one at a time.
pub fn send_each(name: Str, contents: [Str]) {
  for content in contents {
    expect say(name, "send {content}\n").starts_with("sent {name}:")
  }
}

// Call it before a long wait, since a controller has to speak within its first minute.
pub fn keep_controller_alive() { expect command("held") == "ok 0\n" }

// c hears b before a, and then answers.
pub const recorded = """
  sent a:1 c vote 1
  sent b:1 c vote 2
  delivered b:1
  delivered a:1
  sent c:1 a result 21
  ok 5
  """

pub fn with_replay(options: Str, history: Str, scenario: fn()) {
  with_relay(() => {
    dial_in(["a", "b", "c"])
    expect command("replay {options}\n{history}") == "ok\n"
    scenario()
  })
}

pub type LastLine = to_other | to_self | ping | nonsense

// Has a write these lines while the relay is stuck in delivering b:1 to it. b:2 is next in line.
// It's a plain socket, since a named connection reads whenever it writes.
pub fn write_while_behind(lines: [u8]) -> net.Conn {
  a = net.connect("127.0.0.1", 8090)
  a.add("node a\n")
  dial_in(["b"])
  _ = say("b", "send a bulk {"x".repeat(70_000)}\nsend a next\n")
  a.add(lines)
  wait(1s)  // A simulated reset, unlike one on Linux, loses what the relay has yet to read.
  a
}

pub fn read_to_end(socket: net.Conn) -> Text {
  var heard = List<u8>()
  while socket.next() is some(bytes) { heard.append(bytes) }
  heard.utf8_lossy()
}

// What a client does with its own connection, once it has written all that it's going to.
pub type Departure = stays | closes_sending_side | closes

pub fn depart(socket: net.Conn, departure: Departure) {
  match departure {
    :stays => {}
    :closes_sending_side => Net.shutdown(socket)
    :closes => Net.close(socket)
  }
}

// What others do that ends a node's session.
pub type Takeover = newer_connection | reset | crash

// Returns the reply that the newer connection or the controller gets.
pub fn take_over_a(takeover: Takeover) -> Text {
  reply = match takeover {
    :newer_connection => say("new", "node a\n")
    :reset => command("reset")
    :crash => command("crash a")
  }

  expect reply.contains("ok")  // within a second, however far behind the old connection is
  reply
}

pub type EndCause = departs(Departure) | taken_over(Takeover) | shutdown

// Returns a takeover's reply, and otherwise nothing.
pub fn end_connection_of_a(a: net.Conn, cause: EndCause) -> Text {
  match cause {
    :departs(departure) => depart(a, departure)
    :taken_over(takeover) => return take_over_a(takeover)
    :shutdown => send_sigterm()
  }

  ""
}
