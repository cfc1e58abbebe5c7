// The helpers that the tests in scenes/ share. Those run the real main on a simulated network and
// clock, so a wait takes no time and a race can be repeated. Each node's connection is named after
// it.
import net
import tasks
import server/scenarios { connect_to, send_sigterm, wait, write_bytes }

pub fn with_relay(scenario: fn()) {
  settings: List<Text> = ["--listen", "127.0.0.1:8090", "--control", "127.0.0.1:9000"]
  scenarios.run(main, settings: settings, () => {
    connect_to("control", 9000)
    scenario()
  })
}

// Writes on the named connection, which stays open, and returns what arrives within a second.
pub fn say(connection: Str, text: Str) -> Text {
  write_bytes(connection, text, 1s).bytes().utf8_lossy()
}

pub fn hear(connection: Str) -> Text { say(connection, "") }

pub fn command(line: Str) -> Text { say("control", "{line}\n") }

pub fn dial_in(names: [Str]) {
  for name in names { expect say(name, "node {name}\n") == "ok\n" }
}

// Has a node send these, one at a time.
pub fn send_each(name: Str, contents: [Str]) {
  for content in contents {
    expect say(name, "send {content}\n").starts_with("sent {name}:")
  }
}

// Call it before a long wait, since a controller has to speak within its first minute.
pub fn keep_controller_alive() { expect command("held") == "ok 0\n" }

// c hears b before a, and then answers.
pub const recorded = """
  sent a:1 c vote 1
  sent b:1 c vote 2
  delivered b:1
  delivered a:1
  sent c:1 a result 21
  ok 5
  """

pub fn with_replay(options: Str, history: Str, scenario: fn()) {
  with_relay(() => {
    dial_in(["a", "b", "c"])
    expect command("replay {options}\n{history}") == "ok\n"
    scenario()
  })
}

pub type LastLine = to_other | to_self | ping | nonsense

// Has a write these lines while the relay is stuck in delivering b:1 to it. b:2 is next in line.
// It's a plain socket, since a named connection reads whenever it writes.
pub fn write_while_behind(lines: [u8]) -> net.Conn {
  a = net.connect("127.0.0.1", 8090)
  a.add("node a\n")
  dial_in(["b"])
  _ = say("b", "send a bulk {"x".repeat(70_000)}\nsend a next\n")
  a.add(lines)
  wait(1s)  // A simulated reset, unlike one on Linux, loses what the relay has yet to read.
  a
}

pub fn read_to_end(socket: net.Conn) -> Text {
  var heard = List<u8>()
  while socket.next() is some(bytes) { heard.append(bytes) }
  heard.utf8_lossy()
}

// What a client does with its own connection, once it has written all that it's going to.
pub type Departure = stays | closes_sending_side | closes

pub fn depart(socket: net.Conn, departure: Departure) {
  match departure {
    :stays => {}
    :closes_sending_side => Net.shutdown(socket)
    :closes => Net.close(socket)
  }
}

// What others do that ends a node's session.
pub type Takeover = newer_connection | reset | crash

// Returns the reply that the newer connection or the controller gets.
pub fn take_over_a(takeover: Takeover) -> Text {
  reply = match takeover {
    :newer_connection => say("new", "node a\n")
    :reset => command("reset")
    :crash => command("crash a")
  }

  expect reply.contains("ok")  // within a second, however far behind the old connection is
  reply
}

pub type Ending = departs(Departure) | taken_over(Takeover) | shutdown

// Returns a takeover's reply, and otherwise nothing.
pub fn end_connection_of_a(a: net.Conn, ending: Ending) -> Text {
  match ending {
    :departs(departure) => depart(a, departure)
    :taken_over(takeover) => return take_over_a(takeover)
    :shutdown => send_sigterm()
  }

  ""
}

test "a reset ends a connection, with whatever it had left" with scenarios {
  with_relay(() => {
    a = write_while_behind("send b stale\n")
    _ = command("reset")
    expect say("new", "node a\n").starts_with("ok\n")
    Net.close(a)
    wait(1s)
    expect say("new", "send b fresh\n") == "sent a:1\n"
  })
}

test "a history has what could have influenced a message, and nothing else" with scenarios {
  with_relay(() => {
    dial_in(["a", "b", "c", "d"])
    _ = command("cut a c\non d b * hold")
    _ = say("d", "send b held\n")
    _ = say("a", "send c lost 1\nsend b heard 2\nsend d later 3\n")
    _ = say("b", "send c passed\n")
    _ = command("release all")
    _ = say("c", "send a chosen\n")
    expect command("history c:1").lines() == [
      "sent a:1 c lost 1",
      "sent a:2 b heard 2",
      "delivered a:2",
      "sent b:1 c passed",
      "delivered b:1",
      "sent c:1 a chosen",
      "ok 6",
    ]

    expect command("clock c:1") == "ok a:2 b:1 c:1\n"
    expect command("history d:1\nclock d:1") == "sent d:1 b held\nok 1\nok d:1\n"
    expect command("history c:2\nclock c:2") == "error no_such_message\n".repeat(2)
  })
}

test "lines that reach the relay before a delivery aren't influenced by it" with scenarios {
  with_relay(() => {
    _ = say("a", "node a\nsend b waiting\n")
    expect say("b", "node b\nsend c x\nsend c y\n")
      == "ok\nsent b:1\nsent b:2\nmessage a:1 waiting\n"
    expect command("clock b:2") == "ok b:2\n"
  })
}

test "a replay enforces a recorded order on nodes that race, and then freezes the run"
    with scenarios {
  with_relay(() => {
    dial_in(["a", "b", "c"])
    expect command("replay\n{recorded}") == "ok\n"
    sends = [("a", "send c vote 1\nsend c extra\n"), ("b", "send c vote 2\n")]
    _ = simulate(only: [], () => tasks.map(sends, ((name, lines)) => say(name, lines)))
    expect hear("c") == "message b:1 vote 2\nmessage a:1 vote 1\n"
    expect command("wait replay 0") == "expected sent c:1 a result 21\nok waiting 4 of 5\n"

    expect command("wait replay 60000") == ""
    _ = say("c", "send a result 21\n")
    expect hear("control") == "ok finished 5 of 5\n"
    expect command("held")
      == "message a:2 c extra held queued\nmessage c:1 a result held queued\nok 2\n"

    expect command("resume\nresume") == "ok\nerror no_replay\n"
    expect hear("c") == "message a:2 extra\n" and hear("a") == "message c:1 result 21\n"
  })
}

test "a replay wakes an idle node when a step elsewhere makes its message the next" with scenarios {
  with_relay(() => {
    dial_in(["a", "b"])
    _ = command("replay\nsent a:1 b x\nsent a:2 c y\ndelivered a:2\ndelivered a:1\nok 4")
    _ = say("a", "send b x\nsend c y\n")
    expect hear("b") == ""
    expect say("c", "node c\n") == "ok\nmessage a:2 y\n"
    expect hear("b") == "message a:1 x\n"
  })
}

test "a message isn't called early until the replay has passed it" with scenarios {
  with_relay(() => {
    dial_in(["a", "b"])
    _ = command("replay\nsent a:1 b x\ndelivered a:1\nsent a:2 b y\nsent b:1 a z\nok 4")
    _ = say("b", "send a z\n")
    _ = say("a", "send b x\n")
    expect command("wait replay 0") == "expected sent a:2 b y\nok waiting 2 of 4\n"
    _ = say("a", "send b y\n")
    expect command("wait replay 0") == "early b:1\nok finished 4 of 4\n"
  })
}

test "a replay reports the first step that differs, and delivers no more" with scenarios {
  with_relay(() => {
    dial_in(["a", "b", "c"])
    _ = command("replay\n{recorded}")
    other = each("c vote 9", "c veto 2", "a vote 2")
    _ = say("b", "send {other}\n")
    _ = say("a", "send c vote 1\n")
    expect command("wait replay 60000").lines()
      == ["expected sent b:1 c vote 2", "got sent b:1 {other}", "ok diverged 1 of 5"]
    expect hear("c") == ""
  })
}

test "a replay can ignore bodies, and points out a message that was sent early" with scenarios {
  with_relay(() => {
    dial_in(["a", "b", "c"])
    _ = command("replay ignoring bodies\n{recorded}")
    _ = say("c", "send a result none\n")
    _ = say("a", "send c vote 8\n")
    _ = say("b", "send c vote 9\n")
    expect hear("c") == "message b:1 vote 9\nmessage a:1 vote 8\n"
    expect command("wait replay 0") == "early c:1\nok finished 5 of 5\n"
  })
}

test "a replay waits for a held message, and doesn't take one across a cut" with scenarios {
  with_relay(() => {
    dial_in(["a", "b", "c"])
    _ = command("on b c * hold\nreplay\n{recorded}")
    _ = say("a", "send c vote 1\n")
    _ = say("b", "send c vote 2\n")
    expect command("wait replay 0") == "expected delivered b:1\nok waiting 2 of 5\n"
    _ = command("cut a c\nrelease b:1")
    expect hear("c") == "message b:1 vote 2\n"
    expect command("wait replay 0")
      == "expected delivered a:1\ngot dropped cut\nok diverged 3 of 5\n"
  })
}

test "a second replay replaces the first, and its ids are shown as `history` writes them"
    with scenarios {
  with_relay(() => {
    expect command("replay\nsent a:1 b x\nok 1") == "ok\n"
    expect command("replay\nsent c:01 d y\nok 1") == "ok\n"
    expect command("wait replay 0") == "expected sent c:1 d y\nok waiting 0 of 1\n"
    expect command("counterpart a:1") == "error no_such_message\n"
    expect command("counterpart c:1") == "error not_yet_sent\n"
  })
}

test "what the recording lost goes out on `resume`, unless it's dropped first" with scenarios {
  with_replay("", "sent a:1 b x\nsent a:2 b y\nsent a:3 b z\ndelivered a:3\nok 4", () => {
    send_each("a", ["b x", "b y", "b z"])
    expect command("wait replay 5000") == "ok finished 4 of 4\n"
    expect hear("b") == "message a:3 z\n"
    expect command("drop a:1\nresume") == "ok\nok\n"
    expect hear("b") == "message a:2 y\n"
    expect command("held") == "ok 0\n"
  })
}

test "a replay needs a new run and a sound history" with scenarios {
  with_relay(() => {
    _ = say("a", "node a\nsend b x\n")
    expect command("replay\n{recorded}\nwait replay 0") == "error run_has_begun\nerror no_replay\n"
    reply = write_bytes("control", "replay\nsent a:1 b x\ndelivered a:2\nreset\n", 1s)
    expect reply.bytes() == "error bad_history 2\n" and reply.is_closed()
  })
}

const beat_and_write = """
  sent a:1 b beat 1
  delivered a:1
  sent a:2 b write x
  delivered a:2
  sent b:1 a ack x
  ok 5
  """

test "extra timed messages shift no others, and are kept back until `resume`" with scenarios {
  with_replay("timed beat", beat_and_write, () => {
    send_each("a", ["b beat 7", "b beat 8", "b beat 9", "b write x"])
    expect hear("b") == "message a:1 beat 7\nmessage a:4 write x\n"
    send_each("b", ["a ack x"])
    expect command("wait replay 0") == "ok finished 5 of 5\n"
    expect command("counterpart a:2") == "ok a:4\n"
    expect command("held").lines() == [
      "message a:2 b beat held queued",
      "message a:3 b beat held queued",
      "message b:1 a ack held queued",
      "ok 3",
    ]

    expect command("resume") == "ok\n"
    expect hear("b") == "message a:2 beat 8\nmessage a:3 beat 9\n"
    expect command("counterpart a:2") == "error no_replay\n"
  })
}

test "a timed message that comes late keeps its recorded place" with scenarios {
  with_replay("timed beat", beat_and_write, () => {
    send_each("a", ["b write x"])
    expect command("wait replay 0") == "expected sent a:1 b beat 1\nok waiting 0 of 5\n"
    expect command("counterpart a:1\ncounterpart a:2\ncounterpart a:3").lines()
      == ["error not_yet_sent", "ok a:1", "error no_such_message"]
    send_each("a", ["b beat 7"])
    expect hear("b") == "message a:2 beat 7\nmessage a:1 write x\n"
    send_each("b", ["c nack x"])
    expect command("wait replay 0").lines()
      == ["expected sent b:1 a ack x", "got sent b:1 c nack x", "ok diverged 4 of 5"]
  })
}

test "timed messages are counted for each receiver, and a lost one stays lost" with scenarios {
  history = """
    sent a:1 b beat
    sent a:2 c beat
    delivered a:2
    sent a:3 b beat
    delivered a:3
    sent b:1 c vote
    ok 6
    """
  with_replay("timed beat", history, () => {
    send_each("a", ["c beat", "c beat", "b beat", "b beat"])
    expect hear("c") == "message a:1 beat\n" and hear("b") == "message a:4 beat\n"
    send_each("b", ["c vote"])
    expect command("wait replay 0") == "ok finished 6 of 6\n"
    expect command("counterpart a:1") == "ok a:3\n"
  })
}

test "a dropped counterpart isn't replaced by the next message" with scenarios {
  with_replay("timed beat", beat_and_write, () => {
    _ = command("on a b beat times 1 drop")
    send_each("a", ["b beat 7", "b beat 8", "b write x"])
    expect hear("b") == ""
    expect command("wait replay 0").lines()
      == ["expected delivered a:1", "got dropped trigger 1", "ok diverged 1 of 5"]
  })
}

test "a plain replay has counterparts too, whatever their contents, until it ends" with scenarios {
  with_replay("", beat_and_write, () => {
    send_each("a", [each("b beat 1", "c other")])
    expect command("counterpart a:1\ncounterpart z:1") == "ok a:1\nerror no_such_message\n"
    _ = command(each("resume", "reset"))
    expect command("counterpart a:1") == "error no_replay\n"
  })
}

test "a passing message overtakes those that are kept back, even after a divergence"
    with scenarios {
  with_replay("passing beat", beat_and_write, () => {
    send_each("a", ["b write y", "b beat 7"])
    expect hear("b") == "message a:2 beat 7\n"
    expect command("wait replay 0").lines()
      == ["expected sent a:2 b write x", "got sent a:1 b write y", "ok diverged 0 of 3"]
    expect command("counterpart a:1\ncounterpart a:2") == "error no_such_message\nok a:1\n"
  })
}

test "timed and passing messages are never early, and passing ones go on after the finish"
    with scenarios {
  history = """
    sent a:1 b write x
    delivered a:1
    sent b:1 a beat
    sent b:2 a gossip
    sent b:3 a ack x
    ok 5
    """
  with_replay("ignoring bodies passing gossip timed beat", history, () => {
    send_each("b", ["a beat", "a beat", "a beat", "a ack y"])
    send_each("a", ["b write z"])
    expect command("wait replay 0") == "early b:4\nok finished 4 of 4\n"
    send_each("c", ["a gossip"])
    expect hear("a") == "message c:1 gossip\n"
  })
}

test "a message is early if it didn't wait for a timed one, but not for a passing one"
    with scenarios {
  (option, report) =
    each(("timed", "early b:1\nok finished 3 of 3\n"), ("passing", "ok finished 1 of 1\n"))
  with_replay("{option} beat", "sent a:1 b beat\ndelivered a:1\nsent b:1 a ack\nok 3", () => {
    send_each("b", ["a ack"])
    send_each("a", ["b beat"])
    expect command("wait replay 0") == report
  })
}

test "a node that comes late gets passing and due messages in the order sent or released"
    with scenarios {
  with_replay("passing beat", "sent a:1 d write\ndelivered a:1\nok 2", () => {
    _ = command("on a d * containing slow hold")
    send_each("a", ["d beat slow", "d beat", "d write", "d extra", "d beat"])
    expect command("release a:1") == "ok\n"
    is_resumed = each(true, false)
    if is_resumed { _ = command("resume") }
    extra = if is_resumed { "message a:4 extra\n" } else { "" }
    expect say("d", "node d\nping\n")
      == "ok\nmessage a:2 beat\nmessage a:3 write\n{extra}message a:5 beat\nmessage a:1 beat slow\npong\n"
  })
}

test "triggers, releases, cuts and histories treat a passing message like any other"
    with scenarios {
  with_replay("passing beat", beat_and_write, () => {
    _ = command("on a b beat times 1 hold")
    send_each("a", ["b beat 7", "b beat 8", "b write x"])
    expect command("release a:1\ncut a b") == "ok\nok\n"
    expect hear("b") == "message a:2 beat 8\nmessage a:3 write x\nmessage a:1 beat 7\n"
    send_each("a", ["b beat 9"])
    expect command("wait message a:4 0") == "ok dropped cut\n"
    send_each("b", ["a ack x"])
    expect command("wait replay 0") == "ok finished 3 of 3\n"
    expect command("history b:1").lines() == [
      "sent a:1 b beat 7",
      "sent a:2 b beat 8",
      "delivered a:2",
      "sent a:3 b write x",
      "delivered a:3",
      "delivered a:1",
      "sent b:1 a ack x",
      "ok 7",
    ]
  })
}

test "a cut overtakes no passing or due message that was let go, however many there are"
    with scenarios {
  with_replay("passing beat", "sent a:1 b write\ndelivered a:1\nok 2", () => {
    _ = command("on a * * hold")
    beats = "send b beat\n".repeat(900)
    _ = say("a", each("{beats}send b write\n", "send b write\n{beats}"))
    expect command("release all\ncut a b\nheld") == "ok 901\nok\nok 0\n"
    expect hear("b").count("message") == 901
  })
}

type Extras = Int where 1 <= it <= 6

test "nodes that race send any number of timed and passing messages without shifting others" (
  extras: [Extras; 2],
) with scenarios {
  with_replay("timed beat passing gossip", recorded, () => {
    sends = [("a", 1), ("b", 2)]
    _ = simulate(only: [], () => tasks.map(sends, ((name, vote)) => {
      say(name, "send c beat\nsend c gossip\n".repeat(extras[vote - 1]) + "send c vote {vote}\n")
    }))

    heard = hear("c").lines()
    expect heard.filter(line => not line.ends_with("gossip"))
      == ["message b:{2 * extras[1] + 1} vote 2", "message a:{2 * extras[0] + 1} vote 1"]
    expect heard.size == extras[0] + extras[1] + 2
  })
}

test "a history whose last step would be set aside is refused, and changes nothing" with scenarios {
  with_relay(() => {
    refused = each(
      "replay passing ack\n{beat_and_write}",
      "replay passing x\nsent a:1 b x\nsent a:2 b y\ndelivered a:1\nok 3",
    )
    expect command("{refused}\nwait replay 0") == "error last_step_passes\nerror no_replay\n"
    expect command("replay\n{recorded}\n{refused}\nwait replay 0").lines()
      == ["ok", "error last_step_passes", "expected sent a:1 c vote 1", "ok waiting 0 of 5"]

    _ = say("a", "node a\nsend b x\n")
    expect command(refused) == "error run_has_begun\n"
  })
}

test "a bad option, or a bad step of a passing kind, closes the connection" with scenarios {
  (lines, refusal) = each(
    ("replay timed", "bad_line"),
    ("replay timed *", "bad_line"),
    ("replay timed beat passing beat", "bad_line"),
    ("replay passing beat\nsent a:2 b beat", "bad_history 1"),
  )
  with_relay(() => {
    reply = write_bytes("control", "{lines}\n", 1s)
    expect reply.bytes() == "error {refusal}\n" and reply.is_closed()
  })
}

test "a crash disconnects a node, and later messages wait for it" with scenarios {
  with_relay(() => {
    dial_in(["a", "b"])
    send_each("a", ["b x 1"])
    expect hear("b") == "message a:1 x 1\n"
    expect command("crash b") == "ok 0\n"
    goodbye = write_bytes("b", "", 1s)
    expect goodbye.bytes() == "error session_ended\n" and goodbye.is_closed()

    send_each("a", ["b x 2"])
    expect command("held") == "message a:2 b x held queued\nok 1\n"
    expect say("new", "node b\n") == "ok\nmessage a:2 x 2\n"
  })
}

test "a crash drops what's queued for its node, and not what a trigger holds" with scenarios {
  with_relay(() => {
    dial_in(["a"])
    _ = command("on a b y hold")
    send_each("a", ["b x", "b y", "b x", "c x"])
    expect command("crash b") == "ok 2\n"
    expect command("crash b") == "ok 0\n"
    expect command("messages").lines() == [
      "message a:1 b x dropped controller",
      "message a:2 b y held trigger 1",
      "message a:3 b x dropped controller",
      "message a:4 c x held queued",
      "ok 4",
    ]

    dial_in(["b"])
    expect say("b", "ping\n") == "pong\n"
    expect command("release a:2") == "ok\n"
    expect hear("b") == "message a:2 y\n"
  })
}

test "a crashed node's own messages go on, and it keeps its numbers and its clock" with scenarios {
  with_relay(() => {
    dial_in(["a", "b"])
    send_each("b", ["c x"])
    send_each("a", ["b w"])
    expect hear("b") == "message a:1 w\n"
    expect command("crash b") == "ok 0\n"
    expect say("c", "node c\n") == "ok\nmessage b:1 x\n"
    expect say("new", "node b\nsend c y\n") == "ok\nsent b:2\n"
    expect command("history b:2").lines()
      == ["sent b:1 c x", "sent a:1 b w", "delivered a:1", "sent b:2 c y", "ok 4"]
  })
}

test "a crash drops what a replay is keeping back, and ends a wait for it" with scenarios {
  history = "sent a:1 b x\nsent a:2 b y\ndelivered a:2\ndelivered a:1\nsent b:1 a z\nok 5"
  with_replay("", history, () => {
    send_each("a", ["b x"])
    connect_to("waiter", 9000)
    expect say("waiter", "wait message a:1 5000\n") == ""
    expect command("crash b") == "ok 1\n"
    expect hear("waiter") == "ok dropped controller\n"

    expect say("new", "node b\n") == "ok\n"
    send_each("a", ["b y"])
    expect hear("new") == "message a:2 y\n"
    expect command("wait replay 0").lines()
      == ["expected delivered a:1", "got dropped controller", "ok diverged 3 of 5"]
  })
}

test "a crash takes one name, and isn't an action for triggers" with scenarios {
  with_relay(() => {
    expect command("crash nobody") == "ok 0\n"
    line = each("crash", "crash *", "crash a b", "on a b x crash b")
    reply = write_bytes("control", "{line}\n", 1s)
    expect reply.bytes() == "error bad_line\n" and reply.is_closed()
  })
}

test "a crash replies with its node's last lines handled, though the node has stopped reading"
    with scenarios {
  with_relay(() => {
    a = write_while_behind("send c last\nsend a timer\nsend c unended")
    listing = """
      message b:1 a bulk delivered
      message b:2 a next dropped controller
      message a:1 c last held queued
      message a:2 a timer dropped controller
      ok 4
      """
    expect command("crash a\nmessages") == "ok 2\n{listing}\n"

    a.add("\nsend c late\n")
    expect read_to_end(a).ends_with("x\nerror session_ended\n")
    expect command("messages") == "{listing}\n"
  })
}

test "when crashes race with senders and a restart, each message is heard or counted, once"
    with scenarios {
  with_relay(() => {
    older = write_while_behind("send a timer\n".repeat(3))
    connect_to("other", 9000)
    writes = [
      ("control", "crash a\n"),
      ("new", "node a\n"),
      ("b", "send a x\n".repeat(3)),
      ("other", "crash a\n"),
    ]

    replies = simulate(only: [], () => tasks.map(writes, ((name, lines)) => say(name, lines)))
    counts = [0, 3].map(at => replies[at].trim_prefix("ok ").trim().to_int() else panic("no count"))
    var heard = read_to_end(older) + replies[1] + say("last", "node a\n")
    if not replies[1].ends_with("error session_ended\n") { heard.add(hear("new")) }

    listing = command("messages")
    expect listing.count("dropped controller") == counts.sum()
    expect listing.count("delivered") == heard.count("message")
    expect counts.sum() + heard.count("message") == 8
  })
}

test "a reset lists what it drops, disconnects the nodes and starts a new run" with scenarios {
  with_relay(() => {
    dial_in(["a"])
    _ = say("a", "send b vote\n")
    expect command("reset") == "message a:1 b vote dropped reset\nok 1\n"
    expect hear("a") == "error session_ended\n"
    expect command("messages") == "ok 0\n"
    dial_in(["b"])
    expect say("new", "node a\nsend c beat\n") == "ok\nsent a:1\n"
  })
}

test "a wait for a message that a reset drops isn't told that it was delivered" with scenarios {
  with_relay(() => {
    dial_in(["a"])
    _ = say("a", "send b old\n")
    connect_to("waiter", 9000)
    expect say("waiter", "wait message a:1 60000\n") == ""
    expect command("reset") == "message a:1 b old dropped reset\nok 1\n"
    _ = say("new", "node a\nsend a new\n")
    expect hear("waiter") == "error no_such_message\n"
  })
}

test "a reset ends every wait, whatever the next run does with the same ids" with scenarios {
  (question, answer) = each(
    ("message a:1", "error no_such_message\n"),
    ("message a:2", "error no_such_message\n"),
    ("trigger 1 2", "error no_such_trigger\n"),
    ("replay", "error no_replay\n"),
  )
  replay = "replay\nsent a:1 a x\ndelivered a:1\nok 2"
  next_run = "on a * * {each("hold", "notify", "drop")}\n{replay}"
  with_relay(() => {
    _ = command("on a * * hold\n{replay}")
    if each(true, false) { _ = say("a", "node a\nsend a x\n") }
    connect_to("waiter", 9000)
    expect say("waiter", "wait {question} 60000\n") == ""

    // The next run may be set up before the waiter's task has run.
    if each(true, false) {
      _ = command("reset\n{next_run}")
    } else {
      _ = command("reset")
      _ = command(next_run)
    }

    _ = say("new", "node a\n" + "send a x\n".repeat(each(0..3)))
    expect hear("waiter") == answer
  })
}

table Wait | line: Str                  | error: Str {
  message  | "wait message a:1 60000\n" | "error no_such_message\n"
  trigger  | "wait trigger 1 1 60000\n" | "error no_such_trigger\n"
  replay   | "wait replay 60000\n"      | "error no_replay\n"
}

table Leftover | text: Str {
  cut          | "cut a b\n"
  trigger      | "on * * * drop\n"
  replay       | "replay\nsent a:1 b x\nok 1\n"
  reset        | "reset\n"
  crash        | "crash a\n"
  wait         | "wait message a:9 10\n"
  blank        | "\n"
  unended      | "isolate a"
}

test "nothing that's written behind a wait acts on the run after the reset that ends it" (
  kind: Wait,
  leftovers: List<Leftover>,
  is_written_later: Bool,
  departure: Departure,
) with scenarios {
  rest = leftovers.map(leftover => leftover.text).join("")
  with_relay(() => {
    _ = command("on a * * hold\nreplay\n{recorded}")
    waiter = net.connect("127.0.0.1", 9000)
    waiter.add(if is_written_later { "{kind.line}" } else { kind.line + rest })
    wait(1s)
    if is_written_later { waiter.add(rest) }
    depart(waiter, departure)
    expect command("reset\ncut c d") == "ok 0\nok\n"
    dial_in(["a", "b"])
    send_each("a", ["b x"])
    expect hear("b") == "message a:1 x\n"
    expect command("cuts\nwait replay 0\noff 1")
      == "cut c d\nok 1\nerror no_replay\nerror no_such_trigger\n"

    if departure is :closes { return }
    var last_line = if rest.is_empty() { "" } else { "error session_ended\n" }
    if departure is :stays and rest.is_empty() {
      waiter.add("held\n")
      Net.shutdown(waiter)
      last_line = "ok 0\n"
    }

    expect read_to_end(waiter) == kind.error + last_line
  })
}
