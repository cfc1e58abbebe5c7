// The `crash` command.
import tasks
import server/scenarios { connect_to, write_bytes }
import ../main {
  command, dial_in, hear, read_to_end, say, send_each, with_relay, with_replay, write_while_behind,
}

test "a crash disconnects a node, and later messages wait for it" with scenarios {
  with_relay(() => {
    dial_in(["a", "b"])
    send_each("a", ["b x 1"])
    expect hear("b") == "message a:1 x 1\n"
    expect command("crash b") == "ok 0\n"
    goodbye = write_bytes("b", "", 1s)
    expect goodbye.bytes() == "error session_ended\n" and goodbye.is_closed()

    send_each("a", ["b x 2"])
    expect command("held") == "message a:2 b x held queued\nok 1\n"
    expect say("new", "node b\n") == "ok\nmessage a:2 x 2\n"
  })
}

test "a crash drops what's queued for its node, and not what a trigger holds" with scenarios {
  with_relay(() => {
    dial_in(["a"])
    _ = command("on a b y hold")
    send_each("a", ["b x", "b y", "b x", "c x"])
    expect command("crash b") == "ok 2\n"
    expect command("crash b") == "ok 0\n"
    expect command("messages").lines() == [
      "message a:1 b x dropped controller",
      "message a:2 b y held trigger 1",
      "message a:3 b x dropped controller",
      "message a:4 c x held queued",
      "ok 4",
    ]

    dial_in(["b"])
    expect say("b", "ping\n") == "pong\n"
    expect command("release a:2") == "ok\n"
    expect hear("b") == "message a:2 y\n"
  })
}

test "a crashed node's own messages go on, and it keeps its numbers and its clock" with scenarios {
  with_relay(() => {
    dial_in(["a", "b"])
    send_each("b", ["c x"])
    send_each("a", ["b w"])
    expect hear("b") == "message a:1 w\n"
    expect command("crash b") == "ok 0\n"
    expect say("c", "node c\n") == "ok\nmessage b:1 x\n"
    expect say("new", "node b\nsend c y\n") == "ok\nsent b:2\n"
    expect command("history b:2").lines()
      == ["sent b:1 c x", "sent a:1 b w", "delivered a:1", "sent b:2 c y", "ok 4"]
  })
}

test "a crash drops what a replay is keeping back, and ends a wait for it" with scenarios {
  history = "sent a:1 b x\nsent a:2 b y\ndelivered a:2\ndelivered a:1\nsent b:1 a z\nok 5"
  with_replay("", history, () => {
    send_each("a", ["b x"])
    connect_to("waiter", 9000)
    expect say("waiter", "wait message a:1 5000\n") == ""
    expect command("crash b") == "ok 1\n"
    expect hear("waiter") == "ok dropped controller\n"

    expect say("new", "node b\n") == "ok\n"
    send_each("a", ["b y"])
    expect hear("new") == "message a:2 y\n"
    expect command("wait replay 0").lines()
      == ["expected delivered a:1", "got dropped controller", "ok diverged 3 of 5"]
  })
}

test "a crash takes one name, and isn't an action for triggers" with scenarios {
  with_relay(() => {
    expect command("crash nobody") == "ok 0\n"
    line = each("crash", "crash *", "crash a b", "on a b x crash b")
    reply = write_bytes("control", "{line}\n", 1s)
    expect reply.bytes() == "error bad_line\n" and reply.is_closed()
  })
}

test "a crash replies with its node's last lines handled, though the node has stopped reading"
    with scenarios {
  with_relay(() => {
    a = write_while_behind("send c last\nsend a timer\nsend c unended")
    listing = """
      message b:1 a bulk delivered
      message b:2 a next dropped controller
      message a:1 c last held queued
      message a:2 a timer dropped controller
      ok 4
      """
    expect command("crash a\nmessages") == "ok 2\n{listing}\n"

    a.add("\nsend c late\n")
    expect read_to_end(a).ends_with("x\nerror session_ended\n")
    expect command("messages") == "{listing}\n"
  })
}

test "when crashes race with senders and a restart, each message is heard or counted, once"
    with scenarios {
  with_relay(() => {
    older = write_while_behind("send a timer\n".repeat(3))
    connect_to("other", 9000)
    writes = [
      ("control", "crash a\n"),
      ("new", "node a\n"),
      ("b", "send a x\n".repeat(3)),
      ("other", "crash a\n"),
    ]

    replies = simulate(only: [], () => tasks.map(writes, ((name, lines)) => say(name, lines)))
    counts = [0, 3].map(at => replies[at].trim_prefix("ok ").trim().to_int() else panic("no count"))
    var heard = read_to_end(older) + replies[1] + say("last", "node a\n")
    if not replies[1].ends_with("error session_ended\n") { heard.add(hear("new")) }

    listing = command("messages")
    expect listing.count("dropped controller") == counts.sum()
    expect listing.count("delivered") == heard.count("message")
    expect counts.sum() + heard.count("message") == 8
  })
}
