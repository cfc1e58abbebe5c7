// Messages between nodes, with nothing in their way, and how they're listed.
import net
import tasks
import server/scenarios
import ../main { command, dial_in, hear, read_to_end, say, with_relay }

test "a message reaches its receiver, and nobody else" with scenarios {
  with_relay(() => {
    dial_in(["a", "b", "c"])
    expect say("a", "send b vote term 2\nsend b beat\n") == "sent a:1\nsent a:2\n"
    expect hear("b") == "message a:1 vote term 2\nmessage a:2 beat\n"
    expect say("c", "ping\n") == "pong\n"
    expect say("c", "send c timer\n") == "sent c:1\nmessage c:1 timer\n"
  })
}

test "a body keeps the spaces at its ends" with scenarios {
  with_relay(() => {
    dial_in(["a", "b"])
    _ = say("a", "send b x  two  \n")
    expect hear("b") == "message a:1 x  two  \n"
  })
}

// b is a plain socket. A named connection's replies are searched for a web form whose action is
// about:invalid, and a body that's drawn to look like one would get a "Not tested" note.
test "any body reaches its receiver unchanged" (text: Text) with scenarios {
  edge = each("-", " ", "\t", "\0")
  body = "{edge}{text.replace("\r", "").replace("\n", "")}{edge}"
  with_relay(() => {
    dial_in(["a"])
    b = net.connect("127.0.0.1", 8090)
    b.add("node b\n")
    expect say("a", "send b Kind {body}\n") == "sent a:1\n"
    Net.shutdown(b)
    expect read_to_end(b) == "ok\nmessage a:1 Kind {body}\n"
  })
}

test "nodes that send at once each have their messages delivered in order" with scenarios {
  with_relay(() => {
    senders = ["a", "b", "c"]
    dial_in(["a", "b", "c", "z"])
    _ = simulate(only: [], () => tasks.map(senders, name => say(name, "send z x\nsend z y\n")))
    heard = hear("z").lines()
    expect heard.size == 6
    for name in senders {
      from_sender = heard.filter(line => line.contains(" {name}:"))
      expect from_sender == ["message {name}:1 x", "message {name}:2 y"]
    }
  })
}

test "messages are listed in the order they were sent, with what became of each" with scenarios {
  with_relay(() => {
    dial_in(["a", "b"])
    _ = say("a", "send c vote 1\nsend b beat\n")
    expect command("messages")
      == "message a:1 c vote held queued\nmessage a:2 b beat delivered\nok 2\n"
    expect command("held") == "message a:1 c vote held queued\nok 1\n"
  })
}

test "a controller can wait for a message that hasn't been sent yet" with scenarios {
  with_relay(() => {
    dial_in(["a"])
    expect command("wait message a:1 60000") == ""
    _ = say("a", "send b vote\n")
    expect hear("control") == ""
    _ = say("b", "node b\n")
    expect hear("control") == "ok delivered\n"
    expect command("wait message a:2 500") == "error timed_out\n"
  })
}
