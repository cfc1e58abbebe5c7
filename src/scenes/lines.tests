// Lines that are bad, too long or slow in coming.
import net
import server/scenarios { close, connect_to, wait, write_bytes }
import ../main { command, dial_in, recorded, say, with_relay }

test "a silent node stays connected" with scenarios {
  with_relay(() => {
    dial_in(["a"])
    wait(2h)
    expect say("a", "ping\n") == "pong\n"
  })
}

test "a client has 60 s for its first line, and to go on with a later one" with scenarios {
  with_relay(() => {
    (name, first_line) = each(("a", "node a\n"), ("control", "held\n"))
    if each(true, false) { expect say(name, first_line).starts_with("ok") }
    _ = say(name, "unfini")
    wait(55s)
    expect not write_bytes(name, "", 1s).is_closed()
    wait(5s)
    expect write_bytes(name, "", 1s).is_closed()
  })
}

test "a controller may pause between the lines of a history" with scenarios {
  with_relay(() => {
    expect command("replay\nsent a:1 b x") == ""
    wait(65s)
    expect command("ok 1") == "ok\n"
  })
}

test "a pause after any whole line changes no reply" with scenarios {
  (port_number, script, last_reply) = each(
    (net.Port(8090), "node a\nsend b x\nping\nsend a y\nping", "pong\n"),
    (
      net.Port(9000),
      "cut a b\nwait message a:1 10\nreplay\n{recorded}\nwait replay 10\nheld",
      "ok 0\n",
    ),
  )
  with_relay(() => {
    var replies = List<Text>()
    for pause in [0s, 10m] {
      client = "pauses for {pause}"
      connect_to(client, port_number)
      var heard = ""
      for line in script.lines() {
        heard.add(say(client, "{line}\n"))
        wait(pause)
        expect not write_bytes(client, "", 1s).is_closed()
      }

      replies.push(heard)
      _ = command("reset")
    }

    expect replies[0].ends_with(last_reply)
    expect replies[1] == replies[0]
  })
}

test "a command may be 16 KiB, and no longer" with scenarios {
  with_relay(() => {
    expect command("held".pad_end(16 << 10)) == "ok 0\n"
    reply = write_bytes("control", "{"held".pad_end((16 << 10) + 1)}\nheld\n", 1s)
    expect reply.bytes() == "error line_too_long\n" and reply.is_closed()
  })
}

test "a node's bad line closes its connection" with scenarios {
  with_relay(() => {
    for lines in ["send b x\n", "node *\n", "node a\nsend b\nping\n", "node a\nnode b\n"] {
      reply = write_bytes("a", lines, 1s)
      expect reply.bytes().utf8_lossy().trim_prefix("ok\n") == "error bad_line\n"
        and reply.is_closed()
      close("a")
    }
  })
}

test "a node can't give commands, and a bad command ends a controller's script" with scenarios {
  with_relay(() => {
    expect say("a", "node a\nsend b vote\nreset\n") == "ok\nsent a:1\nerror bad_line\n"
    reply = write_bytes("control", "hold everything\nreset\n", 1s)
    expect reply.bytes() == "error bad_line\n" and reply.is_closed()
    expect say("b", "node b\n") == "ok\nmessage a:1 vote\n"
  })
}
