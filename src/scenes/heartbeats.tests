// Replays with timed and passing messages, and the counterparts that those get.
import tasks
import server/scenarios { write_bytes }
import ../main { command, hear, recorded, say, send_each, with_relay, with_replay }

const beat_and_write = """
  sent a:1 b beat 1
  delivered a:1
  sent a:2 b write x
  delivered a:2
  sent b:1 a ack x
  ok 5
  """

test "extra timed messages shift no others, and are kept back until `resume`" with scenarios {
  with_replay("timed beat", beat_and_write, () => {
    send_each("a", ["b beat 7", "b beat 8", "b beat 9", "b write x"])
    expect hear("b") == "message a:1 beat 7\nmessage a:4 write x\n"
    send_each("b", ["a ack x"])
    expect command("wait replay 0") == "ok finished 5 of 5\n"
    expect command("counterpart a:2") == "ok a:4\n"
    expect command("held").lines() == [
      "message a:2 b beat held queued",
      "message a:3 b beat held queued",
      "message b:1 a ack held queued",
      "ok 3",
    ]

    expect command("resume") == "ok\n"
    expect hear("b") == "message a:2 beat 8\nmessage a:3 beat 9\n"
    expect command("counterpart a:2") == "error no_replay\n"
  })
}

test "a timed message that comes late keeps its recorded place" with scenarios {
  with_replay("timed beat", beat_and_write, () => {
    send_each("a", ["b write x"])
    expect command("wait replay 0") == "expected sent a:1 b beat 1\nok waiting 0 of 5\n"
    expect command("counterpart a:1\ncounterpart a:2\ncounterpart a:3").lines()
      == ["error not_yet_sent", "ok a:1", "error no_such_message"]
    send_each("a", ["b beat 7"])
    expect hear("b") == "message a:2 beat 7\nmessage a:1 write x\n"
    send_each("b", ["c nack x"])
    expect command("wait replay 0").lines()
      == ["expected sent b:1 a ack x", "got sent b:1 c nack x", "ok diverged 4 of 5"]
  })
}

test "timed messages are counted for each receiver, and a lost one stays lost" with scenarios {
  history = """
    sent a:1 b beat
    sent a:2 c beat
    delivered a:2
    sent a:3 b beat
    delivered a:3
    sent b:1 c vote
    ok 6
    """
  with_replay("timed beat", history, () => {
    send_each("a", ["c beat", "c beat", "b beat", "b beat"])
    expect hear("c") == "message a:1 beat\n" and hear("b") == "message a:4 beat\n"
    send_each("b", ["c vote"])
    expect command("wait replay 0") == "ok finished 6 of 6\n"
    expect command("counterpart a:1") == "ok a:3\n"
  })
}

test "a dropped counterpart isn't replaced by the next message" with scenarios {
  with_replay("timed beat", beat_and_write, () => {
    _ = command("on a b beat times 1 drop")
    send_each("a", ["b beat 7", "b beat 8", "b write x"])
    expect hear("b") == ""
    expect command("wait replay 0").lines()
      == ["expected delivered a:1", "got dropped trigger 1", "ok diverged 1 of 5"]
  })
}

test "a plain replay has counterparts too, whatever their contents, until it ends" with scenarios {
  with_replay("", beat_and_write, () => {
    send_each("a", [each("b beat 1", "c other")])
    expect command("counterpart a:1\ncounterpart z:1") == "ok a:1\nerror no_such_message\n"
    _ = command(each("resume", "reset"))
    expect command("counterpart a:1") == "error no_replay\n"
  })
}

test "a passing message overtakes those that are kept back, even after a divergence"
    with scenarios {
  with_replay("passing beat", beat_and_write, () => {
    send_each("a", ["b write y", "b beat 7"])
    expect hear("b") == "message a:2 beat 7\n"
    expect command("wait replay 0").lines()
      == ["expected sent a:2 b write x", "got sent a:1 b write y", "ok diverged 0 of 3"]
    expect command("counterpart a:1\ncounterpart a:2") == "error no_such_message\nok a:1\n"
  })
}

test "timed and passing messages are never early, and passing ones go on after the finish"
    with scenarios {
  history = """
    sent a:1 b write x
    delivered a:1
    sent b:1 a beat
    sent b:2 a gossip
    sent b:3 a ack x
    ok 5
    """
  with_replay("ignoring bodies passing gossip timed beat", history, () => {
    send_each("b", ["a beat", "a beat", "a beat", "a ack y"])
    send_each("a", ["b write z"])
    expect command("wait replay 0") == "early b:4\nok finished 4 of 4\n"
    send_each("c", ["a gossip"])
    expect hear("a") == "message c:1 gossip\n"
  })
}

test "a message is early if it didn't wait for a timed one, but not for a passing one"
    with scenarios {
  (option, report) =
    each(("timed", "early b:1\nok finished 3 of 3\n"), ("passing", "ok finished 1 of 1\n"))
  with_replay("{option} beat", "sent a:1 b beat\ndelivered a:1\nsent b:1 a ack\nok 3", () => {
    send_each("b", ["a ack"])
    send_each("a", ["b beat"])
    expect command("wait replay 0") == report
  })
}

test "a node that comes late gets passing and due messages in the order sent or released"
    with scenarios {
  with_replay("passing beat", "sent a:1 d write\ndelivered a:1\nok 2", () => {
    _ = command("on a d * containing slow hold")
    send_each("a", ["d beat slow", "d beat", "d write", "d extra", "d beat"])
    expect command("release a:1") == "ok\n"
    is_resumed = each(true, false)
    if is_resumed { _ = command("resume") }
    extra = if is_resumed { "message a:4 extra\n" } else { "" }
    expect say("d", "node d\nping\n")
      == "ok\nmessage a:2 beat\nmessage a:3 write\n{extra}message a:5 beat\nmessage a:1 beat slow\npong\n"
  })
}

test "triggers, releases, cuts and histories treat a passing message like any other"
    with scenarios {
  with_replay("passing beat", beat_and_write, () => {
    _ = command("on a b beat times 1 hold")
    send_each("a", ["b beat 7", "b beat 8", "b write x"])
    expect command("release a:1\ncut a b") == "ok\nok\n"
    expect hear("b") == "message a:2 beat 8\nmessage a:3 write x\nmessage a:1 beat 7\n"
    send_each("a", ["b beat 9"])
    expect command("wait message a:4 0") == "ok dropped cut\n"
    send_each("b", ["a ack x"])
    expect command("wait replay 0") == "ok finished 3 of 3\n"
    expect command("history b:1").lines() == [
      "sent a:1 b beat 7",
      "sent a:2 b beat 8",
      "delivered a:2",
      "sent a:3 b write x",
      "delivered a:3",
      "delivered a:1",
      "sent b:1 a ack x",
      "ok 7",
    ]
  })
}

test "a cut overtakes no passing or due message that was let go, however many there are"
    with scenarios {
  with_replay("passing beat", "sent a:1 b write\ndelivered a:1\nok 2", () => {
    _ = command("on a * * hold")
    beats = "send b beat\n".repeat(900)
    _ = say("a", each("{beats}send b write\n", "send b write\n{beats}"))
    expect command("release all\ncut a b\nheld") == "ok 901\nok\nok 0\n"
    expect hear("b").count("message") == 901
  })
}

type Extras = Int where 1 <= it <= 6

test "nodes that race send any number of timed and passing messages without shifting others" (
  extras: [Extras; 2],
) with scenarios {
  with_replay("timed beat passing gossip", recorded, () => {
    sends = [("a", 1), ("b", 2)]
    _ = simulate(only: [], () => tasks.map(sends, ((name, vote)) => {
      say(name, "send c beat\nsend c gossip\n".repeat(extras[vote - 1]) + "send c vote {vote}\n")
    }))

    heard = hear("c").lines()
    expect heard.filter(line => not line.ends_with("gossip"))
      == ["message b:{2 * extras[1] + 1} vote 2", "message a:{2 * extras[0] + 1} vote 1"]
    expect heard.size == extras[0] + extras[1] + 2
  })
}

test "a history whose last step would be set aside is refused, and changes nothing" with scenarios {
  with_relay(() => {
    refused = each(
      "replay passing ack\n{beat_and_write}",
      "replay passing x\nsent a:1 b x\nsent a:2 b y\ndelivered a:1\nok 3",
    )
    expect command("{refused}\nwait replay 0") == "error last_step_passes\nerror no_replay\n"
    expect command("replay\n{recorded}\n{refused}\nwait replay 0").lines()
      == ["ok", "error last_step_passes", "expected sent a:1 c vote 1", "ok waiting 0 of 5"]

    _ = say("a", "node a\nsend b x\n")
    expect command(refused) == "error run_has_begun\n"
  })
}

test "a bad option, or a bad step of a passing kind, closes the connection" with scenarios {
  (lines, refusal) = each(
    ("replay timed", "bad_line"),
    ("replay timed *", "bad_line"),
    ("replay timed beat passing beat", "bad_line"),
    ("replay passing beat\nsent a:2 b beat", "bad_history 1"),
  )
  with_relay(() => {
    reply = write_bytes("control", "{lines}\n", 1s)
    expect reply.bytes() == "error {refusal}\n" and reply.is_closed()
  })
}
