// Replays in which each message is compared with the recorded one that has its id.
import tasks
import server/scenarios { write_bytes }
import ../main { command, dial_in, hear, recorded, say, send_each, with_relay, with_replay }

test "a replay enforces a recorded order on nodes that race, and then freezes the run"
    with scenarios {
  with_relay(() => {
    dial_in(["a", "b", "c"])
    expect command("replay\n{recorded}") == "ok\n"
    sends = [("a", "send c vote 1\nsend c extra\n"), ("b", "send c vote 2\n")]
    _ = simulate(only: [], () => tasks.map(sends, ((name, lines)) => say(name, lines)))
    expect hear("c") == "message b:1 vote 2\nmessage a:1 vote 1\n"
    expect command("wait replay 0") == "expected sent c:1 a result 21\nok waiting 4 of 5\n"

    expect command("wait replay 60000") == ""
    _ = say("c", "send a result 21\n")
    expect hear("control") == "ok finished 5 of 5\n"
    expect command("held")
      == "message a:2 c extra held queued\nmessage c:1 a result held queued\nok 2\n"

    expect command("resume\nresume") == "ok\nerror no_replay\n"
    expect hear("c") == "message a:2 extra\n" and hear("a") == "message c:1 result 21\n"
  })
}

test "a replay wakes an idle node when a step elsewhere makes its message the next" with scenarios {
  with_relay(() => {
    dial_in(["a", "b"])
    _ = command("replay\nsent a:1 b x\nsent a:2 c y\ndelivered a:2\ndelivered a:1\nok 4")
    _ = say("a", "send b x\nsend c y\n")
    expect hear("b") == ""
    expect say("c", "node c\n") == "ok\nmessage a:2 y\n"
    expect hear("b") == "message a:1 x\n"
  })
}

test "a message isn't called early until the replay has passed it" with scenarios {
  with_relay(() => {
    dial_in(["a", "b"])
    _ = command("replay\nsent a:1 b x\ndelivered a:1\nsent a:2 b y\nsent b:1 a z\nok 4")
    _ = say("b", "send a z\n")
    _ = say("a", "send b x\n")
    expect command("wait replay 0") == "expected sent a:2 b y\nok waiting 2 of 4\n"
    _ = say("a", "send b y\n")
    expect command("wait replay 0") == "early b:1\nok finished 4 of 4\n"
  })
}

test "a replay reports the first step that differs, and delivers no more" with scenarios {
  with_relay(() => {
    dial_in(["a", "b", "c"])
    _ = command("replay\n{recorded}")
    other = each("c vote 9", "c veto 2", "a vote 2")
    _ = say("b", "send {other}\n")
    _ = say("a", "send c vote 1\n")
    expect command("wait replay 60000").lines()
      == ["expected sent b:1 c vote 2", "got sent b:1 {other}", "ok diverged 1 of 5"]
    expect hear("c") == ""
  })
}

test "a replay can ignore bodies, and points out a message that was sent early" with scenarios {
  with_relay(() => {
    dial_in(["a", "b", "c"])
    _ = command("replay ignoring bodies\n{recorded}")
    _ = say("c", "send a result none\n")
    _ = say("a", "send c vote 8\n")
    _ = say("b", "send c vote 9\n")
    expect hear("c") == "message b:1 vote 9\nmessage a:1 vote 8\n"
    expect command("wait replay 0") == "early c:1\nok finished 5 of 5\n"
  })
}

test "a replay waits for a held message, and doesn't take one across a cut" with scenarios {
  with_relay(() => {
    dial_in(["a", "b", "c"])
    _ = command("on b c * hold\nreplay\n{recorded}")
    _ = say("a", "send c vote 1\n")
    _ = say("b", "send c vote 2\n")
    expect command("wait replay 0") == "expected delivered b:1\nok waiting 2 of 5\n"
    _ = command("cut a c\nrelease b:1")
    expect hear("c") == "message b:1 vote 2\n"
    expect command("wait replay 0")
      == "expected delivered a:1\ngot dropped cut\nok diverged 3 of 5\n"
  })
}

test "a second replay replaces the first, and its ids are shown as `history` writes them"
    with scenarios {
  with_relay(() => {
    expect command("replay\nsent a:1 b x\nok 1") == "ok\n"
    expect command("replay\nsent c:01 d y\nok 1") == "ok\n"
    expect command("wait replay 0") == "expected sent c:1 d y\nok waiting 0 of 1\n"
    expect command("counterpart a:1") == "error no_such_message\n"
    expect command("counterpart c:1") == "error not_yet_sent\n"
  })
}

test "what the recording lost goes out on `resume`, unless it's dropped first" with scenarios {
  with_replay("", "sent a:1 b x\nsent a:2 b y\nsent a:3 b z\ndelivered a:3\nok 4", () => {
    send_each("a", ["b x", "b y", "b z"])
    expect command("wait replay 5000") == "ok finished 4 of 4\n"
    expect hear("b") == "message a:3 z\n"
    expect command("drop a:1\nresume") == "ok\nok\n"
    expect hear("b") == "message a:2 y\n"
    expect command("held") == "ok 0\n"
  })
}

test "a replay needs a new run and a sound history" with scenarios {
  with_relay(() => {
    _ = say("a", "node a\nsend b x\n")
    expect command("replay\n{recorded}\nwait replay 0") == "error run_has_begun\nerror no_replay\n"
    reply = write_bytes("control", "replay\nsent a:1 b x\ndelivered a:2\nreset\n", 1s)
    expect reply.bytes() == "error bad_history 2\n" and reply.is_closed()
  })
}
