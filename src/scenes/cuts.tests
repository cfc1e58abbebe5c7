// Cuts and isolated groups.
import tasks
import server/scenarios
import ../main { command, dial_in, hear, say, with_relay }

test "a one-way cut loses messages in its direction until it's healed" with scenarios {
  with_relay(() => {
    dial_in(["a", "b"])
    expect command("cut a b") == "ok\n"
    expect say("a", "send b lost\n") == "sent a:1\n"
    expect say("b", "send a back\n") == "sent b:1\n"
    expect command("heal cut b a") == "error no_such_cut\n"
    expect command("heal cut a b") == "ok\n"
    expect say("a", "ping\nsend b again\n") == "message b:1 back\npong\nsent a:2\n"
    expect hear("b") == "message a:2 again\n"
    expect command("wait message a:1 0") == "ok dropped cut\n"
  })
}

test "an isolated group hears only itself, even after a new node dials in" with scenarios {
  with_relay(() => {
    dial_in(["a", "b"])
    expect command("isolate a b") == "ok\n"
    dial_in(["c", "d"])
    _ = say("a", "send b in\nsend c out\n")
    expect say("c", "send b out\nsend d in\n") == "sent c:1\nsent c:2\n"
    expect hear("b") == "message a:1 in\n"
    expect hear("d") == "message c:2 in\n"
  })
}

test "a node hears itself, whatever is cut" with scenarios {
  with_relay(() => {
    dial_in(["a"])
    expect command("cut * *\nisolate a") == "ok\nok\n"
    expect say("a", "send a x\n") == "sent a:1\nmessage a:1 x\n"
    expect say("a", "send b x\n") == "sent a:2\n"
    expect command("messages") == "message a:1 a x delivered\nmessage a:2 b x dropped cut\nok 2\n"
  })
}

test "a link stays cut until every cut across it is healed" with scenarios {
  with_relay(() => {
    dial_in(["a", "b"])
    expect command("cut a *\nisolate b\ncut a *") == "ok\nok\nok\n"
    expect command("cuts") == "cut a *\nisolate b\nok 2\n"
    expect command("heal cut a *") == "ok\n"
    _ = say("a", "send b lost\n")
    expect command("heal all\ncuts") == "ok\nok 0\n"
    _ = say("a", "send b again\n")
    expect hear("b") == "message a:2 again\n"
  })
}

test "a cut stops the backlog of a node that has been slow to read" with scenarios {
  with_relay(() => {
    dial_in(["a", "b"])
    _ = say("a", "send b bulk {"x".repeat(20_000)}\n".repeat(20))
    expect command("cut a b") == "ok\n"
    held_at_cut = command("held").count("held queued")
    expect held_at_cut >= 10

    expect hear("b").count("message") == 20 - held_at_cut
    expect command("messages").count("dropped cut") == held_at_cut
  })
}

test "a message that races a cut is either heard and listed as delivered, or neither"
    with scenarios {
  with_relay(() => {
    dial_in(["a", "b"])
    _ = simulate(only: [], () => tasks.all(() => say("a", "send b x\n"), () => command("cut a b")))
    outcome = (hear("b"), command("wait message a:1 0"))
    expect outcome == ("message a:1 x\n", "ok delivered\n") or outcome == ("", "ok dropped cut\n")
  })
}
