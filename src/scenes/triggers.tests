// Triggers that count messages or change the cuts. releases.tests has those that hold them.
import server/scenarios { connect_to }
import ../main { command, dial_in, hear, say, send_each, with_relay }

test "a trigger can isolate a node between two of its messages" with scenarios {
  with_relay(() => {
    dial_in(["a", "b", "c"])
    expect command("on a * commit skip 1 times 1 isolate a") == "ok 1\n"
    expect command("wait trigger 1 1 60000") == ""
    _ = say("a", "send b commit\n")
    _ = say("a", "send c commit\n")
    expect hear("control") == "ok 1 a:2\n"
    expect hear("b") == "message a:1 commit\n" and hear("c") == ""
    expect command("cuts") == "isolate a\nok 1\n"
    expect command("wait trigger 1 2 500") == "error timed_out\n"
    expect command("wait trigger 2 1 60000") == "error no_such_trigger\n"
  })
}

test "a trigger can cut a broadcast short" with scenarios {
  with_relay(() => {
    dial_in(["a", "b", "c"])
    _ = command("on a * commit skip 1 isolate a")
    _ = simulate(only: [], () => say("a", "send b commit\nsend c commit\n"))
    expect hear("b") == "message a:1 commit\n" and hear("c") == ""
  })
}

test "a wait for a trigger ends once it has fired enough, and tells how often" with scenarios {
  with_relay(() => {
    dial_in(["a"])
    _ = command("on a b x notify")
    expect say("a", "send b x\n".repeat(3)).ends_with("sent a:3\n")
    expect command("wait trigger 1 {each(1..=3)} 5000") == "ok 3 a:3\n"  // within a second
  })
}

test "a script goes on after a wait whose trigger is removed" with scenarios {
  with_relay(() => {
    expect command("on a b x notify") == "ok 1\n"
    connect_to("waiter", 9000)
    expect say("waiter", "cuts\nwait trigger 1 1 60000\ncut a b\ncuts\n") == "ok 0\n"
    expect command("off 1") == "ok\n"
    expect hear("waiter") == "error no_such_trigger\nok\ncut a b\nok 1\n"
  })
}

test "triggers change the cuts oldest first, and `notify` only counts" with scenarios {
  with_relay(() => {
    dial_in(["a", "b"])
    _ = command("on a b * notify\non a b * heal cut b a")
    _ = command("on a b one cut a b\non a b * heal all\non a b two isolate a c")
    _ = say("a", "send b one\nsend b two\n")
    expect hear("b") == "message a:1 one\n"
    expect command("cuts") == "isolate a c\nok 1\n"
    expect command("wait trigger 1 2 0") == "ok 2 a:2\n"
  })
}

test "a trigger is spent on a message that a cut drops" with scenarios {
  with_relay(() => {
    dial_in(["a"])
    expect command("cut a b\non a b x times 1 hold") == "ok\nok 1\n"
    send_each("a", ["b x"])
    expect command("heal all") == "ok\n"
    send_each("a", ["b x"])
    expect command("wait trigger 1 1 0") == "ok 1 a:1\n"
    expect command("messages") == "message a:1 b x dropped cut\nmessage a:2 b x held queued\nok 2\n"
  })
}

test "a trigger can take a run past 1,000 cuts" with scenarios {
  with_relay(() => {
    dial_in(["a"])
    expect command("on a b x cut a b") == "ok 1\n"
    isolations = List.filled_by(1000, at => "isolate n{at + 1}")
    expect command(isolations.join("\n")) == "ok\n".repeat(1000)
    expect command("cut c d") == "error too_many_cuts\n"
    send_each("a", ["b x"])
    expect command("cuts").ends_with("\ncut a b\nok 1001\n")
    expect command("wait message a:1 0") == "ok dropped cut\n"
  })
}
