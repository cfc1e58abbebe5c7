// Histories and clocks.
import server/scenarios
import ../main { command, dial_in, say, with_relay }

test "a history has what could have influenced a message, and nothing else" with scenarios {
  with_relay(() => {
    dial_in(["a", "b", "c", "d"])
    _ = command("cut a c\non d b * hold")
    _ = say("d", "send b held\n")
    _ = say("a", "send c lost 1\nsend b heard 2\nsend d later 3\n")
    _ = say("b", "send c passed\n")
    _ = command("release all")
    _ = say("c", "send a chosen\n")
    expect command("history c:1").lines() == [
      "sent a:1 c lost 1",
      "sent a:2 b heard 2",
      "delivered a:2",
      "sent b:1 c passed",
      "delivered b:1",
      "sent c:1 a chosen",
      "ok 6",
    ]

    expect command("clock c:1") == "ok a:2 b:1 c:1\n"
    expect command("history d:1\nclock d:1") == "sent d:1 b held\nok 1\nok d:1\n"
    expect command("history c:2\nclock c:2") == "error no_such_message\n".repeat(2)
  })
}

test "lines that reach the relay before a delivery aren't influenced by it" with scenarios {
  with_relay(() => {
    _ = say("a", "node a\nsend b waiting\n")
    expect say("b", "node b\nsend c x\nsend c y\n")
      == "ok\nsent b:1\nsent b:2\nmessage a:1 waiting\n"
    expect command("clock b:2") == "ok b:2\n"
  })
}
