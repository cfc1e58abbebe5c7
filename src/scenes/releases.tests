// Held messages that are released or dropped, and the commands that come next.
import tasks
import server/scenarios { close, connect_to }
import ../main { command, dial_in, hear, say, with_relay, write_while_behind }

test "held messages go in the order they're released, and each is listed" with scenarios {
  with_relay(() => {
    dial_in(["a", "b"])
    expect command("on a b vote hold") == "ok 1\n"
    _ = say("a", "send b vote\n".repeat(4) + "send b beat\n")
    expect hear("b") == "message a:5 beat\n"
    expect command("release a:3\nrelease a:1\ndrop a:2") == "ok\nok\nok\n"
    expect hear("b") == "message a:3 vote\nmessage a:1 vote\n"
    expect command("messages").lines() == [
      "message a:1 b vote delivered",
      "message a:2 b vote dropped controller",
      "message a:3 b vote delivered",
      "message a:4 b vote held trigger 1",
      "message a:5 b beat delivered",
      "ok 5",
    ]

    expect command("release a:1\nrelease a:2\ndrop a:1\ndrop z:1") == "error not_held\n".repeat(4)
    expect command("off 1\noff 1\nrelease all") == "ok\nerror no_such_trigger\nok 1\n"
    _ = say("a", "send b vote\n")
    expect hear("b") == "message a:4 vote\nmessage a:6 vote\n"
  })
}

test "a held message outlasts a cut, unless it's released into it" with scenarios {
  with_relay(() => {
    dial_in(["a", "b"])
    _ = command("on * * * hold")
    _ = say("a", "send b one\nsend b two\n")
    _ = command("cut a b\nrelease a:1\nheal all\nrelease a:2")
    expect hear("b") == "message a:2 two\n"
    expect command("wait message a:1 0") == "ok dropped cut\n"
  })
}

test "when controllers release and drop a message at once, it has one fate" with scenarios {
  with_relay(() => {
    dial_in(["a", "b"])
    _ = command("on * * * hold")
    _ = say("a", "send b vote\n")
    for name in ["x", "y", "z"] { connect_to(name, 9000) }
    orders = [("x", "release a:1\n"), ("y", "release a:1\n"), ("z", "drop a:1\n")]
    replies = simulate(only: [], () => tasks.map(orders, ((name, line)) => say(name, line)))
    expect replies[..2].count(reply => reply == "ok\n") <= 1
    was_dropped = replies[2] == "ok\n"
    expect hear("b") == if was_dropped { "" } else { "message a:1 vote\n" }
  })
}

test "a receiver that is behind doesn't hold up a release" with scenarios {
  with_relay(() => {
    _ = command("on b a x hold")
    a = write_while_behind("")
    _ = say("b", "send a x\n")
    expect command("release {each("b:3", "all")}\ncut b a\nheld")
      .ends_with("message b:3 a x held queued\nok 2\n")
    Net.close(a)
  })
}

test "a receiver that falls behind during a release doesn't hold it up" with scenarios {
  with_relay(() => {
    dial_in(["a", "b"])
    _ = command("on a b x hold")
    _ = say("a", "send b x {"x".repeat(20_000)}\n".repeat(20))
    replies = command("release all\nheld")
    expect replies.starts_with("ok 20\n") and replies.count("held queued") >= 10
  })
}

type Order = release(Few) | release_all | drop(Few) | cut_b | cut_c | heal | resume | list_held
type Few = Int where 1 <= it <= 6
type Pace = typed | piped

// What a run is like when a script begins. A trigger holds every third message of a's, or all.
data Start { is_long: Bool, holds_all: Bool, is_replay: Bool, is_c_connected: Bool }

data Outcome { replies: Text, heard: Text, listing: Text }

fn outcome_of(start: Start, script: [Text], pace: Pace) -> Outcome {
  count = if start.is_long { 900 } else { 6 }  // A long run's messages are more than a batch.
  contents =
    List.filled_by(count, at => "{["b", "c"][at % 2]} {if at % 3 == 0 { "x" } else { "y" }}")
  _ = command("reset\non a * {if start.holds_all { "*" } else { "x" }} hold")
  dial_in(["a", "b"])
  if start.is_c_connected { dial_in(["c"]) }
  if start.is_replay {
    // It delivers all but the first, from last to first.
    steps = List.filled_by(count, at => "sent a:{at + 1} {contents[at]}\n")
      + List.filled_by(count - 1, at => "delivered a:{count - at}\n")
    expect command("replay\n{steps.join("")}ok {steps.size}") == "ok\n"
  }

  _ = say("a", contents.map(content => "send {content}\n").join(""))
  replies = match pace {
    :typed => script.map(line => command(line)).join("")
    :piped => command(script.join("\n"))
  }

  outcome = Outcome {
    replies,
    heard: hear("b") + if start.is_c_connected { hear("c") } else { "" },
    listing: command("messages"),
  }

  for name in ["a", "b"] { close(name) }
  if start.is_c_connected { close("c") }
  outcome
}

test "a script does the same whether it's typed or piped" (start: Start, orders: [Order; 6])
    with scenarios {
  script = orders.map(order => match order {
    :release(number) => "release a:{number}"
    :release_all => "release all"
    :drop(number) => "drop a:{number}"
    :cut_b => "cut a b"
    :cut_c => "cut a c"
    :heal => "heal all"
    :resume => "resume"
    :list_held => "held"
  })

  with_relay(() => {
    expect outcome_of(start, script, :piped) == outcome_of(start, script, :typed)
  })
}

test "a cut overtakes nothing that was let go, however many there are" with scenarios {
  (is_replay, script) = each(
    (false, "release all\ncut a *"),
    (true, "release all\ncut a *"),
    (true, "resume\ncut a *"),
    (true, "release all\nresume\ncut a *"),
  )
  start = Start { is_long: true, holds_all: each(true, false), is_replay, is_c_connected: true }
  with_relay(() => {
    outcome = outcome_of(start, [script], :piped)
    expect outcome.replies.ends_with("ok\n") and outcome.listing.count("dropped") == 0
    expect outcome.listing.count("delivered") == outcome.heard.count("message")
  })
}
