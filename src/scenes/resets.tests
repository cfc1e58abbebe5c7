// The `reset` command, and the waits and scripts that it ends.
import net
import server/scenarios { connect_to, wait }
import ../main {
  Departure, command, depart, dial_in, hear, read_to_end, recorded, say, send_each, with_relay,
  write_while_behind,
}

test "a reset lists what it drops, disconnects the nodes and starts a new run" with scenarios {
  with_relay(() => {
    dial_in(["a"])
    _ = say("a", "send b vote\n")
    expect command("reset") == "message a:1 b vote dropped reset\nok 1\n"
    expect hear("a") == "error session_ended\n"
    expect command("messages") == "ok 0\n"
    dial_in(["b"])
    expect say("new", "node a\nsend c beat\n") == "ok\nsent a:1\n"
  })
}

test "a reset ends a connection, with whatever it had left" with scenarios {
  with_relay(() => {
    a = write_while_behind("send b stale\n")
    _ = command("reset")
    expect say("new", "node a\n").starts_with("ok\n")
    Net.close(a)
    wait(1s)
    expect say("new", "send b fresh\n") == "sent a:1\n"
  })
}

test "a wait for a message that a reset drops isn't told that it was delivered" with scenarios {
  with_relay(() => {
    dial_in(["a"])
    _ = say("a", "send b old\n")
    connect_to("waiter", 9000)
    expect say("waiter", "wait message a:1 60000\n") == ""
    expect command("reset") == "message a:1 b old dropped reset\nok 1\n"
    _ = say("new", "node a\nsend a new\n")
    expect hear("waiter") == "error no_such_message\n"
  })
}

test "a reset ends every wait, whatever the next run does with the same ids" with scenarios {
  (question, answer) = each(
    ("message a:1", "error no_such_message\n"),
    ("message a:2", "error no_such_message\n"),
    ("trigger 1 2", "error no_such_trigger\n"),
    ("replay", "error no_replay\n"),
  )
  replay = "replay\nsent a:1 a x\ndelivered a:1\nok 2"
  next_run = "on a * * {each("hold", "notify", "drop")}\n{replay}"
  with_relay(() => {
    _ = command("on a * * hold\n{replay}")
    if each(true, false) { _ = say("a", "node a\nsend a x\n") }
    connect_to("waiter", 9000)
    expect say("waiter", "wait {question} 60000\n") == ""

    // The next run may be set up before the waiter's task has run.
    if each(true, false) {
      _ = command("reset\n{next_run}")
    } else {
      _ = command("reset")
      _ = command(next_run)
    }

    _ = say("new", "node a\n" + "send a x\n".repeat(each(0..3)))
    expect hear("waiter") == answer
  })
}

table Wait | line: Str                  | error: Str {
  message  | "wait message a:1 60000\n" | "error no_such_message\n"
  trigger  | "wait trigger 1 1 60000\n" | "error no_such_trigger\n"
  replay   | "wait replay 60000\n"      | "error no_replay\n"
}

table Leftover | text: Str {
  cut          | "cut a b\n"
  trigger      | "on * * * drop\n"
  replay       | "replay\nsent a:1 b x\nok 1\n"
  reset        | "reset\n"
  crash        | "crash a\n"
  wait         | "wait message a:9 10\n"
  blank        | "\n"
  unended      | "isolate a"
}

test "nothing that's written behind a wait acts on the run after the reset that ends it" (
  kind: Wait,
  leftovers: List<Leftover>,
  is_written_later: Bool,
  departure: Departure,
) with scenarios {
  rest = leftovers.map(leftover => leftover.text).join("")
  with_relay(() => {
    _ = command("on a * * hold\nreplay\n{recorded}")
    waiter = net.connect("127.0.0.1", 9000)
    waiter.add(if is_written_later { "{kind.line}" } else { kind.line + rest })
    wait(1s)
    if is_written_later { waiter.add(rest) }
    depart(waiter, departure)
    expect command("reset\ncut c d") == "ok 0\nok\n"
    dial_in(["a", "b"])
    send_each("a", ["b x"])
    expect hear("b") == "message a:1 x\n"
    expect command("cuts\nwait replay 0\noff 1")
      == "cut c d\nok 1\nerror no_replay\nerror no_such_trigger\n"

    if departure is :closes { return }
    var last_line = if rest.is_empty() { "" } else { "error session_ended\n" }
    if departure is :stays and rest.is_empty() {
      waiter.add("held\n")
      Net.shutdown(waiter)
      last_line = "ok 0\n"
    }

    expect read_to_end(waiter) == kind.error + last_line
  })
}
