// Nodes that read nothing for so long that the relay stops writing to them.
import net
import tasks
import server/scenarios { checkpoint, wait }
import ../main {
  EndCause, command, dial_in, end_connection_of_a, hear, keep_controller_alive, say, with_relay,
  write_while_behind,
}

test "a node that is behind is disconnected only if it reads nothing for 60 s" with scenarios {
  (pause, is_ended) = each((55s, false), (65s, true))
  with_relay(() => {
    dial_in(["b"])
    a = net.connect("127.0.0.1", 8090)
    a.add("node a\n")
    _ = say("b", "send a bulk {"x".repeat(1 << 20)}\n")
    a.add("send b last\n")  // It's handled when the write ends, one way or the other.
    wait(50s)
    var size = 0
    while size < 200_000 and a.next() is some(bytes) { size += bytes.size }
    wait(pause)
    expect hear("b") == if is_ended { "message a:1 last\n" } else { "" }
  })
}

// Returns a connection of a's that the relay has just given up writing to. It has kept on sending,
// so that it hasn't paused, and has made three messages.
fn stall() -> net.Conn {
  keep_controller_alive()
  a = write_while_behind("")
  wait(57s)
  for _ in 0..3 {
    wait(1s)
    a.add("send c x\n")
  }

  a
}

type Gap = Int where 0 <= it <= 1900
type Portion = line | split_line | over_a_buffer

data Spurt { gap_ms: Gap, portion: Portion }

test "every line that a stalled node manages to write is handled as it comes" (
  spurts: [Spurt; 5],
  cause: EndCause,
) with scenarios {
  with_relay(() => {
    a = stall()
    var count = 3
    for spurt in spurts {
      body = if spurt.portion is :over_a_buffer { "x".repeat(100_000) } else { "x" }
      line = "send c x {body}\n"
      split = if spurt.portion is :split_line { 6 } else { 0 }
      a.add(line[..split])
      wait(Duration.from_ms(spurt.gap_ms))
      a.add(line[split..])
      count += 1
    }

    wait(100ms)
    expect command("held").contains("a:{count} c x")
    a.add("send c x\nsend c unended")
    wait(100ms)
    count += 1

    // Only a pause is waited for.
    since = checkpoint()
    reply = end_connection_of_a(a, cause)
    if cause is :departs(:stays) { wait(2s) } else { expect checkpoint().at - since.at < 1000 }
    expect cause is :departs(:closes | :closes_sending_side) or Net.peek(a) is :broken
    listing = match cause {
      :shutdown => since.output()
      :taken_over(:reset) => reply
      :taken_over(:newer_connection | :crash) | :departs(_) => command("held")
    }

    expect listing.count("message a:") == count
  })
}

test "a stalled node's write goes on, for up to another 64 MiB" with scenarios {
  (count, is_whole) = each((20, true), (80, false))
  line = "send c x ".pad_end((1 << 20) - 1, 'x') + "\n"
  with_relay(() => {
    keep_controller_alive()
    a = write_while_behind("")
    wait(50s)
    outcome = Net.write(a, line.repeat(count))
    wait(1s)

    // It had 8 MiB in the relay's buffer when it stalled.
    expect (outcome is :sent) == is_whole
    expect command("held").count("message a:") == min(count, 8 + 64)
  })
}

test "a stalled node's bad line resets its connection, with whatever it had left" with scenarios {
  bad = each("nonsense\nsend c x\n", "x".repeat((1 << 20) + 258))
  with_relay(() => {
    a = stall()
    a.add(bad)
    wait(100ms)
    expect Net.peek(a) is :broken
    expect command("held").count("message a:") == 3
  })
}

test "a reset ends a stalled node, and none of its lines are in the new run" with scenarios {
  with_relay(() => {
    a = stall()
    _ = simulate(
      only: [],
      () => tasks.all(() => Net.write(a, "send c x\n".repeat(5)), () => command("reset")),
    )
    expect Net.peek(a) is :broken
    expect command("messages") == "ok 0\n"
  })
}
