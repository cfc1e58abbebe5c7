// What comes before a `pong`, and what doesn't.
import net
import server/scenarios { close, wait }
import ../main { command, dial_in, say, send_each, with_relay }

test "messages wait for a node that isn't connected, and come before its pong" with scenarios {
  with_relay(() => {
    dial_in(["a"])
    expect say("a", "send b one\n") == "sent a:1\n"
    expect say("b", "node b\nping\n") == "ok\nmessage a:1 one\npong\n"

    close("b")
    wait(1s)
    expect say("a", "send b two\n") == "sent a:2\n"
    expect say("b", "node b\n") == "ok\nmessage a:2 two\n"
  })
}

type Bulk = tiny | several_to_a_batch | over_a_buffer
type Mode = plain | replayed | passing

// A message that becomes ready after a ping. If it's released, it was sent before the ping.
data Latecomer { bulk: Bulk, is_released: Bool }

table body_size(bulk: Bulk) -> Size {
  :tiny               => 1
  :several_to_a_batch => 5_000
  :over_a_buffer      => 200_000
}

// If it starts a replay, that delivers b's messages to a in this order.
fn start_mode(mode: Mode, order: [Int]) {
  var steps = List<Text>(), sent = 0
  for number in order {
    while sent < number {
      sent += 1
      steps.push("sent b:{sent} a x\n")
    }

    steps.push("delivered b:{number}\n")
  }

  expect "ok\n" == command(match mode {
    :plain => return
    :replayed => "replay ignoring bodies\n{steps.join("")}ok {steps.size}"
    :passing => "replay passing x\nsent z:1 z y\nok 1"
  })
}

test "a pong and the lines behind it follow just the messages that were ready for the ping" (
  mode: Mode,
  ready: [Bulk; 3],
  latecomers: [Latecomer; 3],
) with scenarios {
  // b sends those that are held, then those that are ready, and then the others.
  held = latecomers.filter(late => late.is_released)
  bulks = List<Bulk>.filled(2, :over_a_buffer) + ready[..]
  last_ready = held.size + bulks.size
  var order = List.filled_by(bulks.size, at => held.size + at + 1), released = 0, sent = last_ready
  for late in latecomers {
    if late.is_released { released += 1 } else { sent += 1 }
    order.push(if late.is_released { released } else { sent })
  }

  with_relay(() => {
    start_mode(mode, order)
    _ = command("on b a x containing held hold")
    a = net.connect("127.0.0.1", 8090)
    a.add("node a\n")
    dial_in(["b"])
    for late in held {
      send_each("b", ["a x held{"x".repeat(body_size(late.bulk))}"])
    }

    for bulk in bulks { send_each("b", ["a x {"x".repeat(body_size(bulk))}"]) }

    // The relay takes the ping once the first is written, and is then stuck in the second.
    a.add("ping\nsend c beat\n")
    wait(1s)  // The simulated network may delay the write.
    var heard = List<u8>()
    while heard.size < 200_000 { heard.append(a.next() else break) }
    wait(1s)
    for at, late in latecomers {
      if late.is_released {
        expect command("release b:{order[bulks.size + at]}") == "ok\n"
      } else {
        send_each("b", ["a x {"x".repeat(body_size(late.bulk))}"])
      }
    }

    while heard.utf8_lossy().count("\n") < order.size + 3 { heard.append(a.next() else break) }
    ids = order.map(number => "message b:{number}")
    expect heard.utf8_lossy().lines().map(line => copy line.cut_text(" x ").0)
      == ["ok"] + ids[..bulks.size] + ["pong", "sent a:1"] + ids[bulks.size..]
    expect command("clock a:1") == "ok a:1 b:{last_ready}\n"
  })
}
