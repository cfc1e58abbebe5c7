// Nodes that dial in again.
import net
import tasks
import server/scenarios { wait, write_bytes }
import ../main {
  Departure, LastLine, command, depart, dial_in, hear, say, with_relay, write_while_behind,
}

test "a node that dials in again takes over from its old connection" with scenarios {
  with_relay(() => {
    dial_in(["a"])
    expect say("a", "send b one\n") == "sent a:1\n"
    expect say("new", "node a\nsend a two\n") == "ok\nsent a:2\nmessage a:2 two\n"

    goodbye = write_bytes("a", "", 1s)
    expect goodbye.bytes() == "error session_ended\n" and goodbye.is_closed()
  })
}

test "an old connection is told at once, though the new one says nothing" with scenarios {
  with_relay(() => {
    dial_in(["a"])
    expect say("new", "node a\n") == "ok\n"
    expect hear("a") == "error session_ended\n"
  })
}

test "a node's messages wait for its new connection while the old one's lines are handled"
    with scenarios {
  with_relay(() => {
    a = write_while_behind("send a last\n")
    expect say("new", "node a\nsend b fresh\n")
      == "ok\nsent a:2\nmessage b:2 next\nmessage a:1 last\n"
    Net.close(a)
  })
}

// One connection of a node that keeps restarting. It's behind if the relay is stuck in writing to
// it.
data Life { lines: List<LastLine>, is_behind: Bool, departure: Departure, has_unended_line: Bool }

// Returns the lines to write, and the kinds of the messages that they should make.
fn script_of(life: Life, label: Str) -> (Text, List<Text>) {
  var written = "", kinds = List<Text>(), is_understood = true
  for at, line in life.lines {
    match line {
      :to_other | :to_self => {
        written.add("send away {label}.{at}\n")
        if is_understood { kinds.push("{label}.{at}") }
      }
      :ping => written.add("ping\n")
      :nonsense => {
        written.add("nonsense\n")
        is_understood = false
      }
    }
  }

  if life.has_unended_line { written.add("send away unended") }
  (written, kinds)
}

fn kinds_sent_by_a() -> List<Text> {
  listed = command("messages").lines().filter(line => line.starts_with("message a:")).join("\n")
  listed.lines().filter_map(line => line.words().get(3).map(kind => copy kind))
}

test "however a node restarts, it reads `ok` at once, with all its earlier lines handled in order" (
  lives: [Life; 3],
) with scenarios {
  with_relay(() => {
    dial_in(["b"])
    var expected = List<Text>(), sockets = List<net.Conn>()
    for number, life in lives {
      a = net.connect("127.0.0.1", 8090)
      a.add("node a\n")
      expect tasks.limit_waits(1s, () => a.next()) is some(reply) and reply.starts_with("ok\n")
      expect kinds_sent_by_a() == expected

      if life.is_behind { _ = say("b", "send a bulk {"x".repeat(200_000)}\n") }
      (written, kinds) = script_of(life, "life{number}")
      a.add(written)
      expected.append(kinds)
      wait(1s)
      depart(a, life.departure)
      sockets.push(a)  // Dropping it would close it.
    }

    dial_in(["a"])
    expect kinds_sent_by_a() == expected
  })
}

test "connections that give one name at once each have their lines handled together"
    with scenarios {
  with_relay(() => {
    labels = ["x", "y", "z"]
    _ = simulate(only: [], () => tasks.map(labels, label => {
      say(label, "node a\n" + "send b {label}\n".repeat(3))
    }))

    kinds = kinds_sent_by_a()
    expect kinds.chunks(3).map(chunk => chunk.join("")).sorted() == ["xxx", "yyy", "zzz"]
  })
}
