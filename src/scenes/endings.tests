// What a node reads once its connection has been ended, and how long the relay waits for it.
import net
import tasks
import server/scenarios { wait }
import ../main {
  EndCause, Takeover, command, dial_in, end_connection_of_a, keep_controller_alive, read_to_end,
  say, take_over_a, with_relay, write_while_behind,
}

test "a node that is behind reads all that it was handed, however its connection ends"
    with scenarios {
  (cause, last_line) = each(
    (EndCause.taken_over(:newer_connection), "error session_ended\n"),
    (EndCause.taken_over(:reset), "error session_ended\n"),
    (EndCause.taken_over(:crash), "error session_ended\n"),
    (EndCause.departs(:closes_sending_side), ""),
    (EndCause.shutdown, ""),
  )
  with_relay(() => {
    a = write_while_behind("")
    (heard, reply) = tasks.all(
      () => {
        _ = tasks.sleep(2s)
        read_to_end(a)
      },
      () => end_connection_of_a(a, cause),
    )

    expect heard == "ok\nmessage b:1 bulk {"x".repeat(70_000)}\n{last_line}"
    expect cause != :taken_over(:crash) or reply == "ok 1\n"
  })
}

type LateWrite = nothing | message | ping | nonsense | unended_line | megabyte
type Patience = Int where 0 <= it <= 55

// What a node does between two reads.
data Dawdle { seconds: Patience, write: LateWrite }

// Fails if a write does, or if the connection is reset.
fn dawdle_to_end(socket: net.Conn, dawdles: [Dawdle]) -> Text {
  var heard = List<u8>()
  for dawdle in dawdles {
    wait(Duration.from_seconds(dawdle.seconds))
    socket.add(match dawdle.write {
      :nothing => ""
      :message => "send c late\n"
      :ping => "ping\n"
      :nonsense => "nonsense\n"
      :unended_line => "send c late "
      :megabyte => "send c late {"x".repeat(1 << 20)}\n"
    })

    heard.append(socket.next() else break)
  }

  heard.utf8_lossy() + read_to_end(socket)
}

test "an ended node that keeps reading gets all that it was handed, whatever it writes" (
  takeover: Takeover,
  dawdles: [Dawdle; 4],
) with scenarios {
  body = "x".repeat(each(10, 40_000, 300_000))
  with_relay(() => {
    keep_controller_alive()
    a = net.connect("127.0.0.1", 8090)
    a.add("node a\n")
    dial_in(["b"])
    _ = say("b", "send a bulk {body}\n")
    _ = take_over_a(takeover)
    listing = command("messages")
    expect dawdle_to_end(a, dawdles) == "ok\nmessage b:1 bulk {body}\nerror session_ended\n"
    expect command("messages") == listing
  })
}

test "an ended node is given up on once it has read nothing for 60 s, though it writes"
    with scenarios {
  takeover = each(Takeover.all)
  with_relay(() => {
    a = write_while_behind("")
    _ = take_over_a(takeover)
    for _ in 0..11 {
      wait(5s)
      a.add("ping\n")
    }

    wait(6s)
    expect Net.peek(a) is :broken
  })
}

test "an ended node whose system has everything is closed only after 60 s of silence"
    with scenarios {
  with_relay(() => {
    a = net.connect("127.0.0.1", 8090)
    a.add("node a\n")
    wait(1s)
    _ = take_over_a(each(Takeover.all))
    expect read_to_end(a) == "ok\nerror session_ended\n"  // The relay can't see this.
    for pause in [55s, 55s, 55s, 65s] {
      wait(pause)
      _ = Net.write(a, "ping\n")
      wait(1s)
      expect (Net.write(a, "ping\n") is :sent) == (pause < 60s)
    }
  })
}
