// The last lines of a node that goes without reading its replies.
import server/scenarios { wait, write_bytes }
import ../main {
  Departure, LastLine, command, depart, hear, keep_controller_alive, with_relay, write_while_behind,
}

test "whatever a node wrote before it went is handled, and it's delivered no more" (
  lines: List<LastLine>,
  departure: Departure,
  has_crlf: Bool,
  has_unended_line: Bool,
) with scenarios {
  var written = "", heard = "", count = 0, is_understood = true
  var listing = "message b:1 a bulk delivered\nmessage b:2 a next held queued\n"
  for at, line in lines {
    written.add(match line {
      :to_other => "send b k{at} body"
      :to_self => "send a k{at}"
      :ping => "ping"
      :nonsense => "nonsense"
    })

    written.add(if has_crlf { "\r\n" } else { "\n" })

    if line is :nonsense { is_understood = false }
    if line is :ping or not is_understood { continue }
    count += 1
    if line is :to_self {
      listing.add("message a:{count} a k{at} held queued\n")
    } else {
      listing.add("message a:{count} b k{at} delivered\n")
      heard.add("message a:{count} k{at} body\n")
    }
  }

  if has_unended_line { written.add("send b unended") }
  with_relay(() => {
    keep_controller_alive()
    a = write_while_behind(written)
    depart(a, departure)
    if departure is not :closes { wait(2m) }  // It has stopped reading, so the relay gives up.
    expect hear("b") == heard
    expect command("messages") == "{listing}ok {count + 2}\n"
  })
}

test "a node's last messages meet a replay like any others" with scenarios {
  with_relay(() => {
    steps = "sent b:1 a bulk\ndelivered b:1\nsent a:1 b x\nsent a:2 b y\ndelivered a:2\nok 5"
    expect command("replay ignoring bodies\n{steps}") == "ok\n"
    a = write_while_behind("send b x\nsend b y\n")
    Net.close(a)
    expect hear("b") == "message a:2 y\n"
    expect command("wait replay 0") == "ok finished 5 of 5\n"
  })
}

test "a trigger can cut a node's last broadcast short" with scenarios {
  with_relay(() => {
    _ = command("on a * commit skip 1 isolate a")
    a = write_while_behind("send b commit 1\nsend b commit 2\n")
    Net.close(a)
    expect hear("b") == "message a:1 commit 1\n"
    expect command("wait message a:2 0") == "ok dropped cut\n"
  })
}

// Has a write these bytes in a new run, and returns the messages that the relay made of them, with
// their bodies. The lines of a node that goes are split by other code than those of one that stays.
fn messages_made_of(written: [u8], departure: Departure) -> List<Text> {
  _ = command("reset")
  if departure is :stays {
    _ = write_bytes("a", concat(["node a\n", written]), 1s)
  } else {
    depart(write_while_behind(written), departure)
  }

  wait(1s)
  count = command("messages").count("message a:")
  if count == 0 { return [] }
  history = command("history a:{count}").split('\n')
  history.filter_map(line => line.strip_prefix("sent a:").map(rest => copy rest))
}

test "a line at a limit is taken or refused alike, whether its node stays or goes" with scenarios {
  word = "w".repeat(64)
  longest = "{word} {word} {"x".repeat(1 << 20)}"
  cases: List<(List<u8>, Text?)> = [
    (concat(["send {longest}\n"]), longest),
    (concat(["send {longest}\r\n"]), longest),
    (concat(["send {longest}x\n"]), none),
    (concat(["send {longest}{"x".repeat(200)}\n"]), none),
    (concat(["send {word}w k\n"]), none),
    (concat(["send c k \t é\0 \r\n"]), "c k \t é\0 "),
    (concat(["send c k x\r\r\n"]), none),
    (concat(["send c k x\ry\n"]), none),
    (concat(["send c k ", [0xff], "\n"]), none),
    (concat(["send c k ", [0xc3], "\n"]), none),
    (concat(["send c k ", [0xed, 0xa0, 0x80], "\n"]), none),
    (concat([" send c k\n"]), none),
    (concat(["ping \n"]), none),
    (concat(["\n"]), none),
    (concat(["\r\n"]), none),
  ]

  (line, content) = cases[each(0..cases.size)]
  expected: List<Text> = if content is some(taken) {
    ["1 c first", "2 {taken}", "3 c last"]
  } else {
    ["1 c first"]
  }

  with_relay(() => {
    written = concat(["send c first\n", line, "send c last\n"])
    for departure in [Departure.stays, :closes] {
      expect messages_made_of(written, departure) == expected
    }
  })
}

type Piece = send_line | start_of_send | ping_line | lf | cr | space | accent | byte(u8)

test "any bytes make the same messages, whether their node stays or goes" (pieces: List<Piece>)
    with scenarios {
  var written = List<u8>()
  for piece in pieces {
    match piece {
      :send_line => written.extend("send c k body\n")
      :start_of_send => written.extend("send c k ")
      :ping_line => written.extend("ping\n")
      :lf => written.push('\n')
      :cr => written.push('\r')
      :space => written.push(' ')
      :accent => written.extend("é")
      :byte(byte) => written.push(byte)
    }
  }

  // Most pieces are a bad line by themselves, so they begin in a body.
  lines = concat(["send c first ", written])
  with_relay(() => {
    expect messages_made_of(lines, :closes) == messages_made_of(lines, :stays)
  })
}
