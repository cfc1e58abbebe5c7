// A node's protocol. Only its own task writes to its connection, so a slow node holds up nobody
// else.
import tasks
import server/listener
import ./endings { Ending }
import ./message { max_line_size }
import ./relay { Hub, OpenSession, Refusal, wait_for_turn }
import ./requests
import ./sessions { Session }
import ./sockets { Interrupted, Stalled }
import ./wakeups { news_for }
import ./wire

const batch_size = 16 << 10
const batch_count = 256

pub fn handle_connection(edit connection: listener.Connection) {
  // A node can't do what a controller does, and acts only under the name that it gave.
  claim never uses Hub except [
    Hub.join,
    Hub.leave,
    Hub.is_current,
    Hub.has_turn,
    Hub.send,
    Hub.next_delivery,
    Hub.has_news,
    Hub.last_sequence,
    Hub.set_ready,
    Hub.memory_to_keep_free,
  ]
  claim before Hub.join(name) { requests.parse_greeting returned some(name) }
  claim Hub.join.calls.size <= 1
  claim before Hub.send(session, _) { Hub.join returned session }
  claim before Hub.next_delivery(session) { Hub.join returned session }

  // Nothing is written, not even `ok`, until the node's older connections have all been handled.
  claim before sockets.write(_, session, _) { Hub.has_turn(session) returned true }

  // Once a write or a read has shown that the node has gone, nothing more is delivered to it.
  claim before Hub.next_delivery {
    sockets.write never failed
      and listener.Connection.read_line never failed
      and listener.Connection.read_line_or never failed
  }

  // However a connection ends, its last lines are handled, unless the next is bad or too long.
  claim after answer_until_bad_line failed e {
    e is listener.EndReason(:too_long) or endings.record_last_lines called
  }

  connection.mark_idle()
  greeting = connection.read_line(256)
  name = requests.parse_greeting(greeting) else return connection.send(wire.bad_line)
  session = Hub.join(name) catch refusal { return connection.send(wire.refusal_line(refusal)) }
  open = OpenSession(session)
  ending = answer_until_ending(edit connection, session)
  endings.finish(edit connection, open, ending)
}

fn answer_until_ending(edit connection: listener.Connection, session: Session) -> Ending {
  answer_until_bad_line(edit connection, session) catch e {
    return match take e {
      listener.EndReason(:too_long) => :line_too_long
      listener.EndReason(reason) => :lost(reason)
      Refusal(_) => :session_ended([])  // The only other refusal, of a full run, is just a reply.
      Interrupted(write) => :session_ended(write.unwritten)
      Stalled(_) => :stalled
    }
  }

  :bad_line
}

fn answer_until_bad_line(edit connection: listener.Connection, session: Session) {
  if not wait_for_turn(session) { fail listener.EndReason.draining }
  sockets.write(edit connection, session, "ok\n")
  connection.read_timeout = sockets.read_timeout
  connection.idle_timeout = forever  // A node that is cut off may have nothing to say for long.
  loop {
    line = next_line(edit connection, session) else continue
    match take (requests.parse(line) else return) {
      :send(content) => {
        reply = requests.record_message(session, content)

        // This comes before the reply, so that a node which has read `sent` is ready.
        requests.let_receiver_take_it()
        sockets.write(edit connection, session, reply)
      }
      :ping => {
        up_to = Hub.last_sequence()
        while Hub.has_news(session, up_to) { deliver_batch(edit connection, session, up_to) }
        sockets.write(edit connection, session, "pong\n")
        sockets.read_ahead(edit connection)  // so that the lines behind it go before later messages
      }
    }
  }
}

// Delivers messages until the node's next line arrives. A line that is already here goes first, or
// it would be recorded as influenced by messages that the node can't have seen.
fn next_line(edit connection: listener.Connection, session: Session) -> List<u8>? {
  if connection.buffered().has('\n') { return connection.read_line(max_line_size) }
  deliver_batch(edit connection, session, up_to: none)

  // Megabytes of lines may have arrived while the batch was being written, and they go first.
  Hub.set_ready(session, not connection.buffered().has('\n'))
  connection.read_line_or(
    max_line_size,
    news_for(session.name),
    () => Hub.has_news(session, up_to: none),
  )
}

// A batch is small, so that a slow node's backlog stays in the relay, and isn't yet delivered.
fn deliver_batch(edit connection: listener.Connection, session: Session, up_to: Int?) {
  var lines = ""
  for _ in 0..batch_count {
    if lines.size >= batch_size or not Hub.has_news(session, up_to) { break }
    delivered = Hub.next_delivery(session) else continue
    lines.add("message {delivered.id} {delivered.content.kind_and_body()}\n")
  }

  if not lines.is_empty() { sockets.write(edit connection, session, lines) }

  // Other tasks need to run between batches, even if this one had nothing to write.
  if Hub.has_news(session, up_to: none) and not tasks.yield_now() {
    fail listener.EndReason.draining
  }
}
