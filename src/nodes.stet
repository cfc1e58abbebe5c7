// A node's connection. Only its own task writes to it, so a slow node holds up nobody else.
import net
import tasks
import server/listener
import ./last_input { LastInput }
import ./message { max_line_size }
import ./relay { Hub, OpenSession, Refusal, wait_for_turn }
import ./requests
import ./sessions { Session }
import ./sockets { Interrupted, Poll, Stalled }
import ./wakeups { change_for, news_for }
import ./wire

const batch_size = 16 << 10
const batch_count = 256

// How long an ended node whose system has everything may be silent, before it's closed.
const max_silence = 60s

pub fn handle_connection(edit connection: listener.Connection) {
  // A node can't do what a controller does, and acts only under the name that it gave.
  claim never uses Hub except [
    Hub.join,
    Hub.leave,
    Hub.is_current,
    Hub.has_turn,
    Hub.send,
    Hub.next_delivery,
    Hub.has_news,
    Hub.last_sequence,
    Hub.set_ready,
    Hub.memory_to_keep_free,
  ]
  claim before Hub.join(name) { requests.parse_greeting returned some(name) }
  claim Hub.join.calls.size <= 1
  claim before Hub.send(session, _) { Hub.join returned session }
  claim before Hub.next_delivery(session) { Hub.join returned session }

  // Nothing is written, not even `ok`, until the node's older connections have all been handled.
  claim before sockets.write(_, session, _) { Hub.has_turn(session) returned true }

  // Once a write or a read has shown that the node has gone, nothing more is delivered to it.
  claim before Hub.next_delivery {
    sockets.write never failed
      and listener.Connection.read_line never failed
      and listener.Connection.read_line_or never failed
  }

  connection.mark_idle()
  name =
    requests.parse_greeting(connection.read_line(256)) else return connection.send(wire.bad_line)
  session = Hub.join(name) catch refusal { return connection.send(wire.refusal_line(refusal)) }
  serve_node(edit connection, session) catch e {
    return match e {
      Refusal(refusal) => see_off(edit connection, wire.refusal_line(refusal))
      Interrupted(write) =>
        see_off(edit connection, concat([write.unwritten, wire.refusal_line(:session_ended)]))
      Stalled(_) => fail listener.EndReason.aborted
      listener.EndReason(:too_long) => sockets.write_last(edit connection, wire.line_too_long)
      listener.EndReason(reason) => fail reason
    }
  }

  sockets.write_last(edit connection, wire.bad_line)
}

// An ended node doesn't know it until it has read these, so it may go on writing. Once its system
// has them all, that's the only sign that it's still reading.
fn see_off(edit connection: listener.Connection, last_lines: [u8]) {
  sockets.write_last(edit connection, last_lines)
  connection.idle_timeout = max_silence
  connection.evict_when_full = :any_idle
  loop {
    connection.skip(connection.buffered_size())
    connection.mark_idle()
    connection.fill_buffer() catch :closed | :idle { return }
  }
}

// Returns at a bad line. It leaves the goodbye to its caller, since a node that has stopped reading
// mustn't keep its next connection waiting.
fn serve_node(edit connection: listener.Connection, session: Session) {
  // However a connection ends, its last lines are handled, unless the next is too long.
  claim after answer_until_bad_line failed e {
    e is listener.EndReason(:too_long) or record_last_lines called
  }

  _open = OpenSession(session)
  answer_until_bad_line(edit connection, session) catch e {
    // What the node wrote still counts, whether it has gone, has stopped reading, has dialed in
    // again or has been crashed, or a shutdown has run out of time and canceled this task.
    if e is not listener.EndReason(:too_long) {
      Hub.set_ready(session, false)
      var input = LastInput(connection)
      if e is Stalled(_) { outlast_writing(edit input, session) } else { _ = input.read_arrived() }
      tasks.uncanceled(forever, () => {
        record_last_lines(edit input, session) catch Refusal(_) {}  // A reset discards the rest.
      })
    }

    fail e
  }
}

fn answer_until_bad_line(edit connection: listener.Connection, session: Session) {
  if not wait_for_turn(session) { fail listener.EndReason.draining }
  sockets.write(edit connection, session, "ok\n")
  connection.read_timeout = sockets.read_timeout
  connection.idle_timeout = forever  // A node that is cut off may have nothing to say for long.
  loop {
    line = next_line(edit connection, session) else continue
    match take (requests.parse(line) else return) {
      :send(content) => {
        reply = requests.record_message(session, content)

        // This comes before the reply, so that a node which has read `sent` is ready.
        requests.let_receiver_take_it()
        sockets.write(edit connection, session, reply)
      }
      :ping => {
        up_to = Hub.last_sequence()
        while Hub.has_news(session, up_to) { deliver_batch(edit connection, session, up_to) }
        sockets.write(edit connection, session, "pong\n")
        sockets.read_ahead(edit connection)  // so that the lines behind it go before later messages
      }
    }
  }
}

// Handles a stalled node's lines for as long as it goes on writing, and then resets its connection.
// It leaves the lines that it hasn't handled by then in the input.
//
// Reading comes before each line, because a node that closes discards what it has yet to transmit.
fn outlast_writing(edit input: LastInput, session: Session) {
  var poll = Poll(input.socket, :more_input)
  loop {
    match input.read_arrived() {
      :nothing => {}
      :more => poll.note_progress()
      :over => break
    }

    if poll.has_timed_out() or not Hub.is_current(session) or listener.is_draining() { break }
    match input.handle_line(line => requests.record_unanswered(line, session)) {
      :handled => {}
      :refused => break
      :unfinished => tasks.cancel_on_wake(change_for(session.number), () => {
        poll.wait(is_reading: true, is_writing: false)
      })
    }
  }

  // This can't be left for later, or writes would succeed that nothing reads.
  net.reset(input.socket)
}

// Handles the whole lines, up to the first bad one, of a node that can't be answered.
fn record_last_lines(edit input: LastInput, session: Session) {
  _ = wait_for_turn(session)  // A shutdown may have canceled the first wait.
  while input.handle_line(line => requests.record_unanswered(line, session)) is :handled {}
}

// Delivers messages until the node's next line arrives. A line that is already here goes first, or
// it would be recorded as influenced by messages that the node can't have seen.
fn next_line(edit connection: listener.Connection, session: Session) -> List<u8>? {
  if connection.buffered().has('\n') { return connection.read_line(max_line_size) }
  deliver_batch(edit connection, session, up_to: none)

  // Megabytes of lines may have arrived while the batch was being written, and they go first.
  Hub.set_ready(session, not connection.buffered().has('\n'))
  connection.read_line_or(
    max_line_size,
    news_for(session.name),
    () => Hub.has_news(session, up_to: none),
  )
}

// A batch is small, so that a slow node's backlog stays in the relay, and isn't yet delivered.
fn deliver_batch(edit connection: listener.Connection, session: Session, up_to: Int?) {
  var lines = ""
  for _ in 0..batch_count {
    if lines.size >= batch_size or not Hub.has_news(session, up_to) { break }
    delivered = Hub.next_delivery(session) else continue
    lines.add("message {delivered.id} {delivered.content.kind_and_body()}\n")
  }

  if not lines.is_empty() { sockets.write(edit connection, session, lines) }

  // Other tasks need to run between batches, even if this one had nothing to write.
  if Hub.has_news(session, up_to: none) and not tasks.yield_now() {
    fail listener.EndReason.draining
  }
}
