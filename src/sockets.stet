// Reading and writing a client's socket by hand, where the listener's own methods won't do.
import net
import tasks
import server/config
import server/listener
import ./relay { Hub }
import ./sessions { Session }
import ./wakeups { change_for }
import ./wire

// A known client may be silent between lines for any time, but only this long within one.
pub const read_timeout = 60s

// How long a client may read nothing while the relay is waiting to write to it.
pub const write_timeout = 60s

// How long a node that has stalled may stop writing, before its connection is reset.
const max_pause = 2s

// How much a node may write before it reads, without it and the relay waiting for each other.
const max_unread_input = 8 << 20

// A newer connection, a crash or a reset has ended the session, with this much of a write still to
// go.
pub data Interrupted { unwritten: List<u8> }

// The node has read nothing for too long, though it may still be writing.
pub data Stalled {}

// What a loop may wait for. It gives up after `patience` with no progress, and looks again at each
// `interval`, because nothing wakes it for the event in that row's comment.
pub table Awaited | patience: Duration | interval: Duration {
  room_to_write   | write_timeout      | 1s     // A slow reader has made a little room.
  acknowledgment  | write_timeout      | 100ms  // The client's system has taken the last bytes.
  more_input      | max_pause          | 250ms  // A shutdown has begun.
}

pub type Poll { socket: net.ConnId, awaited: Awaited, deadline: MonotonicTime }

pub fn Poll.new(socket: net.ConnId, awaited: Awaited) -> Poll {
  Poll { socket, awaited, deadline: Clock.monotonic() + awaited.patience }
}

pub fn Poll.note_progress(edit self) { @deadline = Clock.monotonic() + @awaited.patience }

pub fn Poll.has_timed_out(self) -> Bool { Clock.monotonic() >= @deadline }

pub fn Poll.wait(self, is_reading: Bool, is_writing: Bool) {
  to_read: List<net.ConnId> = if is_reading { [@socket] } else { [] }
  to_write: List<net.ConnId> = if is_writing { [@socket] } else { [] }
  timeout = min(@awaited.interval, @deadline - Clock.monotonic())
  _ = tasks.limit_waits(timeout, () => Net.wait_for_any(to_read, to_write))
}

// Goes on reading while it waits, as `listener.Connection.send_while_reading` does. That one can't
// be interrupted without resetting the connection, since it doesn't say how much it has written.
pub fn write(edit connection: listener.Connection, session: Session, lines: [u8]) {
  claim if succeeds { Net.write_some never returned :closed }

  stop_if_ended(session, lines)
  var unwritten = write_some(connection.socket, lines)
  if unwritten.is_empty() { return connection.mark_idle() }

  Hub.set_ready(session, false)
  connection.send("")  // A shutdown now gives the node time to read the rest.
  var poll = Poll(connection.socket, :room_to_write), has_more_input = true
  while not unwritten.is_empty() {
    if tasks.is_canceled() { fail listener.EndReason.aborted }
    if poll.has_timed_out() { fail Stalled {} }
    may_read = has_more_input and has_room_for_input(connection)
    stop_if_ended(session, unwritten)
    tasks.cancel_on_wake(change_for(session.number), () => {
      poll.wait(is_reading: may_read, is_writing: true)
    })

    if may_read and Net.peek(connection.socket) is :has_input {
      // A node that has closed its sending side may still be reading.
      connection.fill_buffer() catch :closed { has_more_input = false }
    }

    rest = write_some(connection.socket, unwritten)
    if rest.size < unwritten.size { poll.note_progress() }
    unwritten = rest
  }

  connection.mark_idle()
}

fn stop_if_ended(session: Session, unwritten: [u8]) {
  if not Hub.is_current(session) { fail Interrupted { unwritten: copy unwritten } }
}

// Ends a connection's output with these lines, and waits until the client's system has all of it.
// Input is discarded meanwhile. If it met a closed socket, what's still on its way would be lost.
pub fn write_last(edit connection: listener.Connection, lines: [u8]) {
  socket = connection.socket
  connection.send("")  // A shutdown now gives the client time to read the rest.
  var unwritten = lines, discarded = List<u8>(), has_more_input = true
  var last_left = (0, 0), poll = Poll(socket, :acknowledgment)
  loop {
    if not unwritten.is_empty() {
      unwritten = write_some(socket, unwritten)
      if unwritten.is_empty() { Net.shutdown(socket) }
    }

    left = (unwritten.size, Net.unacked_bytes(socket))
    if left == (0, 0) or (unwritten.is_empty() and listener.is_draining()) { break }
    if left != last_left { poll.note_progress() }
    last_left = left
    if poll.has_timed_out() or Net.peek(socket) is :broken or not tasks.yield_now() {
      fail listener.EndReason.aborted
    }

    poll.wait(is_reading: has_more_input, is_writing: not unwritten.is_empty())
    has_more_input = Net.read_some(socket, edit discarded, 64 << 10) is :ok(_)
    discarded.clear()
  }

  connection.mark_idle()
}

pub fn write_goodbye(socket: net.Conn, reason: listener.EndReason) {
  match reason {
    :full => _ = Net.write(socket, wire.server_is_full)
    :too_long => _ = Net.write(socket, wire.line_too_long)
    :draining | :idle | :stopped(_) | :closed | :aborted => {}
  }
}

// Returns the bytes that there was no room for.
fn write_some(socket: net.ConnId, bytes: [u8]) -> [u8] {
  :sent(count) = Net.write_some(socket, bytes) else fail listener.EndReason.aborted
  bytes[count..]
}

// Buffers the input that has arrived, and doesn't wait for more.
pub fn read_ahead(edit connection: listener.Connection) {
  while has_room_for_input(connection) and Net.peek(connection.socket) is not :quiet {
    connection.fill_buffer() catch :closed {
      // A node that has closed its sending side may be waiting for its replies.
      if connection.buffered().has('\n') { return }
      fail listener.EndReason.closed
    }
  }
}

fn has_room_for_input(connection: listener.Connection) -> Bool {
  size = connection.buffered_size()
  size < max_unread_input and config.has_memory_for_growth(2 * size)  // The buffer may double.
}
