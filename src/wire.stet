// What nodes' and controllers' connections have in common, and the lines that they are sent.
import net
import tasks
import server/listener
import ./ledger { Fate, Listed }
import ./relay { Refusal }

// A known client may be silent between lines for any time, but only this long within one.
pub const read_timeout = 60s

// How long a client may read nothing while the relay is waiting to write to it.
pub const write_timeout = 60s

// The connection is closed after these, since the client may be speaking some other protocol.
pub const bad_line = "error bad_line\n"
pub const line_too_long = "error line_too_long\n"

pub fn refusal_line(refusal: Refusal) -> Text { "error {refusal.name}\n" }

pub fn fate_text(fate: Fate) -> Text {
  match fate {
    :held(trigger) => "held trigger {trigger}"
    :queued => "held queued"
    :delivered => "delivered"
    :dropped(:cut) => "dropped cut"
    :dropped(:trigger(trigger)) => "dropped trigger {trigger}"
    :dropped(:controller) => "dropped controller"
    :dropped(:reset) => "dropped reset"
  }
}

pub fn listing_line(item: Listed) -> Text {
  Listed { message, fate } = item
  "message {message.id} {message.content.receiver} {message.content.kind} {fate_text(fate)}\n"
}

pub fn send_goodbye(socket: net.Conn, reason: listener.EndReason) {
  match reason {
    :full => _ = Net.write(socket, "error server_is_full\n")
    :too_long => _ = Net.write(socket, line_too_long)
    :draining | :idle | :stopped(_) | :closed | :aborted => {}
  }
}

// Returns the bytes that there was no room for.
pub fn write_some(socket: net.ConnId, bytes: [u8]) -> [u8] {
  :sent(count) = Net.write_some(socket, bytes) else fail listener.EndReason.aborted
  bytes[count..]
}

// Ends a connection's output with these lines, and waits until the client's system has all of it.
// Input is discarded meanwhile. If it met a closed socket, what's still on its way would be lost.
pub fn send_last(edit connection: listener.Connection, lines: [u8]) {
  socket = connection.socket
  connection.send("")  // A shutdown now gives the client time to read the rest.
  var unwritten = lines, discarded = List<u8>(), has_more_input = true
  var last_left = (0, 0), deadline = Clock.monotonic()
  loop {
    if not unwritten.is_empty() {
      unwritten = write_some(socket, unwritten)
      if unwritten.is_empty() { Net.shutdown(socket) }
    }

    left = (unwritten.size, Net.unacked_bytes(socket))
    if left == (0, 0) or (unwritten.is_empty() and listener.is_draining()) { break }
    if left != last_left { deadline = Clock.monotonic() + write_timeout }
    last_left = left
    if Clock.monotonic() >= deadline or Net.peek(socket) is :broken or not tasks.yield_now() {
      fail listener.EndReason.aborted
    }

    wait_for_socket(socket, 100ms, is_reading: has_more_input, is_writing: not unwritten.is_empty())
    has_more_input = Net.read_some(socket, edit discarded, 64 << 10) is :ok(_)
    discarded.clear()
  }

  connection.mark_idle()
}

// Keep the wait short, because a system doesn't report the little room that a slow reader makes.
pub fn wait_for_socket(socket: net.ConnId, timeout: Duration, is_reading: Bool, is_writing: Bool) {
  to_read: List<net.ConnId> = if is_reading { [socket] } else { [] }
  to_write: List<net.ConnId> = if is_writing { [socket] } else { [] }
  _ = tasks.limit_waits(timeout, () => Net.wait_for_any(to_read, to_write))
}
