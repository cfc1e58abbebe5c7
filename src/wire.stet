// The error lines that a client may be sent.
import net
import server/listener
import ./relay { Refusal }

// The connection is closed after this, since the client may be speaking some other protocol.
pub const bad_line = "error bad_line\n"

pub fn refusal_line(refusal: Refusal) -> Text { "error {refusal.name}\n" }

pub fn send_goodbye(socket: net.Conn, reason: listener.EndReason) {
  match reason {
    :full => _ = Net.write(socket, "error server_is_full\n")
    :too_long => _ = Net.write(socket, "error line_too_long\n")
    :draining | :idle | :stopped(_) | :closed | :aborted => {}
  }
}
