// What nodes' and controllers' connections have in common, and the lines that they are sent.
import net
import server/listener
import ./ledger { Fate, Listed }
import ./relay { Refusal }

// A known client may be silent between lines for any time, but only this long within one.
pub const read_timeout = 60s

// How long a client may read nothing while the relay is waiting to write to it.
pub const write_timeout = 60s

// The connection is closed after this, since the client may be speaking some other protocol.
pub const bad_line = "error bad_line\n"

pub fn refusal_line(refusal: Refusal) -> Text { "error {refusal.name}\n" }

pub fn fate_text(fate: Fate) -> Text {
  match fate {
    :held(trigger) => "held trigger {trigger}"
    :queued => "held queued"
    :delivered => "delivered"
    :dropped(:cut) => "dropped cut"
    :dropped(:trigger(trigger)) => "dropped trigger {trigger}"
    :dropped(:controller) => "dropped controller"
    :dropped(:reset) => "dropped reset"
  }
}

pub fn listing_line(item: Listed) -> Text {
  Listed { message, fate } = item
  "message {message.id} {message.content.receiver} {message.content.kind} {fate_text(fate)}\n"
}

pub fn send_goodbye(socket: net.Conn, reason: listener.EndReason) {
  match reason {
    :full => _ = Net.write(socket, "error server_is_full\n")
    :too_long => _ = Net.write(socket, "error line_too_long\n")
    :draining | :idle | :stopped(_) | :closed | :aborted => {}
  }
}
