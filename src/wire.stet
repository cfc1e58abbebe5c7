// The wording of errors and listings.
import ./ledger { Fate, Listed }
import ./relay { Refusal }

// The connection is closed after these, since the client may be speaking some other protocol.
pub const bad_line = "error bad_line\n"
pub const line_too_long = "error line_too_long\n"

pub const server_is_full = "error server_is_full\n"

pub fn refusal_line(refusal: Refusal) -> Text { "error {refusal.name}\n" }

pub fn fate_text(fate: Fate) -> Text {
  match fate {
    :held(trigger) => "held trigger {trigger}"
    :queued => "held queued"
    :delivered => "delivered"
    :dropped(:cut) => "dropped cut"
    :dropped(:trigger(trigger)) => "dropped trigger {trigger}"
    :dropped(:controller) => "dropped controller"
    :dropped(:reset) => "dropped reset"
  }
}

pub fn listing_line(item: Listed) -> Text {
  Listed { message, fate } = item
  "message {message.id} {message.content.receiver} {message.content.kind} {fate_text(fate)}\n"
}
