// What a node may ask, and how its messages are recorded, whether or not it can be answered.
import tasks
import server/config
import ./message { Content, Word, max_line_size, parse_content, parse_word }
import ./relay { Hub, Refusal }
import ./sessions { Session }
import ./wire

pub type Request = send(Content) | ping

pub fn parse_greeting(line: [u8]) -> Word? {
  parse_word(try (try line.utf8()).strip_prefix("node "))
}

pub fn parse(line: [u8]) -> Request? {
  // The listener refuses a live node's line that's too long, and this refuses a departed node's.
  claim if line.size > max_line_size or line.utf8() is none { result is none }

  if line == "ping" { return :ping }
  :send(try parse_content(try (try line.utf8()).strip_prefix("send ")))
}

// Returns the reply.
pub fn record_message(session: Session, take content: Content) -> Text {
  // The body has been read, so it's already counted as in use.
  if not config.has_memory_for_growth(Hub.memory_to_keep_free()) {
    return wire.refusal_line(:run_is_full)
  }

  id = Hub.send(session, Frozen.of(content)) catch :run_is_full {
    return wire.refusal_line(:run_is_full)
  }

  "sent {id}\n"
}

// Handles a line of a node that can't be answered. Returns false if it's a bad line, or the run has
// been reset.
pub fn record_unanswered(line: [u8], session: Session) -> Bool {
  match take (parse(line) else return false) {
    :send(content) => {
      let_receiver_take_it()
      _ = record_message(session, content) catch Refusal(_) { return false }
    }
    :ping => _ = tasks.yield_now()
  }

  true
}

// Comes between two sends, or a cut that the second triggers would catch the first too. It sleeps
// because that always lets other tasks run, where `yield_now` only does once in a millisecond.
pub fn let_receiver_take_it() { _ = tasks.sleep(0s) }
