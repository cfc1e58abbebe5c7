// A message from one node to another, and how its parts are written in a line.

pub const max_word_size = 64
pub const max_body_size = 1 << 20
pub const max_line_size = max_body_size + 256  // The largest body, and the words before it.

// A node's name, or a message's kind.
pub type Word = Text where is_word(it)

// A node's messages are numbered from 1, so a run that repeats another gives them the same ids.
pub data MessageId { sender: Word, number: Int }

// The relay gives no meaning to a kind or a body. They are for the receiver, and for triggers.
pub data Content { receiver: Word, kind: Word, body: Text }

// The content is shared, so that a message can be listed or delivered without copying its body.
pub data Message { id: MessageId, content: Frozen<Content> }

fn is_word(text: Str) -> Bool {
  1 <= text.size <= max_word_size
    and text.bytes.all(byte => byte.is_letter() or byte.is_digit() or byte is '_' | '-' | '.')
}

pub fn parse_word(text: Str) -> Word? { Word.of(text) }

// Reads `SENDER:NUMBER`.
pub fn parse_id(text: Str) -> MessageId? {
  (sender, digits) = text.cut(':')
  MessageId { sender: try parse_word(sender), number: try parse_positive(try digits) }
}

pub fn parse_positive(text: Str) -> Size? {
  number = try Size.of(try text.parse_digits(10))
  if number > 0 { number } else { none }
}

// Reads `RECEIVER KIND BODY`, where the body is the rest of the line and may be left out.
pub fn parse_content(text: Str) -> Content? {
  (receiver, rest) = text.cut(' ')
  (kind, after_kind) = (try rest).cut(' ')
  body = after_kind else ""

  // A reader would take a CR at the end of a body for part of the line's ending.
  if body.size > max_body_size or body.has('\r') { return none }
  Content { receiver: try parse_word(receiver), kind: try parse_word(kind), body }
}

pub MessageId is Shown {
  fn text(self) -> Text { "{@sender}:{@number}" }
}

pub fn Content.kind_and_body(self) -> Text {
  if @body.is_empty() { "{@kind}" } else { "{@kind} {@body}" }
}

expect parse_word("Az09_-.") is not none
expect parse_word(each("", "é", "a b", "a/b")) is none
expect parse_id("a:12") == MessageId { sender: "a", number: 12 }
expect parse_id(each("a", "a:", ":1", "a:0", "a:-1", "a:1:1", "a:99999999999999999999")) is none
expect parse_content("b vote  term 2 ") == Content { receiver: "b", kind: "vote", body: " term 2 " }
expect parse_content("b vote") == Content { receiver: "b", kind: "vote", body: "" }
expect parse_content(each("", "b", "b ", " b vote", "* vote", "b:1 vote", "b vote x\r")) is none

test "a word and a body may be as long as their limits, and no longer" {
  word = "w".repeat(64)
  body = "x".repeat(1 << 20)
  expect parse_content("{word} {word} {body}") is not none
  expect parse_content("{word}w {word} {body}") is none
  expect parse_content("{word} {word} {body}x") is none
}
