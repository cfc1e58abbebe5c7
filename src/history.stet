// A history is a list of steps, which is written one step to a line.
import ./message { Message, MessageId, Word, parse_content, parse_id }

pub type Step = sent(Message) | delivered(MessageId)

pub fn Step.id(self) -> read MessageId {
  match self {
    :sent(sent) => sent.id
    :delivered(id) => id
  }
}

pub Step is Shown {
  fn text(self) -> Text {
    match self {
      :sent(sent) => "sent {sent.id} {sent.content.receiver} {sent.content.kind_and_body()}"
      :delivered(id) => "delivered {id}"
    }
  }
}

fn parse_step(line: Str) -> Step? {
  if line.strip_prefix("delivered ") is some(id) { return :delivered(try parse_id(id)) }
  (id, content) = (try line.strip_prefix("sent ")).cut(' ')
  :sent(Message { id: try parse_id(id), content: Frozen.of(try parse_content(try content)) })
}

// Reads a history back as it was written, with the `ok COUNT` that ends it. It may have been
// edited, so this refuses one that no run could follow.
pub type Reader {
  pub readonly steps: List<Step> = [],
  sent_counts: Map<Word, Int> = Map(),
  undelivered: Set<MessageId> = Set(),
  messages_left: Size,
  body_bytes_left: Size,
}

pub type Reading = more | complete | invalid

pub fn Reader.new(max_messages: Size, max_body_bytes: Size) -> Reader {
  Reader { messages_left: max_messages, body_bytes_left: max_body_bytes }
}

pub fn Reader.read_line(edit self, line: [u8]) -> Reading {
  text = line.utf8() else return :invalid
  if not @steps.is_empty() and text == "ok {@steps.size}" { return :complete }
  step = parse_step(text) else return :invalid
  is_possible = match step {
    :sent(sent) => @note_send(sent)
    :delivered(id) => @undelivered.swap_remove(id)
  }

  if not is_possible { return :invalid }
  @steps.push(step)
  :more
}

pub fn Reader.into_steps(take self) -> List<Step> { take @steps }

fn Reader.note_send(edit self, sent: Message) -> Bool {
  if sent.id.number < 1 or sent.id.number - 1 != (@sent_counts.get(sent.id.sender) else 0) {
    return false
  }

  if @messages_left == 0 or sent.content.body.size > @body_bytes_left { return false }
  @messages_left -= 1
  @body_bytes_left -= sent.content.body.size
  @sent_counts[sent.id.sender] = sent.id.number
  @undelivered.add(sent.id)
  true
}
