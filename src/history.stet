// A history is a list of steps, which is written one step to a line.
import ./message { Message, MessageId }

pub type Step = sent(Message) | delivered(MessageId)

pub Step is Shown {
  fn text(self) -> Text {
    match self {
      :sent(sent) => "sent {sent.id} {sent.content.receiver} {sent.content.kind_and_body()}"
      :delivered(id) => "delivered {id}"
    }
  }
}
