// What a reader with room for two messages and five bytes makes of the last of these lines.
fn last_reading(text: Str) -> Reading {
  var reader = Reader.new(2, 5), reading: Reading = :more
  for line in text.lines() {
    expect reading == :more
    reading = reader.read_line(line)
  }

  reading
}

expect last_reading("sent a:1 b x 123\ndelivered a:1\nsent b:1 a y 45\nok 3") == :complete

test "a history that no run could follow is refused" {
  text = each(
    "ok 0",
    "said a:1 b x",
    "sent a:2 b x",
    "delivered a:1",
    "sent a:1 b x\nsent a:1 b x",
    "sent a:1 b x\ndelivered a:1\ndelivered a:1",
    "sent a:1 b x\nok 2",
    "sent a:1 b x 123\nsent a:2 b x 456",
    "sent a:1 b x\nsent a:2 b x\nsent a:3 b x",
  )
  expect last_reading(text) == :invalid
}

test "a step that isn't UTF-8 is refused" {
  var reader = Reader.new(2, 5)
  expect reader.read_line(concat(["sent a:1 b x ", [0xff]])) == :invalid
}

test "a step reads back as it was written, whatever its body" (body: Text) {
  content = parse_content("b note {body}") else return
  step =
    Step.sent(Message { id: MessageId { sender: "a", number: 1 }, content: Frozen.of(content) })
  expect parse_step("{step}") == step
}
