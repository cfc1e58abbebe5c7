fn rule(line: Str) -> Rule? { parse_rule(line.words().list()) }

fn triggers_of(lines: [Str]) -> Triggers {
  var triggers = Triggers.new()
  for line in lines { _ = triggers.add(rule(line) else panic("a bad rule")) }
  triggers
}

// The verdict on a message from a, which is written as `RECEIVER KIND BODY`.
fn Triggers.verdict_on(edit self, text: Str) -> Verdict {
  content = message.parse_content(text) else panic("a bad message")
  @fire(MessageId { sender: "a", number: 1 }, content).verdict
}

expect rule(each("a b hold", "a b x", "a b x times 0 hold", "a b x times 1 skip 1 hold")) is none

test "a trigger has to match the sender, the receiver, the kind and the body" {
  var triggers = triggers_of(["a b vote containing term=2 hold", "z * * drop"])
  expect triggers.verdict_on("b vote for a term=2") == :hold(1)
  expect triggers.verdict_on(each("c vote term=2", "b beat term=2", "b vote term=3")) == :pass
}

test "a trigger skips some matches, fires on the next ones, and is then spent" {
  var triggers = triggers_of(["* * vote skip 1 times 2 drop"])
  verdicts =
    ["b vote", "b beat", "b vote", "b vote", "b vote"].map(text => triggers.verdict_on(text))
  expect verdicts == [:pass, :pass, :drop(1), :drop(1), :pass]
}

test "a drop beats a hold, and the oldest trigger that is left gets the credit" {
  var triggers = triggers_of(["* * * hold", "* * * hold", "* * * hold", "* c * drop", "* c * drop"])
  expect triggers.verdict_on("c vote") == :drop(4)
  triggers.remove(1)
  expect triggers.verdict_on("b vote") == :hold(2)
}
