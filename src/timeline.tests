fn Timeline.add(edit self, node: Word, source: Size? = none) -> Size {
  @record(node, MessageId { sender: node, number: 1 }, source)
}

test "an event's past follows deliveries, and leaves out what its node couldn't know" {
  var timeline = Timeline.new()
  first = timeline.add("a")
  unheard = timeline.add("a")
  aside = timeline.add("c")
  heard = timeline.add("b", first)
  answer = timeline.add("b")
  late = timeline.add("b", aside)
  back = timeline.add("a", answer)

  expect timeline.past(first) == [first]
  expect timeline.past(answer) == [first, heard, answer]
  expect timeline.past(late) == [first, aside, heard, answer, late]
  expect timeline.past(back) == [first, unheard, heard, answer, back]
}
