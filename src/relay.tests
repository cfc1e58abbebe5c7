import ./counterparts { Options }

fn content_for(receiver: Word, body: Str = "") -> Frozen<Content> {
  Frozen.of(Content { receiver, kind: "note", body })
}

test "a run takes as many nodes as its quota, and those may dial in again" {
  var relay = Relay.new(Quota { nodes: 2 })
  _ = relay.join("a")
  _ = relay.join("b")
  expect relay.join("c") fails :too_many_nodes
  expect relay.join("a").name == "a"
}

test "a message that is over the quota is refused, and uses up no number" {
  var relay = Relay.new(Quota { messages: 2, body_bytes: 5 })
  a = relay.join("a")
  expect relay.send(a, content_for("b", "123")).number == 1
  expect relay.send(a, content_for("b", "456")) fails :run_is_full
  expect relay.send(a, content_for("b", "45")).number == 2
  expect relay.send(a, content_for("b")) fails :run_is_full
}

test "a session from before a reset can't act in the new run" {
  var relay = Relay.new()
  before = relay.join("a")
  _ = relay.reset()
  _ = relay.join("a")
  expect relay.send(before, content_for("a")) fails :session_ended
  expect relay.next_delivery(before) fails :session_ended
}

test "a name's sessions send in turn, oldest first, and only the newest receives" {
  var relay = Relay.new()
  sessions = List.filled_by(3, _ => relay.join("a"))
  for at, session in sessions {
    for later in sessions[at + 1..] {
      expect not relay.has_turn(later)
      expect relay.send(later, content_for("a")) fails :session_ended
      expect relay.next_delivery(later) fails :session_ended
    }

    expect relay.send(session, content_for("a")).number == at + 1
    if at < 2 {
      expect relay.next_delivery(session) fails :session_ended
    } else {
      expect relay.next_delivery(session)?.id.number == 1
    }

    relay.leave(session)
    expect relay.has_turn(session) fails :session_ended
  }
}

test "a crash comes after a node's older sessions, and before a newer one" {
  var relay = Relay.new()
  older = relay.join("a")
  crash = relay.begin_crash("a")
  expect relay.next_delivery(older) fails :session_ended
  newer = relay.join("a")
  expect relay.finish_crash(crash) fails :session_ended
  _ = relay.send(older, content_for("a"))
  relay.leave(older)

  expect not relay.has_turn(newer)
  expect relay.finish_crash(crash) == 1
  relay.leave(crash)
  expect relay.send(older, content_for("a")) fails :session_ended
  expect relay.send(newer, content_for("a")).number == 2
  expect relay.next_delivery(newer)?.id.number == 2
}

test "a crash from before a reset drops nothing in the new run" {
  var relay = Relay.new()
  crash = relay.begin_crash("a")
  _ = relay.reset()
  id = relay.send(relay.join("a"), content_for("a"))
  expect relay.finish_crash(crash) fails :session_ended
  expect relay.fate(id) == :queued
}

fn Relay.crash(edit self, name: Word) -> Int {
  session = @begin_crash(name)
  count = @finish_crash(session)
  @leave(session)
  count
}

test "a crash neither takes a place among the nodes nor frees one, and keeps no name" {
  var relay = Relay.new(Quota { nodes: 1 })
  expect relay.crash("nobody") == 0
  relay.leave(relay.join("a"))
  expect relay.crash("a") == 0 and relay.crash("b") == 0
  expect relay.join("b") fails :too_many_nodes
  expect relay.sessions.open.is_empty()
}

test "what a crash drops is no backlog for the node when it comes back" {
  var relay = Relay.new()
  options = Options { kinds: Map.of_pairs([("note", :passing)]) }
  if each(true, false) { relay.start_replay(Recording([], options)) }
  a = relay.join("a")
  for _ in 0..256 { _ = relay.send(a, content_for("b")) }
  expect relay.crash("b") == 256
  relay.set_ready(relay.join("b"), true)
  expect relay.is_about_to_deliver(relay.send(a, content_for("b")))
}

test "a message is about to be delivered only to a ready node that has no backlog" {
  var relay = Relay.new()
  a = relay.join("a")
  b = relay.join("b")
  ids = List.filled_by(257, _ => relay.send(a, content_for("b")))
  expect not relay.is_about_to_deliver(ids[0])
  relay.set_ready(b, true)
  expect relay.is_about_to_deliver(ids[255]) and not relay.is_about_to_deliver(ids[256])
  _ = relay.next_delivery(b)
  expect relay.is_about_to_deliver(ids[256]) and not relay.is_about_to_deliver(ids[0])

  if each(true, false) { relay.leave(b) } else { _ = relay.join("b") }
  expect not relay.is_about_to_deliver(ids[1])
}

test "in a replay, passing messages make a backlog, and those that are kept back don't" {
  ahead = each(255, 256)
  is_due = each(true, false)
  var relay = Relay.new()
  a = relay.join("a")
  relay.set_ready(relay.join("b"), true)
  write = Frozen.of(Content { receiver: "b", kind: "write", body: "" })
  beat = Frozen.of(Content { receiver: "b", kind: "beat", body: "" })
  id = MessageId { sender: "a", number: 1 }
  options = Options { kinds: Map.of_pairs([("note", :passing), ("beat", :timed)]) }
  relay.start_replay(Recording([:sent(Message { id, content: write }), :delivered(id)], options))
  for _ in 0..300 { expect not relay.is_about_to_deliver(relay.send(a, beat)) }
  for _ in 0..ahead { _ = relay.send(a, content_for("b")) }
  last = relay.send(a, if is_due { write } else { content_for("b") })
  expect relay.is_about_to_deliver(last) == (ahead == 255)
}

test "a cut that is over the quota is refused, unless it's already in force" {
  var relay = Relay.new(Quota { cuts: 1 })
  relay.change_cuts(:make(:one_way(:exactly("a"), :anything)))
  relay.change_cuts(:make(:one_way(:exactly("a"), :anything)))
  expect relay.change_cuts(:make(:one_way(:exactly("b"), :anything))) fails :too_many_cuts
}

test "triggers have a quota, and can't be used to get past the one for cuts" {
  var relay = Relay.new(Quota { cuts: 0, triggers: 1 })
  pattern = triggers.Pattern { from: :anything, to: :anything, kind: :anything }
  cutting = Rule { pattern, action: :change_cuts(:make(:one_way(:anything, :anything))) }
  expect relay.add_trigger(cutting) fails :too_many_cuts
  expect relay.add_trigger(Rule { pattern, action: :hold }) == 1
  expect relay.add_trigger(Rule { pattern, action: :hold }) fails :too_many_triggers
  relay.remove_trigger(1)
  expect relay.add_trigger(Rule { pattern, action: :hold }) == 2
}
