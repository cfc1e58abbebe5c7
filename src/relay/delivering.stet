// Which message a node gets next, and when.
part of relay

// A node that has this many messages to take first is behind, however fast it reads.
const backlog_size = 256

// Takes one message out of this node's line, and returns it unless it has to be dropped or skipped.
// A message counts as delivered from this call on, so make it only when ready to write the message.
pub fn Relay.next_delivery(edit self, session: Session) -> Message? fails Refusal {
  claim succeeds == (old @sessions).may_receive(session)
  claim if fails { identical(self, old self) }

  // What a node is handed was sent to it, hasn't been delivered before, and crosses no cut.
  claim if succeeds and result is some(handed) {
    (old @ledger.entries).get(handed.id) is some(was)
      and was.fate == :queued
      and was.content == handed.content
      and handed.content.receiver == session.name
      and @ledger.fate(handed.id) == :delivered
      and every cut in old @ledger.cuts { not cut.stops(handed.id.sender, session.name) }
  }

  // Nothing is recorded as delivered unless it's handed over.
  claim every id, now in @ledger.entries {
    if now.fate == :delivered and (old @ledger).fate(id) != :delivered {
      succeeds and result is some(handed) and handed.id == id
    }
  }

  // The next message does get handed over, unless a cut stops it.
  claim if (old @sessions).may_receive(session)
      and (old self).next_for(session.name) is some(id)
      and (old @ledger).is_queued_for(id, session.name) {
    if (old @ledger).is_cut(id.sender, session.name) {
      @ledger.fate(id) == :dropped(:cut)
    } else {
      succeeds and result is some(handed) and handed.id == id
    }
  }

  // No other message is touched.
  claim every id: MessageId {
    (old self).next_for(session.name) == id or @ledger.fate(id) == (old @ledger).fate(id)
  }

  // Outside a replay, this node's line moves up by one, so every message in it comes to the front.
  claim every name: Word {
    if succeeds and @replay is none and name == session.name and (old @queues).line(name).size > 0 {
      @queues.line(name) == (old @queues).line(name)[1..]
    } else {
      @queues.line(name) == (old @queues).line(name)
    }
  }

  // In one, so does its line of passing messages, unless the next step's message went first.
  claim if succeeds and old @replay is some(was) and @replay is some(now) {
    every name: Word {
      line = was.passing.line(name)
      if name == session.name and line.size > 0 and (old self).next_for(name) == line[0] {
        now.passing.line(name) == line[1..]
      } else {
        now.passing.line(name) == line
      }
    }
  }

  if not @sessions.may_receive(session) { fail :session_ended }

  // The next step's message is never a passing one.
  prove if @replay is some(replay) and replay.passing.line(session.name).first() is some(first) {
    not replay.delivers_next(first)
  }

  // A line may still have messages that were dropped or replayed, which the ledger won't deliver.
  next = if edit @replay is some(replay) {
    replay.take_next(@ledger, session.name)
  } else {
    @queues.pop(session.name)
  }

  delivered = @ledger.deliver(try next, session.name)
  if edit @replay is some(replay) { replay.advance(@ledger) }
  @announce_progress()
  delivered
}

// A node's next message: the first in line. In a replay, it's the one that the next step delivers
// or the first passing one, whichever was sent or released first.
spec fn Relay.next_for(self, name: Word) -> MessageId? {
  replay = @replay else return @queues.line(name).first()
  first_passing = replay.passing.line(name).first()
  if replay.steps.get(replay.done) is some(:delivered(recorded))
      and replay.counterparts.of(recorded) is some(due)
      and @ledger.is_queued_for(due, name)
      and not (first_passing is some(other) and @ledger.came_first(other, due)) {
    return due
  }

  first_passing
}

// Messages that are sent or released from now on come after this in the sequence.
pub fn Relay.last_sequence(self) -> Int {
  claim every _, entry in @ledger.entries { entry.sequence <= result }

  @ledger.last_sequence
}

// Whether this node's connection has a reason to call `next_delivery`. With `up_to`, it leaves out
// the messages that come after that point in the sequence.
pub fn Relay.has_news(self, session: Session, up_to: Int?) -> Bool {
  // A message that came by then and is free to go is always news, so no `pong` overtakes it.
  claim every id: MessageId {
    if @is_free_for(id, session.name) and @ledger.came_by(id, up_to) { result }
  }

  // It's never true on account of a later message, so those can't hold up a `pong`.
  claim if @sessions.may_receive(session) {
    result == (@next_for(session.name) is some(id) and @ledger.came_by(id, up_to))
  }

  // That it has ended is news too. An idle connection waits for nothing else, and only learns of
  // its end when `next_delivery` refuses it.
  if not @sessions.may_receive(session) { return true }

  replay = @replay else return @begins_by(@queues, session.name, up_to)
  @begins_by(replay.passing, session.name, up_to)
    or (replay.due_entry(@ledger) is some(due)
      and due.content.receiver == session.name
      and (up_to is not some(last) or due.sequence <= last))
}

fn Relay.begins_by(self, queues: Queues, name: Word, up_to: Int?) -> Bool {
  first = queues.get(name, 0) else return false
  last = up_to else return true
  @ledger.entries.get(first) is some(entry) and entry.sequence <= last
}

spec fn Relay.is_free_for(self, id: MessageId, name: Word) -> Bool {
  @ledger.is_queued_for(id, name)
    and (@replay is not some(replay)
      or replay.delivers_next(id)
      or replay.lets_pass(@ledger.entries[id].content.value))
}

// Whether a message that was let go only needs a ready node's task to run. In a replay,
// that also goes for whichever message is due, since each delivery may let the next one go.
pub fn Relay.is_about_to_deliver(self, id: MessageId) -> Bool {
  replay = @replay else return @is_nearly_taken(@queues, id)
  @is_nearly_taken(replay.passing, id)
    or (replay.due_entry(@ledger) is some(due)
      and @sessions.ready.has(due.content.receiver)
      and not replay.is_behind(@ledger, due, backlog_size - 1))
}

fn Relay.is_nearly_taken(self, queues: Queues, id: MessageId) -> Bool {
  @ledger.entries.get(id) is some(entry)
    and entry.fate is :queued
    and @sessions.ready.has(entry.content.receiver)
    and queues.is_among_first(entry.content.receiver, backlog_size, id)
}
