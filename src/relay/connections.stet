// Nodes that dial in, leave or are crashed.
part of relay

// However a session's task ends, even in a panic, the name's next session gets its turn.
pub unique type OpenSession { pub readonly session: Session } cleanup Hub.leave(session)

pub fn OpenSession.new(session: Session) -> OpenSession { OpenSession { session } }

// Dropping it is what closes the session.
pub fn OpenSession.close(take self) {}

pub fn wait_for_turn(session: Session) -> Bool {
  change_for(session.number).wait_until(forever, () => Hub.has_turn(session))
}

// The newer connection wins, since a node that was killed may never have closed its old one.
pub fn Relay.join(edit self, name: Word) -> Session fails Refusal {
  claim succeeds == (old @sessions.current.size < @quota.nodes or (old @sessions.current).has(name))
  claim if fails { identical(self, old self) }
  claim if succeeds {
    result.name == name and result.number > old @sessions.last_number
  }

  claim if succeeds {
    every session: Session {
      @sessions.is_current(session)
        == if session.name == name {
          session == result
        } else {
          (old @sessions).is_current(session)
        }
    }
  }

  // The older sessions stay open, so that their last lines can be handled.
  claim if succeeds {
    every session: Session {
      @sessions.is_open(session) == (session == result or (old @sessions).is_open(session))
    }
  }

  if @sessions.current.size >= @quota.nodes and not @sessions.current.has(name) {
    fail :too_many_nodes
  }

  @sessions.join(name)
}

// Closes a session, and gives the next its turn.
pub fn Relay.leave(edit self, session: Session) {
  claim every other: Session {
    @sessions.is_open(other) == (other != session and (old @sessions).is_open(other))
  }

  @sessions.leave(session)
}

// Whether no newer connection or crash has given the name, and the run hasn't been reset.
pub fn Relay.is_current(self, session: Session) -> Bool {
  claim result == @sessions.is_current(session)

  @sessions.is_current(session)
}

// Fails if its turn will never come.
pub fn Relay.has_turn(self, session: Session) -> Bool fails Refusal {
  claim succeeds == @sessions.is_open(session)
  claim if succeeds { result == @sessions.has_turn(session) }

  if not @sessions.is_open(session) { fail :session_ended }
  @sessions.has_turn(session)
}

// Controllers wait for a node that is ready, so its connection has to take that back before it does
// anything that may be slow.
pub fn Relay.set_ready(edit self, session: Session, is_ready: Bool) {
  @sessions.set_ready(session, is_ready)
}

// Ends a node's connections as a newer one would. The crash's session gets its turn once their last
// lines have been handled, and any connection that comes later waits until it's closed.
pub fn Relay.begin_crash(edit self, name: Word) -> Session {
  claim result.name == name and old @sessions.last_number < result.number <= @sessions.last_number

  // None of the node's connections may receive any more, and other nodes' are untouched.
  claim every session: Session {
    if session.name == name {
      session == result or not @sessions.is_current(session)
    } else {
      @sessions.is_current(session) == (old @sessions).is_current(session)
    }
  }

  // Its last lines aren't discarded.
  claim every session: Session {
    @sessions.is_open(session) == (session == result or (old @sessions).is_open(session))
  }

  // No name begins or ceases to count toward the quota.
  claim every other: Word {
    @sessions.current.has(other) == (old @sessions.current).has(other)
  }

  @sessions.take_over(name)
}

// Drops the messages that are queued for the node, and returns how many there were.
pub fn Relay.finish_crash(edit self, session: Session) -> Int fails Refusal {
  claim succeeds == (old @sessions).has_turn(session)
  claim if fails { identical(self, old self) }

  // Every connection that the crash ended is closed.
  claim if succeeds {
    every older: Session {
      if older.name == session.name and older.number < session.number {
        not @sessions.is_open(older)
      }
    }
  }

  // It drops just the messages that are queued for the node, and counts them.
  claim if succeeds {
    every id: MessageId {
      if (old @ledger).is_queued_for(id, session.name) {
        @ledger.fate(id) == :dropped(:controller)
      } else {
        @ledger.fate(id) == (old @ledger).fate(id)
      }
    }
  }

  claim if succeeds { result == queued_count(old @ledger.entries, session.name) }

  // No other node loses a message, or a place in its lines.
  claim every id, was in old @ledger.entries {
    if was.content.receiver != session.name { @ledger.entries.get(id) == was }
  }

  claim every name: Word {
    if name != session.name {
      @queues.line(name) == (old @queues).line(name)
        and if old @replay is some(was) and @replay is some(now) {
          now.passing.line(name) == was.passing.line(name)
        }
    }
  }

  if not @sessions.has_turn(session) { fail :session_ended }
  name = session.name
  count = @ledger.drop_queued(@queues.list(name), name)

  // What's left in its lines would pass for a backlog.
  @queues.clear(name)
  if edit @replay is some(replay) { replay.clear_line(name) }
  @announce_progress()
  count
}
