// A new message, which meets the triggers and the cuts, and then joins its receiver's line.
part of relay

pub fn Relay.send(edit self, session: Session, content: Frozen<Content>) -> MessageId
    fails Refusal {
  // It's refused only out of turn or in a full run, and then nothing changes.
  spec has_room = old @ledger.entries.size < old @quota.messages
    and old @body_bytes + content.body.size <= old @quota.body_bytes
  claim if not (old @sessions).has_turn(session) {
    fails :session_ended
  } else if has_room {
    succeeds
  } else {
    fails :run_is_full
  }

  claim if fails { identical(self, old self) }

  // Otherwise the list gains just this message, under a new id of its sender's.
  claim if succeeds {
    result.sender == session.name
      and not (old @ledger.entries).has(result)
      and @ledger.entries.get(result)?.content == content
      and every other: MessageId {
        other == result or @ledger.entries.get(other) == (old @ledger.entries).get(other)
      }
  }

  // A cut beats whatever the triggers say.
  claim if succeeds and @ledger.fate(result) is some(fate) {
    if @ledger.is_cut(session.name, content.receiver) {
      fate == :dropped(:cut)
    } else {
      verdict_behind(fate) is some(verdict)
        and (old @triggers).call_for(verdict, session.name, content.value)
    }
  }

  claim if succeeds { @triggers.have_counted(old @triggers, result, content.value) }
  claim if succeeds { has_lined_up(old @queues, @queues, @ledger, result) }
  claim if succeeds {
    cuts_follow(old @triggers, session.name, content.value, old @ledger.cuts, @ledger.cuts)
  }

  claim if succeeds and old @replay is some(was) and @replay is some(now) {
    now.counterparts.differ_only_by(was.counterparts, result, content.value)
      and now.has_lined_up(was.passing, @ledger, result)
  }

  if not @sessions.has_turn(session) { fail :session_ended }
  if @ledger.entries.size >= @quota.messages
      or @body_bytes + content.body.size > @quota.body_bytes {
    fail :run_is_full
  }

  @body_bytes += content.body.size
  id = @ledger.next_id(session.name)

  // A cut that a trigger makes or heals applies to the message that fired it.
  verdict = fire(edit @triggers, edit @ledger, id, content.value)
  @ledger.send(session.name, content, verdict)
  line_up(edit @queues, @ledger, id)
  if edit @replay is some(replay) {
    spec was = replay.counterparts
    replay.note_send(id, content.value)
    proof a_send_keeps_the_count(
      was,
      replay.counterparts,
      old @ledger.entries,
      @ledger.entries,
      id,
      content.value,
    )
    replay.line_up(@ledger, id)
    replay.advance(@ledger)
  }

  @announce_progress()
  id
}

// Shows a message to the triggers, and changes the cuts as they say.
fn fire(edit triggers: Triggers, edit ledger: Ledger, id: MessageId, content: Content) -> Verdict {
  claim (old triggers).call_for(result, id.sender, content)
  claim triggers.have_counted(old triggers, id, content)
  claim cuts_follow(old triggers, id.sender, content, old ledger.cuts, ledger.cuts)

  firing = triggers.fire(id, content)
  changes = firing.cut_changes
  for at, change in changes {
    invariant every cut: Cut {
      is_made = any done in changes[..at] { done.makes(cut) }
      is_healed = any done in changes[..at] { done.heals(cut) }
      cut_follows((old ledger.cuts).has(cut), is_made, is_healed, ledger.cuts.has(cut))
    }

    ledger.change_cuts(change)
  }

  firing.verdict
}

// A cut is made or healed just if a trigger that fires on the message says so.
spec fn cuts_follow(
  triggers: Triggers,
  sender: Word,
  content: Content,
  was: [Cut],
  now: [Cut],
) -> Bool {
  opaque

  every cut: Cut {
    is_made = triggers.make(cut, sender, content)
    is_healed = triggers.heal(cut, sender, content)
    cut_follows(was.has(cut), is_made, is_healed, now.has(cut))
  }
}

// If one trigger makes a cut and another heals it, this lets either win.
spec fn cut_follows(was_in_force: Bool, is_made: Bool, is_healed: Bool, is_in_force: Bool) -> Bool {
  (is_made and is_healed) or is_in_force == (is_made or (was_in_force and not is_healed))
}

// Puts a message in line if it's queued, and wakes its receiver.
fn line_up(edit queues: Queues, ledger: Ledger, id: MessageId) {
  claim has_lined_up(old queues, queues, ledger, id)

  if ledger.entries.get(id) is some(entry) and entry.fate is :queued {
    queues.push(entry.content.receiver, id)
    news_for(entry.content.receiver).wake_all()
  }
}

// If the message is queued, it has joined the end of its receiver's line. No other line has
// changed.
spec fn has_lined_up(was: Queues, now: Queues, ledger: Ledger, id: MessageId) -> Bool {
  every name: Word {
    if ledger.is_queued_for(id, name) {
      now.line(name) == was.line(name) + [id]
    } else {
      now.line(name) == was.line(name)
    }
  }
}

// A run that is full can still be delivered, listed and reset, so long as this many bytes are free.
// The sizes were measured, with some to spare.
pub fn Relay.memory_to_keep_free(self) -> Int {
  bytes_per_message = 512 + 8 * @sessions.current.size  // A delivery has a clock of its own.
  @ledger.entries.size.checked_mul(bytes_per_message) else panic("both counts have quotas")
}
