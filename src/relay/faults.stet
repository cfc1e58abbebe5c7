// The faults that a controller sets up: cuts, triggers, and held messages that it releases or
// drops.
part of relay

pub fn Relay.change_cuts(edit self, change: CutChange) fails Refusal {
  // An accepted change is in force, and no other cut is touched.
  claim if succeeds {
    every cut: Cut {
      @ledger.cuts.has(cut)
        == (change.makes(cut) or ((old @ledger.cuts).has(cut) and not change.heals(cut)))
    }
  }

  claim if fails { identical(self, old self) }
  claim succeeds == match change {
    :make(cut) => old @ledger.cuts.size < @quota.cuts or (old @ledger.cuts).has(cut)
    :heal(cut) => (old @ledger.cuts).has(cut)
    :heal_all => true
  }

  if not @has_room_for(change) { fail :too_many_cuts }
  if change is :heal(cut) and not @ledger.cuts.has(cut) { fail :no_such_cut }
  @ledger.change_cuts(change)
}

fn Relay.has_room_for(self, change: CutChange) -> Bool {
  :make(cut) = change else return true
  @ledger.cuts.size < @quota.cuts or @ledger.cuts.has(cut)
}

pub fn Relay.list_cuts(self) -> List<Cut> {
  claim result == @ledger.cuts

  @ledger.cuts
}

// A trigger's cut is checked against the quota here, so that firing can't fail.
pub fn Relay.add_trigger(edit self, take rule: Rule) -> Int fails Refusal {
  claim succeeds
    == (old @triggers.by_number.size < @quota.triggers
      and (rule.action is not :change_cuts(:make(cut))
        or @ledger.cuts.size < @quota.cuts
        or @ledger.cuts.has(cut)))

  claim if succeeds { @triggers.by_number.get(result) == Trigger { rule } }
  claim every other: Int {
    (succeeds and other == result and not (old @triggers.by_number).has(other))
      or identical(@triggers.by_number.get(other), (old @triggers.by_number).get(other))
  }

  if @triggers.by_number.size >= @quota.triggers { fail :too_many_triggers }
  if rule.action is :change_cuts(change) and not @has_room_for(change) { fail :too_many_cuts }
  @triggers.add(rule)
}

// The messages that it holds stay held.
pub fn Relay.remove_trigger(edit self, number: Int) fails Refusal {
  claim succeeds == (old @triggers.by_number).has(number)
  claim not @triggers.by_number.has(number)
  claim every other: Int {
    other == number
      or identical(@triggers.by_number.get(other), (old @triggers.by_number).get(other))
  }

  if not @triggers.by_number.has(number) { fail :no_such_trigger }
  @triggers.remove(number)
  run_changed.wake_all()
}

pub fn Relay.trigger(self, number: Int) -> Trigger? { @triggers.by_number.get(number) }

pub fn Relay.release(edit self, id: MessageId) fails Refusal {
  claim succeeds == ((old @ledger).fate(id) is some(:held(_)))
  claim if fails { identical(self, old self) }
  claim every other: MessageId {
    other == id or @ledger.fate(other) == (old @ledger).fate(other)
  }

  // It's free to go, unless it's released into a cut.
  claim if succeeds {
    @ledger.entries.get(id) is some(entry)
      and entry.fate
        == if @ledger.is_cut(id.sender, entry.content.receiver) { :dropped(:cut) } else { :queued }
  }

  claim if succeeds { has_lined_up(old @queues, @queues, @ledger, id) }
  claim if succeeds and old @replay is some(was) and @replay is some(now) {
    now.has_lined_up(was.passing, @ledger, id)
  }

  if not @ledger.release(id) { fail :not_held }
  line_up(edit @queues, @ledger, id)
  if edit @replay is some(replay) { replay.line_up(@ledger, id) }
  @announce_progress()
}

// The messages that `release` would take, in the order that they were sent.
pub fn Relay.releasable(self) -> List<MessageId> {
  claim every id: MessageId { result.has(id) == (@ledger.fate(id) is some(:held(_))) }

  @ledger.entries.filter_map((id, entry) => if entry.fate is :held(_) { id } else { none })
}

pub fn Relay.drop(edit self, id: MessageId) fails Refusal {
  claim succeeds == ((old @ledger).fate(id) is some(fate) and is_held(fate))
  claim @ledger.fate(id) == if succeeds { :dropped(:controller) } else { (old @ledger).fate(id) }
  claim every other: MessageId {
    other == id or @ledger.fate(other) == (old @ledger).fate(other)
  }

  if not @ledger.drop(id) { fail :not_held }
  @announce_progress()
}
