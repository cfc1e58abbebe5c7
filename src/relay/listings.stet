// What a controller can ask about a run's messages.
part of relay

pub fn Relay.fate(self, id: MessageId) -> Fate? {
  claim result == @ledger.entries.get(id)?.fate

  @ledger.fate(id)
}

pub fn Relay.list_messages(self) -> List<Listed> {
  claim result == @ledger.list()

  @ledger.list()
}

pub fn Relay.list_held(self) -> List<Listed> {
  claim result == @ledger.list_held()

  @ledger.list_held()
}

pub fn Relay.history(self, id: MessageId) -> List<Step> fails Refusal {
  claim succeeds == @ledger.entries.has(id)
  claim if succeeds { @ledger.history(id) == result }

  @ledger.history(id) else fail :no_such_message
}

pub fn Relay.clock(self, id: MessageId) -> List<MessageId> fails Refusal {
  claim succeeds == @ledger.entries.has(id)
  claim if succeeds { @ledger.clock(id) == result }

  @ledger.clock(id) else fail :no_such_message
}
