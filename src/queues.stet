// Each receiver's line of messages, in the order that they became free to go.
import ./ledger { Ledger }
import ./message { MessageId, Word }

pub type Queues { by_receiver: Map<Word, Deque<MessageId>> = Map() }

pub spec fn Queues.line(self, receiver: Word) -> [MessageId] {
  if @by_receiver.get(receiver) is some(queue) { queue.items() } else { [] }
}

pub fn Queues.new() -> Queues {
  claim every receiver: Word { result.line(receiver).is_empty() }

  Queues {}
}

pub fn Queues.get(self, receiver: Word, at: Size) -> read MessageId? {
  claim result == @line(receiver).get(at)

  (try @by_receiver.get(receiver)).get(at)
}

pub fn Queues.is_among_first(self, receiver: Word, count: Size, id: MessageId) -> Bool {
  queue = @by_receiver.get(receiver) else return false
  for at in 0..min(count, queue.size) {
    if queue[at] == id { return true }
  }

  false
}

pub fn Queues.list(self, receiver: Word) -> List<MessageId> {
  claim result == @line(receiver)

  if @by_receiver.get(receiver) is some(queue) { queue.map(id => id) } else { [] }
}

pub fn Queues.retain_queued(edit self, ledger: Ledger) {
  claim every name: Word {
    @line(name) == (old self).line(name).filter(id => ledger.fate(id) == :queued)
  }

  for _, edit queue in @by_receiver { queue.retain(id => ledger.fate(id) == :queued) }
}

pub fn Queues.push(edit self, receiver: Word, id: MessageId) {
  claim @line(receiver) == (old self).line(receiver) + [id]
  claim every other: Word { other == receiver or @line(other) == (old self).line(other) }

  @by_receiver.get_or_insert(receiver, Deque()).push_back(id)
}

pub fn Queues.clear(edit self, receiver: Word) {
  claim @line(receiver).is_empty()
  claim every other: Word { other == receiver or @line(other) == (old self).line(other) }

  @by_receiver.swap_remove(receiver)
}

pub fn Queues.pop(edit self, receiver: Word) -> MessageId? {
  claim result == (old self).line(receiver).first()
  claim @line(receiver) == if result is none { [] } else { (old self).line(receiver)[1..] }
  claim every other: Word { other == receiver or @line(other) == (old self).line(other) }

  edit queue = @by_receiver.get(receiver) else return none
  queue.pop_front()
}
