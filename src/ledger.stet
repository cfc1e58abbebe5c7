// The record of a run: every message that was sent, and what became of it. A message can only be
// delivered through here, so the claims below hold whatever the rest of the relay decides.
import ./cuts { Cut, CutChange }
import ./history { Step }
import ./message { Content, Message, MessageId, Word }
import ./timeline { Event, Timeline, leads_to }

// A queued message is free to go, and is waiting for its receiver to take it.
pub type Fate = held(trigger: Int) | queued | delivered | dropped(DropReason)
pub type DropReason = cut | trigger(Int) | controller | reset

// What the triggers decided for a message, and which of them decided it.
pub type Verdict = pass | hold(trigger: Int) | drop(trigger: Int)

// `sent_at` and `delivered_at` are positions in the timeline, which has no releases.
pub data Entry {
  content: Frozen<Content>,
  fate: Fate,
  sent_at: Size,
  delivered_at: Size? = none,
  sequence: Int,  // counts up in the order that messages were sent or released
}

pub data Listed { message: Message, fate: Fate }

pub type Ledger {
  pub readonly entries: Map<MessageId, Entry> = Map(),  // in the order that they were sent
  pub readonly cuts: List<Cut> = [],                    // those in force
  pub readonly timeline: Timeline = Timeline.new(),
  sent_counts: Map<Word, Size> = Map(),
  pub readonly last_sequence: Int = 0,
}
  claim every id, _ in @entries { id.number <= (@sent_counts.get(id.sender) else 0) }
  claim every _, count in @sent_counts { count <= @entries.size }

  // A node's messages are numbered in the order that it sent them.
  claim every a, first in @entries {
    every b, second in @entries {
      if a.sender == b.sender and first.sent_at <= second.sent_at { a.number <= b.number }
    }
  }

  // A message that's sent or released comes after all the others.
  claim every _, entry in @entries { entry.sequence <= @last_sequence }
  claim every method {
    every id, now in @entries {
      if (old @entries).get(id) is some(was)
          and not (was.fate is :held(_) and now.fate is :queued | :dropped(:cut)) {
        now.sequence == was.sequence
      } else {
        now.sequence > old @last_sequence
      }
    }
  }

  // The timeline has each send and each delivery once, at the right node, and nothing else.
  claim every id, entry in @entries { has_its_events(@timeline.events, id, entry) }
  claim every at, event in @timeline.events {
    @entries.get(event.message) is some(entry) and (entry.sent_at == at or entry.delivered_at == at)
  }

  // Events are only ever added at its end, so it's in the order that they happened.
  claim every method {
    old @timeline.events.size <= @timeline.events.size
      and every at, was in old @timeline.events { @timeline.events[at] == was }
  }

  // No message is forgotten or altered, and what became of it is never rewritten.
  claim every method {
    every id, was in old @entries {
      @entries.get(id) is some(now)
        and now.content == was.content
        and (is_held(was.fate) or now.fate == was.fate)
    }
  }

  // No message crosses a cut while it is in force.
  claim every method {
    every id, now in @entries {
      if now.fate == :delivered and (old @entries).get(id)?.fate != :delivered {
        every cut in @cuts { not cut.stops(id.sender, now.content.receiver) }
      }
    }
  }

  // A cut is only blamed for a message that it stops.
  claim every method {
    every id, now in @entries {
      if now.fate == :dropped(:cut) and (old @entries).get(id)?.fate != :dropped(:cut) {
        any cut in @cuts { cut.stops(id.sender, now.content.receiver) }
      }
    }
  }

  claim every method except [change_cuts] { identical(@cuts, old @cuts) }

  // A message that a trigger holds stays held until it's released or dropped.
  claim every method except [release, drop] {
    every id, was in old @entries {
      if was.fate is :held(_) { @entries.get(id)?.fate == was.fate }
    }
  }

spec fn has_its_events(events: [Event], id: MessageId, entry: Entry) -> Bool {
  is_event(events, entry.sent_at, id, id.sender, none)
    and (entry.fate == :delivered) == (entry.delivered_at is not none)
    and if entry.delivered_at is some(at) {
      is_event(events, at, id, entry.content.receiver, entry.sent_at)
    }
}

spec fn is_event(events: [Event], at: Size, id: MessageId, node: Word, source: Size?) -> Bool {
  events.get(at) is some(event)
    and event.message == id
    and event.node == node
    and event.source == source
}

pub fn is_held(fate: Fate) -> Bool {
  claim result == (fate is not :delivered and fate is not :dropped(_))

  match fate {
    :held(_) | :queued => true
    :delivered | :dropped(_) => false
  }
}

pub fn Ledger.new() -> Ledger { Ledger {} }

pub fn Ledger.fate(self, id: MessageId) -> Fate? { @entries.get(id)?.fate }

pub spec fn Ledger.is_queued_for(self, id: MessageId, receiver: Word) -> Bool {
  @entries.get(id) is some(entry) and entry.fate is :queued and entry.content.receiver == receiver
}

pub spec fn Ledger.came_first(self, a: MessageId, b: MessageId) -> Bool {
  @entries.get(a) is some(first)
    and @entries.get(b) is some(second)
    and first.sequence < second.sequence
}

pub spec fn Ledger.came_by(self, id: MessageId, up_to: Int?) -> Bool {
  @entries.get(id) is some(entry) and (up_to is not some(last) or entry.sequence <= last)
}

pub fn Ledger.is_cut(self, sender: Word, receiver: Word) -> Bool {
  @cuts.any(cut => cut.stops(sender, receiver))
}

pub fn Ledger.change_cuts(edit self, change: CutChange) {
  // A cut is in force from when it's made until it's healed, and no other is touched.
  claim every cut: Cut {
    @cuts.has(cut) == (change.makes(cut) or ((old @cuts).has(cut) and not change.heals(cut)))
  }

  match change {
    :make(made) => if not @cuts.has(made) { @cuts.push(made) }
    :heal(healed) => @cuts.retain(cut => cut != healed)
    :heal_all => @cuts.clear()
  }
}

pub fn Ledger.next_id(self, sender: Word) -> MessageId {
  MessageId { sender, number: (@sent_counts.get(sender) else 0) + 1 }
}

table first_fate(is_cut: Bool, verdict: Verdict) -> Fate {
  true  | _              => :dropped(:cut)
  false | :drop(trigger) => :dropped(:trigger(trigger))
  false | :hold(trigger) => :held(trigger)
  false | :pass          => :queued
}

// The verdict that gives a new message this fate, if no cut stops it.
pub spec fn verdict_behind(fate: Fate) -> Verdict? {
  match fate {
    :queued => :pass
    :held(trigger) => :hold(trigger)
    :dropped(:trigger(trigger)) => :drop(trigger)
    :delivered | :dropped(_) => none
  }
}

pub fn Ledger.send(edit self, sender: Word, content: Frozen<Content>, verdict: Verdict) {
  spec id = (old self).next_id(sender)
  claim @entries.size == old @entries.size + 1
  claim @entries.get(id) is some(entry) and entry.content == content
  claim if @is_cut(sender, content.receiver) { @fate(id) == :dropped(:cut) }
  claim @is_cut(sender, content.receiver) or verdict_behind(@entries[id].fate) == verdict
  claim every other: MessageId {
    other == id or @entries.get(other) == (old @entries).get(other)
  }

  new_id = @next_id(sender)
  fate = first_fate(@is_cut(sender, content.receiver), verdict)
  sent_at = @timeline.record(sender, new_id, none)
  @last_sequence += 1
  @entries[new_id] = Entry { content, fate, sent_at, sequence: @last_sequence }
  @sent_counts[sender] = new_id.number
}

// Lets go of a message that a trigger holds. Returns false if there's no such message.
pub fn Ledger.release(edit self, id: MessageId) -> Bool {
  claim result == ((old self).fate(id) is some(:held(_)))
  claim if not result { identical(self, old self) }
  claim if result {
    @fate(id)
      == if @is_cut(id.sender, @entries[id].content.receiver) { :dropped(:cut) } else { :queued }
  }

  claim every other: MessageId { other == id or @fate(other) == (old self).fate(other) }

  edit entry = @entries.get(id) else return false
  if entry.fate is not :held(_) { return false }
  is_cut = @cuts.any(cut => cut.stops(id.sender, entry.content.receiver))
  entry.fate = first_fate(is_cut, :pass)
  @last_sequence += 1
  entry.sequence = @last_sequence
  true
}

// Drops a message that is still held, for whatever reason. Returns false if there's no such
// message.
pub fn Ledger.drop(edit self, id: MessageId) -> Bool {
  claim result == ((old self).fate(id) is some(fate) and is_held(fate))
  claim @fate(id) == if result { :dropped(:controller) } else { (old self).fate(id) }
  claim every other: MessageId { other == id or @fate(other) == (old self).fate(other) }

  edit entry = @entries.get(id) else return false
  if not is_held(entry.fate) { return false }
  entry.fate = :dropped(:controller)
  true
}

// Drops those of these messages that are queued for this receiver, and returns how many that was.
pub fn Ledger.drop_queued(edit self, ids: [MessageId], receiver: Word) -> Int {
  claim every id: MessageId { has_dropped(old @entries, @entries, id, receiver, ids) }
  claim result == queued_count(old @entries, receiver) - queued_count(@entries, receiver)

  var count = 0
  for at, id in ids {
    invariant every other: MessageId {
      has_dropped(old @entries, @entries, other, receiver, ids[..at])
    }

    invariant count == queued_count(old @entries, receiver) - queued_count(@entries, receiver)

    edit entry = @entries.get(id) else continue
    if entry.fate is :queued and entry.content.receiver == receiver {
      entry.fate = :dropped(:controller)
      count += 1
    }
  }

  count
}

// The message is as it was, except that it's dropped if it's among these and was queued for this
// receiver.
spec fn has_dropped(
  was: Map<MessageId, Entry>,
  now: Map<MessageId, Entry>,
  id: MessageId,
  receiver: Word,
  ids: [MessageId],
) -> Bool {
  entry = was.get(id) else return not now.has(id)
  if ids.has(id) and entry.fate is :queued and entry.content.receiver == receiver {
    now.get(id) == Entry { ..entry, fate: :dropped(:controller) }
  } else {
    now.get(id) == entry
  }
}

pub spec fn queued_count(entries: Map<MessageId, Entry>, receiver: Word) -> Int {
  entries.values().count(entry => entry.fate is :queued and entry.content.receiver == receiver)
}

// Returns the message if it may be handed to this receiver now, and records that it was. If a cut
// has been made since the message was queued, it's dropped instead.
pub fn Ledger.deliver(edit self, id: MessageId, receiver: Word) -> Message? {
  claim if result is some(delivered) {
    delivered.id == id
      and delivered.content.receiver == receiver
      and (old self).fate(id) == :queued
      and @fate(id) == :delivered
      and delivered.content == @entries[id].content
  }

  claim if (old self).is_queued_for(id, receiver) {
    if @is_cut(id.sender, receiver) { @fate(id) == :dropped(:cut) } else { result is not none }
  } else {
    @fate(id) == (old self).fate(id)
  }

  claim every other: MessageId { other == id or @fate(other) == (old self).fate(other) }

  is_cut = @is_cut(id.sender, receiver)
  edit entry = @entries.get(id) else return none
  if entry.fate is not :queued or entry.content.receiver != receiver { return none }
  if is_cut {
    entry.fate = :dropped(:cut)
    return none
  }

  entry.fate = :delivered
  entry.delivered_at = @timeline.record(receiver, id, entry.sent_at)
  Message { id, content: entry.content }
}

// Lists every message, in the order that they were sent.
pub fn Ledger.list(self) -> List<Listed> {
  claim result.size == @entries.size
  claim every id, entry in @entries { result.has(listed(id, entry)) }

  @entries.map((id, entry) => listed(id, entry))
}

pub fn Ledger.list_held(self) -> List<Listed> {
  claim every id, entry in @entries {
    if is_held(entry.fate) { result.has(listed(id, entry)) }
  }

  claim every item in result { is_held(item.fate) }
  claim every item in result {
    @entries.get(item.message.id) is some(entry) and item == listed(item.message.id, entry)
  }

  claim result.size == @entries.values().count(entry => is_held(entry.fate))

  @entries.filter_map((id, entry) => if is_held(entry.fate) { listed(id, entry) } else { none })
}

fn listed(id: MessageId, entry: Entry) -> Listed {
  claim result.message.id == id and result.message.content == entry.content
  claim result.fate == entry.fate

  Listed { message: Message { id, content: entry.content }, fate: entry.fate }
}

// The sends and deliveries that could have influenced a message, in order, and then its own send.
pub fn Ledger.history(self, chosen: MessageId) -> List<Step>? {
  claim (result is none) == not @entries.has(chosen)
  claim if result is some(steps) {
    every id: MessageId {
      (any step in steps { step is :sent(sent) and sent.id == id })
        == (@entries.get(id) is some(entry) and @could_influence(entry.sent_at, chosen))
    }
  }

  claim if result is some(steps) {
    every id: MessageId {
      steps.has(:delivered(id))
        == (@entries.get(id)?.delivered_at is some(at) and @could_influence(at, chosen))
    }
  }

  // Each step is just as it happened, and they're in the order that they happened, so none is there
  // twice.
  claim if result is some(steps) {
    every step in steps { @position_of(step) is not none }
  }

  claim if result is some(steps) {
    every j in 0..steps.size {
      every i in 0..j {
        @position_of(steps[i]) is some(earlier)
          and @position_of(steps[j]) is some(later)
          and earlier < later
      }
    }
  }

  claim if result is some(steps) { steps.last() is some(:sent(last)) and last.id == chosen }

  past = @timeline.past((try @entries.get(chosen)).sent_at)
  past.map(at => @step_at(at))
}

spec fn Ledger.could_influence(self, at: Size, chosen: MessageId) -> Bool {
  @entries.get(chosen) is some(entry) and leads_to(@timeline.events, at, entry.sent_at)
}

// Where a step is in the timeline, or none if it didn't happen with just these contents.
spec fn Ledger.position_of(self, step: Step) -> Size? {
  match step {
    :sent(sent) => {
      entry = try @entries.get(sent.id)
      if entry.content == sent.content { entry.sent_at } else { none }
    }
    :delivered(id) => @entries.get(id)?.delivered_at
  }
}

fn Ledger.step_at(self, at: Size) -> Step {
  proved require at < @timeline.events.size
  claim @position_of(result) == at

  Event { message: id, source, .. } = @timeline.events[at]
  if source is none { :sent(Message { id, content: @entries[id].content }) } else { :delivered(id) }
}

// A message's vector clock, as each node's latest message in its history.
pub fn Ledger.clock(self, chosen: MessageId) -> List<MessageId>? {
  claim (result is none) == not @entries.has(chosen)
  claim if result is some(clock) {
    every id in clock {
      @entries.get(id) is some(entry) and @could_influence(entry.sent_at, chosen)
    }
  }

  claim if result is some(clock) {
    every id, entry in @entries {
      if @could_influence(entry.sent_at, chosen) {
        any latest in clock { latest.sender == id.sender and id.number <= latest.number }
      }
    }
  }

  // It has each node once, in the order of their names.
  claim if result is some(clock) {
    every j in 0..clock.size {
      every i in 0..j { clock[i].sender < clock[j].sender }
    }
  }

  causes = @timeline.latest_causes((try @entries.get(chosen)).sent_at)
  latest = causes.map(at => @timeline.events[at].message)
  latest.sorted_by(each => each.sender[..])
}
