// Follows a recorded history through a new run. It only reads the ledger: the relay asks it which
// message a node may have next, and delivers no other.
import ./counterparts { Counterparts, Options }
import ./history { Step }
import ./ledger { DropReason, Entry, Ledger }
import ./message { Content, Message, MessageId, Word }
import ./queues { Queues }

// A history whose messages have been counted. That may take more memory than there is, so it's done
// in the controller's task: running out in the shared state would end the process.
pub type Recording { pub readonly steps: List<Step>, pub readonly counterparts: Counterparts }
  claim @counterparts.places.are_for(@steps, @counterparts.options)
  claim @counterparts.have_counted_none()

pub type Replay {
  pub readonly steps: List<Step>,  // those that aren't set aside
  pub readonly counterparts: Counterparts,
  pub readonly done: Size = 0,  // how many steps, from the first, have happened again

  // Passing messages are in these lines as well as the relay's, so that they can be found without
  // going past those that are kept back.
  pub readonly passing: Queues = Queues.new(),
}
  claim @done <= @steps.size

// What the new run has made of a step. Only `pending` can change later.
type Outcome = happened | pending | differs(Difference)

pub type Difference = sent(Message) | dropped(DropReason)

pub type Status = finished | waiting(expected: Step) | diverged(expected: Step, got: Difference)

pub data Report { status: Status, done: Size, total: Size, early: List<MessageId> }

pub fn Recording.new(take steps: List<Step>, take options: Options) -> Recording {
  claim result.steps == steps and identical(result.counterparts.options, options)

  counterparts = Counterparts(steps, options)
  Recording { steps, counterparts }
}

pub spec fn Recording.is_passing(self, step: Step) -> Bool {
  any other in @steps {
    other is :sent(sent)
      and sent.id == step.id()
      and @counterparts.options.kinds.get(sent.content.kind) == :passing
  }
}

// Returns none if the last step would be set aside, since that's the one to be reproduced.
pub fn Replay.of(take recording: Recording) -> Replay? {
  claim (result is none) == (recording.steps.last() is some(last) and recording.is_passing(last))
  claim if result is some(replay) { replay.is_for(recording) }

  prove every step in recording.steps {
    recording.counterparts.is_set_aside(step.id()) == recording.is_passing(step)
  }

  counterparts = take recording.counterparts
  var steps = take recording.steps
  if steps.last() is some(last) and counterparts.is_set_aside(last.id()) { return none }
  steps.retain(step => not counterparts.is_set_aside(step.id()))
  Replay { steps, counterparts }
}

pub spec fn Replay.is_for(self, recording: Recording) -> Bool {
  @steps == recording.steps.filter(step => not recording.is_passing(step))
    and identical(@counterparts, recording.counterparts)
}

// What it means for a step to have happened again, stated without the code that follows a run.
pub spec fn has_happened(
  step: Step,
  entries: Map<MessageId, Entry>,
  counterparts: Counterparts,
) -> Bool {
  options = counterparts.options
  match step {
    :sent(recorded) => counterparts.of(recorded.id) is some(id)
      and entries.get(id) is some(entry)
      and entry.content.receiver == recorded.content.receiver
      and entry.content.kind == recorded.content.kind
      and (options.comparison == :ignoring_bodies
        or options.kinds.get(recorded.content.kind) == :timed
        or entry.content.body == recorded.content.body)
    :delivered(recorded) => counterparts.of(recorded) is some(id)
      and entries.get(id) is some(entry)
      and entry.fate == :delivered
  }
}

// What happened in place of a step, so that it never can: its counterpart was sent with other
// contents, or was dropped.
pub spec fn happened_instead(
  step: Step,
  entries: Map<MessageId, Entry>,
  counterparts: Counterparts,
) -> Difference? {
  if has_happened(step, entries, counterparts) { return none }
  id = try counterparts.of(step.id())
  entry = try entries.get(id)
  match step {
    :sent(_) => :sent(Message { id, content: entry.content })
    :delivered(_) => if entry.fate is :dropped(reason) { :dropped(reason) } else { none }
  }
}

// The steps that are counted as done have happened, and the next one hasn't.
pub spec fn Replay.is_in_step(self, entries: Map<MessageId, Entry>) -> Bool {
  @has_followed(entries)
    and (@done == @steps.size or not has_happened(@steps[@done], entries, @counterparts))
}

pub spec fn Replay.has_followed(self, entries: Map<MessageId, Entry>) -> Bool {
  every at in 0..@done { has_happened(@steps[at], entries, @counterparts) }
}

pub spec fn Replay.delivers_next(self, id: MessageId) -> Bool {
  @steps.get(@done) is some(:delivered(recorded)) and @counterparts.of(recorded) == id
}

pub spec fn Replay.lets_pass(self, content: Content) -> Bool {
  @counterparts.options.kinds.get(content.kind) == :passing
}

pub fn Replay.note_send(edit self, id: MessageId, content: Content) {
  @counterparts.note_send(id, content)
}

// If it's a queued passing message, it has joined the end of its receiver's line. No other line has
// changed.
pub spec fn Replay.has_lined_up(self, was: Queues, ledger: Ledger, id: MessageId) -> Bool {
  every name: Word {
    if ledger.is_queued_for(id, name) and @lets_pass(ledger.entries[id].content.value) {
      @passing.line(name) == was.line(name) + [id]
    } else {
      @passing.line(name) == was.line(name)
    }
  }
}

// Call it after a message is sent or released.
pub fn Replay.line_up(edit self, ledger: Ledger, id: MessageId) {
  claim @has_lined_up(old @passing, ledger, id)

  if ledger.entries.get(id) is some(entry)
      and entry.fate is :queued
      and @counterparts.options.treatment(entry.content.kind) is :passing {
    @passing.push(entry.content.receiver, id)
  }
}

// Call it once nothing is queued for this receiver.
pub fn Replay.clear_line(edit self, receiver: Word) { @passing.clear(receiver) }

// Moves past the steps that have happened. Call it after each send or delivery.
pub fn Replay.advance(edit self, ledger: Ledger) {
  claim if (old self).has_followed(ledger.entries) { @is_in_step(ledger.entries) }

  while @steps.get(@done) is some(step) and outcome(step, ledger, @counterparts) is :happened {
    @done += 1
  }
}

fn outcome(step: Step, ledger: Ledger, counterparts: Counterparts) -> Outcome {
  claim (result is :happened) == has_happened(step, ledger.entries, counterparts)
  claim happened_instead(step, ledger.entries, counterparts)
    == if result is :differs(got) { got } else { none }

  id = counterparts.of(step.id()) else return :pending
  entry = ledger.entries.get(id) else return :pending
  match step {
    :sent(recorded) => {
      if is_alike(recorded.content.value, entry.content.value, counterparts.options) {
        return :happened
      }

      :differs(:sent(Message { id, content: entry.content }))
    }
    :delivered(_) => match entry.fate {
      :delivered => :happened
      :dropped(reason) => :differs(:dropped(reason))
      :held(_) | :queued => :pending
    }
  }
}

fn is_alike(a: Content, b: Content, options: Options) -> Bool {
  if options.comparison is :exact and options.treatment(a.kind) is not :timed { return a == b }
  a.receiver == b.receiver and a.kind == b.kind
}

// The message that the next step delivers, if it's a delivery.
fn Replay.due(self) -> MessageId? {
  if @steps.get(@done) is some(:delivered(recorded)) { @counterparts.of(recorded) } else { none }
}

// That message's entry, if it's ready to go.
pub fn Replay.due_entry(self, ledger: Ledger) -> read Entry? {
  entry = try ledger.entries.get(try @due())
  if entry.fate is :queued { entry } else { none }
}

// Whether more than `count` passing messages for the same node were sent or released before this.
pub fn Replay.is_behind(self, ledger: Ledger, entry: Entry, count: Size) -> Bool {
  @passing.get(entry.content.receiver, count) is some(id)
    and ledger.entries.get(id) is some(other)
    and other.sequence < entry.sequence
}

// A passing message doesn't overtake one that is due, so a flood of them can't hold up the replay.
pub fn Replay.take_next(edit self, ledger: Ledger, receiver: Word) -> MessageId? {
  claim every name: Word {
    every id in @passing.line(name) { (old @passing).line(name).has(id) }
  }

  if @due_entry(ledger) is some(entry)
      and entry.content.receiver == receiver
      and not @is_behind(ledger, entry, 0) {
    return @due()
  }

  @passing.pop(receiver)
}

pub fn Replay.status(self, ledger: Ledger) -> Status {
  claim (result is :finished) == (@done == @steps.size)
  claim if result is :waiting(step) | :diverged(step, _) { step == @steps[@done] }
  claim if result is :waiting(step) {
    happened_instead(step, ledger.entries, @counterparts) is none
  }

  claim if result is :diverged(step, got) {
    happened_instead(step, ledger.entries, @counterparts) == got
  }

  step = @steps.get(@done) else return :finished
  if outcome(step, ledger, @counterparts) is :differs(got) {
    :diverged(step, got)
  } else {
    :waiting(step)
  }
}

pub fn Replay.report(self, ledger: Ledger) -> Report {
  Report { status: @status(ledger), done: @done, total: @steps.size, early: @early_sends(ledger) }
}

// The messages that were sent before a delivery to their sender which came first in the history.
// That isn't a divergence, since the two may have crossed on the wire when they were recorded.
fn Replay.early_sends(self, ledger: Ledger) -> List<MessageId> {
  var last_heard = Map<Word, Size>(), early = List<MessageId>()
  for step in @steps[..@done] {
    id = @counterparts.of(step.id()) else continue
    entry = ledger.entries.get(id) else continue
    match step {
      :delivered(_) => if entry.delivered_at is some(at) { last_heard[entry.content.receiver] = at }
      :sent(_) => if @counterparts.options.treatment(entry.content.kind) is :compared
          and last_heard.get(id.sender) is some(heard_at)
          and entry.sent_at < heard_at {
        early.push(id)
      }
    }
  }

  early
}
