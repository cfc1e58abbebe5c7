// Random runs, compared with a plain model that is written from README.md. It has no clocks and no
// queues: each message carries a copy of everything that its sender knew.
import random { Rng }
import ./counterparts { Options, Treatment }
import ./cuts { Cut, CutChange }
import ./history { Step }
import ./message { Content, Message, MessageId, Word }
import ./relay { Refusal, Relay }
import ./replay { Recording }
import ./sessions { Session }
import ./triggers { Pattern, Rule }
import ./wire

const names: List<Word> = ["a", "b", "c", "d"]

// Trigger 1 holds the kind `slow`, and trigger 2 drops the kind `bad`.
const kinds: List<Word> = ["plain", "plain", "slow", "bad"]

data Letter {
  id: MessageId,
  from: Int,
  to: Int,
  kind: Word,
  body: Text,
  fate: Text,
  queued_at: Int,
  past: Set<Text>,
}

// `steps` is the whole history, with those that are set aside.
data Script { steps: List<Step>, options: Options }

data Model {
  letters: List<Letter> = [],
  log: List<Text> = [],
  known: List<Set<Text>> = List.filled(4, Set()),
  blocked: Set<(Int, Int)> = Set(),
  time: Int = 0,
  script: Script? = none,
}

fn Model.happen(edit self, node: Int, line: Str) {
  @log.push(line)
  @known[node].add(line)
}

fn Model.send(edit self, from: Int, to: Int, kind: Word, body: Str) -> MessageId {
  id = MessageId { sender: names[from], number: @letters.count(each => each.from == from) + 1 }
  @happen(from, "sent {id} {names[to]} {kind} {body}".trim_end())
  fate = match "{kind}" {
    _ if @blocked.has((from, to)) => "dropped cut"
    "bad" => "dropped trigger 2"
    "slow" => "held trigger 1"
    else => "held queued"
  }

  @letters.push(Letter { id, from, to, kind, body, fate, queued_at: @time, past: @known[from] })
  id
}

fn Model.receive(edit self, node: Int) -> MessageId? {
  loop {
    waiting = @letters.filter(each => each.to == node and each.fate == "held queued")
    due = @due()
    free = waiting.filter(each => {
      @script is not some(script) or script.treats(:passing, each.kind) or each.id == due
    })

    next = try free.min_by(each => each.queued_at)
    is_lost = @blocked.has((next.from, node))
    for edit letter in @letters {
      if letter.id == next.id {
        letter.fate = if is_lost { "dropped cut" } else { "delivered" }
      }
    }

    if is_lost { continue }
    @known[node].add_all(next.past)
    @happen(node, "delivered {next.id}")
    return next.id
  }
}

fn Script.treats(self, treatment: Treatment, kind: Word) -> Bool {
  (@options.kinds.get(kind) else :compared) == treatment
}

fn Script.messages(self) -> List<Message> {
  @steps.filter_map(step => if step is :sent(sent) { sent } else { none })
}

// A message of the history's, unless it's set aside.
fn Script.find(self, id: MessageId) -> Message? {
  @messages().first_where(each => each.id == id and not @treats(:passing, each.content.kind))
}

fn Script.kept_steps(self) -> List<Step> { @steps.filter(step => @find(step.id()) is not none) }

fn Script.counts_with(self, recorded: Message, sender: Word, receiver: Word, kind: Word) -> Bool {
  if sender != recorded.id.sender { return false }
  if @treats(:compared, recorded.content.kind) { return @treats(:compared, kind) }
  receiver == recorded.content.receiver and kind == recorded.content.kind
}

fn Model.counterpart(self, script: Script, id: MessageId) -> Letter? {
  recorded = try script.find(id)
  earlier = script.messages().count(each => {
    each.id.number < id.number
      and script.counts_with(recorded, each.id.sender, each.content.receiver, each.content.kind)
  })

  @letters
    .filter(each => script.counts_with(recorded, each.id.sender, names[each.to], each.kind))
    .get(earlier)
}

// What a report would say after `got`, or else "happened" or "waiting".
fn Model.outcome(self, script: Script, step: Step) -> Text {
  letter = @counterpart(script, step.id()) else return "waiting"
  :sent(Message { content, .. }) = step else {
    if letter.fate.starts_with("held") { return "waiting" }
    return if letter.fate == "delivered" { "happened" } else { letter.fate }
  }

  is_same = names[letter.to] == content.receiver
    and letter.kind == content.kind
    and (letter.body == content.body or script.options.comparison is :ignoring_bodies)
  if is_same or script.treats(:timed, content.kind) { "happened" } else { "sent {letter.id}" }
}

fn Model.done(self, script: Script) -> Int {
  steps = script.kept_steps()
  steps.find_where(step => @outcome(script, step) != "happened") else steps.size
}

fn Model.due(self) -> MessageId? {
  script = try @script
  some(:delivered(id)) = script.kept_steps().get(@done(script)) else return none
  @counterpart(script, id)?.id
}

// The compared messages that were sent without hearing a delivery which the history has first.
fn Model.early(self, script: Script) -> List<MessageId> {
  var heard = List<Letter>(), early = List<MessageId>()
  for step in script.kept_steps()[..@done(script)] {
    letter = @counterpart(script, step.id()) else panic("the step has happened")
    if step is :delivered(_) {
      heard.push(letter)
    } else if script.treats(:compared, letter.kind)
        and heard.any(
          each => each.to == letter.from and not letter.past.has("delivered {each.id}")
        ) {
      early.push(letter.id)
    }
  }

  early
}

fn pick_node(edit rng: Rng) -> Int { rng.below(4) }

// Picks a change to the cuts, and makes it in the model.
fn Model.split(edit self, edit rng: Rng) -> CutChange {
  x = pick_node(edit rng)
  y = pick_node(edit rng)
  match rng.below(4) {
    0 if x != y => {
      @blocked.add((x, y))
      :make(Cut.one_way(:exactly(names[x]), :exactly(names[y])))
    }
    1 => {
      for other in 0..4 {
        if other != x and other != y {
          @blocked.extend([(x, other), (other, x), (y, other), (other, y)])
        }
      }

      :make(Cut.isolated(Set.of([names[x], names[y]])))
    }
    else => {
      @blocked = Set()
      :heal_all
    }
  }
}

// Releases or drops a message, in both.
fn settle(edit model: Model, edit relay: Relay, edit rng: Rng) {
  if model.letters.is_empty() { return }
  edit letter = model.letters[rng.below(model.letters.size)]
  if rng.below(4) == 0 {
    if not letter.fate.starts_with("held") {
      expect relay.drop(letter.id) fails :not_held
      return
    }

    relay.drop(letter.id)
    letter.fate = "dropped controller"
  } else {
    if letter.fate != "held trigger 1" {
      expect relay.release(letter.id) fails :not_held
      return
    }

    relay.release(letter.id)
    letter.fate = if model.blocked.has((letter.from, letter.to)) {
      "dropped cut"
    } else {
      "held queued"
    }

    letter.queued_at = model.time
  }
}

fn on_kind(kind: Word) -> Pattern {
  Pattern { from: :anything, to: :anything, kind: :exactly(kind) }
}

fn send_in_both(edit model: Model, edit relay: Relay, session: Session, content: Content) {
  from = names.find(session.name) else panic("it's one of the four")
  to = names.find(content.receiver) else panic("it's one of the four")
  expect relay.send(session, Frozen.of(content)) == model.send(from, to, content.kind, content.body)
}

fn receive_in_both(edit model: Model, edit relay: Relay, sessions: [Session], node: Int) {
  var got: MessageId? = none
  while got is none and relay.has_news(sessions[node], up_to: none) {
    got = relay.next_delivery(sessions[node])?.id
  }

  expect got == model.receive(node)
}

// The node dials in again afterward.
fn crash_in_both(edit model: Model, edit relay: Relay, edit session: Session) {
  var count = 0
  for edit letter in model.letters {
    if names[letter.to] == session.name and letter.fate == "held queued" {
      letter.fate = "dropped controller"
      count += 1
    }
  }

  crash = relay.begin_crash(session.name)
  relay.leave(session)
  expect relay.finish_crash(crash) == count
  relay.leave(crash)
  session = relay.join(session.name)
}

fn start_run(edit relay: Relay) -> List<Session> {
  _ = relay.add_trigger(Rule { pattern: on_kind("slow"), action: :hold })
  _ = relay.add_trigger(Rule { pattern: on_kind("bad"), action: :drop })
  names.map(name => relay.join(name))
}

test "deliveries, listings and histories agree with the model" (seed: u64) {
  var rng = random.new(seed), model = Model {}, relay = Relay.new()
  var sessions = start_run(edit relay)
  has_crashes = each(false, true)
  for time in 0..150 {
    model.time = time
    node = pick_node(edit rng)
    if has_crashes and rng.below(15) == 0 {
      crash_in_both(edit model, edit relay, edit sessions[pick_node(edit rng)])
    }

    match rng.below(10) {
      0..=3 => {
        content = Content {
          receiver: names[pick_node(edit rng)],
          kind: kinds[rng.below(4)],
          body: "",
        }

        send_in_both(edit model, edit relay, sessions[node], content)
      }
      4..=6 => receive_in_both(edit model, edit relay, sessions, node)
      7 => relay.change_cuts(model.split(edit rng))
      else => settle(edit model, edit relay, edit rng)
    }
  }

  expect_same_record(model, relay)
}

fn expect_same_record(model: Model, relay: Relay) {
  expect relay.list_messages().map(item => (item.message.id, wire.fate_text(item.fate)))
    == model.letters.map(letter => (letter.id, letter.fate))
  for letter in model.letters {
    expect relay.history(letter.id).map(step => "{step}")
      == model.log.filter(line => letter.past.has(line))
    senders =
      model.letters.filter(each => letter.past.any(line => line.starts_with("sent {each.id} ")))
    latest = names.filter_map(name => senders.last_where(each => each.id.sender == name)?.id)
    expect relay.clock(letter.id) == latest
  }
}

const replay_kinds: List<Word> = ["plain", "other", "beat", "slow"]

fn pick_content(edit rng: Rng) -> Content {
  Content {
    receiver: names[rng.below(2)],
    kind: replay_kinds[rng.below(4)],
    body: "{rng.below(2)}",
  }
}

// Its last step is of a kind that's always compared.
fn pick_script(edit rng: Rng) -> Script {
  var steps = List<Step>(), undelivered = List<MessageId>(), counts = Map<Word, Int>()
  for left in reverse 0..1 + rng.below(20) {
    if left > 0 and not undelivered.is_empty() and rng.below(2) == 0 {
      steps.push(:delivered(undelivered.remove(rng.below(undelivered.size))))
      continue
    }

    sender = names[rng.below(3)]
    counts.increment(sender)
    id = MessageId { sender, number: counts[sender] }
    var content = pick_content(edit rng)
    if left == 0 { content.kind = "plain" }
    steps.push(:sent(Message { id, content: Frozen.of(content) }))
    undelivered.push(id)
  }

  options = Options {
    comparison: if rng.below(3) == 0 { :ignoring_bodies } else { :exact },
    kinds: Map.of(replay_kinds[1..], kind => (kind, Treatment.all[rng.below(3)])),
  }

  Script { steps, options }
}

fn expect_same_replay(model: Model, script: Script, relay: Relay) {
  report = relay.replay_report()
  steps = script.kept_steps()
  expect report.done == model.done(script) and report.total == steps.size
  expect report.early == model.early(script)
  reported: (Step, Text)? = match report.status {
    :finished => none
    :waiting(step) => (step, "waiting")
    :diverged(step, :sent(got)) => (step, "sent {got.id}")
    :diverged(step, :dropped(reason)) => (step, wire.fate_text(:dropped(reason)))
  }

  expect reported == steps.get(report.done).map(step => (step, model.outcome(script, step)))
  for recorded in script.messages() {
    if model.counterpart(script, recorded.id) is some(letter) {
      expect relay.counterpart(recorded.id) == letter.id
    } else if script.find(recorded.id) is none {
      expect relay.counterpart(recorded.id) fails :no_such_message
    } else {
      expect relay.counterpart(recorded.id) fails :not_yet_sent
    }
  }
}

// Nodes mostly follow the history, so that the replay gets somewhere, and send extra messages too.
test "a replay's deliveries, counterparts and reports agree with the model" (seed: u64) {
  var rng = random.new(seed), relay = Relay.new()
  script = pick_script(edit rng)
  var model = Model { script }, unsent = script.messages()
  var sessions = start_run(edit relay)
  relay.start_replay(Recording(script.steps, script.options))
  is_unruly = rng.below(3) == 0
  has_crashes = each(false, true)
  for time in 0..120 {
    model.time = time
    if time == 100 {
      _ = relay.resume()
      model.script = none
    }

    if has_crashes and rng.below(20) == 0 {
      crash_in_both(edit model, edit relay, edit sessions[rng.below(3)])
    }

    node = rng.below(3)
    match rng.below(10) {
      0 | 1 => if unsent.find_where(each => each.id.sender == names[node]) is some(at) {
        send_in_both(edit model, edit relay, sessions[node], unsent.remove(at).content.value)
      }
      2 | 3 => {
        content = pick_content(edit rng)
        if is_unruly or not script.treats(:compared, content.kind) {
          send_in_both(edit model, edit relay, sessions[node], content)
        }
      }
      4..=7 => receive_in_both(edit model, edit relay, sessions, rng.below(2))
      8 if is_unruly => relay.change_cuts(model.split(edit rng))
      else => settle(edit model, edit relay, edit rng)
    }

    if time < 100 and time % 11 == 0 { expect_same_replay(model, script, relay) }
  }

  expect_same_record(model, relay)
}
