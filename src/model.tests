// Random runs, compared with a plain model that is written from README.md. It has no clocks and no
// queues: each message carries a copy of everything that its sender knew.
import random { Rng }
import ./cuts { Cut, CutChange }
import ./message { Content, MessageId, Word }
import ./relay { Relay }
import ./triggers { Pattern, Rule }
import ./wire

const names: List<Word> = ["a", "b", "c", "d"]

// Trigger 1 holds the kind `slow`, and trigger 2 drops the kind `bad`.
const kinds: List<Word> = ["plain", "plain", "slow", "bad"]

data Letter { id: MessageId, from: Int, to: Int, fate: Text, queued_at: Int, past: Set<Text> }

data Model {
  letters: List<Letter> = [],
  log: List<Text> = [],
  known: List<Set<Text>> = List.filled(4, Set()),
  blocked: Set<(Int, Int)> = Set(),
  time: Int = 0,
}

fn Model.happen(edit self, node: Int, line: Text) {
  @log.push(line)
  @known[node].add(line)
}

fn Model.send(edit self, from: Int, to: Int, kind: Word) -> MessageId {
  id = MessageId { sender: names[from], number: @letters.count(each => each.from == from) + 1 }
  @happen(from, "sent {id} {names[to]} {kind}")
  fate = match "{kind}" {
    _ if @blocked.has((from, to)) => "dropped cut"
    "bad" => "dropped trigger 2"
    "slow" => "held trigger 1"
    else => "held queued"
  }

  @letters.push(Letter { id, from, to, fate, queued_at: @time, past: @known[from] })
  id
}

fn Model.receive(edit self, node: Int) -> MessageId? {
  loop {
    waiting = @letters.filter(each => each.to == node and each.fate == "held queued")
    next = try waiting.min_by(each => each.queued_at)
    is_lost = @blocked.has((next.from, node))
    for edit letter in @letters {
      if letter.id == next.id {
        letter.fate = if is_lost { "dropped cut" } else { "delivered" }
      }
    }

    if is_lost { continue }
    @known[node].add_all(next.past)
    @happen(node, "delivered {next.id}")
    return next.id
  }
}

fn pick_node(edit rng: Rng) -> Int { rng.below(4) }

// Picks a change to the cuts, and makes it in the model.
fn Model.split(edit self, edit rng: Rng) -> CutChange {
  x = pick_node(edit rng)
  y = pick_node(edit rng)
  match rng.below(4) {
    0 if x != y => {
      @blocked.add((x, y))
      :make(Cut.one_way(:exactly(names[x]), :exactly(names[y])))
    }
    1 => {
      for other in 0..4 {
        if other != x and other != y {
          @blocked.extend([(x, other), (other, x), (y, other), (other, y)])
        }
      }

      :make(Cut.isolated(Set.of([names[x], names[y]])))
    }
    else => {
      @blocked = Set()
      :heal_all
    }
  }
}

// Releases or drops a message, in both.
fn settle(edit model: Model, edit relay: Relay, edit rng: Rng) {
  if model.letters.is_empty() { return }
  edit letter = model.letters[rng.below(model.letters.size)]
  if rng.below(4) == 0 {
    if not letter.fate.starts_with("held") {
      expect relay.drop(letter.id) fails :not_held
      return
    }

    relay.drop(letter.id)
    letter.fate = "dropped controller"
  } else {
    if letter.fate != "held trigger 1" {
      expect relay.release(letter.id) fails :not_held
      return
    }

    relay.release(letter.id)
    letter.fate = if model.blocked.has((letter.from, letter.to)) {
      "dropped cut"
    } else {
      "held queued"
    }

    letter.queued_at = model.time
  }
}

fn on_kind(kind: Word) -> Pattern {
  Pattern { from: :anything, to: :anything, kind: :exactly(kind) }
}

test "deliveries, listings and histories agree with the model" (seed: u64) {
  var rng = random.new(seed), model = Model {}, relay = Relay.new()
  sessions = names.map(name => relay.join(name))
  _ = relay.add_trigger(Rule { pattern: on_kind("slow"), action: :hold })
  _ = relay.add_trigger(Rule { pattern: on_kind("bad"), action: :drop })
  for time in 0..150 {
    model.time = time
    node = pick_node(edit rng)
    match rng.below(10) {
      0..=3 => {
        to = pick_node(edit rng)
        kind = kinds[rng.below(4)]
        content = Frozen.of(Content { receiver: names[to], kind, body: "" })
        expect relay.send(sessions[node], content) == model.send(node, to, kind)
      }
      4..=6 => {
        var got: MessageId? = none
        while got is none and relay.has_news(sessions[node]) {
          got = relay.next_delivery(sessions[node])?.id
        }

        expect got == model.receive(node)
      }
      7 => relay.change_cuts(model.split(edit rng))
      else => settle(edit model, edit relay, edit rng)
    }
  }

  expect relay.list_messages().map(item => (item.message.id, wire.fate_text(item.fate)))
    == model.letters.map(letter => (letter.id, letter.fate))
  for letter in model.letters {
    expect relay.history(letter.id).map(step => "{step}")
      == model.log.filter(line => letter.past.has(line))
    senders =
      model.letters.filter(each => letter.past.any(line => line.starts_with("sent {each.id} ")))
    latest = names.filter_map(name => senders.last_where(each => each.id.sender == name)?.id)
    expect relay.clock(letter.id) == latest
  }
}
